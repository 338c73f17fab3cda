// The demo's phrasebook, and a short way to write phrases.
import json { Json }
import scan
import ./grammar { Key, Language }
import ./phrasebook { Entry, Phrasebook }
import ./phrases { Phrase }
import ./retired { Combination, Shape }
import ./wording { Draft }

pub data SampleEntry { id: Key, entry: Entry, wordings: Map<Text, List<Draft>> }
pub data Sample is Json { languages: Map<Key, Language>, entries: List<SampleEntry> }

const sample_json: [u8] = embed "../demo/phrasebook.json"

pub fn read_sample() -> Sample { json.decode<Sample>(sample_json) }

pub fn sample_book() -> Phrasebook {
  sample = read_sample()
  var book = Phrasebook()
  for id, language in sample.languages { book.put_language(id, language) }
  for item in sample.entries {
    book.put_entry(item.id, item.entry)
    for language, drafts in item.wordings { book.put_wording(item.id, language, drafts) }
    book.approve(item.id, Moment.epoch())
  }

  book
}

// Reads a phrase such as "i-saw(some(two lion))".
pub fn phrase(text: Str) -> Phrase {
  var input = scan.new(text)
  read_phrase(edit input)
}

const key_bytes = ascii_set("abcdefghijklmnopqrstuvwxyz0123456789-")

fn read_phrase(edit input: scan.Scanner) -> Phrase {
  var found = Phrase { entry: input.eat_word(key_bytes) }
  if input.eat_token("(") {
    while not input.eat_token(")") { found.parts.push(read_phrase(edit input)) }
  }

  found
}

// Each text is written as a phrase is, with "any" for a part that's left open.
pub fn combination(texts: [Str]) -> Combination {
  Combination { all_of: texts.map(text => shape_of(phrase(text))) }
}

fn shape_of(source: Phrase) -> Shape {
  parts = source.parts.map(inner => if inner.entry == "any" { none } else { some(shape_of(inner)) })
  Shape { entry: source.entry, parts }
}
