// The demo's phrasebook, and a short way to write phrases.
import json { Json }
import scan
import ./families { Child, Profile }
import ./grammar { Key, Language }
import ./messages { Message }
import ./phrasebook { Entry, Phrasebook }
import ./phrases { Phrase }
import ./render { Languages }
import ./reports { Report }
import ./retired { Combination, Shape }
import ./state { State }
import ./wording { WrittenForm }

pub data SampleEntry { id: Key, entry: Entry, wordings: Map<Text, List<WrittenForm>> }
pub data Sample is Json { languages: Map<Key, Language>, entries: List<SampleEntry> }

const sample_json: [u8] = embed "../demo/phrasebook.json"

pub fn read_sample() -> Sample { json.decode<Sample>(sample_json) }

pub fn sample_book() -> Phrasebook {
  sample = read_sample()
  var book = Phrasebook()
  for id, language in sample.languages { book.put_language(id, language) }
  for item in sample.entries {
    book.put_entry(item.id, item.entry)
    for language, forms in item.wordings { book.put_wording(item.id, language, forms) }
    book.approve(item.id, Moment.epoch())
  }

  book
}

// The friends "a", "b" and "c". The "reply" is B's answer to A's "post", and A and C have reported
// it.
pub fn sample_talk() -> State {
  var state = State { book: sample_book() }
  (ids, now) = (["a", "b", "c"], Moment.epoch())
  languages = Languages { own: "en", fallback: "en" }
  profile = Profile { nickname: phrase("brave(lion)"), born: 2018, languages }
  for id in ids {
    state.children.put(id, Child { guardian: "guardian", login: id, profile })
    for other in ids.filter(it => it != id) { state.approvals.put((id, other), now) }
  }

  post = Message { author: "a", sent_at: now, phrase: phrase("how-are-you") }
  thread = post.thread_of_reply("post")
  state.messages.put("post", post)
  state.messages.put("reply", Message { author: "b", sent_at: now, phrase: phrase("fine"), thread })
  for id in ["a", "c"] {
    state.reports.put((id, "reply"), Report { author: "b", made_at: now, is_open: true })
  }

  state
}

// Reads a phrase such as "i-saw(some(two lion))".
pub fn phrase(text: Str) -> Phrase {
  var input = scan.new(text)
  read_phrase(edit input)
}

const key_bytes = ascii_set("abcdefghijklmnopqrstuvwxyz0123456789-")

fn read_phrase(edit input: scan.Scanner) -> Phrase {
  var found = Phrase { entry: input.eat_word(key_bytes) }
  if input.eat_token("(") {
    while not input.eat_token(")") { found.parts.push(read_phrase(edit input)) }
  }

  found
}

// Each text is written as a phrase is, with "any" for a part that's left open.
pub fn combination(texts: [Str]) -> Combination {
  Combination { all_of: texts.map(text => shape_of(phrase(text))) }
}

pub fn exchange(texts: [Str], answering: [Str]) -> Combination {
  Combination { ..combination(texts), answering: combination(answering).all_of }
}

fn shape_of(source: Phrase) -> Shape {
  parts = source.parts.map(inner => if inner.entry == "any" { none } else { some(shape_of(inner)) })
  Shape { entry: source.entry, parts }
}
