// Turns a phrase into the editors' words, in one language.
import json { Json }
import ./grammar { Address, Count, Key, Language }
import ./phrasebook { Phrasebook }
import ./phrases { Phrase }
import ./wording { Form, Piece }

pub data Languages is Json { own: Key, fallback: Key }

// Only this module makes one, and only from the pieces of approved wordings.
pub type Rendered { pub readonly language: Text, pub readonly pieces: List<Text> }

pub fn Rendered.text(self) -> Text { @pieces.join("") }

// One language, as it's spoken to one child.
data Voice { id: Text, language: Language, address: Address }

// `years_older` is by how much the one who is addressed is older than the speaker. Returns none if
// neither language can say it all, as when one of its entries has been withdrawn.
pub fn render(
  book: Phrasebook,
  phrase: Phrase,
  languages: Languages,
  years_older: Int,
) -> Rendered? {
  render_in(book, phrase, languages.own, years_older)
    else render_in(book, phrase, languages.fallback, years_older)
}

fn render_in(book: Phrasebook, phrase: Phrase, language: Str, years_older: Int) -> Rendered? {
  voice = try voice_of(book, language, years_older)
  Rendered { language, pieces: try say(book, voice, phrase, 1) }
}

// One entry with its slots left empty, as it's offered for a child to choose.
pub type Label { pub readonly language: Text, pub readonly pieces: List<Piece> }

pub fn label(book: Phrasebook, id: Str, languages: Languages, years_older: Int) -> Label? {
  label_in(book, id, languages.own, years_older)
    else label_in(book, id, languages.fallback, years_older)
}

fn label_in(book: Phrasebook, id: Str, language: Str, years_older: Int) -> Label? {
  entry = try book.approved_entry(id)
  voice = try voice_of(book, language, years_older)
  Label { language, pieces: (try form_for(book, voice, id, entry.count else 1)).pieces }
}

fn voice_of(book: Phrasebook, id: Str, years_older: Int) -> Voice? {
  language = try book.languages.get(id)
  Voice { id, language, address: language.address(years_older) }
}

// `inherited` is the count that the phrase takes if it has none of its own.
fn say(book: Phrasebook, voice: Voice, phrase: Phrase, inherited: Count) -> List<Text>? {
  entry = try book.approved_entry(phrase.entry)
  if phrase.parts.size != entry.slots.size { return none }
  count = count_of(book, phrase) else inherited
  form = try form_for(book, voice, phrase.entry, count)

  var parts = List<List<Text>>()
  for at, inner in phrase.parts {
    parts.push(try say(book, voice, inner, if entry.slots[at].agrees { count } else { 1 }))
  }

  fill(form, parts)
}

fn fill(form: Form, parts: [List<Text>]) -> List<Text> {
  var pieces = List<Text>()
  for piece in form.pieces {
    match piece {
      :text(text) => pieces.push(text)
      :slot(at) => pieces.extend(parts[at])
    }
  }

  pieces
}

fn form_for(book: Phrasebook, voice: Voice, id: Str, count: Count) -> Form? {
  wording = try book.wordings.get((id, voice.id))
  number = voice.language.number_form(count)
  wording.forms.first_where(form => form.serves(number, voice.address))
}

// The count of the phrase's entry, or else that of the first agreeing part that has one.
fn count_of(book: Phrasebook, phrase: Phrase) -> Count? {
  entry = try book.entries.get(phrase.entry)
  if entry.count is not none { return entry.count }
  for at, inner in phrase.parts {
    if entry.slots.get(at)?.agrees == true and count_of(book, inner) is some(count) { return count }
  }

  none
}
