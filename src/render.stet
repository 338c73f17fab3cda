// Turns a phrase into the editors' words, in one language.
part render_terms

import error
import json { Json }
import ./grammar { Count, Key, Language }
import ./phrasebook { Entry, Phrasebook }
import ./phrases { Phrase }
import ./wording { Form, Piece }

pub data Languages is Json { own: Key, fallback: Key }

// For a moderator or a guardian, who names one language and has no profile to give a fallback.
pub fn with_a_fallback(book: Phrasebook, own: Key) -> Languages {
  claim succeeds == (book.languages.row(own) is not none)
  claim if succeeds { result.own == own }
  claim every id: Text {
    if succeeds and book.languages.row(id)?.is_fallback == true {
      book.languages.row(result.fallback)?.is_fallback == true
    }
  }

  if not book.languages.has(own) { fail error.not_found() }
  for (id, language) in book.languages.all().to_list() {
    if language.is_fallback { return Languages { own, fallback: id } }
  }

  // Until there's a fallback, there are no children.
  Languages { own, fallback: own }
}

// Only this module makes one, and only from the pieces of approved wordings.
pub type Rendered { pub readonly language: Text, pub readonly pieces: List<Text> }

pub fn Rendered.text(self) -> Text { @pieces.join("") }

// One language, as it's spoken to one child.
data Voice { id: Text, language: Language, years_older: Int }

// `years_older` is by how much the one who is addressed is older than the speaker. Returns none if
// neither language can say it all, as when one of its entries has been withdrawn.
pub fn render(
  book: Phrasebook,
  phrase: Phrase,
  languages: Languages,
  years_older: Int,
) -> Rendered? {
  claim is_reading(book, phrase, languages, years_older, result)

  // Whatever the rules of grammar are, no word is made up or lost, and the fallback always works.
  claim if result is some(rendered) {
    is_faithful(book, phrase, rendered)
      and (rendered.language == languages.own or rendered.language == languages.fallback)
  }

  claim if is_fully_worded(book, languages.own, phrase) { result?.language == languages.own }
  claim if book.has_complete_fallbacks()
      and book.languages.row(languages.fallback)?.is_fallback == true
      and phrases.is_well_built(book, phrase) {
    result is not none
  }

  proof fallback_is_fully_worded(book, languages.fallback, phrase)
  render_in(book, phrase, languages.own, years_older)
    else render_in(book, phrase, languages.fallback, years_older)
}

fn render_in(book: Phrasebook, phrase: Phrase, language: Key, years_older: Int) -> Rendered? {
  claim if result is some(rendered) {
    rendered.language == language and is_faithful(book, phrase, rendered)
  }

  claim if is_fully_worded(book, language, phrase) { result is not none }
  claim (result is not none) == can_say_at_age_gap(book, language, years_older, phrase)
  claim if result is some(rendered) { is_said_in(book, language, years_older, phrase, rendered) }

  voice = try voice_of(book, language, years_older)
  Rendered { language, pieces: try say(book, voice, phrase, 1) }
}

// One entry with its slots left empty, as it's offered for a child to choose.
pub type Label { pub readonly language: Text, pub readonly pieces: List<Piece> }

pub fn label(book: Phrasebook, id: Key, languages: Languages, years_older: Int) -> Label? {
  claim if result is some(found) {
    every piece in found.pieces {
      if piece is :text(text) { is_approved_piece(book, found.language, id, text) }
    }
  }

  claim match result {
    some(found) => is_label_of(book, id, languages, years_older, found.language, found.pieces)
    none => form_alone(book, id, languages.own, years_older) is none
      and form_alone(book, id, languages.fallback, years_older) is none
  }

  label_in(book, id, languages.own, years_older)
    else label_in(book, id, languages.fallback, years_older)
}

fn label_in(book: Phrasebook, id: Key, language: Key, years_older: Int) -> Label? {
  entry = try book.approved_entry(id)
  voice = try voice_of(book, language, years_older)
  Label { language, pieces: (try form_for(book, voice, id, entry, entry.count else 1)).pieces }
}

fn voice_of(book: Phrasebook, id: Str, years_older: Int) -> Voice? {
  language = try book.languages.get(id)
  Voice { id, language, years_older }
}

// `inherited` is the count that the phrase takes if it has none of its own.
fn say(book: Phrasebook, voice: Voice, phrase: Phrase, inherited: Count) -> List<Text>? {
  claim if result is some(pieces) {
    is_whole(book, voice.id, phrase, pieces)
      and every text in pieces { is_approved_text(book, voice.id, text) }
  }

  claim if phrases.is_well_built(book, phrase)
      and has_every_form(book, voice.id, voice.language, phrase) {
    result is not none
  }

  claim (result is not none) == has_right_forms(book, voice, phrase, inherited)
  claim if result is some(pieces) { pieces == words(book, voice, phrase, inherited) }

  entry = try book.approved_entry(phrase.entry)
  if phrase.parts.size != entry.slots.size { return none }
  count = count_of(book, phrase) else inherited
  form = try form_for(book, voice, phrase.entry, entry, count)

  var parts = List<List<Text>>()
  for at, inner in phrase.parts {
    invariant parts.size == at
    invariant every done in 0..at {
      has_right_forms(
        book,
        voice,
        phrase.parts[done],
        count_for_part(book, phrase, done, inherited),
      )
    }

    invariant parts == words_of_parts(book, voice, phrase, inherited, at)
    invariant every done in 0..at { is_whole(book, voice.id, phrase.parts[done], parts[done]) }
    invariant every said in parts {
      every text in said { is_approved_text(book, voice.id, text) }
    }

    parts.push(try say(book, voice, inner, if entry.slots[at].agrees { count } else { 1 }))
  }

  pieces = fill(form, parts)
  prove right_form(book, voice, phrase.entry, count) == form
  prove pieces == filled(form, words_of_parts(book, voice, phrase, inherited, phrase.parts.size))

  prove every at in 0..parts.size { form.pieces.has(:slot(at)) }
  prove every at in 0..parts.size { is_whole(book, voice.id, phrase.parts[at], pieces) } by {
    stays_whole(book, voice.id, phrase.parts[at], parts[at], pieces)
  }

  pieces
}

fn fill(form: Form, parts: [List<Text>]) -> List<Text> {
  claim has_text_of(result, form)
  claim result == filled(form, parts)
  claim every piece in form.pieces {
    if piece is :slot(at) {
      at < parts.size and every text in parts[at] { result.has(text) }
    }
  }

  claim every text in result {
    (any piece in form.pieces { piece is :text(own) and own == text })
      or any said in parts { said.has(text) }
  }

  var pieces = List<Text>()
  for piece in form.pieces {
    match piece {
      :text(text) => pieces.push(text)
      :slot(at) => pieces.extend(parts[at])
    }
  }

  pieces
}

fn form_for(book: Phrasebook, voice: Voice, id: Key, entry: Entry, count: Count) -> Form? {
  claim if book.approvals.row(id) is not none and book.entries.row(id) is not none {
    result == right_form(book, voice, id, count)
  }

  wording = try book.wordings.get((id, voice.id))
  if wording.slot_count != entry.slots.size { panic("a wording is parsed with its entry's slots") }
  number = voice.language.number_form(count)
  address = voice.language.address(voice.years_older)
  wording.forms.first_where(form => form.serves(number, address))
}

// The count of the phrase's entry, or else that of the first agreeing part that has one.
fn count_of(book: Phrasebook, phrase: Phrase) -> Count? {
  claim result == own_count(book, phrase)

  entry = try book.entries.get(phrase.entry)
  if entry.count is not none { return entry.count }
  for at, inner in phrase.parts {
    if entry.slots.get(at)?.agrees == true and count_of(book, inner) is some(count) { return count }
  }

  none
}
