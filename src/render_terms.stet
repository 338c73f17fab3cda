// The terms that render's claims use, and their lemmas. None of this is built.
part of render

// The reader's own language if that can say all of the phrase, or else their fallback if that can.
pub spec fn language_for(
  book: Phrasebook,
  phrase: Phrase,
  languages: Languages,
  years_older: Int,
) -> Key? {
  if can_say_at_age_gap(book, languages.own, years_older, phrase) { return languages.own }
  if can_say_at_age_gap(book, languages.fallback, years_older, phrase) { return languages.fallback }
  none
}

// It has exactly that language's words for the phrase, and is none if there's no such language.
spec fn is_reading(
  book: Phrasebook,
  phrase: Phrase,
  languages: Languages,
  years_older: Int,
  rendered: Rendered?,
) -> Bool {
  match language_for(book, phrase, languages, years_older) {
    none => rendered is none
    some(id) => rendered is some(found) and is_said_in(book, id, years_older, phrase, found)
  }
}

// The same words, joined with nothing between them.
pub spec fn is_text_of(
  book: Phrasebook,
  phrase: Phrase,
  languages: Languages,
  years_older: Int,
  text: Text,
) -> Bool {
  language_for(book, phrase, languages, years_older) is some(id)
    and book.languages.row(id) is some(language)
    and text == words(book, Voice { id, language, years_older }, phrase, 1).join("")
}

// The language has the forms that the phrase needs at this gap in age, though it may lack others.
spec fn can_say_at_age_gap(book: Phrasebook, id: Key, years_older: Int, phrase: Phrase) -> Bool {
  book.languages.row(id) is some(language)
    and has_right_forms(book, Voice { id, language, years_older }, phrase, 1)
}

spec fn is_said_in(
  book: Phrasebook,
  id: Key,
  years_older: Int,
  phrase: Phrase,
  rendered: Rendered,
) -> Bool {
  rendered.language == id
    and book.languages.row(id) is some(language)
    and rendered.pieces == words(book, Voice { id, language, years_older }, phrase, 1)
}

// The pieces of the right form in their order, with each slot replaced by its part's words.
spec fn words(book: Phrasebook, voice: Voice, phrase: Phrase, inherited: Count) -> [Text] {
  form =
    right_form(book, voice, phrase.entry, own_count(book, phrase) else inherited) else return []
  filled(form, words_of_parts(book, voice, phrase, inherited, phrase.parts.size))
}

// The words of each of the first `size` parts.
spec fn words_of_parts(
  book: Phrasebook,
  voice: Voice,
  phrase: Phrase,
  inherited: Count,
  size: Int,
) -> [[Text]] {
  if not 0 < size <= phrase.parts.size { return [] }
  at = size - 1
  words_of_parts(book, voice, phrase, inherited, at)
    + [words(book, voice, phrase.parts[at], count_for_part(book, phrase, at, inherited))]
}

spec fn filled(form: Form, parts: [[Text]]) -> [Text] {
  form.pieces.flat_map(piece => match piece {
    :text(text) => [text]
    :slot(at) => if at < parts.size { parts[at] } else { [] }
  })
}

// Each entry has a part for each slot, and the form that it needs here.
spec fn has_right_forms(book: Phrasebook, voice: Voice, phrase: Phrase, inherited: Count) -> Bool {
  right_form(book, voice, phrase.entry, own_count(book, phrase) else inherited) is not none
    and book.entries.row(phrase.entry)?.slots.size == phrase.parts.size
    and every at in 0..phrase.parts.size {
      has_right_forms(book, voice, phrase.parts[at], count_for_part(book, phrase, at, inherited))
    }
}

// The form of an approved entry that's for this count and this address, if there is one.
spec fn right_form(book: Phrasebook, voice: Voice, id: Key, count: Count) -> Form? {
  if book.approvals.row(id) is none or book.entries.row(id) is none { return none }
  found = book.wordings.row((id, voice.id)) else return none
  found.forms.first_where(form => {
    (form.number is none or form.number == grammar.number_for(voice.language, count))
      and (form.address is none
        or form.address == grammar.address_for(voice.language, voice.years_older))
  })
}

// A phrase's own count is its entry's, or else that of its first agreeing part that has one.
spec fn own_count(book: Phrasebook, phrase: Phrase) -> Count? {
  entry = book.entries.row(phrase.entry) else return none
  if entry.count is not none { return entry.count }
  counts = phrase.parts.map(inner => own_count(book, inner))
  first =
    range_list(0, counts.size).find_where(at => agrees(book, phrase, at) and counts[at] is not none)
  if first is some(at) { counts[at] } else { none }
}

// What a part takes if it has no count of its own.
spec fn count_for_part(book: Phrasebook, phrase: Phrase, at: Int, inherited: Count) -> Count {
  if agrees(book, phrase, at) { own_count(book, phrase) else inherited } else { 1 }
}

spec fn agrees(book: Phrasebook, phrase: Phrase, at: Int) -> Bool {
  book.entries.row(phrase.entry) is some(entry)
    and 0 <= at < entry.slots.size
    and entry.slots[at].agrees
}

// It's the entry's form in the reader's own language if there's one, or else in their fallback.
pub spec fn is_label_of(
  book: Phrasebook,
  id: Key,
  languages: Languages,
  years_older: Int,
  language: Text,
  pieces: [Piece],
) -> Bool {
  if form_alone(book, id, languages.own, years_older) is some(own) {
    language == languages.own and pieces == own.pieces
  } else {
    form_alone(book, id, languages.fallback, years_older) is some(other)
      and language == languages.fallback
      and pieces == other.pieces
  }
}

spec fn form_alone(book: Phrasebook, id: Key, language_id: Key, years_older: Int) -> Form? {
  language = book.languages.row(language_id) else return none
  count = book.entries.row(id)?.count else 1
  right_form(book, Voice { id: language_id, language, years_older }, id, count)
}

// The text is a piece of an approved entry's wording in this language.
pub spec fn is_approved_text(book: Phrasebook, language: Text, text: Text) -> Bool {
  any id: Text { is_approved_piece(book, language, id, text) }
}

spec fn is_approved_piece(book: Phrasebook, language: Text, id: Text, text: Text) -> Bool {
  book.approvals.row(id) is not none
    and book.wordings.row((id, language)) is some(wording)
    and any form in wording.forms {
      any piece in form.pieces { piece is :text(own) and own == text }
    }
}

// Every entry of the phrase is approved, and all the text of one of its forms is among the pieces.
pub spec fn is_whole(book: Phrasebook, language: Text, phrase: Phrase, pieces: [Text]) -> Bool {
  book.approvals.row(phrase.entry) is not none
    and book.wordings.row((phrase.entry, language)) is some(wording)
    and (any form in wording.forms { has_text_of(pieces, form) })
    and every inner in phrase.parts { is_whole(book, language, inner, pieces) }
}

spec fn has_text_of(pieces: [Text], form: Form) -> Bool {
  every piece in form.pieces {
    if piece is :text(text) { pieces.has(text) }
  }
}

pub spec fn is_faithful(book: Phrasebook, phrase: Phrase, rendered: Rendered) -> Bool {
  is_whole(book, rendered.language, phrase, rendered.pieces)
    and every text in rendered.pieces { is_approved_text(book, rendered.language, text) }
}

// The phrase is well built, and each of its entries has every form in this language, so it can be
// said to a child of any age.
pub spec fn is_fully_worded(book: Phrasebook, language_id: Text, phrase: Phrase) -> Bool {
  book.languages.row(language_id) is some(language)
    and phrases.is_well_built(book, phrase)
    and has_every_form(book, language_id, language, phrase)
}

spec fn has_every_form(
  book: Phrasebook,
  language_id: Text,
  language: Language,
  phrase: Phrase,
) -> Bool {
  book.wordings.row((phrase.entry, language_id)) is some(wording)
    and wording.always_serves(language)
    and every inner in phrase.parts { has_every_form(book, language_id, language, inner) }
}

proof fn fallback_is_fully_worded(book: Phrasebook, id: Text, phrase: Phrase) {
  claim if book.has_complete_fallbacks()
      and book.languages.row(id)?.is_fallback == true
      and phrases.is_well_built(book, phrase) {
    is_fully_worded(book, id, phrase)
  }
}

proof fn stays_whole(
  book: Phrasebook,
  language: Text,
  phrase: Phrase,
  some_pieces: [Text],
  more: [Text],
) {
  require every text in some_pieces { more.has(text) }
  claim if is_whole(book, language, phrase, some_pieces) { is_whole(book, language, phrase, more) }

  prove every inner in phrase.parts {
    if is_whole(book, language, inner, some_pieces) { is_whole(book, language, inner, more) }
  } by {
    stays_whole(book, language, inner, some_pieces, more)
  }
}
