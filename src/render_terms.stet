// The terms that render's claims use, and their lemmas. None of this is built.
part of render

// The text is a piece of an approved entry's wording in this language.
pub spec fn is_approved_text(book: Phrasebook, language: Text, text: Text) -> Bool {
  any id: Text { is_approved_piece(book, language, id, text) }
}

spec fn is_approved_piece(book: Phrasebook, language: Text, id: Text, text: Text) -> Bool {
  book.approvals.row(id) is not none
    and book.wordings.row((id, language)) is some(wording)
    and any form in wording.forms {
      any piece in form.pieces { piece is :text(own) and own == text }
    }
}

// Every entry of the phrase is approved, and all the text of one of its forms is among the pieces.
pub spec fn is_whole(book: Phrasebook, language: Text, phrase: Phrase, pieces: [Text]) -> Bool {
  book.approvals.row(phrase.entry) is not none
    and book.wordings.row((phrase.entry, language)) is some(wording)
    and (any form in wording.forms { has_text_of(pieces, form) })
    and every inner in phrase.parts { is_whole(book, language, inner, pieces) }
}

spec fn has_text_of(pieces: [Text], form: Form) -> Bool {
  every piece in form.pieces {
    if piece is :text(text) { pieces.has(text) }
  }
}

pub spec fn is_faithful(book: Phrasebook, phrase: Phrase, rendered: Rendered) -> Bool {
  is_whole(book, rendered.language, phrase, rendered.pieces)
    and every text in rendered.pieces { is_approved_text(book, rendered.language, text) }
}

// The phrase is well built, and each of its entries has every form in this language.
pub spec fn can_say(book: Phrasebook, language_id: Text, phrase: Phrase) -> Bool {
  book.languages.row(language_id) is some(language)
    and phrases.is_well_built(book, phrase)
    and has_every_form(book, language_id, language, phrase)
}

spec fn has_every_form(
  book: Phrasebook,
  language_id: Text,
  language: Language,
  phrase: Phrase,
) -> Bool {
  book.wordings.row((phrase.entry, language_id)) is some(wording)
    and wording.always_serves(language)
    and every inner in phrase.parts { has_every_form(book, language_id, language, inner) }
}

proof fn fallback_can_say(book: Phrasebook, id: Text, phrase: Phrase) {
  claim if book.has_complete_fallbacks()
      and book.languages.row(id)?.is_fallback == true
      and phrases.is_well_built(book, phrase) {
    can_say(book, id, phrase)
  }
}

proof fn stays_whole(
  book: Phrasebook,
  language: Text,
  phrase: Phrase,
  some_pieces: [Text],
  more: [Text],
) {
  require every text in some_pieces { more.has(text) }
  claim if is_whole(book, language, phrase, some_pieces) { is_whole(book, language, phrase, more) }

  prove every inner in phrase.parts {
    if is_whole(book, language, inner, some_pieces) { is_whole(book, language, inner, more) }
  } by {
    stays_whole(book, language, inner, some_pieces, more)
  }
}
