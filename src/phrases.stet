// What a child builds, and the checks on its structure.
import error
import json { Json }
import ./grammar { Key }
import ./phrasebook { Entry, Phrasebook }

pub const max_entries = 40
pub const deepest = 8

// An entry, with a part for each of its slots, in their order. It holds no text of its own.
pub data Phrase is Json { entry: Key, parts: List<Phrase> = [] }

// Where a phrase is to be used.
pub type Place = post | reply_to(Phrase) | nickname

pub table Fault | why: Literal {
  too_long      | "it has too many entries, or they're nested too deeply"
  unknown_entry | "it has an entry that isn't approved"
  wrong_parts   | "each slot needs exactly one part"
  wrong_kind    | "a part isn't of a kind that its slot takes"
  does_not_fit  | "it can't be used here"
}

pub fn Fault.error(self) -> error.Error { error.new(422, "{@why}", code: "{self}") }

// Returns none if the phrase may be used in that place.
pub fn fault_in(book: Phrasebook, phrase: Phrase, place: Place) -> Fault? {
  if fault_in_structure(book, phrase) is some(fault) { return fault }
  entry = book.entries.get(phrase.entry) else panic("its structure has been checked")
  if fits(entry, place, book) { none } else { :does_not_fit }
}

pub fn fault_in_structure(book: Phrasebook, phrase: Phrase) -> Fault? {
  if phrase.depth() > deepest or phrase.entry_count() > max_entries { return :too_long }
  fault_in_parts(book, phrase)
}

fn fault_in_parts(book: Phrasebook, phrase: Phrase) -> Fault? {
  entry = book.approved_entry(phrase.entry) else return :unknown_entry
  if phrase.parts.size != entry.slots.size { return :wrong_parts }
  for at, inner in phrase.parts {
    if fault_in_parts(book, inner) is some(fault) { return fault }
    if not is_of_kind(book, inner, entry.slots[at].kinds) { return :wrong_kind }
  }

  none
}

// Whether a phrase in that place may have this as its outermost entry.
pub fn fits(entry: Entry, place: Place, book: Phrasebook) -> Bool {
  match place {
    :post => entry.opens
    :reply_to(message) => mentions(book, message, entry.answers)
    :nickname => entry.kind == "nickname"
  }
}

fn mentions(book: Phrasebook, phrase: Phrase, kinds: [Key]) -> Bool {
  is_of_kind(book, phrase, kinds) or phrase.parts.any(inner => mentions(book, inner, kinds))
}

fn is_of_kind(book: Phrasebook, phrase: Phrase, kinds: [Key]) -> Bool {
  book.entries.get(phrase.entry) is some(entry) and kinds.has(entry.kind)
}

fn Phrase.entry_count(self) -> Int { 1 + @parts.sum(inner => inner.entry_count()) }

fn Phrase.depth(self) -> Int { 1 + (@parts.map(inner => inner.depth()).max() else 0) }
