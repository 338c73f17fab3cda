// What a child builds, and the checks on its structure.
import error
import json { Json }
import ./grammar { Key }
import ./phrasebook { Entry, Phrasebook }

pub const max_phrase_entries = 40
pub const deepest = 8

// An entry, with a part for each of its slots, in their order. It holds no text of its own.
pub data Phrase is Json { entry: Key, parts: List<Phrase> = [] }

// Where a phrase is to be used.
pub type Place = post | reply_to(Phrase) | nickname

pub table Fault | why: Literal {
  too_long      | "it has too many entries, or they're nested too deeply"
  unknown_entry | "it has an entry that isn't approved"
  wrong_parts   | "each slot needs exactly one part"
  wrong_kind    | "a part isn't of a kind that its slot takes"
  retired       | "it has a retired combination"
  does_not_fit  | "it can't be used here"
}

pub fn Fault.error(self) -> error.Error { error.new(422, "{@why}", code: "{self}") }

// Each entry is approved, and each slot has one part, of a kind that it takes.
pub spec fn is_well_built(book: Phrasebook, phrase: Phrase) -> Bool {
  book.approvals.row(phrase.entry) is not none
    and book.entries.row(phrase.entry) is some(entry)
    and phrase.parts.size == entry.slots.size
    and every at in 0..phrase.parts.size {
      is_well_built(book, phrase.parts[at])
        and begins_with_kind(book, phrase.parts[at], entry.slots[at].kinds)
    }
}

// The same for a draft, which is filled from left to right and may stop at any slot.
pub spec fn is_well_begun(book: Phrasebook, phrase: Phrase) -> Bool {
  book.approvals.row(phrase.entry) is not none
    and book.entries.row(phrase.entry) is some(entry)
    and phrase.parts.size <= entry.slots.size
    and every at in 0..phrase.parts.size {
      begins_with_kind(book, phrase.parts[at], entry.slots[at].kinds)
        and if at == phrase.parts.size - 1 {
          is_well_begun(book, phrase.parts[at])
        } else {
          is_well_built(book, phrase.parts[at])
        }
    }
}

pub proof fn built_is_begun(book: Phrasebook, phrase: Phrase) {
  claim if is_well_built(book, phrase) { is_well_begun(book, phrase) }
}

// These are README.md's limits, written out so that a change to the code's is noticed.
pub spec fn is_short(phrase: Phrase) -> Bool { size_of(phrase) <= 40 and is_no_deeper(phrase, 8) }

spec fn size_of(phrase: Phrase) -> Int { 1 + phrase.parts.sum(inner => size_of(inner)) }

spec fn is_no_deeper(phrase: Phrase, levels: Int) -> Bool {
  levels >= 1 and every inner in phrase.parts { is_no_deeper(inner, levels - 1) }
}

pub spec fn is_acceptable(book: Phrasebook, phrase: Phrase, place: Place, is_draft: Bool) -> Bool {
  is_short(phrase)
    and belongs(book, phrase, place)
    and if is_draft { is_well_begun(book, phrase) } else { is_well_built(book, phrase) }
}

pub spec fn belongs(book: Phrasebook, phrase: Phrase, place: Place) -> Bool {
  book.entries.row(phrase.entry) is some(entry) and match place {
    :post => entry.opens
    :reply_to(message) => has_kind(book, message, entry.answers)
    :nickname => entry.kind == "nickname"
  }
}

spec fn begins_with_kind(book: Phrasebook, phrase: Phrase, kinds: [Key]) -> Bool {
  book.entries.row(phrase.entry) is some(entry) and kinds.has(entry.kind)
}

spec fn has_kind(book: Phrasebook, phrase: Phrase, kinds: [Key]) -> Bool {
  begins_with_kind(book, phrase, kinds)
    or any inner in phrase.parts { has_kind(book, inner, kinds) }
}

// Returns none if the phrase is well built and fits that place. A draft may stop early.
pub fn fault_in(book: Phrasebook, phrase: Phrase, place: Place, is_draft: Bool = false) -> Fault? {
  claim (result is none) == is_acceptable(book, phrase, place, is_draft)

  if phrase.depth() > deepest or phrase.entry_count() > max_phrase_entries { return :too_long }
  if fault_in_parts(book, phrase, is_draft) is some(fault) { return fault }
  entry = book.entries.get(phrase.entry) else panic("its structure has been checked")
  if fits(entry, place, book) { none } else { :does_not_fit }
}

fn fault_in_parts(book: Phrasebook, phrase: Phrase, is_draft: Bool) -> Fault? {
  claim if not is_draft { (result is none) == is_well_built(book, phrase) }
  claim if is_draft { (result is none) == is_well_begun(book, phrase) }

  entry = book.approved_entry(phrase.entry) else return :unknown_entry
  missing = entry.slots.size - phrase.parts.size
  if missing < 0 or (missing > 0 and not is_draft) { return :wrong_parts }
  for at, inner in phrase.parts {
    may_stop_early = is_draft and at == phrase.parts.size - 1
    if fault_in_parts(book, inner, may_stop_early) is some(fault) { return fault }
    if not is_of_kind(book, inner, entry.slots[at].kinds) { return :wrong_kind }
  }

  none
}

// Whether a phrase in that place may have this as its outermost entry.
pub fn fits(entry: Entry, place: Place, book: Phrasebook) -> Bool {
  match place {
    :post => entry.opens
    :reply_to(message) => mentions(book, message, entry.answers)
    :nickname => entry.kind == "nickname"
  }
}

fn mentions(book: Phrasebook, phrase: Phrase, kinds: [Key]) -> Bool {
  claim result == has_kind(book, phrase, kinds)

  is_of_kind(book, phrase, kinds) or phrase.parts.any(inner => mentions(book, inner, kinds))
}

fn is_of_kind(book: Phrasebook, phrase: Phrase, kinds: [Key]) -> Bool {
  book.entries.get(phrase.entry) is some(entry) and kinds.has(entry.kind)
}

fn Phrase.entry_count(self) -> Int {
  claim result == size_of(self)

  1 + @parts.sum(inner => inner.entry_count())
}

fn Phrase.depth(self) -> Int {
  claim result >= 1 and every levels: Int { is_no_deeper(self, levels) == (result <= levels) }

  var deepest_part = 0
  for inner in @parts { deepest_part = max(deepest_part, inner.depth()) }

  1 + deepest_part
}
