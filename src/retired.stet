// The combinations that moderators have retired, and how they're found in one message.
part retired_batch, retired_check, retired_terms

import error
import json { Json }
import server/store
import ./grammar { Key }
import ./phrasebook { Phrasebook, Slot }
import ./phrases { Phrase }

// Like a phrase, but a part that's none, or left off the end, stands for anything.
pub data Shape { entry: Key, parts: List<Shape?> = [] }

pub type Shapes = List<Shape> where 1 <= it.size <= 8

// A message is hidden if all of `all_of` appear in it. With `answering`, it's only hidden if it
// directly answers a message in which all of those appear.
pub data Combination is Json { all_of: Shapes, answering: Shapes? = none }

pub data RetiredIndexes { first_entry: store.Index<Text> }

pub RetiredIndexes is store.Indexes<Text, Combination> {
  fn add_keys(edit self, _id: Text, combination: Combination) {
    @first_entry.add(combination.all_of[0].entry)
  }
}

pub type Retired = store.Table<Text, Combination, store.InMemory, RetiredIndexes>

// What a combination is looked for in: a phrase, and if it's a reply, the one that it directly
// answers. It borrows them, so that a read copies no phrase to make one.
pub data Said { phrase: read Phrase, answered: read Phrase? = none }

pub fn hides(retired: Retired, said: Said) -> Bool {
  claim result == is_retired(retired, said)

  // Only a combination whose first entry is in the phrase can be in it.
  entries = entries_in(said.phrase)
  prove every id: Text {
    if retired.row(id) is some(combination) and has_shape(said.phrase, combination.all_of[0]) {
      entries.has(combination.all_of[0].entry)
    }
  }

  Set.of(entries).any(entry => hides_from(retired, entry, said))
}

fn hides_from(retired: Retired, first_entry: Text, said: Said) -> Bool {
  claim if result { is_retired(retired, said) }
  claim every id: Text {
    if retired.row(id) is some(combination)
        and combination.all_of[0].entry == first_entry
        and is_covered(said, combination) {
      result
    }
  }

  // They're read in place, since copying a combination takes longer than testing it.
  candidates = retired.all_with_key(it => it.first_entry, first_entry).keys()
  candidates.any(id => retired.read(id, found => found.covers(said)) == true)
}

fn Combination.covers(self, said: Said) -> Bool {
  claim result == is_covered(said, self)

  if not @all_of.all(shape => appears(shape, said.phrase)) { return false }
  shapes = @answering else return true
  said.answered is some(earlier) and shapes.all(shape => appears(shape, earlier))
}

fn entries_in(phrase: Phrase) -> List<Text> {
  claim every shape: Shape {
    if has_shape(phrase, shape) { result.has(shape.entry) }
  }

  claim every entry: Text {
    if has_entry(phrase, entry) { result.has(entry) }
  }

  var entries: List<Text> = [phrase.entry]
  for inner in phrase.parts { entries.append(entries_in(inner)) }
  entries
}

fn appears(shape: Shape, phrase: Phrase) -> Bool {
  claim result == has_shape(phrase, shape)

  begins(shape, phrase) or phrase.parts.any(inner => appears(shape, inner))
}

fn begins(shape: Shape, phrase: Phrase) -> Bool {
  claim result
    == (phrase.entry == shape.entry and every at in 0..shape.parts.size {
      if shape.parts[at] is some(wanted) {
        at < phrase.parts.size and has_shape(phrase.parts[at], wanted)
      }
    })

  if shape.entry != phrase.entry { return false }
  for at, wanted in shape.parts {
    if wanted is some(inner) and not (at < phrase.parts.size and appears(inner, phrase.parts[at])) {
      return false
    }
  }

  true
}
