// The combinations that moderators have retired, and how they're found in a phrase.
import error
import json { Json }
import server/store
import ./grammar { Key }
import ./phrasebook { Phrasebook, Slot }
import ./phrases { Phrase }

// Like a phrase, but a part that's none, or left off the end, stands for anything.
pub data Shape { entry: Key, parts: List<Shape?> = [] }

pub type Shapes = List<Shape> where 1 <= it.size <= 8

// A message is hidden if all of `all_of` appear in it. With `answering`, it's only hidden if it
// directly answers a message in which all of those appear.
pub data Combination is Json { all_of: Shapes, answering: Shapes? = none }

pub data RetiredIndexes { first_entry: store.Index<Text> }

pub RetiredIndexes is store.Indexes<Text, Combination> {
  fn add_keys(edit self, _id: Text, combination: Combination) {
    @first_entry.add(combination.all_of[0].entry)
  }
}

pub type Retired = store.Table<Text, Combination, store.InMemory, RetiredIndexes>

// A shape may be at any depth, and each of its parts at any depth within its slot. So neither
// wrapping a combination nor padding it gets round this.
pub spec fn has_shape(phrase: Phrase, shape: Shape) -> Bool {
  (phrase.entry == shape.entry and every at in 0..shape.parts.size {
    if shape.parts[at] is some(wanted) {
      at < phrase.parts.size and has_shape(phrase.parts[at], wanted)
    }
  }) or any inner in phrase.parts { has_shape(inner, shape) }
}

spec fn has_all(phrase: Phrase, shapes: [Shape]) -> Bool {
  every shape in shapes { has_shape(phrase, shape) }
}

// Here and below, `answered` is the phrase that this one directly answers, if it's a reply.
spec fn is_covered(phrase: Phrase, answered: Phrase?, combination: Combination) -> Bool {
  has_all(phrase, combination.all_of)
    and if combination.answering is some(shapes) {
      answered is some(earlier) and has_all(earlier, shapes)
    }
}

pub spec fn is_retired(retired: Retired, phrase: Phrase, answered: Phrase?) -> Bool {
  any id: Text {
    retired.row(id) is some(combination) and is_covered(phrase, answered, combination)
  }
}

spec fn is_within(inner: Phrase, outer: Phrase) -> Bool {
  inner == outer or any next in outer.parts { is_within(inner, next) }
}

// No message can be built around a retired one without being retired too.
pub proof fn wrapping_stays_retired(
  retired: Retired,
  unkind: Phrase,
  message: Phrase,
  answered: Phrase?,
) {
  require is_retired(retired, unkind, answered), is_within(unkind, message)
  claim is_retired(retired, message, answered)
}

// Nor does it help to answer a longer message, which has the one that mustn't be answered so.
pub proof fn answering_more_stays_retired(
  retired: Retired,
  reply: Phrase,
  sad: Phrase,
  message: Phrase,
) {
  require is_retired(retired, reply, sad), is_within(sad, message)
  claim is_retired(retired, reply, message)
}

pub fn hides(retired: Retired, phrase: Phrase, answered: Phrase?) -> Bool {
  claim result == is_retired(retired, phrase, answered)

  // Only a combination whose first entry is in the phrase can be in it.
  entries = entries_in(phrase)
  prove every id: Text {
    if retired.row(id) is some(combination) and has_shape(phrase, combination.all_of[0]) {
      entries.has(combination.all_of[0].entry)
    }
  }

  Set.of(entries).any(entry => hides_from(retired, entry, phrase, answered))
}

fn hides_from(retired: Retired, first_entry: Text, phrase: Phrase, answered: Phrase?) -> Bool {
  claim if result { is_retired(retired, phrase, answered) }
  claim every id: Text {
    if retired.row(id) is some(combination)
        and combination.all_of[0].entry == first_entry
        and is_covered(phrase, answered, combination) {
      result
    }
  }

  // They're read in place, since copying a combination takes longer than testing it.
  candidates = retired.all_with_key(it => it.first_entry, first_entry).keys()
  candidates.any(id => retired.read(id, found => found.covers(phrase, answered)) == true)
}

pub data Said { phrase: Phrase, answered: Phrase? }

// Like `hides`, for thousands of messages. Each combination is read once, and is only tried on the
// messages that have its rarest entry.
pub fn hides_each(retired: Retired, messages: [Said]) -> List<Bool> {
  claim result.size == messages.size
  claim every at, said in messages {
    result[at] == is_retired(retired, said.phrase, said.answered)
  }

  having = positions_by_entry(messages)
  var hidden = List.filled(messages.size, false)
  ids = retired.all().keys()
  for done, id in ids {
    invariant every at, said in messages {
      if hidden[at] { is_retired(retired, said.phrase, said.answered) }
    }

    invariant every at, said in messages {
      every earlier in ids[..done] {
        if retired.row(earlier) is some(combination)
            and is_covered(said.phrase, said.answered, combination) {
          hidden[at]
        }
      }
    }

    _ = retired.read(id, combination => combination.mark_covered(messages, having, edit hidden))
  }

  hidden
}

spec fn has_entry(phrase: Phrase, entry: Text) -> Bool {
  phrase.entry == entry or any inner in phrase.parts { has_entry(inner, entry) }
}

spec fn Said.involves(self, entry: Text) -> Bool {
  has_entry(@phrase, entry) or (@answered is some(earlier) and has_entry(earlier, entry))
}

spec fn is_index_of(having: Map<Text, List<Int>>, messages: [Said]) -> Bool {
  every at in 0..messages.size {
    every entry: Text {
      if messages[at].involves(entry) { having.get(entry) is some(positions) and positions.has(at) }
    }
  }
}

// The messages that have each entry, or that answer one which has it.
fn positions_by_entry(messages: [Said]) -> Map<Text, List<Int>> {
  claim is_index_of(result, messages)

  var having = Map<Text, List<Int>>()
  for at, said in messages {
    var entries = Set.of(entries_in(said.phrase))
    if said.answered is some(earlier) { entries.extend(entries_in(earlier)) }
    for entry in entries { having.get_or_insert(entry, []).push(at) }
  }

  having
}

fn Combination.mark_covered(
  self,
  messages: [Said],
  having: Map<Text, List<Int>>,
  edit hidden: List<Bool>,
) {
  proved require is_index_of(having, messages), hidden.size == messages.size
  claim hidden.size == messages.size
  claim every at, said in messages {
    hidden[at] == ((old hidden)[at] or is_covered(said.phrase, said.answered, self))
  }

  var needed = @all_of.flat_map(shape => shape.entries())
  if @answering is some(shapes) { needed += shapes.flat_map(shape => shape.entries()) }
  rarest = needed.min_by(entry => having.get(entry)?.size else 0) else panic("it has a shape")
  prove every said in messages {
    if is_covered(said.phrase, said.answered, self) { said.involves(rarest) }
  }

  candidates = having.get(rarest) else return
  for done, at in candidates {
    invariant every other, said in messages {
      hidden[other]
        == ((old hidden)[other]
          or (candidates[..done].has(other) and is_covered(said.phrase, said.answered, self)))
    }

    if not hidden[at] and @covers(messages[at].phrase, messages[at].answered) { hidden[at] = true }
  }
}

spec fn has_its_parts(phrase: Phrase, shape: Shape) -> Bool {
  if has_shape(phrase, shape) {
    has_entry(phrase, shape.entry) and every wanted in shape.parts {
      if wanted is some(inner) { has_shape(phrase, inner) }
    }
  }
}

proof fn shape_brings_parts(phrase: Phrase, shape: Shape) { claim has_its_parts(phrase, shape) }

fn Shape.entries(self) -> List<Text> {
  claim result.size > 0
  claim every phrase: Phrase {
    if has_shape(phrase, self) {
      every entry in result { has_entry(phrase, entry) }
    }
  }

  prove every phrase: Phrase { has_its_parts(phrase, self) } by { shape_brings_parts(phrase, self) }
  var entries: List<Text> = [@entry]
  for wanted in @parts {
    if wanted is some(inner) { entries.append(inner.entries()) }
  }

  entries
}

fn Combination.covers(self, phrase: Phrase, answered: Phrase?) -> Bool {
  claim result == is_covered(phrase, answered, self)

  if not @all_of.all(shape => appears(shape, phrase)) { return false }
  shapes = @answering else return true
  answered is some(earlier) and shapes.all(shape => appears(shape, earlier))
}

fn entries_in(phrase: Phrase) -> List<Text> {
  claim every shape: Shape {
    if has_shape(phrase, shape) { result.has(shape.entry) }
  }

  claim every entry: Text {
    if has_entry(phrase, entry) { result.has(entry) }
  }

  var entries: List<Text> = [phrase.entry]
  for inner in phrase.parts { entries.append(entries_in(inner)) }
  entries
}

fn appears(shape: Shape, phrase: Phrase) -> Bool {
  claim result == has_shape(phrase, shape)

  begins(shape, phrase) or phrase.parts.any(inner => appears(shape, inner))
}

fn begins(shape: Shape, phrase: Phrase) -> Bool {
  claim result
    == (phrase.entry == shape.entry and every at in 0..shape.parts.size {
      if shape.parts[at] is some(wanted) {
        at < phrase.parts.size and has_shape(phrase.parts[at], wanted)
      }
    })

  if shape.entry != phrase.entry { return false }
  for at, wanted in shape.parts {
    if wanted is some(inner) and not (at < phrase.parts.size and appears(inner, phrase.parts[at])) {
      return false
    }
  }

  true
}

// A misspelled or misordered combination would hide nothing, and its moderator wouldn't know.
pub fn Combination.check_against(self, book: Phrasebook) {
  check_shapes(@all_of, book)
  if @answering is some(shapes) { check_shapes(shapes, book) }
}

fn check_shapes(shapes: [Shape], book: Phrasebook) {
  for shape in shapes {
    if shape.depth() > phrases.deepest or shape.entry_count() > phrases.max_entries {
      fail phrases.Fault.too_long.error()
    }

    shape.check_against(book)
  }
}

fn Shape.check_against(self, book: Phrasebook) {
  entry = book.entries.get(@entry)
    else fail error.new(422, "there's no such entry", code: "unknown_entry")
  if @parts.size > entry.slots.size {
    fail error.new(422, "it has more parts than its entry has slots", code: "wrong_parts")
  }

  for at, wanted in @parts {
    inner = wanted else continue
    inner.check_against(book)
    part_entry = book.entries.get(inner.entry) else panic("the part has been checked")
    if not can_be_within(book, part_entry.kind, entry.slots[at]) {
      fail error.new(422, "a part can't be anywhere within its slot", code: "wrong_kind")
    }
  }
}

// Whether the slot takes that kind, or takes padding that can have it. Entries that aren't approved
// count too, since they may be later.
fn can_be_within(book: Phrasebook, kind: Key, slot: Slot) -> Bool {
  if slot.kinds.has(kind) { return true }

  // Each pass follows at least one more level of padding.
  var reached = Set.of(slot.kinds)
  for _ in 0..phrases.deepest {
    known = reached.size
    for row in book.entries.all() {
      padding = row.value()
      if not reached.has(padding.kind) { continue }
      for inner in padding.slots { reached.extend(inner.kinds) }
      if reached.has(kind) { return true }
    }

    if reached.size == known { break }
  }

  false
}

fn Shape.entry_count(self) -> Int { 1 + @parts.sum(wanted => wanted?.entry_count() else 0) }

fn Shape.depth(self) -> Int {
  1 + (@parts.filter_map(wanted => wanted?.depth()).max() else 0)
}
