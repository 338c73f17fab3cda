// The check on a combination that a moderator wants to retire.
part of retired

// A misspelled or misordered combination would hide nothing, and its moderator wouldn't know.
pub fn Combination.check_against(self, book: Phrasebook) {
  check_shapes(@all_of, book)
  if @answering is some(shapes) { check_shapes(shapes, book) }
}

fn check_shapes(shapes: [Shape], book: Phrasebook) {
  for shape in shapes {
    if shape.depth() > phrases.deepest or shape.entry_count() > phrases.max_phrase_entries {
      fail phrases.Fault.too_long.error()
    }

    shape.check_against(book)
  }
}

fn Shape.check_against(self, book: Phrasebook) {
  entry = book.entries.get(@entry)
    else fail error.new(422, "there's no such entry", code: "unknown_entry")
  if @parts.size > entry.slots.size {
    fail error.new(422, "it has more parts than its entry has slots", code: "wrong_parts")
  }

  for at, wanted in @parts {
    inner = wanted else continue
    inner.check_against(book)
    part_entry = book.entries.get(inner.entry) else panic("the part has been checked")
    if not can_be_within(book, part_entry.kind, entry.slots[at]) {
      fail error.new(422, "a part can't be anywhere within its slot", code: "wrong_kind")
    }
  }
}

// Whether the slot takes that kind, or takes padding that can have it. Entries that aren't approved
// count too, since they may be later.
fn can_be_within(book: Phrasebook, kind: Key, slot: Slot) -> Bool {
  if slot.kinds.has(kind) { return true }

  // Each pass follows at least one more level of padding.
  var reached = Set.of(slot.kinds)
  for _ in 0..phrases.deepest {
    known = reached.size
    for row in book.entries.all() {
      padding = row.value()
      if not reached.has(padding.kind) { continue }
      for inner in padding.slots { reached.extend(inner.kinds) }
      if reached.has(kind) { return true }
    }

    if reached.size == known { break }
  }

  false
}

fn Shape.entry_count(self) -> Int { 1 + @parts.sum(wanted => wanted?.entry_count() else 0) }

fn Shape.depth(self) -> Int {
  1 + (@parts.filter_map(wanted => wanted?.depth()).max() else 0)
}
