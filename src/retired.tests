import ./phrasebook { Entry }
import ./sample { combination, exchange, phrase, sample_book }

fn is_hidden(retiring: [Str], message: Str) -> Bool {
  var retired: Retired = store.Table()
  retired.put("1", combination(["how-are-you", "wow"]))
  retired.put("2", combination(retiring))
  hides(retired, Said { phrase: phrase(message) })
}

test "a combination is hidden alone, nested and padded" {
  message = each(
    "you-are(pig)",
    "i-think(you-are(pig))",
    "and(you-are(lion) and(i-saw(some(one cat)) i-think(you-are(pig))))",
    "you-are(big(big(pig)))",
  )

  expect is_hidden(["you-are(pig)"], message)
}

test "its words are still harmless apart" {
  message = each("you-are(lion)", "i-saw(some(one pig))", "and(you-are(cat) i-saw(some(one pig)))")
  expect not is_hidden(["you-are(pig)"], message)
}

test "a part that's left open stands for anything, and the others keep to their slots" {
  expect is_hidden(["and(any you-are)"], "and(i-saw(some(one cat)) you-are(lion))")
  expect not is_hidden(["and(any you-are)"], "and(you-are(lion) i-saw(some(one cat)))")
}

test "several shapes hide a message that has them all, in any order" {
  shapes = each(["you-are", "pig"], ["pig", "you-are"])
  expect is_hidden(shapes, "and(you-are(cat) i-saw(some(one pig)))")
  expect not is_hidden(shapes, each("you-are(cat)", "i-saw(some(one pig))"))
}

test "an exchange needs all of its shapes, each in its own message" {
  var retired: Retired = store.Table()
  retired.put("1", exchange(["you-are", "pig"], ["i-saw", "cat"]))
  (unkind, news) = (phrase("i-think(you-are(big(pig)))"), phrase("i-think(i-saw(some(one cat)))"))
  expect hides(retired, Said { phrase: unkind, answered: news })
  expect not hides(retired, Said { phrase: news, answered: unkind })
  expect not hides(retired, Said { phrase: unkind })
  expect not hides(retired, Said { phrase: phrase("you-are(cat)"), answered: news })
  expect not hides(retired, Said { phrase: unkind, answered: phrase("i-saw(some(one pig))") })
  both = phrase("and(you-are(pig) i-saw(some(one cat)))")
  expect not hides(retired, Said { phrase: both, answered: each(none, some(unkind)) })
}

test "a combination that could never match a real entry is refused" {
  book = sample_book()
  combination(["some(any pig)"]).check_against(book)
  expect combination(["you-are(pgi)"]).check_against(book) fails error.Error { status: 422, .. }
  expect combination(["you-are(any pig)"]).check_against(book) fails error.Error { status: 422, .. }
}

type Sort = a | b | c | d

// A generated pattern is of one sort, and each of its slots takes one or two.
type Takes = List<(Sort, Sort)> where 1 <= it.size <= 2
data Pattern { sort: Sort, takes: Takes }
type Patterns = List<Pattern> where 1 <= it.size <= 5

// There's also a word of each sort, so that every slot can be filled.
fn entries_of(patterns: [Pattern]) -> List<Entry> {
  words = Sort.all.map(sort => Entry { kind: sort.name })
  words + patterns.map(pattern => {
    var slots = List<Slot>()
    for at, sorts in pattern.takes {
      slots.push(Slot { name: "s{at}", kinds: [sorts.0.name, sorts.1.name] })
    }

    Entry { kind: pattern.sort.name, slots }
  })
}

// Whether a phrase that fills this slot can have that entry, under at most so many others.
fn model_can_have(entries: [Entry], slot: Slot, wanted: Int, padding: Int) -> Bool {
  any at, entry in entries {
    slot.kinds.has(entry.kind)
      and (at == wanted
        or (padding > 0
          and entry.slots.any(inner => model_can_have(entries, inner, wanted, padding - 1))))
  }
}

// One entry, with a shape in one slot and anything in the others.
fn around(outer: Int, slot_at: Int, take inner: Shape) -> Shape {
  var parts = List<Shape?>()
  parts.grow_by(slot_at, none)
  parts.push(inner)
  Shape { entry: "e{outer}", parts }
}

fn is_accepted(book: Phrasebook, take all_of: Shapes, take answering: Shapes? = none) -> Bool {
  Combination { all_of, answering }.check_against(book) catch _ { return false }
  true
}

test "a combination is accepted just when a message can have each of its shapes" (
  patterns: Patterns,
) {
  entries = entries_of(patterns)
  var book = Phrasebook(), slots = List<(Int, Int)>()
  for at, entry in entries {
    book.put_entry("e{at}", entry)
    for slot_at in 0..entry.slots.size { slots.push((at, slot_at)) }
  }

  // Padding never needs a sort twice, so three entries of it are enough.
  for (middle, middle_slot) in slots {
    for inner in 0..entries.size {
      pair = around(middle, middle_slot, Shape { entry: "e{inner}" })
      can_be = model_can_have(entries, entries[middle].slots[middle_slot], inner, 3)
      expect is_accepted(book, [pair]) == can_be
      expect is_accepted(book, [Shape { entry: "e0" }], [Shape { entry: "e0" }, pair]) == can_be
      expect is_accepted(book, [Shape { entry: "e0" }, pair]) == can_be
      for (outer, outer_slot) in slots {
        expect is_accepted(book, [around(outer, outer_slot, pair)])
          == (can_be and model_can_have(entries, entries[outer].slots[outer_slot], middle, 3))
      }
    }
  }
}
