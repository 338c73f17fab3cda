import server/saved_state
import ./grammar { NumberRule }
import ./state { State }

const plain = Language { name: "plain", numbers: [], respect: :nobody, is_fallback: true }

// A book whose only entry, "lion", is approved, and has a wording in "en" for familiar address.
fn book_with_lion() -> Phrasebook {
  var book = Phrasebook()
  book.put_language("en", plain)
  book.put_entry("lion", Entry { kind: "animal" })
  book.put_wording("lion", "en", [WrittenForm { text: "lion", number: :other, address: :familiar }])
  book.approve("lion", Moment.epoch())
  book
}

test "an entry is approved only once every fallback language can say it" {
  var book = book_with_lion()
  book.put_language("yo", Language { ..plain, is_fallback: false })
  book.put_entry("cat", Entry { kind: "animal" })
  expect book.approve("cat", Moment.epoch()) fails error.Error { code: "incomplete", .. }
  expect book.approved_entry("cat") is none

  book.put_wording("cat", "en", [WrittenForm { text: "cat" }])
  book.approve("cat", Moment.epoch())
  expect book.approved_entry("cat") is not none
}

test "an approved entry keeps its fallback wording until it's withdrawn" {
  var book = book_with_lion()
  expect book.put_wording("lion", "en", []) fails error.Error { code: "incomplete", .. }
  book.withdraw("lion")
  book.put_wording("lion", "en", [])
  expect book.approved_entry("lion") is none
}

test "a fallback language can't be added or changed so that it lacks a form" {
  var book = book_with_lion()
  numbers: List<NumberRule> = [NumberRule { form: :one, from: 1, to: 1 }]
  stricter = each(Language { ..plain, numbers }, Language { ..plain, respect: :older_by(3) })
  expect book.put_language("en", stricter) fails error.Error { code: "incomplete", .. }
  expect book.put_language("yo", plain) fails error.Error { code: "incomplete", .. }
}

fn other_lions() -> List<Entry> {
  [
    Entry { kind: "food" },
    Entry { kind: "animal", count: 2 },
    Entry { kind: "animal", slots: [Slot { name: "size", kinds: ["size"] }] },
  ]
}

test "where an entry may be used can change, but not what it is" {
  var book = book_with_lion()
  book.put_entry("lion", Entry { kind: "animal", opens: true, answers: ["question"] })
  expect book.put_entry("lion", each(other_lions())) fails error.Error { code: "fixed", .. }
}

// Whether `State.rules` lets that member make this edit. Only here can one go round the methods.
fn is_allowed(user_id: Str, make_edit: fn(edit Phrasebook)) -> Bool {
  var before = State { book: book_with_lion() }
  before.duties.put(("eve", "editor"), Moment.epoch())
  var after = copy before, tx = saved_state.fake_tx(user_id, Moment.epoch())
  make_edit(edit after.book)
  tx.skip_proof()
  saved_state.run_rules(before, after, edit tx)
  tx.broken_rule is none
}

test "the rules let only an editor change each of its tables" {
  user_id = each("eve", "mo")
  allowed = is_allowed(user_id, book => match each(0..4) {
    0 => book.languages.put("yo", plain)
    1 => book.entries.put("cat", Entry { kind: "animal" })
    2 => book.wordings.remove(("lion", "en"))
    else => book.approvals.remove("lion")
  })

  expect allowed == (user_id == "eve")
}

test "the rules keep an entry's kind, slots and count" {
  expect is_allowed("eve", book => book.entries.put("lion", Entry { kind: "animal", opens: true }))
  expect not is_allowed("eve", book => book.entries.remove("lion"))
  for other in other_lions() {
    expect not is_allowed("eve", book => book.entries.put("lion", other))
  }
}
