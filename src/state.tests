// These tests break each rule in `State.rules` on purpose. The routes never do, so nothing else
// would notice if a rule were weakened or removed.
import server/members
import ./families { Child, Profile }
import ./grammar { Language }
import ./messages { Message }
import ./phrases { Phrase }
import ./render { Languages }
import ./sample { combination }

const today = time.Date { year: 2027, month: 3, day: 1 }.start_of_day()

// Returns whether the rules let `user_id` make this edit to `sample_state()`.
fn is_allowed(user_id: Str, make_edit: fn(edit State), role: Int = 0) -> Bool {
  broken_rule(user_id, make_edit, role) is none
}

fn broken_rule(user_id: Str, make_edit: fn(edit State), role: Int = 0) -> Text? {
  before = sample_state()
  var after = copy before, tx = saved_state.fake_tx(user_id, today, role)
  make_edit(edit after)
  tx.skip_proof()
  saved_state.run_rules(before, after, edit tx)
  tx.broken_rule.map(rule => "{rule.text()}")
}

fn sample_state() -> State {
  var state = State {}
  state.duties.put(("eve", "editor"), Moment.epoch())
  state.duties.put(("mo", "moderator"), Moment.epoch())
  state.children.put("ade", child_of("ann"))
  state.children.put("bo", child_of("ben"))
  state.children.put("chi", child_of("cleo"))
  for key in [("bo", "chi"), ("chi", "bo")] { state.approvals.put(key, Moment.epoch()) }
  state.refusals.put(("chi", "ade"), Moment.epoch())
  state.messages.put("1", message_by("ade", "lion"))
  state.retired.put("1", combination(["you-are(pig)"]))
  state.reports.put(("bo", "1"), report_of("ade"))
  state
}

fn report_of(author: Str, is_open: Bool = true) -> Report {
  Report { author, made_at: Moment.epoch(), is_open }
}

fn message_by(author: Str, entry: Str) -> Message {
  Message { author, sent_at: Moment.epoch(), phrase: Phrase { entry } }
}

fn child_of(guardian: Str) -> Child {
  languages = Languages { own: "yo", fallback: "en" }
  profile = Profile { nickname: Phrase { entry: "lion" }, born: 2018, languages }
  Child { guardian, login: "1", profile }
}

test "only an admin appoints staff or dismisses others" {
  expect is_allowed("admin", state => state.duties.put(("mo", "editor"), Moment.epoch()), role: 1)
  expect not is_allowed("mo", state => state.duties.put(("mo", "editor"), Moment.epoch()))
  expect not is_allowed("mo", state => state.duties.remove(("eve", "editor")))
  expect is_allowed("eve", state => state.duties.remove(("eve", "editor")))
}

fn add_hausa(edit state: State) {
  hausa = Language { name: "Hausa", numbers: [], respect: :nobody, is_fallback: false }
  state.book.put_language("ha", hausa) catch _ { panic("the phrasebook refused it") }
}

test "only an editor changes the phrasebook" {
  expect is_allowed("eve", add_hausa)
  expect not is_allowed(each("mo", ""), add_hausa)
}

test "only a child's guardian changes their profile" {
  expect is_allowed("ann", state => _ =
    state.children.update("ade", it => { it.profile.born = 2019 }))
  expect not is_allowed("ben", state => state.children.put("ade", child_of("ben")))
  expect not is_allowed("ben", state => state.children.put("dan", child_of("ann")))
  expect not is_allowed("ade", state => state.children.remove("ade"))
}

test "a new year of birth makes a child 0 to 18" {
  born = each(1950, 2008, 2009, 2027, 2028)
  var child = child_of("ann")
  child.profile.born = born
  expect is_allowed("ann", state => state.children.put(each("ade", "dan"), child))
    == (born is 2009 | 2027)
}

test "only their guardian or an admin removes a child" {
  expect is_allowed("ann", state => state.children.remove("ade"))
  expect is_allowed("admin", state => state.children.remove("ade"), role: 1)
  expect not is_allowed(each("ben", "eve", "mo", ""), state => state.children.remove("ade"))
}

test "an admin closes a whole family's accounts, or none" {
  (has_sibling, has_account) = (each(true, false), each(true, false))
  var before = sample_state(), tx = saved_state.fake_tx("admin", Moment.epoch(), 1)
  tx.skip_proof()
  guardian = if has_account {
    members.add_account(edit tx, "dara", members.no_password(), database).id
  } else {
    "dara"
  }

  before.children.put("dan", child_of(guardian))
  if has_sibling { before.children.put("dee", child_of(guardian)) }
  var after = copy before
  after.children.remove("dan")
  saved_state.run_rules(before, after, edit tx)
  expect (tx.broken_rule is none) == (not has_sibling and not has_account)
}

test "an admin has no other power over a family" {
  expect not is_allowed("admin", state => state.children.put("ade", child_of("admin")), role: 1)
  expect not is_allowed("admin", state => state.children.put("dan", child_of("ann")), role: 1)
  expect not is_allowed("admin", state => state.end_friendship("bo", "chi"), role: 1)
  expect not is_allowed("admin", state => state.messages.remove("1"), role: 1)
}

test "only a child's guardian approves their friends" {
  expect is_allowed("ann", state => state.approvals.put(("ade", "bo"), Moment.epoch()))
  expect not is_allowed(
    each("ben", "ade"),
    state => state.approvals.put(("ade", "bo"), Moment.epoch()),
  )
}

// Bo's family ends his friendship with Chi, or hers does.
fn part(edit state: State, by_bo: Bool) {
  state.end_friendship("bo", "chi")
  state.refusals.put(if by_bo { ("bo", "chi") } else { ("chi", "bo") }, Moment.epoch())
}

test "an approval takes the other family's with it" {
  expect is_allowed("ben", state => part(edit state, by_bo: true))
  expect not is_allowed("ben", state => {
    part(edit state, by_bo: true)
    state.approvals.put(each(("bo", "chi"), ("chi", "bo")), Moment.epoch())
  })
}

test "only its two families end a friendship" {
  expect is_allowed(each("bo", "ben"), state => part(edit state, by_bo: true))
  expect is_allowed(each("chi", "cleo"), state => part(edit state, by_bo: false))
  expect broken_rule(each("ade", "ann", "mo", ""), state => state.end_friendship("bo", "chi"))
    == "only its two families end a friendship"
}

test "turning a child down is saved as a no" {
  expect not is_allowed(each("bo", "ben"), state => state.end_friendship("bo", "chi"))
}

test "only a child's family says no, to a child who asked" {
  expect is_allowed("ben", state => state.refusals.put(("bo", "chi"), Moment.epoch()))
  expect not is_allowed("ben", state => state.refusals.put(("bo", "ade"), Moment.epoch()))
  expect not is_allowed(
    each("cleo", "ann"),
    state => state.refusals.put(("bo", "chi"), Moment.epoch()),
  )
}

test "only its own guardian's approval lifts a no" {
  expect is_allowed("cleo", state => {
    state.approvals.put(("chi", "ade"), Moment.epoch())
    state.refusals.remove(("chi", "ade"))
  })

  expect not is_allowed("ann", state => {
    state.approvals.put(("ade", "chi"), Moment.epoch())
    state.refusals.remove(("chi", "ade"))
  })

  expect not is_allowed(each("cleo", "chi", "ade"), state => state.refusals.remove(("chi", "ade")))
}

test "only its author sends or removes a message, and nobody edits one" {
  expect is_allowed("ade", state => state.messages.put("2", message_by("ade", "cat")))
  expect is_allowed("ade", state => state.messages.remove("1"))
  expect not is_allowed("bo", state => state.messages.put("2", message_by("ade", "cat")))
  expect not is_allowed("bo", state => state.messages.remove("1"))
  expect not is_allowed("ade", state => state.messages.put("1", message_by("ade", "cat")))
}

test "only a moderator retires a combination or brings one back" {
  expect is_allowed("mo", state => state.retired.remove("1"))
  expect not is_allowed("eve", state => state.retired.remove("1"))
  expect not is_allowed("eve", state => state.retired.put("2", combination(["lion"])))
}

test "only a child's family reports a message for them" {
  expect is_allowed(each("chi", "cleo"), state => state.reports.put(("chi", "1"), report_of("ade")))
  expect not is_allowed(
    each("bo", "ben", "mo", ""),
    state => state.reports.put(("chi", "1"), report_of("ade")),
  )
}

test "a new report is open just when it's queued" {
  report = Report { ..report_of("ade", each(true, false)), is_queued: each(true, false) }
  broken = broken_rule("chi", state => state.reports.put(("chi", "1"), report))
  if report.is_open == report.is_queued {
    expect broken is none
  } else {
    expect broken == "a new report is open just when it's queued"
  }
}

test "a report stays until either child is removed" {
  anyone = each("ade", "ann", "bo", "ben", "mo", "")
  expect not is_allowed(anyone, state => state.reports.remove(("bo", "1")), role: each(0, 1))
  for (guardian, child) in [("ann", "ade"), ("ben", "bo"), ("cleo", "chi")] {
    allowed = is_allowed(guardian, state => {
      state.children.remove(child)
      state.reports.remove(("bo", "1"))
    })

    expect allowed == (child != "chi")
  }
}

test "a report only changes when a moderator dismisses it" {
  expect is_allowed("mo", state => state.reports.put(("bo", "1"), report_of("ade", false)))
  unqueued = Report { ..report_of("ade", false), is_queued: false }
  expect not is_allowed(each("bo", "mo"), state => state.reports.put(("bo", "1"), unqueued))
  other = each("ade", "ann", "bo", "ben", "eve", "")
  expect not is_allowed(other, state => state.reports.put(("bo", "1"), report_of("ade", false)))
  for anyone in [other, "mo"] {
    expect not is_allowed(
      anyone,
      state => state.reports.put(("bo", "1"), report_of("chi", each(true, false))),
    )
  }
}

test "all of a removed child's rows are deleted within the rules, and nobody else's are" {
  var state = sample_state(), tx = saved_state.fake_tx("ade", Moment.epoch())
  tx.skip_proof()
  state.children.remove("ade")

  // Their friend comes after more requests than one batch removes.
  for number in 0..1500 { state.approvals.put(("{number}", "ade"), Moment.epoch()) }
  for key in [("ade", "bo"), ("bo", "ade")] { state.approvals.put(key, Moment.epoch()) }
  for number in 0..4500 {
    for key in [("{number}", "ade"), ("ade", "{number}")] {
      state.refusals.put(key, Moment.epoch())
    }
  }

  state.refusals.put(("bo", "adele"), Moment.epoch())
  for number in 2..2500 { state.messages.put("{number}", message_by("ade", "cat")) }
  state.messages.put("kept", message_by("adele", "cat"))
  for number in 0..6500 {
    state.reports.put(("ade", "{number}"), report_of("bo"))
    state.reports.put(("{number}", "1"), report_of("ade"))
  }

  state.reports.put(("adele", "kept"), report_of("adele"))
  loop {
    before = copy state
    has_more = state.remove_rows(edit tx, "ade")
    saved_state.run_rules(before, state, edit tx)
    expect tx.broken_rule is none
    if not has_more { break }
  }

  expect state.approvals.all().keys() == [("bo", "chi"), ("chi", "bo")]
  expect state.refusals.all().keys() == [("bo", "adele")]
  expect state.messages.all().keys() == ["kept"]
  expect state.reports.all().keys() == [("adele", "kept")]
}

test "a child's fallback stays one" {
  english = Language {
    name: "English",
    numbers: [],
    respect: :nobody,
    is_fallback: each(true, false),
  }

  allowed = is_allowed("eve", state => state.book.put_language("en", english) catch _ {
    panic("it was refused")
  })

  expect allowed == english.is_fallback
}
