import ./sample { sample_talk }

test "the reports of a removed child's messages stop counting before their rows are deleted" {
  var state = sample_talk()
  (child, now) = (access.reader(state, "c"), Moment.epoch())
  for number in 0..19 {
    state.reports.put(("c", "{number}"), Report { author: "b", made_at: now, is_open: true })
  }

  expect add_report(edit state, child, "post", now) fails error.Error { status: 429, .. }
  state.children.remove("b")
  add_report(edit state, child, "post", now)
}
