import server/saved_state
import ./sample { sample_talk }

test "the reports of a removed child's messages stop counting before their rows are deleted" {
  var state = sample_talk()
  (child, now) = (access.reader(state, "c"), Moment.epoch())
  var tx = saved_state.fake_tx("c", now)
  for number in 0..19 {
    state.reports.put(("c", "{number}"), Report { author: "b", made_at: now, is_open: true })
  }

  expect add_report(edit state, edit tx, child, "post") fails error.Error { status: 429, .. }
  state.children.remove("b")
  add_report(edit state, edit tx, child, "post")
}

test "the reports that an earlier release saved are listed last, by their times" {
  var state = sample_talk(), tx = saved_state.fake_tx("c", Moment.epoch())
  state.reports.put(("c", "older"), Report { author: "b", made_at: tx.now - 1s, is_open: true })
  state.reports.put(("c", "newer"), Report { author: "b", made_at: tx.now + 1s, is_open: false })
  add_report(edit state, edit tx, access.reader(state, "c"), "post")
  listed = timeline.reports(state, "guardian", "c", Paging {}).reports
  expect listed.map(it => "{it.author} {it.reported_at.seconds()}") == ["a 0", "b 1", "b 0", "b -1"]
}

test "the reports of a removed child's messages aren't listed, even before their rows are deleted" {
  var state = sample_talk()
  state.reports.put(("c", "post"), Report { author: "a", made_at: Moment.epoch(), is_open: true })
  state.children.remove(each("a", "b"))
  page = timeline.reports(state, "guardian", "c", Paging { limit: 1 })
  expect page.next is none and page.reports.map(it => state.children.has(it.author)) == [true]
}
