import server/saved_state
import ./sample { sample_talk }

test "the reports of a removed child's messages stop counting before their rows are deleted" {
  var state = sample_talk()
  (child, now) = (access.reader(state, "c"), Moment.epoch())
  var tx = saved_state.fake_tx("c", now)
  for number in 0..19 {
    state.reports.put(("c", "{number}"), Report { author: "b", made_at: now, is_open: true })
  }

  is_removed = each(false, true)
  if is_removed { state.children.remove("b") }
  expect add_report(edit state, edit tx, child, "post") == is_removed
}

// Each is how many hours pass, and how many reports are then made.
type Bursts = List<(u8, u8)> where it.size <= 8

test "a report is queued just when fewer than 20 were in the last 24 hours" (bursts: Bursts) {
  var state = sample_talk(), now = Moment.epoch() + 24h, queued_at = List<Moment>()
  (child, post) = (access.reader(state, "c"), state.messages.get("post") else panic("it's there"))
  for (hours, count) in bursts {
    now += 1h * (hours % 26)
    var tx = saved_state.fake_tx("c", now)
    for _ in 0..count % 26 {
      id = "{state.messages.size()}"
      state.messages.insert(id, post)
      has_room = queued_at.count(at => now - at < 24h) < 20
      expect add_report(edit state, edit tx, child, id) == has_room
      expect state.open_reports(id).size == if has_room { 1 } else { 0 }
      if has_room { queued_at.push(now) }
    }
  }
}

test "the reports that an earlier release saved are listed last, by their times" {
  var state = sample_talk(), tx = saved_state.fake_tx("c", Moment.epoch())
  state.reports.put(("c", "older"), Report { author: "b", made_at: tx.now - 1s, is_open: true })
  state.reports.put(("c", "newer"), Report { author: "b", made_at: tx.now + 1s, is_open: false })
  expect add_report(edit state, edit tx, access.reader(state, "c"), "post")
  listed = timeline.reports(state, "guardian", "c", Paging {}).reports
  expect listed.map(it => "{it.author} {it.reported_at.seconds()}") == ["a 0", "b 1", "b 0", "b -1"]
}

test "the reports of a removed child's messages aren't listed, even before their rows are deleted" {
  var state = sample_talk()
  state.reports.put(("c", "post"), Report { author: "a", made_at: Moment.epoch(), is_open: true })
  state.children.remove(each("a", "b"))
  page = timeline.reports(state, "guardian", "c", Paging { limit: 1 })
  expect page.next is none and page.reports.map(it => state.children.has(it.author)) == [true]
}
