// A scene can't stop between a child's removal and the deletion of their rows, so these tests do.
import ./reports { Report }
import ./sample { combination, exchange, phrase, sample_talk }

const english = Languages { own: "en", fallback: "en" }

fn first_page(state: State) -> List<Reported> { queue(state, english, Paging {}).messages }

test "a removed child's reports and words leave the queue before their rows are deleted" {
  var state = sample_talk()
  expect first_page(state) is [Reported { reports: 2, answers: some(_), .. }]
  state.children.remove("a")
  expect first_page(state) is [Reported { reports: 1, answers: none, .. }]
  state.children.remove(each("b", "c"))
  expect first_page(state).is_empty() and state.open_reports("reply") == []
}

test "a reply to a removed child matches no exchange, even before their rows are deleted" {
  var state = sample_talk()
  state.retired.put("1", exchange(["fine"], ["how-are-you"]))
  expect first_page(state).is_empty()
  state.children.remove("a")
  expect first_page(state).size == 1
}

// Each is how many reported posts are retired, before one that isn't.
type Gaps = List<u16> where it.size <= 5

test "the queue's pages are full and miss nothing, however many are left out between" (
  gaps: Gaps,
  pick: u8,
) {
  var state = sample_talk(), expected = List<Text>()
  state.retired.put("1", combination(["pig"]))
  for gap in gaps {
    for text in List.filled(gap % 2500, "you-are(pig)") + ["you-are(cat)"] {
      id = state.messages.size().zero_pad(6)
      state.messages.insert(id, Message {
        author: "a",
        sent_at: Moment.epoch(),
        phrase: phrase(text),
      })

      state.reports.insert(("b", id), Report {
        author: "a",
        made_at: Moment.epoch(),
        is_open: true,
      })

      if text == "you-are(cat)" { expected.push(id) }
    }
  }

  expected.push("reply")
  var paging = Paging { limit: pick % 3 + 1 }
  for ids in expected.chunks(paging.limit) {
    page = queue(state, english, paging)
    expect page.messages.map(it => it.id) == ids and (page.next is none) == ids.has("reply")
    paging.from = page.next else ""
  }
}
