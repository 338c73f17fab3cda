// A scene can't stop between a child's removal and the deletion of their rows, so these tests do.
import ./sample { exchange, sample_talk }

const english = Languages { own: "en", fallback: "en" }

test "a removed child's reports and words leave the queue before their rows are deleted" {
  var state = sample_talk()
  expect reported(state, "reply", english) is some(Reported { reports: 2, answers: some(_), .. })
  state.children.remove("a")
  expect reported(state, "reply", english) is some(Reported { reports: 1, answers: none, .. })
  state.children.remove(each("b", "c"))
  expect reported(state, "reply", english) is none and state.open_reports("reply") == []
}

test "a reply to a removed child matches no exchange, even before their rows are deleted" {
  var state = sample_talk()
  state.retired.put("1", exchange(["fine"], ["how-are-you"]))
  expect reported(state, "reply", english) is none
  state.children.remove("a")
  expect reported(state, "reply", english) is not none
}
