// A scene can't stop between a child's removal and the deletion of their rows, so these tests do.
import ./sample { sample_talk }

const english = Languages { own: "en", fallback: "en" }

test "a removed child's reports and words leave the queue before their rows are deleted" {
  var state = sample_talk()
  expect reported(state, "reply", english) is some(Reported { reports: 2, answers: some(_), .. })
  state.children.remove("a")
  expect reported(state, "reply", english) is some(Reported { reports: 1, answers: none, .. })
  state.children.remove(each("b", "c"))
  expect reported(state, "reply", english) is none and state.open_reports("reply") == []
}
