// All the text that a child is shown comes through this module.
import ./access { Reader }
import ./families { Child }
import ./render
import ./state { State }

// Returns none if it can't be shown any longer.
pub fn nickname(state: State, reader: Reader, child: Child) -> Text? {
  render.render(state.book, child.profile.nickname, reader.profile.languages, 0)?.text()
}
