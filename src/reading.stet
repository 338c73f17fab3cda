// What a child may read and say. All the text that one is shown comes through this module.
import json { Json }
import ./access { Reader }
import ./families { Child }
import ./phrases { Phrase, Place }
import ./render { Rendered }
import ./state { State }

pub data MessageView is Json {
  id: Text,
  author: Text,
  nickname: Text?,
  sent_at: Moment,
  language: Text,
  text: Text,
}

// Returns none unless there's such a message, and the reader may see it.
pub fn message(state: State, reader: Reader, id: Str) -> MessageView? {
  found = try access.message(state, reader, id)
  author = try state.children.get(found.author)
  rendered = try show(state, reader, found.phrase, author.profile.born - reader.profile.born)
  MessageView {
    id,
    author: found.author,
    nickname: nickname(state, reader, author),
    sent_at: found.sent_at,
    language: rendered.language,
    text: rendered.text(),
  }
}

// Returns none if it can't be shown any longer.
pub fn nickname(state: State, reader: Reader, child: Child) -> Text? {
  show(state, reader, child.profile.nickname, 0)?.text()
}

fn show(state: State, reader: Reader, phrase: Phrase, years_older: Int) -> Rendered? {
  render.render(state.book, phrase, reader.profile.languages, years_older)
}

pub fn check_usable(state: State, phrase: Phrase, place: Place) {
  if phrases.fault_in(state.book, phrase, place) is some(fault) { fail fault.error() }
}
