// What a child may read and say. Each phrase that one is shown comes through `show`.
part reading_terms

import error
import json { Json }
import ./access { Reader }
import ./families { Child }
import ./messages { Message }
import ./phrases { Fault, Phrase, Place }
import ./render { Languages, Rendered }
import ./retired { Said }
import ./state { State }

pub data MessageView is Json {
  id: Text,
  author: Text,
  nickname: Text?,
  sent_at: Moment,
  reply_to: Text?,
  language: Text,
  text: Text,
}

pub data Quote is Json { author: Text, nickname: Text?, language: Text, text: Text }

// Returns none unless there's such a message, and the reader may see it.
pub fn message(state: State, reader: Reader, id: Str) -> MessageView? {
  claim (result is not none) == is_shown(state, reader.id, reader.profile.languages, id)
  claim if result is some(view) {
    view.id == id and is_view_for(state, reader.id, reader.profile.languages, view)
  }

  // A friend's message isn't lost for want of a translation, which `is_shown` would allow.
  claim if state.can_always_fall_back()
      and access.is_current(state, reader)
      and state.messages.row(id) is some(sent)
      and access.may_hear(state, reader.id, sent)
      and state.reports.row((reader.id, id)) is none
      and phrases.is_well_built(state.book, sent.phrase)
      and not retired.is_retired(state.retired, as_said(state, sent)) {
    result is not none
  }

  // This follows from the claims above, and stays because it doesn't go by `is_shown`. A condition
  // that was lost from both that term and this code would leave those true, but not this.
  claim if result is some(view) { is_harmless(state, reader.id, id, view.language, view.text) }

  found = try access.message(state, reader, id)
  if state.reports.has((reader.id, id)) { return none }
  author = try state.children.get(found.author)
  addressee = try state.children.get(messages.addressee(found.author, found.thread, reader.id))
  years_older = author.profile.born - addressee.profile.born
  answered = state.answered_by(found)
  said = Said { phrase: found.phrase, answered }
  rendered = try show(state, said, reader.profile.languages, years_older)
  MessageView {
    id,
    author: found.author,
    nickname: nickname(state, reader, author),
    sent_at: found.sent_at,
    reply_to: found.thread?.parent.id,
    language: rendered.language,
    text: rendered.text(),
  }
}

// The message as it's quoted above an answer to it. Whatever hides the message hides its quote.
pub fn quote(state: State, reader: Reader, id: Str) -> Quote? {
  claim is_quote_for(state, reader.id, reader.profile.languages, id, result)

  // This follows from the claim above, and stays for the reason that `message` gives.
  claim if result is some(quoted) {
    is_harmless(state, reader.id, id, quoted.language, quoted.text)
  }

  MessageView { author, nickname, language, text, .. } = try message(state, reader, id)
  Quote { author, nickname, language, text }
}

// A message as it was saved, and as one reader is shown it.
pub data OpenMessage { sent: Message, view: MessageView }

// Returns none unless the reader is shown both the message and the post that it's under.
pub fn under_shown_post(state: State, reader: Reader, id: Str) -> OpenMessage? {
  claim (result is not none) == may_open(state, reader.id, reader.profile.languages, id)
  claim if result is some(found) {
    state.messages.row(id) == found.sent
      and found.view.id == id
      and is_view_for(state, reader.id, reader.profile.languages, found.view)
  }

  view = try message(state, reader, id)
  sent = state.messages.get(id) else panic("a message that's shown is saved")
  if sent.thread is some(thread) { _ = try message(state, reader, thread.post.id) }
  OpenMessage { sent, view }
}

// The same, for a route that answers or reports the message, or reads its replies. Fails with 404.
pub fn open_message(state: State, reader: Reader, id: Str) -> Message {
  claim succeeds == may_open(state, reader.id, reader.profile.languages, id)
  claim if succeeds { state.messages.row(id) == result }

  error.found(under_shown_post(state, reader, id)).sent
}

// Returns none if it can't be shown any longer.
pub fn nickname(state: State, reader: Reader, child: Child) -> Text? {
  claim is_shown_as(state, child.profile.nickname, reader.profile.languages, 0, result)
  claim if result is some(text) {
    not retired.is_retired(state.retired, Said { phrase: child.profile.nickname })
      and any rendered: Rendered {
        render.is_faithful(state.book, child.profile.nickname, rendered) and text == rendered.text()
      }
  }

  show(state, Said { phrase: child.profile.nickname }, reader.profile.languages, 0)?.text()
}

// Returns none if the phrase has a retired combination or a withdrawn entry.
pub fn show(state: State, said: Said, languages: Languages, years_older: Int) -> Rendered? {
  claim result
    == if retired.is_retired(state.retired, said) {
      none
    } else {
      render.render(state.book, said.phrase, languages, years_older)
    }

  if retired.hides(state.retired, said) { return none }
  render.render(state.book, said.phrase, languages, years_older)
}

// Returns none if a child may use the phrase in that place.
pub fn fault_in(state: State, phrase: Phrase, place: Place, is_draft: Bool) -> Fault? {
  claim (result is none) == is_usable(state, phrase, place, is_draft)

  if phrases.fault_in(state.book, phrase, place, is_draft) is some(fault) { return fault }
  answered = if place is :reply_to(earlier) { some(earlier) } else { none }
  if retired.hides(state.retired, Said { phrase, answered }) { :retired } else { none }
}

pub fn check_usable(state: State, phrase: Phrase, place: Place, is_draft: Bool = false) {
  claim succeeds == is_usable(state, phrase, place, is_draft)

  if fault_in(state, phrase, place, is_draft) is some(fault) { fail fault.error() }
}
