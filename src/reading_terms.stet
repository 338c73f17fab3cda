// The terms that reading's claims use. None of this is built.
part of reading

pub spec fn is_usable(state: State, phrase: Phrase, place: Place, is_draft: Bool) -> Bool {
  phrases.is_acceptable(state.book, phrase, place, is_draft) and match place {
    :reply_to(answered) => not retired.is_retired(state.retired, Said { phrase, answered })
    :post | :nickname => not retired.is_retired(state.retired, Said { phrase })
  }
}

// A child wrote it, and it's usable as a post, or else as a reply to a message that they may open.
// A reply names that message's author and post truly, since those decide who hears it.
pub spec fn may_send(state: State, sent: Message) -> Bool {
  author = state.children.row(sent.author) else return false
  thread = sent.thread else return is_usable(state, sent.phrase, :post, false)
  state.messages.row(thread.parent.id) is some(parent)
    and may_open(state, sent.author, author.profile.languages, thread.parent.id)
    and is_usable(state, sent.phrase, :reply_to(parent.phrase), false)
    and thread.parent.author == parent.author
    and thread.post == if parent.thread is some(above) { above.post } else { thread.parent }
}

// The child may open the message, and it's by that author, who is another child.
pub spec fn may_report(state: State, child_id: Text, id: Text, author: Text) -> Bool {
  state.children.row(child_id) is some(child)
    and may_open(state, child_id, child.profile.languages, id)
    and state.messages.row(id)?.author == author
    and author != child_id
}

// The message is from the child's circle, they haven't reported it, it isn't retired, and one of
// their languages can say it.
pub spec fn is_shown(state: State, child_id: Text, languages: Languages, id: Text) -> Bool {
  state.messages.row(id) is some(sent)
    and access.may_hear(state, child_id, sent)
    and state.reports.row((child_id, id)) is none
    and years_older_in(state, sent, child_id) is some(years_older)
    and is_readable(state, as_said(state, sent), languages, years_older)
}

// The child is shown the message, and the post that it's under.
pub spec fn may_open(state: State, child_id: Text, languages: Languages, id: Text) -> Bool {
  is_shown(state, child_id, languages, id)
    and if state.messages.row(id)?.thread is some(thread) {
      is_shown(state, child_id, languages, thread.post.id)
    }
}

// There's a quote just if the child is shown that message, and each of its fields is right for
// them.
pub spec fn is_quote_for(
  state: State,
  child_id: Text,
  languages: Languages,
  id: Text,
  shown: Quote?,
) -> Bool {
  (shown is not none) == is_shown(state, child_id, languages, id)
    and if shown is some(quoted) {
      state.messages.row(id) is some(sent)
        and quoted.author == sent.author
        and state.children.row(sent.author) is some(author)
        and is_shown_as(state, author.profile.nickname, languages, 0, quoted.nickname)
        and years_older_in(state, sent, child_id) is some(years_older)
        and render.is_text_of(state.book, sent.phrase, languages, years_older, quoted.text)
        and quoted.language == render.language_for(state.book, sent.phrase, languages, years_older)
    }
}

// The view is of a message that the child is shown. It has all that a quote of that message would,
// and the right time and `reply_to`.
pub spec fn is_view_for(
  state: State,
  child_id: Text,
  languages: Languages,
  view: MessageView,
) -> Bool {
  MessageView { id, author, nickname, language, text, .. } = view
  is_quote_for(state, child_id, languages, id, Quote { author, nickname, language, text })
    and state.messages.row(id) is some(sent)
    and view.sent_at == sent.sent_at
    and view.reply_to == sent.thread?.parent.id
}

// The text isn't a stranger's, isn't of a message that's retired or that the child has reported,
// whatever has become of the report, and has no word that's made up or lost.
spec fn is_harmless(state: State, child_id: Text, id: Text, language: Text, text: Text) -> Bool {
  state.messages.row(id) is some(sent)
    and access.may_hear(state, child_id, sent)
    and state.reports.row((child_id, id)) is none
    and not retired.is_retired(state.retired, as_said(state, sent))
    and any rendered: Rendered {
      render.is_faithful(state.book, sent.phrase, rendered)
        and text == rendered.text()
        and language == rendered.language
    }
}

// The phrase's text, or none if it's hidden.
pub spec fn is_shown_as(
  state: State,
  phrase: Phrase,
  languages: Languages,
  years_older: Int,
  shown: Text?,
) -> Bool {
  (shown is not none) == is_readable(state, Said { phrase }, languages, years_older)
    and if shown is some(text) {
      render.is_text_of(state.book, phrase, languages, years_older, text)
    }
}

spec fn is_readable(state: State, said: Said, languages: Languages, years_older: Int) -> Bool {
  not retired.is_retired(state.retired, said)
    and render.language_for(state.book, said.phrase, languages, years_older) is not none
}

// A reply comes with the phrase that it directly answers, whoever sent that and whether or not it's
// hidden.
pub spec fn as_said(state: State, sent: Message) -> Said {
  thread = sent.thread else return Said { phrase: sent.phrase }
  Said { phrase: sent.phrase, answered: state.messages.row(thread.parent.id)?.phrase }
}

// By how much "you" is older than the author. In a reply to another child that's them, and
// otherwise it's the reader.
spec fn years_older_in(state: State, sent: Message, reader_id: Text) -> Int? {
  author = state.children.row(sent.author) else return none
  addressed = match sent.thread {
    some(thread) if thread.parent.author != sent.author => state.children.row(thread.parent.author)
    else => state.children.row(reader_id)
  }

  if addressed is some(you) { author.profile.born - you.profile.born } else { none }
}
