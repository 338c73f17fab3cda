// The pages of messages that a child reads, and of those that they've reported, for their guardian.
import error
import format
import json { Json }
import server/store
import ./access { Reader }
import ./paging { Paging }
import ./reading { MessageView, Quote }
import ./render { Languages }
import ./retired
import ./state { State }

pub data MessagePage is Json { messages: List<MessageView>, next: Text? }

pub data ReplyView { message: format.Flat<MessageView>, answers: Quote? }
pub data ReplyPage is Json { messages: List<ReplyView>, next: Text? }

pub data ReportView { author: Text, reported_at: Moment, message: MessageView? }
pub data ReportPage is Json { reports: List<ReportView>, next: Text? }

// The posts of the reader and their friends, newest first. Hidden posts leave a page short.
pub fn feed(state: State, reader: Reader, paging: Paging) -> MessagePage {
  // It has no replies, which could otherwise outlast a hidden post.
  claim every view in result.messages {
    reading.is_view_for(state, reader.id, reader.profile.languages, view)
      and is_post(state, view.id)
  }

  newest = newest_posts(state, state.friends_of(reader.id) + [copy reader.id], paging)
  ids = newest.first_items(paging.limit)
  MessagePage {
    messages: ids.filter_map(id => reading.message(state, reader, id)),
    next: if newest.size > ids.size { ids.last() } else { none },
  }
}

// Takes one more than a page from each author, which shows whether there's another page.
fn newest_posts(state: State, authors: [Text], paging: Paging) -> List<Text> {
  claim every id in result { is_post(state, id) }

  var ids = List<Text>()
  for author in authors {
    var posts = state.messages.all_with_key(it => it.posted_by, author)
    if not paging.from.is_empty() { posts = posts.before(paging.from) }
    ids.append(posts.reversed().limit(paging.limit + 1).keys())
  }

  ids.sort()
  ids.reverse()
  ids
}

// The whole conversation under a post, oldest first.
pub fn replies(state: State, reader: Reader, id: Str, paging: Paging) -> ReplyPage {
  // A hidden post takes its conversation with it.
  claim succeeds
    == (is_post(state, id) and reading.is_shown(state, reader.id, reader.profile.languages, id))
  claim if succeeds {
    every reply in result.messages {
      reading.is_view_for(state, reader.id, reader.profile.languages, reply.message.value)
        and state.messages.row(reply.message.value.id)?.thread?.post.id == id
    }
  }

  // Each reply quotes the message that it directly answers.
  claim if succeeds {
    every reply in result.messages {
      state.messages.row(reply.message.value.id)?.thread is some(thread)
        and reading.is_quote_for(
          state, reader.id, reader.profile.languages, thread.parent.id, reply.answers,
        )
    }
  }

  if reading.open_message(state, reader, id).thread is not none { fail error.not_found() }
  rows = state.messages.all_with_key(it => it.under_post, id)
  page = rows.page(paging.from, paging.limit, (reply_id, _) => {
    if access.message(state, reader, reply_id) is none { none } else { some(reply_id) }
  })

  // Hidden replies leave the page short, since looking past them all could take any time.
  shown = page.items.filter_map(reply_id => reading.message(state, reader, reply_id))
  ReplyPage { messages: shown.map(view => with_quote(state, reader, view)), next: page.next }
}

fn with_quote(state: State, reader: Reader, view: MessageView) -> ReplyView {
  answered = view.reply_to else panic("only replies are under a post")
  ReplyView { message: format.Flat(view), answers: reading.quote(state, reader, answered) }
}

// A child's reports, newest first. This takes no Reader, since the child mustn't see these again.
pub fn reports(state: State, guardian: Str, child_id: Str, paging: Paging) -> ReportPage {
  claim succeeds == (state.children.row(child_id)?.guardian == guardian)
  claim if succeeds and state.children.row(child_id) is some(child) {
    every view in result.reports {
      any id: Text {
        is_report_of(state, child_id, child.profile.languages, id, view)
      }
    }
  }

  // It has no words that are retired, or are from a child who's no longer a friend.
  claim if succeeds {
    every view in result.reports {
      if view.message is some(shown) {
        state.messages.row(shown.id) is some(sent)
          and access.may_hear(state, child_id, sent)
          and not retired.is_retired(state.retired, reading.as_said(state, sent))
      }
    }
  }

  ward = access.reader_for_ward(state, guardian, child_id)
  rows = state.reports.all_by(it => it.in_order).under(child_id).reversed()
  page = rows.page(paging.from, paging.limit, ((_, id), report) => {
    if state.is_dropped(child_id, report) { none } else { some(id) }
  })

  ReportPage { reports: page.items.map(id => report_view(state, ward, id)), next: page.next }
}

fn report_view(state: State, ward: Reader, id: Str) -> ReportView {
  claim is_report_of(state, ward.id, ward.profile.languages, id, result)

  report =
    state.reports.get((ward.id, id)) else panic("only a child's own reports are under their id")
  message = reading.under_shown_post(without_reports(state), ward, id)?.view
  ReportView { author: report.author, reported_at: report.made_at, message }
}

// This copies no rows, since the two states share their tables.
fn without_reports(state: State) -> State {
  claim every key: (Text, Text) { result.reports.row(key) is none }
  claim identical(State { ..result, reports: state.reports }, state)

  var unreported = copy state
  unreported.reports = store.Table()
  unreported
}

spec fn is_post(state: State, id: Text) -> Bool {
  state.messages.row(id) is some(sent) and sent.thread is none
}

// The view is of the child's report of that message. It has the message just if they'd be shown it
// and its post had they reported nothing, and then has it as they would be.
spec fn is_report_of(
  state: State,
  child_id: Text,
  languages: Languages,
  id: Text,
  view: ReportView,
) -> Bool {
  unreported = without_reports(state)
  state.reports.row((child_id, id)) is some(report)
    and (view.author, view.reported_at) == (report.author, report.made_at)
    and (view.message is not none) == reading.may_open(unreported, child_id, languages, id)
    and if view.message is some(shown) {
      shown.id == id and reading.is_view_for(unreported, child_id, languages, shown)
    }
}
