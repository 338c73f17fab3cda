// The pages that a moderator reads: all messages, and the queue of those that have been reported.
import format
import json { Json }
import ./messages { Message }
import ./paging { Paging }
import ./phrases { Phrase }
import ./render { Languages }
import ./retired { Said }
import ./state { State }

const max_batch_size = 1_000  // how many messages a page of the queue holds in memory at once

// A moderator judges the words, and isn't told which child sent them.
pub data Words { phrase: Phrase, language: Text?, text: Text? }
pub data Reviewed { words: format.Flat<Words>, is_retired: Bool, sent_at: Moment }
pub data ReviewPage is Json { messages: List<Reviewed>, next: Text? }

// Nor are they told who reported a message, so the queue's `next` is a message's id, and not the
// key of a report.
pub data Reported { id: Text, reports: Int, words: format.Flat<Words>, answers: Words? }
pub data Queue is Json { messages: List<Reported>, next: Text? }

// Newest first, including those that are hidden from children.
pub fn all_messages(state: State, languages: Languages, paging: Paging) -> ReviewPage {
  page = state.messages.all().reversed().page(paging.from, paging.limit, (_, message) => {
    // A removed child's messages can take a while to delete.
    if not state.children.has(message.author) { return none }
    answered = state.answered_by(message)
    Reviewed {
      words: format.Flat(words_of(state, message.phrase, languages)),
      is_retired: retired.hides(state.retired, Said { phrase: message.phrase, answered }),
      sent_at: message.sent_at,
    }
  })

  ReviewPage { messages: page.items, next: page.next }
}

// The messages that have open reports and aren't retired, oldest first.
pub fn queue(state: State, languages: Languages, paging: Paging) -> Queue {
  // Only the last page may be short.
  claim result.next is none or result.messages.size == paging.limit

  // One more than a page shows whether there's another. Any number may be left out before then, so
  // each batch is larger than the last.
  var waiting = List<Text>(), from: Text = paging.from, batch_size: Int = paging.limit + 1
  while waiting.size <= paging.limit {
    batch = reported_after(state, from, batch_size)
    from = batch.last() else break
    waiting.append(still_waiting(state, batch))
    batch_size = min(2 * batch_size, max_batch_size)
  }

  page = waiting.first_items(paging.limit)
  Queue {
    messages: page.map(id => reported(state, id, languages)),
    next: if waiting.size > page.size { page.last() } else { none },
  }
}

// The first so many messages after that id that have a report which hasn't been dismissed.
fn reported_after(state: State, from: Str, count: Int) -> List<Text> {
  var ids = List<Text>()
  while ids.size < count {
    rows = state.reports.all_by(it => it.open_for).after(ids.last() else from)
    ids.push(rows.limit(1).keys().first()?.1 else break)
  }

  ids
}

// Leaves out the messages that are retired, or whose reports a removal has dropped.
fn still_waiting(state: State, ids: [Text]) -> List<Text> {
  open = ids.filter(id => not state.open_reports(id).is_empty())
  sent = open.map(id => reported_message(state, id))
  answered = sent.map(message => state.answered_by(message))
  said = List.filled_by(sent.size, at => Said { phrase: sent[at].phrase, answered: answered[at] })
  hidden = retired.hides_each(state.retired, said)
  var waiting = List<Text>()
  for at, id in open {
    if not hidden[at] { waiting.push(id) }
  }

  waiting
}

fn reported_message(state: State, id: Str) -> Message {
  state.messages.get(id) else panic("a message stays until its author is removed")
}

fn reported(state: State, id: Str, languages: Languages) -> Reported {
  message = reported_message(state, id)
  Reported {
    id,
    reports: state.open_reports(id).size,
    words: format.Flat(words_of(state, message.phrase, languages)),
    answers: state.answered_by(message).map(earlier => words_of(state, earlier, languages)),
  }
}

fn words_of(state: State, phrase: Phrase, languages: Languages) -> Words {
  rendered = render.render(state.book, phrase, languages, 0)
  Words { phrase, language: rendered?.language, text: rendered?.text() }
}
