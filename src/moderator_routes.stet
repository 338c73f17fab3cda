// Moderators read what children send and report, and retire unkind combinations.
import error
import format
import json { Json }
import server/http { Created, Reply, Request, Response, SignedIn }
import server/verbs { Verbs }
import ./access
import ./grammar { Key }
import ./messages { Message }
import ./paging { Paging }
import ./phrases { Phrase }
import ./render { Languages }
import ./retired { Combination, Said, Shapes }
import ./state { database, State }

const max_retired = 5_000
const max_batch_size = 1_000  // how many messages a page of the queue holds in memory at once

pub fn add_routes(edit router: http.Router<Text>) {
  router.read("GET /moderation/messages/:language", list_messages)
  router.read("GET /moderation/reports/:language", list_reported)
  router.write("DELETE /messages/:id/reports", dismiss)
  router.read("GET /retired", list_retired)

  // allow(mass-assignment): a moderator sets all of a combination.
  router.write("POST /retired", retire)
  router.write("DELETE /retired/:id", restore)
}

// A moderator judges the words, and isn't told which child sent them.
data Words { phrase: Phrase, language: Text?, text: Text? }
data Reviewed { words: format.Flat<Words>, is_retired: Bool, sent_at: Moment }
data ReviewPage is Json { messages: List<Reviewed>, next: Text? }

fn list_messages(
  caller: SignedIn<Text>,
  request: Request,
  language: Key,
  paging: Paging,
) -> Response {
  found = database.read(request, state => {
    access.require_duty(state, caller.id, :moderator)
    languages = render.with_a_fallback(state.book, language)
    page = state.messages.all().reversed().page(paging.from, paging.limit, (_, message) => {
      // A removed child's messages can take a while to delete.
      if not state.children.has(message.author) { return none }
      answered = state.answered_by(message)
      Reviewed {
        words: format.Flat(words_of(state, message.phrase, languages)),
        is_retired: retired.hides(state.retired, Said { phrase: message.phrase, answered }),
        sent_at: message.sent_at,
      }
    })

    ReviewPage { messages: page.items, next: page.next }
  })

  nested_json(found)
}

// Nor are they told who reported a message, so the queue's `next` is a message's id, and not the
// key of a report.
data Reported { id: Text, reports: Int, words: format.Flat<Words>, answers: Words? }
data Queue is Json { messages: List<Reported>, next: Text? }

fn list_reported(
  caller: SignedIn<Text>,
  request: Request,
  language: Key,
  paging: Paging,
) -> Response {
  found = database.read(request, state => {
    access.require_duty(state, caller.id, :moderator)
    queue(state, render.with_a_fallback(state.book, language), paging)
  })

  nested_json(found)
}

fn queue(state: State, languages: Languages, paging: Paging) -> Queue {
  // Only the last page may be short.
  claim result.next is none or result.messages.size == paging.limit

  // One more than a page shows whether there's another. Any number may be left out before then, so
  // each batch is larger than the last.
  var waiting = List<Text>(), from: Text = paging.from, batch_size: Int = paging.limit + 1
  while waiting.size <= paging.limit {
    batch = reported_after(state, from, batch_size)
    from = batch.last() else break
    waiting.append(still_waiting(state, batch))
    batch_size = min(2 * batch_size, max_batch_size)
  }

  page = waiting.first_items(paging.limit)
  Queue {
    messages: page.map(id => reported(state, id, languages)),
    next: if waiting.size > page.size { page.last() } else { none },
  }
}

// The first so many messages after that id that have a report which hasn't been dismissed.
fn reported_after(state: State, from: Str, count: Int) -> List<Text> {
  var ids = List<Text>()
  while ids.size < count {
    rows = state.reports.all_by(it => it.open_for).after(ids.last() else from)
    ids.push(rows.limit(1).keys().first()?.1 else break)
  }

  ids
}

// Leaves out the messages that are retired, or whose reports a removal has dropped.
fn still_waiting(state: State, ids: [Text]) -> List<Text> {
  open = ids.filter(id => not state.open_reports(id).is_empty())
  sent = open.map(id => reported_message(state, id))
  answered = sent.map(message => state.answered_by(message))
  said = List.filled_by(sent.size, at => Said { phrase: sent[at].phrase, answered: answered[at] })
  hidden = retired.hides_each(state.retired, said)
  var waiting = List<Text>()
  for at, id in open {
    if not hidden[at] { waiting.push(id) }
  }

  waiting
}

fn reported_message(state: State, id: Str) -> Message {
  state.messages.get(id) else panic("a message stays until its author is removed")
}

fn reported(state: State, id: Str, languages: Languages) -> Reported {
  message = reported_message(state, id)
  Reported {
    id,
    reports: state.open_reports(id).size,
    words: format.Flat(words_of(state, message.phrase, languages)),
    answers: state.answered_by(message).map(earlier => words_of(state, earlier, languages)),
  }
}

fn words_of(state: State, phrase: Phrase, languages: Languages) -> Words {
  rendered = render.render(state.book, phrase, languages, 0)
  Words { phrase, language: rendered?.language, text: rendered?.text() }
}

fn dismiss(caller: SignedIn<Text>, request: Request, id: Str) -> Response {
  database.write(request, caller, (state, tx) => {
    access.require_duty(state, tx.user_id, :moderator)
    keys = state.open_reports(id)
    if keys.is_empty() { fail error.not_found() }
    for key in keys {
      _ = state.reports.update(key, report => { report.is_open = false })
    }

    tx.allow_when_full()
    http.empty(204)
  })
}

data Retirement { id: Text, all_of: Shapes, answering: Shapes? }
data RetiredPage is Json { retired: List<Retirement>, next: Text? }

fn list_retired(caller: SignedIn<Text>, request: Request, paging: Paging) -> Response {
  found = database.read(request, state => {
    access.require_any_duty(state, caller.id)
    page = state.retired.all().page(paging.from, paging.limit, (id, combination) => {
      Retirement { id, all_of: combination.all_of, answering: combination.answering }
    })

    RetiredPage { retired: page.items, next: page.next }
  })

  nested_json(found)
}

fn nested_json<T: Json>(value: T) -> Response {
  http.json(200, json.encode_deep(value) catch _ {
    panic("its depth was limited when it was saved")
  })
}

data Added is Json { id: Text }

// Nothing is rewritten, since each read tests a message against what's retired at that moment.
fn retire(caller: SignedIn<Text>, request: Request, combination: Combination) -> Response {
  database.write(request, caller, (state, tx) => {
    access.require_duty(state, tx.user_id, :moderator)
    combination.check_against(state.book)
    if state.retired.size() >= max_retired {
      fail error.conflict("at most {max_retired} combinations can be retired", code: "too_many")
    }

    id = tx.new_id()
    state.retired.insert(id, combination)
    tx.allow_when_full()
    Created(Added { id }).respond()
  })
}

fn restore(caller: SignedIn<Text>, request: Request, id: Str) -> Response {
  database.write(request, caller, (state, tx) => {
    access.require_duty(state, tx.user_id, :moderator)
    if not state.retired.has(id) { fail error.not_found() }
    state.retired.remove(id)
    http.empty(204)
  })
}
