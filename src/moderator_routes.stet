// Moderators read what children send and report, and retire unkind combinations.
import error
import json { Json }
import server/http { Created, Reply, Request, Response, SignedIn }
import server/verbs { Verbs }
import ./access
import ./grammar { Key }
import ./moderation
import ./paging { Paging }
import ./render
import ./retired { Combination, Shapes }
import ./state { database }

const max_retired = 5_000

pub fn add_routes(edit router: http.Router<Text>) {
  router.read("GET /moderation/messages/:language", list_messages)
  router.read("GET /moderation/reports/:language", list_reported)
  router.write("DELETE /messages/:id/reports", dismiss)
  router.read("GET /retired", list_retired)

  // allow(mass-assignment): a moderator sets all of a combination.
  router.write("POST /retired", retire)
  router.write("DELETE /retired/:id", restore)
}

fn list_messages(
  caller: SignedIn<Text>,
  request: Request,
  language: Key,
  paging: Paging,
) -> Response {
  found = database.read(request, state => {
    access.require_duty(state, caller.id, :moderator)
    moderation.all_messages(state, render.with_a_fallback(state.book, language), paging)
  })

  nested_json(found)
}

fn list_reported(
  caller: SignedIn<Text>,
  request: Request,
  language: Key,
  paging: Paging,
) -> Response {
  found = database.read(request, state => {
    access.require_duty(state, caller.id, :moderator)
    moderation.queue(state, render.with_a_fallback(state.book, language), paging)
  })

  nested_json(found)
}

fn dismiss(caller: SignedIn<Text>, request: Request, id: Str) -> Response {
  database.write(request, caller, (state, tx) => {
    access.require_duty(state, tx.user_id, :moderator)
    keys = state.open_reports(id)
    if keys.is_empty() { fail error.not_found() }
    for key in keys {
      _ = state.reports.update(key, report => { report.is_open = false })
    }

    tx.allow_when_full()
    http.empty(204)
  })
}

data Retirement { id: Text, all_of: Shapes, answering: Shapes? }
data RetiredPage is Json { retired: List<Retirement>, next: Text? }

fn list_retired(caller: SignedIn<Text>, request: Request, paging: Paging) -> Response {
  found = database.read(request, state => {
    access.require_any_duty(state, caller.id)
    page = state.retired.all().page(paging.from, paging.limit, (id, combination) => {
      Retirement { id, all_of: combination.all_of, answering: combination.answering }
    })

    RetiredPage { retired: page.items, next: page.next }
  })

  nested_json(found)
}

// A phrase or a shape can nest without limit, so a route can't return one for the router to encode.
// Those that are saved are at most `phrases.deepest` deep, which `encode_deep` can always write.
fn nested_json<T: Json>(value: T) -> Response {
  http.json(200, json.encode_deep(value) catch _ {
    panic("its depth was limited when it was saved")
  })
}

data Added is Json { id: Text }

// Nothing is rewritten, since each read tests a message against what's retired at that moment.
fn retire(caller: SignedIn<Text>, request: Request, combination: Combination) -> Response {
  database.write(request, caller, (state, tx) => {
    access.require_duty(state, tx.user_id, :moderator)
    combination.check_against(state.book)
    if state.retired.size() >= max_retired {
      fail error.conflict("at most {max_retired} combinations can be retired", code: "too_many")
    }

    id = tx.new_id()
    state.retired.insert(id, combination)
    tx.allow_when_full()
    Created(Added { id }).respond()
  })
}

fn restore(caller: SignedIn<Text>, request: Request, id: Str) -> Response {
  database.write(request, caller, (state, tx) => {
    access.require_duty(state, tx.user_id, :moderator)
    if not state.retired.has(id) { fail error.not_found() }
    state.retired.remove(id)
    http.empty(204)
  })
}
