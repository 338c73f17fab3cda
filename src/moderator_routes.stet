// Moderators read what children send, and retire unkind combinations.
import error
import json { Json }
import server/http { Created, Reply, Request, Response, SignedIn }
import server/verbs { Verbs }
import ./access
import ./grammar { Key }
import ./paging { Paging }
import ./phrases { Phrase }
import ./render
import ./retired { Combination, Shapes }
import ./state { database }

const max_retired = 5_000

pub fn add_routes(edit router: http.Router<Text>) {
  router.read("GET /moderation/messages/:language", list_messages)
  router.read("GET /retired", list_retired)

  // allow(mass-assignment): a moderator sets all of a combination.
  router.write("POST /retired", retire)
  router.write("DELETE /retired/:id", restore)
}

// A moderator judges the words, and isn't told which child sent them.
data Reviewed { phrase: Phrase, language: Text?, text: Text?, is_retired: Bool, sent_at: Moment }
data ReviewPage is Json { messages: List<Reviewed>, next: Text? }

fn list_messages(
  caller: SignedIn<Text>,
  request: Request,
  language: Key,
  paging: Paging,
) -> Response {
  found = database.read(request, state => {
    access.require_duty(state, caller.id, :moderator)
    languages = render.with_a_fallback(state.book, language)
    page = state.messages.all().reversed().page(paging.from, paging.limit, (_, message) => {
      // A removed child's messages can take a while to delete.
      if not state.children.has(message.author) { return none }
      rendered = render.render(state.book, message.phrase, languages, 0)
      Reviewed {
        phrase: message.phrase,
        language: rendered?.language,
        text: rendered?.text(),
        is_retired: retired.hides(state.retired, message.phrase),
        sent_at: message.sent_at,
      }
    })

    ReviewPage { messages: page.items, next: page.next }
  })

  nested_json(found)
}

data Retirement { id: Text, all_of: Shapes }
data RetiredPage is Json { retired: List<Retirement>, next: Text? }

fn list_retired(caller: SignedIn<Text>, request: Request, paging: Paging) -> Response {
  found = database.read(request, state => {
    access.require_any_duty(state, caller.id)
    page = state.retired.all().page(paging.from, paging.limit, (id, combination) => {
      Retirement { id, all_of: combination.all_of }
    })

    RetiredPage { retired: page.items, next: page.next }
  })

  nested_json(found)
}

fn nested_json<T: Json>(value: T) -> Response {
  http.json(200, json.encode_deep(value) catch _ {
    panic("its depth was limited when it was saved")
  })
}

data Added is Json { id: Text }

// Nothing is rewritten, since each read tests a message against what's retired at that moment.
fn retire(caller: SignedIn<Text>, request: Request, combination: Combination) -> Response {
  database.write(request, caller, (state, tx) => {
    access.require_duty(state, tx.user_id, :moderator)
    combination.check_against(state.book)
    if state.retired.size() >= max_retired {
      fail error.conflict("at most {max_retired} combinations can be retired", code: "too_many")
    }

    id = tx.new_id()
    state.retired.insert(id, combination)
    tx.allow_when_full()
    Created(Added { id }).respond()
  })
}

fn restore(caller: SignedIn<Text>, request: Request, id: Str) -> Response {
  database.write(request, caller, (state, tx) => {
    access.require_duty(state, tx.user_id, :moderator)
    if not state.retired.has(id) { fail error.not_found() }
    state.retired.remove(id)
    http.empty(204)
  })
}
