// Children send and read messages, and their guardians read along.
import error
import json { Json }
import server/http { Created, Reply, Request, Response, SignedIn }
import server/saved_state { Tx }
import server/verbs { Verbs }
import ./access
import ./messages { Message }
import ./paging { Paging }
import ./phrases { Phrase }
import ./reading
import ./state { database, State }
import ./timeline { MessagePage, ReplyPage }

const max_daily_messages = 500

pub fn add_routes(edit router: http.Router<Text>) {
  // allow(mass-assignment): a child chooses all of a phrase.
  router.write("POST /posts", post)

  // allow(mass-assignment): a child chooses all of a phrase.
  router.write("POST /messages/:id/replies", reply)
  router.read("GET /feed", feed)
  router.read("GET /posts/:id/replies", list_replies)
  router.read("GET /children/:id/feed", wards_feed)
  router.read("GET /children/:id/posts/:post/replies", list_wards_replies)
}

// This has no text, since it's kept for a repeat of the request, and the text may be hidden by
// then.
data Sent is Json { id: Text }

fn post(caller: SignedIn<Text>, request: Request, phrase: Phrase) -> Response {
  database.write(request, caller, (state, tx) => {
    author = access.reader(state, tx.user_id)
    reading.check_usable(state, phrase, :post)
    send(edit state, edit tx, Message { author: author.id, sent_at: tx.now, phrase })
  })
}

fn reply(caller: SignedIn<Text>, request: Request, id: Str, phrase: Phrase) -> Response {
  database.write(request, caller, (state, tx) => {
    author = access.reader(state, tx.user_id)
    parent = reading.open_message(state, author, id)
    reading.check_usable(state, phrase, :reply_to(parent.phrase))
    thread = parent.thread_of_reply(id)
    send(edit state, edit tx, Message { author: author.id, sent_at: tx.now, phrase, thread })
  })
}

fn send(edit state: State, edit tx: Tx, take message: Message) -> Response {
  recent =
    state.messages.all_by(it => it.sent).under(message.author).after((message.author, tx.now - 24h))
  if recent.count() >= max_daily_messages {
    fail error.new(429, "a child can send {max_daily_messages} messages a day", code: "too_many")
  }

  id = tx.new_id()
  state.messages.insert(id, message)
  Created(Sent { id }).respond()
}

fn feed(caller: SignedIn<Text>, request: Request, paging: Paging) -> MessagePage {
  database.read(request, state => timeline.feed(state, access.reader(state, caller.id), paging))
}

fn list_replies(caller: SignedIn<Text>, request: Request, id: Str, paging: Paging) -> ReplyPage {
  database.read(
    request,
    state => timeline.replies(state, access.reader(state, caller.id), id, paging),
  )
}

fn wards_feed(caller: SignedIn<Text>, request: Request, id: Str, paging: Paging) -> MessagePage {
  database.read(request, state => {
    timeline.feed(state, access.reader_for_ward(state, caller.id, id), paging)
  })
}

fn list_wards_replies(
  caller: SignedIn<Text>,
  request: Request,
  id: Str,
  post: Str,
  paging: Paging,
) -> ReplyPage {
  database.read(request, state => {
    timeline.replies(state, access.reader_for_ward(state, caller.id, id), post, paging)
  })
}
