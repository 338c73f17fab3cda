// Children send and read messages.
import error
import json { Json }
import server/http { Created, Reply, Request, Response, SignedIn }
import server/saved_state { Tx }
import server/verbs { Verbs }
import ./access
import ./messages { Message }
import ./paging { Paging }
import ./phrases { Phrase }
import ./reading { MessageView }
import ./state { database, State }

const max_daily_messages = 500

pub fn add_routes(edit router: http.Router<Text>) {
  // allow(mass-assignment): a child chooses all of a phrase.
  router.write("POST /posts", post)

  // allow(mass-assignment): a child chooses all of a phrase.
  router.write("POST /messages/:id/replies", reply)
  router.read("GET /feed", feed)
  router.read("GET /posts/:id/replies", list_replies)
}

// This has no text, since it's kept for a repeat of the request, and the text may be hidden by
// then.
data Sent is Json { id: Text }

fn post(caller: SignedIn<Text>, request: Request, phrase: Phrase) -> Response {
  database.write(request, caller, (state, tx) => {
    author = access.reader(state, tx.user_id)
    reading.check_usable(state, phrase, :post)
    send(edit state, edit tx, Message { author: author.id, sent_at: tx.now, phrase })
  })
}

fn reply(caller: SignedIn<Text>, request: Request, id: Str, phrase: Phrase) -> Response {
  database.write(request, caller, (state, tx) => {
    author = access.reader(state, tx.user_id)
    parent = reading.open_message(state, author, id)
    reading.check_usable(state, phrase, :reply_to(parent.phrase))
    thread = parent.thread_of_reply(id)
    send(edit state, edit tx, Message { author: author.id, sent_at: tx.now, phrase, thread })
  })
}

fn send(edit state: State, edit tx: Tx, take message: Message) -> Response {
  recent =
    state.messages.all_by(it => it.sent).under(message.author).after((message.author, tx.now - 24h))
  if recent.count() >= max_daily_messages {
    fail error.new(429, "a child can send {max_daily_messages} messages a day", code: "too_many")
  }

  id = tx.new_id()
  state.messages.insert(id, message)
  Created(Sent { id }).respond()
}

data MessagePage is Json { messages: List<MessageView>, next: Text? }

// The posts of the reader and their friends, newest first. Hidden posts leave a page short.
fn feed(caller: SignedIn<Text>, request: Request, paging: Paging) -> MessagePage {
  database.read(request, state => {
    reader = access.reader(state, caller.id)
    newest = newest_posts(state, state.friends_of(reader.id) + [copy reader.id], paging)
    ids = newest.first_items(paging.limit)
    MessagePage {
      messages: ids.filter_map(id => reading.message(state, reader, id)),
      next: if newest.size > ids.size { ids.last() } else { none },
    }
  })
}

// Takes one more than a page from each author, which shows whether there's another page.
fn newest_posts(state: State, authors: [Text], paging: Paging) -> List<Text> {
  var ids = List<Text>()
  for author in authors {
    var posts = state.messages.all_with_key(it => it.posted_by, author)
    if not paging.from.is_empty() { posts = posts.before(paging.from) }
    ids.append(posts.reversed().limit(paging.limit + 1).keys())
  }

  ids.sort()
  ids.reverse()
  ids
}

// The whole conversation under a post, oldest first.
fn list_replies(caller: SignedIn<Text>, request: Request, id: Str, paging: Paging) -> MessagePage {
  database.read(request, state => {
    reader = access.reader(state, caller.id)
    if reading.open_message(state, reader, id).thread is not none { fail error.not_found() }
    rows = state.messages.all_with_key(it => it.under_post, id)
    page = rows.page(paging.from, paging.limit, (reply_id, _) => {
      if access.message(state, reader, reply_id) is none { none } else { some(reply_id) }
    })

    // Hidden replies leave the page short, since looking past them all could take any time.
    shown = page.items.filter_map(reply_id => reading.message(state, reader, reply_id))
    MessagePage { messages: shown, next: page.next }
  })
}
