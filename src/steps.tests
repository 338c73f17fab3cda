// Steps that the scenes share.
import json
import server/scenarios { Reply, TestClient, anonymous, as_user, start }
import ./sample { Sample, combination, exchange, phrase, read_sample }

pub const admin_settings: List<Text> = ["ADMIN_NAME=admin", "ADMIN_PASSWORD=admin password"]

// The path is "/join" or "/login".
pub fn enter(path: Str, name: Str, password: Str) -> Reply {
  anonymous().post(path, json.object().put("name", name).put("password", password).finish())
}

pub fn sign_up(name: Str) -> TestClient {
  as_user(name).with_login(enter("/join", name, "{name} password"))
}

pub fn log_in(name: Str) -> TestClient {
  as_user(name).with_login(enter("/login", name, "{name} password"))
}

pub fn change_password(client: TestClient, from: Str, to: Str) -> Reply {
  client.put("/me/password", json.object().put("password", from).put("new_password", to).finish())
}

pub fn leave(name: Str, client: TestClient) -> Reply {
  client.call("DELETE", "/me", json.object().put("password", "{name} password").finish())
}

// Restarts the server with a new ADMIN_NAME, and logs that admin in.
pub fn add_admin(name: Str) -> TestClient {
  start(["ADMIN_NAME={name}", "ADMIN_PASSWORD={name} password"])
  log_in(name)
}

// Signs someone up, and has the admin give them a duty.
pub fn hire(name: Str, duty: Str) -> TestClient {
  member = sign_up(name)
  expect log_in("admin").put("/staff/{name}/{duty}", "").status() == 204
  member
}

// Hires an editor, who loads the demo's phrasebook.
pub fn open_studio() -> TestClient { load(read_sample()) }

// The same with a few of its entries, for a scene that's run many times.
pub fn open_small_studio() -> TestClient {
  var sample = read_sample()
  sample.languages.retain((id, _) => id == "en")
  sample.entries.retain(item => ["lion", "pig", "brave", "you-are"].has(item.id))
  for edit item in sample.entries { item.wordings.retain((id, _) => id == "en") }
  load(sample)
}

fn load(sample: Sample) -> TestClient {
  editor = hire("eve", "editor")
  for id, language in sample.languages {
    expect editor.put("/languages/{id}", json.encode(language)).status() == 204
  }

  for item in sample.entries {
    expect editor.put("/entries/{item.id}", json.encode(item.entry)).status() == 204
    for language, forms in item.wordings {
      body = json.object().put("forms", forms).finish()
      expect editor.put("/entries/{item.id}/wordings/{language}", body).status() == 204
    }

    expect editor.put("/entries/{item.id}/approval", "").status() == 204
  }

  editor
}

pub fn phrase_json(text: Str) -> Text {
  json.encode_deep(phrase(text)) catch _ { panic("too deep") }
}

pub fn draft_json(text: Str) -> Text { "\{\"draft\":{phrase_json(text)}}" }

pub fn profile(own: Str, born: Int, nickname: Str = "brave(lion)", fallback: Str = "en") -> Text {
  languages = json.object().put("own", own).put("fallback", fallback).finish()
  "\{\"nickname\":{phrase_json(nickname)},\"born\":{born},\"languages\":{languages}}"
}

pub fn new_child(profile_json: Str, name: Str = "child") -> Text {
  "\{\"password\":\"{name} password\",\"profile\":{profile_json}}"
}

pub data Fan { id: Text, login: Text, app: TestClient, guardian: TestClient }

// Signs up a guardian, who adds a child, who logs in.
pub fn add_fan(name: Str, own: Str = "en", born: Int = 2018) -> Fan {
  add_child(sign_up("{name}-guardian"), name, own, born)
}

pub fn add_child(
  guardian: TestClient,
  name: Str,
  own: Str = "en",
  born: Int = 2018,
  nickname: Str = "brave(lion)",
) -> Fan {
  added = guardian.post("/children", new_child(profile(own, born, nickname), name))
  login = added.text_at("login")
  session = anonymous().post("/login", "name={login}&password={name}+password", :form)
  Fan { id: added.text_at("id"), login, app: as_user(name).with_login(session), guardian }
}

pub fn Fan.approve(self, friend: Fan) {
  expect @guardian.put("/children/{@id}/friends/{friend.id}", "").status() == 204
}

pub fn Fan.withdraw(self, friend_id: Str) -> Reply {
  @guardian.delete("/children/{@id}/friends/{friend_id}")
}

pub fn befriend(one: Fan, other: Fan) {
  one.approve(other)
  other.approve(one)
}

// Every page of a list, read by following `next`. The path has to end in a query.
pub fn all_pages(path: Str, get: fn(Str) -> Reply) -> List<Reply> {
  var pages = List<Reply>(), from = ""
  loop {
    page = get("{path}&from={from}")
    expect page.status() == 200
    pages.push(page)
    if not page.contains(`"next"`) { return pages }
    from = page.text_at("next")
  }
}

pub fn ids_in(page: Reply, list: Str) -> List<Text> {
  List.filled_by(page.int_at("{list}.size"), at => page.text_at("{list}.{at}.id"))
}

pub fn Fan.friends(self) -> List<Text> { ids_in(@app.get("/friends"), "friends") }

pub fn Fan.requests(self) -> List<Text> {
  ids_in(@guardian.get("/children/{@id}/requests"), "children")
}

// The admin's list, with each guardian as "name children messages".
pub fn guardians(admin: TestClient) -> List<Text> {
  page = admin.get("/guardians")
  List.filled_by(page.int_at("guardians.size"), at => {
    row = "guardians.{at}"
    counts = "{page.int_at("{row}.children")} {page.int_at("{row}.messages")}"
    "{page.text_at("{row}.name")} {counts}"
  })
}

pub fn Fan.post(self, text: Str) -> Reply { @app.post("/posts", phrase_json(text)) }

pub fn Fan.reply(self, id: Str, text: Str) -> Reply {
  @app.post("/messages/{id}/replies", phrase_json(text))
}

pub fn Fan.report(self, id: Str, by_guardian: Bool = false) -> Reply {
  if by_guardian {
    return @guardian.post("/children/{@id}/messages/{id}/reports", "")
  }

  @app.post("/messages/{id}/reports", "")
}

pub fn is_unqueued(reply: Reply) -> Bool {
  reply.status() == 200 and reply.body == `{"queued":false}`
}

// The guardian's whole list of this child's reports, in pages of one. Each is "author", or else
// "author id language: text".
pub fn Fan.reports(self) -> List<Text> {
  var lines = List<Text>()
  for page in all_pages("/children/{@id}/reports?limit=1", path => @guardian.get(path)) {
    expect not page.contains(`"answers"`)
    for item in json.parse(page.body).at("reports").items() {
      (author, message) = (item.at("author").text(), item.at("message"))
      lines.push(
        if message.at("id").opt_text() is some(id) {
          "{author} {id} {message.at("language").text()}: {message.at("text").text()}"
        } else {
          author
        }
      )
    }
  }

  lines
}

pub fn texts_in(page: Reply) -> List<Text> {
  List.filled_by(page.int_at("messages.size"), at => page.text_at("messages.{at}.text"))
}

// Reads a page as the child, and checks that their guardian gets just the same.
pub fn Fan.page(self, path: Str) -> Reply {
  (own, along) = (@app.get(path), @guardian.get("/children/{@id}{path}"))
  expect along.status() == own.status() and along.body == own.body
  own
}

pub fn Fan.feed(self) -> List<Text> { texts_in(@page("/feed")) }

pub fn Fan.replies(self, id: Str) -> List<Text> { texts_in(@page("/posts/{id}/replies")) }

// Each reply's text, and then " < text" if it has a quote.
pub fn Fan.quoted_replies(self, id: Str) -> List<Text> {
  page = json.parse(@page("/posts/{id}/replies").body)
  page.at("messages").items().map(item => {
    text = item.at("text").text()
    if item.at("answers").at("text").opt_text() is some(quote) { "{text} < {quote}" } else { text }
  })
}

// The whole queue, with each message as "id reports text", and then " < text" if it has `answers`.
// Each page has one message, unless the queue is empty, and mustn't give away any of these
// children.
pub fn queue(moderator: TestClient, fans: [Fan]) -> List<Text> {
  pages = all_pages("/moderation/reports/en?limit=1", path => moderator.get(path))
  var lines = List<Text>()
  for page in pages {
    expect not fans.any(fan => page.contains(fan.id) or page.contains(fan.login))
    expect page.int_at("messages.size") == 1 or pages.size == 1
    for item in json.parse(page.body).at("messages").items() {
      var line =
        "{item.at("id").text()} {item.at("reports").int()} {item.at("text").opt_text() else "?"}"
      if page.contains(`"answers"`) {
        line += " < {item.at("answers").at("text").opt_text() else "?"}"
      }

      lines.push(line)
    }
  }

  lines
}

pub fn dismiss(moderator: TestClient, id: Str) -> Reply {
  moderator.delete("/messages/{id}/reports")
}

pub fn retire(moderator: TestClient, text: Str) -> Reply {
  moderator.post("/retired", json.encode_deep(combination([text])) catch _ { panic("too deep") })
}

pub fn retire_exchange(moderator: TestClient, text: Str, answering: Str) -> Reply {
  body = json.encode_deep(exchange([text], [answering])) catch _ { panic("too deep") }
  moderator.post("/retired", body)
}
