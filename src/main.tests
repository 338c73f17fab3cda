// The scenes in src/scenes/ run the real server on a simulated network, disk and clock. They start
// it from here, since no other file can name `main`.
import json
import random
import tasks
import server/access_test { Customer }
import server/request_search
import server/scenarios {
  becomes_true, move_clock, power_loss, set_disk_fault, start, stored_rows, wait,
}
import server/two_worlds
import ./club_model { Action, Club, Who }
import ./steps {
  Fan, Talk, Trio, add_child, add_fan, admin_settings, befriend, change_password, dismiss, hire,
  ids_in, is_unqueued, log_in, lost_cat, open_small_studio, open_studio, profile, queue, retire,
  retire_exchange, sign_up, texts_in, three_friends,
}

pub fn with_server(scene: fn()) { scenarios.run(main, settings: admin_settings, scene) }

// The same with a small phrasebook, Eve as its editor and Mo as a moderator.
pub fn with_studio(scene: fn()) {
  with_server(() => {
    _ = open_small_studio()
    _ = hire("mo", "moderator")
    scene()
  })
}

test "a reported message is hidden from that child, and from nobody else" with scenarios {
  with_server(() => {
    Talk { a, b, c, p1, r1, .. } = lost_cat()
    for other in [b.guardian, log_in("admin"), a.app] {
      expect other.post("/children/{a.id}/messages/{r1}/reports", "").status() == 404
    }

    expect a.guardian.post("/messages/{r1}/reports", "").status() == 403
    path = "/posts/{p1}/replies"
    before = [b, c].map(fan => fan.page(path).body)
    expect a.report(r1, by_guardian: each(false, true)).status() == 204
    expect a.replies(p1) == [] and a.app.post("/messages/{r1}/choices", `{}`).status() == 404
    expect a.reply(r1, "wow").status() == 404
    for by_guardian in [false, true] { expect a.report(r1, by_guardian).status() == 404 }
    expect [b, c].map(fan => fan.page(path).body) == before

    expect c.report(r1, by_guardian: true).status() == 204
    power_loss()
    start([])
    expect a.replies(p1) == [] and c.replies(p1) == [] and b.replies(p1) == ["c'est super !"]
  })
}

test "a child can only report another's message that they're shown, under a post that they're shown"
    with scenarios {
  with_server(() => {
    Talk { a, c, m, p1, p2, r1, .. } = lost_cat()
    by_guardian = each(false, true)
    (strangers, unknown) = (m.report(p1, by_guardian), m.report("0".repeat(32), by_guardian))
    expect strangers.status() == 404 and strangers.body == unknown.body
    own = a.report(p1, by_guardian)
    expect own.status() == 422 and own.text_at("error") == "own_message"

    for id in [p2, p1] { expect c.report(id, by_guardian).status() == 204 }
    expect c.feed() == [] and c.page("/posts/{p1}/replies").status() == 404
    expect c.report(r1, by_guardian).status() == 404
  })
}

data Trouble { trio: Trio, p: Text, q: Text, r: Text }

// B has posted P, "you are a pig". A has posted Q, which C has answered with R. A has reported R,
// and then Funke has reported P for A.
fn reported_trouble() -> Trouble {
  trio = three_friends()
  Trio { a, b, c, .. } = trio
  (p, q) = (b.post("you-are(pig)").text_at("id"), a.post("how-are-you").text_at("id"))
  r = c.reply(q, "fine").text_at("id")
  expect a.report(r).status() == 204 and a.report(p, by_guardian: true).status() == 204
  Trouble { trio, p, q, r }
}

test "a guardian lists what their child has reported, and nobody else can" with scenarios {
  with_server(() => {
    Trouble { trio: Trio { a, b, c, .. }, p, q, r } = reported_trouble()
    expect a.reports() == ["{b.id} {p} yo: ẹlẹ́dẹ̀ ni yín", "{c.id} {r} yo: mo wà dáadáa, ẹ ṣé"]
    path = "/children/{a.id}/reports"
    page = a.guardian.get(path)
    expect page.int_at("reports.size") == 2 and not page.contains(`"next"`)
    expect page.text_at("reports.0.message.nickname") == "ológbò onígboyà"
    expect page.text_at("reports.1.message.nickname") == "brave dragon"
    expect page.text_at("reports.1.message.reply_to") == q

    expect ids_in(a.page("/feed"), "messages") == [copy q] and a.replies(q) == []
    for other in [b.guardian, log_in("admin"), hire("mo", "moderator"), a.app] {
      expect other.get(path).status() == 404
    }

    expect b.reports() == []
  })
}

test "a listed report has its message only while nothing else hides it" with scenarios {
  with_server(() => {
    Trouble { trio: Trio { a, b, c, .. }, p, .. } = reported_trouble()
    (mo, path) = (hire("mo", "moderator"), "/children/{a.id}/reports")
    before = a.guardian.get(path)
    bare = [b, c].map(fan => {
      reported_at = before.text_at("reports.{if fan.id == b.id { 0 } else { 1 }}.reported_at")
      json.object().put("author", fan.id).put("reported_at", reported_at).finish()
    })

    expect dismiss(mo, p).status() == 204 and a.guardian.get(path).body == before.body
    id = retire(mo, "pig").text_at("id")
    expect a.guardian.get(path).json_at("reports.0") == bare[0]
    expect mo.delete("/retired/{id}").status() == 204 and a.guardian.get(path).body == before.body
    expect a.withdraw(c.id).status() == 204 and a.guardian.get(path).json_at("reports.1") == bare[1]

    expect b.guardian.delete("/children/{b.id}").status() == 204
    expect a.guardian.get(path).body == "\{\"reports\":[{bare[1]}]}"
  })
}

test "a reported reply is listed under a reported post, in the order of the reports"
    with scenarios {
  with_server(() => {
    Trio { a, b, c, .. } = three_friends()
    q = a.post("how-are-you").text_at("id")
    r = b.reply(q, "fine").text_at("id")
    expect c.report(r).status() == 204

    // The second report is the newer, whatever the clock says.
    move_clock(each(0s, -1s, -1h, 1h))
    expect c.report(q).status() == 204
    start([])
    expect c.reports() == ["{a.id} {q} en: how are you?", "{b.id} {r} en: I'm fine, thank you"]
    page = c.guardian.get("/children/{c.id}/reports")
    expect [0, 1].map(at => page.text_at("reports.{at}.message.nickname"))
      == ["brave lion", "brave cat"]
  })
}

test "a child and their guardian can queue 20 reports in a day between them" with scenarios {
  with_server(() => {
    Talk { a, b, c, mo, p1, .. } = lost_cat()
    posts = List.filled_by(24, _ => b.post("how-are-you").text_at("id"))
    for at in 0..20 {
      expect a.report(posts[at], by_guardian: at >= 10).status() == 204
    }

    expect dismiss(mo, posts[0]).status() == 204
    expect is_unqueued(a.report(posts[20])) and is_unqueued(a.report(posts[21], by_guardian: true))
    expect a.report(posts[0]).status() == 404 and a.report(p1).status() == 422
    expect c.report(posts[20]).status() == 204
    wait(23h)
    expect is_unqueued(a.report(posts[22]))
    wait(2h)
    expect a.report(posts[23]).status() == 204
  })
}

test "a report over the limit hides its message for good, and is never in the queue"
    with scenarios {
  with_server(() => {
    Trio { a, b, c, .. } = three_friends()
    mo = hire("mo", "moderator")
    posts = List.filled_by(23, _ => b.post("you-are(pig)").text_at("id"))
    for id in posts[..20] { expect a.report(id).status() == 204 }
    expect is_unqueued(a.report(posts[20])) and is_unqueued(a.report(posts[21], by_guardian: true))
    queued = posts[..20].map(id => "{id} 1 you are a pig")
    for _ in 0..2 {
      expect ids_in(a.page("/feed"), "messages") == [copy posts[22]]
      expect a.report(posts[20]).status() == 404 and dismiss(mo, posts[20]).status() == 404
      expect a.reports() == posts[..22].reversed().map(id => "{b.id} {id} yo: ẹlẹ́dẹ̀ ni yín")
      expect queue(mo, [a, b, c]) == queued
      power_loss()
      start([])
    }

    expect c.report(posts[20]).status() == 204
    expect queue(mo, [a, b, c]) == queued + ["{posts[20]} 1 you are a pig"]
  })
}

test "reports over the limit don't count toward it" with scenarios {
  with_server(() => {
    Trio { a, b, .. } = three_friends()
    posts = List.filled_by(41, _ => b.post("you-are(pig)").text_at("id"))
    for id in posts[..20] { expect a.report(id).status() == 204 }
    wait(23h)
    for id in posts[20..40] { expect is_unqueued(a.report(id)) }
    wait(2h)
    expect a.report(posts[40]).status() == 204
    expect queue(hire("mo", "moderator"), [a, b]).size == 21
  })
}

test "a removed child's reports go, and those of their messages stop counting at once"
    with scenarios {
  with_server(() => {
    Talk { a, b, c, p1, .. } = lost_cat()
    for _ in 0..20 {
      expect a.report(b.post("how-are-you").text_at("id")).status() == 204
    }

    (over, post) = (b.post("how-are-you").text_at("id"), c.post("how-are-you").text_at("id"))
    expect b.report(p1).status() == 204 and is_unqueued(a.report(over))

    set_disk_fault(:slow(1s))
    expect b.guardian.delete("/children/{b.id}").status() == 204
    expect a.report(post).status() == 204
    expect becomes_true(1m, () => stored_rows("reports").size == 1)
  })
}

test "the queue has a reported reply once, with what it answers and nothing else" with scenarios {
  with_server(() => {
    talk = lost_cat()
    Talk { a, c, mo, r1, .. } = talk
    expect a.report(r1).status() == 204
    expect mo.get("/moderation/reports/fr").body.replace(r1, "R1")
      == `{"messages":[{"id":"R1","reports":1,"phrase":{"entry":"wow","parts":[]},`
        + `"language":"fr","text":"c'est super !","answers":{`
        + `"phrase":{"entry":"i-lost","parts":[{"entry":"cat","parts":[]}]},`
        + `"language":"fr","text":"j'ai perdu mon chat"}}]}`

    yoruba = mo.get("/moderation/reports/yo")
    fields = ["text", "language", "answers.text", "answers.language"]
    expect fields.map(field => yoruba.text_at("messages.0.{field}"))
      == ["ó dára gan-an!", "yo", "I lost my cat", "en"]
    expect mo.get("/moderation/reports/xx").status() == 404

    expect c.report(r1, by_guardian: true).status() == 204
    for _ in 0..2 {
      expect talk.queue() == ["{r1} 2 that's great! < I lost my cat"]
      start([])
    }
  })
}

test "the queue has the oldest message first, and is only for moderators" with scenarios {
  with_server(() => {
    talk = lost_cat()
    Talk { a, c, mo, p1, p2, .. } = talk
    for id in [p2, p1] { expect c.report(id).status() == 204 }
    for other in [a.guardian, a.app, log_in("eve"), log_in("admin")] {
      for language in ["en", "xx"] {
        expect other.get("/moderation/reports/{language}").status() == 403
      }

      for id in [p1, "unknown"] { expect dismiss(other, id).status() == 403 }
    }

    expect talk.queue() == ["{p1} 1 I lost my cat", "{p2} 1 I saw two lions"]
    whole = mo.get("/moderation/reports/en?limit=2")
    expect texts_in(whole).size == 2 and not whole.contains(`"next"`)
    expect mo.get("/moderation/reports/en?limit=1").text_at("next") == p1
    expect texts_in(mo.get("/moderation/reports/en?from={"z".repeat(10_000)}")) == []
  })
}

test "a dismissal empties the queue until the next report, and shows the child nothing"
    with scenarios {
  with_server(() => {
    talk = lost_cat()
    Talk { a, c, mo, p1, r1, .. } = talk
    expect a.report(r1).status() == 204
    expect dismiss(mo, r1).status() == 204 and dismiss(mo, r1).status() == 404
    for _ in 0..2 {
      expect talk.queue() == [] and a.replies(p1) == [] and a.report(r1).status() == 404
      power_loss()
      start([])
    }

    expect c.report(r1).status() == 204
    expect talk.queue() == ["{r1} 1 that's great! < I lost my cat"]
  })
}

test "reports that a retirement has dealt with don't clog the queue" with scenarios {
  with_server(() => {
    Trio { a, b, c, .. } = three_friends()
    (mo, d, e) = (hire("mo", "moderator"), add_fan("d"), add_fan("e"))
    for friend in [d, e] { befriend(b, friend) }
    posts = List.filled_by(60, _ => b.post("you-are(pig)").text_at("id"))
    for at, id in posts { expect [a, c, d][at / 20].report(id).status() == 204 }
    (retirement, path) = (retire(mo, "you-are(pig)").text_at("id"), "/moderation/reports/en")
    expect mo.get(path).body == `{"messages":[]}`

    new = b.post("how-are-you").text_at("id")
    expect e.report(new).status() == 204
    for _ in 0..2 {
      page = mo.get(path)
      expect ids_in(page, "messages") == [copy new] and not page.contains(`"next"`)
      start([])
    }

    expect mo.delete("/retired/{retirement}").status() == 204
    first = mo.get(path)
    second = mo.get("{path}?from={first.text_at("next")}")
    expect ids_in(first, "messages") == posts[..50] and not second.contains(`"next"`)
    expect ids_in(second, "messages") == posts[50..] + [copy new]
  })
}

test "a reply stays in the queue when only its post is retired" with scenarios {
  with_server(() => {
    talk = lost_cat()
    Talk { a, c, mo, p1, r1, .. } = talk
    expect a.report(r1).status() == 204 and c.report(p1).status() == 204
    expect retire(mo, "i-lost").status() == 201
    expect talk.queue() == ["{r1} 1 that's great! < I lost my cat"]
    expect dismiss(mo, p1).status() == 204
  })
}

test "a removed child's reports and words leave the queue at once" with scenarios {
  with_server(() => {
    talk = lost_cat()
    Talk { a, c, mo, r1, .. } = talk
    admin = log_in("admin")
    for fan in [a, c] { expect fan.report(r1).status() == 204 }
    expect a.guardian.delete("/children/{a.id}").status() == 204
    expect talk.queue() == ["{r1} 1 that's great!"]
    expect admin.delete("/guardians/claire").status() == 204
    expect talk.queue() == [] and dismiss(mo, r1).status() == 404
    expect becomes_true(1m, () => stored_rows("reports") == [])
  })
}

type Actions = List<Action> where it.size <= 20

test "whatever the club does, each child reads just what a plain model says" (actions: Actions)
    with scenarios {
  set_time_limit(5m)
  with_server(() => {
    var club = Club.open()
    club.check()
    for action in actions {
      club.act(action)
      club.check()
    }
  })
}

// Random actions seldom come back to the same two children, so this long walk keeps to them.
test "whatever two families do, each gets just the requests that a plain model says" (seed: u64)
    with scenarios {
  set_time_limit(5m)
  var moves: List<Action> = [:lose_power], rng = random.new(seed)
  for (who, other) in [(Who.ade, Who.chi), (:chi, :ade)] {
    moves += [
      :approve(who, other),
      :approve(who, other),
      :withdraw(who, other),
      :unfriend(who, other),
    ]
  }

  with_server(() => {
    var club = Club.open()
    for _ in 0..100 {
      club.act(moves[rng.below(moves.size)])
      club.check_guardians()
    }
  })
}

test "a child and their guardian who race for the day's last report get one between them"
    with scenarios {
  with_studio(() => {
    (ade, bo) = (add_fan("ade"), add_fan("bo"))
    befriend(ade, bo)
    posts = List.filled_by(21, _ => bo.post("you-are(pig)").text_at("id"))
    for id in posts[2..] { expect ade.report(id).status() == 204 }
    statuses = simulate(only: [], () => tasks.map_index(2, who => {
      ade.report(posts[who], by_guardian: who == 1).status()
    }))

    expect statuses.sorted() == [200, 204] and ade.feed() == []
    expect queue(log_in("mo"), [ade, bo]).size == 20
  })
}

test "reports that race a dismissal and a removal hide the message, and leave nothing behind"
    with scenarios {
  with_studio(() => {
    (mo, ade, bo, chi) = (log_in("mo"), add_fan("ade"), add_fan("bo"), add_fan("chi"))
    for friend in [bo, chi] { befriend(ade, friend) }
    post = ade.post("you-are(pig)").text_at("id")
    statuses = simulate(
      only: [],
      () => tasks.map_index(
        5,
        who => (match who {
          0 | 1 => bo.report(post, by_guardian: who == 1)
          2 => dismiss(mo, post)
          3 => chi.report(post)
          else => chi.guardian.delete("/children/{chi.id}")
        }).status(),
      ),
    )

    expect statuses[..2].sorted() == [204, 404] and bo.feed() == []
    listed = queue(mo, [ade, bo, chi])
    expect listed == ["{post} 1 you are a pig"] or (listed == [] and statuses[2] == 204)
    expect becomes_true(1m, () => stored_rows("reports").size == 1)
  })
}

test "whatever fails, a confirmed report and a confirmed dismissal are kept" with scenarios {
  with_studio(() => {
    (mo, ade, bo) = (log_in("mo"), add_fan("ade"), add_fan("bo"))
    befriend(ade, bo)
    (first, second) =
      (bo.post("you-are(pig)").text_at("id"), bo.post("you-are(lion)").text_at("id"))
    expect ade.report(first).status() == 204
    (dismissed, reported) = simulate(() => (dismiss(mo, first), ade.report(second)))
    listed = queue(mo, [ade, bo])
    expect not ade.feed().has("you are a pig")
    if dismissed.end is :status(204) { expect not listed.has("{first} 1 you are a pig") }
    if reported.end is :status(204) {
      expect listed.has("{second} 1 you are a lion") and ade.feed() == []
    }
  })
}

// A customer is a guardian with two children, who are friends and have talked.
fn set_up_family(name: Str) -> Customer {
  first = add_fan(name)
  second = add_child(first.guardian, "{name}-2")
  befriend(first, second)
  post = first.post("you-are(lion)").text_at("id")
  for by_guardian in [false, true] {
    _ = first.report(second.reply(post, "you-are(lion)").text_at("id"), by_guardian)
  }

  _ = second.reply(post, "you-are(lion)")
  draft = `{"draft":{"entry":"you-are","parts":[{"entry":"lion"}]}}`
  for path in ["/choices", "/messages/{post}/choices"] { _ = second.app.post(path, draft) }
  _ = first.guardian.post("/nickname-choices/en", draft.replace("you-are", "brave"))
  add_child(first.guardian, "{name}-3").approve(first)
  _ = first.guardian.put("/children/{first.id}/profile", profile("en", 2017))
  (editor, moderator) = (log_in("eve"), log_in("mo"))
  _ = editor.put(
    "/languages/ha",
    `{"name":"Hausa","numbers":[],"respect":"nobody","is_fallback":false}`,
  )
  forms = `{"forms":[{"text":"zaki","number":"one"},{"text":"zakoki","number":"other"}]}`
  _ = editor.put("/entries/lion/wordings/ha", forms)
  _ = retire(moderator, "you-are(pig)")
  _ = retire_exchange(moderator, "pig", "you-are(lion)")
  leaver = sign_up("{name}-leaver")
  _ = leaver.call("DELETE", "/me", json.object().put("password", "{name}-leaver password").finish())
  _ = change_password(sign_up("{name}-robbed"), "{name}-robbed password", "another secret")
  _ = add_fan("{name}-closed")
  _ = log_in("admin").delete("/guardians/{name}-closed-guardian")
  Customer {
    people: [first.guardian, first.app, second.app],
    staff: [log_in("admin"), editor, moderator],
    staff_only: [
      "/staff/*",
      "/guardians/*",
      "/entries/*",
      "/retired/*",
      "/moderation/*",
      "PUT /languages/:id",
      "DELETE /messages/:id/reports",
    ],
  }
}

// This finds each route by itself, and fails if one family can see or change another's data.
test "each route keeps families apart" with scenarios {
  set_time_limit(5m)

  // Naming another family's child is how a guardian asks for a friendship, or declines one.
  access_test.run(with_studio, set_up_family, [
    :shared_input("/children/:id/friends/:friend", "friend"),
  ])
}

// This fails if a generated request breaks a rule in state.stet, causes a panic or gets a 500.
test "no sequence of requests breaks a rule" (seed: request_search.Seed) with scenarios {
  set_time_limit(5m)
  request_search.run(with_studio, seed, set_up_family)
}

// `two_worlds` can't make up a body for these routes.
fn try_other_writes(fan: Fan) {
  for client in [fan.app, fan.guardian] {
    _ = retire(client, "you-are(pig)")
    _ = change_password(client, "wrong password", "another secret")
    _ = client.put("/children/{fan.id}/profile", profile("en", 2018))
  }
}

// Bisi is a stranger to Chi, but they share a friend, and answer the same post. Chi sends more
// afterward, in case ids or cursors count what Bisi sent.
test "a child and their guardian can't tell what a stranger has sent" with scenarios {
  set_time_limit(5m)
  two_worlds.run(with_studio, worlds => {
    (ade, bisi, chi) = (add_fan("ade"), add_fan("bisi"), add_fan("chi"))
    for friend in [bisi, chi] { befriend(ade, friend) }
    bisi.approve(chi)
    post = ade.post("you-are(lion)").text_at("id")
    _ = chi.reply(post, "you-are(lion)")
    secret = worlds.secretly(owner: bisi.app, outsiders: [chi.app, chi.guardian], () => {
      _ = bisi.post("you-are(pig)")
      bisi.reply(post, "you-are(pig)")
    })

    // Here, a `next` could only be for one of the stranger's messages.
    lists = ["/posts/{post}/replies?limit=1", "/feed?limit=1"]
    for list in lists { expect not chi.app.get(list).contains("next") }

    // A phrase that fits is refused just as one that doesn't.
    id = secret.text_at("id")
    for text in ["you-are(lion)", "lion"] { expect chi.reply(id, text).status() == 404 }
    expect chi.app.post("/messages/{id}/choices", `{}`).status() == 404

    _ = chi.reply(post, "you-are(pig)")
    _ = chi.post("you-are(pig)")
    for list in lists {
      worlds.also_get(["{list}&from={chi.app.get(list).text_at("next")}", "{list}&from={id}"])
    }

    try_other_writes(chi)
  })
}

// Bo's guardian has ended the friendship, and Ade's has asked again. They still share a friend.
test "a family can't tell who a child is unless that child's guardian approves" with scenarios {
  set_time_limit(5m)
  two_worlds.run(with_studio, worlds => {
    (ade, bo, chi) = (add_fan("ade"), add_fan("bo"), add_fan("chi"))
    for (one, other) in [(ade, bo), (ade, chi), (bo, chi)] { befriend(one, other) }
    _ = bo.reply(chi.post("you-are(lion)").text_at("id"), "you-are(lion)")
    expect bo.guardian.delete("/children/{bo.id}/friends/{ade.id}").status() == 204
    ade.approve(bo)

    path = "/children/{bo.id}/profile"
    _ = worlds.secretly_either(
      owner: bo.guardian,
      outsiders: [ade.app, ade.guardian],
      () => bo.guardian.put(path, profile("en", 2012, "brave(pig)")),
      () => bo.guardian.put(path, profile("en", 2020, "brave(lion)")),
    )

    worlds.also_get(["friends", "requests"].map(list => "/children/{ade.id}/{list}?limit=1"))
    try_other_writes(ade)
  })
}

// Chi's answer to Bo says "you" by Bo's age, and Ade is shown an answer to that answer.
test "a quote doesn't give away a stranger's age" with scenarios {
  set_time_limit(5m)
  two_worlds.run(with_server, worlds => {
    _ = open_studio()
    (ade, bo, chi) = (add_fan("ade", "yo"), add_fan("bo"), add_fan("chi"))
    for friend in [ade, bo] { befriend(chi, friend) }
    post = chi.post("you-are(lion)").text_at("id")
    to_bo = chi.reply(bo.reply(post, "you-are(lion)").text_at("id"), "you-are(cat)").text_at("id")
    _ = chi.reply(to_bo, "you-are(pig)")

    path = "/children/{bo.id}/profile"
    _ = worlds.secretly_either(
      owner: bo.guardian,
      outsiders: [ade.app, ade.guardian],
      () => bo.guardian.put(path, profile("en", 2012)),
      () => bo.guardian.put(path, profile("en", 2020)),
    )

    expect ade.quoted_replies(post) == ["ẹlẹ́dẹ̀ ni ọ́"]
    try_other_writes(ade)
  })
}

// Ade's family reports Bo's reply, and Chi is a friend of both.
test "nobody but the moderators can tell that a family has reported a message" with scenarios {
  set_time_limit(5m)
  two_worlds.run(with_studio, worlds => {
    (ade, bo, chi) = (add_fan("ade"), add_fan("bo"), add_fan("chi"))
    for (one, other) in [(ade, bo), (ade, chi), (bo, chi)] { befriend(one, other) }
    post = ade.post("you-are(lion)").text_at("id")
    reply = bo.reply(post, "you-are(pig)").text_at("id")
    _ = worlds.secretly(
      owner: ade.guardian,
      outsiders: [bo.app, bo.guardian, chi.app, chi.guardian],
      () => ade.report(reply, by_guardian: true),
    )

    expect chi.reply(reply, "you-are(lion)").status() == 201
    expect bo.report(reply).status() == 422 and chi.report(reply).status() == 204
    worlds.also_get([
      "/posts/{post}/replies?limit=1",
      "/children/{bo.id}/posts/{post}/replies?limit=1",
    ])
    for fan in [bo, chi] { try_other_writes(fan) }
  })
}
