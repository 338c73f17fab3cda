// The scenes in src/scenes/ run the real server on a simulated network, disk and clock. They start
// it from here, since no other file can name `main`.
import json
import random
import server/access_test { Customer }
import server/request_search
import server/scenarios
import server/two_worlds
import ./club_model { Action, Club, Who }
import ./steps {
  Fan, add_child, add_fan, admin_settings, befriend, change_password, hire, log_in,
  open_small_studio, open_studio, profile, retire, retire_exchange, sign_up,
}

pub fn with_server(scene: fn()) { scenarios.run(main, settings: admin_settings, scene) }

// The same with a small phrasebook, Eve as its editor and Mo as a moderator.
pub fn with_studio(scene: fn()) {
  with_server(() => {
    _ = open_small_studio()
    _ = hire("mo", "moderator")
    scene()
  })
}

type Actions = List<Action> where it.size <= 20

test "whatever the club does, each child reads just what a plain model says" (actions: Actions)
    with scenarios {
  set_time_limit(5m)
  with_server(() => {
    var club = Club.open()
    club.check()
    for action in actions {
      club.act(action)
      club.check()
    }
  })
}

// Random actions seldom come back to the same two children, so this long walk keeps to them.
test "whatever two families do, each gets just the requests that a plain model says" (seed: u64)
    with scenarios {
  set_time_limit(5m)
  var moves: List<Action> = [:lose_power], rng = random.new(seed)
  for (who, other) in [(Who.ade, Who.chi), (:chi, :ade)] {
    moves += [
      :approve(who, other),
      :approve(who, other),
      :withdraw(who, other),
      :unfriend(who, other),
    ]
  }

  with_server(() => {
    var club = Club.open()
    for _ in 0..100 {
      club.act(moves[rng.below(moves.size)])
      club.check_guardians()
    }
  })
}

// A customer is a guardian with two children, who are friends and have talked.
fn set_up_family(name: Str) -> Customer {
  first = add_fan(name)
  second = add_child(first.guardian, "{name}-2")
  befriend(first, second)
  post = first.post("you-are(lion)").text_at("id")
  for by_guardian in [false, true] {
    _ = first.report(second.reply(post, "you-are(lion)").text_at("id"), by_guardian)
  }

  _ = second.reply(post, "you-are(lion)")
  draft = `{"draft":{"entry":"you-are","parts":[{"entry":"lion"}]}}`
  for path in ["/choices", "/messages/{post}/choices"] { _ = second.app.post(path, draft) }
  _ = first.guardian.post("/nickname-choices/en", draft.replace("you-are", "brave"))
  add_child(first.guardian, "{name}-3").approve(first)
  _ = first.guardian.put("/children/{first.id}/profile", profile("en", 2017))
  (editor, moderator) = (log_in("eve"), log_in("mo"))
  _ = editor.put(
    "/languages/ha",
    `{"name":"Hausa","numbers":[],"respect":"nobody","is_fallback":false}`,
  )
  forms = `{"forms":[{"text":"zaki","number":"one"},{"text":"zakoki","number":"other"}]}`
  _ = editor.put("/entries/lion/wordings/ha", forms)
  _ = retire(moderator, "you-are(pig)")
  _ = retire_exchange(moderator, "pig", "you-are(lion)")
  leaver = sign_up("{name}-leaver")
  _ = leaver.call("DELETE", "/me", json.object().put("password", "{name}-leaver password").finish())
  _ = change_password(sign_up("{name}-robbed"), "{name}-robbed password", "another secret")
  _ = add_fan("{name}-closed")
  _ = log_in("admin").delete("/guardians/{name}-closed-guardian")
  Customer {
    people: [first.guardian, first.app, second.app],
    staff: [log_in("admin"), editor, moderator],
    staff_only: [
      "/staff/*",
      "/guardians/*",
      "/entries/*",
      "/retired/*",
      "/moderation/*",
      "PUT /languages/:id",
      "DELETE /messages/:id/reports",
    ],
  }
}

// This finds each route by itself, and fails if one family can see or change another's data.
test "each route keeps families apart" with scenarios {
  set_time_limit(5m)

  // Naming another family's child is how a guardian asks for a friendship, or declines one.
  access_test.run(with_studio, set_up_family, [
    :shared_input("/children/:id/friends/:friend", "friend"),
  ])
}

// This fails if a generated request breaks a rule in state.stet, causes a panic or gets a 500.
test "no sequence of requests breaks a rule" (seed: request_search.Seed) with scenarios {
  set_time_limit(5m)
  request_search.run(with_studio, seed, set_up_family)
}

// `two_worlds` can't make up a body for these routes.
fn try_other_writes(fan: Fan) {
  for client in [fan.app, fan.guardian] {
    _ = retire(client, "you-are(pig)")
    _ = change_password(client, "wrong password", "another secret")
    _ = client.put("/children/{fan.id}/profile", profile("en", 2018))
  }
}

// Bisi is a stranger to Chi, but they share a friend, and answer the same post. Chi sends more
// afterward, in case ids or cursors count what Bisi sent.
test "a child and their guardian can't tell what a stranger has sent" with scenarios {
  set_time_limit(5m)
  two_worlds.run(with_studio, worlds => {
    (ade, bisi, chi) = (add_fan("ade"), add_fan("bisi"), add_fan("chi"))
    for friend in [bisi, chi] { befriend(ade, friend) }
    bisi.approve(chi)
    post = ade.post("you-are(lion)").text_at("id")
    _ = chi.reply(post, "you-are(lion)")
    secret = worlds.secretly(owner: bisi.app, outsiders: [chi.app, chi.guardian], () => {
      _ = bisi.post("you-are(pig)")
      bisi.reply(post, "you-are(pig)")
    })

    // Here, a `next` could only be for one of the stranger's messages.
    lists = ["/posts/{post}/replies?limit=1", "/feed?limit=1"]
    for list in lists { expect not chi.app.get(list).contains("next") }

    // A phrase that fits is refused just as one that doesn't.
    id = secret.text_at("id")
    for text in ["you-are(lion)", "lion"] { expect chi.reply(id, text).status() == 404 }
    expect chi.app.post("/messages/{id}/choices", `{}`).status() == 404

    _ = chi.reply(post, "you-are(pig)")
    _ = chi.post("you-are(pig)")
    for list in lists {
      worlds.also_get(["{list}&from={chi.app.get(list).text_at("next")}", "{list}&from={id}"])
    }

    try_other_writes(chi)
  })
}

// Bo's guardian has ended the friendship, and Ade's has asked again. They still share a friend.
test "a family can't tell who a child is unless that child's guardian approves" with scenarios {
  set_time_limit(5m)
  two_worlds.run(with_studio, worlds => {
    (ade, bo, chi) = (add_fan("ade"), add_fan("bo"), add_fan("chi"))
    for (one, other) in [(ade, bo), (ade, chi), (bo, chi)] { befriend(one, other) }
    _ = bo.reply(chi.post("you-are(lion)").text_at("id"), "you-are(lion)")
    expect bo.guardian.delete("/children/{bo.id}/friends/{ade.id}").status() == 204
    ade.approve(bo)

    path = "/children/{bo.id}/profile"
    _ = worlds.secretly_either(
      owner: bo.guardian,
      outsiders: [ade.app, ade.guardian],
      () => bo.guardian.put(path, profile("en", 2012, "brave(pig)")),
      () => bo.guardian.put(path, profile("en", 2020, "brave(lion)")),
    )

    worlds.also_get(["friends", "requests"].map(list => "/children/{ade.id}/{list}?limit=1"))
    try_other_writes(ade)
  })
}

// Chi's answer to Bo says "you" by Bo's age, and Ade is shown an answer to that answer.
test "a quote doesn't give away a stranger's age" with scenarios {
  set_time_limit(5m)
  two_worlds.run(with_server, worlds => {
    _ = open_studio()
    (ade, bo, chi) = (add_fan("ade", "yo"), add_fan("bo"), add_fan("chi"))
    for friend in [ade, bo] { befriend(chi, friend) }
    post = chi.post("you-are(lion)").text_at("id")
    to_bo = chi.reply(bo.reply(post, "you-are(lion)").text_at("id"), "you-are(cat)").text_at("id")
    _ = chi.reply(to_bo, "you-are(pig)")

    path = "/children/{bo.id}/profile"
    _ = worlds.secretly_either(
      owner: bo.guardian,
      outsiders: [ade.app, ade.guardian],
      () => bo.guardian.put(path, profile("en", 2012)),
      () => bo.guardian.put(path, profile("en", 2020)),
    )

    expect ade.quoted_replies(post) == ["ẹlẹ́dẹ̀ ni ọ́"]
    try_other_writes(ade)
  })
}

// Ade's family reports Bo's reply, and Chi is a friend of both.
test "nobody but the moderators can tell that a family has reported a message" with scenarios {
  set_time_limit(5m)
  two_worlds.run(with_studio, worlds => {
    (ade, bo, chi) = (add_fan("ade"), add_fan("bo"), add_fan("chi"))
    for (one, other) in [(ade, bo), (ade, chi), (bo, chi)] { befriend(one, other) }
    post = ade.post("you-are(lion)").text_at("id")
    reply = bo.reply(post, "you-are(pig)").text_at("id")
    _ = worlds.secretly(
      owner: ade.guardian,
      outsiders: [bo.app, bo.guardian, chi.app, chi.guardian],
      () => ade.report(reply, by_guardian: true),
    )

    expect chi.reply(reply, "you-are(lion)").status() == 201
    expect bo.report(reply).status() == 422 and chi.report(reply).status() == 204
    worlds.also_get([
      "/posts/{post}/replies?limit=1",
      "/children/{bo.id}/posts/{post}/replies?limit=1",
    ])
    for fan in [bo, chi] { try_other_writes(fan) }
  })
}
