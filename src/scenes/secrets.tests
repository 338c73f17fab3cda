// Each scene is played with a secret and without, and outsiders have to get the same replies.
import server/scenarios
import server/two_worlds
import ../main { with_server, with_studio }
import ../steps { Fan, add_fan, befriend, change_password, open_studio, profile, retire }

// `two_worlds` can't make up a body for these routes.
fn try_other_writes(fan: Fan) {
  for client in [fan.app, fan.guardian] {
    _ = retire(client, "you-are(pig)")
    _ = change_password(client, "wrong password", "another secret")
    _ = client.put("/children/{fan.id}/profile", profile("en", 2018))
  }
}

// Bisi is a stranger to Chi, but they share a friend, and answer the same post. Chi sends more
// afterward, in case ids or cursors count what Bisi sent.
test "a child and their guardian can't tell what a stranger has sent" with scenarios {
  set_time_limit(5m)
  two_worlds.run(with_studio, worlds => {
    (ade, bisi, chi) = (add_fan("ade"), add_fan("bisi"), add_fan("chi"))
    for friend in [bisi, chi] { befriend(ade, friend) }
    bisi.approve(chi)
    post = ade.post("you-are(lion)").text_at("id")
    _ = chi.reply(post, "you-are(lion)")
    secret = worlds.secretly(owner: bisi.app, outsiders: [chi.app, chi.guardian], () => {
      _ = bisi.post("you-are(pig)")
      bisi.reply(post, "you-are(pig)")
    })

    // Here, a `next` could only be for one of the stranger's messages.
    lists = ["/posts/{post}/replies?limit=1", "/feed?limit=1"]
    for list in lists { expect not chi.app.get(list).contains("next") }

    // A phrase that fits is refused just as one that doesn't.
    id = secret.text_at("id")
    for text in ["you-are(lion)", "lion"] { expect chi.reply(id, text).status() == 404 }
    expect chi.app.post("/messages/{id}/choices", `{}`).status() == 404

    _ = chi.reply(post, "you-are(pig)")
    _ = chi.post("you-are(pig)")
    for list in lists {
      worlds.also_get(["{list}&from={chi.app.get(list).text_at("next")}", "{list}&from={id}"])
    }

    try_other_writes(chi)
  })
}

// Bo's guardian has ended the friendship, and Ade's has asked again. They still share a friend.
test "a family can't tell who a child is unless that child's guardian approves" with scenarios {
  set_time_limit(5m)
  two_worlds.run(with_studio, worlds => {
    (ade, bo, chi) = (add_fan("ade"), add_fan("bo"), add_fan("chi"))
    for (one, other) in [(ade, bo), (ade, chi), (bo, chi)] { befriend(one, other) }
    _ = bo.reply(chi.post("you-are(lion)").text_at("id"), "you-are(lion)")
    expect bo.withdraw(ade.id).status() == 204
    ade.approve(bo)

    path = "/children/{bo.id}/profile"
    _ = worlds.secretly_either(
      owner: bo.guardian,
      outsiders: [ade.app, ade.guardian],
      () => bo.guardian.put(path, profile("en", 2012, "brave(pig)")),
      () => bo.guardian.put(path, profile("en", 2020, "brave(lion)")),
    )

    worlds.also_get(["friends", "requests"].map(list => "/children/{ade.id}/{list}?limit=1"))
    try_other_writes(ade)
  })
}

// Chi's answer to Bo says "you" by Bo's age, and Ade is shown an answer to that answer.
test "a quote doesn't give away a stranger's age" with scenarios {
  set_time_limit(5m)
  two_worlds.run(with_server, worlds => {
    _ = open_studio()
    (ade, bo, chi) = (add_fan("ade", "yo"), add_fan("bo"), add_fan("chi"))
    for friend in [ade, bo] { befriend(chi, friend) }
    post = chi.post("you-are(lion)").text_at("id")
    to_bo = chi.reply(bo.reply(post, "you-are(lion)").text_at("id"), "you-are(cat)").text_at("id")
    _ = chi.reply(to_bo, "you-are(pig)")

    path = "/children/{bo.id}/profile"
    _ = worlds.secretly_either(
      owner: bo.guardian,
      outsiders: [ade.app, ade.guardian],
      () => bo.guardian.put(path, profile("en", 2012)),
      () => bo.guardian.put(path, profile("en", 2020)),
    )

    expect ade.quoted_replies(post) == ["ẹlẹ́dẹ̀ ni ọ́"]
    try_other_writes(ade)
  })
}

// Ade's family reports Bo's reply, and Chi is a friend of both.
test "nobody but the moderators can tell that a family has reported a message" with scenarios {
  set_time_limit(5m)
  two_worlds.run(with_studio, worlds => {
    (ade, bo, chi) = (add_fan("ade"), add_fan("bo"), add_fan("chi"))
    for (one, other) in [(ade, bo), (ade, chi), (bo, chi)] { befriend(one, other) }
    post = ade.post("you-are(lion)").text_at("id")
    reply = bo.reply(post, "you-are(pig)").text_at("id")
    _ = worlds.secretly(
      owner: ade.guardian,
      outsiders: [bo.app, bo.guardian, chi.app, chi.guardian],
      () => ade.report(reply, by_guardian: true),
    )

    expect chi.reply(reply, "you-are(lion)").status() == 201
    expect bo.report(reply).status() == 422 and chi.report(reply).status() == 204
    worlds.also_get([
      "/posts/{post}/replies?limit=1",
      "/children/{bo.id}/posts/{post}/replies?limit=1",
    ])
    for fan in [bo, chi] { try_other_writes(fan) }
  })
}
