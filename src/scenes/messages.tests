// Children post, reply and read, and their guardians read along.
import tasks
import server/scenarios { Reply, wait }
import ../cast { Cast, LostCat, gather, lost_cat }
import ../main { with_server }
import ../steps {
  Fan, add_fan, befriend, log_in, open_small_studio, open_studio, phrase_json, retire, texts_in,
}

fn post_once(fan: Fan, number: Int) -> Reply {
  fan.app.with_header("idempotency-key", "key-{number}")
    .post("/posts", phrase_json("you-are(lion)"))
}

test "each friend reads a post in their own language, and a stranger doesn't" with scenarios {
  with_server(() => {
    _ = open_studio()
    (ade, bisi, cleo) =
      (add_fan("ade", "en", 2019), add_fan("bisi", "yo", 2016), add_fan("cleo", "fr", 2016))
    stranger = add_fan("dan")
    for friend in [bisi, cleo] { befriend(ade, friend) }
    stranger.approve(ade)

    expect ade.post("how-are-you").status() == 201
    expect ade.post("i-saw(some(two dragon))").status() == 201
    expect ade.feed() == ["I saw two dragons", "how are you?"]
    expect bisi.feed() == ["I saw two dragons", "ṣé ẹ wà dáadáa?"]
    expect bisi.app.get("/feed").text_at("messages.0.language") == "en"
    expect cleo.feed() == ["j'ai vu deux dragons", "comment vas-tu ?"]
    expect stranger.feed() == []

    expect cleo.app.delete("/friends/{ade.id}").status() == 204
    expect cleo.feed() == []
  })
}

test "a post is refused if it's badly built, has free text or isn't a child's" with scenarios {
  with_server(() => {
    _ = open_studio()
    ade = add_fan("ade")
    expect ade.post("you-are(two)").text_at("error") == "wrong_kind"
    expect ade.post("fine").text_at("error") == "does_not_fit"
    expect ade.app.post("/posts", `{"entry":"how-are-you","text":"hi"}`).status() == 400
    expect ade.app.post("/posts", `{"entry":"meet me at six"}`).status() == 400
    expect ade.guardian.post("/posts", `{"entry":"how-are-you"}`).status() == 403
    expect ade.feed() == []
  })
}

test "the feed's pages merge friends' posts, and skip none" with scenarios {
  with_server(() => {
    _ = open_studio()
    (ade, bo) = (add_fan("ade"), add_fan("bo"))
    befriend(ade, bo)
    for (fan, animal) in [(ade, "cat"), (bo, "lion"), (bo, "pig"), (bo, "dragon")] {
      _ = fan.post("you-are({animal})")
    }

    first = ade.app.get("/feed?limit=2")
    expect texts_in(first) == ["you are a dragon", "you are a pig"]
    second = ade.app.get("/feed?limit=2&from={first.text_at("next")}")
    expect texts_in(second) == ["you are a lion", "you are a cat"] and not second.contains("next")
  })
}

test "a child can send 500 messages in a day" with scenarios {
  with_server(() => {
    _ = open_studio()
    ade = add_fan("ade")
    for _ in 0..500 { expect ade.post("how-are-you").status() == 201 }
    expect ade.post("how-are-you").status() == 429
    wait(24h)
    expect ade.post("how-are-you").status() == 201
  })
}

test "replies and hidden posts count toward the 500, which stop no report and no other child"
    with scenarios {
  with_server(() => {
    Cast { a, b, c, mo, .. } = gather()
    question = a.post("how-are-you").text_at("id")
    expect b.post("you-are(pig)").status() == 201
    for _ in 0..499 { expect b.reply(question, "fine").status() == 201 }
    expect retire(mo, "pig").status() == 201
    for refused in [b.post("how-are-you"), b.reply(question, "fine")] {
      expect refused.status() == 429 and refused.text_at("error") == "too_many"
    }

    expect b.report(question).status() == 204 and c.reply(question, "fine").status() == 201
  })
}

test "a reply has to fit, and addresses the child whom it answers" with scenarios {
  with_server(() => {
    _ = open_studio()
    (ade, bisi, chi) =
      (add_fan("ade", "yo", 2015), add_fan("bisi", "en", 2019), add_fan("chi", "yo", 2019))
    for (one, other) in [(ade, bisi), (ade, chi), (bisi, chi)] { befriend(one, other) }
    post = ade.post("how-are-you").text_at("id")
    expect bisi.reply(post, "wow").text_at("error") == "does_not_fit"
    fine = bisi.reply(post, "fine").text_at("id")
    expect ade.reply(fine, "wow").status() == 201

    // Chi is Bisi's age, but reads the respect that Bisi owes to Ade.
    expect chi.replies(post) == ["mo wà dáadáa, ẹ ṣé", "ó dára gan-an!"]
    expect chi.app.get("/posts/{post}/replies").text_at("messages.1.reply_to") == fine
    expect chi.feed() == ["ṣé o wà dáadáa?"]
    expect chi.app.get("/posts/{fine}/replies").status() == 404
  })
}

test "a friend's friend isn't heard, answered or overheard" with scenarios {
  with_server(() => {
    _ = open_studio()
    (ade, bisi, chi, dan) = (add_fan("ade"), add_fan("bisi"), add_fan("chi"), add_fan("dan"))
    for (one, other) in [(ade, bisi), (ade, chi), (bisi, dan)] { befriend(one, other) }
    post = ade.post("how-are-you").text_at("id")
    fine = bisi.reply(post, "fine").text_at("id")
    wow = ade.reply(fine, "wow").text_at("id")
    expect bisi.replies(post).size == 2
    expect chi.replies(post) == []
    expect dan.app.get("/posts/{post}/replies").status() == 404
    for id in [post, fine, wow] { expect dan.reply(id, "wow").status() == 404 }
    expect chi.reply(fine, "wow").status() == 404
  })
}

test "a guardian reads just what their child does, and nobody else can" with scenarios {
  with_server(() => {
    (Cast { a, b, mo, .. }, LostCat { sad, .. }) = lost_cat()
    (feed, replies) = ("/children/{a.id}/feed", "/children/{a.id}/posts/{sad}/replies")
    expect texts_in(a.guardian.get(feed)) == ["mo rí kìnnìún méjì", "I lost my cat"]
    expect a.guardian.get(feed).body == a.app.get("/feed").body
    expect texts_in(a.guardian.get(replies)) == ["ó dára gan-an!"]
    for other in [b.guardian, log_in("admin"), mo, a.app] {
      for path in [feed, replies] { expect other.get(path).status() == 404 }
    }
  })
}

// This runs many times, with a crash, a power loss or a bad disk at each write in turn.
test "whatever fails, a confirmed post is kept and a retry doesn't send it twice" with scenarios {
  with_server(() => {
    _ = open_small_studio()
    ade = add_fan("ade")
    replies = simulate(() => tasks.map_index(3, number => post_once(ade, number)))
    feed = ade.app.get("/feed")
    for reply in replies {
      if reply.end is :status(201) { expect feed.contains(reply.text_at("id")) }
    }

    expect tasks.map_index(3, number => post_once(ade, number)).all(reply => reply.status() == 201)
    expect ade.feed().size == 3
  })
}
