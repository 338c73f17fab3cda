// Moderators read messages, and retire combinations and exchanges.
import tasks
import server/scenarios { power_loss, start }
import ../cast { Cast, LostCat, gather, lost_cat }
import ../main { with_server }
import ../steps {
  Fan, add_fan, befriend, draft_json, hire, ids_in, new_child, open_small_studio, open_studio,
  profile, retire, retire_exchange, texts_in,
}

fn choices_for(fan: Fan, id: Str, body: Str = `{}`) -> List<Text> {
  offer = fan.app.post("/messages/{id}/choices", body)
  List.filled_by(offer.int_at("choices.size"), at => offer.text_at("choices.{at}.entry"))
}

fn conversation(fan: Fan, post: Str) -> List<Text> {
  ids_in(fan.page("/posts/{post}/replies"), "messages")
}

test "a moderator reads every message, but not who sent it" with scenarios {
  with_server(() => {
    (editor, mo) = (open_studio(), hire("mo", "moderator"))
    ade = add_fan("ade", "yo")
    _ = ade.post("you-are(pig)")
    _ = retire(mo, "you-are(pig)")
    seen = mo.get("/moderation/messages/en")
    expect texts_in(seen) == ["you are a pig"] and seen.json_at("messages.0.is_retired") == "true"
    expect seen.text_at("messages.0.phrase.parts.0.entry") == "pig" and not seen.contains(ade.id)
    expect each(editor, ade.app).get("/moderation/messages/en").status() == 403
  })
}

test "a retired combination is hidden in old posts and replies, until it's brought back"
    with scenarios {
  with_server(() => {
    (editor, mo) = (open_studio(), hire("mo", "moderator"))
    (ade, bo) = (add_fan("ade"), add_fan("bo", "fr"))
    befriend(ade, bo)
    kind = ade.post("you-are(lion)").text_at("id")
    unkind = ade.post("i-think(you-are(big(pig)))").text_at("id")
    _ = bo.reply(kind, "you-are(pig)")
    under_unkind = bo.reply(unkind, "you-are(cat)").text_at("id")

    for other in [editor, ade.guardian, ade.app] {
      expect retire(other, "you-are(pig)").status() == 403
    }

    id = retire(mo, "you-are(pig)").text_at("id")
    expect ade.feed() == ["you are a lion"] and bo.feed() == ["tu es un lion"]
    expect ade.replies(kind) == []
    expect ade.app.get("/posts/{unkind}/replies").status() == 404
    for hidden in [unkind, under_unkind] {
      expect ade.reply(hidden, "you-are(cat)").status() == 404
    }

    expect ade.post("and(you-are(cat) you-are(pig))").text_at("error") == "retired"
    expect ade.reply(kind, "you-are(pig)").text_at("error") == "retired"
    expect ade.post("i-saw(some(one pig))").status() == 201

    expect editor.get("/retired").text_at("retired.0.all_of.0.entry") == "you-are"
    expect editor.delete("/retired/{id}").status() == 403
    expect mo.delete("/retired/{id}").status() == 204
    expect ade.replies(kind) == ["you are a pig"]
  })
}

test "a combination that's retired twice has to be brought back twice" with scenarios {
  with_server(() => {
    Cast { b, c, mo, .. } = gather()
    expect b.post("you-are(pig)").status() == 201
    all_of = `"all_of":[{"entry":"you-are","parts":[{"entry":"pig"}]}]`
    first = mo.post("/retired", "\{{all_of},\"answering\":null}").text_at("id")
    second = mo.post("/retired", "\{{all_of}}").text_at("id")
    listed = mo.get("/retired")
    expect ids_in(listed, "retired") == [copy first, copy second]
      and not listed.contains("answering")

    expect mo.delete("/retired/{second}").status() == 204
    expect mo.delete("/retired/{second}").status() == 404
    expect c.feed() == []
    expect mo.delete("/retired/{first}").status() == 204
    expect c.feed() == ["you are a pig"]
  })
}

// Yoruba says "pigs two", but the slots of `some` are the count and then the animal.
test "a moderator who swaps a combination's parts is told so" with scenarios {
  with_server(() => {
    (_, mo) = (open_studio(), hire("mo", "moderator"))
    ade = add_fan("ade", "yo")
    _ = ade.post("i-saw(some(two pig))")
    swapped = retire(mo, "some(pig two)")
    expect swapped.status() == 422 and swapped.text_at("error") == "wrong_kind"
    expect mo.get("/retired").int_at("retired.size") == 0

    expect retire(mo, "some(two pig)").status() == 201
    expect ade.feed() == []
  })
}

test "a retired combination is hidden in nicknames too" with scenarios {
  with_server(() => {
    (_, mo) = (open_studio(), hire("mo", "moderator"))
    ade = add_fan("ade")
    _ = ade.post("how-are-you")
    _ = retire(mo, "brave(lion)")
    expect ade.feed() == ["how are you?"]
    expect not ade.app.get(each("/feed", "/friends")).contains("lion")
    expect ade.guardian.post("/children", new_child(profile("en", 2020))).text_at("error")
      == "retired"
  })
}

test "a retired exchange hides that answer to that message, until it's brought back"
    with scenarios {
  with_server(() => {
    (cast, LostCat { sad, glad, cheer }) = lost_cat()
    Cast { a, b, c, mo, .. } = cast
    expect a.report(cheer).status() == 204
    body = `{"all_of":[{"entry":"wow"}],"answering":[{"entry":"i-lost"}]}`
    id = mo.post("/retired", body).text_at("id")
    start([])
    for fan in [a, b, c] {
      expect fan.replies(sad) == [] and fan.feed().size == 2 and fan.replies(glad).size == 1
    }

    expect cast.queue() == []
    listed = mo.get("/moderation/messages/en")
    expect List.filled_by(4, at => listed.json_at("messages.{at}.is_retired"))
      == ["false", "true", "false", "false"]
    expect mo.get("/retired").text_at("retired.0.answering.0.entry") == "i-lost"
    expect choices_for(c, sad) == [] and choices_for(c, glad) == ["wow"]

    longer = a.post("and(you-are(lion) i-think(i-lost(big(cat))))").text_at("id")
    expect choices_for(c, longer) == ["you-are"]
    for refused in [
      c.reply(longer, "wow"),
      c.app.post("/messages/{longer}/choices", draft_json("wow")),
    ] {
      expect refused.status() == 422 and refused.text_at("error") == "retired"
    }

    expect mo.delete("/retired/{id}").status() == 204
    expect b.replies(sad) == ["c'est super !"] and c.replies(sad) == ["that's great!"]
    expect a.replies(sad) == [] and cast.queue() == ["{cheer} 1 that's great! < I lost my cat"]
  })
}

test "an exchange covers a direct answer, even to a hidden message or the child's own"
    with scenarios {
  with_server(() => {
    Cast { a, b, c, mo, .. } = gather()
    q = a.post("you-are(lion)").text_at("id")
    s = b.reply(q, "you-are(cat)").text_at("id")
    t = a.reply(s, "you-are(pig)").text_at("id")
    (u, v) = (c.reply(q, "you-are(pig)").text_at("id"), b.reply(t, "you-are(pig)").text_at("id"))
    expect b.reply(s, "you-are(pig)").status() == 201
    expect retire_exchange(mo, "pig", "cat").status() == 201
    expect conversation(c, q) == [copy s, copy u, copy v]
    expect choices_for(b, s, draft_json("you-are")) == ["big", "cat", "dragon", "lion"]

    // The same words are still allowed anywhere else.
    expect a.post("and(you-are(cat) you-are(pig))").status() == 201
    expect a.guardian.put("/children/{a.id}/profile", profile("yo", 2018, "brave(pig)")).status()
      == 204

    expect retire(mo, "you-are(cat)").status() == 201
    expect conversation(c, q) == [copy u, copy v]
    listed = mo.get("/retired")
    expect listed.body.count("answering") == 1 and listed.int_at("retired.size") == 2
  })
}

test "an exchange's `answering` has the checks and limits of `all_of`" with scenarios {
  with_server(() => {
    (_, mo) = (open_studio(), hire("mo", "moderator"))
    for (count, status) in [(0, 400), (8, 201), (9, 400)] {
      shapes = List.filled(count, `{"entry":"cat"}`).join(",")
      body = `{"all_of":[{"entry":"pig"}],"answering":[SHAPES]}`.replace("SHAPES", shapes)
      expect mo.post("/retired", body).status() == status
    }

    for (answering, code) in [
      ("some(pig two)", "wrong_kind"),
      ("pgi", "unknown_entry"),
      ("big(cat cat)", "wrong_parts"),
      ("big(big(big(big(big(big(big(big(cat))))))))", "too_long"),
    ] {
      refused = retire_exchange(mo, "pig", answering)
      expect refused.status() == 422 and refused.text_at("error") == code
    }
  })
}

test "a retirement and the end of a friendship outlast a power loss" with scenarios {
  with_server(() => {
    (_, mo) = (open_small_studio(), hire("mo", "moderator"))
    (ade, bo) = (add_fan("ade"), add_fan("bo"))
    befriend(ade, bo)
    for text in ["you-are(lion)", "you-are(pig)"] { _ = ade.post(text) }
    expect retire(mo, "you-are(pig)").status() == 201
    expect bo.withdraw(ade.id).status() == 204
    power_loss()
    start([])
    expect ade.feed() == ["you are a lion"] and bo.feed() == []
  })
}

test "a post that races its retirement is refused or hidden" with scenarios {
  with_server(() => {
    (_, mo) = (open_small_studio(), hire("mo", "moderator"))
    ade = add_fan("ade")
    statuses = simulate(only: [], () => tasks.map_index(2, who => {
      (if who == 0 { ade.post("you-are(pig)") } else { retire(mo, "you-are(pig)") }).status()
    }))

    expect statuses == [201, 201] or statuses == [422, 201]
    expect ade.feed() == []
  })
}
