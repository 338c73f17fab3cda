// Moderators read the queue of reported messages, and dismiss reports.
import server/scenarios { becomes_true, power_loss, start, stored_rows }
import ../main { with_server }
import ../steps {
  Talk, Trio, add_fan, befriend, dismiss, hire, ids_in, log_in, lost_cat, retire, texts_in,
  three_friends,
}

test "the queue has a reported reply once, with what it answers and nothing else" with scenarios {
  with_server(() => {
    talk = lost_cat()
    Talk { a, c, mo, r1, .. } = talk
    expect a.report(r1).status() == 204
    expect mo.get("/moderation/reports/fr").body.replace(r1, "R1")
      == `{"messages":[{"id":"R1","reports":1,"phrase":{"entry":"wow","parts":[]},`
        + `"language":"fr","text":"c'est super !","answers":{`
        + `"phrase":{"entry":"i-lost","parts":[{"entry":"cat","parts":[]}]},`
        + `"language":"fr","text":"j'ai perdu mon chat"}}]}`

    yoruba = mo.get("/moderation/reports/yo")
    fields = ["text", "language", "answers.text", "answers.language"]
    expect fields.map(field => yoruba.text_at("messages.0.{field}"))
      == ["ó dára gan-an!", "yo", "I lost my cat", "en"]
    expect mo.get("/moderation/reports/xx").status() == 404

    expect c.report(r1, by_guardian: true).status() == 204
    for _ in 0..2 {
      expect talk.queue() == ["{r1} 2 that's great! < I lost my cat"]
      start([])
    }
  })
}

test "the queue has the oldest message first, and is only for moderators" with scenarios {
  with_server(() => {
    talk = lost_cat()
    Talk { a, c, mo, p1, p2, .. } = talk
    for id in [p2, p1] { expect c.report(id).status() == 204 }
    for other in [a.guardian, a.app, log_in("eve"), log_in("admin")] {
      for language in ["en", "xx"] {
        expect other.get("/moderation/reports/{language}").status() == 403
      }

      for id in [p1, "unknown"] { expect dismiss(other, id).status() == 403 }
    }

    expect talk.queue() == ["{p1} 1 I lost my cat", "{p2} 1 I saw two lions"]
    whole = mo.get("/moderation/reports/en?limit=2")
    expect texts_in(whole).size == 2 and not whole.contains(`"next"`)
    expect mo.get("/moderation/reports/en?limit=1").text_at("next") == p1
    expect texts_in(mo.get("/moderation/reports/en?from={"z".repeat(10_000)}")) == []
  })
}

test "a dismissal empties the queue until the next report, and shows the child nothing"
    with scenarios {
  with_server(() => {
    talk = lost_cat()
    Talk { a, c, mo, p1, r1, .. } = talk
    expect a.report(r1).status() == 204
    expect dismiss(mo, r1).status() == 204 and dismiss(mo, r1).status() == 404
    for _ in 0..2 {
      expect talk.queue() == [] and a.replies(p1) == [] and a.report(r1).status() == 404
      power_loss()
      start([])
    }

    expect c.report(r1).status() == 204
    expect talk.queue() == ["{r1} 1 that's great! < I lost my cat"]
  })
}

test "reports that a retirement has dealt with don't clog the queue" with scenarios {
  with_server(() => {
    Trio { a, b, c, .. } = three_friends()
    (mo, d, e) = (hire("mo", "moderator"), add_fan("d"), add_fan("e"))
    for friend in [d, e] { befriend(b, friend) }
    posts = List.filled_by(60, _ => b.post("you-are(pig)").text_at("id"))
    for at, id in posts { expect [a, c, d][at / 20].report(id).status() == 204 }
    (retirement, path) = (retire(mo, "you-are(pig)").text_at("id"), "/moderation/reports/en")
    expect mo.get(path).body == `{"messages":[]}`

    new = b.post("how-are-you").text_at("id")
    expect e.report(new).status() == 204
    for _ in 0..2 {
      page = mo.get(path)
      expect ids_in(page, "messages") == [copy new] and not page.contains(`"next"`)
      start([])
    }

    expect mo.delete("/retired/{retirement}").status() == 204
    first = mo.get(path)
    second = mo.get("{path}?from={first.text_at("next")}")
    expect ids_in(first, "messages") == posts[..50] and not second.contains(`"next"`)
    expect ids_in(second, "messages") == posts[50..] + [copy new]
  })
}

test "a reply stays in the queue when only its post is retired" with scenarios {
  with_server(() => {
    talk = lost_cat()
    Talk { a, c, mo, p1, r1, .. } = talk
    expect a.report(r1).status() == 204 and c.report(p1).status() == 204
    expect retire(mo, "i-lost").status() == 201
    expect talk.queue() == ["{r1} 1 that's great! < I lost my cat"]
    expect dismiss(mo, p1).status() == 204
  })
}

test "a removed child's reports and words leave the queue at once" with scenarios {
  with_server(() => {
    talk = lost_cat()
    Talk { a, c, mo, r1, .. } = talk
    admin = log_in("admin")
    for fan in [a, c] { expect fan.report(r1).status() == 204 }
    expect a.guardian.delete("/children/{a.id}").status() == 204
    expect talk.queue() == ["{r1} 1 that's great!"]
    expect admin.delete("/guardians/claire").status() == 204
    expect talk.queue() == [] and dismiss(mo, r1).status() == 404
    expect becomes_true(1m, () => stored_rows("reports") == [])
  })
}
