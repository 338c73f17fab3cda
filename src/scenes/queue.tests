// Moderators read the queue of reported messages, and dismiss reports.
import server/scenarios { becomes_true, power_loss, start, stored_rows }
import ../cast { Cast, LostCat, gather, lost_cat }
import ../main { with_server }
import ../steps { befriend, dismiss, ids_in, log_in, retire, texts_in }

test "the queue has a reported reply once, with what it answers and nothing else" with scenarios {
  with_server(() => {
    (cast, LostCat { cheer, .. }) = lost_cat()
    Cast { a, c, mo, .. } = cast
    expect a.report(cheer).status() == 204
    expect mo.get("/moderation/reports/fr").body.replace(cheer, "ID")
      == `{"messages":[{"id":"ID","reports":1,"phrase":{"entry":"wow","parts":[]},`
        + `"language":"fr","text":"c'est super !","answers":{`
        + `"phrase":{"entry":"i-lost","parts":[{"entry":"cat","parts":[]}]},`
        + `"language":"fr","text":"j'ai perdu mon chat"}}]}`

    yoruba = mo.get("/moderation/reports/yo")
    fields = ["text", "language", "answers.text", "answers.language"]
    expect fields.map(field => yoruba.text_at("messages.0.{field}"))
      == ["ó dára gan-an!", "yo", "I lost my cat", "en"]
    expect mo.get("/moderation/reports/xx").status() == 404

    expect c.report(cheer, by_guardian: true).status() == 204
    for _ in 0..2 {
      expect cast.queue() == ["{cheer} 2 that's great! < I lost my cat"]
      start([])
    }
  })
}

test "the queue has the oldest message first, and is only for moderators" with scenarios {
  with_server(() => {
    (cast, LostCat { sad, glad, .. }) = lost_cat()
    Cast { a, c, mo, .. } = cast
    for id in [glad, sad] { expect c.report(id).status() == 204 }
    for other in [a.guardian, a.app, cast.editor, log_in("admin")] {
      for language in ["en", "xx"] {
        expect other.get("/moderation/reports/{language}").status() == 403
      }

      for id in [sad, "unknown"] { expect dismiss(other, id).status() == 403 }
    }

    expect cast.queue() == ["{sad} 1 I lost my cat", "{glad} 1 I saw two lions"]
    whole = mo.get("/moderation/reports/en?limit=2")
    expect texts_in(whole).size == 2 and not whole.contains(`"next"`)
    expect mo.get("/moderation/reports/en?limit=1").text_at("next") == sad
    expect texts_in(mo.get("/moderation/reports/en?from={"z".repeat(10_000)}")) == []
  })
}

test "a dismissal empties the queue until the next report, and shows the child nothing"
    with scenarios {
  with_server(() => {
    (cast, LostCat { sad, cheer, .. }) = lost_cat()
    Cast { a, c, mo, .. } = cast
    expect a.report(cheer).status() == 204
    expect dismiss(mo, cheer).status() == 204 and dismiss(mo, cheer).status() == 404
    for _ in 0..2 {
      expect cast.queue() == [] and a.replies(sad) == [] and a.report(cheer).status() == 404
      power_loss()
      start([])
    }

    expect c.report(cheer).status() == 204
    expect cast.queue() == ["{cheer} 1 that's great! < I lost my cat"]
  })
}

test "reports that a retirement has dealt with don't clog the queue" with scenarios {
  with_server(() => {
    Cast { a, b, c, d, m, mo, .. } = gather()
    for friend in [d, m] { befriend(b, friend) }
    posts = List.filled_by(60, _ => b.post("you-are(pig)").text_at("id"))
    for at, id in posts { expect [a, c, d][at / 20].report(id).status() == 204 }
    (retirement, path) = (retire(mo, "you-are(pig)").text_at("id"), "/moderation/reports/en")
    expect mo.get(path).body == `{"messages":[]}`

    new = b.post("how-are-you").text_at("id")
    expect m.report(new).status() == 204
    for _ in 0..2 {
      page = mo.get(path)
      expect ids_in(page, "messages") == [copy new] and not page.contains(`"next"`)
      start([])
    }

    expect mo.delete("/retired/{retirement}").status() == 204
    first = mo.get(path)
    second = mo.get("{path}?from={first.text_at("next")}")
    expect ids_in(first, "messages") == posts[..50] and not second.contains(`"next"`)
    expect ids_in(second, "messages") == posts[50..] + [copy new]
  })
}

test "a reply stays in the queue when only its post is retired" with scenarios {
  with_server(() => {
    (cast, LostCat { sad, cheer, .. }) = lost_cat()
    Cast { a, c, mo, .. } = cast
    expect a.report(cheer).status() == 204 and c.report(sad).status() == 204
    expect retire(mo, "i-lost").status() == 201
    expect cast.queue() == ["{cheer} 1 that's great! < I lost my cat"]
    expect dismiss(mo, sad).status() == 204
  })
}

test "a removed child's reports and words leave the queue at once" with scenarios {
  with_server(() => {
    (cast, LostCat { cheer, .. }) = lost_cat()
    Cast { a, c, mo, .. } = cast
    admin = log_in("admin")
    for fan in [a, c] { expect fan.report(cheer).status() == 204 }
    expect a.guardian.delete("/children/{a.id}").status() == 204
    expect cast.queue() == ["{cheer} 1 that's great!"]
    expect admin.delete("/guardians/claire").status() == 204
    expect cast.queue() == [] and dismiss(mo, cheer).status() == 404
    expect becomes_true(1m, () => stored_rows("reports") == [])
  })
}
