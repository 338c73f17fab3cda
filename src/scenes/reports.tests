// Families report messages, and a guardian lists those reports.
import json
import tasks
import server/scenarios {
  becomes_true, move_clock, power_loss, set_disk_fault, start, stored_rows, wait,
}
import ../cast { Cast, LostCat, gather, lost_cat }
import ../main { with_server, with_studio }
import ../steps { add_fan, befriend, dismiss, ids_in, is_unqueued, log_in, profile, queue, retire }

data Trouble { p: Text, q: Text, r: Text }

// B has posted P, "you are a pig". A has posted Q, which C has answered with R. A has reported R,
// and then Funke has reported P for A.
fn reported_trouble() -> (Cast, Trouble) {
  cast = gather()
  Cast { a, b, c, .. } = cast
  (p, q) = (b.post("you-are(pig)").text_at("id"), a.post("how-are-you").text_at("id"))
  r = c.reply(q, "fine").text_at("id")
  expect a.report(r).status() == 204 and a.report(p, by_guardian: true).status() == 204
  (cast, Trouble { p, q, r })
}

test "a reported message is hidden from that child, and from nobody else" with scenarios {
  with_server(() => {
    (Cast { a, b, c, .. }, LostCat { sad, cheer, .. }) = lost_cat()
    for other in [b.guardian, log_in("admin"), a.app] {
      expect other.post("/children/{a.id}/messages/{cheer}/reports", "").status() == 404
    }

    expect a.guardian.post("/messages/{cheer}/reports", "").status() == 403
    path = "/posts/{sad}/replies"
    before = [b, c].map(fan => fan.page(path).body)
    expect a.report(cheer, by_guardian: each(false, true)).status() == 204
    expect a.replies(sad) == [] and a.app.post("/messages/{cheer}/choices", `{}`).status() == 404
    expect a.reply(cheer, "wow").status() == 404
    for by_guardian in [false, true] { expect a.report(cheer, by_guardian).status() == 404 }
    expect [b, c].map(fan => fan.page(path).body) == before

    expect c.report(cheer, by_guardian: true).status() == 204
    power_loss()
    start([])
    expect a.replies(sad) == [] and c.replies(sad) == [] and b.replies(sad) == ["c'est super !"]
  })
}

test "a child can only report another's message that they're shown, under a post that they're shown"
    with scenarios {
  with_server(() => {
    (Cast { a, c, m, .. }, LostCat { sad, glad, cheer }) = lost_cat()
    by_guardian = each(false, true)
    (strangers, unknown) = (m.report(sad, by_guardian), m.report("0".repeat(32), by_guardian))
    expect strangers.status() == 404 and strangers.body == unknown.body
    own = a.report(sad, by_guardian)
    expect own.status() == 422 and own.text_at("error") == "own_message"

    for id in [glad, sad] { expect c.report(id, by_guardian).status() == 204 }
    expect c.feed() == [] and c.page("/posts/{sad}/replies").status() == 404
    expect c.report(cheer, by_guardian).status() == 404
  })
}

test "a guardian lists what their child has reported, and nobody else can" with scenarios {
  with_server(() => {
    (Cast { a, b, c, mo, .. }, Trouble { p, q, r }) = reported_trouble()
    expect a.reports() == ["{b.id} {p} yo: ẹlẹ́dẹ̀ ni yín", "{c.id} {r} yo: mo wà dáadáa, ẹ ṣé"]
    path = "/children/{a.id}/reports"
    page = a.guardian.get(path)
    expect page.int_at("reports.size") == 2 and not page.contains(`"next"`)
    expect page.text_at("reports.0.message.nickname") == "ológbò onígboyà"
    expect page.text_at("reports.1.message.nickname") == "brave dragon"
    expect page.text_at("reports.1.message.reply_to") == q

    expect ids_in(a.page("/feed"), "messages") == [copy q] and a.replies(q) == []
    for other in [b.guardian, log_in("admin"), mo, a.app] { expect other.get(path).status() == 404 }

    expect b.reports() == []
  })
}

test "a listed report has its message only while nothing else hides it" with scenarios {
  with_server(() => {
    (Cast { a, b, c, mo, .. }, Trouble { p, .. }) = reported_trouble()
    path = "/children/{a.id}/reports"
    before = a.guardian.get(path)
    bare = [b, c].map(fan => {
      reported_at = before.text_at("reports.{if fan.id == b.id { 0 } else { 1 }}.reported_at")
      json.object().put("author", fan.id).put("reported_at", reported_at).finish()
    })

    expect dismiss(mo, p).status() == 204 and a.guardian.get(path).body == before.body
    id = retire(mo, "pig").text_at("id")
    expect a.guardian.get(path).json_at("reports.0") == bare[0]
    expect mo.delete("/retired/{id}").status() == 204 and a.guardian.get(path).body == before.body
    expect a.withdraw(c.id).status() == 204 and a.guardian.get(path).json_at("reports.1") == bare[1]

    expect b.guardian.delete("/children/{b.id}").status() == 204
    expect a.guardian.get(path).body == "\{\"reports\":[{bare[1]}]}"
  })
}

test "a listed report follows the child's language and age as they change" with scenarios {
  with_server(() => {
    Cast { a, b, .. } = gather()
    post = b.post("you-are(pig)").text_at("id")
    expect a.report(post).status() == 204
    (list, nickname) = ("/children/{a.id}/reports", "reports.0.message.nickname")
    expect a.reports() == ["{b.id} {post} yo: ẹlẹ́dẹ̀ ni yín"]
    expect a.guardian.get(list).text_at(nickname) == "ológbò onígboyà"

    for (born, text) in [(2012, "vous êtes un cochon"), (2014, "tu es un cochon")] {
      expect a.guardian.put("/children/{a.id}/profile", profile("fr", born)).status() == 204
      expect a.reports() == ["{b.id} {post} fr: {text}"]
      expect a.guardian.get(list).text_at(nickname) == "chat courageux"
      expect a.feed() == []
    }
  })
}

test "a reported reply is listed under a reported post, in the order of the reports"
    with scenarios {
  with_server(() => {
    Cast { a, b, c, .. } = gather()
    q = a.post("how-are-you").text_at("id")
    r = b.reply(q, "fine").text_at("id")
    expect c.report(r).status() == 204

    // The second report is the newer, whatever the clock says.
    move_clock(each(0s, -1s, -1h, 1h))
    expect c.report(q).status() == 204
    start([])
    expect c.reports() == ["{a.id} {q} en: how are you?", "{b.id} {r} en: I'm fine, thank you"]
    page = c.guardian.get("/children/{c.id}/reports")
    expect [0, 1].map(at => page.text_at("reports.{at}.message.nickname"))
      == ["brave lion", "brave cat"]
  })
}

test "a child and their guardian can queue 20 reports in a day between them" with scenarios {
  with_server(() => {
    (Cast { a, b, c, mo, .. }, LostCat { sad, .. }) = lost_cat()
    posts = List.filled_by(24, _ => b.post("how-are-you").text_at("id"))
    for at in 0..20 {
      expect a.report(posts[at], by_guardian: at >= 10).status() == 204
    }

    expect dismiss(mo, posts[0]).status() == 204
    expect is_unqueued(a.report(posts[20])) and is_unqueued(a.report(posts[21], by_guardian: true))
    expect a.report(posts[0]).status() == 404 and a.report(sad).status() == 422
    expect c.report(posts[20]).status() == 204
    wait(23h)
    expect is_unqueued(a.report(posts[22]))
    wait(2h)
    expect a.report(posts[23]).status() == 204
  })
}

test "a report over the limit hides its message for good, and is never in the queue"
    with scenarios {
  with_server(() => {
    Cast { a, b, c, mo, .. } = gather()
    posts = List.filled_by(23, _ => b.post("you-are(pig)").text_at("id"))
    for id in posts[..20] { expect a.report(id).status() == 204 }
    expect is_unqueued(a.report(posts[20])) and is_unqueued(a.report(posts[21], by_guardian: true))
    queued = posts[..20].map(id => "{id} 1 you are a pig")
    for _ in 0..2 {
      expect ids_in(a.page("/feed"), "messages") == [copy posts[22]]
      expect a.report(posts[20]).status() == 404 and dismiss(mo, posts[20]).status() == 404
      expect a.reports() == posts[..22].reversed().map(id => "{b.id} {id} yo: ẹlẹ́dẹ̀ ni yín")
      expect queue(mo, [a, b, c]) == queued
      power_loss()
      start([])
    }

    expect c.report(posts[20]).status() == 204
    expect queue(mo, [a, b, c]) == queued + ["{posts[20]} 1 you are a pig"]
  })
}

test "reports over the limit don't count toward it" with scenarios {
  with_server(() => {
    Cast { a, b, mo, .. } = gather()
    posts = List.filled_by(41, _ => b.post("you-are(pig)").text_at("id"))
    for id in posts[..20] { expect a.report(id).status() == 204 }
    wait(23h)
    for id in posts[20..40] { expect is_unqueued(a.report(id)) }
    wait(2h)
    expect a.report(posts[40]).status() == 204
    expect queue(mo, [a, b]).size == 21
  })
}

test "a removed child's reports go, and those of their messages stop counting at once"
    with scenarios {
  with_server(() => {
    (Cast { a, b, c, .. }, LostCat { sad, .. }) = lost_cat()
    for _ in 0..20 {
      expect a.report(b.post("how-are-you").text_at("id")).status() == 204
    }

    (over, post) = (b.post("how-are-you").text_at("id"), c.post("how-are-you").text_at("id"))
    expect b.report(sad).status() == 204 and is_unqueued(a.report(over))

    set_disk_fault(:slow(1s))
    expect b.guardian.delete("/children/{b.id}").status() == 204
    expect a.report(post).status() == 204
    expect becomes_true(1m, () => stored_rows("reports").size == 1)
  })
}

test "a child and their guardian who race for the day's last report get one between them"
    with scenarios {
  with_studio(() => {
    (ade, bo) = (add_fan("ade"), add_fan("bo"))
    befriend(ade, bo)
    posts = List.filled_by(21, _ => bo.post("you-are(pig)").text_at("id"))
    for id in posts[2..] { expect ade.report(id).status() == 204 }
    statuses = simulate(only: [], () => tasks.map_index(2, who => {
      ade.report(posts[who], by_guardian: who == 1).status()
    }))

    expect statuses.sorted() == [200, 204] and ade.feed() == []
    expect queue(log_in("mo"), [ade, bo]).size == 20
  })
}

test "reports that race a dismissal and a removal hide the message, and leave nothing behind"
    with scenarios {
  with_studio(() => {
    (mo, ade, bo, chi) = (log_in("mo"), add_fan("ade"), add_fan("bo"), add_fan("chi"))
    for friend in [bo, chi] { befriend(ade, friend) }
    post = ade.post("you-are(pig)").text_at("id")
    statuses = simulate(
      only: [],
      () => tasks.map_index(
        5,
        who => (match who {
          0 | 1 => bo.report(post, by_guardian: who == 1)
          2 => dismiss(mo, post)
          3 => chi.report(post)
          else => chi.guardian.delete("/children/{chi.id}")
        }).status(),
      ),
    )

    expect statuses[..2].sorted() == [204, 404] and bo.feed() == []
    listed = queue(mo, [ade, bo, chi])
    expect listed == ["{post} 1 you are a pig"] or (listed == [] and statuses[2] == 204)
    expect becomes_true(1m, () => stored_rows("reports").size == 1)
  })
}

test "whatever fails, a confirmed report and a confirmed dismissal are kept" with scenarios {
  with_studio(() => {
    (mo, ade, bo) = (log_in("mo"), add_fan("ade"), add_fan("bo"))
    befriend(ade, bo)
    (first, second) =
      (bo.post("you-are(pig)").text_at("id"), bo.post("you-are(lion)").text_at("id"))
    expect ade.report(first).status() == 204
    (dismissed, reported) = simulate(() => (dismiss(mo, first), ade.report(second)))
    listed = queue(mo, [ade, bo])
    expect not ade.feed().has("you are a pig")
    if dismissed.end is :status(204) { expect not listed.has("{first} 1 you are a pig") }
    if reported.end is :status(204) {
      expect listed.has("{second} 1 you are a lion") and ade.feed() == []
    }
  })
}
