// The admin appoints staff, lists the guardians and closes their accounts.
import tasks
import server/scenarios { as_user, becomes_true, power_loss, set_disk_fault, start, stored_rows }
import ../cast { Cast, gather }
import ../main { with_server }
import ../steps {
  add_child, add_fan, befriend, enter, guardians, hire, log_in, new_child, open_small_studio,
  profile, retire, sign_up, texts_in,
}

const name_pieces: List<Text> = [
  "a",
  "Z",
  "0",
  "@",
  "@b.ng",
  ".",
  "/",
  "%",
  "+",
  " ",
  "?",
  "#",
  `\`,
  "İ",
  "ß",
  "e\u{301}",
]

type NamePicks = List<u8> where 1 <= it.size <= 6

test "only the admin appoints and dismisses staff" with scenarios {
  with_server(() => {
    (admin, eve) = (log_in("admin"), sign_up("eve"))
    expect eve.put("/staff/eve/editor", "").status() == 403
    expect admin.put("/staff/eve/editor", "").status() == 204
    expect admin.put("/staff/eve/owner", "").status() == 404
    expect admin.put("/staff/nobody/editor", "").status() == 404
    expect eve.delete("/staff/eve/editor").status() == 403
    expect admin.delete("/staff/eve/editor").status() == 204
  })
}

test "the admin appoints and dismisses someone whose name is an email address" with scenarios {
  with_server(() => {
    _ = open_small_studio()
    (admin, ngozi) = (log_in("admin"), sign_up("ngozi@studio.ng"))
    path = "/staff/{each("ngozi@studio.ng", "Ngozi%40studio.ng")}/moderator"
    expect ngozi.get("/moderation/reports/en").status() == 403
    expect admin.put(path, "").status() == 204
    expect ngozi.get("/moderation/reports/en").status() == 200
    expect admin.delete(path).status() == 204
    expect ngozi.get("/moderation/reports/en").status() == 403
  })
}

test "the admin lists the guardians and closes one, and nobody else can" with scenarios {
  with_server(() => {
    Cast { a, b, c, m, n, mo, .. } = gather()
    admin = log_in("admin")
    befriend(a, m)
    posts = [m, m, a, b, b].map(fan => fan.post("how-are-you").text_at("id"))
    expect a.reply(posts[0], "fine").status() == 201 and n.post("you-are(pig)").status() == 201
    expect retire(mo, "pig").status() == 201
    expect guardians(admin) == ["mallory 2 3", "claire 2 2", "funke 1 2", "dayo 1 0"]
    for other in [a.guardian, a.app, mo] {
      expect other.get("/guardians").status() == 403
      for name in ["mallory", "nobody"] { expect other.delete("/guardians/{name}").status() == 403 }
    }

    expect admin.delete("/guardians/mallory").status() == 204
    for _ in 0..2 {
      for gone in [m.guardian, m.app, n.app] { expect gone.get("/languages").status() == 401 }
      feed = a.app.get("/feed")
      expect feed.int_at("messages.size") == 3 and posts[2..].all(id => feed.contains(id))
      expect a.friends() == [copy b.id, copy c.id]
      expect guardians(admin) == ["claire 2 2", "funke 1 2", "dayo 1 0"]
      start([])
    }

    for name in ["mallory", a.login] { expect admin.delete("/guardians/{name}").status() == 404 }
    expect admin.delete("/guardians/admin").status() == 403
  })
}

test "the admin's list has the 100 with the most messages, and ties go by name" with scenarios {
  with_server(() => {
    _ = open_small_studio()
    for number in reverse 100..203 {
      fan = add_fan("{number}")
      if number == 201 { expect fan.post("you-are(lion)").status() == 201 }
    }

    expect guardians(log_in("admin"))
      == ["201-guardian 1 1"] + List.filled_by(99, at => "{100 + at}-guardian 1 0")
  })
}

test "no name keeps a guardian from being closed" with scenarios {
  with_server(() => {
    _ = open_small_studio()
    admin = log_in("admin")
    for name in [
      "a b",
      "%41",
      "%2F",
      "%2e%2e",
      "...",
      "a?b#c;d",
      `a\b`,
      "h\u{430}l",
      "Hal",
      "0123456789",
    ] {
      guardian = as_user("stranger").with_login(enter("/join", name, "a long password"))
      _ = add_child(guardian, "child")
      expect guardians(admin) == ["{name} 1 0"]
      expect admin.delete("/guardians/{name.percent_encode()}").status() == 204
      expect guardian.get("/children").status() == 401
    }
  })
}

test "whatever name can join can be appointed, dismissed and closed" (picks: NamePicks)
    with scenarios {
  name = picks.map(pick => name_pieces[pick % name_pieces.size]).join("")
  with_server(() => {
    joined = enter("/join", name, "a long password")
    if joined.status() != 200 {
      expect joined.text_at("error") == "bad_name"
      return
    }

    (admin, member) = (log_in("admin"), as_user("member").with_login(joined))
    for (method, path, status) in [
      ("PUT", "/staff/{name.percent_encode()}/editor", 200),
      ("DELETE", "/staff/{name.percent_encode()}/editor", 403),
      ("DELETE", "/guardians/{name.percent_encode()}", 401),
    ] {
      expect admin.call(method, path, "").status() == 204
      expect member.get("/entries").status() == status
    }
  })
}

test "the admin closes a guardian whose name is an email address" with scenarios {
  with_server(() => {
    _ = gather()
    names = ["s0@example.com", "b@", "Mum@home"]
    strangers = names.map(name => add_child(sign_up(name), "child"))
    start([])
    admin = log_in("admin")
    for name in names {
      expect admin.delete("/guardians/{name.percent_encode()}").status() == 204
    }

    for fan in strangers {
      for gone in [fan.guardian, fan.app] { expect gone.get("/languages").status() == 401 }
    }

    expect guardians(admin) == ["claire 2 0", "dayo 1 0", "funke 1 0", "mallory 2 0"]
    expect admin.delete("/guardians/nobody%40example.com").status() == 404
  })
}

test "closing a member of staff ends their duty, though their name is taken again" with scenarios {
  with_server(() => {
    mo = hire("mo", "moderator")
    expect log_in("admin").delete("/guardians/mo").status() == 204
    expect mo.get("/retired").status() == 401 and sign_up("mo").get("/retired").status() == 403
  })
}

test "a closed family is shown to nobody, even before its rows are deleted" with scenarios {
  with_server(() => {
    Cast { a, b, c, m, n, mo, .. } = gather()
    admin = log_in("admin")
    befriend(a, m)
    n.approve(a)
    post = b.post("how-are-you").text_at("id")
    for fan in [m, n] { _ = fan.post("you-are(pig)") }

    set_disk_fault(:slow(1s))
    expect admin.delete("/guardians/mallory").status() == 204
    expect texts_in(mo.get("/moderation/messages/en")) == ["how are you?"]
    for path in ["/children/{a.id}/friends", "/children/{a.id}/requests"] {
      page = a.guardian.get(path)
      expect not page.contains(m.id) and not page.contains(n.id)
    }

    expect a.feed() == ["ṣé ẹ wà dáadáa?"] and a.friends() == [copy b.id, copy c.id]
    expect stored_rows("messages").size > 1
    expect a.withdraw(n.id).status() == 404

    // A crash doesn't leave the rest behind.
    power_loss()
    set_disk_fault(:ok)
    start([])
    expect becomes_true(
      1m,
      () => stored_rows("messages").size == 1 and stored_rows("approvals").size == 6,
    )
    expect a.app.get("/feed").text_at("messages.0.id") == post
  })
}

test "a family that races its closing leaves nothing behind" with scenarios {
  with_server(() => {
    _ = open_small_studio()
    (admin, ade) = (log_in("admin"), add_fan("ade"))
    _ = simulate(only: [], () => tasks.map_index(3, who => match who {
      0 => ade.guardian.post("/children", new_child(profile("en", 2020)))
      1 => ade.post("you-are(pig)")
      else => admin.delete("/guardians/ade-guardian")
    }))

    expect guardians(admin) == [] and stored_rows("children") == []
    expect becomes_true(1m, () => stored_rows("messages") == [])
  })
}
