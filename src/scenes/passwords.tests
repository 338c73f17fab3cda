// Members log out, and adults change their passwords.
import tasks
import server/scenarios { TestClient, anonymous, as_user, power_loss, start }
import ../cast { Cast, gather }
import ../main { with_server }
import ../steps { admin_settings, change_password, enter, ids_in, log_in, sign_up }

test "a new password ends the old one and all of that adult's sessions, but not their child's"
    with scenarios {
  with_server(() => {
    Cast { a, .. } = gather()
    sessions = [copy a.guardian, log_in("funke")]
    wrong = change_password(sessions[0], "wrong password", "another secret")
    expect wrong.status() == 403 and wrong.text_at("error") == "bad_password"
    short = change_password(sessions[0], "funke password", "x")
    expect short.status() == 400 and short.text_at("error") == "bad_password"
    for session in sessions { expect session.get("/children").status() == 200 }

    changed = change_password(sessions[0], "funke password", "another secret")
    expect changed.status() == 200
    for _ in 0..2 {
      for session in sessions { expect session.get("/children").status() == 401 }
      expect ids_in(as_user("funke").with_login(changed).get("/children"), "children")
        == [copy a.id]
      expect enter("/login", "funke", "funke password").status() == 401
      expect enter("/login", "funke", "another secret").status() == 200
      expect a.app.get("/feed").status() == 200
      power_loss()
      start([])
    }

    for password in ["a password", "wrong password"] {
      refused = change_password(a.app, password, "another secret")
      expect refused.status() == 403 and refused.text_at("error") == "not_allowed"
    }

    expect enter("/login", a.login, "a password").status() == 200
  })
}

test "logging out ends one session, and a change to the same password ends the rest"
    with scenarios {
  with_server(() => {
    Cast { a, .. } = gather()
    (ended, others) = ([a.guardian, a.app], [log_in("funke"), log_in("funke")])
    for session in ended { expect session.post("/logout", "").status() == 204 }
    start([])
    for session in ended { expect session.get("/languages").status() == 401 }
    for session in others { expect session.get("/children").status() == 200 }

    changed = change_password(others[0], "funke password", "funke password")
    expect changed.status() == 200
    for session in others { expect session.get("/children").status() == 401 }
    expect as_user("funke").with_login(changed).get("/children").status() == 200
    expect enter("/login", "funke", "funke password").status() == 200
  })
}

test "an admin's new password outlasts a restart with the old ADMIN_PASSWORD" with scenarios {
  with_server(() => {
    _ = sign_up("eve")
    expect change_password(log_in("admin"), "admin password", "another secret").status() == 200
    start(admin_settings)
    expect enter("/login", "admin", "admin password").status() == 401
    admin = as_user("admin").with_login(enter("/login", "admin", "another secret"))
    expect admin.put("/staff/eve/editor", "").status() == 204
  })
}

test "a new password is refused just as it would be on joining" with scenarios {
  password = each(
    `"x"`,
    `""`,
    `"password"`,
    "\"{"xy".repeat(2049)}\"",
    "null",
    "5",
    `"fọlasade"`,
    `" FO\u0323LASADE "`,
    `"fọlasade!"`,
    `"fọlasade\u0000"`,
  )

  with_server(() => {
    joined = anonymous().post("/join", "\{\"name\":\"fọlasade\",\"password\":{password}}")
    if joined.status() == 200 {
      expect log_in("admin").delete("/guardians/{"fọlasade".percent_encode()}").status() == 204
    }

    member = sign_up("fọlasade")
    body = "\{\"password\":\"fọlasade password\",\"new_password\":{password}}"
    changed = member.put("/me/password", body)
    expect changed.status() == joined.status()
    if changed.status() == 200 { return }
    expect changed.status() == 400 and changed.body == joined.body
    expect member.get("/children").status() == 200
    expect enter("/login", "fọlasade", "fọlasade password").status() == 200
  })
}

test "a thief who races a change of password is left outside, unless theirs came first"
    with scenarios {
  with_server(() => {
    (owner, thief) = (sign_up("funke"), log_in("funke"))
    replies = simulate(only: [], () => tasks.map_index(3, who => match who {
      0 => change_password(owner, "funke password", "the owner's secret")
      1 => change_password(thief, "funke password", "the thief's secret")
      else => enter("/login", "funke", "funke password")
    }))

    expect replies[..2].count(reply => reply.status() == 200) == 1
    for at, password in ["the owner's secret", "the thief's secret"] {
      expect (enter("/login", "funke", password).status() == 200) == (replies[at].status() == 200)
    }

    var earlier: List<TestClient> = [owner, thief]
    if replies[2].status() == 200 { earlier.push(as_user("late").with_login(replies[2])) }
    for session in earlier { expect session.get("/children").status() == 401 }
  })
}

test "repeating an earlier request doesn't get past a new password" with scenarios {
  with_server(() => {
    form = "name=funke&password=funke+password"
    clients =
      ["/join", "/login"].map(path => (path, anonymous().with_header("idempotency-key", path)))
    for (path, client) in clients { expect client.post(path, form, :form).status() == 200 }
    owner = log_in("funke").with_header("idempotency-key", "change")
    expect change_password(owner, "funke password", "another secret").status() == 200

    expect change_password(owner, "funke password", "another secret").status() == 401
    expect clients.map(((path, client)) => client.post(path, form, :form).status()) == [409, 401]
  })
}

test "whatever fails, a password and its sessions change together" with scenarios {
  with_server(() => {
    (owner, thief) = (sign_up("funke"), log_in("funke"))
    reply = simulate(() => change_password(owner, "funke password", "another secret"))
    has_changed = enter("/login", "funke", "another secret").status() == 200
    if reply.end is :status(200) { expect has_changed }
    expected = if has_changed { 401 } else { 200 }
    expect thief.get("/children").status() == expected
    expect enter("/login", "funke", "funke password").status() == expected
  })
}
