// Guardians approve friendships, and families end them or say no.
import tasks
import server/scenarios { becomes_true, set_disk_fault, start, stored_rows }
import ../cast { Cast, gather }
import ../main { with_server }
import ../steps { add_fan, befriend, open_small_studio, open_studio }

test "a friendship takes both guardians" with scenarios {
  with_server(() => {
    _ = open_studio()
    (ade, bo) = (add_fan("ade", "yo"), add_fan("bo"))
    ade.approve(bo)
    expect each(ade, bo).friends() == []
    expect not ade.guardian.get("/children/{ade.id}/friends").contains("bo-guardian")
    requests = "/children/{bo.id}/requests"
    expect bo.guardian.get(requests).text_at("children.0.guardian") == "ade-guardian"

    for other in [ade.guardian, ade.app, bo.app] {
      expect other.put("/children/{bo.id}/friends/{ade.id}", "").status() == 404
    }

    bo.approve(ade)
    expect bo.guardian.get(requests).int_at("children.size") == 0
    expect ade.app.get("/friends").text_at("friends.0.nickname") == "kìnnìún onígboyà"
    expect bo.app.get("/friends").text_at("friends.0.nickname") == "brave lion"
  })
}

test "a guardian or a child ends a friendship, and one family can't bring it back" with scenarios {
  with_server(() => {
    _ = open_studio()
    (ade, bo) = (add_fan("ade"), add_fan("bo"))
    befriend(ade, bo)
    ended = if each(true, false) { ade.withdraw(bo.id) } else { ade.app.delete("/friends/{bo.id}") }
    expect ended.status() == 204
    if each(true, false) { ade.approve(bo) } else { bo.approve(ade) }
    expect bo.friends() == []
  })
}

test "a guardian who ends a friendship by the wrong id is told so" with scenarios {
  with_server(() => {
    Cast { a, b, d, .. } = gather()
    (mistyped, stranger) = (a.withdraw(b.id[..b.id.size - 1]), a.withdraw(d.id))
    expect mistyped.status() == 404 and stranger.status() == 404 and mistyped.body == stranger.body
    expect a.friends().has(b.id)
    expect a.withdraw(b.id).status() == 204 and not a.friends().has(b.id)
    expect a.withdraw(b.id).status() == 404
  })
}

test "a family that was declined can't ask again, until it's approved" with scenarios {
  with_server(() => {
    Cast { a, d, .. } = gather()
    d.approve(a)
    expect a.withdraw(d.id).status() == 204
    d.approve(a)
    expect d.guardian.get("/children/{d.id}/friends").json_at("children")
      == "[\{\"id\":\"{a.id}\",\"is_friend\":false}]"
    expect a.requests() == []

    expect d.withdraw(a.id).status() == 204
    d.approve(a)
    start([])
    expect a.requests() == []
    a.approve(d)
    expect d.friends() == [copy a.id]
  })
}

test "ending a friendship says no to that child, and taking back an approval doesn't"
    with scenarios {
  with_server(() => {
    Cast { a, d, m, n, .. } = gather()
    befriend(a, m)
    expect a.app.delete("/friends/{m.id}").status() == 204
    m.approve(a)
    expect a.requests() == []
    n.approve(a)
    expect a.requests() == [copy n.id]

    a.approve(d)
    expect a.withdraw(d.id).status() == 204
    d.approve(a)
    expect a.requests().sorted() == [copy n.id, copy d.id].sorted()
  })
}

test "a no goes when either child is removed" with scenarios {
  with_server(() => {
    _ = open_small_studio()
    (ade, bo) = (add_fan("ade"), add_fan("bo"))
    bo.approve(ade)
    expect ade.withdraw(bo.id).status() == 204 and stored_rows("refusals").size == 1
    leaver = each(ade, bo)
    expect leaver.guardian.delete("/children/{leaver.id}").status() == 204
    expect becomes_true(1m, () => stored_rows("refusals") == [])
  })
}

test "an approval that fails doesn't lift a no" with scenarios {
  with_server(() => {
    _ = open_small_studio()
    (ade, bo) = (add_fan("ade"), add_fan("bo"))
    bo.approve(ade)
    expect ade.withdraw(bo.id).status() == 204
    bo.approve(ade)
    set_disk_fault(:full)
    expect ade.guardian.put("/children/{ade.id}/friends/{bo.id}", "").status() == 507
    set_disk_fault(:ok)
    expect ade.requests() == []
  })
}

test "an approval that races the other guardian's withdrawal makes no friendship" with scenarios {
  with_server(() => {
    _ = open_small_studio()
    (ade, bo) = (add_fan("ade"), add_fan("bo"))
    ade.approve(bo)
    _ = simulate(only: [], () => tasks.map_index(2, who => {
      if who == 0 { return bo.approve(ade) }
      expect ade.withdraw(bo.id).status() == 204
    }))

    expect bo.friends() == []
  })
}

test "a request that races a no is never listed" with scenarios {
  with_server(() => {
    _ = open_small_studio()
    (ade, bo) = (add_fan("ade"), add_fan("bo"))
    bo.approve(ade)
    _ = simulate(only: [], () => tasks.map_index(2, who => {
      if who == 0 { return bo.approve(ade) }
      expect ade.withdraw(bo.id).status() == 204
    }))

    expect ade.requests() == []
  })
}
