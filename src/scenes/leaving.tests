// An adult closes their own account.
import tasks
import server/scenarios
import ../main { with_server }
import ../steps {
  add_admin, add_child, add_fan, hire, leave, log_in, new_child, open_small_studio, open_studio,
  profile, sign_up,
}

type Departure = leave | close_first | close_last

test "leaving takes the password, and leaves no child without a guardian" with scenarios {
  with_server(() => {
    _ = open_studio()
    (ann, ade) = (sign_up("ann"), add_fan("ade"))
    expect ann.call("DELETE", "/me", `{"password":"wrong password"}`).status() == 403
    expect leave("ann", ann).status() == 204
    expect ann.get("/children").status() == 401
    expect leave("ade", ade.app).status() == 403
    expect leave("ade-guardian", ade.guardian).status() == 409
  })
}

test "the only admin can't leave" with scenarios {
  with_server(() => {
    (admin, _) = (log_in("admin"), sign_up("eve"))
    refused = leave("admin", admin)
    expect refused.status() == 409 and refused.text_at("error") == "only_admin"
    expect admin.put("/staff/eve/editor", "").status() == 204

    _ = add_admin("second")
    (first, last) = each(("admin", "second"), ("second", "admin"))
    expect leave(first, log_in(first)).status() == 204
    expect leave(last, log_in(last)).text_at("error") == "only_admin"
  })
}

test "an admin may leave once there's another, however many joined in between" with scenarios {
  set_time_limit(2m)
  with_server(() => {
    _ = open_small_studio()
    for number in 0..35 {
      guardian = sign_up("guardian{number}")
      for _ in 0..30 {
        expect guardian.post("/children", new_child(profile("en", 2020))).status() == 201
      }
    }

    // They're told before they remove a child of their own for nothing.
    admin = log_in("admin")
    child = add_child(admin, "ade")
    expect leave("admin", admin).text_at("error") == "only_admin"
    _ = add_admin("second")
    expect leave("admin", admin).text_at("error") == "has_children"
    expect admin.delete("/children/{child.id}").status() == 204
    expect leave("admin", admin).status() == 204
  })
}

// A new way to remove an account belongs in `Departure`.
test "whatever the admins try at once, one is left, and the others may go" with scenarios {
  (count, others_way) = (each(1, 2, 3), each(Departure.all))
  with_server(() => {
    _ = hire("eve", "editor")
    names = List.filled_by(count, at => if at == 0 { "admin" } else { "admin{at}" })
    for name in names[1..] { _ = add_admin(name) }
    admins = names.map(name => log_in(name))
    _ = simulate(only: [], () => tasks.map_index(2 * count, at => {
      (name, admin) = (names[at % count], admins[at % count])
      match if at < count { Departure.leave } else { others_way } {
        :leave => leave(name, admin)
        :close_first => admin.delete("/guardians/admin")
        :close_last => admin.delete("/guardians/{names[count - 1]}")
      }
    }))

    expect admins.count(admin => admin.put("/staff/eve/moderator", "").status() == 204) == 1
  })
}
