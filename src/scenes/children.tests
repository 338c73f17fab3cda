// A guardian keeps their children's accounts.
import server/scenarios { TestClient, becomes_true, move_clock }
import ../cast { Cast, gather }
import ../main { with_server }
import ../steps {
  add_child, add_fan, befriend, enter, hire, leave, log_in, new_child, open_small_studio,
  open_studio, profile, sign_up, texts_in,
}

fn statuses_for_years(guardian: TestClient) -> List<Int> {
  [1899, 2009, 2010, 2028, 2200, 2201].map(
    born => guardian.post("/children", new_child(profile("en", born))).status()
  )
}

test "a guardian keeps a child's profile, and nobody else can" with scenarios {
  with_server(() => {
    _ = open_studio()
    (ade, bo) = (add_fan("ade", "yo"), add_fan("bo"))
    expect ade.guardian.get("/children").text_at("children.0.nickname") == "kìnnìún onígboyà"

    path = "/children/{ade.id}/profile"
    french = profile("fr", 2017, "brave(cat)")
    expect bo.guardian.put(path, french).status() == 404
      and ade.app.put(path, french).status() == 404
    expect ade.guardian.put(path, french).status() == 204
    listed = ade.guardian.get("/children")
    expect listed.int_at("children.size") == 1
    expect listed.text_at("children.0.nickname") == "chat courageux"

    expect ade.guardian.put(path, profile("xx", 2017)).text_at("error") == "unknown_language"
    expect ade.guardian.put(path, profile("en", 2017, "pig")).text_at("error") == "does_not_fit"
    expect ade.guardian.put(path, profile("en", 2017, fallback: "yo")).text_at("error")
      == "not_a_fallback"
  })
}

test "a nickname with a withdrawn entry has to be replaced before the profile can change"
    with scenarios {
  with_server(() => {
    Cast { b, c, editor, .. } = gather()
    expect b.post("how-are-you").status() == 201
    expect editor.delete("/entries/cat/approval").status() == 204
    expect c.feed() == ["how are you?"] and not c.page("/feed").contains("nickname")

    path = "/children/{b.id}/profile"
    refused = b.guardian.put(path, profile("en", 2019, "brave(cat)"))
    expect refused.status() == 422 and refused.text_at("error") == "unknown_entry"
    expect b.feed() == ["comment vas-tu ?"]

    expect b.guardian.put(path, profile("en", 2019, "brave(pig)")).status() == 204
    for fan in [b, c] {
      expect fan.feed() == ["how are you?"]
      expect fan.page("/feed").text_at("messages.0.nickname") == "brave pig"
    }
  })
}

test "a child can't be born in 1950 or next year, but may grow up" with scenarios {
  with_server(() => {
    _ = open_studio()
    ade = add_fan("ade")
    for born in [1950, 2008, 2028] {
      added = ade.guardian.post("/children", new_child(profile("en", born)))
      changed = ade.guardian.put("/children/{ade.id}/profile", profile("en", born))
      for reply in [added, changed] {
        expect reply.status() == 422 and reply.text_at("error") == "bad_year"
      }
    }

    expect ade.guardian.post("/children", new_child(profile("en", 2027))).status() == 201
    oldest = add_child(ade.guardian, "oldest", "en", 2009)
    move_clock(366 * 24h)
    expect log_in("ade-guardian").put("/children/{oldest.id}/profile", profile("fr", 2009)).status()
      == 204
  })
}

test "the years that are allowed move at midnight in UTC" with scenarios {
  with_server(() => {
    _ = open_small_studio()
    _ = sign_up("ann")

    // A scene starts just after 09:00 on 1 March 2027, which is 306 days before 2028.
    move_clock(306 * 24h - 9h - 5m)
    expect statuses_for_years(log_in("ann")) == [400, 201, 201, 422, 422, 400]
    move_clock(5m)
    expect statuses_for_years(log_in("ann")) == [400, 422, 201, 201, 422, 400]
  })
}

test "a new password from the guardian ends the child's session" with scenarios {
  with_server(() => {
    _ = open_studio()
    (ade, bo) = (add_fan("ade"), add_fan("bo"))
    (path, body) = ("/children/{ade.id}/password", `{"password":"another secret"}`)
    expect bo.guardian.put(path, body).status() == 404
    expect ade.guardian.put(path, body).status() == 204
    expect ade.app.get("/languages").status() == 401
    expect enter("/login", ade.login, "another secret").status() == 200
  })
}

test "a child can't be a guardian or one of the staff" with scenarios {
  with_server(() => {
    _ = open_studio()
    ade = add_fan("ade")
    expect ade.app.post("/children", new_child(profile("en", 2020))).status() == 403
    expect log_in("admin").put("/staff/{ade.login}/editor", "").status() == 403
  })
}

test "a child who's removed is gone at once, and their messages are deleted" with scenarios {
  with_server(() => {
    (_, mo) = (open_studio(), hire("mo", "moderator"))
    (ade, bo) = (add_fan("ade"), add_fan("bo"))
    befriend(ade, bo)
    _ = ade.post("you-are(cat)")
    post = bo.post("how-are-you").text_at("id")
    _ = ade.reply(post, "fine")

    expect bo.guardian.delete("/children/{ade.id}").status() == 404
    expect ade.guardian.delete("/children/{ade.id}").status() == 204
    expect ade.app.get("/feed").status() == 401
    expect bo.feed() == ["how are you?"] and bo.replies(post) == []
    expect bo.friends() == []
    expect becomes_true(5m, () => texts_in(mo.get("/moderation/messages/en")) == ["how are you?"])
    expect leave("ade-guardian", ade.guardian).status() == 204
  })
}
