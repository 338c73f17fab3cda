// Stet finds each route by itself, and tries it as every kind of caller.
import server/access_test { Customer }
import server/request_search
import server/scenarios
import ../main { with_studio }
import ../steps {
  add_child, add_fan, befriend, change_password, draft_json, leave, log_in, profile, retire,
  retire_exchange, sign_up,
}

// A customer is a guardian with two children, who are friends and have talked.
fn set_up_family(name: Str) -> Customer {
  first = add_fan(name)
  second = add_child(first.guardian, "{name}-2")
  befriend(first, second)
  post = first.post("you-are(lion)").text_at("id")
  for by_guardian in [false, true] {
    _ = first.report(second.reply(post, "you-are(lion)").text_at("id"), by_guardian)
  }

  _ = second.reply(post, "you-are(lion)")
  draft = draft_json("you-are(lion)")
  for path in ["/choices", "/messages/{post}/choices"] { _ = second.app.post(path, draft) }
  _ = first.guardian.post("/nickname-choices/en", draft.replace("you-are", "brave"))
  add_child(first.guardian, "{name}-3").approve(first)
  _ = first.guardian.put("/children/{first.id}/profile", profile("en", 2017))
  (editor, moderator) = (log_in("eve"), log_in("mo"))
  _ = editor.put(
    "/languages/ha",
    `{"name":"Hausa","numbers":[],"respect":"nobody","is_fallback":false}`,
  )
  forms = `{"forms":[{"text":"zaki","number":"one"},{"text":"zakoki","number":"other"}]}`
  _ = editor.put("/entries/lion/wordings/ha", forms)
  _ = retire(moderator, "you-are(pig)")
  _ = retire_exchange(moderator, "pig", "you-are(lion)")
  _ = leave("{name}-leaver", sign_up("{name}-leaver"))
  _ = change_password(sign_up("{name}-robbed"), "{name}-robbed password", "another secret")
  _ = add_fan("{name}-closed")
  _ = log_in("admin").delete("/guardians/{name}-closed-guardian")
  Customer {
    people: [first.guardian, first.app, second.app],
    staff: [log_in("admin"), editor, moderator],
    staff_only: [
      "/staff/*",
      "/guardians/*",
      "/entries/*",
      "/retired/*",
      "/moderation/*",
      "PUT /languages/:id",
      "DELETE /messages/:id/reports",
    ],
  }
}

// This finds each route by itself, and fails if one family can see or change another's data.
test "each route keeps families apart" with scenarios {
  set_time_limit(5m)

  // Naming another family's child is how a guardian asks for a friendship, or declines one.
  access_test.run(with_studio, set_up_family, [
    :shared_input("/children/:id/friends/:friend", "friend"),
  ])
}

// This fails if a generated request breaks a rule in state.stet, causes a panic or gets a 500.
test "no sequence of requests breaks a rule" (seed: request_search.Seed) with scenarios {
  set_time_limit(5m)
  request_search.run(with_studio, seed, set_up_family)
}
