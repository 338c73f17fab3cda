// These tests run the real server on a simulated network, disk and clock.
import server/scenarios { day, wait }
import ./scenes { admin_settings, hire, log_in, sign_up }

fn with_server(scene: fn()) { scenarios.run(main, settings: admin_settings, scene) }

test "only the admin appoints and dismisses staff" with scenarios {
  with_server(() => {
    (admin, eve) = (log_in("admin"), sign_up("eve"))
    expect eve.put("/staff/eve/editor", "").status() == 403
    expect admin.put("/staff/eve/editor", "").status() == 204
    expect admin.put("/staff/eve/owner", "").status() == 404
    expect admin.put("/staff/nobody/editor", "").status() == 404
    expect eve.delete("/staff/eve/editor").status() == 403
    expect admin.delete("/staff/eve/editor").status() == 204
  })
}

test "an old session needs the password to delete the account" with scenarios {
  with_server(() => {
    ann = sign_up("ann")
    wait(day)
    expect ann.delete("/me").status() == 403
    expect ann.call("DELETE", "/me", `{"password":"ann password"}`).status() == 204
  })
}

test "a language is saved by an editor, until they're dismissed" with scenarios {
  with_server(() => {
    (eve, mo) = (hire("eve", "editor"), hire("mo", "moderator"))
    yoruba = `{"name":"Yorùbá","numbers":[],"respect":{"older_by":2},"is_fallback":false}`
    expect mo.put("/languages/yo", yoruba).status() == 403
    expect eve.put("/languages/yo", yoruba.replace("2", "0")).status() == 400
    expect eve.put("/languages/yo", yoruba).status() == 204
    expect mo.get("/languages").text_at("languages.yo.name") == "Yorùbá"

    expect log_in("admin").delete("/staff/eve/editor").status() == 204
    expect eve.put("/languages/yo", yoruba).status() == 403
  })
}

test "an editor adds an entry, words it and approves it" with scenarios {
  with_server(() => {
    (eve, ann) = (hire("eve", "editor"), sign_up("ann"))
    english = `{"name":"English","numbers":[],"respect":"nobody","is_fallback":true}`
    expect eve.put("/languages/en", english).status() == 204
    i_like = `{"kind":"opinion","slots":[{"name":"thing","kinds":["animal"]}]}`
    expect ann.put("/entries/i-like", i_like).status() == 403
    expect eve.put("/entries/i-like", i_like).status() == 204

    early = eve.put("/entries/i-like/approval", "")
    expect early.status() == 409 and early.text_at("field") == "i-like.wordings.en"
    expect eve.put("/entries/i-like/wordings/en", `{"forms":[{"text":"I like"}]}`).status() == 400
    forms = `{"forms":[{"text":"I like {thing}"}]}`
    expect eve.put("/entries/i-like/wordings/xx", forms).status() == 404
    expect eve.put("/entries/i-like/wordings/en", forms).status() == 204
    expect eve.put("/entries/i-like/approval", "").status() == 204

    listed = eve.get("/entries")
    expect listed.text_at("entries.0.wordings.en.0.text") == `I like {thing}`
    expect listed.json_at("entries.0.is_approved") == "true"
    expect ann.get("/entries").status() == 403
  })
}
