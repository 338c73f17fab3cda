// Editors keep the phrasebook.
import server/scenarios
import ../main { with_server }
import ../steps { add_fan, hire, log_in, open_studio, sign_up }

test "a language is saved by an editor, until they're dismissed" with scenarios {
  with_server(() => {
    (eve, mo) = (hire("eve", "editor"), hire("mo", "moderator"))
    yoruba = `{"name":"Yorùbá","numbers":[],"respect":{"older_by":2},"is_fallback":false}`
    expect mo.put("/languages/yo", yoruba).status() == 403
    expect eve.put("/languages/yo", yoruba.replace("2", "0")).status() == 400
    expect eve.put("/languages/yo", yoruba).status() == 204
    expect mo.get("/languages").text_at("languages.yo.name") == "Yorùbá"

    expect log_in("admin").delete("/staff/eve/editor").status() == 204
    expect eve.put("/languages/yo", yoruba).status() == 403
  })
}

test "an editor adds an entry, words it and approves it" with scenarios {
  with_server(() => {
    (eve, ann) = (hire("eve", "editor"), sign_up("ann"))
    english = `{"name":"English","numbers":[],"respect":"nobody","is_fallback":true}`
    expect eve.put("/languages/en", english).status() == 204
    i_like = `{"kind":"opinion","slots":[{"name":"thing","kinds":["animal"]}]}`
    expect ann.put("/entries/i-like", i_like).status() == 403
    expect eve.put("/entries/i-like", i_like).status() == 204

    early = eve.put("/entries/i-like/approval", "")
    expect early.status() == 409 and early.text_at("field") == "i-like.wordings.en"
    expect eve.put("/entries/i-like/wordings/en", `{"forms":[{"text":"I like"}]}`).status() == 400
    forms = `{"forms":[{"text":"I like {thing}"}]}`
    expect eve.put("/entries/i-like/wordings/xx", forms).status() == 404
    expect eve.put("/entries/i-like/wordings/en", forms).status() == 204
    expect eve.put("/entries/i-like/approval", "").status() == 204

    listed = eve.get("/entries")
    expect listed.text_at("entries.0.wordings.en.0.text") == `I like {thing}`
    expect listed.json_at("entries.0.is_approved") == "true"
    expect ann.get("/entries").status() == 403
  })
}

test "a language stays a fallback while a child has it as theirs" with scenarios {
  with_server(() => {
    editor = open_studio()
    _ = add_fan("ade")
    body = `{"name":"x","numbers":[],"respect":"nobody","is_fallback":false}`
    expect editor.put("/languages/en", body).status() == 409
    expect editor.put("/languages/fr", body).status() == 204
  })
}

test "old posts follow the tables as editors change them" with scenarios {
  with_server(() => {
    editor = open_studio()
    ade = add_fan("ade", "yo")
    _ = ade.post("you-are(dragon)")
    expect editor.put("/entries/dragon/wordings/yo", `{"forms":[{"text":"dírágónì"}]}`).status()
      == 204
    expect ade.feed() == ["dírágónì ni ọ́"]
    expect editor.delete("/entries/dragon/approval").status() == 204
    expect ade.feed() == []
  })
}
