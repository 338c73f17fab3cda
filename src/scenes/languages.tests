// Choices are offered in the reader's language, and every route falls back from it.
import json
import server/scenarios { TestClient }
import ../grammar { Language, NumberRule }
import ../main { with_server }
import ../steps {
  add_fan, befriend, draft_json, hire, open_small_studio, open_studio, sign_up, texts_in,
}
import ../wording { WrittenForm }

// What Hausa has for an entry, in a scene that only needs the singular.
type Coverage = whole | only_plural | nothing

fn word_in_hausa(editor: TestClient, id: Str, text: Str, coverage: Coverage) {
  forms: List<WrittenForm> = match coverage {
    :whole => [WrittenForm { text }]
    :only_plural => [WrittenForm { text, number: :other }]
    :nothing => []
  }

  body = json.object().put("forms", forms).finish()
  expect editor.put("/entries/{id}/wordings/ha", body).status() == 204
}

// The client is offered the pattern, then a lion by that label, and then gets that text.
fn expect_choices(client: TestClient, path: Str, pattern: Str, label: Str, text: Str) {
  expect client.post(path, `{}`).text_at("choices.0.entry") == pattern
  expect client.post(path, draft_json(pattern)).text_at("choices.0.label.0.text") == label
  expect client.post(path, draft_json("{pattern}(lion)")).text_at("text") == text
}

test "a child is led through a post and a reply, and a guardian through a nickname" with scenarios {
  with_server(() => {
    _ = open_studio()
    (ade, bisi, stranger) =
      (add_fan("ade", "en", 2015), add_fan("bisi", "yo", 2019), add_fan("dan"))
    befriend(ade, bisi)
    expect ade.app.post("/choices?limit=3", `{}`).text_at("choices.2.label.0.text")
      == "how are you?"
    expect ade.app.post("/choices", `{"draft":{"entry":"how-are-you"}}`).text_at("text")
      == "how are you?"

    path = "/messages/{ade.post("how-are-you").text_at("id")}/choices"
    expect bisi.app.post(path, `{}`).text_at("choices.0.label.0.text") == "mo wà dáadáa, ẹ ṣé"
    expect stranger.app.post(path, `{}`).status() == 404
    animals = ade.guardian.post("/nickname-choices/fr", `{"draft":{"entry":"brave"}}`)
    expect animals.text_at("choices.1.label.0.text") == "chat"
  })
}

test "a guardian can assemble a nickname that their language can't say" with scenarios {
  with_server(() => {
    (_, ann) = (open_studio(), sign_up("ann"))
    animals = ann.post("/nickname-choices/yo", draft_json("brave"))
    expect animals.text_at("choices.2.label.0.text") == "dragon"
    finished = ann.post("/nickname-choices/yo", draft_json("brave(dragon)"))
    expect finished.text_at("text") == "brave dragon"
  })
}

test "a moderator reads a message that their language can't say" with scenarios {
  with_server(() => {
    (_, mo) = (open_studio(), hire("mo", "moderator"))
    _ = add_fan("ade").post("and(you-are(pig) you-are(dragon))")
    seen = mo.get("/moderation/messages/yo")
    expect texts_in(seen) == ["you are a pig and you are a dragon"]
    expect seen.text_at("messages.0.language") == "en"
    expect mo.get("/moderation/messages/xx").status() == 404
  })
}

// A new route that shows words belongs here.
test "whatever a language lacks, everyone who reads it gets whole words from every route"
    with scenarios {
  (pattern, animal) = (each(Coverage.all), each(Coverage.all))
  with_server(() => {
    (editor, mo) = (open_small_studio(), hire("mo", "moderator"))
    numbers: List<NumberRule> = [NumberRule { form: :one, from: 1, to: 1 }]
    hausa = Language { name: "Hausa", numbers, respect: :nobody, is_fallback: false }
    expect editor.put("/languages/ha", json.encode(hausa)).status() == 204
    word_in_hausa(editor, "you-are", `{animal} ne`, pattern)
    word_in_hausa(editor, "brave", `jarumin {animal}`, pattern)
    word_in_hausa(editor, "lion", "zaki", animal)
    label = if animal is :whole { "zaki" } else { "lion" }
    (message, nickname) = if pattern is :whole and animal is :whole {
      ("zaki ne", "jarumin zaki")
    } else {
      ("you are a lion", "brave lion")
    }

    (ade, bo) = (add_fan("ade", "ha"), add_fan("bo"))
    bo.approve(ade)
    expect ade.guardian.get("/children/{ade.id}/requests").text_at("children.0.nickname")
      == nickname
    ade.approve(bo)
    for path in ["/children", "/children/{ade.id}/friends"] {
      expect ade.guardian.get(path).text_at("children.0.nickname") == nickname
    }

    post = bo.post("you-are(lion)").text_at("id")
    _ = bo.reply(post, "you-are(lion)")
    expect ade.app.get("/friends").text_at("friends.0.nickname") == nickname
    expect ade.app.get("/feed").text_at("messages.0.nickname") == nickname
    expect ade.feed() == [message] and ade.replies(post) == [message]
    expect texts_in(mo.get("/moderation/messages/ha")) == [message, message]

    expect_choices(ade.app, "/choices", "you-are", label, message)
    expect_choices(ade.app, "/messages/{post}/choices", "you-are", label, message)
    expect_choices(ade.guardian, "/nickname-choices/ha", "brave", label, nickname)
  })
}
