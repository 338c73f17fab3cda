// A reply quotes the message that it answers.
import json
import server/scenarios { start }
import ../cast { Cast, gather }
import ../main { with_server }
import ../steps { Fan, dismiss, retire, retire_exchange, texts_in }

fn quote_json(author: Fan, nickname: Str, language: Str, text: Str) -> Text {
  json.object()
    .put("author", author.id)
    .put("nickname", nickname)
    .put("language", language)
    .put("text", text)
    .finish()
}

// A new way to hide a message belongs here.
type Hiding = report | dismissed_report | combination | exchange | withdrawn_entry | stranger

test "each reader gets a reply's quote in their own language, even from another page"
    with scenarios {
  with_server(() => {
    Cast { a, b, c, .. } = gather()
    p = b.post("how-are-you").text_at("id")
    r = a.reply(p, "fine").text_at("id")
    path = "/posts/{p}/replies"
    for (fan, text, quote) in [
      (a, "mo wà dáadáa, o ṣé", quote_json(b, "ológbò onígboyà", "yo", "ṣé ẹ wà dáadáa?")),
      (b, "je vais bien, merci", quote_json(b, "chat courageux", "fr", "comment vas-tu ?")),
      (c, "I'm fine, thank you", quote_json(b, "brave cat", "en", "how are you?")),
    ] {
      expect fan.replies(p) == [text] and fan.page(path).json_at("messages.0.answers") == quote
      expect fan.feed().size == 1 and not fan.page("/feed").contains("answers")
    }

    expect c.reply(r, "wow").status() == 201
    second = b.page("{path}?limit=1&from={b.page("{path}?limit=1").text_at("next")}")
    expect texts_in(second) == ["c'est super !"] and second.text_at("messages.0.reply_to") == r
    expect second.json_at("messages.0.answers")
      == quote_json(a, "lion courageux", "fr", "je vais bien, merci")
  })
}

test "a quote's \"you\" is whom the quoted message addressed" with scenarios {
  with_server(() => {
    Cast { a, b, c, .. } = gather()
    q = a.post("you-are(lion)").text_at("id")
    _ = c.reply(b.reply(q, "you-are(cat)").text_at("id"), "you-are(pig)")
    expect b.quoted_replies(q)
      == ["vous êtes un chat < tu es un lion", "tu es un cochon < vous êtes un chat"]
    expect a.quoted_replies(q)[1] == "ẹlẹ́dẹ̀ ni ọ́ < ológbò ni yín"
  })
}

test "a reply and its quote each fall back by themselves" with scenarios {
  with_server(() => {
    Cast { a, b, c, .. } = gather()
    post = c.post("you-are(dragon)").text_at("id")
    _ = c.reply(b.reply(post, "you-are(cat)").text_at("id"), "you-are(big(dragon))")
    page = a.page("/posts/{post}/replies")
    expect texts_in(page) == ["ológbò ni ọ́", "you are a big dragon"]
    expect page.text_at("messages.0.language") == "yo"
      and page.text_at("messages.1.language") == "en"
    expect page.json_at("messages.0.answers")
      == quote_json(c, "brave dragon", "en", "you are a dragon")
    expect page.json_at("messages.1.answers")
      == quote_json(b, "ológbò onígboyà", "yo", "ológbò ni ọ́")
  })
}

test "a child's answer to themselves has a quote, which follows the wording" with scenarios {
  with_server(() => {
    Cast { b, editor, .. } = gather()
    post = b.post("i-saw(some(two lion))").text_at("id")
    _ = b.reply(post, "wow")
    expect b.quoted_replies(post) == ["c'est super ! < j'ai vu deux lions"]
    expect b.page("/posts/{post}/replies").text_at("messages.0.answers.author") == b.id

    forms = `{"forms":[{"number":"one","text":"lionceau"},{"number":"other","text":"lionceaux"}]}`
    expect editor.put("/entries/lion/wordings/fr", forms).status() == 204
    for _ in 0..2 {
      expect b.quoted_replies(post) == ["c'est super ! < j'ai vu deux lionceaux"]
      start([])
    }
  })
}

test "a reply to a hidden message stays, and doesn't quote it" with scenarios {
  hiding = each(Hiding.all)
  with_server(() => {
    Cast { a, b, c, editor, mo, .. } = gather()
    post = b.post("you-are(lion)").text_at("id")
    first = a.reply(post, "you-are(dragon)").text_at("id")
    unkind = b.reply(first, "you-are(big(pig))").text_at("id")
    _ = c.reply(unkind, "you-are(cat)")
    expect c.quoted_replies(post).last() == "you are a cat < you are a big pig"

    status = match hiding {
      :report | :dismissed_report => c.report(unkind).status()
      :combination => retire(mo, "you-are(pig)").status()
      :exchange => retire_exchange(mo, "pig", "dragon").status()
      :withdrawn_entry => editor.delete("/entries/pig/approval").status()
      :stranger => c.withdraw(a.id).status()
    }

    expect status == if hiding is :combination | :exchange { 201 } else { 204 }
    if hiding is :dismissed_report { expect dismiss(mo, unkind).status() == 204 }
    page = c.page("/posts/{post}/replies")
    last = page.json_at("messages.{page.int_at("messages.size") - 1}")
    expect last.contains("you are a cat") and last.contains(unkind) and not last.contains("answers")
    expect not page.contains("pig")

    // A report or the end of a friendship hides it from that child alone.
    is_hidden_from_all = hiding is :combination | :exchange | :withdrawn_entry
    expect b.quoted_replies(post).last()
      == if is_hidden_from_all {
        "tu es un chat"
      } else {
        "tu es un chat < vous êtes un grand cochon"
      }
  })
}

test "a hidden nickname is left out of a quote" with scenarios {
  with_server(() => {
    Cast { b, c, mo, .. } = gather()
    post = b.post("how-are-you").text_at("id")
    _ = c.reply(post, "fine")
    expect retire(mo, "brave(cat)").status() == 201
    expect c.page("/posts/{post}/replies").json_at("messages.0.answers").replace(b.id, "B")
      == `{"author":"B","language":"en","text":"how are you?"}`
  })
}
