import ./phrasebook { Entry, Slot }
import ./sample { phrase, sample_book }
import ./wording { WrittenForm }

fn read(text: Str, own: Key, years_older: Int = 0, book: Phrasebook = sample_book()) -> Text? {
  rendered = try render(book, phrase(text), Languages { own, fallback: "fr" }, years_older)
  "{rendered.language}: {rendered.text()}"
}

test "each language puts the parts in its own order" {
  expect read("i-saw(some(two big(cat)))", "en") == "en: I saw two big cats"
  expect read("i-saw(some(two big(cat)))", "yo") == "yo: mo rí ológbò ńlá méjì"
  expect read("brave(lion)", "fr") == "fr: lion courageux"
}

test "a count reaches the noun, its adjective and the verb" {
  expect read("dancing(some(one big(cat)))", "fr") == "fr: un grand chat danse"
  expect read("dancing(some(two big(cat)))", "fr") == "fr: deux grands chats dansent"
}

test "a count stays out of the slots that don't agree" {
  var book = sample_book()
  slots: List<Slot> = [
    Slot { name: "what", kinds: ["animal"] },
    Slot { name: "who", kinds: ["group"], agrees: true },
  ]

  book.put_entry("chase", Entry { kind: "news", slots })
  forms = [
    WrittenForm { text: `{who} chases the {what}`, number: :one },
    WrittenForm { text: `{who} chase the {what}`, number: :other },
  ]

  for language in ["en", "fr"] { book.put_wording("chase", language, forms) }
  book.approve("chase", Moment.epoch())
  expect read("chase(cat some(two lion))", "en", 0, book) == "en: two lions chase the cat"
}

test "each language decides who is addressed with respect, even in a nested part" {
  expect read("i-think(you-are(lion))", "yo", 1) == "yo: mo rò pé kìnnìún ni ọ́"
  expect read("i-think(you-are(lion))", "yo", 2) == "yo: mo rò pé kìnnìún ni yín"
  expect read("you-are(lion)", "fr", 2) == "fr: tu es un lion"
  expect read("you-are(lion)", "fr", 6) == "fr: vous êtes un lion"
}

test "one missing word moves the whole message to the fallback, with that language's grammar" {
  expect read("and(you-are(cat) i-saw(some(two dragon)))", "yo", 2)
    == "fr: tu es un chat et j'ai vu deux dragons"
}

test "a missing form falls back too, and only where it's needed" {
  var book = sample_book()
  book.put_wording("how-are-you", "yo", [WrittenForm { text: "báwo ni?", address: :familiar }])
  expect read("how-are-you", "yo", 0, book) == "yo: báwo ni?"
  expect read("how-are-you", "yo", 2, book) == "fr: comment vas-tu ?"
}

test "a message with a withdrawn entry isn't rendered in any language" {
  var book = sample_book()
  book.withdraw(each("i-saw", "two", "cat"))
  expect read("i-saw(some(two cat))", each("en", "fr", "yo"), 0, book) is none
}
