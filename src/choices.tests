import error
import ./sample { combination, phrase, sample_book }

fn sample_state() -> State {
  var state = State { book: sample_book() }
  state.retired.put("1", combination(["you-are(pig)"]))
  state
}

fn setting(take place: Place) -> Setting {
  Setting { place, languages: Languages { own: "yo", fallback: "en" } }
}

fn offered(draft: Str, place: Place = :post) -> List<Text> {
  started = if draft.is_empty() { none } else { some(phrase(draft)) }
  offer(sample_state(), setting(place), started, Paging {}).choices.map(choice => choice.entry)
}

test "the first choice is one that fits the conversation" {
  expect offered("") == ["and", "dancing", "how-are-you", "i-saw", "i-think", "you-are"]
  expect offered("", :reply_to(phrase("how-are-you"))) == ["fine"]
  expect offered("", :nickname) == ["brave"]
}

test "the next choices are for the first empty slot, and complete no retired combination" {
  expect offered("i-saw(some)") == ["one", "two"]
  expect offered("i-saw(some(two))") == ["big", "cat", "dragon", "lion", "pig"]
  expect offered("and(you-are(cat) you-are(big))") == ["big", "cat", "dragon", "lion"]
}

test "a draft can't skip a slot" {
  expect offered("and(you-are you-are)") fails error.Error { code: "wrong_parts", .. }
}

test "a withdrawn entry isn't offered" {
  var state = sample_state()
  state.book.withdraw("two")
  found = offer(state, setting(:post), phrase("i-saw(some)"), Paging {})
  expect found.choices.map(choice => choice.entry) == ["one"]
}

test "a choice is labeled in the child's language, or else in their fallback" {
  choices = offer(sample_state(), setting(:post), phrase("you-are"), Paging {}).choices
  expect choices[0] == Choice { entry: "big", language: "yo", label: [:slot(0), :text(" ńlá")] }
  expect choices[2] == Choice { entry: "dragon", language: "en", label: [:text("dragon")] }
}

test "whatever a child picks, a finished draft can be posted" (picks: [u8]) {
  state = sample_state()
  var draft: Phrase? = none
  for pick in picks {
    found = offer(state, setting(:post), draft, Paging {})
    if found.text is not none {
      return reading.check_usable(state, draft else panic("it's empty"), :post)
    }

    if found.choices.is_empty() { return }  // It has grown too long, and the child has to go back.
    id = found.choices[pick % found.choices.size].entry
    draft = match draft {
      none => Phrase { entry: id }
      some(started) =>
        with_part(started, (first_gap(state.book, started) else panic("it's finished")).depth, id)
    }
  }
}
