// Compares `show` with a slow, plain model of the demo's phrasebook, which shares none of its code.
import ./grammar { Address, Key, NumberForm }
import ./retired { Combination, Shape }
import ./sample { Sample, SampleEntry, read_sample, sample_book }

// Builds a phrase of one of these kinds. When the picks run out, it takes the first that fits.
fn grow(sample: Sample, kinds: [Key], edit picks: List<u8>) -> Phrase {
  fitting = sample.entries.filter(item => kinds.has(item.entry.kind))
  item = fitting[(picks.pop() else 0) % fitting.size]
  var grown = Phrase { entry: item.id }
  for slot in item.entry.slots { grown.parts.push(grow(sample, slot.kinds, edit picks)) }
  grown
}

fn grow_story(sample: Sample, take picks: List<u8>) -> Phrase {
  picks.truncate(20)
  grow(sample, ["story", "thought", "news", "remark"], edit picks)
}

fn subphrases(phrase: Phrase) -> List<Phrase> {
  phrase.parts.flat_map(inner => subphrases(inner)) + [copy phrase]
}

// In the demo, only a group and a verb whose subject it is are plural, and only by having "two".
fn model_text(
  sample: Sample,
  phrase: Phrase,
  language: Str,
  address: Address,
  in_pair: Bool,
) -> Text? {
  item: SampleEntry = try sample.entries.first_where(each_item => each_item.id == phrase.entry)
  is_pair = in_pair
    or (phrase.entry is "some" | "dancing" and subphrases(phrase).any(it => it.entry == "two"))
  number: NumberForm = if is_pair or language == "yo" { :other } else { :one }
  forms = try item.wordings.get(language)
  form = try forms.first_where(
    it => (it.number else number) == number and (it.address else address) == address
  )
  var text: Text = form.text
  for at, slot in item.entry.slots {
    inner = try model_text(sample, phrase.parts[at], language, address, is_pair)
    text = text.replace("\{{slot.name}}", inner)
  }

  text
}

fn model_reading(sample: Sample, phrase: Phrase, language: Str, years_older: Int) -> (Text, Text)? {
  is_respectful = (language == "yo" and years_older >= 2) or (language == "fr" and years_older >= 6)
  address: Address = if is_respectful { :respectful } else { :familiar }
  (language, try model_text(sample, phrase, language, address, false))
}

test "every story reads as the model says" (picks: List<u8>, years_older: i8) {
  (sample, own) = (read_sample(), each("en", "fr", "yo"))
  story = grow_story(sample, picks)
  shown = show(State { book: sample_book() }, story, Languages { own, fallback: "fr" }, years_older)
    else panic("nothing is retired or withdrawn")
  expected = model_reading(sample, story, own, years_older)
    else model_reading(sample, story, "fr", years_older)
  expect expected == (shown.language, shown.text())
}

fn model_has(phrase: Phrase, shape: Shape) -> Bool {
  subphrases(phrase).any(here => {
    here.entry == shape.entry and every at in 0..shape.parts.size {
      shape.parts[at] is not some(wanted) or model_has(here.parts[at], wanted)
    }
  })
}

// Leaves some of a phrase's parts open.
fn blur(phrase: Phrase, edit opens: List<Bool>) -> Shape {
  var shape = Shape { entry: phrase.entry }
  for inner in phrase.parts {
    shape.parts.push(if opens.pop() == true { none } else { some(blur(inner, edit opens)) })
  }

  shape
}

test "a story is hidden just when the model says" (
  picks: List<u8>,
  unkind: List<u8>,
  opens: List<Bool>,
) {
  sample = read_sample()
  story = grow_story(sample, picks)
  var left = copy opens
  for source in subphrases(grow_story(sample, unkind)) {
    shape = blur(source, edit left)
    var state = State { book: sample_book() }
    state.retired.put("1", Combination { all_of: [shape] })
    shown = show(state, story, Languages { own: "yo", fallback: "en" }, 0)
    expect (shown is none) == model_has(story, shape)
  }
}
