// Compares `show` with slow, plain models that share none of its code: first on the demo's
// phrasebook, and then on generated ones.
import ./grammar { Address, Count, Key, Language, NumberForm, NumberRule }
import ./phrasebook { Entry, Phrasebook, Slot }
import ./retired { Combination, Shape }
import ./sample { Sample, SampleEntry, read_sample, sample_book }
import ./wording { WrittenForm }

// Builds a phrase of one of these kinds. When the picks run out, it takes the first that fits.
fn grow(sample: Sample, kinds: [Key], edit picks: List<u8>) -> Phrase {
  fitting = sample.entries.filter(item => kinds.has(item.entry.kind))
  item = fitting[(picks.pop() else 0) % fitting.size]
  var grown = Phrase { entry: item.id }
  for slot in item.entry.slots { grown.parts.push(grow(sample, slot.kinds, edit picks)) }
  grown
}

fn grow_story(sample: Sample, take picks: List<u8>) -> Phrase {
  picks.truncate(20)
  grow(sample, ["story", "thought", "news", "remark"], edit picks)
}

fn subphrases(phrase: Phrase) -> List<Phrase> {
  phrase.parts.flat_map(inner => subphrases(inner)) + [copy phrase]
}

// In the demo, only a group and a verb whose subject it is are plural, and only by having "two".
fn model_text(
  sample: Sample,
  phrase: Phrase,
  language: Str,
  address: Address,
  in_pair: Bool,
) -> Text? {
  item: SampleEntry = try sample.entries.first_where(each_item => each_item.id == phrase.entry)
  is_pair = in_pair
    or (phrase.entry is "some" | "dancing" and subphrases(phrase).any(it => it.entry == "two"))
  number: NumberForm = if is_pair or language == "yo" { :other } else { :one }
  forms = try item.wordings.get(language)
  form = try forms.first_where(
    it => (it.number else number) == number and (it.address else address) == address
  )
  var text: Text = form.text
  for at, slot in item.entry.slots {
    inner = try model_text(sample, phrase.parts[at], language, address, is_pair)
    text = text.replace("\{{slot.name}}", inner)
  }

  text
}

fn model_reading(sample: Sample, phrase: Phrase, language: Str, years_older: Int) -> (Text, Text)? {
  is_respectful = (language == "yo" and years_older >= 2) or (language == "fr" and years_older >= 6)
  address: Address = if is_respectful { :respectful } else { :familiar }
  (language, try model_text(sample, phrase, language, address, false))
}

test "every story reads as the model says" (picks: List<u8>, years_older: i8) {
  (sample, own) = (read_sample(), each("en", "fr", "yo"))
  story = grow_story(sample, picks)
  languages = Languages { own, fallback: "fr" }
  shown = show(State { book: sample_book() }, Said { phrase: story }, languages, years_older)
    else panic("nothing is retired or withdrawn")
  expected = model_reading(sample, story, own, years_older)
    else model_reading(sample, story, "fr", years_older)
  expect expected == (shown.language, shown.text())
}

fn model_has(phrase: Phrase, shape: Shape) -> Bool {
  subphrases(phrase).any(here => {
    here.entry == shape.entry and every at in 0..shape.parts.size {
      shape.parts[at] is not some(wanted) or model_has(here.parts[at], wanted)
    }
  })
}

// Leaves some of a phrase's parts open.
fn blur(phrase: Phrase, edit opens: List<Bool>) -> Shape {
  var shape = Shape { entry: phrase.entry }
  for inner in phrase.parts {
    shape.parts.push(if opens.pop() == true { none } else { some(blur(inner, edit opens)) })
  }

  shape
}

test "a story is hidden just when the model says" (
  picks: List<u8>,
  unkind: List<u8>,
  opens: List<Bool>,
) {
  sample = read_sample()
  story = grow_story(sample, picks)
  var left = copy opens
  for source in subphrases(grow_story(sample, unkind)) {
    shape = blur(source, edit left)
    var state = State { book: sample_book() }
    state.retired.put("1", Combination { all_of: [shape] })
    shown = show(state, Said { phrase: story }, Languages { own: "yo", fallback: "en" }, 0)
    expect (shown is none) == model_has(story, shape)
  }
}

type Few = List<u8> where 1 <= it.size <= 3
type FewOfFew = List<Few> where it.size <= 3

test "several combinations of several shapes hide just what the model says" (
  picks: List<u8>,
  unkind: List<u8>,
  opens: List<Bool>,
  chosen: FewOfFew,
) {
  sample = read_sample()
  story = grow_story(sample, picks)

  // Some of these are in the story, so that a combination is often there only in part.
  var left = copy opens, shapes = List<Shape>()
  for source in subphrases(story) + subphrases(grow_story(sample, unkind)) {
    shapes.push(blur(source, edit left))
  }

  combinations = chosen.map(few => few.map(pick => shapes[pick % shapes.size]))
  var state = State { book: sample_book() }
  for at, all_of in combinations { state.retired.put("{at}", Combination { all_of }) }
  is_hidden = combinations.any(all_of => all_of.all(shape => model_has(story, shape)))
  expect (show(state, Said { phrase: story }, Languages { own: "yo", fallback: "en" }, 0) is none)
    == is_hidden
}

test "an exchange hides just what the model says" (
  picks: (List<u8>, List<u8>),
  opens: List<Bool>,
  chosen: (Few, Few),
) {
  sample = read_sample()
  (reply, answered) = (grow_story(sample, picks.0), grow_story(sample, picks.1))
  var left = copy opens, shapes = List<Shape>()
  for source in subphrases(reply) + subphrases(answered) { shapes.push(blur(source, edit left)) }

  all_of = chosen.0.map(pick => shapes[pick % shapes.size])
  answering: retired.Shapes = chosen.1.map(pick => shapes[pick % shapes.size])
  var state = State { book: sample_book() }
  state.retired.put("1", Combination { all_of, answering })
  is_hidden = all_of.all(shape => model_has(reply, shape))
    and answering.all(shape => model_has(answered, shape))
  languages = Languages { own: "yo", fallback: "en" }
  expect (show(state, Said { phrase: reply, answered }, languages, 0) is none) == is_hidden
  expect show(state, Said { phrase: reply }, languages, 0) is not none
}

// Each amount's number in the two generated languages.
table Amount | count: Count | in_own: NumberForm | in_fallback: NumberForm {
  zero       | 0            | :other             | :one
  one        | 1            | :one               | :one
  two        | 2            | :few               | :other
  five       | 5            | :other             | :other
  eleven     | 11           | :many              | :other
  twenty_one | 21           | :one               | :other
}

// One entry of a generated phrase. Each but the first is a part of an earlier one.
data Node {
  parent: u8 = 0,
  agrees: Bool = true,
  amount: Amount? = none,
  is_reversed: Bool = false,         // whether the own language puts its parts backward
  lacks: (Amount, Address)? = none,  // the form that the own language doesn't have
}

type Nodes = List<Node> where 1 <= it.size <= 9

fn parts_of(nodes: [Node], at: Int) -> List<Int> {
  List.filled_by(nodes.size, i => i).filter(i => i > 0 and nodes[i].parent % i == at)
}

fn phrase_of(nodes: [Node], at: Int) -> Phrase {
  Phrase { entry: "e{at}", parts: parts_of(nodes, at).map(i => phrase_of(nodes, i)) }
}

// Each form's text says whose it is, and what it's for.
fn form_text(language: Str, at: Int, number: NumberForm, address: Address, parts: [Text]) -> Text {
  "{language} e{at} {number} {address}({parts.join(", ")})"
}

fn book_of(nodes: [Node]) -> Phrasebook {
  var book = Phrasebook()
  numbers: List<NumberRule> = [
    NumberRule { form: :many, from: 11, to: 14, modulo: 100 },
    NumberRule { form: :one, from: 1, to: 1, modulo: 10 },
    NumberRule { form: :few, from: 2, to: 4, modulo: 10 },
  ]

  book.put_language("own", Language {
    name: "own",
    numbers,
    respect: :older_by(2),
    is_fallback: false,
  })

  book.put_language("fallback", Language {
    name: "fallback",
    numbers: [NumberRule { form: :one, from: 0, to: 1 }],
    respect: :older_by(4),
    is_fallback: true,
  })

  for at, node in nodes {
    slots =
      parts_of(nodes, at).map(i => Slot { name: "s{i}", kinds: ["word"], agrees: nodes[i].agrees })
    book.put_entry("e{at}", Entry { kind: "word", slots, count: node.amount?.count })
    holes = slots.map(slot => "\{{slot.name}}")
    own_holes = if node.is_reversed { holes.reversed() } else { copy holes }
    var own = List<WrittenForm>(), fallback = List<WrittenForm>()
    for number in NumberForm.all {
      for address in Address.all {
        fallback.push(WrittenForm {
          text: form_text("fallback", at, number, address, holes),
          number,
          address,
        })

        if node.lacks is some(gap) and (gap.0.in_own, gap.1) == (number, address) { continue }
        own.push(WrittenForm {
          text: form_text("own", at, number, address, own_holes),
          number,
          address,
        })
      }
    }

    book.put_wording("e{at}", "own", own)
    book.put_wording("e{at}", "fallback", fallback)
    book.approve("e{at}", Moment.epoch())
  }

  book
}

// Amounts rise through the slots that agree, the first one winning, and then sink to the rest.
fn model_amounts(nodes: [Node]) -> List<Amount> {
  var risen = nodes.map(node => node.amount)
  for at in reverse 0..nodes.size {
    for i in parts_of(nodes, at) {
      if nodes[i].agrees and risen[at] is none { risen[at] = risen[i] }
    }
  }

  var amounts = List<Amount>()
  for at, node in nodes {
    amounts.push(
      risen[at] else if at > 0 and node.agrees { amounts[node.parent % at] } else { :one }
    )
  }

  amounts
}

fn model_reading_of(nodes: [Node], years_older: Int) -> (Text, Text) {
  amounts = model_amounts(nodes)
  own_address: Address = if years_older >= 2 { :respectful } else { :familiar }
  is_own = every at, node in nodes {
    node.lacks is not some(gap) or (gap.0.in_own, gap.1) != (amounts[at].in_own, own_address)
  }

  language = if is_own { "own" } else { "fallback" }
  address: Address = if is_own {
    own_address
  } else if years_older >= 4 {
    :respectful
  } else {
    :familiar
  }

  var texts = List.filled(nodes.size, Text())
  for at in reverse 0..nodes.size {
    var parts = parts_of(nodes, at).map(i => texts[i])
    if is_own and nodes[at].is_reversed { parts.reverse() }
    number = if is_own { amounts[at].in_own } else { amounts[at].in_fallback }
    texts[at] = form_text(language, at, number, address, parts)
  }

  (language, texts[0])
}

fn reading_of(nodes: [Node], years_older: Int) -> (Text, Text) {
  languages = Languages { own: "own", fallback: "fallback" }
  said = Said { phrase: phrase_of(nodes, 0) }
  shown = show(State { book: book_of(nodes) }, said, languages, years_older)
    else panic("nothing is retired or withdrawn")
  (shown.language, shown.text())
}

test "a phrase of any counts, agreement, order and missing forms reads as the model says" (
  nodes: Nodes,
) {
  for years_older in [-4, 1, 2, 4] {
    expect reading_of(nodes, years_older) == model_reading_of(nodes, years_older)
  }
}

test "agreeing parts keep their own counts, and the first gives its count to the rest" {
  nodes = [
    Node {},
    Node {},
    Node { amount: :two },
    Node { amount: :eleven },
    Node { agrees: false },
  ]
  expect reading_of(nodes, 0).1
    == "own e0 few familiar(own e1 few familiar(), own e2 few familiar(), "
      + "own e3 many familiar(), own e4 one familiar())"
}
