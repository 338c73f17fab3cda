import ./grammar { NumberRule }

const slots: List<Key> = ["count", "thing"]

test "a template is split into its text and its slots, in the language's order" {
  wording = parse([WrittenForm { text: `{thing} {count}!` }], slots)
  expect wording.forms[0].pieces == [:slot(1), :text(" "), :slot(0), :text("!")]
}

test "a template that would lose, repeat or invent a part is refused" {
  text = each(
    `{count}`,
    `{count} {thing} {thing}`,
    `{count} {thing} {color}`,
    `{count} {thing`,
    `{count} {thing}}`,
    `{count} {{thing}`,
  )

  expect parse([WrittenForm { text }], slots) fails error.Error { code: "bad_template", .. }
}

expect parse([WrittenForm { text: " " }], []) fails error.Error { code: "bad_template", .. }

test "two forms can't serve the same number and address" {
  one = WrittenForm { text: "a", number: :one }
  other = each(one, WrittenForm { text: "b" }, WrittenForm { text: "b", address: :respectful })
  expect parse([one, other], []) fails error.Error { code: "overlap", .. }
}

test "an editor reads back what they wrote" (forms: [WrittenForm]) {
  wording = parse(forms, []) catch _ { return }
  expect wording.written_forms([]) == forms
}

test "slots are read back by name" {
  forms = [WrittenForm { text: `àwọn {thing} {count}` }]
  expect parse(forms, slots).written_forms(slots) == forms
}

test "a wording is complete once it covers the language's numbers and addresses" {
  numbers: List<NumberRule> = [NumberRule { form: :one, from: 0, to: 1 }]
  french = Language { name: "français", numbers, respect: :older_by(5), is_fallback: true }
  one = WrittenForm { text: "a", number: :one }
  familiar = WrittenForm { text: "b", number: :other, address: :familiar }
  respectful = WrittenForm { text: "c", number: :other, address: :respectful }
  expect parse([one, familiar, respectful], []).is_complete(french)
  expect not parse([familiar, respectful], []).is_complete(french)
  expect not parse([one, each(familiar, respectful)], []).is_complete(french)
  expect parse([one, familiar], []).is_complete(Language { ..french, respect: :nobody })
  expect parse([one, respectful], []).is_complete(Language { ..french, respect: :everybody })
}
