fn language(take numbers: NumberRules, respect: Respect) -> Language {
  Language { name: "test", numbers, respect, is_fallback: false }
}

test "the first number rule that covers a count decides, as Russian needs" {
  russian = language(
    [
      NumberRule { form: :many, from: 11, to: 14, modulo: 100 },
      NumberRule { form: :one, from: 1, to: 1, modulo: 10 },
      NumberRule { form: :few, from: 2, to: 4, modulo: 10 },
    ],
    :nobody,
  )

  expect russian.number_form(each(1, 21, 101)) == :one
  expect russian.number_form(each(2, 4, 22)) == :few
  expect russian.number_form(each(11, 14, 112)) == :many
  expect russian.number_form(each(0, 5, 20)) == :other
}

test "respect begins at the language's gap in age, and only goes upward" {
  yoruba = language([], :older_by(2))
  expect yoruba.address(each(-5, 0, 1)) == :familiar
  expect yoruba.address(each(2, 9)) == :respectful
  expect language([], :nobody).address(9) == :familiar
  expect language([], :everybody).address(-9) == :respectful
}
