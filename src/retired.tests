import ./sample { combination, phrase, sample_book }

fn is_hidden(retiring: [Str], message: Str) -> Bool {
  var retired: Retired = store.Table()
  retired.put("1", combination(["how-are-you", "wow"]))
  retired.put("2", combination(retiring))
  hides(retired, phrase(message))
}

test "a combination is hidden alone, nested and padded" {
  message = each(
    "you-are(pig)",
    "i-think(you-are(pig))",
    "and(you-are(lion) and(i-saw(some(one cat)) i-think(you-are(pig))))",
    "you-are(big(big(pig)))",
  )

  expect is_hidden(["you-are(pig)"], message)
}

test "its words are still harmless apart" {
  message = each("you-are(lion)", "i-saw(some(one pig))", "and(you-are(cat) i-saw(some(one pig)))")
  expect not is_hidden(["you-are(pig)"], message)
}

test "a part that's left open stands for anything, and the others keep to their slots" {
  expect is_hidden(["and(any you-are)"], "and(i-saw(some(one cat)) you-are(lion))")
  expect not is_hidden(["and(any you-are)"], "and(you-are(lion) i-saw(some(one cat)))")
}

test "several shapes hide a message that has them all, in any order" {
  shapes = each(["you-are", "pig"], ["pig", "you-are"])
  expect is_hidden(shapes, "and(you-are(cat) i-saw(some(one pig)))")
  expect not is_hidden(shapes, each("you-are(cat)", "i-saw(some(one pig))"))
}

test "a combination that could never match a real entry is refused" {
  book = sample_book()
  combination(["some(any pig)"]).check_against(book)
  expect combination(["you-are(pgi)"]).check_against(book) fails error.Error { status: 422, .. }
  expect combination(["you-are(any pig)"]).check_against(book) fails error.Error { status: 422, .. }
}
