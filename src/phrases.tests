import ./sample { phrase, sample_book }

fn fault(text: Str, place: Place = :post) -> Fault? { fault_in(sample_book(), phrase(text), place) }

test "a phrase has to fill each slot with an approved entry of its kind" {
  expect fault("i-think(dancing(some(two big(lion))))") is none
  expect fault("you-are(unicorn)") == :unknown_entry
  expect fault(each("you-are", "you-are(lion cat)", "you-are(lion(cat))")) == :wrong_parts
  expect fault(each("you-are(two)", "i-think(i-saw(some(lion two)))")) == :wrong_kind
}

test "a withdrawn entry is refused wherever it is" {
  var book = sample_book()
  book.withdraw(each("you-are", "big", "lion"))
  expect fault_in(book, phrase("you-are(big(lion))"), :post) == :unknown_entry
}

test "only some entries open a conversation or make a nickname" {
  expect fault(each("lion", "fine", "brave(cat)")) == :does_not_fit
  expect fault("brave(cat)", :nickname) is none
  expect fault("you-are(cat)", :nickname) == :does_not_fit
}

test "a reply has to answer something in the message, however deep" {
  expect fault("fine", :reply_to(phrase("how-are-you"))) is none
  expect fault(each("wow", "how-are-you"), :reply_to(phrase("how-are-you"))) == :does_not_fit
  expect fault("wow", :reply_to(phrase("i-think(i-saw(some(one cat)))"))) is none
}

test "a phrase may be 8 deep and have 40 entries" {
  expect fault("you-are({"big(".repeat(6)}cat{")".repeat(7)}") is none
  expect fault("you-are({"big(".repeat(7)}cat{")".repeat(8)}") == :too_long

  four = "i-saw(some(one cat))"
  nineteen = "and(and({four} {four}) and({four} {four}))"
  twenty = "and(and({four} {four}) and({four} i-think({four})))"
  expect fault("and({nineteen} {twenty})") is none
  expect fault("and({twenty} {twenty})") == :too_long
}
