// The terms that retired's claims use, and their lemmas. None of this is built.
part of retired

// A shape may be at any depth, and each of its parts at any depth within its slot. So neither
// wrapping a combination nor padding it gets round this.
pub spec fn has_shape(phrase: Phrase, shape: Shape) -> Bool {
  (phrase.entry == shape.entry and every at in 0..shape.parts.size {
    if shape.parts[at] is some(wanted) {
      at < phrase.parts.size and has_shape(phrase.parts[at], wanted)
    }
  }) or any inner in phrase.parts { has_shape(inner, shape) }
}

spec fn has_all(phrase: Phrase, shapes: [Shape]) -> Bool {
  every shape in shapes { has_shape(phrase, shape) }
}

spec fn is_covered(said: Said, combination: Combination) -> Bool {
  has_all(said.phrase, combination.all_of)
    and if combination.answering is some(shapes) {
      said.answered is some(earlier) and has_all(earlier, shapes)
    }
}

pub spec fn is_retired(retired: Retired, said: Said) -> Bool {
  any id: Text {
    retired.row(id) is some(combination) and is_covered(said, combination)
  }
}

spec fn is_within(inner: Phrase, outer: Phrase) -> Bool {
  inner == outer or any next in outer.parts { is_within(inner, next) }
}

// No message can be built around a retired one without being retired too.
pub proof fn wrapping_stays_retired(retired: Retired, unkind: Said, message: Phrase) {
  require is_retired(retired, unkind), is_within(unkind.phrase, message)
  claim is_retired(retired, Said { ..unkind, phrase: message })
}

// Nor does it help to answer a longer message, which has the one that mustn't be answered so.
pub proof fn answering_more_stays_retired(retired: Retired, reply: Said, message: Phrase) {
  require is_retired(retired, reply), reply.answered is some(sad) and is_within(sad, message)
  claim is_retired(retired, Said { ..reply, answered: message })
}

spec fn has_entry(phrase: Phrase, entry: Text) -> Bool {
  phrase.entry == entry or any inner in phrase.parts { has_entry(inner, entry) }
}

spec fn Said.involves(self, entry: Text) -> Bool {
  has_entry(@phrase, entry) or (@answered is some(earlier) and has_entry(earlier, entry))
}

spec fn is_index_of(having: Map<Text, List<Int>>, messages: [Said]) -> Bool {
  every at in 0..messages.size {
    every entry: Text {
      if messages[at].involves(entry) { having.get(entry) is some(positions) and positions.has(at) }
    }
  }
}

spec fn has_its_parts(phrase: Phrase, shape: Shape) -> Bool {
  if has_shape(phrase, shape) {
    has_entry(phrase, shape.entry) and every wanted in shape.parts {
      if wanted is some(inner) { has_shape(phrase, inner) }
    }
  }
}

proof fn shape_brings_parts(phrase: Phrase, shape: Shape) { claim has_its_parts(phrase, shape) }
