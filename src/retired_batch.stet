// Finds what's retired in thousands of messages at once, as the moderators' queue has to.
part of retired

// Like `hides`, but each combination is read once, and is only tried on the messages that have its
// rarest entry.
pub fn hides_each(retired: Retired, messages: [Said]) -> List<Bool> {
  claim result.size == messages.size
  claim every at, said in messages { result[at] == is_retired(retired, said) }

  having = positions_by_entry(messages)
  var hidden = List.filled(messages.size, false)
  ids = retired.all().keys()
  for done, id in ids {
    invariant every at, said in messages {
      if hidden[at] { is_retired(retired, said) }
    }

    invariant every at, said in messages {
      every earlier in ids[..done] {
        if retired.row(earlier) is some(combination) and is_covered(said, combination) {
          hidden[at]
        }
      }
    }

    _ = retired.read(id, combination => combination.mark_covered(messages, having, edit hidden))
  }

  hidden
}

// The messages that have each entry, or that answer one which has it.
fn positions_by_entry(messages: [Said]) -> Map<Text, List<Int>> {
  claim is_index_of(result, messages)

  var having = Map<Text, List<Int>>()
  for at, said in messages {
    var entries = Set.of(entries_in(said.phrase))
    if said.answered is some(earlier) { entries.extend(entries_in(earlier)) }
    for entry in entries { having.get_or_insert(entry, []).push(at) }
  }

  having
}

fn Combination.mark_covered(
  self,
  messages: [Said],
  having: Map<Text, List<Int>>,
  edit hidden: List<Bool>,
) {
  proved require is_index_of(having, messages), hidden.size == messages.size
  claim hidden.size == messages.size
  claim every at, said in messages { hidden[at] == ((old hidden)[at] or is_covered(said, self)) }

  var needed = @all_of.flat_map(shape => shape.entries())
  if @answering is some(shapes) { needed += shapes.flat_map(shape => shape.entries()) }
  rarest = needed.min_by(entry => having.get(entry)?.size else 0) else panic("it has a shape")
  prove every said in messages {
    if is_covered(said, self) { said.involves(rarest) }
  }

  candidates = having.get(rarest) else return
  for done, at in candidates {
    invariant every other, said in messages {
      hidden[other]
        == ((old hidden)[other] or (candidates[..done].has(other) and is_covered(said, self)))
    }

    if not hidden[at] and @covers(messages[at]) { hidden[at] = true }
  }
}

fn Shape.entries(self) -> List<Text> {
  claim result.size > 0
  claim every phrase: Phrase {
    if has_shape(phrase, self) {
      every entry in result { has_entry(phrase, entry) }
    }
  }

  prove every phrase: Phrase { has_its_parts(phrase, self) } by { shape_brings_parts(phrase, self) }
  var entries: List<Text> = [@entry]
  for wanted in @parts {
    if wanted is some(inner) { entries.append(inner.entries()) }
  }

  entries
}
