// The terms that choices' claims use. None of this is built.
part of choices

// Its label is the entry's own, and choosing it makes a draft that's usable, and so isn't retired.
spec fn is_fair_choice(state: State, setting: Setting, draft: Phrase?, choice: Choice) -> Bool {
  render.is_label_of(
    state.book, choice.entry, setting.languages, setting.years_older, choice.language, choice.label,
  )
    and any longer: Phrase {
      is_one_step(draft, choice.entry, longer)
        and reading.is_usable(state, longer, setting.place, true)
    }
}

// `longer` is the draft with just this entry added at its end.
spec fn is_one_step(draft: Phrase?, id: Text, longer: Phrase) -> Bool {
  if draft is some(begun) {
    grows_by(begun, id, longer)
  } else {
    longer.entry == id and longer.parts.is_empty()
  }
}

spec fn grows_by(draft: Phrase, id: Text, longer: Phrase) -> Bool {
  last = longer.parts.size - 1
  longer.entry == draft.entry
    and last >= 0
    and if draft.parts.size == last {
      longer.parts[..last] == draft.parts
        and longer.parts[last].entry == id
        and longer.parts[last].parts.is_empty()
    } else {
      draft.parts.size == last + 1
        and longer.parts[..last] == draft.parts[..last]
        and grows_by(draft.parts[last], id, longer.parts[last])
    }
}
