// What may come next as a phrase is assembled. A draft is a phrase that's filled from left to
// right, and stops at its first empty slot.
part choices_terms

import json { Json }
import ./grammar { Key }
import ./paging { Paging }
import ./phrasebook { Entry, Kinds, Phrasebook }
import ./phrases { Phrase, Place }
import ./reading
import ./render { Languages }
import ./retired { Said }
import ./state { State }
import ./wording { Piece }

pub data Choice { entry: Key, language: Text, label: List<Piece> }

// A draft that's finished has `text`, and no choices.
pub data Offer is Json { choices: List<Choice> = [], next: Text? = none, text: Text? = none }

// Who is assembling a phrase, and for what.
pub data Setting { place: Place, languages: Languages, years_older: Int = 0 }

// An empty slot, in the entry that's reached by going into the last part `depth` times.
data Gap { depth: Int, kinds: Kinds }

pub fn offer(state: State, setting: Setting, draft: Phrase?, paging: Paging) -> Offer {
  claim succeeds
    == (draft is not some(begun) or reading.is_usable(state, begun, setting.place, true))
  claim if succeeds {
    every choice in result.choices { is_fair_choice(state, setting, draft, choice) }
  }

  claim if succeeds and result.text is not none {
    draft is some(finished)
      and reading.is_usable(state, finished, setting.place, false)
      and reading.is_shown_as(state, finished, setting.languages, setting.years_older, result.text)
  }

  claim if draft is some(finished) and reading.is_usable(state, finished, setting.place, false) {
    succeeds
      and result.choices.is_empty()
      and reading.is_shown_as(state, finished, setting.languages, setting.years_older, result.text)
  }

  started = draft else return choices_where(
    state,
    setting,
    paging,
    draft,
    0,
    entry => phrases.fits(entry, setting.place, state.book),
  )

  proof phrases.built_is_begun(state.book, started)
  reading.check_usable(state, started, setting.place, is_draft: true)
  gap = first_gap(state.book, started) else return Offer {
    text: reading.show(state, Said { phrase: started }, setting.languages, setting.years_older)
      ?.text(),
  }

  choices_where(state, setting, paging, draft, gap.depth, entry => gap.kinds.has(entry.kind))
}

// Offers the entries that belong in the draft's gap, which is at that depth.
fn choices_where(
  state: State,
  setting: Setting,
  paging: Paging,
  draft: Phrase?,
  depth: Int,
  belongs: fn(Entry) -> Bool,
) -> Offer {
  page = state.book.entries.all().page(paging.from, paging.limit, (id, entry) => {
    if state.book.approvals.has(id) and belongs(entry) { some(id) } else { none }
  })

  // Those that are ruled out here leave the page short, so that a page's work is limited.
  choices = page.items.filter_map(id => choice_of(state, setting, draft, depth, id))
  Offer { choices, next: page.next }
}

fn choice_of(state: State, setting: Setting, draft: Phrase?, depth: Int, id: Key) -> Choice? {
  claim if result is some(choice) { is_fair_choice(state, setting, draft, choice) }

  longer = if draft is some(started) { with_part(started, depth, id) } else { Phrase { entry: id } }
  if reading.fault_in(state, longer, setting.place, is_draft: true) is not none { return none }
  label = try render.label(state.book, id, setting.languages, setting.years_older)
  Choice { entry: id, language: label.language, label: label.pieces }
}

fn first_gap(book: Phrasebook, draft: Phrase) -> Gap? {
  claim if result is none and phrases.is_well_begun(book, draft) {
    phrases.is_well_built(book, draft)
  }

  claim if phrases.is_well_built(book, draft) { result is none }

  if draft.parts.last() is some(last) and first_gap(book, last) is some(inner) {
    return Gap { ..inner, depth: inner.depth + 1 }
  }

  entry = book.entries.get(draft.entry) else panic("the draft has been checked")
  Gap { depth: 0, kinds: (try entry.slots.get(draft.parts.size)).kinds }
}

fn with_part(draft: Phrase, depth: Int, id: Str) -> Phrase {
  claim grows_by(draft, id, result)

  if depth == 0 {
    return Phrase { ..draft, parts: draft.parts + [Phrase { entry: id }] }
  }

  var longer = copy draft
  last = draft.parts.size - 1
  longer.parts[last] = with_part(draft.parts[last], depth - 1, id)
  longer
}
