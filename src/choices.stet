// What may come next as a phrase is assembled. A draft is a phrase that's filled from left to
// right, and stops at its first empty slot.
import json { Json }
import ./paging { Paging }
import ./phrasebook { Entry, Kinds, Phrasebook }
import ./phrases { Phrase, Place }
import ./reading
import ./render { Languages }
import ./state { State }
import ./wording { Piece }

pub data Choice { entry: Text, language: Text, label: List<Piece> }

// A draft that's finished has `text`, and no choices.
pub data Offer is Json { choices: List<Choice> = [], next: Text? = none, text: Text? = none }

// Who is assembling a phrase, and for what.
pub data Setting { place: Place, languages: Languages, years_older: Int = 0 }

// An empty slot, in the entry that's reached by going into the last part `depth` times.
data Gap { depth: Int, kinds: Kinds }

pub fn offer(state: State, setting: Setting, draft: Phrase?, paging: Paging) -> Offer {
  started = draft else return choices_where(state, setting, paging, (id, entry) => {
    if phrases.fits(entry, setting.place, state.book) { Phrase { entry: id } } else { none }
  })

  reading.check_usable(state, started, setting.place, is_draft: true)
  gap = first_gap(state.book, started) else return Offer {
    text: reading.show(state, started, setting.languages, setting.years_older)?.text(),
  }

  choices_where(state, setting, paging, (id, entry) => {
    if gap.kinds.has(entry.kind) { with_part(started, gap.depth, id) } else { none }
  })
}

// `extend` returns the draft that choosing an entry would make, or none if it doesn't belong there.
fn choices_where(
  state: State,
  setting: Setting,
  paging: Paging,
  extend: fn(Text, Entry) -> Phrase?,
) -> Offer {
  page = state.book.entries.all().page(paging.from, paging.limit, (id, entry) => {
    if state.book.approvals.has(id) { some((id, try extend(id, entry))) } else { none }
  })

  // Those that are ruled out here leave the page short, so that a page's work is limited.
  choices = page.items.filter_map(((id, longer)) => {
    if reading.fault_in(state, longer, setting.place, is_draft: true) is not none { return none }
    label = try render.label(state.book, id, setting.languages, setting.years_older)
    Choice { entry: id, language: label.language, label: label.pieces }
  })

  Offer { choices, next: page.next }
}

fn first_gap(book: Phrasebook, draft: Phrase) -> Gap? {
  if draft.parts.last() is some(last) and first_gap(book, last) is some(inner) {
    return Gap { ..inner, depth: inner.depth + 1 }
  }

  entry = book.entries.get(draft.entry) else panic("the draft has been checked")
  Gap { depth: 0, kinds: (try entry.slots.get(draft.parts.size)).kinds }
}

fn with_part(draft: Phrase, depth: Int, id: Str) -> Phrase {
  if depth == 0 {
    return Phrase { ..draft, parts: draft.parts + [Phrase { entry: id }] }
  }

  var longer = copy draft
  last = draft.parts.size - 1
  longer.parts[last] = with_part(draft.parts[last], depth - 1, id)
  longer
}
