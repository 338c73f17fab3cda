// The editors' tables. An entry is a word, or a pattern whose slots are filled by other entries.
import error
import json { Json }
import server/store
import ./grammar { Count, Key, Language }
import ./wording { Wording, WrittenForm }

const max_languages = 100
const max_book_entries = 10_000

pub type Kinds = List<Key> where it.size <= 50

// The slots that agree share one number with their pattern, as in "two" and "lions".
pub data Slot { name: Key, kinds: Kinds, agrees: Bool = false }

pub type Slots = List<Slot>
  where it.size <= 8 and has_distinct_names(it), "must be at most 8, with different names"

fn has_distinct_names(slots: [Slot]) -> Bool {
  slots.all(slot => slots.count(other => other.name == slot.name) == 1)
}

pub data Entry is Json {
  kind: Key,
  slots: Slots = [],
  count: Count? = none,  // how many it means, as for "two" or "this and that"
  opens: Bool = false,   // whether it may be a post
  answers: Kinds = [],   // It may be a reply to a message that has an entry of one of these kinds.
}

pub fn Entry.slot_names(self) -> List<Key> { @slots.map(slot => slot.name) }

// Only this module edits the tables, and it keeps each approved entry complete in each fallback
// language.
pub type Phrasebook {
  pub readonly languages: store.Table<Text, Language> = store.Table(),
  pub readonly entries: store.Table<Text, Entry> = store.Table(),
  // by entry and language
  pub readonly wordings: store.Table<(Text, Text), Wording> = store.Table(),
  pub readonly approvals: store.Table<Text, Moment> = store.Table(),
}

pub Phrasebook is store.Tables

pub fn Phrasebook.new() -> Phrasebook { Phrasebook {} }

// Every approved entry can be said in this language, whatever the count and whoever is addressed.
pub spec fn Phrasebook.is_complete_in(self, language_id: Text, language: Language) -> Bool {
  every id: Text {
    if @approvals.row(id) is not none {
      @wordings.row((id, language_id)) is some(found) and found.always_serves(language)
    }
  }
}

pub spec fn Phrasebook.has_complete_fallbacks(self) -> Bool {
  every id: Text {
    if @languages.row(id) is some(language) and language.is_fallback {
      @is_complete_in(id, language)
    }
  }
}

pub fn Phrasebook.approved_entry(self, id: Str) -> Entry? {
  if @approvals.has(id) { @entries.get(id) } else { none }
}

pub fn Phrasebook.put_language(edit self, id: Key, take language: Language) {
  claim @languages.differs_only_at(old @languages, id)
  claim if succeeds { @languages.row(id) == language }
  claim if (old self).has_complete_fallbacks() { @has_complete_fallbacks() }

  if not @languages.has(id) and @languages.size() >= max_languages {
    fail error.conflict("there can be at most {max_languages} languages", code: "too_many")
  }

  if language.is_fallback {
    for entry_id in @approvals.all().keys() {
      if not @is_complete(entry_id, id, language) { fail incomplete(entry_id, id) }
    }
  }

  @languages.put(id, language)
}

// Saved messages refer to an entry, so what it means and how it's built can't change.
pub fn Phrasebook.put_entry(edit self, id: Key, take entry: Entry) {
  claim if (old self).has_complete_fallbacks() { @has_complete_fallbacks() }

  if @entries.get(id) is some(saved) {
    if entry.kind != saved.kind or entry.slots != saved.slots or entry.count != saved.count {
      fail error.conflict("an entry's kind, slots and count can't change", code: "fixed")
    }
  } else if @entries.size() >= max_book_entries {
    fail error.conflict("there can be at most {max_book_entries} entries", code: "too_many")
  }

  @entries.put(id, entry)
}

pub fn Phrasebook.put_wording(edit self, id: Str, language_id: Str, written_forms: [WrittenForm]) {
  claim @wordings.differs_only_at(old @wordings, (id, language_id))
  claim if succeeds {
    @entries.row(id) is some(worded)
      and @wordings.row((id, language_id)) == wording.parse(written_forms, worded.slot_names())
  }

  claim if (old self).has_complete_fallbacks() { @has_complete_fallbacks() }

  entry = error.found(@entries.get(id))
  language = error.found(@languages.get(language_id))
  parsed = wording.parse(written_forms, entry.slot_names())
  if language.is_fallback and @approvals.has(id) and not parsed.is_complete(language) {
    fail incomplete(id, language_id)
  }

  @wordings.put((id, language_id), parsed)
}

pub fn Phrasebook.approve(edit self, id: Str, now: Moment) {
  claim if (old self).has_complete_fallbacks() { @has_complete_fallbacks() }

  if not @entries.has(id) { fail error.not_found() }
  for (language_id, language) in @languages.all().to_list() {
    if language.is_fallback and not @is_complete(id, language_id, language) {
      fail incomplete(id, language_id)
    }
  }

  @approvals.put(id, now)
}

pub fn Phrasebook.withdraw(edit self, id: Str) {
  claim if (old self).has_complete_fallbacks() { @has_complete_fallbacks() }

  if not @entries.has(id) { fail error.not_found() }
  @approvals.remove(id)
}

fn Phrasebook.is_complete(self, id: Str, language_id: Str, language: Language) -> Bool {
  @wordings.get((id, language_id)) is some(found) and found.is_complete(language)
}

fn incomplete(id: Str, language_id: Str) -> error.Error {
  why = error.conflict("has to be complete, since that's a fallback language", code: "incomplete")
  error.with_field(why, "{id}.wordings.{language_id}")
}

pub fn Phrasebook.is_same_as(self, before: Phrasebook) -> Bool {
  // A new table won't compile until it's listed here.
  Phrasebook { languages, entries, wordings, approvals } = self
  languages.all_changes(before.languages, (_, _, _) => false)
    and entries.all_changes(before.entries, (_, _, _) => false)
    and wordings.all_changes(before.wordings, (_, _, _) => false)
    and approvals.all_changes(before.approvals, (_, _, _) => false)
}
