// The editors' tables.
import error
import server/store
import ./grammar { Key, Language }

const max_languages = 100

pub type Phrasebook { pub readonly languages: store.Table<Text, Language> = store.Table() }
pub Phrasebook is store.Tables

pub fn Phrasebook.new() -> Phrasebook { Phrasebook {} }

pub fn Phrasebook.put_language(edit self, id: Key, take language: Language) {
  if not @languages.has(id) and @languages.size() >= max_languages {
    fail error.conflict("there can be at most {max_languages} languages", code: "too_many")
  }

  @languages.put(id, language)
}

pub fn Phrasebook.is_same_as(self, before: Phrasebook) -> Bool {
  Phrasebook { languages } = self  // A new table won't compile until it's listed here.
  languages.all_changes(before.languages, (_, _, _) => false)
}
