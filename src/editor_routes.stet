// Editors keep the phrasebook.
import error
import json { Json }
import server/http { Request, Response, SignedIn }
import server/verbs { Verbs }
import ./access
import ./grammar { Key, Language }
import ./paging { Paging }
import ./phrasebook { Entry, Phrasebook }
import ./state { database }
import ./wording { WrittenForm }

pub fn add_routes(edit router: http.Router<Text>) {
  router.read("GET /languages", list_languages)

  // allow(mass-assignment): an editor sets every field of a language.
  router.write("PUT /languages/:id", put_language)

  router.read("GET /entries", list_entries)

  // allow(mass-assignment): an editor sets every field of an entry.
  router.write("PUT /entries/:id", put_entry)
  router.write("PUT /entries/:id/wordings/:language", put_wording)
  router.write("PUT /entries/:id/approval", approve)
  router.write("DELETE /entries/:id/approval", withdraw)
}

data LanguageList is Json { languages: Map<Text, Language> }

// Everyone may read this, since it's what a child's languages are chosen from.
fn list_languages(_: SignedIn<Text>, request: Request) -> LanguageList {
  database.read(request, state => LanguageList { languages: state.book.languages.all().to_map() })
}

fn put_language(caller: SignedIn<Text>, request: Request, id: Key, language: Language) -> Response {
  database.write(request, caller, (state, tx) => {
    access.require_duty(state, tx.user_id, :editor)
    if not language.is_fallback and state.children.count_by(it => it.fallback, id) > 0 {
      fail error.conflict("some children have that language as their fallback", code: "in_use")
    }

    state.book.put_language(id, language)
    http.empty(204)
  })
}

data EntryView { id: Text, entry: Entry, is_approved: Bool, wordings: Map<Text, List<WrittenForm>> }
data Entries is Json { entries: List<EntryView>, next: Text? }

// Moderators read this too, for the ids that a combination is made of.
fn list_entries(caller: SignedIn<Text>, request: Request, paging: Paging) -> Entries {
  database.read(request, state => {
    access.require_any_duty(state, caller.id)
    rows = state.book.entries.all()
    page = rows.page(paging.from, paging.limit, (id, entry) => view(state.book, id, entry))
    Entries { entries: page.items, next: page.next }
  })
}

fn view(book: Phrasebook, id: Str, entry: Entry) -> EntryView {
  rows = book.wordings.all().under(id).to_list()
  wordings =
    Map.of(rows, (((_, language), found)) => (language, found.written_forms(entry.slot_names())))
  EntryView { id, entry, is_approved: book.approvals.has(id), wordings }
}

fn put_entry(caller: SignedIn<Text>, request: Request, id: Key, entry: Entry) -> Response {
  database.write(request, caller, (state, tx) => {
    access.require_duty(state, tx.user_id, :editor)
    state.book.put_entry(id, entry)
    http.empty(204)
  })
}

data NewWording is Json { forms: List<WrittenForm> }

fn put_wording(
  caller: SignedIn<Text>,
  request: Request,
  id: Key,
  language: Key,
  new: NewWording,
) -> Response {
  database.write(request, caller, (state, tx) => {
    access.require_duty(state, tx.user_id, :editor)
    state.book.put_wording(id, language, new.forms)
    http.empty(204)
  })
}

fn approve(caller: SignedIn<Text>, request: Request, id: Key) -> Response {
  database.write(request, caller, (state, tx) => {
    access.require_duty(state, tx.user_id, :editor)
    state.book.approve(id, tx.now)
    http.empty(204)
  })
}

fn withdraw(caller: SignedIn<Text>, request: Request, id: Key) -> Response {
  database.write(request, caller, (state, tx) => {
    access.require_duty(state, tx.user_id, :editor)
    state.book.withdraw(id)
    tx.allow_when_full()
    http.empty(204)
  })
}
