// Editors keep the phrasebook.
import json { Json }
import server/http { Request, Response, SignedIn }
import server/verbs { Verbs }
import ./access
import ./grammar { Key, Language }
import ./state { database }

pub fn add_routes(edit router: http.Router<Text>) {
  router.read("GET /languages", list_languages)

  // allow(mass-assignment): an editor sets every field of a language.
  router.write("PUT /languages/:id", put_language)
}

data Languages is Json { languages: Map<Text, Language> }

// Everyone may read this, since it's what a child's languages are chosen from.
fn list_languages(_: SignedIn<Text>, request: Request) -> Languages {
  database.read(request, state => Languages { languages: state.book.languages.all().to_map() })
}

fn put_language(caller: SignedIn<Text>, request: Request, id: Key, language: Language) -> Response {
  database.write(request, caller, (state, tx) => {
    access.require_duty(state, tx.user_id, :editor)
    state.book.put_language(id, language)
    http.empty(204)
  })
}
