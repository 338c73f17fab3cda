// An app asks for the next choices each time that a child picks one.
import error
import json { Json }
import server/http { Request, SignedIn }
import server/verbs { Verbs }
import ./access
import ./choices { Offer, Setting }
import ./grammar { Key }
import ./paging { Paging }
import ./phrases { Phrase }
import ./reading
import ./render
import ./state { database }

// These save nothing, and are POSTs only because a draft doesn't fit in a URL.
pub fn add_routes(edit router: http.Router<Text>) {
  router.read("POST /choices", for_post)
  router.read("POST /messages/:id/choices", for_reply)
  router.read("POST /nickname-choices/:language", for_nickname)
}

data Asked is Json { draft: Phrase? = none }

fn for_post(caller: SignedIn<Text>, request: Request, paging: Paging, asked: Asked) -> Offer {
  database.read(request, state => {
    child = access.reader(state, caller.id)
    choices.offer(
      state,
      Setting { place: :post, languages: child.profile.languages },
      asked.draft,
      paging,
    )
  })
}

fn for_reply(
  caller: SignedIn<Text>,
  request: Request,
  id: Str,
  paging: Paging,
  asked: Asked,
) -> Offer {
  database.read(request, state => {
    child = access.reader(state, caller.id)
    parent = reading.open_message(state, child, id)
    addressee = error.found(state.children.get(parent.author))
    setting = Setting {
      place: :reply_to(parent.phrase),
      languages: child.profile.languages,
      years_older: child.profile.born - addressee.profile.born,
    }

    choices.offer(state, setting, asked.draft, paging)
  })
}

// A guardian asks this before there's a child whose languages could be used.
fn for_nickname(
  _: SignedIn<Text>,
  request: Request,
  language: Key,
  paging: Paging,
  asked: Asked,
) -> Offer {
  database.read(request, state => {
    setting = Setting { place: :nickname, languages: render.with_a_fallback(state.book, language) }
    choices.offer(state, setting, asked.draft, paging)
  })
}
