// Guardians keep their children's accounts.
import error
import json { Json }
import time
import server/http { Created, Reply, Request, Response, SignedIn }
import server/members
import server/saved_state { Tx }
import server/verbs { Verbs }
import ./access
import ./families { Child, Profile, Year }
import ./reading
import ./render { Languages }
import ./state { database, State }

const max_children = 30
const max_age = 18

pub fn add_routes(edit router: http.Router<Text>) {
  router.read("GET /children", list_children)
  router.write("DELETE /children/:id", remove_child)

  // allow(mass-assignment): a guardian sets every field of a profile.
  router.write("PUT /children/:id/profile", put_profile)

  // These hash a password, and mustn't be stored for an idempotency key.
  router.with(http.Options { ..members.slow, sensitive: true }, group => {
    group.write("POST /children", add_child)
    group.write("PUT /children/:id/password", put_password)
  })
}

data NewChild is Json { password: Text, profile: Profile }
data AddedChild is Json { id: Text, login: Text }

fn add_child(caller: SignedIn<Text>, request: Request, new: NewChild) -> Response {
  access.require_adult(database.state(), caller.id)  // before the work of hashing
  hash = members.hash_password(new.password, database)
  database.write(request, caller, (state, tx) => {
    access.require_adult(state, tx.user_id)
    if state.children.count_by(it => it.guardian, tx.user_id) >= max_children {
      fail error.conflict("a guardian can have at most {max_children} children", code: "too_many")
    }

    check_profile(state, new.profile)
    check_year(new.profile.born, tx.now)
    member = members.add_account(edit tx, unused_login(tx), hash, database)
    state.children.insert(member.id, Child {
      guardian: tx.user_id,
      login: member.name,
      profile: new.profile,
    })

    Created(AddedChild { id: member.id, login: member.name }).respond()
  })
}

// A child logs in with a number, which is the same in every language and can't spell anything.
fn unused_login(tx: Tx) -> Text {
  loop {
    login = Random.below(10_000_000_000).zero_pad(10)
    if tx.members.by_name(login) is none { return login }
  }
}

fn check_profile(state: State, profile: Profile) {
  if not state.book.languages.has(profile.languages.own) {
    fail error.new(422, "there's no such language", code: "unknown_language")
  }

  if state.book.languages.get(profile.languages.fallback)?.is_fallback != true {
    fail error.new(422, "that language can't be a fallback", code: "not_a_fallback")
  }

  reading.check_usable(state, profile.nickname, :nickname)
}

fn check_year(born: Year, now: Moment) {
  claim succeeds == (0 <= time.date(now).year - born <= 18)

  year = time.date(now).year
  if not (year - max_age <= born <= year) {
    fail error.new(422, "a child is born from {year - max_age} to {year}", code: "bad_year")
  }
}

fn put_profile(caller: SignedIn<Text>, request: Request, id: Str, profile: Profile) -> Response {
  database.write(request, caller, (state, tx) => {
    child = access.ward(state, tx.user_id, id)
    check_profile(state, profile)
    if profile.born != child.profile.born { check_year(profile.born, tx.now) }
    state.children.put(id, Child { ..child, profile })
    http.empty(204)
  })
}

data NewPassword is Json { password: Text }

// This also ends the child's sessions.
fn put_password(caller: SignedIn<Text>, request: Request, id: Str, new: NewPassword) -> Response {
  _ = access.ward(database.state(), caller.id, id)  // before the work of hashing
  hash = members.hash_password(new.password, database)
  database.write(request, caller, (state, tx) => {
    _ = access.ward(state, tx.user_id, id)
    members.set_password(edit tx, id, hash, members.allowed_by_app(), database)
    http.empty(204)
  })
}

// Without this row, nobody is shown the child's messages. `State.remove_rows` then deletes them.
fn remove_child(caller: SignedIn<Text>, request: Request, id: Str) -> Response {
  database.write(request, caller, (state, tx) => {
    _ = access.ward(state, tx.user_id, id)
    state.children.remove(id)
    members.remove_account(edit tx, id, members.allowed_by_app(), database)
    http.empty(204)
  })
}

data ChildView { id: Text, login: Text, nickname: Text?, born: Year, languages: Languages }
data ChildList is Json { children: List<ChildView> }

fn list_children(caller: SignedIn<Text>, request: Request) -> ChildList {
  database.read(request, state => {
    access.require_adult(state, caller.id)
    rows = state.children.all_with_key(it => it.guardian, caller.id).to_list()
    children = rows.map(((id, child)) => {
      Profile { born, languages, .. } = child.profile
      nickname = reading.nickname(state, access.reader(state, id), child)
      ChildView { id, login: child.login, nickname, born, languages }
    })

    ChildList { children }
  })
}
