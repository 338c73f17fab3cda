// Guardians approve friendships, and either they or the children may end them.
import error
import json { Json }
import server/http { Request, Response, SignedIn }
import server/members { Members }
import server/verbs { Verbs }
import ./access { Reader }
import ./paging { Paging }
import ./reading
import ./state { database, State }

const max_friends = 200

pub fn add_routes(edit router: http.Router<Text>) {
  router.write("PUT /children/:id/friends/:friend", approve)
  router.write("DELETE /children/:id/friends/:friend", withdraw)
  router.read("GET /children/:id/friends", list_approved)
  router.read("GET /children/:id/requests", list_requests)
  router.read("GET /friends", list_friends)
  router.write("DELETE /friends/:friend", unfriend)
}

fn approve(caller: SignedIn<Text>, request: Request, id: Str, friend: Str) -> Response {
  database.write(request, caller, (state, tx) => {
    _ = access.ward(state, tx.user_id, id)
    if friend == id or not state.children.has(friend) { fail error.not_found() }
    state.approvals.put((id, friend), tx.now)
    state.refusals.remove((id, friend))
    if state.approvals.count_under(id) > max_friends {
      fail error.conflict("a child can have at most {max_friends} friends", code: "too_many")
    }

    http.empty(204)
  })
}

// This also declines a request.
fn withdraw(caller: SignedIn<Text>, request: Request, id: Str, friend: Str) -> Response {
  database.write(request, caller, (state, tx) => {
    _ = access.ward(state, tx.user_id, id)
    part_from(edit state, id, friend, tx.now)
    tx.allow_when_full()
    http.empty(204)
  })
}

fn unfriend(caller: SignedIn<Text>, request: Request, friend: Str) -> Response {
  database.write(request, caller, (state, tx) => {
    child = access.reader(state, tx.user_id)
    if not state.are_friends(child.id, friend) { fail error.not_found() }
    part_from(edit state, child.id, friend, tx.now)
    tx.allow_when_full()
    http.empty(204)
  })
}

// The child's family ends a friendship, declines a request or takes back its own approval.
fn part_from(edit state: State, id: Str, other: Str, now: Moment) {
  claim succeeds
    == old (state.children.row(other) is not none
      and (state.approvals.row((id, other)) is not none
        or state.approvals.row((other, id)) is not none))
  claim if succeeds {
    state.approvals.row((id, other)) is none and state.approvals.row((other, id)) is none
  }

  // A removed child's approvals can take a while to delete.
  if not state.children.has(other)
      or not (state.approvals.has((id, other)) or state.approvals.has((other, id))) {
    fail error.not_found()
  }

  if state.approvals.has((other, id)) { state.refusals.put((id, other), now) }
  state.end_friendship(id, other)
}

// A guardian learns who another child is only once that child's guardian has approved.
data OtherChild { id: Text, is_friend: Bool, nickname: Text? = none, guardian: Text? = none }
data OtherChildren is Json { children: List<OtherChild>, next: Text? }

fn list_approved(
  caller: SignedIn<Text>,
  request: Request,
  id: Str,
  paging: Paging,
) -> OtherChildren {
  accounts = database.members()
  database.read(request, state => {
    ward = access.reader_for_ward(state, caller.id, id)
    page = state.approvals.all().under(id).page(paging.from, paging.limit, ((_, other), _) => {
      other_child(state, accounts, ward, other)
    })

    OtherChildren { children: page.items, next: page.next }
  })
}

fn list_requests(
  caller: SignedIn<Text>,
  request: Request,
  id: Str,
  paging: Paging,
) -> OtherChildren {
  accounts = database.members()
  database.read(request, state => {
    requests(state, accounts, access.reader_for_ward(state, caller.id, id), paging)
  })
}

fn requests(state: State, accounts: Members, ward: Reader, paging: Paging) -> OtherChildren {
  claim every asker in result.children { state.refusals.row((ward.id, asker.id)) is none }

  rows = state.approvals.all_with_key(it => it.friend, ward.id)
  page = rows.page(paging.from, paging.limit, ((other, _), _) => {
    is_answered = state.approvals.has((ward.id, other)) or state.refusals.has((ward.id, other))
    if is_answered { none } else { other_child(state, accounts, ward, other) }
  })

  OtherChildren { children: page.items, next: page.next }
}

fn other_child(state: State, accounts: Members, ward: Reader, id: Str) -> OtherChild? {
  claim (result is not none) == (state.children.row(id) is not none)
  claim if result is some(found) and state.children.row(id) is some(other) {
    if state.approvals.row((id, ward.id)) is none {
      found == OtherChild { id, is_friend: false, nickname: none, guardian: none }
    } else {
      found.id == id
        and reading.is_shown_as(
          state,
          other.profile.nickname,
          ward.profile.languages,
          0,
          found.nickname,
        )
    }
  }

  child = try state.children.get(id)
  if not state.approvals.has((id, ward.id)) { return OtherChild { id, is_friend: false } }
  OtherChild {
    id,
    is_friend: state.are_friends(ward.id, id),
    nickname: reading.nickname(state, ward, child),
    guardian: accounts.get(child.guardian)?.name,
  }
}

data Fan { id: Text, nickname: Text? }
data Friends is Json { me: Fan, friends: List<Fan> }

fn list_friends(caller: SignedIn<Text>, request: Request) -> Friends {
  database.read(request, state => {
    reader = access.reader(state, caller.id)
    friends = state.friends_of(reader.id).map(id => fan(state, reader, id))
    Friends { me: fan(state, reader, reader.id), friends }
  })
}

fn fan(state: State, reader: Reader, id: Str) -> Fan {
  child = state.children.get(id) else panic("friends are children")
  Fan { id, nickname: reading.nickname(state, reader, child) }
}
