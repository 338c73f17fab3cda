// The admin sees which families take up the most room, and closes a guardian's account.
import json { Json }
import server/http { Request, Response, Staff }
import server/members
import server/verbs { Verbs }
import ./access
import ./state { database, State }

const max_listed = 100

pub fn add_routes(edit router: http.Router<Text>) {
  router.read("GET /guardians", list_guardians)
  router.write("DELETE /guardians/:name", close_guardian)
}

data GuardianView { name: Text, children: Int, messages: Int }
data GuardianList is Json { guardians: List<GuardianView> }

// This holds only the best so far, since a full server has little memory for a request.
fn list_guardians(_: Staff<Text>, request: Request) -> GuardianList {
  accounts = database.members()
  database.read(request, state => {
    var guardians = List<GuardianView>(), id = ""
    while next_guardian(state, id) is some(next) {
      id = next
      member = accounts.get(id) else continue  // They joined after `accounts` was read.
      children = state.children_of(id)
      messages = children.sum(child => state.messages.all_by(it => it.sent).under(child).count())
      view = GuardianView { name: member.name, children: children.size, messages }
      guardians.insert(guardians.partition_point(other => other.comes_before(view)), view)
      guardians.truncate(max_listed)
    }

    GuardianList { guardians }
  })
}

// The first guardian after that id who has a child.
fn next_guardian(state: State, id: Str) -> Text? {
  state.children.all_by(it => it.guardian).after(id).limit(1).values().first()?.guardian
}

fn GuardianView.comes_before(self, other: GuardianView) -> Bool {
  @messages > other.messages or (@messages == other.messages and @name < other.name)
}

// `State.remove_rows` then deletes their messages, which gives the room back.
fn close_guardian(admin: Staff<Text>, request: Request, name: Str) -> Response {
  database.write(request, admin, (state, tx) => {
    guardian = access.closable_guardian(state, tx.members, name)
    for id in state.children_of(guardian) {
      state.children.remove(id)
      members.remove_account(edit tx, id, members.as_staff(admin), database)
    }

    members.remove_account(edit tx, guardian, members.as_staff(admin), database)
    tx.allow_when_full()
    http.empty(204)
  })
}
