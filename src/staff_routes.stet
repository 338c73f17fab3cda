// The admin appoints and dismisses editors and moderators.
import server/http { Request, Response, Staff }
import server/verbs { Verbs }
import ./access
import ./state { database, Duty }

pub fn add_routes(edit router: http.Router<Text>) {
  router.write("PUT /staff/:name/:duty", appoint)
  router.write("DELETE /staff/:name/:duty", dismiss)
}

fn appoint(admin: Staff<Text>, request: Request, name: Str, duty: Duty) -> Response {
  database.write(request, admin, (state, tx) => {
    member = access.member_named(tx.members, name)
    access.require_adult(state, member.id)
    state.duties.put((member.id, duty.name), tx.now)
    http.empty(204)
  })
}

fn dismiss(admin: Staff<Text>, request: Request, name: Str, duty: Duty) -> Response {
  database.write(request, admin, (state, tx) => {
    member = access.member_named(tx.members, name)
    state.duties.remove((member.id, duty.name))
    tx.allow_when_full()
    http.empty(204)
  })
}
