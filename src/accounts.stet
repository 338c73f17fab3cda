// Signing up, logging in, changing a password and leaving.
import error
import json { Json }
import unicode
import server/account
import server/http { Anyone, NoLimit, Request, Response, SignedIn }
import server/members
import server/verbs { Verbs }
import ./access
import ./state { database, State }

pub fn add_routes(edit router: http.Router<Text>) {
  router.write("POST /logout", log_out)

  // These hash a password, so they get a longer time limit.
  router.with(members.slow, group => {
    group.write("POST /join", join)
    group.write("POST /login", log_in)
    group.write("PUT /me/password", change_password)
    group.write("DELETE /me", leave)
  })

  database.background(
    edit router,
    operator => members.clean_up_removed(operator, database, State.remove_rows),
  )
}

// server/members limits these two itself. Give any other route that lets anyone write a rate limit
// (`stet doc http.Limit`).
fn join(_: Anyone<NoLimit>, request: Request) -> Response {
  members.sign_up_by_name(request, database)
}

fn log_in(_: Anyone<NoLimit>, request: Request) -> Response {
  members.log_in_by_name(request, database)
}

fn log_out(caller: SignedIn<Text>, request: Request) -> Response {
  members.log_out(request, caller, database)
}

// This ends all of the caller's sessions, and the library adds a new `token` to the reply. The
// passwords are read as `join` reads one, so that a bad one gets the same refusal.
fn change_password(caller: SignedIn<Text>, request: Request) -> Response {
  access.require_adult(database.state(), caller.id)  // An adult's account never becomes a child's.
  (current, new) = (account.password_in(request), account.password_in(request, "new_password"))

  // A Password can't be compared, so the new one is read again as text, to compare with the name.
  // That fails if it has a NUL. A password may have one and a name may not, so then the two differ.
  typed = account.text_if_sent(request, "new_password") catch _ { none }
  members.new_password(request, caller, current, new, database, (_, member) => {
    // The library refuses a password that's the member's name when they join, but not here.
    if typed is some(text) and unicode.name_key(text) == unicode.name_key(member.name) {
      fail error.bad_request(
        "the password can't be the name that you sign in with",
        code: "bad_password",
      )
    }

    member.to_response()
  })
}

data Leaving is Json { password: account.Password }

// A child can't leave by themselves, a guardian can't leave a child behind, and one admin stays.
fn leave(caller: SignedIn<Text>, request: Request, leaving: Leaving) -> Response {
  members.confirm_password(request, caller, leaving.password, database)
  database.write(request, caller, (state, tx) => {
    access.require_adult(state, tx.user_id)
    access.require_not_only_admin(tx.members, tx.user_id)
    if state.children.count_by(it => it.guardian, tx.user_id) > 0 {
      fail error.conflict("remove your children's accounts first", code: "has_children")
    }

    members.remove_account(edit tx, copy tx.user_id, members.as_self(), database)
    http.empty(204)
  })
}
