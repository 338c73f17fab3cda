// Who may do what. Handlers don't test the caller themselves.
import error
import server/members { Member, Members }
import ./families { Child, Profile }
import ./messages { Message }
import ./state { admin_role, Duty, State }

pub fn require_duty(state: State, member_id: Str, duty: Duty) {
  if not state.has_duty(member_id, duty) {
    fail error.forbidden("only the studio's {duty}s may do that", code: "not_allowed")
  }
}

pub fn require_any_duty(state: State, member_id: Str) {
  if not Duty.all.any(duty => state.has_duty(member_id, duty)) {
    fail error.forbidden("only the studio's staff may do that", code: "not_allowed")
  }
}

// Any member who isn't a child may be a guardian.
pub fn require_adult(state: State, member_id: Str) {
  if state.children.has(member_id) {
    fail error.forbidden("a child's account can't do that", code: "not_allowed")
  }
}

// Returns the guardian's own child. Anyone else's gets 404, as if there were none.
pub fn ward(state: State, guardian: Str, child_id: Str) -> Child {
  child = error.found(state.children.get(child_id))
  if child.guardian != guardian { fail error.not_found() }
  child
}

// The member whom an admin names. Nobody checks an email address here, so it's a name like any
// other, though `by_name` wouldn't find it.
pub fn member_named(accounts: Members, name: Str) -> Member {
  error.found(accounts.any_by_name(name))
}

// Returns the id of the guardian with that name, whose account an admin may close.
pub fn closable_guardian(state: State, accounts: Members, name: Str) -> Text {
  member = member_named(accounts, name)
  if state.children.has(member.id) { fail error.not_found() }
  if member.role >= admin_role {
    fail error.forbidden("only its owner can close an admin's account", code: "not_allowed")
  }

  member.id
}

pub fn require_not_only_admin(accounts: Members, member_id: Str) {
  if error.found(accounts.get(member_id)).role < admin_role { return }

  // A page at a time, since a full server has little memory for a request.
  var from = ""
  loop {
    page = accounts.list(from, 1000)
    if page.items.any(other => other.role >= admin_role and other.id != member_id) { return }
    from = page.next else fail error.conflict("the only admin can't leave", code: "only_admin")
  }
}

// The child for whom something is read or written.
pub check Reader { pub readonly id: Text, pub readonly profile: Profile }

pub spec fn is_current(state: State, child: Reader) -> Bool {
  state.children.row(child.id)?.profile == child.profile
}

pub fn reader(state: State, member_id: Str) -> Reader {
  claim succeeds == (state.children.row(member_id) is not none)
  claim if succeeds { result.id == member_id and is_current(state, result) }

  child = state.children.get(member_id)
    else fail error.forbidden("only a child's account can do that", code: "not_allowed")
  Reader { id: member_id, profile: child.profile }
}

// A guardian reads as their child would.
pub fn reader_for_ward(state: State, guardian: Str, child_id: Str) -> Reader {
  claim succeeds == (state.children.row(child_id)?.guardian == guardian)
  claim if succeeds { result.id == child_id and is_current(state, result) }

  Reader { id: child_id, profile: ward(state, guardian, child_id).profile }
}

spec fn both_approve(state: State, one: Text, other: Text) -> Bool {
  one == other
    or (state.children.row(one) is not none
      and state.children.row(other) is not none
      and state.approvals.row((one, other)) is not none
      and state.approvals.row((other, one)) is not none)
}

pub spec fn may_hear(state: State, child_id: Text, sent: Message) -> Bool {
  both_approve(state, child_id, sent.author)
    and if sent.thread is some(thread) {
      both_approve(state, child_id, thread.parent.author)
        and both_approve(state, child_id, thread.post.author)
    }
}

// Returns none unless there's such a message, and it's from the reader's circle. For a reply, so
// are the post and the message that it answers, so that a friend's friend stays a stranger.
pub fn message(state: State, viewer: Reader, id: Str) -> Message? {
  claim if result is some(found) {
    state.messages.row(id) == found and may_hear(state, viewer.id, found)
  }

  claim if state.messages.row(id) is some(sent) and may_hear(state, viewer.id, sent) {
    result is not none
  }

  found = try state.messages.get(id)
  var involved: List<Text> = [found.author]
  if found.thread is some(thread) { involved += [thread.parent.author, thread.post.author] }
  if involved.all(child_id => is_in_circle(state, viewer, child_id)) { found } else { none }
}

fn is_in_circle(state: State, viewer: Reader, child_id: Str) -> Bool {
  child_id == viewer.id or state.are_friends(viewer.id, child_id)
}
