// Who may do what. Handlers don't test the caller themselves.
import error
import ./state { Duty, State }

pub fn require_duty(state: State, member_id: Str, duty: Duty) {
  if not state.has_duty(member_id, duty) {
    fail error.forbidden("only the studio's {duty}s may do that", code: "not_allowed")
  }
}

pub fn require_any_duty(state: State, member_id: Str) {
  if not Duty.all.any(duty => state.has_duty(member_id, duty)) {
    fail error.forbidden("only the studio's staff may do that", code: "not_allowed")
  }
}
