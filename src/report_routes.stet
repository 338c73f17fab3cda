// A child reports a message, or their guardian does it for them.
import error
import server/http { Request, Response, SignedIn }
import server/verbs { Verbs }
import ./access { Reader }
import ./reading
import ./reports { Report }
import ./state { database, State }

const max_daily_reports = 20

pub fn add_routes(edit router: http.Router<Text>) {
  router.write("POST /messages/:id/reports", report_as_child)
  router.write("POST /children/:id/messages/:message/reports", report_for_ward)
}

fn report_as_child(caller: SignedIn<Text>, request: Request, id: Str) -> Response {
  database.write(request, caller, (state, tx) => {
    add_report(edit state, access.reader(state, tx.user_id), id, tx.now)
    http.empty(204)
  })
}

fn report_for_ward(caller: SignedIn<Text>, request: Request, id: Str, message: Str) -> Response {
  database.write(request, caller, (state, tx) => {
    add_report(edit state, access.reader_for_ward(state, tx.user_id, id), message, tx.now)
    http.empty(204)
  })
}

fn add_report(edit state: State, child: Reader, id: Str, now: Moment) {
  claim if succeeds {
    not reading.is_shown(state, child.id, child.profile.languages, id)
  }

  author = reading.open_message(state, child, id).author
  if author == child.id {
    fail error.new(422, "a child can't report their own message", code: "own_message")
  }

  recent = state.reports.all_by(it => it.made).under(child.id).after((child.id, now - 24h)).values()
  if recent.count(report => not state.is_dropped(child.id, report)) >= max_daily_reports {
    fail error.new(429, "a child can report {max_daily_reports} messages a day", code: "too_many")
  }

  state.reports.insert((child.id, id), Report { author, made_at: now, is_open: true })
}
