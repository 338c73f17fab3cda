// A child reports a message, or their guardian does it for them. The guardian lists those reports.
import error
import server/http { Request, Response, SignedIn }
import server/saved_state { Tx }
import server/verbs { Verbs }
import ./access { Reader }
import ./paging { Paging }
import ./reading
import ./reports { Report }
import ./state { database, State }
import ./timeline { ReportPage }

const max_daily_reports = 20

pub fn add_routes(edit router: http.Router<Text>) {
  router.write("POST /messages/:id/reports", report_as_child)
  router.write("POST /children/:id/messages/:message/reports", report_for_ward)
  router.read("GET /children/:id/reports", list_wards_reports)
}

fn report_as_child(caller: SignedIn<Text>, request: Request, id: Str) -> Response {
  database.write(request, caller, (state, tx) => {
    receipt(add_report(edit state, edit tx, access.reader(state, tx.user_id), id))
  })
}

fn report_for_ward(caller: SignedIn<Text>, request: Request, id: Str, message: Str) -> Response {
  database.write(request, caller, (state, tx) => {
    receipt(add_report(edit state, edit tx, access.reader_for_ward(state, tx.user_id, id), message))
  })
}

fn receipt(is_queued: Bool) -> Response {
  if is_queued { http.empty(204) } else { http.json(200, `{"queued":false}`) }
}

// Returns whether the moderators get the report, which they don't if it's over the daily limit.
fn add_report(edit state: State, edit tx: Tx, child: Reader, id: Str) -> Bool {
  // Nothing keeps another child's message in front of a child who reports it.
  claim succeeds
    == old (reading.may_open(state, child.id, child.profile.languages, id)
      and state.messages.row(id)?.author != child.id)
  claim if succeeds {
    not reading.is_shown(state, child.id, child.profile.languages, id)
  }

  claim if succeeds { state.reports.row((child.id, id))?.is_open == result }

  author = reading.open_message(state, child, id).author
  if author == child.id {
    fail error.new(422, "a child can't report their own message", code: "own_message")
  }

  recent =
    state.reports.all_by(it => it.queued).under(child.id).after((child.id, tx.now - 24h)).values()
  is_queued = recent.count(report => not state.is_dropped(child.id, report)) < max_daily_reports
  report = Report { author, made_at: tx.now, is_open: is_queued, serial: tx.new_id(), is_queued }
  state.reports.insert((child.id, id), report)
  is_queued
}

fn list_wards_reports(
  caller: SignedIn<Text>,
  request: Request,
  id: Str,
  paging: Paging,
) -> ReportPage {
  database.read(request, state => timeline.reports(state, caller.id, id, paging))
}
