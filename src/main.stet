// A chat service in which children build messages from approved phrases, and each reads them in
// their own language. NOTES.md has the rules that must always hold, and these keep them:
// - render.stet builds text only from approved wordings, whole and in one language.
// - reading.stet is the way to a child's screen. It asks retired.stet what's hidden, access.stet
//   who may hear whom, and phrases.stet what may be said.
// - timeline.stet makes pages of those messages, and privacy.stet proves that neither a stranger
//   nor another child's report makes a difference to one of them.
// - `State.rules` in state.stet lists the rules in state_rules.stet, which say who may change each
//   table. It also says what a new message has to be.

import cores
import settings
import system
import server/auth
import server/config
import server/http
import server/members
import server/saved_state
import ./accounts
import ./admin_routes
import ./chat_routes
import ./choice_routes
import ./editor_routes
import ./friend_routes
import ./guardian_routes
import ./moderator_routes
import ./privacy
import ./report_routes
import ./staff_routes
import ./state { admin_role, database }

fn add_routes(edit router: http.Router<Text>) {
  accounts.add_routes(edit router)
  staff_routes.add_routes(edit router)
  admin_routes.add_routes(edit router)
  editor_routes.add_routes(edit router)
  guardian_routes.add_routes(edit router)
  friend_routes.add_routes(edit router)
  chat_routes.add_routes(edit router)
  report_routes.add_routes(edit router)
  moderator_routes.add_routes(edit router)
  choice_routes.add_routes(edit router)
  router.health("/healthz", () => true)
}

fn sign_in(request: http.SignInRequest) -> auth.SignIn<Text> {
  members.identify_caller(request, database.members())
}

fn main() {
  system.private_file_modes()  // so that this machine's other users can't read what it saves
  host = settings.host("HOST") else "127.0.0.1"
  port = settings.port("PORT") else 8080
  http_config = http.Config { max_body: 65_536, staff_role: admin_role, logged_params: ["id"] }

  // Check the settings first, since opening the data may upgrade it, and that can't be undone.
  http_config.validate(host)
  with saved_state.Store = database.open() {
    members.add_admin_from_env("ADMIN_NAME", "ADMIN_PASSWORD", database, admin_role)
    cores.each(config.core_count(port), _ => {
      http.serve(
        host,
        port,
        http_config,
        sign_in,
        http.coded_errors,
        add_routes,
        store: database.upkeep(),
      )
    })
  }
}
