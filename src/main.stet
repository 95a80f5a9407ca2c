// A yearbook's signoff desk, where editors lay out pages and advisers release them for printing.
//
// NOTES.md lists what must always hold, and `State.rules` in rules.stet holds every change to it.

import cores
import settings
import system
import server/config
import server/http
import server/saved_state
import ./access
import ./book_routes
import ./editor_routes
import ./load_routes
import ./page_routes
import ./query
import ./signature_routes
import ./state { database }
import ./student_routes

// No request saves anything until its query is known to have only what its route takes.
claim before saved_state.Database.write(_, request, _, _) inside http.run_route {
  query.has_only(request, _) returned true
}

fn add_routes(edit router: http.Router<Text>) {
  book_routes.add_routes(edit router)
  editor_routes.add_routes(edit router)
  load_routes.add_routes(edit router)
  page_routes.add_routes(edit router)
  signature_routes.add_routes(edit router)
  student_routes.add_routes(edit router)
  router.health("/healthz", () => true)
}

pub fn main() {
  system.private_file_modes()  // so that this machine's other users can't read what it saves
  host = settings.host("HOST") else "127.0.0.1"
  port = settings.port("PORT") else 8080
  advisers = config.tokens_from_env("ADVISER_TOKENS")

  // This lists no `logged_params`, which are logged before they're checked, and so could be a token
  // that was sent by mistake. A route logs an id itself, once its change is saved.
  http_config = http.Config {
    max_body: 131_072,  // This fits the largest page, even if all of its content is escaped.
    staff_role: access.adviser_role,
  }

  // A load of a sheet is one change, however many pages it reopens.
  store_options = saved_state.Options { max_change_bytes: system.no_limit }

  // Check the settings first, since opening the data may upgrade it, and that can't be undone.
  http_config.validate(host)
  with saved_state.Store = database.open(store_options) {
    cores.each(config.core_count(port), _ => {
      http.serve(
        host,
        port,
        http_config,
        request => access.sign_in(advisers, request),
        http.coded_errors,
        add_routes,
        store: database.upkeep(),
      )
    })
  }
}
