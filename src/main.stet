// A service that publishes predicted satellite positions as short fitted curves. NOTES.md lists the
// rules that must always hold, and README.md says what checks each.

import cores
import settings
import system
import server/config
import server/http
import server/saved_state
import ./access
import ./drafts
import ./feed
import ./maneuvers
import ./query
import ./releases
import ./satellites
import ./state { database }
import ./uploads

const retry_days = 7

const store_options = saved_state.Options {
  // The extra minutes are for a retry that's sent at the last moment, and takes a while to fit.
  idempotency_key_ttl: 24h * retry_days + 5m,

  // The default is for keys that last a day, and would now refuse a caller seven times as soon.
  max_idempotency_keys_per_caller: 100_000 * retry_days,
}

// No route accepts a request without checking its query. This covers any that's added later, but
// not a stream or the health check.
claim before http.route_answers(_, _, answer) inside http.run_route {
  answer is :refused(_) or query.refuse_others returned _
}

fn add_routes(edit router: http.Router<Text>) {
  satellites.add_routes(edit router)
  uploads.add_routes(edit router)
  drafts.add_routes(edit router)
  releases.add_routes(edit router)
  maneuvers.add_routes(edit router)
  feed.add_routes(edit router)
  router.health("/healthz", () => true)
}

pub fn main() {
  system.private_file_modes()  // so that this machine's other users can't read what it saves
  host = settings.host("HOST") else "127.0.0.1"
  port = settings.port("PORT") else 8080
  roster = access.read_roster()
  http_config = http.Config { max_body: 65_536, logged_params: ["name", "id"] }

  // Check the settings first, since opening the data may upgrade it, and that can't be undone.
  http_config.validate(host)
  with saved_state.Store = database.open(store_options) {
    cores.each(config.core_count(port), _ => {
      http.serve(
        host,
        port,
        http_config,
        request => roster.sign_in(request),
        http.coded_errors,
        add_routes,
        store: database.upkeep(),
      )
    })
  }
}
