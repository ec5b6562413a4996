// An admissions service for a school district. NOTES.md lists what must never happen, and README.md
// says what stops it.

import cores
import settings
import system
import server/config
import server/http
import server/saved_state
import server/slots
import ./access
import ./accounts
import ./appeals
import ./applications
import ./clearings
import ./families
import ./matching
import ./priority_claims
import ./privacy
import ./rosters
import ./round
import ./schools
import ./scoring
import ./seats
import ./turns
import ./waiting_lists
import ./state { database }

// The match saves every child's place in one change.
const store_options = saved_state.Options { max_change_bytes: 256 << 20 }

// Whatever routes there are, a school's request reaches the stored data only through privacy.stet.
claim before saved_state.Database.read inside http.run_route {
  access.is_no_school() or saved_state.Database.read.calls.size < privacy.allow_one_read.calls.size
}

claim before saved_state.Database.write inside http.run_route {
  access.is_no_school()
    or saved_state.Database.write.calls.size < privacy.allow_one_write.calls.size
}

// Putting children in order is too slow for families to ask for, so only these officers' routes do.
claim never uses scoring.in_lottery_order except [
  clearings.run,
  matching.run,
  waiting_lists.show,
  waiting_lists.admit_next,
]

// No write reaches the store except in its turn, so none can be waiting there behind a long one.
claim before saved_state.Database.write inside slots.run_when_free_by_size { true }

// A change that puts children in order is a long one, and has the store to itself.
claim before scoring.in_lottery_order inside turns.write_alone, saved_state.Database.read { true }

fn add_routes(edit router: http.Router<Text>) {
  claim never uses saved_state.Store except [
    saved_state.Database.read,
    saved_state.Database.write,
    access.Parent.admit,
  ]

  accounts.add_routes(edit router)
  round.add_routes(edit router)
  schools.add_routes(edit router)
  families.add_routes(edit router)
  applications.add_routes(edit router)
  priority_claims.add_routes(edit router)
  matching.add_routes(edit router)
  rosters.add_routes(edit router)
  seats.add_routes(edit router)
  appeals.add_routes(edit router)
  waiting_lists.add_routes(edit router)
  clearings.add_routes(edit router)
}

fn main() {
  system.private_file_modes()
  host = settings.host("HOST") else "127.0.0.1"
  port = settings.port("PORT") else 8080
  officers = config.tokens_from_env("OFFICER_TOKENS")
  http_config = http.Config { max_body: 65_536 }

  // Check the settings first, since opening the data may upgrade it, and that can't be undone.
  http_config.validate(host)
  with saved_state.Store = database.open(store_options) {
    cores.each(config.core_count(port), _ => {
      http.serve(
        host,
        port,
        http_config,
        request => access.sign_in(request, officers),
        http.coded_errors,
        add_routes,
        store: database.upkeep(),
      )
    })
  }
}
