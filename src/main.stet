// A service that meters each airline's cars against its contracted number of airport spaces.
// NOTES.md lists the rules that must always hold, and README.md says how each is checked.

import cores
import settings
import system
import server/config
import server/http
import server/rules
import server/saved_state
import ./access
import ./access_keys
import ./airlines
import ./bills
import ./cars
import ./disputes
import ./lots
import ./reports
import ./state { database }
import ./sweeps

fn add_routes(edit router: http.Router<Text>) {
  lots.add_routes(edit router)
  airlines.add_routes(edit router)
  access_keys.add_routes(edit router)
  reports.add_routes(edit router)
  sweeps.add_routes(edit router)
  cars.add_routes(edit router)
  bills.add_routes(edit router)
  disputes.add_routes(edit router)
  router.health("/healthz", () => true)
}

// So a change to how stays are rebuilt also reaches the cars that aren't reported again.
fn rebuild_stale_cars() {
  for stale in database.state().parking.stale_cars() {
    database.change(rules.no_caller(), (state, _) => state.parking.rebuild(stale, :all_trips))
  }
}

pub fn main() {
  system.private_file_modes()  // so that this machine's other users can't read what it saves
  host = settings.host("HOST") else "127.0.0.1"
  port = settings.port("PORT") else 8080
  operator_token = access.operator_token()
  http_config = http.Config { max_body: 65_536, staff_role: access.operator_role }

  // Check the settings first, since opening the data may upgrade it, and that can't be undone.
  http_config.validate(host)
  with saved_state.Store = database.open() {
    rebuild_stale_cars()
    cores.each(config.core_count(port), _ => {
      http.serve(
        host,
        port,
        http_config,
        request => access.sign_in(request, operator_token),
        http.coded_errors,
        add_routes,
        store: database.upkeep(),
      )
    })
  }
}
