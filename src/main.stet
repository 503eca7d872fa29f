// A journal of a water treatment plant's chemical use. NOTES.md lists the rules that must always
// hold, and `State.rules` in state.stet enforces them on every change.

import cores
import settings
import system
import server/config
import server/http
import server/saved_state
import ./account_routes
import ./entry_routes
import ./handover_routes
import ./people
import ./shift_routes
import ./state { database }
import ./tank_routes

fn add_routes(edit router: http.Router<Text>) {
  // Every route needs a token.
  claim before http.Router.adds(_, route, _) { route.entry is :credential | :staff }

  tank_routes.add_routes(edit router)
  shift_routes.add_routes(edit router)
  entry_routes.add_routes(edit router)
  handover_routes.add_routes(edit router)
  account_routes.add_routes(edit router)
}

pub fn main() {
  system.private_file_modes()  // so that this machine's other users can't read what it saves
  host = settings.host("HOST") else "127.0.0.1"
  port = settings.port("PORT") else 8080
  roster = people.read_roster()
  http_config = http.Config { max_body: 65_536, staff_role: people.supervisor_role }

  // Check the settings first, since opening the data may upgrade it, and that can't be undone.
  http_config.validate(host)
  with saved_state.Store = database.open(), settings.Given = settings.give(roster) {
    cores.each(config.core_count(port), _ => {
      http.serve(
        host,
        port,
        http_config,
        people.sign_in,
        http.coded_errors,
        add_routes,
        store: database.upkeep(),
      )
    })
  }
}
