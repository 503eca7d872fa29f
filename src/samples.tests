// Sample values for the tests that work on a State or its records, with no server. Sam is the
// supervisor, and everything happens at the epoch.
import server/saved_state { Tx }
import ./people { operator_role, supervisor_role }
import ./records { Entry, Kind, Stamp, Tank, Volume }
import ./shifts { Offer }

pub fn tx_of(who: Str) -> Tx {
  role = if who == "sam" { supervisor_role } else { operator_role }
  saved_state.fake_tx(who, Moment.epoch(), role)
}

pub fn stamp(by: Str) -> Stamp { Stamp { by, at: Moment.epoch() } }

pub fn new_tank() -> Tank {
  configured = stamp("sam")
  Tank { chemical: "Alum", opening_stock: 100, tolerance: 2, configured, tolerance_set: configured }
}

pub fn new_entry(kind: Kind, litres: Volume, tank: Str = "alum", by: Str = "ann") -> Entry {
  Entry { kind, original_tank: tank, original_litres: litres, note: "", recorded: stamp(by) }
}

pub fn new_offer(by: Str = "ann", to: Str = "bo", number: Int = 1) -> Offer {
  Offer { number, to, note: "", offered: stamp(by) }
}
