// These tests break each rule in `State.rules` on purpose. The routes never do, so nothing else
// would notice if a rule were weakened or removed.
import ./people { operator_role }
import ./records { Stamp }

// Returns the name of the rule that this edit breaks when `who` makes it, or none if it's allowed.
fn broken_rule(before: State, who: Str, make_edit: fn(edit State)) -> Text? {
  role = if who == "sam" { supervisor_role } else { operator_role }
  var after = copy before, tx = saved_state.fake_tx(who, Moment.epoch(), role)
  make_edit(edit after)
  saved_state.run_rules(before, after, edit tx)
  tx.broken_rule.map(rule => "{rule.text()}")
}

fn stamp(by: Str) -> Stamp { Stamp { by, at: Moment.epoch() } }

fn new_tank() -> Tank {
  Tank { chemical: "Alum", opening_stock: 100, tolerance: 2, configured: stamp("sam") }
}

fn State.edit_tank(edit self, make_edit: fn(edit Tank)) { expect @tanks.update("alum", make_edit) }

fn with_tank() -> State {
  var state = State {}
  state.tanks.insert("alum", new_tank())
  state
}

test "only a supervisor sets up a tank" (is_supervisor: Bool) {
  who = if is_supervisor { "sam" } else { "ann" }
  rule: Text? = if is_supervisor { none } else { "only a supervisor sets up a tank" }
  expect broken_rule(with_tank(), who, state => state.tanks.insert("hypo", new_tank())) == rule
  expect broken_rule(with_tank(), who, state => state.edit_tank(tank => tank.tolerance = 9)) == rule
}
