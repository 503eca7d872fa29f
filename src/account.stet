// Adds up each tank's figures over the shifts that were accepted in a period.
import server/http
import ./records { Chemical, Volume }
import ./shifts { Shift }
import ./state { State }
import ./stock { Balance }

// It includes `since` and leaves out `until`, so one month can end where the next begins.
pub data Period { since: Moment? = none, until: Moment? = none }

// An empty time is refused, or a script's unset variable would get ten years for a month.
pub Period is http.Query { null_is_none = false }

// One shift's figures fit in `Litres`, but the sum of many may not.
pub type Millilitres = i128

// One tank's figures over a run of shifts.
pub type Totals {
  pub readonly name: Text,
  pub readonly chemical: Chemical,
  pub readonly shifts: Int = 0,
  pub readonly opening_stock: Volume,
  pub readonly delivered: Millilitres = 0,
  pub readonly dosed: Millilitres = 0,
  pub readonly lost: Millilitres = 0,
  pub readonly unexplained: Millilitres = 0,
  pub readonly closing_stock: Volume,
}
  // Every account adds up.
  claim @opening_stock.units + @delivered - @dosed - @lost + @unexplained == @closing_stock.units

// Returns a tank's totals as this shift begins, with nothing added yet.
fn Totals.opening(first: Balance) -> Totals {
  stock = first.tank.opening_stock
  Totals {
    name: first.name,
    chemical: first.tank.chemical,
    opening_stock: stock,
    closing_stock: stock,
  }
}

// Adds the tank's next shift, which opens with the closing dip of the one before it.
fn Totals.add(edit self, next: Balance) {
  require next.tank.opening_stock == @closing_stock

  // With the claim on Totals, this leaves only one value for `unexplained`.
  claim @shifts == old @shifts + 1
    and @opening_stock == old @opening_stock
    and @delivered == old @delivered + next.delivered.units
    and @dosed == old @dosed + next.dosed.units
    and @lost == old @lost + next.lost.units
    and next.closing_dip == @closing_stock

  dip = next.closing_dip else panic("an accepted shift has a closing dip for each tank")
  unexplained = next.unexplained() else panic("it has a closing dip")
  @shifts += 1
  @delivered += next.delivered.units
  @dosed += next.dosed.units
  @lost += next.lost.units
  @unexplained += unexplained.units
  @closing_stock = dip
}

fn is_accepted_in(shift: Shift, period: Period) -> Bool {
  :accepted(acceptance) = shift.stage else return false
  if period.since is some(since) and acceptance.accepted.at < since { return false }
  if period.until is some(until) and acceptance.accepted.at >= until { return false }
  true
}

// The numbers of a run of shifts, and how many of those were accepted outside the period.
pub data Run { first: Int, last: Int, outside_period: Int }

// Returns the run from the first shift that was accepted in the period to the last. If the clock
// was set back, one between them may have a time outside it. The account wouldn't add up without
// that shift, so it's covered too, and counted.
pub fn shifts_covered(state: State, period: Period) -> Run? {
  claim every number in 1..state.current_shift {
    if falls_in(state, number, period) { result is some(run) and run.first <= number <= run.last }
  }

  claim if result is some(run) {
    1 <= run.first <= run.last < state.current_shift
      and falls_in(state, run.first, period)
      and falls_in(state, run.last, period)
  }

  // The harm to rule out is other months' figures passing for this one's.
  claim if result is some(run) {
    run.outside_period == count_outside(state, run.first, run.last, period)
  }

  var run: Run? = none
  var outside = 0  // of all the shifts since the run began
  for number in 1..state.current_shift {
    invariant outside
      == if run is some(it) { count_outside(state, it.first, number - 1, period) } else { 0 }

    if state.shifts.read(number, shift => is_accepted_in(shift, period)) == true {
      run = Run { first: run?.first else number, last: number, outside_period: outside }
    } else if run is not none {
      outside += 1
    }
  }

  run
}

// Returns the totals of each tank that was in any of these accepted shifts, in order of name.
pub fn add_up(state: State, run: Run) -> List<Totals> {
  var by_name = Map<Text, Totals>()
  for row in state.shifts.all().from(run.first).through(run.last) {
    shift = row.value()
    :accepted(acceptance) = shift.stage else panic("only the current shift isn't accepted")
    for balance in acceptance.balances {
      by_name.get_or_insert_by(balance.name, () => Totals.opening(balance)).add(balance)
    }
  }

  by_name.values().sorted_by(totals => totals.name[..])
}

// ## The terms of the claims

spec fn falls_in(state: State, number: Int, period: Period) -> Bool {
  some(:accepted(acceptance)) = state.shifts.row(number)?.stage else return false
  at = acceptance.accepted.at
  (period.since else at) <= at and not (period.until is some(until) and until <= at)
}

spec fn count_outside(state: State, first: Int, last: Int, period: Period) -> Int {
  require first >= 1

  if last < first { return 0 }
  count_outside(state, first, last - 1, period) + if falls_in(state, last, period) { 0 } else { 1 }
}
