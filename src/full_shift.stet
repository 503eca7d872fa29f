// What a full shift takes, and what it tells those whom it refuses.
//
// Working out a shift's figures takes memory for each of its entries, so one that could grow
// without end would at last be too large to hand over. But it can't be handed over without its
// closing dips either. So a full shift takes those that it lacks, its "extra dips", and at most one
// for each tank.
//
// Much of the usual advice can't be followed in a full shift, so the messages here advise only a
// step that their caller can take.
import error { Sentence }
import server/saved_state { Tx }
import ./handover
import ./records { Kind }
import ./state { State }

// The claims spell out 10,000, and don't use this, so that a slip here fails their proofs.
const max_entries = 10_000

fn is_full(state: State, shift: Int) -> Bool { state.entries.count_under(shift) >= max_entries }

// Nothing else is ever recorded past the limit.
fn is_extra_dip(number: Int) -> Bool { number > max_entries }

// Returns whether any of a shift's extra dips is now against this tank.
pub fn has_extra_dip(state: State, shift: Int, tank: Str) -> Bool {
  claim result == any number in 10_001..state.entries.count_in(:under(shift)) + 1 {
    state.entries.row((shift, number)) is some(entry) and entry.tank() == tank
  }

  for number in max_entries + 1..state.entries.count_under(shift) + 1 {
    if state.entries.get((shift, number)) is some(entry) and entry.tank() == tank { return true }
  }

  false
}

fn lacks_closing_dip(state: State, tank: Str) -> Bool {
  state.current_balances().any(balance => balance.name == tank and balance.closing_dip is none)
}

// ## What only a full shift refuses

fn shift_full(message: Sentence) -> error.Error { error.conflict(message, code: "shift_full") }

// Fails unless the open shift has room for a new entry, or can't be handed over without it.
pub fn check_room(state: State, shift: Int, kind: Kind, tank: Str) {
  if not is_full(state, shift) { return }
  if kind is :dip and lacks_closing_dip(state, tank) { return }
  fail shift_full("This shift is full. Dip the tanks, and hand it over.")
}

// Fails if a move would give a tank a second extra dip. Moving one away makes room for another, and
// that would never end if one tank could take them all.
pub fn check_move(state: State, shift: Int, number: Int, tank: Str, can_correct: Bool) {
  if not is_extra_dip(number) or not has_extra_dip(state, shift, tank) { return }
  fail shift_full(
    if can_correct {
      "This shift is full, and that tank has its closing dip. Correct the volume instead."
    } else {
      "This shift is full, and that tank has its closing dip."
    }
  )
}

// Fails for an extra dip, since voiding it would make room for another, without end.
pub fn check_voiding(number: Int, can_correct: Bool) {
  if not is_extra_dip(number) { return }
  fail shift_full(
    if can_correct {
      "This shift is full, so this dip can only be corrected."
    } else {
      "This shift is full, so this entry has to stay."
    }
  )
}

// ## What any shift refuses, but a full one in other words
// Each of these returns none if the usual message will do.

// For an entry that has had all of its corrections or moves. A full shift has no room to replace
// it.
pub fn used_up_message(state: State, shift: Int) -> Sentence? {
  if not is_full(state, shift) { return none }
  "This entry takes no more changes of that kind, and the shift is full."
}

// For someone who tries to amend an entry while its shift is on offer, and can't withdraw the
// offer.
pub fn on_offer_message(state: State, tx: Tx, shift: Int) -> Sentence? {
  current = try state.shifts.get(shift)
  :offered(pending) = current.stage else return none
  if handover.can_withdraw(tx, current, pending) or not is_full(state, shift) { return none }
  "This shift is on offer, so it can't change."
}
