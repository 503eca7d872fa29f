// Who may offer, withdraw or accept a handover, and when.
import error
import server/saved_state { Tx }
import ./people { supervisor_role }
import ./records { Note, Stamp, Tank }
import ./shifts { Acceptance, Offer, Shift }
import ./state { shift_accepted, State }
import ./stock

// A supervisor can stand in for an operator who has gone home ill, or the shift could never end.
fn acts_for_shift(tx: Tx, shift: Shift) -> Bool {
  tx.user_id == shift.operator or tx.role >= supervisor_role
}

fn own_handover() -> error.Error {
  error.forbidden("Nobody accepts their own handover.", code: "own_handover")
}

pub fn offer(edit state: State, tx: Tx, number: Int, to: Str, note: Note) -> Offer {
  claim succeeds == may_offer(old state, tx, number, to)
  claim state.shifts.differs_only_at((old state).shifts, number)
  claim if succeeds {
    result.to == to and result.note == note and offer_of(state, number, result.number) == result
  }

  var shift = state.open_shift(number)
  if not acts_for_shift(tx, shift) {
    fail error.forbidden(
      "Only the shift's operator or a supervisor can offer it.",
      code: "not_your_shift",
    )
  }

  if to == shift.operator or to == tx.user_id { fail own_handover() }

  shift.offers_made += 1
  made = Offer { number: shift.offers_made, to, note, offered: Stamp.of_caller(tx) }

  shift.stage = :offered(made)
  state.shifts.put(number, shift)
  made
}

// Returns a shift and its offer, or fails unless that offer is waiting for an answer.
fn pending_offer(state: State, number: Int, offer_number: Int) -> (Shift, Offer) {
  shift = error.found(state.shifts.get(number))
  if number != state.current_shift { fail shift_accepted() }
  if shift.stage is :offered(pending) and pending.number == offer_number { return (shift, pending) }
  if offer_number < 1 or offer_number > shift.offers_made { fail error.not_found() }
  fail error.conflict("That handover was withdrawn.", code: "handover_withdrawn")
}

pub fn can_withdraw(tx: Tx, shift: Shift, pending: Offer) -> Bool {
  acts_for_shift(tx, shift) or tx.user_id == pending.to
}

// Opens the shift again. This is also how the incoming operator declines it.
pub fn withdraw(edit state: State, tx: Tx, number: Int, offer_number: Int) {
  claim if (old state).is_valid() {
    succeeds == may_withdraw(old state, tx, number, offer_number)
  }

  claim if succeeds { state.shifts.row(number)?.stage == :open }

  (shift, pending) = pending_offer(state, number, offer_number)
  if not can_withdraw(tx, shift, pending) {
    fail error.forbidden(
      "Only its two operators or a supervisor can withdraw a handover.",
      code: "not_your_shift",
    )
  }

  state.shifts.put(number, Shift { ..shift, stage: :open })
}

// Ends the shift, and starts the next one with the caller in charge.
pub fn accept(edit state: State, tx: Tx, number: Int, offer_number: Int) {
  // `State.rules` stops a bad handover. This says that a good one is never refused, which would
  // leave an operator unable to go home.
  claim if is_awaited(old state, tx.user_id, number, offer_number)
      and (old state).current_balances().all(balance => stock.is_within_tolerance(balance)) {
    succeeds and state.current_shift == number + 1
  }

  // What's accepted is the offer that the request named, and not one that has replaced it.
  claim if succeeds {
    is_awaited(old state, tx.user_id, number, offer_number)
      and state.shifts.row(number)?.stage is some(:accepted(acceptance))
      and acceptance.offer.number == offer_number
      and state.current_shift == number + 1
  }

  (shift, pending) = pending_offer(state, number, offer_number)
  if tx.user_id == shift.operator or tx.user_id == pending.offered.by { fail own_handover() }
  if tx.user_id != pending.to {
    fail error.forbidden("That handover was offered to someone else.", code: "not_offered_to_you")
  }

  balances = state.current_balances()
  if balances.any(balance => balance.verdict() is :no_closing_dip) {
    fail error.conflict(
      "Every tank needs a dip after its last delivery, dose or loss.",
      code: "no_closing_dip",
    )
  }

  if balances.any(balance => balance.verdict() is :out_of_tolerance) {
    fail error.conflict("A tank's figures don't match its closing dip.", code: "out_of_tolerance")
  }

  for done, balance in balances {
    invariant every i in 0..done {
      state.tanks.row(balances[i].name) is some(tank)
        and tank.is_carried_over
        and balances[i].closing_dip == tank.opening_stock
    }

    invariant every name: Text {
      state.tanks.row(name) == (old state).tanks.row(name)
        or ((old state).tanks.row(name) is some(was)
          and state.tanks.row(name) is some(tank)
          and Tank { ..was, opening_stock: tank.opening_stock, is_carried_over: true } == tank)
    }

    dip = balance.closing_dip else panic("a tank that balances has a closing dip")
    state.tanks.put(balance.name, Tank {
      ..balance.tank,
      opening_stock: dip,
      is_carried_over: true,
    })
  }

  acceptance = Acceptance { offer: pending, accepted: Stamp.of_caller(tx), balances }

  state.shifts.put(number, Shift { ..shift, stage: :accepted(acceptance) })
  state.start_next_shift(tx.user_id, tx.now)
}

// ## The terms of the claims

spec fn may_offer(state: State, tx: Tx, number: Int, to: Str) -> Bool {
  shift = state.shifts.row(number) else return false
  shift.stage is :open
    and (tx.user_id == shift.operator or tx.role >= supervisor_role)
    and to != shift.operator
    and to != tx.user_id
}

// Returns the offer with this number, if it's waiting for an answer.
spec fn offer_of(state: State, number: Int, offer_number: Int) -> Offer? {
  some(:offered(pending)) = state.shifts.row(number)?.stage else return none
  if pending.number == offer_number { pending } else { none }
}

spec fn may_withdraw(state: State, tx: Tx, number: Int, offer_number: Int) -> Bool {
  pending = offer_of(state, number, offer_number) else return false
  state.shifts.row(number)?.operator == tx.user_id
    or pending.to == tx.user_id
    or tx.role >= supervisor_role
}

// Returns whether the current shift has this offer, from other people to `who`.
spec fn is_awaited(state: State, who: Str, number: Int, offer_number: Int) -> Bool {
  shift = state.shifts.row(number) else return false
  :offered(pending) = shift.stage else return false
  number == state.current_shift
    and pending.number == offer_number
    and pending.to == who
    and pending.offered.by != who
    and shift.operator != who
}
