// Who may offer or withdraw a handover, and when.
import error
import server/saved_state { Tx }
import ./people { supervisor_role }
import ./records { Note, Stamp }
import ./shifts { Offer, Shift }
import ./state { State }

// A supervisor can stand in for an operator who has gone home ill, or the shift could never end.
fn acts_for_shift(tx: Tx, shift: Shift) -> Bool {
  tx.user_id == shift.operator or tx.role >= supervisor_role
}

fn own_handover() -> error.Error {
  error.forbidden("Nobody accepts their own handover.", code: "own_handover")
}

pub fn offer(edit state: State, tx: Tx, number: Int, to: Str, note: Note) -> Offer {
  var shift = state.open_shift(number)
  if not acts_for_shift(tx, shift) {
    fail error.forbidden(
      "Only the shift's operator or a supervisor can offer it.",
      code: "not_your_shift",
    )
  }

  if to == shift.operator or to == tx.user_id { fail own_handover() }

  shift.offers_made += 1
  made = Offer {
    number: shift.offers_made,
    to,
    note,
    offered: Stamp { by: tx.user_id, at: tx.now },
  }

  shift.stage = :offered(made)
  state.shifts.put(number, shift)
  made
}

// Returns the shift's offer, or fails unless it has this number and is waiting for an answer.
fn pending_offer(shift: Shift, offer_number: Int) -> Offer {
  if shift.stage is :offered(pending) and pending.number == offer_number { return pending }
  if offer_number < 1 or offer_number > shift.offers_made { fail error.not_found() }
  fail error.conflict("That handover was withdrawn.", code: "handover_withdrawn")
}

// Opens the shift again. This is also how the incoming operator declines it.
pub fn withdraw(edit state: State, tx: Tx, number: Int, offer_number: Int) {
  var shift = error.found(state.shifts.get(number))
  pending = pending_offer(shift, offer_number)
  if not acts_for_shift(tx, shift) and tx.user_id != pending.to {
    fail error.forbidden(
      "Only its two operators or a supervisor can withdraw a handover.",
      code: "not_your_shift",
    )
  }

  shift.stage = :open
  state.shifts.put(number, shift)
}
