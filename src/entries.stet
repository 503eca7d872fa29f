// Records, corrects, moves and voids entries, and approves losses. `State.rules` stops a bad
// change, but it can't see what was asked for. So the claims here say that just that is saved, and
// that a good request isn't refused. full_shift.stet has what's different once a shift is full.
import error
import json { Json }
import server/saved_state { Tx }
import ./full_shift
import ./people { supervisor_role }
import ./records {
  Approval, Correction, Entry, Kind, Move, Note, Reason, Stamp, TankName, Voiding, Volume,
}
import ./state { State }
import ./stock

// The claims spell out these tens, and a full shift's 10,000, as README.md promises them. If they
// used the constants, a slip in one would change the claim too, and its proof would still pass.
const max_corrections = 10
const max_moves = 10

pub data NewEntry is Json { kind: Kind, tank: TankName, litres: Volume, note: Note = "" }
  where kind is not :loss or not note.is_blank(), "needs a note that says what happened"

pub data NewCorrection is Json { litres: Volume, reason: Reason }
pub data NewMove is Json { tank: TankName, reason: Reason }
pub data NewVoiding is Json { reason: Reason }

// The loss as the supervisor read it. It may have been corrected or moved since.
pub data NewApproval { litres: Volume, tank: TankName? }
pub NewApproval is Json { null_is_none = false }

fn unknown_tank() -> error.Error {
  error.new(422, "There's no tank with that name.", code: "unknown_tank")
}

// Returns the new entry's number.
pub fn record(edit state: State, tx: Tx, shift: Int, new: NewEntry) -> Int {
  claim if succeeds {
    (old state).entries.row((shift, result)) is none
      and state.entries.differs_only_at((old state).entries, (shift, result))
      and state.entries.row((shift, result)) is some(entry)
      and is_as_sent(entry, new)
  }

  // The harm to rule out is a handover on a dip that was taken before the stock last moved.
  // `listed` is what the tanks' figures are worked out from.
  claim if succeeds
      and (old state).is_valid()
      and state.entries.all().under(shift).to_list() returns _
      and state.entries.all().under(shift).values() returns listed {
    shift == state.current_shift
      and stock.closing_dip_of(listed, new.tank)
        == if new.kind is :dip { some(new.litres) } else { none }
  }

  claim if is_open(old state, shift)
      and (old state).tanks.row(new.tank) is not none
      and (old state).entries.count_in(:under(shift)) < 10_000 {
    succeeds
  }

  _ = state.open_shift(shift)
  if not state.tanks.has(new.tank) { fail unknown_tank() }
  full_shift.check_room(state, shift, new.kind, new.tank)

  number = state.entries.count_under(shift) + 1
  state.entries.insert((shift, number), Entry {
    kind: new.kind,
    original_tank: new.tank,
    original_litres: new.litres,
    note: new.note,
    recorded: Stamp.of_caller(tx),
  })

  proof if (old state).is_valid() { highest_number_is_last(state, shift, number) }
  number
}

fn entry_void() -> error.Error { error.conflict("That entry is void.", code: "entry_void") }

// Returns an entry, or fails if the caller can't correct, move or void it.
fn entry_to_amend(state: State, tx: Tx, shift: Int, number: Int) -> Entry {
  operator = state.open_shift(shift, full_shift.on_offer_message(state, tx, shift)).operator
  entry = error.found(state.entries.get((shift, number)))
  if tx.user_id != entry.recorded.by and tx.user_id != operator and tx.role < supervisor_role {
    fail error.forbidden(
      "Only its author, the shift's operator or a supervisor can amend an entry.",
      code: "not_your_entry",
    )
  }

  if entry.voided is not none { fail entry_void() }

  entry
}

// Returns what to tell someone whose entry has had all of its corrections, or all of its moves.
fn used_up_message(state: State, shift: Int) -> error.Sentence {
  full_shift.used_up_message(state, shift) else "Void this entry, and make a new one."
}

fn has_corrections_left(entry: Entry) -> Bool { entry.corrections.size < max_corrections }

pub fn correct(edit state: State, tx: Tx, shift: Int, number: Int, new: NewCorrection) {
  claim state.entries.differs_only_at((old state).entries, (shift, number))
  claim if succeeds {
    (old state).entries.row((shift, number)) is some(was)
      and state.entries.row((shift, number)) is some(entry)
      and entry.corrections.size == was.corrections.size + 1
      and entry.corrections.last()?.reason == new.reason
      and entry.litres() == new.litres
      and entry.voided is none
      and not entry.is_approved
  }

  claim if may_amend(old state, tx, shift, number)
      and (old state).entries.row((shift, number)) is some(was)
      and was.corrections.size < 10 {
    succeeds
  }

  var entry = entry_to_amend(state, tx, shift, number)
  if not has_corrections_left(entry) {
    fail error.conflict(used_up_message(state, shift), code: "too_many_corrections")
  }

  recorded = Stamp.of_caller(tx)
  entry.corrections.push(Correction { litres: new.litres, reason: new.reason, recorded })
  entry.is_approved = false
  state.entries.put((shift, number), entry)
}

// Puts an entry against another tank. Its key stays, and so does its place among the others.
pub fn move(edit state: State, tx: Tx, shift: Int, number: Int, new: NewMove) {
  claim state.entries.differs_only_at((old state).entries, (shift, number))
  claim if succeeds {
    (old state).entries.row((shift, number)) is some(was)
      and state.entries.row((shift, number)) is some(entry)
      and entry == Entry { ..was, moves: entry.moves, is_approved: false }
      and entry.moves.size == was.moves.size + 1
      and entry.moves.last()?.reason == new.reason
      and entry.tank() == new.tank
  }

  claim succeeds == may_move(old state, tx, shift, number, new.tank)

  var entry = entry_to_amend(state, tx, shift, number)
  if not state.tanks.has(new.tank) { fail unknown_tank() }
  if entry.tank() == new.tank {
    fail error.conflict("That entry is already against that tank.", code: "same_tank")
  }

  if entry.moves.size >= max_moves {
    fail error.conflict(used_up_message(state, shift), code: "too_many_moves")
  }

  full_shift.check_move(state, shift, number, new.tank, can_correct: has_corrections_left(entry))

  recorded = Stamp.of_caller(tx)
  entry.moves.push(Move { tank: new.tank, reason: new.reason, recorded })
  entry.is_approved = false  // What a supervisor approved was a loss from the other tank.
  state.entries.put((shift, number), entry)
}

pub fn void(edit state: State, tx: Tx, shift: Int, number: Int, new: NewVoiding) {
  claim state.entries.differs_only_at((old state).entries, (shift, number))
  claim if succeeds {
    state.entries.row((shift, number)) is some(entry)
      and entry.voided?.reason == new.reason
      and (old state).entries.row((shift, number)) is some(was)
      and entry == Entry { ..was, voided: entry.voided, is_approved: false }
  }

  claim succeeds == (may_amend(old state, tx, shift, number) and number <= 10_000)

  var entry = entry_to_amend(state, tx, shift, number)
  full_shift.check_voiding(number, can_correct: has_corrections_left(entry))

  entry.voided = Voiding { reason: new.reason, recorded: Stamp.of_caller(tx) }
  entry.is_approved = false
  state.entries.put((shift, number), entry)
}

pub fn approve(edit state: State, tx: Tx, shift: Int, number: Int, new: NewApproval) {
  claim state.entries.differs_only_at((old state).entries, (shift, number))
  claim if succeeds {
    (old state).entries.row((shift, number)) is some(was)
      and state.entries.row((shift, number)) is some(entry)
      and entry.approvals.last()?.litres == new.litres
      and entry == Entry { ..was, approvals: entry.approvals, is_approved: true }
  }

  // The harm to rule out is writing off stock that the supervisor didn't mean to.
  claim if succeeds {
    state.entries.row((shift, number)) is some(entry)
      and entry.litres() == new.litres
      and can_only_mean(new, entry, entry.tank())
  }

  claim succeeds == may_approve(old state, tx, shift, number, new)

  if tx.role < supervisor_role { fail error.forbidden() }
  _ = state.open_shift(shift)
  var entry = error.found(state.entries.get((shift, number)))
  if entry.kind is not :loss {
    fail error.conflict("Only a loss can be approved.", code: "not_a_loss")
  }

  if entry.voided is not none { fail entry_void() }
  if entry.recorded.by == tx.user_id
      or entry.corrections.any(it => it.recorded.by == tx.user_id)
      or entry.moves.any(it => it.recorded.by == tx.user_id) {
    fail error.forbidden(
      "Nobody approves a loss that they recorded, corrected or moved.",
      code: "own_loss",
    )
  }

  if entry.is_approved {
    fail error.conflict("That loss is already approved.", code: "already_approved")
  }

  if entry.litres() != new.litres {
    fail error.conflict("That isn't the loss's present volume.", code: "loss_changed")
  }

  if new.tank is none and not entry.moves.is_empty() {
    fail error.conflict("That loss has been moved, so name its tank.", code: "loss_changed")
  }

  if new.tank is some(tank) and tank != entry.tank() {
    fail error.conflict("That isn't the loss's present tank.", code: "loss_changed")
  }

  recorded = Stamp.of_caller(tx)
  entry.approvals.push(Approval { litres: new.litres, recorded })
  entry.is_approved = true
  state.entries.put((shift, number), entry)
}

// ## The terms of the claims

spec fn is_as_sent(entry: Entry, new: NewEntry) -> Bool {
  entry.kind == new.kind
    and entry.original_tank == new.tank
    and entry.original_litres == new.litres
    and entry.note == new.note
    and entry.corrections.is_empty()
    and entry.moves.is_empty()
    and entry.voided is none
    and entry.approvals.is_empty()
    and not entry.is_approved
}

spec fn is_open(state: State, shift: Int) -> Bool { state.shifts.row(shift)?.stage == :open }

spec fn may_amend(state: State, tx: Tx, shift: Int, number: Int) -> Bool {
  entry = state.entries.row((shift, number)) else return false
  is_open(state, shift)
    and entry.voided is none
    and (entry.recorded.by == tx.user_id
      or state.shifts.row(shift)?.operator == tx.user_id
      or tx.role >= supervisor_role)
}

spec fn may_move(state: State, tx: Tx, shift: Int, number: Int, tank: Text) -> Bool {
  entry = state.entries.row((shift, number)) else return false
  may_amend(state, tx, shift, number)
    and state.tanks.row(tank) is not none
    and entry.tank() != tank
    and entry.moves.size < 10
    and (number <= 10_000 or not full_shift.has_extra_dip(state, shift, tank))
}

spec fn may_approve(state: State, tx: Tx, shift: Int, number: Int, new: NewApproval) -> Bool {
  entry = state.entries.row((shift, number)) else return false
  is_open(state, shift)
    and tx.role >= supervisor_role
    and entry.kind is :loss
    and entry.voided is none
    and not entry.is_approved
    and entry.litres() == new.litres
    and (if new.tank is some(named) { named == entry.tank() } else { entry.moves.is_empty() })
    and entry.recorded.by != tx.user_id
    and (every correction in entry.corrections { correction.recorded.by != tx.user_id })
    and (every made in entry.moves { made.recorded.by != tx.user_id })
}

// A supervisor who names no tank may have read the loss at any time since it was recorded.
spec fn can_only_mean(new: NewApproval, loss: Entry, tank: Str) -> Bool {
  if new.tank is some(named) { return named == tank }
  loss.original_tank == tank and every made in loss.moves { made.tank == tank }
}

// A walk's `values` don't say whose they are, so this goes by way of `to_list`. Either one panics
// after four billion rows, which is why the claims suppose that they return.
proof fn highest_number_is_last(state: State, shift: Int, number: Int) {
  require state.entries.row((shift, number)) is not none
  require every later: Int {
    if later > number { state.entries.row((shift, later)) is none }
  }

  claim if state.entries.all().under(shift).to_list() returns _
      and state.entries.all().under(shift).values() returns listed {
    listed.last() == state.entries.row((shift, number))
  }

  if state.entries.all().under(shift).to_list() returns rows
      and state.entries.all().under(shift).values() returns listed {
    prove rows.size == listed.size
    prove every i in 0..rows.size { rows[i].1 == listed[i] }
    prove every i in 0..rows.size { state.entries.row(rows[i].0) == some(rows[i].1) }
    prove any row in rows { row.0 == (shift, number) }

    // The rows are in the order of their keys, so the highest number is at the end.
    prove every i in 0..rows.size, j in 0..i { rows[j].0 < rows[i].0 }
    prove rows[rows.size - 1].0 == (shift, number)
  }
}
