// Records, corrects, moves and voids entries, and approves losses. `State.rules` stops a bad
// change, but it can't see what was asked for. So the claims here say that just that is saved, and
// that a good request isn't refused.
import error
import json { Json }
import server/saved_state { Tx }
import ./handover
import ./people { supervisor_role }
import ./records {
  Approval, Correction, Entry, Kind, Move, Note, Reason, Stamp, TankName, Voiding, Volume,
}
import ./state { State }
import ./stock

const max_entries = 10_000  // in one shift
const max_corrections = 10
const max_moves = 10

pub data NewEntry is Json { kind: Kind, tank: TankName, litres: Volume, note: Note = "" }
  where kind is not :loss or not note.is_blank(), "needs a note that says what happened"

pub data NewCorrection is Json { litres: Volume, reason: Reason }
pub data NewMove is Json { tank: TankName, reason: Reason }
pub data NewVoiding is Json { reason: Reason }

// The loss as the supervisor read it. It may have been corrected or moved since.
pub data NewApproval { litres: Volume, tank: TankName? }
pub NewApproval is Json { null_is_none = false }

fn is_full(state: State, shift: Int) -> Bool { state.entries.count_under(shift) >= max_entries }

// A full shift still takes the dips that it lacks, or it could never be handed over.
fn is_needed_dip(state: State, new: NewEntry) -> Bool {
  new.kind is :dip
    and state.current_balances()
      .any(balance => balance.name == new.tank and balance.closing_dip is none)
}

fn unknown_tank() -> error.Error {
  error.new(422, "There's no tank with that name.", code: "unknown_tank")
}

// Returns the new entry's number.
pub fn record(edit state: State, tx: Tx, shift: Int, new: NewEntry) -> Int {
  claim if succeeds {
    (old state).entries.row((shift, result)) is none
      and state.entries.differs_only_at((old state).entries, (shift, result))
      and state.entries.row((shift, result)) is some(entry)
      and is_as_sent(entry, new)
  }

  // The harm to rule out is a handover on a dip that was taken before the stock last moved.
  // `listed` is what the tanks' figures are worked out from.
  claim if succeeds
      and (old state).is_valid()
      and state.entries.all().under(shift).to_list() returns _
      and state.entries.all().under(shift).values() returns listed {
    shift == state.current_shift
      and stock.closing_dip_of(listed, new.tank)
        == if new.kind is :dip { some(new.litres) } else { none }
  }

  claim if is_open(old state, shift)
      and (old state).tanks.row(new.tank) is not none
      and (old state).entries.count_in(:under(shift)) < 10_000 {
    succeeds
  }

  _ = state.open_shift(shift)
  if not state.tanks.has(new.tank) { fail unknown_tank() }

  number = state.entries.count_under(shift) + 1
  if number > max_entries and not is_needed_dip(state, new) {
    fail error.conflict("This shift is full. Dip the tanks, and hand it over.", code: "shift_full")
  }

  state.entries.insert((shift, number), Entry {
    kind: new.kind,
    original_tank: new.tank,
    original_litres: new.litres,
    note: new.note,
    recorded: Stamp { by: tx.user_id, at: tx.now },
  })

  proof if (old state).is_valid() { highest_number_is_last(state, shift, number) }
  number
}

fn entry_void() -> error.Error { error.conflict("That entry is void.", code: "entry_void") }

// Returns an entry, or fails if the caller can't correct, move or void it.
fn entry_to_amend(state: State, tx: Tx, shift: Int, number: Int) -> Entry {
  // This is in place of the usual advice to withdraw the offer, which not everyone can follow.
  if state.shifts.get(shift) is some(current)
      and current.stage is :offered(pending)
      and not handover.can_withdraw(tx, current, pending)
      and is_full(state, shift) {
    fail error.conflict("This shift is on offer, so it can't change.", code: "handover_pending")
  }

  operator = state.open_shift(shift).operator
  entry = error.found(state.entries.get((shift, number)))
  if tx.user_id != entry.recorded.by and tx.user_id != operator and tx.role < supervisor_role {
    fail error.forbidden(
      "Only its author, the shift's operator or a supervisor can amend an entry.",
      code: "not_your_entry",
    )
  }

  if entry.voided is not none { fail entry_void() }

  entry
}

// Returns what to tell someone whose entry has had all of its corrections, or all of its moves.
fn limit_message(state: State, shift: Int) -> error.Sentence {
  if is_full(state, shift) {
    return "This entry takes no more changes of that kind, and the shift is full."
  }

  "Void this entry, and make a new one."
}

fn has_corrections_left(entry: Entry) -> Bool { entry.corrections.size < max_corrections }

pub fn correct(edit state: State, tx: Tx, shift: Int, number: Int, new: NewCorrection) {
  claim state.entries.differs_only_at((old state).entries, (shift, number))
  claim if succeeds {
    (old state).entries.row((shift, number)) is some(was)
      and state.entries.row((shift, number)) is some(entry)
      and entry.corrections.size == was.corrections.size + 1
      and entry.corrections.last()?.reason == new.reason
      and entry.litres() == new.litres
      and entry.voided is none
      and not entry.is_approved
  }

  claim if may_amend(old state, tx, shift, number)
      and (old state).entries.row((shift, number)) is some(was)
      and was.corrections.size < 10 {
    succeeds
  }

  var entry = entry_to_amend(state, tx, shift, number)
  if not has_corrections_left(entry) {
    fail error.conflict(limit_message(state, shift), code: "too_many_corrections")
  }

  recorded = Stamp { by: tx.user_id, at: tx.now }
  entry.corrections.push(Correction { litres: new.litres, reason: new.reason, recorded })
  entry.is_approved = false
  state.entries.put((shift, number), entry)
}

// Returns whether a full shift has taken a dip past its limit that's now against this tank.
fn has_extra_dip(state: State, shift: Int, tank: Str) -> Bool {
  claim result == any number in 10_001..state.entries.count_in(:under(shift)) + 1 {
    state.entries.row((shift, number)) is some(entry) and entry.tank() == tank
  }

  for number in max_entries + 1..state.entries.count_under(shift) + 1 {
    if state.entries.get((shift, number)) is some(entry) and entry.tank() == tank { return true }
  }

  false
}

// Puts an entry against another tank. Its key stays, and so does its place among the others.
pub fn move(edit state: State, tx: Tx, shift: Int, number: Int, new: NewMove) {
  claim state.entries.differs_only_at((old state).entries, (shift, number))
  claim if succeeds {
    (old state).entries.row((shift, number)) is some(was)
      and state.entries.row((shift, number)) is some(entry)
      and entry == Entry { ..was, moves: entry.moves, is_approved: false }
      and entry.moves.size == was.moves.size + 1
      and entry.moves.last()?.reason == new.reason
      and entry.tank() == new.tank
  }

  claim succeeds == may_move(old state, tx, shift, number, new.tank)

  var entry = entry_to_amend(state, tx, shift, number)
  if not state.tanks.has(new.tank) { fail unknown_tank() }
  if entry.tank() == new.tank {
    fail error.conflict("That entry is already against that tank.", code: "same_tank")
  }

  if entry.moves.size >= max_moves {
    fail error.conflict(limit_message(state, shift), code: "too_many_moves")
  }

  // Moving a dip away makes room for another. That would never end if one tank could take them all.
  if number > max_entries and has_extra_dip(state, shift, new.tank) {
    message: error.Sentence = if has_corrections_left(entry) {
      "This shift is full, and that tank has its closing dip. Correct the volume instead."
    } else {
      "This shift is full, and that tank has its closing dip."
    }

    fail error.conflict(message, code: "shift_full")
  }

  recorded = Stamp { by: tx.user_id, at: tx.now }
  entry.moves.push(Move { tank: new.tank, reason: new.reason, recorded })
  entry.is_approved = false  // What a supervisor approved was a loss from the other tank.
  state.entries.put((shift, number), entry)
}

pub fn void(edit state: State, tx: Tx, shift: Int, number: Int, new: NewVoiding) {
  claim state.entries.differs_only_at((old state).entries, (shift, number))
  claim if succeeds {
    state.entries.row((shift, number)) is some(entry)
      and entry.voided?.reason == new.reason
      and (old state).entries.row((shift, number)) is some(was)
      and entry == Entry { ..was, voided: entry.voided, is_approved: false }
  }

  claim succeeds == (may_amend(old state, tx, shift, number) and number <= 10_000)

  var entry = entry_to_amend(state, tx, shift, number)

  // This is a dip that a full shift lacked. Voiding it would make room for another, without end.
  if number > max_entries {
    message: error.Sentence = if has_corrections_left(entry) {
      "This shift is full, so this dip can only be corrected."
    } else {
      "This shift is full, so this entry has to stay."
    }

    fail error.conflict(message, code: "shift_full")
  }

  entry.voided = Voiding { reason: new.reason, recorded: Stamp { by: tx.user_id, at: tx.now } }
  entry.is_approved = false
  state.entries.put((shift, number), entry)
}

pub fn approve(edit state: State, tx: Tx, shift: Int, number: Int, new: NewApproval) {
  claim state.entries.differs_only_at((old state).entries, (shift, number))
  claim if succeeds {
    (old state).entries.row((shift, number)) is some(was)
      and state.entries.row((shift, number)) is some(entry)
      and entry.approvals.last()?.litres == new.litres
      and entry == Entry { ..was, approvals: entry.approvals, is_approved: true }
  }

  // The harm to rule out is writing off stock that the supervisor didn't mean to.
  claim if succeeds {
    state.entries.row((shift, number)) is some(entry)
      and entry.litres() == new.litres
      and can_only_mean(new, entry, entry.tank())
  }

  claim succeeds == may_approve(old state, tx, shift, number, new)

  if tx.role < supervisor_role { fail error.forbidden() }
  _ = state.open_shift(shift)
  var entry = error.found(state.entries.get((shift, number)))
  if entry.kind is not :loss {
    fail error.conflict("Only a loss can be approved.", code: "not_a_loss")
  }

  if entry.voided is not none { fail entry_void() }
  if entry.recorded.by == tx.user_id
      or entry.corrections.any(it => it.recorded.by == tx.user_id)
      or entry.moves.any(it => it.recorded.by == tx.user_id) {
    fail error.forbidden(
      "Nobody approves a loss that they recorded, corrected or moved.",
      code: "own_loss",
    )
  }

  if entry.is_approved {
    fail error.conflict("That loss is already approved.", code: "already_approved")
  }

  if entry.litres() != new.litres {
    fail error.conflict("That isn't the loss's present volume.", code: "loss_changed")
  }

  if new.tank is none and not entry.moves.is_empty() {
    fail error.conflict("That loss has been moved, so name its tank.", code: "loss_changed")
  }

  if new.tank is some(tank) and tank != entry.tank() {
    fail error.conflict("That isn't the loss's present tank.", code: "loss_changed")
  }

  recorded = Stamp { by: tx.user_id, at: tx.now }
  entry.approvals.push(Approval { litres: new.litres, recorded })
  entry.is_approved = true
  state.entries.put((shift, number), entry)
}

// ## The terms of the claims

spec fn is_as_sent(entry: Entry, new: NewEntry) -> Bool {
  entry.kind == new.kind
    and entry.original_tank == new.tank
    and entry.original_litres == new.litres
    and entry.note == new.note
    and entry.corrections.is_empty()
    and entry.moves.is_empty()
    and entry.voided is none
    and entry.approvals.is_empty()
    and not entry.is_approved
}

spec fn is_open(state: State, shift: Int) -> Bool { state.shifts.row(shift)?.stage == :open }

spec fn may_amend(state: State, tx: Tx, shift: Int, number: Int) -> Bool {
  entry = state.entries.row((shift, number)) else return false
  is_open(state, shift)
    and entry.voided is none
    and (entry.recorded.by == tx.user_id
      or state.shifts.row(shift)?.operator == tx.user_id
      or tx.role >= supervisor_role)
}

spec fn may_move(state: State, tx: Tx, shift: Int, number: Int, tank: Text) -> Bool {
  entry = state.entries.row((shift, number)) else return false
  may_amend(state, tx, shift, number)
    and state.tanks.row(tank) is not none
    and entry.tank() != tank
    and entry.moves.size < 10
    and (number <= 10_000 or not has_extra_dip(state, shift, tank))
}

spec fn may_approve(state: State, tx: Tx, shift: Int, number: Int, new: NewApproval) -> Bool {
  entry = state.entries.row((shift, number)) else return false
  is_open(state, shift)
    and tx.role >= supervisor_role
    and entry.kind is :loss
    and entry.voided is none
    and not entry.is_approved
    and entry.litres() == new.litres
    and (if new.tank is some(named) { named == entry.tank() } else { entry.moves.is_empty() })
    and entry.recorded.by != tx.user_id
    and (every correction in entry.corrections { correction.recorded.by != tx.user_id })
    and (every made in entry.moves { made.recorded.by != tx.user_id })
}

// A supervisor who names no tank may have read the loss at any time since it was recorded.
spec fn can_only_mean(new: NewApproval, loss: Entry, tank: Str) -> Bool {
  if new.tank is some(named) { return named == tank }
  loss.original_tank == tank and every made in loss.moves { made.tank == tank }
}

// A walk's `values` don't say whose they are, so this goes by way of `to_list`. Either one panics
// after four billion rows, which is why the claims suppose that they return.
proof fn highest_number_is_last(state: State, shift: Int, number: Int) {
  require state.entries.row((shift, number)) is not none
  require every later: Int {
    if later > number { state.entries.row((shift, later)) is none }
  }

  claim if state.entries.all().under(shift).to_list() returns _
      and state.entries.all().under(shift).values() returns listed {
    listed.last() == state.entries.row((shift, number))
  }

  if state.entries.all().under(shift).to_list() returns rows
      and state.entries.all().under(shift).values() returns listed {
    prove rows.size == listed.size
    prove every i in 0..rows.size { rows[i].1 == listed[i] }
    prove every i in 0..rows.size { state.entries.row(rows[i].0) == some(rows[i].1) }
    prove any row in rows { row.0 == (shift, number) }

    // The rows are in the order of their keys, so the highest number is at the end.
    prove every i in 0..rows.size, j in 0..i { rows[j].0 < rows[i].0 }
    prove rows[rows.size - 1].0 == (shift, number)
  }
}
