// These tests break each rule in `State.rules` on purpose. The routes never do, so nothing else
// would notice if a rule were weakened or removed. They're in the order of the rules.
import ./records { Approval, Correction, Kind, Move, Note, Voiding, Volume }
import ./samples { new_entry, new_offer, new_tank, stamp }
import ./shifts { Acceptance, Offer, Stage }

// ## Edits that skip the routes' checks
// Unless they're told otherwise, they're to the tank alum, to shift 1 and to its entry 1.

// Edits the tank, and keeps nothing of what it replaces.
fn State.overwrite_tank(edit self, make_edit: fn(edit Tank)) {
  expect @tanks.update("alum", make_edit)
}

// Edits the tank, and puts what it replaces in its history.
fn State.edit_tank(edit self, make_edit: fn(edit Tank)) {
  was = @tanks.get("alum") else panic("the tank has been set up")
  @tank_history.insert(("alum", @tank_history.count_under("alum") + 1), was)
  @overwrite_tank(make_edit)
}

fn State.force_entry(edit self, kind: Kind, litres: Volume, shift: Int = 1, by: Str = "ann") {
  @entries.insert((shift, @entries.count_under(shift) + 1), new_entry(kind, litres, by: by))
}

fn State.edit_entry(edit self, make_edit: fn(edit Entry)) {
  expect @entries.update((1, 1), make_edit)
}

fn State.force_correction(edit self, recorded: Stamp) {
  @edit_entry(it => it.corrections.push(Correction { litres: 9, reason: "Misread", recorded }))
}

fn State.force_move(edit self, recorded: Stamp, tank: Str = "hypo") {
  @edit_entry(it => it.moves.push(Move { tank, reason: "Wrong tank", recorded }))
}

fn State.force_voiding(edit self, recorded: Stamp) {
  @edit_entry(it => it.voided = Voiding { reason: "Twice", recorded })
}

fn State.force_approval(edit self, recorded: Stamp, litres: Volume = 10) {
  @edit_entry(loss => {
    loss.approvals.push(Approval { litres, recorded })
    loss.is_approved = true
  })
}

fn State.force_cancellation(edit self) { @edit_entry(loss => loss.is_approved = false) }

fn State.edit_shift(edit self, make_edit: fn(edit Shift)) { expect @shifts.update(1, make_edit) }

fn State.force_offer(edit self, offer: Offer) {
  @edit_shift(shift => shift = Shift { ..shift, offers_made: offer.number, stage: :offered(offer) })
}

fn State.force_withdrawal(edit self) { @edit_shift(shift => shift.stage = :open) }

fn State.force_acceptance(edit self, by: Str) {
  some(:offered(offer)) = @shifts.get(1)?.stage else panic("shift 1 is on offer")
  balances = @current_balances()
  if balances[0].closing_dip is some(dip) {
    @overwrite_tank(tank => tank = Tank { ..tank, opening_stock: dip, is_carried_over: true })
  }

  @edit_shift(shift => shift.stage = :accepted(Acceptance { offer, accepted: stamp(by), balances }))
  @start_next_shift(by, Moment.epoch())
}

// ## States to begin from

// Only this module can build a State, so other files' tests begin with this one.
pub fn empty_state() -> State { State {} }

fn with_tank() -> State {
  var state = State {}
  state.tanks.insert("alum", new_tank())
  state
}

fn with_second_tank(take state: State) -> State {
  state.tanks.insert("hypo", new_tank())
  state
}

// Returns a State in which Ann has dosed 10 litres in shift 1.
fn with_dose() -> State {
  var state = with_tank()
  state.start_next_shift("ann", Moment.epoch())
  state.force_entry(:dose, 10)
  state
}

fn new_loss(by: Str = "ann", note: Note = "Split hose") -> Entry {
  Entry { ..new_entry(:loss, 10, by: by), note }
}

// Returns a State in which `by` has recorded a loss of 10 litres, as shift 1's only entry.
fn with_loss(by: Str = "ann") -> State {
  var state = with_dose()
  state.entries.put((1, 1), new_loss(by))
  state
}

fn with_approved_loss() -> State {
  var state = with_loss()
  state.force_approval(stamp("sam"))
  state
}

// Returns a State in which the tank has been dipped, and shift 1 is on offer.
fn with_offer(dip: Volume = 91, by: Str = "ann", to: Str = "bo") -> State {
  var state = with_dose()
  state.force_entry(:dip, dip)
  state.force_offer(new_offer(by, to))
  state
}

// ## Finding the broken rule

// Returns the first rule that this edit breaks when `who` makes it, or none if it's allowed.
fn broken_rule(before: State, who: Str, make_edit: fn(edit State)) -> Text? {
  var after = copy before, tx = samples.tx_of(who)
  make_edit(edit after)
  saved_state.run_rules(before, after, edit tx)
  tx.broken_rule.map(rule => "{rule.text()}")
}

fn broken_by_offering(by: Str, to: Str) -> Text? {
  broken_rule(with_dose(), by, state => state.force_offer(new_offer(by, to)))
}

fn broken_by_accepting(before: State, who: Str) -> Text? {
  broken_rule(before, who, state => state.force_acceptance(who))
}

// Returns the rule that Bo breaks by accepting shift 1, with this edit to the record of that.
fn broken_by_recording(make_edit: fn(edit Acceptance)) -> Text? {
  broken_rule(with_offer(), "bo", state => {
    state.force_acceptance("bo")
    state.edit_shift(shift => if edit shift.stage is :accepted(it) { make_edit(edit it) })
  })
}

// Returns the rule that Bo breaks by accepting shift 1, and then making this edit.
fn broken_by_taking_over(before: State, make_edit: fn(edit State)) -> Text? {
  broken_rule(before, "bo", state => {
    state.force_acceptance("bo")
    make_edit(edit state)
  })
}

// Returns stamps that `who` mustn't leave: one with another's name, and one with another time.
fn false_stamps(who: Str) -> List<Stamp> {
  [stamp("cy"), Stamp { by: who, at: Moment.epoch() + 1ms }]
}

// ## Tanks

test "only a supervisor sets up a tank" (is_supervisor: Bool) {
  who = if is_supervisor { "sam" } else { "ann" }
  rule: Text? = if is_supervisor { none } else { "only_supervisor_sets_up_tanks" }
  expect broken_rule(with_tank(), who, state => state.tanks.insert("hypo", new_tank())) == rule
  expect broken_rule(with_tank(), who, state => state.edit_tank(tank => tank.tolerance = 9)) == rule
}

test "a handover can't change a tolerance" {
  broken = broken_rule(with_offer(), "bo", state => {
    state.force_acceptance("bo")
    state.edit_tank(tank => tank.tolerance = 50)
  })

  expect broken == "only_supervisor_sets_up_tanks"
}

test "stock that was carried over stays as it is" {
  rule = "carried_stock_stays"
  var carried = with_offer()
  carried.force_acceptance("bo")
  expect broken_rule(with_dose(), "sam", s => s.edit_tank(tank => tank.opening_stock = 5)) is none
  expect broken_rule(carried, "sam", s => s.edit_tank(tank => tank.opening_stock = 5)) == rule
  expect broken_rule(carried, "sam", s => s.edit_tank(tank => tank.is_carried_over = false)) == rule
  expect broken_rule(carried, "sam", s => s.tanks.remove("alum")) == rule
}

test "a tank keeps its chemical, and only a handover carries its stock over" {
  rule = "tanks_keep_their_meaning"
  carried = Tank { ..new_tank(), is_carried_over: true }
  expect broken_rule(with_dose(), "sam", s => s.edit_tank(tank => tank.chemical = "Lime")) == rule
  expect broken_rule(with_dose(), "sam", s => s.tanks.put("alum", carried)) == rule
  expect broken_rule(with_dose(), "sam", s => s.tanks.insert("hypo", carried)) == rule
}

test "opening stock stays as it is while a shift is on offer" {
  rule = "offered_stock_stays"
  expect broken_rule(with_offer(), "sam", s => s.edit_tank(tank => tank.opening_stock = 5)) == rule
  expect broken_rule(with_offer(), "sam", s => s.edit_tank(tank => tank.tolerance = 5)) is none
  expect broken_rule(with_offer(), "sam", s => s.tanks.insert("hypo", new_tank())) is none
}

test "a tank names who last changed it" {
  rule = "tanks_are_signed"
  for configured in false_stamps("sam") {
    tank = Tank { ..new_tank(), configured }
    expect broken_rule(with_tank(), "sam", s => s.tanks.insert("hypo", tank)) == rule
    expect broken_rule(with_tank(), "sam", s => s.tanks.put("alum", tank)) == rule

    // Nor may a change keep the stamp of the one before it.
    var before = State {}
    before.tanks.insert("alum", tank)
    expect broken_rule(before, "sam", s => s.edit_tank(it => it.tolerance = 9)) == rule
  }
}

test "a tolerance names who set it" {
  rule = "tolerances_are_signed"
  unsigned = Tank { ..new_tank(), tolerance_set: none }
  for tank in false_stamps("sam").map(it => Tank { ..unsigned, tolerance_set: it }) + [unsigned] {
    expect broken_rule(with_tank(), "sam", s => s.tanks.insert("hypo", tank)) == rule

    // The name changes when the tolerance does, and only then.
    var before = State {}
    before.tanks.insert("alum", tank)
    expect broken_rule(before, "sam", s => s.edit_tank(it => it.opening_stock = 5)) is none
    expect broken_rule(before, "sam", s => s.edit_tank(it => it.tolerance = 9)) == rule
    expect broken_rule(before, "sam", s => s.edit_tank(it => it = new_tank())) == rule
    widened = Tank { ..new_tank(), tolerance: 9 }
    expect broken_rule(before, "sam", s => s.edit_tank(it => it = widened)) is none
  }
}

test "a change to a tank keeps what it replaced" {
  rule = "replaced_tanks_are_kept"
  var before = with_tank()
  for _ in 0..2 {
    expect broken_rule(before, "sam", s => s.edit_tank(it => it.opening_stock = 5)) is none
    expect broken_rule(before, "sam", s => s.overwrite_tank(it => it.opening_stock = 5)) == rule
    expect broken_rule(before, "sam", s => s.overwrite_tank(it => it.tolerance = 5)) == rule
    before.edit_tank(tank => tank.opening_stock = 60)
  }
}

test "a tank's history is true, and never changes" {
  rule = "tank_history_is_true"
  var before = with_tank()
  before.edit_tank(tank => tank.opening_stock = 60)
  latest = try before.tanks.get("alum")
  expect broken_rule(before, "sam", s => s.tank_history.remove(("alum", 1))) == rule
  expect broken_rule(before, "sam", s => s.tank_history.put(("alum", 1), latest)) == rule
  expect broken_rule(before, "sam", s => s.tank_history.put(("alum", 2), new_tank())) == rule
}

// ## Entries

test "an entry is only ever added to" {
  rule = "entries_are_only_added_to"
  correction = Correction { litres: 9, reason: "Misread", recorded: stamp("ann") }
  voiding = Voiding { reason: "Twice", recorded: stamp("ann") }
  var before = with_dose()
  before.edit_entry(dose => dose.corrections.push(correction))

  expect broken_rule(before, "ann", s => s.edit_entry(dose => dose.corrections.push(correction)))
    is none
  expect broken_rule(before, "ann", s => s.edit_entry(dose => dose.voided = voiding)) is none
  expect broken_rule(before, "ann", s => s.entries.remove((1, 1))) == rule
  expect broken_rule(before, "ann", s => s.edit_entry(dose => dose.original_litres = 9)) == rule
  expect broken_rule(before, "ann", s => s.edit_entry(dose => dose.recorded.by = "bo")) == rule
  expect broken_rule(before, "ann", s => s.edit_entry(dose => dose.corrections.clear())) == rule

  before.edit_entry(dose => dose.voided = voiding)
  expect broken_rule(before, "ann", s => s.edit_entry(dose => dose.voided = none)) == rule
}

test "no move is ever hidden, and none changes an entry's kind or place" {
  rule = "entries_are_only_added_to"
  var before = with_second_tank(with_dose())
  before.force_move(stamp("ann"))
  expect broken_rule(before, "ann", s => s.force_move(stamp("ann"), "alum")) is none
  expect broken_rule(before, "ann", s => s.edit_entry(it => it.moves.clear())) == rule
  expect broken_rule(before, "ann", s => s.edit_entry(it => it.moves[0].tank = "alum")) == rule
  expect broken_rule(before, "ann", s => s.edit_entry(it => it.moves[0].reason = "Other")) == rule
  expect broken_rule(before, "ann", s => s.edit_entry(it => it.original_tank = "hypo")) == rule

  as_another_kind = broken_rule(before, "ann", state => {
    state.force_move(stamp("ann"), "alum")
    state.edit_entry(dose => dose.kind = :delivery)
  })

  to_the_end = broken_rule(before, "ann", state => {
    state.force_move(stamp("ann"), "alum")
    state.entries.insert((1, 2), state.entries.get((1, 1)) else panic("it was just moved"))
    state.entries.remove((1, 1))
  })

  expect as_another_kind == rule and to_the_end == rule
}

test "no approval is ever hidden" {
  rule = "entries_are_only_added_to"
  var before = with_approved_loss()
  before.force_cancellation()
  expect broken_rule(before, "sam", s => s.force_approval(stamp("sam"))) is none
  expect broken_rule(before, "sam", s => s.edit_entry(it => it.approvals.clear())) == rule
  expect broken_rule(before, "sam", s => s.edit_entry(it => it.approvals[0].litres = 9)) == rule
  expect broken_rule(before, "sam", s => s.edit_entry(it => it.approvals[0].recorded.by = "sue"))
    == rule
}

test "a move keeps an existing entry's volume" {
  rule = "moves_keep_the_volume"
  var before = with_second_tank(with_dose())
  broken = broken_rule(before, "ann", state => {
    state.force_move(stamp("ann"))
    state.force_correction(stamp("ann"))
  })

  expect broken == rule

  before.force_move(stamp("ann"))
  moved = try before.entries.get((1, 1))
  expect broken_rule(before, "ann", s => s.entries.insert((1, 2), moved)) == rule
}

test "an entry names who wrote, corrected, moved or voided it" {
  rule = "entries_are_signed"
  expect broken_rule(with_dose(), "bo", s => s.force_entry(:dose, 1)) == rule

  var corrected = with_dose()
  corrected.force_correction(stamp("sam"))
  expect broken_rule(corrected, "ann", s => s.force_correction(stamp("ann"))) is none

  for forged in false_stamps("ann") {
    expect broken_rule(corrected, "ann", s => s.force_correction(forged)) == rule
    expect broken_rule(corrected, "ann", s => s.force_voiding(forged)) == rule

    behind_a_true_one = broken_rule(corrected, "ann", state => {
      state.force_correction(forged)
      state.force_correction(stamp("ann"))
    })

    on_a_new_entry = broken_rule(with_dose(), "ann", state => {
      state.force_entry(:dose, 1)
      expect state.entries.update((1, 2), dose => {
        dose.corrections.push(Correction { litres: 9, reason: "Misread", recorded: forged })
      })
    })

    expect behind_a_true_one == rule and on_a_new_entry == rule
  }
}

test "only those responsible amend an entry" {
  who = each("ann", "bo", "cy", "sam")
  rule: Text? = if who == "cy" { "only_those_responsible_amend" } else { none }
  var before = with_tank()
  before.start_next_shift("ann", Moment.epoch())
  before.force_entry(:dose, 10, by: "bo")
  expect broken_rule(before, who, s => s.force_correction(stamp(who))) == rule
  expect broken_rule(before, who, s => s.force_voiding(stamp(who))) == rule
}

test "only an open shift's entries change" {
  rule = "entries_change_only_while_open"
  expect broken_rule(with_dose(), "ann", state => state.force_entry(:dose, 1)) is none
  expect broken_rule(with_dose(), "ann", state => state.force_entry(:dose, 1, shift: 2)) == rule
  expect broken_rule(with_offer(), "ann", state => state.force_entry(:dose, 1)) == rule
}

test "a new entry goes after the others of its shift" {
  rule = "new_entries_go_last"
  dose = try with_dose().entries.get((1, 1))
  expect broken_rule(with_dose(), "ann", s => s.entries.insert((1, 2), dose)) is none
  expect broken_rule(with_dose(), "ann", s => s.entries.insert((1, 0), dose)) == rule

  // Counting the entries would put this one before the dip.
  var with_gap = with_dose()
  with_gap.entries.insert((1, 4), Entry { ..dose, kind: :dip })
  expect broken_rule(with_gap, "ann", s => s.force_entry(:dose, 1)) == rule
}

test "an entry is for a tank that exists" {
  dose = try with_dose().entries.get((1, 1))
  expect broken_rule(with_dose(), "ann", s => s.entries.insert((1, 2), Entry {
    ..dose,
    original_tank: "lime",
  })) == "entries_name_tanks"
}

test "a move is signed, by someone responsible, to a tank that exists, in an open shift" {
  before = with_second_tank(with_dose())
  for forged in false_stamps("ann") {
    expect broken_rule(before, "ann", s => s.force_move(forged)) == "entries_are_signed"
  }

  expect broken_rule(before, "cy", s => s.force_move(stamp("cy"))) == "only_those_responsible_amend"
  expect broken_rule(before, "ann", s => s.force_move(stamp("ann"), "lime")) == "entries_name_tanks"
  expect broken_rule(with_second_tank(with_offer()), "ann", s => s.force_move(stamp("ann")))
    == "entries_change_only_while_open"
}

// ## Losses

test "a loss says what happened" {
  blank = new_loss(note: each("", " "))
  expect broken_rule(with_loss(), "ann", s => s.entries.insert((1, 2), new_loss())) is none
  expect broken_rule(with_loss(), "ann", s => s.entries.insert((1, 2), blank))
    == "losses_have_notes"
}

test "only a supervisor approves a loss, and any other change cancels that" {
  rule = "only_supervisor_approves"
  expect broken_rule(with_loss(), "sam", s => s.force_approval(stamp("sam"))) is none
  expect broken_rule(with_loss(by: "bo"), "ann", s => s.force_approval(stamp("ann"))) == rule
  for forged in false_stamps("sam") {
    expect broken_rule(with_loss(), "sam", s => s.force_approval(forged)) == rule
    behind_a_true_one = broken_rule(with_loss(), "sam", state => {
      state.force_approval(forged)
      state.force_approval(stamp("sam"))
    })

    expect behind_a_true_one == rule
  }

  var before = with_approved_loss()
  same = Correction { litres: 10, reason: "Checked", recorded: stamp("ann") }
  expect broken_rule(before, "ann", s => s.edit_entry(it => it.corrections.push(same))) == rule
  expect broken_rule(before, "ann", s => s.force_voiding(stamp("ann"))) == rule

  // Nor does an approval come back once it's cancelled.
  before.force_cancellation()
  expect broken_rule(before, "sam", s => s.edit_entry(it => it.is_approved = true)) == rule
}

test "an approval doesn't go with a loss to another tank" {
  expect broken_rule(with_second_tank(with_approved_loss()), "ann", s => s.force_move(stamp("ann")))
    == "only_supervisor_approves"
}

test "an approval is of a loss's present volume, by someone who didn't write it" {
  rule = "approvals_are_independent"
  sam = stamp("sam")
  expect broken_rule(with_dose(), "sam", s => s.force_approval(sam)) == rule
  expect broken_rule(with_loss(by: "sam"), "sam", s => s.force_approval(sam)) == rule

  var corrected = with_loss()
  corrected.force_correction(stamp("ann"))
  expect broken_rule(corrected, "sam", s => s.force_approval(sam, litres: 9)) is none
  expect broken_rule(corrected, "sam", s => s.force_approval(sam, litres: 10)) == rule

  corrected.force_correction(sam)
  corrected.force_correction(stamp("ann"))
  expect broken_rule(corrected, "sam", s => s.force_approval(sam, litres: 9)) == rule

  while_voiding = broken_rule(with_loss(), "sam", state => {
    state.force_voiding(sam)
    state.force_approval(sam)
  })

  expect while_voiding == rule
}

test "whoever moved a loss doesn't approve it" {
  var before = with_second_tank(with_loss())
  before.force_move(stamp("ann"))
  expect broken_rule(before, "sam", s => s.force_approval(stamp("sam"))) is none

  before.force_move(stamp("sam"), "alum")
  expect broken_rule(before, "sam", s => s.force_approval(stamp("sam")))
    == "approvals_are_independent"
}

// ## Shifts and their handovers

test "an accepted shift and its entries never change" {
  var before = with_offer()
  before.force_acceptance("bo")
  rule = "accepted_shifts_are_final"
  expect broken_rule(before, "sam", state => state.edit_shift(shift => shift.stage = :open)) == rule
  expect broken_rule(before, "sam", state => state.shifts.remove(1)) == rule
  expect broken_rule(before, "sam", state => state.force_entry(:dose, 1, by: "sam"))
    == "entries_change_only_while_open"
}

test "a shift names who began it and who offered it" {
  rule = "shifts_are_signed"
  offer = new_offer(by: "ann")
  expect broken_rule(with_dose(), "ann", s => s.force_offer(offer)) is none
  expect broken_rule(with_dose(), "bo", s => s.force_offer(offer)) == rule
  expect broken_rule(with_dose(), "bo", s => s.edit_shift(it => it.operator = "bo")) == rule
  expect broken_rule(with_tank(), "bo", s => s.start_next_shift("ann", Moment.epoch())) == rule

  later = Moment.epoch() + 1ms
  late_offer = Offer { ..offer, offered: Stamp { by: "ann", at: later } }
  expect broken_rule(with_dose(), "ann", s => s.force_offer(late_offer)) == rule
  expect broken_rule(with_dose(), "ann", s => s.edit_shift(it => it.started_at = later)) == rule
  expect broken_rule(with_tank(), "bo", s => s.start_next_shift("bo", later)) == rule
}

test "only its operator or a supervisor offers a shift, to someone else" {
  rule = "only_outgoing_offers"
  expect broken_by_offering("ann", to: "sam") is none
  expect broken_by_offering("sam", to: "bo") is none
  expect broken_by_offering("cy", to: "bo") == rule
  expect broken_by_offering("sam", to: "ann") == rule
  expect broken_by_offering("sam", to: "sam") == rule
}

test "only its two operators or a supervisor withdraw an offer" {
  rule = "only_its_parties_withdraw"
  expect broken_rule(with_offer(), each("ann", "bo", "sam"), s => s.force_withdrawal()) is none
  expect broken_rule(with_offer(), "cy", s => s.force_withdrawal()) == rule
}

test "an offer is never edited, and gets the next number" {
  rule = "offers_are_numbered"
  expect broken_rule(with_offer(), "ann", s => s.force_offer(new_offer(to: "cy"))) == rule
  expect broken_rule(with_offer(), "ann", s => s.force_offer(new_offer(number: 2))) == rule

  var withdrawn = with_offer()
  withdrawn.force_withdrawal()
  expect broken_rule(withdrawn, "ann", s => s.force_offer(new_offer(number: 2))) is none
  expect broken_rule(withdrawn, "ann", s => s.force_offer(new_offer(number: 1))) == rule
  expect broken_rule(withdrawn, "ann", s => s.force_offer(new_offer(number: 3))) == rule
  expect broken_rule(withdrawn, "ann", s => s.edit_shift(it => it.offers_made = 0)) == rule

  uncounted = Stage.offered(new_offer(number: 2))
  expect broken_rule(withdrawn, "ann", s => s.edit_shift(it => it.stage = uncounted)) == rule
}

test "nobody accepts their own handover" {
  rule = "only_incoming_accepts"
  expect broken_by_accepting(with_offer(), "bo") is none
  expect broken_by_accepting(with_offer(), "cy") == rule
  expect broken_by_accepting(with_offer(by: "sam", to: "ann"), "ann") == rule
  expect broken_by_accepting(with_offer(by: "sam", to: "sam"), "sam") == rule
}

test "an acceptance keeps its offer, and names who accepted" {
  rule = "acceptances_are_true"
  expect broken_by_recording(_ => {}) is none
  expect broken_by_recording(it => it.offer.number = 2) == rule
  expect broken_by_recording(it => it.offer.to = "cy") == rule
  expect broken_by_recording(it => it.offer.note = "All is well") == rule
  expect broken_by_recording(it => it.offer.offered.by = "sam") == rule
  for forged in false_stamps("bo") {
    expect broken_by_recording(it => it.accepted = forged) == rule
  }
}

test "a shift is accepted only if every tank balances" {
  rule = "accepted_figures_match"
  expect broken_by_accepting(with_offer(dip: 92.001), "bo") == rule

  var undipped = with_offer()
  undipped.tanks.insert("hypo", new_tank())
  expect broken_by_accepting(undipped, "bo") == rule

  // Nor does it help to leave that tank out of the record.
  broken = broken_rule(undipped, "bo", state => {
    state.tanks.remove("hypo")
    state.force_acceptance("bo")
    state.tanks.insert("hypo", new_tank())
  })

  expect broken == rule
}

test "closing dips are the next opening stock" {
  rule = "dips_carry_over"
  broken = broken_rule(with_offer(dip: 91), "bo", state => {
    state.force_acceptance("bo")
    state.overwrite_tank(tank => tank.opening_stock = 90)
  })

  expect broken == rule
  expect broken_rule(with_dose(), "bo", s => s.start_next_shift("bo", Moment.epoch())) == rule
}

test "the next shift begins empty, under whoever took over" {
  rule = "shifts_follow_on"
  spare = Shift { operator: "bo", started_at: Moment.epoch() }
  expect broken_rule(with_tank(), "bo", s => s.start_next_shift("bo", Moment.epoch())) is none
  expect broken_by_taking_over(with_offer(), _ => {}) is none

  // There's never a second shift to work in, or none at all.
  expect broken_rule(with_tank(), "bo", s => s.shifts.insert(0, spare)) == rule
  expect broken_rule(with_dose(), "bo", s => s.shifts.insert(2, spare)) == rule
  expect broken_by_taking_over(with_offer(), s => s.shifts.insert(3, spare)) == rule
  expect broken_by_taking_over(with_offer(), s => s.shifts.remove(2)) == rule

  // Nor does it take over a shift or an entry that was there already.
  var stray_shift = with_offer()
  stray_shift.shifts.insert(2, Shift { ..spare, operator: "cy" })
  broken = broken_rule(stray_shift, "bo", state => {
    state.shifts.remove(2)
    state.force_acceptance("bo")
    state.shifts.put(2, Shift { ..spare, operator: "cy" })
  })

  var stray_entry = with_offer()
  stray_entry.force_entry(:dose, 1, shift: 2)
  expect broken == rule and broken_by_accepting(stray_entry, "bo") == rule
}
