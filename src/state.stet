// The stored data, and the rules that every change to it has to follow.
import error
import server/saved_state { Tx }
import server/store
import ./change { Change }
import ./records { Entry, Stamp, Tank }
import ./shifts { Shift }
import ./stock { Balance }

pub type State {
  pub tanks: store.Table<Text, Tank> = store.Table(),           // by name
  pub shifts: store.Table<Int, Shift> = store.Table(),          // by number, from 1
  pub entries: store.Table<(Int, Int), Entry> = store.Table(),  // by shift, and number within it
  pub readonly current_shift: Int = 0,                          // 0 until the first has started

  // Each version of a tank that a supervisor has replaced, by its name and a number from 1.
  pub tank_history: store.Table<(Text, Int), Tank> = store.Table(),
}

pub State is store.Tables

pub const database = saved_state.Database<State>.new()

pub fn State.has_started(self) -> Bool { @shifts.has(@current_shift) }

pub fn State.start_next_shift(edit self, operator: Str, now: Moment) {
  @current_shift += 1
  @shifts.insert(@current_shift, Shift { operator, started_at: now })
}

pub fn shift_accepted() -> error.Error {
  error.conflict("That shift has been handed over, and can't change.", code: "shift_accepted")
}

fn handover_pending(message: error.Sentence?) -> error.Error {
  error.conflict(message else "Withdraw the handover first.", code: "handover_pending")
}

// Returns a shift whose entries may change, or fails. If that's because it's on offer, any
// `on_offer_message` takes the place of the usual advice.
pub fn State.open_shift(self, number: Int, on_offer_message: error.Sentence? = none) -> Shift {
  shift = error.found(@shifts.get(number))
  match shift.stage {
    :open => shift
    :offered(_) => fail handover_pending(on_offer_message)
    :accepted(_) => fail shift_accepted()
  }
}

// Returns each tank's figures for the current shift.
pub fn State.current_balances(self) -> List<Balance> {
  claim result.size == @tanks.entries().size
  claim every i, (name, tank) in @tanks.entries() {
    stock.is_true_account(result[i], name, tank, @entries.all().under(@current_shift).values())
  }

  entries = @entries.all().under(@current_shift).values()
  @tanks.all().to_list().map(((name, tank)) => stock.balance(name, tank, entries))
}

pub State is saved_state.Stored {
  // This runs after every change, whichever route made it. If a rule is broken, nothing is saved.
  fn rules(before: State, after: State, edit tx: Tx) {
    // A new table won't compile until it's listed here.
    State { tanks: _, shifts: _, entries: _, current_shift: _, tank_history: _ } = after
    change = Change { before, after, stamp: Stamp { by: tx.user_id, at: tx.now }, role: tx.role }

    kept_by_supervisor =
      tx.keeps_rule("only a supervisor sets up a tank", change.only_supervisor_sets_up_tanks())
    proved require kept_by_supervisor

    kept_nothing_hidden =
      tx.keeps_rule("an entry is only ever added to", change.entries_are_only_added_to())
    proved require kept_nothing_hidden

    kept_moved_volume =
      tx.keeps_rule("a move keeps an existing entry's volume", change.moves_keep_the_volume())
    proved require kept_moved_volume

    kept_only_while_open =
      tx.keeps_rule("only an open shift's entries change", change.entries_change_only_while_open())
    proved require kept_only_while_open

    kept_is_final =
      tx.keeps_rule("an accepted shift never changes", change.accepted_shifts_are_final())
    proved require kept_is_final

    kept_names_are_true =
      tx.keeps_rule("a shift names who began it and who offered it", change.shifts_are_signed())
    proved require kept_names_are_true

    kept_by_incoming =
      tx.keeps_rule("nobody accepts their own handover", change.only_incoming_accepts())
    proved require kept_by_incoming

    kept_figures_match = tx.keeps_rule(
      "a shift is accepted only if every tank balances",
      change.accepted_figures_match(),
    )
    proved require kept_figures_match

    kept_dips_carry_over =
      tx.keeps_rule("closing dips are the next opening stock", change.dips_carry_over())
    proved require kept_dips_carry_over

    kept_stock_stays =
      tx.keeps_rule("stock that was carried over stays as it is", change.carried_stock_stays())
    proved require kept_stock_stays

    kept_tanks_signed = tx.keeps_rule("a tank names who last changed it", change.tanks_are_signed())
    proved require kept_tanks_signed

    kept_entries_signed = tx.keeps_rule(
      "an entry names who wrote, corrected, moved or voided it",
      change.entries_are_signed(),
    )
    proved require kept_entries_signed

    kept_acceptance_true = tx.keeps_rule(
      "an acceptance keeps its offer, and names who accepted",
      change.acceptances_are_true(),
    )
    proved require kept_acceptance_true

    kept_who_amends =
      tx.keeps_rule("only those responsible amend an entry", change.only_those_responsible_amend())
    proved require kept_who_amends

    kept_who_offers = tx.keeps_rule(
      "only its operator or a supervisor offers a shift, to someone else",
      change.only_outgoing_offers(),
    )
    proved require kept_who_offers

    kept_who_withdraws = tx.keeps_rule(
      "only its two operators or a supervisor withdraw an offer",
      change.only_its_parties_withdraw(),
    )
    proved require kept_who_withdraws

    kept_offer_numbers = tx.keeps_rule(
      "an offer is never edited, and gets the next number",
      change.offers_are_numbered(),
    )
    proved require kept_offer_numbers

    kept_tank_exists =
      tx.keeps_rule("an entry is for a tank that exists", change.entries_name_tanks())
    proved require kept_tank_exists

    kept_tank_meaning = tx.keeps_rule(
      "a tank keeps its chemical, and only a handover carries its stock over",
      change.tanks_keep_their_meaning(),
    )
    proved require kept_tank_meaning

    kept_offered_stock = tx.keeps_rule(
      "opening stock stays as it is while a shift is on offer",
      change.offered_stock_stays(),
    )
    proved require kept_offered_stock

    kept_replaced_tanks =
      tx.keeps_rule("a change to a tank keeps what it replaced", change.replaced_tanks_are_kept())
    proved require kept_replaced_tanks

    kept_true_history =
      tx.keeps_rule("a tank's history is true, and never changes", change.tank_history_is_true())
    proved require kept_true_history

    kept_tolerance_signed =
      tx.keeps_rule("a tolerance names who set it", change.tolerances_are_signed())
    proved require kept_tolerance_signed

    kept_loss_notes = tx.keeps_rule("a loss says what happened", change.losses_have_notes())
    proved require kept_loss_notes

    kept_who_approves = tx.keeps_rule(
      "only a supervisor approves a loss, and any other change cancels that",
      change.only_supervisor_approves(),
    )
    proved require kept_who_approves

    kept_second_person = tx.keeps_rule(
      "an approval is of a loss's present volume, by someone who didn't write it",
      change.approvals_are_independent(),
    )
    proved require kept_second_person

    // The proofs of these two need facts about rows that the change doesn't read.
    entries_go_last = change.new_entries_go_last()
    tx.guard_rule("a new entry goes after the others of its shift", entries_go_last)

    shifts_follow_on = change.shifts_follow_on()
    tx.guard_rule("the next shift begins empty, under whoever took over", shifts_follow_on)

    // Only the tests that break a rule on purpose skip proofs (see package.stet).
    if not tx.skips_proof {
      proved require if before.is_valid() { after.is_valid() }
      proved require if before.is_valid() { entries_go_last }
      proved require if before.is_valid() { shifts_follow_on }
    }
  }
}

// ## What's true of the whole journal
// A new journal is valid, and `State.rules` proves that every change keeps it so.

pub spec fn State.is_valid(self) -> Bool { @has_one_current_shift() and @has_no_stray_entries() }

pub proof fn new_state_is_valid() { claim State {}.is_valid() }

// Shifts are numbered from 1 with no gaps, and all but the last have been accepted.
spec fn State.has_one_current_shift(self) -> Bool {
  @current_shift >= 0 and every number: Int {
    match @shifts.row(number) {
      some(shift) =>
        1 <= number <= @current_shift and (shift.stage is :accepted(_)) == (number < @current_shift)
      none => number < 1 or number > @current_shift
    }
  }
}

// Each entry is in a shift that has begun, whose entries are numbered from 1 with no gaps.
spec fn State.has_no_stray_entries(self) -> Bool {
  every shift: Int, number: Int {
    if @entries.row((shift, number)) is not none {
      1 <= shift <= @current_shift and 1 <= number <= @entries.count_in(:under(shift))
    }
  }
}
