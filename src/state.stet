// The stored data, and the rules that every change to it has to follow.
import error
import server/saved_state { Tx }
import server/store
import ./change { Change }
import ./records { Entry, Stamp, Tank }
import ./shifts { Shift }
import ./stock { Balance }

pub type State {
  pub tanks: store.Table<Text, Tank> = store.Table(),           // by name
  pub shifts: store.Table<Int, Shift> = store.Table(),          // by number, from 1
  pub entries: store.Table<(Int, Int), Entry> = store.Table(),  // by shift, and number within it
  pub readonly current_shift: Int = 0,                          // 0 until the first has started

  // Each version of a tank that a supervisor has replaced, by its name and a number from 1.
  pub tank_history: store.Table<(Text, Int), Tank> = store.Table(),
}

pub State is store.Tables

pub const database = saved_state.Database<State>.new()

pub fn State.has_started(self) -> Bool { @shifts.has(@current_shift) }

pub fn State.start_next_shift(edit self, operator: Str, now: Moment) {
  @current_shift += 1
  @shifts.insert(@current_shift, Shift { operator, started_at: now })
}

pub fn shift_accepted() -> error.Error {
  error.conflict("That shift has been handed over, and can't change.", code: "shift_accepted")
}

fn handover_pending(message: error.Sentence?) -> error.Error {
  error.conflict(message else "Withdraw the handover first.", code: "handover_pending")
}

// Returns a shift whose entries may change, or fails. If that's because it's on offer, any
// `on_offer_message` takes the place of the usual advice.
pub fn State.open_shift(self, number: Int, on_offer_message: error.Sentence? = none) -> Shift {
  shift = error.found(@shifts.get(number))
  match shift.stage {
    :open => shift
    :offered(_) => fail handover_pending(on_offer_message)
    :accepted(_) => fail shift_accepted()
  }
}

// Returns each tank's figures for the current shift.
pub fn State.current_balances(self) -> List<Balance> {
  claim result.size == @tanks.entries().size
  claim every i, (name, tank) in @tanks.entries() {
    stock.is_true_balance(result[i], name, tank, @entries.all().under(@current_shift).values())
  }

  entries = @entries.all().under(@current_shift).values()
  @tanks.all().to_list().map(((name, tank)) => stock.balance(name, tank, entries))
}

pub State is saved_state.Stored {
  // This runs after every change, whichever route made it. If a rule is broken, nothing is saved.
  // Each rule has one name, which is that of its function in change.stet. The log gives the first
  // that's broken.
  fn rules(before: State, after: State, edit tx: Tx) {
    // A new table won't compile until it's listed here.
    State { tanks: _, shifts: _, entries: _, current_shift: _, tank_history: _ } = after

    // The rules check what `Stamp.of_caller` gave the change, so they mustn't call it themselves.
    change = Change { before, after, stamp: Stamp { by: tx.user_id, at: tx.now }, role: tx.role }

    // ## Tanks

    kept_only_supervisor_sets_up_tanks =
      tx.keeps_rule("only_supervisor_sets_up_tanks", change.only_supervisor_sets_up_tanks())
    proved require kept_only_supervisor_sets_up_tanks

    kept_carried_stock_stays = tx.keeps_rule("carried_stock_stays", change.carried_stock_stays())
    proved require kept_carried_stock_stays

    kept_tanks_keep_their_meaning =
      tx.keeps_rule("tanks_keep_their_meaning", change.tanks_keep_their_meaning())
    proved require kept_tanks_keep_their_meaning

    kept_offered_stock_stays = tx.keeps_rule("offered_stock_stays", change.offered_stock_stays())
    proved require kept_offered_stock_stays

    kept_tanks_are_signed = tx.keeps_rule("tanks_are_signed", change.tanks_are_signed())
    proved require kept_tanks_are_signed

    kept_tolerances_are_signed =
      tx.keeps_rule("tolerances_are_signed", change.tolerances_are_signed())
    proved require kept_tolerances_are_signed

    kept_replaced_tanks_are_kept =
      tx.keeps_rule("replaced_tanks_are_kept", change.replaced_tanks_are_kept())
    proved require kept_replaced_tanks_are_kept

    kept_tank_history_is_true = tx.keeps_rule("tank_history_is_true", change.tank_history_is_true())
    proved require kept_tank_history_is_true

    // ## Entries

    kept_entries_are_only_added_to =
      tx.keeps_rule("entries_are_only_added_to", change.entries_are_only_added_to())
    proved require kept_entries_are_only_added_to

    kept_moves_keep_the_volume =
      tx.keeps_rule("moves_keep_the_volume", change.moves_keep_the_volume())
    proved require kept_moves_keep_the_volume

    kept_entries_are_signed = tx.keeps_rule("entries_are_signed", change.entries_are_signed())
    proved require kept_entries_are_signed

    kept_only_those_responsible_amend =
      tx.keeps_rule("only_those_responsible_amend", change.only_those_responsible_amend())
    proved require kept_only_those_responsible_amend

    kept_entries_change_only_while_open =
      tx.keeps_rule("entries_change_only_while_open", change.entries_change_only_while_open())
    proved require kept_entries_change_only_while_open

    new_entries_go_last = change.new_entries_go_last()
    tx.guard_rule("new_entries_go_last", new_entries_go_last)  // This is proved at the end.

    kept_entries_name_tanks = tx.keeps_rule("entries_name_tanks", change.entries_name_tanks())
    proved require kept_entries_name_tanks

    // ## Losses

    kept_losses_have_notes = tx.keeps_rule("losses_have_notes", change.losses_have_notes())
    proved require kept_losses_have_notes

    kept_only_supervisor_approves =
      tx.keeps_rule("only_supervisor_approves", change.only_supervisor_approves())
    proved require kept_only_supervisor_approves

    kept_approvals_are_independent =
      tx.keeps_rule("approvals_are_independent", change.approvals_are_independent())
    proved require kept_approvals_are_independent

    // ## Shifts and their handovers

    kept_accepted_shifts_are_final =
      tx.keeps_rule("accepted_shifts_are_final", change.accepted_shifts_are_final())
    proved require kept_accepted_shifts_are_final

    kept_shifts_are_signed = tx.keeps_rule("shifts_are_signed", change.shifts_are_signed())
    proved require kept_shifts_are_signed

    kept_only_outgoing_offers = tx.keeps_rule("only_outgoing_offers", change.only_outgoing_offers())
    proved require kept_only_outgoing_offers

    kept_only_its_parties_withdraw =
      tx.keeps_rule("only_its_parties_withdraw", change.only_its_parties_withdraw())
    proved require kept_only_its_parties_withdraw

    kept_offers_are_numbered = tx.keeps_rule("offers_are_numbered", change.offers_are_numbered())
    proved require kept_offers_are_numbered

    kept_only_incoming_accepts =
      tx.keeps_rule("only_incoming_accepts", change.only_incoming_accepts())
    proved require kept_only_incoming_accepts

    kept_acceptances_are_true = tx.keeps_rule("acceptances_are_true", change.acceptances_are_true())
    proved require kept_acceptances_are_true

    kept_accepted_figures_match =
      tx.keeps_rule("accepted_figures_match", change.accepted_figures_match())
    proved require kept_accepted_figures_match

    kept_dips_carry_over = tx.keeps_rule("dips_carry_over", change.dips_carry_over())
    proved require kept_dips_carry_over

    shifts_follow_on = change.shifts_follow_on()
    tx.guard_rule("shifts_follow_on", shifts_follow_on)  // This is proved at the end.

    // ## The whole journal

    // Two rules are proved here, since they need facts about rows that the change doesn't read.
    // Only the tests that break a rule on purpose skip proofs (see package.stet).
    if not tx.skips_proof {
      proved require if before.is_valid() { after.is_valid() }
      proved require if before.is_valid() { new_entries_go_last }
      proved require if before.is_valid() { shifts_follow_on }
    }
  }
}

// ## What's true of the whole journal
// A new journal is valid, and `State.rules` proves that every change keeps it so.

pub spec fn State.is_valid(self) -> Bool { @has_one_current_shift() and @has_no_stray_entries() }

pub proof fn new_state_is_valid() { claim State {}.is_valid() }

// Shifts are numbered from 1 with no gaps, and all but the last have been accepted.
spec fn State.has_one_current_shift(self) -> Bool {
  @current_shift >= 0 and every number: Int {
    match @shifts.row(number) {
      some(shift) =>
        1 <= number <= @current_shift and (shift.stage is :accepted(_)) == (number < @current_shift)
      none => number < 1 or number > @current_shift
    }
  }
}

// Each entry is in a shift that has begun, whose entries are numbered from 1 with no gaps.
spec fn State.has_no_stray_entries(self) -> Bool {
  every shift: Int, number: Int {
    if @entries.row((shift, number)) is not none {
      1 <= shift <= @current_shift and 1 <= number <= @entries.count_in(:under(shift))
    }
  }
}
