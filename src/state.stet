// The stored data, and the rules that every change to it has to follow.
import error
import server/saved_state { Tx }
import server/store
import ./people { supervisor_role }
import ./records { Entry, Tank }
import ./shifts { Shift }
import ./stock { Balance }

pub type State {
  pub tanks: store.Table<Text, Tank> = store.Table(),           // by name
  pub shifts: store.Table<Int, Shift> = store.Table(),          // by number, from 1
  pub entries: store.Table<(Int, Int), Entry> = store.Table(),  // by shift, and number within it
  pub readonly current_shift: Int = 0,                          // 0 until the first has started
}

pub State is store.Tables

pub const database = saved_state.Database<State>.new()

pub fn State.has_started(self) -> Bool { @shifts.has(@current_shift) }

pub fn State.start_next_shift(edit self, operator: Str, now: Moment) {
  @current_shift += 1
  @shifts.insert(@current_shift, Shift { operator, started_at: now })
}

pub fn shift_accepted() -> error.Error {
  error.conflict("That shift has been handed over, and can't change.", code: "shift_accepted")
}

// Returns a shift whose entries may change, or fails.
pub fn State.open_shift(self, number: Int) -> Shift {
  shift = error.found(@shifts.get(number))
  match shift.stage {
    :open => shift
    :offered(_) => fail error.conflict("Withdraw the handover first.", code: "handover_pending")
    :accepted(_) => fail shift_accepted()
  }
}

// Returns each tank's figures for the current shift.
pub fn State.current_balances(self) -> List<Balance> {
  claim result.size == @tanks.entries().size
  claim every i, (name, tank) in @tanks.entries() {
    stock.is_true_account(result[i], name, tank, @entries.all().under(@current_shift).values())
  }

  entries = @entries.all().under(@current_shift).values()
  @tanks.all().to_list().map(((name, tank)) => stock.balance(name, tank, entries))
}

pub State is saved_state.Stored {
  // This runs after every change, whichever route made it. If a rule is broken, nothing is saved.
  fn rules(before: State, after: State, edit tx: Tx) {
    // A new table won't compile until it's listed here.
    State { tanks, shifts, entries, current_shift } = after

    // An operator's acceptance sets each tank's opening stock, and nothing else about it.
    is_handover = before.has_started() and current_shift != before.current_shift
    by_supervisor = tanks.all_changes(before.tanks, (_, old_tank, new_tank) => {
      if not is_handover { return tx.role >= supervisor_role }
      old_tank is some(was)
        and new_tank is some(tank)
        and Tank { ..was, opening_stock: tank.opening_stock, is_carried_over: true } == tank
    })

    kept_by_supervisor = tx.keeps_rule("only a supervisor sets up a tank", by_supervisor)
    proved require kept_by_supervisor

    nothing_hidden = entries.all_changes(before.entries, (_, old_entry, new_entry) => {
      was = old_entry else return true
      new_entry is some(entry) and only_adds_to(was, entry)
    })

    kept_nothing_hidden = tx.keeps_rule("an entry is only ever added to", nothing_hidden)
    proved require kept_nothing_hidden

    only_while_open = entries.all_changes(before.entries, ((number, _), _, _) => {
      before.shifts.get(number)?.stage == :open and after.shifts.get(number)?.stage == :open
    })

    kept_only_while_open = tx.keeps_rule("only an open shift's entries change", only_while_open)
    proved require kept_only_while_open

    is_final = shifts.all_old_rows(before.shifts, shift => shift.stage is not :accepted(_))
    kept_is_final = tx.keeps_rule("an accepted shift never changes", is_final)
    proved require kept_is_final

    // The next rule relies on this one.
    names_are_true = shifts.all_changes(before.shifts, (_, old_shift, new_shift) => {
      shift = new_shift else return false
      if shift.stage is :offered(offer) and offer.offered.by != tx.user_id { return false }
      shift.operator == (old_shift?.operator else tx.user_id)
    })

    kept_names_are_true =
      tx.keeps_rule("a shift names who began it and who offered it", names_are_true)
    proved require kept_names_are_true

    by_incoming = shifts.all_changes(before.shifts, (_, old_shift, new_shift) => {
      if new_shift?.stage is not some(:accepted(_)) { return true }
      old_shift is some(was) and is_incoming(tx.user_id, was)
    })

    kept_by_incoming = tx.keeps_rule("nobody accepts their own handover", by_incoming)
    proved require kept_by_incoming

    figures_match = shifts.all_changes(before.shifts, (number, _, new_shift) => {
      some(:accepted(acceptance)) = new_shift?.stage else return true
      is_handover
        and number == before.current_shift
        and acceptance.balances == before.current_balances()
        and acceptance.balances.all(balance => balance.verdict() is :balanced)
    })

    kept_figures_match =
      tx.keeps_rule("a shift is accepted only if every tank balances", figures_match)
    proved require kept_figures_match

    dips_carry_over = not is_handover
      or (current_shift == before.current_shift + 1
        and after.opens_with_dips_of(before.current_shift))

    kept_dips_carry_over = tx.keeps_rule("closing dips are the next opening stock", dips_carry_over)
    proved require kept_dips_carry_over

    stock_stays = is_handover or tanks.all_changes(before.tanks, (_, old_tank, new_tank) => {
      tank = new_tank else return false
      was = old_tank else return true
      not was.is_carried_over or (tank.is_carried_over and tank.opening_stock == was.opening_stock)
    })

    kept_stock_stays = tx.keeps_rule("stock that was carried over stays as it is", stock_stays)
    proved require kept_stock_stays
  }
}

// Returns whether `entry` still has all that `was` had.
fn only_adds_to(was: Entry, entry: Entry) -> Bool {
  was.voided is none
    and Entry {
      ..entry,
      corrections: entry.corrections.first_items(was.corrections.size),
      voided: none,
    } == was
}

// Returns whether a shift is on offer to this person, and is neither theirs nor offered by them.
fn is_incoming(who: Str, shift: Shift) -> Bool {
  shift.stage is :offered(offer)
    and who == offer.to
    and who != offer.offered.by
    and who != shift.operator
}

// Returns whether this shift was accepted, and each tank's opening stock is its closing dip there.
fn State.opens_with_dips_of(self, number: Int) -> Bool {
  some(:accepted(acceptance)) = @shifts.get(number)?.stage else return false
  acceptance.balances.all(balance => {
    @tanks.get(balance.name) is some(tank)
      and tank.is_carried_over
      and balance.closing_dip == tank.opening_stock
  })
}
