// What each rule in `State.rules` means, in the same order. They're written apart from the code
// that makes changes, and don't call its checks, so that one slip can't be in both. They read only
// the rows that changed, so they stay cheap as the journal grows.
import ./people { supervisor_role }
import ./records { Approval, Entry, Stamp, Tank }
import ./shifts { Shift }
import ./state { State }

// One change to the journal. `stamp` and `role` are those of whoever was signed in to make it.
pub data Change { before: read State, after: read State, stamp: Stamp, role: Int }

fn Change.is_handover(self) -> Bool {
  @before.has_started() and @after.current_shift != @before.current_shift
}

fn Change.is_by_supervisor(self) -> Bool { @role >= supervisor_role }

// ## Tanks

// An operator's acceptance sets each tank's opening stock, and nothing else about it.
pub fn Change.only_supervisor_sets_up_tanks(self) -> Bool {
  @after.tanks.all_changes(@before.tanks, (_, old_tank, new_tank) => {
    if not @is_handover() { return @is_by_supervisor() }
    old_tank is some(was)
      and new_tank is some(tank)
      and Tank { ..was, opening_stock: tank.opening_stock, is_carried_over: true } == tank
  })
}

pub fn Change.carried_stock_stays(self) -> Bool {
  @is_handover() or @after.tanks.all_changes(@before.tanks, (_, old_tank, new_tank) => {
    tank = new_tank else return false
    was = old_tank else return true
    not was.is_carried_over or (tank.is_carried_over and tank.opening_stock == was.opening_stock)
  })
}

// A tank's chemical says what its entries are of, and `is_carried_over` that its stock was
// measured.
pub fn Change.tanks_keep_their_meaning(self) -> Bool {
  @is_handover() or @after.tanks.all_changes(@before.tanks, (_, old_tank, new_tank) => {
    tank = new_tank else return true
    was = old_tank else return not tank.is_carried_over
    tank.chemical == was.chemical and tank.is_carried_over == was.is_carried_over
  })
}

// Like the entries, it's among the figures that the incoming operator is reading.
pub fn Change.offered_stock_stays(self) -> Bool {
  if @is_handover() { return true }
  if @before.shifts.get(@before.current_shift)?.stage is not some(:offered(_)) { return true }
  @after.tanks.all_changes(@before.tanks, (_, old_tank, new_tank) => {
    old_tank is none or new_tank?.opening_stock == old_tank?.opening_stock
  })
}

// A handover isn't a supervisor's change, and the rule above has it leave `configured` alone.
pub fn Change.tanks_are_signed(self) -> Bool {
  @is_handover()
    or @after.tanks.all_changes(@before.tanks, (_, _, new_tank) => new_tank?.configured == @stamp)
}

// A wide tolerance can let a loss through, so no other change may put another name on it.
pub fn Change.tolerances_are_signed(self) -> Bool {
  @after.tanks.all_changes(@before.tanks, (_, old_tank, new_tank) => {
    tank = new_tank else return true
    if old_tank is some(was) and was.tolerance == tank.tolerance {
      tank.tolerance_set == was.tolerance_set
    } else {
      tank.tolerance_set == @stamp
    }
  })
}

// What a handover replaces is kept with the accepted shift (see `accepted_figures_match`).
pub fn Change.replaced_tanks_are_kept(self) -> Bool {
  @is_handover() or @after.tanks.all_changes(@before.tanks, (name, old_tank, _) => {
    next = @before.tank_history.count_under(name) + 1
    old_tank is none or @after.tank_history.get((name, next)) == old_tank
  })
}

pub fn Change.tank_history_is_true(self) -> Bool {
  @after.tank_history.all_changes(@before.tank_history, ((name, _), old_version, new_version) => {
    old_version is none and new_version == @before.tanks.get(name)
  })
}

// ## Entries

pub fn Change.entries_are_only_added_to(self) -> Bool {
  @after.entries.all_changes(@before.entries, (_, old_entry, new_entry) => {
    was = old_entry else return true
    new_entry is some(entry) and only_adds_to(was, entry)
  })
}

// Returns whether `entry` still has all that `was` had. The rules under Losses say when
// `is_approved` may change.
fn only_adds_to(was: Entry, entry: Entry) -> Bool {
  was.voided is none
    and Entry {
      ..entry,
      corrections: entry.corrections.first_items(was.corrections.size),
      moves: entry.moves.first_items(was.moves.size),
      voided: none,
      approvals: entry.approvals.first_items(was.approvals.size),
      is_approved: was.is_approved,
    } == was
}

// The rule above keeps an entry's kind, its place and its earlier moves. Its volume is the one
// thing left that a move could change.
pub fn Change.moves_keep_the_volume(self) -> Bool {
  @after.entries.all_changes(@before.entries, (_, old_entry, new_entry) => {
    entry = new_entry else return true
    was = old_entry else return entry.moves.is_empty()
    entry.moves.size == was.moves.size or entry.litres() == was.litres()
  })
}

// An entry that was already void can't change, so any voiding here is new.
pub fn Change.entries_are_signed(self) -> Bool {
  @after.entries.all_changes(@before.entries, (_, old_entry, new_entry) => {
    entry = new_entry else return true
    earlier = old_entry?.corrections.size else 0
    earlier_moves = old_entry?.moves.size else 0
    (old_entry is not none or entry.recorded == @stamp)
      and (every i in earlier..entry.corrections.size { entry.corrections[i].recorded == @stamp })
      and (every i in earlier_moves..entry.moves.size { entry.moves[i].recorded == @stamp })
      and (entry.voided is none or entry.voided?.recorded == @stamp)
  })
}

pub fn Change.only_those_responsible_amend(self) -> Bool {
  @after.entries.all_changes(@before.entries, ((number, _), old_entry, _) => {
    was = old_entry else return true
    was.recorded.by == @stamp.by
      or @before.shifts.get(number)?.operator == @stamp.by
      or @is_by_supervisor()
  })
}

pub fn Change.entries_change_only_while_open(self) -> Bool {
  @after.entries.all_changes(@before.entries, ((number, _), _, _) => {
    @before.shifts.get(number)?.stage == :open and @after.shifts.get(number)?.stage == :open
  })
}

// A shift's entries count in the order of their numbers, and that decides which dip is the closing
// one. This looks at the numbers that are in use, where the route only counts them.
pub fn Change.new_entries_go_last(self) -> Bool {
  @after.entries.all_changes(@before.entries, ((shift, number), old_entry, _) => {
    old_entry is not none or not has_entry_after(@before, shift, number)
  })
}

fn has_entry_after(state: State, shift: Int, number: Int) -> Bool {
  claim if result {
    any later: Int {
      later > number and state.entries.row((shift, later)) is not none
    }
  }

  later = state.entries.all().under(shift).after((shift, number)).keys()
  prove if not later.is_empty() {
    later[0].0 == shift
      and later[0].1 > number
      and state.entries.row((shift, later[0].1)) is not none
  }

  not later.is_empty()
}

// An entry for any other name would be left out of every tank's figures.
pub fn Change.entries_name_tanks(self) -> Bool {
  @after.entries.all_new_values(
    @before.entries,
    entry => copy entry.tank(),
    name => @after.tanks.has(name),
  )
}

// ## Losses

pub fn Change.losses_have_notes(self) -> Bool {
  @after.entries.all_changes(@before.entries, (_, old_entry, new_entry) => {
    entry = new_entry else return true
    old_entry is not none or entry.kind is not :loss or not entry.note.is_blank()
  })
}

// An entry that changes is left approved only if that change gave it an approval. So a correction
// cancels one, whatever its volume, and so does a move.
pub fn Change.only_supervisor_approves(self) -> Bool {
  @after.entries.all_changes(@before.entries, (_, old_entry, new_entry) => {
    entry = new_entry else return true
    earlier = old_entry?.approvals.size else 0
    if entry.approvals.size == earlier { return not entry.is_approved }
    @is_by_supervisor()
      and entry.is_approved
      and entry.approvals.size == earlier + 1
      and entry.approvals[earlier].recorded == @stamp
  })
}

// The harm to rule out is one person writing off stock alone, or more of it than was approved.
pub fn Change.approvals_are_independent(self) -> Bool {
  @after.entries.all_changes(@before.entries, (_, _, new_entry) => {
    entry = new_entry else return true
    not entry.is_approved or (entry.approvals.last() is some(last) and vouches_for(last, entry))
  })
}

fn vouches_for(approval: Approval, entry: Entry) -> Bool {
  entry.kind is :loss
    and entry.voided is none
    and approval.litres == entry.litres()
    and approval.recorded.by != entry.recorded.by
    and entry.corrections.all(correction => correction.recorded.by != approval.recorded.by)
    and entry.moves.all(move => move.recorded.by != approval.recorded.by)
}

// ## Shifts and their handovers

pub fn Change.accepted_shifts_are_final(self) -> Bool {
  @after.shifts.all_old_rows(@before.shifts, shift => shift.stage is not :accepted(_))
}

// `only_incoming_accepts` relies on this.
pub fn Change.shifts_are_signed(self) -> Bool {
  @after.shifts.all_changes(@before.shifts, (_, old_shift, new_shift) => {
    shift = new_shift else return false
    if shift.stage is :offered(offer) and offer.offered != @stamp { return false }
    shift.operator == (old_shift?.operator else @stamp.by)
      and shift.started_at == (old_shift?.started_at else @stamp.at)
  })
}

pub fn Change.only_outgoing_offers(self) -> Bool {
  @after.shifts.all_changes(@before.shifts, (_, _, new_shift) => {
    shift = new_shift else return true
    :offered(offer) = shift.stage else return true
    (shift.operator == @stamp.by or @is_by_supervisor())
      and offer.to != shift.operator
      and offer.to != @stamp.by
  })
}

pub fn Change.only_its_parties_withdraw(self) -> Bool {
  @after.shifts.all_changes(@before.shifts, (_, old_shift, new_shift) => {
    was = old_shift else return true
    :offered(offer) = was.stage else return true
    new_shift?.stage is some(:accepted(_))
      or was.operator == @stamp.by
      or offer.to == @stamp.by
      or @is_by_supervisor()
  })
}

// An acceptance names an offer by its number. So an offer that's edited, or a number that's used
// again, would have someone accept what they hadn't read.
pub fn Change.offers_are_numbered(self) -> Bool {
  @after.shifts.all_changes(@before.shifts, (_, old_shift, new_shift) => {
    shift = new_shift else return true
    made_before = old_shift?.offers_made else 0
    :offered(offer) = shift.stage else return shift.offers_made == made_before
    old_shift?.stage == :open
      and offer.number == made_before + 1
      and shift.offers_made == offer.number
  })
}

pub fn Change.only_incoming_accepts(self) -> Bool {
  @after.shifts.all_changes(@before.shifts, (_, old_shift, new_shift) => {
    if new_shift?.stage is not some(:accepted(_)) { return true }
    old_shift is some(was) and is_incoming(@stamp.by, was)
  })
}

// Returns whether a shift is on offer to this person, and is neither theirs nor offered by them.
fn is_incoming(who: Str, shift: Shift) -> Bool {
  shift.stage is :offered(offer)
    and who == offer.to
    and who != offer.offered.by
    and who != shift.operator
}

pub fn Change.acceptances_are_true(self) -> Bool {
  @after.shifts.all_changes(@before.shifts, (_, old_shift, new_shift) => {
    some(:accepted(acceptance)) = new_shift?.stage else return true
    old_shift?.stage is some(:offered(offer))
      and acceptance.offer == offer
      and acceptance.accepted == @stamp
  })
}

pub fn Change.accepted_figures_match(self) -> Bool {
  @after.shifts.all_changes(@before.shifts, (number, _, new_shift) => {
    some(:accepted(acceptance)) = new_shift?.stage else return true
    @is_handover()
      and number == @before.current_shift
      and acceptance.balances == @before.current_balances()
      and acceptance.balances.all(balance => balance.verdict() is :balanced)
  })
}

pub fn Change.dips_carry_over(self) -> Bool {
  if not @is_handover() { return true }
  some(:accepted(acceptance)) = @after.shifts.get(@before.current_shift)?.stage else return false
  @after.current_shift == @before.current_shift + 1 and acceptance.balances.all(balance => {
    @after.tanks.get(balance.name) is some(tank)
      and tank.is_carried_over
      and balance.closing_dip == tank.opening_stock
  })
}

// The only shift that's ever added is the next current one. `dips_carry_over` has the one before it
// accepted in the same change.
pub fn Change.shifts_follow_on(self) -> Bool {
  number = @after.current_shift
  adds_no_other = @after.shifts.all_changes(@before.shifts, (changed, old_shift, _) => {
    old_shift is not none or (changed == number and number != @before.current_shift)
  })

  if number == @before.current_shift { return adds_no_other }
  adds_no_other
    and number == @before.current_shift + 1
    and @after.shifts.get(number) == Shift { operator: @stamp.by, started_at: @stamp.at }
    and @after.entries.count_under(number) == 0
}
