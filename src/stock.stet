// Works out whether a tank's figures match its closing dip.
import json { Json }
import ./records { Entry, Kind, Litres, Tank, Volume }

// One tank's figures for one shift.
pub data Balance {
  name: Text,
  tank: Tank,
  delivered: Litres,
  dosed: Litres,
  closing_dip: Volume?,
  lost: Litres = 0,  // the sum of its approved losses
}

pub type Verdict = balanced | no_closing_dip | out_of_tolerance
pub Verdict is Json

// `entries` are all of a shift's, for every tank, in the order that they were recorded.
pub fn balance(name: Str, tank: Tank, entries: [Entry]) -> Balance {
  claim is_true_balance(result, name, tank, entries)

  var delivered: Litres = 0, dosed: Litres = 0, lost: Litres = 0, closing_dip: Volume? = none
  for entry in entries {
    if entry.tank() != name or entry.voided is not none { continue }
    match entry.kind {
      :delivery => delivered += entry.litres()
      :dose => dosed += entry.litres()
      :loss => if entry.is_approved { lost += entry.litres() }
      :dip => {}
    }

    // Once stock has moved, an earlier dip no longer says what's left.
    closing_dip = if entry.kind is :dip { entry.litres() } else { none }
  }

  Balance { name, tank, delivered, dosed, closing_dip, lost }
}

pub fn Balance.expected_stock(self) -> Litres { @tank.opening_stock + @delivered - @dosed }

// This is negative if the tank holds less than the journal says.
pub fn Balance.discrepancy(self) -> Litres? { (try @closing_dip) - @expected_stock() }

// The part of the discrepancy that approved losses don't account for.
pub fn Balance.unexplained(self) -> Litres? { (try @discrepancy()) + @lost }

pub fn Balance.verdict(self) -> Verdict {
  claim (result is :balanced) == is_within_tolerance(self)
  claim (result is :no_closing_dip) == (@closing_dip is none)

  unexplained = @unexplained() else return :no_closing_dip
  if unexplained.abs() <= @tank.tolerance { :balanced } else { :out_of_tolerance }
}

// ## The terms of the claims, whose volumes are in millilitres

spec fn counts_for(entry: Entry, name: Str) -> Bool {
  entry.tank() == name and entry.voided is none
}

spec fn total(entries: [Entry], name: Str, kind: Kind) -> Int {
  entries.sum(entry => if counts_for(entry, name) and entry.kind == kind {
    entry.litres().units
  } else {
    0
  })
}

spec fn approved_losses(entries: [Entry], name: Str) -> Int {
  entries.sum(entry => if counts_for(entry, name) and entry.kind is :loss and entry.is_approved {
    entry.litres().units
  } else {
    0
  })
}

// A tank has a closing dip if the last of its entries is a dip.
pub spec fn closing_dip_of(entries: [Entry], name: Str) -> Volume? {
  last = entries.last() else return none
  if not counts_for(last, name) { return closing_dip_of(entries[..entries.size - 1], name) }
  if last.kind is :dip { last.litres() } else { none }
}

pub spec fn is_true_balance(balance: Balance, name: Str, tank: Tank, entries: [Entry]) -> Bool {
  balance.name == name
    and balance.tank == tank
    and balance.delivered.units == total(entries, name, :delivery)
    and balance.dosed.units == total(entries, name, :dose)
    and balance.lost.units == approved_losses(entries, name)
    and balance.closing_dip == closing_dip_of(entries, name)
}

pub spec fn is_within_tolerance(balance: Balance) -> Bool {
  dip = balance.closing_dip else return false
  gone = balance.dosed.units + balance.lost.units
  expected = balance.tank.opening_stock.units + balance.delivered.units - gone
  expected - balance.tank.tolerance.units <= dip.units <= expected + balance.tank.tolerance.units
}
