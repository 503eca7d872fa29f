// What the journal records. These types are both stored and shown to clients.
import json { Json }
import server/saved_state { Tx }
import server/store

// Volumes are exact to the millilitre, so no rounding can decide whether a tank balances.
pub type Litres = Decimal(3)
pub type Volume = Litres where 0 <= it <= 1_000_000_000

// A name is part of a path, and has only one spelling.
pub type TankName = Text
  where 1 <= it.size <= 40 and it.bytes.all(byte => byte is 'a'..='z' | '0'..='9' | '-'),
    "must be 1 to 40 lowercase letters, digits or hyphens"

pub type Chemical = Text
  where not it.is_blank() and it.size <= 100, "must be 1 to 100 bytes of text"

// Who did something, and when.
pub data Stamp is Json { by: Text, at: Moment }

pub fn Stamp.of_caller(tx: Tx) -> Stamp { Stamp { by: tx.user_id, at: tx.now } }

pub data Tank is Json {
  chemical: Chemical,
  opening_stock: Volume,          // what it held when the current shift began
  tolerance: Volume,              // the largest discrepancy allowed, in either direction
  configured: Stamp,              // the latest change by a supervisor
  is_carried_over: Bool = false,  // whether `opening_stock` is the last shift's closing dip
  tolerance_set: Stamp? = none,   // Only a tolerance that an older release saved has none.
}

pub type Kind = delivery | dose | dip | loss
pub type Note = Text where it.size <= 500, "must be at most 500 bytes"
pub type Reason = Text where not it.is_blank() and it.size <= 500, "must be 1 to 500 bytes of text"

pub data Correction is Json { litres: Volume, reason: Reason, recorded: Stamp }
pub data Move is Json { tank: Text, reason: Reason, recorded: Stamp }
pub data Voiding is Json { reason: Reason, recorded: Stamp }
pub data Approval is Json { litres: Volume, recorded: Stamp }

// A mistake is put right by adding to its entry, which keeps its place among the others. So
// correcting a dose, or moving it to another tank, doesn't put it after the closing dip.
pub data Entry {
  kind: Kind,
  original_tank: Text,
  original_litres: Volume,
  note: Note,
  recorded: Stamp,
  corrections: List<Correction> = [],  // oldest first
  voided: Voiding? = none,             // A voided entry counts for nothing.
  approvals: List<Approval> = [],      // all that a loss has had, oldest first
  is_approved: Bool = false,           // whether the last of those still stands
  moves: List<Move> = [],              // oldest first
}

// entry_routes.stet shows these two, for a loss alone.
pub Entry is Json {
  skip approvals
  skip is_approved
}

pub Entry is store.Row { original_tank as "tank" }  // its name before entries could be moved

// Returns the tank that the entry is against, as last moved.
pub fn Entry.tank(self) -> Str {
  claim result == if @moves.is_empty() { @original_tank } else { @moves[@moves.size - 1].tank }

  if @moves.last() is some(last) { last.tank } else { @original_tank }
}

// Returns the entry's volume, as last corrected.
pub fn Entry.litres(self) -> Volume {
  claim if @corrections.is_empty() {
    result == @original_litres
  } else {
    result == @corrections[@corrections.size - 1].litres
  }

  @corrections.last()?.litres else @original_litres
}
