// What the journal records. These types are both stored and shown to clients.
import json { Json }

// Volumes are exact to the millilitre, so no rounding can decide whether a tank balances.
pub type Litres = Decimal(3)
pub type Volume = Litres where 0 <= it <= 1_000_000_000

// A name is part of a path, and has only one spelling.
pub type TankName = Text
  where 1 <= it.size <= 40 and it.bytes.all(byte => byte is 'a'..='z' | '0'..='9' | '-'),
    "must be 1 to 40 lowercase letters, digits or hyphens"

pub type Chemical = Text
  where not it.is_blank() and it.size <= 100, "must be 1 to 100 bytes of text"

// Who did something, and when.
pub data Stamp is Json { by: Text, at: Moment }

pub data Tank is Json {
  chemical: Chemical,
  opening_stock: Volume,  // what it held when the current shift began
  tolerance: Volume,      // the largest discrepancy allowed, in either direction
  configured: Stamp,      // the latest change by a supervisor
}

// `operator` is in charge of the shift, and is the one who hands it over.
pub data Shift { operator: Text, started_at: Moment }

pub type Kind = delivery | dose | dip
pub type Note = Text where it.size <= 500, "must be at most 500 bytes"

pub data Entry is Json { kind: Kind, tank: Text, litres: Volume, note: Note, recorded: Stamp }
