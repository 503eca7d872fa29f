// A shift, and the stages of its handover.
import json { Json }
import ./records { Note, Stamp }
import ./stock { Balance }

// Offers are numbered within their shift, so that an answer to one that was withdrawn isn't taken
// for an answer to the next. `to` is the incoming operator.
pub data Offer is Json { number: Int, to: Text, note: Note, offered: Stamp }

// `balances` keeps the tanks as they were, so that later changes to them don't alter the record.
pub data Acceptance { offer: Offer, accepted: Stamp, balances: List<Balance> }

pub type Stage = open | offered(Offer) | accepted(Acceptance)

// `operator` is in charge of the shift.
pub data Shift { operator: Text, started_at: Moment, offers_made: Int = 0, stage: Stage = :open }
