// The routes for a shift's deliveries, doses and dips. Each names its shift, so an entry that
// arrives after a handover is refused, and doesn't land in the next shift.
import error
import format
import json { Json }
import server/http { Created, Reply, Request, Response, SignedIn }
import server/saved_state { Tx }
import server/verbs { Verbs }
import ./paging { WantedPage }
import ./people { supervisor_role }
import ./records { Correction, Entry, Kind, Note, Reason, Stamp, TankName, Voiding, Volume }
import ./state { database, State }

const max_entries = 10_000  // in one shift
const max_corrections = 10  // An entry that has this many can still be voided, and made again.

pub fn add_routes(edit router: http.Router<Text>) {
  router.read("GET /shifts/:shift/entries", list)
  router.write("POST /shifts/:shift/entries", add)
  router.write("POST /shifts/:shift/entries/:number/correct", correct)
  router.write("POST /shifts/:shift/entries/:number/void", void)
}

data EntryView is Json { number: Int, litres: Volume, entry: format.Flat<Entry> }

fn view(number: Int, entry: Entry) -> EntryView {
  EntryView { number, litres: entry.litres(), entry: format.Flat(entry) }
}

data EntryList { entries: List<EntryView>, next: Text? }
EntryList is Json { writes_null = true }

fn list(_: SignedIn<Text>, request: Request, shift: Int, wanted: WantedPage) -> EntryList {
  database.read(request, state => {
    if not state.shifts.has(shift) { fail error.not_found() }
    entries = state.entries.all().under(shift)
    page =
      entries.page(wanted.from, wanted.limit, ((_, number), entry) => some(view(number, entry)))
    EntryList { entries: page.items, next: page.next }
  })
}

data NewEntry is Json { kind: Kind, tank: TankName, litres: Volume, note: Note = "" }

// A full shift still takes the dips that it lacks, or it could never be handed over.
fn is_needed_dip(state: State, new: NewEntry) -> Bool {
  new.kind is :dip
    and state.current_balances()
      .any(balance => balance.name == new.tank and balance.closing_dip is none)
}

fn add(caller: SignedIn<Text>, request: Request, shift: Int, new: NewEntry) -> Response {
  database.write(request, caller, (state, tx) => {
    _ = state.open_shift(shift)
    if not state.tanks.has(new.tank) {
      fail error.new(422, "There's no tank with that name.", code: "unknown_tank")
    }

    number = state.entries.count_under(shift) + 1
    if number > max_entries and not is_needed_dip(state, new) {
      fail error.conflict(
        "This shift is full. Dip the tanks, and hand it over.",
        code: "shift_full",
      )
    }

    recorded = Stamp { by: tx.user_id, at: tx.now }
    entry = Entry {
      kind: new.kind,
      tank: new.tank,
      original_litres: new.litres,
      note: new.note,
      recorded,
    }

    state.entries.insert((shift, number), entry)
    Created(view(number, entry)).respond()
  })
}

// Returns an entry, or fails if the caller can't correct or void it.
fn entry_to_amend(state: State, tx: Tx, shift: Int, number: Int) -> Entry {
  operator = state.open_shift(shift).operator
  entry = error.found(state.entries.get((shift, number)))
  if tx.user_id != entry.recorded.by and tx.user_id != operator and tx.role < supervisor_role {
    fail error.forbidden(
      "Only its author, the shift's operator or a supervisor can amend an entry.",
      code: "not_your_entry",
    )
  }

  if entry.voided is not none {
    fail error.conflict("That entry is void.", code: "entry_void")
  }

  entry
}

data NewCorrection is Json { litres: Volume, reason: Reason }

fn correct(
  caller: SignedIn<Text>,
  request: Request,
  shift: Int,
  number: Int,
  new: NewCorrection,
) -> Response {
  database.write(request, caller, (state, tx) => {
    var entry = entry_to_amend(state, tx, shift, number)
    if entry.corrections.size >= max_corrections {
      fail error.conflict("Void this entry, and make a new one.", code: "too_many_corrections")
    }

    recorded = Stamp { by: tx.user_id, at: tx.now }
    entry.corrections.push(Correction { litres: new.litres, reason: new.reason, recorded })
    state.entries.put((shift, number), entry)
    http.json_of(200, view(number, entry))
  })
}

data NewVoiding is Json { reason: Reason }

fn void(
  caller: SignedIn<Text>,
  request: Request,
  shift: Int,
  number: Int,
  new: NewVoiding,
) -> Response {
  database.write(request, caller, (state, tx) => {
    var entry = entry_to_amend(state, tx, shift, number)
    entry.voided = Voiding { reason: new.reason, recorded: Stamp { by: tx.user_id, at: tx.now } }
    state.entries.put((shift, number), entry)
    http.json_of(200, view(number, entry))
  })
}
