// The routes for a shift's deliveries, doses, dips and losses. Each names its shift, so an entry
// that arrives after a handover is refused, and doesn't land in the next shift. entries.stet has
// the decisions.
import error
import format
import json { Json }
import server/http { Created, Later, Reply, Request, Response, SignedIn, Staff }
import server/verbs { Verbs }
import ./entries { NewApproval, NewCorrection, NewEntry, NewMove, NewVoiding }
import ./query { WantedPage }
import ./records { Approval, Entry, Volume }
import ./state { database, State }

pub fn add_routes(edit router: http.Router<Text>) {
  router.read("GET /shifts/:shift/entries", list)
  router.write("POST /shifts/:shift/entries", add)
  router.write("POST /shifts/:shift/entries/:number/correct", correct)
  router.write("POST /shifts/:shift/entries/:number/move", move)
  router.write("POST /shifts/:shift/entries/:number/void", void)
  router.write("POST /shifts/:shift/entries/:number/approve", approve)
}

data EntryView is Json {
  number: Int,
  litres: Volume,
  tank: Text,
  entry: format.Flat<Entry>,
  is_approved: Bool? = none,
  approvals: List<Approval>? = none,
}

fn view(number: Int, entry: Entry) -> EntryView {
  base = EntryView { number, litres: entry.litres(), tank: entry.tank(), entry: format.Flat(entry) }
  if entry.kind is not :loss { return base }
  EntryView { ..base, is_approved: entry.is_approved, approvals: entry.approvals }
}

fn saved_view(state: State, shift: Int, number: Int) -> EntryView {
  view(number, state.entries.get((shift, number)) else panic("the entry has just been saved"))
}

data EntryList { entries: List<EntryView>, next: Text? }
EntryList is Json { writes_null = true }

fn list(_: SignedIn<Text>, request: Request, shift: Int, sent: Later<WantedPage>) -> EntryList {
  wanted = query.read(request, sent)
  database.read(request, state => {
    if not state.shifts.has(shift) { fail error.not_found() }
    rows = state.entries.all().under(shift)
    page = rows.page(wanted.from, wanted.limit, ((_, number), entry) => some(view(number, entry)))
    EntryList { entries: page.items, next: page.next }
  })
}

fn add(caller: SignedIn<Text>, request: Request, shift: Int, new: NewEntry) -> Response {
  database.write(request, caller, (state, tx) => {
    claim entries.record(_, _, shift, new) called and entries.record.calls.size == 1

    number = entries.record(edit state, tx, shift, new)
    Created(saved_view(state, shift, number)).respond()
  })
}

fn correct(
  caller: SignedIn<Text>,
  request: Request,
  shift: Int,
  number: Int,
  new: NewCorrection,
) -> Response {
  database.write(request, caller, (state, tx) => {
    claim entries.correct(_, _, shift, number, new) called and entries.correct.calls.size == 1

    entries.correct(edit state, tx, shift, number, new)
    http.json_of(200, saved_view(state, shift, number))
  })
}

fn move(
  caller: SignedIn<Text>,
  request: Request,
  shift: Int,
  number: Int,
  new: NewMove,
) -> Response {
  database.write(request, caller, (state, tx) => {
    claim entries.move(_, _, shift, number, new) called and entries.move.calls.size == 1

    entries.move(edit state, tx, shift, number, new)
    http.json_of(200, saved_view(state, shift, number))
  })
}

fn void(
  caller: SignedIn<Text>,
  request: Request,
  shift: Int,
  number: Int,
  new: NewVoiding,
) -> Response {
  database.write(request, caller, (state, tx) => {
    claim entries.void(_, _, shift, number, new) called and entries.void.calls.size == 1

    entries.void(edit state, tx, shift, number, new)
    http.json_of(200, saved_view(state, shift, number))
  })
}

fn approve(
  caller: Staff<Text>,
  request: Request,
  shift: Int,
  number: Int,
  new: NewApproval,
) -> Response {
  database.write(request, caller, (state, tx) => {
    claim entries.approve(_, _, shift, number, new) called and entries.approve.calls.size == 1

    entries.approve(edit state, tx, shift, number, new)
    http.json_of(200, saved_view(state, shift, number))
  })
}
