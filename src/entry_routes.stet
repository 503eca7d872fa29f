// The routes for a shift's deliveries, doses and dips. Each names its shift, so an entry that
// arrives after a handover is refused, and doesn't land in the next shift.
import error
import format
import json { Json }
import server/http { Created, Reply, Request, Response, SignedIn }
import server/verbs { Verbs }
import ./paging { WantedPage }
import ./records { Entry, Kind, Note, Stamp, TankName, Volume }
import ./state { database }

pub fn add_routes(edit router: http.Router<Text>) {
  router.read("GET /shifts/:shift/entries", list)
  router.write("POST /shifts/:shift/entries", add)
}

data EntryView is Json { number: Int, entry: format.Flat<Entry> }

fn view(number: Int, entry: Entry) -> EntryView { EntryView { number, entry: format.Flat(entry) } }

data EntryList { entries: List<EntryView>, next: Text? }
EntryList is Json { writes_null = true }

fn list(_: SignedIn<Text>, request: Request, shift: Int, wanted: WantedPage) -> EntryList {
  database.read(request, state => {
    if not state.shifts.has(shift) { fail error.not_found() }
    entries = state.entries.all().under(shift)
    page =
      entries.page(wanted.from, wanted.limit, ((_, number), entry) => some(view(number, entry)))
    EntryList { entries: page.items, next: page.next }
  })
}

data NewEntry is Json { kind: Kind, tank: TankName, litres: Volume, note: Note = "" }

fn add(caller: SignedIn<Text>, request: Request, shift: Int, new: NewEntry) -> Response {
  database.write(request, caller, (state, tx) => {
    if not state.shifts.has(shift) { fail error.not_found() }
    if not state.tanks.has(new.tank) {
      fail error.new(422, "There's no tank with that name.", code: "unknown_tank")
    }

    number = state.entries.count_under(shift) + 1
    recorded = Stamp { by: tx.user_id, at: tx.now }
    entry = Entry { kind: new.kind, tank: new.tank, litres: new.litres, note: new.note, recorded }
    state.entries.insert((shift, number), entry)
    Created(view(number, entry)).respond()
  })
}
