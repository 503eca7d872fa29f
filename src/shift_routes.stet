// The routes for starting the first shift, and for reviewing shifts.
import error
import json { Json }
import server/http { Created, Reply, Request, Response, SignedIn }
import server/verbs { Verbs }
import ./paging { WantedPage }
import ./records { Shift }
import ./state { database, State }

pub fn add_routes(edit router: http.Router<Text>) {
  router.read("GET /shifts", list)
  router.read("GET /shifts/current", show_current)
  router.read("GET /shifts/:shift", show)
  router.write("POST /shifts", start_first)
}

data Summary is Json { number: Int, operator: Text, started_at: Moment }

fn summary(number: Int, shift: Shift) -> Summary {
  Summary { number, operator: shift.operator, started_at: shift.started_at }
}

data ShiftList { shifts: List<Summary>, next: Text? }
ShiftList is Json { writes_null = true }

fn list(_: SignedIn<Text>, request: Request, wanted: WantedPage) -> ShiftList {
  database.read(request, state => {
    newest_first = state.shifts.all().reversed()
    page =
      newest_first.page(wanted.from, wanted.limit, (number, shift) => some(summary(number, shift)))
    ShiftList { shifts: page.items, next: page.next }
  })
}

fn view(state: State, number: Int) -> Summary {
  summary(number, error.found(state.shifts.get(number)))
}

fn show_current(_: SignedIn<Text>, request: Request) -> Summary {
  database.read(request, state => view(state, state.current_shift))
}

fn show(_: SignedIn<Text>, request: Request, shift: Int) -> Summary {
  database.read(request, state => view(state, shift))
}

fn start_first(caller: SignedIn<Text>, request: Request) -> Response {
  database.write(request, caller, (state, tx) => {
    if state.current_shift != 0 {
      fail error.conflict("Only a handover can start another shift.", code: "already_started")
    }

    state.start_next_shift(tx.user_id, tx.now)
    Created(view(state, state.current_shift)).respond()
  })
}
