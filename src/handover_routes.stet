// The routes for handing over a shift. handover.stet has the decisions.
import error
import json { Json }
import server/http { Created, Reply, Request, Response, SignedIn }
import server/verbs { Verbs }
import ./handover
import ./people
import ./records { Note }
import ./shift_routes
import ./state { database }

pub fn add_routes(edit router: http.Router<Text>) {
  router.write("POST /shifts/:shift/handovers", offer)
  router.write("POST /shifts/:shift/handovers/:number/withdraw", withdraw)
  router.write("POST /shifts/:shift/handovers/:number/accept", accept)
}

data NewOffer is Json { to: Text, note: Note = "" }

fn offer(caller: SignedIn<Text>, request: Request, shift: Int, new: NewOffer) -> Response {
  is_known = people.is_on_roster(new.to)
  database.write(request, caller, (state, tx) => {
    claim if is_known { handover.offer(_, _, shift, new.to, new.note) called }
    claim handover.offer.calls.size == if is_known { 1 } else { 0 }

    // A retry skips this closure, so it gets its first reply even if the roster has changed.
    if not is_known {
      fail error.new(422, "There's no operator with that name.", code: "unknown_operator")
    }

    Created(handover.offer(edit state, tx, shift, new.to, new.note)).respond()
  })
}

fn withdraw(caller: SignedIn<Text>, request: Request, shift: Int, number: Int) -> Response {
  database.write(request, caller, (state, tx) => {
    claim handover.withdraw(_, _, shift, number) called and handover.withdraw.calls.size == 1

    handover.withdraw(edit state, tx, shift, number)
    http.empty(204)
  })
}

// Replies with the shift that has just begun.
fn accept(caller: SignedIn<Text>, request: Request, shift: Int, number: Int) -> Response {
  database.write(request, caller, (state, tx) => {
    claim handover.accept(_, _, shift, number) called and handover.accept.calls.size == 1

    handover.accept(edit state, tx, shift, number)
    http.json_of(200, shift_routes.view(state, state.current_shift))
  })
}
