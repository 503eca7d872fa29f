// The routes for starting the first shift, and for reviewing shifts.
import error
import format
import json { Json }
import server/http { Created, Later, Reply, Request, Response, SignedIn }
import server/verbs { Verbs }
import ./query { WantedPage }
import ./records { Litres, Stamp, Tank, Volume }
import ./shifts { Offer, Shift }
import ./state { database, State }
import ./stock { Balance, Verdict }

pub fn add_routes(edit router: http.Router<Text>) {
  router.read("GET /shifts", list)
  router.read("GET /shifts/current", show_current)
  router.read("GET /shifts/:shift", show)
  router.write("POST /shifts", start_first)
}

type Status = open | offered | accepted

data Summary is Json {
  number: Int,
  operator: Text,
  started_at: Moment,
  status: Status,
  handover: Offer? = none,
  accepted: Stamp? = none,
}

fn summary(number: Int, shift: Shift) -> Summary {
  base = Summary { number, operator: shift.operator, started_at: shift.started_at, status: :open }

  match shift.stage {
    :open => base
    :offered(offer) => Summary { ..base, status: :offered, handover: offer }
    :accepted(acceptance) => Summary {
      ..base,
      status: :accepted,
      handover: acceptance.offer,
      accepted: acceptance.accepted,
    }
  }
}

data ShiftList { shifts: List<Summary>, next: Text? }
ShiftList is Json { writes_null = true }

fn list(_: SignedIn<Text>, request: Request, sent: Later<WantedPage>) -> ShiftList {
  wanted = query.read(request, sent)
  database.read(request, state => {
    newest_first = state.shifts.all().reversed()
    page =
      newest_first.page(wanted.from, wanted.limit, (number, shift) => some(summary(number, shift)))
    ShiftList { shifts: page.items, next: page.next }
  })
}

data BalanceView {
  name: Text,
  tank: format.Flat<Tank>,
  delivered: Litres,
  dosed: Litres,
  expected_stock: Litres,
  closing_dip: Volume?,
  discrepancy: Litres?,
  lost: Litres,
  unexplained: Litres?,
  verdict: Verdict,
}

BalanceView is Json { writes_null = true }

fn balance_view(balance: Balance) -> BalanceView {
  BalanceView {
    name: balance.name,
    tank: format.Flat(balance.tank),
    delivered: balance.delivered,
    dosed: balance.dosed,
    expected_stock: balance.expected_stock(),
    closing_dip: balance.closing_dip,
    discrepancy: balance.discrepancy(),
    lost: balance.lost,
    unexplained: balance.unexplained(),
    verdict: balance.verdict(),
  }
}

pub type ShiftView { summary: format.Flat<Summary>, tanks: List<BalanceView> }
pub ShiftView is Json

pub fn view(state: State, number: Int) -> ShiftView {
  shift = error.found(state.shifts.get(number))
  balances = match shift.stage {
    :open | :offered(_) => state.current_balances()
    :accepted(acceptance) => acceptance.balances
  }

  ShiftView { summary: format.Flat(summary(number, shift)), tanks: balances.map(balance_view) }
}

fn show_current(_: SignedIn<Text>, request: Request) -> ShiftView {
  database.read(request, state => view(state, state.current_shift))
}

fn show(_: SignedIn<Text>, request: Request, shift: Int) -> ShiftView {
  database.read(request, state => view(state, shift))
}

fn start_first(caller: SignedIn<Text>, request: Request) -> Response {
  database.write(request, caller, (state, tx) => {
    if state.has_started() {
      fail error.conflict("Only a handover can start another shift.", code: "already_started")
    }

    state.start_next_shift(tx.user_id, tx.now)
    Created(view(state, state.current_shift)).respond()
  })
}
