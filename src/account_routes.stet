// The route for the account of a period. account.stet has the sums.
import error
import json { Json, RawJson }
import server/http { Later, Request, SignedIn }
import server/verbs { Verbs }
import ./account { Millilitres, Period, Totals }
import ./query
import ./records { Volume }
import ./state { database }

pub fn add_routes(edit router: http.Router<Text>) { router.read("GET /account", show) }

// Writes a sum as any other volume is written, with all of its digits.
fn as_litres(sum: Millilitres) -> RawJson {
  (sign, size) = if sum < 0 { ("-", -sum) } else { ("", sum) }
  RawJson.read_json("{sign}{size / 1000}.{Int(size % 1000).zero_pad(3)}")
    else panic("that's a JSON number")
}

data TotalsView is Json {
  name: Text,
  chemical: Text,
  shifts: Int,
  opening_stock: Volume,
  delivered: RawJson,
  dosed: RawJson,
  lost: RawJson,
  unexplained: RawJson,
  closing_stock: Volume,
}

fn view(totals: Totals) -> TotalsView {
  TotalsView {
    name: totals.name,
    chemical: totals.chemical,
    shifts: totals.shifts,
    opening_stock: totals.opening_stock,
    delivered: as_litres(totals.delivered),
    dosed: as_litres(totals.dosed),
    lost: as_litres(totals.lost),
    unexplained: as_litres(totals.unexplained),
    closing_stock: totals.closing_stock,
  }
}

data AccountView {
  first_shift: Int?,
  last_shift: Int?,
  shifts_outside_period: Int,
  tanks: List<TotalsView>,
}

AccountView is Json { writes_null = true }

fn show(_: SignedIn<Text>, request: Request, sent: Later<Period>) -> AccountView {
  period = query.read(request, sent)
  if period.since is some(since) and period.until is some(until) and since > until {
    fail error.bad_request("since can't be after until.")
  }

  database.read(request, state => {
    run = account.shifts_covered(state, period)
    tanks = if run is some(covered) { account.add_up(state, covered) } else { [] }
    AccountView {
      first_shift: run?.first,
      last_shift: run?.last,
      shifts_outside_period: run?.outside_period else 0,
      tanks: tanks.map(view),
    }
  })
}
