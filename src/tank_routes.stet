// The routes for setting up tanks. tanks.stet has the decisions.
import error
import format
import json { Json }
import server/http { Created, Later, Request, Response, SignedIn, Staff, Reply }
import server/verbs { Verbs }
import ./query { WantedPage }
import ./records { Tank }
import ./state { database }
import ./tanks { NewTank, TankChange }

pub fn add_routes(edit router: http.Router<Text>) {
  router.read("GET /tanks", list)
  router.read("GET /tanks/:name/history", list_history)
  router.write("POST /tanks", add)
  router.write("PATCH /tanks/:name", change)
}

data TankView is Json { name: Text, tank: format.Flat<Tank> }
data TankList is Json { tanks: List<TankView> }

fn view(name: Str, tank: Tank) -> TankView { TankView { name, tank: format.Flat(tank) } }

fn list(_: SignedIn<Text>, request: Request) -> TankList {
  database.read(request, state => {
    TankList { tanks: state.tanks.all().map(row => view(row.key(), row.value())) }
  })
}

data History { versions: List<Tank>, next: Text? }
History is Json { writes_null = true }

fn list_history(
  _: SignedIn<Text>,
  request: Request,
  name: Str,
  sent: Later<WantedPage>,
) -> History {
  wanted = query.read(request, sent)
  database.read(request, state => {
    if not state.tanks.has(name) { fail error.not_found() }
    oldest_first = state.tank_history.all().under(name)
    page = oldest_first.page(wanted.from, wanted.limit, (_, version) => some(version))
    History { versions: page.items, next: page.next }
  })
}

fn add(caller: Staff<Text>, request: Request, new: NewTank) -> Response {
  database.write(request, caller, (state, tx) => {
    tank = tanks.set_up(edit state, tx, new)
    Created(view(new.name, tank)).respond()
  })
}

fn change(caller: Staff<Text>, request: Request, name: Str, wanted: TankChange) -> Response {
  if wanted.tolerance is none and wanted.opening_stock is none {
    fail error.bad_request("Send a tolerance or an opening_stock.")
  }

  database.write(request, caller, (state, tx) => {
    tank = tanks.change(edit state, tx, name, wanted)
    http.json_of(200, view(name, tank))
  })
}
