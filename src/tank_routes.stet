// The routes for setting up tanks.
import error
import format
import json { Json }
import server/http { Created, Later, Request, Response, SignedIn, Staff, Reply }
import server/verbs { Verbs }
import ./paging { WantedPage }
import ./query
import ./records { Chemical, Stamp, Tank, TankName, Volume }
import ./state { database }

const max_tanks = 200

pub fn add_routes(edit router: http.Router<Text>) {
  router.read("GET /tanks", list)
  router.read("GET /tanks/:name/history", list_history)
  router.write("POST /tanks", add)
  router.write("PATCH /tanks/:name", change)
}

data TankView is Json { name: Text, tank: format.Flat<Tank> }
data TankList is Json { tanks: List<TankView> }

fn view(name: Str, tank: Tank) -> TankView { TankView { name, tank: format.Flat(tank) } }

fn list(_: SignedIn<Text>, request: Request) -> TankList {
  database.read(request, state => {
    TankList { tanks: state.tanks.all().map(row => view(row.key(), row.value())) }
  })
}

data History { versions: List<Tank>, next: Text? }
History is Json { writes_null = true }

fn list_history(
  _: SignedIn<Text>,
  request: Request,
  name: Str,
  sent: Later<WantedPage>,
) -> History {
  wanted = query.read(request, sent)
  database.read(request, state => {
    if not state.tanks.has(name) { fail error.not_found() }
    oldest_first = state.tank_history.all().under(name)
    page = oldest_first.page(wanted.from, wanted.limit, (_, version) => some(version))
    History { versions: page.items, next: page.next }
  })
}

data NewTank is Json {
  name: TankName,
  chemical: Chemical,
  opening_stock: Volume,
  tolerance: Volume,
}

fn add(caller: Staff<Text>, request: Request, new: NewTank) -> Response {
  database.write(request, caller, (state, tx) => {
    if state.tanks.has(new.name) {
      fail error.conflict("There's already a tank with that name.", code: "name_taken")
    }

    if state.tanks.size() >= max_tanks {
      fail error.conflict("A plant has at most {max_tanks} tanks.", code: "too_many_tanks")
    }

    stamp = Stamp.of_caller(tx)
    tank = Tank {
      chemical: new.chemical,
      opening_stock: new.opening_stock,
      tolerance: new.tolerance,
      configured: stamp,
      tolerance_set: stamp,
    }

    state.tanks.insert(new.name, tank)
    Created(view(new.name, tank)).respond()
  })
}

data TankChange { tolerance: Volume?, opening_stock: Volume? }
TankChange is Json { null_is_none = false }

fn change(caller: Staff<Text>, request: Request, name: Str, wanted: TankChange) -> Response {
  if wanted.tolerance is none and wanted.opening_stock is none {
    fail error.bad_request("Send a tolerance or an opening_stock.")
  }

  database.write(request, caller, (state, tx) => {
    was = error.found(state.tanks.get(name))
    stamp = Stamp.of_caller(tx)
    var tank = Tank { ..was, configured: stamp }
    if wanted.tolerance is some(tolerance) and tolerance != was.tolerance {
      tank.tolerance = tolerance
      tank.tolerance_set = stamp
    }

    if wanted.opening_stock is some(opening_stock) {
      if tank.is_carried_over {
        fail error.conflict(
          "That tank's opening stock is its last closing dip.",
          code: "carried_over",
        )
      }

      // The figures that the incoming operator is reading mustn't change.
      if state.has_started() { _ = state.open_shift(state.current_shift) }
      tank.opening_stock = opening_stock
    }

    state.tank_history.insert((name, state.tank_history.count_under(name) + 1), was)
    state.tanks.put(name, tank)
    http.json_of(200, view(name, tank))
  })
}
