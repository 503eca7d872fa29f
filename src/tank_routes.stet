// The routes for setting up tanks.
import error
import format
import json { Json }
import server/http { Created, Request, Response, Staff, Reply }
import server/verbs { Verbs }
import ./records { Chemical, Stamp, Tank, TankName, Volume }
import ./state { database }

pub fn add_routes(edit router: http.Router<Text>) { router.write("POST /tanks", add) }

data NewTank is Json {
  name: TankName,
  chemical: Chemical,
  opening_stock: Volume,
  tolerance: Volume,
}

data TankView is Json { name: Text, tank: format.Flat<Tank> }

fn add(caller: Staff<Text>, request: Request, new: NewTank) -> Response {
  database.write(request, caller, (state, tx) => {
    if state.tanks.has(new.name) { fail error.conflict(code: "name_taken") }
    tank = Tank {
      chemical: new.chemical,
      opening_stock: new.opening_stock,
      tolerance: new.tolerance,
      configured: Stamp { by: tx.user_id, at: tx.now },
    }

    state.tanks.insert(new.name, tank)
    Created(TankView { name: new.name, tank: format.Flat(tank) }).respond()
  })
}
