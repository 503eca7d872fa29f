// Sets up tanks, and changes them. Their routes let only a supervisor in.
import error
import json { Json }
import server/saved_state { Tx }
import ./records { Chemical, Stamp, Tank, TankName, Volume }
import ./state { State }

const max_tanks = 200

pub data NewTank is Json {
  name: TankName,
  chemical: Chemical,
  opening_stock: Volume,
  tolerance: Volume,
}

pub data TankChange { tolerance: Volume?, opening_stock: Volume? }
pub TankChange is Json { null_is_none = false }

pub fn set_up(edit state: State, tx: Tx, new: NewTank) -> Tank {
  if state.tanks.has(new.name) {
    fail error.conflict("There's already a tank with that name.", code: "name_taken")
  }

  if state.tanks.size() >= max_tanks {
    fail error.conflict("A plant has at most {max_tanks} tanks.", code: "too_many_tanks")
  }

  stamp = Stamp.of_caller(tx)
  tank = Tank {
    chemical: new.chemical,
    opening_stock: new.opening_stock,
    tolerance: new.tolerance,
    configured: stamp,
    tolerance_set: stamp,
  }

  state.tanks.insert(new.name, tank)
  tank
}

// Returns the tank as it now is. The version that it replaces goes in its history.
pub fn change(edit state: State, tx: Tx, name: Str, wanted: TankChange) -> Tank {
  was = error.found(state.tanks.get(name))
  stamp = Stamp.of_caller(tx)
  var tank = Tank { ..was, configured: stamp }
  if wanted.tolerance is some(tolerance) and tolerance != was.tolerance {
    tank.tolerance = tolerance
    tank.tolerance_set = stamp
  }

  if wanted.opening_stock is some(opening_stock) {
    if tank.is_carried_over {
      fail error.conflict(
        "That tank's opening stock is its last closing dip.",
        code: "carried_over",
      )
    }

    // The figures that the incoming operator is reading mustn't change.
    if state.has_started() { _ = state.open_shift(state.current_shift) }
    tank.opening_stock = opening_stock
  }

  state.tank_history.insert((name, state.tank_history.count_under(name) + 1), was)
  state.tanks.put(name, tank)
  tank
}
