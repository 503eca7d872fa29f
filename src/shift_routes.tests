import tasks
import server/scenarios { anonymous }
import ./plant { add_tank, person, record, refusal, with_first_shift, with_server }

with scenarios

test "whoever starts the first shift is in charge of it" {
  with_server(() => {
    ann = person("ann")
    expect ann.get("/shifts/current").status() == 404
    expect ann.get("/shifts").int_at("shifts.size") == 0
    expect anonymous().post("/shifts", "").status() == 401
    expect ann.post("/shifts", "").status() == 201

    for path in ["/shifts/current", "/shifts/1"] {
      shift = person("bo").get(path)
      expect shift.int_at("number") == 1 and shift.text_at("operator") == "ann"
    }

    expect ann.get("/shifts").text_at("shifts.0.operator") == "ann"
    expect ann.get("/shifts/2").status() == 404
    expect refusal(person("bo").post("/shifts", "")) == "409 already_started"
  })
}

test "when two operators start the first shift at once, only one does" {
  with_server(() => {
    names = ["ann", "bo"]
    statuses = simulate(only: [], () => {
      tasks.map_index(2, i => person(names[i]).post("/shifts", "").status())
    })

    expect statuses.sorted() == [201, 409]
    expect person("cy").get("/shifts").int_at("shifts.size") == 1
  })
}

test "a shift shows each tank's figures" {
  with_first_shift(() => {
    add_tank("hypo")
    record("delivery", "50")
    record("dose", "30.5")
    record("dip", "117")
    shift = person("bo").get("/shifts/current")
    expect shift.json_at("tanks.0.opening_stock") == "100.000"
    expect shift.json_at("tanks.0.delivered") == "50.000"
    expect shift.json_at("tanks.0.dosed") == "30.500"
    expect shift.json_at("tanks.0.expected_stock") == "119.500"
    expect shift.json_at("tanks.0.closing_dip") == "117.000"
    expect shift.json_at("tanks.0.discrepancy") == "-2.500"
    expect shift.text_at("tanks.0.verdict") == "out_of_tolerance"
    expect shift.json_at("tanks.1.closing_dip") == "null"
    expect shift.text_at("tanks.1.verdict") == "no_closing_dip"
  })
}
