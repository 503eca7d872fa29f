import tasks
import server/scenarios { anonymous, kill, start }
import ./plant { add_tank, hand_over, person, refusal, tank_json, with_server }

with scenarios

test "only a supervisor sets up a tank" {
  with_server(() => {
    body = tank_json("alum", "1200.5")
    expect anonymous().post("/tanks", body).status() == 401
    expect person("stranger").post("/tanks", body).status() == 401
    expect person("ann").post("/tanks", body).status() == 403

    added = person("sam").post("/tanks", body)
    expect added.status() == 201
    expect added.json_at("opening_stock") == "1200.500" and added.text_at("configured.by") == "sam"
  })
}

test "a tank survives a crash, and its name can't be used again" {
  with_server(() => {
    add_tank("alum")
    kill()
    start([])
    expect refusal(person("sam").post("/tanks", tank_json("alum"))) == "409 name_taken"
  })
}

test "a tank's name and volumes are checked" {
  with_server(() => {
    sam = person("sam")
    for name in ["", "Alum", "a/b", "a".repeat(41)] {
      expect sam.post("/tanks", tank_json(name)).status() == 400
    }

    for volume in ["-0.001", "0.0001", "1000000000.001", "1e30", "null"] {
      expect sam.post("/tanks", tank_json("alum", stock: volume)).status() == 400
      expect sam.post("/tanks", tank_json("alum", tolerance: volume)).status() == 400
    }

    add_tank("a".repeat(40), stock: "1000000000", tolerance: "0")
  })
}

test "anyone who's signed in can list the tanks" {
  with_server(() => {
    for name in ["hypo", "alum"] { add_tank(name) }
    expect anonymous().get("/tanks").status() == 401
    listed = person("ann").get("/tanks")
    expect listed.int_at("tanks.size") == 2 and listed.text_at("tanks.0.name") == "alum"
  })
}

test "only a supervisor changes a tolerance" {
  with_server(() => {
    add_tank("alum")
    expect person("ann").patch("/tanks/alum", `{"tolerance":50}`).status() == 403
    expect person("sam").patch("/tanks/lime", `{"tolerance":50}`).status() == 404
    expect person("sam").patch("/tanks/alum", `{"tolerance":0.5}`).status() == 200
    listed = person("ann").get("/tanks")
    expect listed.json_at("tanks.0.tolerance") == "0.500"
    expect listed.json_at("tanks.0.opening_stock") == "100.000"
  })
}

test "a plant has at most 200 tanks" {
  with_server(() => {
    for i in 0..200 { add_tank("tank-{i}") }
    expect refusal(person("sam").post("/tanks", tank_json("alum"))) == "409 too_many_tanks"
  })
}

test "a mistyped opening stock can be changed, but only before the tank's first handover" {
  plant.with_first_shift(() => {
    sam = person("sam")
    expect sam.patch("/tanks/alum", `{}`).status() == 400
    expect sam.patch("/tanks/alum", `{"opening_stock":1000}`).json_at("tolerance") == "2.000"
    plant.record("dip", "1001")
    expect plant.offer("ann", to: "bo").status() == 201
    expect refusal(sam.patch("/tanks/alum", `{"opening_stock":5}`)) == "409 handover_pending"
    expect plant.accept("bo").status() == 200
    expect refusal(sam.patch("/tanks/alum", `{"opening_stock":5}`)) == "409 carried_over"
    expect sam.get("/tanks").json_at("tanks.0.opening_stock") == "1001.000"
  })
}

test "while a shift is on offer, a change of both figures is refused whole" {
  with_server(() => {
    sam = person("sam")
    add_tank("alum", tolerance: "5")
    plant.start_first_shift()
    plant.record("dip", "90")
    expect plant.offer("ann", to: "sam").status() == 201
    expect refusal(plant.accept("sam")) == "409 out_of_tolerance"

    both = `{"tolerance":10,"opening_stock":90}`
    expect refusal(sam.patch("/tanks/alum", both)) == "409 handover_pending"
    expect plant.figures(["opening_stock", "tolerance"]) == "100.000 5.000"
    expect sam.get("/tanks/alum/history").int_at("versions.size") == 0

    expect sam.patch("/tanks/alum", `{"tolerance":10}`).status() == 200
    expect plant.accept("sam").status() == 200
  })
}

test "a corrected opening stock still shows what was first written, and who wrote it" {
  plant.with_first_shift(() => {
    start(["SUPERVISORS=sam,cy"])
    plant.record("dip", "60")
    expect person("cy").patch("/tanks/alum", `{"opening_stock":60}`).status() == 200
    hand_over("ann", to: "bo")

    history = person("bo").get("/tanks/alum/history")
    expect history.status() == 200 and history.int_at("versions.size") == 1
    expect history.json_at("versions.0.opening_stock") == "100.000"
    expect history.text_at("versions.0.configured.by") == "sam"
  })
}

test "a tank's history has just its own versions, a page at a time" {
  with_server(() => {
    (sam, ann) = (person("sam"), person("ann"))
    for name in ["alum", "alum-2"] { add_tank(name) }
    expect ann.get("/tanks/lime/history").status() == 404
    expect ann.get("/tanks/alum/history").int_at("versions.size") == 0
    for name in ["alum", "alum-2"] {
      for body in [`{"tolerance":50}`, `{"tolerance":3}`] {
        expect sam.patch("/tanks/{name}", body).status() == 200
      }
    }

    first = ann.get("/tanks/alum/history?limit=1")
    expect first.json_at("versions.0.tolerance") == "2.000"
    second = ann.get("/tanks/alum/history?from={first.text_at("next")}")
    expect second.int_at("versions.size") == 1 and second.json_at("next") == "null"
    expect second.json_at("versions.0.tolerance") == "50.000"
  })
}

test "when changes to a tank race, none is lost" {
  with_server(() => {
    add_tank("alum")
    simulate(only: [], () => tasks.map_index(2, i => {
      expect person("sam").patch("/tanks/alum", "\{\"tolerance\":{i + 3}}").status() == 200
    }))

    history = person("ann").get("/tanks/alum/history")
    latest = person("ann").get("/tanks").json_at("tanks.0.tolerance")
    expect history.json_at("versions.0.tolerance") == "2.000"
    expect [history.json_at("versions.1.tolerance"), latest].sorted() == ["3.000", "4.000"]
  })
}
