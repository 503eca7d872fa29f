// Tests of the whole server: with races and failures, and with generated requests.
import json
import tasks
import server/access_test { Customer }
import server/request_search
import server/scenarios
import ./plant { correct, enter, person, record, void, with_first_shift }

with scenarios

// ## Races and failures

fn offer_balanced_shift() {
  record("dose", "10")
  record("dip", "91")
  expect plant.offer("ann", to: "bo").status() == 201
}

test "when a dose races a handover, it's either counted or refused" {
  with_first_shift(() => {
    record("dip", "100")
    statuses = simulate(only: [], () => tasks.map_index(2, i => {
      if i == 0 { return enter("cy", "dose", "9").status() }

      expect plant.offer("ann", to: "bo").status() == 201
      plant.accept("bo").status()
    }))

    expect statuses == [201, 409] or statuses == [409, 200]
  })
}

test "when a move races a handover, it's either counted or refused" {
  with_first_shift(() => {
    plant.add_tank("hypo")
    record("dose", "10")
    record("dip", "90")
    record("dip", "100", "hypo")
    statuses = simulate(only: [], () => tasks.map_index(2, i => {
      if i == 0 { return plant.move("sam", 1, "hypo").status() }
      expect plant.offer("ann", to: "bo").status() == 201
      plant.accept("bo").status()
    }))

    expect statuses == [200, 409] or statuses == [409, 200]
  })
}

test "of two acceptances and a withdrawal at once, only one succeeds" {
  with_first_shift(() => {
    offer_balanced_shift()
    statuses = simulate(only: [], () => tasks.map_index(3, i => {
      if i == 0 { plant.withdraw("ann").status() } else { plant.accept("bo").status() }
    }))

    expect statuses.count(status => status == 409) == 2
    shifts = person("cy").get("/shifts").int_at("shifts.size")
    expect shifts == if statuses[0] == 204 { 1 } else { 2 }
  })
}

test "whatever fails, a handover happens entirely or not at all" {
  with_first_shift(() => {
    offer_balanced_shift()
    bo = person("bo").with_header("idempotency-key", "key")
    reply = simulate(() => bo.post("/shifts/1/handovers/1/accept", ""))

    is_accepted = bo.get("/shifts/1").text_at("status") == "accepted"
    if reply.end is :status(200) { expect is_accepted }
    current = bo.get("/shifts/current")
    expect current.int_at("number") == if is_accepted { 2 } else { 1 }
    expect current.json_at("tanks.0.opening_stock")
      == if is_accepted { "91.000" } else { "100.000" }

    expect bo.post("/shifts/1/handovers/1/accept", "").status() == 200
    expect bo.get("/shifts").int_at("shifts.size") == 2
  })
}

// ## Generated requests

fn with_shift_on_offer(scene: fn()) {
  with_first_shift(() => {
    plant.add_tank("hypo")
    record("dip", "100", "hypo")
    offer_balanced_shift()
    scene()
  })
}

// The whole plant shares one journal, so each "customer" is the same people. They take over a
// shift, work it and offer it again, which shows the search a working request for each route.
fn set_up_plant(name: Str) -> Customer {
  (sam, ann) = (person("sam"), person("ann"))
  offered = ann.get("/shifts/current")
  outgoing = offered.text_at("operator")
  accepted = plant.accept(
    offered.text_at("handover.to"),
    offered.int_at("number"),
    offered.int_at("handover.number"),
  )
  shift = accepted.int_at("number")

  expect sam.patch("/tanks/alum", `{"tolerance":3}`).status() == 200
  dose = json.object().put("kind", "dose").put("tank", "alum").put("litres", 1).put("note", name)
  expect ann.post("/shifts/{shift}/entries", dose.finish()).status() == 201
  expect correct("ann", 1, "12", shift).status() == 200
  expect plant.move("ann", 1, "hypo", shift).status() == 200
  expect void("ann", 1, shift).status() == 200

  // The correction leaves this loss ready to be approved again.
  expect ann.post("/shifts/{shift}/entries", plant.loss_json("12", note: name)).status() == 201
  expect plant.approve("sam", 2, "12", shift).status() == 200
  expect correct("ann", 2, "12", shift).status() == 200
  record("dose", "1")
  record("dip", "90")
  record("dip", "100", "hypo")

  expect plant.offer("sam", outgoing, shift).status() == 201
  expect plant.withdraw("sam", shift).status() == 204
  expect plant.offer("sam", outgoing, shift).status() == 201
  Customer { people: [sam, ann, person("bo")] }
}

// POST /shifts works only once, before the search begins. shift_routes.tests covers it.
test "no sequence of requests breaks a rule" (seed: request_search.Seed) {
  set_time_limit(5m)
  request_search.run(with_shift_on_offer, seed, set_up_plant, except: ["POST /shifts"])
}
