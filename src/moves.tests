// Moving an entry to another tank. losses.tests has what that does to an approval.
import server/scenarios { anonymous, start, wait }
import ./plant { correct, enter, figures, move, person, record, refusal, void, with_first_shift }

with scenarios

// Returns a line of these figures for each of the first two tanks.
fn both(fields: [Str]) -> List<Text> { [figures(fields, tank: 0), figures(fields, tank: 1)] }

test "a move needs a sign-in, a shift, a tank's name and a reason" {
  with_first_shift(() => {
    plant.add_tank("hypo")
    record("dose", "1")
    path = "/shifts/1/entries/1/move"
    expect anonymous().post(path, plant.move_json("hypo")).status() == 401
    expect refusal(move("ann", 1, "hypo", shift: 2)) == "404 not_found"
    for name in ["", "Hypo", "x".repeat(41)] { expect move("ann", 1, name).status() == 400 }
    for body in [`{"tank":"hypo"}`, `{"reason":"Why"}`, plant.move_json("hypo", "x".repeat(501))] {
      expect person("ann").post(path, body).status() == 400
    }

    expect person("cy").get("/shifts/1/entries").json_at("entries.0.moves") == "[]"
  })
}

test "a dip can be moved to a tank that was set up after it was taken" {
  plant.with_server(() => {
    plant.add_tank("alum", tolerance: "5")
    plant.start_first_shift()
    record("dose", "150")
    record("delivery", "500")
    record("dip", "440")
    record("dip", "40")
    plant.add_tank("hypo", stock: "40", tolerance: "5")
    expect move("ann", 4, "hypo").status() == 200
    expect both(["closing_dip", "unexplained", "verdict"])
      == ["440.000 -10.000 out_of_tolerance", "40.000 0.000 balanced"]
  })
}

// ## Two shifts with entries against the wrong tank
// These are the owner's own cases.

fn move_a_dose() {
  dose = enter("ann", "dose", "120", "alum-1")
  expect dose.status() == 201
  record("dip", "998", "alum-1")
  record("dip", "681", "alum-2")
  expect both(["discrepancy"]) == ["118.000", "-119.000"]

  wait(1h)
  moved = move("ann", 1, "alum-2")
  expect moved.status() == 200 and moved.int_at("number") == 1
  expect moved.json_at("litres") == "120.000" and moved.text_at("kind") == "dose"
  expect moved.json_at("recorded") == dose.json_at("recorded")
  expect moved.text_at("tank") == "alum-2" and moved.text_at("original_tank") == "alum-1"
  expect moved.int_at("moves.size") == 1 and moved.text_at("moves.0.tank") == "alum-2"
  expect moved.text_at("moves.0.reason") == "Wrong tank"
  expect moved.text_at("moves.0.recorded.by") == "ann"
  expect moved.text_at("moves.0.recorded.at").contains("T10:")
  expect both(["dosed", "discrepancy", "verdict"])
    == ["0.000 -2.000 balanced", "120.000 1.000 balanced"]
}

fn try_bad_moves() {
  ann = person("ann")
  shift = ann.get("/shifts/1").body
  expect refusal(move("cy", 1, "alum-1")) == "403 not_your_entry"
  expect refusal(move("ann", 1, "alum-2")) == "409 same_tank"
  expect refusal(move("ann", 1, "ferric")) == "422 unknown_tank"
  expect ann.post("/shifts/1/entries/1/move", plant.move_json("alum-1", " ")).status() == 400
  expect refusal(move("ann", 9, "alum-1")) == "404 not_found"

  record("dose", "5", "alum-1")
  expect void("ann", 4).status() == 200
  expect refusal(move("ann", 4, "alum-2")) == "409 entry_void"
  expect ann.get("/shifts/1").body == shift
}

fn try_moves_during_and_after_the_handover() {
  expect plant.offer("ann", to: "bo").status() == 201
  expect refusal(move("ann", 1, "alum-1")) == "409 handover_pending"
  expect plant.accept("bo").status() == 200
  expect refusal(move("ann", 1, "alum-1")) == "409 shift_accepted"
}

fn swap_two_dips() {
  record("dip", "680", "alum-1", by: "bo")
  record("dip", "997", "alum-2", by: "bo")
  expect move("bo", 1, "alum-2", shift: 2).status() == 200
  expect figures(["verdict"], tank: 0) == "no_closing_dip"
  expect figures(["closing_dip"], tank: 1) == "997.000"
  expect move("bo", 2, "alum-1", shift: 2).status() == 200
  expect both(["closing_dip", "discrepancy"]) == ["997.000 -1.000", "680.000 -1.000"]
}

fn move_a_delivery_twice() {
  delivery = enter("cy", "delivery", "500", "alum-1", shift: 2)
  expect delivery.status() == 201 and delivery.int_at("number") == 3
  expect move("cy", 3, "alum-2", shift: 2).status() == 200
  expect figures(["closing_dip"], tank: 0) == "997.000"
  expect figures(["delivered", "verdict"], tank: 1) == "500.000 no_closing_dip"

  expect correct("cy", 3, "450", shift: 2).status() == 200
  plant.add_tank("alum-3", stock: "0")
  moved = move("sam", 3, "alum-3", shift: 2)
  expect moved.text_at("original_tank") == "alum-1" and moved.int_at("corrections.size") == 1
  expect moved.json_at("original_litres") == "500.000" and moved.json_at("litres") == "450.000"
  expect moved.int_at("moves.size") == 2
  expect moved.text_at("moves.0.recorded.by") == "cy" and moved.text_at("moves.0.tank") == "alum-2"
  expect moved.text_at("moves.1.recorded.by") == "sam" and moved.text_at("moves.1.tank") == "alum-3"

  for is_restarted in [false, true] {
    if is_restarted { start([]) }
    expect figures(["expected_stock"], tank: 2) == "450.000"
    expect figures(["delivered", "closing_dip"], tank: 1) == "0.000 680.000"
    expect person("cy").get("/shifts/2/entries").json_at("entries.2") == moved.body
  }
}

fn run_out_of_moves() {
  for i in 0..8 {
    expect move("bo", 3, ["alum-1", "alum-3"][i % 2], shift: 2).status() == 200
  }

  expect refusal(move("bo", 3, "alum-1", shift: 2)) == "409 too_many_moves"
  corrected = correct("bo", 3, "460", shift: 2)
  expect corrected.json_at("litres") == "460.000" and corrected.text_at("tank") == "alum-3"
  expect corrected.int_at("moves.size") == 10
}

test "doses, dips and deliveries are moved to the right tank, and keep their places" {
  plant.with_two_tanks(() => {
    move_a_dose()
    try_bad_moves()
    try_moves_during_and_after_the_handover()
    swap_two_dips()
    move_a_delivery_twice()
    run_out_of_moves()
  })
}
