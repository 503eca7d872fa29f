// Recording a loss, and approving it.
import tasks
import server/scenarios { anonymous, start }
import ./plant {
  approve, correct, enter, entry_json, figures, hand_over, loss_json, move, person, record, refusal,
  void, with_first_shift,
}

with scenarios

test "a loss needs a note that says what happened" {
  with_first_shift(() => {
    ann = person("ann")
    expect ann.post("/shifts/1/entries", entry_json("loss", "10")).status() == 400
    for note in ["", " \t\n", "\u{a0}", "x".repeat(501)] {
      expect ann.post("/shifts/1/entries", loss_json("10", note: note)).status() == 400
    }

    saved = enter("ann", "loss", "10")
    expect saved.status() == 201 and saved.int_at("number") == 1
    expect saved.text_at("kind") == "loss" and saved.text_at("note") == "Split hose"
  })
}

test "a tank needs a dip after a loss, unless that's void" {
  with_first_shift(() => {
    ann = person("ann")
    record("dip", "100")
    record("loss", "10")
    shift = ann.get("/shifts/1")
    expect shift.text_at("tanks.0.verdict") == "no_closing_dip"
    expect shift.json_at("tanks.0.expected_stock") == "100.000"

    expect void("ann", 2).status() == 200
    expect ann.get("/shifts/1").text_at("tanks.0.verdict") == "balanced"
  })
}

test "a supervisor approves a loss at its present volume, in an open shift" {
  with_first_shift(() => {
    record("loss", "10")
    record("dip", "100")
    expect anonymous().post("/shifts/1/entries/1/approve", `{"litres":10}`).status() == 401
    expect person("sam").post("/shifts/1/entries/1/approve", "\{}").status() == 400
    expect refusal(approve("bo", 1, "10")) == "403 forbidden"
    expect approve("sam", 3, "10").status() == 404
    expect approve("sam", 1, "10", shift: 2).status() == 404
    expect refusal(approve("sam", 2, "100")) == "409 not_a_loss"
    expect refusal(approve("sam", 1, "10.001")) == "409 loss_changed"
    expect plant.offer("ann", to: "bo").status() == 201
    expect refusal(approve("sam", 1, "10")) == "409 handover_pending"
    expect plant.withdraw("ann").status() == 204

    approved = approve("sam", 1, "10")
    expect approved.status() == 200 and approved.json_at("is_approved") == "true"
    expect approved.json_at("approvals.0.litres") == "10.000"
    expect approved.text_at("approvals.0.recorded.by") == "sam"
    expect refusal(approve("sue", 1, "10")) == "409 already_approved"
    expect person("cy").get("/shifts/1").json_at("tanks.0.closing_dip") == "100.000"
  })
}

test "an approval may name the tank of a loss that was never moved, and has to spell it well" {
  with_first_shift(() => {
    record("loss", "10")
    for tank in ["null", "1", `""`, `"Alum"`, "\"{"x".repeat(41)}\""] {
      body = "\{\"litres\":10,\"tank\":{tank}}"
      expect person("sam").post("/shifts/1/entries/1/approve", body).status() == 400
    }

    expect refusal(approve("sam", 1, "10", tank: "hypo")) == "409 loss_changed"
    expect approve("sam", 1, "10", tank: "alum").status() == 200
  })
}

test "nobody approves a loss that they recorded, or have ever corrected" {
  with_first_shift(() => {
    record("loss", "10", by: "sam")
    expect refusal(approve("sam", 1, "10")) == "403 own_loss"
    for name in ["sue", "ann"] { expect correct(name, 1, "12").status() == 200 }

    expect refusal(approve(each("sam", "sue"), 1, "12")) == "403 own_loss"
  })
}

test "any correction or voiding cancels an approval, which is still listed" {
  with_first_shift(() => {
    record("loss", "10")
    expect approve("sam", 1, "10").status() == 200
    same = correct("ann", 1, "10")
    expect same.json_at("is_approved") == "false" and same.int_at("approvals.size") == 1
    expect approve("sam", 1, "10").json_at("is_approved") == "true"

    voided = void("ann", 1)
    expect voided.json_at("is_approved") == "false" and voided.int_at("approvals.size") == 2
    expect refusal(approve("sue", 1, "10")) == "409 entry_void"
  })
}

test "a move cancels an approval, even once the loss is moved back" {
  with_first_shift(() => {
    plant.add_tank("hypo")
    record("loss", "10")
    expect approve("sam", 1, "10").status() == 200
    for tank in ["hypo", "alum"] {
      moved = move("ann", 1, tank)
      expect moved.json_at("is_approved") == "false" and moved.int_at("approvals.size") == 1
      expect moved.text_at("note") == "Split hose"
      expect figures(["lost"], tank: each(0, 1)) == "0.000"
    }

    expect move("ann", 1, "hypo").status() == 200
    expect approve("sam", 1, "10", tank: "hypo").int_at("approvals.size") == 2
    expect figures(["lost"], tank: 0) == "0.000"
    expect figures(["lost"], tank: 1) == "10.000"
  })
}

test "nobody approves a loss that they have ever moved" {
  with_first_shift(() => {
    plant.add_tank("hypo")
    record("loss", "10")
    expect move("sam", 1, "hypo").status() == 200
    expect refusal(approve("sam", 1, "10")) == "403 own_loss"
    expect move("ann", 1, "alum").status() == 200
    expect refusal(approve("sam", 1, "10")) == "403 own_loss"
    expect approve("sue", 1, "10", tank: "alum").status() == 200
  })
}

test "only a loss shows approvals, which outlast a restart and their supervisor's role" {
  with_first_shift(() => {
    ann = person("ann")
    loss = enter("ann", "loss", "10")
    expect loss.json_at("is_approved") == "false" and loss.json_at("approvals") == "[]"
    expect not enter("ann", "dose", "1").body.contains("approv")

    approved = approve("sam", 1, "10")
    start(["SUPERVISORS=sue"])
    expect ann.get("/shifts/1/entries").json_at("entries.0") == approved.body
  })
}

test "when two approvals race a correction, the new volume is never left approved" {
  with_first_shift(() => {
    record("loss", "10")
    statuses = simulate(only: [], () => tasks.map_index(3, i => {
      if i < 2 { return approve(["sam", "sue"][i], 1, "10").status() }
      correct("ann", 1, "12").status()
    }))

    expect statuses[2] == 200
    expect statuses.sorted() == [200, 200, 409] or statuses.sorted() == [200, 409, 409]
    saved = person("cy").get("/shifts/1/entries")
    expect saved.json_at("entries.0.is_approved") == "false"
    expect saved.int_at("entries.0.approvals.size") == statuses[..2].count(it => it == 200)
  })
}

test "when two moves race an approval, the loss is moved once, and counts only for a tank it named" {
  with_first_shift(() => {
    plant.add_tank("hypo")
    record("loss", "10")
    named: Str? = each(none, "alum", "hypo")
    replies = simulate(only: [], () => tasks.map_index(3, i => {
      if i == 2 { return approve("sam", 1, "10", tank: named) }
      move(["ann", "sue"][i], 1, "hypo")
    }))

    expect replies[..2].map(it => it.status()).sorted() == [200, 409]
    expect person("cy").get("/shifts/1/entries").int_at("entries.0.moves.size") == 1
    if replies[2].status() == 200 {
      expect replies[2].text_at("tank") == (named else "alum")
    } else {
      expect refusal(replies[2]) == "409 loss_changed"
    }

    is_approved_after = replies[2].status() == 200 and named == "hypo"
    expect figures(["lost"], tank: 0) == "0.000"
    expect figures(["lost"], tank: 1) == if is_approved_after { "10.000" } else { "0.000" }
  })
}

// ## An approval that arrives late

type TankId = alum | hypo
type Amount = Int where 9 <= it <= 11
type Amendment = move(TankId) | correct(Amount)
type Amendments = List<Amendment> where it.size <= 4

// Has Ann amend entry 1. A move to the tank that it's already against is refused.
fn amend(amendments: Amendments) {
  for amendment in amendments {
    match amendment {
      :move(tank) => _ = move("ann", 1, tank.name)
      :correct(litres) => expect correct("ann", 1, "{litres}").status() == 200
    }
  }
}

test "an approval writes off what its supervisor read, or nothing" (
  earlier: Amendments,
  later: Amendments,
  names_tank: Bool,
) {
  with_first_shift(() => {
    plant.add_tank("hypo")
    record("loss", "10")
    amend(earlier)
    seen = person("sam").get("/shifts/1/entries")
    (litres, tank) = (seen.json_at("entries.0.litres"), seen.text_at("entries.0.tank"))
    amend(later)

    status = approve("sam", 1, litres, tank: if names_tank { tank[..] } else { none }).status()
    if names_tank and later.is_empty() { expect status == 200 }
    for i, id in TankId.all {
      is_approved = status == 200 and id.name == tank
      expect figures(["lost"], tank: i) == if is_approved { litres } else { "0.000" }
    }
  })
}

// ## Two shifts in which losses are moved while a supervisor approves them
// These are the owner's own cases.

fn approve_too_late() {
  record("loss", "300", "alum-1")
  record("dip", "1000", "alum-1")
  record("dip", "500", "alum-2")
  expect move("ann", 1, "alum-2").status() == 200

  expect refusal(approve("sam", 1, "300")) == "409 loss_changed"
  for (litres, tank) in [("300", "alum-1"), ("300", "ferric"), ("299", "alum-2")] {
    expect refusal(approve("sam", 1, litres, tank: tank)) == "409 loss_changed"
  }

  expect approve("sam", 1, "300", tank: "Alum 2").status() == 400
  expect person("cy").get("/shifts/1/entries").json_at("entries.0.approvals") == "[]"
  expect figures(["lost", "unexplained", "verdict"], tank: 1) == "0.000 -300.000 out_of_tolerance"
}

fn approve_and_hand_over() {
  expect approve("sam", 1, "300", tank: "alum-2").status() == 200
  expect figures(["lost", "unexplained"], tank: 1) == "300.000 0.000"
  expect refusal(approve("sue", 1, "300", tank: "alum-1")) == "409 already_approved"
  hand_over("ann", to: "bo")
}

fn resend_an_approval() {
  record("loss", "20", "alum-1", by: "bo")
  with_key = person("sam").with_header("idempotency-key", "key")
  first = with_key.post("/shifts/2/entries/1/approve", `{"litres":20}`)
  expect first.status() == 200

  expect move("bo", 1, "alum-2", shift: 2).status() == 200
  retry = with_key.post("/shifts/2/entries/1/approve", `{"litres":20}`)
  expect retry.status() == 200 and retry.body == first.body
  expect refusal(approve("sam", 1, "20", shift: 2)) == "409 loss_changed"
  for tank in 0..2 { expect figures(["lost"], tank) == "0.000" }

  expect move("bo", 1, "alum-1", shift: 2).status() == 200
  expect refusal(approve("sam", 1, "20", shift: 2)) == "409 loss_changed"
  expect approve("sam", 1, "20", shift: 2, tank: "alum-1").status() == 200
}

test "a loss that has been moved is approved only by naming its present tank" {
  plant.with_two_tanks(() => {
    approve_too_late()
    approve_and_hand_over()
    resend_an_approval()
    for _ in 0..2 {
      saved = person("cy").get("/shifts/2/entries")
      expect saved.json_at("entries.0.is_approved") == "true"
      expect saved.int_at("entries.0.approvals.size") == 2
      start([])
    }
  })
}

// ## Three shifts, beginning with a spill
// These are the owner's own cases.

fn record_the_spill() {
  record("delivery", "500")
  record("dose", "200")
  record("dip", "998")
  expect figures(["expected_stock", "discrepancy", "unexplained", "verdict"])
    == "1300.000 -302.000 -302.000 out_of_tolerance"

  expect person("ann").post("/shifts/1/entries", entry_json("loss", "300")).status() == 400
  expect enter("ann", "loss", "300").int_at("number") == 4
  expect figures(["unexplained", "verdict"]) == "null no_closing_dip"
  record("dip", "998")
  expect figures(["lost", "verdict"]) == "0.000 out_of_tolerance"
}

fn approve_the_spill() {
  expect refusal(approve("bo", 4, "300")) == "403 forbidden"
  expect refusal(approve("sam", 4, "250")) == "409 loss_changed"
  expect refusal(approve("sam", 2, "200")) == "409 not_a_loss"
  approved = approve("sam", 4, "300")
  expect approved.status() == 200 and approved.json_at("is_approved") == "true"
  expect figures(["expected_stock", "discrepancy", "lost", "unexplained", "verdict"])
    == "1300.000 -302.000 300.000 -2.000 balanced"
  expect refusal(approve("sue", 4, "300")) == "409 already_approved"
}

fn correct_the_spill_and_hand_over() {
  corrected = correct("sam", 4, "310")
  expect corrected.status() == 200
  expect figures(["lost"]) == "0.000" and corrected.json_at("is_approved") == "false"
  expect corrected.json_at("approvals.0.litres") == "300.000"
  expect refusal(approve("sam", 4, "310")) == "403 own_loss"
  expect approve("sue", 4, "310").status() == 200
  expect figures(["unexplained", "verdict"]) == "8.000 out_of_tolerance"

  expect correct("ann", 4, "300").status() == 200
  expect figures(["lost"]) == "0.000"
  expect plant.offer("ann", to: "bo").status() == 201
  expect refusal(plant.accept("bo")) == "409 out_of_tolerance"
  expect refusal(approve("sue", 4, "300")) == "409 handover_pending"
  expect plant.withdraw("ann").status() == 204
  expect approve("sue", 4, "300").status() == 200
  hand_over("ann", to: "bo")

  entries = person("cy").get("/shifts/1/entries")
  expect entries.int_at("entries.3.approvals.size") == 3
  for i, (by, litres) in [("sam", "300.000"), ("sue", "310.000"), ("sue", "300.000")] {
    expect entries.text_at("entries.3.approvals.{i}.recorded.by") == by
    expect entries.json_at("entries.3.approvals.{i}.litres") == litres
  }

  expect figures(["opening_stock", "tolerance", "lost"]) == "998.000 5.000 0.000"
}

fn work_a_shift_with_no_supervisor() {
  expect enter("bo", "dose", "100", shift: 2).int_at("number") == 1
  expect enter("bo", "dip", "608", shift: 2).int_at("number") == 2
  expect figures(["unexplained", "verdict"]) == "-290.000 out_of_tolerance"

  expect correct("bo", 2, "894", shift: 2).status() == 200
  expect enter("bo", "loss", "3", shift: 2).int_at("number") == 3
  expect enter("bo", "dip", "894", shift: 2).int_at("number") == 4
  expect figures(["lost", "unexplained", "verdict"]) == "0.000 -4.000 balanced"
  hand_over("bo", to: "ann", shift: 2)
  expect refusal(approve("sam", 3, "3", shift: 2)) == "409 shift_accepted"
}

fn work_a_shift_with_a_new_tank() {
  plant.add_tank("hypo", stock: "400", tolerance: "2")
  expect enter("sam", "loss", "40", "hypo", shift: 3).int_at("number") == 1
  expect refusal(approve("sam", 1, "40", shift: 3)) == "403 own_loss"
  expect approve("sue", 1, "40", shift: 3).status() == 200
  expect figures(["lost"], tank: 1) == "40.000"
  expect void("ann", 1, shift: 3).status() == 200
  expect figures(["lost"], tank: 1) == "0.000"
  for by in ["sam", "sue"] {
    expect refusal(approve(by, 1, "40", shift: 3)) == "409 entry_void"
  }

  expect enter("ann", "loss", "20", "hypo", shift: 3).int_at("number") == 2
  expect approve("sam", 2, "20", shift: 3).status() == 200
  record("dose", "30", "hypo")
  record("dip", "351", "hypo")
  expect figures(["discrepancy", "lost", "unexplained"], tank: 1) == "-19.000 20.000 1.000"
  record("dose", "50")
  record("dip", "840")
  hand_over("ann", to: "bo", shift: 3)
  expect enter("bo", "dose", "70", shift: 4).int_at("number") == 1
}

test "an approved loss allows a discrepancy for its own shift alone, which keeps the figures" {
  plant.with_server(() => {
    plant.add_tank("alum", stock: "1000", tolerance: "5")
    plant.start_first_shift()
    record_the_spill()
    approve_the_spill()
    correct_the_spill_and_hand_over()
    work_a_shift_with_no_supervisor()
    work_a_shift_with_a_new_tank()

    first = person("cy").get("/shifts/1")
    expect first.json_at("tanks.0.lost") == "300.000"
    expect first.json_at("tanks.0.unexplained") == "-2.000"
    expect first.text_at("tanks.0.verdict") == "balanced"
  })
}
