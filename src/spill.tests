// Three shifts on one server, beginning with a spill. These are the owner's own cases.
import server/scenarios { start, wait }
import ./plant {
  account, approve, correct, enter, entry_json, figures, hand_over, person, record, refusal, void,
}

with scenarios

fn record_the_spill() {
  record("delivery", "500")
  record("dose", "200")
  record("dip", "998")
  expect figures(["expected_stock", "discrepancy", "unexplained", "verdict"])
    == "1300.000 -302.000 -302.000 out_of_tolerance"

  expect person("ann").post("/shifts/1/entries", entry_json("loss", "300")).status() == 400
  expect enter("ann", "loss", "300").int_at("number") == 4
  expect figures(["unexplained", "verdict"]) == "null no_closing_dip"
  record("dip", "998")
  expect figures(["lost", "verdict"]) == "0.000 out_of_tolerance"
}

fn approve_the_spill() {
  expect refusal(approve("bo", 4, "300")) == "403 forbidden"
  expect refusal(approve("sam", 4, "250")) == "409 loss_changed"
  expect refusal(approve("sam", 2, "200")) == "409 not_a_loss"
  approved = approve("sam", 4, "300")
  expect approved.status() == 200 and approved.json_at("is_approved") == "true"
  expect figures(["expected_stock", "discrepancy", "lost", "unexplained", "verdict"])
    == "1300.000 -302.000 300.000 -2.000 balanced"
  expect refusal(approve("sue", 4, "300")) == "409 already_approved"
}

fn correct_the_spill_and_hand_over() {
  corrected = correct("sam", 4, "310")
  expect corrected.status() == 200
  expect figures(["lost"]) == "0.000" and corrected.json_at("is_approved") == "false"
  expect corrected.json_at("approvals.0.litres") == "300.000"
  expect refusal(approve("sam", 4, "310")) == "403 own_loss"
  expect approve("sue", 4, "310").status() == 200
  expect figures(["unexplained", "verdict"]) == "8.000 out_of_tolerance"

  expect correct("ann", 4, "300").status() == 200
  expect figures(["lost"]) == "0.000"
  expect plant.offer("ann", to: "bo").status() == 201
  expect refusal(plant.accept("bo")) == "409 out_of_tolerance"
  expect refusal(approve("sue", 4, "300")) == "409 handover_pending"
  expect plant.withdraw("ann").status() == 204
  expect approve("sue", 4, "300").status() == 200
  hand_over("ann", to: "bo")

  entries = person("cy").get("/shifts/1/entries")
  expect entries.int_at("entries.3.approvals.size") == 3
  for i, (by, litres) in [("sam", "300.000"), ("sue", "310.000"), ("sue", "300.000")] {
    expect entries.text_at("entries.3.approvals.{i}.recorded.by") == by
    expect entries.json_at("entries.3.approvals.{i}.litres") == litres
  }

  expect figures(["opening_stock", "tolerance", "lost"]) == "998.000 5.000 0.000"
}

fn work_a_shift_with_no_supervisor() {
  expect enter("bo", "dose", "100", shift: 2).int_at("number") == 1
  expect enter("bo", "dip", "608", shift: 2).int_at("number") == 2
  expect figures(["unexplained", "verdict"]) == "-290.000 out_of_tolerance"

  expect correct("bo", 2, "894", shift: 2).status() == 200
  expect enter("bo", "loss", "3", shift: 2).int_at("number") == 3
  expect enter("bo", "dip", "894", shift: 2).int_at("number") == 4
  expect figures(["lost", "unexplained", "verdict"]) == "0.000 -4.000 balanced"
  hand_over("bo", to: "ann", shift: 2)
  expect refusal(approve("sam", 3, "3", shift: 2)) == "409 shift_accepted"
}

fn work_a_shift_with_a_new_tank() {
  plant.add_tank("hypo", stock: "400", tolerance: "2")
  expect enter("sam", "loss", "40", "hypo", shift: 3).int_at("number") == 1
  expect refusal(approve("sam", 1, "40", shift: 3)) == "403 own_loss"
  expect approve("sue", 1, "40", shift: 3).status() == 200
  expect figures(["lost"], tank: 1) == "40.000"
  expect void("ann", 1, shift: 3).status() == 200
  expect figures(["lost"], tank: 1) == "0.000"
  for by in ["sam", "sue"] {
    expect refusal(approve(by, 1, "40", shift: 3)) == "409 entry_void"
  }

  expect enter("ann", "loss", "20", "hypo", shift: 3).int_at("number") == 2
  expect approve("sam", 2, "20", shift: 3).status() == 200
  record("dose", "30", "hypo")
  record("dip", "351", "hypo")
  expect figures(["discrepancy", "lost", "unexplained"], tank: 1) == "-19.000 20.000 1.000"
  record("dose", "50")
  record("dip", "840")
  hand_over("ann", to: "bo", shift: 3)
  expect enter("bo", "dose", "70", shift: 4).int_at("number") == 1
}

fn after_three_shifts(scene: fn()) {
  plant.with_server(() => {
    plant.add_tank("alum", stock: "1000", tolerance: "5")
    plant.start_first_shift()
    record_the_spill()
    approve_the_spill()
    correct_the_spill_and_hand_over()
    wait(1s)
    work_a_shift_with_no_supervisor()
    wait(1s)
    work_a_shift_with_a_new_tank()
    scene()
  })
}

test "an approved loss allows a discrepancy for its own shift alone, which keeps the figures" {
  after_three_shifts(() => {
    first = person("cy").get("/shifts/1")
    expect first.json_at("tanks.0.lost") == "300.000"
    expect first.json_at("tanks.0.unexplained") == "-2.000"
    expect first.text_at("tanks.0.verdict") == "balanced"
  })
}

test "the account adds up the accepted shifts, and is the same after a restart" {
  after_three_shifts(() => {
    for _ in 0..2 {
      expect account() == [
        "1 to 3",
        "alum 3 1000.000 500.000 350.000 300.000 -10.000 840.000",
        "hypo 1 400.000 0.000 30.000 20.000 1.000 351.000",
      ]

      start([])
    }
  })
}

test "the account covers the shifts that were accepted at or after since, and before until" {
  after_three_shifts(() => {
    cy = person("cy")
    second = cy.get("/shifts/2").text_at("accepted.at")
    third = cy.get("/shifts/3").text_at("accepted.at")
    expect account("?since={second}&until={third}")
      == ["2 to 2", "alum 1 998.000 0.000 100.000 0.000 -4.000 894.000"]
    expect account("?since={second}&until={second}") == ["null to null"]
    expect cy.get("/account?since={third}&until={second}").status() == 400
    expect cy.get("/account?since=yesterday").status() == 400
  })
}
