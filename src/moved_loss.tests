// Two shifts on one server, in which losses are moved while a supervisor approves them. These are
// the owner's own cases.
import server/scenarios { start }
import ./plant { approve, figures, hand_over, move, person, record, refusal }

with scenarios

fn approve_too_late() {
  record("loss", "300", "alum-1")
  record("dip", "1000", "alum-1")
  record("dip", "500", "alum-2")
  expect move("ann", 1, "alum-2").status() == 200

  expect refusal(approve("sam", 1, "300")) == "409 loss_changed"
  for (litres, tank) in [("300", "alum-1"), ("300", "ferric"), ("299", "alum-2")] {
    expect refusal(approve("sam", 1, litres, tank: tank)) == "409 loss_changed"
  }

  expect approve("sam", 1, "300", tank: "Alum 2").status() == 400
  expect person("cy").get("/shifts/1/entries").json_at("entries.0.approvals") == "[]"
  expect figures(["lost", "unexplained", "verdict"], tank: 1) == "0.000 -300.000 out_of_tolerance"
}

fn approve_and_hand_over() {
  expect approve("sam", 1, "300", tank: "alum-2").status() == 200
  expect figures(["lost", "unexplained"], tank: 1) == "300.000 0.000"
  expect refusal(approve("sue", 1, "300", tank: "alum-1")) == "409 already_approved"
  hand_over("ann", to: "bo")
}

fn resend_an_approval() {
  record("loss", "20", "alum-1", by: "bo")
  with_key = person("sam").with_header("idempotency-key", "key")
  first = with_key.post("/shifts/2/entries/1/approve", `{"litres":20}`)
  expect first.status() == 200

  expect move("bo", 1, "alum-2", shift: 2).status() == 200
  retry = with_key.post("/shifts/2/entries/1/approve", `{"litres":20}`)
  expect retry.status() == 200 and retry.body == first.body
  expect refusal(approve("sam", 1, "20", shift: 2)) == "409 loss_changed"
  for tank in 0..2 { expect figures(["lost"], tank) == "0.000" }

  expect move("bo", 1, "alum-1", shift: 2).status() == 200
  expect refusal(approve("sam", 1, "20", shift: 2)) == "409 loss_changed"
  expect approve("sam", 1, "20", shift: 2, tank: "alum-1").status() == 200
}

// Runs a scene in which shift 1 has three entries and has been accepted, and shift 2 is open.
pub fn after_two_moved_losses(scene: fn()) {
  plant.with_two_tanks(() => {
    approve_too_late()
    approve_and_hand_over()
    resend_an_approval()
    scene()
  })
}

test "a loss that has been moved is approved only by naming its present tank" {
  after_two_moved_losses(() => {
    for _ in 0..2 {
      saved = person("cy").get("/shifts/2/entries")
      expect saved.json_at("entries.0.is_approved") == "true"
      expect saved.int_at("entries.0.approvals.size") == 2
      start([])
    }
  })
}
