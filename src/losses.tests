// Recording a loss, and approving it.
import server/scenarios
import ./plant { entry_json, loss_json, person, record, voiding_json, with_first_shift }

with scenarios

// Has someone record a loss of 10 litres in shift 1.
fn record_loss(by: Str = "ann") {
  expect person(by).post("/shifts/1/entries", loss_json("10")).status() == 201
}

test "a loss needs a note that says what happened" {
  with_first_shift(() => {
    ann = person("ann")
    expect ann.post("/shifts/1/entries", entry_json("loss", "10")).status() == 400
    for note in ["", " \t\n", "\u{a0}", "x".repeat(501)] {
      expect ann.post("/shifts/1/entries", loss_json("10", note: note)).status() == 400
    }

    saved = ann.post("/shifts/1/entries", loss_json("10"))
    expect saved.status() == 201 and saved.int_at("number") == 1
    expect saved.text_at("kind") == "loss" and saved.text_at("note") == "Split hose"
  })
}

test "a tank needs a dip after a loss, unless that's void" {
  with_first_shift(() => {
    ann = person("ann")
    record("dip", "100")
    record_loss()
    shift = ann.get("/shifts/1")
    expect shift.text_at("tanks.0.verdict") == "no_closing_dip"
    expect shift.json_at("tanks.0.expected_stock") == "100.000"

    expect ann.post("/shifts/1/entries/2/void", voiding_json).status() == 200
    expect ann.get("/shifts/1").text_at("tanks.0.verdict") == "balanced"
  })
}
