import server/scenarios
import ./plant
import ./plant {
  correction_json, entry_json, person, record, refusal, voiding_json, with_first_shift,
}

with scenarios

test "the shift's operator offers it to someone else on the roster" {
  with_first_shift(() => {
    expect refusal(plant.offer("bo", to: "cy")) == "403 not_your_shift"
    expect refusal(plant.offer("ann", to: "ann")) == "403 own_handover"
    expect refusal(plant.offer("ann", to: "Bo")) == "422 unknown_operator"
    expect plant.offer("ann", to: "bo", shift: 2).status() == 404
    expect plant.offer("ann", to: "bo").int_at("number") == 1
    expect refusal(plant.offer("ann", to: "cy")) == "409 handover_pending"

    shift = person("bo").get("/shifts/current")
    expect shift.text_at("status") == "offered" and shift.text_at("handover.to") == "bo"
  })
}

test "a supervisor can offer it for them, but not to either of the two" {
  with_first_shift(() => {
    expect refusal(plant.offer("sam", to: "sam")) == "403 own_handover"
    expect refusal(plant.offer("sam", to: "ann")) == "403 own_handover"
    expect plant.offer("sam", to: "bo").text_at("offered.by") == "sam"
  })
}

fn expect_entries_refused(expected: Str) {
  for client in [person("ann"), person("sam")] {
    expect refusal(client.post("/shifts/1/entries", entry_json("dose", "1"))) == expected
    expect refusal(client.post("/shifts/1/entries/1/correct", correction_json)) == expected
    expect refusal(client.post("/shifts/1/entries/1/void", voiding_json)) == expected
  }
}

test "entries don't change while a handover is on offer" {
  with_first_shift(() => {
    record("dose", "10")
    expect plant.offer("ann", to: "bo").status() == 201
    expect_entries_refused("409 handover_pending")
    expect plant.withdraw("ann").status() == 204
    record("dose", "10")
  })
}

test "either operator or a supervisor can withdraw a handover" {
  with_first_shift(() => {
    for i, name in ["ann", "bo", "sam"] {
      number = i + 1
      expect plant.withdraw(name, number: number).status() == 404
      expect plant.offer("ann", to: "bo").int_at("number") == number
      expect refusal(plant.withdraw("cy", number: number)) == "403 not_your_shift"
      expect plant.withdraw(name, number: number).status() == 204
      expect refusal(plant.withdraw(name, number: number)) == "409 handover_withdrawn"
    }
  })
}
