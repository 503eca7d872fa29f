import server/scenarios
import ./plant { correct, enter, person, record, refusal, void, with_first_shift }

with scenarios

test "the shift's operator offers it to someone else on the roster" {
  with_first_shift(() => {
    expect refusal(plant.offer("bo", to: "cy")) == "403 not_your_shift"
    expect refusal(plant.offer("ann", to: "ann")) == "403 own_handover"
    expect refusal(plant.offer("ann", to: "Bo")) == "422 unknown_operator"
    expect plant.offer("ann", to: "bo", shift: 2).status() == 404
    expect plant.offer("ann", to: "bo").int_at("number") == 1
    expect refusal(plant.offer("ann", to: "cy")) == "409 handover_pending"

    shift = person("bo").get("/shifts/current")
    expect shift.text_at("status") == "offered" and shift.text_at("handover.to") == "bo"
  })
}

test "a supervisor can offer it for them, but not to either of the two" {
  with_first_shift(() => {
    expect refusal(plant.offer("sam", to: "sam")) == "403 own_handover"
    expect refusal(plant.offer("sam", to: "ann")) == "403 own_handover"
    expect plant.offer("sam", to: "bo").text_at("offered.by") == "sam"
  })
}

fn expect_entries_refused(expected: Str) {
  for name in ["ann", "sam"] {
    expect refusal(enter(name, "dose", "1")) == expected
    expect refusal(correct(name, 1, "12")) == expected
    expect refusal(void(name, 1)) == expected
  }
}

test "entries don't change while a handover is on offer" {
  with_first_shift(() => {
    record("dose", "10")
    expect plant.offer("ann", to: "bo").status() == 201
    expect_entries_refused("409 handover_pending")
    expect plant.withdraw("ann").status() == 204
    record("dose", "10")
  })
}

test "either operator or a supervisor can withdraw a handover" {
  with_first_shift(() => {
    for i, name in ["ann", "bo", "sam"] {
      number = i + 1
      expect plant.withdraw(name, number: number).status() == 404
      expect plant.offer("ann", to: "bo").int_at("number") == number
      expect refusal(plant.withdraw("cy", number: number)) == "403 not_your_shift"
      expect plant.withdraw(name, number: number).status() == 204
      expect refusal(plant.withdraw(name, number: number)) == "409 handover_withdrawn"
    }
  })
}

test "the closing dips open the next shift, under the incoming operator" {
  with_first_shift(() => {
    plant.add_tank("hypo", stock: "40")
    record("delivery", "50")
    record("dose", "30")
    record("dip", "118")
    record("dip", "41", tank: "hypo")
    expect plant.offer("ann", to: "bo").status() == 201

    next = plant.accept("bo")
    expect next.int_at("number") == 2 and next.text_at("operator") == "bo"
    expect next.json_at("tanks.0.opening_stock") == "118.000"
    expect next.json_at("tanks.1.opening_stock") == "41.000"
    expect next.json_at("tanks.0.dosed") == "0.000"
    expect next.text_at("tanks.0.verdict") == "no_closing_dip"

    listed = person("cy").get("/shifts")
    expect listed.text_at("shifts.0.status") == "open"
    expect listed.text_at("shifts.1.status") == "accepted"
    expect listed.text_at("shifts.1.accepted.by") == "bo"
  })
}

test "only the operator that it was offered to accepts a handover" {
  with_first_shift(() => {
    record("dip", "100")
    expect plant.accept("bo").status() == 404
    expect plant.offer("sam", to: "bo").status() == 201
    expect refusal(plant.accept("ann")) == "403 own_handover"
    expect refusal(plant.accept("sam")) == "403 own_handover"
    expect refusal(plant.accept("cy")) == "403 not_offered_to_you"

    expect plant.withdraw("ann").status() == 204
    expect plant.offer("ann", to: "bo").status() == 201
    expect refusal(plant.accept("bo", number: 1)) == "409 handover_withdrawn"
    expect plant.accept("bo", number: 2).status() == 200
  })
}

test "every tank needs a closing dip, even one that's added after the offer" {
  with_first_shift(() => {
    record("dip", "100")
    expect plant.offer("ann", to: "bo").status() == 201
    plant.add_tank("hypo")
    expect refusal(plant.accept("bo")) == "409 no_closing_dip"
  })
}

test "a discrepancy stops the handover until the mistake is corrected" {
  with_first_shift(() => {
    record("dose", "21")
    record("dip", "88")
    expect plant.offer("ann", to: "bo").status() == 201
    expect refusal(plant.accept("bo")) == "409 out_of_tolerance"
    expect plant.withdraw("bo").status() == 204
    expect correct("ann", 1, "12").status() == 200
    expect plant.offer("ann", to: "bo").status() == 201
    expect plant.accept("bo", number: 2).status() == 200
  })
}

test "an accepted shift never changes, even when its tanks do" {
  with_first_shift(() => {
    sam = person("sam")
    record("dip", "90")
    expect plant.offer("ann", to: "bo").status() == 201
    expect sam.patch("/tanks/alum", `{"tolerance":10}`).status() == 200
    expect plant.accept("bo").status() == 200
    (shift, entries) = (sam.get("/shifts/1"), sam.get("/shifts/1/entries"))
    expect shift.json_at("tanks.0.discrepancy") == "-10.000"
    expect shift.json_at("tanks.0.tolerance") == "10.000"

    expect_entries_refused("409 shift_accepted")
    expect refusal(plant.offer("ann", to: "cy")) == "409 shift_accepted"
    expect refusal(plant.withdraw("sam")) == "409 shift_accepted"
    expect refusal(plant.accept("bo")) == "409 shift_accepted"
    expect sam.patch("/tanks/alum", `{"tolerance":2}`).status() == 200
    plant.add_tank("hypo")
    record("dose", "5")
    expect sam.get("/shifts/1").body == shift.body
    expect sam.get("/shifts/1/entries").body == entries.body
  })
}
