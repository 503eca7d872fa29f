import tasks
import server/scenarios { anonymous, start, wait }
import ./plant {
  add_tank, entry_json, hand_over, person, record, refusal, with_first_shift, with_server,
}

with scenarios

test "whoever starts the first shift is in charge of it" {
  with_server(() => {
    ann = person("ann")
    expect ann.get("/shifts/current").status() == 404
    expect ann.get("/shifts").int_at("shifts.size") == 0
    expect anonymous().post("/shifts", "").status() == 401
    expect ann.post("/shifts", "").status() == 201

    for path in ["/shifts/current", "/shifts/1"] {
      shift = person("bo").get(path)
      expect shift.int_at("number") == 1 and shift.text_at("operator") == "ann"
    }

    expect ann.get("/shifts").text_at("shifts.0.operator") == "ann"
    expect ann.get("/shifts/2").status() == 404
    expect refusal(person("bo").post("/shifts", "")) == "409 already_started"
  })
}

test "when two operators start the first shift at once, only one does" {
  with_server(() => {
    names = ["ann", "bo"]
    statuses = simulate(only: [], () => {
      tasks.map_index(2, i => person(names[i]).post("/shifts", "").status())
    })

    expect statuses.sorted() == [201, 409]
    expect person("cy").get("/shifts").int_at("shifts.size") == 1
  })
}

test "a shift shows each tank's figures" {
  with_first_shift(() => {
    add_tank("hypo")
    record("delivery", "50")
    record("dose", "30.5")
    record("dip", "117")
    shift = person("bo").get("/shifts/current")
    expect shift.json_at("tanks.0.opening_stock") == "100.000"
    expect shift.json_at("tanks.0.delivered") == "50.000"
    expect shift.json_at("tanks.0.dosed") == "30.500"
    expect shift.json_at("tanks.0.expected_stock") == "119.500"
    expect shift.json_at("tanks.0.closing_dip") == "117.000"
    expect shift.json_at("tanks.0.discrepancy") == "-2.500"
    expect shift.text_at("tanks.0.verdict") == "out_of_tolerance"
    expect shift.json_at("tanks.1.closing_dip") == "null"
    expect shift.text_at("tanks.1.verdict") == "no_closing_dip"
  })
}

test "shifts are listed newest first, a page at a time" {
  with_first_shift(() => {
    for i, to in ["bo", "cy"] {
      record("dip", "100")
      hand_over("sam", to, shift: i + 1)
    }

    first = person("ann").get("/shifts?limit=2")
    expect first.int_at("shifts.size") == 2
    expect first.text_at("shifts.0.operator") == "cy" and first.text_at("shifts.1.operator") == "bo"
    second = person("ann").get("/shifts?from={first.text_at("next")}")
    expect second.int_at("shifts.size") == 1 and second.text_at("shifts.0.operator") == "ann"
    expect second.json_at("next") == "null"
  })
}

// ## Who did what
// The proofs stop at what's saved. These check what a later reviewer is shown of it.

// Returns a stamp's name and its hour, as in "ann at 09".
fn signature(reply: scenarios.Reply, path: Str) -> Text {
  "{reply.text_at("{path}.by")} at {reply.text_at("{path}.at")[11..13]}"
}

// Makes a write an hour after the one before it. The tests' clock starts just after 09:00.
fn an_hour_later(name: Str, path: Str, body: Str) {
  wait(1h)
  expect person(name).post(path, body).status() is 200 | 201
}

test "an accepted shift shows who did each thing, and when" {
  with_first_shift(() => {
    an_hour_later("cy", "/shifts/1/entries", entry_json("dose", "21"))
    an_hour_later("ann", "/shifts/1/entries/1/correct", plant.correction_json("12"))
    an_hour_later("sam", "/shifts/1/entries/1/void", plant.voiding_json)
    record("dip", "101")
    an_hour_later("ann", "/shifts/1/handovers", `{"to":"cy","note":"Declined"}`)
    expect plant.withdraw("cy").status() == 204
    an_hour_later("sam", "/shifts/1/handovers", `{"to":"bo","note":"Ann went home ill"}`)
    an_hour_later("bo", "/shifts/1/handovers/2/accept", "")
    expect person("sam").patch("/tanks/alum", `{"tolerance":1}`).status() == 200
    start([])

    entries = person("cy").get("/shifts/1/entries")
    expect signature(entries, "entries.0.recorded") == "cy at 10"
    expect signature(entries, "entries.0.corrections.0.recorded") == "ann at 11"
    expect signature(entries, "entries.0.voided.recorded") == "sam at 12"
    expect entries.text_at("entries.0.voided.reason") == "Entered twice"

    shift = person("cy").get("/shifts/1")
    expect shift.text_at("operator") == "ann" and shift.text_at("started_at").contains("T09:")
    expect signature(shift, "tanks.0.configured") == "sam at 09"
    expect signature(shift, "handover.offered") == "sam at 14"
    expect signature(shift, "accepted") == "bo at 15"
    expect shift.int_at("handover.number") == 2 and shift.text_at("handover.to") == "bo"
    expect shift.text_at("handover.note") == "Ann went home ill"

    next = person("cy").get("/shifts/2")
    expect next.text_at("started_at") == shift.text_at("accepted.at")
    expect signature(next, "tanks.0.configured") == "sam at 15"
    expect person("cy").get("/shifts/2/entries").int_at("entries.size") == 0
  })
}

test "an accepted shift shows who set the tolerance that let it through" {
  with_first_shift(() => {
    start(["SUPERVISORS=sam,cy"])
    record("dip", "60")
    wait(1h)
    expect person("sam").patch("/tanks/alum", `{"tolerance":50}`).status() == 200

    // Cy only corrects the opening stock, though some clients send both fields.
    wait(1h)
    body = each(`{"opening_stock":101}`, `{"opening_stock":101,"tolerance":50}`)
    expect person("cy").patch("/tanks/alum", body).status() == 200
    hand_over("ann", to: "bo")

    shift = person("bo").get("/shifts/1")
    expect signature(shift, "tanks.0.configured") == "cy at 11"
    expect signature(shift, "tanks.0.tolerance_set") == "sam at 10"
  })
}
