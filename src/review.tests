// The proofs stop at what's saved. These check what a later reviewer is shown of it.
import server/scenarios { Reply, start, wait }
import ./plant { entry_json, hand_over, person, record, void, with_first_shift }

with scenarios

// Returns a stamp's name and its hour, as in "ann at 09".
fn signature(reply: Reply, path: Str) -> Text {
  "{reply.text_at("{path}.by")} at {reply.text_at("{path}.at")[11..13]}"
}

// Makes a write an hour after the one before it. The tests' clock starts just after 09:00.
fn an_hour_later(name: Str, path: Str, body: Str) {
  wait(1h)
  expect person(name).post(path, body).status() is 200 | 201
}

test "an accepted shift shows who did each thing, and when" {
  with_first_shift(() => {
    an_hour_later("cy", "/shifts/1/entries", entry_json("dose", "21"))
    an_hour_later("ann", "/shifts/1/entries/1/correct", plant.correction_json("12"))
    an_hour_later("sam", "/shifts/1/entries/1/void", plant.voiding_json)
    record("dip", "101")
    an_hour_later("ann", "/shifts/1/handovers", `{"to":"cy","note":"Declined"}`)
    expect plant.withdraw("cy").status() == 204
    an_hour_later("sam", "/shifts/1/handovers", `{"to":"bo","note":"Ann went home ill"}`)
    an_hour_later("bo", "/shifts/1/handovers/2/accept", "")
    expect person("sam").patch("/tanks/alum", `{"tolerance":1}`).status() == 200
    start([])

    entries = person("cy").get("/shifts/1/entries")
    expect signature(entries, "entries.0.recorded") == "cy at 10"
    expect signature(entries, "entries.0.corrections.0.recorded") == "ann at 11"
    expect signature(entries, "entries.0.voided.recorded") == "sam at 12"
    expect entries.text_at("entries.0.voided.reason") == "Entered twice"

    shift = person("cy").get("/shifts/1")
    expect shift.text_at("operator") == "ann" and shift.text_at("started_at").contains("T09:")
    expect signature(shift, "tanks.0.configured") == "sam at 09"
    expect signature(shift, "handover.offered") == "sam at 14"
    expect signature(shift, "accepted") == "bo at 15"
    expect shift.int_at("handover.number") == 2 and shift.text_at("handover.to") == "bo"
    expect shift.text_at("handover.note") == "Ann went home ill"

    next = person("cy").get("/shifts/2")
    expect next.text_at("started_at") == shift.text_at("accepted.at")
    expect signature(next, "tanks.0.configured") == "sam at 15"
    expect person("cy").get("/shifts/2/entries").int_at("entries.size") == 0
  })
}

test "shifts are listed newest first, a page at a time" {
  with_first_shift(() => {
    for i, to in ["bo", "cy"] {
      record("dip", "100")
      hand_over("sam", to, shift: i + 1)
    }

    first = person("ann").get("/shifts?limit=2")
    expect first.int_at("shifts.size") == 2
    expect first.text_at("shifts.0.operator") == "cy" and first.text_at("shifts.1.operator") == "bo"
    second = person("ann").get("/shifts?from={first.text_at("next")}")
    expect second.int_at("shifts.size") == 1 and second.text_at("shifts.0.operator") == "ann"
    expect second.json_at("next") == "null"
  })
}

test "a supervisor's powers end with their role, and their name stays on what they did" {
  with_first_shift(() => {
    record("dose", "1")
    start(["SUPERVISORS=bo,cy"])
    sam = person("sam")
    expect sam.patch("/tanks/alum", `{"tolerance":50}`).status() == 403
    expect void("sam", 1).status() == 403
    expect plant.offer("sam", to: "bo").status() == 403
    expect sam.get("/tanks").text_at("tanks.0.configured.by") == "sam"

    for name in ["bo", "cy"] {
      expect person(name).patch("/tanks/alum", `{"tolerance":3}`).text_at("configured.by") == name
    }
  })
}

test "an accepted shift shows who set the tolerance that let it through" {
  with_first_shift(() => {
    start(["SUPERVISORS=sam,cy"])
    record("dip", "60")
    wait(1h)
    expect person("sam").patch("/tanks/alum", `{"tolerance":50}`).status() == 200

    // Cy only corrects the opening stock, though some clients send both fields.
    wait(1h)
    body = each(`{"opening_stock":101}`, `{"opening_stock":101,"tolerance":50}`)
    expect person("cy").patch("/tanks/alum", body).status() == 200
    hand_over("ann", to: "bo")

    shift = person("bo").get("/shifts/1")
    expect signature(shift, "tanks.0.configured") == "cy at 11"
    expect signature(shift, "tanks.0.tolerance_set") == "sam at 10"
  })
}
