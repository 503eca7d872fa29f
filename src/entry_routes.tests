import tasks
import server/scenarios { anonymous }
import ./plant { enter, entry_json, person, record, refusal, with_first_shift }

with scenarios

test "entries are listed in order, a page at a time, with who made them" {
  with_first_shift(() => {
    body = `{"kind":"delivery","tank":"alum","litres":50.25,"note":"Docket 881"}`
    expect person("bo").post("/shifts/1/entries", body).int_at("number") == 1
    record("dose", "10")
    record("dip", "0")

    first = person("cy").get("/shifts/1/entries?limit=2")
    expect first.int_at("entries.size") == 2
    expect first.json_at("entries.0.litres") == "50.250"
    expect first.text_at("entries.0.note") == "Docket 881"
    expect first.text_at("entries.0.recorded.by") == "bo"
    expect first.text_at("entries.1.kind") == "dose"

    second = person("cy").get("/shifts/1/entries?from={first.text_at("next")}")
    expect second.int_at("entries.0.number") == 3 and second.json_at("next") == "null"
  })
}

test "an entry needs a sign-in, a shift, a tank, a kind and a volume" {
  with_first_shift(() => {
    ann = person("ann")
    path = "/shifts/1/entries"
    expect anonymous().post(path, entry_json("dose", "1")).status() == 401
    expect enter("ann", "dose", "1", shift: 2).status() == 404
    expect ann.get("/shifts/2/entries").status() == 404
    expect refusal(enter("ann", "dose", "1", "lime")) == "422 unknown_tank"
    expect enter("ann", "spill", "1").status() == 400
    expect enter("ann", "dose", "-1").status() == 400
    expect ann.get(path).int_at("entries.size") == 0
  })
}

fn send_dose(i: Int) -> scenarios.Reply {
  client = person(["ann", "bo", "cy"][i]).with_header("idempotency-key", "key-{i}")
  client.post("/shifts/1/entries", entry_json("dose", "{i + 1}"))
}

test "whatever fails, a confirmed dose is kept and a retry doesn't record it twice" {
  with_first_shift(() => {
    replies = simulate(() => tasks.map_index(3, i => send_dose(i)))
    saved = person("ann").get("/shifts/1/entries")
    for i, reply in replies {
      if reply.end is :status(201) {
        expect saved.json_at("entries.{reply.int_at("number") - 1}.litres") == "{i + 1}.000"
      }
    }

    retries = tasks.map_index(3, i => send_dose(i))
    expect retries.map(reply => reply.int_at("number")).sorted() == [1, 2, 3]
    expect person("ann").get("/shifts/1/entries").int_at("entries.size") == 3
  })
}

test "a corrected or voided entry still shows what was first written" {
  with_first_shift(() => {
    ann = person("ann")
    record("dose", "21")
    expect ann.post("/shifts/1/entries/1/correct", `{"litres":12,"reason":" "}`).status() == 400
    expect plant.correct("ann", 2, "12").status() == 404
    expect plant.correct("ann", 1, "12").json_at("litres") == "12.000"
    expect plant.void("sam", 1).status() == 200
    expect refusal(plant.void("ann", 1)) == "409 entry_void"
    expect refusal(plant.correct("ann", 1, "12")) == "409 entry_void"

    listed = ann.get("/shifts/1/entries")
    expect listed.json_at("entries.0.original_litres") == "21.000"
    expect listed.text_at("entries.0.corrections.0.reason") == "Misread the meter"
    expect listed.text_at("entries.0.voided.recorded.by") == "sam"
  })
}

test "only its author, the shift's operator or a supervisor amends an entry" {
  with_first_shift(() => {
    record("dose", "1", by: "bo")
    expect refusal(plant.correct("cy", 1, "12")) == "403 not_your_entry"
    expect refusal(plant.void("cy", 1)) == "403 not_your_entry"
    for name in ["bo", "ann", "sam"] { expect plant.correct(name, 1, "12").status() == 200 }
  })
}

test "an entry takes ten corrections, and can then still be voided" {
  with_first_shift(() => {
    record("dose", "21")
    for _ in 0..10 { expect plant.correct("ann", 1, "12").status() == 200 }

    expect refusal(plant.correct("ann", 1, "12")) == "409 too_many_corrections"
    expect plant.void("ann", 1).status() == 200
  })
}

test "when two corrections and a voiding race, just those that were confirmed are kept" {
  with_first_shift(() => {
    record("dose", "1", by: "bo")
    names = ["ann", "bo", "sam"]
    replies = simulate(only: [], () => tasks.map_index(3, i => {
      if i == 2 { plant.void(names[i], 1) } else { plant.correct(names[i], 1, "12") }
    }))

    // Nothing changes once it's void.
    saved = person("cy").get("/shifts/1/entries")
    expect saved.json_at("entries.0") == replies[2].body
    expect saved.text_at("entries.0.voided.recorded.by") == "sam"

    var kept = List<Text>()
    for i in 0..saved.int_at("entries.0.corrections.size") {
      kept.push(saved.text_at("entries.0.corrections.{i}.recorded.by"))
    }

    for i in 0..2 {
      expect kept.count(name => name == names[i]) == if replies[i].status() == 200 { 1 } else { 0 }
      if replies[i].status() != 200 { expect refusal(replies[i]) == "409 entry_void" }
    }
  })
}
