// A shift that has all of its 10,000 entries.
import server/scenarios { Reply }
import ./plant { person }

fn pending_message(reply: Reply) -> Text {
  expect plant.refusal(reply) == "409 handover_pending"
  reply.text_at("message")
}

fn void(by: Str, number: Int) -> Reply {
  person(by).post("/shifts/1/entries/{number}/void", plant.voiding_json)
}

test "a full shift that's on offer advises withdrawing it only to those who can" with scenarios {
  set_time_limit(120s)
  plant.with_server(() => {
    advice = "Withdraw the handover first."
    plant.add_tank("alum")
    expect person("sam").post("/shifts", "").status() == 201
    for _ in 0..9_999 {
      expect person("ann").post("/shifts/1/entries", plant.entry_json("dose", "0")).status() == 201
    }

    expect plant.offer("sam", to: "bo").status() == 201
    expect pending_message(void("ann", 1)) == advice

    expect plant.withdraw("bo").status() == 204
    plant.record("dose", "0")
    expect plant.offer("sam", to: "bo").status() == 201
    for number in [1, 20_000] {
      expect pending_message(void("ann", number)) == "This shift is on offer, so it can't change."
    }

    for by in ["bo", "sam", "sue"] { expect pending_message(void(by, 1)) == advice }

    // Only a correction, a move or a voiding is told otherwise.
    expect pending_message(person("ann").post("/shifts/1/entries", plant.entry_json("dip", "100")))
      == advice
  })
}
