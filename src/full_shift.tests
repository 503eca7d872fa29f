// A shift that has all of its 10,000 entries.
import server/scenarios { Reply }
import ./plant { enter, void }

fn pending_message(reply: Reply) -> Text {
  expect plant.refusal(reply) == "409 handover_pending"
  reply.text_at("message")
}

test "a full shift that's on offer advises withdrawing it only to those who can" with scenarios {
  set_time_limit(120s)
  plant.with_server(() => {
    advice = "Withdraw the handover first."
    plant.add_tank("alum")
    plant.start_first_shift(by: "sam")
    for _ in 0..9_999 { expect enter("ann", "dose", "0").status() == 201 }

    expect plant.offer("sam", to: "bo").status() == 201
    expect pending_message(void("ann", 1)) == advice

    expect plant.withdraw("bo").status() == 204
    plant.record("dose", "0")
    expect plant.offer("sam", to: "bo").status() == 201
    for number in [1, 20_000] {
      expect pending_message(void("ann", number)) == "This shift is on offer, so it can't change."
    }

    for by in ["bo", "sam", "sue"] { expect pending_message(void(by, 1)) == advice }

    // Only a correction, a move or a voiding is told otherwise.
    expect pending_message(enter("ann", "dip", "100")) == advice
  })
}
