// A client that gets no reply sends its write again, with the same idempotency key.
import tasks
import server/scenarios { Reply, move_clock, power_loss, start, wait }
import ./plant { correction_json, entry_json, person, record, voiding_json, with_first_shift }

with scenarios

data Write { by: Text, method: Text = "POST", path: Text, body: Text = "" }

fn Write.send(self, key: Str = "key") -> Reply {
  person(@by).with_header("idempotency-key", key).call(@method, @path, @body)
}

const dose = Write { by: "ann", path: "/shifts/1/entries", body: entry_json("dose", "150") }

const correction = Write {
  by: "ann",
  path: "/shifts/1/entries/1/correct",
  body: correction_json("12"),
}

const move = Write { by: "ann", path: "/shifts/1/entries/1/move", body: plant.move_json("hypo") }
const offer = Write { by: "ann", path: "/shifts/1/handovers", body: `{"to":"bo"}` }

// Returns a shift's work, which uses every route that writes. Some of it undoes what came earlier,
// so that a write which was made again would succeed, and show.
fn whole_shift() -> List<Write> {
  [
    Write { by: "sam", path: "/tanks", body: plant.tank_json("alum") },
    Write { by: "sam", method: "PATCH", path: "/tanks/alum", body: `{"tolerance":50}` },
    Write { by: "sam", method: "PATCH", path: "/tanks/alum", body: `{"tolerance":0}` },
    Write { by: "ann", path: "/shifts" },
    Write { by: "ann", path: "/shifts/1/entries", body: entry_json("dose", "21") },
    correction,
    Write { ..correction, body: correction_json("10") },
    Write { by: "sam", path: "/tanks", body: plant.tank_json("hypo") },
    move,
    Write { ..move, body: plant.move_json("alum") },
    Write { by: "bo", path: "/shifts/1/entries", body: entry_json("delivery", "5") },
    Write { by: "bo", path: "/shifts/1/entries/2/void", body: voiding_json },
    Write { by: "bo", path: "/shifts/1/entries", body: plant.loss_json("12") },
    Write { by: "sam", path: "/shifts/1/entries/3/approve", body: `{"litres":12}` },
    Write { ..correction, path: "/shifts/1/entries/3/correct" },
    Write { by: "ann", path: "/shifts/1/entries", body: entry_json("dip", "90") },
    Write { by: "ann", path: "/shifts/1/entries", body: entry_json("dip", "100", "hypo") },
    offer,
    Write { by: "bo", path: "/shifts/1/handovers/1/withdraw" },
    offer,
    Write { by: "bo", path: "/shifts/1/handovers/2/accept" },
  ]
}

fn read_journal() -> List<Text> {
  tanks = ["/tanks", "/tanks/alum/history"].map(path => person("cy").get(path).body)
  tanks + ["/shifts", "/shifts/1", "/shifts/1/entries", "/shifts/2/entries"].map(
    path => person("cy").get(path).body
  )
}

test "a retry of any write, however late, gets the first reply and changes nothing" {
  plant.with_server(() => {
    writes = whole_shift()
    var replies = List<Reply>()
    for at, write in writes {
      replies.push(write.send("key-{at}"))
      expect 200 <= replies[at].status() <= 204
      journal = read_journal()

      // All of these take less than the day that a key lasts.
      wait(65m)
      power_loss()
      start([])
      for i, first in replies {
        retry = writes[i].send("key-{i}")
        expect retry.status() == first.status() and retry.body == first.body
        expect read_journal() == journal
      }
    }
  })
}

// Sends a write twice at once while things fail, and then again. All that succeed have to agree.
fn send_through_failures(write: Write, status: Int) {
  replies = simulate(() => tasks.map_index(2, _ => write.send()))
  retry = write.send()
  expect retry.status() == status
  for reply in replies {
    if reply.end == :status(status) { expect reply.body == retry.body }
  }
}

test "whatever fails, a correction is made once" {
  with_first_shift(() => {
    record("dose", "21")
    send_through_failures(correction, 200)
    expect person("cy").get("/shifts/1/entries").int_at("entries.0.corrections.size") == 1
  })
}

test "whatever fails, a move is made once" {
  with_first_shift(() => {
    plant.add_tank("hypo")
    record("dose", "21")
    send_through_failures(move, 200)
    expect person("cy").get("/shifts/1/entries").int_at("entries.0.moves.size") == 1
  })
}

test "whatever fails, a loss is approved once" {
  with_first_shift(() => {
    record("loss", "5")
    approval = Write { by: "sam", path: "/shifts/1/entries/1/approve", body: `{"litres":5}` }
    send_through_failures(approval, 200)
    expect person("cy").get("/shifts/1/entries").int_at("entries.0.approvals.size") == 1
  })
}

test "whatever fails, an offer is made once, and a retry doesn't undo its withdrawal" {
  with_first_shift(() => {
    send_through_failures(offer, 201)
    expect plant.withdraw("bo", number: 1).status() == 204
    expect offer.send().int_at("number") == 1
    expect person("cy").get("/shifts/1").text_at("status") == "open"
    expect offer.send("another-key").int_at("number") == 2
  })
}

test "a key is one person's, and for one request" {
  with_first_shift(() => {
    record("dose", "21")
    expect correction.send().int_at("corrections.size") == 1
    expect plant.refusal(offer.send()) == "409 key_reused"
    expect plant.refusal(Write { ..correction, by: "cy" }.send()) == "403 not_your_entry"
    expect Write { ..correction, by: "sam" }.send().text_at("corrections.1.recorded.by") == "sam"
  })
}

test "a retried offer gets its first reply, even if the incoming operator has left since" {
  with_first_shift(() => {
    first = offer.send()
    start([plant.tokens_setting(["sam", "sue", "ann", "cy"])])
    retry = offer.send()
    expect retry.status() == 201 and retry.body == first.body

    expect plant.accept("bo").status() == 401
    expect plant.withdraw("ann").status() == 204
    expect plant.refusal(offer.send("another-key")) == "422 unknown_operator"
  })
}

test "a retry of a refused write is tried afresh" {
  plant.with_server(() => {
    plant.start_first_shift()
    expect plant.refusal(dose.send()) == "422 unknown_tank"
    plant.add_tank("alum")
    for _ in 0..2 {
      retry = dose.send()
      expect retry.status() == 201 and retry.int_at("number") == 1
    }

    expect plant.figures(["expected_stock"]) == "-50.000"
  })
}

test "a retry is refused once its sender has lost the role that the route needs" {
  with_first_shift(() => {
    widening = Write { by: "sam", method: "PATCH", path: "/tanks/alum", body: `{"tolerance":10}` }
    expect widening.send().status() == 200
    start(["SUPERVISORS=sue"])
    expect widening.send().status() == 403
    expect person("cy").get("/tanks/alum/history").int_at("versions.size") == 1
  })
}

test "a key's day goes by the server's clock" {
  with_first_shift(() => {
    expect dose.send().int_at("number") == 1
    move_clock(23h)
    expect dose.send().int_at("number") == 1
    move_clock(25h)
    expect dose.send().int_at("number") == 2
  })
}
