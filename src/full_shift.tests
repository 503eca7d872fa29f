// A shift that has all of its 10,000 entries. Most of these tests fill a State directly, since the
// server takes seconds to.
import server/scenarios { Reply }
import ./entries { NewCorrection, NewEntry, NewMove, NewVoiding }
import ./plant { enter, void }
import ./records { Correction, Move, Tank, Volume }
import ./samples { new_entry, new_tank, stamp }
import ./state { empty_state }

type Caller = ann | cy | sam
type TankId = alum | hypo
type Amount = Volume where it <= 1_000
type NearLimit = Int where 9_999 <= it <= 10_003

type Request =
  | enter(TankId, Kind, Amount)
  | correct(NearLimit, Amount)
  | void(NearLimit)
  | move(NearLimit, TankId)

type Requests = [(Caller, Request); 16]

fn Caller.tx(self) -> Tx { samples.tx_of(@name) }

fn State.move(edit self, by: Caller, number: Int, tank: TankId) {
  entries.move(edit self, by.tx(), 1, number, NewMove { tank: tank.name, reason: "Wrong tank" })
}

fn State.offer_to_bo(edit self) { _ = handover.offer(edit self, Caller.ann.tx(), 1, "bo", "") }

// Sends a request to shift 1, which may refuse it.
fn State.send(edit self, by: Caller, request: Request) {
  tx = by.tx()
  match request {
    :enter(tank, kind, litres) => {
      new = NewEntry { kind, tank: tank.name, litres, note: "As found" }
      _ = entries.record(edit self, tx, 1, new) catch _ {}
    }
    :correct(number, litres) => {
      new = NewCorrection { litres, reason: "Misread" }
      entries.correct(edit self, tx, 1, number, new) catch _ {}
    }
    :void(number) => {
      entries.void(edit self, tx, 1, number, NewVoiding { reason: "Twice" }) catch _ {}
    }
    :move(number, tank) => @move(by, number, tank) catch _ {}
  }
}

// Returns a State whose first shift has room for one more entry.
fn with_nearly_full_shift() -> State {
  var state = empty_state()
  for tank in TankId.all {
    state.tanks.insert(tank.name, Tank { ..new_tank(), tolerance: 1_000_000_000 })
  }

  state.start_next_shift("ann", Moment.epoch())
  for number in 1..=9_999 { state.entries.insert((1, number), new_entry(:dose, 0)) }
  state
}

// ## Extra dips

test "a full shift's extra dip moves only to a tank that has none" {
  var state = with_nearly_full_shift()
  state.send(:ann, :enter(:alum, :dose, 0))
  state.send(:ann, :enter(:alum, :dip, 100))
  state.move(:ann, 10_001, :hypo)
  state.send(:ann, :enter(:alum, :dip, 100))
  expect state.move(:sam, 10_001, :alum) fails error.Error { status: 409, .. }
  expect state.move(:sam, 10_002, :hypo) fails error.Error { status: 409, .. }

  // An earlier entry can still be moved, and it stays before both dips.
  state.move(:ann, 10_000, :hypo)
  expect state.current_balances().all(balance => balance.closing_dip == 100)
}

test "a shift always stays within its limit, and can be handed over" (requests: Requests) {
  set_time_limit(120s)
  var state = with_nearly_full_shift()

  // After each request, Ann enters any closing dips that the shift lacks.
  for (by, request) in requests {
    state.send(by, request)
    for tank in TankId.all { state.send(:ann, :enter(tank, :dip, 100)) }
    expect state.entries.count_under(1) <= 10_000 + TankId.all.size
  }

  offer = handover.offer(edit state, Caller.ann.tx(), 1, "cy", "")
  handover.accept(edit state, Caller.cy.tx(), 1, offer.number)
  expect state.current_shift == 2
}

// ## The advice in a refusal

type Amendment = correct | move | void

// Returns the message with which this is refused, or none if it's made.
fn State.refusal(edit self, by: Caller, number: Int, amendment: Amendment) -> Text? {
  tx = by.tx()
  {
    match amendment {
      :correct =>
        entries.correct(edit self, tx, 1, number, NewCorrection { litres: 1, reason: "Misread" })
      :move => @move(by, number, :hypo)
      :void => entries.void(edit self, tx, 1, number, NewVoiding { reason: "Twice" })
    }
  } catch e {
    return e.public_message()
  }

  none
}

// Does what a refusal advises, and fails if that's refused too.
fn State.follow(edit self, message: Str, by: Caller, number: Int) {
  words = message.lower_ascii()
  if words.contains("withdraw") { handover.withdraw(edit self, by.tx(), 1, 1) }
  if words.contains("correct") { expect @refusal(by, number, :correct) is none }
  if words.contains("move") { expect @refusal(by, number, :move) is none }
  if words.contains("void") { expect @refusal(by, number, :void) is none }
  if words.contains("new") or words.contains("again") {
    kind = @entries.get((1, number))?.kind else panic("an entry is never removed")
    _ = entries.record(edit self, by.tx(), 1, NewEntry { kind, tank: "alum", litres: 1 })
  }
}

// Makes an entry Cy's, with this many corrections and moves, and leaves it against alum.
fn State.use_up(edit self, number: Int, corrections: Size, moves: Size) {
  recorded = stamp("cy")
  expect @entries.update((1, number), entry => {
    entry.recorded = recorded
    entry.corrections =
      List.filled(corrections, Correction { litres: 0, reason: "Misread", recorded })
    entry.moves = List.filled(moves, Move { tank: "alum", reason: "Wrong tank", recorded })
  })
}

test "in a full shift, whoever is refused can do what the refusal advises" {
  set_time_limit(120s)
  var state = with_nearly_full_shift()
  (extra_dips, number) = each((0, 1), (1, 1), (1, 10_001), (2, 10_001))
  state.send(:ann, :enter(:alum, :dose, 0))
  for tank in TankId.all[..extra_dips] { state.send(:ann, :enter(tank, :dip, 100)) }
  if each(false, true) { state.offer_to_bo() }

  for (corrections, moves) in [(9, 9), (9, 10), (10, 9), (10, 10)] {
    state.use_up(number, corrections, moves)
    for by in Caller.all {
      for amendment in Amendment.all {
        var after = copy state
        if after.refusal(by, number, amendment) is some(message) {
          after.follow(message, by, number)
        }
      }
    }
  }
}

test "a full shift still gives the advice that can be followed" {
  var state = with_nearly_full_shift()
  state.send(:ann, :enter(:alum, :dose, 0))
  for tank in TankId.all { state.send(:ann, :enter(tank, :dip, 100)) }
  state.use_up(10_001, corrections: 9, moves: 9)
  expect state.refusal(:cy, 10_001, :void)
    == "This shift is full, so this dip can only be corrected."
  expect state.refusal(:cy, 10_001, :move)
    == "This shift is full, and that tank has its closing dip. Correct the volume instead."

  state.offer_to_bo()
  expect state.refusal(:ann, 10_001, :correct) == "Withdraw the handover first."
}

test "a shift with room for one more entry advises voiding a worn-out one and making another" {
  var state = with_nearly_full_shift()
  state.use_up(1, corrections: 10, moves: 10)
  advice = "Void this entry, and make a new one."
  expect state.refusal(:cy, 1, :correct) == advice and state.refusal(:cy, 1, :move) == advice
  state.follow(advice, :cy, 1)
  expect state.entries.count_under(1) == 10_000
}

fn pending_message(reply: Reply) -> Text {
  expect plant.refusal(reply) == "409 handover_pending"
  reply.text_at("message")
}

test "a full shift that's on offer advises withdrawing it only to those who can" with scenarios {
  set_time_limit(120s)
  plant.with_server(() => {
    advice = "Withdraw the handover first."
    plant.add_tank("alum")
    plant.start_first_shift(by: "sam")
    for _ in 0..9_999 { expect enter("ann", "dose", "0").status() == 201 }

    expect plant.offer("sam", to: "bo").status() == 201
    expect pending_message(void("ann", 1)) == advice

    expect plant.withdraw("bo").status() == 204
    plant.record("dose", "0")
    expect plant.offer("sam", to: "bo").status() == 201
    for number in [1, 20_000] {
      expect pending_message(void("ann", number)) == "This shift is on offer, so it can't change."
    }

    for by in ["bo", "sam", "sue"] { expect pending_message(void(by, 1)) == advice }

    // Only a correction, a move or a voiding is told otherwise.
    expect pending_message(enter("ann", "dip", "100")) == advice
  })
}
