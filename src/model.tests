// Runs generated steps on both the server and a plain model that's written from the spec. Volumes
// are a few litres, so that tanks often balance, and often just miss.
import json
import server/scenarios { kill, start }
import ./plant { person }

type Person = ann | bo | sam | sue
type TankId = alum | hypo
type Kind = delivery | dose | dip | loss
type Amount = Int where 0 <= it <= 3

type Step =
  | enter(Person, TankId, Kind, Amount)
  | dip_both(Amount, Amount)  // This reads what each tank should hold, less 1, plus the amount.
  | correct(Person, u8, Amount)
  | move(Person, u8, TankId)
  | void(Person, u8)
  | approve(Person, u8, Amount?, TankId?)  // With no amount, it names the entry's present volume.
  | spill(Person, TankId, Amount)          // a loss, which Sue tries to approve at once
  | set_tolerance(TankId, Amount)
  | hand_over(Person, Person)  // an offer to the first, which the second tries to accept
  | crash

type Steps = List<Step> where it.size <= 24

data Line {
  author: Person,
  first_tank: TankId,
  tank: TankId,
  kind: Kind,
  first_litres: Int,
  litres: Int,
  corrected_by: List<Person> = [],
  moves: List<(Person, TankId)> = [],
  voided_by: Person? = none,
  approvals: List<(Person, Int)> = [],
  changes_when_approved: Int? = none,
}

fn Line.changed_by(self) -> List<Person> { @corrected_by + @moves.map(((by, _)) => by) }

fn Line.is_approved(self) -> Bool {
  @voided_by is none and @changes_when_approved == @changed_by().size
}

data Figures { opening: Int, delivered: Int, dosed: Int, lost: Int, unexplained: Int, closing: Int }
data PastShift { number: Int, accepted_at: Text, tanks: List<Figures> }

data Model {
  shift: Int = 1,
  operator: Person = :ann,
  opening: [Int; 2] = [100, 100],
  tolerance: [Int; 2] = [2, 2],
  lines: List<Line> = [],
  accepted: List<Text> = [],  // each accepted shift, as it read at the time
  past: List<PastShift> = [],
}

fn Model.lines_of(self, tank: TankId) -> List<Line> {
  @lines.filter(line => line.tank == tank and line.voided_by is none)
}

fn Model.total(self, tank: TankId, kind: Kind) -> Int {
  @lines_of(tank).filter(line => line.kind == kind).sum(line => line.litres)
}

fn Model.expected(self, tank: TankId) -> Int {
  @opening[Int(tank)] + @total(tank, :delivery) - @total(tank, :dose)
}

fn Model.lost(self, tank: TankId) -> Int {
  @lines_of(tank).filter(line => line.is_approved()).sum(line => line.litres)
}

fn Model.closing_dip(self, tank: TankId) -> Int? {
  lines = @lines_of(tank)
  if lines.last() is some(line) and line.kind is :dip { line.litres } else { none }
}

fn Model.unexplained(self, tank: TankId) -> Int? {
  (try @closing_dip(tank)) - @expected(tank) + @lost(tank)
}

fn Model.matches(self, tank: TankId) -> Bool {
  @unexplained(tank) is some(litres) and litres.abs() <= @tolerance[Int(tank)]
}

fn Model.enter(edit self, author: Person, tank: TankId, kind: Kind, litres: Int) {
  reply = plant.enter(author.name, kind.name, "{litres}", tank.name, @shift)
  expect reply.int_at("number") == @lines.size + 1
  @lines.push(Line { author, first_tank: tank, tank, kind, first_litres: litres, litres })
}

// Tries to correct one of the entries, or to void it if `litres` is none.
fn Model.amend(edit self, by: Person, choice: u8, litres: Int?) {
  if @lines.is_empty() { return }
  at = Int(choice) % @lines.size
  reply = match litres {
    some(n) => plant.correct(by.name, at + 1, "{n}", @shift)
    none => plant.void(by.name, at + 1, @shift)
  }

  edit line = @lines[at]
  expected = if not [line.author, @operator, :sam, :sue].has(by) {
    403
  } else if line.voided_by is not none or (litres is not none and line.corrected_by.size == 10) {
    409
  } else {
    200
  }

  expect reply.status() == expected
  if expected != 200 { return }
  if litres is some(n) {
    line.litres = n
    line.corrected_by.push(by)
  } else {
    line.voided_by = by
  }
}

fn Model.move(edit self, by: Person, at: Int, tank: TankId) {
  reply = plant.move(by.name, at + 1, tank.name, @shift)
  edit line = @lines[at]
  if not [line.author, @operator, :sam, :sue].has(by) {
    expect plant.refusal(reply) == "403 not_your_entry"
  } else if line.voided_by is not none {
    expect plant.refusal(reply) == "409 entry_void"
  } else if line.tank == tank {
    expect plant.refusal(reply) == "409 same_tank"
  } else if line.moves.size == 10 {
    expect plant.refusal(reply) == "409 too_many_moves"
  } else {
    expect reply.status() == 200
    line.tank = tank
    line.moves.push((by, tank))
  }
}

fn Model.approve(edit self, by: Person, at: Int, named_litres: Int?, tank: TankId?) {
  edit line = @lines[at]
  litres = named_litres else line.litres
  reply = plant.approve(by.name, at + 1, "{litres}", @shift, tank?.name)
  if by is :ann | :bo {
    expect plant.refusal(reply) == "403 forbidden"
  } else if line.kind is not :loss {
    expect plant.refusal(reply) == "409 not_a_loss"
  } else if line.voided_by is not none {
    expect plant.refusal(reply) == "409 entry_void"
  } else if line.author == by or line.changed_by().has(by) {
    expect plant.refusal(reply) == "403 own_loss"
  } else if line.is_approved() {
    expect plant.refusal(reply) == "409 already_approved"
  } else if litres != line.litres or (tank is some(named) and named != line.tank) {
    expect plant.refusal(reply) == "409 loss_changed"
  } else if tank is none and not line.moves.is_empty() {
    expect plant.refusal(reply) == "409 loss_changed"
  } else {
    expect reply.status() == 200
    line.approvals.push((by, litres))
    line.changes_when_approved = line.changed_by().size
  }
}

fn Model.closing_figures(self, tank: TankId) -> Figures {
  Figures {
    opening: @opening[Int(tank)],
    delivered: @total(tank, :delivery),
    dosed: @total(tank, :dose),
    lost: @lost(tank),
    unexplained: @unexplained(tank) else panic("it matched"),
    closing: @closing_dip(tank) else panic("it matched"),
  }
}

fn read_shift(number: Int) -> Text {
  person("cy").get("/shifts/{number}").body
    + person("cy").get("/shifts/{number}/entries?limit=200").body
}

fn Model.hand_over(edit self, to: Person, acceptor: Person) {
  offered = plant.offer(@operator.name, to.name, @shift)
  expect offered.status() == if to == @operator { 403 } else { 201 }
  if to == @operator { return }

  number = offered.int_at("number")
  expected = if acceptor != to {
    403
  } else if TankId.all.all(tank => @matches(tank)) {
    200
  } else {
    409
  }

  expect plant.accept(acceptor.name, @shift, number).status() == expected
  if expected != 200 {
    expect plant.withdraw(to.name, @shift, number).status() == 204
    return
  }

  tanks = TankId.all.map(tank => @closing_figures(tank))
  for i, figures in tanks { @opening[i] = figures.closing }

  accepted_at = person("cy").get("/shifts/{@shift}").text_at("accepted.at")
  @past.push(PastShift { number: @shift, accepted_at, tanks })
  @accepted.push(read_shift(@shift))
  @lines.clear()
  @shift += 1
  @operator = to
}

fn Model.run(edit self, step: Step) {
  match step {
    :enter(by, tank, kind, litres) => @enter(by, tank, kind, litres)
    :dip_both(alum, hypo) => {
      @enter(:ann, :alum, :dip, max(@expected(:alum) - @lost(:alum) - 1 + alum, 0))
      @enter(:bo, :hypo, :dip, max(@expected(:hypo) - @lost(:hypo) - 1 + hypo, 0))
    }
    :correct(by, choice, litres) => @amend(by, choice, litres)
    :move(by, choice, tank) => if not @lines.is_empty() {
      @move(by, Int(choice) % @lines.size, tank)
    }
    :void(by, choice) => @amend(by, choice, none)
    :approve(by, choice, litres, tank) => if not @lines.is_empty() {
      @approve(by, Int(choice) % @lines.size, litres, tank)
    }
    :spill(by, tank, litres) => {
      @enter(by, tank, :loss, litres)
      @approve(:sue, @lines.size - 1, none, none)
    }
    :set_tolerance(tank, litres) => {
      body = json.object().put("tolerance", litres).finish()
      expect person("sam").patch("/tanks/{tank.name}", body).status() == 200
      @tolerance[Int(tank)] = litres
    }
    :hand_over(to, acceptor) => @hand_over(to, acceptor)
    :crash => {
      kill()
      start([])
    }
  }
}

fn Line.expect_shown_as(self, entry: json.Node) {
  expect entry.at("recorded").at("by").text() == @author.name
  expect entry.at("tank").text() == @tank.name and entry.at("kind").text() == @kind.name
  expect entry.at("original_litres").json() == "{@first_litres}.000"
  expect entry.at("litres").json() == "{@litres}.000"
  expect entry.at("corrections").items().map(it => it.at("recorded").at("by").text())
    == @corrected_by.map(by => "{by.name}")
  expect entry.at("original_tank").text() == @first_tank.name
  expect entry.at("moves")
      .items()
      .map(it => "{it.at("recorded").at("by").text()} {it.at("tank").text()}")
    == @moves.map(((by, tank)) => "{by.name} {tank.name}")
  expect entry.at("voided").at("recorded").at("by").opt_text() == @voided_by.map(by => "{by.name}")
  if @kind is not :loss { return }

  expect entry.at("is_approved").bool() == @is_approved()
  expect entry.at("approvals")
      .items()
      .map(it => "{it.at("recorded").at("by").text()} {it.at("litres").json()}")
    == @approvals.map(((by, litres)) => "{by.name} {litres}.000")
}

fn Model.expect_same_as_server(self) {
  current = person("cy").get("/shifts/current")
  expect current.int_at("number") == @shift and current.text_at("operator") == @operator.name
  for i, tank in TankId.all {
    expect current.json_at("tanks.{i}.opening_stock") == "{@opening[i]}.000"
    expect current.json_at("tanks.{i}.expected_stock") == "{@expected(tank)}.000"
    expect current.json_at("tanks.{i}.lost") == "{@lost(tank)}.000"
    expect current.json_at("tanks.{i}.unexplained")
      == (@unexplained(tank).map(litres => "{litres}.000") else "null")
    expect (current.text_at("tanks.{i}.verdict") == "balanced") == @matches(tank)
  }

  listed = person("cy").get("/shifts/{@shift}/entries?limit=200")
  expect listed.int_at("entries.size") == @lines.size
  page = json.parse(listed.body)
  for i, line in @lines { line.expect_shown_as(page.at("entries").item(i)) }

  for i, text in @accepted { expect read_shift(i + 1) == text }
}

// Returns what `plant.account` should, when it covers these shifts.
fn account_of(shifts: [PastShift]) -> List<Text> {
  first = shifts.first() else return ["null to null"]
  last = shifts[shifts.size - 1]
  var lines: List<Text> = ["{first.number} to {last.number}"]
  for i, tank in TankId.all {
    figures = [
      first.tanks[i].opening,
      shifts.sum(shift => shift.tanks[i].delivered),
      shifts.sum(shift => shift.tanks[i].dosed),
      shifts.sum(shift => shift.tanks[i].lost),
      shifts.sum(shift => shift.tanks[i].unexplained),
      last.tanks[i].closing,
    ]

    lines.push("{tank.name} {shifts.size} {figures.map(litres => "{litres}.000").join(" ")}")
  }

  lines
}

// The journal's times are all in UTC, and of one length, so they compare as text.
fn Model.expect_same_accounts(self) {
  expect plant.account() == account_of(@past)
  for shift in @past {
    time = shift.accepted_at
    expect plant.account("?since={time}") == account_of(@past.filter(it => it.accepted_at >= time))
    expect plant.account("?until={time}") == account_of(@past.filter(it => it.accepted_at < time))
  }
}

// Chance alone seldom gets a shift accepted, so each run tries in the middle and at the end.
test "the server agrees with a plain model" (first: Steps, second: Steps, off: Amount)
    with scenarios {
  set_time_limit(120s)
  plant.with_first_shift(() => {
    plant.add_tank("hypo")
    var model = Model {}
    for step in first
        + [:dip_both(off, 1), :hand_over(:bo, :bo)]
        + second
        + [:hand_over(:ann, :ann), :dip_both(1, off), :hand_over(:sam, :sam)] {
      model.run(step)
      model.expect_same_as_server()
    }

    model.expect_same_accounts()
  })
}
