// Runs generated steps on both the server and a plain model that's written from the spec. Volumes
// are a few litres, so that tanks often balance, and often just miss.
import json
import server/scenarios { kill, start }
import ./plant { person }

type Person = ann | bo | sam
type TankId = alum | hypo
type Kind = delivery | dose | dip
type Amount = Int where 0 <= it <= 3

type Step =
  | enter(TankId, Kind, Amount)
  | dip_both(Amount, Amount)  // This reads each tank's expected stock, less 1, plus the amount.
  | correct(u8, Amount)
  | void(u8)
  | set_tolerance(TankId, Amount)
  | hand_over(Person, Person)  // an offer to the first, which the second tries to accept
  | crash

type Steps = List<Step> where it.size <= 24

data Line { tank: TankId, kind: Kind, litres: Int, is_void: Bool = false }

data Model {
  shift: Int = 1,
  operator: Person = :ann,
  opening: [Int; 2] = [100, 100],
  tolerance: [Int; 2] = [2, 2],
  lines: List<Line> = [],
  accepted: List<Text> = [],  // each accepted shift, as it read at the time
}

fn Model.lines_of(self, tank: TankId) -> List<Line> {
  @lines.filter(line => line.tank == tank and not line.is_void)
}

fn Model.expected(self, tank: TankId) -> Int {
  lines = @lines_of(tank)
  delivered = lines.filter(line => line.kind is :delivery).sum(line => line.litres)
  dosed = lines.filter(line => line.kind is :dose).sum(line => line.litres)
  @opening[Int(tank)] + delivered - dosed
}

fn Model.closing_dip(self, tank: TankId) -> Int? {
  lines = @lines_of(tank)
  if lines.last() is some(line) and line.kind is :dip { line.litres } else { none }
}

fn Model.matches(self, tank: TankId) -> Bool {
  @closing_dip(tank) is some(dip) and (dip - @expected(tank)).abs() <= @tolerance[Int(tank)]
}

fn Model.enter(edit self, tank: TankId, kind: Kind, litres: Int) {
  plant.record(kind.name, "{litres}", tank.name)
  @lines.push(Line { tank, kind, litres })
}

// Corrects one of the entries, or voids it if `litres` is none.
fn Model.amend(edit self, choice: u8, litres: Int?) {
  if @lines.is_empty() { return }
  at = Int(choice) % @lines.size
  path = "/shifts/{@shift}/entries/{at + 1}"
  reply = match litres {
    some(n) => person("sam")
      .post("{path}/correct", json.object().put("litres", n).put("reason", "Misread").finish())
    none => person("sam").post("{path}/void", plant.voiding_json)
  }

  expect reply.status() == if @lines[at].is_void { 409 } else { 200 }
  if litres is some(n) { @lines[at].litres = n } else { @lines[at].is_void = true }
}

fn read_shift(number: Int) -> Text {
  person("cy").get("/shifts/{number}").body
    + person("cy").get("/shifts/{number}/entries?limit=200").body
}

fn Model.hand_over(edit self, to: Person, acceptor: Person) {
  offered = plant.offer(@operator.name, to.name, @shift)
  expect offered.status() == if to == @operator { 403 } else { 201 }
  if to == @operator { return }

  number = offered.int_at("number")
  expected = if acceptor != to {
    403
  } else if TankId.all.all(tank => @matches(tank)) {
    200
  } else {
    409
  }

  expect plant.accept(acceptor.name, @shift, number).status() == expected
  if expected != 200 {
    expect plant.withdraw(to.name, @shift, number).status() == 204
    return
  }

  for tank in TankId.all {
    @opening[Int(tank)] = @closing_dip(tank) else panic("it matched")
  }

  @accepted.push(read_shift(@shift))
  @lines.clear()
  @shift += 1
  @operator = to
}

fn Model.run(edit self, step: Step) {
  match step {
    :enter(tank, kind, litres) => @enter(tank, kind, litres)
    :dip_both(alum, hypo) => {
      @enter(:alum, :dip, max(@expected(:alum) - 1 + alum, 0))
      @enter(:hypo, :dip, max(@expected(:hypo) - 1 + hypo, 0))
    }
    :correct(choice, litres) => @amend(choice, litres)
    :void(choice) => @amend(choice, none)
    :set_tolerance(tank, litres) => {
      body = json.object().put("tolerance", litres).finish()
      expect person("sam").patch("/tanks/{tank.name}", body).status() == 200
      @tolerance[Int(tank)] = litres
    }
    :hand_over(to, acceptor) => @hand_over(to, acceptor)
    :crash => {
      kill()
      start([])
    }
  }
}

fn Model.expect_same_as_server(self) {
  current = person("cy").get("/shifts/current")
  expect current.int_at("number") == @shift and current.text_at("operator") == @operator.name
  for i, tank in TankId.all {
    expect current.json_at("tanks.{i}.opening_stock") == "{@opening[i]}.000"
    expect current.json_at("tanks.{i}.expected_stock") == "{@expected(tank)}.000"
    expect (current.text_at("tanks.{i}.verdict") == "balanced") == @matches(tank)
  }

  for i, text in @accepted { expect read_shift(i + 1) == text }
}

// Chance alone seldom gets a shift accepted, so each run tries in the middle and at the end.
test "the server agrees with a plain model" (first: Steps, second: Steps, off: Amount)
    with scenarios {
  set_time_limit(120s)
  plant.with_first_shift(() => {
    plant.add_tank("hypo")
    var model = Model {}
    for step in first
        + [:dip_both(off, 1), :hand_over(:bo, :bo)]
        + second
        + [:hand_over(:ann, :ann)] {
      model.run(step)
      model.expect_same_as_server()
    }
  })
}
