// Runs generated steps on both the server and a plain model that's written from the spec. Volumes
// are a few litres, so that tanks often balance, and often just miss.
import json
import server/scenarios { kill, start }
import ./plant { person }

type Person = ann | bo | sam
type TankId = alum | hypo
type Kind = delivery | dose | dip
type Amount = Int where 0 <= it <= 3

type Step =
  | enter(Person, TankId, Kind, Amount)
  | dip_both(Amount, Amount)  // This reads each tank's expected stock, less 1, plus the amount.
  | correct(Person, u8, Amount)
  | void(Person, u8)
  | set_tolerance(TankId, Amount)
  | hand_over(Person, Person)  // an offer to the first, which the second tries to accept
  | crash

type Steps = List<Step> where it.size <= 24

data Line {
  author: Person,
  tank: TankId,
  kind: Kind,
  first_litres: Int,
  litres: Int,
  corrected_by: List<Person> = [],
  voided_by: Person? = none,
}

data Model {
  shift: Int = 1,
  operator: Person = :ann,
  opening: [Int; 2] = [100, 100],
  tolerance: [Int; 2] = [2, 2],
  lines: List<Line> = [],
  accepted: List<Text> = [],  // each accepted shift, as it read at the time
}

fn Model.lines_of(self, tank: TankId) -> List<Line> {
  @lines.filter(line => line.tank == tank and line.voided_by is none)
}

fn Model.expected(self, tank: TankId) -> Int {
  lines = @lines_of(tank)
  delivered = lines.filter(line => line.kind is :delivery).sum(line => line.litres)
  dosed = lines.filter(line => line.kind is :dose).sum(line => line.litres)
  @opening[Int(tank)] + delivered - dosed
}

fn Model.closing_dip(self, tank: TankId) -> Int? {
  lines = @lines_of(tank)
  if lines.last() is some(line) and line.kind is :dip { line.litres } else { none }
}

fn Model.matches(self, tank: TankId) -> Bool {
  @closing_dip(tank) is some(dip) and (dip - @expected(tank)).abs() <= @tolerance[Int(tank)]
}

fn Model.enter(edit self, author: Person, tank: TankId, kind: Kind, litres: Int) {
  body = plant.entry_json(kind.name, "{litres}", tank.name)
  expect person(author.name).post("/shifts/{@shift}/entries", body).int_at("number")
    == @lines.size + 1
  @lines.push(Line { author, tank, kind, first_litres: litres, litres })
}

// Tries to correct one of the entries, or to void it if `litres` is none.
fn Model.amend(edit self, by: Person, choice: u8, litres: Int?) {
  if @lines.is_empty() { return }
  at = Int(choice) % @lines.size
  path = "/shifts/{@shift}/entries/{at + 1}"
  reply = match litres {
    some(n) => person(by.name)
      .post("{path}/correct", json.object().put("litres", n).put("reason", "Misread").finish())
    none => person(by.name).post("{path}/void", plant.voiding_json)
  }

  edit line = @lines[at]
  expected = if not [line.author, @operator, :sam].has(by) {
    403
  } else if line.voided_by is not none or (litres is not none and line.corrected_by.size == 10) {
    409
  } else {
    200
  }

  expect reply.status() == expected
  if expected != 200 { return }
  if litres is some(n) {
    line.litres = n
    line.corrected_by.push(by)
  } else {
    line.voided_by = by
  }
}

fn read_shift(number: Int) -> Text {
  person("cy").get("/shifts/{number}").body
    + person("cy").get("/shifts/{number}/entries?limit=200").body
}

fn Model.hand_over(edit self, to: Person, acceptor: Person) {
  offered = plant.offer(@operator.name, to.name, @shift)
  expect offered.status() == if to == @operator { 403 } else { 201 }
  if to == @operator { return }

  number = offered.int_at("number")
  expected = if acceptor != to {
    403
  } else if TankId.all.all(tank => @matches(tank)) {
    200
  } else {
    409
  }

  expect plant.accept(acceptor.name, @shift, number).status() == expected
  if expected != 200 {
    expect plant.withdraw(to.name, @shift, number).status() == 204
    return
  }

  for tank in TankId.all {
    @opening[Int(tank)] = @closing_dip(tank) else panic("it matched")
  }

  @accepted.push(read_shift(@shift))
  @lines.clear()
  @shift += 1
  @operator = to
}

fn Model.run(edit self, step: Step) {
  match step {
    :enter(by, tank, kind, litres) => @enter(by, tank, kind, litres)
    :dip_both(alum, hypo) => {
      @enter(:ann, :alum, :dip, max(@expected(:alum) - 1 + alum, 0))
      @enter(:bo, :hypo, :dip, max(@expected(:hypo) - 1 + hypo, 0))
    }
    :correct(by, choice, litres) => @amend(by, choice, litres)
    :void(by, choice) => @amend(by, choice, none)
    :set_tolerance(tank, litres) => {
      body = json.object().put("tolerance", litres).finish()
      expect person("sam").patch("/tanks/{tank.name}", body).status() == 200
      @tolerance[Int(tank)] = litres
    }
    :hand_over(to, acceptor) => @hand_over(to, acceptor)
    :crash => {
      kill()
      start([])
    }
  }
}

fn Line.expect_shown_as(self, entry: json.Node) {
  expect entry.at("recorded").at("by").text() == @author.name
  expect entry.at("tank").text() == @tank.name and entry.at("kind").text() == @kind.name
  expect entry.at("original_litres").json() == "{@first_litres}.000"
  expect entry.at("litres").json() == "{@litres}.000"
  expect entry.at("corrections").items().map(it => it.at("recorded").at("by").text())
    == @corrected_by.map(by => "{by.name}")
  expect entry.at("voided").at("recorded").at("by").opt_text() == @voided_by.map(by => "{by.name}")
}

fn Model.expect_same_as_server(self) {
  current = person("cy").get("/shifts/current")
  expect current.int_at("number") == @shift and current.text_at("operator") == @operator.name
  for i, tank in TankId.all {
    expect current.json_at("tanks.{i}.opening_stock") == "{@opening[i]}.000"
    expect current.json_at("tanks.{i}.expected_stock") == "{@expected(tank)}.000"
    expect (current.text_at("tanks.{i}.verdict") == "balanced") == @matches(tank)
  }

  listed = person("cy").get("/shifts/{@shift}/entries?limit=200")
  expect listed.int_at("entries.size") == @lines.size
  page = json.parse(listed.body)
  for i, line in @lines { line.expect_shown_as(page.at("entries").item(i)) }

  for i, text in @accepted { expect read_shift(i + 1) == text }
}

// Chance alone seldom gets a shift accepted, so each run tries in the middle and at the end.
test "the server agrees with a plain model" (first: Steps, second: Steps, off: Amount)
    with scenarios {
  set_time_limit(120s)
  plant.with_first_shift(() => {
    plant.add_tank("hypo")
    var model = Model {}
    for step in first
        + [:dip_both(off, 1), :hand_over(:bo, :bo)]
        + second
        + [:hand_over(:ann, :ann)] {
      model.run(step)
      model.expect_same_as_server()
    }
  })
}
