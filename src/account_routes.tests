// The account of a period. query.tests has the names that its query takes.
import time
import server/scenarios { anonymous, move_clock, start, wait }
import ./account as sums
import ./plant { account, approve, correct, hand_over, person, record, void, with_first_shift }
import ./records { Litres, Stamp }
import ./samples { new_offer, new_tank }
import ./shifts { Acceptance }
import ./state { empty_state, State }
import ./stock { Balance }

with scenarios

expect as_litres(0).text() == "0.000"
expect as_litres(-5).text() == "-0.005"
expect as_litres(-2_500).text() == "-2.500"
expect as_litres(109_500_000_000_000_000_001).text() == "109500000000000000.001"

// Doses a litre of alum, and hands the shift over.
fn work_shift(shift: Int) {
  record("dose", "1")
  record("dip", "{100 - shift}")
  hand_over("sam", ["ann", "bo"][shift % 2], shift)
}

fn accepted_at(shift: Int) -> Text { person("cy").get("/shifts/{shift}").text_at("accepted.at") }

test "an account needs a sign-in and good times" {
  with_first_shift(() => {
    expect anonymous().get("/account").status() == 401
    for field in ["since", "until"] {
      for time in ["", "yesterday", "2027-03-01", "2027-03-01T09:00:00", "2027-02-30T09:00:00Z"] {
        expect person("cy").get("/account?{field}={time}").status() == 400
      }
    }
  })
}

test "an account never covers the current shift, even when it's on offer" {
  plant.with_server(() => {
    empty = `{"first_shift":null,"last_shift":null,"shifts_outside_period":0,"tanks":[]}`
    expect person("cy").get("/account").body == empty
    plant.add_tank("alum")
    plant.start_first_shift()
    record("dip", "100")
    expect plant.offer("ann", to: "bo").status() == 201
    expect person("cy").get("/account").body == empty
  })
}

test "an account lists its tanks by name, whenever they were set up" {
  with_first_shift(() => {
    work_shift(1)
    plant.add_tank("acid", stock: "7")
    record("dip", "6.5", "acid")
    work_shift(2)
    expect account("?since=0001-01-01T00:00:00Z&until=9999-12-31T23:59:59.999Z") == [
      "1 to 2",
      "acid 1 7.000 0.000 0.000 0.000 -0.500 6.500",
      "alum 2 100.000 0.000 2.000 0.000 0.000 98.000",
    ]

    expect person("cy").get("/account").text_at("tanks.0.chemical") == "Alum"
  })
}

test "an account covers a shift that was handed over before there was any tank" {
  plant.with_server(() => {
    plant.start_first_shift()
    hand_over("ann", to: "bo")
    expect account() == ["1 to 1"]

    plant.add_tank("alum", tolerance: "10")
    record("dose", "150")
    record("delivery", "500")
    record("dip", "440")
    hand_over("bo", to: "sam", shift: 2)
    expect account() == ["1 to 2", "alum 1 100.000 500.000 150.000 0.000 -10.000 440.000"]
  })
}

test "an account counts a moved dose for its present tank" {
  plant.with_two_tanks(() => {
    record("dose", "120", "alum-1")
    record("dip", "998", "alum-1")
    record("dip", "681", "alum-2")
    expect plant.move("ann", 1, "alum-2").status() == 200
    record("dose", "5", "alum-1")
    expect void("ann", 4).status() == 200
    hand_over("ann", to: "bo")
    expect account() == [
      "1 to 1",
      "alum-1 1 1000.000 0.000 0.000 0.000 -2.000 998.000",
      "alum-2 1 800.000 0.000 120.000 0.000 1.000 681.000",
    ]
  })
}

// ## Three shifts with losses
// These are the owner's own figures.

fn after_three_shifts(scene: fn()) {
  plant.with_server(() => {
    plant.add_tank("alum", stock: "1000", tolerance: "5")
    plant.start_first_shift()

    // This loss is approved three times, and counts once.
    record("delivery", "500")
    record("dose", "200")
    record("loss", "300")
    expect approve("sam", 3, "300").status() == 200
    for litres in ["310", "300"] {
      expect correct("ann", 3, litres).status() == 200
      expect approve("sue", 3, litres).status() == 200
    }

    record("dip", "998")
    hand_over("ann", to: "bo")

    // This one is never approved.
    wait(1s)
    record("dose", "100")
    record("loss", "3")
    record("dip", "894")
    hand_over("bo", to: "ann", shift: 2)

    // Both of the new tank's are approved, but the first is then voided.
    wait(1s)
    plant.add_tank("hypo", stock: "400")
    for i, litres in ["40", "20"] {
      record("loss", litres, "hypo")
      expect approve("sam", i + 1, litres, shift: 3).status() == 200
    }

    expect void("ann", 1, shift: 3).status() == 200
    record("dose", "30", "hypo")
    record("dip", "351", "hypo")
    record("dose", "50")
    record("dip", "840")
    hand_over("ann", to: "bo", shift: 3)

    record("dose", "70")
    scene()
  })
}

test "the account adds up the accepted shifts, and is the same after a restart" {
  after_three_shifts(() => {
    for _ in 0..2 {
      expect account() == [
        "1 to 3",
        "alum 3 1000.000 500.000 350.000 300.000 -10.000 840.000",
        "hypo 1 400.000 0.000 30.000 20.000 1.000 351.000",
      ]

      start([])
    }
  })
}

test "the account covers the shifts that were accepted at or after since, and before until" {
  after_three_shifts(() => {
    cy = person("cy")
    second = cy.get("/shifts/2").text_at("accepted.at")
    third = cy.get("/shifts/3").text_at("accepted.at")
    expect account("?since={second}&until={third}")
      == ["2 to 2", "alum 1 998.000 0.000 100.000 0.000 -4.000 894.000"]
    expect account("?since={second}&until={second}") == ["null to null"]
    expect cy.get("/account?since={third}&until={second}").status() == 400
    expect cy.get("/account?since=yesterday").status() == 400
  })
}

// ## A wrong clock

// Works a shift while the clock says noon on this date.
fn work_shift_on(date: Str, shift: Int) {
  noon = time.parse("{date}T12:00:00Z") else panic("that's a date")
  move_clock(noon - Clock.now())
  work_shift(shift)
  expect accepted_at(shift).starts_with(date)
}

// Returns the query for the time from the start of one month to the start of another.
fn months(since: Str, until: Str) -> Text {
  "?since={since}-01T00:00:00Z&until={until}-01T00:00:00Z"
}

fn outside(query: Str) -> Int {
  person("cy").get("/account{query}").int_at("shifts_outside_period")
}

test "an account still adds up after the clock was set back" {
  with_first_shift(() => {
    work_shift(1)
    first = accepted_at(1)
    move_clock(-2h)
    work_shift(2)
    move_clock(4h)
    work_shift(3)
    expect account("?since={first}") == ["1 to 3", "alum 3 100.000 0.000 3.000 0.000 0.000 97.000"]
    expect account("?until={first}") == ["2 to 2", "alum 1 99.000 0.000 1.000 0.000 0.000 98.000"]
  })
}

test "an account says how many of its shifts are from outside its period" {
  with_first_shift(() => {
    for shift in 1..=13 {
      month = shift + 1  // counted from January 2027, which is 0
      work_shift_on("{2027 + month / 12}-{(month % 12 + 1).zero_pad(2)}-15", shift)
    }

    work_shift_on("2027-03-16", 14)
    all: List<Text> = ["1 to 14", "alum 14 100.000 0.000 14.000 0.000 0.000 86.000"]
    (march, next_march) = (months("2027-03", "2027-04"), months("2028-03", "2028-04"))
    expect account(march) == all and outside(march) == 12
    expect account(next_march)[0] == "13 to 13" and outside(next_march) == 0
    expect account() == all and outside("") == 0
  })
}

test "a shift that's accepted on a wrong clock can fall between two months' accounts" {
  with_first_shift(() => {
    for i, date in ["2027-03-31", "2027-03-31", "2028-03-31", "2027-04-01"] {
      work_shift_on(date, i + 1)
    }

    (march, april) = (months("2027-03", "2027-04"), months("2027-04", "2027-05"))
    expect account(march) == ["1 to 2", "alum 2 100.000 0.000 2.000 0.000 0.000 98.000"]
    expect account(april) == ["4 to 4", "alum 1 97.000 0.000 1.000 0.000 0.000 96.000"]
    expect outside(march) == 0 and outside(april) == 0

    both = months("2027-03", "2027-05")
    expect account(both) == ["1 to 4", "alum 4 100.000 0.000 4.000 0.000 0.000 96.000"]
    expect outside(both) == 1
  })
}

type Day = Int where 1 <= it <= 4
type Days = List<Day> where it.size <= 6

test "whatever the clock does, an account counts each shift that's from outside its period" (
  days: Days,
) {
  with_first_shift(() => {
    var times = List<Text>()
    for i, day in days {
      work_shift_on("2027-03-0{day}", i + 1)
      times.push(accepted_at(i + 1))
    }

    // Each period begins and ends at the very time of an acceptance. The times compare as text.
    for since in times {
      for until in times.filter(it => it > since) {
        reply = person("cy").get("/account?since={since}&until={until}")
        covered = times[reply.int_at("first_shift") - 1..reply.int_at("last_shift")]
        expect reply.int_at("shifts_outside_period")
          == covered.count(it => it < since or it >= until)
      }

      expect outside("?since={since}&until={since}") == 0
    }
  })
}

// ## A long journal

// Returns a journal of shifts that were accepted 8 hours apart, each with these figures.
fn with_accepted_shifts(shifts: Int, balances: List<Balance>) -> State {
  var state = empty_state()
  state.start_next_shift("ann", Moment.epoch())
  for number in 1..=shifts {
    accepted = Stamp { by: "ann", at: Moment.epoch() + 8h * number }
    acceptance = Acceptance { offer: new_offer(), accepted, balances }
    expect state.shifts.update(number, shift => shift.stage = :accepted(acceptance))
    state.start_next_shift("ann", accepted.at)
  }

  state
}

// Returns the figures of a shift that ends with the 100 litres that it began with.
fn level_shift(name: Str, delivered: Litres) -> Balance {
  Balance { name, tank: new_tank(), delivered, dosed: delivered - 1, lost: 0.999, closing_dip: 100 }
}

test "ten years of 20 tanks add up exactly, even to more than 64 bits" {
  set_time_limit(120s)
  balances = List.filled_by(20, i => level_shift("tank-{i}", delivered: 4_999_000_000_000))
  state = with_accepted_shifts(10_959, balances)
  all = sums.Run { first: 1, last: 10_959, outside_period: 0 }
  expect sums.shifts_covered(state, Period {}) == all

  tanks = sums.add_up(state, all)
  expect tanks.size == 20
  for totals in tanks {
    expect totals.shifts == 10_959 and totals.opening_stock == 100 and totals.closing_stock == 100
    expect totals.delivered == 54_784_041_000_000_000_000
    expect totals.dosed == 54_784_040_999_989_041_000
    expect totals.lost == 10_948_041 and totals.unexplained == -10_959
  }
}
