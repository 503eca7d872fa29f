// Helpers for the tests that run the real server, on a simulated network, disk and clock. Sam and
// Sue are supervisors, and Ann, Bo and Cy are operators.
import json
import server/scenarios { Reply, TestClient, as_user }
import ./main

// ## The server, and who calls it

pub fn token_of(name: Str) -> Text { "token-of-{name}-for-the-tests" }

pub fn tokens_setting(names: [Str]) -> Text {
  "TOKENS=" + names.map(name => "{name}:{token_of(name)}").join(",")
}

pub fn with_server(scene: fn()) {
  tokens = tokens_setting(["sam", "sue", "ann", "bo", "cy"])
  scenarios.run(main.main, settings: [tokens, "SUPERVISORS=sam,sue"], scene)
}

pub fn person(name: Str) -> TestClient {
  as_user(name).with_header("authorization", "Bearer {token_of(name)}")
}

// Returns a refusal's status and code, as in "409 name_taken".
pub fn refusal(reply: Reply) -> Text { "{reply.status()} {reply.text_at("error")}" }

// ## Setting up a plant

pub fn tank_json(name: Str, stock: Str = "100", tolerance: Str = "2") -> Text {
  """
    \{"name":"{name}","chemical":"Alum","opening_stock":{stock},"tolerance":{tolerance}}
    """
}

pub fn add_tank(name: Str, stock: Str = "100", tolerance: Str = "2") {
  expect person("sam").post("/tanks", tank_json(name, stock, tolerance)).status() == 201
}

pub fn start_first_shift(by: Str = "ann") { expect person(by).post("/shifts", "").status() == 201 }

// Runs a scene in which Ann has started shift 1, and the tank "alum" has 100 litres and a tolerance
// of 2.
pub fn with_first_shift(scene: fn()) {
  with_server(() => {
    add_tank("alum")
    start_first_shift()
    scene()
  })
}

// Runs a scene in which Ann has started shift 1, with two tanks that are easily mixed up.
pub fn with_two_tanks(scene: fn()) {
  with_server(() => {
    add_tank("alum-1", stock: "1000", tolerance: "5")
    add_tank("alum-2", stock: "800", tolerance: "5")
    start_first_shift()
    scene()
  })
}

// ## Entries
// A helper that returns a Reply only sends its request. One that returns nothing has to succeed.

pub fn entry_json(kind: Str, litres: Str, tank: Str = "alum") -> Text {
  """
    \{"kind":"{kind}","tank":"{tank}","litres":{litres}}
    """
}

pub fn loss_json(litres: Str, tank: Str = "alum", note: Str = "Split hose") -> Text {
  """
    \{"kind":"loss","tank":"{tank}","litres":{litres},"note":{json.quote(note)}}
    """
}

pub fn enter(by: Str, kind: Str, litres: Str, tank: Str = "alum", shift: Int = 1) -> Reply {
  body = if kind == "loss" { loss_json(litres, tank) } else { entry_json(kind, litres, tank) }
  person(by).post("/shifts/{shift}/entries", body)
}

// Makes an entry in the current shift.
pub fn record(kind: Str, litres: Str, tank: Str = "alum", by: Str = "ann") {
  shift = person(by).get("/shifts/current").int_at("number")
  expect enter(by, kind, litres, tank, shift).status() == 201
}

pub fn correction_json(litres: Str) -> Text {
  """
    \{"litres":{litres},"reason":"Misread the meter"}
    """
}

pub fn correct(by: Str, number: Int, litres: Str, shift: Int = 1) -> Reply {
  person(by).post("/shifts/{shift}/entries/{number}/correct", correction_json(litres))
}

pub fn move_json(tank: Str, reason: Str = "Wrong tank") -> Text {
  json.object().put("tank", tank).put("reason", reason).finish()
}

pub fn move(by: Str, number: Int, tank: Str, shift: Int = 1) -> Reply {
  person(by).post("/shifts/{shift}/entries/{number}/move", move_json(tank))
}

pub const voiding_json = `{"reason":"Entered twice"}`

pub fn void(by: Str, number: Int, shift: Int = 1) -> Reply {
  person(by).post("/shifts/{shift}/entries/{number}/void", voiding_json)
}

pub fn approve(by: Str, number: Int, litres: Str, shift: Int = 1, tank: Str? = none) -> Reply {
  named = if tank is some(name) { ",\"tank\":{json.quote(name)}" } else { "" }
  person(by).post("/shifts/{shift}/entries/{number}/approve", "\{\"litres\":{litres}{named}}")
}

// ## Handovers

pub fn offer(by: Str, to: Str, shift: Int = 1) -> Reply {
  person(by).post("/shifts/{shift}/handovers", json.object().put("to", to).finish())
}

pub fn withdraw(by: Str, shift: Int = 1, number: Int = 1) -> Reply {
  person(by).post("/shifts/{shift}/handovers/{number}/withdraw", "")
}

pub fn accept(by: Str, shift: Int = 1, number: Int = 1) -> Reply {
  person(by).post("/shifts/{shift}/handovers/{number}/accept", "")
}

// Offers a shift, and has it accepted.
pub fn hand_over(by: Str, to: Str, shift: Int = 1) {
  offered = offer(by, to, shift)
  expect offered.status() == 201
  expect accept(to, shift, offered.int_at("number")).status() == 200
}

// ## Reading the journal

const account_fields = [
  "shifts", "opening_stock", "delivered", "dosed", "lost", "unexplained", "closing_stock",
]

// Returns an account's first and last shifts, as in "1 to 3", and then a line for each tank.
pub fn account(query: Str = "") -> List<Text> {
  reply = person("cy").get("/account{query}")
  var lines: List<Text> = ["{reply.json_at("first_shift")} to {reply.json_at("last_shift")}"]
  for i in 0..reply.int_at("tanks.size") {
    totals = account_fields.map(field => reply.json_at("tanks.{i}.{field}"))
    lines.push("{reply.text_at("tanks.{i}.name")} {totals.join(" ")}")
  }

  lines
}

// Returns some of a tank's figures in the current shift, with spaces between them.
pub fn figures(fields: [Str], tank: Int = 0) -> Text {
  shift = person("cy").get("/shifts/current")
  fields.map(field => shift.json_at("tanks.{tank}.{field}").replace("\"", "")).join(" ")
}
