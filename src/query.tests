// Reading a query. A wrong name is refused, and never taken for a request for everything.
import server/scenarios { anonymous }
import ./plant { account, hand_over, person, record }

with scenarios

// Runs a scene in which shift 1 has three entries and has been accepted, and shift 2 has one.
fn with_accepted_shift(scene: fn()) {
  plant.with_two_tanks(() => {
    record("dose", "300", "alum-2")
    record("dip", "1000", "alum-1")
    record("dip", "500", "alum-2")
    hand_over("ann", to: "bo")
    record("dose", "20", "alum-1")
    scene()
  })
}

test "an account refuses any name but since and until, and says which" {
  with_accepted_shift(() => {
    for (query, name) in [
      ("?from=2099-01-01T00:00:00Z", "from"),
      ("?to=2020-01-01T00:00:00Z", "to"),
      ("?Since=2099-01-01T00:00:00Z", "Since"),
      ("?since=2020-01-01T00:00:00Z&tank=alum-2", "tank"),
    ] {
      reply = person("sam").get("/account{query}")
      expect reply.status() == 400 and reply.text_at("message").contains(name)
      expect anonymous().get("/account{query}").status() == 401
    }

    for query in ["", "?since=2020-01-01T00:00:00Z&"] { expect account(query)[0] == "1 to 1" }
    expect account("?since=2099-01-01T00:00:00Z") == ["null to null"]
    for query in ["", "?since=2020-01-01T00:00:00Z&", "?since=2099-01-01T00:00:00Z"] {
      expect person("sam").get("/account{query}").int_at("shifts_outside_period") == 0
    }
  })
}

test "a list that comes in pages refuses any name but limit and from" {
  with_accepted_shift(() => {
    sam = person("sam")
    expect sam.get("/shifts?since=2020-01-01T00:00:00Z").status() == 400
    expect sam.get("/shifts/1/entries?tank=alum-2").status() == 400
    expect sam.get("/tanks/alum-1/history?limt=1").status() == 400

    first = sam.get("/shifts/1/entries?limit=2")
    expect first.int_at("entries.size") == 2
    expect first.int_at("entries.0.number") == 1 and first.int_at("entries.1.number") == 2
    second = sam.get("/shifts/1/entries?limit=2&from={first.text_at("next")}")
    expect second.int_at("entries.size") == 1 and second.int_at("entries.0.number") == 3
  })
}

test "an unknown name is refused even with no value, or beside a bad time" {
  plant.with_server(() => {
    for query in ["tank", "tank=", "since=yesterday&tank=alum", "from=1&tank=alum"] {
      reply = person("cy").get("/account?{query}")
      expect plant.refusal(reply) == "400 unknown_name"
      expect reply.text_at("message").contains("tank")
    }

    expect plant.refusal(person("cy").get("/account?=2099-01-01T00:00:00Z")) == "400 unknown_name"
  })
}

test "a refusal's field lists every unknown name" {
  plant.with_server(() => {
    reply = person("cy").get("/account?to=1&since=x&tank=alum")
    expect plant.refusal(reply) == "400 unknown_name" and reply.text_at("field") == "to, tank"
  })
}

test "a page has 50 rows unless it's given a limit, and starts only from a reply's next" {
  plant.with_first_shift(() => {
    cy = person("cy")
    for _ in 0..51 { record("dose", "0") }
    first = cy.get("/shifts/1/entries")
    expect first.int_at("entries.size") == 50
    for i in 0..50 { expect first.int_at("entries.{i}.number") == i + 1 }

    second = cy.get("/shifts/1/entries?from={first.text_at("next")}")
    expect second.int_at("entries.size") == 1 and second.int_at("entries.0.number") == 51
    expect second.json_at("next") == "null"

    for query in ["limit=0", "limit=201", "limit="] {
      expect cy.get("/shifts/1/entries?{query}").status() == 400
    }

    // The store takes anything but its own cursor for the first page.
    for from in ["51", "2027-03-01"] {
      expect cy.get("/shifts/1/entries?from={from}").body == first.body
    }
  })
}

test "an empty query is fine, and a route that takes none ignores it" {
  plant.with_first_shift(() => {
    for route in Route.all { expect person("cy").get("{route.path}?").status() == 200 }
    for path in ["/tanks", "/shifts/current", "/shifts/1"] {
      expect person("cy").get("{path}?tank=hypo").body == person("cy").get(path).body
    }
  })
}

// ## Generated queries

// The names that some route takes, each with a good value.
table Known | value: Str {
  since     | "2099-01-01T00:00:00Z"
  until     | "2099-02-01T00:00:00Z"
  limit     | "1"
  from      | ""
}

table Route | path: Str             | takes: [Known; 2] {
  account   | "/account"            | [:since, :until]
  shifts    | "/shifts"             | [:limit, :from]
  entries   | "/shifts/1/entries"   | [:limit, :from]
  history   | "/tanks/alum/history" | [:limit, :from]
}

type ShortText = Text where it.size <= 12
type Part = known(Known) | escaped(Known) | capitals(Known) | other(ShortText) | spare
type Parts = List<Part> where it.size <= 4

// Returns the name that a part means, and how it's written.
fn Part.spell(self) -> (Text?, Text) {
  match self {
    :known(it) => (it.name, "{it.name}={it.value}")
    :escaped(it) => (it.name, "%{Int(it.name[0]).hex(2)}{it.name[1..]}={it.value}")
    :capitals(it) => (it.name.upper_ascii(), "{it.name.upper_ascii()}={it.value}")
    :other(text) => ("x{text}", "x{text.percent_encode()}=1")
    :spare => (none, "")
  }
}

test "every part of a query is either used or refused" (parts: Parts) {
  plant.with_first_shift(() => {
    for tolerance in 3..5 {
      expect person("sam").patch("/tanks/alum", "\{\"tolerance\":{tolerance}}").status() == 200
      record("dip", "100")
    }

    hand_over("ann", to: "bo")

    names = parts.filter_map(part => part.spell().0)
    query = parts.map(part => part.spell().1).join("&")
    for route in Route.all {
      reply = person("cy").get("{route.path}?{query}")
      used = route.takes.filter(it => names.has(it.name))
      unknown = names.filter(name => not used.any(it => it.name == name))
      if used.size < names.size {
        expect reply.status() == 400
        for name in unknown { expect reply.text_at("message").contains(name) }
        continue
      }

      plainly = used.map(it => "{it.name}={it.value}").join("&")
      expect reply.status() == 200
      expect reply.body == person("cy").get("{route.path}?{plainly}").body
    }
  })
}
