// A slip in a query is refused, and never taken for a request for everything.
import server/scenarios { anonymous }
import ./moved_loss { after_two_moved_losses }
import ./plant { account, person }

with scenarios

test "an account refuses any name but since and until, and says which" {
  after_two_moved_losses(() => {
    for (query, name) in [
      ("?from=2099-01-01T00:00:00Z", "from"),
      ("?to=2020-01-01T00:00:00Z", "to"),
      ("?Since=2099-01-01T00:00:00Z", "Since"),
      ("?since=2020-01-01T00:00:00Z&tank=alum-2", "tank"),
    ] {
      reply = person("sam").get("/account{query}")
      expect reply.status() == 400 and reply.text_at("message").contains(name)
      expect anonymous().get("/account{query}").status() == 401
    }

    for query in ["", "?since=2020-01-01T00:00:00Z&"] { expect account(query)[0] == "1 to 1" }
    expect account("?since=2099-01-01T00:00:00Z") == ["null to null"]
  })
}

test "a list that comes in pages refuses any name but limit and from" {
  after_two_moved_losses(() => {
    sam = person("sam")
    expect sam.get("/shifts?since=2020-01-01T00:00:00Z").status() == 400
    expect sam.get("/shifts/1/entries?tank=alum-2").status() == 400
    expect sam.get("/tanks/alum-1/history?limt=1").status() == 400

    first = sam.get("/shifts/1/entries?limit=2")
    expect first.int_at("entries.size") == 2
    expect first.int_at("entries.0.number") == 1 and first.int_at("entries.1.number") == 2
    second = sam.get("/shifts/1/entries?limit=2&from={first.text_at("next")}")
    expect second.int_at("entries.size") == 1 and second.int_at("entries.0.number") == 3
  })
}
