// Opens data folders that earlier releases really wrote, less their padding.
import server/scenarios { start }
import ./main
import ./plant { account, figures, hand_over, person, record }

with scenarios

// The last release without losses wrote this. It has one accepted shift: an opening stock of 1000,
// a tolerance of 5, a dose of 120.5 and a dip of 877.
const before_losses = embed "../test/journal_before_losses/"

// The last release without moves wrote this. Shift 1 has a corrected dose and an approved loss.
// Shift 2 is open, with a dose of 50 and an approved loss of 8 for alum-1, and a dip for each tank.
const before_moves = embed "../test/journal_before_moves/"

fn with_journal(folder: [(Str, [u8])], scene: fn()) {
  tokens = plant.tokens_setting(["sam", "ann", "bo", "cy"])
  settings: List<Str> = [tokens, "SUPERVISORS=sam", "DATA=data"]
  files = folder.map(((name, contents)) => ("data/{name}", contents))
  scenarios.run(main.main, settings: settings, files: files.map(it => (it.0[..], it.1)), scene)
}

test "a journal from before losses keeps its figures, counts in the account, and takes losses" {
  with_journal(before_losses, () => {
    shift = person("cy").get("/shifts/1")
    expect shift.json_at("tanks.0.expected_stock") == "879.500"
    expect shift.json_at("tanks.0.discrepancy") == "-2.500"
    expect shift.json_at("tanks.0.lost") == "0.000"
    expect shift.json_at("tanks.0.unexplained") == "-2.500"
    expect shift.text_at("tanks.0.verdict") == "balanced"
    expect account() == ["1 to 1", "alum 1 1000.000 0.000 120.500 0.000 -2.500 877.000"]

    // This is just what the old release showed, with `original_tank` and `moves`.
    expect person("cy").get("/shifts/1/entries").json_at("entries.0")
      == `{"number":1,"litres":120.500,"tank":"alum","kind":"dose","original_tank":"alum",`
        + `"original_litres":120.500,"note":"",`
        + `"recorded":{"by":"ann","at":"2027-01-06T09:17:38.949Z"},"corrections":[],"moves":[]}`

    record("loss", "77", by: "bo")
    expect plant.approve("sam", 1, "77", shift: 2).status() == 200
    record("dip", "800")
    hand_over("bo", to: "ann", shift: 2)
    start([])
    expect person("cy").get("/shifts/1").body == shift.body
    expect account() == ["1 to 2", "alum 2 1000.000 0.000 120.500 77.000 -2.500 800.000"]
  })
}

test "a journal from before moves keeps its figures, and its entries have no moves" {
  with_journal(before_moves, () => {
    expect account() == [
      "1 to 1",
      "alum-1 1 1000.000 0.000 120.000 0.000 -2.000 878.000",
      "alum-2 1 800.000 0.000 0.000 30.000 1.000 771.000",
    ]

    fields = ["dosed", "lost", "closing_dip", "unexplained"]
    expect figures(fields, tank: 0) == "50.000 8.000 870.000 50.000"
    expect figures(fields, tank: 1) == "0.000 0.000 720.000 -51.000"

    tanks = [["alum-1", "alum-2", "alum-1", "alum-2"], ["alum-1", "alum-1", "alum-1", "alum-2"]]
    for at, in_shift in tanks {
      listed = person("cy").get("/shifts/{at + 1}/entries")
      expect listed.int_at("entries.size") == 4
      for i, tank in in_shift {
        expect listed.text_at("entries.{i}.tank") == tank
        expect listed.text_at("entries.{i}.original_tank") == tank
        expect listed.json_at("entries.{i}.moves") == "[]"
      }
    }
  })
}

test "a dose in the open shift of a journal from before moves can be moved" {
  with_journal(before_moves, () => {
    accepted = person("cy").get("/shifts/1").body
    moved = plant.move("bo", 1, "alum-2", shift: 2)
    expect moved.text_at("tank") == "alum-2" and moved.text_at("original_tank") == "alum-1"

    start([])
    expect person("cy").get("/shifts/2/entries").json_at("entries.0") == moved.body
    expect figures(["dosed", "lost", "verdict"], tank: 0) == "0.000 8.000 balanced"
    expect figures(["dosed", "lost", "verdict"], tank: 1) == "50.000 0.000 balanced"
    expect person("cy").get("/shifts/1").body == accepted
  })
}
