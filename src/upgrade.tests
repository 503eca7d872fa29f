// test/old_journal is a data folder that the last release without losses wrote, less its padding.
// It has one accepted shift: an opening stock of 1000, a tolerance of 5, a dose of 120.5 and a dip
// of 877.
import server/scenarios { start }
import ./main
import ./plant { account, person }

with scenarios

const first_file: [u8] = embed "../test/old_journal/state.0"
const second_file: [u8] = embed "../test/old_journal/state.1"
const end_file: [u8] = embed "../test/old_journal/state.end"

test "a journal from before losses keeps its figures, counts in the account, and takes losses" {
  tokens = plant.tokens_setting(["sam", "ann", "bo", "cy"])
  settings: List<Str> = [tokens, "SUPERVISORS=sam", "DATA=data"]
  files = [
    ("data/state.0", first_file),
    ("data/state.1", second_file),
    ("data/state.end", end_file),
  ]
  scenarios.run(main.main, settings: settings, files: files, () => {
    shift = person("cy").get("/shifts/1")
    expect shift.json_at("tanks.0.expected_stock") == "879.500"
    expect shift.json_at("tanks.0.discrepancy") == "-2.500"
    expect shift.json_at("tanks.0.lost") == "0.000"
    expect shift.json_at("tanks.0.unexplained") == "-2.500"
    expect shift.text_at("tanks.0.verdict") == "balanced"
    expect account() == ["1 to 1", "alum 1 1000.000 0.000 120.500 0.000 -2.500 877.000"]

    // This is just what the old release showed.
    expect person("cy").get("/shifts/1/entries").json_at("entries.0")
      == `{"number":1,"litres":120.500,"kind":"dose","tank":"alum","original_litres":120.500,`
        + `"note":"","recorded":{"by":"ann","at":"2027-01-06T09:17:38.949Z"},"corrections":[]}`

    expect person("bo").post("/shifts/2/entries", plant.loss_json("77")).status() == 201
    expect plant.approve("sam", 1, "77", shift: 2).status() == 200
    plant.record("dip", "800")
    expect plant.offer("bo", to: "ann", shift: 2).status() == 201
    expect plant.accept("ann", shift: 2).status() == 200
    start([])
    expect person("cy").get("/shifts/1").body == shift.body
    expect account() == ["1 to 2", "alum 2 1000.000 0.000 120.500 77.000 -2.500 800.000"]
  })
}
