// Which role a name has.
import server/scenarios { start }
import ./plant { person, record, void, with_first_shift }

with scenarios

test "a supervisor's powers end with their role, and their name stays on what they did" {
  with_first_shift(() => {
    record("dose", "1")
    start(["SUPERVISORS=bo,cy"])
    sam = person("sam")
    expect sam.patch("/tanks/alum", `{"tolerance":50}`).status() == 403
    expect void("sam", 1).status() == 403
    expect plant.offer("sam", to: "bo").status() == 403
    expect sam.get("/tanks").text_at("tanks.0.configured.by") == "sam"

    for name in ["bo", "cy"] {
      expect person(name).patch("/tanks/alum", `{"tolerance":3}`).text_at("configured.by") == name
    }
  })
}
