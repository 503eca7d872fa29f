import ./records { Correction, Move, Stamp, Voiding }

const stamp = Stamp { by: "ann", at: Moment.epoch() }

fn entry(kind: Kind, litres: Volume, tank: Str = "alum") -> Entry {
  Entry { kind, original_tank: tank, original_litres: litres, note: "", recorded: stamp }
}

fn voided(kind: Kind, litres: Volume) -> Entry {
  Entry { ..entry(kind, litres), voided: Voiding { reason: "Wrong tank", recorded: stamp } }
}

// Returns the verdict on a tank that opened with 100 litres.
fn verdict(entries: [Entry], tolerance: Volume = 2) -> Verdict {
  tank = Tank { chemical: "Alum", opening_stock: 100, tolerance, configured: stamp }
  balance("alum", tank, entries).verdict()
}

test "a discrepancy may equal the tolerance, in either direction" {
  (delivery, dose) = (entry(:delivery, 50), entry(:dose, 30))
  expect verdict([delivery, dose, entry(:dip, 122)]) == :balanced
  expect verdict([delivery, dose, entry(:dip, 118)]) == :balanced
  expect verdict([delivery, dose, entry(:dip, 122.001)]) == :out_of_tolerance
  expect verdict([delivery, dose, entry(:dip, 117.999)]) == :out_of_tolerance
}

test "fractions add up exactly" {
  expect verdict([entry(:dose, 0.1), entry(:dose, 0.2), entry(:dip, 99.7)], tolerance: 0)
    == :balanced
}

test "the closing dip is the last one, with no delivery, dose or loss after it" {
  expect verdict([]) == :no_closing_dip
  expect verdict([entry(:dip, 100), entry(:dose, 1)]) == :no_closing_dip
  expect verdict([entry(:dip, 100), entry(:delivery, 1)]) == :no_closing_dip
  expect verdict([entry(:dip, 100), entry(:loss, 1)]) == :no_closing_dip
  expect verdict([entry(:dip, 100), entry(:dip, 50)]) == :out_of_tolerance
  expect verdict([entry(:dip, 50), entry(:dip, 100)]) == :balanced
}

test "voided entries and other tanks' entries count for nothing" {
  expect verdict([voided(:dip, 100), entry(:dip, 100, "hypo")]) == :no_closing_dip
  expect verdict([entry(:dip, 100), voided(:dose, 9), entry(:dose, 9, "hypo")]) == :balanced
  expect verdict([entry(:dip, 100), voided(:dip, 9)]) == :balanced
  expect verdict([entry(:dip, 100), voided(:loss, 9)]) == :balanced
}

test "the latest correction counts" {
  var dose = entry(:dose, 1)
  dose.corrections.push(Correction { litres: 20, reason: "Misread", recorded: stamp })
  dose.corrections.push(Correction { litres: 10, reason: "Misread again", recorded: stamp })
  expect verdict([dose, entry(:dip, 90)]) == :balanced
}

test "an entry counts only for the tank that it was last moved to" {
  var dose = entry(:dose, 10)
  for tank in ["hypo", "alum", "lime"] {
    dose.moves.push(Move { tank, reason: "Wrong tank", recorded: stamp })
    expect verdict([dose, entry(:dip, if tank == "alum" { 90 } else { 100 })]) == :balanced
    expect (verdict([entry(:dip, 100), dose]) == :no_closing_dip) == (tank == "alum")
  }
}

test "an empty tank doesn't excuse dosing more than it held" {
  expect verdict([entry(:dose, 150), entry(:dip, 0)]) == :out_of_tolerance
}

test "only an approved loss explains a discrepancy, and too large a one makes another" {
  loss = entry(:loss, 30)
  approved = Entry { ..loss, is_approved: true }
  expect verdict([loss, entry(:dip, 70)]) == :out_of_tolerance
  expect verdict([loss, entry(:dip, 100)]) == :balanced
  expect verdict([approved, entry(:dip, 68)]) == :balanced
  expect verdict([approved, entry(:dip, 72)]) == :balanced
  expect verdict([approved, entry(:dip, 67.999)]) == :out_of_tolerance
  expect verdict([approved, entry(:dip, 100)]) == :out_of_tolerance
  expect verdict([approved, approved, entry(:dip, 40)]) == :balanced
  expect verdict([Entry { ..approved, original_tank: "hypo" }, entry(:dip, 70)])
    == :out_of_tolerance
}
