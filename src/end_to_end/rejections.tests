// The reasons for which a crossing is rejected, apart from clipping, and what a rejection leaves.
import server/scenarios { CommandResult }
import ../test_bridge { Drive, tipper, trailer_of, van }
import ./harness { Recording, Row, Survey, failure, printed, too_few }
import ./short_span {
  deck, heavier, light, lorry_both_ways, lorry_from_a, lorry_from_b, van_from_a, van_from_b,
}
import ./simulated_span { simulated, slower_tipper_drive, tipper_and, tipper_drive, van_drive }

with scenarios

const one_axle = trailer_of([10], [])

// Axle counts

test "there's no prediction when only one crossing is left" {
  expect tipper_and([("2.csv", van_drive().declared_as(tipper))]).run("predict", one_axle)
    == failure(1, [
      "2.csv is rejected: 3 axles declared, but 2 detected at A and 2 at B",
      too_few(1),
    ])
}

test "a rejected crossing changes nothing in the report but its own line" {
  trailer = trailer_of([100, 200], [2])
  var survey = tipper_and([("2.csv", van_drive())])
  without = survey.run("predict", trailer)
  survey.crossings.insert(each(0, 1, 2), ("3.csv", slower_tipper_drive(1.1).declared_as(van)))
  rejection = "3.csv is rejected: 2 axles declared, but 3 detected at A and 3 at B"
  expect survey.run("predict", trailer) == printed(0, "{without.stdout}\n{rejection}")
}

// Unsteady driving

// The axles are 3.5 m apart, where the lorry declares 2.
test "a truck whose spacing isn't the declared one is rejected, and doesn't change the line" {
  var stretched = copy lorry_from_a
  stretched.rows[7].detector_a = 0.0
  stretched.rows[10].detector_a = 1.0
  stretched.rows[23].detector_b = 0.0
  stretched.rows[26].detector_b = 1.0
  stretched.rows.push(Row { ..stretched.rows[0], time_s: 2.7 })
  var survey = lorry_both_ways()
  without = survey.run("line")
  survey.crossings.push(("c.csv", stretched))
  rejection =
    "c.csv is rejected: no steady drive puts the declared axles within 0.3 m of their pulses"
  expect survey.run("line")
    == CommandResult { stdout: without.stdout, stderr: "influence: {rejection}\n" }
}

// Missing rows

test "a recording with a gap is rejected, with the gap's width" {
  var survey = tipper_and([("2.csv", van_drive())])
  survey.crossings[0].1.rows.remove_range(129, 153)
  expect survey.run("predict", one_axle) == failure(1, [
    "1.csv is rejected: nothing was recorded while the truck went 2.0 m",
    too_few(1),
  ])
}

// Two more of the lorry's crossings from A, each with a gap, beside a whole one from B.
fn with_gaps(early: [u8], late: [u8]) -> Survey {
  Survey {
    crossings: [
      ("early.csv", lorry_from_a),
      ("late.csv", lorry_from_a),
      ("b.csv", lorry_from_b.at_gain(1.02)),
    ],
    gauges: deck,
    verbatim: [("early.csv", early.utf8_lossy()), ("late.csv", late.utf8_lossy())],
  }
}

// The lorry goes from 2.5 to 6.8 m/s. The first lacks 0.3 m while it's slow, and the second 0.5 m
// in a shorter time. The limit is 0.4 m.
const speeding_up_early: [u8] = embed "../../test/speeding_up/early.csv"
const speeding_up_late: [u8] = embed "../../test/speeding_up/late.csv"

test "missing rows are measured at the speed that the truck had then" {
  report = """
    Lane main: PASS
      deck: 0.0 to 59.2 microstrain, 49.3% of limit (at worst 49.9%), driving A to B, front axle 6.000 m past end A
        late.csv is rejected: nothing was recorded while the truck went 0.5 m
    """
  expect with_gaps(speeding_up_early, speeding_up_late).run("check", light) == printed(0, report)
}

// Here the lorry slows down, so it's the early gap that's too wide, though it takes less time.
const braking_early: [u8] = embed "../../test/braking/early.csv"
const braking_late: [u8] = embed "../../test/braking/late.csv"

test "missing rows are measured in the same way when the truck brakes" {
  report = """
    Lane main: PASS
      deck: 0.0 to 59.3 microstrain, 49.4% of limit (at worst 49.9%), driving A to B, front axle 6.000 m past end A
        early.csv is rejected: nothing was recorded while the truck went 0.5 m
    """
  expect with_gaps(braking_early, braking_late).run("check", light) == printed(0, report)
}

// Faint crossings

test "files in strain, and not microstrain, give no result" {
  var survey = lorry_both_ways()
  for edit crossing in survey.crossings {
    crossing.1 = crossing.1.with_cells(strain => ["{strain}e-6"])
  }

  report = """
    Lane main: UNKNOWN
      deck: no result: it takes at least 2 accepted crossings, and this survey has 0
        a.csv is rejected: the strain never reaches 1 microstrain
        b.csv is rejected: the strain never reaches 1 microstrain
    """
  expect Survey { ..survey, gauges: deck }.run("check", heavier) == printed(4, report)
  expect survey.run(each("predict", "line"), heavier) == failure(1, [
    "a.csv is rejected: the strain never reaches 1 microstrain",
    "b.csv is rejected: the strain never reaches 1 microstrain",
    too_few(0),
  ])
}

test "a faint crossing has no effect, and its truck wasn't tested" {
  survey = Survey {
    crossings: [
      ("a.csv", lorry_from_a.at_gain(0.01)),
      ("b.csv", van_from_b),
      ("c.csv", van_from_a.at_gain(1.03)),
    ],
  }

  report = """
    EXTRAPOLATION: the gross weight and an axle load are above any tested

    Peak strain     59.6 microstrain
    Position        driving A to B, front axle 5.960 m past end A
    Disagreement    1.8 microstrain (3.0% of the peak), between c.csv and b.csv
    Trailer         125 kN gross, heaviest axle 80 kN
    Tested up to    75 kN gross, heaviest axle 45 kN
    Influence line  peak 0.6092 microstrain/kN, 3.04 m from A (smoothing 0.08 m)

    Crossing  Direction  Gross      Speed  Recorded peak  Misfit
    b.csv     B to A     75 kN  14.4 km/h           31.5    1.5%
    c.csv     A to B     75 kN  18.0 km/h           37.1    1.5%

    a.csv is rejected: the strain never reaches 1 microstrain
    """
  expect survey.run("predict", light) == printed(0, report)
}

// The gauge rests at 200, and reads to three decimal places.
fn faint(recording: Recording, gain: F64) -> Recording {
  recording.with_cells(strain => [(200.0 + gain * strain).to_fixed(3)])
}

// The three true peaks are 78, 70 and 36.
test "exactly 1 microstrain from the gauge's zero is enough, and 0.9 isn't" {
  survey = Survey {
    crossings: [
      ("a.csv", faint(lorry_from_a, -1.0 / 78.0)),
      ("b.csv", faint(lorry_from_b, -1.01 / 70.0)),
      ("c.csv", faint(van_from_a.at_rate(12), -0.9 / 36.0)),
    ],
  }

  report = """
    EXTRAPOLATION: the gross weight and an axle load are above any tested

    Peak strain     -1.8 microstrain
    Position        driving A to B, front axle 7.340 m past end A
    Disagreement    0.2 microstrain (11.8% of the peak), between a.csv and b.csv
    Trailer         330 kN gross, heaviest axle 130 kN
    Tested up to    150 kN gross, heaviest axle 100 kN
    Influence line  peak -0.0082 microstrain/kN, 3.04 m from A (smoothing 0.08 m)

    Crossing  Direction   Gross      Speed  Recorded peak  Misfit
    a.csv     A to B     150 kN  18.0 km/h           -1.0    6.3%
    b.csv     B to A     150 kN  14.4 km/h           -1.0    5.6%

    c.csv is rejected: the strain never reaches 1 microstrain
    """
  expect survey.run("predict", heavier) == printed(0, report)
}

// Repeats

test "one recording that's listed twice gives no line" {
  expect tipper_and([("./1.csv", tipper_drive())]).run("line")
    == failure(1, ["./1.csv is rejected: it records the same drive as 1.csv", too_few(1)])
}

test "a trimmed or zeroed copy of the only recording gives no prediction" {
  var trimmed = tipper_drive()
  trimmed.rows.remove(0)
  survey = tipper_and([("copy.csv", each(trimmed, simulated(Drive { zero: -5.0 })))])
  expect survey.run("predict", one_axle)
    == failure(1, ["copy.csv is rejected: it records the same drive as 1.csv", too_few(1)])
}
