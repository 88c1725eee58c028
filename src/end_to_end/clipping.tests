// Crossings that reach an end of the gauge's stated range.
import server/scenarios { CommandResult }
import ./harness { Recording, Survey, failure, printed, too_few }
import ./short_span {
  heavy, light, lorry_both_ways, lorry_from_a, lorry_from_b, three_axles_from_a, van_from_a,
  van_from_b,
}

with scenarios

// The readings are from 0 to 78.
test "a range that no reading reaches changes nothing" {
  report = """
    EXTRAPOLATION: the gross weight and an axle load are above any tested

    Peak strain     130.1 microstrain
    Position        driving A to B, front axle 6.200 m past end A
    Disagreement    2.6 microstrain (2.0% of the peak), between b.csv and a.csv
    Trailer         320 kN gross, heaviest axle 120 kN
    Tested up to    150 kN gross, heaviest axle 100 kN
    Influence line  peak 0.6061 microstrain/kN, 3.04 m from A (smoothing 0.08 m)

    Crossing  Direction   Gross      Speed  Recorded peak  Misfit
    a.csv     A to B     150 kN  18.0 km/h           78.0    1.0%
    b.csv     B to A     150 kN  14.4 km/h           71.4    1.0%
    """
  range: Text? = each(none, "[-0.1, 78.1]", "[-1e12, 1e12]")
  expect Survey { ..lorry_both_ways(), range }.run("predict", heavy) == printed(0, report)
}

test "clipped crossings give no result, but only if the range is stated" {
  survey = Survey {
    crossings: [("a.csv", lorry_from_a.clipped_at(62.0)), ("b.csv", lorry_from_b.clipped_at(62.0))],
  }

  expect survey.run("predict", heavy).stdout.contains("Peak strain     119.6")
  expect Survey { ..survey, range: "[-62, 62]" }.run(each("predict", "line"), heavy) == failure(1, [
    "a.csv is rejected: the gauge reached the end of its range",
    "b.csv is rejected: the gauge reached the end of its range",
    too_few(0),
  ])
}

test "a clipped crossing has no effect, and its truck wasn't tested" {
  vans = Survey { crossings: [("b.csv", van_from_b), ("c.csv", van_from_a.at_gain(1.03))] }
  var survey = Survey { ..vans, range: "[-62, 62]" }
  survey.crossings.insert(0, ("a.csv", lorry_from_a.clipped_at(62.0)))
  rejection = "a.csv is rejected: the gauge reached the end of its range"
  report = """
    EXTRAPOLATION: the gross weight and an axle load are above any tested

    Peak strain     59.6 microstrain
    Position        driving A to B, front axle 5.960 m past end A
    Disagreement    1.8 microstrain (3.0% of the peak), between c.csv and b.csv
    Trailer         125 kN gross, heaviest axle 80 kN
    Tested up to    75 kN gross, heaviest axle 45 kN
    Influence line  peak 0.6092 microstrain/kN, 3.04 m from A (smoothing 0.08 m)

    Crossing  Direction  Gross      Speed  Recorded peak  Misfit
    b.csv     B to A     75 kN  14.4 km/h           31.5    1.5%
    c.csv     A to B     75 kN  18.0 km/h           37.1    1.5%

    {rejection}
    """
  expect survey.run("predict", light) == printed(0, report)
  expect survey.run("line")
    == CommandResult { stdout: vans.run("line").stdout, stderr: "influence: {rejection}\n" }
}

// The gauge is in compression and rests at -450, so it has only 50 microstrain of room.
fn near_the_low_end(recording: Recording) -> Recording {
  recording.with_cells(strain => [(-450.0 - strain).to_fixed(1)]).clipped_at(500.0)
}

// d.csv is clipped too.
test "the range applies to readings as they stand, and comes after the axle count" {
  survey = Survey {
    crossings: [
      ("a.csv", near_the_low_end(van_from_a)),
      ("b.csv", near_the_low_end(van_from_b.at_gain(1.03))),
      ("c.csv", near_the_low_end(lorry_from_a)),
      ("d.csv", near_the_low_end(three_axles_from_a.at_rate(8))),
    ],
    range: "[-500, 500]",
  }

  report = """
    EXTRAPOLATION: the gross weight and an axle load are above any tested

    Peak strain     -59.6 microstrain
    Position        driving A to B, front axle 5.960 m past end A
    Disagreement    1.8 microstrain (3.0% of the peak), between a.csv and b.csv
    Trailer         125 kN gross, heaviest axle 80 kN
    Tested up to    75 kN gross, heaviest axle 45 kN
    Influence line  peak -0.6089 microstrain/kN, 3.04 m from A (smoothing 0.08 m)

    Crossing  Direction  Gross      Speed  Recorded peak  Misfit
    a.csv     A to B     75 kN  18.0 km/h          -36.0    1.5%
    b.csv     B to A     75 kN  14.4 km/h          -32.4    1.4%

    c.csv is rejected: the gauge reached the end of its range
    d.csv is rejected: 2 axles declared, but 3 detected at A and 3 at B
    """
  expect survey.run("predict", light) == printed(0, report)
}
