// What `check` prints for each lane, and its exit code.
import server/scenarios
import ../test_bridge { trailer_of }
import ./harness { Gauge, Survey, printed }
import ./short_span {
  deck, heavier, in_both_signs, in_compression, light, lorry, lorry_both_ways, lorry_from_a,
  lorry_from_b, north_from_a, south_from_a, two_girders, van, van_from_a, van_from_b, west_and_east,
}

with scenarios

// Shares and labels

test "check gives each lane's verdict in the order listed, and exits with 0 if one passes" {
  report = """
    Lane south: PASS, EXTRAPOLATION
      west: 0.0 to 54.5 microstrain, 45.4% of limit (at worst 46.0%), driving A to B, front axle 7.340 m past end A
      east: 0.0 to 109.0 microstrain, 90.8% of limit (at worst 92.0%), driving A to B, front axle 7.340 m past end A

    Lane north: FAIL, EXTRAPOLATION
      west: 0.0 to 135.9 microstrain, 113.3% of limit (at worst 114.4%), driving A to B, front axle 7.340 m past end A
      east: 0.0 to 41.1 microstrain, 34.2% of limit (at worst 34.8%), driving A to B, front axle 7.340 m past end A
    """
  expect two_girders.run("check", heavier) == printed(0, report)
}

test "the smaller strain can fail a lane" {
  survey = Survey { ..in_both_signs, gauges: [Gauge { column: "deck", limits_ue: [-11, 200] }] }
  report = """
    Lane main: FAIL
      deck: -11.7 to 49.1 microstrain, 106.1% of limit (at worst 106.9%), driving A to B, front axle 8.720 m past end A
        WARNING: a.csv recorded -16.7 microstrain, which is past the limit.
    """
  expect survey.run("check", light) == printed(4, report)
}

// The lorry reads 78 in the north lane's west gauge, and at most 55 in any other.
test "a truck that one gauge clipped is an extrapolation in that lane alone" {
  survey = Survey {
    crossings: [
      ("a.csv", van_from_a.in_lane("north").at_gains([1.0, 0.3])),
      ("b.csv", van_from_b.in_lane("north").at_gains([1.02, 0.31])),
      ("c.csv", north_from_a.clipped_at(62.0)),
      ("d.csv", lorry_from_a.in_lane("south").at_gains([0.4, 0.7])),
      ("e.csv", van_from_b.in_lane("south").at_gains([0.41, 0.72])),
    ],
    range: "[-62, 62]",
    gauges: west_and_east,
  }

  report = """
    Lane north: PASS, EXTRAPOLATION
      west: 0.0 to 59.3 microstrain, 49.4% of limit (at worst 49.9%), driving A to B, front axle 5.960 m past end A
        c.csv is rejected: the gauge reached the end of its range
      east: 0.0 to 17.7 microstrain, 14.8% of limit (at worst 15.2%), driving A to B, front axle 5.960 m past end A

    Lane south: PASS
      west: 0.0 to 23.6 microstrain, 19.7% of limit (at worst 20.1%), driving A to B, front axle 5.960 m past end A
      east: 0.0 to 41.4 microstrain, 34.5% of limit (at worst 35.3%), driving A to B, front axle 5.960 m past end A
    """
  expect survey.run("check", light) == printed(0, report)
}

// Gauges with no result

test "a gauge with no result leaves its lane unknown, unless another fails it" {
  weak_in_the_east = lorry_from_b.at_gains([1.02, 0.1])
  survey = Survey {
    crossings: [
      ("a.csv", north_from_a),
      ("b.csv", weak_in_the_east.in_lane("north")),
      ("c.csv", south_from_a),
      ("d.csv", weak_in_the_east.in_lane("south")),
    ],
    gauges: west_and_east,
  }

  report = """
    Lane north: FAIL, EXTRAPOLATION
      west: 0.0 to 135.9 microstrain, 113.3% of limit (at worst 114.4%), driving A to B, front axle 7.340 m past end A
      east: no result: the line misses b.csv by 100.0%. Check that crossing, the smoothing and the declared loads.

    Lane south: UNKNOWN
      west: no result: it takes at least 2 accepted crossings, and this lane has 1
        d.csv is rejected: it records the same drive as b.csv
      east: no result: it takes at least 2 accepted crossings, and this lane has 1
        d.csv is rejected: it records the same drive as b.csv
    """
  expect survey.run("check", heavier) == printed(4, report)
}

test "a survey with no crossings doesn't pass" {
  report = """
    Lane main: UNKNOWN
      west: no result: it takes at least 2 accepted crossings, and this survey has 0
    """
  expect Survey { gauges: [Gauge {}] }.run("check", light) == printed(4, report)
}

// The other fits, which give "at worst"

test "a crossing's own line can make a lane marginal" {
  survey = Survey {
    crossings: [
      ("a.csv", lorry_from_a.in_lane("north")),
      ("b.csv", lorry_from_b.in_lane("north").at_gain(0.78)),
    ],
    gauges: [Gauge {}],
  }

  report = """
    Lane north: MARGINAL, EXTRAPOLATION
      west: 0.0 to 119.8 microstrain, 99.8% of limit (at worst 112.2%), driving A to B, front axle 7.340 m past end A
        WARNING: the line misses b.csv by 14.1%. Check the smoothing and the declared loads.
    """
  expect survey.run("check", heavier) == printed(4, report)
}

test "the lighter fit can make a lane marginal, with no warning of a rounded peak" {
  survey = Survey { ..in_compression, gauges: [Gauge { limits_ue: [-52, 60] }] }
  report = """
    Lane main: MARGINAL
      west: -50.1 to 0.0 microstrain, 96.3% of limit (at worst 106.2%), driving A to B, front axle 3.200 m past end A
        WARNING: a.csv recorded -78.0 microstrain, which is past the limit.
    """
  expect survey.run("check --smoothing 0.5", trailer_of([92], [])) == printed(4, report)
}

// Misfits

test "a dead gauge that only warms up doesn't pass" {
  warming = lorry_from_a.reading(
    "0 0.6 1.2 1.8 2.3 2.7 3.1 3.5 3.9 4.2 4.5 4.8 5.1 5.3 5.5 5.7 5.9 6.1 6.2 6.4 6.5 6.6 6.7 6.8"
      + " 6.9 7 7.1"
  )
  slower = lorry_from_a.at_rate(8).reading(
    "0 0.8 1.5 2.1 2.7 3.2 3.7 4.1 4.5 4.9 5.2 5.5 5.7 5.9 6.1 6.3 6.5 6.6 6.8 6.9 7 7.1 7.2 7.3"
      + " 7.3 7.4 7.5"
  )
  survey = Survey { crossings: [("a.csv", warming), ("b.csv", slower)], gauges: deck }
  report = """
    Lane main: MARGINAL, EXTRAPOLATION
      deck: 0.0 to 4.0 microstrain, 3.3% of limit (at worst 3.7%), driving A to B, front axle 5.080 m past end A
        WARNING: the line misses a.csv by 22.3%. Check the smoothing and the declared loads.
    """
  expect survey.run("check", heavier) == printed(4, report)
}

// The stronger crossing reads 22% more than the weaker in the north, and 19% more in the south.
test "a misfit just over a tenth makes only its own lane marginal" {
  survey = Survey {
    crossings: [
      ("a.csv", lorry_from_a.in_lane("north")),
      ("b.csv", lorry_from_b.in_lane("north").at_gain(0.82)),
      ("c.csv", lorry_from_a.in_lane("south").at_gain(0.9)),
      ("d.csv", lorry_from_b.in_lane("south").at_gain(0.755)),
    ],
    gauges: deck,
  }

  report = """
    Lane north: MARGINAL
      deck: 0.0 to 53.5 microstrain, 44.6% of limit (at worst 49.0%), driving A to B, front axle 5.960 m past end A
        WARNING: the line misses b.csv by 11.0%. Check the smoothing and the declared loads.

    Lane south: PASS
      deck: 0.0 to 48.6 microstrain, 40.5% of limit (at worst 44.1%), driving A to B, front axle 5.960 m past end A
    """
  expect survey.run("check", light) == printed(0, report)
}

// Recorded strains

// Each axle adds a narrow spike as it passes over the gauge, which the smoothing rounds off.
test "a truck that was recorded past a limit doesn't pass as the trailer" {
  var from_a = copy lorry_from_a, from_b = lorry_from_b.at_gain(1.02)
  from_a.rows[9].strains = ["55"]
  from_a.rows[13].strains = ["88"]
  from_b.rows[13].strains = ["72.4"]
  from_b.rows[17].strains = ["81.6"]
  survey = Survey {
    crossings: [("a.csv", from_a), ("b.csv", from_b)],
    gauges: [Gauge { column: "deck", limits_ue: [-60, 87] }],
  }

  report = """
    Lane main: MARGINAL
      deck: 0.0 to 74.0 microstrain, 85.0% of limit (at worst 99.5%), driving A to B, front axle 4.880 m past end A
        WARNING: a.csv recorded 88.0 microstrain, which is past the limit.
    """
  expect survey.run("check --smoothing 0.7", lorry) == printed(4, report)
}

test "a gauge can have both warnings and a rejection" {
  var survey = lorry_both_ways(gain_from_b: 0.78)
  survey.crossings.push(("c.csv", lorry_from_a.at_gain(0.0)))
  survey.gauges = [Gauge { column: "deck", limits_ue: [-60, 75] }]
  report = """
    Lane main: MARGINAL
      deck: 0.0 to 32.0 microstrain, 42.7% of limit (at worst 48.0%), driving A to B, front axle 5.460 m past end A
        WARNING: the line misses b.csv by 14.1%. Check the smoothing and the declared loads.
        WARNING: a.csv recorded 78.0 microstrain, which is past the limit.
        c.csv is rejected: the strain doesn't stand out from the gauge's noise
    """
  expect survey.run("check", van) == printed(4, report)
}

// In the south lane, the bottom gauge recorded exactly its limit of 78.
test "a recorded strain counts in its own lane, however light the trailer, and isn't raised" {
  survey = Survey {
    crossings: [
      ("a.csv", lorry_from_a.in_lane("north").at_gains([-1.0, 0.5])),
      ("b.csv", lorry_from_b.in_lane("north").at_gains([-1.02, 0.51])),
      ("c.csv", lorry_from_a.in_lane("south").at_gains([-0.5, 1.0])),
      ("d.csv", lorry_from_b.in_lane("south").at_gains([-0.51, 1.02])),
    ],
    gauges: [
      Gauge { column: "top", limits_ue: [-70, 200] },
      Gauge { column: "bottom", limits_ue: [-200, 78] },
    ],
  }

  report = """
    With 10% overload

    Lane north: MARGINAL
      top: -40.0 to 0.0 microstrain, 57.1% of limit (at worst 57.7%), driving A to B, front axle 5.460 m past end A
        WARNING: a.csv recorded -78.0 microstrain, which is past the limit.
      bottom: 0.0 to 20.0 microstrain, 25.6% of limit (at worst 25.9%), driving A to B, front axle 5.460 m past end A

    Lane south: PASS
      top: -20.0 to 0.0 microstrain, 28.6% of limit (at worst 28.9%), driving A to B, front axle 5.460 m past end A
      bottom: 0.0 to 40.0 microstrain, 51.3% of limit (at worst 51.8%), driving A to B, front axle 5.460 m past end A
    """
  expect survey.run("check --overload 10", van) == printed(0, report)
}
