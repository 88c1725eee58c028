// What `--overload` accepts, and what it does to `predict` and `check`.
import server/scenarios
import ../test_bridge { trailer_of }
import ./harness { Gauge, Survey, failure, printed }
import ./short_span {
  heavier, in_both_signs, in_compression, light, lorry_both_ways, lorry_from_a, lorry_from_b,
  two_girders,
}

with scenarios

const predict_one = "predict --gauge west --lane north"

// The option

test "an overload is shown without trailing zeros, and 0 is the same as none" {
  command = each(predict_one, "check")
  (given, shown) = each(("10.0", "10"), ("0.1", "0.1"), ("7.50", "7.5"))
  result = two_girders.run("{command} --overload {given}", light)
  expect result.stdout.contains(" {shown}% overload\n")
  expect two_girders.run("{command} --overload {each("0", "0.0")}", light)
    == two_girders.run(command, light)
}

test "an overload is from 0 to 100, with at most one decimal place" {
  command = each(predict_one, "check")
  out_of_range = "--overload must be 0 to 100 (see --help)"
  malformed = "--overload has to be a number with at most 1 decimal places (see --help)"
  (given, problem) = each(
    ("100.1", out_of_range),
    ("-0.1", out_of_range),
    ("7.55", malformed),
    ("7.5%", malformed),
    ("NaN", malformed),
  )
  expect two_girders.run("{command} --overload {given}", light) == failure(2, [problem])
}

test "line takes no overload, even of 0" {
  expect two_girders.run("line --gauge west --lane north --overload {each(5, 0)}")
    == failure(2, ["line has no trailer, so it takes no --overload"])
}

// Predictions

test "an overload raises the peak and the disagreement, and follows the declared weights" {
  report = """
    Within the tested weights

    Peak strain     63.8 microstrain
    Position        driving A to B, front axle 5.960 m past end A
    Disagreement    1.3 microstrain (2.0% of the peak), between d.csv and b.csv
    Trailer         125 kN gross, heaviest axle 80 kN, plus 7.5% overload
    Tested up to    150 kN gross, heaviest axle 100 kN
    Influence line  peak 0.6061 microstrain/kN, 3.04 m from A (smoothing 0.08 m)

    Crossing  Direction   Gross      Speed  Recorded peak  Misfit
    b.csv     A to B     150 kN  18.0 km/h           78.0    1.0%
    d.csv     B to A     150 kN  14.4 km/h           71.4    1.0%
    """
  expect two_girders.run("{predict_one} --overload 7.5", light) == printed(0, report)
}

test "the heaviest axle can be doubled, and so is the figure in the smoothing warning" {
  survey = Survey { ..in_compression, gauges: [Gauge {}] }
  report = """
    EXTRAPOLATION: the gross weight and an axle load are above any tested
    WARNING: smoothing may understate the peak. With --smoothing 0.125 it's -6003.7 microstrain.

    Peak strain     -5443.0 microstrain
    Position        driving A to B, front axle 3.200 m past end A
    Disagreement    54.8 microstrain (1.0% of the peak), between a.csv and b.csv
    Trailer         5000 kN gross, heaviest axle 5000 kN, plus 100% overload
    Tested up to    150 kN gross, heaviest axle 100 kN
    Influence line  peak -0.5443 microstrain/kN, 3.20 m from A (smoothing 0.5 m)

    Crossing  Direction   Gross      Speed  Recorded peak  Misfit
    a.csv     A to B     150 kN  18.0 km/h          -78.0    3.4%
    b.csv     B to A     150 kN  14.4 km/h          -70.7    3.5%
    """
  expect survey.run("predict --overload 100 --smoothing 0.5", trailer_of([5000], []))
    == printed(0, report)
}

// The trailer declares 125 kN, with 80 on one axle. The lorry has 150, with 100 on one.
test "an overload can make a trailer an extrapolation" {
  (overload, label) = each(
    ("20", "Within the tested weights"),
    ("20.1", "EXTRAPOLATION: the gross weight is above any tested"),
    ("25", "EXTRAPOLATION: the gross weight is above any tested"),
    ("25.1", "EXTRAPOLATION: the gross weight and an axle load are above any tested"),
  )
  expect two_girders.run("{predict_one} --overload {overload}", light).stdout.lines()[0] == label
}

test "an overload that's just past the tested weight is labeled, and raises the strains" {
  report = """
    EXTRAPOLATION: the gross weight is above any tested

    Peak strain     71.3 microstrain
    Position        driving A to B, front axle 5.960 m past end A
    Disagreement    1.4 microstrain (2.0% of the peak), between b.csv and a.csv
    Trailer         125 kN gross, heaviest axle 80 kN, plus 20.1% overload
    Tested up to    150 kN gross, heaviest axle 100 kN
    Influence line  peak 0.6061 microstrain/kN, 3.04 m from A (smoothing 0.08 m)

    Crossing  Direction   Gross      Speed  Recorded peak  Misfit
    a.csv     A to B     150 kN  18.0 km/h           78.0    1.0%
    b.csv     B to A     150 kN  14.4 km/h           71.4    1.0%
    """
  expect lorry_both_ways().run("predict --overload 20.1", light) == printed(0, report)
}

// Verdicts

test "an overload can leave no lane that passes" {
  report = """
    With 9% overload

    Lane south: MARGINAL, EXTRAPOLATION
      west: 0.0 to 59.4 microstrain, 49.5% of limit (at worst 50.1%), driving A to B, front axle 7.340 m past end A
      east: 0.0 to 118.8 microstrain, 99.0% of limit (at worst 100.2%), driving A to B, front axle 7.340 m past end A

    Lane north: FAIL, EXTRAPOLATION
      west: 0.0 to 148.2 microstrain, 123.5% of limit (at worst 124.7%), driving A to B, front axle 7.340 m past end A
      east: 0.0 to 44.8 microstrain, 37.3% of limit (at worst 37.9%), driving A to B, front axle 7.340 m past end A
    """
  expect two_girders.run("check --overload 9", heavier) == printed(4, report)
}

test "an overload can take the least strain past its limit" {
  survey = Survey { ..in_both_signs, gauges: [Gauge { column: "deck", limits_ue: [-13, 200] }] }
  report = """
    With 15% overload

    Lane main: FAIL
      deck: -13.4 to 56.5 microstrain, 103.2% of limit (at worst 104.0%), driving A to B, front axle 8.720 m past end A
        WARNING: a.csv recorded -16.7 microstrain, which is past the limit.
    """
  expect survey.run("check --overload 15", light) == printed(4, report)
}

test "a lane can pass with an overload, and one with no result stays unknown" {
  var survey = copy two_girders
  survey.crossings += [
    ("e.csv", lorry_from_a.in_lane("centre").at_gains([0.6, 0.6])),
    ("f.csv", lorry_from_b.in_lane("centre").at_gains([0.61, 0.0])),
  ]
  report = """
    With 4.5% overload

    Lane south: PASS, EXTRAPOLATION
      west: 0.0 to 57.0 microstrain, 47.5% of limit (at worst 48.1%), driving A to B, front axle 7.340 m past end A
      east: 0.0 to 113.9 microstrain, 94.9% of limit (at worst 96.1%), driving A to B, front axle 7.340 m past end A

    Lane north: FAIL, EXTRAPOLATION
      west: 0.0 to 142.0 microstrain, 118.4% of limit (at worst 119.5%), driving A to B, front axle 7.340 m past end A
      east: 0.0 to 42.9 microstrain, 35.8% of limit (at worst 36.4%), driving A to B, front axle 7.340 m past end A

    Lane centre: UNKNOWN, EXTRAPOLATION
      west: 0.0 to 85.1 microstrain, 70.9% of limit (at worst 71.5%), driving A to B, front axle 7.340 m past end A
      east: no result: it takes at least 2 accepted crossings, and this lane has 1
        f.csv is rejected: the strain doesn't stand out from the gauge's noise
    """
  expect survey.run("check --overload 4.5", heavier) == printed(0, report)
}

test "check says nothing of an overload of 0" {
  report = """
    Lane south: PASS
      west: 0.0 to 23.8 microstrain, 19.8% of limit (at worst 20.1%), driving A to B, front axle 5.960 m past end A
      east: 0.0 to 47.6 microstrain, 39.7% of limit (at worst 40.1%), driving A to B, front axle 5.960 m past end A

    Lane north: PASS
      west: 0.0 to 59.3 microstrain, 49.5% of limit (at worst 49.9%), driving A to B, front axle 5.960 m past end A
      east: 0.0 to 17.9 microstrain, 14.9% of limit (at worst 15.2%), driving A to B, front axle 5.960 m past end A
    """
  expect two_girders.run("check --overload 0", light) == printed(0, report)
}
