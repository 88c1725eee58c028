// These tests run the real main on a simulated machine.
import server/scenarios { CommandResult, run_command, write_file }
import ./short_span {
  Gauge, Recording, lorry_from_a, lorry_from_b, north_from_a, north_from_b, south_from_a,
  south_from_b, van_from_a, van_from_b, west_and_east,
}

// Runs the command on a new machine that has just these files.
pub fn run_main(arguments: Str, files: [(Text, Text)]) -> CommandResult {
  var result = CommandResult {}
  scenarios.run(main, autostart: false, () => {
    for (path, contents) in files { write_file(path, contents) }
    result = run_command(arguments)
  })

  result
}

fn failure(exit_code: u8, messages: [Str]) -> CommandResult {
  CommandResult { exit_code, stderr: messages.map(message => "influence: {message}\n").join("") }
}

fn on_short_span(
  command: Str,
  listed: [(Str, Recording)],
  range: Str? = none,
  gauges: [Gauge] = [],
) -> CommandResult {
  var result = CommandResult {}
  scenarios.run(main, autostart: false, () => {
    short_span.write_survey(listed, range, gauges)
    result = run_command(command)
  })

  result
}

const clipped_lorry =
  lorry_from_a.reading("0 0 0 0 5 10 15 20 35 50 57 62 62 62 62 60 51 42 33 24 18 12 6 0 0 0 0")

const two_girders = [
  ("a.csv", south_from_a),
  ("b.csv", north_from_a),
  ("c.csv", south_from_b),
  ("d.csv", north_from_b),
]

fn verdicts(exit_code: u8, report: Str) -> CommandResult {
  CommandResult { exit_code, stdout: "{report}\n" }
}

test "check gives each lane's verdict in the order listed, and exits with 0 if one passes"
    with scenarios {
  report = """
    Lane south: PASS, EXTRAPOLATION
      west: 0.0 to 54.5 microstrain, 45.4% of limit (at worst 46.0%), driving A to B, front axle 7.340 m past end A
      east: 0.0 to 109.0 microstrain, 90.8% of limit (at worst 92.0%), driving A to B, front axle 7.340 m past end A

    Lane north: FAIL, EXTRAPOLATION
      west: 0.0 to 135.9 microstrain, 113.3% of limit (at worst 114.4%), driving A to B, front axle 7.340 m past end A
      east: 0.0 to 41.1 microstrain, 34.2% of limit (at worst 34.8%), driving A to B, front axle 7.340 m past end A
    """
  expect on_short_span("check s heavier.json", two_girders, gauges: west_and_east)
    == verdicts(0, report)
}

const in_both_signs = [
  (
    "a.csv",
    lorry_from_a.reading(
      "0 0 0 0 7.1 14.4 22.1 30.5 35.1 41.3 49.7 60.9 38.1 19 3.9 -7 -13.7 -16.7 -16.6 -14.1 -12.1"
        + " -8.8 -4.6 0 0 0 0"
    ),
  ),
  (
    "b.csv",
    lorry_from_b.reading(
      "0 0 0 0 -2.4 -4.5 -6.2 -7.2 -12 -15.2 -16.2 -14.3 -8.9 0.3 13.6 31.1 33.8 40.3 50 62.2 45"
        + " 29.3 14.4 0 0 0 0"
    ),
  ),
]

test "the smaller strain can fail a lane" with scenarios {
  report = """
    Lane main: FAIL
      deck: -11.7 to 49.1 microstrain, 106.1% of limit (at worst 106.9%), driving A to B, front axle 8.720 m past end A
        WARNING: a.csv recorded -16.7 microstrain, which is past the limit.
    """
  gauges = [Gauge { column: "deck", limits_ue: [-11, 200] }]
  expect on_short_span("check s light.json", in_both_signs, gauges: gauges) == verdicts(4, report)
}

test "a crossing's own line can make a lane marginal" with scenarios {
  weak = lorry_from_b.reading(
    "0 0 0 0 2.3 4.7 7 9.4 16.4 23.4 30.4 37.4 44.5 51.5 52.3 53 53.8 54.6 42.9 31.2 23.4 15.6 7.8"
      + " 0 0 0 0"
  )
  listed = [("a.csv", lorry_from_a.in_lane("north")), ("b.csv", weak.in_lane("north"))]
  report = """
    Lane north: MARGINAL, EXTRAPOLATION
      west: 0.0 to 119.8 microstrain, 99.8% of limit (at worst 112.2%), driving A to B, front axle 7.340 m past end A
        WARNING: the line misses b.csv by 14.1%. Check the smoothing and the declared loads.
    """
  expect on_short_span("check s heavier.json", listed, gauges: [Gauge {}]) == verdicts(4, report)
}

const in_compression = [
  (
    "a.csv",
    lorry_from_a.reading(
      "0 0 0 0 -5 -10 -15 -20 -35 -50 -57 -64 -71 -78 -69 -60 -51 -42 -33 -24 -18 -12 -6 0 0 0 0"
    ),
  ),
  (
    "b.csv",
    lorry_from_b.reading(
      "0 0 0 0 -3 -6.1 -9.1 -12.1 -21.2 -30.3 -39.4 -48.5 -57.6 -66.7 -67.7 -68.7 -69.7 -70.7 -55.5"
        + " -40.4 -30.3 -20.2 -10.1 0 0 0 0"
    ),
  ),
]

test "the lighter fit can make a lane marginal, with no warning of a rounded peak" with scenarios {
  report = """
    Lane main: MARGINAL
      west: -50.1 to 0.0 microstrain, 96.3% of limit (at worst 106.2%), driving A to B, front axle 3.200 m past end A
        WARNING: a.csv recorded -78.0 microstrain, which is past the limit.
    """
  gauges = [Gauge { limits_ue: [-52, 60] }]
  expect on_short_span("check s axle.json --smoothing 0.5", in_compression, gauges: gauges)
    == verdicts(4, report)
}

test "a truck that one gauge clipped is an extrapolation in that lane alone" with scenarios {
  listed = [
    (
      "a.csv",
      van_from_a.in_lane("north").reading(
        "0 0 0 0 3 6 9 12 15 22.5 25.2 27.9 30.6 33.3 36 31.5 27 22.5 18 13.5 10.8 8.1 5.4 2.7 0 0 0 0",
        "0 0 0 0 0.9 1.8 2.7 3.6 4.5 6.8 7.6 8.4 9.2 10 10.8 9.4 8.1 6.8 5.4 4 3.2 2.4 1.6 0.8 0 0 0 0",
      ),
    ),
    (
      "b.csv",
      van_from_b.in_lane("north").reading(
        "0 0 0 0 1.8 3.7 5.5 7.3 9.2 13.8 18.4 22.9 27.5 32.1 31.8 31.5 31.2 30.9 30.6 22.9 18.4 13.8"
          + " 9.2 4.6 0 0 0 0",
        "0 0 0 0 0.6 1.1 1.7 2.2 2.8 4.2 5.6 7 8.4 9.8 9.7 9.6 9.5 9.4 9.3 7 5.6 4.2 2.8 1.4 0 0 0 0",
      ),
    ),
    ("c.csv", Recording { ..north_from_a, strains: clipped_lorry.strains }),
    (
      "d.csv",
      south_from_a.reading(
        south_from_a.strains,
        "0 0 0 0 3.5 7 10.5 14 24.5 35 39.9 44.8 49.7 54.6 48.3 42 35.7 29.4 23.1 16.8 12.6 8.4 4.2"
          + " 0 0 0 0",
      ),
    ),
    (
      "e.csv",
      van_from_b.in_lane("south").reading(
        "0 0 0 0 0.7 1.5 2.2 3 3.7 5.5 7.4 9.2 11.1 12.9 12.8 12.7 12.5 12.4 12.3 9.2 7.4 5.5 3.7 1.8"
          + " 0 0 0 0",
        "0 0 0 0 1.3 2.6 3.9 5.2 6.5 9.7 13 16.2 19.4 22.7 22.5 22.2 22 21.8 21.6 16.2 13 9.7 6.5 3.2"
          + " 0 0 0 0",
      ),
    ),
  ]
  report = """
    Lane north: PASS, EXTRAPOLATION
      west: 0.0 to 59.3 microstrain, 49.4% of limit (at worst 49.9%), driving A to B, front axle 5.960 m past end A
        c.csv is rejected: the gauge reached the end of its range
      east: 0.0 to 17.7 microstrain, 14.8% of limit (at worst 15.2%), driving A to B, front axle 5.960 m past end A

    Lane south: PASS
      west: 0.0 to 23.6 microstrain, 19.7% of limit (at worst 20.1%), driving A to B, front axle 5.960 m past end A
      east: 0.0 to 41.4 microstrain, 34.5% of limit (at worst 35.3%), driving A to B, front axle 5.960 m past end A
    """
  expect on_short_span("check s light.json", listed, "[-62, 62]", west_and_east)
    == verdicts(0, report)
}

test "a gauge with no result leaves its lane unknown, unless another fails it" with scenarios {
  weak_in_the_east = north_from_b.reading(
    north_from_b.strains,
    "0 0 0 0 0.3 0.6 0.9 1.2 2.1 3 3.9 4.8 5.7 6.6 6.7 6.8 6.9 7 5.5 4 3 2 1 0 0 0 0",
  )
  listed = [
    ("a.csv", north_from_a),
    ("b.csv", weak_in_the_east),
    ("c.csv", south_from_a),
    ("d.csv", weak_in_the_east.in_lane("south")),
  ]
  report = """
    Lane north: FAIL, EXTRAPOLATION
      west: 0.0 to 135.9 microstrain, 113.3% of limit (at worst 114.4%), driving A to B, front axle 7.340 m past end A
      east: no result: the line misses b.csv by 100.0%. Check that crossing, the smoothing and the declared loads.

    Lane south: UNKNOWN
      west: no result: it takes at least 2 accepted crossings, and this lane has 1
        d.csv is rejected: it records the same drive as b.csv
      east: no result: it takes at least 2 accepted crossings, and this lane has 1
        d.csv is rejected: it records the same drive as b.csv
    """
  expect on_short_span("check s heavier.json", listed, gauges: west_and_east) == verdicts(4, report)
}

test "a survey with no crossings doesn't pass" with scenarios {
  report = """
    Lane main: UNKNOWN
      west: no result: it takes at least 2 accepted crossings, and this survey has 0
    """
  expect on_short_span("check s light.json", [], gauges: [Gauge {}]) == verdicts(4, report)
}

test "an overload raises the peak and the disagreement, and follows the declared weights"
    with scenarios {
  report = """
    Within the tested weights

    Peak strain     63.8 microstrain
    Position        driving A to B, front axle 5.960 m past end A
    Disagreement    1.3 microstrain (2.0% of the peak), between d.csv and b.csv
    Trailer         125 kN gross, heaviest axle 80 kN, plus 7.5% overload
    Tested up to    150 kN gross, heaviest axle 100 kN
    Influence line  peak 0.6061 microstrain/kN, 3.04 m from A (smoothing 0.08 m)

    Crossing  Direction   Gross      Speed  Recorded peak  Misfit
    b.csv     A to B     150 kN  18.0 km/h           78.0    1.0%
    d.csv     B to A     150 kN  14.4 km/h           71.4    1.0%

    """
  command = "predict s light.json --gauge west --lane north --overload 7.5"
  expect on_two_girders(command) == CommandResult { stdout: report }
}

fn on_two_girders(command: Str) -> CommandResult {
  on_short_span(command, two_girders, gauges: west_and_east)
}

test "the heaviest axle can be doubled, and so is the figure in the smoothing warning"
    with scenarios {
  report = """
    EXTRAPOLATION: the gross weight and an axle load are above any tested
    WARNING: smoothing may understate the peak. With --smoothing 0.125 it's -6003.7 microstrain.

    Peak strain     -5443.0 microstrain
    Position        driving A to B, front axle 3.200 m past end A
    Disagreement    54.8 microstrain (1.0% of the peak), between a.csv and b.csv
    Trailer         5000 kN gross, heaviest axle 5000 kN, plus 100% overload
    Tested up to    150 kN gross, heaviest axle 100 kN
    Influence line  peak -0.5443 microstrain/kN, 3.20 m from A (smoothing 0.5 m)

    Crossing  Direction   Gross      Speed  Recorded peak  Misfit
    a.csv     A to B     150 kN  18.0 km/h          -78.0    3.4%
    b.csv     B to A     150 kN  14.4 km/h          -70.7    3.5%

    """
  command = "predict s heaviest.json --overload 100 --smoothing 0.5"
  expect on_short_span(command, in_compression, gauges: [Gauge {}])
    == CommandResult { stdout: report }
}

// The trailer declares 125 kN, with 80 on one axle. The lorry has 150, with 100 on one.
test "an overload can make a trailer an extrapolation" with scenarios {
  (overload, label) = each(
    ("20", "Within the tested weights"),
    ("20.1", "EXTRAPOLATION: the gross weight is above any tested"),
    ("25", "EXTRAPOLATION: the gross weight is above any tested"),
    ("25.1", "EXTRAPOLATION: the gross weight and an axle load are above any tested"),
  )
  result = on_two_girders("predict s light.json --gauge west --lane north --overload {overload}")
  expect result.stdout.lines()[0] == label
}

test "an overload is shown without trailing zeros, and 0 is the same as none" with scenarios {
  command = each("predict s light.json --gauge west --lane north", "check s light.json")
  (given, shown) = each(("10.0", "10"), ("0.1", "0.1"), ("7.50", "7.5"))
  expect on_two_girders("{command} --overload {given}").stdout.contains(" {shown}% overload\n")
  expect on_two_girders("{command} --overload {each("0", "0.0")}") == on_two_girders(command)
}

test "an overload is from 0 to 100, with at most one decimal place" with scenarios {
  command = each("predict s light.json --gauge west --lane north", "check s light.json")
  out_of_range = "--overload must be 0 to 100 (see --help)"
  malformed = "--overload has to be a number with at most 1 decimal places (see --help)"
  (given, problem) = each(
    ("100.1", out_of_range),
    ("-0.1", out_of_range),
    ("7.55", malformed),
    ("7.5%", malformed),
    ("NaN", malformed),
  )
  expect on_two_girders("{command} --overload {given}") == failure(2, [problem])
}

test "line takes no overload, even of 0" with scenarios {
  expect on_two_girders("line s --gauge west --lane north --overload {each(5, 0)}")
    == failure(2, ["line has no trailer, so it takes no --overload"])
}

test "an overload can leave no lane that passes" with scenarios {
  report = """
    With 9% overload

    Lane south: MARGINAL, EXTRAPOLATION
      west: 0.0 to 59.4 microstrain, 49.5% of limit (at worst 50.1%), driving A to B, front axle 7.340 m past end A
      east: 0.0 to 118.8 microstrain, 99.0% of limit (at worst 100.2%), driving A to B, front axle 7.340 m past end A

    Lane north: FAIL, EXTRAPOLATION
      west: 0.0 to 148.2 microstrain, 123.5% of limit (at worst 124.7%), driving A to B, front axle 7.340 m past end A
      east: 0.0 to 44.8 microstrain, 37.3% of limit (at worst 37.9%), driving A to B, front axle 7.340 m past end A
    """
  expect on_two_girders("check s heavier.json --overload 9") == verdicts(4, report)
}

test "an overload can take the least strain past its limit" with scenarios {
  report = """
    With 15% overload

    Lane main: FAIL
      deck: -13.4 to 56.5 microstrain, 103.2% of limit (at worst 104.0%), driving A to B, front axle 8.720 m past end A
        WARNING: a.csv recorded -16.7 microstrain, which is past the limit.
    """
  gauges = [Gauge { column: "deck", limits_ue: [-13, 200] }]
  expect on_short_span("check s light.json --overload 15", in_both_signs, gauges: gauges)
    == verdicts(4, report)
}

test "a lane can pass with an overload, and one with no result stays unknown" with scenarios {
  from_a =
    "0 0 0 0 3 6 9 12 21 30 34.2 38.4 42.6 46.8 41.4 36 30.6 25.2 19.8 14.4 10.8 7.2 3.6 0 0 0 0"
  from_b = "0 0 0 0 1.8 3.7 5.5 7.3 12.8 18.3 23.8 29.3 34.8 40.3 40.9 41.5 42.1 42.7 33.5 24.4 18.3 12.2 6.1 0 0 0 0"
  listed = two_girders[..] + [
    ("e.csv", lorry_from_a.in_lane("centre").reading(from_a, from_a)),
    ("f.csv", lorry_from_b.in_lane("centre").reading(from_b, "0 ".repeat(27))),
  ]
  report = """
    With 4.5% overload

    Lane south: PASS, EXTRAPOLATION
      west: 0.0 to 57.0 microstrain, 47.5% of limit (at worst 48.1%), driving A to B, front axle 7.340 m past end A
      east: 0.0 to 113.9 microstrain, 94.9% of limit (at worst 96.1%), driving A to B, front axle 7.340 m past end A

    Lane north: FAIL, EXTRAPOLATION
      west: 0.0 to 142.0 microstrain, 118.4% of limit (at worst 119.5%), driving A to B, front axle 7.340 m past end A
      east: 0.0 to 42.9 microstrain, 35.8% of limit (at worst 36.4%), driving A to B, front axle 7.340 m past end A

    Lane centre: UNKNOWN, EXTRAPOLATION
      west: 0.0 to 85.1 microstrain, 70.9% of limit (at worst 71.5%), driving A to B, front axle 7.340 m past end A
      east: no result: it takes at least 2 accepted crossings, and this lane has 1
        f.csv is rejected: the strain doesn't stand out from the gauge's noise
    """
  expect on_short_span("check s heavier.json --overload 4.5", listed, gauges: west_and_east)
    == verdicts(0, report)
}

test "check says nothing of an overload of 0" with scenarios {
  report = """
    Lane south: PASS
      west: 0.0 to 23.8 microstrain, 19.8% of limit (at worst 20.1%), driving A to B, front axle 5.960 m past end A
      east: 0.0 to 47.6 microstrain, 39.7% of limit (at worst 40.1%), driving A to B, front axle 5.960 m past end A

    Lane north: PASS
      west: 0.0 to 59.3 microstrain, 49.5% of limit (at worst 49.9%), driving A to B, front axle 5.960 m past end A
      east: 0.0 to 17.9 microstrain, 14.9% of limit (at worst 15.2%), driving A to B, front axle 5.960 m past end A
    """
  expect on_two_girders("check s light.json --overload 0") == verdicts(0, report)
}

const deck: List<Gauge> = [Gauge { column: "deck" }]

test "a dead gauge that only warms up doesn't pass" with scenarios {
  warming = lorry_from_a.reading(
    "0 0.6 1.2 1.8 2.3 2.7 3.1 3.5 3.9 4.2 4.5 4.8 5.1 5.3 5.5 5.7 5.9 6.1 6.2 6.4 6.5 6.6 6.7 6.8"
      + " 6.9 7 7.1"
  )
  slower = Recording { ..lorry_from_a, rows_per_second: 8 }.reading(
    "0 0.8 1.5 2.1 2.7 3.2 3.7 4.1 4.5 4.9 5.2 5.5 5.7 5.9 6.1 6.3 6.5 6.6 6.8 6.9 7 7.1 7.2 7.3"
      + " 7.3 7.4 7.5"
  )
  report = """
    Lane main: MARGINAL, EXTRAPOLATION
      deck: 0.0 to 4.0 microstrain, 3.3% of limit (at worst 3.7%), driving A to B, front axle 5.080 m past end A
        WARNING: the line misses a.csv by 22.3%. Check the smoothing and the declared loads.
    """
  listed = [("a.csv", warming), ("b.csv", slower)]
  expect on_short_span("check s heavier.json", listed, gauges: deck) == verdicts(4, report)
}

test "a misfit just over a tenth makes only its own lane marginal" with scenarios {
  weak = lorry_from_b.reading(
    "0 0 0 0 2.5 4.9 7.4 9.8 17.2 24.6 32 39.4 46.7 54.1 54.9 55.8 56.6 57.4 45.1 32.8 24.6 16.4"
      + " 8.2 0 0 0 0"
  )
  from_a = lorry_from_a.reading(
    "0 0 0 0 4.5 9 13.5 18 31.5 45 51.3 57.6 63.9 70.2 62.1 54 45.9 37.8 29.7 21.6 16.2 10.8 5.4"
      + " 0 0 0 0"
  )
  from_b = lorry_from_b.reading(
    "0 0 0 0 2.3 4.5 6.8 9.1 15.9 22.6 29.4 36.2 43 49.8 50.6 51.3 52.1 52.9 41.5 30.2 22.6 15.1"
      + " 7.5 0 0 0 0"
  )
  listed = [
    ("a.csv", lorry_from_a.in_lane("north")),
    ("b.csv", weak.in_lane("north")),
    ("c.csv", from_a.in_lane("south")),
    ("d.csv", from_b.in_lane("south")),
  ]
  report = """
    Lane north: MARGINAL
      deck: 0.0 to 53.5 microstrain, 44.6% of limit (at worst 49.0%), driving A to B, front axle 5.960 m past end A
        WARNING: the line misses b.csv by 11.0%. Check the smoothing and the declared loads.

    Lane south: PASS
      deck: 0.0 to 48.6 microstrain, 40.5% of limit (at worst 44.1%), driving A to B, front axle 5.960 m past end A
    """
  expect on_short_span("check s light.json", listed, gauges: deck) == verdicts(0, report)
}

test "a truck that was recorded past a limit doesn't pass as the trailer" with scenarios {
  from_a =
    lorry_from_a.reading("0 0 0 0 5 10 15 20 35 55 57 64 71 88 69 60 51 42 33 24 18 12 6 0 0 0 0")
  from_b = lorry_from_b.reading(
    "0 0 0 0 3.1 6.1 9.2 12.2 21.4 30.6 39.8 49 58.1 72.4 68.3 69.4 70.4 81.6 56.1 40.8 30.6 20.4"
      + " 10.2 0 0 0 0"
  )
  report = """
    Lane main: MARGINAL
      deck: 0.0 to 74.0 microstrain, 85.0% of limit (at worst 99.5%), driving A to B, front axle 4.880 m past end A
        WARNING: a.csv recorded 88.0 microstrain, which is past the limit.
    """
  listed = [("a.csv", from_a), ("b.csv", from_b)]
  gauges = [Gauge { column: "deck", limits_ue: [-60, 87] }]
  expect on_short_span("check s lorry.json --smoothing 0.7", listed, gauges: gauges)
    == verdicts(4, report)
}

fn negated(strains: Str) -> Text { strains.words().map(strain => "-{strain}").join(" ") }

// In the south lane, the bottom gauge recorded exactly its limit of 78.
test "a recorded strain counts in its own lane, however light the trailer, and isn't raised"
    with scenarios {
  half_from_a = "0 0 0 0 2.5 5 7.5 10 17.5 25 28.5 32 35.5 39 34.5 30 25.5 21 16.5 12 9 6 3 0 0 0 0"
  half_from_b = "0 0 0 0 1.5 3.1 4.6 6.1 10.7 15.3 19.9 24.5 29.1 33.7 34.2 34.7 35.2 35.7 28.1"
    + " 20.4 15.3 10.2 5.1 0 0 0 0"
  listed = [
    ("a.csv", north_from_a.reading(negated(lorry_from_a.strains), half_from_a)),
    ("b.csv", north_from_b.reading(negated(lorry_from_b.strains), half_from_b)),
    ("c.csv", south_from_a.reading(negated(half_from_a), lorry_from_a.strains)),
    ("d.csv", south_from_b.reading(negated(half_from_b), lorry_from_b.strains)),
  ]
  gauges = [
    Gauge { column: "top", limits_ue: [-70, 200] },
    Gauge { column: "bottom", limits_ue: [-200, 78] },
  ]
  report = """
    With 10% overload

    Lane north: MARGINAL
      top: -40.0 to 0.0 microstrain, 57.1% of limit (at worst 57.7%), driving A to B, front axle 5.460 m past end A
        WARNING: a.csv recorded -78.0 microstrain, which is past the limit.
      bottom: 0.0 to 20.0 microstrain, 25.6% of limit (at worst 25.9%), driving A to B, front axle 5.460 m past end A

    Lane south: PASS
      top: -20.0 to 0.0 microstrain, 28.6% of limit (at worst 28.9%), driving A to B, front axle 5.460 m past end A
      bottom: 0.0 to 40.0 microstrain, 51.3% of limit (at worst 51.8%), driving A to B, front axle 5.460 m past end A
    """
  expect on_short_span("check s van.json --overload 10", listed, gauges: gauges)
    == verdicts(0, report)
}
