// These tests run the real main on a simulated machine.
import server/scenarios { CommandResult, run_command, write_file }
import ./short_span {
  Gauge, Recording, lorry_from_a, lorry_from_b, north_from_a, north_from_b, south_from_a,
  south_from_b, van_from_a, van_from_b, west_and_east,
}

// Runs the command on a new machine that has just these files.
pub fn run_main(arguments: Str, files: [(Text, Text)]) -> CommandResult {
  var result = CommandResult {}
  scenarios.run(main, autostart: false, () => {
    for (path, contents) in files { write_file(path, contents) }
    result = run_command(arguments)
  })

  result
}

fn failure(exit_code: u8, messages: [Str]) -> CommandResult {
  CommandResult { exit_code, stderr: messages.map(message => "influence: {message}\n").join("") }
}

fn on_short_span(
  command: Str,
  listed: [(Str, Recording)],
  range: Str? = none,
  gauges: [Gauge] = [],
) -> CommandResult {
  var result = CommandResult {}
  scenarios.run(main, autostart: false, () => {
    short_span.write_survey(listed, range, gauges)
    result = run_command(command)
  })

  result
}

const clipped_lorry =
  lorry_from_a.reading("0 0 0 0 5 10 15 20 35 50 57 62 62 62 62 60 51 42 33 24 18 12 6 0 0 0 0")

const two_girders = [
  ("a.csv", south_from_a),
  ("b.csv", north_from_a),
  ("c.csv", south_from_b),
  ("d.csv", north_from_b),
]

fn verdicts(exit_code: u8, report: Str) -> CommandResult {
  CommandResult { exit_code, stdout: "{report}\n" }
}

const in_both_signs = [
  (
    "a.csv",
    lorry_from_a.reading(
      "0 0 0 0 7.1 14.4 22.1 30.5 35.1 41.3 49.7 60.9 38.1 19 3.9 -7 -13.7 -16.7 -16.6 -14.1 -12.1"
        + " -8.8 -4.6 0 0 0 0"
    ),
  ),
  (
    "b.csv",
    lorry_from_b.reading(
      "0 0 0 0 -2.4 -4.5 -6.2 -7.2 -12 -15.2 -16.2 -14.3 -8.9 0.3 13.6 31.1 33.8 40.3 50 62.2 45"
        + " 29.3 14.4 0 0 0 0"
    ),
  ),
]

const in_compression = [
  (
    "a.csv",
    lorry_from_a.reading(
      "0 0 0 0 -5 -10 -15 -20 -35 -50 -57 -64 -71 -78 -69 -60 -51 -42 -33 -24 -18 -12 -6 0 0 0 0"
    ),
  ),
  (
    "b.csv",
    lorry_from_b.reading(
      "0 0 0 0 -3 -6.1 -9.1 -12.1 -21.2 -30.3 -39.4 -48.5 -57.6 -66.7 -67.7 -68.7 -69.7 -70.7 -55.5"
        + " -40.4 -30.3 -20.2 -10.1 0 0 0 0"
    ),
  ),
]

test "an overload raises the peak and the disagreement, and follows the declared weights"
    with scenarios {
  report = """
    Within the tested weights

    Peak strain     63.8 microstrain
    Position        driving A to B, front axle 5.960 m past end A
    Disagreement    1.3 microstrain (2.0% of the peak), between d.csv and b.csv
    Trailer         125 kN gross, heaviest axle 80 kN, plus 7.5% overload
    Tested up to    150 kN gross, heaviest axle 100 kN
    Influence line  peak 0.6061 microstrain/kN, 3.04 m from A (smoothing 0.08 m)

    Crossing  Direction   Gross      Speed  Recorded peak  Misfit
    b.csv     A to B     150 kN  18.0 km/h           78.0    1.0%
    d.csv     B to A     150 kN  14.4 km/h           71.4    1.0%

    """
  command = "predict s light.json --gauge west --lane north --overload 7.5"
  expect on_two_girders(command) == CommandResult { stdout: report }
}

fn on_two_girders(command: Str) -> CommandResult {
  on_short_span(command, two_girders, gauges: west_and_east)
}

test "the heaviest axle can be doubled, and so is the figure in the smoothing warning"
    with scenarios {
  report = """
    EXTRAPOLATION: the gross weight and an axle load are above any tested
    WARNING: smoothing may understate the peak. With --smoothing 0.125 it's -6003.7 microstrain.

    Peak strain     -5443.0 microstrain
    Position        driving A to B, front axle 3.200 m past end A
    Disagreement    54.8 microstrain (1.0% of the peak), between a.csv and b.csv
    Trailer         5000 kN gross, heaviest axle 5000 kN, plus 100% overload
    Tested up to    150 kN gross, heaviest axle 100 kN
    Influence line  peak -0.5443 microstrain/kN, 3.20 m from A (smoothing 0.5 m)

    Crossing  Direction   Gross      Speed  Recorded peak  Misfit
    a.csv     A to B     150 kN  18.0 km/h          -78.0    3.4%
    b.csv     B to A     150 kN  14.4 km/h          -70.7    3.5%

    """
  command = "predict s heaviest.json --overload 100 --smoothing 0.5"
  expect on_short_span(command, in_compression, gauges: [Gauge {}])
    == CommandResult { stdout: report }
}

// The trailer declares 125 kN, with 80 on one axle. The lorry has 150, with 100 on one.
test "an overload can make a trailer an extrapolation" with scenarios {
  (overload, label) = each(
    ("20", "Within the tested weights"),
    ("20.1", "EXTRAPOLATION: the gross weight is above any tested"),
    ("25", "EXTRAPOLATION: the gross weight is above any tested"),
    ("25.1", "EXTRAPOLATION: the gross weight and an axle load are above any tested"),
  )
  result = on_two_girders("predict s light.json --gauge west --lane north --overload {overload}")
  expect result.stdout.lines()[0] == label
}

test "an overload is shown without trailing zeros, and 0 is the same as none" with scenarios {
  command = each("predict s light.json --gauge west --lane north", "check s light.json")
  (given, shown) = each(("10.0", "10"), ("0.1", "0.1"), ("7.50", "7.5"))
  expect on_two_girders("{command} --overload {given}").stdout.contains(" {shown}% overload\n")
  expect on_two_girders("{command} --overload {each("0", "0.0")}") == on_two_girders(command)
}

test "an overload is from 0 to 100, with at most one decimal place" with scenarios {
  command = each("predict s light.json --gauge west --lane north", "check s light.json")
  out_of_range = "--overload must be 0 to 100 (see --help)"
  malformed = "--overload has to be a number with at most 1 decimal places (see --help)"
  (given, problem) = each(
    ("100.1", out_of_range),
    ("-0.1", out_of_range),
    ("7.55", malformed),
    ("7.5%", malformed),
    ("NaN", malformed),
  )
  expect on_two_girders("{command} --overload {given}") == failure(2, [problem])
}

test "line takes no overload, even of 0" with scenarios {
  expect on_two_girders("line s --gauge west --lane north --overload {each(5, 0)}")
    == failure(2, ["line has no trailer, so it takes no --overload"])
}

test "an overload can leave no lane that passes" with scenarios {
  report = """
    With 9% overload

    Lane south: MARGINAL, EXTRAPOLATION
      west: 0.0 to 59.4 microstrain, 49.5% of limit (at worst 50.1%), driving A to B, front axle 7.340 m past end A
      east: 0.0 to 118.8 microstrain, 99.0% of limit (at worst 100.2%), driving A to B, front axle 7.340 m past end A

    Lane north: FAIL, EXTRAPOLATION
      west: 0.0 to 148.2 microstrain, 123.5% of limit (at worst 124.7%), driving A to B, front axle 7.340 m past end A
      east: 0.0 to 44.8 microstrain, 37.3% of limit (at worst 37.9%), driving A to B, front axle 7.340 m past end A
    """
  expect on_two_girders("check s heavier.json --overload 9") == verdicts(4, report)
}

test "an overload can take the least strain past its limit" with scenarios {
  report = """
    With 15% overload

    Lane main: FAIL
      deck: -13.4 to 56.5 microstrain, 103.2% of limit (at worst 104.0%), driving A to B, front axle 8.720 m past end A
        WARNING: a.csv recorded -16.7 microstrain, which is past the limit.
    """
  gauges = [Gauge { column: "deck", limits_ue: [-13, 200] }]
  expect on_short_span("check s light.json --overload 15", in_both_signs, gauges: gauges)
    == verdicts(4, report)
}

test "a lane can pass with an overload, and one with no result stays unknown" with scenarios {
  from_a =
    "0 0 0 0 3 6 9 12 21 30 34.2 38.4 42.6 46.8 41.4 36 30.6 25.2 19.8 14.4 10.8 7.2 3.6 0 0 0 0"
  from_b = "0 0 0 0 1.8 3.7 5.5 7.3 12.8 18.3 23.8 29.3 34.8 40.3 40.9 41.5 42.1 42.7 33.5 24.4 18.3 12.2 6.1 0 0 0 0"
  listed = two_girders[..] + [
    ("e.csv", lorry_from_a.in_lane("centre").reading(from_a, from_a)),
    ("f.csv", lorry_from_b.in_lane("centre").reading(from_b, "0 ".repeat(27))),
  ]
  report = """
    With 4.5% overload

    Lane south: PASS, EXTRAPOLATION
      west: 0.0 to 57.0 microstrain, 47.5% of limit (at worst 48.1%), driving A to B, front axle 7.340 m past end A
      east: 0.0 to 113.9 microstrain, 94.9% of limit (at worst 96.1%), driving A to B, front axle 7.340 m past end A

    Lane north: FAIL, EXTRAPOLATION
      west: 0.0 to 142.0 microstrain, 118.4% of limit (at worst 119.5%), driving A to B, front axle 7.340 m past end A
      east: 0.0 to 42.9 microstrain, 35.8% of limit (at worst 36.4%), driving A to B, front axle 7.340 m past end A

    Lane centre: UNKNOWN, EXTRAPOLATION
      west: 0.0 to 85.1 microstrain, 70.9% of limit (at worst 71.5%), driving A to B, front axle 7.340 m past end A
      east: no result: it takes at least 2 accepted crossings, and this lane has 1
        f.csv is rejected: the strain doesn't stand out from the gauge's noise
    """
  expect on_short_span("check s heavier.json --overload 4.5", listed, gauges: west_and_east)
    == verdicts(0, report)
}

test "check says nothing of an overload of 0" with scenarios {
  report = """
    Lane south: PASS
      west: 0.0 to 23.8 microstrain, 19.8% of limit (at worst 20.1%), driving A to B, front axle 5.960 m past end A
      east: 0.0 to 47.6 microstrain, 39.7% of limit (at worst 40.1%), driving A to B, front axle 5.960 m past end A

    Lane north: PASS
      west: 0.0 to 59.3 microstrain, 49.5% of limit (at worst 49.9%), driving A to B, front axle 5.960 m past end A
      east: 0.0 to 17.9 microstrain, 14.9% of limit (at worst 15.2%), driving A to B, front axle 5.960 m past end A
    """
  expect on_two_girders("check s light.json --overload 0") == verdicts(0, report)
}
