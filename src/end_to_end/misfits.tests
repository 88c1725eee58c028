// The warning for a misfit over 10%, and the lack of a result for one over 50%.
import server/scenarios
import ../test_bridge { trailer_of }
import ./harness { Survey, failure, printed }
import ./short_span { heavy, lorry_both_ways, lorry_from_a, lorry_from_b }
import ./simulated_span { slower_tipper_drive, tipper_and }

with scenarios

const one_axle = trailer_of([10], [])

fn warning_of(name: Str, misfit: Str) -> Text {
  "WARNING: the line misses {name} by {misfit}. Check the smoothing and the declared loads."
}

fn no_result_for(name: Str, misfit: Str) -> Text {
  "no result: the line misses {name} by {misfit}."
    + " Check that crossing, the smoothing and the declared loads."
}

// The line is midway between the two gains, so it misses 1.csv by half of their difference.
test "a misfit over a tenth comes with a warning" {
  (gain, warns) = each((1.19, false), (1.21, true))
  result = tipper_and([("3.csv", slower_tipper_drive(gain))]).run("predict", one_axle)
  expect result.stdout.contains("WARNING: the line misses 1.csv") == warns
}

test "a misfit just under half gets only the warning" {
  survey = lorry_both_ways(gain_from_b: 0.505)
  warning = warning_of("b.csv", "49.0%")
  report = """
    EXTRAPOLATION: the gross weight and an axle load are above any tested
    {warning}

    Peak strain     97.0 microstrain
    Position        driving A to B, front axle 6.200 m past end A
    Disagreement    63.8 microstrain (65.7% of the peak), between a.csv and b.csv
    Trailer         320 kN gross, heaviest axle 120 kN
    Tested up to    150 kN gross, heaviest axle 100 kN
    Influence line  peak 0.4517 microstrain/kN, 3.04 m from A (smoothing 0.08 m)

    Crossing  Direction   Gross      Speed  Recorded peak  Misfit
    a.csv     A to B     150 kN  18.0 km/h           78.0   24.8%
    b.csv     B to A     150 kN  14.4 km/h           35.4   49.0%
    """
  expect survey.run("predict", heavy) == printed(0, report)
  line = survey.run("line")
  expect line.exit_code == 0 and line.stderr == "influence: {warning}\n"
}

test "a misfit just over half gives no result, after any rejections" {
  var survey = lorry_both_ways(gain_from_b: 0.49)
  command = each("predict", "line")
  no_result = no_result_for("b.csv", "52.1%")
  expect survey.run(command, heavy) == failure(1, [no_result])
  survey.crossings.push(("c.csv", lorry_from_a))
  expect survey.run(command, heavy)
    == failure(1, ["c.csv is rejected: it records the same drive as a.csv", no_result])
}

test "heavy smoothing comes with a warning, and a line that's smoothed flat is refused" {
  survey = tipper_and([("3.csv", slower_tipper_drive(1.1))])
  warning = warning_of("3.csv", "31.0%")
  expect not survey.run("predict", one_axle).stdout.contains("WARNING")
  expect survey.run("predict --smoothing 3.5", one_axle).stdout.lines()[1] == warning
  expect survey.run("line --smoothing 3.5").stderr == "influence: {warning}\n"

  refused = failure(1, [no_result_for("3.csv", "100.0%")])
  expect survey.run("predict --smoothing 100", one_axle) == refused
  expect survey.run("line --smoothing 100") == refused
}

test "a dead gauge that wanders gives no result, wherever it's listed" {
  dead = lorry_from_b.reading(
    "0 0.1 0 0.1 0.4 0.9 0.7 1.3 1.8 1.6 2.2 2.6 2.1 2.4 1.9 2.3 1.7 1.2 1.4 0.8 0.9 0.5 0.2 0.1 0"
      + " 0.1 0"
  )
  var survey = Survey { crossings: [("a.csv", lorry_from_a), ("dead.csv", dead)] }
  if each(false, true) { survey.crossings.reverse() }
  expect survey.run(each("predict", "line"), heavy)
    == failure(1, [no_result_for("dead.csv", "1404.0%")])
}
