// What `line` and `predict` print when there's a result.
import server/scenarios
import ../test_bridge { Drive, tipper, trailer_of, true_line, van }
import ./harness { Survey, printed }
import ./short_span { in_both_signs }
import ./simulated_span { simulated, slower_tipper_drive, tipper_and, van_drive }

with scenarios

const one_axle = trailer_of([100], [])

test "line prints the influence line, and names what it rejected" {
  survey =
    tipper_and([("2.csv", van_drive()), ("3.csv", slower_tipper_drive(1.1).declared_as(van))])
  result = survey.run("line")
  expect result.exit_code == 0
  expect result.stderr
    == "influence: 3.csv is rejected: 2 axles declared, but 3 detected at A and 3 at B\n"
  rows = result.stdout.lines()
  expect rows.size == 202 and rows[0] == "position_m,strain_ue_per_kn"
  expect rows[1] == "0.0000,0.000000" and rows[201] == "12.0000,0.000000"
  for row in rows[1..] {
    cells = row.split(',').map(cell => cell.to_float() else panic("a cell is a number"))
    expect cells[1].is_near(true_line(cells[0]), 0.016)
  }

  expect survey.run("line --smoothing 0.12") == result
  expect survey.run("line --smoothing 1").stdout != result.stdout
}

// The true peak is 200 * 0.8 + 100 * 0.6 = 220, with the front axle 6 m past A. The tipper read a
// tenth high once, so the fit is 5% above that, and the crossings disagree by 22. Smoothing takes
// 1.3% off both.
test "predict reports the peak, its position and the disagreement" {
  survey =
    tipper_and([("3.csv", slower_tipper_drive(1.1)), ("2.csv", van_drive().declared_as(tipper))])
  report = """
    EXTRAPOLATION: the gross weight and an axle load are above any tested

    Peak strain     227.9 microstrain
    Position        driving A to B, front axle 6.020 m past end A
    Disagreement    21.7 microstrain (9.5% of the peak), between 3.csv and 1.csv
    Trailer         300 kN gross, heaviest axle 200 kN
    Tested up to    250 kN gross, heaviest axle 95 kN
    Influence line  peak 0.8263 microstrain/kN, 4.08 m from A (smoothing 0.12 m)

    Crossing  Direction   Gross      Speed  Recorded peak  Misfit
    1.csv     A to B     250 kN  28.8 km/h          156.0    5.0%
    3.csv     A to B     250 kN  21.6 km/h          171.8    4.5%

    2.csv is rejected: 3 axles declared, but 2 detected at A and 2 at B
    """
  expect survey.run("predict", trailer_of([100, 200], [2])) == printed(0, report)
}

test "the first line says how a load is heavier than those tested" {
  (trailer, label) = each(
    (trailer_of([60, 95, 95], [20, 20]), "Within the tested weights"),
    (trailer_of([60.001, 95, 95], [20, 20]), "EXTRAPOLATION: the gross weight is above any tested"),
    (trailer_of([1, 1, 95.001], [20, 20]), "EXTRAPOLATION: an axle load is above any tested"),
  )
  result = tipper_and([("2.csv", van_drive())]).run("predict", trailer)
  expect result.exit_code == 0 and result.stdout.lines()[0] == label
}

// The true peak is 100 * 0.8 = 80.
test "a peak that smoothing has rounded off comes with a warning" {
  survey = tipper_and([("2.csv", van_drive())])
  expect not survey.run("predict", one_axle).stdout.contains("WARNING")
  rows = survey.run("predict --smoothing 0.4", one_axle).stdout.lines().map(row => "{row}")
  expect rows[1]
    == "WARNING: smoothing may understate the peak. With --smoothing 0.1 it's 79.0 microstrain."
  expect rows[3] == "Peak strain     75.8 microstrain"
}

test "a gauge in compression gives the same report, but for its signs" {
  in_tension = tipper_and([("3.csv", slower_tipper_drive(1.1))])
  in_compression = Survey {
    ..in_tension,
    crossings: [("1.csv", simulated(Drive { gain: -1.0 })), ("3.csv", slower_tipper_drive(-1.1))],
  }

  tension = in_tension.run("predict --smoothing 0.4", one_axle).stdout
  report = in_compression.run("predict --smoothing 0.4", one_axle).stdout
  expect report.contains("Peak strain     -") and not report.contains("(-")
  unsigned = report.replace(" -", " ").replace("1.csv and 3.csv", "3.csv and 1.csv")
  expect unsigned.words().list() == tension.replace(" -", " ").words().list()
}

test "the peak can be the least strain, with the trailer driving from B" {
  var survey = copy in_both_signs
  for edit crossing in survey.crossings { crossing.1 = crossing.1.at_gain(-1.0) }
  report = """
    EXTRAPOLATION: an axle load is above any tested

    Peak strain     -74.0 microstrain
    Position        driving B to A, front axle 7.160 m past end B
    Disagreement    1.5 microstrain (2.1% of the peak), between a.csv and b.csv
    Trailer         145 kN gross, heaviest axle 105 kN
    Tested up to    150 kN gross, heaviest axle 100 kN
    Influence line  peak -0.6142 microstrain/kN, 2.00 m from A (smoothing 0.08 m)

    Crossing  Direction   Gross      Speed  Recorded peak  Misfit
    a.csv     A to B     150 kN  18.0 km/h          -60.9    1.0%
    b.csv     B to A     150 kN  14.4 km/h          -62.2    1.0%
    """
  expect survey.run("predict", trailer_of([40, 105], [1.2])) == printed(0, report)
}
