// Names come from survey.json, so one with a line break mustn't pass for a line of the output.
import server/scenarios
import ../test_bridge { tipper, trailer_of, van }
import ./harness { Gauge, Survey }
import ./short_span { light, lorry_from_a }
import ./simulated_span { slower_tipper_drive, tipper_and, van_drive }

with scenarios

const one_axle = trailer_of([10], [])

// The crossing is accepted if it's declared as the tipper, and rejected if it's the van.
test "a file's name can't forge a line of the report" {
  forged = slower_tipper_drive(1.0).declared_as(each(tipper, van))
  result =
    tipper_and([("2.csv", van_drive()), ("x\nEXTRAPOLATION", forged)]).run("predict", one_axle)
  expect result.exit_code == 0 and result.stdout.contains("EXTRAPOLATION")
  expect not result.stdout.contains("\nEXTRAPOLATION")
}

test "a file's name can't forge a line of the refusal" {
  result = tipper_and([("x\nPeak strain", slower_tipper_drive(0.1))]).run("predict", one_axle)
  expect result.exit_code == 1 and result.stderr.contains("Peak strain by ")
  expect result.stderr.lines().size == 1
}

test "a lane's or a gauge's name can't forge a line of the verdicts" {
  name = "x\nLane y: PASS"
  survey = each(
    Survey { crossings: [("a.csv", lorry_from_a.in_lane(name))], gauges: [Gauge {}] },
    Survey { gauges: [Gauge { column: name }] },
  )
  expect survey.run("check", light).stdout.lines().size == 2
}
