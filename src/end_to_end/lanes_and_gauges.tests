// Each gauge in each lane has its own line, which `--gauge` and `--lane` choose.
import server/scenarios
import ./harness { Gauge, Recording, Survey, failure, printed, too_few }
import ./short_span {
  heavier, heavy, light, lorry_from_a, lorry_from_b, three_axles_from_a, two_girders, van_from_a,
  van_from_b,
}

with scenarios

// Lanes

// e.csv ends before the van arrives, so the south lane has a rejection.
const two_lanes = Survey {
  crossings: [
    ("a.csv", lorry_from_a.in_lane("north")),
    ("b.csv", van_from_a.at_gain(1.03).in_lane("south")),
    ("c.csv", lorry_from_b.at_gain(1.02).in_lane("north")),
    ("d.csv", van_from_b.in_lane("south")),
    ("e.csv", Recording { ..van_from_a, rows: copy van_from_a.rows[..3] }.in_lane("south")),
  ],
}

test "a lane gets the answer of a survey that has only its crossings" {
  command = each("predict", "line")
  lane = each("north", "south")
  crossings = two_lanes.crossings
    .filter(((_, recording)) => recording.lane == lane)
    .map(((file, recording)) => (file, Recording { ..recording, lane: none }))
  expected = Survey { crossings }.run(command, light)
  expect expected.exit_code == 0
  expect two_lanes.run("{command} --lane {lane}", light) == expected
}

test "a truck that was only driven in another lane wasn't tested" {
  expect two_lanes.run("predict --lane north", light).stdout.starts_with("Within")
  expect two_lanes.run("predict --lane south", light).stdout.starts_with("EXTRA")
}

test "each lane needs two crossings, and one file in two lanes is a repeat" {
  var survey = Survey { crossings: copy two_lanes.crossings[..3] }
  survey.crossings.push(("a.csv", lorry_from_a.in_lane("south")))
  expect survey.run("line --lane north").stderr == ""
  expect survey.run("line --lane south") == failure(1, [
    "a.csv is rejected: it records the same drive as a.csv",
    too_few(1, place: "lane"),
  ])
}

test "the only lane needn't be chosen, and is main if it has no name" {
  command = each("line", "line --lane main")
  expect Survey {}.run(command) == failure(1, [too_few(0)])
  expect Survey { crossings: [("a.csv", lorry_from_a)] }.run(command) == failure(1, [too_few(1)])
  expect Survey { crossings: [("a.csv", lorry_from_a.in_lane("main"))] }.run(command)
    == failure(1, [too_few(1, place: "lane")])
}

test "a missing or unknown lane is bad input, with the choices" {
  command = each("predict", "line")
  expect two_lanes.run(command, light)
    == failure(2, [`--lane is required. The choices are "north", "south"`])
  expect two_lanes.run("{command} --lane main", light)
    == failure(2, [`--lane "main" is unknown. The choices are "north", "south"`])
  expect Survey { crossings: [("a.csv", lorry_from_a)] }.run("{command} --lane north", light)
    == failure(2, [`--lane "north" is unknown. The choices are "main"`])
}

// Gauges

test "predict answers for one gauge in one lane, with only its rejections" {
  miscounted = three_axles_from_a.in_lane("north").at_gains([1.0, 0.3])
  dead_in_the_east = lorry_from_a.in_lane("south").at_rate(8).at_gains([0.4, 0.0])
  var survey = copy two_girders
  survey.crossings += [("e.csv", miscounted), ("f.csv", dead_in_the_east)]
  report = """
    EXTRAPOLATION: the gross weight and an axle load are above any tested

    Peak strain     109.0 microstrain
    Position        driving A to B, front axle 7.340 m past end A
    Disagreement    2.7 microstrain (2.5% of the peak), between c.csv and a.csv
    Trailer         330 kN gross, heaviest axle 130 kN
    Tested up to    150 kN gross, heaviest axle 100 kN
    Influence line  peak 0.4860 microstrain/kN, 3.04 m from A (smoothing 0.08 m)

    Crossing  Direction   Gross      Speed  Recorded peak  Misfit
    a.csv     A to B     150 kN  18.0 km/h           62.4    1.2%
    c.csv     B to A     150 kN  14.4 km/h           57.4    1.2%

    f.csv is rejected: the strain doesn't stand out from the gauge's noise
    """
  expect survey.run("predict --gauge east --lane south", heavier) == printed(0, report)
}

test "a gauge gets the answer of a survey that has only its column" {
  command = each("predict --lane north", "line --lane south")
  index = each(0, 1)
  column = two_girders.gauges[index].column
  var alone = Survey { crossings: two_girders.crossings }
  for edit crossing in alone.crossings {
    for edit row in crossing.1.rows { row.strains = [row.strains[index]] }
  }

  expected = alone.run(command, heavy)
  expect expected.exit_code == 0
  expect two_girders.run("{command} --gauge {column}", heavy) == expected
  expect alone.run("{command} --gauge strain_ue", heavy) == expected
  expect Survey { ..alone, gauges: [Gauge { column }] }.run(command, heavy) == expected
}

test "a missing or unknown gauge is bad input, with the choices" {
  (options, problem) = each(
    ("--lane south", `--gauge is required. The choices are "west", "east"`),
    (
      "--lane south --gauge strain_ue",
      `--gauge "strain_ue" is unknown. The choices are "west", "east"`,
    ),
    ("--gauge west", `--lane is required. The choices are "south", "north"`),
  )
  expect two_girders.run("line {options}") == failure(2, [problem])
}

test "check needs gauges, and takes no choice of gauge or lane" {
  expect two_lanes.run("check", light)
    == failure(2, [`s/survey.json: check needs "gauges", with their limits`])
  expect two_girders.run(each("check --gauge west", "check --lane north"), light)
    == failure(2, ["check covers every gauge and lane, so it takes no --gauge or --lane"])
}
