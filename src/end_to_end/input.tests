// What a survey's files and a trailer's may hold, and the messages for what they may not.
import json
import server/scenarios { CommandResult }
import ../main { run_main }
import ./harness { Gauge, Recording, Survey, failure, printed, too_few }
import ./short_span {
  heavy, light, lorry_both_ways, lorry_from_a, lorry_from_b, two_girders, van, west_and_east,
}

with scenarios

// Runs `line` on a folder that holds only this survey.json.
fn line_with_plan(plan: Str) -> CommandResult { run_main("line s", [("s/survey.json", plan)]) }

fn line_with_crossings(crossings: Str) -> CommandResult {
  trucks = `{"van": ` + json.encode(van) + "}"
  line_with_plan(`{"length_m": 8, "trucks": ` + trucks + `, "crossings": [` + crossings + "]}")
}

fn line_with_gauges(gauges: Str) -> CommandResult {
  line_with_plan(`{"length_m": 8, "trucks": {}, "crossings": [], "gauges": ` + gauges + "}")
}

test "bad input is named, and exits with 2" {
  expect run_main("line x", []) == failure(2, ["x/survey.json: no such file or folder"])
  expect line_with_plan(`{"length_m": 0, "trucks": {}, "crossings": []}`)
    == failure(2, [`s/survey.json: "length_m": must be 0.5 to 2000`])
  expect line_with_crossings(`{"file": "1.csv", "truck": "bus"}`)
    == failure(2, [`s/survey.json: no truck is named "bus"`])
  expect line_with_crossings(`{"file": "../1.csv", "truck": "van"}`)
    == failure(2, [`s/survey.json: "../1.csv" isn't inside the survey's folder`])

  var stalled = copy lorry_from_a
  stalled.rows[1].time_s = stalled.rows[0].time_s
  expect Survey { crossings: [("1.csv", stalled)] }.run("line")
    == failure(2, ["s/1.csv: line 3: time_s isn't later than in the row before"])

  expect lorry_both_ways().run("line --smoothing 0").exit_code == 2
}

test "a trailer with a missing spacing is refused" {
  trailer = `{"axle_loads_kn": [10, 10], "axle_spacings_m": []}`
  expect run_main("predict s t.json", [("t.json", trailer)])
    == failure(2, ["t.json: needs one more axle load than spacings"])
}

test "a range is two numbers in order, or else the message names its field" {
  (range, problem) = each(
    ("[100, 100]", `"gauge_range_ue": the low end must be less than the high end`),
    ("[100, -100]", `"gauge_range_ue": the low end must be less than the high end`),
    ("[-1000000000001, 0]", `"gauge_range_ue[0]": must be from -1e12 to 1e12`),
    ("[0, 1000000000001]", `"gauge_range_ue[1]": must be from -1e12 to 1e12`),
    (`["NaN", 100]`, `"gauge_range_ue[0]": must be from -1e12 to 1e12`),
    (`[0, "100"]`, `"gauge_range_ue[1]": must be a number`),
    ("[100]", `"gauge_range_ue": has the wrong number of items`),
    ("[0, 100, 200]", `"gauge_range_ue[2]": has the wrong number of items`),
    ("100", `"gauge_range_ue": must be a list`),
    ("null", `"gauge_range_ue": is null`),
  )
  expect Survey { ..lorry_both_ways(), range }.run("predict", heavy)
    == failure(2, ["s/survey.json: {problem}"])
}

test "every crossing names a lane or none does, and a name isn't empty" {
  (first, second, problem) = each(
    (`, "lane": "a"`, "", `"crossings": either all of them name a lane, or none does`),
    ("", `, "lane": "a"`, `"crossings": either all of them name a lane, or none does`),
    (`, "lane": "a"`, `, "lane": ""`, `"crossings[1].lane": can't be empty`),
    (`, "lane": null`, "", `"crossings[0].lane": is null`),
  )
  entries = [first, second].map(lane => `{"file": "1.csv", "truck": "van"` + lane + "}")
  expect line_with_crossings(entries.join(", ")) == failure(2, ["s/survey.json: {problem}"])
}

test "the gauges are one or more different columns, and not time's or a detector's" {
  reserved = `"gauges[0].column": can't be empty, or time's or a detector's`
  (columns, problem) = each(
    ("", `"gauges": can't be empty`),
    (`"a" "b" "a"`, `"gauges": a column is repeated`),
    (`"time_s"`, reserved),
    (`"detector_a"`, reserved),
    (`"detector_b"`, reserved),
    (`""`, reserved),
  )
  gauges = columns.words().map(column => `{"limits_ue": [-1, 1], "column": ` + column + "}")
  expect line_with_gauges("[{gauges.join(", ")}]") == failure(2, ["s/survey.json: {problem}"])
  expect line_with_gauges("null") == failure(2, [`s/survey.json: "gauges": is null`])
}

test "a gauge's limits are from 1 to 1,000,000 on each side of zero" {
  (limits, problem) = each(
    ("[-0.999, 1]", `[0]": must be from -1,000,000 to -1`),
    ("[-1000000.1, 1]", `[0]": must be from -1,000,000 to -1`),
    ("[400, -150]", `[0]": must be from -1,000,000 to -1`),
    ("[-1, 0.999]", `[1]": must be from 1 to 1,000,000`),
    ("[-1, 1000000.1]", `[1]": must be from 1 to 1,000,000`),
    (`[-1, "NaN"]`, `[1]": must be from 1 to 1,000,000`),
    ("[-1]", `": has the wrong number of items`),
    ("[-1, 1, 2]", `[2]": has the wrong number of items`),
  )
  expect line_with_gauges(`[{"column": "a", "limits_ue": ` + limits + "}]")
    == failure(2, [`s/survey.json: "gauges[0].limits_ue` + problem])
}

test "limits may be at the ends of their ranges, and needn't be whole" {
  limits = each("[-1, 1]", "[-1000000, 1000000]", "[-1.5, 2.25]")
  expect line_with_gauges(`[{"column": "strain_ue", "limits_ue": ` + limits + "}]")
    == failure(1, [too_few(0)])
}

test "every recording needs every gauge's column, whichever is chosen" {
  without_east = "time_s,west,strain_ue,detector_a,detector_b\n0,0,0,0,0\n"
  survey = Survey { ..two_girders, verbatim: [("d.csv", without_east)] }
  expect survey.run("line --gauge west --lane south")
    == failure(2, ["s/d.csv: east: there's no column with this name, on line 2"])
}

test "a bad cell in the last of many gauges stops the command, though the first was chosen" {
  var spoiled = lorry_from_b.at_gains([1.02; 24])
  spoiled.rows[8].strains[23] = "oops"
  survey = Survey {
    crossings: [("a.csv", lorry_from_a.at_gains([1.0; 24])), ("b.csv", spoiled)],
    gauges: List.filled_by(24, index => Gauge { column: "g{index}" }),
  }

  expect survey.run(each("predict --gauge g0", "line --gauge g0", "check"), light)
    == failure(2, ["s/b.csv: g23: must be a number, on line 10"])
}

test "the message is about the first listed file with a fault, and its first listed gauge with one" {
  var first = lorry_from_a.at_gains([1.0, 0.7, 0.4])
  var second = lorry_from_b.at_gains([1.0, 0.7, 0.4])
  first.rows[2].strains[2] = "oops"
  first.rows[11].strains[1] = "oops"
  second.rows[0].strains[0] = "oops"
  survey = Survey {
    crossings: [("a.csv", first), ("b.csv", second)],
    gauges: [Gauge { column: "west" }, Gauge { column: "mid" }, Gauge { column: "east" }],
  }

  expect survey.run("check", light) == failure(2, ["s/a.csv: mid: must be a number, on line 13"])
}

// It has a byte-order mark, CR LF, quotes, padding, and its columns in another order.
fn untidy_csv(recording: Recording) -> Text {
  var text = "\u{feff}detector_b,east ,strain_ue,\"west\", time_s,detector_a\r\n"
  for row in recording.rows {
    text.add("{row.detector_b},{row.strains[1]} ,off,\"{row.strains[0]}\", {row.time_s},")
    text.add("{row.detector_a}\r\n")
  }

  text
}

test "an untidy file is read for every gauge, and its unlisted strain_ue is ignored" {
  from_a = lorry_from_a.at_gains([1.0, -0.4])
  from_b = lorry_from_b.at_gains([1.02, -0.41])
  survey = Survey {
    crossings: [("a.csv", from_a), ("b.csv", from_b)],
    gauges: west_and_east,
    verbatim: [("a.csv", untidy_csv(from_a)), ("b.csv", untidy_csv(from_b))],
  }

  report = """
    Lane main: PASS
      west: 0.0 to 59.3 microstrain, 49.5% of limit (at worst 49.9%), driving A to B, front axle 5.960 m past end A
      east: -23.8 to 0.0 microstrain, 39.7% of limit (at worst 40.2%), driving A to B, front axle 5.960 m past end A
    """
  expect survey.run("check", light) == printed(0, report)
}
