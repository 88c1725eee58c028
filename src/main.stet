import cli
import io
import json
import system
import ./checks { LaneCheck, ScreenedGauge }
import ./fitting { Smoothing }
import ./lanes { Lane }
import ./recovery { Recovery, Rejection, Screening }
import ./reports
import ./surveys { BadInput }
import ./vehicles { Overload, Vehicle }

// Recovers a bridge's influence line from test truck crossings, and predicts a trailer's strain.
// SURVEY is a folder that holds survey.json and its recordings. TRAILER is a JSON file.
data Options {
  smoothing: Smoothing?,  // smooth over this length (default: 1% of the bridge, at most 0.2 m)
  gauge: Text?,           // the gauge for predict or line, if the survey has several
  lane: Text?,            // the lane for predict or line, if the survey has several
  overload: Overload?,    // for predict or check, take each axle to carry this much more
  command: Command,
}

type Command =
  | predict(survey: cli.File, trailer: cli.File)  // report the peak strain under a trailer
  | line(survey: cli.File)  // print the influence line as CSV
  | check(survey: cli.File, trailer: cli.File)  // check a trailer against every gauge, in each lane

Options is cli.Cli {
  smoothing as "--smoothing METERS",
  gauge as "--gauge NAME",
  lane as "--lane NAME",
  overload as "--overload PERCENT",
  command as "COMMAND"
}

fn print_message(message: Str) { Log.line("influence: {system.unquoted_line(message)}") }

fn print_rejections(rejected: [Rejection]) {
  for each in rejected { print_message(reports.rejection_text(each)) }
}

// Returns the index of the name that an option gave. It may be left out if there's only one choice.
fn choose(option: Str, given: Text?, choices: [Text]) -> Int {
  listed = choices.map(choice => json.quote(choice)).join(", ")
  if given is some(name) {
    return choices.find(name) else fail BadInput {
      message: "{option} {json.quote(name)} is unknown. The choices are {listed}",
    }
  }

  if choices.size > 1 {
    fail BadInput { message: "{option} is required. The choices are {listed}" }
  }

  0
}

// Returns the chosen gauge's screening, and the chosen lane. The survey's memory is freed here,
// before any line is fitted.
fn screen(folder: Path, options: Options) -> (Screening, Lane) {
  survey = surveys.read_survey(folder)
  gauge = survey.gauges[choose("--gauge", options.gauge, survey.gauges.map(each => each.column))]
  lane = survey.lanes[choose("--lane", options.lane, survey.lanes.map(each => each.label()))]
  (recovery.screen(gauge.runs, survey.length), lane)
}

data NoResult { message: Text }

// Returns the line for the chosen gauge and lane, and that gauge's rejections in that lane.
fn recover(folder: Path, options: Options) -> (Recovery, List<Rejection>) {
  (screening, lane) = screen(folder, options)
  rejected = screening.rejected_in(lane)
  smoothing = options.smoothing else fitting.default_smoothing(screening.length)
  recovered = recovery.recover(screening, lane, smoothing) catch no_line {
    print_rejections(rejected)
    fail NoResult { message: reports.no_result_text(no_line, lane) }
  }

  (recovered, rejected)
}

fn check_lanes(
  folder: Path,
  chosen: Smoothing?,
  trailer: Vehicle,
  overload: Overload,
) -> List<LaneCheck> {
  survey = surveys.read_survey(folder)
  var gauges = List<ScreenedGauge>()
  for gauge in take survey.gauges {
    limits = gauge.limits else fail BadInput {
      message: "{folder}/survey.json: check needs \"gauges\", with their limits",
    }

    screening = recovery.screen(gauge.runs, survey.length)
    gauges.push(ScreenedGauge { column: gauge.column, limits, screening })
  }

  smoothing = chosen else fitting.default_smoothing(survey.length)
  survey.lanes.map(lane => checks.check_lane(gauges, lane, smoothing, trailer, overload))
}

// Returns the exit code.
fn run(options: Options) -> u8 {
  overload = options.overload else 0
  match options.command {
    :predict(folder, trailer_file) => {
      trailer = surveys.read_trailer(trailer_file.path())
      (recovered, rejected) = recover(folder.path(), options)
      io.write_stdout(reports.assessment(recovered, rejected, trailer, overload))
    }
    :line(folder) => {
      if options.overload is not none {
        fail BadInput { message: "line has no trailer, so it takes no --overload" }
      }

      (recovered, rejected) = recover(folder.path(), options)
      print_rejections(rejected)
      if reports.poor_fit_warning(recovered) is some(warning) { print_message(warning) }
      io.write_stdout(reports.line_table(recovered.line))
    }
    :check(folder, trailer_file) => {
      if options.gauge is not none or options.lane is not none {
        fail BadInput {
          message: "check covers every gauge and lane, so it takes no --gauge or --lane",
        }
      }

      trailer = surveys.read_trailer(trailer_file.path())
      checked = check_lanes(folder.path(), options.smoothing, trailer, overload)
      io.write_stdout(reports.verdicts(checked, overload))
      if not checked.any(lane => lane.verdict is :passed) { return 4 }
    }
  }

  0
}

fn report_failure(exit_code: u8, message: Str) -> u8 {
  print_message(message)
  exit_code
}

fn main() -> u8 {
  options = cli.read<Options>("influence") catch e { return cli.report(e) }
  run(options) catch failure {
    match failure {
      NoResult(no_result) => report_failure(1, no_result.message)
      BadInput(bad) => report_failure(2, bad.message)
      io.Error(e) => report_failure(3, "the output is incomplete: {e}")
    }
  }
}
