import cli
import io
import json
import system
import ./fitting { Smoothing }
import ./recovery { Recovery, Rejected }
import ./reports
import ./surveys { BadInput }

// Recovers a bridge's influence line from test truck crossings, and predicts a trailer's strain.
// SURVEY is a folder that holds survey.json and its recordings. TRAILER is a JSON file.
data Options {
  smoothing: Smoothing?,  // smooth over this length (default: 1% of the bridge, at most 0.2 m)
  gauge: Text?,           // the gauge to answer for, if the survey has several
  lane: Text?,            // the lane to answer for, if the survey has several
  command: Command,
}

type Command =
  | predict(survey: cli.File, trailer: cli.File)  // report the peak strain under a trailer
  | line(survey: cli.File)                        // print the influence line as CSV

Options is cli.Cli {
  smoothing as "--smoothing METERS",
  gauge as "--gauge NAME",
  lane as "--lane NAME",
  command as "COMMAND"
}

fn print_message(message: Str) { Log.line("influence: {system.unquoted_line(message)}") }

fn print_rejections(rejected: [Rejected]) {
  for each in rejected { print_message(reports.rejection(each)) }
}

// Returns the index of the name that an option gave. It may be left out if there's only one choice.
fn choose(option: Str, given: Text?, choices: [Text]) -> Int {
  listed = choices.map(choice => json.quote(choice)).join(", ")
  if given is some(name) {
    return choices.find(name) else fail BadInput {
      message: "{option} {json.quote(name)} is unknown. The choices are {listed}",
    }
  }

  if choices.size > 1 {
    fail BadInput { message: "{option} is required. The choices are {listed}" }
  }

  0
}

data NoResult { message: Text }

// Returns the line for the chosen gauge and lane, and that gauge's rejections in that lane.
fn recover(folder: Path, options: Options) -> (Recovery, List<Rejected>) {
  survey = surveys.read_survey(folder)
  gauge = survey.gauges[choose("--gauge", options.gauge, survey.gauges.map(each => each.column))]
  lane = survey.lanes[choose("--lane", options.lane, survey.lanes.map(each => each.label()))]
  screening = recovery.screen(gauge.runs, survey.length)
  rejected = screening.rejected_in(lane)
  smoothing = options.smoothing else fitting.default_smoothing(survey.length)
  recovered = recovery.recover(screening, lane, smoothing) catch refusal {
    print_rejections(rejected)
    fail NoResult { message: reports.refusal(refusal, lane) }
  }

  (recovered, rejected)
}

fn run(options: Options) {
  match options.command {
    :predict(folder, trailer_file) => {
      trailer = surveys.read_trailer(trailer_file.path())
      (recovered, rejected) = recover(folder.path(), options)
      io.write_stdout(reports.assessment(recovered, rejected, trailer))
    }
    :line(folder) => {
      (recovered, rejected) = recover(folder.path(), options)
      print_rejections(rejected)
      if reports.poor_fit_warning(recovered) is some(warning) { print_message(warning) }
      io.write_stdout(reports.line_table(recovered.line))
    }
  }
}

fn report_failure(exit_code: u8, message: Str) -> u8 {
  print_message(message)
  exit_code
}

fn main() -> u8 {
  options = cli.read<Options>("influence") catch e { return cli.report(e) }
  run(options) catch failure {
    return match failure {
      NoResult(refused) => report_failure(1, refused.message)
      BadInput(bad) => report_failure(2, bad.message)
      io.Error(e) => report_failure(3, "the output is incomplete: {e}")
    }
  }

  0
}
