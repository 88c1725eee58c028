import cli
import io
import system
import ./fitting { Smoothing }
import ./recovery { Recovery, Refusal, Screening }
import ./reports
import ./surveys { BadInput, Survey }

// Recovers a bridge's influence line from test truck crossings. SURVEY is a folder that holds
// survey.json and the recordings that it lists.
data Options {
  smoothing: Smoothing?,  // smooth over this length (default: 1% of the bridge, at most 0.2 m)
  command: Command,
}

type Command =
  | line(survey: cli.File)  // print the influence line as CSV

Options is cli.Cli { smoothing as "--smoothing METERS", command as "COMMAND" }

fn print_message(message: Str) { Log.line("influence: {system.unquoted_line(message)}") }

// Rejections go to standard error, so that they're seen even if there's no result.
fn screen(survey: Survey) -> Screening {
  screening = recovery.screen(survey.runs, survey.length)
  for rejected in screening.rejected { print_message(reports.rejection(rejected)) }
  screening
}

fn recover(screening: Screening, smoothing: Smoothing?) -> Recovery {
  recovery.recover(screening, smoothing else fitting.default_smoothing(screening.length))
}

fn run(options: Options) {
  match options.command {
    :line(folder) => {
      screening = screen(surveys.read_survey(folder.path()))
      io.write_stdout(reports.line_table(recover(screening, options.smoothing).line))
    }
  }
}

fn report_failure(exit_code: u8, message: Str) -> u8 {
  print_message(message)
  exit_code
}

fn main() -> u8 {
  options = cli.read<Options>("influence") catch e { return cli.report(e) }
  run(options) catch failure {
    return match failure {
      Refusal(reason) => report_failure(1, reports.refusal(reason))
      BadInput(bad) => report_failure(2, bad.message)
      io.Error(e) => report_failure(3, "the output is incomplete: {e}")
    }
  }

  0
}
