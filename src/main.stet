import cli
import io
import system
import ./fitting { Smoothing }
import ./recovery { Recovery, Refusal, Screening }
import ./reports
import ./surveys { BadInput }

// Recovers a bridge's influence line from test truck crossings, and predicts a trailer's strain.
// SURVEY is a folder that holds survey.json and its recordings. TRAILER is a JSON file.
data Options {
  smoothing: Smoothing?,  // smooth over this length (default: 1% of the bridge, at most 0.2 m)
  command: Command,
}

type Command =
  | predict(survey: cli.File, trailer: cli.File)  // report the peak strain under a trailer
  | line(survey: cli.File)                        // print the influence line as CSV

Options is cli.Cli { smoothing as "--smoothing METERS", command as "COMMAND" }

fn print_message(message: Str) { Log.line("influence: {system.unquoted_line(message)}") }

fn print_rejections(screening: Screening) {
  for rejected in screening.rejected { print_message(reports.rejection(rejected)) }
}

fn screen(folder: Path) -> Screening {
  survey = surveys.read_survey(folder)
  recovery.screen(survey.runs, survey.length)
}

fn recover(screening: Screening, chosen: Smoothing?) -> Recovery {
  smoothing = chosen else fitting.default_smoothing(screening.length)
  recovery.recover(screening, smoothing) catch refusal {
    print_rejections(screening)
    fail refusal
  }
}

fn run(options: Options) {
  match options.command {
    :predict(folder, trailer_file) => {
      trailer = surveys.read_trailer(trailer_file.path())
      screening = screen(folder.path())
      recovered = recover(screening, options.smoothing)
      io.write_stdout(reports.assessment(recovered, screening.rejected, trailer))
    }
    :line(folder) => {
      screening = screen(folder.path())
      recovered = recover(screening, options.smoothing)
      print_rejections(screening)
      if reports.poor_fit_warning(recovered) is some(warning) { print_message(warning) }
      io.write_stdout(reports.line_table(recovered.line))
    }
  }
}

fn report_failure(exit_code: u8, message: Str) -> u8 {
  print_message(message)
  exit_code
}

fn main() -> u8 {
  options = cli.read<Options>("influence") catch e { return cli.report(e) }
  run(options) catch failure {
    return match failure {
      Refusal(reason) => report_failure(1, reports.refusal(reason))
      BadInput(bad) => report_failure(2, bad.message)
      io.Error(e) => report_failure(3, "the output is incomplete: {e}")
    }
  }

  0
}
