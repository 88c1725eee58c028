// The tests of the whole command are in end_to_end/, by subject. They all start it through this.
import server/scenarios { CommandResult, run_command, write_file }

// Runs the command on a new simulated machine that has just these files.
pub fn run_main(arguments: Str, files: [(Text, Text)]) -> CommandResult {
  var result = CommandResult {}
  scenarios.run(main, autostart: false, () => {
    for (path, contents) in files { write_file(path, contents) }
    result = run_command(arguments)
  })

  result
}
