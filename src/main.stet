// The command: reads a survey, plans the move and prints the result.
import cli
import io
import system
import ./labels
import ./planner
import ./shortage
import ./survey_file

// Moves surveyed paper files into numbered crates and onto metric shelves.
type Command =
  | labels(survey: cli.FileOrDash)  // print a label for each crate

Command is cli.Cli

const does_not_fit: u8 = 1
const bad_input: u8 = 2
const output_lost: u8 = 3

// What a run prints on standard output and on standard error, and its exit code.
data Outcome { output: Text = "", complaint: Text? = none, exit_code: u8 = 0 }

fn respond(text: Str) -> Outcome {
  survey = survey_file.parse(text)
  pieces = planner.plan(survey) catch too_long {
    return Outcome {
      complaint: shortage.report_too_long(survey, too_long),
      exit_code: does_not_fit,
    }
  }

  // No label is printed until everything fits, since more shelves would change them.
  if shortage.report(survey, pieces) is some(lacking) {
    return Outcome { complaint: lacking, exit_code: does_not_fit }
  }

  Outcome { output: labels.write(survey, pieces) }
}

fn report_error(exit_code: u8, message: Str) -> u8 {
  io.report(exit_code, "reshelve: {system.unquoted_line(message)}")
}

fn main() -> u8 {
  command = cli.read<Command>("reshelve") catch e { return cli.report(e) }
  :labels(file) = command
  bytes = io.reader_or_stdin(file.path()).read_all() catch e {
    return report_error(bad_input, "{e}")
  }

  text = bytes.utf8() else return report_error(bad_input, "the survey isn't UTF-8 text")
  outcome = respond(text) catch e {
    place = if e.line_number is some(number) { "line {number}: " } else { "" }
    return report_error(bad_input, "{place}{e.message}")
  }

  io.with_stdout(add => add(outcome.output)) catch e {
    return report_error(output_lost, "the output is incomplete: {e}")
  }

  if outcome.complaint is some(complaint) { io.print_error(complaint.trim_end()) }
  outcome.exit_code
}
