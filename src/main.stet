// The command: reads a survey, plans the move and prints the result.
import cli
import io
import system
import ./labels
import ./move_planner
import ./rules
import ./shelf_list
import ./shortage
import ./survey_file
import ./surveys { Survey }

// Moves surveyed paper files into numbered crates and onto metric shelves.
type Command =
  | plan(survey: cli.FileOrDash)  // list what each shelf will hold, and any shelving that's lacking
  | labels(survey: cli.FileOrDash)  // print a label for each crate

Command is cli.Cli

const does_not_fit: u8 = 1
const bad_input: u8 = 2
const output_lost: u8 = 3

// What a run prints on standard output and on standard error, and its exit code.
pub data Outcome { output: Text = "", complaint: Text? = none, exit_code: u8 = 0 }

fn show_plan(survey: Survey) -> Outcome {
  // Rule 7: the files are said not to fit just when there's no way to fit them.
  claim result.exit_code == if rules.can_all_fit(survey) { 0 } else { does_not_fit }

  plans = move_planner.plan(survey) catch too_long {
    return Outcome { output: shortage.report_too_long(survey, too_long), exit_code: does_not_fit }
  }

  list = shelf_list.write(plans)
  lacking = shortage.report(plans) else return Outcome { output: list }
  Outcome { output: "{list}\n{lacking}", exit_code: does_not_fit }
}

// No label is printed until everything fits, since more shelves could change them. The reason goes
// to standard error, to keep it away from the printer.
fn show_labels(survey: Survey) -> Outcome {
  // Rule 7: the files are said not to fit just when there's no way to fit them.
  claim result.exit_code == if rules.can_all_fit(survey) { 0 } else { does_not_fit }
  claim (result.complaint is none) == rules.can_all_fit(survey)
  claim rules.can_all_fit(survey) or result.output.is_empty()

  plans = move_planner.plan(survey) catch too_long {
    return Outcome {
      complaint: shortage.report_too_long(survey, too_long),
      exit_code: does_not_fit,
    }
  }

  if shortage.report(plans) is some(lacking) {
    return Outcome { complaint: lacking, exit_code: does_not_fit }
  }

  Outcome { output: labels.write(plans) }
}

fn report_error(exit_code: u8, message: Str) -> u8 {
  io.report(exit_code, "reshelve: {system.unquoted_line(message)}")
}

fn main() -> u8 {
  command = cli.read<Command>("reshelve") catch e { return cli.report(e) }
  :plan(file) | :labels(file) = command
  bytes = io.reader_or_stdin(file.path()).read_all() catch e {
    return report_error(bad_input, "{e}")
  }

  text = bytes.utf8() else return report_error(bad_input, "the survey isn't UTF-8 text")
  survey = survey_file.parse(text) catch e {
    place = if e.line_number is some(number) { "line {number}: " } else { "" }
    return report_error(bad_input, "{place}{e.message}")
  }

  outcome = match command {
    :plan(_) => show_plan(survey)
    :labels(_) => show_labels(survey)
  }

  io.with_stdout(add => add(outcome.output)) catch e {
    return report_error(output_lost, "the output is incomplete: {e}")
  }

  if outcome.complaint is some(complaint) { io.print_error(complaint.trim_end()) }
  outcome.exit_code
}
