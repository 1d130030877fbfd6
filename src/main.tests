// The command itself: its arguments, streams and exit codes. with_tool runs the real main on a
// simulated machine, for the tests of other subjects too.
import tasks
import server/scenarios { CommandResult, run_command, start_command }
import ./testing/samples { projects, rooms_example }

const example: Str = embed "../examples/office.txt"
const example_plan: Str = embed "../test/office.plan"
const example_labels: Str = embed "../test/office.labels"

pub fn with_tool(scene: fn()) {
  scenarios.run(main, autostart: false, files: [("office.txt", example)], scene)
}

pub fn refused(message: Str) -> CommandResult {
  CommandResult { exit_code: 2, stderr: "reshelve: {message}\n" }
}

// These two give what a command would print, without the simulated machine, which is slower.
pub fn plan_of(survey: Str) -> Outcome { show_plan(survey_file.parse(survey)) }

pub fn labels_of(survey: Str) -> Outcome { show_labels(survey_file.parse(survey)) }

const too_small = """
  crate: 1 m
  cabinet A: 900 mm
  department Sales: shared
  run Orders: growth 0%
  from Rack: 4 ft, break every 1 ft
  """

test "labels are printed from a file or from standard input" with scenarios {
  with_tool(() => {
    expect run_command("labels office.txt") == CommandResult { stdout: example_labels }
    expect run_command("labels -", input: example) == CommandResult { stdout: example_labels }
    expect run_command("labels -", input: "crate: 1 m\ncabinet A: 1 m") == CommandResult {}
  })
}

test "no label is printed if the files don't fit" with scenarios {
  with_tool(() => {
    lacking = run_command("labels -", input: too_small)
    expect lacking.exit_code == 1 and lacking.stdout == ""
    expect lacking.stderr.starts_with("The files don't fit: 900 mm of shelving is lacking")

    unbroken =
      run_command("labels -", input: "{too_small}, no breaks".replace(", break every 1 ft", ""))
    expect unbroken.exit_code == 1 and unbroken.stdout == ""
    expect unbroken.stderr.contains("line 5: Rack: 1219.2 mm without a break is 219.2 mm too long")
  })
}

test "a plan lists every shelf" with scenarios {
  with_tool(() => {
    expect run_command("plan office.txt") == CommandResult { stdout: example_plan }
    expect run_command("plan -", input: "crate: 1 m\ncabinet A: 1 m").stdout == """
      Cabinet  Shelf    Width  Files  Growth    Spare  Crates  Holds
      A            1  1000 mm   0 mm    0 mm  1000 mm  none

      0 mm of files and 0 mm of growth take 0 crates and 0 shelves.
      The building has 1 shelf, 1000 mm in all.

      """
  })
}

test "a plan that doesn't fit says what's lacking" with scenarios {
  stdout = """
    Cabinet    Shelf   Width     Files  Growth   Spare  Crates  Holds
    A              1  900 mm  609.6 mm    0 mm  290 mm  1       Sales: Orders
    (lacking)      1  900 mm  609.6 mm    0 mm  290 mm  2       Sales: Orders

    1219.2 mm of files and 0 mm of growth take 2 crates and 2 shelves.
    The building has 1 shelf, 900 mm in all.

    The files don't fit: 900 mm of shelving is lacking, as 1 shelf of 900 mm.
    609.6 mm of files have no shelf, and need 610 mm with their growth.
    They begin on line 5: Rack, from 2 ft to the end.
    Add new cabinets after the last one, with:
      1 shelf for Sales

    """
  with_tool(() => {
    expect run_command("plan -", input: too_small) == CommandResult { exit_code: 1, stdout }
    unbroken = run_command("plan -", input: too_small.replace("every 1 ft", "every 3 ft"))
    expect unbroken.exit_code == 1 and unbroken.stdout.contains("needs a shelf of 915 mm")
  })
}

test "a survey that can't be read exits with 2" with scenarios {
  with_tool(() => {
    expect run_command("labels x") == refused("\"x\": no such file or folder")
    expect run_command("labels -", input: "\ncrate: 1")
      == refused("line 2: expected a unit after '1'")
    expect run_command("labels -", input: "")
      == refused("the survey needs the crates' length, as in 'crate: 1 m'")
    scenarios.write_file("latin", [u8(0xe9)])
    expect run_command("labels latin") == refused("the survey isn't UTF-8 text")
    expect run_command("labels").exit_code == 2
    expect run_command("--help").stdout.contains("usage")
  })
}

test "a reader that goes away ends the tool with 141" with scenarios {
  with_tool(() => {
    process = start_command("labels office.txt")
    process.close_output()
    expect process.wait_for_exit(1m) == 141
  })
}

// Changes one character of an example, or cuts it short there.
test "a damaged survey doesn't crash or hang the program" (position: u16, new_character: Char?) {
  whole = each(example, rooms_example, projects)
  index = Int(position) % whole.size
  rest = if new_character is some(c) { "{c}{whole[index + 1..]}" } else { "" }
  text = "{whole[..index]}{rest}"
  _ = tasks.isolated(limits: tasks.Limits { cpu: :total(5s), memory: 1 << 28 }, () => {
    survey = survey_file.parse(text) catch _ { return bad_input }
    max(show_plan(survey).exit_code, show_labels(survey).exit_code)
  })
}
