// These tests run the real main on a simulated machine.
import tasks
import server/scenarios { CommandResult, run_command, start_command }
import ./testing/small_move { SmallMove, add_to_room, name_room, room_name, with_mixed_crates }
import ./testing/samples { projects, sales_office }
import ./testing/buyer { add_lacking, cabinet_sizes }
import ./testing/printed { after, after_number, before, leading_number, rows }

const example: Str = embed "../examples/office.txt"
const example_plan: Str = embed "../test/office.plan"
const example_labels: Str = embed "../test/office.labels"
const rooms_example: Str = embed "../examples/rooms.txt"
const rooms_plan: Str = embed "../test/rooms.plan"
const rooms_labels: Str = embed "../test/rooms.labels"

const too_small = """
  crate: 1 m
  cabinet A: 900 mm
  department Sales: shared
  run Orders: growth 0%
  from Rack: 4 ft, break every 1 ft
  """

pub fn with_tool(scene: fn()) {
  scenarios.run(main, autostart: false, files: [("office.txt", example)], scene)
}

test "labels are printed from a file or from standard input" with scenarios {
  with_tool(() => {
    expect run_command("labels office.txt") == CommandResult { stdout: example_labels }
    expect run_command("labels -", input: example) == CommandResult { stdout: example_labels }
    expect run_command("labels -", input: "crate: 1 m\ncabinet A: 1 m") == CommandResult {}
  })
}

test "no label is printed if the files don't fit" with scenarios {
  with_tool(() => {
    lacking = run_command("labels -", input: too_small)
    expect lacking.exit_code == 1 and lacking.stdout == ""
    expect lacking.stderr.starts_with("The files don't fit: 900 mm of shelving is lacking")

    unbroken =
      run_command("labels -", input: "{too_small}, no breaks".replace(", break every 1 ft", ""))
    expect unbroken.exit_code == 1 and unbroken.stdout == ""
    expect unbroken.stderr.contains("line 5: Rack: 1219.2 mm without a break is 219.2 mm too long")
  })
}

test "a plan lists every shelf" with scenarios {
  with_tool(() => {
    expect run_command("plan office.txt") == CommandResult { stdout: example_plan }
    expect run_command("plan -", input: "crate: 1 m\ncabinet A: 1 m").stdout == """
      Cabinet  Shelf    Width  Files  Growth    Spare  Crates  Holds
      A            1  1000 mm   0 mm    0 mm  1000 mm  none

      0 mm of files and 0 mm of growth take 0 crates and 0 shelves.
      The building has 1 shelf, 1000 mm in all.

      """
  })
}

test "a plan that doesn't fit says what's lacking" with scenarios {
  stdout = """
    Cabinet    Shelf   Width     Files  Growth   Spare  Crates  Holds
    A              1  900 mm  609.6 mm    0 mm  290 mm  1       Sales: Orders
    (lacking)      1  900 mm  609.6 mm    0 mm  290 mm  2       Sales: Orders

    1219.2 mm of files and 0 mm of growth take 2 crates and 2 shelves.
    The building has 1 shelf, 900 mm in all.

    The files don't fit: 900 mm of shelving is lacking, as 1 shelf of 900 mm.
    609.6 mm of files have no shelf, and need 610 mm with their growth.
    They begin on line 5: Rack, from 2 ft to the end.
    Add new cabinets after the last one, with:
      1 shelf for Sales

    """
  with_tool(() => {
    expect run_command("plan -", input: too_small) == CommandResult { exit_code: 1, stdout }
    unbroken = run_command("plan -", input: too_small.replace("every 1 ft", "every 3 ft"))
    expect unbroken.exit_code == 1 and unbroken.stdout.contains("needs a shelf of 915 mm")
  })
}

pub fn refused(message: Str) -> CommandResult {
  CommandResult { exit_code: 2, stderr: "reshelve: {message}\n" }
}

test "a survey that can't be read exits with 2" with scenarios {
  with_tool(() => {
    expect run_command("labels x") == refused("\"x\": no such file or folder")
    expect run_command("labels -", input: "\ncrate: 1")
      == refused("line 2: expected a unit after '1'")
    expect run_command("labels -", input: "")
      == refused("the survey needs the crates' length, as in 'crate: 1 m'")
    scenarios.write_file("latin", [u8(0xe9)])
    expect run_command("labels latin") == refused("the survey isn't UTF-8 text")
    expect run_command("labels").exit_code == 2
    expect run_command("--help").stdout.contains("usage")
  })
}

test "a reader that goes away ends the tool with 141" with scenarios {
  with_tool(() => {
    process = start_command("labels office.txt")
    process.close_output()
    expect process.wait_for_exit(1m) == 141
  })
}

test "a cabinet's shelves can be counted in words" with scenarios {
  survey = "unit shelf/shelves: 3 ft\n" + sales_office(
    "from Rack: 2 shelves half full, break every 1 shelf",
    "21 shelves of 900 mm, 1 Shelf of 600 mm, 2 x 1 m",
  )

  var stdout = """
    Cabinet  Shelf    Width     Files  Growth    Spare  Crates  Holds
    A            1   900 mm  457.2 mm    0 mm   442 mm  1       Sales: Orders
    A            2   900 mm  457.2 mm    0 mm   442 mm  2       Sales: Orders

    """
  for number in 3..=21 {
    stdout.add("A           {"{number}".pad_start(2)}   900 mm      0 mm    0 mm   900 mm  none\n")
  }

  stdout.add("""
    A           22   600 mm      0 mm    0 mm   600 mm  none
    A           23  1000 mm      0 mm    0 mm  1000 mm  none
    A           24  1000 mm      0 mm    0 mm  1000 mm  none

    914.4 mm of files and 0 mm of growth take 2 crates and 2 shelves.
    The building has 24 shelves, 21500 mm in all.

    """)
  with_tool(() => {
    expect run_command("plan -", input: survey) == CommandResult { stdout }
  })
}

test "a shelf's width and depth aren't taken for hundreds of shelves" with scenarios {
  with_tool(() => {
    survey = sales_office("from Basement: 30 m, break every 5 cm", "900 x 300 mm")
    expect run_command("plan -", input: survey) == refused(
      "line 4: '900' isn't a possible number of shelves before an x, where 20 is the most: "
        + "leave out a shelf's depth, and write more shelves as in '24 shelves of 900 mm'"
    )
  })
}

test "three shelves aren't taken for one that's three times as wide" with scenarios {
  (unit, shelves) =
    each(("unit shelf/shelves: 3 ft", "3 shelves"), ("", "3 shelves"), ("", "4 drawers"))
  survey = "{unit}\n" + sales_office("from Rack: 2400 mm, break every 600 mm", shelves)
  with_tool(() => {
    expect run_command("labels -", input: survey) == refused(
      "line 5: that could be a count or a width: give both, as in '3 shelves of 900 mm' or "
        + "'1 shelf of 3 boxes'"
    )
  })
}

test "a fraction that has lost its space isn't taken for a much longer length" with scenarios {
  (line, survey) = each(
    (4, sales_office("from Rack: 3 m, break every 500 mm", "351/2 in")),
    (7, sales_office("from Rack: 11/2 drawers, break every 500 mm")),
  )

  with_tool(() => {
    expect run_command("plan -", input: survey) == refused(
      "line {line}: a fraction's top can't be greater than its bottom: "
        + "put a space after the whole number, as in '35 1/2'"
    )
  })
}

test "a unit's accent may be a character of its own" with scenarios {
  survey = sales_office(
    """
      unit {each("cajo\u{301}n", "caj\u{f3}n")}/cajones: 26 in
      from Hall: 1 cajo\u{301}n
      from Loft: 1 caj\u{f3}n
      """,
    "2 x 35 1/2 in",
  ).replace("growth 0%", "growth 0%, break every 1 m")
  stdout = """
    ------------------------------------------------------------------------
    CRATE 1 of 2
    Files  Sales: Orders, 660.4 mm
    From   Hall (660.4 mm)
    To     cabinet A, shelf 1, at the left end
    ------------------------------------------------------------------------
    CRATE 2 of 2
    Files  Sales: Orders, 660.4 mm
    From   Loft (660.4 mm)
    To     cabinet A, shelf 2, at the left end
    ------------------------------------------------------------------------

    """
  with_tool(() => {
    expect run_command("labels -", input: survey) == CommandResult { stdout }
  })
}

test "a drawer and what it holds aren't added up" with scenarios {
  with_tool(() => {
    survey = sales_office("from Room 4: 1 drawer 20 in, break every 2 in")
    expect run_command("plan -", input: survey)
      == refused("line 7: that's two lengths: give one, or put a + between them to add them up")
  })
}

test "a line that's pasted twice isn't counted twice" with scenarios {
  survey = sales_office("""
    from Room 4, drawer 1: 1 drawer
    from Room 4, drawer 2: 1 drawer
    from room 4,  Drawer 1: 1 drawer
    """)
  with_tool(() => {
    expect run_command("plan -", input: survey)
      == refused("line 9: place room 4,  Drawer 1 is already on line 7")
  })
}

test "a plan gives every room, and then the whole move" with scenarios {
  with_tool(() => {
    expect run_command("plan -", input: rooms_example) == CommandResult { stdout: rooms_plan }
  })
}

const two_rooms_too_small = """
  crate: 600 mm
  room North:
    cabinet A: 1 x 600 mm
  room Store:
    cabinet A: 3 x 1200 mm
  room South:
    cabinet A: 1 x 900 mm
  department HR: separate, to room South
    run Staff: growth 0%, break every 100 mm
      from Office 1: 500 mm
  department Sales: shared, to room North
    run Orders: growth 0%, break every 100 mm
      from Office 2: 1300 mm
    run Quotes: growth 50%, break every 100 mm, to room South
      from Office 3: 400 mm
  """

const two_rooms_lacking = """
  The files don't fit in room North: 1200 mm of shelving is lacking, as 2 shelves of 600 mm.
  700 mm of files have no shelf, and need 700 mm with their growth.
  They begin on line 13: Office 2, from 600 mm to 1200 mm.
  Add new cabinets after the last one in room North, with:
    2 shelves for Sales

  The files don't fit in room South: 900 mm of shelving is lacking, as 1 shelf of 900 mm.
  400 mm of files have no shelf, and need 600 mm with their growth.
  They begin on line 15: Office 3.
  Add new cabinets after the last one in room South, with:
    1 shelf for Sales

  """

test "a plan ends with what each room lacks" with scenarios {
  tables = """
    Room North
    Cabinet    Shelf   Width   Files  Growth   Spare  Crates  Holds
    A              1  600 mm  600 mm    0 mm    0 mm  2       Sales: Orders
    (lacking)      1  600 mm  600 mm    0 mm    0 mm  3       Sales: Orders
    (lacking)      2  600 mm  100 mm    0 mm  500 mm  4       Sales: Orders

    1300 mm of files and 0 mm of growth take 3 crates and 3 shelves.
    The room has 1 shelf, 600 mm in all.

    Room Store
    Cabinet  Shelf    Width  Files  Growth    Spare  Crates  Holds
    A            1  1200 mm   0 mm    0 mm  1200 mm  none
    A            2  1200 mm   0 mm    0 mm  1200 mm  none
    A            3  1200 mm   0 mm    0 mm  1200 mm  none

    0 mm of files and 0 mm of growth take 0 crates and 0 shelves.
    The room has 3 shelves, 3600 mm in all.

    Room South
    Cabinet    Shelf   Width   Files  Growth   Spare  Crates  Holds
    A              1  900 mm  500 mm    0 mm  400 mm  1       HR: Staff
    (lacking)      1  900 mm  400 mm  200 mm  300 mm  5       Sales: Quotes

    900 mm of files and 200 mm of growth take 2 crates and 2 shelves.
    The room has 1 shelf, 900 mm in all.

    Whole move
    2200 mm of files and 200 mm of growth take 5 crates and 5 shelves.
    The building has 5 shelves, 5100 mm in all.

    """
  with_tool(() => {
    expect run_command("plan -", input: two_rooms_too_small)
      == CommandResult { exit_code: 1, stdout: "{tables}\n{two_rooms_lacking}" }
  })
}

test "labels name the room, and the crate that's next to the left there" with scenarios {
  with_tool(() => {
    expect run_command("labels -", input: rooms_example) == CommandResult { stdout: rooms_labels }
  })
}

test "no label is printed while any room lacks shelving" with scenarios {
  with_tool(() => {
    expect run_command("labels -", input: two_rooms_too_small)
      == CommandResult { exit_code: 1, stderr: two_rooms_lacking }

    north_fits = two_rooms_too_small.replace("room Store:", "  cabinet B: 2 x 600 mm\nroom Store:")
    stderr = """
      The files don't fit in room South: 900 mm of shelving is lacking, as 1 shelf of 900 mm.
      400 mm of files have no shelf, and need 600 mm with their growth.
      They begin on line 16: Office 3.
      Add new cabinets after the last one in room South, with:
        1 shelf for Sales

      """
    expect run_command("labels -", input: north_fits) == CommandResult { exit_code: 1, stderr }
  })
}

test "files are too long for their own room's shelves, however wide the others are" with scenarios {
  survey = """
    crate: 800 mm
    room North:
      cabinet A: 2 x 600 mm
    room Store:
      cabinet A: 2 x 1200 mm
    department Sales: shared, to room Store
      run Maps: growth 0%
        from Chest: 900 mm
        from Rack: 700 mm
      run Ledgers: growth 10%, to room North
        from Safe: 700 mm
    """
  stdout = """
    The files don't fit. Allow more breaks in these, or get longer crates or shelves:
      line 8: Chest: 900 mm without a break is 100 mm too long for a crate
      line 11: Safe: 700 mm without a break needs a shelf of 770 mm with its growth, and the widest in room North is 600 mm

    """
  with_tool(() => {
    expect run_command("plan -", input: survey) == CommandResult { exit_code: 1, stdout }
    expect run_command("labels -", input: survey) == CommandResult { exit_code: 1, stderr: stdout }
  })
}

test "a run with no room, an unknown room and a room with no cabinet are mistakes" with scenarios {
  north = "crate: 600 mm\nroom North:\n  cabinet A: 2 x 900 mm\n"
  orders = "  run Orders: growth 0%\n    from Rack: 300 mm\n"
  empty_south = "room South:\nroom West:\n  cabinet A: 1 x 900 mm\n"
  with_tool(() => {
    expect run_command("plan -", input: "{north}department Sales: shared\n{orders}") == refused(
      "line 5: the run needs a room: end its line or its department's with ', to room NAME'"
    )
    expect run_command(
      "labels -",
      input: "{north}department Sales: shared, to room Nroth\n{orders}",
    ) == refused("line 4: no room above this line is called 'Nroth'")
    expect run_command(
      "plan -",
      input: "{north}{empty_south}department Sales: shared, to room North\n{orders}",
    ) == refused("line 4: room South needs a cabinet below it, as in 'cabinet A: 5 x 900 mm'")
  })
}

// These two give what a command would print, without the simulated machine, which is slower.
pub fn plan_of(survey: Str) -> Outcome { show_plan(survey_file.parse(survey)) }

pub fn labels_of(survey: Str) -> Outcome { show_labels(survey_file.parse(survey)) }

// Returns the labels that the rooms would get alone, once each has what it lacks.
fn labels_alone(move: SmallMove) -> List<small_move.Label> {
  small_move.merge_labels(move.surveys_alone().map(survey => {
    report = labels_of(survey).complaint else return labels_of(survey).output
    labels_of(add_lacking(survey, none, report)).output
  }))
}

test "each room's plan is the one that it would have alone, but for its crates' numbers" (
  small: SmallMove,
) {
  move = small.with_all_breaks()
  labels = labels_alone(move)
  var expected = List<List<Text>>(), reports = "", filled = 0
  for room, survey in move.surveys_alone() {
    parts = plan_of(survey).output.split_text("\n\n").map(part => copy part.trim_end())
    var table = rows(parts[0])
    for edit row in table[1..] {
      row[6] = small_move.expected_crates(labels, room, row[6])
      if row[6] != "none" { filled += 1 }
    }

    expected.extend(rows("Room {room_name(room)}") + table)
    expected.extend(rows("\n{parts[1].replace("The building", "The room")}\n\n"))
    if parts.get(2) is some(report) { reports.add("\n{name_room(report, room)}\n") }
  }

  ending = "Whole move\n{move.expected_totals(labels.size, filled)}{reports}"
  outcome = plan_of(move.survey_text())
  expect rows(before(outcome.output, ending)) == expected
  expect outcome.exit_code == if reports == "" { 0 } else { 1 }
}

test "each room needs just what it's said to lack, and then its labels are in the files' order" (
  small: SmallMove,
) {
  move = small.with_all_breaks()
  var survey = move.survey_text(), reports = List<(Int, Text)>()
  for room, alone in move.surveys_alone() {
    if labels_of(alone).complaint is some(report) { reports.push((room, name_room(report, room))) }
  }

  // Mending one room takes away its report, and leaves the others as they were.
  for done, (room, report) in reports {
    expect labels_of(survey).exit_code == 1 and labels_of(survey).output == ""
    expect without_line_numbers(labels_of(survey).complaint else "")
      == without_line_numbers(reports[done..].map(pair => pair.1).join("\n"))
    for short in 0..cabinet_sizes(report).size {
      complaint = labels_of(add_lacking(survey, room, report, short)).complaint else ""
      expect complaint.starts_with("The files don't fit in room {room_name(room)}:")
    }

    survey = add_lacking(survey, room, report)
  }

  expect labels_of(survey) == Outcome { output: small_move.expected_labels(labels_alone(move)) }
}

// Added cabinets move the files' lines down.
fn without_line_numbers(report: Str) -> List<Text> {
  report.lines().map(line => {
    rest = line.strip_prefix("They begin on line ") else return copy line
    copy after_number(rest)
  })
}

test "the files that are too long for their rooms make one list, in the survey's order" (
  move: SmallMove,
) {
  heading = "The files don't fit. Allow more breaks in these, or get longer crates or shelves:\n"
  var lines = List<Text>()
  for room, survey in move.surveys_alone() {
    list = plan_of(survey).output.strip_prefix(heading) else continue
    for line in list.lines() { lines.push("{name_room(line, room)}\n") }
  }

  if lines.is_empty() {
    expect plan_of(move.survey_text()).output.starts_with("Room North\n")
    return
  }

  lines.sort_by(line => leading_number(after(line, "  line ")))
  report = heading + lines.join("")
  expect plan_of(move.survey_text()) == Outcome { output: report, exit_code: 1 }
  expect labels_of(move.survey_text()) == Outcome { complaint: report, exit_code: 1 }
}

// Changes one character of an example, or cuts it short there.
test "a damaged survey doesn't crash or hang the program" (position: u16, new_character: Char?) {
  whole = each(example, rooms_example, projects)
  index = Int(position) % whole.size
  rest = if new_character is some(c) { "{c}{whole[index + 1..]}" } else { "" }
  text = "{whole[..index]}{rest}"
  _ = tasks.isolated(limits: tasks.Limits { cpu: :total(5s), memory: 1 << 28 }, () => {
    survey = survey_file.parse(text) catch _ { return bad_input }
    max(show_plan(survey).exit_code, show_labels(survey).exit_code)
  })
}
