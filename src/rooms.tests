// What's printed for a move into several rooms. room_reader.tests has how they're read, and
// move_planner.tests has where their files go.
import server/scenarios { CommandResult, run_command }
import ./main { Outcome, labels_of, plan_of, with_tool }
import ./testing/buyer { add_lacking, cabinet_sizes }
import ./testing/printed { after, after_number, before, leading_number, rows }
import ./testing/samples { rooms_example }
import ./testing/small_move { SmallMove, name_room, room_name }

const rooms_plan: Str = embed "../test/rooms.plan"
const rooms_labels: Str = embed "../test/rooms.labels"

test "a plan gives every room, and then the whole move" with scenarios {
  with_tool(() => {
    expect run_command("plan -", input: rooms_example) == CommandResult { stdout: rooms_plan }
  })
}

const two_rooms_too_small = """
  crate: 600 mm
  room North:
    cabinet A: 1 x 600 mm
  room Store:
    cabinet A: 3 x 1200 mm
  room South:
    cabinet A: 1 x 900 mm
  department HR: separate, to room South
    run Staff: growth 0%, break every 100 mm
      from Office 1: 500 mm
  department Sales: shared, to room North
    run Orders: growth 0%, break every 100 mm
      from Office 2: 1300 mm
    run Quotes: growth 50%, break every 100 mm, to room South
      from Office 3: 400 mm
  """

const two_rooms_lacking = """
  The files don't fit in room North: 1200 mm of shelving is lacking, as 2 shelves of 600 mm.
  700 mm of files have no shelf, and need 700 mm with their growth.
  They begin on line 13: Office 2, from 600 mm to 1200 mm.
  Add new cabinets after the last one in room North, with:
    2 shelves for Sales

  The files don't fit in room South: 900 mm of shelving is lacking, as 1 shelf of 900 mm.
  400 mm of files have no shelf, and need 600 mm with their growth.
  They begin on line 15: Office 3.
  Add new cabinets after the last one in room South, with:
    1 shelf for Sales

  """

test "a plan ends with what each room lacks" with scenarios {
  tables = """
    Room North
    Cabinet    Shelf   Width   Files  Growth   Spare  Crates  Holds
    A              1  600 mm  600 mm    0 mm    0 mm  2       Sales: Orders
    (lacking)      1  600 mm  600 mm    0 mm    0 mm  3       Sales: Orders
    (lacking)      2  600 mm  100 mm    0 mm  500 mm  4       Sales: Orders

    1300 mm of files and 0 mm of growth take 3 crates and 3 shelves.
    The room has 1 shelf, 600 mm in all.

    Room Store
    Cabinet  Shelf    Width  Files  Growth    Spare  Crates  Holds
    A            1  1200 mm   0 mm    0 mm  1200 mm  none
    A            2  1200 mm   0 mm    0 mm  1200 mm  none
    A            3  1200 mm   0 mm    0 mm  1200 mm  none

    0 mm of files and 0 mm of growth take 0 crates and 0 shelves.
    The room has 3 shelves, 3600 mm in all.

    Room South
    Cabinet    Shelf   Width   Files  Growth   Spare  Crates  Holds
    A              1  900 mm  500 mm    0 mm  400 mm  1       HR: Staff
    (lacking)      1  900 mm  400 mm  200 mm  300 mm  5       Sales: Quotes

    900 mm of files and 200 mm of growth take 2 crates and 2 shelves.
    The room has 1 shelf, 900 mm in all.

    Whole move
    2200 mm of files and 200 mm of growth take 5 crates and 5 shelves.
    The building has 5 shelves, 5100 mm in all.

    """
  with_tool(() => {
    expect run_command("plan -", input: two_rooms_too_small)
      == CommandResult { exit_code: 1, stdout: "{tables}\n{two_rooms_lacking}" }
  })
}

test "labels name the room, and the crate that's next to the left there" with scenarios {
  with_tool(() => {
    expect run_command("labels -", input: rooms_example) == CommandResult { stdout: rooms_labels }
  })
}

test "no label is printed while any room lacks shelving" with scenarios {
  with_tool(() => {
    expect run_command("labels -", input: two_rooms_too_small)
      == CommandResult { exit_code: 1, stderr: two_rooms_lacking }

    north_fits = two_rooms_too_small.replace("room Store:", "  cabinet B: 2 x 600 mm\nroom Store:")
    stderr = """
      The files don't fit in room South: 900 mm of shelving is lacking, as 1 shelf of 900 mm.
      400 mm of files have no shelf, and need 600 mm with their growth.
      They begin on line 16: Office 3.
      Add new cabinets after the last one in room South, with:
        1 shelf for Sales

      """
    expect run_command("labels -", input: north_fits) == CommandResult { exit_code: 1, stderr }
  })
}

test "files are too long for their own room's shelves, however wide the others are" with scenarios {
  survey = """
    crate: 800 mm
    room North:
      cabinet A: 2 x 600 mm
    room Store:
      cabinet A: 2 x 1200 mm
    department Sales: shared, to room Store
      run Maps: growth 0%
        from Chest: 900 mm
        from Rack: 700 mm
      run Ledgers: growth 10%, to room North
        from Safe: 700 mm
    """
  stdout = """
    The files don't fit. Allow more breaks in these, or get longer crates or shelves:
      line 8: Chest: 900 mm without a break is 100 mm too long for a crate
      line 11: Safe: 700 mm without a break needs a shelf of 770 mm with its growth, and the widest in room North is 600 mm

    """
  with_tool(() => {
    expect run_command("plan -", input: survey) == CommandResult { exit_code: 1, stdout }
    expect run_command("labels -", input: survey) == CommandResult { exit_code: 1, stderr: stdout }
  })
}

// Returns the labels that the rooms would get alone, once each has what it lacks.
fn labels_alone(move: SmallMove) -> List<small_move.Label> {
  small_move.merge_labels(move.surveys_alone().map(survey => {
    report = labels_of(survey).complaint else return labels_of(survey).output
    labels_of(add_lacking(survey, none, report)).output
  }))
}

test "each room's plan is the one that it would have alone, but for its crates' numbers" (
  small: SmallMove,
) {
  move = small.with_all_breaks()
  labels = labels_alone(move)
  var expected = List<List<Text>>(), reports = "", filled = 0
  for room, survey in move.surveys_alone() {
    parts = plan_of(survey).output.split_text("\n\n").map(part => copy part.trim_end())
    var table = rows(parts[0])
    for edit row in table[1..] {
      row[6] = small_move.expected_crates(labels, room, row[6])
      if row[6] != "none" { filled += 1 }
    }

    expected.extend(rows("Room {room_name(room)}") + table)
    expected.extend(rows("\n{parts[1].replace("The building", "The room")}\n\n"))
    if parts.get(2) is some(report) { reports.add("\n{name_room(report, room)}\n") }
  }

  ending = "Whole move\n{move.expected_totals(labels.size, filled)}{reports}"
  outcome = plan_of(move.survey_text())
  expect rows(before(outcome.output, ending)) == expected
  expect outcome.exit_code == if reports == "" { 0 } else { 1 }
}

test "each room needs just what it's said to lack, and then its labels are in the files' order" (
  small: SmallMove,
) {
  move = small.with_all_breaks()
  var survey = move.survey_text(), reports = List<(Int, Text)>()
  for room, alone in move.surveys_alone() {
    if labels_of(alone).complaint is some(report) { reports.push((room, name_room(report, room))) }
  }

  // Mending one room takes away its report, and leaves the others as they were.
  for done, (room, report) in reports {
    expect labels_of(survey).exit_code == 1 and labels_of(survey).output == ""
    expect without_line_numbers(labels_of(survey).complaint else "")
      == without_line_numbers(reports[done..].map(pair => pair.1).join("\n"))
    for short in 0..cabinet_sizes(report).size {
      complaint = labels_of(add_lacking(survey, room, report, short)).complaint else ""
      expect complaint.starts_with("The files don't fit in room {room_name(room)}:")
    }

    survey = add_lacking(survey, room, report)
  }

  expect labels_of(survey) == Outcome { output: small_move.expected_labels(labels_alone(move)) }
}

// Added cabinets move the files' lines down.
fn without_line_numbers(report: Str) -> List<Text> {
  report.lines().map(line => {
    rest = line.strip_prefix("They begin on line ") else return copy line
    copy after_number(rest)
  })
}

test "the files that are too long for their rooms make one list, in the survey's order" (
  move: SmallMove,
) {
  heading = "The files don't fit. Allow more breaks in these, or get longer crates or shelves:\n"
  var lines = List<Text>()
  for room, survey in move.surveys_alone() {
    list = plan_of(survey).output.strip_prefix(heading) else continue
    for line in list.lines() { lines.push("{name_room(line, room)}\n") }
  }

  if lines.is_empty() {
    expect plan_of(move.survey_text()).output.starts_with("Room North\n")
    return
  }

  lines.sort_by(line => leading_number(after(line, "  line ")))
  report = heading + lines.join("")
  expect plan_of(move.survey_text()) == Outcome { output: report, exit_code: 1 }
  expect labels_of(move.survey_text()) == Outcome { complaint: report, exit_code: 1 }
}
