// Mixed crates: how they're asked for, filled and printed, and that they change nothing else.
import server/scenarios { CommandResult, run_command }
import ./lengths { inch, mm }
import ./main { labels_of, plan_of, refused, with_tool }
import ./move_planner { rooms_of }
import ./planner { TooLong }
import ./survey_file { complaint, parse }
import ./testing/buyer { add_lacking }
import ./testing/printed { after, leading_number, rows }
import ./testing/samples { building, projects, three_rooms }
import ./testing/small_move { SmallMove, with_mixed_crates }
import ./testing/small_office { Short }

test "the crate line may end with mixed, in any case" {
  ending = each(", mixed", ",MIXED", " ,\tMixed ")
  survey = parse("cabinet A: 1 m\ncrate: 2 ft 6 in{ending}")
  expect survey.is_mixed and survey.crate_length == 30 * inch
  expect not parse(building).is_mixed
  expect not parse("unit mixed: 1 m\ncrate: 1 mixed\ncabinet A: 1 m").is_mixed
}

test "anything else after a comma on the crate line is a mistake" {
  ending = each(",", ", shared", ", mix", ", mixed up", ", not mixed", ", mixed,", ", mixed, 1 m")
  expect complaint("\ncrate: 1 m{ending}") == "2: expected a number at '{ending}'"
  expect complaint("crate: 1 m, mixed, mixed") == "1: expected a number at ', mixed'"
  expect complaint("crate: 1,200 mm{each("", ", mixed")}") == "1: expected a unit at ',200 mm'"
  expect complaint("crate: 1 m mixed") == "1: expected a number at 'mixed'"
  expect complaint("crate: 0 m, mixed") == "1: that length can't be zero"
}

fn mixed_rooms_of(files: Str) -> List<Text> { rooms_of(files, with_mixed_crates(three_rooms)) }

test "after files for another room, a mixed crate is begun and filled afresh" {
  expect mixed_rooms_of("""
    department Sales: shared, to room South
    run Orders: growth 0%
    from a: 300 mm
    run Closed: growth 0%, to room North
    from b: 100 mm
    run Quotes: growth 0%
    from c: 100 mm
    from d: 300 mm, break every 100 mm
    run Returns: growth 0%
    from e: 100 mm
    """)
    == ["b 0-100 2/1", "", "a 0-300 1/1, c 0-100 3/1, d 0-300 3/1, e 0-100 3/1"]
}

test "a run with no files doesn't end a mixed crate, or hide the files before it" {
  expect mixed_rooms_of("""
    department Sales: shared, to room South
    run Orders: growth 0%
    from a: 100 mm
    run Empty: growth 0%, to room Store
    from nothing: 0 mm
    run Quotes: growth 0%
    from b: 100 mm
    run Closed: growth 0%, to room North
    from c: 100 mm
    run Unused: growth 0%
    run Returns: growth 0%
    from d: 400 mm, break every 100 mm
    """)
    == ["c 0-100 2/1", "", "a 0-100 1/1, b 0-100 1/1, d 0-400 3/1"]
}

// Files with no permitted break inside them, and where they go.
data Block {
  line_number: Int,
  from: Int,
  length: Int,
  department: Text,
  room: Int,
  shelf: Int,
  crate: Int,
}

// Returns the blocks of every room, in the survey's order.
fn blocks_of(survey: Str) -> List<Block> {
  var blocks = List<Block>()
  for room, own in move_planner.plan(parse(survey)) {
    for piece in own.pieces {
      entry = own.share.entries[piece.entry]
      var from: Int = piece.from
      while from < piece.to {
        blocks.push(Block {
          line_number: entry.line_number,
          from,
          length: min(entry.step, piece.to - from),
          department: entry.run.department.name,
          room,
          shelf: piece.shelf,
          crate: piece.crate,
        })

        from += entry.step
      }
    }
  }

  blocks.sorted_by(block => (block.line_number, block.from))
}

test "mixed crates are filled in the files' order, for the shelves that they had" (
  small: SmallMove,
) {
  move = each(small, small.with_all_breaks())
  check_mixing(move.survey_text(), move.crate * mm)
}

// Moves in general seldom have a department that leaves a shelf and comes back to it.
test "a department that goes to and fro between rooms fills its crates in order" (
  runs: List<(Bool, Short)>,
) {
  var survey = "{three_rooms}department Sales: shared\n"
  for index, (goes_north, decimeters) in runs {
    survey.add("run R{index}: growth 10%, to room {if goes_north { "North" } else { "Store" }}\n")
    survey.add("from Desk: {decimeters}00 mm, break every 100 mm\n")
  }

  check_mixing(survey, 500 * mm)
}

fn check_mixing(survey: Str, crate_length: Int) {
  mixed = with_mixed_crates(survey)
  unmixed = blocks_of(survey) catch TooLong(_) {
    expect blocks_of(mixed) fails TooLong { .. }
    return
  }

  var expected = List<Block>(), crate = 0
  for neighbors in unmixed.chunks_by(block => (block.room, block.shelf, block.department)) {
    var free = 0
    for block in neighbors {
      if block.length > free {
        crate += 1
        free = crate_length
      }

      free -= block.length
      expected.push(Block { ..block, crate })
    }
  }

  expect blocks_of(mixed) == expected
}

test "a plan counts mixed crates, and is otherwise the same" with scenarios {
  mixed = """
    Cabinet  Shelf   Width   Files  Growth   Spare  Crates  Holds
    A            1  900 mm  700 mm  110 mm   90 mm  1-2     Design: Bridge; Design: Depot; Design: School
    A            2  900 mm  400 mm    0 mm  500 mm  3-4     Design: School; Design: Tower; Sales: Quotes

    1100 mm of files and 110 mm of growth take 4 crates and 2 shelves.
    The building has 2 shelves, 1800 mm in all.

    """
  unmixed = """
    Cabinet  Shelf   Width   Files  Growth   Spare  Crates  Holds
    A            1  900 mm  700 mm  110 mm   90 mm  1-3     Design: Bridge; Design: Depot; Design: School
    A            2  900 mm  400 mm    0 mm  500 mm  4-6     Design: School; Design: Tower; Sales: Quotes

    1100 mm of files and 110 mm of growth take 6 crates and 2 shelves.
    The building has 2 shelves, 1800 mm in all.

    """
  with_tool(() => {
    expect run_command("plan -", input: projects) == CommandResult { stdout: mixed }
    expect run_command("plan -", input: projects.replace(", mixed", ""))
      == CommandResult { stdout: unmixed }
  })
}

test "each run in a mixed crate has its own lines on the label" with scenarios {
  stdout = """
    ------------------------------------------------------------------------
    CRATE 1 of 4
    Files  Design: Bridge, 200 mm
    From   Desk 1 (120 mm)
    then   Desk 2 (80 mm)
    To     cabinet A, shelf 1, at the left end
    Files  Design: Depot, 100 mm
    From   Desk 3 (100 mm)
    To     cabinet A, shelf 1, after the files above, 300 mm from the left
    Files  Design: School, 200 mm
    From   Rack, the first 200 mm (200 mm)
    To     cabinet A, shelf 1, after the files above, 410 mm from the left
    ------------------------------------------------------------------------
    CRATE 2 of 4
    Files  Design: School, 200 mm
    From   Rack, from 200 mm to 400 mm (200 mm)
    To     cabinet A, shelf 1, after crate 1, 610 mm from the left
    ------------------------------------------------------------------------
    CRATE 3 of 4
    Files  Design: School, 200 mm
    From   Rack, from 400 mm to the end (200 mm)
    To     cabinet A, shelf 2, at the left end
    Files  Design: Tower, 150 mm
    From   Chest (150 mm)
    To     cabinet A, shelf 2, after the files above, 200 mm from the left
    ------------------------------------------------------------------------
    CRATE 4 of 4
    Files  Sales: Quotes, 50 mm
    From   Tray (50 mm)
    To     cabinet A, shelf 2, after crate 3, 350 mm from the left
    ------------------------------------------------------------------------

    """
  with_tool(() => {
    expect run_command("labels -", input: projects) == CommandResult { stdout }
  })
}

test "growth takes no room in a mixed crate, which may be exactly full" with scenarios {
  survey = """
    crate: 600 mm, MIXED
    room 214:
      cabinet A: 1 x 900 mm
    room Basement:
      cabinet A: 1 x 1200 mm
    department HR: separate, to room 214
      run Staff: growth 25%
        from Safe: 250 mm
      run Leavers: growth 0%
        from Desk: 350 mm
    department Sales: shared, to room Basement
      run Orders: growth 0%
        from Rack 1: 400 mm
      run Returns: growth 10%
        from Rack 2: 201 mm
      run Quotes: growth 0%
        from Rack 3: 100 mm
    """
  stdout = """
    ------------------------------------------------------------------------
    CRATE 1 of 3
    Files  HR (separate): Staff, 250 mm
    From   Safe (250 mm)
    To     room 214, cabinet A, shelf 1, at the left end
    Files  HR (separate): Leavers, 350 mm
    From   Desk (350 mm)
    To     room 214, cabinet A, shelf 1, after the files above, 312 mm from the left
    ------------------------------------------------------------------------
    CRATE 2 of 3
    Files  Sales: Orders, 400 mm
    From   Rack 1 (400 mm)
    To     room Basement, cabinet A, shelf 1, at the left end
    ------------------------------------------------------------------------
    CRATE 3 of 3
    Files  Sales: Returns, 201 mm
    From   Rack 2 (201 mm)
    To     room Basement, cabinet A, shelf 1, after crate 2, 400 mm from the left
    Files  Sales: Quotes, 100 mm
    From   Rack 3 (100 mm)
    To     room Basement, cabinet A, shelf 1, after the files above, 621 mm from the left
    ------------------------------------------------------------------------

    """
  with_tool(() => {
    expect run_command("labels -", input: survey) == CommandResult { stdout }
  })
}

const projects_on_one_shelf = """
  crate: 600 mm, mixed
  cabinet A: 1 x 600 mm
  department Design: shared
    run Bridge: growth 100%
      from Desk 1: 200 mm
    run Depot: growth 0%
      from Desk 2: 150 mm
    run School: growth 0%
      from Desk 3: 100 mm
    run Tower: growth 20%
      from Desk 4: 100 mm
  """

test "crates are mixed on lacking shelves too" with scenarios {
  stdout = """
    Cabinet    Shelf   Width   Files  Growth   Spare  Crates  Holds
    A              1  600 mm  350 mm  200 mm   50 mm  1       Design: Bridge; Design: Depot
    (lacking)      1  600 mm  200 mm   20 mm  380 mm  2       Design: School; Design: Tower

    550 mm of files and 220 mm of growth take 2 crates and 2 shelves.
    The building has 1 shelf, 600 mm in all.

    The files don't fit: 600 mm of shelving is lacking, as 1 shelf of 600 mm.
    200 mm of files have no shelf, and need 220 mm with their growth.
    They begin on line 9: Desk 3.
    Add new cabinets after the last one, with:
      1 shelf for Design

    """
  with_tool(() => {
    expect run_command("plan -", input: projects_on_one_shelf)
      == CommandResult { exit_code: 1, stdout }
  })
}

test "a crate can't be shared as a department is" with scenarios {
  with_tool(() => {
    expect run_command("plan -", input: projects_on_one_shelf.replace("mixed", "shared"))
      == refused("line 1: expected a number at ', shared'")
  })
}

// Leaves out a plan's Crates column, and the numbers of crates in its totals.
fn without_crates(plan: Str) -> List<List<Text>> {
  rows(plan).map(row => {
    if row.size > 6 { return row[..6] + row[7..] }
    if row is [totals] and totals.cut_text(" take ") is (files, some(taken)) {
      return [copy files, copy taken.cut_text(" and ").1 else panic("no shelves in {totals}")]
    }

    row
  })
}

// Follows the labels, and returns a line for each millimeter of files, in the order of the crates,
// with its run, its place in the old office, its shelf and its spot there.
fn spots(labels: Str) -> List<Text> {
  var found = List<Text>(), run = "", origins = List<Text>()
  for line in labels.lines() {
    if line.strip_prefix("Files  ") is some(files) {
      run = files.cut(',').0
    } else if line.starts_with("From") or line.starts_with("then") {
      place = leading_number(after(line[7..], "P"))
      start = line.cut_text(", from ").1.map(rest => leading_number(rest)) else 0
      length = leading_number(line.cut('(').1 else panic("no length in {line}"))
      for at in start..start + length { origins.push("{run}, P{place} at {at}") }
    } else if line.strip_prefix("To     ") is some(destination) {
      parts = destination.split_text(", ").list()
      is_at_left_end = parts[parts.size - 1] == "at the left end"
      shelf = parts[..parts.size - if is_at_left_end { 1 } else { 2 }].join(", ")
      start = if is_at_left_end { 0 } else { leading_number(parts[parts.size - 1]) }
      for index, origin in origins { found.push("{origin} to {shelf} at {start + index}") }
      origins.clear()
    }
  }

  found
}

test "mixing changes only the crates in what's printed" (small: SmallMove) {
  move = small.with_all_breaks()
  var survey = move.survey_text()
  mixed = plan_of(with_mixed_crates(survey))
  expect without_crates(mixed.output) == without_crates(plan_of(survey).output)
  expect mixed.exit_code == plan_of(survey).exit_code
  expect labels_of(with_mixed_crates(survey)).complaint == labels_of(survey).complaint

  for room, alone in move.surveys_alone() {
    if labels_of(alone).complaint is some(report) { survey = add_lacking(survey, room, report) }
  }

  labels = labels_of(with_mixed_crates(survey))
  expect labels.exit_code == 0 and spots(labels.output) == spots(labels_of(survey).output)
}
