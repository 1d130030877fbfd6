import ./lengths { mm }
import ./testing/small_move { SmallMove, with_mixed_crates }
import ./testing/small_office { Short }
import ./survey_file

const three_rooms = """
  crate: 500 mm
  room North:
  cabinet A: 2 x 600 mm
  cabinet B: 600 mm
  room Store:
  cabinet A: 2 x 2 m
  room South:
  cabinet A: 2 x 900 mm
  cabinet B: 900 mm

  """

// Returns a line for each room, which describes its pieces.
fn rooms_of(files: Str, building: Str = three_rooms) -> List<Text> {
  plans = plan(survey_file.parse("{building}{files}"))
  plans.map(own => planner.describe(own.share, own.pieces).join(", "))
}

test "crates are numbered in the order of the files, and not of the rooms" {
  expect rooms_of("""
    department Sales: shared, to room South
    run Orders: growth 0%
    from a: 100 mm
    from b: 600 mm, break every 100 mm
    run Closed: growth 0%, to room North
    from c: 100 mm
    run Empty: growth 0%, to room Store
    from d: 0 mm
    run Quotes: growth 0%
    from e: 100 mm
    """)
    == ["c 0-100 3/1", "", "a 0-100 1/1, b 0-400 1/1, b 400-600 2/1, e 0-100 4/1"]
}

test "a separate department has its cabinets to itself in every room" {
  expect rooms_of("""
    department Sales: shared, to room North
    run Orders: growth 0%
    from a: 10 mm
    department Legal: separate, to room South
    run Wills: growth 0%
    from b: 10 mm
    run Deeds: growth 0%, to room North
    from c: 10 mm
    run Trusts: growth 0%
    from d: 10 mm
    department Post: shared, to room South
    run Letters: growth 0%
    from e: 10 mm
    """)
    == ["a 0-10 1/1, c 0-10 3/3", "", "b 0-10 2/1, d 0-10 4/1, e 0-10 5/3"]
}

test "what's left goes past its own room's last shelf, however empty the others are" {
  expect rooms_of("""
    department Sales: shared, to room North
    run Orders: growth 0%
    from a: 2 m, break every 400 mm
    """)
    == ["a 0-400 1/1, a 400-800 2/2, a 800-1200 3/3, a 1200-1600 4/4, a 1600-2000 5/5", "", ""]
}

test "files that are too long for their own room are named in the survey's order" {
  expect rooms_of("""
    department Sales: shared
    run Orders: growth 100%, to room South
    from a: 451 mm
    run Quotes: growth 100%, to room Store
    from fits: 500 mm
    run Maps: growth 100%, to room North
    from b: 301 mm
    run Plans: growth 0%, to room South
    from c: 501 mm
    """) fails TooLong {
    entries: [Entry { origin: "a", .. }, Entry { origin: "b", .. }, Entry { origin: "c", .. }],
  }
}

fn mixed_rooms_of(files: Str) -> List<Text> { rooms_of(files, with_mixed_crates(three_rooms)) }

test "after files for another room, a mixed crate is begun and filled afresh" {
  expect mixed_rooms_of("""
    department Sales: shared, to room South
    run Orders: growth 0%
    from a: 300 mm
    run Closed: growth 0%, to room North
    from b: 100 mm
    run Quotes: growth 0%
    from c: 100 mm
    from d: 300 mm, break every 100 mm
    run Returns: growth 0%
    from e: 100 mm
    """)
    == ["b 0-100 2/1", "", "a 0-300 1/1, c 0-100 3/1, d 0-300 3/1, e 0-100 3/1"]
}

test "a run with no files doesn't end a mixed crate, or hide the files before it" {
  expect mixed_rooms_of("""
    department Sales: shared, to room South
    run Orders: growth 0%
    from a: 100 mm
    run Empty: growth 0%, to room Store
    from nothing: 0 mm
    run Quotes: growth 0%
    from b: 100 mm
    run Closed: growth 0%, to room North
    from c: 100 mm
    run Unused: growth 0%
    run Returns: growth 0%
    from d: 400 mm, break every 100 mm
    """)
    == ["c 0-100 2/1", "", "a 0-100 1/1, b 0-100 1/1, d 0-400 3/1"]
}

// Files with no permitted break inside them, and where they go.
data Block {
  line_number: Int,
  from: Int,
  length: Int,
  department: Text,
  room: Int,
  shelf: Int,
  crate: Int,
}

// Returns the blocks of every room, in the survey's order.
fn blocks_of(survey: Str) -> List<Block> {
  var blocks = List<Block>()
  for room, own in plan(survey_file.parse(survey)) {
    for piece in own.pieces {
      entry = own.share.entries[piece.entry]
      var from: Int = piece.from
      while from < piece.to {
        blocks.push(Block {
          line_number: entry.line_number,
          from,
          length: min(entry.step, piece.to - from),
          department: entry.run.department.name,
          room,
          shelf: piece.shelf,
          crate: piece.crate,
        })

        from += entry.step
      }
    }
  }

  blocks.sorted_by(block => (block.line_number, block.from))
}

test "mixed crates are filled in the files' order, for the shelves that they had" (
  small: SmallMove,
) {
  move = each(small, small.with_all_breaks())
  check_mixing(move.survey_text(), move.crate * mm)
}

// Moves in general seldom have a department that leaves a shelf and comes back to it.
test "a department that goes to and fro between rooms fills its crates in order" (
  runs: List<(Bool, Short)>,
) {
  var survey = "{three_rooms}department Sales: shared\n"
  for index, (goes_north, decimeters) in runs {
    survey.add("run R{index}: growth 10%, to room {if goes_north { "North" } else { "Store" }}\n")
    survey.add("from Desk: {decimeters}00 mm, break every 100 mm\n")
  }

  check_mixing(survey, 500 * mm)
}

fn check_mixing(survey: Str, crate_length: Int) {
  mixed = with_mixed_crates(survey)
  unmixed = blocks_of(survey) catch TooLong(_) {
    expect blocks_of(mixed) fails TooLong { .. }
    return
  }

  var expected = List<Block>(), crate = 0
  for neighbors in unmixed.chunks_by(block => (block.room, block.shelf, block.department)) {
    var free = 0
    for block in neighbors {
      if block.length > free {
        crate += 1
        free = crate_length
      }

      free -= block.length
      expected.push(Block { ..block, crate })
    }
  }

  expect blocks_of(mixed) == expected
}
