import ./survey_file
import ./testing/samples { three_rooms }

// Returns a line for each room, which describes its pieces.
pub fn rooms_of(files: Str, building: Str = three_rooms) -> List<Text> {
  plans = plan(survey_file.parse("{building}{files}"))
  plans.map(own => planner.describe(own.share, own.pieces).join(", "))
}

test "crates are numbered in the order of the files, and not of the rooms" {
  expect rooms_of("""
    department Sales: shared, to room South
    run Orders: growth 0%
    from a: 100 mm
    from b: 600 mm, break every 100 mm
    run Closed: growth 0%, to room North
    from c: 100 mm
    run Empty: growth 0%, to room Store
    from d: 0 mm
    run Quotes: growth 0%
    from e: 100 mm
    """)
    == ["c 0-100 3/1", "", "a 0-100 1/1, b 0-400 1/1, b 400-600 2/1, e 0-100 4/1"]
}

test "a separate department has its cabinets to itself in every room" {
  expect rooms_of("""
    department Sales: shared, to room North
    run Orders: growth 0%
    from a: 10 mm
    department Legal: separate, to room South
    run Wills: growth 0%
    from b: 10 mm
    run Deeds: growth 0%, to room North
    from c: 10 mm
    run Trusts: growth 0%
    from d: 10 mm
    department Post: shared, to room South
    run Letters: growth 0%
    from e: 10 mm
    """)
    == ["a 0-10 1/1, c 0-10 3/3", "", "b 0-10 2/1, d 0-10 4/1, e 0-10 5/3"]
}

test "what's left goes past its own room's last shelf, however empty the others are" {
  expect rooms_of("""
    department Sales: shared, to room North
    run Orders: growth 0%
    from a: 2 m, break every 400 mm
    """)
    == ["a 0-400 1/1, a 400-800 2/2, a 800-1200 3/3, a 1200-1600 4/4, a 1600-2000 5/5", "", ""]
}

test "files that are too long for their own room are named in the survey's order" {
  expect rooms_of("""
    department Sales: shared
    run Orders: growth 100%, to room South
    from a: 451 mm
    run Quotes: growth 100%, to room Store
    from fits: 500 mm
    run Maps: growth 100%, to room North
    from b: 301 mm
    run Plans: growth 0%, to room South
    from c: 501 mm
    """) fails TooLong {
    entries: [Entry { origin: "a", .. }, Entry { origin: "b", .. }, Entry { origin: "c", .. }],
  }
}
