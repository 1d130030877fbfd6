import ./lengths { inch, mm }
import ./testing/samples { building, up_to_a_run }

// Returns the survey's mistake, after its line's number if it has one.
pub fn complaint(text: Str, limit: Int = size_limits.usual_limit) -> Text {
  _ = parse(text, limit) catch e {
    return if e.line_number is some(number) { "{number}: {e.message}" } else { e.message }
  }

  "accepted"
}

test "files belong to the run and the department above them" {
  survey = parse(
    building + """
      # A comment
      department Legal: separate
        run Wills: growth 12.5%, break every 2 in
          from Room #1, top rack: 3 ft
          from Safe: 1 ft, no breaks
          from Empty drawer: 0 in
      department Sales: shared
        run Wills: growth 0%
          from Desk: 5 in
          from Floor: 1 m, break every 5 cm
      """
  )
  expect survey.entries.map(entry => (entry.line_number, entry.origin, entry.length, entry.step))
    == [
      (6, "Room #1, top rack", 36 * inch, 2 * inch),
      (7, "Safe", 12 * inch, 12 * inch),
      (11, "Desk", 5 * inch, 5 * inch),
      (12, "Floor", 1000 * mm, 50 * mm),
    ]
  legal = Department { name: "Legal", is_separate: true }
  sales = Department { name: "Sales", is_separate: false }
  expect survey.entries[1].run.value == Run {
    department: legal,
    name: "Wills",
    growth: 1250,
    destination: 0,
    follows_other_room: false,
  }

  expect survey.entries[2].run.value == Run {
    department: sales,
    name: "Wills",
    growth: 0,
    destination: 0,
    follows_other_room: false,
  }
}

test "a file from Windows or a spreadsheet is read" {
  expect parse("\u{feff}crate:\t1\u{a0}m\r\ncabinet\tA: 1 m\r\n").crate_length == 1000 * mm
}

test "a survey needs crates and shelves" {
  expect complaint("") == "the survey needs the crates' length, as in 'crate: 1 m'"
  expect complaint("crate: 1 m") == "the survey needs a new cabinet, as in 'cabinet A: 5 x 900 mm'"
  expect complaint(each("crate: 0 m", "cabinet A: 2 x 0 mm", "unit box: 0 in"))
    == "1: that length can't be zero"
  expect complaint("{building}crate: 2 m").starts_with("3: there's one size of crate")
}

test "a department has to say whether it's separate" {
  expect complaint("department Legal separate") == "1: expected 'keyword name: details'"
  expect complaint(each("department Legal:", "department Legal: seperate"))
    == "1: a department is either 'separate' or 'shared'"
}

test "lines out of place are refused" {
  expect complaint("run Wills: growth 0%") == "1: a run needs a department line above it"
  expect complaint("{up_to_a_run}department Sales: shared\nfrom Desk: 1 in")
    == "6: files need a run line above them"
  expect complaint("Desk: 1 in").starts_with("1: a line begins with unit,")
  expect complaint("from: 1 in") == "1: expected a name before the colon"
  expect complaint(each("cabinet \u{1b}[2J: 1 m", "# old Mac\rcrate: 1 m"))
    == "1: the line has a control character"
}

test "unclear growth and breaks are refused" {
  expect complaint("{up_to_a_run}run Deeds:") == "5: expected growth, as in 'growth 20%'"
  expect complaint("{up_to_a_run}run Deeds: growth 1.234%") == "5: growth has at most two decimals"
  expect complaint("{up_to_a_run}run Deeds: growth 99999999%") == "5: that growth is too large"
  expect complaint("{up_to_a_run}from Desk: 1 ft, break every 0 in")
    == "5: that length can't be zero"
  expect complaint("{up_to_a_run}from Desk: 1 ft, 6 in").starts_with("5: after the comma, expected")
}

test "a remark after a line is refused, and never read as its details" {
  expect complaint("department Legal: separate # was: shared")
    == "1: a department is either 'separate' or 'shared'"
  expect complaint("{up_to_a_run}from Desk: 2 ft # was: 3 ft")
    == "5: expected a number at '# was: 3 ft'"
}
