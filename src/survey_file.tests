import ./lengths { Unit, inch, mm }
import ./testing/measured_office {
  Cellar, Container, Count, Fullness, MeasuredOffice, Part, Term, Thing, own_units,
}
import ./testing/office_model { Office }
import ./testing/samples { building, up_to_a_run }

// Returns the survey's mistake, after its line's number if it has one.
pub fn complaint(text: Str, limit: Int = size_limits.usual_limit) -> Text {
  _ = parse(text, limit) catch e {
    return if e.line_number is some(number) { "{number}: {e.message}" } else { e.message }
  }

  "accepted"
}

test "cabinets have shelves of several widths" {
  survey = parse("""
    unit box: 1 ft
    crate: 2 boxes
    cabinet A: 2 x 900 mm, 1 m
    Cabinet B 2: 1×80cm, 1 shelf of 1 box
    """)
  expect survey.crate_length == 24 * inch
  expect survey.rooms[0].cabinets == ["A", "B 2"]
  expect survey.rooms[0].shelves.map(shelf => (shelf.cabinet, shelf.number, shelf.width))
    == [(0, 1, 900 * mm), (0, 2, 900 * mm), (0, 3, 1000 * mm), (1, 1, 800 * mm), (1, 2, 12 * inch)]
}

fn widths_in_mm(shelves: Str) -> List<Int> {
  survey = parse("unit shelf/shelves: 300 mm\ncrate: 1 m\ncabinet A: {shelves}")
  survey.rooms[0].shelves.map(shelf => shelf.width / mm)
}

test "shelves can be counted in words, even where a shelf is a unit too" {
  expect widths_in_mm(each("2 shelves of 900 mm", "2 SHELF  Of 90cm", "02shelves of 3 shelves"))
    == [900, 900]
  expect widths_in_mm(
    "1 shelves of 1 m, 2 shelves of 1 shelf, 1 shelf of 2 shelves, 1 Shelf of 5 cm"
  ) == [1000, 300, 300, 600, 50]
}

test "a count in words is a whole number of shelves, before one width" {
  count = each("0", "00", "")
  expect complaint("cabinet A: {count} shelves of 1 m")
    == "1: '{count}' isn't a possible number of shelves"
  shelves = each(
    "2.5 shelves of 1 m",
    "1,200 shelves of 1 m",
    "2 shelves of",
    "2 shelves 1 m",
    "2 x 3 shelves of 1 m",
    "2 shelves of 900 x 300 mm",
    "2 shelves of 1 m + 1 m",
  )

  expect complaint("unit shelf/shelves: 3 ft\ncabinet A: {shelves}").starts_with("2: ")
}

test "files belong to the run and the department above them" {
  survey = parse(
    building + """
      # A comment
      department Legal: separate
        run Wills: growth 12.5%, break every 2 in
          from Room #1, top rack: 3 ft
          from Safe: 1 ft, no breaks
          from Empty drawer: 0 in
      department Sales: shared
        run Wills: growth 0%
          from Desk: 5 in
          from Floor: 1 m, break every 5 cm
      """
  )
  expect survey.entries.map(entry => (entry.line_number, entry.origin, entry.length, entry.step))
    == [
      (6, "Room #1, top rack", 36 * inch, 2 * inch),
      (7, "Safe", 12 * inch, 12 * inch),
      (11, "Desk", 5 * inch, 5 * inch),
      (12, "Floor", 1000 * mm, 50 * mm),
    ]
  legal = Department { name: "Legal", is_separate: true }
  sales = Department { name: "Sales", is_separate: false }
  expect survey.entries[1].run.value == Run {
    department: legal,
    name: "Wills",
    growth: 1250,
    destination: 0,
    follows_other_room: false,
  }

  expect survey.entries[2].run.value == Run {
    department: sales,
    name: "Wills",
    growth: 0,
    destination: 0,
    follows_other_room: false,
  }
}

test "a file from Windows or a spreadsheet is read" {
  expect parse("\u{feff}crate:\t1\u{a0}m\r\ncabinet\tA: 1 m\r\n").crate_length == 1000 * mm
}

test "a survey needs crates and shelves" {
  expect complaint("") == "the survey needs the crates' length, as in 'crate: 1 m'"
  expect complaint("crate: 1 m") == "the survey needs a new cabinet, as in 'cabinet A: 5 x 900 mm'"
  expect complaint(each("crate: 0 m", "cabinet A: 2 x 0 mm", "unit box: 0 in"))
    == "1: that length can't be zero"
  expect complaint("cabinet A: 0 x 1 m") == "1: '0' isn't a possible number of shelves"
  count = each("4294967296", "9999999999", "99999999999999999999")
  expect complaint("cabinet A: {count} x 1 m")
    .starts_with("1: '{count}' isn't a possible number of shelves before an x, where 20 is")
  expect complaint("cabinet A: 2 x 1,200 mm") == "1: expected a unit after '1'"
  expect complaint("{building}crate: 2 m").starts_with("3: there's one size of crate")
}

test "a department has to say whether it's separate" {
  expect complaint("department Legal separate") == "1: expected 'keyword name: details'"
  expect complaint(each("department Legal:", "department Legal: seperate"))
    == "1: a department is either 'separate' or 'shared'"
}

test "a name can't be used twice, however it's typed" {
  expect complaint("cabinet North 1: 1 m\ncabinet NORTH  1: 1 m")
    == "2: cabinet NORTH  1 is already on line 1"
  expect complaint("{up_to_a_run}department legal: shared")
    == "5: department legal is already on line 3"
  expect complaint("{up_to_a_run}run Wills: growth 1%")
    == "5: run Wills of Legal is already on line 4"
}

test "names that look the same are the same" {
  name = each("A\u{202f}1", "A\u{2009}1", "A 1\u{200b}")
  expect complaint("cabinet A 1: 1 m\ncabinet {name}: 1 m").ends_with(" is already on line 1")
}

test "no kind of space or invisible character makes a new name" {
  (start, details) = each(
    ("cabinet", "1 m"),
    ("department", "shared"),
    ("department Legal: shared\nrun", "growth 0%"),
    ("department Legal: shared\nrun Wills: growth 0%\nfrom", "1 in"),
  )

  first = "{start} North 1: {details}\n{start.lines().last() else start}"
  for code in 0..=0x10ffff {
    c = Char.of(u32(code)) else continue
    if c.is_unsafe_to_print() { continue }  // These are refused anywhere.
    names: List<Text> = if c.is_space() {
      ["North{c}1", "North {c}1", "{c}North 1{c}"]
    } else if unicode.is_default_ignorable(c) {
      ["Nor{c}th 1", "North {c} 1", "{c} North 1{c}"]
    } else {
      continue
    }

    for name in names {
      expect complaint("{first} {name}: {details}").contains(" is already on ")
    }
  }
}

// There are so few places that they're often repeated.
type Place = desk | safe | rack | tray
type NextLine = files(Place, is_empty: Bool, is_in_capitals: Bool) | new_run | new_department

test "a run names each place once, and other runs may name it again" (lines: List<NextLine>) {
  var text = up_to_a_run, in_run = List<(Place, Int)>(), entries = 0
  for line in lines {
    number = text.lines().size + 1
    match line {
      :files(place, is_empty, is_in_capitals) => {
        name = if is_in_capitals { place.name.upper_ascii() } else { copy place.name }
        next = "from {name}: {if is_empty { 0 } else { 1 }} in\n"
        if in_run.first_where(earlier => earlier.0 == place) is some((_, first)) {
          expect complaint(text + next) == "{number}: place {name} is already on line {first}"
          continue
        }

        text.add(next)
        in_run.push((place, number))
        if not is_empty { entries += 1 }
      }
      :new_run => text.add("run R{number}: growth 0%\n")
      :new_department => text.add("department D{number}: shared\nrun Wills: growth 0%\n")
    }

    if line is :new_run | :new_department { in_run.clear() }
  }

  expect parse(text).entries.size == entries
}

test "runs of different departments aren't taken for one another" {
  expect complaint("""
    {building}department Trustees: shared
    run Minutes of Board: growth 0%
    department Board of Trustees: shared
    run Minutes: growth 0%
    """)
    == "accepted"
}

test "lines out of place are refused" {
  expect complaint("run Wills: growth 0%") == "1: a run needs a department line above it"
  expect complaint("{up_to_a_run}department Sales: shared\nfrom Desk: 1 in")
    == "6: files need a run line above them"
  expect complaint("Desk: 1 in").starts_with("1: a line begins with unit,")
  expect complaint("from: 1 in") == "1: expected a name before the colon"
  expect complaint(each("cabinet \u{1b}[2J: 1 m", "# old Mac\rcrate: 1 m"))
    == "1: the line has a control character"
}

test "unclear growth and breaks are refused" {
  expect complaint("{up_to_a_run}run Deeds:") == "5: expected growth, as in 'growth 20%'"
  expect complaint("{up_to_a_run}run Deeds: growth 1.234%") == "5: growth has at most two decimals"
  expect complaint("{up_to_a_run}run Deeds: growth 99999999%") == "5: that growth is too large"
  expect complaint("{up_to_a_run}from Desk: 1 ft, break every 0 in")
    == "5: that length can't be zero"
  expect complaint("{up_to_a_run}from Desk: 1 ft, 6 in").starts_with("5: after the comma, expected")
}

test "a remark after a line is refused, and never read as its details" {
  expect complaint("department Legal: separate # was: shared")
    == "1: a department is either 'separate' or 'shared'"
  expect complaint("{up_to_a_run}from Desk: 2 ft # was: 3 ft")
    == "5: expected a number at '# was: 3 ft'"
}

test "shelves with no comma between them aren't taken for one wide shelf" {
  widths = each("4 x 900 mm + 600 mm", "900 mm\t600 mm", "1 m 800 mm", "3 ft 30 in")
  expect complaint("crate: 1 m\ncabinet A: {widths}").starts_with("2: put a comma between")
}

test "two sizes of crate aren't taken for one long crate" {
  expect complaint("crate: 800 mm 600 mm\ncabinet A: 1 m").starts_with("1: ")
}

table Measure | word: Str | length: Int {
  millimeters | "mm"      | mm
  centimeters | "cm"      | 10 * mm
  meters      | "m"       | 1000 * mm
  inches      | "in"      | inch
  feet        | "ft"      | 12 * inch
  yards       | "yd"      | 36 * inch
}

fn Measure.write(self, length: Int) -> Text {
  Unit { singular: @word, plural: @word, length: @length }.write(length)
}

table Separator | text: Str {
  comma         | ", "
  space         | " "
  tab           | "\t"
  plus          | " + "
}

type Small = Int where 1 <= it <= 4

data Shelves {
  separator: Separator,
  count: Small,
  is_in_words: Bool,
  measure: Measure,
  size: Small,
}

// Every shelf is at least a foot wide, so none could be the inches of the one before it.
fn Shelves.width(self) -> Int { @size * (12 * inch).round_up(@measure.length) }

test "a cabinet has just the shelves that were meant, or is refused" (
  first: Shelves,
  rest: List<Shelves>,
) {
  var text = "crate: 1 m\ncabinet A: ", widths = List<Int>()
  for index, same in [first] + rest {
    if index > 0 { text.add(same.separator.text) }
    if same.is_in_words {
      text.add("{same.count} shelves of ")
    } else if same.count > 1 {
      text.add("{same.count} x ")
    }

    text.add(same.measure.write(same.width()))
    widths.grow_by(same.count, same.width())
  }

  if rest.all(same => same.separator is :comma) {
    expect parse(text).rooms[0].shelves.map(shelf => Int(shelf.width)) == widths
  } else {
    expect complaint(text).starts_with("2: ")
  }
}

test "only a count that couldn't be a shelf's width may stand before an x" (
  large: u16,
  measure: Measure,
  is_first: Bool,
) {
  count = each(1, 20, 21, 36, 90, 900, Int(large) % 2000 + 1)
  width = measure.write(12 * inch)
  start = "crate: 1 m\ncabinet A: {if is_first { "" } else { "20 x 1 m, " }}"
  total = count + if is_first { 0 } else { 20 }
  expect parse("{start}{count} shelves of {width}").rooms[0].shelves.size == total

  text = "{start}{count}{each(" x ", "X", " × ")}{width}"
  if count <= 20 {
    expect parse(text).rooms[0].shelves.size == total
  } else {
    expect complaint(text).starts_with("2: ") and complaint(text).contains("shelves of")
  }
}

test "nothing that's counted is taken for a width, unless it follows 'shelves of'" (
  count: Count,
  thing: Thing,
  fullness: Fullness,
  is_first: Bool,
) {
  width = Term.things(count, thing, fullness).measure()
  start = "{own_units}crate: 1 m\ncabinet A: {if is_first { "" } else { "1 shelf of 1 box, " }}"
  (words, shelves) = each(("", 1), ("2 x ", 2), ("1×", 1), ("2 shelves of ", 2), ("1 SHELF OF ", 1))
  text = "{start}{words}{width.text}"
  if width.unit.container is not none and not words.lower_ascii().contains("of") {
    expect complaint(text).starts_with("{start.lines().size}: ")
    expect complaint(text).contains("'3 shelves of 900 mm'")
    return
  }

  widths = parse(text).rooms[0].shelves.map(shelf => shelf.width * (office_model.mm / mm))
  expect widths[if is_first { 0 } else { 1 }..] == List.filled(shelves, width.length)
}

test "a count of shelves is shown 'shelves of', whether or not a shelf is a unit" {
  unit = each("", "unit shelf/shelves: 3 ft")
  shelves = each("3 shelves", "1 SHELF", "2 x 3 shelves", "3 full shelves", "3 shelves 900 mm")
  message = complaint("{unit}\ncabinet A: {shelves}")
  expect message.starts_with("2: ") and message.contains("'3 shelves of 900 mm'")
  expect complaint("cabinet A: {each("900 mmm", "2 shelves of 3 shelves")}")
    .contains("isn't a unit yet")
}

test "a length that's repeated in any unit is refused, and never counted twice" (
  quarters: u8,
  measure: Measure,
  first: Measure,
  second: Measure,
) {
  length = (Int(quarters) + 1) * measure.length / 4
  start = each(
    "crate:",
    "unit box:",
    "{up_to_a_run}from Desk:",
    "{up_to_a_run}from Desk: 1 m, break every",
  )

  line = "{start.lines().size}: "
  expect not complaint("{start} {first.write(length)}").starts_with(line)
  expect complaint("{start} {first.write(length)} {second.write(length)}").starts_with(line)
}

type Top = Int where 1 <= it <= 400

test "no fraction is more than one, wherever a number is read" (top: Top, part: Part) {
  (start, end) = each(
    ("unit tray: ", " in"),
    ("crate: ", " m, mixed"),
    ("cabinet A: ", " in"),
    ("cabinet A: 1 m, 2 x 2 ft ", " in"),
    ("cabinet A: 2 shelves of ", " boxes"),
    ("{up_to_a_run}run Deeds: growth 0%, break every ", " in"),
    ("{up_to_a_run}from Desk: 3 ", " drawers"),
    ("{up_to_a_run}from Desk: 1 m + ", " half-full boxes"),
    ("{up_to_a_run}from Desk: 1 box ", " full"),
    ("{up_to_a_run}from Desk: 1 box 12 ", "% full"),
    ("{up_to_a_run}from Desk: 1 m, break every ", " drawer"),
    ("{up_to_a_run}run Deeds: growth ", "%"),
  )

  line = "{(own_units + start).lines().size}: "
  for above in [top, part.below, part.below + 1] {
    message = complaint("{own_units}{start}{above}/{part.below}{end}")
    expect (message.starts_with(line) and message.contains("'35 1/2'")) == (above > part.below)
  }

  expect not complaint("{own_units}{start}{each("1/2", "4/4")}{end}").starts_with(line)
}

test "boxes and any other amount need a + between them, wherever a length is read" (
  count: Count,
  container: Container,
  fullness: Fullness,
  other: Term,
) {
  boxes = Term.things(count, container, fullness).measure().text
  (first, second) = each((boxes, other.measure().text), (other.measure().text, boxes))
  start = own_units + each(
    "crate:",
    "unit tray:",
    "{up_to_a_run}from Desk:",
    "{up_to_a_run}from Desk: 1 m, break every",
    "{up_to_a_run}run Deeds: growth 0%, break every",
  )

  line = "{start.lines().size}: "
  expect not complaint("{start} {first} + {second}").starts_with(line)
  expect complaint("{start} {first} {second}")
    == "{line}that's two lengths: give one, or put a + between them to add them up"
}
