import server/scenarios { CommandResult, run_command }
import ./main { refused, with_tool }
import ./survey_file { complaint }
import ./testing/measured_office { Part, own_units }
import ./testing/samples { sales_office, up_to_a_run }

fn office_units() -> Units {
  var units = Units.new()
  units.define("drawer", 26 * inch)
  units.define("Box", 15 * inch)
  units.define("shelf/shelves", 36 * inch)
  units
}

// Returns the length in millimeters, or what's wrong with the text.
fn convert(text: Str) -> Text {
  measurement = office_units().read(text) catch e { return e.message }
  lengths.write_mm(measurement.length)
}

test "metric and imperial lengths" {
  expect convert(each("1.2 m", "120cm", "1200 MM", "1 metre 20 cm")) == "1200 mm"
  expect convert(each("1 ft", "12 in", "1 linear foot", "1 lf", "1/3 yd", "1'")) == "304.8 mm"
  expect convert("0 in") == "0 mm"
}

test "feet and inches add up" {
  expect convert(each("2 ft 6 1/2 in", "2' 6.5\"", "2′6 1/2\u{2033}", "2ft + 6 1/2 in"))
    == "774.7 mm"
  expect convert("2 ft 1/2 in") == "622.3 mm"
}

test "lengths that aren't parts of one need a plus between them" {
  expect convert(
    each(
      "3 ft 2 ft",
      "2 ft 914 mm",
      "1 m 1 in",
      "1 ft 12 in",
      "1.5 ft 1 in",
      "1 in 1 ft",
      "2 boxes 30 in",
      "2 boxes 3/4 full 1 in",
    )
  ) == "that's two lengths: give one, or put a + between them to add them up"
  expect convert(each("3 ft + 2 ft", "1 yd 1 ft + 12 in", "4 boxes", "2 boxes + 30 in"))
    == "1524 mm"
}

test "drawers and boxes may be partly full" {
  expect convert(each("1 drawer half full", "1 half-full drawer", "1/2 drawer", "half drawer"))
    == "330.2 mm"
  expect convert(each("3 drawers half-full", "1 drawer + 1 drawer 50% full", "1 1/2 Drawers"))
    == "990.6 mm"
  expect convert("1 drawer 1/3 full") == "220 2/15 mm"
  expect convert("2 boxes 3/4 full + 1 in") == "596.9 mm"
  expect convert("2 shelves") == "1828.8 mm"
}

test "full and half full may come between a whole number and its unit" {
  expect convert(each("3 full drawers", "3 FULL drawers", "1 full drawer + 2 drawers"))
    == "1981.2 mm"
  expect convert(each("3 half full drawers", "3 Half  Full drawers")) == "990.6 mm"
  expect convert("2 1/2 half-full drawers") == "825.5 mm"
  expect convert(
    "{each("2 1/2", "2.5", "3/4", "half", "2 4/4")} {each("full", "half full")} drawers"
  ) == "that could mean two things: write as in '2 1/2 drawers' or '2 drawers 1/2 full'"
  expect office_units().read(
    each("full drawers", "3 half drawers", "3 full drawers half full", "3 full half-full drawers")
  ) fails Mistake { .. }
}

test "a shelf that's measured in two units and half full holds half of both" {
  expect convert(each("30 in half full", "2 ft 6 in half full", "2' 6\" 1/2 full")) == "381 mm"
  expect convert("1 m 20 cm 50% full") == "600 mm"
}

test "what can't be read in just one way is refused" {
  expect convert("") == "expected a number after ''"
  expect convert("2 ft 6") == "expected a unit after '2 ft 6'"
  expect convert("2 ft +") == "expected a number after '2 ft +'"
  expect convert("-2 ft") == "expected a number at '-2 ft'"
  expect convert("2'-6\"") == "expected a number at '-6\"'"
  expect convert("1,200 mm") == "expected a unit at ',200 mm'"
  expect convert("1 200 mm") == "expected a unit at '200 mm'"
  expect convert("2. ft") == "expected a digit at 'ft'"
  expect convert("1/0 ft") == "that divides by zero"
  expect convert("1 drawer 120% full") == "nothing can be more than full"
  expect convert("2 bins") == "'bins' isn't a unit yet: define it above, as in 'unit drawer: 26 in'"
}

test "extreme numbers are refused, and not rounded" {
  expect convert("1000000 m") == "1000000000 mm"
  expect convert(each("1000001 m", "1000000 m 1 mm")) == "that's longer than 1,000 km"
  expect convert(each("1/11 in", "0.33333333333 ft")) == lengths.Inexact.too_fine.message
  expect convert(
    each(
      "99999999999999999999 mm",
      "0.0000000000000000001 mm",
      "9223372036854775807 1/2 mm",
      "1 mm 0.000000000000000001% full",
    )
  ) == "that number has too many digits"
}

test "a unit can't be redefined, or named so that it can't be read" {
  var units = office_units()
  expect units.define(
    each("DRAWER", "in", "full", "tray/boxes", "big box", "a4", ""),
    mm,
  ) fails Mistake { .. }
}

test "a unit has the same plural in any case" {
  (singular, plural) = each(("BOX", "BOXES"), ("Pouch", "pouches"), ("CASE", "cases"))
  var units = Units.new()
  units.define(singular, mm)
  expect units.read("3 {plural}").length == 3 * mm
}

test "any unit that can be defined can be used, however its accents are written" {
  for code in 0..=0x10ffff {
    c = Char.of(u32(code)) else continue
    if c == '/' or unicode.category(c) is :unassigned | :private_use { continue }
    name = "o{c}o"
    var units = Units { by_name: Map() }
    units.define(name, mm) catch _ { continue }
    for spelling in [name, unicode.nfc(name), unicode.nfd(name)] {
      expect units.read("1 {spelling} + 2 {spelling}s").length == 3 * mm
    }
  }
}

test "a percentage needs its sign" {
  expect read_percent("12.5 %") == Fraction { numerator: 125, denominator: 10 }
  expect read_percent(each("12", "%", "-5%", "5% a year")) fails Mistake { .. }
}

test "a length reads back as it was written" (length: Length) {
  units = office_units()
  expect units.read(lengths.write_mm(length)).length == length
  expect units.read(units.read("1 drawer").unit.write(length)).length == length
}

type Count = Int where 0 <= it <= 4000
type Percent = Int where 0 <= it <= 100

// A number of millimeters or inches, which is written in that unit and in any of the two above it.
data Written { count: Count, is_metric: Bool, uses_large: Bool, uses_middle: Bool }

fn Written.length(self) -> Int {
  @count * if @is_metric { mm } else { inch }
}

fn Written.text(self) -> Text {
  sizes = if @is_metric { [1000, 10, 1] } else { [36, 12, 1] }
  names = if @is_metric { ["m", "cm", "mm"] } else { ["yd", "ft", "in"] }
  var parts = List<Text>(), left: Int = @count
  for index, is_used in [@uses_large, @uses_middle, true] {
    if not is_used { continue }
    parts.push("{left / sizes[index]} {names[index]}")
    left %= sizes[index]
  }

  parts.join(" ")
}

test "a fullness covers all of its length, however that's written, and no other length" (
  other: Written,
  shelf: Written,
  percent: Percent,
) {
  text = "{shelf.text()} {percent}% full"
  length = shelf.length() * percent / 100
  expect convert(text) == lengths.write_mm(length)
  expect convert("1 box + {text}") == lengths.write_mm(15 * inch + length)
  expect convert(each("{other.text()} + {text}", "{text} + {other.text()}"))
    == lengths.write_mm(other.length() + length)
}

// The remaining tests go through a whole survey, since each kind of line reads its own lengths.

pub table Measure | word: Str | length: Int {
  millimeters     | "mm"      | mm
  centimeters     | "cm"      | 10 * mm
  meters          | "m"       | 1000 * mm
  inches          | "in"      | inch
  feet            | "ft"      | 12 * inch
  yards           | "yd"      | 36 * inch
}

pub fn Measure.write(self, length: Int) -> Text {
  Unit { singular: @word, plural: @word, length: @length }.write(length)
}

test "two sizes of crate aren't taken for one long crate" {
  expect complaint("crate: 800 mm 600 mm\ncabinet A: 1 m").starts_with("1: ")
}

test "a length that's repeated in any unit is refused, and never counted twice" (
  quarters: u8,
  measure: Measure,
  first: Measure,
  second: Measure,
) {
  length = (Int(quarters) + 1) * measure.length / 4
  start = each(
    "crate:",
    "unit box:",
    "{up_to_a_run}from Desk:",
    "{up_to_a_run}from Desk: 1 m, break every",
  )

  line = "{start.lines().size}: "
  expect not complaint("{start} {first.write(length)}").starts_with(line)
  expect complaint("{start} {first.write(length)} {second.write(length)}").starts_with(line)
}

type Top = Int where 1 <= it <= 400

test "no fraction is more than one, wherever a number is read" (top: Top, part: Part) {
  (start, end) = each(
    ("unit tray: ", " in"),
    ("crate: ", " m, mixed"),
    ("cabinet A: ", " in"),
    ("cabinet A: 1 m, 2 x 2 ft ", " in"),
    ("cabinet A: 2 shelves of ", " boxes"),
    ("{up_to_a_run}run Deeds: growth 0%, break every ", " in"),
    ("{up_to_a_run}from Desk: 3 ", " drawers"),
    ("{up_to_a_run}from Desk: 1 m + ", " half-full boxes"),
    ("{up_to_a_run}from Desk: 1 box ", " full"),
    ("{up_to_a_run}from Desk: 1 box 12 ", "% full"),
    ("{up_to_a_run}from Desk: 1 m, break every ", " drawer"),
    ("{up_to_a_run}run Deeds: growth ", "%"),
  )

  line = "{(own_units + start).lines().size}: "
  for above in [top, part.below, part.below + 1] {
    message = complaint("{own_units}{start}{above}/{part.below}{end}")
    expect (message.starts_with(line) and message.contains("'35 1/2'")) == (above > part.below)
  }

  expect not complaint("{own_units}{start}{each("1/2", "4/4")}{end}").starts_with(line)
}

test "boxes and any other amount need a + between them, wherever a length is read" (
  count: measured_office.Count,
  container: measured_office.Container,
  fullness: measured_office.Fullness,
  other: measured_office.Term,
) {
  boxes = measured_office.Term.things(count, container, fullness).measure().text
  (first, second) = each((boxes, other.measure().text), (other.measure().text, boxes))
  start = own_units + each(
    "crate:",
    "unit tray:",
    "{up_to_a_run}from Desk:",
    "{up_to_a_run}from Desk: 1 m, break every",
    "{up_to_a_run}run Deeds: growth 0%, break every",
  )

  line = "{start.lines().size}: "
  expect not complaint("{start} {first} + {second}").starts_with(line)
  expect complaint("{start} {first} {second}")
    == "{line}that's two lengths: give one, or put a + between them to add them up"
}

test "a fraction that has lost its space isn't taken for a much longer length" with scenarios {
  (line, survey) = each(
    (4, sales_office("from Rack: 3 m, break every 500 mm", "351/2 in")),
    (7, sales_office("from Rack: 11/2 drawers, break every 500 mm")),
  )

  with_tool(() => {
    expect run_command("plan -", input: survey) == refused(
      "line {line}: a fraction's top can't be greater than its bottom: "
        + "put a space after the whole number, as in '35 1/2'"
    )
  })
}

test "a unit's accent may be a character of its own" with scenarios {
  survey = sales_office(
    """
      unit {each("cajo\u{301}n", "caj\u{f3}n")}/cajones: 26 in
      from Hall: 1 cajo\u{301}n
      from Loft: 1 caj\u{f3}n
      """,
    "2 x 35 1/2 in",
  ).replace("growth 0%", "growth 0%, break every 1 m")
  stdout = """
    ------------------------------------------------------------------------
    CRATE 1 of 2
    Files  Sales: Orders, 660.4 mm
    From   Hall (660.4 mm)
    To     cabinet A, shelf 1, at the left end
    ------------------------------------------------------------------------
    CRATE 2 of 2
    Files  Sales: Orders, 660.4 mm
    From   Loft (660.4 mm)
    To     cabinet A, shelf 2, at the left end
    ------------------------------------------------------------------------

    """
  with_tool(() => {
    expect run_command("labels -", input: survey) == CommandResult { stdout }
  })
}

test "a drawer and what it holds aren't added up" with scenarios {
  with_tool(() => {
    survey = sales_office("from Room 4: 1 drawer 20 in, break every 2 in")
    expect run_command("plan -", input: survey)
      == refused("line 7: that's two lengths: give one, or put a + between them to add them up")
  })
}
