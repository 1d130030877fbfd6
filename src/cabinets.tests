import server/scenarios { CommandResult, run_command }
import ./lengths { inch, mm }
import ./main { refused, with_tool }
import ./measures { Measure }
import ./survey_file { complaint, parse }
import ./testing/measured_office { Count, Fullness, Term, Thing, own_units }
import ./testing/office_model
import ./testing/samples { sales_office }
import ./testing/small_office { Small }

test "cabinets have shelves of several widths" {
  survey = parse("""
    unit box: 1 ft
    crate: 2 boxes
    cabinet A: 2 x 900 mm, 1 m
    Cabinet B 2: 1×80cm, 1 shelf of 1 box
    """)
  expect survey.crate_length == 24 * inch
  expect survey.rooms[0].cabinets == ["A", "B 2"]
  expect survey.rooms[0].shelves.map(shelf => (shelf.cabinet, shelf.number, shelf.width))
    == [(0, 1, 900 * mm), (0, 2, 900 * mm), (0, 3, 1000 * mm), (1, 1, 800 * mm), (1, 2, 12 * inch)]
}

fn widths_in_mm(shelves: Str) -> List<Int> {
  survey = parse("unit shelf/shelves: 300 mm\ncrate: 1 m\ncabinet A: {shelves}")
  survey.rooms[0].shelves.map(shelf => shelf.width / mm)
}

test "shelves can be counted in words, even where a shelf is a unit too" {
  expect widths_in_mm(each("2 shelves of 900 mm", "2 SHELF  Of 90cm", "02shelves of 3 shelves"))
    == [900, 900]
  expect widths_in_mm(
    "1 shelves of 1 m, 2 shelves of 1 shelf, 1 shelf of 2 shelves, 1 Shelf of 5 cm"
  ) == [1000, 300, 300, 600, 50]
}

test "a count in words is a whole number of shelves, before one width" {
  count = each("0", "00", "")
  expect complaint("cabinet A: {count} shelves of 1 m")
    == "1: '{count}' isn't a possible number of shelves"
  shelves = each(
    "2.5 shelves of 1 m",
    "1,200 shelves of 1 m",
    "2 shelves of",
    "2 shelves 1 m",
    "2 x 3 shelves of 1 m",
    "2 shelves of 900 x 300 mm",
    "2 shelves of 1 m + 1 m",
  )

  expect complaint("unit shelf/shelves: 3 ft\ncabinet A: {shelves}").starts_with("2: ")
}

test "a count before an x is from 1 to 20, and a comma always ends a width" {
  expect complaint("cabinet A: 0 x 1 m") == "1: '0' isn't a possible number of shelves"
  count = each("4294967296", "9999999999", "99999999999999999999")
  expect complaint("cabinet A: {count} x 1 m")
    .starts_with("1: '{count}' isn't a possible number of shelves before an x, where 20 is")
  expect complaint("cabinet A: 2 x 1,200 mm") == "1: expected a unit after '1'"
}

test "shelves with no comma between them aren't taken for one wide shelf" {
  widths = each("4 x 900 mm + 600 mm", "900 mm\t600 mm", "1 m 800 mm", "3 ft 30 in")
  expect complaint("crate: 1 m\ncabinet A: {widths}").starts_with("2: put a comma between")
}

table Separator | text: Str {
  comma         | ", "
  space         | " "
  tab           | "\t"
  plus          | " + "
}

data Shelves {
  separator: Separator,
  count: Small,
  is_in_words: Bool,
  measure: Measure,
  size: Small,
}

// Every shelf is at least a foot wide, so none could be the inches of the one before it.
fn Shelves.width(self) -> Int { @size * (12 * inch).round_up(@measure.length) }

test "a cabinet has just the shelves that were meant, or is refused" (
  first: Shelves,
  rest: List<Shelves>,
) {
  var text = "crate: 1 m\ncabinet A: ", widths = List<Int>()
  for index, same in [first] + rest {
    if index > 0 { text.add(same.separator.text) }
    if same.is_in_words {
      text.add("{same.count} shelves of ")
    } else if same.count > 1 {
      text.add("{same.count} x ")
    }

    text.add(same.measure.write(same.width()))
    widths.grow_by(same.count, same.width())
  }

  if rest.all(same => same.separator is :comma) {
    expect parse(text).rooms[0].shelves.map(shelf => Int(shelf.width)) == widths
  } else {
    expect complaint(text).starts_with("2: ")
  }
}

test "only a count that couldn't be a shelf's width may stand before an x" (
  large: u16,
  measure: Measure,
  is_first: Bool,
) {
  count = each(1, 20, 21, 36, 90, 900, Int(large) % 2000 + 1)
  width = measure.write(12 * inch)
  start = "crate: 1 m\ncabinet A: {if is_first { "" } else { "20 x 1 m, " }}"
  total = count + if is_first { 0 } else { 20 }
  expect parse("{start}{count} shelves of {width}").rooms[0].shelves.size == total

  text = "{start}{count}{each(" x ", "X", " × ")}{width}"
  if count <= 20 {
    expect parse(text).rooms[0].shelves.size == total
  } else {
    expect complaint(text).starts_with("2: ") and complaint(text).contains("shelves of")
  }
}

test "nothing that's counted is taken for a width, unless it follows 'shelves of'" (
  count: Count,
  thing: Thing,
  fullness: Fullness,
  is_first: Bool,
) {
  width = Term.things(count, thing, fullness).measure()
  start = "{own_units}crate: 1 m\ncabinet A: {if is_first { "" } else { "1 shelf of 1 box, " }}"
  (words, shelves) = each(("", 1), ("2 x ", 2), ("1×", 1), ("2 shelves of ", 2), ("1 SHELF OF ", 1))
  text = "{start}{words}{width.text}"
  if width.unit.container is not none and not words.lower_ascii().contains("of") {
    expect complaint(text).starts_with("{start.lines().size}: ")
    expect complaint(text).contains("'3 shelves of 900 mm'")
    return
  }

  widths = parse(text).rooms[0].shelves.map(shelf => shelf.width * (office_model.mm / mm))
  expect widths[if is_first { 0 } else { 1 }..] == List.filled(shelves, width.length)
}

test "a count of shelves is shown 'shelves of', whether or not a shelf is a unit" {
  unit = each("", "unit shelf/shelves: 3 ft")
  shelves = each("3 shelves", "1 SHELF", "2 x 3 shelves", "3 full shelves", "3 shelves 900 mm")
  message = complaint("{unit}\ncabinet A: {shelves}")
  expect message.starts_with("2: ") and message.contains("'3 shelves of 900 mm'")
  expect complaint("cabinet A: {each("900 mmm", "2 shelves of 3 shelves")}")
    .contains("isn't a unit yet")
}

test "a cabinet's shelves can be counted in words" with scenarios {
  survey = "unit shelf/shelves: 3 ft\n" + sales_office(
    "from Rack: 2 shelves half full, break every 1 shelf",
    "21 shelves of 900 mm, 1 Shelf of 600 mm, 2 x 1 m",
  )

  var stdout = """
    Cabinet  Shelf    Width     Files  Growth    Spare  Crates  Holds
    A            1   900 mm  457.2 mm    0 mm   442 mm  1       Sales: Orders
    A            2   900 mm  457.2 mm    0 mm   442 mm  2       Sales: Orders

    """
  for number in 3..=21 {
    stdout.add("A           {"{number}".pad_start(2)}   900 mm      0 mm    0 mm   900 mm  none\n")
  }

  stdout.add("""
    A           22   600 mm      0 mm    0 mm   600 mm  none
    A           23  1000 mm      0 mm    0 mm  1000 mm  none
    A           24  1000 mm      0 mm    0 mm  1000 mm  none

    914.4 mm of files and 0 mm of growth take 2 crates and 2 shelves.
    The building has 24 shelves, 21500 mm in all.

    """)
  with_tool(() => {
    expect run_command("plan -", input: survey) == CommandResult { stdout }
  })
}

test "a shelf's width and depth aren't taken for hundreds of shelves" with scenarios {
  with_tool(() => {
    survey = sales_office("from Basement: 30 m, break every 5 cm", "900 x 300 mm")
    expect run_command("plan -", input: survey) == refused(
      "line 4: '900' isn't a possible number of shelves before an x, where 20 is the most: "
        + "leave out a shelf's depth, and write more shelves as in '24 shelves of 900 mm'"
    )
  })
}

test "three shelves aren't taken for one that's three times as wide" with scenarios {
  (unit, shelves) =
    each(("unit shelf/shelves: 3 ft", "3 shelves"), ("", "3 shelves"), ("", "4 drawers"))
  survey = "{unit}\n" + sales_office("from Rack: 2400 mm, break every 600 mm", shelves)
  with_tool(() => {
    expect run_command("labels -", input: survey) == refused(
      "line 5: that could be a count or a width: give both, as in '3 shelves of 900 mm' or "
        + "'1 shelf of 3 boxes'"
    )
  })
}
