import ./testing/measured_office { MeasuredOffice }
import ./testing/movers { Crate, read_mm }
import ./testing/office_model { Block, Office, grown, length_of, mm }
import ./testing/printed { after, before, cells, counted }
import ./testing/small_office { SmallOffice }
import ./survey_file

// Growth is a whole number of millimeters: the least that's enough.
fn check_growth(text: Str, blocks: [Block]) {
  exact = blocks.sum(block => block.length * block.run.growth)
  stated = read_mm(text)
  expect stated % mm == 0 and (stated - mm) * 10_000 < exact <= stated * 10_000
}

fn check_row(line: Str, cabinet: Str, number: Int, width: Int, crates: [Crate]) {
  blocks = crates.flat_map(crate => crate.blocks)
  row = cells(line)
  expect row[0] == cabinet and row[1] == "{number}"
  expect read_mm(row[2]) == width
  expect read_mm(row[3]) == length_of(blocks)
  check_growth(row[4], blocks)

  // Spare room is a whole number of millimeters too: the most that's really free.
  free = width * 10_000 - grown(blocks)
  spare = read_mm(row[5])
  expect spare % mm == 0 and spare * 10_000 <= free < (spare + mm) * 10_000

  expect row[6] == match crates {
    [] => "none"
    [only] => "{only.number}"
    else => "{crates[0].number}-{crates[crates.size - 1].number}"
  }

  var runs = blocks.map(block => "{block.run.department}: {block.run.name}")
  runs.dedup()
  expect row[7..].join("|") == runs.join("; ")
}

// The table has to describe what movers would leave on the shelves, once any that lack are added.
fn check_table(office: Office) {
  crates = movers.move_with_room_to_spare(office)
  text = write(move_planner.plan(survey_file.parse(office.survey_text())))
  lines = text.lines()
  slots = office.slots()
  row_count = max(slots.size, crates.last().map(crate => crate.slot + 1) else 0)
  expect lines.size == row_count + 4
  expect cells(lines[0]).join(" ") == "Cabinet Shelf Width Files Growth Spare Crates Holds"
  for index, line in lines[1..row_count + 1] {
    here = crates.filter(crate => crate.slot == index)
    if slots.get(index) is some(slot) {
      check_row(line, "C{slot.cabinet}", slot.number, slot.width, here)
    } else {
      check_row(line, "(lacking)", index - slots.size + 1, office.widest(), here)
    }
  }

  filled = counted(Set.of(crates.map(crate => crate.slot)).size, "shelf", "shelves")
  ending = " of growth take {counted(crates.size, "crate", "crates")} and {filled}."
  (files, some(growth)) = before(lines[row_count + 2], ending).cut_text(" of files and ")
    else panic("the totals have no files")
  expect read_mm(files) == length_of(office.blocks())
  check_growth(growth, office.blocks())

  building = "The building has {counted(slots.size, "shelf", "shelves")}, "
  shelving = before(after(lines[row_count + 3], building), " in all.")
  expect read_mm(shelving) == slots.sum(slot => slot.width)
}

test "every figure in the table agrees with the survey and the labels" (small: SmallOffice) {
  check_table(small.office().without_too_long())
}

test "the table agrees with the survey and the labels in any units" (measured: MeasuredOffice) {
  check_table(measured.office())
}

test "a hair of growth takes a whole millimeter from the spare room" {
  survey = survey_file.parse("""
    crate: 1 m
    cabinet A: 3 x 1 m
    department Sales: shared
    run Orders: growth 20%
    from Exact: 500 mm
    from Over: 500.000001 mm
    from Under: 499.999999 mm
    """)
  expect write(move_planner.plan(survey)) == """
    Cabinet  Shelf    Width          Files  Growth   Spare  Crates  Holds
    A            1  1000 mm         500 mm  100 mm  400 mm  1       Sales: Orders
    A            2  1000 mm  500.000001 mm  101 mm  399 mm  2       Sales: Orders
    A            3  1000 mm  499.999999 mm  100 mm  400 mm  3       Sales: Orders

    1500 mm of files and 300 mm of growth take 3 crates and 3 shelves.
    The building has 3 shelves, 3000 mm in all.

    """
}

test "the whole move's growth is rounded up once, and not for each room" {
  survey = survey_file.parse("""
    crate: 1 m
    room North:
    cabinet A: 1 m
    room South:
    cabinet A: 1 m
    department Sales: shared
    run Orders: growth 10%, to room North
    from Desk: 101 mm
    run Quotes: growth 10%, to room South
    from Desk: 101 mm
    """)
  expect write(move_planner.plan(survey)).lines().filter(line => line.contains(" of growth ")) == [
    "101 mm of files and 11 mm of growth take 1 crate and 1 shelf.",
    "101 mm of files and 11 mm of growth take 1 crate and 1 shelf.",
    "202 mm of files and 21 mm of growth take 2 crates and 2 shelves.",
  ]
}
