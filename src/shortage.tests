import ./testing/buyer { add_lacking, cabinet_sizes }
import ./testing/measured_office { MeasuredOffice }
import ./testing/movers { read_mm }
import ./testing/office_model { Office, grown, length_of, mm }
import ./testing/printed { after, around, before, counted }
import ./testing/small_office { SmallOffice }
import ./survey_file

fn advice(text: Str) -> Text? {
  survey = survey_file.parse(text)
  rooms = move_planner.plan(survey) catch e { return report_too_long(survey, e) }
  report(rooms)
}

fn shelves(count: Int) -> Text { counted(count, "shelf", "shelves") }

test "nothing is lacking when the files just fit, or there are none" {
  start = "crate: 1 m\ncabinet A: 600 mm\ndepartment Sales: shared\nrun Orders: growth 20%\n"
  expect advice(each("{start}from Desk: 500 mm", copy start)) is none
}

test "a shortage says how much to add, and for whom" {
  expect advice("""
    crate: 1 m
    cabinet A: 100 mm, 900 mm
    department Legal: separate
    run Wills: growth 10%, break every 1 ft
    from Rack: 5 ft
    department Sales: shared
    run Orders: growth 0%
    from Desk: 100 mm
    department Post: shared
    run Letters: growth 0%
    from Tray: 100 mm
    """)
    == """
      The files don't fit: 2700 mm of shelving is lacking, as 3 shelves of 900 mm.
      1114.4 mm of files have no shelf, and need 1206 mm with their growth.
      They begin on line 5: Rack, from 2 ft to 4 ft.
      Add new cabinets after the last one, with:
        2 shelves for Legal alone
        1 shelf for Sales, Post
      Left empty, for being too narrow or to keep departments apart: 1 shelf.

      """
}

test "files that are too long say by how much" {
  expect advice("""
    crate: 800 mm
    cabinet A: 900 mm
    department Sales: shared
    run Orders: growth 0%
    from Rack: 9 ft, break every 32 in
    run Quotes: growth 20%
    from Desk: 751 mm
    """)
    == """
      The files don't fit. Allow more breaks in these, or get longer crates or shelves:
        line 5: Rack: 812.8 mm without a break is 12.8 mm too long for a crate
        line 7: Desk: 751 mm without a break needs a shelf of 902 mm with its growth, and the widest is 900 mm

      """
}

test "adding what's reported is enough, and any one shelf less isn't" (small: SmallOffice) {
  office = small.office()
  if office.blocks().any(block => office.is_too_long(block)) { return }
  lacking = office.fewest_shelves() - office.shelves.size
  text = advice(office.survey_text()) else {
    expect lacking <= 0
    return
  }

  width = office.widest() / mm
  expect text.contains(
    ": {lacking * width} mm of shelving is lacking, as {shelves(lacking)} of {width} mm."
  )
  expect cabinet_sizes(text).sum() == lacking
  expect advice(add_lacking(office.survey_text(), none, text)) is none
  for short in 0..cabinet_sizes(text).size {
    expect advice(add_lacking(office.survey_text(), none, text, short)) is not none
  }
}

test "any number of lacking shelves can be added, in the report's own words" {
  count = each(1, 20, 21, 1200)
  survey = """
    crate: 1 m
    cabinet A: 2 ft 1/3 in
    department Sales: shared
    run Orders: growth 0%
    from Rack: {2 * (count + 1)} ft, break every 2 ft
    """
  first_line = (advice(survey) else panic("nothing is lacking")).lines()[0]
  (_, lacking) = around(before(first_line, "."), ", as ")
  expect lacking
    == "{count.with_commas()} {if count == 1 { "shelf" } else { "shelves" }} of 618 1/15 mm"
  expect advice("{survey}\ncabinet B: {lacking.replace(",", "")}") is none
}

// The report has to describe what movers would put on the added shelves.
fn check_report(office: Office) {
  crates = movers.move_with_room_to_spare(office)
  left_over = crates.filter(crate => crate.slot >= office.shelves.size)
  text = advice(office.survey_text())
  expect (text is none) == left_over.is_empty()
  lines = (text else return).lines()

  count = Set.of(left_over.map(crate => crate.slot)).size
  (total, some(width)) = after(lines[0], "The files don't fit: ")
      .cut_text(" of shelving is lacking, as {shelves(count)} of ")
    else panic("{lines[0]}")
  expect read_mm(before(width, ".")) == office.widest()
  expect read_mm(total) == count * office.widest()

  blocks = left_over.flat_map(crate => crate.blocks)
  (files, some(room)) =
    lines[1].cut_text(" of files have no shelf, and need ") else panic("{lines[1]}")
  expect read_mm(files) == length_of(blocks)
  expect read_mm(before(room, " with their growth.")) == grown(blocks).ceil_div(10_000 * mm) * mm

  place = blocks[0].place
  expect lines[2].starts_with("They begin on line {office.line_of(place)}: P{place}")

  var rest: List<Text> = ["Add new cabinets after the last one, with:"]
  for group in left_over.chunks_by(crate => crate.sole_owner()) {
    var names = group.map(crate => crate.blocks[0].run.department)
    names.dedup()
    size = shelves(Set.of(group.map(crate => crate.slot)).size)
    rest.push(
      "  {size} for {names.join(", ")}{if group[0].sole_owner() == "" { "" } else { " alone" }}"
    )
  }

  empty = office.shelves.size - (Set.of(crates.map(crate => crate.slot)).size - count)
  if empty > 0 {
    rest.push("Left empty, for being too narrow or to keep departments apart: {shelves(empty)}.")
  }

  expect lines[3..].join("\n") == rest.join("\n")
}

test "every figure in the report agrees with the survey and the labels" (small: SmallOffice) {
  check_report(small.office().without_too_long())
}

test "the report agrees with the survey and the labels in any units" (measured: MeasuredOffice) {
  check_report(measured.office())
}

test "files that are too long are all listed, with the right figures" (measured: MeasuredOffice) {
  office = measured.as_drawn().without_refused()
  survey = office.survey_text()
  places = office.blocks().chunks_by(block => block.place).map(same => same[0])
  too_long = places.filter(block => office.is_too_long(block))
  if too_long.is_empty() { return }

  lines = (advice(survey) else panic("nothing is reported")).lines()
  var next = 1
  for block in too_long {
    start = "  line {office.line_of(block.place)}: P{block.place}: "
    if block.length > office.crate.length {
      (length, excess) = around(after(lines[next], start), " without a break is ")
      expect read_mm(length) == block.length
      expect read_mm(before(excess, " too long for a crate")) == block.length - office.crate.length
      next += 1
    }

    if grown([block]) > office.widest() * 10_000 {
      (length, rest) = around(after(lines[next], start), " without a break needs a shelf of ")
      (needed, widest) = around(rest, " with its growth, and the widest is ")
      expect read_mm(length) == block.length and read_mm(widest) == office.widest()
      expect read_mm(needed) == grown([block]).ceil_div(10_000 * mm) * mm
      next += 1
    }
  }

  expect next == lines.size
}
