// Which lines a step refuses, where it allows breaks, and how labels give them.
import server/scenarios { CommandResult, run_command }
import ./labels
import ./main { refused, with_tool }
import ./move_planner
import ./survey_file { complaint }
import ./testing/measured_office { Boxes, Cellar, MeasuredOffice }
import ./testing/office_model { Office }
import ./testing/samples { sales_office, up_to_a_run }

// Returns the step that a line of files gets, or the survey's mistake.
fn step_of(details: Str, pile: Str = "3 boxes") -> Text {
  units = "unit box: 100 mm\nunit drawer: 500 mm\nunit pile: {pile}\nunit wall: 2 piles\n"
  text = "{units}{up_to_a_run}from Cellar: {details}"
  entry =
    (survey_file.parse(text) catch e { return e.message }).entries.first() else return "no files"
  lengths.write_mm(entry.step)
}

test "a whole number of boxes counts the boxes that are there" {
  line = each("4 half-full boxes", "4 1/2 boxes 50% full", "4 boxes half full + 2 cm + 30 mm")
  expect step_of("{line}, break every {each("3 BOXES", "3 full boxes")}") == "150 mm"
  line_of_full =
    each("2 1/2 boxes", "2 boxes + 1 box 80% full", "2 boxes + 1 box", "0 boxes + 1 cm")
  expect step_of("{line_of_full}, break every 1 box") == "100 mm"
}

test "any other step is a length of files" {
  step = each("1 box 100% full", "2 half-full boxes", "1/5 drawer", "1 box + 0 mm", "10 cm")
  expect step_of("6 in + 2 boxes half full + 1 drawer, break every {step}") == "100 mm"
  expect step_of("3 ft, break every 1 box") == "100 mm"
}

const other_boxes =
  "the step counts boxes, but this line doesn't: give it its own 'break every', or 'no breaks'"

test "a line of something else can't have a step that counts boxes, if it would get a break" {
  line = each("2 drawers half full", "1/5 drawer + 0.001 mm", "3 ft + 0 drawers")
  expect step_of("{line}, break every 1 box") == other_boxes
  expect step_of("1 drawer, break every 5 boxes") == "500 mm"
}

test "a unit breaks between its boxes only if it's a whole number of them, and alone and full" {
  expect step_of("{each("1 pile", "2 full piles", "1 1/3 piles")}, break every 2 boxes") == "200 mm"
  expect step_of("1 pile, break every 1 box", pile: "3 full boxes") == "100 mm"
  line = each("1 pile 100% full", "2 half-full piles", "1 pile + 1 pile", "1 pile + 1 mm")
  expect step_of("{line}, break every 1 box") == other_boxes
  pile = each("300 mm", "2 1/2 boxes", "3 boxes 100% full", "2 boxes + 1 box", "2 drawers")
  expect step_of("1 pile, break every 1 box", pile) == other_boxes
  expect step_of("1 wall, break every 1 box") == other_boxes
}

test "boxes that aren't in one row need lines of their own, unless there are no files" {
  line = each(
    "6 in + 2 boxes",
    "2 boxes half full + 50.001 mm",
    "1 1/2 boxes + 1 mm",
    "2 boxes 0% full + 1 mm",
  )
  expect step_of("{line}, break every 1 box")
    == "to break between boxes here, give each part its own line"
  expect step_of("{each("0 in + 0 boxes", "3 boxes 0% full")}, break every 1 box") == "no files"
}

// This goes by the boxes that are there, and not by the rule for which lines are accepted.
test "where breaks are allowed between boxes, none is inside one" (cellar: Cellar) {
  office = each(cellar.between_boxes())
  counted = office.steps()[0]?.unit.container else panic("the step counts no container")
  piles = office.files[0].measure.piles_for(counted)
  if not office_model.has_containers(piles) { return }

  survey = survey_file.parse(office.survey_text()) catch _ { return }
  step = survey.entries[0].step * (office_model.mm / lengths.mm)
  var start = 0
  for pile in piles {
    next_break = (start / step + 1) * step
    expect next_break >= start + pile.length
    start += pile.length
  }
}

fn check_refusal(office: Office) {
  text = office.survey_text()
  (place, advice) = office.refused_places().first() else {
    expect complaint(text) == "accepted"
    return
  }

  message = complaint(text)
  expect message.starts_with("{office.line_of(place)}: ") and message.ends_with(advice)
}

test "a line is refused just when its step counts boxes and it isn't a row of them, or has others" (
  cellar: Cellar,
  measured: MeasuredOffice,
) {
  for office in [measured.as_drawn()] + cellar.offices() { check_refusal(office) }
}

test "boxes that no one step would keep whole are refused" with scenarios {
  with_tool(() => {
    survey = sales_office("from Basement: 1 box half full + 2 boxes, break every 1 box")
    expect run_command("labels -", input: survey)
      == refused("line 7: to break between boxes here, give each part its own line")
  })
}

const larger_units = """
  unit wide-drawer: 36 in
  unit stack: 5 boxes 80% full
  unit tower: 4 drawers

  """

test "a step that counts boxes is refused on a line of something else" with scenarios {
  (line, step, things) = each(
    ("2 wide-drawers", "1 drawer", "drawers"),
    ("1 stack", "1 box", "boxes"),
    ("1 tower 3/4 full", "1 drawer", "drawers"),
  )

  survey =
    sales_office("{larger_units}run Quotes: growth 0%, break every {step}\nfrom Hall: {line}")
  with_tool(() => {
    expect run_command("labels -", input: survey) == refused(
      "line 11: the step counts {things}, but this line doesn't: give it its own 'break every', "
        + "or 'no breaks'"
    )
  })
}

test "movers who count the boxes on a label get the right files" (cellar: Cellar) {
  for office in cellar.offices() { labels.check_labels(office.without_refused()) }
}

test "a break in the loose files after some boxes isn't given as one more box" {
  labels.check_labels(
    Cellar {
      first: :full_boxes(:two),
      rest: [:other(:centimeters(406))],
      step: :boxes(Boxes { count: :one, fullness: :percent_full(100) }),
    }.office()
  )
}

test "three quarters of a fuller box isn't counted as a half-full box" {
  cellar = Cellar {
    first: :boxes(Boxes { count: :two, fullness: :half_full }),
    rest: [:boxes(Boxes { count: :decimal, fullness: :two_thirds_full })],
    step: :boxes(Boxes { count: :half, fullness: :half_full }),
  }

  labels.check_labels(cellar.office())
}

test "partly full boxes are counted as the movers see them" {
  survey = survey_file.parse("""
    unit box: 16 in
    crate: 16 in
    cabinet A: 1 m
    department Sales: shared
    run Orders: growth 0%
    from Cellar: 3 half-full boxes, break every 1 half-full box
    """)
  expect labels.write(move_planner.plan(survey)).lines().filter(line => line.starts_with("From"))
    == [
      "From   Cellar, the first 2 part-full boxes (406.4 mm)",
      "From   Cellar, from 2 part-full boxes to the end (203.2 mm)",
    ]
}

test "a label doesn't count full boxes where the boxes are partly full" {
  survey = survey_file.parse("""
    unit box: 15 in
    crate: 800 mm
    cabinet A: 3 m
    department Sales: shared
    run Orders: growth 0%, break every 1 box 100% full
    from Cellar: 5 boxes 80% full
    from Attic: 2 boxes + 1 box 80% full
    """)
  expect labels.write(move_planner.plan(survey)).lines().filter(line => line.starts_with("From"))
    == [
      "From   Cellar, the first 762 mm (762 mm)",
      "From   Cellar, from 762 mm to the end (762 mm)",
      "From   Attic, the first 2 boxes (762 mm)",
      "From   Attic, from 2 boxes to the end (304.8 mm)",
    ]
}

test "boxes that are partly full go into the crates whole" with scenarios {
  stdout = """
    ------------------------------------------------------------------------
    CRATE 1 of 3
    Files  Sales: Orders, 609.6 mm
    From   Basement, the first 2 part-full boxes (609.6 mm)
    To     cabinet A, shelf 1, at the left end
    ------------------------------------------------------------------------
    CRATE 2 of 3
    Files  Sales: Orders, 609.6 mm
    From   Basement, from 2 part-full boxes to 4 part-full boxes (609.6 mm)
    To     cabinet A, shelf 2, at the left end
    ------------------------------------------------------------------------
    CRATE 3 of 3
    Files  Sales: Orders, 304.8 mm
    From   Basement, from 4 part-full boxes to the end (304.8 mm)
    To     cabinet A, shelf 3, at the left end
    ------------------------------------------------------------------------

    """
  with_tool(() => {
    survey =
      sales_office("from Basement: 5 boxes 80% full, break every {each("1 box", "1 box 80% full")}")
    expect run_command("labels -", input: survey) == CommandResult { stdout }
  })
}

test "a label counts the drawers of a tower, and none that aren't there" with scenarios {
  survey = sales_office(
    larger_units + """
      from Office: 1 tower
      from Desk: 1 box
      from Hall: 2 wide-drawers, break every 1/4 drawer
      """,
    "7 shelves of 3 boxes",
  ).replace("growth 0%", "growth 0%, break every 1 drawer")
  stdout = """
    ------------------------------------------------------------------------
    CRATE 1 of 9
    Files  Sales: Orders, 660.4 mm
    From   Office, the first 1 drawer (660.4 mm)
    To     cabinet A, shelf 1, at the left end
    ------------------------------------------------------------------------
    CRATE 2 of 9
    Files  Sales: Orders, 660.4 mm
    From   Office, from 1 drawer to 2 drawers (660.4 mm)
    To     cabinet A, shelf 2, at the left end
    ------------------------------------------------------------------------
    CRATE 3 of 9
    Files  Sales: Orders, 660.4 mm
    From   Office, from 2 drawers to 3 drawers (660.4 mm)
    To     cabinet A, shelf 3, at the left end
    ------------------------------------------------------------------------
    CRATE 4 of 9
    Files  Sales: Orders, 660.4 mm
    From   Office, from 3 drawers to the end (660.4 mm)
    To     cabinet A, shelf 4, at the left end
    ------------------------------------------------------------------------
    CRATE 5 of 9
    Files  Sales: Orders, 381 mm
    From   Desk (381 mm)
    To     cabinet A, shelf 4, after crate 4, 660 mm from the left
    ------------------------------------------------------------------------
    CRATE 6 of 9
    Files  Sales: Orders, 660.4 mm
    From   Hall, the first 660.4 mm (660.4 mm)
    To     cabinet A, shelf 5, at the left end
    ------------------------------------------------------------------------
    CRATE 7 of 9
    Files  Sales: Orders, 330.2 mm
    From   Hall, from 660.4 mm to 990.6 mm (330.2 mm)
    To     cabinet A, shelf 5, after crate 6, 660 mm from the left
    ------------------------------------------------------------------------
    CRATE 8 of 9
    Files  Sales: Orders, 660.4 mm
    From   Hall, from 990.6 mm to 1651 mm (660.4 mm)
    To     cabinet A, shelf 6, at the left end
    ------------------------------------------------------------------------
    CRATE 9 of 9
    Files  Sales: Orders, 177.8 mm
    From   Hall, from 1651 mm to the end (177.8 mm)
    To     cabinet A, shelf 6, after crate 8, 660 mm from the left
    ------------------------------------------------------------------------

    """
  with_tool(() => {
    expect run_command("labels -", input: survey) == CommandResult { stdout }
  })
}

test "drawers may be counted as full or half full" with scenarios {
  survey = sales_office(
    """
      from Room 4: 3 half full drawers + 6 in
      from Room 5: 2 full drawers
      run Quotes: growth 10%, break every 1/4 drawer
      from Room 5: 2 drawers 3/4 full
      """,
    "4 shelves of 1.2 m",
  ).replace("growth 0%", "growth 0%, break every 1 drawer")
  stdout = """
    ------------------------------------------------------------------------
    CRATE 1 of 6
    Files  Sales: Orders, 660.4 mm
    From   Room 4, the first 2 part-full drawers (660.4 mm)
    To     cabinet A, shelf 1, at the left end
    ------------------------------------------------------------------------
    CRATE 2 of 6
    Files  Sales: Orders, 482.6 mm
    From   Room 4, from 2 part-full drawers to the end (482.6 mm)
    To     cabinet A, shelf 1, after crate 1, 660 mm from the left
    ------------------------------------------------------------------------
    CRATE 3 of 6
    Files  Sales: Orders, 660.4 mm
    From   Room 5, the first 1 drawer (660.4 mm)
    To     cabinet A, shelf 2, at the left end
    ------------------------------------------------------------------------
    CRATE 4 of 6
    Files  Sales: Orders, 660.4 mm
    From   Room 5, from 1 drawer to the end (660.4 mm)
    To     cabinet A, shelf 3, at the left end
    ------------------------------------------------------------------------
    CRATE 5 of 6
    Files  Sales: Quotes, 330.2 mm
    From   Room 5, the first 330.2 mm (330.2 mm)
    To     cabinet A, shelf 3, after crate 4, 660 mm from the left
    ------------------------------------------------------------------------
    CRATE 6 of 6
    Files  Sales: Quotes, 660.4 mm
    From   Room 5, from 330.2 mm to the end (660.4 mm)
    To     cabinet A, shelf 4, at the left end
    ------------------------------------------------------------------------

    """
  with_tool(() => {
    expect run_command("labels -", input: survey) == CommandResult { stdout }
    unclear = sales_office("from Room 4: 2 1/2 full drawers, break every 2 in")
    expect run_command("plan -", input: unclear) == refused(
      "line 7: that could mean two things: write as in '2 1/2 drawers' or '2 drawers 1/2 full'"
    )
  })
}
