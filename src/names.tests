import server/scenarios { run_command }
import ./main { refused, with_tool }
import ./survey_file { complaint, parse }
import ./testing/samples { building, sales_office, up_to_a_run }

test "a name can't be used twice, however it's typed" {
  expect complaint("cabinet North 1: 1 m\ncabinet NORTH  1: 1 m")
    == "2: cabinet NORTH  1 is already on line 1"
  expect complaint("{up_to_a_run}department legal: shared")
    == "5: department legal is already on line 3"
  expect complaint("{up_to_a_run}run Wills: growth 1%")
    == "5: run Wills of Legal is already on line 4"
}

test "names that look the same are the same" {
  name = each("A\u{202f}1", "A\u{2009}1", "A 1\u{200b}")
  expect complaint("cabinet A 1: 1 m\ncabinet {name}: 1 m").ends_with(" is already on line 1")
}

test "no kind of space or invisible character makes a new name" {
  (start, details) = each(
    ("cabinet", "1 m"),
    ("department", "shared"),
    ("department Legal: shared\nrun", "growth 0%"),
    ("department Legal: shared\nrun Wills: growth 0%\nfrom", "1 in"),
  )

  first = "{start} North 1: {details}\n{start.lines().last() else start}"
  for code in 0..=0x10ffff {
    c = Char.of(u32(code)) else continue
    if c.is_unsafe_to_print() { continue }  // These are refused anywhere.
    names: List<Text> = if c.is_space() {
      ["North{c}1", "North {c}1", "{c}North 1{c}"]
    } else if unicode.is_default_ignorable(c) {
      ["Nor{c}th 1", "North {c} 1", "{c} North 1{c}"]
    } else {
      continue
    }

    for name in names {
      expect complaint("{first} {name}: {details}").contains(" is already on ")
    }
  }
}

// There are so few places that they're often repeated.
type Place = desk | safe | rack | tray
type NextLine = files(Place, is_empty: Bool, is_in_capitals: Bool) | new_run | new_department

test "a run names each place once, and other runs may name it again" (lines: List<NextLine>) {
  var text = up_to_a_run, in_run = List<(Place, Int)>(), entries = 0
  for line in lines {
    number = text.lines().size + 1
    match line {
      :files(place, is_empty, is_in_capitals) => {
        name = if is_in_capitals { place.name.upper_ascii() } else { copy place.name }
        next = "from {name}: {if is_empty { 0 } else { 1 }} in\n"
        if in_run.first_where(earlier => earlier.0 == place) is some((_, first)) {
          expect complaint(text + next) == "{number}: place {name} is already on line {first}"
          continue
        }

        text.add(next)
        in_run.push((place, number))
        if not is_empty { entries += 1 }
      }
      :new_run => text.add("run R{number}: growth 0%\n")
      :new_department => text.add("department D{number}: shared\nrun Wills: growth 0%\n")
    }

    if line is :new_run | :new_department { in_run.clear() }
  }

  expect parse(text).entries.size == entries
}

test "runs of different departments aren't taken for one another" {
  expect complaint("""
    {building}department Trustees: shared
    run Minutes of Board: growth 0%
    department Board of Trustees: shared
    run Minutes: growth 0%
    """)
    == "accepted"
}

test "a line that's pasted twice isn't counted twice" with scenarios {
  survey = sales_office("""
    from Room 4, drawer 1: 1 drawer
    from Room 4, drawer 2: 1 drawer
    from room 4,  Drawer 1: 1 drawer
    """)
  with_tool(() => {
    expect run_command("plan -", input: survey)
      == refused("line 9: place room 4,  Drawer 1 is already on line 7")
  })
}
