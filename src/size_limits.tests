// Which surveys are too large. test/limits.sh runs the built program at the limits.
import tasks
import ./main { labels_of }
import ./survey_file { complaint }
import ./testing/buyer { add_lacking }
import ./testing/samples { sales_office }
import ./testing/small_move { SmallMove, add_to_room }
import ./testing/small_office { Small }

const too_many_shelves = "the survey is too large: it lists over 1,000,000 shelves"
const too_many_crates = "the survey is too large: its files are longer than 1,000,000 crates"

const too_much_shelving =
  "the survey is too large: its files with their growth are longer than 1,000,000 shelves"

test "a survey may list a million shelves in all, and no more" {
  between = each(", ", "\ncabinet B: ", "\nroom South:\ncabinet A: ")
  text = "crate: 1 m\nroom North:\ncabinet A: 999998 shelves of 1 m{between}2 x 1 m"
  expect complaint(text) == "accepted"
  expect complaint("{text}, 1 m") == too_many_shelves
}

test "a count of shelves is too large on its own line, however many digits it has" {
  count = each("4294967296", "9999999999", "99999999999999999999")
  expect complaint("cabinet A: {count} shelves of 1 m") == "1: {too_many_shelves}"
}

// Each 51 mm of these files takes a shelf to itself.
fn loosely_shelved(cabinets: Str, count: Int) -> Text {
  """
    crate: 1 m
    cabinet A: {cabinets}
    department Sales: shared
    run Orders: growth 0%, break every 51 mm
    from Rack: {count * 51} mm
    """
}

test "only the shelves that were lacking may take a survey over the limit" {
  expect complaint(loosely_shelved("2 x 100 mm\ncabinet B: 3 x 100 mm", 5), limit: 4) == "accepted"
  (cabinets, count) = each(
    ("2 x 100 mm\ncabinet B: 3 x 100 mm", each(4, 6)),
    ("2 x 100 mm\ncabinet B: 3 x {each(99, 101)} mm", 5),
    ("5 x 100 mm", 5),
    ("5 x 100 mm\ncabinet B: 100 mm", 6),
    ("5 x 50 mm", 1),
  )

  expect complaint(loosely_shelved(cabinets, count), limit: 4)
    == "the survey is too large: it lists over 4 shelves"
}

test "a survey that's at both limits of shelves can still have its lacking ones added" {
  cabinets = "100 mm, 999 shelves of 1 mm\ncabinet B: 1959 shelves of 100 mm"
  expect complaint(loosely_shelved(cabinets, 1960), limit: 1000) == "accepted"
}

// A room whose files come to a good part of a limit. Its other shelf is half as wide.
type Meters = Int where 0 <= it <= 1200
data Archive { widest: Small, growth: small_office.Growth, meters: Meters }
type Archives = List<Archive> where 1 <= it.size <= 3

// Each room's files are in two runs, of which only the first grows.
fn archives_text(crate: Int, archives: [Archive]) -> Text {
  var text = "crate: {crate} mm\n"
  for room, archive in archives {
    text.add("""
      room {room}:
      cabinet A: {archive.widest} mm half full, {archive.widest} mm
      department D{room}: shared, to room {room}
      run Open: growth {archive.growth.percent}%, break every 0.5 mm
      from Rack: {archive.meters} m half full
      run Closed: growth 0%
      from Rack: {archive.meters} m half full

      """)
  }

  text
}

test "a survey is refused just when its files are too long for a million crates or shelves" (
  crate: Small,
  archives: Archives,
) {
  shelves =
    archives.sum(each => (each.meters * (1000 + 5 * each.growth.percent)).ceil_div(each.widest))
  expected = if archives.sum(each => each.meters * 1000) > 1_000_000 * crate {
    too_many_crates
  } else if shelves > 1_000_000 {
    too_much_shelving
  } else {
    "accepted"
  }

  expect complaint(archives_text(crate, archives)) == expected
}

test "files may be exactly as long as a million crates or shelves, and no longer" {
  (crate, widest, meters, reason) =
    each((1, 4, 1000, too_many_crates), (4, 3, 2400, too_much_shelving))
  text = archives_text(crate, List.filled(2, Archive { widest, growth: :fast, meters: meters / 2 }))
  expect complaint(text) == "accepted"
  expect complaint("{text}from Desk: 0.000001 mm") == reason
}

test "each room's shelves are rounded up before they're added" {
  thirds = List.filled(3, Archive { widest: 3, growth: :still, meters: 1000 })
  expect complaint(archives_text(3, thirds)) == too_much_shelving
}

fn is_too_large(survey: Str, limit: Int) -> Bool {
  _ = survey_file.parse(survey, limit) catch e {
    expect e.message.starts_with("the survey is too large")
    return true
  }

  false
}

test "adding what a room lacks never makes a survey too large, but spare shelves can" (
  small: SmallMove,
) {
  move = small.with_all_breaks()
  var survey = move.survey_text(), limit = 1
  while is_too_large(survey, limit) { limit += 1 }
  for room, alone in move.surveys_alone() {
    if labels_of(alone).complaint is some(report) { survey = add_lacking(survey, room, report) }
    expect not is_too_large(survey, limit)
  }

  for room in 0..move.rooms.size { survey = add_to_room(survey, room, "cabinet Spare: 12 mm") }
  listed = survey_file.parse(survey).rooms.sum(room => room.shelves.size)
  expect is_too_large(survey, limit) == (listed > limit)
}

test "a slip that makes a survey huge is refused, before it takes much time or memory" {
  (text, reason) = each(
    (
      sales_office("from Cellar: 2 boxes, break every 1 box", "4000000000 shelves of 1 m"),
      "it lists over 1,000,000 shelves",
    ),
    (
      sales_office("from Archive: 900000 m, break every 1 mm").replace("800 mm", "1 mm"),
      "its files are longer than 1,000,000 crates",
    ),
    (
      sales_office("from Archive: 90000 m, break every 1 mm", "1 mm"),
      "its files with their growth are longer than 1,000,000 shelves",
    ),
  )

  message = tasks.isolated(limits: tasks.Limits { cpu: :total(5s), memory: 1 << 26 }, () => {
    outcome = labels_of(text) catch e { return e.message }
    "exit {outcome.exit_code}"
  })

  expect message == "the survey is too large: {reason}"
}
