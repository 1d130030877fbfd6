// Reading rooms, and which room a run is sent to. rooms.tests has what's printed for them.
import server/scenarios { run_command }
import ./lengths { inch }
import ./main { refused, with_tool }
import ./survey_file { complaint, parse }
import ./testing/samples { building }

const two_rooms = """
  crate: 1 m
  room 214:
  cabinet A: 1 m
  room Basement, east:
  cabinet A: 2 x 600 mm

  """

test "a room has the cabinets below it, wherever they stand, up to the next room" {
  survey = parse("""
    {two_rooms}department Sales: shared, to room 214
    run Orders: growth 0%
    cabinet B: 1 m
    ROOM Annex:\t
    from Desk: 1 in
    cabinet B: 1 m
    """)
  expect survey.rooms.map(room => room.name else "") == ["214", "Basement, east", "Annex"]
  expect survey.rooms.map(room => room.cabinets.join(" ")) == ["A", "A B", "B"]
  expect survey.rooms[1].shelves.map(shelf => (shelf.cabinet, shelf.number))
    == [(0, 1), (0, 2), (1, 1)]
  expect survey.shares().map(share => share.entries.size) == [1, 0, 0]
}

test "a run goes to its own room, or else to its department's" {
  survey = parse("""
    {two_rooms}department Sales: shared, to room Basement, east
    run Orders: growth 0%
    from Desk: 1 ft
    run Closed: growth 0%, break every 1 in, to room 214
    from Desk: 1 ft
    run Quotes: growth 0%, no breaks
    from Desk: 1 ft
    department Legal: separate
    run Wills: growth 0%,TO  Room  basement,\u{2009}EA\u{200b}ST
    from Safe: 1 ft
    """)
  expect survey.entries.map(entry => (entry.run.destination, entry.step / inch))
    == [(1, 12), (0, 1), (1, 12), (1, 12)]
  expect survey.entries[3].run.department.is_separate
}

test "a room's name is the rest of the line, even where that looks like another clause" {
  name = each("214, no breaks", "214, to room 214", "room 214")
  survey = parse("""
    {two_rooms}room {name}:
    cabinet A: 1 m
    department Sales: shared
    run Orders: growth 0%, to room {name}
    from Desk: 1 ft
    """)
  expect survey.entries[0].run.destination == 2
}

test "a room's line has a new name, and nothing after its colon" {
  expect complaint("{two_rooms}room Annex: {each("4 x 1 m", "# upstairs", ":")}\ncabinet A: 1 m")
    == "6: a room's line ends at its colon, as in 'room 214:'"
  expect complaint("{two_rooms}room basement,  EAST:\ncabinet B: 1 m")
    == "6: room basement,  EAST is already on line 4"
  expect complaint("{two_rooms}room:") == "6: expected a name before the colon"
  expect complaint("{two_rooms}cabinet a: 1 m")
    == "6: cabinet a of room Basement, east is already on line 5"
}

test "no cabinet or department comes before the first room" {
  start =
    each("cabinet A: 1 m\n", "department Sales: shared\n", "department D: shared\nrun R: growth 0%")
  expect complaint("{start}\nroom 214:\ncabinet B: 1 m")
    == "3: the first room has to come before any cabinet or department"
}

test "a room with no cabinet is refused on its own line" {
  rest =
    each("", "room West:\ncabinet A: 1 m", "room Annex: 1 m", "department D: shared, to room Annex")
  needs = "room Annex needs a cabinet below it, as in 'cabinet A: 5 x 900 mm'"
  expect complaint("{two_rooms}room Annex:\n{rest}") == "6: {needs}"
  expect complaint("room Annex:\n{rest}") == "1: {needs}"
  expect complaint("room Annex:\ncabnet A: 1 m").starts_with("2: a line begins with")
}

test "files can only be sent to a room that's given above" {
  line = each("department Sales: shared", "department Sales: shared\nrun Orders: growth 0%")
  start = "{each(two_rooms, building)}{line}"
  name = each("Annex", "Basement", "214, break every 1 in")
  expect complaint("{start}, to room {name}\nroom Annex:\ncabinet A: 1 m")
    == "{start.lines().size}: no room above this line is called '{name}'"
  expect complaint("{start}, to room") == "{start.lines().size}: expected a name after 'to room'"
  expect complaint("{start}{each(" to room 214", ", to rooms 214", ", room 214")}")
    .starts_with("{start.lines().size}: ")
}

test "where there are rooms, every run needs one, and a line of files can't name one" {
  start = "{two_rooms}department Sales: shared, to room 214\nrun Orders: growth 0%\n"
  expect complaint("{start}department Legal: separate") == "accepted"
  expect complaint("{start}department Legal: separate\nrun Wills: growth 0%")
    == "9: the run needs a room: end its line or its department's with ', to room NAME'"
  expect complaint(
    "{start}from Desk: 1 ft{each("", ", no breaks", ", break every 1 in")}, to room 214"
  ).starts_with("8: ")
}

test "a run with no room, an unknown room and a room with no cabinet are mistakes" with scenarios {
  north = "crate: 600 mm\nroom North:\n  cabinet A: 2 x 900 mm\n"
  orders = "  run Orders: growth 0%\n    from Rack: 300 mm\n"
  empty_south = "room South:\nroom West:\n  cabinet A: 1 x 900 mm\n"
  with_tool(() => {
    expect run_command("plan -", input: "{north}department Sales: shared\n{orders}") == refused(
      "line 5: the run needs a room: end its line or its department's with ', to room NAME'"
    )
    expect run_command(
      "labels -",
      input: "{north}department Sales: shared, to room Nroth\n{orders}",
    ) == refused("line 4: no room above this line is called 'Nroth'")
    expect run_command(
      "plan -",
      input: "{north}{empty_south}department Sales: shared, to room North\n{orders}",
    ) == refused("line 4: room South needs a cabinet below it, as in 'cabinet A: 5 x 900 mm'")
  })
}
