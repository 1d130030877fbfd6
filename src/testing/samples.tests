// Surveys, and beginnings of surveys, that the tests of several subjects use.

pub const rooms_example: Str = embed "../../examples/rooms.txt"

pub const building = "crate: 1 m\ncabinet A: 900 mm\n"
pub const up_to_a_run = "{building}department Legal: separate\nrun Wills: growth 0%\n"

// Returns a survey whose files begin on line 7.
pub fn sales_office(files: Str, shelves: Str = "3 x 900 mm") -> Text {
  """
    unit drawer: 26 in
    unit box: 15 in
    crate: 800 mm
    cabinet A: {shelves}
    department Sales: shared
    run Orders: growth 0%
    {files}
    """
}

pub const three_rooms = """
  crate: 500 mm
  room North:
  cabinet A: 2 x 600 mm
  cabinet B: 600 mm
  room Store:
  cabinet A: 2 x 2 m
  room South:
  cabinet A: 2 x 900 mm
  cabinet B: 900 mm

  """

pub const projects = """
  crate: 500 mm, mixed
  cabinet A: 2 x 900 mm
  department Design: shared
    run Bridge: growth 50%
      from Desk 1: 120 mm
      from Desk 2: 80 mm
    run Depot: growth 10%
      from Desk 3: 100 mm
    run School: growth 0%, break every 100 mm
      from Rack: 600 mm
    run Tower: growth 0%
      from Chest: 150 mm
  department Sales: shared
    run Quotes: growth 0%
      from Tray: 50 mm
  """
