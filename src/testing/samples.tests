// Surveys, and beginnings of surveys, that the tests of several subjects use.

pub const building = "crate: 1 m\ncabinet A: 900 mm\n"
pub const up_to_a_run = "{building}department Legal: separate\nrun Wills: growth 0%\n"

// Returns a survey whose files begin on line 7.
pub fn sales_office(files: Str, shelves: Str = "3 x 900 mm") -> Text {
  """
    unit drawer: 26 in
    unit box: 15 in
    crate: 800 mm
    cabinet A: {shelves}
    department Sales: shared
    run Orders: growth 0%
    {files}
    """
}
