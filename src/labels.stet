// Writes a label for each crate, with where its files come from and where they go.
import ./lengths { write_mm }
import ./planner { Piece }
import ./surveys { Survey }
import ./wording

const cut_line = "-".repeat(72)

pub fn write(survey: Survey, pieces: [Piece]) -> Text {
  proved require every piece in pieces { piece.shelf < survey.shelves.size }

  last = pieces.last() else return ""
  var text = ""
  for on_shelf in pieces.chunks_by(piece => piece.shelf) {
    // A run's files stand together, and the room for their growth comes after them.
    var run_start: i128 = 0
    for run in on_shelf.chunks_by(piece => piece.run) {
      var position = run_start
      for crate in run.chunks_by(piece => piece.crate) {
        text.add(label(survey, crate, last.crate, position))
        position += planner.room_on(crate.sum(piece => piece.length()))
      }

      run_start += run.sum(piece => piece.room())
    }
  }

  text + cut_line + "\n"
}

// `position` is the room between the left end of the shelf and this crate's files.
fn label(survey: Survey, crate: [Piece], crate_count: Size, position: i128) -> Text {
  first = crate[0]
  department = first.run.department
  shelf = survey.shelves[first.shelf]

  var text = "{cut_line}\nCRATE {first.crate} of {crate_count}\n"
  text.add("Files  {department.name}{if department.is_separate { " (separate)" } else { "" }}: ")
  text.add("{first.run.name}, {wording.total_length(crate)}\n")
  for index, piece in crate {
    heading = if index == 0 { "From" } else { "then" }
    text.add("{heading}   {wording.origin(survey, piece)} ({write_mm(piece.length())})\n")
  }

  text.add("To     cabinet {survey.cabinets[shelf.cabinet]}, shelf {shelf.number}, ")
  if position == 0 {
    text.add("at the left end\n")
  } else {
    text.add("after crate {first.crate - 1}, {wording.room_rounded_down(position)} from the left\n")
  }

  text
}
