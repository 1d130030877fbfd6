// Writes a label for each crate, with where its files come from and where they go.
import ./lengths { write_mm }
import ./planner { Piece }
import ./rules
import ./surveys { Survey }
import ./wording

const cut_line = "-".repeat(72)

pub fn write(survey: Survey, pieces: [Piece]) -> Text {
  proved require rules.is_arrangement(survey, pieces)
  proved require every piece in pieces { piece.shelf < survey.shelves.size }

  last = pieces.last() else return ""
  positions = find_positions(survey, pieces)
  var text = "", first = 0
  for crate in pieces.chunks_by(piece => piece.crate) {
    text.add(label(survey, crate, last.crate, positions[first]))
    first += crate.size
  }

  text + cut_line + "\n"
}

// Returns the room between the left end of its shelf and each piece. A run's files stand together,
// and the room for their growth comes after them.
fn find_positions(survey: Survey, pieces: [Piece]) -> List<i128> {
  proved require rules.is_arrangement(survey, pieces)
  claim rules.stands_in_place(pieces, result)

  // Nobody is sent to a spot where the files would overhang the shelf, today or once they've grown.
  claim every i, piece in pieces {
    0 <= result[i]
      and result[i] + rules.grown(piece.to - piece.from, piece.run.growth)
        <= rules.width_at(survey.shelves, piece.shelf) * 10_000
  }

  var positions = List<i128>(), files_end: i128 = 0, growth_end: i128 = 0
  for index, piece in pieces {
    invariant rules.stands_in_place(pieces[..index], positions)
    invariant every i in 0..index {
      0 <= positions[i] <= rules.shelf_load(pieces[..i], pieces[i].shelf)
    }

    invariant 0 <= files_end <= growth_end
    invariant if index > 0 {
      files_end == positions[index - 1] + (pieces[index - 1].to - pieces[index - 1].from) * 10_000
        and growth_end == rules.shelf_load(pieces[..index], pieces[index - 1].shelf)
    }

    if index == 0 or pieces[index - 1].shelf != piece.shelf {
      files_end = 0
      growth_end = 0
    } else if pieces[index - 1].run != piece.run {
      files_end = growth_end
    }

    positions.push(files_end)
    files_end += planner.room_on(piece.length())
    growth_end += piece.room()
  }

  prove every i, piece in pieces {
    positions[i] + rules.grown(piece.to - piece.from, piece.run.growth)
      <= rules.width_at(survey.shelves, piece.shelf) * 10_000
  } by {
    planner.fits_so_far(survey, pieces, i)
  }

  positions
}

// `position` is the room between the left end of the shelf and this crate's files.
fn label(survey: Survey, crate: [Piece], crate_count: Size, position: i128) -> Text {
  first = crate[0]
  department = first.run.department
  shelf = survey.shelves[first.shelf]

  var text = "{cut_line}\nCRATE {first.crate} of {crate_count}\n"
  text.add("Files  {department.name}{if department.is_separate { " (separate)" } else { "" }}: ")
  text.add("{first.run.name}, {wording.total_length(crate)}\n")
  for index, piece in crate {
    heading = if index == 0 { "From" } else { "then" }
    text.add("{heading}   {wording.origin(survey, piece)} ({write_mm(piece.length())})\n")
  }

  text.add("To     cabinet {survey.cabinets[shelf.cabinet]}, shelf {shelf.number}, ")
  if position == 0 {
    text.add("at the left end\n")
  } else {
    text.add("after crate {first.crate - 1}, {wording.room_rounded_down(position)} from the left\n")
  }

  text
}
