// Lists what each new shelf will hold, and the totals.
import unicode
import ./lengths { Length, write_mm }
import ./planner { Piece }
import ./surveys { Survey }
import ./wording { room_rounded_down, room_rounded_up, shelf_count }

const headings: List<Text> = [
  "Cabinet", "Shelf", "Width", "Files", "Growth", "Spare", "Crates", "Holds",
]

pub fn write(survey: Survey, pieces: [Piece]) -> Text {
  var rows: List<List<Text>> = [headings], next = 0
  for index, shelf in survey.shelves {
    start = next
    while next < pieces.size and pieces[next].shelf == index { next += 1 }
    rows.push(
      row(survey.cabinets[shelf.cabinet], "{shelf.number}", shelf.width, pieces[start..next])
    )
  }

  widest = planner.widest_shelf(survey)
  for index, contents in pieces[next..].chunks_by(piece => piece.shelf) {
    rows.push(row("(lacking)", "{index + 1}", widest, contents))
  }

  table = unicode.format_table(rows, [:left, :right, :right, :right, :right, :right])
  "{table}\n{totals(survey, pieces)}"
}

fn row(cabinet: Str, number: Str, width: Length, contents: [Piece]) -> List<Text> {
  spare = planner.room_on(width) - contents.sum(piece => piece.room())
  runs = contents
    .chunks_by(piece => piece.run)
    .map(same => { "{same[0].run.department.name}: {same[0].run.name}" })
  [
    cabinet,
    number,
    write_mm(width),
    wording.total_length(contents),
    growth(contents),
    room_rounded_down(spare),
    crate_range(contents),
    runs.join("; "),
  ]
}

fn growth(pieces: [Piece]) -> Text {
  room_rounded_up(pieces.sum(piece => piece.room() - planner.room_on(piece.length())))
}

fn crate_range(pieces: [Piece]) -> Text {
  first = pieces.first() else return "none"
  last = pieces[pieces.size - 1]
  if first.crate == last.crate { "{first.crate}" } else { "{first.crate}-{last.crate}" }
}

fn totals(survey: Survey, pieces: [Piece]) -> Text {
  crates = (pieces.last()?.crate else 0).with_noun("crate")
  filled = shelf_count(pieces.chunks_by(piece => piece.shelf).size)
  shelving = write_mm(survey.shelves.sum(shelf => i128(shelf.width)))

  var text = "{wording.total_length(pieces)} of files and {growth(pieces)} of growth "
  text.add("take {crates} and {filled}.\n")
  text.add("The building has {shelf_count(survey.shelves.size)}, {shelving} in all.\n")
  text
}
