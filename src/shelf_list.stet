// Lists what each new shelf will hold, and the totals.
import unicode
import ./lengths { Length, write_mm }
import ./move_planner { RoomPlan }
import ./planner { Piece }
import ./surveys { Room }
import ./wording { room_rounded_down, room_rounded_up, shelf_count }

const headings: List<Text> = [
  "Cabinet", "Shelf", "Width", "Files", "Growth", "Spare", "Crates", "Holds",
]

pub fn write(plans: [RoomPlan]) -> Text {
  // A survey without rooms has one table, and no headings.
  if plans is [only] and only.share.room.name is none {
    return "{shelf_table(only.share.room, only.pieces)}\n{totals(plans, "building")}"
  }

  var text = ""
  for index, plan in plans {
    name = plan.share.room.name else panic("where a survey has rooms, they all have names")
    text.add("Room {name}\n{shelf_table(plan.share.room, plan.pieces)}\n")
    text.add("{totals(plans[index..index + 1], "room")}\n")
  }

  text + "Whole move\n{totals(plans, "building")}"
}

fn shelf_table(room: Room, pieces: [Piece]) -> Text {
  var rows: List<List<Text>> = [headings], next = 0
  for index, shelf in room.shelves {
    start = next
    while next < pieces.size and pieces[next].shelf == index { next += 1 }
    rows.push(row(room.cabinets[shelf.cabinet], "{shelf.number}", shelf.width, pieces[start..next]))
  }

  widest = planner.widest_shelf(room.shelves)
  for index, contents in pieces[next..].chunks_by(piece => piece.shelf) {
    rows.push(row("(lacking)", "{index + 1}", widest, contents))
  }

  unicode.format_table(rows, [:left, :right, :right, :right, :right, :right])
}

fn row(cabinet: Str, number: Str, width: Length, contents: [Piece]) -> List<Text> {
  spare = planner.room_on(width) - contents.sum(piece => piece.room())
  runs = contents
    .chunks_by(piece => piece.run)
    .map(same => { "{same[0].run.department.name}: {same[0].run.name}" })
  [
    cabinet,
    number,
    write_mm(width),
    wording.total_length(contents),
    room_rounded_up(growth_of(contents)),
    room_rounded_down(spare),
    crate_ranges(contents),
    runs.join("; "),
  ]
}

fn growth_of(pieces: [Piece]) -> i128 {
  pieces.sum(piece => piece.room() - planner.room_on(piece.length()))
}

// Joins consecutive numbers, as in "1-2, 5".
fn crate_ranges(pieces: [Piece]) -> Text {
  if pieces.is_empty() { return "none" }

  var text = "", first = pieces[0].crate
  for index, piece in pieces {
    next = pieces.get(index + 1)?.crate
    if next == piece.crate or next == piece.crate + 1 { continue }
    text.add(if first == piece.crate { "{first}" } else { "{first}-{piece.crate}" })
    first = next else break
    text.add(", ")
  }

  text
}

// `place` is what these rooms make up, as in "The room has".
fn totals(plans: [RoomPlan], place: Str) -> Text {
  files = write_mm(plans.sum(plan => plan.pieces.sum(piece => i128(piece.length()))))
  growth = room_rounded_up(plans.sum(plan => growth_of(plan.pieces)))
  crates = plans.sum(plan => plan.pieces.chunks_by(piece => piece.crate).size).with_noun("crate")
  filled = shelf_count(plans.sum(plan => plan.pieces.chunks_by(piece => piece.shelf).size))
  shelves = shelf_count(plans.sum(plan => plan.share.room.shelves.size))
  shelving = write_mm(plans.sum(plan => plan.share.room.shelves.sum(shelf => i128(shelf.width))))

  var text = "{files} of files and {growth} of growth take {crates} and {filled}.\n"
  text.add("The {place} has {shelves}, {shelving} in all.\n")
  text
}
