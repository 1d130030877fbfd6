// Writes a label for each crate, with where its files come from and where they go.
part proofs/labels

import ./lengths { write_mm }
import ./move_planner { RoomPlan }
import ./planner { Piece }
import ./rules
import ./surveys { RoomShare, Survey }
import ./wording

const cut_line = "-".repeat(72)

// `positions` has the room between the left end of the shelf and each of the pieces. `previous` is
// the number of the last crate before it that goes to the same room.
data Crate { share: read RoomShare, pieces: [Piece], positions: [i128], previous: Size }

pub fn write(plans: [RoomPlan]) -> Text {
  proved require every plan in plans { rules.is_arrangement(plan.share, plan.pieces) }
  proved require every plan in plans {
    every piece in plan.pieces { piece.shelf < plan.share.room.shelves.size }
  }

  positions_by_room = plans.map(plan => find_positions(plan.share, plan.pieces))
  var crates = List<Crate>()
  for index, plan in plans {
    var first = 0, previous: Size = 0
    for pieces in plan.pieces.chunks_by(piece => piece.crate) {
      positions = positions_by_room[index][first..first + pieces.size]
      crates.push(Crate { share: plan.share, pieces, positions, previous })
      first += pieces.size
      previous = pieces[0].crate
    }
  }

  if crates.is_empty() { return "" }
  crates.sort_by_int(crate => crate.pieces[0].crate)

  var text = ""
  for crate in crates { text.add(label(crate, crates.size)) }
  text.add("{cut_line}\n")
  text
}

// Returns the room between the left end of its shelf and each piece. A run's files stand together,
// and the room for their growth comes after them.
fn find_positions(share: RoomShare, pieces: [Piece]) -> List<i128> {
  proved require rules.is_arrangement(share, pieces)
  claim rules.stands_in_place(pieces, result)

  // Rule 4: nobody is sent to a spot where the files would overhang the shelf, today or once
  // they've grown.
  claim every i, piece in pieces {
    0 <= result[i]
      and result[i] + rules.grown(piece.to - piece.from, piece.run.growth)
        <= rules.width_at(share.room.shelves, piece.shelf) * 10_000
  }

  var positions = List<i128>(), files_end: i128 = 0, growth_end: i128 = 0
  for index, piece in pieces {
    invariant rules.stands_in_place(pieces[..index], positions)
    invariant every i in 0..index {
      0 <= positions[i] <= rules.shelf_load(pieces[..i], pieces[i].shelf)
    }

    invariant 0 <= files_end <= growth_end
    invariant if index > 0 {
      files_end == positions[index - 1] + (pieces[index - 1].to - pieces[index - 1].from) * 10_000
        and growth_end == rules.shelf_load(pieces[..index], pieces[index - 1].shelf)
    }

    if index == 0 or pieces[index - 1].shelf != piece.shelf {
      files_end = 0
      growth_end = 0
    } else if pieces[index - 1].run != piece.run {
      files_end = growth_end
    }

    positions.push(files_end)
    files_end += planner.room_on(piece.length())
    growth_end += piece.room()
  }

  prove every i, piece in pieces {
    positions[i] + rules.grown(piece.to - piece.from, piece.run.growth)
      <= rules.width_at(share.room.shelves, piece.shelf) * 10_000
  } by {
    planner.fits_so_far(share, pieces, i)
  }

  positions
}

fn label(crate: Crate, crate_count: Size) -> Text {
  Crate { share, pieces, positions, previous } = crate
  var text = "{cut_line}\nCRATE {pieces[0].crate} of {crate_count}\n", first = 0
  for of_run in pieces.chunks_by(piece => piece.run) {
    add_files(edit text, share, of_run)
    shelf = share.room.shelves[of_run[0].shelf]
    text.add("To     ")
    if share.room.name is some(name) { text.add("room {name}, ") }
    text.add("cabinet {share.room.cabinets[shelf.cabinet]}, shelf {shelf.number}, ")
    if positions[first] == 0 {
      text.add("at the left end\n")
    } else {
      if first == 0 {
        text.add("after crate {previous}")
      } else {
        text.add("after the files above")
      }

      text.add(", {wording.room_rounded_down(positions[first])} from the left\n")
    }

    first += of_run.size
  }

  text
}

// Adds the lines that say whose files these pieces of one run are, and where they come from.
fn add_files(edit text: Text, share: RoomShare, pieces: [Piece]) {
  run = pieces[0].run
  department = run.department
  text.add("Files  {department.name}{if department.is_separate { " (separate)" } else { "" }}: ")
  text.add("{run.name}, {wording.total_length(pieces)}\n")
  for index, piece in pieces {
    heading = if index == 0 { "From" } else { "then" }
    text.add("{heading}   {wording.origin(share, piece)} ({write_mm(piece.length())})\n")
  }
}

// Rule 9: mixing the crates moves no file to another shelf, or to another spot on its shelf.
pub proof fn mixing_moves_no_file(survey: Survey, mixed: Survey, room: Size) {
  require rules.differ_only_in_mixing(survey, mixed), room < survey.rooms.size
  claim if move_planner.plan(survey) returns plans
      and move_planner.plan(mixed) returns again
      and find_positions(plans[room].share, plans[room].pieces) returns positions
      and find_positions(again[room].share, again[room].pieces) returns mixed_positions {
    rules.stand_alike(plans[room].pieces, positions, again[room].pieces, mixed_positions)
  }

  if move_planner.plan(survey) returns plans
      and move_planner.plan(mixed) returns again
      and find_positions(plans[room].share, plans[room].pieces) returns positions
      and find_positions(again[room].share, again[room].pieces) returns mixed_positions {
    best_plans_stand_alike(
      plans[room].share,
      plans[room].pieces,
      positions,
      again[room].pieces,
      mixed_positions,
    )
  }
}
