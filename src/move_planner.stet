// Plans each room by itself, and then numbers the crates through the whole move.
import ./planner { Piece }
import ./surveys { Entry, Move, Survey }

// The pieces' entries and shelves are the room's own, and their crates' numbers are the move's.
pub data RoomPlan { survey: Survey, pieces: List<Piece> }

// The files that can't be split small enough for a crate or for any shelf in their room, in the
// survey's order.
pub data TooLong { entries: List<Entry> }

// Returns a plan for each room, in the order of the rooms.
pub fn plan(move: Move) -> List<RoomPlan> {
  var rooms = plan_each(move.surveys())
  number_crates(move, edit rooms)
  rooms
}

// Each room's crates are numbered from 1.
fn plan_each(take surveys: List<Survey>) -> List<RoomPlan> {
  room_count = surveys.size
  var rooms = List<RoomPlan>(), too_long = List<Entry>()
  for survey in take surveys {
    pieces = planner.plan(survey) catch e {
      for index in e.entries { too_long.push(survey.entries[index]) }
      continue
    }

    rooms.push(RoomPlan { survey, pieces })
  }

  if rooms.size < room_count {
    too_long.sort_by_int(entry => entry.line_number)
    fail TooLong { entries: too_long }
  }

  rooms
}

// Goes through the files as the packers do, and gives each crate that they begin the next number.
fn number_crates(move: Move, edit rooms: List<RoomPlan>) {
  var next_pieces = List<Size>.filled(rooms.size, 0), crate_count: Size = 0
  var open_crate: (Size, Size)? = none  // its room, and the number that it had in that room
  for entry in move.entries {
    room = entry.run.destination
    var packed = 0
    while packed < entry.length {
      edit piece = rooms[room].pieces[next_pieces[room]]
      if open_crate != (room, piece.crate) { crate_count += 1 }
      open_crate = (room, piece.crate)
      piece.crate = crate_count
      packed = piece.to
      next_pieces[room] += 1
    }
  }
}
