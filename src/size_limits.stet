// Finds a survey that's too large. One slip in a count or a length could otherwise have the planner
// take all of the machine's memory.
import ./planner
import ./surveys { Move }

// The most shelves that a survey may list, and the most crates or shelves that its files may fill.
pub const limit = 1_000_000

pub table Excess | subject: Str                                  | noun: Str {
  listed         | "it lists over"                               | "shelves"
  crates         | "its files are longer than"                   | "crates"
  shelving       | "its files with their growth are longer than" | "shelves"
}

pub fn Excess.message(self) -> Text {
  "the survey is too large: {@subject} {limit.with_commas()} {@noun}"
}

pub fn find_excess(move: Move) -> Excess? {
  if move.entries.sum(entry => i128(entry.length)) > i128(move.crate_length) * limit {
    return :crates
  }

  if length_in_shelves(move) > limit { :shelving } else { none }
}

// Counts each room's grown files in its own widest shelves, rounded up.
fn length_in_shelves(move: Move) -> i128 {
  var needed = List<i128>.filled(move.rooms.size, 0), count: i128 = 0
  for entry in move.entries {
    needed[entry.run.destination] += planner.room_for(entry.length, entry.run.value)
  }

  for index, room in move.rooms {
    on_one = planner.room_on(planner.widest_shelf(room.shelves))
    count += (needed[index] + on_one - 1) / on_one
  }

  count
}
