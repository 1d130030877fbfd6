// What the planner knows about a move: the files, the crates and the new shelves.
import ./lengths { PositiveLength, Unit }
import ./rules

pub data Department { name: Text, is_separate: Bool }

// Growth is counted in hundredths of a percent.
pub type Growth = u32
pub const hundred_percent = 10_000

// An ordered series of files, such as contracts from A to Z. `destination` is an index into the
// survey's rooms.
pub data Run {
  department: Department,
  name: Text,
  growth: Growth,
  destination: Size,
  follows_other_room: Bool,  // The files just before it in the survey go to another room.
}

// The files at one place in the old office, which are one line of the survey. They may be split at
// each multiple of `step` from their start, and nowhere else. If they can't be split, `step` is at
// least their length.
pub data Entry {
  run: Frozen<Run>,
  origin: Text,
  line_number: Size,
  length: PositiveLength,
  step: PositiveLength,
  step_unit: Frozen<Unit>,  // Labels give the points where it's split in this unit.
}

// `cabinet` is an index into the room's cabinets, and `number` counts from 1 in that cabinet.
pub data Shelf { cabinet: Size, number: Size, width: PositiveLength }

// These are in the order that they're filled, so a cabinet's shelves are next to each other.
pub type Shelves = List<Shelf> where every i in 1..it.size { it[i - 1].cabinet <= it[i].cabinet }

// A survey that gives no rooms has just one, with no name.
pub data Room { name: Text?, cabinets: List<Text>, shelves: Shelves }

// The whole of a survey file. The entries are in filing order, whichever rooms they go to.
pub data Survey {
  crate_length: PositiveLength,
  is_mixed: Bool,  // A department's runs may share a crate.
  rooms: List<Room>,
  entries: List<Entry>,
} where every entry in entries { entry.run.destination < rooms.size }

// One room's cabinets and the files that are sent to it, as if they were the whole survey.
pub data RoomShare {
  room: Room,
  crate_length: PositiveLength,
  is_mixed: Bool,
  entries: List<Entry>,  // in filing order
}

// Returns each room's share, in the order of the rooms.
pub fn Survey.shares(self) -> List<RoomShare> {
  claim result.size == @rooms.size
  claim every room, share in result { rules.is_share_of(self, room, share) }

  var shares = @rooms.map(room => {
    RoomShare { room, crate_length: @crate_length, is_mixed: @is_mixed, entries: [] }
  })

  for index, entry in @entries {
    // Each room has its share of the entries so far.
    invariant every room, share in shares {
      rules.has_room(self, room, share)
        and identical(share.entries, rules.sent_to(@entries[..index], room))
    }

    shares[entry.run.destination].entries.push(entry)
  }

  shares
}
