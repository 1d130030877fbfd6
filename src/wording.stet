// Phrases that the labels and the reports share.
import ./lengths { mm }
import ./planner { Piece }
import ./surveys { RoomShare }

// Says where a piece's files are in the old office, as in "Rack 1, from 2 ft to 4 ft".
pub fn origin(share: RoomShare, piece: Piece) -> Text {
  entry = share.entries[piece.entry]
  from = entry.step_unit.write(piece.from)
  to = entry.step_unit.write(piece.to)
  match (piece.from == 0, piece.to == entry.length) {
    (true, true) => entry.origin
    (true, false) => "{entry.origin}, the first {to}"
    (false, false) => "{entry.origin}, from {from} to {to}"
    (false, true) => "{entry.origin}, from {from} to the end"
  }
}

pub fn total_length(pieces: [Piece]) -> Text {
  lengths.write_mm(pieces.sum(piece => i128(piece.length())))
}

// Room is shown in whole millimeters. What's needed is rounded up, and what's free is rounded down.
pub fn room_rounded_up(room: i128) -> Text { room_rounded_down(room + planner.room_on(mm) - 1) }

pub fn room_rounded_down(room: i128) -> Text { "{room / planner.room_on(mm)} mm" }

pub fn shelf_count(count: Int) -> Text { count.with_noun("shelf", "shelves") }
