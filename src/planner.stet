// Decides which crate and which shelf each part of one room's files goes to.
//
// Shelves and crates are filled in order, each as far as the rules allow. That reaches the end of
// the files soonest, since stopping early on one shelf never leaves less for the ones after it.
part proofs/planner, proofs/fewest_shelves

import ./lengths { Length, PositiveLength }
import ./rules
import ./surveys { Department, Entry, RoomShare, Run, Shelf, hundred_percent }

// The files between two points of an entry, which travel together. `entry` and `shelf` are indexes
// into a room's share, and crates count from 1. A shelf past the end of the list is one that the
// room lacks. It's as wide as the widest that it has.
pub data Piece { entry: Size, run: Frozen<Run>, from: Length, to: Length, crate: Size, shelf: Size }

pub fn Piece.length(self) -> Int { @to - @from }

pub fn Piece.room(self) -> i128 { room_for(@length(), @run.value) }

// The entries that can't be split small enough for a crate or for any shelf in their room, in the
// survey's order.
pub data TooLong { entries: List<Entry> }

// Returns the room that files take once they have grown. Room is counted in ten-thousandths of a
// tick, so that growth is exact too.
pub fn room_for(length: Int, run: Run) -> i128 {
  i128(length) * (hundred_percent + Int(run.growth))
}

pub fn room_on(width: Length) -> i128 { i128(width) * hundred_percent }

pub fn longest_block(entry: Entry) -> PositiveLength { min(entry.step, entry.length) }

pub fn widest_shelf(shelves: [Shelf]) -> Length {
  claim every shelf in shelves { shelf.width <= result }
  claim result == 0 or any shelf in shelves { shelf.width == result }
  claim result == rules.widest(shelves)

  var widest: Length = 0
  for shelf in shelves { widest = max(widest, shelf.width) }
  widest
}

fn can_move(entry: Entry, crate_length: Length, widest: Length) -> Bool {
  block = longest_block(entry)
  block <= crate_length and room_for(block, entry.run.value) <= room_on(widest)
}

pub fn may_share_cabinet(a: Department, b: Department) -> Bool {
  a == b or not (a.is_separate or b.is_separate)
}

// `run` is the run of the next files after those of `before`. A crate doesn't skip over files for
// another room, or the move's crates wouldn't hold the files in order.
fn may_share_crate(share: RoomShare, before: Run, run: Run) -> Bool {
  before == run
    or (share.is_mixed and before.department == run.department and not run.follows_other_room)
}

// Returns the pieces in filing order.
pub fn plan(share: RoomShare) -> List<Piece> {
  claim terminates
  claim succeeds == every entry in share.entries { rules.is_movable(share, entry) }

  // Rules 1 and 10: the files are in order, and a crate's files belong together.
  claim if succeeds {
    rules.covers_up_to(share.entries, result, share.entries.size, 0)
      and rules.keeps_order(result, share.is_mixed)
      and rules.numbers_crates(result)
  }

  // Rule 2: nothing is lost or gained.
  claim if succeeds {
    rules.total_length(result) == share.entries.sum(entry => entry.length)
  }

  // Rule 3: no crate is overfilled.
  claim if succeeds {
    every crate: Int { rules.crate_load(result, crate) <= share.crate_length }
  }

  // Rule 4: no shelf is overfilled once its files have grown.
  claim if succeeds { rules.fits_shelves(share.room.shelves, result) }

  // However growth is counted, nobody arrives with files that are too long for their shelf today.
  claim if succeeds {
    every index, shelf in share.room.shelves { rules.length_on_shelf(result, index) <= shelf.width }
  }

  // Rule 5: files are only split at permitted breaks.
  claim if succeeds {
    every piece in result { rules.is_permitted_part(share.entries, piece) }
  }

  // Rule 6: a separate department has its cabinets to itself.
  claim if succeeds { rules.keeps_apart(share.room.shelves, result) }

  // Rule 7 rests on this: no shelf is wasted, and no arrangement needs fewer. It also includes
  // covers_up_to, fits_shelves, is_permitted_part and keeps_apart, as one term for callers to pass
  // on. Those are claimed above as well, so that each rule has a claim of its own.
  claim if succeeds { rules.is_best_arrangement(share, result) }

  widest = widest_shelf(share.room.shelves)
  too_long = share.entries.filter(entry => not can_move(entry, share.crate_length, widest))
  if not too_long.is_empty() { fail TooLong { entries: too_long } }

  var packer = Packer {}
  for index, entry in share.entries {
    invariant is_sound(packer, share)

    // The pieces so far are exactly the entries before this one.
    invariant rules.covers_up_to(share.entries, packer.pieces, index, 0)
    invariant rules.total_length(packer.pieces) == share.entries[..index].sum(each => each.length)

    var from: Length = 0
    while from < entry.length {
      invariant is_sound(packer, share)
      invariant from == entry.length or (from < entry.length and from % entry.step == 0)
      invariant if from == entry.length {
        rules.covers_up_to(share.entries, packer.pieces, index + 1, 0)
      } else {
        rules.covers_up_to(share.entries, packer.pieces, index, from)
      }

      invariant rules.total_length(packer.pieces)
        == share.entries[..index].sum(each => each.length) + from

      piece = packer.add_piece(share, widest, index, from)
      from = piece.to
    }
  }

  prove every index, shelf in share.room.shelves {
    rules.length_on_shelf(packer.pieces, index) <= shelf.width
  } by {
    growth_only_adds(packer.pieces, index)
  }

  proof wasting_none_needs_fewest(share, packer.pieces)
  take packer.pieces
}

type Packer {
  pieces: List<Piece> = [],
  in_crate: Length = 0,  // the length of the files in the last crate
  on_shelf: i128 = 0,    // the room that's taken on the last shelf
}

// Adds and returns the longest piece of an entry that can start at `from`.
fn Packer.add_piece(
  edit self,
  share: RoomShare,
  widest: Length,
  index: Size,
  from: Length,
) -> Piece {
  proved require is_sound(self, share), index < share.entries.size
  proved require widest == rules.widest(share.room.shelves)
  proved require from < share.entries[index].length and from % share.entries[index].step == 0
  proved require can_move(share.entries[index], share.crate_length, widest)
  claim terminates
  claim is_sound(self, share) and @pieces == old @pieces + [result]
  claim result.entry == index
    and result.from == from
    and rules.is_permitted_part(share.entries, result)

  entry = share.entries[index]
  block = min(entry.step, entry.length - from)
  last = @pieces.last()
  (shelf, on_shelf) = find_shelf(share, widest, last, @on_shelf, entry.run.value, block)

  // A crate holds files for one shelf, so that it's unpacked in one place.
  is_same_crate = last is some(before)
    and before.shelf == shelf
    and may_share_crate(share, before.run.value, entry.run.value)
    and @in_crate + block <= share.crate_length
  last_crate = last?.crate else 0
  crate = if is_same_crate { last_crate } else { last_crate + 1 }
  in_crate = if is_same_crate { @in_crate } else { 0 }

  free_room = room_on(width_of(share, widest, shelf)) - on_shelf
  to = find_end(entry, from, share.crate_length - in_crate, free_room)
  piece = Piece { entry: index, run: entry.run, from, to, crate, shelf }

  proof adding_fits_crate(share, @pieces, piece, in_crate)
  proof adding_fits_shelf(share.room.shelves, @pieces, piece, on_shelf)
  proof adding_keeps_apart(share.room.shelves, @pieces, piece)
  proof adding_wastes_no_shelf(share, @pieces, piece, @on_shelf)
  @pieces.push(piece)
  @in_crate = in_crate + piece.length()
  @on_shelf = on_shelf + piece.room()
  piece
}

// Returns the first shelf that can take a block of a run's files after the piece `last`, and the
// room that's already taken on it. `taken` is the room that's taken on the shelf of `last`.
fn find_shelf(
  share: RoomShare,
  widest: Length,
  last: Piece?,
  taken: i128,
  run: Run,
  block: Int,
) -> (Size, i128) {
  proved require widest == rules.widest(share.room.shelves)
  proved require rules.grown(block, run.growth) <= widest * 10_000
  claim terminates
  claim result.1 + rules.grown(block, run.growth) <= width_of(share, widest, result.0) * 10_000
  claim if last is some(before) {
    result.0 >= before.shelf
      and result.1 == (if result.0 == before.shelf { taken } else { 0 })
      and (may_share_cabinet(before.run.department, run.department)
        or not rules.is_in_cabinet_with(share.room.shelves, before.shelf, result.0))
  } else {
    result.1 == 0
  }

  claim every passed in (last?.shelf else 0)..result.0 {
    is_closed(share, last, taken, run, rules.grown(block, run.growth), passed)
  }

  var shelf: Size = 0, on_shelf: i128 = 0
  if last is some(before) {
    if may_share_cabinet(before.run.department, run.department) {
      shelf = before.shelf
      on_shelf = taken
    } else {
      shelf = next_cabinet(share.room.shelves, before.shelf)
    }
  }

  while on_shelf + room_for(block, run) > room_on(width_of(share, widest, shelf)) {
    decreases (max(share.room.shelves.size - shelf, 0), if on_shelf == 0 { 0 } else { 1 })

    shelf += 1
    on_shelf = 0
  }

  (shelf, on_shelf)
}

// Returns the last permitted break in an entry whose files from `from` fit both the crate and the
// shelf.
fn find_end(entry: Entry, from: Length, free_in_crate: Int, free_room: i128) -> Length {
  spec block = min(entry.step, entry.length - from)
  proved require from < entry.length and from % entry.step == 0
  proved require block <= free_in_crate and rules.grown(block, entry.run.growth) <= free_room
  claim from < result <= entry.length and (result == entry.length or result % entry.step == 0)
  claim result - from <= free_in_crate and rules.grown(result - from, entry.run.growth) <= free_room

  limit = from + min(free_in_crate, Int(free_room / room_for(1, entry.run.value)))
  if limit >= entry.length { entry.length } else { limit - limit % entry.step }
}

fn width_of(share: RoomShare, widest: Length, shelf: Size) -> Length {
  if shelf < share.room.shelves.size { share.room.shelves[shelf].width } else { widest }
}

// Returns the first shelf after this one's cabinet. Each lacking shelf counts as a cabinet.
fn next_cabinet(shelves: surveys.Shelves, shelf: Size) -> Size {
  claim result > shelf
  claim every between in shelf..result { rules.is_in_cabinet_with(shelves, shelf, between) }
  claim every later in result..shelves.size { shelves[later].cabinet > shelves[shelf].cabinet }

  var next = shelf + 1
  while next < shelves.size and shelves[next].cabinet == shelves[shelf].cabinet { next += 1 }
  next
}
