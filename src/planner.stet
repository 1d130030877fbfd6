// Decides which crate and which shelf each part of the files goes to.
//
// Shelves and crates are filled in order, each as far as the rules allow. That reaches the end of
// the files soonest, since stopping early on one shelf never leaves less for the ones after it.
import ./lengths { Length, PositiveLength }
import ./surveys { Department, Entry, Run, Survey, hundred_percent }

// The files between two points of an entry, which travel together. `entry` and `shelf` are indexes
// into the survey's lists, and crates count from 1. A shelf past the end of the list is one that
// the building lacks. It's as wide as the widest that it has.
pub data Piece { entry: Size, run: Frozen<Run>, from: Length, to: Length, crate: Size, shelf: Size }

pub fn Piece.length(self) -> Int { @to - @from }

pub fn Piece.room(self) -> i128 { room_for(@length(), @run.value) }

// The entries that can't be split small enough for a crate or for any shelf, by their indexes.
pub data TooLong { entries: List<Size> }

// Returns the room that files take once they have grown. Room is counted in ten-thousandths of a
// tick, so that growth is exact too.
pub fn room_for(length: Int, run: Run) -> i128 {
  i128(length) * (hundred_percent + Int(run.growth))
}

pub fn room_on(width: Length) -> i128 { i128(width) * hundred_percent }

pub fn longest_block(entry: Entry) -> PositiveLength { min(entry.step, entry.length) }

pub fn widest_shelf(survey: Survey) -> Length {
  var widest: Length = 0
  for shelf in survey.shelves { widest = max(widest, shelf.width) }
  widest
}

fn can_move(entry: Entry, crate_length: Length, widest: Length) -> Bool {
  block = longest_block(entry)
  block <= crate_length and room_for(block, entry.run.value) <= room_on(widest)
}

pub fn may_share_cabinet(a: Department, b: Department) -> Bool {
  a == b or not (a.is_separate or b.is_separate)
}

// Returns the pieces in filing order.
pub fn plan(survey: Survey) -> List<Piece> {
  widest = widest_shelf(survey)
  var too_long = List<Size>()
  for index, entry in survey.entries {
    if not can_move(entry, survey.crate_length, widest) { too_long.push(index) }
  }

  if not too_long.is_empty() { fail TooLong { entries: too_long } }

  var packer = Packer {}
  for index, entry in survey.entries {
    var from: Length = 0
    while from < entry.length { from = packer.add_piece(survey, widest, index, from) }
  }

  take packer.pieces
}

type Packer {
  pieces: List<Piece> = [],
  in_crate: Length = 0,  // the length of the files in the last crate
  on_shelf: i128 = 0,    // the room that's taken on the last shelf
}

// Adds the longest piece of an entry that can start at `from`, and returns where it ends.
fn Packer.add_piece(
  edit self,
  survey: Survey,
  widest: Length,
  index: Size,
  from: Length,
) -> Length {
  entry = survey.entries[index]
  block = min(entry.step, entry.length - from)

  var shelf: Size = 0, crate: Size = 0
  if @pieces.last() is some(last) {
    shelf = last.shelf
    crate = last.crate
    if not may_share_cabinet(last.run.department, entry.run.department) {
      shelf = next_cabinet(survey, shelf)
      @on_shelf = 0
    }
  }

  while @on_shelf + room_for(block, entry.run.value) > room_on(width_of(survey, widest, shelf)) {
    shelf += 1
    @on_shelf = 0
  }

  // A crate holds one run's files for one shelf, so that it's unpacked in one place.
  is_same_load = @pieces.last() is some(last) and last.shelf == shelf and last.run == entry.run
  if not is_same_load or @in_crate + block > survey.crate_length {
    crate += 1
    @in_crate = 0
  }

  free_room = room_on(width_of(survey, widest, shelf)) - @on_shelf
  space = min(survey.crate_length - @in_crate, Int(free_room / room_for(1, entry.run.value)))
  to = last_break(entry, from + space)

  @pieces.push(Piece { entry: index, run: entry.run, from, to, crate, shelf })
  @in_crate += to - from
  @on_shelf += room_for(to - from, entry.run.value)
  to
}

// Returns the last permitted break in an entry that isn't past `limit`.
fn last_break(entry: Entry, limit: Int) -> Length {
  if limit >= entry.length { entry.length } else { limit - limit % entry.step }
}

fn width_of(survey: Survey, widest: Length, shelf: Size) -> Length {
  if shelf < survey.shelves.size { survey.shelves[shelf].width } else { widest }
}

// Returns the first shelf after this one's cabinet. Each lacking shelf counts as a cabinet.
fn next_cabinet(survey: Survey, shelf: Size) -> Size {
  shelves = survey.shelves
  var next = shelf + 1
  while next < shelves.size and shelves[next].cabinet == shelves[shelf].cabinet { next += 1 }
  next
}
