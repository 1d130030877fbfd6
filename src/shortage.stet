// Tells the planner what's lacking when the files don't fit.
part proofs/shortage

import ./lengths { Length, write_mm }
import ./move_planner { RoomPlan }
import ./planner { Piece, TooLong }
import ./rules
import ./surveys { RoomShare, Survey }
import ./wording { room_rounded_up, shelf_count }

// The room lacks `count` shelves of this width, for the pieces from `start` on.
data Shortage { start: Size, count: Int, width: Length, cabinets: List<NewCabinet> }

// A cabinet to add: how many shelves it has, and the pieces that go on them.
data NewCabinet { size: Int, pieces: [Piece] }

spec fn Shortage.cabinet_sizes(self) -> [Int] { @cabinets.map(cabinet => cabinet.size) }

// Returns none if every piece has one of the room's shelves.
fn find(share: RoomShare, pieces: [Piece]) -> Shortage? {
  proved require rules.is_best_arrangement(share, pieces)
  claim (result is none) == every piece in pieces { piece.shelf < share.room.shelves.size }
  claim if result is some(shortage) {
    shortage.width == rules.widest(share.room.shelves)
      and shortage.count == rules.shelves_needed(pieces) - share.room.shelves.size
      and shortage.start < pieces.size
      and every i, piece in pieces {
        (i >= shortage.start) == (piece.shelf >= share.room.shelves.size)
      }
  }

  // Rule 7: nobody is told to buy a shelf that they could do without.
  claim if result is some(shortage) {
    shortage.count > 0 and every rival: List<Piece> {
      if rules.is_arrangement(share, rival) {
        rules.shelves_needed(rival) >= share.room.shelves.size + shortage.count
      }
    }
  }

  // Rule 7: the list of cabinets adds up to that figure, and the files fit any room that gets them.
  claim if result is some(shortage) {
    shortage.cabinet_sizes().sum() == shortage.count
      and (every cabinet in shortage.cabinets { cabinet.size > 0 })
      and every larger: RoomShare {
        if rules.adds_cabinets(share, larger, shortage.cabinet_sizes(), shortage.width) {
          rules.is_arrangement(larger, pieces)
            and rules.shelves_needed(pieces) <= larger.room.shelves.size
        }
      }
  }

  start = try pieces.find_where(piece => piece.shelf >= share.room.shelves.size)
  left_over = pieces[start..]
  cabinets = cabinet_groups(left_over)
    .map(group => NewCabinet { size: shelves_spanned(group), pieces: group })
  proof uses_each_lacking_shelf(share, pieces, start)
  prove identical(cabinets.map(cabinet => cabinet.size), group_sizes(left_over))
  proof cabinets_are_enough(share, pieces, start)
  Shortage {
    start,
    count: shelves_spanned(left_over),
    width: planner.widest_shelf(share.room.shelves),
    cabinets,
  }
}

// Returns what to add in each room that lacks shelving, or none if no room does.
pub fn report(plans: [RoomPlan]) -> Text? {
  proved require every plan in plans { rules.is_best_arrangement(plan.share, plan.pieces) }
  claim (result is none) == every plan in plans {
    every piece in plan.pieces { piece.shelf < plan.share.room.shelves.size }
  }

  reports = plans.filter_map(plan => report_room(plan.share, plan.pieces))
  if reports.is_empty() { none } else { reports.join("\n") }
}

// Returns what to add, or none if every piece has one of the room's shelves.
fn report_room(share: RoomShare, pieces: [Piece]) -> Text? {
  proved require rules.is_best_arrangement(share, pieces)
  claim (result is none) == every piece in pieces { piece.shelf < share.room.shelves.size }

  Shortage { start, count, width, cabinets } = try find(share, pieces)
  left_over = pieces[start..]
  files = wording.total_length(left_over)
  grown = room_rounded_up(left_over.sum(piece => piece.room()))
  line_number = share.entries[left_over[0].entry].line_number
  place = in_room(share.room.name)

  var text = "The files don't fit{place}: {write_mm(i128(width) * count)} of shelving is lacking, "
  text.add("as {shelf_count(count)} of {write_mm(width)}.\n")
  text.add("{files} of files have no shelf, and need {grown} with their growth.\n")
  text.add("They begin on line {line_number}: {wording.origin(share, left_over[0])}.\n")
  text.add("Add new cabinets after the last one{place}, with:\n")
  for cabinet in cabinets {
    text.add("  {shelf_count(cabinet.size)} for {owners(cabinet.pieces)}\n")
  }

  empty = share.room.shelves.size - pieces[..start].chunks_by(piece => piece.shelf).size
  if empty > 0 {
    text.add(
      "Left empty, for being too narrow or to keep departments apart: {shelf_count(empty)}.\n"
    )
  }

  text
}

fn in_room(name: Text?) -> Text { name.map(given => " in room {given}") else "" }

// No lacking shelf is passed over, since any block of files fits on an empty one.
fn shelves_spanned(pieces: [Piece]) -> Int { pieces[pieces.size - 1].shelf - pieces[0].shelf + 1 }

// Splits the pieces wherever a new cabinet has to begin.
fn cabinet_groups(pieces: [Piece]) -> List<[Piece]> { pieces.chunks_by(piece => sole_owner(piece)) }

// Returns the department that has this piece's cabinet to itself, or none if it may be shared.
fn sole_owner(piece: Piece) -> Str? {
  department = piece.run.department
  if department.is_separate { department.name } else { none }
}

fn owners(group: [Piece]) -> Text {
  departments = group.chunks_by(piece => piece.run.department).map(same => same[0].run.department)
  names = departments.map(department => department.name).join(", ")
  if departments[0].is_separate { "{names} alone" } else { names }
}

// Explains the entries that no number of crates and shelves of these sizes would hold.
pub fn report_too_long(survey: Survey, too_long: TooLong) -> Text {
  widest_by_room = survey.rooms.map(room => planner.widest_shelf(room.shelves))
  var text = "The files don't fit. Allow more breaks in these, or get longer crates or shelves:\n"
  for entry in too_long.entries {
    block = planner.longest_block(entry)
    start = "  line {entry.line_number}: {entry.origin}: {write_mm(block)} without a break"
    if block > survey.crate_length {
      text.add("{start} is {write_mm(block - survey.crate_length)} too long for a crate\n")
    }

    room = planner.room_for(block, entry.run.value)
    widest = widest_by_room[entry.run.destination]
    if room > planner.room_on(widest) {
      place = in_room(survey.rooms[entry.run.destination].name)
      text.add("{start} needs a shelf of {room_rounded_up(room)} with its growth, ")
      text.add("and the widest{place} is {write_mm(widest)}\n")
    }
  }

  text
}

// Rule 7: whoever adds the cabinets that they were told to, and plans again, lacks nothing.
pub proof fn adding_is_enough(share: RoomShare, larger: RoomShare) {
  claim if planner.plan(share) returns pieces
      and find(share, pieces) returns some(shortage)
      and rules.adds_cabinets(share, larger, shortage.cabinet_sizes(), shortage.width) {
    // `plan` accepts every share whose entries are movable.
    (every entry in larger.entries { rules.is_movable(larger, entry) })
      and if planner.plan(larger) returns again {
        every piece in again { piece.shelf < larger.room.shelves.size }
      }
  }
}

// Rule 7 for a whole survey: whoever adds a room's cabinets in that room lacks nothing there,
// whatever they do to the other rooms' shelves.
pub proof fn adding_in_room_is_enough(survey: Survey, larger: Survey, room: Size) {
  claim if move_planner.plan(survey) returns plans
      and move_planner.plan(larger) returns again
      and room < plans.size
      and room < again.size
      and find(plans[room].share, plans[room].pieces) returns some(shortage)
      and rules.adds_cabinets(
        plans[room].share,
        again[room].share,
        shortage.cabinet_sizes(),
        shortage.width,
      ) {
    every piece in again[room].pieces { piece.shelf < larger.rooms[room].shelves.size }
  }
}

// Rule 9: mixing the crates makes no files too long, and leaves each room lacking what it did.
pub proof fn mixing_lacks_the_same(survey: Survey, mixed: Survey, room: Size) {
  require rules.differ_only_in_mixing(survey, mixed), room < survey.rooms.size

  // `plan` accepts just the surveys whose entries are all movable.
  claim every entry in survey.entries {
    rules.is_movable_to_room(mixed, entry) == rules.is_movable_to_room(survey, entry)
  }

  claim if move_planner.plan(survey) returns plans
      and move_planner.plan(mixed) returns again
      and find(plans[room].share, plans[room].pieces) returns lacking
      and find(again[room].share, again[room].pieces) returns mixed_lacking {
    mixed_lacking?.count == lacking?.count and mixed_lacking?.width == lacking?.width
  }
}
