// Finds a survey that's too large. One slip in a count or a length could otherwise have the planner
// take all of the machine's memory.
import ./move_planner { RoomPlan }
import ./planner
import ./surveys { Survey }

// The most shelves that a survey may list, and the most crates or shelves that its files may fill.
pub const usual_limit = 1_000_000

pub table Excess | subject: Str                                  | noun: Str {
  listed         | "it lists over"                               | "shelves"
  crates         | "its files are longer than"                   | "crates"
  shelving       | "its files with their growth are longer than" | "shelves"
}

pub fn Excess.message(self, limit: Int) -> Text {
  "the survey is too large: {@subject} {limit.with_commas()} {@noun}"
}

// No survey of this many lines is accepted with more shelves than this, so reading can stop there.
// It may have the limit, and those that it lacked. It can lack twice the limit, since two neighbors
// hold more than one's width, and one more for each department that has to begin a new cabinet.
pub fn most_shelves_to_read(limit: Int, line_count: Size) -> Int { limit + 2 * limit + line_count }

// A survey that lists too many shelves is planned here, to see whether it would lack them.
pub fn find_excess(survey: Survey, limit: Int) -> Excess? {
  if survey.entries.sum(entry => i128(entry.length)) > i128(survey.crate_length) * limit {
    return :crates
  }

  if length_in_shelves(survey) > limit { return :shelving }

  // Adding the shelves that are lacking has to be enough, however many they are.
  listed = survey.rooms.sum(room => room.shelves.size)
  if listed <= limit { return none }
  plans = move_planner.plan(survey) catch planner.TooLong(_) { return :listed }
  if listed - plans.sum(plan => count_added(plan)) > limit { :listed } else { none }
}

// Counts each room's grown files in its own widest shelves, rounded up.
fn length_in_shelves(survey: Survey) -> i128 {
  var needed = List<i128>.filled(survey.rooms.size, 0), count: i128 = 0
  for entry in survey.entries {
    needed[entry.run.destination] += planner.room_for(entry.length, entry.run.value)
  }

  for index, room in survey.rooms {
    on_one = planner.room_on(planner.widest_shelf(room.shelves))
    count += (needed[index] + on_one - 1) / on_one
  }

  count
}

// Counts the shelves of the room's last cabinets, if they're just what it would lack without them:
// they all get files and leave none over, and they're as wide as the widest before them.
fn count_added(plan: RoomPlan) -> Int {
  shelves = plan.share.room.shelves
  filled = Set.of(plan.pieces.map(piece => piece.shelf))
  if filled.has(shelves.size) { return 0 }

  var widest = 0, last_own_cabinet = 0
  for index, shelf in shelves {
    if shelf.width != widest or not filled.has(index) { last_own_cabinet = shelf.cabinet }
    widest = max(widest, shelf.width)
  }

  shelves.count(shelf => shelf.cabinet > last_own_cabinet)
}
