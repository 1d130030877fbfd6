// The terms that the claims are written in. They share no code with the planner.
//
// This is where each rule in NOTES.md is claimed. A comment there gives the rule's number.
//
//    1  order              planner.plan for one room, and move_planner.plan for the whole move
//    2  total length       the same two, and lengths.scale for converting a unit
//    3  crates             the same two
//    4  shelves            planner.plan, and labels.find_positions for the spots on a shelf
//    5  breaks             planner.plan. That a step splits no box is only tested, in steps.tests
//    6  separate           planner.plan
//    7  lacking shelves    shortage.find, adding_is_enough and adding_in_room_is_enough, and
//                          main.show_plan and show_labels
//    8  rooms              move_planner.plan
//    9  mixing             labels.mixing_moves_no_file and shortage.mixing_lacks_the_same
//   10  sharing a crate    planner.plan and move_planner.plan
//   11  counts of shelves  only tested, in cabinets.tests
//   12  counting boxes     only tested, in steps.tests
import ./move_planner { RoomPlan }
import ./planner { Piece }
import ./surveys { Entry, RoomShare, Shelf, Survey }

// --- One room's files: all of them, in order, split at permitted breaks (rules 1, 2 and 5) ---

// The piece is some of its entry's files, and ends at a permitted break.
pub spec fn is_permitted_part(entries: [Entry], piece: Piece) -> Bool {
  entry = entries.get(piece.entry) else return false
  piece.run == entry.run
    and piece.from < piece.to <= entry.length
    and (piece.to == entry.length or piece.to % entry.step == 0)
}

// The files that come straight after this piece are those at `from` in this entry.
pub spec fn leads_to(entries: [Entry], piece: Piece, entry: Int, from: Int) -> Bool {
  own = entries.get(piece.entry) else return false
  if piece.to == own.length {
    entry == piece.entry + 1 and from == 0
  } else {
    entry == piece.entry and from == piece.to
  }
}

// The pieces are all of the files before `from` in this entry, in order, with no gap or repeat.
pub spec fn covers_up_to(entries: [Entry], pieces: [Piece], entry: Int, from: Int) -> Bool {
  if pieces.size == 0 { return entry == 0 and from == 0 }
  pieces[0].entry == 0
    and pieces[0].from == 0
    and leads_to(entries, pieces[pieces.size - 1], entry, from)
    and every i in 1..pieces.size {
      leads_to(entries, pieces[i - 1], pieces[i].entry, pieces[i].from)
    }
}

pub spec fn total_length(pieces: [Piece]) -> Int { pieces.sum(piece => piece.to - piece.from) }

// --- One room's crates (rules 1, 3 and 10) ---

// Later files never go into an earlier crate or onto an earlier shelf, and only files that belong
// together are in one crate.
pub spec fn keeps_order(pieces: [Piece], is_mixed: Bool) -> Bool {
  every i in 0..pieces.size {
    every j in i..pieces.size { is_in_order(pieces[i], pieces[j], is_mixed) }
  }
}

pub spec fn is_in_order(earlier: Piece, later: Piece, is_mixed: Bool) -> Bool {
  earlier.crate <= later.crate
    and earlier.shelf <= later.shelf
    and if earlier.crate == later.crate { belong_together(earlier, later, is_mixed) }
}

// A crate holds one department's files for one shelf. Unless crates are mixed, they're one run's.
pub spec fn belong_together(a: Piece, b: Piece, is_mixed: Bool) -> Bool {
  a.shelf == b.shelf and a.run.department == b.run.department and (is_mixed or a.run == b.run)
}

// The crates are numbered from 1, and no number is left out.
pub spec fn numbers_crates(pieces: [Piece]) -> Bool {
  every i in 0..pieces.size {
    if i == 0 { pieces[i].crate == 1 } else { pieces[i].crate <= pieces[i - 1].crate + 1 }
  }
}

pub spec fn crate_load(pieces: [Piece], crate: Int) -> Int {
  pieces.sum(piece => if piece.crate == crate { piece.to - piece.from } else { 0 })
}

// --- One room's shelves, and growth (rule 4) ---

pub spec fn length_on_shelf(pieces: [Piece], shelf: Int) -> Int {
  pieces.sum(piece => if piece.shelf == shelf { piece.to - piece.from } else { 0 })
}

// Returns 10,000 times the length that these files will have once they've grown.
pub spec fn grown(length: Int, growth: Int) -> Int { length * (10_000 + growth) }

pub spec fn shelf_load(pieces: [Piece], shelf: Int) -> Int {
  pieces.sum(piece => {
    if piece.shelf == shelf { grown(piece.to - piece.from, piece.run.growth) } else { 0 }
  })
}

pub spec fn widest(shelves: [Shelf]) -> Int {
  claim every shelf in shelves { shelf.width <= result }
  claim result == 0 or any shelf in shelves { shelf.width == result }

  last = shelves.last() else return 0
  max(widest(shelves[..shelves.size - 1]), last.width)
}

// Past the room's last shelf come those that it lacks, each as wide as its widest.
pub spec fn width_at(shelves: [Shelf], shelf: Int) -> Int {
  if 0 <= shelf < shelves.size { shelves[shelf].width } else { widest(shelves) }
}

// No shelf is overfilled once its files have grown, whether the room has it or lacks it.
pub spec fn fits_shelves(shelves: [Shelf], pieces: [Piece]) -> Bool {
  every shelf: Size {
    shelf_load(pieces, shelf) <= width_at(shelves, shelf) * 10_000
  }
}

// --- Separate departments (rule 6) ---

// Each lacking shelf counts as a cabinet of its own.
pub spec fn is_in_cabinet_with(shelves: [Shelf], a: Int, b: Int) -> Bool {
  a == b
    or (0 <= a < shelves.size
      and 0 <= b < shelves.size
      and shelves[a].cabinet == shelves[b].cabinet)
}

// Whatever is in a cabinet with a separate department's files belongs to that department.
pub spec fn keeps_apart(shelves: [Shelf], pieces: [Piece]) -> Bool {
  every a in pieces {
    every b in pieces {
      if a.run.department.is_separate and is_in_cabinet_with(shelves, a.shelf, b.shelf) {
        b.run.department == a.run.department
      }
    }
  }
}

// --- Using as few shelves as possible, and what's lacking (rule 7) ---

// Returns the room that the piece's files need as far as their first permitted break.
pub spec fn least_room(entries: [Entry], piece: Piece) -> Int {
  entry = entries.get(piece.entry) else return 0
  grown(min(entry.step, entry.length - piece.from), piece.run.growth)
}

pub spec fn must_be_apart(a: Piece, b: Piece) -> Bool {
  a.run.department != b.run.department
    and (a.run.department.is_separate or b.run.department.is_separate)
}

// After the pieces `before`, not even the start of this piece may go on the shelf.
pub spec fn has_no_place(share: RoomShare, before: [Piece], piece: Piece, shelf: Int) -> Bool {
  needed = shelf_load(before, shelf) + least_room(share.entries, piece)
  needed > width_at(share.room.shelves, shelf) * 10_000
    or (before.last() is some(last)
      and must_be_apart(last, piece)
      and is_in_cabinet_with(share.room.shelves, last.shelf, shelf))
}

// No shelf is left behind, or passed over, while the next files could go on it.
pub spec fn wastes_no_shelf(share: RoomShare, pieces: [Piece]) -> Bool {
  every i in 0..pieces.size { takes_first_place(share, pieces[..i], pieces[i]) }
}

pub spec fn takes_first_place(share: RoomShare, before: [Piece], piece: Piece) -> Bool {
  start = before.last()?.shelf else 0
  every shelf in start..piece.shelf { has_no_place(share, before, piece, shelf) }
}

// The entry's longest stretch without a break fits a crate, and fits some shelf once it has grown.
pub spec fn is_movable(share: RoomShare, entry: Entry) -> Bool {
  block = min(entry.step, entry.length)
  block <= share.crate_length
    and any shelf in share.room.shelves { grown(block, entry.run.growth) <= shelf.width * 10_000 }
}

// The pieces are a way to shelve all of the files, in order and within the rules. Anyone may have
// made it: it may split the files at other breaks, leave gaps and ignore the crates.
pub spec fn is_arrangement(share: RoomShare, pieces: [Piece]) -> Bool {
  covers_up_to(share.entries, pieces, share.entries.size, 0)
    and (every piece in pieces { is_permitted_part(share.entries, piece) })
    and shelves_rise(pieces)
    and fits_shelves(share.room.shelves, pieces)
    and keeps_apart(share.room.shelves, pieces)
}

pub spec fn shelves_rise(pieces: [Piece]) -> Bool {
  every i in 0..pieces.size {
    every j in i..pieces.size { pieces[i].shelf <= pieces[j].shelf }
  }
}

// Counts the shelves from the room's first to the last that's used, with any that stay empty.
pub spec fn shelves_needed(pieces: [Piece]) -> Int {
  last = pieces.last() else return 0
  last.shelf + 1
}

// No arrangement of the files needs fewer shelves than these pieces do.
pub spec fn needs_fewest_shelves(share: RoomShare, pieces: [Piece]) -> Bool {
  every rival: List<Piece> {
    if is_arrangement(share, rival) { shelves_needed(pieces) <= shelves_needed(rival) }
  }
}

pub spec fn is_best_arrangement(share: RoomShare, pieces: [Piece]) -> Bool {
  is_arrangement(share, pieces)
    and wastes_no_shelf(share, pieces)
    and needs_fewest_shelves(share, pieces)
}

// `larger` is the same share with new cabinets after the last, which have these numbers of
// shelves. Their shelves may be wider than `width`, and any of them may be bought as several
// smaller cabinets.
pub spec fn adds_cabinets(share: RoomShare, larger: RoomShare, sizes: [Int], width: Int) -> Bool {
  first = share.room.shelves.size
  identical(larger.entries, share.entries)
    and larger.crate_length == share.crate_length
    and larger.room.shelves.size >= first + sizes.sum()
    and share.room.shelves.is_prefix_of(larger.room.shelves)
    and (every shelf in first..larger.room.shelves.size {
      larger.room.shelves[shelf].width >= width
    })
    and every k in 0..sizes.size {
      shelf = first + sizes[..k].sum()
      not is_in_cabinet_with(larger.room.shelves, shelf - 1, shelf)
    }
}

// There's some way to crate the files and to put them all on the room's own shelves.
pub spec fn can_fit(share: RoomShare) -> Bool {
  (every entry in share.entries { is_movable(share, entry) }) and any pieces: List<Piece> {
    is_arrangement(share, pieces) and shelves_needed(pieces) <= share.room.shelves.size
  }
}

// --- Positions on a shelf (rule 4) ---

// Each piece follows its own run's files directly. Any other run begins where all the files before
// it on the shelf will end once they've grown. Positions are 10,000 times a length.
pub spec fn stands_in_place(pieces: [Piece], positions: [i128]) -> Bool {
  positions.size == pieces.size and every i, piece in pieces {
    if i > 0 and pieces[i - 1].shelf == piece.shelf and pieces[i - 1].run == piece.run {
      positions[i] == positions[i - 1] + (pieces[i - 1].to - pieces[i - 1].from) * 10_000
    } else {
      positions[i] == shelf_load(pieces[..i], piece.shelf)
    }
  }
}

// --- Mixing (rule 9) ---

// Some files are in both pieces.
pub spec fn overlap(a: Piece, b: Piece) -> Bool {
  a.entry == b.entry and a.from < b.to and b.from < a.to
}

// At these positions, the files that are in both pieces are at the same spot on the same shelf.
pub spec fn is_same_spot(a: Piece, a_position: Int, b: Piece, b_position: Int) -> Bool {
  a.shelf == b.shelf and a_position - a.from * 10_000 == b_position - b.from * 10_000
}

// Two plans put every file at the same spot, wherever each of them splits the files.
pub spec fn stand_alike(a: [Piece], a_positions: [i128], b: [Piece], b_positions: [i128]) -> Bool {
  a_positions.size == a.size and b_positions.size == b.size and every i in 0..a.size {
    every j in 0..b.size {
      if overlap(a[i], b[j]) { is_same_spot(a[i], a_positions[i], b[j], b_positions[j]) }
    }
  }
}

// The surveys have the same files, rooms and length of crate. Either of them may mix its crates.
pub spec fn differ_only_in_mixing(a: Survey, b: Survey) -> Bool {
  a.crate_length == b.crate_length
    and identical(a.rooms, b.rooms)
    and identical(a.entries, b.entries)
}

// --- Each room's share of the survey (rules 7 and 8) ---

pub spec fn sent_to(entries: [Entry], room: Int) -> [Entry] {
  entries.filter(entry => entry.run.destination == room)
}

// The share has the survey's crates, and this room.
pub spec fn has_room(survey: Survey, room: Int, share: RoomShare) -> Bool {
  0 <= room < survey.rooms.size
    and share.crate_length == survey.crate_length
    and share.is_mixed == survey.is_mixed
    and identical(share.room, survey.rooms[room])
}

// The share is this room's, with just the files that were sent there, in their order.
pub spec fn is_share_of(survey: Survey, room: Int, share: RoomShare) -> Bool {
  has_room(survey, room, share) and identical(share.entries, sent_to(survey.entries, room))
}

// The same as `is_movable`, for the shelves of the room that the entry is sent to.
pub spec fn is_movable_to_room(survey: Survey, entry: Entry) -> Bool {
  room = survey.rooms.get(entry.run.destination) else return false
  block = min(entry.step, entry.length)
  block <= survey.crate_length
    and any shelf in room.shelves { grown(block, entry.run.growth) <= shelf.width * 10_000 }
}

// In every room, there's some way to fit the files that were sent there.
pub spec fn can_all_fit(survey: Survey) -> Bool {
  every room in 0..survey.rooms.size {
    any share: RoomShare { is_share_of(survey, room, share) and can_fit(share) }
  }
}

// --- The crates of the whole move (rules 1, 2, 3, 5, 8 and 10) ---

// Later files never go into an earlier crate, whichever rooms they go to.
pub spec fn crates_rise(pieces: [Piece]) -> Bool {
  every i in 0..pieces.size {
    every j in i..pieces.size { pieces[i].crate <= pieces[j].crate }
  }
}

// A crate's files go to one room, and belong together there.
pub spec fn crate_mates_belong_together(pieces: [Piece], is_mixed: Bool) -> Bool {
  every i in 0..pieces.size {
    every j in i..pieces.size {
      if pieces[i].crate == pieces[j].crate {
        pieces[i].run.destination == pieces[j].run.destination
          and belong_together(pieces[i], pieces[j], is_mixed)
      }
    }
  }
}

// The pieces of every room in one list. Their entries are indexes into the survey's list.
pub spec data Packing { pieces: List<Piece> }

// The crates, in the order of their numbers, hold all of the survey's files in order, and none is
// overfilled.
pub spec fn is_packing(survey: Survey, packed: [Piece]) -> Bool {
  covers_up_to(survey.entries, packed, survey.entries.size, 0)
    and (every piece in packed { is_permitted_part(survey.entries, piece) })
    and total_length(packed) == survey.entries.sum(entry => entry.length)
    and numbers_crates(packed)
    and crates_rise(packed)
    and crate_mates_belong_together(packed, survey.is_mixed)
    and every crate: Int { crate_load(packed, crate) <= survey.crate_length }
}

pub spec fn packed_for(packed: [Piece], room: Int) -> [Piece] {
  packed.filter(piece => piece.run.destination == room)
}

// A piece of the survey and a piece of a room's share are the same files, for the same shelf.
pub spec fn is_same_part(survey: Survey, packed: Piece, share: RoomShare, own: Piece) -> Bool {
  packed.entry < survey.entries.size
    and own.entry < share.entries.size
    and identical(survey.entries[packed.entry], share.entries[own.entry])
    and packed.run == own.run
    and packed.from == own.from
    and packed.to == own.to
    and packed.shelf == own.shelf
}

// Each room's plan has exactly what was packed for that room, in order and in the same crates.
pub spec fn delivers(survey: Survey, packed: [Piece], plans: [RoomPlan]) -> Bool {
  every room, plan in plans {
    sent = packed_for(packed, room)
    sent.size == plan.pieces.size and every i, piece in plan.pieces {
      is_same_part(survey, sent[i], plan.share, piece) and sent[i].crate == piece.crate
    }
  }
}
