// Why no arrangement needs fewer shelves than one that wastes none. Follow ours and a rival through
// the files together. At each point, ours is on an earlier shelf, or on the same one with no more
// of it taken. So it's no further on at the end.
part of planner

proof fn wasting_none_needs_fewest(share: RoomShare, ours: [Piece]) {
  require rules.is_arrangement(share, ours), rules.wastes_no_shelf(share, ours)
  claim rules.needs_fewest_shelves(share, ours)

  prove every rival: List<Piece> {
    if rules.is_arrangement(share, rival) {
      rules.shelves_needed(ours) <= rules.shelves_needed(rival)
    }
  } by {
    if ours.size > 0 and rival.size > 0 {
      never_behind(share, ours, rival, ours.size - 1, rival.size - 1)
    }
  }
}

// Returns the room that's taken on the shelf of pieces[i], up to a point in that piece's entry.
pub spec fn taken_at(pieces: [Piece], i: Int, point: Int) -> Int {
  piece = pieces.get(i) else return 0
  rules.shelf_load(pieces[..i], piece.shelf) + rules.grown(point - piece.from, piece.run.growth)
}

spec fn is_level_or_ahead(ours: [Piece], rival: [Piece], i: Int, j: Int, point: Int) -> Bool {
  0 <= i < ours.size
    and 0 <= j < rival.size
    and ours[i].shelf <= rival[j].shelf
    and if ours[i].shelf == rival[j].shelf { taken_at(ours, i, point) <= taken_at(rival, j, point) }
}

// Where the files that two pieces have in common end, ours is level with the rival or ahead of it.
proof fn never_behind(share: RoomShare, ours: [Piece], rival: [Piece], i: Int, j: Int) {
  require rules.is_arrangement(share, ours), rules.wastes_no_shelf(share, ours)
  require rules.is_arrangement(share, rival)
  require 0 <= i < ours.size, 0 <= j < rival.size, rules.overlap(ours[i], rival[j])
  decreases i + j
  claim is_level_or_ahead(ours, rival, i, j, min(ours[i].to, rival[j].to))

  point = max(ours[i].from, rival[j].from)
  follows_the_one_before(share, ours, i)
  follows_the_one_before(share, rival, j)

  // The files just before the point are in these pieces.
  our_last = if ours[i].from == point { i - 1 } else { i }
  their_last = if rival[j].from == point { j - 1 } else { j }
  if our_last >= 0 { never_behind(share, ours, rival, our_last, their_last) }

  if ours[i].from == point {
    // If the rival had put these files on an earlier shelf, they'd have had a place there in ours.
    prove rules.takes_first_place(share, ours[..i], ours[i])
    prove if our_last >= 0 { ours[our_last].shelf <= rival[j].shelf }
    load_before(share, ours, i, rival[j].shelf)
    load_before(share, rival, j, rival[j].shelf)
    prove rules.shelf_load(ours[..i], rival[j].shelf) <= taken_at(rival, j, point)
    fits_so_far(share, rival, j)
    reaches_next_break(point, rival[j].to, share.entries[ours[i].entry])
    prove taken_at(rival, j, point) + rules.least_room(share.entries, ours[i])
      <= taken_at(rival, j, rival[j].to)
    if our_last >= 0 {
      // Nor did a department close that shelf to ours, or it would have closed it to the rival.
      cabinets_rise(share.room.shelves)
      prove if rules.must_be_apart(ours[our_last], ours[i]) {
        not rules.is_in_cabinet_with(share.room.shelves, rival[their_last].shelf, rival[j].shelf)
      }
    }

    prove not rules.has_no_place(share, ours[..i], ours[i], rival[j].shelf)
  }

  // From here to the end of the overlap, both add the same files.
  prove is_level_or_ahead(ours, rival, i, j, point)
}

// So if neither of two plans wastes a shelf, they're level wherever they have the same files.
pub proof fn always_level(share: RoomShare, a: [Piece], b: [Piece], i: Int, j: Int) {
  require rules.is_best_arrangement(share, a), rules.is_best_arrangement(share, b)
  require 0 <= i < a.size, 0 <= j < b.size, rules.overlap(a[i], b[j])

  spec point = max(a[i].from, b[j].from)
  claim a[i].shelf == b[j].shelf and taken_at(a, i, point) == taken_at(b, j, point)

  never_behind(share, a, b, i, j)
  never_behind(share, b, a, j, i)
}

pub proof fn follows_the_one_before(share: RoomShare, pieces: [Piece], i: Int) {
  require rules.is_arrangement(share, pieces), 0 <= i < pieces.size
  claim rules.is_permitted_part(share.entries, pieces[i])
  claim pieces[i].from % share.entries[pieces[i].entry].step == 0
  claim if i == 0 {
    pieces[i].entry == 0 and pieces[i].from == 0
  } else {
    rules.is_permitted_part(share.entries, pieces[i - 1])
      and rules.leads_to(share.entries, pieces[i - 1], pieces[i].entry, pieces[i].from)
      and pieces[i - 1].shelf <= pieces[i].shelf
  }
}

// The pieces before this one take no room on any shelf after the last of theirs.
proof fn load_before(share: RoomShare, pieces: [Piece], i: Int, shelf: Int) {
  require rules.is_arrangement(share, pieces), 0 <= i < pieces.size
  require if i > 0 { pieces[i - 1].shelf <= shelf }
  claim rules.shelf_load(pieces[..i], shelf) >= 0
  claim rules.shelf_load(pieces[..i], shelf)
    == if i > 0 and pieces[i - 1].shelf == shelf {
      taken_at(pieces, i - 1, pieces[i - 1].to)
    } else {
      0
    }
}

// A shelf that holds all of its pieces also holds them as far as this one.
pub proof fn fits_so_far(share: RoomShare, pieces: [Piece], i: Int) {
  require rules.is_arrangement(share, pieces), 0 <= i < pieces.size
  claim taken_at(pieces, i, pieces[i].to)
    <= rules.width_at(share.room.shelves, pieces[i].shelf) * 10_000

  prove rules.shelf_load(pieces[i + 1..], pieces[i].shelf) >= 0
}

proof fn reaches_next_break(from: Int, to: Int, entry: Entry) {
  require 0 <= from < to, from % entry.step == 0, to == entry.length or to % entry.step == 0
  claim to - from >= min(entry.step, entry.length - from)
}

pub proof fn start_fits_shelf(share: RoomShare, pieces: [Piece], i: Int) {
  require rules.is_arrangement(share, pieces), 0 <= i < pieces.size
  claim rules.least_room(share.entries, pieces[i])
    <= rules.width_at(share.room.shelves, pieces[i].shelf) * 10_000

  follows_the_one_before(share, pieces, i)
  load_before(share, pieces, i, pieces[i].shelf)
  fits_so_far(share, pieces, i)
}
