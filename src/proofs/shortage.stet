// Why the shelving that's said to be lacking is right.
part of shortage

// A piece on a lacking shelf would fit any other that's empty, so it never passes over one.
proof fn uses_each_lacking_shelf(share: RoomShare, pieces: [Piece], i: Int) {
  require rules.is_arrangement(share, pieces), rules.wastes_no_shelf(share, pieces)
  require 0 <= i < pieces.size

  spec next = if i == 0 {
    share.room.shelves.size
  } else {
    max(pieces[i - 1].shelf + 1, share.room.shelves.size)
  }

  claim pieces[i].shelf <= next

  if pieces[i].shelf > next {
    prove rules.has_no_place(share, pieces[..i], pieces[i], next)
    planner.start_fits_shelf(share, pieces, i)
  }
}

// Returns how many shelves each of the new cabinets for these pieces has.
spec fn group_sizes(pieces: [Piece]) -> [Int] {
  pieces
    .chunks_by(piece => sole_owner(piece))
    .map(group => group[group.size - 1].shelf - group[0].shelf + 1)
}

// Each piece is on the shelf of the one before or on the next, and the next if they must be apart.
spec fn has_no_gaps(pieces: [Piece]) -> Bool {
  rules.shelves_rise(pieces) and every i in 1..pieces.size {
    pieces[i].shelf <= pieces[i - 1].shelf + 1
      and if rules.must_be_apart(pieces[i - 1], pieces[i]) { pieces[i].shelf > pieces[i - 1].shelf }
  }
}

// Returns the cabinet that pieces[i] goes in.
spec fn group_of(pieces: [Piece], i: Int) -> Int {
  decreases pieces.size

  first = pieces.chunks_by(piece => sole_owner(piece)).first() else return 0
  if i < first.size { 0 } else { 1 + group_of(pieces[first.size..], i - first.size) }
}

proof fn first_group(pieces: [Piece]) {
  require pieces.size > 0

  spec end = pieces.chunks_by(piece => sole_owner(piece))[0].size
  claim 0 < end <= pieces.size
  claim every i in 0..end { sole_owner(pieces[i]) == sole_owner(pieces[0]) }
  claim if end < pieces.size { sole_owner(pieces[end]) != sole_owner(pieces[0]) }
  claim identical(
    group_sizes(pieces),
    [pieces[end - 1].shelf - pieces[0].shelf + 1] + group_sizes(pieces[end..]),
  )
}

proof fn groups_span_shelves(pieces: [Piece]) {
  require pieces.size > 0, has_no_gaps(pieces)
  decreases pieces.size
  claim group_sizes(pieces).sum() == pieces[pieces.size - 1].shelf - pieces[0].shelf + 1
  claim every size in group_sizes(pieces) { size > 0 }

  end = pieces.chunks_by(piece => sole_owner(piece))[0].size
  first_group(pieces)
  if end < pieces.size { groups_span_shelves(pieces[end..]) }
}

// Where two neighbors must be apart, a cabinet of the list begins.
proof fn group_begins(pieces: [Piece], i: Int) {
  require has_no_gaps(pieces), 0 < i < pieces.size, rules.must_be_apart(pieces[i - 1], pieces[i])
  decreases pieces.size
  claim 0 <= group_of(pieces, i) < group_sizes(pieces).size
  claim pieces[i].shelf == pieces[0].shelf + group_sizes(pieces)[..group_of(pieces, i)].sum()

  end = pieces.chunks_by(piece => sole_owner(piece))[0].size
  first_group(pieces)
  if i > end { group_begins(pieces[end..], i - end) } else { prove group_of(pieces[end..], 0) == 0 }
  prove identical(
    group_sizes(pieces)[..group_of(pieces, i)],
    [group_sizes(pieces)[0]] + group_sizes(pieces[end..])[..group_of(pieces[end..], i - end)],
  )
}

// The pieces from `start` on are those that lack a shelf.
spec fn lacks_from(share: RoomShare, pieces: [Piece], start: Int) -> Bool {
  rules.is_arrangement(share, pieces)
    and rules.wastes_no_shelf(share, pieces)
    and 0 <= start < pieces.size
    and every i, piece in pieces { (i >= start) == (piece.shelf >= share.room.shelves.size) }
}

proof fn left_over_has_no_gaps(share: RoomShare, pieces: [Piece], start: Int) {
  require lacks_from(share, pieces, start)
  claim has_no_gaps(pieces[start..]) and pieces[start].shelf == share.room.shelves.size

  // The first lacking shelf is used, and none after it is passed over.
  uses_each_lacking_shelf(share, pieces, start)
  prove every i in start + 1..pieces.size { pieces[i].shelf <= pieces[i - 1].shelf + 1 } by {
    uses_each_lacking_shelf(share, pieces, i)
  }
}

proof fn cabinets_are_enough(share: RoomShare, pieces: [Piece], start: Int) {
  require lacks_from(share, pieces, start)

  spec sizes = group_sizes(pieces[start..])
  claim share.room.shelves.size + sizes.sum() == rules.shelves_needed(pieces)
  claim every size in sizes { size > 0 }
  claim every larger: RoomShare {
    if rules.adds_cabinets(share, larger, sizes, rules.widest(share.room.shelves)) {
      rules.is_arrangement(larger, pieces)
    }
  }

  left_over_has_no_gaps(share, pieces, start)
  groups_span_shelves(pieces[start..])
  prove every larger: RoomShare {
    if rules.adds_cabinets(share, larger, sizes, rules.widest(share.room.shelves)) {
      rules.is_arrangement(larger, pieces)
    }
  } by {
    // The same pieces do for the larger room, since none of its shelves is narrower.
    prove rules.fits_shelves(larger.room.shelves, pieces)
    prove every i in 1..pieces.size {
      if rules.must_be_apart(pieces[i - 1], pieces[i]) {
        not rules.is_in_cabinet_with(larger.room.shelves, pieces[i - 1].shelf, pieces[i].shelf)
      }
    } by {
      neighbors_stay_apart(share, larger, pieces, start, i)
    }

    planner.neighbors_apart_is_enough(larger.room.shelves, pieces)
  }
}

proof fn neighbors_stay_apart(
  share: RoomShare,
  larger: RoomShare,
  pieces: [Piece],
  start: Int,
  i: Int,
) {
  require lacks_from(share, pieces, start)
  require rules.adds_cabinets(
    share,
    larger,
    group_sizes(pieces[start..]),
    rules.widest(share.room.shelves),
  )
  require 0 < i < pieces.size, rules.must_be_apart(pieces[i - 1], pieces[i])
  claim not rules.is_in_cabinet_with(larger.room.shelves, pieces[i - 1].shelf, pieces[i].shelf)

  if i >= start {
    left_over_has_no_gaps(share, pieces, start)
    if i > start {
      group_begins(pieces[start..], i - start)
    } else {
      prove group_sizes(pieces[start..])[..0].sum() == 0
    }

    prove not rules.is_in_cabinet_with(larger.room.shelves, pieces[i].shelf - 1, pieces[i].shelf)
  }
}
