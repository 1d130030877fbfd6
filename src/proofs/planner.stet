// Why a plan keeps its rules: each of them still holds when one more piece is added.
part of planner

// The pieces so far keep the rules, and the packer's running totals are right.
spec fn is_sound(packer: Packer, share: RoomShare) -> Bool {
  pieces = packer.pieces
  rules.keeps_order(pieces, share.is_mixed)
    and rules.numbers_crates(pieces)
    and rules.keeps_apart(share.room.shelves, pieces)
    and rules.wastes_no_shelf(share, pieces)
    and (every piece in pieces { rules.is_permitted_part(share.entries, piece) })
    and fits_crates(pieces, share.crate_length)
    and rules.fits_shelves(share.room.shelves, pieces)
    and if pieces.last() is some(last) {
      packer.in_crate == rules.crate_load(pieces, last.crate)
        and packer.on_shelf == rules.shelf_load(pieces, last.shelf)
    }
}

spec fn fits_crates(pieces: [Piece], crate_length: Int) -> Bool {
  every crate: Int { rules.crate_load(pieces, crate) <= crate_length }
}

proof fn adding_fits_crate(share: RoomShare, pieces: [Piece], piece: Piece, load: Int) {
  require rules.keeps_order(pieces, share.is_mixed), fits_crates(pieces, share.crate_length)
  require if pieces.last() is some(last) and last.crate >= piece.crate {
    load == rules.crate_load(pieces, piece.crate)
  } else {
    load == 0
  }

  require load + piece.to - piece.from <= share.crate_length
  claim fits_crates(pieces + [piece], share.crate_length)
  claim rules.crate_load(pieces + [piece], piece.crate) == load + piece.to - piece.from

  prove load == rules.crate_load(pieces, piece.crate)
}

proof fn adding_fits_shelf(shelves: [Shelf], pieces: [Piece], piece: Piece, load: Int) {
  spec new_load = load + rules.grown(piece.to - piece.from, piece.run.growth)

  require rules.shelves_rise(pieces), rules.fits_shelves(shelves, pieces)
  require if pieces.last() is some(last) and last.shelf >= piece.shelf {
    load == rules.shelf_load(pieces, piece.shelf)
  } else {
    load == 0
  }

  require new_load <= rules.width_at(shelves, piece.shelf) * 10_000

  claim rules.fits_shelves(shelves, pieces + [piece])
  claim rules.shelf_load(pieces + [piece], piece.shelf) == new_load
}

// Any piece in the new piece's cabinet shares it with the last piece too, so the last piece is the
// only one that the planner has to look at.
proof fn adding_keeps_apart(shelves: surveys.Shelves, pieces: [Piece], piece: Piece) {
  require rules.shelves_rise(pieces), rules.keeps_apart(shelves, pieces)
  require if pieces.last() is some(last) {
    last.shelf <= piece.shelf
      and (may_share_cabinet(last.run.department, piece.run.department)
        or not rules.is_in_cabinet_with(shelves, last.shelf, piece.shelf))
  }

  claim rules.keeps_apart(shelves, pieces + [piece])
}

// A run's files that need this room can't go on the shelf, going only by the last piece and the
// room that's taken on its shelf.
spec fn is_closed(
  share: RoomShare,
  last: Piece?,
  taken: Int,
  run: Run,
  room: Int,
  shelf: Int,
) -> Bool {
  width = rules.width_at(share.room.shelves, shelf) * 10_000
  before = last else return room > width
  (if shelf == before.shelf { taken } else { 0 }) + room > width
    or (not may_share_cabinet(before.run.department, run.department)
      and rules.is_in_cabinet_with(share.room.shelves, before.shelf, shelf))
}

proof fn adding_wastes_no_shelf(share: RoomShare, pieces: [Piece], piece: Piece, taken: Int) {
  spec room = rules.least_room(share.entries, piece)

  require rules.shelves_rise(pieces), rules.wastes_no_shelf(share, pieces)
  require if pieces.last() is some(last) { taken == rules.shelf_load(pieces, last.shelf) }
  require every shelf in (pieces.last()?.shelf else 0)..piece.shelf {
    is_closed(share, pieces.last(), taken, piece.run.value, room, shelf)
  }

  claim rules.wastes_no_shelf(share, pieces + [piece])
}

pub proof fn neighbors_apart_is_enough(shelves: surveys.Shelves, pieces: [Piece]) {
  require rules.shelves_rise(pieces)
  require every i in 1..pieces.size {
    if rules.must_be_apart(pieces[i - 1], pieces[i]) {
      not rules.is_in_cabinet_with(shelves, pieces[i - 1].shelf, pieces[i].shelf)
    }
  }

  decreases pieces.size
  claim rules.keeps_apart(shelves, pieces)

  if pieces.last() is some(last) {
    before = pieces[..pieces.size - 1]
    neighbors_apart_is_enough(shelves, before)
    adding_keeps_apart(shelves, before, last)
  }
}

pub proof fn cabinets_rise(shelves: surveys.Shelves) {
  claim every i in 0..shelves.size {
    every j in i..shelves.size { shelves[i].cabinet <= shelves[j].cabinet }
  }
}

proof fn growth_only_adds(pieces: [Piece], shelf: Int) {
  require every piece in pieces { piece.from <= piece.to }
  claim rules.length_on_shelf(pieces, shelf) * 10_000 <= rules.shelf_load(pieces, shelf)
}
