// Why the rooms' plans make one move. The proof keeps a list, `packed`, of all the pieces in the
// order that they're numbered. `alone` is the rooms' plans before that, and `next` says how many
// of each room's pieces have been numbered.
part of move_planner

spec fn is_all_movable(share: RoomShare) -> Bool {
  every entry in share.entries { rules.is_movable(share, entry) }
}

proof fn movable_in_each_room(survey: Survey, shares: [RoomShare]) {
  require shares.size == survey.rooms.size
  require every room, share in shares { rules.is_share_of(survey, room, share) }
  claim (every share in shares { is_all_movable(share) })
    == every entry in survey.entries { rules.is_movable_to_room(survey, entry) }

  prove every index, entry in survey.entries {
    if is_all_movable(shares[entry.run.destination]) { rules.is_movable_to_room(survey, entry) }
  } by {
    entry_is_in_its_room(survey, index)
  }
}

// What's needed of the plan that a room gets alone.
spec fn is_sound(own: RoomPlan) -> Bool {
  rules.is_best_arrangement(own.share, own.pieces)
    and rules.keeps_order(own.pieces, own.share.is_mixed)
    and every crate: Int {
      rules.crate_load(own.pieces, crate) <= own.share.crate_length
    }
}

spec fn are_plans_of(shares: [RoomShare], plans: [RoomPlan]) -> Bool {
  plans.size == shares.size
    and every room, own in plans { identical(own.share, shares[room]) and is_sound(own) }
}

spec fn is_planned(survey: Survey, alone: [RoomPlan]) -> Bool {
  alone.size == survey.rooms.size
    and every room, own in alone { rules.is_share_of(survey, room, own.share) and is_sound(own) }
}

spec fn differ_only_in_crates(a: [Piece], b: [Piece]) -> Bool {
  a.size == b.size and every i in 0..a.size {
    a[i].entry == b[i].entry
      and a[i].run == b[i].run
      and a[i].from == b[i].from
      and a[i].to == b[i].to
      and a[i].shelf == b[i].shelf
  }
}

spec fn is_renumbered(alone: [RoomPlan], plans: [RoomPlan]) -> Bool {
  plans.size == alone.size and every room, own in plans {
    identical(own.share, alone[room].share)
      and differ_only_in_crates(alone[room].pieces, own.pieces)
  }
}

proof fn crates_do_not_matter(share: RoomShare, a: [Piece], b: [Piece]) {
  require rules.is_best_arrangement(share, a), differ_only_in_crates(a, b)
  claim rules.is_best_arrangement(share, b)

  prove every i in 0..b.size { rules.takes_first_place(share, b[..i], b[i]) } by {
    prove rules.takes_first_place(share, a[..i], a[i])
    prove every shelf: Int {
      rules.shelf_load(a[..i], shelf) == rules.shelf_load(b[..i], shelf)
    }
  }
}

// Counts the entries before this one that go to the room.
spec fn sent_before(survey: Survey, index: Int, room: Int) -> Int {
  if 0 <= index <= survey.entries.size {
    rules.sent_to(survey.entries[..index], room).size
  } else {
    0
  }
}

proof fn entry_is_in_its_room(survey: Survey, index: Int) {
  require 0 <= index < survey.entries.size

  spec room = survey.entries[index].run.destination
  spec sent = rules.sent_to(survey.entries, room)
  claim sent_before(survey, index, room) < sent.size
  claim identical(sent[sent_before(survey, index, room)], survey.entries[index])
  claim every other: Int {
    sent_before(survey, index + 1, other)
      == sent_before(survey, index, other) + if other == room { 1 } else { 0 }
  }

  prove identical(
    survey.entries,
    survey.entries[..index] + [survey.entries[index]] + survey.entries[index + 1..],
  )
}

// After `count` of the room's pieces, its next files are those at `from` in this entry of its own.
spec fn goes_on_at(own: RoomPlan, count: Int, entry: Int, from: Int) -> Bool {
  if 0 <= count < own.pieces.size {
    own.pieces[count].entry == entry and own.pieces[count].from == from
  } else {
    count == own.pieces.size and entry == own.share.entries.size and from == 0
  }
}

// The files before `from` in this entry of the survey are packed, and every room is as far as that.
spec fn has_reached(
  survey: Survey,
  alone: [RoomPlan],
  next: [Size],
  packed: [Piece],
  index: Int,
  from: Int,
) -> Bool {
  next.size == alone.size
    and rules.covers_up_to(survey.entries, packed, index, from)
    and every room, own in alone {
      is_open = survey.entries.get(index) is some(entry) and entry.run.destination == room
      goes_on_at(own, next[room], sent_before(survey, index, room), if is_open { from } else { 0 })
    }
}

// What's packed for each room is that room's first pieces.
spec fn is_packed_from(survey: Survey, alone: [RoomPlan], next: [Size], packed: [Piece]) -> Bool {
  next.size == alone.size
    and (every piece in packed { rules.is_permitted_part(survey.entries, piece) })
    and every room, own in alone {
      sent = rules.packed_for(packed, room)
      sent.size == next[room] and next[room] <= own.pieces.size and every i in 0..sent.size {
        rules.is_same_part(survey, sent[i], own.share, own.pieces[i])
      }
    }
}

// The crates keep their rules, and the last holds no more than it does in its room's plan.
spec fn is_crated(
  survey: Survey,
  alone: [RoomPlan],
  next: [Size],
  packed: [Piece],
  open_crate: (Size, Size)?,
  count: Int,
) -> Bool {
  rules.numbers_crates(packed)
    and rules.crates_rise(packed)
    and rules.crate_mates_belong_together(packed, survey.is_mixed)
    and (every crate: Int { rules.crate_load(packed, crate) <= survey.crate_length })
    and if packed.last() is some(last) {
      room = last.run.destination
      count == last.crate
        and room < alone.size
        and room < next.size
        and 0 < next[room] <= alone[room].pieces.size
        and {
          own = alone[room].pieces[next[room] - 1]
          open_crate == (room, own.crate)
            and last.run == own.run
            and last.shelf == own.shelf
            and rules.crate_load(packed, count)
              <= rules.crate_load(alone[room].pieces[..next[room]], own.crate)
        }
    } else {
      count == 0 and open_crate is none
    }
}

// The pieces that are packed have their new numbers, and the rest still have their old ones.
spec fn is_numbered(alone: [RoomPlan], plans: [RoomPlan], packed: [Piece]) -> Bool {
  is_renumbered(alone, plans) and every room, own in plans {
    sent = rules.packed_for(packed, room)
    every i, piece in own.pieces {
      piece.crate == if i < sent.size { sent[i].crate } else { alone[room].pieces[i].crate }
    }
  }
}

proof fn next_piece_is_there(
  survey: Survey,
  alone: [RoomPlan],
  next: [Size],
  packed: [Piece],
  index: Int,
  from: Int,
) {
  require is_planned(survey, alone), 0 <= index < survey.entries.size
  require has_reached(survey, alone, next, packed, index, from)

  spec room = survey.entries[index].run.destination
  claim room < alone.size and next[room] < alone[room].pieces.size
  spec piece = alone[room].pieces[next[room]]
  claim piece.entry < alone[room].share.entries.size
    and identical(alone[room].share.entries[piece.entry], survey.entries[index])
  claim piece.run == survey.entries[index].run
    and from == piece.from < piece.to <= survey.entries[index].length
}

// The piece is the next of its room's, and `later` counts it too.
spec fn is_next(
  survey: Survey,
  alone: [RoomPlan],
  next: [Size],
  later: [Size],
  piece: Piece,
) -> Bool {
  room = piece.run.destination
  room < alone.size
    and next.size == alone.size
    and later.size == alone.size
    and next[room] < alone[room].pieces.size
    and rules.is_same_part(survey, piece, alone[room].share, alone[room].pieces[next[room]])
    and every other in 0..next.size {
      later[other] == next[other] + if other == room { 1 } else { 0 }
    }
}

proof fn adding_moves_on(
  survey: Survey,
  alone: [RoomPlan],
  next: [Size],
  later: [Size],
  packed: [Piece],
  piece: Piece,
) {
  require is_planned(survey, alone), is_next(survey, alone, next, later, piece)
  require has_reached(survey, alone, next, packed, piece.entry, piece.from)
  claim if piece.to == survey.entries[piece.entry].length {
    has_reached(survey, alone, later, packed + [piece], piece.entry + 1, 0)
  } else {
    has_reached(survey, alone, later, packed + [piece], piece.entry, piece.to)
  }

  entry_is_in_its_room(survey, piece.entry)
}

proof fn adding_is_packed_from(
  survey: Survey,
  alone: [RoomPlan],
  next: [Size],
  later: [Size],
  packed: [Piece],
  piece: Piece,
) {
  require is_planned(survey, alone), is_next(survey, alone, next, later, piece)
  require is_packed_from(survey, alone, next, packed)
  claim is_packed_from(survey, alone, later, packed + [piece])
}

proof fn adding_is_crated(
  survey: Survey,
  alone: [RoomPlan],
  next: [Size],
  later: [Size],
  packed: [Piece],
  piece: Piece,
  open_crate: (Size, Size)?,
  count: Int,
  now_open: (Size, Size)?,
) {
  require is_planned(survey, alone), is_next(survey, alone, next, later, piece)
  require is_crated(survey, alone, next, packed, open_crate, count)

  spec room = piece.run.destination
  spec own = alone[room].pieces
  spec at = next[room]

  require now_open == (room, own[at].crate)
  require piece.crate == if now_open == open_crate { count } else { count + 1 }

  claim is_crated(survey, alone, later, packed + [piece], now_open, piece.crate)

  prove is_sound(alone[room])
  prove rules.crate_load(own[..at], own[at].crate) >= 0
  prove rules.crate_load(own[at + 1..], own[at].crate) >= 0
  prove rules.crate_load(own[..at + 1], own[at].crate) <= rules.crate_load(own, own[at].crate)
  prove rules.crate_load(packed, count + 1) == 0
  prove rules.crate_load(packed + [piece], piece.crate)
    <= rules.crate_load(own[..at + 1], own[at].crate)
}

proof fn adding_is_numbered(
  alone: [RoomPlan],
  before: [RoomPlan],
  plans: [RoomPlan],
  packed: [Piece],
  piece: Piece,
) {
  spec room = piece.run.destination
  spec at = rules.packed_for(packed, room).size

  require is_numbered(alone, before, packed), is_renumbered(alone, plans)
  require every other, own in plans {
    every i, each in own.pieces {
      each.crate
        == if other == room and i == at { piece.crate } else { before[other].pieces[i].crate }
    }
  }

  claim is_numbered(alone, plans, packed + [piece])
}

proof fn all_is_delivered(
  survey: Survey,
  alone: [RoomPlan],
  plans: [RoomPlan],
  next: [Size],
  packed: [Piece],
) {
  require is_planned(survey, alone),
    has_reached(survey, alone, next, packed, survey.entries.size, 0)
  require is_packed_from(survey, alone, next, packed), is_numbered(alone, plans, packed)
  claim rules.delivers(survey, packed, plans)

  prove every room, own in alone { next[room] == own.pieces.size }
}
