// Why the rooms' plans make one move. The proof keeps a list, `packed`, of all the pieces in the
// order that they're numbered. `alone` is the rooms' plans before that, and `next` says how many
// of each room's pieces have been numbered.
part of move_planner

spec fn is_all_movable(survey: Survey) -> Bool {
  every entry in survey.entries { rules.is_movable(survey, entry) }
}

proof fn movable_in_each_room(move: Move, surveys: [Survey]) {
  require surveys.size == move.rooms.size
  require every room, survey in surveys { rules.is_survey_of(move, room, survey) }
  claim (every survey in surveys { is_all_movable(survey) })
    == every entry in move.entries { rules.is_movable_to_room(move, entry) }

  prove every index, entry in move.entries {
    if is_all_movable(surveys[entry.run.destination]) { rules.is_movable_to_room(move, entry) }
  } by {
    entry_is_in_its_room(move, index)
  }
}

// What's needed of the plan that a room gets alone.
spec fn is_sound(own: RoomPlan) -> Bool {
  rules.is_best_arrangement(own.survey, own.pieces)
    and rules.keeps_order(own.pieces, own.survey.is_mixed)
    and every crate: Int {
      rules.crate_load(own.pieces, crate) <= own.survey.crate_length
    }
}

spec fn are_plans_of(surveys: [Survey], plans: [RoomPlan]) -> Bool {
  plans.size == surveys.size
    and every room, own in plans { identical(own.survey, surveys[room]) and is_sound(own) }
}

spec fn is_planned(move: Move, alone: [RoomPlan]) -> Bool {
  alone.size == move.rooms.size
    and every room, own in alone { rules.is_survey_of(move, room, own.survey) and is_sound(own) }
}

spec fn differ_only_in_crates(a: [Piece], b: [Piece]) -> Bool {
  a.size == b.size and every i in 0..a.size {
    a[i].entry == b[i].entry
      and a[i].run == b[i].run
      and a[i].from == b[i].from
      and a[i].to == b[i].to
      and a[i].shelf == b[i].shelf
  }
}

spec fn is_renumbered(alone: [RoomPlan], rooms: [RoomPlan]) -> Bool {
  rooms.size == alone.size and every room, own in rooms {
    identical(own.survey, alone[room].survey)
      and differ_only_in_crates(alone[room].pieces, own.pieces)
  }
}

proof fn crates_do_not_matter(survey: Survey, a: [Piece], b: [Piece]) {
  require rules.is_best_arrangement(survey, a), differ_only_in_crates(a, b)
  claim rules.is_best_arrangement(survey, b)

  prove every i in 0..b.size { rules.takes_first_place(survey, b[..i], b[i]) } by {
    prove rules.takes_first_place(survey, a[..i], a[i])
    prove every shelf: Int {
      rules.shelf_load(a[..i], shelf) == rules.shelf_load(b[..i], shelf)
    }
  }
}

// Counts the entries before this one that go to the room.
spec fn sent_before(move: Move, index: Int, room: Int) -> Int {
  if 0 <= index <= move.entries.size { rules.sent_to(move.entries[..index], room).size } else { 0 }
}

proof fn entry_is_in_its_room(move: Move, index: Int) {
  require 0 <= index < move.entries.size

  spec room = move.entries[index].run.destination
  spec sent = rules.sent_to(move.entries, room)
  claim sent_before(move, index, room) < sent.size
  claim identical(sent[sent_before(move, index, room)], move.entries[index])
  claim every other: Int {
    sent_before(move, index + 1, other)
      == sent_before(move, index, other) + if other == room { 1 } else { 0 }
  }

  prove identical(
    move.entries,
    move.entries[..index] + [move.entries[index]] + move.entries[index + 1..],
  )
}

// After `count` of the room's pieces, its next files are those at `from` in this entry of its own.
spec fn goes_on_at(own: RoomPlan, count: Int, entry: Int, from: Int) -> Bool {
  if 0 <= count < own.pieces.size {
    own.pieces[count].entry == entry and own.pieces[count].from == from
  } else {
    count == own.pieces.size and entry == own.survey.entries.size and from == 0
  }
}

// The files before `from` in this entry of the move are packed, and every room is as far as that.
spec fn has_reached(
  move: Move,
  alone: [RoomPlan],
  next: [Size],
  packed: [Piece],
  index: Int,
  from: Int,
) -> Bool {
  next.size == alone.size
    and rules.covers_up_to(move.entries, packed, index, from)
    and every room, own in alone {
      is_open = move.entries.get(index) is some(entry) and entry.run.destination == room
      goes_on_at(own, next[room], sent_before(move, index, room), if is_open { from } else { 0 })
    }
}

// What's packed for each room is that room's first pieces.
spec fn is_packed_from(move: Move, alone: [RoomPlan], next: [Size], packed: [Piece]) -> Bool {
  next.size == alone.size
    and (every piece in packed { rules.is_permitted_part(move.entries, piece) })
    and every room, own in alone {
      sent = rules.packed_for(packed, room)
      sent.size == next[room]
        and next[room] <= own.pieces.size
        and every i in 0..sent.size { rules.is_same_part(move, sent[i], own.survey, own.pieces[i]) }
    }
}

// The crates keep their rules, and the last holds no more than it does in its room's plan.
spec fn is_crated(
  move: Move,
  alone: [RoomPlan],
  next: [Size],
  packed: [Piece],
  open_crate: (Size, Size)?,
  count: Int,
) -> Bool {
  rules.numbers_crates(packed)
    and rules.crates_rise(packed, move.is_mixed)
    and (every crate: Int { rules.crate_load(packed, crate) <= move.crate_length })
    and if packed.last() is some(last) {
      room = last.run.destination
      count == last.crate
        and room < alone.size
        and room < next.size
        and 0 < next[room] <= alone[room].pieces.size
        and {
          own = alone[room].pieces[next[room] - 1]
          open_crate == (room, own.crate)
            and last.run == own.run
            and last.shelf == own.shelf
            and rules.crate_load(packed, count)
              <= rules.crate_load(alone[room].pieces[..next[room]], own.crate)
        }
    } else {
      count == 0 and open_crate is none
    }
}

// The pieces that are packed have their new numbers, and the rest still have their old ones.
spec fn is_numbered(alone: [RoomPlan], rooms: [RoomPlan], packed: [Piece]) -> Bool {
  is_renumbered(alone, rooms) and every room, own in rooms {
    sent = rules.packed_for(packed, room)
    every i, piece in own.pieces {
      piece.crate == if i < sent.size { sent[i].crate } else { alone[room].pieces[i].crate }
    }
  }
}

proof fn next_piece_is_there(
  move: Move,
  alone: [RoomPlan],
  next: [Size],
  packed: [Piece],
  index: Int,
  from: Int,
) {
  require is_planned(move, alone), 0 <= index < move.entries.size
  require has_reached(move, alone, next, packed, index, from)

  spec room = move.entries[index].run.destination
  claim room < alone.size and next[room] < alone[room].pieces.size
  spec piece = alone[room].pieces[next[room]]
  claim piece.entry < alone[room].survey.entries.size
    and identical(alone[room].survey.entries[piece.entry], move.entries[index])
  claim piece.run == move.entries[index].run
    and from == piece.from < piece.to <= move.entries[index].length
}

// The piece is the next of its room's, and `later` counts it too.
spec fn is_next(move: Move, alone: [RoomPlan], next: [Size], later: [Size], piece: Piece) -> Bool {
  room = piece.run.destination
  room < alone.size
    and next.size == alone.size
    and later.size == alone.size
    and next[room] < alone[room].pieces.size
    and rules.is_same_part(move, piece, alone[room].survey, alone[room].pieces[next[room]])
    and every other in 0..next.size {
      later[other] == next[other] + if other == room { 1 } else { 0 }
    }
}

proof fn adding_moves_on(
  move: Move,
  alone: [RoomPlan],
  next: [Size],
  later: [Size],
  packed: [Piece],
  piece: Piece,
) {
  require is_planned(move, alone), is_next(move, alone, next, later, piece)
  require has_reached(move, alone, next, packed, piece.entry, piece.from)
  claim if piece.to == move.entries[piece.entry].length {
    has_reached(move, alone, later, packed + [piece], piece.entry + 1, 0)
  } else {
    has_reached(move, alone, later, packed + [piece], piece.entry, piece.to)
  }

  entry_is_in_its_room(move, piece.entry)
}

proof fn adding_is_packed_from(
  move: Move,
  alone: [RoomPlan],
  next: [Size],
  later: [Size],
  packed: [Piece],
  piece: Piece,
) {
  require is_planned(move, alone), is_next(move, alone, next, later, piece)
  require is_packed_from(move, alone, next, packed)
  claim is_packed_from(move, alone, later, packed + [piece])
}

proof fn adding_is_crated(
  move: Move,
  alone: [RoomPlan],
  next: [Size],
  later: [Size],
  packed: [Piece],
  piece: Piece,
  open_crate: (Size, Size)?,
  count: Int,
  now_open: (Size, Size)?,
) {
  require is_planned(move, alone), is_next(move, alone, next, later, piece)
  require is_crated(move, alone, next, packed, open_crate, count)

  spec room = piece.run.destination
  spec own = alone[room].pieces
  spec at = next[room]

  require now_open == (room, own[at].crate)
  require piece.crate == if now_open == open_crate { count } else { count + 1 }

  claim is_crated(move, alone, later, packed + [piece], now_open, piece.crate)

  prove is_sound(alone[room])
  prove rules.crate_load(own[..at], own[at].crate) >= 0
  prove rules.crate_load(own[at + 1..], own[at].crate) >= 0
  prove rules.crate_load(own[..at + 1], own[at].crate) <= rules.crate_load(own, own[at].crate)
  prove rules.crate_load(packed, count + 1) == 0
  prove rules.crate_load(packed + [piece], piece.crate)
    <= rules.crate_load(own[..at + 1], own[at].crate)
}

proof fn adding_is_numbered(
  alone: [RoomPlan],
  before: [RoomPlan],
  rooms: [RoomPlan],
  packed: [Piece],
  piece: Piece,
) {
  spec room = piece.run.destination
  spec at = rules.packed_for(packed, room).size

  require is_numbered(alone, before, packed), is_renumbered(alone, rooms)
  require every other, own in rooms {
    every i, each in own.pieces {
      each.crate
        == if other == room and i == at { piece.crate } else { before[other].pieces[i].crate }
    }
  }

  claim is_numbered(alone, rooms, packed + [piece])
}

proof fn all_is_delivered(
  move: Move,
  alone: [RoomPlan],
  rooms: [RoomPlan],
  next: [Size],
  packed: [Piece],
) {
  require is_planned(move, alone), has_reached(move, alone, next, packed, move.entries.size, 0)
  require is_packed_from(move, alone, next, packed), is_numbered(alone, rooms, packed)
  claim rules.delivers(move, packed, rooms)

  prove every room, own in alone { next[room] == own.pieces.size }
}
