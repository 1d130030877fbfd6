// Plans each room by itself, and then numbers the crates through the whole move.
part proofs/move_planner

import ./planner { Piece, TooLong }
import ./rules
import ./surveys { Entry, RoomShare, Survey }

// The pieces' entries and shelves are the room's own, and their crates' numbers are the move's.
pub data RoomPlan { share: RoomShare, pieces: List<Piece> }

// Returns a plan for each room, in the order of the rooms.
pub fn plan(survey: Survey) -> List<RoomPlan> {
  claim terminates
  claim succeeds == every entry in survey.entries { rules.is_movable_to_room(survey, entry) }

  // Rule 8: each room gets just its own files. Its best arrangement includes rules 4, 5 and 6.
  claim if succeeds {
    result.size == survey.rooms.size and every room, own in result {
      rules.is_share_of(survey, room, own.share)
        and rules.is_best_arrangement(own.share, own.pieces)
    }
  }

  // Rules 1, 2, 3 and 10, for the crates of all the rooms together.
  claim if succeeds {
    any all: rules.Packing {
      rules.is_packing(survey, all.pieces) and rules.delivers(survey, all.pieces, result)
    }
  }

  // Rule 8 again: no files turn up in a room that they weren't sent to.
  claim if succeeds {
    every room, own in result {
      every piece in own.pieces { piece.run.destination == room }
    }
  }

  shares = survey.shares()
  proof movable_in_each_room(survey, shares)
  var plans = plan_each(shares)
  spec alone = plans
  number_crates(survey, edit plans)
  prove every room, own in plans { rules.is_best_arrangement(own.share, own.pieces) } by {
    crates_do_not_matter(own.share, alone[room].pieces, own.pieces)
  }

  plans
}

// Each room's crates are numbered from 1.
fn plan_each(take shares: List<RoomShare>) -> List<RoomPlan> {
  claim terminates
  claim succeeds == every share in old shares { is_all_movable(share) }
  claim if succeeds { are_plans_of(old shares, result) }

  room_count = shares.size
  var plans = List<RoomPlan>(), too_long = List<Entry>()
  for done, share in take shares {
    invariant (plans.size == done) == every each in (old shares)[..done] { is_all_movable(each) }
    invariant if plans.size == done { are_plans_of((old shares)[..done], plans) }

    pieces = planner.plan(share) catch e {
      too_long.extend(e.entries)
      continue
    }

    plans.push(RoomPlan { share, pieces })
  }

  if plans.size < room_count {
    too_long.sort_by_int(entry => entry.line_number)
    fail TooLong { entries: too_long }
  }

  plans
}

// Goes through the files as the packers do, and gives each crate that they begin the next number.
fn number_crates(survey: Survey, edit plans: List<RoomPlan>) {
  proved require is_planned(survey, plans)
  claim terminates
  claim is_renumbered(old plans, plans)
  claim any all: rules.Packing {
    rules.is_packing(survey, all.pieces) and rules.delivers(survey, all.pieces, plans)
  }

  spec alone = plans
  spec var packed: [Piece] = []
  var next_pieces = List<Size>.filled(plans.size, 0), crate_count: Size = 0
  var open_crate: (Size, Size)? = none  // its room, and the number that it had in that room
  for index, entry in survey.entries {
    // The entries before this one are packed, and each room's share of them has its new numbers.
    invariant has_reached(survey, alone, next_pieces, packed, index, 0)
    invariant rules.total_length(packed) == survey.entries[..index].sum(each => each.length)
    invariant is_packed_from(survey, alone, next_pieces, packed)
    invariant is_crated(survey, alone, next_pieces, packed, open_crate, crate_count)
    invariant is_numbered(alone, plans, packed)

    room = entry.run.destination
    var from = 0
    while from < entry.length {
      invariant if from == entry.length {
        has_reached(survey, alone, next_pieces, packed, index + 1, 0)
      } else {
        has_reached(survey, alone, next_pieces, packed, index, from)
      }

      invariant rules.total_length(packed)
        == survey.entries[..index].sum(each => each.length) + from
      invariant is_packed_from(survey, alone, next_pieces, packed)
      invariant is_crated(survey, alone, next_pieces, packed, open_crate, crate_count)
      invariant is_numbered(alone, plans, packed)
      decreases entry.length - from

      proof next_piece_is_there(survey, alone, next_pieces, packed, index, from)
      spec before = plans
      spec next_before = next_pieces
      spec open_before = open_crate
      spec count_before = crate_count
      edit piece = plans[room].pieces[next_pieces[room]]
      if open_crate != (room, piece.crate) { crate_count += 1 }
      open_crate = (room, piece.crate)
      piece.crate = crate_count
      from = piece.to
      next_pieces[room] += 1

      spec added = Piece { ..plans[room].pieces[next_before[room]], entry: index }
      proof adding_moves_on(survey, alone, next_before, next_pieces, packed, added)
      proof adding_is_packed_from(survey, alone, next_before, next_pieces, packed, added)
      proof adding_is_crated(
        survey, alone, next_before, next_pieces, packed, added, open_before, count_before,
        open_crate,
      )
      proof adding_is_numbered(alone, before, plans, packed, added)
      spec packed = packed + [added]
    }
  }

  proof all_is_delivered(survey, alone, plans, next_pieces, packed)

  // The pieces in the order that they were numbered are the packing that's claimed.
  spec all = rules.Packing { pieces: packed }
  prove rules.is_packing(survey, all.pieces) and rules.delivers(survey, all.pieces, plans)
}
