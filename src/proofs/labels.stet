// Why crates don't change where files stand. Two plans that waste no shelf are each level with the
// other all the way, wherever they split the files.
part of labels

proof fn best_plans_stand_alike(
  share: RoomShare,
  a: [Piece],
  a_positions: [i128],
  b: [Piece],
  b_positions: [i128],
) {
  require rules.is_best_arrangement(share, a), rules.stands_in_place(a, a_positions)
  require rules.is_best_arrangement(share, b), rules.stands_in_place(b, b_positions)
  claim rules.stand_alike(a, a_positions, b, b_positions)

  prove every i in 0..a.size {
    every j in 0..b.size {
      if rules.overlap(a[i], b[j]) {
        rules.is_same_spot(a[i], a_positions[i], b[j], b_positions[j])
      }
    }
  } by {
    overlap_stands_alike(share, a, a_positions, b, b_positions, i, j)
  }
}

proof fn overlap_stands_alike(
  share: RoomShare,
  a: [Piece],
  a_positions: [i128],
  b: [Piece],
  b_positions: [i128],
  i: Int,
  j: Int,
) {
  require rules.is_best_arrangement(share, a), rules.stands_in_place(a, a_positions)
  require rules.is_best_arrangement(share, b), rules.stands_in_place(b, b_positions)
  require 0 <= i < a.size, 0 <= j < b.size, rules.overlap(a[i], b[j])
  decreases i + j
  claim rules.is_same_spot(a[i], a_positions[i], b[j], b_positions[j])

  point = max(a[i].from, b[j].from)
  planner.follows_the_one_before(share, a, i)
  planner.follows_the_one_before(share, b, j)
  planner.always_level(share, a, b, i, j)

  // The files just before the point are in these pieces.
  a_last = if a[i].from == point { i - 1 } else { i }
  b_last = if b[j].from == point { j - 1 } else { j }
  if a_last >= 0 {
    overlap_stands_alike(share, a, a_positions, b, b_positions, a_last, b_last)
  }
}
