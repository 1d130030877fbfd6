// Why the shelving that's said to be lacking is right.
part of shortage

// A piece on a lacking shelf would fit any other that's empty, so it never passes over one.
proof fn uses_each_lacking_shelf(survey: Survey, pieces: [Piece], i: Int) {
  require rules.is_arrangement(survey, pieces), rules.wastes_no_shelf(survey, pieces)
  require 0 <= i < pieces.size

  spec next = if i == 0 {
    survey.shelves.size
  } else {
    max(pieces[i - 1].shelf + 1, survey.shelves.size)
  }

  claim pieces[i].shelf <= next

  if pieces[i].shelf > next {
    prove rules.takes_first_place(survey, pieces[..i], pieces[i])
    prove rules.has_no_place(survey, pieces[..i], pieces[i], next)
    prove rules.shelf_load(pieces[..i], next) == 0
    planner.start_fits_shelf(survey, pieces, i)
  }
}
