import ./lengths { mm }
import ./testing/office_model { fits_cabinet, fits_shelf }
import ./testing/small_office { SmallOffice }
import ./survey_file

// Returns each piece as "origin from-to crate/shelf", in millimeters and with shelves from 1.
pub fn describe(share: RoomShare, pieces: [Piece]) -> List<Text> {
  pieces.map(piece => {
    origin = share.entries[piece.entry].origin
    "{origin} {piece.from / mm}-{piece.to / mm} {piece.crate}/{piece.shelf + 1}"
  })
}

fn pieces_of(text: Str) -> List<Text> {
  share = survey_file.parse(text).shares()[0]
  describe(share, plan(share))
}

const sales = "department Sales: shared\n"

test "files fill each shelf up to a permitted break" {
  expect pieces_of("""
    crate: 500 mm
    cabinet A: 900 mm, 600 mm
    {sales}run Orders: growth 0%
    from a: 200 mm
    from b: 1050 mm, break every 200 mm
    from c: 150 mm
    """)
    == ["a 0-200 1/1", "b 0-200 1/1", "b 200-600 2/1", "b 600-1050 3/2", "c 0-150 4/2"]
}

test "every shelf keeps its own room for growth" {
  expect pieces_of("""
    crate: 1 m
    cabinet A: 2 x 900 mm, 600 mm
    {sales}run Orders: growth 50%
    from a: 1600 mm, break every 1 mm
    """)
    == ["a 0-600 1/1", "a 600-1200 2/2", "a 1200-1600 3/3"]
}

test "thirds fill a shelf exactly, and a hair more doesn't fit" {
  start = "crate: 1 m\ncabinet A: 2 x 1 m\n{sales}run Orders: growth 0%\n"
    + "from a1: 1/3 m\nfrom a2: 1/3 m\n"
  expect pieces_of("{start}from b: 1/3 m")[2] == "b 0-333 1/1"
  expect pieces_of("{start}from b: 1/3 m + 0.000001 mm")[2] == "b 0-333 2/2"
}

test "a separate department has its cabinets to itself, and the others share" {
  expect pieces_of("""
    crate: 1 m
    cabinet A: 2 x 1 m
    cabinet B: 2 x 1 m
    cabinet C: 2 x 1 m
    {sales}run Orders: growth 0%
    from a: 10 mm
    department Without files: separate
    department Stores: shared
    run Stock: growth 0%
    from b: 10 mm
    department Legal: separate
    run Wills: growth 0%
    from c: 10 mm
    run Deeds: growth 0%
    from d: 10 mm
    department Post: shared
    run Letters: growth 0%
    from e: 10 mm
    """)
    == ["a 0-10 1/1", "b 0-10 2/1", "c 0-10 3/3", "d 0-10 4/3", "e 0-10 5/5"]
}

test "a narrow shelf is passed over, and what's left goes past the last shelf" {
  expect pieces_of("""
    crate: 1 m
    cabinet A: 300 mm, 800 mm, 300 mm
    {sales}run Orders: growth 0%
    from a: 500 mm
    from b: 500 mm
    from c: 300 mm
    """)
    == ["a 0-500 1/2", "b 0-500 2/4", "c 0-300 2/4"]
}

test "files that can't be split to fit a crate or any shelf are all named" {
  expect pieces_of("""
    crate: 800 mm
    cabinet A: 900 mm
    {sales}run Orders: growth 0%
    from fits: 800 mm, break every 5 m
    from long: 801 mm
    run Quotes: growth 20%
    from fits: 750 mm
    from wide: 751 mm
    """) fails TooLong { entries: [Entry { origin: "long", .. }, Entry { origin: "wide", .. }] }
}

test "the largest lengths and growth don't overflow" {
  expect pieces_of("""
    crate: 1000000 m
    cabinet A: 2 x 1000000 m
    {sales}run Orders: growth 0%
    from a: 1000000 m, break every 0.000001 mm
    run Quotes: growth 42949672.95%
    from b: 1 m
    """)
    == ["a 0-1000000000 1/1", "b 0-1000 2/2"]
}

test "a plan keeps every rule, and no other arrangement needs fewer shelves" (small: SmallOffice) {
  office = small.office()
  blocks = office.blocks()
  share = survey_file.parse(office.survey_text()).shares()[0]
  pieces = plan(share) catch e {
    var too_long = blocks.filter(block => office.is_too_long(block)).map(block => block.place)
    too_long.dedup()
    expect e.entries.map(entry => entry.origin) == too_long.map(place => "P{place}")
    return
  }

  // Each piece has to be made of the next few whole blocks.
  var placed = List<(office_model.Block, Piece)>()
  for piece in pieces {
    expect piece.from % mm == 0 and piece.to % mm == 0
    var at = piece.from / mm * office_model.mm
    end = piece.to / mm * office_model.mm
    while at < end {
      block = blocks[placed.size]
      expect block.place == piece.entry and block.from == at
      placed.push((block, piece))
      at += block.length
    }

    expect at == end
  }

  expect placed.size == blocks.size
  expect pieces.map(piece => piece.crate).is_sorted()
    and pieces.map(piece => piece.shelf).is_sorted()
  for crate in placed.chunks_by(pair => pair.1.crate) {
    expect crate.sum(pair => pair.0.length) <= office.crate.length
    expect crate.all(pair => pair.1.shelf == crate[0].1.shelf)
  }

  for shelf in placed.chunks_by(pair => pair.1.shelf) {
    expect fits_shelf(shelf.map(pair => pair.0), office.slot(shelf[0].1.shelf).width)
  }

  for cabinet in placed.chunks_by(pair => office.slot(pair.1.shelf).cabinet) {
    expect fits_cabinet(cabinet.map(pair => pair.0))
  }

  expect (pieces.last().map(piece => piece.shelf + 1) else 0) == office.fewest_shelves()
}
