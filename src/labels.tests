import ./testing/measured_office { MeasuredOffice }
import ./testing/movers
import ./testing/office_model { Office, fits_cabinet, fits_shelf, grown, length_of, mm }
import ./testing/small_office { SmallOffice }
import ./survey_file

// Follows the labels as movers would, and checks every rule. The office has to have enough shelves.
pub fn check_labels(office: Office) {
  survey = survey_file.parse(office.survey_text())
  crates = movers.follow_labels(office, write(move_planner.plan(survey)))
  expect crates.flat_map(crate => crate.blocks) == office.blocks()
  expect crates.map(crate => crate.slot).is_sorted()

  slots = office.slots()
  var shelved = List.filled(slots.size, List<office_model.Block>())
  for crate in crates {
    expect length_of(crate.blocks) <= office.crate.length
    expect crate.blocks.all(block => office.may_travel_together(crate.blocks[0], block))
  }

  for bundle in crates.flat_map(crate => crate.bundles) {
    // Files follow their own run's directly, and stand clear of any other run's growth.
    before = shelved[bundle.slot]
    run = bundle.blocks[0].run
    start = grown(before.filter(block => block.run != run))
      + length_of(before.filter(block => block.run == run)) * 10_000
    expect bundle.is_at_left_end == before.is_empty()
    expect bundle.position == start / (10_000 * mm) * mm

    // However the label's figure is rounded, the files and their growth end inside the shelf.
    expect bundle.position * 10_000 + grown(bundle.blocks) <= slots[bundle.slot].width * 10_000
    shelved[bundle.slot].extend(bundle.blocks)
  }

  // No crate is begun while the one before could take the next files to the same shelf.
  for index in 1..crates.size {
    full = crates[index - 1]
    next = crates[index].blocks[0]
    if full.slot == crates[index].slot and office.may_travel_together(full.blocks[0], next) {
      expect length_of(full.blocks) + next.length > office.crate.length
    }
  }

  var cabinets = Map<Int, List<office_model.Block>>()
  for index, slot in slots {
    expect fits_shelf(shelved[index], slot.width)
    cabinets.get_or_insert(slot.cabinet, []).extend(shelved[index])
  }

  expect cabinets.all((_, contents) => fits_cabinet(contents))
}

test "movers who follow the printed labels keep every rule" (small: SmallOffice) {
  office = small.office()
  if office.blocks().any(block => office.is_too_long(block)) { return }

  // The office gets the shelves that it lacks, so that there are labels to read.
  check_labels(office.with_more_shelves(office.fewest_shelves() - office.shelves.size))
}

test "the labels hold exactly what was surveyed, whatever its units" (measured: MeasuredOffice) {
  office = measured.office()
  check_labels(office.with_more_shelves(office.blocks().size))
}

test "each run on a shelf stands clear of the growth of all the runs before it" {
  survey = survey_file.parse("""
    crate: 100 mm
    cabinet A: 1 m
    department Sales: shared
    run Orders: growth 50%
    from Desk: 200 mm, break every 100 mm
    run Quotes: growth 12.5%
    from Tray: 100 mm
    department Post: shared
    run Quotes: growth 12.5%
    from Rack: 200 mm, break every 100 mm
    """)
  expect write(move_planner.plan(survey)).lines().filter(line => line.starts_with("To")) == [
    "To     cabinet A, shelf 1, at the left end",
    "To     cabinet A, shelf 1, after crate 1, 100 mm from the left",
    "To     cabinet A, shelf 1, after crate 2, 300 mm from the left",
    "To     cabinet A, shelf 1, after crate 3, 412 mm from the left",
    "To     cabinet A, shelf 1, after crate 4, 512 mm from the left",
  ]
}
