// Reads printed labels as the movers would, and finds the files that they name in an office of the
// model. The reading uses none of the program's code.
import ../labels
import ../move_planner
import ./office_model { Block, Office, Pile, Unit, has_containers, length_of, mm }
import ../survey_file
import ./printed { after, before, cut_labels }

// One run's files in a crate. `slot` is an index into the office's slots, and `position` is from
// that shelf's left end.
pub data Bundle { blocks: List<Block>, slot: Int, is_at_left_end: Bool, position: Int }

// `blocks` and `slot` are those of all of its bundles.
pub data Crate { number: Int, blocks: List<Block>, slot: Int, bundles: List<Bundle> }

// Returns the crate's department if that's separate, and otherwise "".
pub fn Crate.sole_owner(self) -> Text {
  run = @blocks[0].run
  if run.is_separate { run.department } else { "" }
}

// Gives the office more shelves than it could lack, and follows the labels that it then gets.
pub fn move_with_room_to_spare(office: Office) -> List<Crate> {
  roomy = office.with_more_shelves(office.blocks().size)
  survey = survey_file.parse(roomy.survey_text())
  follow_labels(roomy, labels.write(move_planner.plan(survey)))
}

pub fn follow_labels(office: Office, text: Str) -> List<Crate> {
  blocks = office.blocks()
  all = cut_labels(text)
  var crates = List<Crate>()
  for index, lines in all {
    expect lines[0] == "CRATE {index + 1} of {all.size}"

    var bundles = List<Bundle>(), start = 1
    for end, line in lines {
      if not line.starts_with("To ") { continue }
      neighbor = if bundles.is_empty() { "crate {index}" } else { "the files above" }
      bundles.push(read_bundle(office, blocks, lines[start..end + 1], neighbor))
      start = end + 1
    }

    // Each run has its lines once, and they all name one shelf.
    expect start == lines.size
    expect Set.of(bundles.map(bundle => bundle.blocks[0].run.name)).size == bundles.size
    slot = bundles[0].slot
    expect bundles.all(bundle => bundle.slot == slot)
    packed = bundles.flat_map(bundle => bundle.blocks)
    crates.push(Crate { number: index + 1, blocks: packed, slot, bundles })
  }

  crates
}

// Reads a run's lines on a label, from "Files" to "To". `neighbor` is what stands to their left.
fn read_bundle(office: Office, blocks: [Block], lines: [Str], neighbor: Str) -> Bundle {
  var packed = List<Block>()
  for line in lines[1..lines.size - 1] {
    expect line.starts_with(if packed.is_empty() { "From   " } else { "then   " })
    packed.extend(fetch(office, blocks, line[7..]))
  }

  run = packed[0].run
  expect packed.all(block => block.run == run)
  title = "{run.department}{if run.is_separate { " (separate)" } else { "" }}: {run.name}"
  expect read_mm(after(lines[0], "Files  {title}, ")) == length_of(packed)

  slots = office.slots()
  destination = after(lines[lines.size - 1], "To     ")
  slot = slots.find_where(each => destination.starts_with(each.address()))
    else panic("no shelf is {destination}")
  place = after(destination, slots[slot].address())
  is_at_left_end = place == "at the left end"
  position = if is_at_left_end {
    0
  } else {
    read_mm(before(after(place, "after {neighbor}, "), " from the left"))
  }

  Bundle { blocks: packed, slot, is_at_left_end, position }
}

// Returns the blocks that a line such as "P3, from 2 mm to the end (4 mm)" names. It has to begin
// and end at permitted breaks.
fn fetch(office: Office, blocks: [Block], line: Str) -> List<Block> {
  (source, some(stated)) = before(line, ")").cut_text(" (") else panic("no length in {line}")
  (place, part) = source.cut_text(", ")
  here = blocks.filter(block => "P{block.place}" == place)
  unit = here[0].unit
  piles = office.files[here[0].place].measure.piles_for(unit.container)
  var from = 0, to = length_of(here)
  if part is some(words) {
    if words.strip_prefix("the first ") is some(end) {
      to = find_point(end, unit, piles)
    } else {
      (start, some(end)) = after(words, "from ").cut_text(" to ") else panic("no end in {line}")
      from = find_point(start, unit, piles)
      if end != "the end" { to = find_point(end, unit, piles) }
    }
  }

  taken = here.filter(block => from <= block.from < to)
  expect taken[0].from == from and length_of(taken) == to - from
  expect read_mm(stated) == to - from
  taken
}

// Returns the length of the files before a point such as "2 boxes". If the place has any
// containers, movers count the boxes, however much is in them.
fn find_point(text: Str, unit: Unit, piles: [Pile]) -> Int {
  if unit.container is none or not has_containers(piles) { return read_in(text, unit) }

  // They should only have to measure if there's something besides a row of the step's boxes.
  if text.ends_with(" mm") {
    whole = Pile { length: unit.length, container: unit.container, capacity: unit.length }
    expect piles.any(pile => pile != whole)
    return read_mm(text)
  }

  var left = read_in(text, unit), passed = 0
  for pile in piles {
    if pile.container == unit.container {
      if left <= unit.length {
        return passed + Int(i128(pile.capacity) * left / unit.length)
      }

      left -= unit.length
    }

    passed += pile.length
  }

  panic("there aren't {text}")
}

fn read_in(text: Str, unit: Unit) -> Int {
  if text == "1 {unit.singular}" { return unit.length }
  times(before(text, " {unit.plural}"), unit.length)
}

pub fn read_mm(text: Str) -> Int { times(before(text, " mm"), mm) }

// Multiplies a unit by a printed number, such as 2, 2.5, 1/3 or 2 1/3. That has to be exact.
fn times(number: Str, unit: Int) -> Int {
  if number.cut(' ') is (whole, some(fraction)) {
    return times(whole, unit) + times(fraction, unit)
  }

  (above, below) = if number.cut('/') is (top, some(bottom)) {
    (digits(top), digits(bottom))
  } else {
    (digits(number.replace(".", "")), Int(10).pow(number.cut('.').1?.size else 0))
  }

  expect i128(unit) * above % below == 0
  Int(i128(unit) * above / below)
}

fn digits(text: Str) -> Int { text.parse_digits(10) else panic("'{text}' isn't a number") }
