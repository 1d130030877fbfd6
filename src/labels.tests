import ./small_office { Office, fits_cabinet, fits_shelf }
import ./survey_file

fn numbers_in(line: Str) -> List<Int> {
  var spaced = ""
  for byte in line.bytes {
    spaced.push(if byte is '0'..='9' { byte } else { ' ' })
  }

  spaced.words().filter_map(word => word.to_int())
}

test "movers who follow the printed labels keep every rule" (office: Office) {
  blocks = office.blocks()
  if blocks.any(block => office.is_too_long(block)) { return }

  // The office gets the shelves that it lacks, so that there are labels to read.
  var text = office.survey_text(), slots = office.slots()
  for index in slots.size..max(slots.size, office.fewest_shelves()) {
    slots.push(office.slot(index))
    text.add("cabinet C{slots[index].cabinet}: {slots[index].width} mm\n")
  }

  survey = survey_file.parse(text)
  labels =
    write(survey, planner.plan(survey)).split_text("{cut_line}\n").filter(label => label != "")
  var shelved = List.filled(slots.size, List<small_office.Block>()), moved = 0, last_slot = 0
  for index, label in labels {
    lines = label.lines()
    expect lines[0] == "CRATE {index + 1} of {labels.size}"

    first = moved
    for line in lines[2..lines.size - 1] {
      numbers = numbers_in(line)
      from = if line.contains(", from ") { numbers[1] } else { 0 }
      to = from + numbers[numbers.size - 1]
      if line.contains("the first") { expect numbers[1] == to }
      if numbers.size == 4 { expect numbers[2] == to }
      var at = from
      while at < to {
        expect blocks[moved].place == numbers[0] and blocks[moved].from == at
        at += blocks[moved].length
        moved += 1
      }

      expect at == to
    }

    crate = blocks[first..moved]
    expect lines[1].ends_with(", {crate.sum(block => block.length)} mm")
    expect crate.sum(block => block.length) <= office.crate

    destination = numbers_in(lines[lines.size - 1])
    slot = slots.find_where(
      each => each.cabinet == destination[0] and each.number == destination[1]
    ) else panic("the label names no shelf")
    expect slot >= last_slot
    last_slot = slot

    // The files stand clear of those before them, and inside the shelf.
    expect (destination.size == 2) == shelved[slot].is_empty()
    position = destination.get(3) else 0
    expect position >= shelved[slot].sum(block => block.length)
    expect position + crate.sum(block => block.length) <= slots[slot].width
    shelved[slot].extend(crate)
  }

  expect moved == blocks.size
  var cabinets = Map<Int, List<small_office.Block>>()
  for index, slot in slots {
    expect fits_shelf(shelved[index], slot.width)
    cabinets.get_or_insert(slot.cabinet, []).extend(shelved[index])
  }

  expect cabinets.all((_, contents) => fits_cabinet(contents))
}

test "partly full boxes are counted as the movers see them" {
  survey = survey_file.parse("""
    unit box: 16 in
    crate: 16 in
    cabinet A: 1 m
    department Sales: shared
    run Orders: growth 0%
    from Cellar: 3 half-full boxes, break every 1 half-full box
    """)
  expect write(survey, planner.plan(survey)).lines().filter(line => line.starts_with("From")) == [
    "From   Cellar, the first 2 part-full boxes (406.4 mm)",
    "From   Cellar, from 2 part-full boxes to the end (203.2 mm)",
  ]
}
