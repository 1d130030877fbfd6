// Decides what a step means for one line of files: whether the line is refused, how far apart its
// breaks are, and the unit that labels give them in. README.md has the rules, under Breaks.
import ./lengths { PositiveLength, Unit }
import ./measures { Measurement, mistake }

// What follows "break every".
pub type Step = Measurement where it.length > 0

// The files may be split at each multiple of `step`, and labels give those points in `unit`.
pub data Breaks { step: PositiveLength, unit: Frozen<Unit> }

// `given` is none for a line with no breaks. It fails if a break could fall inside a box.
pub fn decide(files: Measurement, given: Frozen<Step>?, millimeters: Frozen<Unit>) -> Breaks {
  require files.length > 0

  step = given else return Breaks { step: files.length, unit: millimeters }

  // A step that doesn't count boxes is a length of files, which suits any line.
  box = step.counted() else {
    unit = if would_be_miscounted(files, step.value) { millimeters } else { step.unit }
    return Breaks { step: step.length, unit }
  }

  // Where the line has the step's boxes, it counts those, as full as they are here.
  if has_unit(files, box) {
    if not is_row_of(files, box) {
      fail mistake("to break between {box.plural} here, give each part its own line")
    }

    unit = files.terms[0].filled_unit()
    return Breaks { step: step.length / box.length * unit.length, unit }
  }

  // On any other line it's the length of that many full boxes, which could end inside another kind.
  if has_boxes(files) and not is_towers_of(files, box) and files.length > step.length {
    fail mistake(
      "the step counts {box.plural}, but this line doesn't: "
        + "give it its own 'break every', or 'no breaks'"
    )
  }

  Breaks { step: step.length, unit: box }
}

fn has_boxes(files: Measurement) -> Bool { files.terms.any(term => term.is_boxes()) }

fn has_unit(files: Measurement, unit: Frozen<Unit>) -> Bool {
  files.terms.any(term => term.unit() == unit)
}

// Breaks are evenly spaced, so they only fall between boxes if the line is one amount of them, or a
// whole number of them and a rest that's no more than one holds.
fn is_row_of(files: Measurement, box: Frozen<Unit>) -> Bool {
  row = files.terms[0]
  if row.unit() != box { return false }
  files.terms.size == 1 or (row.is_whole() and files.length - row.length <= row.length_of_one)
}

// The line is one amount, with no fullness, of a unit that's just a whole number of these drawers.
fn is_towers_of(files: Measurement, drawer: Frozen<Unit>) -> Bool {
  files.terms is [only] and not only.has_fullness() and only.made_of() == drawer
}

// A step of half a box is a length. So "the first 2 boxes" would mislead movers if, up to the last
// break, the line's boxes are another kind, are filled differently from the step's, or follow other
// files.
fn would_be_miscounted(files: Measurement, step: Step) -> Bool {
  last = step.terms[step.terms.size - 1]
  if not last.is_boxes() { return false }
  if not has_unit(files, last.unit()) { return has_boxes(files) }

  var countable = 0
  for term in files.terms {
    if term.unit() != last.unit() or term.length_of_one != last.length_of_one { break }
    countable += term.length
    if not term.is_whole() { break }
  }

  last_break = (files.length - 1) / step.length * step.length
  last_break > countable
}
