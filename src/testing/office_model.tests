// An office for generated tests, and a slow model of the rules that uses none of the program's
// code.

pub const mm = 1_260_000_000  // The model counts lengths in these exact parts of a millimeter.

// A unit as labels name it. `container` is what movers would count, if it's a box or the like.
pub data Unit { singular: Text, plural: Text, length: Int, container: Text? = none }

// Files as the movers find them: loose, or in one container that holds `capacity` at this fullness.
pub data Pile { length: Int, container: Text? = none, capacity: Int = 0 }

// What a surveyor writes, the length that it means, and the unit that it ends in. `piles` is what's
// there, in order, and may be empty if all of the files are loose.
pub data Measure {
  text: Text,
  length: Int,
  unit: Unit,
  piles: List<Pile> = [],
  inside: List<Pile> = [],    // the smaller containers in those, if a whole number fill each
  parts: List<Measure> = [],  // what's added up, if it's a sum
  plain_count: Int? = none,   // if it's just a whole number of containers, with no fullness
}

pub fn Measure.amounts(self) -> List<Measure> {
  if @parts.is_empty() { [self] } else { @parts }
}

// Returns what movers find when they look for this container.
pub fn Measure.piles_for(self, container: Text?) -> List<Pile> {
  if @inside.any(pile => pile.container == container) { @inside } else { @piles }
}

pub fn has_containers(piles: [Pile]) -> Bool { piles.any(pile => pile.container is not none) }

// The step is in containers, and the line has only others. A step that counts them finds those
// inside too.
fn Measure.has_only_others(self, step: Measure) -> Bool {
  container = step.unit.container else return false
  piles = if step.plain_count is none { @piles } else { @piles_for(container) }
  has_containers(piles) and piles.all(pile => pile.container != container)
}

// Returns how many of a line's containers go between two breaks, or none if the step is a length.
pub fn Measure.boxes_in(self, step: Measure) -> Int? {
  if @piles.any(pile => pile.container == step.unit.container) { step.plain_count } else { none }
}

// The line is one amount of the container, or a whole number of it and at most one's worth more.
fn Measure.is_row_of(self, container: Text?) -> Bool {
  first = @amounts()[0]
  first.unit.container == container
    and (@parts.is_empty()
      or (first.piles.all(pile => pile.length == pile.capacity)
        and @length - first.length <= first.piles[0].length))
}

// Returns the advice that ends the line's refusal, or none if it may have this step.
fn Measure.advice_for(self, step: Measure) -> Text? {
  if @boxes_in(step) is not none and not @is_row_of(step.unit.container) {
    return "give each part its own line"
  }

  if step.plain_count is not none and @has_only_others(step) and @length > step.length {
    return "give it its own 'break every', or 'no breaks'"
  }

  none
}

// Returns the lengths between a line's permitted breaks, and the unit that labels count them in.
fn Measure.split(self, step: Measure) -> (List<Int>, Unit) {
  count = @boxes_in(step) else {
    size = @length.ceil_div(step.length)
    unit = if @has_only_others(step) { whole_mm(1).unit } else { step.unit }
    return (List.filled_by(size, i => min(step.length, @length - i * step.length)), unit)
  }

  first = @amounts()[0]
  var boxes = first.piles.map(pile => pile.length)
  if @length > first.length { boxes.push(@length - first.length) }
  (boxes.chunks(count).map(group => group.sum()), first.unit)
}

pub fn whole_mm(count: Int) -> Measure {
  unit = Unit { singular: "mm", plural: "mm", length: mm }
  Measure { text: "{count} mm", length: count * mm, unit }
}

// Growth is in hundredths of a percent.
pub data RunLine { growth: Int, step: Measure? }

pub type Start = same_run | new_run(RunLine) | new_department(RunLine, Bool)
pub type Breaks = like_run | no_breaks | step(Measure)
pub data Files { start: Start, measure: Measure, breaks: Breaks }
pub data NewShelf { starts_cabinet: Bool, width: Measure }

// `units` is the lines that define the office's own units.
pub data Office {
  units: Text = "",
  crate: Measure,
  is_mixed: Bool = false,
  shelves: List<NewShelf>,
  files: List<Files>,
}

pub data Run { department: Text, is_separate: Bool, name: Text, growth: Int }

// Files with no permitted break inside them. `place` is an index into the office's files, and
// labels count that place's files in `unit`.
pub data Block { place: Int, from: Int, length: Int, run: Run, unit: Unit }

pub data Slot { cabinet: Int, number: Int, width: Int }

pub fn Slot.address(self) -> Text { "cabinet C{@cabinet}, shelf {@number}, " }

pub fn Office.survey_text(self) -> Text {
  var text = "{@units}crate: {@crate.text}{if @is_mixed { ", mixed" } else { "" }}\n"
  var first = 0
  for cabinet in @slots().chunks_by(slot => slot.cabinet) {
    shelves = @shelves[first..first + cabinet.size]
    groups = shelves.chunks_by(shelf => shelf.width.text).map(same => {
      width = same[0].width
      is_built_in = width.unit.container is none
      match same.size {
        1 if is_built_in => width.text
        2..=20 if is_built_in => "{same.size} x {width.text}"
        else => "{same.size} shelves of {width.text}"
      }
    })

    text.add("cabinet C{cabinet[0].cabinet}: {groups.join(", ")}\n")
    first += cabinet.size
  }

  text.add("department First: shared\nrun First: growth 0%\n")
  for place, files in @files {
    if files.start is :new_department(_, is_separate) {
      text.add("department D{place}: {if is_separate { "separate" } else { "shared" }}\n")
    }

    if files.start is :new_run(line) | :new_department(line, _) {
      decimals = if line.growth % 100 == 0 { "" } else { ".{(line.growth % 100).zero_pad(2)}" }
      breaks = if line.step is some(step) { ", break every {step.text}" } else { "" }
      text.add("run R{place}: growth {line.growth / 100}{decimals}%{breaks}\n")
    }

    breaks = match files.breaks {
      :like_run => ""
      :no_breaks => ", no breaks"
      :step(step) => ", break every {step.text}"
    }

    text.add("from P{place}: {files.measure.text}{breaks}\n")
  }

  text
}

// Returns the number of the survey's line that has this place's files.
pub fn Office.line_of(self, place: Int) -> Int {
  index = @survey_text().lines().find_where(line => line.starts_with("from P{place}:"))
  (index else panic("no line has P{place}")) + 1
}

pub fn Office.slots(self) -> List<Slot> {
  var slots = List<Slot>(), cabinet = 0, number = 0
  for index, shelf in @shelves {
    if index > 0 and shelf.starts_cabinet {
      cabinet += 1
      number = 0
    }

    number += 1
    slots.push(Slot { cabinet, number, width: shelf.width.length })
  }

  slots
}

pub fn Office.widest(self) -> Int { @shelves.map(shelf => shelf.width.length).max() else 0 }

// Past the last shelf, there are as many more of the widest as it takes, each in its own cabinet.
pub fn Office.slot(self, index: Int) -> Slot {
  @slots().get(index) else Slot { cabinet: 100 + index, number: 1, width: @widest() }
}

// Returns each place's step, or none where it has no breaks.
pub fn Office.steps(self) -> List<Measure?> {
  var steps = List<Measure?>(), run_step: Measure? = none
  for files in @files {
    if files.start is :new_run(line) | :new_department(line, _) { run_step = line.step }
    steps.push(match files.breaks {
      :like_run => run_step
      :no_breaks => none
      :step(own) => own
    })
  }

  steps
}

// Returns the places that can't have their step, each with the advice that it gets.
pub fn Office.refused_places(self) -> List<(Int, Text)> {
  var places = List<(Int, Text)>()
  for place, given in @steps() {
    step = given else continue
    if @files[place].measure.advice_for(step) is some(advice) { places.push((place, advice)) }
  }

  places
}

// Empties the places that would be refused, so that the survey can be read.
pub fn Office.without_refused(self) -> Office {
  var office = self
  for (place, _) in @refused_places() { office.files[place].measure = whole_mm(0) }
  office
}

pub fn Office.blocks(self) -> List<Block> {
  steps = @steps()
  var blocks = List<Block>()
  var run = Run { department: "First", is_separate: false, name: "First", growth: 0 }
  for place, files in @files {
    if files.start is :new_run(line) | :new_department(line, _) {
      run = Run { ..run, name: "R{place}", growth: line.growth }
    }

    if files.start is :new_department(_, is_separate) {
      run = Run { ..run, department: "D{place}", is_separate }
    }

    if files.measure.length == 0 { continue }
    (lengths, unit) = files.measure.split(steps[place] else files.measure)
    var from = 0
    for length in lengths {
      blocks.push(Block { place, from, length, run, unit })
      from += length
    }
  }

  blocks
}

pub fn length_of(blocks: [Block]) -> Int { blocks.sum(block => block.length) }

// Returns 10,000 times the length that the blocks will have once they've grown.
pub fn grown(blocks: [Block]) -> Int {
  blocks.sum(block => block.length * (10_000 + block.run.growth))
}

pub fn fits_shelf(blocks: [Block], width: Int) -> Bool { grown(blocks) <= width * 10_000 }

pub fn fits_cabinet(blocks: [Block]) -> Bool {
  blocks.all(a => not a.run.is_separate or blocks.all(b => b.run.department == a.run.department))
}

pub fn Office.may_travel_together(self, a: Block, b: Block) -> Bool {
  if @is_mixed { a.run.department == b.run.department } else { a.run == b.run }
}

pub fn Office.is_too_long(self, block: Block) -> Bool {
  block.length > @crate.length or not fits_shelf([block], @widest())
}

// Empties the places whose files could go in no crate or on no shelf, so that there's a plan.
pub fn Office.without_too_long(self) -> Office {
  var office = self
  for block in @blocks() {
    if @is_too_long(block) { office.files[block.place].measure = whole_mm(0) }
  }

  office
}

// Adds shelves like the widest, each in a cabinet of its own.
pub fn Office.with_more_shelves(self, count: Int) -> Office {
  widest = @shelves.max_by(shelf => shelf.width.length) else panic("an office has a shelf")
  more = List.filled(max(count, 0), NewShelf { starts_cabinet: true, width: widest.width })
  Office { ..self, shelves: @shelves + more }
}

// Tries every way to put the blocks on the shelves in order, and returns the fewest shelves, from
// the first, that any of them needs. No block may be too long.
pub fn Office.fewest_shelves(self) -> Int {
  blocks = @blocks()

  // Each pair is the first block in the current cabinet, and the first that has no shelf yet.
  var reachable = Set.of([(0, 0)]), count = 0
  while not reachable.any(((_, start)) => start == blocks.size) {
    slot = @slot(count)
    var next = Set<(Int, Int)>()
    for (cabinet_start, start) in reachable {
      first = if slot.number == 1 { start } else { cabinet_start }
      for end in start..=blocks.size {
        if not fits_shelf(blocks[start..end], slot.width) { break }
        if fits_cabinet(blocks[first..end]) { _ = next.add((first, end)) }
      }
    }

    reachable = next
    count += 1
  }

  count
}
