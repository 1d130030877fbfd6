// Small offices for generated tests, and a slow model of the rules that uses none of the program's
// code. An office is drawn in whole millimeters, and the model counts in exact parts of one.

pub const mm = 1_260_000_000

pub type Short = Int where 1 <= it <= 6
pub type Wide = Int where 3 <= it <= 12

pub table Growth | percent: Int {
  still          | 0
  slow           | 10
  fast           | 50
}

pub type Start = same_run | new_run(Growth) | new_department(Growth, Bool)
pub data SmallFiles { start: Start, length: Wide, step: Short? }
pub data NewShelf { starts_cabinet: Bool, width: Wide }
pub type SomeFiles = List<SmallFiles> where it.size <= 8
pub type SomeShelves = List<NewShelf> where 1 <= it.size <= 12
pub data SmallOffice { crate: Wide, shelves: SomeShelves, files: SomeFiles }

pub data Files { start: Start, length: Size, step: Short? }
pub data Office { crate: Wide, shelves: List<NewShelf>, files: List<Files> }

pub fn SmallOffice.office(self) -> Office {
  files = @files.map(each => Files { start: each.start, length: each.length, step: each.step })
  Office { crate: @crate, shelves: @shelves, files }
}

// Growth is in hundredths of a percent.
pub data Run { department: Text, is_separate: Bool, name: Text, growth: Int }

// Files with no permitted break inside them. `place` is an index into the office's files.
pub data Block { place: Int, from: Int, length: Int, run: Run }

pub data Slot { cabinet: Int, number: Int, width: Int }

pub fn Slot.address(self) -> Text { "cabinet C{@cabinet}, shelf {@number}, " }

pub fn Office.survey_text(self) -> Text {
  var text = "crate: {@crate} mm"
  for slot in @slots() {
    text.add(if slot.number == 1 { "\ncabinet C{slot.cabinet}: " } else { ", " })
    text.add("{slot.width / mm} mm")
  }

  text.add("\ndepartment First: shared\nrun First: growth 0%\n")
  for place, files in @files {
    if files.start is :new_department(_, is_separate) {
      text.add("department D{place}: {if is_separate { "separate" } else { "shared" }}\n")
    }

    if files.start is :new_run(growth) | :new_department(growth, _) {
      text.add("run R{place}: growth {growth.percent}%\n")
    }

    breaks = if files.step is some(step) { ", break every {step} mm" } else { "" }
    text.add("from P{place}: {files.length} mm{breaks}\n")
  }

  text
}

pub fn Office.slots(self) -> List<Slot> {
  var slots = List<Slot>(), cabinet = 0, number = 0
  for index, shelf in @shelves {
    if index > 0 and shelf.starts_cabinet {
      cabinet += 1
      number = 0
    }

    number += 1
    slots.push(Slot { cabinet, number, width: shelf.width * mm })
  }

  slots
}

pub fn Office.widest(self) -> Int { @shelves.map(shelf => shelf.width * mm).max() else 0 }

pub fn Office.crate_length(self) -> Int { @crate * mm }

// Past the last shelf, there are as many more of the widest as it takes, each in its own cabinet.
pub fn Office.slot(self, index: Int) -> Slot {
  @slots().get(index) else Slot { cabinet: 100 + index, number: 1, width: @widest() }
}

pub fn Office.blocks(self) -> List<Block> {
  var blocks = List<Block>()
  var run = Run { department: "First", is_separate: false, name: "First", growth: 0 }
  for place, files in @files {
    if files.start is :new_run(growth) | :new_department(growth, _) {
      run = Run { ..run, name: "R{place}", growth: growth.percent * 100 }
    }

    if files.start is :new_department(_, is_separate) {
      run = Run { ..run, department: "D{place}", is_separate }
    }

    for at in 0..files.length {
      if at == 0 or (files.step is some(step) and at % step == 0) {
        blocks.push(Block { place, from: at * mm, length: 0, run })
      }

      blocks[blocks.size - 1].length += mm
    }
  }

  blocks
}

pub fn length_of(blocks: [Block]) -> Int { blocks.sum(block => block.length) }

// Returns 10,000 times the length that the blocks will have once they've grown.
pub fn grown(blocks: [Block]) -> Int {
  blocks.sum(block => block.length * (10_000 + block.run.growth))
}

pub fn fits_shelf(blocks: [Block], width: Int) -> Bool { grown(blocks) <= width * 10_000 }

pub fn fits_cabinet(blocks: [Block]) -> Bool {
  blocks.all(a => not a.run.is_separate or blocks.all(b => b.run.department == a.run.department))
}

pub fn Office.is_too_long(self, block: Block) -> Bool {
  block.length > @crate_length() or not fits_shelf([block], @widest())
}

// Empties the places whose files could go in no crate or on no shelf, so that there's a plan.
pub fn Office.without_too_long(self) -> Office {
  var office = self
  for block in @blocks() {
    if @is_too_long(block) { office.files[block.place].length = 0 }
  }

  office
}

// Adds shelves like the widest, each in a cabinet of its own.
pub fn Office.with_more_shelves(self, count: Int) -> Office {
  widest = @shelves.max_by(shelf => shelf.width) else panic("an office has a shelf")
  more = List.filled(max(count, 0), NewShelf { starts_cabinet: true, width: widest.width })
  Office { ..self, shelves: @shelves + more }
}

// Tries every way to put the blocks on the shelves in order, and returns the fewest shelves, from
// the first, that any of them needs. No block may be too long.
pub fn Office.fewest_shelves(self) -> Int {
  blocks = @blocks()

  // Each pair is the first block in the current cabinet, and the first that has no shelf yet.
  var reachable = Set.of([(0, 0)]), count = 0
  while not reachable.any(((_, start)) => start == blocks.size) {
    slot = @slot(count)
    var next = Set<(Int, Int)>()
    for (cabinet_start, start) in reachable {
      first = if slot.number == 1 { start } else { cabinet_start }
      for end in start..=blocks.size {
        if not fits_shelf(blocks[start..end], slot.width) { break }
        if fits_cabinet(blocks[first..end]) { _ = next.add((first, end)) }
      }
    }

    reachable = next
    count += 1
  }

  count
}
