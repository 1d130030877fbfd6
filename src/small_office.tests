// Small offices for generated tests, and a slow model of the rules that uses none of the program's
// code. All lengths are whole millimeters.

pub type Short = Int where 1 <= it <= 6
pub type Wide = Int where 3 <= it <= 12

pub table Growth | percent: Int {
  still          | 0
  slow           | 10
  fast           | 50
}

pub type Start = same_run | new_run(Growth) | new_department(Growth, Bool)
pub data Files { start: Start, length: Wide, step: Short? }
pub data NewShelf { starts_cabinet: Bool, width: Wide }
pub type SomeFiles = List<Files> where it.size <= 8
pub type SomeShelves = List<NewShelf> where 1 <= it.size <= 12
pub data Office { crate: Wide, shelves: SomeShelves, files: SomeFiles }

// Files with no permitted break inside them. `place` is an index into the office's files.
pub data Block {
  place: Int,
  from: Int,
  length: Int,
  percent: Int,
  department: Int,
  is_separate: Bool,
}

pub data Slot { cabinet: Int, number: Int, width: Int }

pub fn Office.survey_text(self) -> Text {
  var text = "crate: {@crate} mm"
  for slot in @slots() {
    text.add(if slot.number == 1 { "\ncabinet C{slot.cabinet}: " } else { ", " })
    text.add("{slot.width} mm")
  }

  text.add("\ndepartment First: shared\nrun First: growth 0%\n")
  for place, files in @files {
    if files.start is :new_department(_, is_separate) {
      text.add("department D{place}: {if is_separate { "separate" } else { "shared" }}\n")
    }

    if files.start is :new_run(growth) | :new_department(growth, _) {
      text.add("run R{place}: growth {growth.percent}%\n")
    }

    breaks = if files.step is some(step) { ", break every {step} mm" } else { "" }
    text.add("from P{place}: {files.length} mm{breaks}\n")
  }

  text
}

pub fn Office.slots(self) -> List<Slot> {
  var slots = List<Slot>(), cabinet = 0, number = 0
  for index, shelf in @shelves {
    if index > 0 and shelf.starts_cabinet {
      cabinet += 1
      number = 0
    }

    number += 1
    slots.push(Slot { cabinet, number, width: shelf.width })
  }

  slots
}

pub fn Office.widest(self) -> Int { @shelves.map(shelf => Int(shelf.width)).max() else 0 }

// Past the last shelf, there are as many more of the widest as it takes, each in its own cabinet.
pub fn Office.slot(self, index: Int) -> Slot {
  @slots().get(index) else Slot { cabinet: 100 + index, number: 1, width: @widest() }
}

pub fn Office.blocks(self) -> List<Block> {
  var blocks = List<Block>(), percent = 0, department = -1, is_separate = false
  for place, files in @files {
    if files.start is :new_run(growth) | :new_department(growth, _) { percent = growth.percent }
    if files.start is :new_department(_, separate) {
      department = place
      is_separate = separate
    }

    for at in 0..files.length {
      if at == 0 or (files.step is some(step) and at % step == 0) {
        blocks.push(Block { place, from: at, length: 0, percent, department, is_separate })
      }

      blocks[blocks.size - 1].length += 1
    }
  }

  blocks
}

pub fn fits_shelf(blocks: [Block], width: Int) -> Bool {
  blocks.sum(block => block.length * (100 + block.percent)) <= width * 100
}

pub fn fits_cabinet(blocks: [Block]) -> Bool {
  blocks.all(a => not a.is_separate or blocks.all(b => b.department == a.department))
}

pub fn Office.is_too_long(self, block: Block) -> Bool {
  block.length > @crate or not fits_shelf([block], @widest())
}

// Tries every way to put the blocks on the shelves in order, and returns the fewest shelves, from
// the first, that any of them needs. No block may be too long.
pub fn Office.fewest_shelves(self) -> Int {
  blocks = @blocks()

  // Each pair is the first block in the current cabinet, and the first that has no shelf yet.
  var reachable = Set.of([(0, 0)]), count = 0
  while not reachable.any(((_, start)) => start == blocks.size) {
    slot = @slot(count)
    var next = Set<(Int, Int)>()
    for (cabinet_start, start) in reachable {
      first = if slot.number == 1 { start } else { cabinet_start }
      for end in start..=blocks.size {
        if not fits_shelf(blocks[start..end], slot.width) { break }
        if fits_cabinet(blocks[first..end]) { _ = next.add((first, end)) }
      }
    }

    reachable = next
    count += 1
  }

  count
}
