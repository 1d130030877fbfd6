// Offices as they're really surveyed: in feet and inches, fractions, and partly full drawers. Each
// measurement is drawn as numbers, from which its text and its length are worked out separately.
import ./office_model { Breaks, Files, Measure, NewShelf, Office, Pile, RunLine, Start, Unit, mm }

const inch = mm * 254 / 10

// Returns a fraction of a length. The model never has to round.
fn share(length: Int, above: Int, below: Int) -> Int {
  expect i128(length) * above % below == 0
  Int(i128(length) * above / below)
}

// What follows a whole number, as in 6 1/2 in.
pub table Part  | words: Str | above: Int | below: Int {
  nothing       | ""         | 0          | 1
  half          | " 1/2"     | 1          | 2
  two_thirds    | " 2/3"     | 2          | 3
  sevenths      | " 5/7"     | 5          | 7
  ninths        | " 4/9"     | 4          | 9
  sixty_fourths | " 63/64"   | 63         | 64
  quarter       | ".25"      | 1          | 4
  hair          | ".000001"  | 1          | 1_000_000
}

pub table Count  | words: Str | above: Int | below: Int {
  one            | "1"        | 1          | 1
  two            | "2"        | 2          | 1
  three          | "3"        | 3          | 1
  half           | "half"     | 1          | 2
  third          | "1/3"      | 1          | 3
  one_and_a_half | "1 1/2"    | 3          | 2
  decimal        | "0.75"     | 3          | 4
}

// Whatever a surveyor counts. `words` is how it's written, and the other names are the labels'.
pub table Thing | words: Str    | singular: Str | plural: Str | length: Int {
  drawer        | "drawers"     | "drawer"      | "drawers"   | 53 * inch / 2
  box           | "Box"         | "box"         | "boxes"     | 405 * mm
  shelf         | "shelves"     | "shelf"       | "shelves"   | 34 * inch
  tower         | "towers"      | "tower"       | "towers"    | 53 * inch
  stack         | "stacks"      | "stack"       | "stacks"    | 648 * mm
  foot          | "linear feet" | "ft"          | "ft"        | 12 * inch
  yard          | "yd"          | "yd"          | "yd"        | 36 * inch
  meter         | "metres"      | "m"           | "m"         | 1000 * mm
}

pub const own_units = """
  unit drawer: 26 1/2 in
  unit box: 40.5 cm
  unit shelf/shelves: 2 ft 10 in
  unit tower: 2 drawers
  unit stack: 2 boxes 80% full

  """

pub type Percent = Int where 20 <= it <= 100

pub type Fullness =
  | full
  | full_first
  | half_full_first
  | half_and_full_first
  | half_full
  | two_thirds_full
  | percent_full(Percent)

pub type Millimeters = Int where 50 <= it <= 700
pub type Inches = Int where 2 <= it <= 11
pub type Feet = Int where 1 <= it <= 3

pub type Term =
  | millimeters(Millimeters, Part)
  | centimeters(Millimeters)
  | inches(Inches, Part)
  | feet_and_inches(Feet, Inches, Part, has_marks: Bool)
  | things(Count, Thing, Fullness)

fn plain(name: Str, length: Int) -> Unit { Unit { singular: name, plural: name, length } }

fn mixed(whole: Int, part: Part, words: Str, unit: Unit) -> Measure {
  length = whole * unit.length + share(unit.length, part.above, part.below)
  Measure { text: "{whole}{part.words}{words}", length, unit }
}

pub fn Term.measure(self) -> Measure {
  match self {
    :millimeters(whole, part) => mixed(whole, part, " mm", plain("mm", mm))
    :centimeters(count) => {
      Measure {
        text: "{count / 10}.{count % 10}cm",
        length: count * mm,
        unit: plain("cm", 10 * mm),
      }
    }
    :inches(whole, part) => mixed(whole, part, " inches", plain("in", inch))
    :feet_and_inches(feet, whole, part, has_marks) => {
      rest = mixed(whole, part, if has_marks { "\"" } else { " in" }, plain("in", inch))
      text = "{feet}{if has_marks { "'" } else { " ft" }} {rest.text}"
      Measure { text, length: feet * 12 * inch + rest.length, unit: rest.unit }
    }
    :things(count, thing, fullness) => count_things(count, thing, fullness)
  }
}

fn count_things(count: Count, thing: Thing, fullness: Fullness) -> Measure {
  (words, length) = match fullness {
    :full_first if count.below == 1 => ("full {thing.words}", thing.length)
    :half_and_full_first if count.below == 1 =>
      ("half full {thing.words}", share(thing.length, 1, 2))
    :full | :full_first => ("{thing.words}", thing.length)
    :half_full_first | :half_and_full_first =>
      ("half-full {thing.words}", share(thing.length, 1, 2))
    :half_full => ("{thing.words} half full", share(thing.length, 1, 2))
    :two_thirds_full => ("{thing.words} 2/3 full", share(thing.length, 2, 3))
    :percent_full(percent) => ("{thing.words} {percent}% full", share(thing.length, percent, 100))
  }

  prefix = if length < thing.length { "part-full " } else { "" }
  container: Text? = if Container.of(thing) is not none { thing.singular } else { none }
  singular = "{prefix}{thing.singular}"
  unit = Unit { singular, plural: "{prefix}{thing.plural}", length, container }

  total = share(length, count.above, count.below)
  piles = fill(total, container, length)
  has_fullness = fullness is not :full | :full_first
  inside: List<Pile> = if thing is :tower and not has_fullness {
    fill(total, "drawer", Thing.drawer.length)
  } else {
    []
  }

  is_plain = container is not none and not has_fullness and count.below == 1
  plain_count: Int? = if is_plain { count.above } else { none }
  Measure { text: "{count.words} {words}", length: total, unit, piles, inside, plain_count }
}

// One and a half boxes are two boxes to the movers.
fn fill(total: Int, container: Text?, capacity: Int) -> List<Pile> {
  List.filled_by(total.ceil_div(capacity), index => {
    Pile { length: min(capacity, total - index * capacity), container, capacity }
  })
}

pub data Sum { first: Term, second: Term? }

fn Sum.measure(self) -> Measure {
  first = @first.measure()
  second = @second?.measure() else return first
  plus(first, second)
}

fn plus(first: Measure, second: Measure) -> Measure {
  Measure {
    text: "{first.text} + {second.text}",
    length: first.length + second.length,
    unit: second.unit,
    piles: piles_of(first) + piles_of(second),
    parts: first.amounts() + [second],
  }
}

fn piles_of(measure: Measure) -> List<Pile> {
  if measure.piles.is_empty() { [Pile { length: measure.length }] } else { measure.piles }
}

// Most crates and shelves have a usual size, so that most files fit them.
pub type Width = narrow | wide | yard | other(Term)

fn Width.measure(self) -> Measure {
  match self {
    :narrow => office_model.whole_mm(600)
    :wide => Measure { text: "1.2 m", length: 1200 * mm, unit: plain("m", 1000 * mm) }
    :yard => Measure { text: "3 ft", length: 36 * inch, unit: plain("ft", 12 * inch) }
    :other(term) => term.measure()
  }
}

// Unlike a shelf's width, a crate's length may be a sum.
pub type CrateLength = like_shelf(Width) | sum(Sum)

fn CrateLength.measure(self) -> Measure {
  match self {
    :like_shelf(width) => width.measure()
    :sum(sum) => sum.measure()
  }
}

pub type Hundredths = Int where 0 <= it <= 6000
pub type Copies = Int where 1 <= it <= 3
pub type LineBreaks = like_run | no_breaks | step(Term)
pub data MeasuredLine { length: Sum, breaks: LineBreaks }
pub type Lines = List<MeasuredLine> where 1 <= it.size <= 3
pub type Owner = same_department | new_shared | new_separate
pub data MeasuredRun { owner: Owner, growth: Hundredths, step: Term?, lines: Lines }
pub data SameShelves { starts_cabinet: Bool, count: Copies, width: Width }
pub type Runs = List<MeasuredRun> where it.size <= 5
pub type Shelving = List<SameShelves> where 1 <= it.size <= 8
pub data MeasuredOffice { crate: CrateLength, is_mixed: Bool, shelving: Shelving, runs: Runs }

// Any place that's refused, or too long for a crate or for every shelf, is left empty.
pub fn MeasuredOffice.office(self) -> Office { @as_drawn().without_refused().without_too_long() }

pub fn MeasuredOffice.as_drawn(self) -> Office {
  shelves = @shelving.flat_map(same => List.filled_by(same.count, index => {
    NewShelf { starts_cabinet: same.starts_cabinet and index == 0, width: same.width.measure() }
  }))

  files = @runs.flat_map(run => run.files())
  Office { units: own_units, crate: @crate.measure(), is_mixed: @is_mixed, shelves, files }
}

fn MeasuredRun.files(self) -> List<Files> {
  line = RunLine { growth: @growth, step: @step?.measure() }
  var start: Start = match @owner {
    :same_department => :new_run(line)
    :new_shared => :new_department(line, false)
    :new_separate => :new_department(line, true)
  }

  var files = List<Files>()
  for each_line in @lines {
    breaks: Breaks = match each_line.breaks {
      :like_run => :like_run
      :no_breaks => :no_breaks
      :step(term) => :step(term.measure())
    }

    files.push(Files { start, measure: each_line.length.measure(), breaks })
    start = :same_run
  }

  files
}

// One place that has mostly boxes, however full, and may be split every so many boxes. Offices in
// general seldom have the same container in a line and in its step.
pub data Boxes { count: Count, fullness: Fullness }
pub type Stored = boxes(Boxes) | full_boxes(Count) | other(Term)
pub type Stores = List<Stored> where it.size <= 3
pub type Container = Thing where it is :box | :drawer | :shelf | :tower | :stack

pub data Cellar {
  first: Stored,
  rest: Stores,
  step: Stored,
  container: Container = :box,
  is_step_of_run: Bool = false,
}

fn Stored.measure(self, container: Container) -> Measure {
  match self {
    :boxes(boxes) => count_things(boxes.count, container, boxes.fullness)
    :full_boxes(count) => count_things(count, container, :full)
    :other(term) => term.measure()
  }
}

pub fn Cellar.office(self) -> Office { @with_step(@step.measure(@container)) }

// A crate holds just one step, so that every permitted break is on a label.
fn Cellar.with_step(self, step: Measure) -> Office {
  var measure = @first.measure(@container)
  for stored in @rest { measure = plus(measure, stored.measure(@container)) }
  crate = if measure.boxes_in(step) is some(count) {
    length = count * measure.amounts()[0].unit.length
    Measure { text: "{length / mm} {length % mm}/{mm} mm", length, unit: plain("mm", mm) }
  } else {
    step
  }

  files = if @is_step_of_run {
    Files { start: :new_run(RunLine { growth: 0, step }), measure, breaks: :like_run }
  } else {
    Files { start: :same_run, measure, breaks: :step(step) }
  }

  Office {
    units: own_units,
    crate,
    shelves: [NewShelf { starts_cabinet: true, width: office_model.whole_mm(20_000) }],
    files: [files],
  }
}

fn containers() -> List<Container> { Thing.all.filter_map(thing => Container.of(thing)) }

// The same place, with breaks allowed after each box, or after every second or third, and the same
// for every other container, whether it's there or not.
pub fn Cellar.between_boxes(self) -> List<Office> {
  containers().flat_map(container => {
    [Count.one, :two, :three].map(count => @with_step(count_things(count, container, :full)))
  })
}

// Those, and the same place with its step in each container.
pub fn Cellar.offices(self) -> List<Office> {
  @between_boxes() + containers().map(container => @with_step(@step.measure(container)))
}
