// Reads a survey. Each line has the form `keyword name: details`, as README.md describes.
import scan
import unicode
import ./cabinets
import ./lengths { PositiveLength }
import ./measures { Mistake, Units, eat_word, mistake, positive }
import ./names { Names, as_seen }
import ./size_limits { Excess }
import ./steps { Step }
import ./surveys { Department, Entry, Growth, Room, Run, Shelf, Survey }

// `line_number` is none if the survey as a whole lacks something, or is too large.
pub data InvalidSurvey { line_number: Size?, message: Text }

type Keyword = unit | crate | room | cabinet | department | run | from

// The department that `run` lines are added to, and its room for the runs that give none.
data OpenDepartment { department: Department, destination: Size?, run_names: Names }

// The run that `from` lines are added to, and its step for the lines that give none.
data OpenRun { run: Frozen<Run>, step: Frozen<Step>?, place_names: Names }

// The room that `cabinet` lines are added to.
data OpenRoom { name: Text, line_number: Size }

type Reader {
  units: Units,
  limit: Int,
  shelves_left: Int,  // how many more may be read, in any room
  crate_length: PositiveLength? = none,
  is_mixed: Bool = false,
  rooms: List<Room> = [],  // those before the open room
  room_indexes: Map<Text, Size> = Map(),
  open_room: OpenRoom? = none,
  cabinets: List<Text> = [],  // those of the open room
  shelves: List<Shelf> = [],
  entries: List<Entry> = [],
  open_department: OpenDepartment? = none,
  open_run: OpenRun? = none,
  room_names: Names = Names(),
  cabinet_names: Names = Names(),  // those of the open room
  department_names: Names = Names(),
}

// `limit` is in shelves and in crates. Tests pass a small one, so that small surveys reach it.
pub fn parse(text: Str, limit: Int = size_limits.usual_limit) -> Survey {
  lines = text.lines()
  shelves_left = size_limits.most_shelves_to_read(limit, lines.size)
  var reader = Reader { units: Units.new(), limit, shelves_left }
  for index, line in lines {
    reader.read_line(line, index + 1) catch Mistake(e) {
      fail InvalidSurvey { line_number: index + 1, message: e.message }
    }
  }

  reader.close_room()
  crate_length = reader.crate_length else fail lacks("the crates' length, as in 'crate: 1 m'")
  if reader.rooms.is_empty() { fail lacks("a new cabinet, as in 'cabinet A: 5 x 900 mm'") }
  survey = Survey {
    crate_length,
    is_mixed: reader.is_mixed,
    rooms: take reader.rooms,
    entries: take reader.entries,
  }

  if size_limits.find_excess(survey, limit) is some(excess) {
    fail InvalidSurvey { line_number: none, message: excess.message(limit) }
  }

  survey
}

fn lacks(what: Str) -> InvalidSurvey {
  InvalidSurvey { line_number: none, message: "the survey needs {what}" }
}

fn Reader.read_line(edit self, raw_line: Str, line_number: Size) {
  // Spreadsheets and word processors put tabs and no-break spaces where people see a space.
  spaced = raw_line.replace("\t", " ").replace("\u{a0}", " ")
  line = unicode.trim(spaced)
  if line.char_list().any(c => c.is_unsafe_to_print()) {
    fail mistake("the line has a control character")
  }

  if line.is_empty() or line.starts_with("#") { return }

  (head, some(details)) = line.cut(':') else fail mistake("expected 'keyword name: details'")
  (first_word, rest) = head.cut(' ')
  keyword = Keyword.from_name(first_word.lower_ascii())
    else fail mistake("a line begins with unit, crate, room, cabinet, department, run or from")
  name = unicode.trim(rest else "")
  if keyword is not :crate and name.is_empty() { fail mistake("expected a name before the colon") }

  match keyword {
    :unit => {
      measurement = @units.read(details)
      @units.define(name, positive(measurement.length), made_of: measurement.counted())
    }
    :crate => @read_crate(name, details)
    :room => @read_room(name, details, line_number)
    :cabinet => @read_cabinet(name, details, line_number)
    :department => @read_department(name, details, line_number)
    :run => @read_run(name, details, line_number)
    :from => @read_entry(name, details, line_number)
  }
}

fn Reader.read_positive(self, text: Str) -> PositiveLength { positive(@units.read(text).length) }

// Reads a length, which may be followed by ", mixed".
fn Reader.read_crate(edit self, name: Str, details: Str) {
  if not name.is_empty() or @crate_length is not none {
    fail mistake("there's one size of crate, which is given once, as in 'crate: 1 m'")
  }

  // Any other comma stays with the length, where it's a mistake.
  (length_text, last_clause) = details.cut_last(',')
  @is_mixed = last_clause is some(clause) and strip_words(clause, "mixed") == ""
  @crate_length = @read_positive(if @is_mixed { length_text } else { details })
}

fn Reader.read_room(edit self, name: Str, details: Str, line_number: Size) {
  if @open_room is none and (not @cabinets.is_empty() or @open_department is not none) {
    fail mistake("the first room has to come before any cabinet or department")
  }

  @close_room()
  if not details.is_blank() {
    fail mistake("a room's line ends at its colon, as in 'room 214:'")
  }

  @room_names.introduce("room", name, line_number)
  @cabinet_names = Names()
  @room_indexes[as_seen(name)] = @rooms.size
  @open_room = OpenRoom { name, line_number }
}

// Makes a room of the cabinets since the last room line, or of them all if there's no such line.
fn Reader.close_room(edit self) {
  if @cabinets.is_empty() {
    room = @open_room else return
    message = "room {room.name} needs a cabinet below it, as in 'cabinet A: 5 x 900 mm'"
    fail InvalidSurvey { line_number: room.line_number, message }
  }

  @rooms.push(Room {
    name: @open_room?.name,
    cabinets: replace(edit @cabinets, []),
    // allow(slow-guard): each shelf is checked once, when its room is closed.
    shelves: replace(edit @shelves, []),
  })
}

// Splits off a last clause such as ", to room Basement, east", and returns the details before it
// and that room's index.
fn Reader.split_destination(self, details: Str) -> (Str, Size?) {
  from details

  for at, byte in details.bytes {
    if byte != ',' { continue }
    var input = scan.new(details[at + 1..])
    if eat_word(edit input, "to") and eat_word(edit input, "room") {
      return (details[..at], @find_room(unicode.trim(input.rest)))
    }
  }

  (details, none)
}

fn Reader.find_room(self, name: Str) -> Size {
  if name.is_empty() { fail mistake("expected a name after 'to room'") }
  @room_indexes.get(as_seen(name)) else fail mistake("no room above this line is called '{name}'")
}

fn Reader.read_cabinet(edit self, name: Str, details: Str, line_number: Size) {
  owner = @open_room.map(room => "room {room.name}")
  @cabinet_names.introduce("cabinet", name, line_number, owner)
  groups = cabinets.read_shelves(@units, details, most: @shelves_left)
    else fail mistake(Excess.listed.message(@limit))
  cabinet = @cabinets.size
  var number: Size = 0
  for group in groups {
    @shelves_left -= group.count
    for _ in 0..group.count {
      number += 1
      @shelves.push(Shelf { cabinet, number, width: group.width })
    }
  }

  @cabinets.push(name)
}

fn Reader.read_department(edit self, name: Str, details: Str, line_number: Size) {
  @department_names.introduce("department", name, line_number)
  (sharing, destination) = @split_destination(details)

  // There's no default, so that a slip can't put private files in a shared cabinet.
  is_separate = match sharing.trim().lower_ascii() {
    "separate" => true
    "shared" => false
    else => fail mistake("a department is either 'separate' or 'shared'")
  }

  department = Department { name, is_separate }
  @open_department = OpenDepartment { department, destination, run_names: Names() }
  @open_run = none
}

// Reads "growth 20%", which may be followed by ", break every 2 in" and then by ", to room 214".
fn Reader.read_run(edit self, name: Str, details: Str, line_number: Size) {
  edit owner = @open_department else fail mistake("a run needs a department line above it")
  owner.run_names.introduce("run", name, line_number, owner: owner.department.name)
  department = copy owner.department
  usual_destination = owner.destination

  (clauses, own_destination) = @split_destination(details)
  (growth_clause, break_clause) = clauses.cut(',')
  percent =
    strip_words(growth_clause, "growth") else fail mistake("expected growth, as in 'growth 20%'")
  growth = read_growth(percent)
  step = if break_clause is some(clause) { read_step(@units, clause) } else { none }

  // A survey with no room lines has just the one room.
  given = own_destination else usual_destination
  if given is none and @open_room is not none {
    fail mistake("the run needs a room: end its line or its department's with ', to room NAME'")
  }

  destination = given else 0
  follows_other_room = @entries.last() is some(last) and last.run.destination != destination
  run = Run { department, name, growth, destination, follows_other_room }
  @open_run = OpenRun { run: Frozen.of(run), step, place_names: Names() }
}

fn read_growth(text: Str) -> Growth {
  percent = measures.read_percent(text)
  hundredths = i128(percent.numerator) * 100
  if hundredths % percent.denominator != 0 { fail mistake("growth has at most two decimals") }
  Growth.of(hundredths / percent.denominator) else fail mistake("that growth is too large")
}

// Reads "break every 2 in", or "no breaks", which gives none.
fn read_step(units: Units, clause: Str) -> Frozen<Step>? {
  if strip_words(clause, "no breaks") == "" { return none }
  text = strip_words(clause, "break every")
    else fail mistake("after the comma, expected 'no breaks' or a step, as in 'break every 2 in'")
  Frozen.of(Step.of(units.read(text)) else fail measures.zero_length())
}

// Reads a length, which may be followed by its own rule for breaks.
fn Reader.read_entry(edit self, origin: Str, details: Str, line_number: Size) {
  edit open_run = @open_run else fail mistake("files need a run line above them")
  open_run.place_names.introduce("place", origin, line_number)
  (length_text, break_clause) = details.cut(',')
  files = @units.read(length_text)
  step = if break_clause is some(clause) { read_step(@units, clause) } else { open_run.step }

  // An empty drawer has nothing to move.
  length = PositiveLength.of(files.length) else return
  breaks = steps.decide(files, step, @units.millimeters())
  @entries.push(Entry {
    run: open_run.run,
    origin,
    line_number,
    length,
    step: breaks.step,
    step_unit: breaks.unit,
  })
}

// Returns what follows these words, in any case, or none if the clause begins with others.
fn strip_words(clause: Str, words: Str) -> Str? {
  text = clause.trim()
  if text.first_bytes(words.size).equals_no_case_ascii(words) { text[words.size..] } else { none }
}
