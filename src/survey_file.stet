// Reads a survey. Each line has the form `keyword name: details`, as README.md describes.
import scan
import unicode
import ./lengths { PositiveLength }
import ./measures { Mistake, Units, eat_word, mistake, positive }
import ./names { Names }
import ./room_reader { EmptyRoom, RoomReader }
import ./size_limits { Excess }
import ./steps { Step }
import ./surveys { Department, Entry, Growth, Run, Survey }

// `line_number` is none if the whole survey is at fault, as when it has no crate or is too large.
// But a cabinet that takes it far over the limit of shelves stops the reading, and gives its line.
pub data InvalidSurvey { line_number: Size?, message: Text }

type Keyword = unit | crate | room | cabinet | department | run | from

// The department that `run` lines are added to, and its room for the runs that give none.
data OpenDepartment { department: Department, destination: Size?, run_names: Names }

// The run that `from` lines are added to, and its step for the lines that give none.
data OpenRun { run: Frozen<Run>, step: Frozen<Step>?, place_names: Names }

data CrateLine { length: PositiveLength, is_mixed: Bool }

type Reader {
  units: Units = Units(),
  crate: CrateLine? = none,
  rooms: RoomReader,
  department_names: Names = Names(),
  open_department: OpenDepartment? = none,
  open_run: OpenRun? = none,
  entries: List<Entry> = [],
}

// Reads a survey, and refuses one that's too large. If it lists over `limit` shelves, that means
// planning the whole move, to see whether the excess is just what it would lack.
//
// `limit` is in shelves and in crates. Tests pass a small one, so that small surveys reach it.
pub fn parse(text: Str, limit: Int = size_limits.usual_limit) -> Survey {
  lines = text.lines()
  var reader = Reader { rooms: RoomReader(size_limits.most_shelves_to_read(limit, lines.size)) }
  var line_number: Size? = none
  {
    for index, line in lines {
      line_number = index + 1
      reader.read_line(line, index + 1)
    }

    line_number = none
    survey = reader.finish()
    if size_limits.find_excess(survey, limit) is some(excess) { fail excess }
    survey
  } catch e {
    fail match e {
      Mistake(wrong) => InvalidSurvey { line_number, message: wrong.message }
      Excess(excess) => InvalidSurvey { line_number, message: excess.message(limit) }
      EmptyRoom(room) => InvalidSurvey {
        line_number: room.line.line_number,
        message: room.message(),
      }
    }
  }
}

fn Reader.finish(take self) -> Survey {
  Reader { crate, rooms, entries, .. } = take self
  building = rooms.finish()
  CrateLine { length, is_mixed } = crate else fail needs("the crates' length, as in 'crate: 1 m'")
  if building.is_empty() { fail needs("a new cabinet, as in 'cabinet A: 5 x 900 mm'") }

  // allow(slow-guard): each entry's room is checked once, when the survey has been read.
  Survey { crate_length: length, is_mixed, rooms: building, entries }
}

fn needs(what: Str) -> Mistake { mistake("the survey needs {what}") }

fn Reader.read_line(edit self, raw_line: Str, line_number: Size) {
  // Spreadsheets and word processors put tabs and no-break spaces where people see a space.
  spaced = raw_line.replace("\t", " ").replace("\u{a0}", " ")
  line = unicode.trim(spaced)
  if line.char_list().any(c => c.is_unsafe_to_print()) {
    fail mistake("the line has a control character")
  }

  if line.is_empty() or line.starts_with("#") { return }

  (head, some(details)) = line.cut(':') else fail mistake("expected 'keyword name: details'")
  (first_word, rest) = head.cut(' ')
  keyword = Keyword.from_name(first_word.lower_ascii())
    else fail mistake("a line begins with unit, crate, room, cabinet, department, run or from")
  name = unicode.trim(rest else "")
  if keyword is not :crate and name.is_empty() { fail mistake("expected a name before the colon") }

  match keyword {
    :unit => {
      measurement = @units.read(details)
      @units.define(name, positive(measurement.length), made_of: measurement.counted())
    }
    :crate => @read_crate(name, details)
    :room => @read_room(name, details, line_number)
    :cabinet => @rooms.read_cabinet(@units, name, details, line_number)
    :department => @read_department(name, details, line_number)
    :run => @read_run(name, details, line_number)
    :from => @read_entry(name, details, line_number)
  }
}

// Reads a length, which may be followed by ", mixed".
fn Reader.read_crate(edit self, name: Str, details: Str) {
  if not name.is_empty() or @crate is not none {
    fail mistake("there's one size of crate, which is given once, as in 'crate: 1 m'")
  }

  // Any other comma stays with the length, where it's a mistake.
  (length_text, last_clause) = details.cut_last(',')
  is_mixed = last_clause is some(clause) and strip_words(clause, "mixed") == ""
  length = positive(@units.read(if is_mixed { length_text } else { details }).length)
  @crate = CrateLine { length, is_mixed }
}

fn Reader.read_room(edit self, name: Str, details: Str, line_number: Size) {
  if not @rooms.has_room_line() and (@rooms.has_cabinet() or @open_department is not none) {
    fail mistake("the first room has to come before any cabinet or department")
  }

  @rooms.read_room(name, details, line_number)
}

// Splits off a last clause such as ", to room Basement, east", and returns the details before it
// and that room's index.
fn split_destination(rooms: RoomReader, details: Str) -> (Str, Size?) {
  from details

  for at, byte in details.bytes {
    if byte != ',' { continue }
    var input = scan.new(details[at + 1..])
    if eat_word(edit input, "to") and eat_word(edit input, "room") {
      return (details[..at], rooms.find(unicode.trim(input.rest)))
    }
  }

  (details, none)
}

fn Reader.read_department(edit self, name: Str, details: Str, line_number: Size) {
  @department_names.introduce("department", name, line_number)
  (sharing, destination) = split_destination(@rooms, details)

  // There's no default, so that a slip can't put private files in a shared cabinet.
  is_separate = match sharing.trim().lower_ascii() {
    "separate" => true
    "shared" => false
    else => fail mistake("a department is either 'separate' or 'shared'")
  }

  department = Department { name, is_separate }
  @open_department = OpenDepartment { department, destination, run_names: Names() }
  @open_run = none
}

// Reads "growth 20%", which may be followed by ", break every 2 in" and then by ", to room 214".
fn Reader.read_run(edit self, name: Str, details: Str, line_number: Size) {
  edit open = @open_department else fail mistake("a run needs a department line above it")
  open.run_names.introduce("run", name, line_number, owner: open.department.name)

  (clauses, own_destination) = split_destination(@rooms, details)
  (growth_clause, break_clause) = clauses.cut(',')
  percent =
    strip_words(growth_clause, "growth") else fail mistake("expected growth, as in 'growth 20%'")
  growth = read_growth(percent)
  step = if break_clause is some(clause) { read_step(@units, clause) } else { none }

  // A survey with no room lines has just the one room.
  given = own_destination else open.destination
  if given is none and @rooms.has_room_line() {
    fail mistake("the run needs a room: end its line or its department's with ', to room NAME'")
  }

  destination = given else 0
  follows_other_room = @entries.last() is some(last) and last.run.destination != destination
  run = Run { department: open.department, name, growth, destination, follows_other_room }
  @open_run = OpenRun { run: Frozen.of(run), step, place_names: Names() }
}

fn read_growth(text: Str) -> Growth {
  percent = measures.read_percent(text)
  hundredths = i128(percent.numerator) * 100
  if hundredths % percent.denominator != 0 { fail mistake("growth has at most two decimals") }
  Growth.of(hundredths / percent.denominator) else fail mistake("that growth is too large")
}

// Reads "break every 2 in", or "no breaks", which gives none.
fn read_step(units: Units, clause: Str) -> Frozen<Step>? {
  if strip_words(clause, "no breaks") == "" { return none }
  text = strip_words(clause, "break every")
    else fail mistake("after the comma, expected 'no breaks' or a step, as in 'break every 2 in'")
  Frozen.of(Step.of(units.read(text)) else fail measures.zero_length())
}

// Reads a length, which may be followed by its own rule for breaks.
fn Reader.read_entry(edit self, origin: Str, details: Str, line_number: Size) {
  edit open_run = @open_run else fail mistake("files need a run line above them")
  open_run.place_names.introduce("place", origin, line_number)
  (length_text, break_clause) = details.cut(',')
  files = @units.read(length_text)
  step = if break_clause is some(clause) { read_step(@units, clause) } else { open_run.step }

  // An empty drawer has nothing to move.
  length = PositiveLength.of(files.length) else return
  breaks = steps.decide(files, step, @units.millimeters())
  @entries.push(Entry {
    run: open_run.run,
    origin,
    line_number,
    length,
    step: breaks.step,
    step_unit: breaks.unit,
  })
}

// Returns what follows these words, in any case, or none if the clause begins with others.
fn strip_words(clause: Str, words: Str) -> Str? {
  text = clause.trim()
  if text.first_bytes(words.size).equals_no_case_ascii(words) { text[words.size..] } else { none }
}
