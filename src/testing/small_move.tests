// Moves of a few whole millimeters into several rooms. What a move should print is worked out from
// what each room prints as a survey with no rooms, which other tests compare with the office model.
import ./printed { after, counted, cut_labels, cut_line, leading_number }
import ./small_office { Growth, Short, Wide }

const room_names: List<Text> = ["North", "2, east", "Annex"]

pub type Pick = Int where 0 <= it <= 5  // a room, counting round those that there are
pub data Line { length: Wide, step: Short? }
pub type Lines = List<Line> where it.size <= 3
pub data SmallRun { growth: Growth, room: Pick?, lines: Lines }
pub type Runs = List<SmallRun> where 1 <= it.size <= 4
pub data SmallDepartment { is_separate: Bool, room: Pick, runs: Runs }
pub type Departments = List<SmallDepartment> where it.size <= 4
pub type Widths = List<Wide> where 1 <= it.size <= 3
pub type Cabinets = List<Widths> where 1 <= it.size <= 3
pub type Rooms = List<Cabinets> where 1 <= it.size <= 3
pub data SmallMove { crate: Wide, rooms: Rooms, departments: Departments }

pub fn room_name(room: Int) -> Text { room_names[room] }

// A line of the survey, with the room that it's about and any clause that names a room.
data SurveyLine { text: Text, room: Int? = none, clause: Text = "" }

// Each place is named after its line's number.
fn SmallMove.lines(self) -> List<SurveyLine> {
  var lines: List<SurveyLine> = [SurveyLine { text: "crate: {@crate} mm" }]
  for room, cabinets in @rooms {
    lines.push(SurveyLine { text: "", clause: "room {room_name(room)}:" })
    for index, widths in cabinets {
      text = "cabinet C{index}: {widths.map(width => "{width} mm").join(", ")}"
      lines.push(SurveyLine { text, room })
    }
  }

  for department in @departments {
    sharing = if department.is_separate { "separate" } else { "shared" }
    text = "department D{lines.size}: {sharing}"
    lines.push(SurveyLine { text, clause: @clause(department.room) })
    for index, run in department.runs {
      room = (run.room else department.room) % @rooms.size
      clause = run.room.map(pick => @clause(pick)) else ""
      lines.push(SurveyLine { text: "run R{index}: growth {run.growth.percent}%", room, clause })
      for line in run.lines {
        breaks = line.step.map(step => ", break every {step} mm") else ""
        lines.push(SurveyLine { text: "from P{lines.size + 1}: {line.length} mm{breaks}", room })
      }
    }
  }

  lines
}

fn SmallMove.clause(self, pick: Pick) -> Text {
  ", to room {room_name(pick % @rooms.size).upper_ascii()}"
}

pub fn SmallMove.survey_text(self) -> Text {
  @lines().map(line => "{line.text}{line.clause}\n").join("")
}

// Returns each room's cabinets and runs as a survey with no rooms, on the same lines.
pub fn SmallMove.surveys_alone(self) -> List<Text> {
  lines = @lines()
  List.filled_by(@rooms.size, room => {
    lines.map(line => if (line.room else room) == room { "{line.text}\n" } else { "\n" }).join("")
  })
}

// Returns the same move with breaks everywhere, so that no files are too long.
pub fn SmallMove.with_all_breaks(self) -> SmallMove {
  var move = self
  for edit department in move.departments {
    for edit run in department.runs {
      for edit line in run.lines { line.step = min(line.step else 2, 2) }
    }
  }

  move
}

// The crate line is the first of a move's survey.
pub fn with_mixed_crates(survey: Str) -> Text {
  (crate_line, rest) = survey.cut('\n')
  "{crate_line}, mixed\n{rest else ""}"
}

// Adds a line to a survey, after the last cabinet of this room.
pub fn add_to_room(survey: Str, room: Int, line: Str) -> Text {
  var lines = survey.lines().map(each => copy each)
  var end = (lines.find("room {room_name(room)}:") else panic("there's no room {room}")) + 1
  while lines.get(end) is some(next) and next.starts_with("cabinet ") { end += 1 }
  lines.insert(end, line)
  lines.join("\n")
}

// A label of one room alone. `lines` doesn't have its first line, which gave its number there.
pub data Label { room: Int, number_alone: Int, lines: List<Text> }

// Returns the labels that the rooms get alone, in the order that the packers meet their files.
pub fn merge_labels(by_room: [Text]) -> List<Label> {
  var labels = List<Label>()
  for room, text in by_room {
    for index, label in cut_labels(text) {
      lines = label[1..].map(line => copy line)
      labels.push(Label { room, number_alone: index + 1, lines })
    }
  }

  labels.sorted_by(label => leading_number(after(label.lines[1], "From   P")))
}

fn renumber(labels: [Label], room: Int, number_alone: Int) -> Int {
  index = labels.find_where(label => label.room == room and label.number_alone == number_alone)
  (index else panic("room {room} has no crate {number_alone}")) + 1
}

pub fn expected_labels(labels: [Label]) -> Text {
  var text = ""
  for index, label in labels {
    var body = label.lines.join("\n").replace("To     ", "To     room {room_name(label.room)}, ")
    if body.cut_text("after crate ").1.map(rest => leading_number(rest)) is some(left) {
      body = body.replace("crate {left},", "crate {renumber(labels, label.room, left)},")
    }

    text.add("{cut_line}CRATE {index + 1} of {labels.size}\n{body}\n")
  }

  if labels.is_empty() { text } else { text + cut_line }
}

// Rewrites a Crates cell of one room alone, such as "2-4", with the move's numbers.
pub fn expected_crates(labels: [Label], room: Int, cell: Str) -> Text {
  if cell == "none" { return cell }
  (first, last) = cell.cut('-')
  var groups = List<List<Int>>()
  for alone in leading_number(first)..=leading_number(last else first) {
    number = renumber(labels, room, alone)
    if groups.last()?.last() != number - 1 { groups.push([]) }
    groups[groups.size - 1].push(number)
  }

  groups
    .map(group => "{group[0]}{if group.size > 1 { "-{group[group.size - 1]}" } else { "" }}")
    .join(", ")
}

pub fn SmallMove.expected_totals(self, crates: Int, filled: Int) -> Text {
  runs = @departments.flat_map(department => department.runs)
  files = runs.sum(run => run.lines.sum(line => line.length))
  growth = runs.sum(run => run.lines.sum(line => line.length * run.growth.percent)).ceil_div(100)
  widths = @rooms.flat_map(cabinets => cabinets.flat_map(each => each))
  "{files} mm of files and {growth} mm of growth take {counted(crates, "crate", "crates")} and "
    + "{counted(filled, "shelf", "shelves")}.\n"
    + "The building has {counted(widths.size, "shelf", "shelves")}, {widths.sum()} mm in all.\n"
}

// Puts the room's name into a report that it gets alone.
pub fn name_room(report: Str, room: Int) -> Text {
  place = "in room {room_name(room)}"
  report
    .replace("don't fit:", "don't fit {place}:")
    .replace("the last one,", "the last one {place},")
    .replace("the widest is", "the widest {place} is")
}
