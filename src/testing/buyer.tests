// Adds the cabinets that a report of lacking shelves lists, as its reader would. The shelves have
// to be a whole number of millimeters wide.
import ./printed { leading_number }
import ./small_move { add_to_room }

// Returns how many shelves each of the report's cabinets has.
pub fn cabinet_sizes(report: Str) -> List<Int> {
  report.lines().filter(line => line.starts_with("  ")).map(line => leading_number(line.trim()))
}

// `room` is none for a survey without rooms. The cabinet at `short` gets one shelf less.
pub fn add_lacking(survey: Str, room: Int?, report: Str, short: Int? = none) -> Text {
  width = leading_number(report.lines()[0].split_text(" of ").last() else "")
  var text = copy survey
  for index, size in cabinet_sizes(report) {
    count = size - if short == index { 1 } else { 0 }
    if count == 0 { continue }
    cabinet = "cabinet New {index}: {count} shelves of {width} mm"
    text = if room is some(given) {
      add_to_room(text, given, cabinet)
    } else {
      text + "{cabinet}\n"
    }
  }

  text
}
