// Reads a cabinet's shelves, such as "4 x 900 mm, 600 mm, 24 shelves of 1 m".
import scan
import ./lengths { PositiveLength }
import ./measures { Units, eat_word, mistake }

const max_count_before_x = 20

// Some shelves in a row that have one width.
pub data ShelfGroup { count: Int, width: PositiveLength }

// Returns none as soon as it finds more than `most` shelves.
pub fn read_shelves(units: Units, details: Str, most: Int) -> List<ShelfGroup>? {
  var groups = List<ShelfGroup>(), left = most
  for text in details.replace("×", "x").lower_ascii().split(',') {
    (digits, width_text) = split_count(units, text)
    count = try digits.parse_digits(10)  // none if it's too large for an Int
    width = read_width(units, width_text)
    if count > left { return none }
    left -= count
    groups.push(ShelfGroup { count, width })
  }

  groups
}

// Splits "4 x 900 mm" or "4 shelves of 900 mm" into its count's digits and its width. The count may
// be left out. Only "shelves of" shows that "3 boxes" or "3 shelves" is one shelf's width.
fn split_count(units: Units, group: Str) -> (Str, Str) {
  from group

  var input = scan.new(group)
  digits = input.eat_word(measures.digits)
  has_x = input.eat_token("x")
  is_in_words = not has_x and eat_shelves(edit input) and eat_word(edit input, "of")
  if has_x or is_in_words { check_count(digits, has_x) }
  if is_in_words { return (digits, input.rest) }

  if begins_with_count(units, if has_x { input.rest } else { group }) {
    fail mistake(
      "that could be a count or a width: give both, as in '3 shelves of 900 mm' or "
        + "'1 shelf of 3 boxes'"
    )
  }

  if has_x { (digits, input.rest) } else { ("1", group) }
}

fn check_count(digits: Str, is_before_x: Bool) {
  if digits.bytes.all(digit => digit == '0') {
    fail mistake("'{digits}' isn't a possible number of shelves")
  }

  // A larger number is likely to be a width, since a catalog gives one shelf as "900 x 300 mm".
  is_small = digits.parse_digits(10) is some(count) and count <= max_count_before_x
  if is_before_x and not is_small {
    fail mistake(
      "'{digits}' isn't a possible number of shelves before an x, where {max_count_before_x} is the "
        + "most: leave out a shelf's depth, and write more shelves as in '24 shelves of 900 mm'"
    )
  }
}

// The text begins with a number of one of the survey's own units, or of shelves, which needn't be
// a unit.
fn begins_with_count(units: Units, text: Str) -> Bool {
  var input = scan.new(text)
  if not measures.eat_quantity(edit input) { return false }
  eat_shelves(edit input) or units.read_unit(edit input).is_own()
}

fn eat_shelves(edit input: scan.Scanner) -> Bool {
  eat_word(edit input, "shelves") or eat_word(edit input, "shelf")
}

// A width is never a sum, or a lost comma would make two shelves a wide one.
fn read_width(units: Units, text: Str) -> PositiveLength {
  advice = "put a comma between shelves, and give each one width, as in '1.2 m, 2 ft 6 in'"
  measures.positive(units.read_single(text, advice))
}
