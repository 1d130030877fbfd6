// Takes printed text apart, with none of the program's code. Text of another shape fails the test.

const digits = ascii_set("0123456789")
pub const cut_line = "{"-".repeat(72)}\n"

pub fn after(text: Str, start: Str) -> Str {
  from text

  text.strip_prefix(start) else panic("'{text}' doesn't begin with '{start}'")
}

pub fn before(text: Str, end: Str) -> Str {
  from text

  text.strip_suffix(end) else panic("'{text}' doesn't end with '{end}'")
}

pub fn around(text: Str, middle: Str) -> (Text, Text) {
  (first, some(second)) = text.cut_text(middle) else panic("'{text}' has no '{middle}'")
  (first, second)
}

pub fn leading_number(text: Str) -> Int {
  text[..text.skip(0, digits)].to_int() else panic("'{text}' begins with no number")
}

pub fn after_number(text: Str) -> Str { text[text.skip(0, digits)..] }

pub fn counted(count: Int, one: Str, many: Str) -> Text {
  "{count} {if count == 1 { one } else { many }}"
}

// Returns a table's line as its cells, whatever the widths of the columns.
pub fn cells(line: Str) -> List<Text> {
  line.split_text("  ").map(cell => copy cell.trim()).filter(cell => cell != "")
}

pub fn rows(text: Str) -> List<List<Text>> { text.lines().map(line => cells(line)) }

// Returns the lines of each label.
pub fn cut_labels(text: Str) -> List<List<Str>> {
  text.split_text(cut_line).filter(label => label != "").map(label => label.lines())
}
