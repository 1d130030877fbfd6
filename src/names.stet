// Keeps a survey's names apart. Movers go by the names, so two cabinets with one name would be one
// cabinet to them, and a place that's named twice would have its files counted twice.
import unicode
import ./measures { mistake }

// Names that have to differ, such as those of one department's runs.
pub type Names { first_lines: Map<Text, Size> }

pub fn Names.new() -> Names { Names { first_lines: Map() } }

// Refuses a name that's here already. `kind` and `owner` word the mistake, as in "run Wills of
// Legal".
pub fn Names.introduce(edit self, kind: Str, name: Str, line_number: Size, owner: Str? = none) {
  first = @first_lines.get_or_insert(as_seen(name), line_number)
  if first == line_number { return }

  whose = if owner is some(owner_name) { " of {owner_name}" } else { "" }
  fail mistake("{kind} {name}{whose} is already on line {first}")
}

// Reduces a name to what a reader would tell it by: its visible words, in any case.
pub fn as_seen(name: Str) -> Text {
  var visible = ""
  for c in name.chars {
    if not unicode.is_default_ignorable(c) { visible.push_char(c) }
  }

  unicode.name_key(unicode.words(visible).join(" "))
}
