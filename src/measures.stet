// Reads measurements as a surveyor writes them, such as 2 ft 6 1/2 in or 3 drawers half full.
import scan
import unicode
import ./lengths { Fraction, Length, PositiveLength, Unit, inch, mm }

// Something that a person wrote and has to correct.
pub data Mistake { message: Text }

pub fn mistake(message: Str) -> Mistake { Mistake { message } }

pub fn zero_length() -> Mistake { mistake("that length can't be zero") }

pub fn positive(length: Length) -> PositiveLength {
  PositiveLength.of(length) else fail zero_length()
}

type System = metric | imperial

table BuiltIn | ticks: PositiveLength | system: System | other_names: Str {
  mm          | mm                    | :metric        | "millimeter millimeters millimetre millimetres"
  cm          | 10 * mm               | :metric        | "centimeter centimeters centimetre centimetres"
  m           | 1000 * mm             | :metric        | "meter meters metre metres"
  inch        | inch                  | :imperial      | "inch inches \" \u{2033} ”"
  ft          | 12 * inch             | :imperial      | "foot feet lf ' ′ ’"
  yd          | 36 * inch             | :imperial      | "yard yards"
}

const reserved_words = ["full", "half", "half-full", "linear"]
pub const digits = ascii_set("0123456789")
const blanks = ascii_set(" \t")

// `built_in` is none for one of the survey's own units, such as a drawer. `made_of` is the drawer,
// for a tower that's defined as just a whole number of them.
pub type KnownUnit { unit: Frozen<Unit>, built_in: BuiltIn?, made_of: Frozen<Unit>? = none }

pub fn KnownUnit.is_own(self) -> Bool { @built_in is none }

// The units that a survey can use, by each of their names.
pub type Units { by_name: Map<Text, KnownUnit> }

pub fn Units.new() -> Units {
  var by_name = Map<Text, KnownUnit>()
  for built_in in BuiltIn.all {
    symbol = if built_in is :inch { "in" } else { built_in.name }
    unit = Frozen.of(Unit { singular: symbol, plural: symbol, length: built_in.ticks })
    by_name[symbol] = KnownUnit { unit, built_in }
    for name in built_in.other_names.words() { by_name[name] = KnownUnit { unit, built_in } }
  }

  Units { by_name }
}

pub fn Units.millimeters(self) -> Frozen<Unit> {
  @by_name.get("mm")?.unit else panic("mm is built in")
}

// Adds a unit. `names` is a word, or a word and its irregular plural, as in shelf/shelves.
pub fn Units.define(edit self, names: Str, length: PositiveLength, made_of: Frozen<Unit>? = none) {
  (first, second) = names.cut('/')
  singular = first.trim()
  plural = if second is some(given) { copy given.trim() } else { regular_plural(singular) }
  keys = [unicode.name_key(singular), unicode.name_key(plural)]
  for key in keys {
    if key.is_empty() or not key.char_list().all(is_letter_or_hyphen) {
      fail mistake("a unit's name is one word, of letters and hyphens")
    }

    if @by_name.has(key) or reserved_words.any(word => word == key) {
      fail mistake("'{key}' already has a meaning")
    }
  }

  unit = Frozen.of(Unit { singular, plural, length })
  for key in keys { @by_name[key] = KnownUnit { unit, built_in: none, made_of } }
}

fn regular_plural(word: Str) -> Text {
  lower = word.lower_ascii()
  if ["s", "x", "ch", "sh"].any(end => lower.ends_with(end)) { "{word}es" } else { "{word}s" }
}

// One number of one unit as it's written, such as "3 boxes half full" or the "6 in" of "2 ft 6 in".
data Amount { number: Fraction, known: KnownUnit, fullness: Fraction? }

// An amount with its length worked out. `length_of_one` is the files in one of its boxes.
pub type Term { amount: Amount, pub length_of_one: Length, pub length: Length }

fn Term.new(take amount: Amount) -> Term {
  length_of_one = lengths.scale(amount.known.unit.length, amount.fullness else one)
  length = lengths.scale(length_of_one, amount.number)
  Term { amount, length_of_one, length }
}

pub fn Term.unit(self) -> Frozen<Unit> { @amount.known.unit }

pub fn Term.made_of(self) -> Frozen<Unit>? { @amount.known.made_of }

// Any of the survey's own units is a kind of box, be it a drawer or a tower.
pub fn Term.is_boxes(self) -> Bool { @amount.known.is_own() }

pub fn Term.is_whole(self) -> Bool { @amount.number.is_whole() }

pub fn Term.has_fullness(self) -> Bool { @amount.fullness is not none }

// Returns the unit, at this term's fullness.
pub fn Term.filled_unit(self) -> Frozen<Unit> {
  unit = @unit()
  if @length_of_one == 0 or @length_of_one == unit.length { return unit }

  // Otherwise, a label would call the first of several half-full boxes "the first 0.5 boxes".
  singular = "part-full {unit.singular}"
  Frozen.of(Unit { singular, plural: "part-full {unit.plural}", length: @length_of_one })
}

// A length, the last unit that it was written in, and the terms that add up to it.
pub type Measurement { pub length: Length, pub unit: Frozen<Unit>, pub terms: List<Term> }

// Returns the unit, if this is just a whole number of one of the survey's own, with no fullness.
pub fn Measurement.counted(self) -> Frozen<Unit>? {
  [only] = @terms[..] else return none
  if only.is_boxes() and only.is_whole() and not only.has_fullness() { only.unit() } else { none }
}

// Reads one or more amounts with their units, and adds them up.
pub fn Units.read(self, text: Str) -> Measurement {
  add_up(
    @read_amounts(text, "that's two lengths: give one, or put a + between them to add them up")
  )
}

// Reads one figure, or feet and inches. `advice` is the message for any other sum.
pub fn Units.read_single(self, text: Str, advice: Str) -> Length {
  amounts = @read_amounts(text, advice)
  is_feet_and_inches = amounts is [feet, inches]
    and feet.known.built_in == :ft
    and inches.known.built_in == :inch
    and is_remainder(inches, feet)
  if amounts.size > 1 and not is_feet_and_inches { fail mistake(advice) }

  add_up(amounts).length
}

fn add_up(take amounts: List<Amount>) -> Measurement {
  {
    var terms = List<Term>(), total: Length = 0
    for amount in take amounts {
      term = Term(amount)
      total = lengths.add(total, term.length)
      terms.push(term)
    }

    unit = terms[terms.size - 1].filled_unit()
    Measurement { length: total, unit, terms }
  } catch why {
    fail mistake(why.message)
  }
}

// `advice` is the message for two lengths that stand side by side and aren't parts of one.
fn Units.read_amounts(self, text: Str, advice: Str) -> List<Amount> {
  var input = scan.new(text), amounts = List<Amount>()
  var start = 0  // the first of the amounts that make up one length, as 2 ft and 6 in do
  loop {
    follows_plus = not amounts.is_empty() and input.eat("+")
    amount = @read_amount(edit input)
    if not follows_plus and amounts.last() is some(before) {
      if not is_remainder(amount, before) { fail mistake(advice) }

      // In "2 ft 6 in half full", the feet are half full too.
      for edit earlier in amounts[start..] { earlier.fullness = amount.fullness }
    } else {
      start = amounts.size
    }

    amounts.push(amount)
    if input.skip_to_token() is none { return amounts }
  }
}

// It's what's left over after a whole number of a larger unit, as in 2 ft 6 in or 1 m 20 cm.
fn is_remainder(amount: Amount, before: Amount) -> Bool {
  (some(small), some(large)) = (amount.known.built_in, before.known.built_in) else return false
  small.system == large.system
    and small.ticks < large.ticks
    and before.number.is_whole()
    and (before.fullness else one) == one
    and amount.number.numerator / amount.number.denominator < large.ticks / small.ticks
}

fn Units.read_amount(self, edit input: scan.Scanner) -> Amount {
  start = input.offset()
  number = read_number(edit input) else fail expected("a number", input)
  is_whole_number = number.is_whole() and not input.text_since(start).has('/')
  adjective = read_adjective(edit input)
  if adjective is some(given) and given.needs_whole_number and not is_whole_number {
    fail mistake("that could mean two things: write as in '2 1/2 drawers' or '2 drawers 1/2 full'")
  }

  known = @read_unit(edit input)
  fullness = if adjective is some(given) { given.fullness } else { @read_fullness(edit input) }
  Amount { number, known, fullness }
}

pub fn Units.read_unit(self, edit input: scan.Scanner) -> KnownUnit {
  _ = eat_word(edit input, "linear")
  input.skip_while(blanks)
  if input.peek() is some(mark) and not is_word_character(mark) {
    unit = @by_name.get("{mark}") else fail expected("a unit", input)
    _ = input.eat("{mark}")
    return unit
  }

  name = input.eat_chars_while(is_word_character)
  if name.is_empty() { fail expected("a unit", input) }
  @by_name.get(unicode.name_key(name))
    else fail mistake("'{name}' isn't a unit yet: define it above, as in 'unit drawer: 26 in'")
}

fn Units.is_unit_next(self, input: scan.Scanner) -> Bool {
  var ahead = input
  _ = @read_unit(edit ahead) catch _ { return false }
  true
}

const one = Fraction { numerator: 1, denominator: 1 }
const one_half = Fraction { numerator: 1, denominator: 2 }

// What may come between a number and its unit. "3 full drawers" says no more than "3 drawers".
table Adjective | fullness: Fraction? | needs_whole_number: Bool {
  full          | none                | true
  half_full     | one_half            | true
  hyphenated    | one_half            | false
}

fn read_adjective(edit input: scan.Scanner) -> Adjective? {
  if eat_word(edit input, "full") { return :full }
  if eat_word(edit input, "half-full") { return :hyphenated }
  var ahead = input
  if not (eat_word(edit ahead, "half") and eat_word(edit ahead, "full")) { return none }
  input = ahead
  :half_full
}

// Consumes what comes before a unit, as "3 half full" does. Returns false if no number comes next.
pub fn eat_quantity(edit input: scan.Scanner) -> Bool {
  if read_number(edit input) is none { return false }
  _ = read_adjective(edit input)
  true
}

// Reads "half full", "3/4 full" or "80% full". Returns none if none of them comes next.
fn Units.read_fullness(self, edit input: scan.Scanner) -> Fraction? {
  if eat_word(edit input, "half-full") { return one_half }

  // A number here may also begin the next amount, as in "2 ft 6 in" or "1 box 3 full drawers".
  var ahead = input
  share = try read_number(edit ahead)
  is_percent = ahead.eat_token("%")
  if not eat_word(edit ahead, "full") or (not is_percent and @is_unit_next(ahead)) { return none }
  input = ahead

  denominator =
    share.denominator.checked_mul(if is_percent { 100 } else { 1 }) else fail too_many_digits()
  if share.numerator > denominator { fail mistake("nothing can be more than full") }
  Fraction { numerator: share.numerator, denominator }
}

// Reads a percentage, such as 12.5%, and returns the number before the sign.
pub fn read_percent(text: Str) -> Fraction {
  var input = scan.new(text)
  percent = read_number(edit input) else fail expected("a percentage", input)
  if not input.eat_token("%") { fail expected("%", input) }
  if input.skip_to_token() is not none { fail expected("nothing after %", input) }
  percent
}

// Reads 3, 2.5, 3/4, 6 1/2 or "half". Returns none if no number comes next.
fn read_number(edit input: scan.Scanner) -> Fraction? {
  if eat_word(edit input, "half") { return one_half }
  if read_simple_fraction(edit input) is some(fraction) { return fraction }

  whole = input.eat_word(digits)
  if whole.is_empty() { return none }
  if input.eat(".") {
    decimals = input.eat_while(digits)
    if decimals.is_empty() { fail expected("a digit", input) }
    denominator = Int(10).checked_pow(decimals.size) else fail too_many_digits()
    return Fraction { numerator: to_number("{whole}{decimals}"), denominator }
  }

  part = read_simple_fraction(edit input) else Fraction { numerator: 0, denominator: 1 }
  numerator = i128(to_number(whole)) * part.denominator + part.numerator
  Fraction { ..part, numerator: Int.of(numerator) else fail too_many_digits() }
}

// Reads a fraction such as 3/4. If none comes next, it consumes nothing.
fn read_simple_fraction(edit input: scan.Scanner) -> Fraction? {
  var ahead = input
  above = ahead.eat_word(digits)
  if above.is_empty() or not ahead.eat("/") { return none }
  below = ahead.eat_while(digits)
  if below.is_empty() { fail expected("a digit", ahead) }
  denominator = lengths.Denominator.of(to_number(below)) else fail mistake("that divides by zero")
  numerator = to_number(above)

  // 351/2 is likely to be 35 1/2 that has lost its space.
  if numerator > denominator {
    fail mistake(
      "a fraction's top can't be greater than its bottom: "
        + "put a space after the whole number, as in '35 1/2'"
    )
  }

  input = ahead
  Fraction { numerator, denominator }
}

fn to_number(text: Str) -> Int { text.parse_digits(10) else fail too_many_digits() }

fn too_many_digits() -> Mistake { mistake("that number has too many digits") }

// Consumes the next word if it's this one, in any case.
pub fn eat_word(edit input: scan.Scanner, word: Str) -> Bool {
  var ahead = input
  ahead.skip_while(blanks)
  if not ahead.eat_chars_while(is_word_character).equals_no_case_ascii(word) { return false }
  input = ahead
  true
}

fn is_letter_or_hyphen(c: Char) -> Bool { unicode.is_letter(c) or c == '-' }

// As it's typed, a word may have an accent apart from its letter. `unicode.name_key` joins them.
fn is_word_character(c: Char) -> Bool {
  is_letter_or_hyphen(c) or unicode.category(c) is :nonspacing_mark | :spacing_mark
}

fn expected(what: Str, input: scan.Scanner) -> Mistake {
  place = if input.rest.is_blank() {
    "after '{input.text.trim()}'"
  } else {
    "at '{input.rest.trim()}'"
  }

  mistake("expected {what} {place}")
}
