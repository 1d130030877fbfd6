// Exact lengths. A length is a whole number of ticks, so adding and splitting lose nothing.

// This many ticks make a millimeter. It's chosen so that six decimals of an inch or a millimeter,
// and a third, seventh, ninth or 64th of either, are whole numbers of ticks.
pub const mm = 630_000_000
pub const inch = mm * 254 / 10
pub const max_length = 1_000_000_000 * mm  // 1,000 km, the round figure that 64 bits have room for

pub type Length = Int where 0 <= it <= max_length
pub type PositiveLength = Int where 1 <= it <= max_length

pub type Numerator = Int where it >= 0
pub type Denominator = Int where it >= 1
pub data Fraction { numerator: Numerator, denominator: Denominator }

pub fn Fraction.is_whole(self) -> Bool { @numerator % @denominator == 0 }

pub table Inexact | message: Str {
  too_long        | "that's longer than 1,000 km"
  too_fine        | "that can't be kept exactly: use fewer decimals, or a simple fraction such as 1/3"
}

// Multiplies a length by a fraction. It fails rather than round.
pub fn scale(length: Length, factor: Fraction) -> Length {
  // Rule 2: converting a unit loses nothing.
  claim if succeeds { result * factor.denominator == length * factor.numerator }
  claim succeeds
    == (length * factor.numerator % factor.denominator == 0
      and length * factor.numerator <= max_length * factor.denominator)

  product = i128(length) * factor.numerator
  if product % factor.denominator != 0 { fail Inexact.too_fine }
  ticks = product / factor.denominator
  if ticks > max_length { fail Inexact.too_long }
  Int(ticks)
}

pub fn add(a: Length, b: Length) -> Length { Length.of(a + b) else fail Inexact.too_long }

pub data Unit { singular: Text, plural: Text, length: PositiveLength }

// Writes a length in this unit, exactly, as in "2.5 boxes".
pub fn Unit.write(self, length: Length) -> Text {
  name = if length == @length { @singular } else { @plural }
  "{write_ratio(length, @length)} {name}"
}

// Writes a length or a total in millimeters, exactly, as in "660.4 mm" or "220 2/15 mm".
pub fn write_mm(ticks: i128) -> Text { "{write_ratio(ticks, mm)} mm" }

// Writes a decimal if nine places are enough to be exact, and otherwise a mixed fraction.
fn write_ratio(ticks: i128, unit: PositiveLength) -> Text {
  require ticks >= 0

  whole = ticks / unit
  rest = Int(ticks % unit)
  if rest == 0 { return "{whole}" }

  billionths = i128(rest) * 1_000_000_000
  if billionths % unit == 0 {
    var digits = Int(billionths / unit).zero_pad(9)
    while digits.ends_with("0") { _ = digits.pop() }
    return "{whole}.{digits}"
  }

  divisor = rest.gcd(unit)
  fraction = "{rest / divisor}/{unit / divisor}"
  if whole == 0 { fraction } else { "{whole} {fraction}" }
}
