fn times(length: Length, numerator: Numerator, denominator: Denominator) -> Length {
  scale(length, Fraction { numerator, denominator })
}

test "common fractions of an inch and a millimeter are exact" {
  unit = each(inch, mm)
  parts = each(3, 7, 9, 64, 1_000_000)
  expect times(unit, 1, parts) * parts == unit
}

test "a length that can't be kept is refused, and not rounded" {
  expect times(inch, 1, 11) fails :too_fine
  expect times(max_length, 2, 1) fails :too_long
  expect times(max_length, Int.max_value(), Int.max_value()) == max_length
  expect add(max_length, 1) fails :too_long
  expect add(max_length - 1, 1) == max_length
}

test "lengths are written exactly" {
  expect write_mm(0) == "0 mm"
  expect write_mm(900 * mm) == "900 mm"
  expect write_mm(26 * inch) == "660.4 mm"
  expect write_mm(mm / 20) == "0.05 mm"
  expect write_mm(26 * inch / 3) == "220 2/15 mm"
  expect write_mm(mm / 3) == "1/3 mm"
  expect write_mm(i128(max_length) * 1000) == "1000000000000 mm"

  box = Unit { singular: "box", plural: "boxes", length: 15 * inch }
  expect box.write(15 * inch) == "1 box"
  expect box.write(35 * inch) == "2 1/3 boxes"
}
