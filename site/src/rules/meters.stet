// Lengths are whole centimeters everywhere, so nothing that was logged is ever rounded. People read
// and type them as meters.

type Meters = Decimal(2)

// A length with two decimals and no unit, such as "3.50".
pub fn show(centimeters: Int) -> Text { Meters.units(centimeters).text() }

// The same, but with no decimals for a whole number of meters.
pub fn show_briefly(centimeters: Int) -> Text {
  if centimeters % 100 == 0 { "{centimeters / 100}" } else { show(centimeters) }
}

// Reads meters with a decimal point or, as in Turkish logs, a decimal comma. A third decimal is
// refused, since "3.456" would have to be rounded and "1,000" could mean two things.
pub fn parse(text: Str) -> Int? {
  number = text.trim().replace(",", ".")
  (_, decimals) = number.cut('.')
  if (decimals?.size else 0) > 2 { return none }
  length = try Meters.read(number)
  length.units
}

expect show(350) == "3.50" and show(-5) == "-0.05" and show(0) == "0.00"
expect parse("3.5") == 350 and parse(" 3,57 ") == 357 and parse("-12") == -1200
expect parse("3.456") is none and parse("") is none and parse("deep") is none
expect parse("1,000") is none and parse("1,000.5") is none

test "a length that's shown reads back the same" (centimeters: i32) {
  expect parse(show(centimeters)) == Int(centimeters)
}
