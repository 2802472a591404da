// The numbers that a blender writes: weights and percentages. Both are read exactly.
import big { Nat }

const decimal_places = 6

// These tell the blender what's accepted, as parts of error messages.
pub const weight_hint = "a number with at most {decimal_places} decimals, then mg, g or kg"
pub const percent_hint = "from 0% to 100%, with at most {decimal_places} decimals, such as 4.5%"

// A Percent counts millionths of a percent, so this is 100%.
pub const hundred_percent = 100_000_000

pub type Percent = Int where 0 <= it <= hundred_percent

table Unit | milligrams: u64 {
  mg       | 1
  g        | 1_000
  kg       | 1_000_000
}

// Reads a number such as "12" or "0.25" as a count of millionths.
fn parse_millionths(text: Str) -> Nat? {
  (whole, after_point) = text.cut('.')
  fraction = after_point else "0"
  if whole.is_empty() or not 1 <= fraction.size <= decimal_places { return none }

  digits = "{whole}{fraction.pad_end(decimal_places, '0')}"
  Nat.parse_decimal(digits, max_digits: digits.size)
}

// Reads a number and its unit, such as "2.5" and "kg", as a count of nanograms.
pub fn parse_weight(number: Str, unit_name: Str) -> Nat? {
  unit = try Unit.from_name(unit_name)
  millionths = try parse_millionths(number)
  millionths.mul(Nat.from_u64(unit.milligrams))
}

// Reads a percentage from "0%" to "100%". The sign is required, since a bare 0.5 could mean either
// a half or half a percent.
pub fn parse_percent(text: Str) -> Percent? {
  number = try text.strip_suffix("%")
  millionths = try parse_millionths(number.trim_end())
  Percent.of(try millionths.to_u64())
}

type Millionths = Decimal(6)

pub fn percent_text(percent: Percent) -> Text {
  "{Millionths.units(percent).text().without_trailing_zeros()}%"
}
