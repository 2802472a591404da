// The numbers that a blender writes: weights and percentages. Both are read exactly.
part proofs/numbers

import big { Nat }
import unicode

const decimal_places = 6

// These tell the blender what's accepted, as parts of error messages.
pub const weight_hint = "a number with at most {decimal_places} decimals, then mg, g or kg"
pub const target_hint = "of more than 0, such as 5kg: {weight_hint}"
pub const percent_hint = "from 0% to 100%, with at most {decimal_places} decimals, such as 4.5%"

// A Percent counts millionths of a percent, so this is 100%.
pub const hundred_percent = 100_000_000

pub type Percent = Int where 0 <= it <= hundred_percent

table Unit | milligrams: u64 {
  mg       | 1
  g        | 1_000
  kg       | 1_000_000
}

pub spec fn is_digits(text: [u8]) -> Bool {
  text.size > 0 and every digit in text { '0' <= digit <= '9' }
}

// What a written number means, in millionths. It's none if the text isn't a number.
pub spec fn millionths_in(text: [u8]) -> Int? {
  (whole, after_point) = text.cut('.')
  if not is_digits(whole) { return none }

  fraction = after_point else return value_of_digits(whole, 10) * 1_000_000
  if not is_digits(fraction) or fraction.size > 6 { return none }
  value_of_digits(whole, 10) * 1_000_000
    + value_of_digits(fraction, 10) * 10.power(6 - fraction.size)
}

// What a written weight means, in nanograms.
pub spec fn weight_in(number: [u8], unit: [u8]) -> Int? {
  millionths = try millionths_in(number)
  if unit == "mg" { return millionths }
  if unit == "g" { return millionths * 1_000 }
  if unit == "kg" { millionths * 1_000_000 } else { none }
}

const spaces = ascii_set(" \t\n\r\u{c}")

// What a written percentage means, in millionths of a percent.
pub spec fn percent_in(text: [u8]) -> Int? {
  if not text.ends_with("%") { return none }
  millionths = try millionths_in(text[..text.size - 1].trim_end_chars(spaces))
  if millionths <= 100 * 1_000_000 { millionths } else { none }
}

// Reads a number such as "12" or "0.25" as a count of millionths.
fn parse_millionths(text: Str) -> Nat? {
  claim result?.value() == millionths_in(text)

  (whole, after_point) = text.cut('.')
  fraction = after_point else "0"
  if whole.is_empty() or not 1 <= fraction.size <= decimal_places { return none }

  proof padded_digits(whole, fraction)
  digits = "{whole}{fraction.pad_end(decimal_places, '0')}"
  Nat.parse_decimal(digits, max_digits: digits.size)
}

// Reads a number and its unit, such as "2.5" and "kg", as a count of nanograms.
pub fn parse_weight(number: Str, unit_name: Str) -> Nat? {
  claim result?.value() == weight_in(number, unit_name)

  unit = try Unit.from_name(unit_name)
  millionths = try parse_millionths(number)
  millionths.mul(Nat.from_u64(unit.milligrams))
}

// How much is wanted after drying. The number and the unit are as they were typed.
pub data Target { number: Text, unit: Text, nanograms: Nat }

const number_characters = ascii_set("0123456789.")

// Whether some words are a number and a unit, with or without a space.
spec fn spells(words: [Str], number: [u8], unit: [u8]) -> Bool {
  (words.size == 1 and words[0] == number + unit)
    or (words.size == 2 and words[0] == number and words[1] == unit)
}

// Reads a weight above 0, such as "2.5 kg" or "2.5kg".
pub fn parse_target(text: Str) -> Target? {
  claim if result is some(target) {
    spells(unicode.words(text), target.number, target.unit)
      and weight_in(target.number, target.unit) == target.nanograms.value()
      and target.nanograms.value() > 0
  }

  claim every number: Text {
    every unit: Text {
      if spells(unicode.words(text), number, unit)
          and weight_in(number, unit) is some(weight)
          and weight > 0 {
        result is not none
      }
    }
  }

  (number, unit) = match unicode.words(text) {
    [first, second] => (first, second)
    [word] => {
      end = word.skip(0, number_characters)
      (word[..end], word[end..])
    }
    else => return none
  }

  nanograms = try parse_weight(number, unit)
  if nanograms.is_zero() { none } else { Target { number, unit, nanograms } }
}

// Reads a percentage from "0%" to "100%". The sign is required, since a bare 0.5 could mean either
// a half or half a percent.
pub fn parse_percent(text: Str) -> Percent? {
  claim result == percent_in(text)

  number = try text.strip_suffix("%")
  millionths = try parse_millionths(number.trim_end())
  Percent.of(try millionths.to_u64())
}

type Millionths = Decimal(6)

pub fn percent_text(percent: Percent) -> Text {
  "{Millionths.units(percent).text().without_trailing_zeros()}%"
}
