// Lays a label or a batch sheet out as text.
import big { Nat }
import unicode
import ./allergen_text
import ./batch { Batch, Row }
import ./label { Entry, Label, Tenths }
import ./numbers

spec fn percentage(share: Int) -> [u8] {
  if share == 0 { "<0.1%" } else { fixed_point_text(share, 1) + "%" }
}

// One row for each of the first `count` entries, with `gaps` spaces before its percentage.
spec fn rows(entries: [Entry], gaps: [Size], count: Int) -> [u8] {
  if not 0 < count <= min(entries.size, gaps.size) { return [] }
  entry = entries[count - 1]
  row = "  " + entry.name + repeated_byte(' ', gaps[count - 1]) + percentage(entry.share) + "\n"
  rows(entries, gaps, count - 1) + row
}

spec fn are_rows_of(text: [u8], entries: [Entry]) -> Bool {
  any gaps: List<Size> {
    gaps.size == entries.size
      and (every gap in gaps { gap >= 2 })
      and text == rows(entries, gaps, entries.size)
  }
}

spec fn before_rows(label: Label) -> [u8] { label.title + "\n\nIngredients, by dried weight:\n" }

spec fn after_rows(label: Label, cutoff: [u8]) -> [u8] {
  note: [u8] = if label.is_shortened {
    "Ingredients below " + cutoff + " are not listed.\n"
  } else {
    ""
  }

  note + ending(label.allergens)
}

spec fn ending(allergens: [Text]) -> [u8] {
  listed: [u8] = if allergens.is_empty() { "none declared" } else { allergens.join(", ") }
  "\nAllergens: " + listed + "\n"
}

// Whether a text says all that's on a label, in order, and nothing else. Only the widths of the
// gaps are left open. `cutoff` is the label's cutoff, written out.
pub spec fn shows(text: [u8], label: Label, cutoff: [u8]) -> Bool {
  any middle: Text {
    are_rows_of(middle, label.entries)
      and text == before_rows(label) + middle + after_rows(label, cutoff)
  }
}

// The first `count` rows of a batch sheet, with `gaps` spaces before their weights.
spec fn weighings(all: [Row], gaps: [Size], count: Int) -> [u8] {
  if not 0 < count <= min(all.size, gaps.size) { return [] }
  row = all[count - 1]
  grams = fixed_point_text(row.hundredths.value(), 2)
  end: [u8] = if row.is_dried { " g dried\n" } else { " g\n" }
  weighings(all, gaps, count - 1)
    + ("  " + row.name + repeated_byte(' ', gaps[count - 1]) + grams + end)
}

spec fn are_weighings_of(text: [u8], all: [Row]) -> Bool {
  any gaps: List<Size> {
    gaps.size == all.size
      and (every gap in gaps { gap >= 2 })
      and text == weighings(all, gaps, all.size)
  }
}

spec fn before_weighings(sheet: Batch) -> [u8] {
  sheet.title
    + "\n\nTo make "
    + sheet.target.number
    + " "
    + sheet.target.unit
    + " after drying, weigh out:\n"
}

// Whether a text says all that's on a batch sheet, in order, and nothing else. Only the widths of
// the gaps are left open.
pub spec fn shows_batch(text: [u8], sheet: Batch) -> Bool {
  any middle: Text {
    are_weighings_of(middle, sheet.rows)
      and text == before_weighings(sheet) + middle + ending(sheet.allergens)
  }
}

// Whether a text ends with a list that has this allergen, or a twin of it that sorts first.
pub spec fn declares(text: [u8], allergen: Text) -> Bool {
  any all: List<Text> {
    allergen_text.covers(all, allergen) and text.ends_with("\nAllergens: " + all.join(", ") + "\n")
  }
}

pub fn render(label: Label) -> Text {
  claim shows(result, label, numbers.percent_text(label.cutoff))

  // The text ends with all the allergens.
  claim label.allergens.is_empty()
    or result.ends_with("\nAllergens: {label.allergens.join(", ")}\n")
  claim every allergen: Text {
    if allergen_text.covers(label.allergens, allergen) { declares(result, allergen) }
  }

  "{label.title}\n\n{ingredient_lines(label)}\n{allergen_line(label.allergens)}"
}

fn ingredient_lines(label: Label) -> Text {
  var text = "Ingredients, by dried weight:\n{entry_rows(label.entries)}"
  if label.is_shortened {
    text.add("Ingredients below {numbers.percent_text(label.cutoff)} are not listed.\n")
  }

  text
}

// This doesn't use `unicode.format_table`, since a proof can't tell what that prints.
fn entry_rows(entries: [Entry]) -> Text {
  claim are_rows_of(result, entries)

  gaps = gaps_to_align(
    entries.map(entry => unicode.display_width(entry.name)),
    entries.map(entry => share_text(entry.share).size),
  )
  var text = ""
  for at, entry in entries {
    invariant text == rows(entries, gaps, at)

    text.add("  {entry.name}{" ".repeat(gaps[at])}{share_text(entry.share)}\n")
  }

  text
}

pub fn render_batch(sheet: Batch) -> Text {
  claim shows_batch(result, sheet)
  claim every allergen: Text {
    if allergen_text.covers(sheet.allergens, allergen) { declares(result, allergen) }
  }

  heading = "To make {sheet.target.number} {sheet.target.unit} after drying, weigh out:"
  "{sheet.title}\n\n{heading}\n{batch_rows(sheet.rows)}\n{allergen_line(sheet.allergens)}"
}

fn batch_rows(all: [Row]) -> Text {
  claim are_weighings_of(result, all)

  grams = all.map(row => grams_text(row.hundredths))
  gaps =
    gaps_to_align(all.map(row => unicode.display_width(row.name)), grams.map(text => text.size))
  var text = ""
  for at, row in all {
    invariant text == weighings(all, gaps, at)

    end = if row.is_dried { " g dried\n" } else { " g\n" }
    text.add("  {row.name}{" ".repeat(gaps[at])}{grams[at]}{end}")
  }

  text
}

// Takes the widths of the names and of the numbers, and returns the spaces to put after each name
// so that they form two columns.
fn gaps_to_align(names: [Int], amounts: [Int]) -> List<Size> {
  claim result.size == names.size and every gap in result { gap >= 2 }

  width = (names.max() else 0) + 2 + (amounts.max() else 0)
  List.filled_by(names.size, at => Size(width - names[at] - amounts[at]))
}

fn grams_text(hundredths: Nat) -> Text {
  claim result == fixed_point_text(hundredths.value(), 2)

  grams = hundredths.div_rem(Nat.from_u64(100)) else panic("100 isn't 0")
  fraction = grams.remainder.to_u64() else panic("a remainder is below 100")
  "{grams.quotient.decimal()}.{Int(fraction).zero_pad(2)}"
}

// Anything that's listed is there, so it's never shown as 0.0%.
fn share_text(share: Tenths) -> Text {
  claim result == percentage(share)

  if share == 0 { "<0.1%" } else { "{share / 10}.{share % 10}%" }
}

fn allergen_line(allergens: [Text]) -> Text {
  if allergens.is_empty() { return "Allergens: none declared\n" }
  "Allergens: {allergens.join(", ")}\n"
}
