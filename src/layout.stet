// Lays a label or a batch sheet out as text.
import big { Nat }
import unicode
import ./allergen_text
import ./batch { Batch, Row }
import ./label { Entry, Label, Tenths }
import ./numbers

// One line of the two columns. What's `after` the amount isn't lined up.
data Cells { name: Str, amount: Text, after: Str }

// The same for claims, whose texts have no size limit.
spec data ShownRow { name: [u8], amount: [u8], after: [u8] }

// One line for each of the first `count` rows, with `gaps` spaces before its amount.
spec fn lines_for(rows: [ShownRow], gaps: [Size], count: Int) -> [u8] {
  if not 0 < count <= min(rows.size, gaps.size) { return [] }
  row = rows[count - 1]
  line = "  " + row.name + repeated_byte(' ', gaps[count - 1]) + row.amount + row.after + "\n"
  lines_for(rows, gaps, count - 1) + line
}

spec fn are_columns_of(text: [u8], rows: [ShownRow]) -> Bool {
  any gaps: List<Size> {
    gaps.size == rows.size
      and (every gap in gaps { gap >= 2 })
      and text == lines_for(rows, gaps, rows.size)
  }
}

spec fn percentage(share: Int) -> [u8] {
  if share == 0 { "<0.1%" } else { fixed_point_text(share, 1) + "%" }
}

spec fn shown_entry(entry: Entry) -> ShownRow {
  ShownRow { name: entry.name, amount: percentage(entry.share), after: "" }
}

spec fn before_rows(label: Label) -> [u8] { label.title + "\n\nIngredients, by dried weight:\n" }

spec fn after_rows(label: Label, cutoff: [u8]) -> [u8] {
  note: [u8] = if label.is_shortened {
    "Ingredients below " + cutoff + " are not listed.\n"
  } else {
    ""
  }

  note + ending(label.allergens)
}

spec fn ending(allergens: [Text]) -> [u8] {
  listed: [u8] = if allergens.is_empty() { "none declared" } else { allergens.join(", ") }
  "\nAllergens: " + listed + "\n"
}

// Whether a text says all that's on a label, in order, and nothing else. Only the widths of the
// gaps are left open. `cutoff` is the label's cutoff, written out.
pub spec fn shows(text: [u8], label: Label, cutoff: [u8]) -> Bool {
  any middle: Text {
    are_columns_of(middle, label.entries.map(entry => shown_entry(entry)))
      and text == before_rows(label) + middle + after_rows(label, cutoff)
  }
}

spec fn shown_weighing(row: Row) -> ShownRow {
  after: [u8] = if row.is_dried { " g dried" } else { " g" }
  ShownRow { name: row.name, amount: fixed_point_text(row.hundredths.value(), 2), after }
}

spec fn before_weighings(batch: Batch) -> [u8] {
  batch.title
    + "\n\nTo make "
    + batch.target.number
    + " "
    + batch.target.unit
    + " after drying, weigh out:\n"
}

// Whether a text says all that's on a batch sheet, in order, and nothing else. Only the widths of
// the gaps are left open.
pub spec fn shows_batch(text: [u8], batch: Batch) -> Bool {
  any middle: Text {
    are_columns_of(middle, batch.rows.map(row => shown_weighing(row)))
      and text == before_weighings(batch) + middle + ending(batch.allergens)
  }
}

// Whether a text ends with a list that has this allergen, or a twin of it that sorts first.
pub spec fn declares(text: [u8], allergen: Text) -> Bool {
  any all: List<Text> {
    allergen_text.covers(all, allergen) and text.ends_with("\nAllergens: " + all.join(", ") + "\n")
  }
}

pub fn render(label: Label) -> Text {
  claim shows(result, label, numbers.percent_text(label.cutoff))
  claim every allergen: Text {
    if allergen_text.covers(label.allergens, allergen) { declares(result, allergen) }
  }

  "{label.title}\n\n{ingredient_lines(label)}\n{allergen_line(label.allergens)}"
}

fn ingredient_lines(label: Label) -> Text {
  var text = "Ingredients, by dried weight:\n{entry_rows(label.entries)}"
  if label.is_shortened {
    text.add("Ingredients below {numbers.percent_text(label.cutoff)} are not listed.\n")
  }

  text
}

fn entry_rows(entries: [Entry]) -> Text {
  claim are_columns_of(result, entries.map(entry => shown_entry(entry)))

  cells =
    entries.map(entry => Cells { name: entry.name, amount: share_text(entry.share), after: "" })
  two_columns(cells)
}

pub fn render_batch(batch: Batch) -> Text {
  claim shows_batch(result, batch)
  claim every allergen: Text {
    if allergen_text.covers(batch.allergens, allergen) { declares(result, allergen) }
  }

  heading = "To make {batch.target.number} {batch.target.unit} after drying, weigh out:"
  "{batch.title}\n\n{heading}\n{batch_rows(batch.rows)}\n{allergen_line(batch.allergens)}"
}

fn batch_rows(rows: [Row]) -> Text {
  claim are_columns_of(result, rows.map(row => shown_weighing(row)))

  cells = rows.map(row => {
    after = if row.is_dried { " g dried" } else { " g" }
    Cells { name: row.name, amount: grams_text(row.hundredths), after }
  })

  two_columns(cells)
}

spec fn shown_cells(rows: [Cells]) -> [ShownRow] {
  rows.map(row => ShownRow { name: row.name, amount: row.amount, after: row.after })
}

// This doesn't use `unicode.format_table`, since a proof can't tell what that prints.
fn two_columns(rows: [Cells]) -> Text {
  claim are_columns_of(result, shown_cells(rows))

  gaps = gaps_to_align(
    rows.map(row => unicode.display_width(row.name)),
    rows.map(row => row.amount.size),
  )
  var text = ""
  for at, row in rows {
    invariant text == lines_for(shown_cells(rows), gaps, at)

    text.add("  {row.name}{" ".repeat(gaps[at])}{row.amount}{row.after}\n")
  }

  text
}

// Takes the widths of the names and of the numbers, and returns the spaces to put after each name
// so that they form two columns.
fn gaps_to_align(names: [Int], amounts: [Int]) -> List<Size> {
  claim result.size == names.size and every gap in result { gap >= 2 }

  width = (names.max() else 0) + 2 + (amounts.max() else 0)
  List.filled_by(names.size, at => Size(width - names[at] - amounts[at]))
}

fn grams_text(hundredths: Nat) -> Text {
  claim result == fixed_point_text(hundredths.value(), 2)

  grams = hundredths.div_rem(Nat.from_u64(100)) else panic("100 isn't 0")
  fraction = grams.remainder.to_u64() else panic("a remainder is below 100")
  "{grams.quotient.decimal()}.{Int(fraction).zero_pad(2)}"
}

// Anything that's listed is there, so it's never shown as 0.0%.
fn share_text(share: Tenths) -> Text {
  claim result == percentage(share)

  if share == 0 { "<0.1%" } else { "{share / 10}.{share % 10}%" }
}

fn allergen_line(allergens: [Text]) -> Text {
  if allergens.is_empty() { return "Allergens: none declared\n" }
  "Allergens: {allergens.join(", ")}\n"
}
