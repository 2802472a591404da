// Lays a label out as text.
import unicode
import ./label { Entry, Label, Tenths }
import ./numbers

spec fn percentage(share: Int) -> [u8] {
  if share == 0 { "<0.1%" } else { fixed_point_text(share, 1) + "%" }
}

// One row for each of the first `count` entries, with `gaps` spaces before its percentage.
spec fn rows(entries: [Entry], gaps: [Size], count: Int) -> [u8] {
  if not 0 < count <= min(entries.size, gaps.size) { return [] }
  entry = entries[count - 1]
  row = "  " + entry.name + repeated_byte(' ', gaps[count - 1]) + percentage(entry.share) + "\n"
  rows(entries, gaps, count - 1) + row
}

spec fn are_rows_of(text: [u8], entries: [Entry]) -> Bool {
  any gaps: List<Size> {
    gaps.size == entries.size
      and (every gap in gaps { gap >= 2 })
      and text == rows(entries, gaps, entries.size)
  }
}

spec fn before_rows(label: Label) -> [u8] { label.title + "\n\nIngredients, by dried weight:\n" }

spec fn after_rows(label: Label, cutoff: [u8]) -> [u8] {
  note: [u8] = if label.is_shortened {
    "Ingredients below " + cutoff + " are not listed.\n"
  } else {
    ""
  }

  allergens: [u8] = if label.allergens.is_empty() {
    "none declared"
  } else {
    label.allergens.join(", ")
  }

  note + "\nAllergens: " + allergens + "\n"
}

// Whether a text says all that's on a label, in order, and nothing else. Only the widths of the
// gaps are left open. `cutoff` is the label's cutoff, written out.
pub spec fn shows(text: [u8], label: Label, cutoff: [u8]) -> Bool {
  any middle: Text {
    are_rows_of(middle, label.entries)
      and text == before_rows(label) + middle + after_rows(label, cutoff)
  }
}

pub spec fn declares(text: [u8], allergen: Text) -> Bool {
  any all: List<Text> {
    all.has(allergen) and text.ends_with("\nAllergens: " + all.join(", ") + "\n")
  }
}

pub fn render(label: Label) -> Text {
  claim shows(result, label, numbers.percent_text(label.cutoff))

  // The text ends with all the allergens.
  claim label.allergens.is_empty()
    or result.ends_with("\nAllergens: {label.allergens.join(", ")}\n")
  claim every allergen in label.allergens { declares(result, allergen) }

  "{label.title}\n\n{ingredient_lines(label)}\n{allergen_line(label.allergens)}"
}

fn ingredient_lines(label: Label) -> Text {
  var text = "Ingredients, by dried weight:\n{entry_rows(label.entries)}"
  if label.is_shortened {
    text.add("Ingredients below {numbers.percent_text(label.cutoff)} are not listed.\n")
  }

  text
}

// This doesn't use `unicode.format_table`, since a proof can't tell what that prints.
fn entry_rows(entries: [Entry]) -> Text {
  claim are_rows_of(result, entries)

  gaps = gaps_to_align(entries)
  var text = ""
  for at, entry in entries {
    invariant text == rows(entries, gaps, at)

    text.add("  {entry.name}{" ".repeat(gaps[at])}{share_text(entry.share)}\n")
  }

  text
}

// Returns the spaces to put after each name, so that the names and the shares form two columns.
fn gaps_to_align(entries: [Entry]) -> List<Size> {
  claim result.size == entries.size and every gap in result { gap >= 2 }

  names = entries.map(entry => unicode.display_width(entry.name))
  shares = entries.map(entry => share_text(entry.share).size)
  width = (names.max() else 0) + 2 + (shares.max() else 0)
  List.filled_by(entries.size, at => Size(width - names[at] - shares[at]))
}

// Anything that's listed is there, so it's never shown as 0.0%.
fn share_text(share: Tenths) -> Text {
  claim result == percentage(share)

  if share == 0 { "<0.1%" } else { "{share / 10}.{share % 10}%" }
}

fn allergen_line(allergens: [Text]) -> Text {
  if allergens.is_empty() { return "Allergens: none declared\n" }
  "Allergens: {allergens.join(", ")}\n"
}
