// Lays a label out as text.
import unicode
import ./label { Label, Tenths }
import ./numbers

pub fn render(label: Label) -> Text {
  // The text ends with all the allergens.
  claim label.allergens.is_empty()
    or result.ends_with("\nAllergens: {label.allergens.join(", ")}\n")

  "{label.title}\n\n{ingredient_lines(label)}\n{allergen_line(label.allergens)}"
}

fn ingredient_lines(label: Label) -> Text {
  var rows = List<List<Text>>()
  for entry in label.entries { rows.push(["  {entry.name}", share_text(entry.share)]) }

  var text = "Ingredients, by dried weight:\n{unicode.format_table(rows, [:left, :right])}"
  if label.is_shortened {
    text.add("Ingredients below {numbers.percent_text(label.cutoff)} are not listed.\n")
  }

  text
}

// Anything that's listed is there, so it's never shown as 0.0%.
fn share_text(share: Tenths) -> Text {
  if share == 0 { "<0.1%" } else { "{share / 10}.{share % 10}%" }
}

fn allergen_line(allergens: [Text]) -> Text {
  if allergens.is_empty() { return "Allergens: none declared\n" }
  "Allergens: {allergens.join(", ")}\n"
}
