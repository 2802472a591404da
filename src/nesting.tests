import ./helpers { book_with_top, joiners, with_inserted }

fn allergens_in(text: Str) -> List<Text> {
  (book, top) = book_with_top(text)
  allergens(book, top)
}

test "allergens come from every branch, once each, and not from other blends" {
  text = """
    ingredient Fudge
      allergens soy, Milk
    ingredient Cream
      allergens milk, egg
    ingredient Almond
      allergens tree nuts
    blend Other
      1 g Almond
      1 g Sweet
    blend Sweet
      1 g Cream
    blend Top
      1 g Fudge
      1 g Sweet
    """
  expect allergens_in(text) == ["EGG", "MILK", "SOY"]
}

test "a trace that dries away, 200 blends down, is still declared" {
  var text = "ingredient Tea\ningredient Level 200\nloss 100%\nallergens sesame\n"
  for level in 0..200 {
    text.add("blend Level {level}\n1000 kg Tea\n0.000001 mg Level {level + 1}\n")
  }

  expect allergens_in("{text}blend Top\n1 g Level 0") == ["SESAME"]
}

// No two of these are the same, though some come close.
table Allergen | typed: Str {
  milk         | "milk"
  accented     | "se\u{301}same"
  unaccented   | "sesame"
  spaced       | "tree nuts"
  unspaced     | "treenuts"
  micro        | "5 \u{b5}g"
  capital_mu   | "5 \u{39c}g"
  chinese      | "牛奶"
}

data Pasted { allergen: Allergen, insertions: List<(Bool, u8)>, is_in_blend: Bool }

fn Pasted.typed(self) -> Text {
  var text = " {@allergen.typed} "
  for (is_joining, place) in @insertions {
    text = with_inserted(text, joiners[Int(is_joining)], place)
  }

  text
}

// How it's printed if it's the only allergen.
fn Pasted.alone(self) -> Text {
  allergens_in("ingredient Top\nallergens {@typed()}").join(", ")
}

test "each allergen is declared once, in its first spelling, whatever joiners it has" (
  all: List<Pasted>,
) {
  var text = "ingredient Tea\n", blend = "blend Top\n1 g Tea\n"
  for number, pasted in all {
    text.add("ingredient Lot {number}\nallergens {pasted.typed()}\n")
    if pasted.is_in_blend { blend.add("1 g Lot {number}\n") }
  }

  var expected = List<Text>()
  for allergen in Allergen.all {
    twins = all.filter(pasted => pasted.is_in_blend and pasted.allergen == allergen)
    expected.extend(twins.map(pasted => pasted.alone()).sorted().first_items(1))
  }

  expect allergens_in(text + blend) == expected.sorted()
}
