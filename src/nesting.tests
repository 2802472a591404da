import ./helpers { book_with_top }

fn allergens_in(text: Str) -> List<Text> {
  (book, top) = book_with_top(text)
  allergens(book, top)
}

test "allergens come from every branch, once each, and not from other blends" {
  text = """
    ingredient Fudge
      allergens soy, Milk
    ingredient Cream
      allergens milk, egg
    ingredient Almond
      allergens tree nuts
    blend Other
      1 g Almond
      1 g Sweet
    blend Sweet
      1 g Cream
    blend Top
      1 g Fudge
      1 g Sweet
    """
  expect allergens_in(text) == ["EGG", "MILK", "SOY"]
}

test "a trace that dries away, 200 blends down, is still declared" {
  var text = "ingredient Tea\ningredient Level 200\nloss 100%\nallergens sesame\n"
  for level in 0..200 {
    text.add("blend Level {level}\n1000 kg Tea\n0.000001 mg Level {level + 1}\n")
  }

  expect allergens_in("{text}blend Top\n1 g Level 0") == ["SESAME"]
}
