import ./helpers { book_with_pantry }

fn label_of(lines: Str, cutoff: Str = "0%") -> Label {
  (book, top) = book_with_pantry(lines)
  make(book, top, numbers.parse_percent(cutoff) else panic("not a percentage"))
}

fn Label.summary(self) -> Text {
  @entries.map(entry => "{entry.name} {entry.share}").join(", ")
}

test "the order and the shares come from finished weights" {
  expect label_of("100 g apple\n60 g Tea").summary() == "Tea 750, apple 250"
}

test "equal weights go by name, whatever its case" {
  expect label_of("1 g Tea\n1 g Nut\n5 g apple").summary() == "apple 333, Nut 333, Tea 333"
}

test "a difference that rounding hides still decides the order" {
  expect label_of("1000 kg Nut\n1000 kg Tea\n0.000001 mg Tea").summary() == "Tea 500, Nut 500"
}

test "a half is rounded up" {
  expect label_of("1999 g Tea\n1 g Nut").summary() == "Tea 1000, Nut 1"
  expect label_of("2000 g Tea\n1 g Nut").summary() == "Tea 1000, Nut 0"
}

test "an ingredient exactly at the cutoff is listed" {
  label = label_of("98 g Tea\n2 g Nut", "2%")
  expect label.summary() == "Tea 980, Nut 20" and not label.is_shortened
}

test "one just below the cutoff is left off, but counts in the total and keeps its allergen" {
  label = label_of("98 g Tea\n1.999999 g Nut", "2%")
  expect label.summary() == "Tea 980" and label.is_shortened
  expect label.allergens == ["TREE NUTS"]
}

test "amounts are merged before the cutoff and the sort" {
  expect label_of("3 g Nut\n4 g Tea\n3 g Mix\nblend Mix\n1 g Nut", "35%").summary()
    == "Nut 600, Tea 400"
}

test "what dries away isn't listed, but its allergen is" {
  label = label_of("1 g Tea\n9 g Rum")
  expect label.summary() == "Tea 1000" and not label.is_shortened
  expect label.allergens == ["SULPHITES"]
}

test "a blend that dries away completely has no label" {
  expect label_of("9 g Rum") fails Problem {
    place: sheet.Place { file: "a.tea", line: 1 },
    message: "nothing is left of \"Top\" after drying",
  }
}

const lots = """
  ingredient Lot 1
    label Black tea
  ingredient Lot 2
    label BLACK  te\u{ad}a
    loss 50%
    allergens soy
  ingredient Lot 3
    label black tea
  """

test "ingredients that share a label name are one row, and each keeps its own loss" {
  label = label_of("3 g Lot 1\n4 g Nut\n2 g Lot 2\ndried 2 g Mix\nblend Mix\n1 g Lot 2\n{lots}")
  expect label.summary() == "Black tea 600, Nut 400" and not label.is_shortened
  expect label.allergens == ["SOY", "TREE NUTS"]
}

test "ingredients that share a label name meet the cutoff together" {
  lines = "98 g Nut\n1 g Lot 1\n1 g Lot 3\n{lots}"
  (kept, dropped) = (label_of(lines, "2%"), label_of(lines, "2.000001%"))
  expect kept.summary() == "Nut 980, Black tea 20" and not kept.is_shortened
  expect dropped.summary() == "Nut 980" and dropped.is_shortened
}

test "a label name joins an ingredient of that name, unless that one goes by another" {
  lines = "1 g Tea\n2 g Lot\n7 g Leaf\ningredient Lot\nlabel Tea\ningredient Leaf\nlabel Lot"
  expect label_of(lines).summary() == "Lot 700, Tea 300"
}

test "a label name may be a blend's name" {
  expect label_of("1 g Lot\n3 g Mix\nblend Mix\n1 g Tea\ningredient Lot\nlabel Mix").summary()
    == "Tea 750, Mix 250"
}

test "a shared row is spelled as the first on the sheets that has some finished weight in it" {
  lines = each("1 g Lot 1\n9 g Lot 3", "9 g Lot 3\n1 g Lot 1")
  expect label_of("{lines}\n{lots}").summary() == "Black tea 1000"
  expect label_of("1 g Lot 3\n1 g Dew\ningredient Dew\nlabel Black Tea\nloss 100%\n{lots}")
      .summary()
    == "black tea 1000"
}
