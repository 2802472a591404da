import ./helpers { book_with_top }

// Returns the dried weights in the blend Top in lowest terms, as in "A=2 B=1".
fn proportions(text: Str) -> Text {
  (book, top) = book_with_top(text)
  weights = dried_weights(book, top)
  var common = Nat.zero(), found = List<Text>()
  for weight in weights { common = common.gcd(weight) }
  for at, weight in weights {
    if weight.is_zero() { continue }
    reduced = weight.div_rem(common) else panic("some weight isn't 0")
    found.push("{book.items[at].name}={reduced.quotient}")
  }

  found.sorted().join(" ")
}

const pantry = "ingredient A\ningredient B\ningredient Wet\nloss 50%\n"

test "an inner blend is scaled to the amount that's used" {
  expect proportions("{pantry}blend Top\n10 g A\n10 g Mix\nblend Mix\n1 kg B\n2 kg A") == "A=5 B=1"
}

test "an ingredient is merged across lines and branches" {
  blends = "blend Top\n1 g A\n1 g A\n2 g X\n2 g Y\nblend X\n1 g A\n1 g Y\nblend Y\n1 g A\n2 g B"
  expect proportions("{pantry}{blends}") == "A=2 B=1"
}

test "a loss is applied once, at any depth" {
  expect proportions("{pantry}blend Top\n1 g A\n1 g Wet") == "A=2 Wet=1"
  expect proportions("{pantry}blend Top\n1 g A\n1 g X\nblend X\n3 g Y\nblend Y\n7 g Wet")
    == "A=2 Wet=1"
}

test "2^100 ways down take no longer than 100 blends" {
  var text = "{pantry}blend Top\n1 g Level 0\nblend Level 100\n1 g A\n6 g Wet\n"
  for level in 0..100 {
    text.add("blend Level {level}\n3 g Level {level + 1}\n4 g Level {level + 1}\n")
  }

  expect proportions(text) == "A=1 Wet=3"
}
