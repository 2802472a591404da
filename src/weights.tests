import ./helpers { book_with_top }
import ./model { Job }

// Returns the finished weights in the blend Top in lowest terms, as in "A=2 B=1".
fn proportions(text: Str) -> Text {
  (book, top) = book_with_top(text)
  weights = finished_weights(book, top)
  var common = Nat.zero(), found = List<Text>()
  for weight in weights { common = common.gcd(weight) }
  for at, weight in weights {
    if weight.is_zero() { continue }
    reduced = weight.div_rem(common) else panic("some weight isn't 0")
    found.push("{book.items[at].name}={reduced.quotient}")
  }

  found.sorted().join(" ")
}

const pantry = "ingredient A\ningredient B\ningredient Wet\nloss 50%\n"

test "an inner blend is scaled to the amount that's used" {
  expect proportions("{pantry}blend Top\n10 g A\n10 g Mix\nblend Mix\n1 kg B\n2 kg A") == "A=5 B=1"
}

test "an ingredient is merged across lines and branches" {
  blends = "blend Top\n1 g A\n1 g A\n2 g X\n2 g Y\nblend X\n1 g A\n1 g Y\nblend Y\n1 g A\n2 g B"
  expect proportions("{pantry}{blends}") == "A=2 B=1"
}

test "a loss is applied once, at any depth" {
  expect proportions("{pantry}blend Top\n1 g A\n1 g Wet") == "A=2 Wet=1"
  expect proportions("{pantry}blend Top\n1 g A\n1 g X\nblend X\n3 g Y\nblend Y\n7 g Wet")
    == "A=2 Wet=1"
}

test "2^100 ways down take no longer than 100 blends" {
  var text = "{pantry}blend Top\n1 g Level 0\nblend Level 100\n1 g A\n6 g Wet\n"
  for level in 0..100 {
    text.add("blend Level {level}\n3 g Level {level + 1}\n4 g Level {level + 1}\n")
  }

  expect proportions(text) == "A=1 Wet=3"
}

test "a dried line keeps all its weight, at any depth" {
  expect proportions("{pantry}blend Top\n1 g A\ndried 1 g Wet") == "A=1 Wet=1"
  line = each("1 g X", "dried 1 g X")
  expect proportions("{pantry}blend Top\n1 g A\n{line}\nblend X\ndried 3 g Y\nblend Y\n7 g Wet")
    == "A=1 Wet=1"
}

test "a dried blend is divided by its finished weights" {
  expect proportions("{pantry}blend Top\n1 g A\ndried 3 g X\nblend X\n5 g B\n5 g Wet")
    == "A=1 B=2 Wet=1"
}

test "a plain line scales a blend by the sum of its lines as written" {
  expect proportions("{pantry}blend Top\n1 g A\n4 g X\nblend X\ndried 1 g Wet\n1 g Wet")
    == "A=1 Wet=3"
}

test "a blend may be weighed both ways" {
  expect proportions("{pantry}blend Top\n4 g X\ndried 3 g X\n1 g A\nblend X\n1 g B\n1 g Wet")
    == "A=1 B=4 Wet=2"
}

test "what's weighed out dries to the label's proportions, exactly" (job: Job) {
  if job.error() is not none { return }
  sheets = job.sheets().flat_map(lines => lines).join("\n")
  text = "{sheets}\nblend Top\n1 g mix {job.recipes.size - 1}\n"
  (book, top) = book_with_top(text)
  weighed = weigh_out(book, top)
  var mixed = "{sheets}\nblend Top\n"
  for at, item in book.items {
    if not weighed.plain[at].is_zero() { mixed.add("{weighed.plain[at]} g {item.name}\n") }
    if not weighed.dried[at].is_zero() { mixed.add("dried {weighed.dried[at]} g {item.name}\n") }
  }

  expect proportions(mixed) == proportions(text)
}
