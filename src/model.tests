// Compares labels with a slow model that follows every way down a recipe, in plain fractions.
import big { Nat }
import ./book
import ./label { Entry }
import ./sheet

data Fraction { top: Nat, bottom: Nat }

fn fraction(top: Int, bottom: Int) -> Fraction {
  Fraction { top: Nat.from_u64(u64(top)), bottom: Nat.from_u64(u64(bottom)) }
}

fn Fraction.times(self, other: Fraction) -> Fraction {
  Fraction { top: @top.mul(other.top), bottom: @bottom.mul(other.bottom) }
}

fn Fraction.plus(self, other: Fraction) -> Fraction {
  top = @top.mul(other.bottom).add(other.top.mul(@bottom))
  Fraction { top, bottom: @bottom.mul(other.bottom) }
}

fn Fraction.is_below(self, other: Fraction) -> Bool {
  @top.mul(other.bottom).compare(other.top.mul(@bottom)) < 0
}

// There are few names and small amounts, so that branches often meet and weights often tie.
table Raw | loss: Int | allergens: Str {
  almond  | 0         | "NUTS"
  apple   | 80        | ""
  fudge   | 50        | "MILK, SOY"
  rum     | 100       | "SULPHITES"
  tea     | 0         | ""
  yogurt  | 7         | "MILK"
}

type Grams = Int where 1 <= it <= 12
type WholePercent = Int where 0 <= it <= 100

// `inner` picks one of the earlier blends. The first blend has none, and uses `raw`.
data Line { grams: Grams, raw: Raw, inner: u8? }
type Recipe = List<Line> where 1 <= it.size <= 4
type Recipes = List<Recipe> where 1 <= it.size <= 5

fn Line.blend(self, outer: Int) -> Int? {
  if outer == 0 { none } else { Int(try @inner) % outer }
}

fn sheet_text(recipes: Recipes) -> Text {
  var text = ""
  for number, recipe in reverse recipes {
    text.add("blend mix {number}\n")
    for line in recipe {
      name = if line.blend(number) is some(inner) { "Mix {inner}" } else { "{line.raw.name}" }
      text.add("{line.grams} g {name}\n")
    }
  }

  for raw in Raw.all {
    text.add("ingredient {raw.name}\nloss {raw.loss}%\n")
    if not raw.allergens.is_empty() { text.add("allergens {raw.allergens}\n") }
  }

  text
}

// Returns the part of a blend that's `raw`, before drying.
fn part_of(recipes: Recipes, number: Int, raw: Raw) -> Fraction {
  total = recipes[number].sum(line => line.grams)
  var sum = fraction(0, 1)
  for line in recipes[number] {
    if line.blend(number) is some(inner) {
      sum = sum.plus(part_of(recipes, inner, raw).times(fraction(line.grams, total)))
    } else if line.raw == raw {
      sum = sum.plus(fraction(line.grams, total))
    }
  }

  sum
}

fn nearest_tenth(share: Fraction) -> Int {
  var tenths = 0
  while not share.is_below(fraction(2 * tenths + 1, 2000)) { tenths += 1 }
  tenths
}

test "a label matches the model's" (recipes: Recipes, cutoff: WholePercent) {
  top = recipes.size - 1
  var dried = List<(Raw, Fraction)>(), total = fraction(0, 1), allergens = Set<Text>()
  for raw in Raw.all {
    part = part_of(recipes, top, raw)
    if part.top.is_zero() { continue }
    for allergen in raw.allergens.split(',') {
      if not allergen.is_empty() { allergens.add(allergen.trim()) }
    }

    weight = part.times(fraction(100 - raw.loss, 100))
    total = total.plus(weight)
    if raw.loss < 100 { dried.push((raw, weight)) }
  }

  linked = book.link(sheet.parse("a.tea", sheet_text(recipes)))
  root = linked.find("mix {top}") else panic("the sheet defines it")
  if dried.is_empty() {
    expect label.make(linked, root, cutoff * 1_000_000) fails sheet.Problem { .. }
    return
  }

  dried.sort_with((a, b) => b.1.is_below(a.1))
  var entries = List<Entry>()
  for (raw, weight) in dried {
    share = weight.times(Fraction { top: total.bottom, bottom: total.top })
    if not share.is_below(fraction(cutoff, 100)) {
      item = linked.find(raw.name) else panic("the sheet defines it")
      entries.push(Entry { item, name: raw.name, share: nearest_tenth(share) })
    }
  }

  expect label.make(linked, root, cutoff * 1_000_000) == label.Label {
    title: "mix {top}",
    entries,
    cutoff: cutoff * 1_000_000,
    is_shortened: entries.size < dried.size,
    allergens: allergens.keys().sorted(),
  }
}
