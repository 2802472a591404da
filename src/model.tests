// A slow model of the whole command, which main.tests compares with the real one. It writes drawn
// recipes out as sheets, and works out their label by following every way down, in plain fractions.
// It calls none of the program's code.
import big { Nat }

data Fraction { top: Nat, bottom: Nat }

fn fraction(top: Int, bottom: Int) -> Fraction {
  Fraction { top: Nat.from_u64(u64(top)), bottom: Nat.from_u64(u64(bottom)) }
}

fn Fraction.times(self, other: Fraction) -> Fraction {
  Fraction { top: @top.mul(other.top), bottom: @bottom.mul(other.bottom) }
}

fn Fraction.over(self, other: Fraction) -> Fraction {
  @times(Fraction { top: other.bottom, bottom: other.top })
}

fn Fraction.plus(self, other: Fraction) -> Fraction {
  top = @top.mul(other.bottom).add(other.top.mul(@bottom))
  Fraction { top, bottom: @bottom.mul(other.bottom) }
}

fn Fraction.is_below(self, other: Fraction) -> Bool {
  @top.mul(other.bottom).compare(other.top.mul(@bottom)) < 0
}

fn Fraction.floor(self) -> Int {
  division = @top.div_rem(@bottom) else panic("no fraction is over 0")
  Int(division.quotient.to_u64() else panic("only shares are rounded"))
}

const million = 1_000_000

// Writes a count of millionths as a decimal, such as "2.5".
fn decimal_text(millionths: Int) -> Text {
  var text = "{millionths / million}.{(millionths % million).zero_pad(6)}"
  while text.ends_with("0") { _ = text.pop() }
  text.trim_suffix(".")
}

// There are few names, so that branches often meet. They're in the order that breaks a tie.
table Raw | title: Str   | usual_loss: Int | allergens: Str {
  almond  | "almond"     | 0               | "NUTS"
  apple   | "Apple bits" | 80              | ""
  fudge   | "fudge"      | 50              | "SOY,MILK"
  rum     | "Rum"        | 100             | "SULPHITES"
  tea     | "tea no. 5"  | 0               | ""
  yogurt  | "YOGURT"     | 7               | "MILK"
}

table Unit | milligrams: Int {
  mg       | 1
  g        | 1_000
  kg       | 1_000_000
}

type Grams = Int where 1 <= it <= 12
type Millionths = Int where 1 <= it <= 2_000 * million
type WholePercent = Int where 0 <= it <= 100
type FinePercent = Int where 0 <= it <= 100 * million  // in millionths of a percent

// A few whole grams, in whichever unit, make weights that often tie.
type Amount = grams(Grams) | fine(Millionths)

// `inner` picks one of the earlier blends. It counts back, so that small numbers nest deeply. The
// first blend has none, and uses `raw`.
data Line { amount: Amount, unit: Unit, raw: Raw, inner: u8? }

// The number that's written before the line's unit, in millionths.
fn Line.number(self) -> Int {
  match @amount {
    :grams(grams) => grams * 1_000 * million / @unit.milligrams
    :fine(millionths) => millionths
  }
}

fn Line.weight(self) -> Int { @number() * @unit.milligrams }

fn Line.blend(self, outer: Int) -> Int? {
  if outer == 0 { none } else { outer - 1 - Int(try @inner) % outer }
}

type Sheet = Int where 0 <= it <= 2
type Lines = List<Line> where 1 <= it.size <= 4
data Recipe { lines: Lines, sheet: Sheet }
pub const max_recipes = 5
type Recipes = List<Recipe> where 1 <= it.size <= max_recipes
data Stock { loss: FinePercent?, sheet: Sheet }

// The last two are as close to an ingredient's share as a cutoff can be written.
type Cutoff = whole(WholePercent) | fine(FinePercent) | just_keeps(Raw) | just_drops(Raw)

// The label that's asked for is the last recipe's.
pub data Job { recipes: Recipes, stock: [Stock; 6], cutoff: Cutoff, has_crlf: Bool }

fn Job.top(self) -> Int { @recipes.size - 1 }

fn Job.loss(self, raw: Raw) -> Int { @stock[Int(raw)].loss else raw.usual_loss * million }

pub const sheet_names: List<Text> = ["a.tea", "b.tea", "c.tea"]

// Returns the lines of each sheet.
pub fn Job.sheets(self) -> List<List<Text>> {
  var sheets = List.filled(sheet_names.size, List<Text>())
  for number, recipe in reverse @recipes {
    edit sheet = sheets[recipe.sheet]
    sheet.push("blend mix {number}")
    for line in recipe.lines {
      name = if line.blend(number) is some(inner) { "Mix  {inner}" } else { "{line.raw.title}" }
      sheet.push("  {decimal_text(line.number())} {line.unit.name}\t{name.upper_ascii()}")
    }

    sheet.push("")
  }

  for raw in Raw.all {
    edit sheet = sheets[@stock[Int(raw)].sheet]
    sheet.push("ingredient {raw.title}")
    sheet.push("# allergens celery")
    if not raw.allergens.is_empty() { sheet.push("allergens {raw.allergens.lower_ascii()}") }
    if @loss(raw) > 0 { sheet.push("loss {decimal_text(@loss(raw))}%") }
  }

  sheets
}

pub fn Job.arguments(self) -> Text {
  "'MIX {@top()}' {sheet_names.join(" ")} --cutoff {decimal_text(@cutoff_millionths())}%"
}

// Returns the part of a blend that's `raw`, before drying.
fn Job.part_of(self, number: Int, raw: Raw) -> Fraction {
  lines = @recipes[number].lines
  var sum = fraction(0, 1)
  for line in lines {
    if line.blend(number) is some(inner) {
      sum = sum.plus(@part_of(inner, raw).times(fraction(line.weight(), 1)))
    } else if line.raw == raw {
      sum = sum.plus(fraction(line.weight(), 1))
    }
  }

  sum.over(fraction(lines.sum(line => line.weight()), 1))
}

// Returns the share of each ingredient that's left after drying, heaviest first.
fn Job.shares(self) -> List<(Raw, Fraction)> {
  var dried = List<(Raw, Fraction)>(), total = fraction(0, 1)
  for raw in Raw.all {
    weight = @part_of(@top(), raw).times(fraction(100 * million - @loss(raw), 100 * million))
    total = total.plus(weight)
    if not weight.top.is_zero() { dried.push((raw, weight)) }
  }

  dried.sort_with((a, b) => b.1.is_below(a.1))
  dried.map(((raw, weight)) => (raw, weight.over(total)))
}

fn Job.share_rounded_down(self, raw: Raw) -> Int {
  (_, share) = @shares().first_where(pair => pair.0 == raw) else return 0
  share.times(fraction(100 * million, 1)).floor()
}

fn Job.cutoff_millionths(self) -> Int {
  match @cutoff {
    :whole(percent) => percent * million
    :fine(millionths) => millionths
    :just_keeps(raw) => @share_rounded_down(raw)
    :just_drops(raw) => min(@share_rounded_down(raw) + 1, 100 * million)
  }
}

fn percentage(share: Fraction) -> Text {
  var tenths = 0
  while not share.is_below(fraction(2 * tenths + 1, 2000)) { tenths += 1 }
  if tenths == 0 { "<0.1%" } else { "{tenths / 10}.{tenths % 10}%" }
}

fn Job.allergens(self) -> Text {
  var allergens = Set<Text>()
  for raw in Raw.all {
    if raw.allergens.is_empty() or @part_of(@top(), raw).top.is_zero() { continue }
    for allergen in raw.allergens.split(',') { allergens.add(allergen) }
  }

  if allergens.is_empty() { "none declared" } else { allergens.keys().sorted().join(", ") }
}

// Returns none if the whole blend dries away.
pub fn Job.label(self) -> Text? {
  (shares, cutoff) = (@shares(), @cutoff_millionths())
  if shares.is_empty() { return none }

  rows = shares
    .filter(((_, share)) => not share.is_below(fraction(cutoff, 100 * million)))
    .map(((raw, share)) => (raw.title, percentage(share)))
  name_width = rows.map(row => row.0.size).max() else 0
  share_width = rows.map(row => row.1.size).max() else 0
  var text = "mix {@top()}\n\nIngredients, by dried weight:\n"
  for (name, share) in rows {
    text.add("  {name.pad_end(name_width)}  {share.pad_start(share_width)}\n")
  }

  if rows.size < shares.size {
    text.add("Ingredients below {decimal_text(cutoff)}% are not listed.\n")
  }

  "{text}\nAllergens: {@allergens()}\n"
}

// The error for a blend that dries away. The last recipe is the first on its sheet.
pub fn Job.nothing_left(self) -> Text {
  "{sheet_names[@recipes[@top()].sheet]}:1: nothing is left of \"mix {@top()}\" after drying\n"
}
