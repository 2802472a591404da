// A slow model of the whole command, which main.tests compares with the real one. It writes drawn
// recipes out as sheets, and works out their label or batch sheet by following every way down, in
// plain fractions. It calls none of the program's code.
import big { Nat }

data Fraction { top: Nat, bottom: Nat }

fn fraction(top: Int, bottom: Int) -> Fraction {
  Fraction { top: Nat.from_u64(u64(top)), bottom: Nat.from_u64(u64(bottom)) }
}

fn reduced(top: Nat, bottom: Nat) -> Fraction {
  common = top.gcd(bottom)
  Fraction { top: quotient(top, common), bottom: quotient(bottom, common) }
}

fn quotient(top: Nat, bottom: Nat) -> Nat {
  (top.div_rem(bottom) else panic("no fraction is over 0")).quotient
}

fn Fraction.times(self, other: Fraction) -> Fraction {
  reduced(@top.mul(other.top), @bottom.mul(other.bottom))
}

fn Fraction.over(self, other: Fraction) -> Fraction {
  @times(Fraction { top: other.bottom, bottom: other.top })
}

fn Fraction.plus(self, other: Fraction) -> Fraction {
  reduced(@top.mul(other.bottom).add(other.top.mul(@bottom)), @bottom.mul(other.bottom))
}

fn sum_of(fractions: [Fraction]) -> Fraction {
  var sum = fraction(0, 1)
  for next in fractions { sum = sum.plus(next) }
  sum
}

fn Fraction.is_below(self, other: Fraction) -> Bool {
  @top.mul(other.bottom).compare(other.top.mul(@bottom)) < 0
}

fn Fraction.floor(self) -> Int {
  Int(quotient(@top, @bottom).to_u64() else panic("only shares are rounded"))
}

const million = 1_000_000

// Writes a count of millionths as a decimal, such as "2.5".
fn decimal_text(millionths: Int) -> Text {
  var text = "{millionths / million}.{(millionths % million).zero_pad(6)}"
  while text.ends_with("0") { _ = text.pop() }
  text.trim_suffix(".")
}

// There are few names, so that branches often meet.
table Raw | title: Str   | usual_loss: Int | allergens: Str {
  almond  | "almond"     | 0               | "NUTS,\u{200c}MILK"
  apple   | "Apple bits" | 80              | ""
  fudge   | "fudge"      | 50              | "SO\u{200d}Y,MILK\u{200d}"
  rum     | "Rum"        | 100             | "SULPHITES,MILK"
  tea     | "tea no. 5"  | 0               | ""
  yogurt  | "YOGURT"     | 7               | "MILK"
}

// Label names often meet too: each other, in two spellings, an ingredient's name and a blend's.
table Alias | title: Str          | written: Str {
  black     | "Black tea"         | "Black tea"
  shouted   | "BLACK TEA"         | " BLACK \t TEA "
  fudge     | "Fudge"             | "Fudge"
  rum       | "Rum"               | "Rum"
  mix       | "mix 0"             | "mix 0"
  zest      | "zest of an orange" | "zest of an orange"
}

table Unit | milligrams: Int {
  mg       | 1
  g        | 1_000
  kg       | 1_000_000
}

type Grams = Int where 1 <= it <= 12
type Millionths = Int where 1 <= it <= 2_000 * million
type WholePercent = Int where 0 <= it <= 100
type FinePercent = Int where 0 <= it <= 100 * million  // in millionths of a percent

// A few whole grams, in whichever unit, make weights that often tie.
type Amount = grams(Grams) | fine(Millionths)

// `inner` picks one of the earlier blends. It counts back, so that small numbers nest deeply. The
// first blend has none, and uses `raw`.
data Line { amount: Amount, unit: Unit, raw: Raw, inner: u8?, wants_dried: Bool }

// The number that's written before a unit, in millionths.
fn Amount.number(self, unit: Unit) -> Int {
  match self {
    :grams(grams) => grams * 1_000 * million / unit.milligrams
    :fine(millionths) => millionths
  }
}

fn Line.number(self) -> Int { @amount.number(@unit) }

fn Line.weight(self) -> Int { @number() * @unit.milligrams }

fn Line.blend(self, outer: Int) -> Int? {
  if outer == 0 { none } else { outer - 1 - Int(try @inner) % outer }
}

type Sheet = Int where 0 <= it <= 2
type Lines = List<Line> where 1 <= it.size <= 4
data Recipe { lines: Lines, sheet: Sheet }
pub const max_recipes = 5
type Recipes = List<Recipe> where 1 <= it.size <= max_recipes
data Stock { loss: FinePercent?, alias: Alias?, alias_line: u8, sheet: Sheet }

// The last two are as close to an ingredient's share as a cutoff can be written.
type Cutoff = whole(WholePercent) | fine(FinePercent) | just_keeps(Raw) | just_drops(Raw)

// Which of the lines that want to be dried are. `careful` leaves out those that would be mistakes.
type Drying = careful | careless | no_lines

// The label that's asked for is the last recipe's.
pub data Job { recipes: Recipes, stock: [Stock; 6], cutoff: Cutoff, drying: Drying, has_crlf: Bool }

fn Job.top(self) -> Int { @recipes.size - 1 }

fn Job.loss(self, raw: Raw) -> Int { @stock[Int(raw)].loss else raw.usual_loss * million }

// What the label calls an ingredient.
fn Job.name(self, raw: Raw) -> Str { @stock[Int(raw)].alias?.title else raw.title }

pub fn Job.without_label_lines(self) -> Job {
  var bare = self
  for edit stock in bare.stock { stock.alias = none }
  bare
}

// Returns every ingredient in what a line of the blend `outer` names.
fn Job.raws_in(self, outer: Int, line: Line) -> List<Raw> {
  inner = line.blend(outer) else return [line.raw]
  @recipes[inner].lines.flat_map(inner_line => @raws_in(inner, inner_line))
}

fn Job.dries_away(self, outer: Int, line: Line) -> Bool {
  @raws_in(outer, line).all(raw => @loss(raw) == 100 * million)
}

fn Job.is_dried(self, outer: Int, line: Line) -> Bool {
  line.wants_dried and match @drying {
    :careful => not @dries_away(outer, line)
    :careless => true
    :no_lines => false
  }
}

// The name of what a line names, as its definition spells it.
fn Line.title(self, outer: Int) -> Text {
  if @blend(outer) is some(inner) { "mix {inner}" } else { "{@raw.title}" }
}

pub const sheet_names: List<Text> = ["a.tea", "b.tea", "c.tea"]

// Returns the lines of each sheet.
pub fn Job.sheets(self) -> List<List<Text>> {
  var sheets = List.filled(sheet_names.size, List<Text>())
  for number, recipe in reverse @recipes {
    edit sheet = sheets[recipe.sheet]
    sheet.push("blend mix {number}")
    for line in recipe.lines {
      name = if line.blend(number) is some(inner) { "Mix  {inner}" } else { "{line.raw.title}" }
      start = if @is_dried(number, line) { " dried " } else { "  " }
      sheet.push("{start}{decimal_text(line.number())} {line.unit.name}\t{name.upper_ascii()}")
    }

    sheet.push("")
  }

  for raw in Raw.all {
    stock = @stock[Int(raw)]
    var lines: List<Text> = ["ingredient {raw.title}", "# allergens celery"]
    if not raw.allergens.is_empty() { lines.push("allergens {raw.allergens.lower_ascii()}") }
    if @loss(raw) > 0 { lines.push("loss {decimal_text(@loss(raw))}%") }
    if stock.alias is some(alias) {
      lines.insert(1 + Int(stock.alias_line) % lines.size, "label {alias.written}")
    }

    sheets[stock.sheet].append(lines)
  }

  sheets
}

pub fn Job.arguments(self) -> Text {
  "'MIX {@top()}' {sheet_names.join(" ")} --cutoff {decimal_text(@cutoff_millionths())}%"
}

// Returns the finished weight of each ingredient in one gram of a blend, as its lines are written.
fn Job.finished_from(self, number: Int) -> List<Fraction> {
  lines = @recipes[number].lines
  total = lines.sum(line => line.weight())
  var sums = List.filled(Raw.all.size, fraction(0, 1))
  for line in lines {
    weights = if line.blend(number) is some(inner) {
      @finished_from(inner)
    } else {
      kept = fraction(100 * million - @loss(line.raw), 100 * million)
      Raw.all.map(raw => if raw == line.raw { kept } else { fraction(0, 1) })
    }

    // A dried line's weights add up to all that's written.
    var scale = fraction(line.weight(), total)
    if @is_dried(number, line) { scale = scale.over(sum_of(weights)) }
    for at, weight in weights { sums[at] = sums[at].plus(weight.times(scale)) }
  }

  sums
}

// Returns the share of each name that's left after drying, heaviest first and then by name. Each is
// spelled as it first is on the sheets.
fn Job.shares(self) -> List<(Text, Fraction)> {
  weights = @finished_from(@top())
  left = Raw.all.filter(raw => not weights[Int(raw)].top.is_zero())
  var finished = List<(Text, Fraction)>()
  for raw in left.sorted_by(raw => @stock[Int(raw)].sheet) {
    alike = left.filter(other => @name(other).equals_no_case_ascii(@name(raw)))
    if not finished.any(pair => pair.0.equals_no_case_ascii(@name(raw))) {
      finished.push((@name(raw), sum_of(alike.map(other => weights[Int(other)]))))
    }
  }

  finished.sort_by(pair => pair.0.lower_ascii())
  finished.sort_with((a, b) => b.1.is_below(a.1))
  finished.map(((name, weight)) => (name, weight.over(sum_of(weights))))
}

fn Job.share_rounded_down(self, raw: Raw) -> Int {
  if @dried_line_error() is not none { return 0 }
  (_, share) = @shares().first_where(pair => pair.0.equals_no_case_ascii(@name(raw))) else return 0
  share.times(fraction(100 * million, 1)).floor()
}

fn Job.cutoff_millionths(self) -> Int {
  match @cutoff {
    :whole(percent) => percent * million
    :fine(millionths) => millionths
    :just_keeps(raw) => @share_rounded_down(raw)
    :just_drops(raw) => min(@share_rounded_down(raw) + 1, 100 * million)
  }
}

fn percentage(share: Fraction) -> Text {
  var tenths = 0
  while not share.is_below(fraction(2 * tenths + 1, 2000)) { tenths += 1 }
  if tenths == 0 { "<0.1%" } else { "{tenths / 10}.{tenths % 10}%" }
}

fn Job.allergens(self) -> Text {
  var allergens = Set<Text>()
  for raw in @recipes[@top()].lines.flat_map(line => @raws_in(@top(), line)) {
    if raw.allergens.is_empty() { continue }
    for allergen in raw.allergens.split(',') { allergens.add(allergen) }
  }

  all = allergens.keys().sorted()
  firsts = all.filter(one => not all.any(other => other < one and unjoined(other) == unjoined(one)))
  if firsts.is_empty() { "none declared" } else { firsts.join(", ") }
}

fn unjoined(allergen: Str) -> Text { allergen.replace("\u{200c}", "").replace("\u{200d}", "") }

// The job mustn't have an error.
pub fn Job.label(self) -> Text {
  (shares, cutoff) = (@shares(), @cutoff_millionths())
  rows = shares
    .filter(((_, share)) => not share.is_below(fraction(cutoff, 100 * million)))
    .map(((name, share)) => (name, percentage(share)))
  name_width = rows.map(row => row.0.size).max() else 0
  share_width = rows.map(row => row.1.size).max() else 0
  var text = "mix {@top()}\n\nIngredients, by dried weight:\n"
  for (name, share) in rows {
    text.add("  {name.pad_end(name_width)}  {share.pad_start(share_width)}\n")
  }

  if rows.size < shares.size {
    text.add("Ingredients below {decimal_text(cutoff)}% are not listed.\n")
  }

  "{text}\nAllergens: {@allergens()}\n"
}

// The weight that `--batch` asks for.
pub data Order { amount: Amount, unit: Unit, is_spaced: Bool }

fn Order.number_text(self) -> Text { decimal_text(@amount.number(@unit)) }

pub fn Order.argument(self) -> Text {
  "--batch '{@number_text()}{if @is_spaced { " " } else { "" }}{@unit.name}'"
}

data Weighing { name: Text, is_dried: Bool, nanograms: Fraction }

// Adds what it takes to make some nanograms of a blend, as its lines are written.
fn Job.weigh(self, edit rows: List<Weighing>, number: Int, whole: Fraction) {
  lines = @recipes[number].lines
  for line in lines {
    nanograms = whole.times(fraction(line.weight(), lines.sum(other => other.weight())))
    (name, is_dried) = (line.title(number), @is_dried(number, line))
    if not is_dried and line.blend(number) is some(inner) {
      @weigh(edit rows, inner, nanograms)
    } else if rows.find_where(row => row.name == name and row.is_dried == is_dried) is some(at) {
      rows[at].nanograms = rows[at].nanograms.plus(nanograms)
    } else {
      rows.push(Weighing { name, is_dried, nanograms })
    }
  }
}

fn Weighing.comes_before(self, other: Weighing) -> Bool {
  if other.nanograms.is_below(@nanograms) { return true }
  if @nanograms.is_below(other.nanograms) { return false }
  (@name.lower_ascii(), @is_dried) < (other.name.lower_ascii(), other.is_dried)
}

fn Weighing.grams_rounded_up(self) -> Text {
  hundredths = @nanograms.over(fraction(10 * million, 1))
  var whole = quotient(hundredths.top, hundredths.bottom)
  if whole.mul(hundredths.bottom) != hundredths.top { whole = whole.add(Nat.from_u64(1)) }
  digits = whole.decimal().pad_start(3, '0')
  "{digits[..digits.size - 2]}.{digits[digits.size - 2..]}"
}

// The job mustn't have an error. How much the blend loses comes from the weights on its label.
pub fn Job.batch_sheet(self, order: Order) -> Text {
  wanted = fraction(order.amount.number(order.unit) * order.unit.milligrams, 1)
  var rows = List<Weighing>()
  @weigh(edit rows, @top(), wanted.over(sum_of(@finished_from(@top()))))
  rows.sort_with((a, b) => a.comes_before(b))

  name_width = rows.map(row => row.name.size).max() else 0
  grams_width = rows.map(row => row.grams_rounded_up().size).max() else 0
  amount = "{order.number_text()} {order.unit.name}"
  var text = "mix {@top()}\n\nTo make {amount} after drying, weigh out:\n"
  for row in rows {
    text.add("  {row.name.pad_end(name_width)}  {row.grams_rounded_up().pad_start(grams_width)} g")
    text.add(if row.is_dried { " dried\n" } else { "\n" })
  }

  "{text}\nAllergens: {@allergens()}\n"
}

fn nothing_left(sheet: Sheet, line: Int, name: Str) -> Text {
  "{sheet_names[sheet]}:{line}: nothing is left of \"{name}\" after drying\n"
}

// The error for the first dried line of which nothing is left.
fn Job.dried_line_error(self) -> Text? {
  for sheet, lines in @sheets() {
    for number, recipe in reverse @recipes {
      heading = lines.find("blend mix {number}") else continue
      for at, line in recipe.lines {
        if @is_dried(number, line) and @dries_away(number, line) {
          return nothing_left(Sheet(sheet), heading + at + 2, line.title(number))
        }
      }
    }
  }

  none
}

// The last recipe is the first on its sheet.
pub fn Job.error(self) -> Text? {
  if @dried_line_error() is some(error) { return error }
  if @shares().is_empty() { nothing_left(@recipes[@top()].sheet, 1, "mix {@top()}") } else { none }
}
