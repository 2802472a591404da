// Reads one sheet into its definitions. Names aren't looked up here, since they may be defined
// further down or on another sheet.
part proofs/sheet

import big { Nat }
import unicode
import ./allergen_text
import ./numbers { Percent, hundred_percent }
import ./spelling
import ./syntax { kind_of, words_from, words_on }

pub data Place { file: Text, line: Int }

pub Place is Shown {
  fn text(self) -> Text { "{@file}:{@line}" }
}

// A mistake on a sheet.
pub data Problem { place: Place, message: Text }

pub Problem is Shown {
  fn text(self) -> Text { "{@place}: {@message}" }
}

// `label` is the name that a customer knows it by. It and `loss` are none if no line gives them.
pub data Ingredient { label: Text? = none, loss: Percent? = none, allergens: List<Text> = [] }

// The share of its weight that's left after drying.
pub fn Ingredient.share_left(self) -> Percent { hundred_percent - (@loss else 0) }

// One line of a blend. Its weight is in nanograms, and was taken after drying if `is_dried`.
pub data Portion { name: Text, weight: Nat, is_dried: Bool, place: Place }

pub type Body = ingredient(Ingredient) | blend(List<Portion>)
pub data Definition { name: Text, place: Place, body: Body }

// What a line says, whichever definition it's under.
type Line =
  | blank
  | commented_heading
  | heading(Definition)
  | label(Text)
  | loss(Percent)
  | allergens(List<Text>)
  | portion(Portion)

spec fn label_names_of(raw: Ingredient) -> [[u8]] {
  if raw.label is some(name) { [name.bytes] } else { [] }
}

spec fn losses_of(raw: Ingredient) -> [Int] {
  if raw.loss is some(loss) { [loss] } else { [] }
}

// Each real heading before `end` gives one definition, which has all that's written between it and
// the next.
spec fn is_read_up_to(definitions: [Definition], file: Str, lines: [[u8]], end: Int) -> Bool {
  0 <= end <= lines.size
    and definitions.map(definition => definition.place.line - 1)
      == syntax.definition_lines(lines, end)
    and every n, definition in definitions {
      is_written_on(definition, file, lines, end_of(definitions, n, end))
    }
}

// Where the definition after number `n` starts, or `end` if there's none.
spec fn end_of(definitions: [Definition], n: Int, end: Int) -> Int {
  if 0 <= n + 1 < definitions.size { definitions[n + 1].place.line - 1 } else { end }
}

// Whether a definition says just what its heading does, and the lines from there up to `end`.
spec fn is_written_on(definition: Definition, file: Str, lines: [[u8]], end: Int) -> Bool {
  opaque

  start = definition.place.line
  if not 1 <= start <= end <= lines.size { return false }

  heading = lines[start - 1]
  definition.place.file == file
    and definition.name == words_from(heading, 1)
    and match definition.body {
      :ingredient(raw) => kind_of(heading) is :ingredient
        and label_names_of(raw) == lines[start..end].flat_map(line => syntax.label_names_on(line))
        and raw.allergens == lines[start..end].flat_map(line => syntax.allergens_on(line))
        and losses_of(raw) == lines[start..end].flat_map(line => syntax.losses_on(line))
      :blend(portions) => kind_of(heading) is :blend
        and portions.map(portion => portion.place.line - 1)
          == syntax.portion_lines(lines, start, end)
        and every portion in portions {
          portion.place.file == file
            and start < portion.place.line <= end
            and is_portion_on(portion, lines[portion.place.line - 1])
        }
    }
}

// Whether the ingredient above a line has all the allergens on it.
spec fn keeps_allergens(definitions: [Definition], lines: [[u8]], at: Int) -> Bool {
  if not 0 <= at < lines.size { return false }
  syntax.allergens_on(lines[at]).is_empty() or any definition in definitions {
    syntax.heading_above(lines, at) == definition.place.line - 1
      and definition.body is :ingredient(raw)
      and every allergen in syntax.allergens_on(lines[at]) {
        any kept in raw.allergens { kept == allergen }
      }
  }
}

// If a line is a commented-out heading, the definition above says just what's written up to there.
spec fn stops_at_comment(definitions: [Definition], file: Str, lines: [[u8]], at: Int) -> Bool {
  0 <= at < lines.size and every definition in definitions {
    if kind_of(lines[at]) is :commented_heading
        and syntax.heading_above(lines, at) == definition.place.line - 1 {
      is_written_on(definition, file, lines, at)
    }
  }
}

pub fn parse(file: Str, contents: [u8]) -> List<Definition> {
  spec lines = syntax.lines_of(contents)
  claim succeeds == syntax.has_no_mistake_before(lines, lines.size)
  claim if succeeds { is_read_up_to(result, file, lines, lines.size) }

  // No allergen is dropped, or given to another ingredient.
  claim if succeeds {
    every at in 0..lines.size { keeps_allergens(result, lines, at) }
  }

  // A line under a commented-out heading never changes the ingredient or the blend above it.
  claim if succeeds {
    every at in 0..lines.size { stops_at_comment(result, file, lines, at) }
  }

  // An error points to the first line that's at fault.
  claim if fails problem {
    problem.place.file == file
      and syntax.is_mistake(lines, problem.place.line - 1)
      and syntax.has_no_mistake_before(lines, problem.place.line - 1)
  }

  var reader = Reader {}
  for at, bytes in (contents.strip_prefix("\u{feff}") else contents).split('\n') {
    invariant at <= lines.size and _rest.remaining() == lines[at..]
    invariant reader.has_read(file, lines, at)

    prove bytes == lines[at]
    proof knows_heading(reader, file, lines, at)
    place = Place { file, line: at + 1 }
    line = parse_line(place, bytes)
    spec (before, added) = (reader.definitions, line)
    reader.add(place, line)
    proof after_line(before, reader.definitions, file, lines, at, place, added)
  }

  proof allergens_are_kept(reader.definitions, file, lines)
  proof comments_end_definitions(reader.definitions, file, lines)
  reader.definitions
}

// What the lines so far have said.
data Reader {
  definitions: List<Definition> = [],
  commented_heading: Int? = none,  // the number of the last heading's line, if it's commented out
}

// Fails if the line can't stand under the last heading.
fn Reader.add(edit self, place: Place, take line: Line) {
  if @commented_heading is some(comment) and line is not :blank | :commented_heading | :heading(_) {
    fail under_comment(place, comment)
  }

  match take line {
    :blank => {}
    :commented_heading => @commented_heading = place.line
    :heading(definition) => {
      @definitions.push(definition)
      @commented_heading = none
    }
    :label(name) => {
      edit ingredient = @last_ingredient() else fail misplaced(place, "label")
      if ingredient.label is not none { fail repeated(place, "a label name") }
      ingredient.label = name
    }
    :loss(loss) => {
      edit ingredient = @last_ingredient() else fail misplaced(place, "loss")
      if ingredient.loss is not none { fail repeated(place, "a loss") }
      ingredient.loss = loss
    }
    :allergens(allergens) => {
      edit ingredient = @last_ingredient() else fail misplaced(place, "allergens")
      ingredient.allergens.append(allergens)
    }
    :portion(portion) => {
      edit portions = @last_blend()
        else fail Problem { place, message: "a weight belongs under a `blend` line" }
      portions.push(portion)
    }
  }
}

fn Reader.last_ingredient(self) -> edit Ingredient? {
  :ingredient(ingredient) = edit (try @definitions.last()).body else return none
  ingredient
}

fn Reader.last_blend(self) -> edit List<Portion>? {
  :blend(portions) = edit (try @definitions.last()).body else return none
  portions
}

fn repeated(place: Place, what: Str) -> Problem {
  Problem { place, message: "this ingredient already has {what}" }
}

fn misplaced(place: Place, keyword: Str) -> Problem {
  Problem { place, message: "`{keyword}` belongs under an `ingredient` line" }
}

fn under_comment(place: Place, comment: Int) -> Problem {
  reason = "the comment at line {comment} reads as a commented-out heading"
  Problem { place, message: "this line belongs to nothing, since {reason}" }
}

spec fn is_portion_on(portion: Portion, line: [u8]) -> Bool {
  syntax.weight_among(words_on(line)) == portion.weight.value()
    and portion.is_dried == syntax.starts_with_dried(words_on(line))
    and portion.name == words_from(line, syntax.name_start(words_on(line)))
}

spec fn is_meaning_of(line: Line, place: Place, bytes: [u8]) -> Bool {
  match line {
    :blank => kind_of(bytes) is :blank
    :commented_heading => kind_of(bytes) is :commented_heading
    :heading(definition) => definition.place == place
      and definition.name == words_from(bytes, 1)
      and match definition.body {
        :ingredient(raw) => kind_of(bytes) is :ingredient
          and raw.label is none
          and raw.loss is none
          and raw.allergens.is_empty()
        :blend(portions) => kind_of(bytes) is :blend and portions.is_empty()
      }
    :label(name) => kind_of(bytes) is :label and name == words_from(bytes, 1)
    :loss(loss) => syntax.loss_on(bytes) == loss
    :allergens(allergens) =>
      kind_of(bytes) is :allergens and allergens == syntax.allergens_on(bytes)
    :portion(portion) =>
      kind_of(bytes) is :portion and portion.place == place and is_portion_on(portion, bytes)
  }
}

fn parse_line(place: Place, bytes: [u8]) -> Line {
  claim succeeds == syntax.is_well_formed(bytes)
  claim if fails problem { problem.place == place }
  claim if succeeds { is_meaning_of(result, place, bytes) }

  text = (bytes.strip_suffix("\r") else bytes).utf8()
    else fail Problem { place, message: "this line isn't UTF-8 text" }

  // Comments are tested too. An editor may show a lone CR as a line break, and what looks like an
  // `allergens` line would then be the end of a comment.
  if first_control_character(text) is some(character) {
    code = Int(character).hex(4).upper_ascii()
    fail Problem { place, message: "this line has a control character (U+{code})" }
  }

  words = unicode.words(text)
  first = words.first() else return :blank

  // Only a whole line can be a comment, or "allergens yellow #5, milk" would lose its milk.
  if first.starts_with("#") {
    return if reads_as_heading(words) { :commented_heading } else { :blank }
  }

  rest = words[1..].join(" ")
  match first {
    "ingredient" => parse_heading(place, rest, :ingredient(Ingredient {}))
    "blend" => parse_heading(place, rest, :blend([]))
    "label" => :label(parse_name(place, rest))
    "loss" => :loss(parse_loss(place, rest))
    "allergens" => :allergens(parse_allergens(place, rest))
    else => :portion(parse_portion(place, words))
  }
}

// Takes the words of a comment, whose `#` signs may have spaces among them.
fn reads_as_heading(words: [Str]) -> Bool {
  claim result == syntax.starts_as_heading(words)

  for n, word in words {
    invariant every earlier in 0..n { syntax.uncommented(words[earlier]).is_empty() }

    seen: Str = if word.is_ascii() { word } else { spelling.tidy(word, keeps_joiners: false) }
    start = seen.bytes.find_where(byte => byte != '#') else continue
    return seen[start..] is "ingredient" | "blend"
  }

  false
}

fn first_control_character(text: Str) -> Char? {
  claim (result is none) == syntax.is_printable(text)

  for character in text.chars {
    invariant syntax.is_printable(text) == syntax.is_printable(_rest)

    if character != '\t' and character.is_unsafe_to_print() { return character }
  }

  none
}

fn parse_heading(place: Place, name: Str, take body: Body) -> Line {
  :heading(Definition { name: parse_name(place, name), place, body })
}

fn parse_name(place: Place, text: Str) -> Text {
  if spelling.key(text).is_empty() { fail Problem { place, message: "the name is missing" } }
  text
}

fn parse_loss(place: Place, text: Str) -> Percent {
  numbers.parse_percent(text)
    else fail Problem { place, message: "expected a loss {numbers.percent_hint}" }
}

fn parse_allergens(place: Place, text: Str) -> List<Text> {
  claim if fails problem { problem.place == place }

  allergen_text.parse_list(text) catch mistake { fail Problem { place, message: mistake.message } }
}

const line_hint =
  "expected `ingredient`, `label`, `loss`, `allergens`, `blend` or a line like `20 g Ginger`"

const portion_hint = "expected {numbers.weight_hint}, then a name"

fn parse_portion(place: Place, words: [Str]) -> Portion {
  claim succeeds == (syntax.weight_among(words) is some(weight) and weight > 0)
  claim if succeeds {
    syntax.weight_among(words) == result.weight.value()
      and result.is_dried == syntax.starts_with_dried(words)
      and result.name == words[syntax.name_start(words)..].join(" ")
      and result.place == place
  }

  claim if fails problem { problem.place == place }

  is_dried = words[0] == "dried"
  if not is_dried and not words[0][0].is_digit() { fail Problem { place, message: line_hint } }
  rest = if is_dried { words[1..] } else { words }
  [number, unit, _, ..] = rest else fail Problem { place, message: portion_hint }
  weight = numbers.parse_weight(number, unit) else fail Problem { place, message: portion_hint }
  if weight.is_zero() {
    fail Problem { place, message: "a weight has to be more than 0" }
  }

  Portion { name: rest[2..].join(" "), weight, is_dried, place }
}
