// What the lines of a sheet mean, and which of them are mistakes, for the claims in sheet.stet and
// allergen_text.stet. None of this runs, and none of it may call the parsers that it judges.
import unicode
import ./allergen_text
import ./naming { key_of }
import ./numbers { percent_in, weight_in }
import ./spelling { characters_of, visible_in }

// It's none if the line isn't UTF-8. A proof's lists may be longer than any real one, so the specs
// here test a size before they call a library.
pub spec fn text_of(line: [u8]) -> Str? {
  if line.size > Size.max_items() { return none }
  (if line.ends_with("\r") { line[..line.size - 1] } else { line }).utf8()
}

pub spec fn words_on(line: [u8]) -> [Str] {
  opaque

  if text_of(line) is some(text) and unicode.words(text) returns _ {
    unicode.words(text)
  } else {
    []
  }
}

// The rest of a line, from one of its words on, with single spaces.
pub spec fn words_from(line: [u8], start: Int) -> [u8] {
  words = words_on(line)
  if 0 <= start <= words.size { words[start..].join(" ") } else { [] }
}

// What can be seen of a word of a comment, after any `#` signs. All of ASCII can be seen.
pub spec fn uncommented(word: Str) -> [u8] {
  if word.size > Size.max_items() { return [] }
  is_tidied = not word.is_ascii() and spelling.tidy(word, false) returns _
  seen = if is_tidied { spelling.tidy(word, false).bytes } else { word.bytes }
  seen[seen.find_where(byte => byte != '#') else seen.size..]
}

pub spec fn starts_as_heading(comment: [Str]) -> Bool {
  any n, word in comment {
    (uncommented(word) == "ingredient" or uncommented(word) == "blend")
      and every earlier in 0..n { uncommented(comment[earlier]).is_empty() }
  }
}

pub spec type Kind =
  | blank
  | ingredient
  | blend
  | commented_heading
  | label
  | loss
  | allergens
  | portion

pub spec fn kind_of(line: [u8]) -> Kind {
  opaque

  first = words_on(line).first() else return :blank
  if first.starts_with("#") {
    return if starts_as_heading(words_on(line)) { :commented_heading } else { :blank }
  }

  if first == "ingredient" { return :ingredient }
  if first == "blend" { return :blend }
  if first == "label" { return :label }
  if first == "loss" { return :loss }
  if first == "allergens" { :allergens } else { :portion }
}

// An allergen as the label prints it.
pub spec fn in_capitals(written: [u8]) -> [u8] {
  if written.size <= Size.max_items()
      and written.utf8() is some(text)
      and spelling.tidy(text, true) returns _
      and allergen_text.capitals(spelling.tidy(text, true)) returns _
      and unicode.nfc(allergen_text.capitals(spelling.tidy(text, true))) returns _ {
    unicode.nfc(allergen_text.capitals(spelling.tidy(text, true)))
  } else {
    []
  }
}

// Whether an allergen is the capitals of a text that has just the visible characters that were
// written, in the same order. This doesn't depend on how the parser tidies it.
pub spec fn is_kept_whole(written: [u8], allergen: [u8]) -> Bool {
  written.size <= Size.max_items() and written.utf8() is some(text) and any tidied: Text {
    visible_in(characters_of(tidied)) == visible_in(characters_of(text))
      and allergen_text.capitals(tidied) returns _
      and unicode.nfc(allergen_text.capitals(tidied)) returns _
      and allergen == unicode.nfc(allergen_text.capitals(tidied))
  }
}

pub proof fn keeps_whole(written: [u8]) {
  require in_capitals(written).size > 0
  claim is_kept_whole(written, in_capitals(written))
}

pub spec fn allergens_in(list: [u8]) -> [[u8]] { list.parts(',').map(part => in_capitals(part)) }

pub spec fn is_name(name: [u8]) -> Bool {
  name.size <= Size.max_items() and name.utf8() is some(text) and key_of(text).size > 0
}

pub spec fn is_allergen(allergen: [u8]) -> Bool {
  allergen.size <= Size.max_items()
    and allergen.utf8() is some(text)
    and key_of(text).size > 0
    and key_of(text) != "none"
    and allergen_text.begins_with_qualifier(spelling.key(text)) returns _
    and not allergen_text.begins_with_qualifier(spelling.key(text))
}

pub spec fn is_allergen_list(list: [u8]) -> Bool {
  list.size <= Size.max_items()
    and list.utf8() is some(text)
    and allergen_text.has_comma_between_digits(text) returns _
    and not allergen_text.has_comma_between_digits(text)
    and allergen_text.find_bracket_mistake(text) returns _
    and allergen_text.find_bracket_mistake(text) is none
    and every allergen in allergens_in(list) { is_allergen(allergen) }
}

pub spec fn allergens_on(line: [u8]) -> [[u8]] {
  opaque

  claim kind_of(line) is :allergens or result.is_empty()

  if kind_of(line) is :allergens { allergens_in(words_from(line, 1)) } else { [] }
}

pub spec fn label_names_on(line: [u8]) -> [[u8]] {
  if kind_of(line) is :label { [words_from(line, 1)] } else { [] }
}

pub spec fn loss_on(line: [u8]) -> Int? {
  if kind_of(line) is :loss { percent_in(words_from(line, 1)) } else { none }
}

pub spec fn losses_on(line: [u8]) -> [Int] {
  if loss_on(line) is some(loss) { [loss] } else { [] }
}

pub spec fn starts_with_dried(words: [Str]) -> Bool { words.size > 0 and words[0] == "dried" }

// After any `dried`, a blend's line has a number, a unit and at least one word of a name.
pub spec fn name_start(words: [Str]) -> Int {
  if starts_with_dried(words) { 3 } else { 2 }
}

pub spec fn weight_among(words: [Str]) -> Int? {
  start = name_start(words)
  if words.size > start { weight_in(words[start - 2], words[start - 1]) } else { none }
}

pub spec fn is_printable(text: Str) -> Bool {
  every character in text.chars { character == '\t' or not character.is_unsafe_to_print() }
}

// Whether a line makes sense by itself, wherever it stands.
pub spec fn is_well_formed(line: [u8]) -> Bool {
  opaque

  text = text_of(line) else return false
  is_printable(text) and match kind_of(line) {
    :blank | :commented_heading => true
    :ingredient | :blend | :label => is_name(words_from(line, 1))
    :loss => loss_on(line) is not none
    :allergens => is_allergen_list(words_from(line, 1))
    :portion => weight_among(words_on(line)) is some(weight) and weight > 0
  }
}

// A sheet's lines, without a byte-order mark. The first is at 0, and is called line 1.
pub spec fn lines_of(contents: [u8]) -> [[u8]] {
  (if contents.starts_with("\u{feff}") { contents[3..] } else { contents }).parts('\n')
}

pub spec fn starts_definition(line: [u8]) -> Bool { kind_of(line) is :ingredient | :blend }

pub spec fn is_heading(line: [u8]) -> Bool {
  starts_definition(line) or kind_of(line) is :commented_heading
}

pub spec fn definition_lines(lines: [[u8]], end: Int) -> [Int] {
  range_list(0, end).filter(at => starts_definition(lines.get(at) else []))
}

pub spec fn portion_lines(lines: [[u8]], start: Int, end: Int) -> [Int] {
  range_list(start, end).filter(at => kind_of(lines.get(at) else []) is :portion)
}

// Where the nearest heading above a line is, even if it's commented out.
pub spec fn heading_above(lines: [[u8]], at: Int) -> Int? {
  claim if result is some(heading) { 0 <= heading < at <= lines.size }

  if not 0 < at <= lines.size { return none }
  if is_heading(lines[at - 1]) { at - 1 } else { heading_above(lines, at - 1) }
}

pub spec fn is_under(lines: [[u8]], at: Int, kind: Kind) -> Bool {
  heading_above(lines, at) is some(heading) and kind_of(lines[heading]) == kind
}

// Whether there's a line of some kind between a line and its heading.
pub spec fn follows(lines: [[u8]], at: Int, kind: Kind) -> Bool {
  heading_above(lines, at) is some(heading)
    and any n in heading + 1..at { kind_of(lines[n]) == kind }
}

pub spec fn is_mistake(lines: [[u8]], at: Int) -> Bool {
  if not 0 <= at < lines.size { return false }
  not is_well_formed(lines[at]) or match kind_of(lines[at]) {
    :blank | :ingredient | :blend | :commented_heading => false
    :label => not is_under(lines, at, :ingredient) or follows(lines, at, :label)
    :loss => not is_under(lines, at, :ingredient) or follows(lines, at, :loss)
    :allergens => not is_under(lines, at, :ingredient)
    :portion => not is_under(lines, at, :blend)
  }
}

pub spec fn has_no_mistake_before(lines: [[u8]], end: Int) -> Bool {
  every at in 0..end { not is_mistake(lines, at) }
}
