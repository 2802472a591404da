// The rules for an allergen's text: what's refused, how it's printed and which ones are twins.
//
// The specs in syntax.stet call `capitals` and the checks for qualifiers, digits and brackets, so a
// slip in those would change both. `capitals` has a claim of its own, and the checks are only
// tested.
import unicode
import ./spelling { characters_of, is_joiner, kept_in, single_spaced }
import ./syntax

pub table Mistake | message: Str {
  no_name         | "an allergen's name is missing"
  says_none       | "if there are no allergens, leave this line out"
  qualifier       | qualifier_hint
  comma_in_number | "a comma can't stand between digits: write 0.5 or 1000, or put a space after it"
  open_bracket    | brackets_hint
}

const qualifier_hint =
  "an allergen can't begin with `may`, `no`, `trace`, `traces` or `free from`: "
    + "name it first, as in `peanuts (may contain)`"

const brackets_hint =
  "an allergen has to close its brackets before any comma, as in `nuts (almond and pecan)`"

// Allergens are kept in capitals, as the label prints them, so that "Milk" and "milk" are one.
// The label sorts them, so a comma inside one would scatter its pieces among the others, and a
// "may contain" before one would seem to cover those that land after it.
pub fn parse_list(text: Str) -> List<Text> {
  spec written = syntax.allergens_in(text)
  claim succeeds == syntax.is_allergen_list(text)
  claim if succeeds { result == written }

  // Each allergen has all that's visible between its commas, in order, and nothing more.
  claim if succeeds {
    result.size == text.parts(',').size
      and every n, part in text.parts(',') { syntax.is_kept_whole(part, result[n]) }
  }

  if has_comma_between_digits(text) { fail Mistake.comma_in_number }

  bracket_mistake = find_bracket_mistake(text)
  var allergens = List<Text>()
  for word in text.split(',') {
    spec done = written.size - _rest.remaining().size

    invariant 0 <= done and _rest.remaining() == text.parts(',')[done..]
    invariant allergens == written[..done]
    invariant every allergen in allergens { syntax.is_allergen(allergen) }

    allergen = unicode.nfc(capitals(spelling.tidy(word, keeps_joiners: true)))
    prove allergen == written[allergens.size]
    key = spelling.key(allergen)
    if key.is_empty() { fail Mistake.no_name }
    if key == "none" { fail Mistake.says_none }
    if bracket_mistake == allergens.size { break }  // It outranks any later mistake.
    if begins_with_qualifier(key) { fail Mistake.qualifier }

    allergens.push(allergen)
  }

  if bracket_mistake is not none { fail Mistake.open_bracket }

  prove every n, part in text.parts(',') { syntax.is_kept_whole(part, allergens[n]) } by {
    syntax.keeps_whole(part)
  }

  allergens
}

fn is_part_of_word(character: Char) -> Bool { unicode.is_letter(character) or is_accent(character) }

// Takes an allergen's key, and tells whether it begins with words that a reader would apply to all
// the allergens after it.
pub fn begins_with_qualifier(allergen_key: Str) -> Bool {
  (first, rest) = unicode.split_prefix_where(allergen_key, is_part_of_word)
  if first != "free" { return first is "may" | "no" | "trace" | "traces" }

  (_, after_gap) = unicode.split_prefix_where(rest, character => not is_part_of_word(character))
  (second, _) = unicode.split_prefix_where(after_gap, is_part_of_word)
  second == "from"
}

pub fn has_comma_between_digits(text: Str) -> Bool {
  var previous = ' ', follows_digit_and_comma = false
  for character in text.chars {
    if unicode.is_default_ignorable(character) { continue }
    if follows_digit_and_comma and unicode.is_digit(character) { return true }
    follows_digit_and_comma = character == ',' and unicode.is_digit(previous)
    previous = character
  }

  false
}

// A pair goes by its opening bracket, in its usual width.
data Bracket { pair: Char, is_opening: Bool }

// Unicode counts these among its opening and closing punctuation.
fn is_quotation_mark(character: Char) -> Bool {
  character is '\u{201a}' | '\u{201e}' | '\u{2e42}' | '\u{301d}'..='\u{301f}'
}

// Most closing brackets come just after their opening ones.
table opening_for(closing: Char) -> Char {
  ']'        => '['
  '}'        => '{'
  '\u{298e}' => '\u{298f}'
  '\u{2990}' => '\u{298d}'
  '\u{fd3e}' => '\u{fd3f}'
  else       => Char.of(u32(Int(closing) - 1)) else panic("a character comes before each bracket")
}

// The commonest characters are settled without Unicode's tables, for speed.
inline fn bracket_of(character: Char) -> Bracket? {
  match character {
    '(' | '（' => Bracket { pair: '(', is_opening: true }
    ')' | '）' => Bracket { pair: '(', is_opening: false }
    '[' | ']' | '{' | '}' | '\u{80}'..='\u{10ffff}' => look_up(character)
    else => none
  }
}

fn look_up(character: Char) -> Bracket? {
  category = unicode.category(character)
  if category is not :open_punctuation | :close_punctuation or is_quotation_mark(character) {
    return none
  }

  usual = if Int(character) < 128 { character } else { unicode.nfkc("{character}").char_list()[0] }
  is_opening = category is :open_punctuation
  Bracket { pair: if is_opening { usual } else { opening_for(usual) }, is_opening }
}

// Round, square and curly brackets may close one another. Any other needs its own partner.
fn is_common(pair: Char) -> Bool { pair is '(' | '[' | '{' }

// Returns the position of the first allergen that leaves a bracket open. If none does, a comma may
// still stand between partners, as in "[a) almond, b) pecan]", and that counts as past the last.
pub fn find_bracket_mistake(list: Str) -> Int? {
  has_comma = list.has(',')

  // For each bracket that has no partner yet, this has the position of its allergen.
  var waiting = Map<Char, List<Int>>()
  var open_common = 0, spans_comma = false, position = 0
  for allergen in list.split(',') {
    for character in allergen.chars {
      bracket = bracket_of(character) else continue
      if is_common(bracket.pair) {
        if bracket.is_opening { open_common += 1 } else if open_common > 0 { open_common -= 1 }
        if not has_comma { continue }  // Its partner can't matter, and finding it takes time.
      }

      edit starts = waiting.get_or_insert(bracket.pair, [])
      if bracket.is_opening {
        starts.push(position)
      } else if starts.pop() is some(start) and start < position {
        spans_comma = true
      }
    }

    lacks_partner = waiting.any((pair, starts) => not is_common(pair) and not starts.is_empty())
    if open_common > 0 or lacks_partner { return position }
    position += 1
  }

  if spans_comma { position } else { none }
}

fn is_accent(character: Char) -> Bool { unicode.category(character) is :nonspacing_mark }

// A quick test, which most Greek words fail too.
fn may_have_micro_sign(text: Str) -> Bool {
  not text.is_ascii()
    and text.bytes.any(byte => byte.is_letter())
    and (text.contains("\u{b5}") or text.contains("\u{3bc}"))
}

// Whether a small mu stands just before a letter from a to z, as a reader sees it.
fn is_micro_sign(characters: [Char], at: Int) -> Bool {
  if characters[at] is not '\u{b5}' | '\u{3bc}' { return false }
  after = characters[at + 1..]
  letter = after.find_where(next => not is_joiner(next)) else return false
  after[letter] is 'a'..='z' | 'A'..='Z'
    and not (after[letter + 1..].first_where(next => not is_joiner(next)) is some(mark)
      and is_accent(mark))
}

spec fn is_printed_as(character: Char, piece: Text) -> Bool {
  (unicode.upper("{character}") returns _ and piece == unicode.upper("{character}"))
    or (Int(character) is 0xb5 | 0x3bc and piece == "\u{b5}")
}

// A micro sign stays small, since its capital looks like the M of milligrams.
pub fn capitals(text: Str) -> Text {
  // Each character gives way to its own capitals, in order, and only a small mu may go without.
  claim result == unicode.upper(text) or any pieces: List<Text> {
    result == pieces.join("")
      and pieces.size == characters_of(text).size
      and every at, piece in pieces { is_printed_as(characters_of(text)[at], piece) }
  }

  if not may_have_micro_sign(text) { return unicode.upper(text) }

  characters = text.char_list()
  var pieces = List<Text>()
  for at, character in characters {
    invariant pieces.size == at
    invariant every n, piece in pieces { is_printed_as(characters[n], piece) }

    pieces.push(if is_micro_sign(characters, at) { "\u{b5}" } else { unicode.upper("{character}") })
  }

  pieces.join("")
}

fn has_joiner(text: Str) -> Bool { not text.is_ascii() and text.chars.any(is_joiner) }

// Two allergens are twins if they're the same without their joiners. A joiner may have kept a space
// from being trimmed, or an accent from its letter. Unlike a name's key, this tells µ from a
// capital mu.
fn without_joiners(allergen: Str) -> Text {
  // Nothing that can be seen is lost, so a twin can stand for an allergen.
  claim result == allergen or any tidied: Text {
    characters_of(tidied) == single_spaced(kept_in(characters_of(allergen), false))
      and result == unicode.nfc(tidied)
  }

  if not has_joiner(allergen) { return allergen }
  unicode.nfc(spelling.tidy(allergen, keeps_joiners: false))
}

spec fn twin_key(allergen: Text) -> [u8] {
  if without_joiners(allergen) returns _ { without_joiners(allergen) } else { allergen }
}

// Whether a list has an allergen itself, or a twin that sorts before it.
pub spec fn covers(listed: [Text], allergen: Text) -> Bool {
  any twin in listed { twin_key(twin) == twin_key(allergen) and twin <= allergen }
}

pub spec fn is_sorted_without_twins(listed: [Text]) -> Bool {
  (every at in 1..listed.size { listed[at - 1] < listed[at] }) and every at in 0..listed.size {
    every earlier in 0..at { twin_key(listed[earlier]) != twin_key(listed[at]) }
  }
}

pub fn first_of_twins(take sorted: List<Text>) -> List<Text> {
  proved require every at in 1..sorted.size { sorted[at - 1] < sorted[at] }
  claim every allergen in result { (old sorted).has(allergen) }
  claim every allergen in old sorted { covers(result, allergen) }
  claim is_sorted_without_twins(result)

  if not sorted.any(allergen => has_joiner(allergen)) { return sorted }

  var kept = List<Text>(), seen = Set<Text>()
  for at, allergen in sorted {
    invariant every twin in kept { sorted.has(twin) and at > 0 and twin <= sorted[at - 1] }
    invariant every n in 0..at { covers(kept, sorted[n]) }
    invariant every key: Text {
      seen.has(key) == any twin in kept { twin_key(twin) == key }
    }

    invariant is_sorted_without_twins(kept)

    if seen.add(without_joiners(allergen)) { kept.push(allergen) }
  }

  kept
}
