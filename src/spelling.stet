// How a blender's words are compared and checked. Other modules' claims call these functions too,
// so a slip here would change both. `tidy` has claims of its own, and the rest take a test.
import unicode

// Two names are the same if their keys are. A name that can't be seen has an empty key.
pub fn key(name: Str) -> Text { unicode.name_key(tidy(name, keeps_joiners: false)) }

pub spec fn characters_of(text: Str) -> [Char] { text.chars.remaining() }

pub spec fn visible_in(characters: [Char]) -> [Char] {
  characters.filter(
    character => not character.is_space() and not unicode.is_default_ignorable(character)
  )
}

spec fn kept_in(characters: [Char], keeps_joiners: Bool) -> [Char] {
  characters.filter(character => {
    not unicode.is_default_ignorable(character)
      or (keeps_joiners and Int(character) is 0x200c | 0x200d)
  })
}

spec fn ends_with_space(characters: [Char]) -> Bool {
  characters.last() is some(last) and last.is_space()
}

// The same words, with one plain space wherever there was any between two of them.
spec fn single_spaced(characters: [Char]) -> [Char] {
  last = characters.last() else return []
  before = characters[..characters.size - 1]
  if last.is_space() { return single_spaced(before) }
  is_new_word = ends_with_space(before) and single_spaced(before).size > 0
  single_spaced(before) + if is_new_word { [' ', last] } else { [last] }
}

// Drops what can't be seen, such as the zero-width spaces and soft hyphens in pasted text, and puts
// single spaces between the words. Text that's to be printed keeps its joiners, since Persian and
// Sinhala, among others, are misspelled without them.
pub fn tidy(text: Str, keeps_joiners: Bool) -> Text {
  // Nothing visible is lost, added or moved.
  claim visible_in(characters_of(result)) == visible_in(characters_of(text))

  // Words are neither joined nor split, and no joiner is lost if they're to be kept.
  claim characters_of(result) == single_spaced(kept_in(characters_of(text), keeps_joiners))

  // This doesn't use `unicode.words`, since a proof can't tell what that returns.
  var tidied = "", follows_space = false
  tidied.reserve(text.size)
  spec var done = List<Char>()
  for character in text.chars {
    invariant done + characters_of(_rest) == characters_of(text)
    invariant characters_of(tidied) == single_spaced(kept_in(done, keeps_joiners))
    invariant follows_space == ends_with_space(kept_in(done, keeps_joiners))
    invariant visible_in(characters_of(tidied)) == visible_in(done)

    spec done += [character]
    is_kept = keeps_joiners and is_joiner(character)
    if unicode.is_default_ignorable(character) and not is_kept { continue }
    if not character.is_space() {
      if follows_space and not tidied.is_empty() { tidied.push_char(' ') }
      tidied.push_char(character)
    }

    follows_space = character.is_space()
  }

  tidied
}

fn is_joiner(character: Char) -> Bool { character is '\u{200c}' | '\u{200d}' }

pub fn has_joiner(text: Str) -> Bool { not text.is_ascii() and text.chars.any(is_joiner) }

// Two allergens are twins if they're the same without their joiners. A joiner may have kept a space
// from being trimmed, or an accent from its letter. Unlike `key`, this tells µ from a capital mu.
pub fn without_joiners(allergen: Str) -> Text {
  // Nothing that can be seen is lost, so a twin can stand for an allergen.
  claim result == allergen or any tidied: Text {
    characters_of(tidied) == single_spaced(kept_in(characters_of(allergen), false))
      and result == unicode.nfc(tidied)
  }

  if not has_joiner(allergen) { return allergen }
  unicode.nfc(tidy(allergen, keeps_joiners: false))
}

pub spec fn twin_key(allergen: Text) -> [u8] {
  if without_joiners(allergen) returns _ { without_joiners(allergen) } else { allergen }
}

fn is_accent(character: Char) -> Bool { unicode.category(character) is :nonspacing_mark }

// A quick test, which most Greek words fail too.
fn may_have_micro_sign(text: Str) -> Bool {
  not text.is_ascii()
    and text.bytes.any(byte => byte.is_letter())
    and (text.contains("\u{b5}") or text.contains("\u{3bc}"))
}

// Whether a small mu stands just before a letter from a to z, as a reader sees it.
fn is_micro_sign(characters: [Char], at: Int) -> Bool {
  if characters[at] is not '\u{b5}' | '\u{3bc}' { return false }
  after = characters[at + 1..]
  letter = after.find_where(next => not is_joiner(next)) else return false
  after[letter] is 'a'..='z' | 'A'..='Z'
    and not (after[letter + 1..].first_where(next => not is_joiner(next)) is some(mark)
      and is_accent(mark))
}

spec fn is_printed_as(character: Char, piece: Text) -> Bool {
  (unicode.upper("{character}") returns _ and piece == unicode.upper("{character}"))
    or (Int(character) is 0xb5 | 0x3bc and piece == "\u{b5}")
}

// A micro sign stays small, since its capital looks like the M of milligrams.
pub fn capitals(text: Str) -> Text {
  // Each character gives way to its own capitals, in order, and only a small mu may go without.
  claim result == unicode.upper(text) or any pieces: List<Text> {
    result == pieces.join("")
      and pieces.size == characters_of(text).size
      and every at, piece in pieces { is_printed_as(characters_of(text)[at], piece) }
  }

  if not may_have_micro_sign(text) { return unicode.upper(text) }

  characters = text.char_list()
  var pieces = List<Text>()
  for at, character in characters {
    invariant pieces.size == at
    invariant every n, piece in pieces { is_printed_as(characters[n], piece) }

    pieces.push(if is_micro_sign(characters, at) { "\u{b5}" } else { unicode.upper("{character}") })
  }

  pieces.join("")
}

fn is_part_of_word(character: Char) -> Bool { unicode.is_letter(character) or is_accent(character) }

// Takes an allergen's key, and tells whether it begins with words that a reader would apply to all
// the allergens after it.
pub fn begins_with_qualifier(allergen_key: Str) -> Bool {
  (first, rest) = unicode.split_prefix_where(allergen_key, is_part_of_word)
  if first != "free" { return first is "may" | "no" | "trace" | "traces" }

  (_, after_gap) = unicode.split_prefix_where(rest, character => not is_part_of_word(character))
  (second, _) = unicode.split_prefix_where(after_gap, is_part_of_word)
  second == "from"
}

pub fn has_comma_between_digits(text: Str) -> Bool {
  var previous = ' ', follows_digit_and_comma = false
  for character in text.chars {
    if unicode.is_default_ignorable(character) { continue }
    if follows_digit_and_comma and unicode.is_digit(character) { return true }
    follows_digit_and_comma = character == ',' and unicode.is_digit(previous)
    previous = character
  }

  false
}
