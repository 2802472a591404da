// How a blender's words are compared and checked. The claims call these functions too, so a slip
// here would change both, and it takes a test to catch it.
import unicode

// Two names are the same if their keys are. A name that can't be seen has an empty key.
pub fn key(name: Str) -> Text { unicode.name_key(tidy(name, keeps_joiners: false)) }

// Drops what can't be seen, such as the zero-width spaces and soft hyphens in pasted text, and puts
// single spaces between the words. Text that's to be printed keeps its joiners, since Persian and
// Sinhala, among others, are misspelled without them.
pub fn tidy(text: Str, keeps_joiners: Bool) -> Text {
  var kept = ""
  for character in text.chars {
    is_joiner = character is '\u{200c}' | '\u{200d}'
    if not unicode.is_default_ignorable(character) or (keeps_joiners and is_joiner) {
      kept.push_char(character)
    }
  }

  unicode.words(kept).join(" ")
}

const opening_brackets: List<Char> = ['(', '[', '{', '（']
const closing_brackets: List<Char> = [')', ']', '}', '）']

pub fn leaves_bracket_open(text: Str) -> Bool {
  var depth = 0
  for character in text.chars {
    if opening_brackets.has(character) { depth += 1 }
    if closing_brackets.has(character) and depth > 0 { depth -= 1 }
  }

  depth > 0
}

pub fn has_comma_between_digits(text: Str) -> Bool {
  seen = tidy(text, keeps_joiners: false)
  for at in 1..seen.size - 1 {
    if seen[at] == ',' and seen[at - 1].is_digit() and seen[at + 1].is_digit() { return true }
  }

  false
}
