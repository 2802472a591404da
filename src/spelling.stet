// Questions about how a blender has written something. The claims call these too, so a slip here
// would change both, and only tests can catch it.

const opening_brackets: List<Char> = ['(', '[', '{', '（']
const closing_brackets: List<Char> = [')', ']', '}', '）']

pub fn leaves_bracket_open(text: Str) -> Bool {
  var depth = 0
  for character in text.chars {
    if opening_brackets.has(character) { depth += 1 }
    if closing_brackets.has(character) and depth > 0 { depth -= 1 }
  }

  depth > 0
}

pub fn has_comma_between_digits(text: [u8]) -> Bool {
  for at in 1..text.size - 1 {
    if text[at] == ',' and text[at - 1].is_digit() and text[at + 1].is_digit() { return true }
  }

  false
}
