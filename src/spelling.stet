// How a blender's words are tidied, and which names are the same. Other modules' claims call these
// functions too, so a slip here would change both. `tidy` has claims of its own, and `key` is only
// tested.
import unicode

// Two names are the same if their keys are. A name that can't be seen has an empty key.
pub fn key(name: Str) -> Text { unicode.name_key(tidy(name, keeps_joiners: false)) }

pub spec fn characters_of(text: Str) -> [Char] { text.chars.remaining() }

pub spec fn visible_in(characters: [Char]) -> [Char] {
  characters.filter(
    character => not character.is_space() and not unicode.is_default_ignorable(character)
  )
}

pub spec fn kept_in(characters: [Char], keeps_joiners: Bool) -> [Char] {
  characters.filter(character => {
    not unicode.is_default_ignorable(character)
      or (keeps_joiners and Int(character) is 0x200c | 0x200d)
  })
}

spec fn ends_with_space(characters: [Char]) -> Bool {
  characters.last() is some(last) and last.is_space()
}

// The same words, with one plain space wherever there was any between two of them.
pub spec fn single_spaced(characters: [Char]) -> [Char] {
  last = characters.last() else return []
  before = characters[..characters.size - 1]
  if last.is_space() { return single_spaced(before) }
  is_new_word = ends_with_space(before) and single_spaced(before).size > 0
  single_spaced(before) + if is_new_word { [' ', last] } else { [last] }
}

// Drops what can't be seen, such as the zero-width spaces and soft hyphens in pasted text, and puts
// single spaces between the words. Text that's to be printed keeps its joiners, since Persian and
// Sinhala, among others, are misspelled without them.
pub fn tidy(text: Str, keeps_joiners: Bool) -> Text {
  // Nothing visible is lost, added or moved.
  claim visible_in(characters_of(result)) == visible_in(characters_of(text))

  // Words are neither joined nor split, and no joiner is lost if they're to be kept.
  claim characters_of(result) == single_spaced(kept_in(characters_of(text), keeps_joiners))

  // This doesn't use `unicode.words`, since a proof can't tell what that returns.
  var tidied = "", follows_space = false
  tidied.reserve(text.size)
  spec var done = List<Char>()
  for character in text.chars {
    invariant done + characters_of(_rest) == characters_of(text)
    invariant characters_of(tidied) == single_spaced(kept_in(done, keeps_joiners))
    invariant follows_space == ends_with_space(kept_in(done, keeps_joiners))
    invariant visible_in(characters_of(tidied)) == visible_in(done)

    spec done += [character]
    is_kept = keeps_joiners and is_joiner(character)
    if unicode.is_default_ignorable(character) and not is_kept { continue }
    if not character.is_space() {
      if follows_space and not tidied.is_empty() { tidied.push_char(' ') }
      tidied.push_char(character)
    }

    follows_space = character.is_space()
  }

  tidied
}

pub fn is_joiner(character: Char) -> Bool { character is '\u{200c}' | '\u{200d}' }
