// Checks the brackets in a list of allergens, in any script. The claims in sheet.stet call these
// functions too, so they're only tested.
import unicode

// A pair goes by its opening bracket, in its usual width.
data Bracket { pair: Char, is_opening: Bool }

// Unicode counts these among its opening and closing punctuation.
fn is_quotation_mark(character: Char) -> Bool {
  character is '\u{201a}' | '\u{201e}' | '\u{2e42}' | '\u{301d}'..='\u{301f}'
}

// Most closing brackets come just after their opening ones.
table opening_for(closing: Char) -> Char {
  ']'        => '['
  '}'        => '{'
  '\u{298e}' => '\u{298f}'
  '\u{2990}' => '\u{298d}'
  '\u{fd3e}' => '\u{fd3f}'
  else       => Char.of(u32(Int(closing) - 1)) else panic("a character comes before each bracket")
}

// The commonest characters are settled without Unicode's tables, for speed.
inline fn bracket_of(character: Char) -> Bracket? {
  match character {
    '(' | '（' => Bracket { pair: '(', is_opening: true }
    ')' | '）' => Bracket { pair: '(', is_opening: false }
    '[' | ']' | '{' | '}' | '\u{80}'..='\u{10ffff}' => look_up(character)
    else => none
  }
}

fn look_up(character: Char) -> Bracket? {
  category = unicode.category(character)
  if category is not :open_punctuation | :close_punctuation or is_quotation_mark(character) {
    return none
  }

  usual = if Int(character) < 128 { character } else { unicode.nfkc("{character}").char_list()[0] }
  is_opening = category is :open_punctuation
  Bracket { pair: if is_opening { usual } else { opening_for(usual) }, is_opening }
}

// Round, square and curly brackets may close one another. Any other needs its own partner.
pub fn leaves_one_open(allergen: Str) -> Bool {
  var common_depth = 0, depths = Map<Char, Int>()
  for character in allergen.chars {
    bracket = bracket_of(character) else continue
    edit depth = if bracket.pair is '(' | '[' | '{' {
      common_depth
    } else {
      depths.get_or_insert(bracket.pair, 0)
    }

    if bracket.is_opening { depth += 1 } else if depth > 0 { depth -= 1 }
  }

  common_depth > 0 or depths.any((_, depth) => depth > 0)
}

// Whether a comma stands between a bracket and its own partner. That can be so when none seems to
// be left open, as in "[a) almond, b) pecan]".
pub fn enclose_comma(list: Str) -> Bool {
  if not list.has(',') { return false }

  // For each bracket that's open, this has the number of commas before it.
  var open = Map<Char, List<Int>>(), commas = 0
  for character in list.chars {
    if character == ',' { commas += 1 }
    bracket = bracket_of(character) else continue
    edit starts = open.get_or_insert(bracket.pair, [])
    if bracket.is_opening {
      starts.push(commas)
    } else if starts.pop() is some(start) and start < commas {
      return true
    }
  }

  false
}
