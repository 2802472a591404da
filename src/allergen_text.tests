import ./helpers { allergens_of, error_in, joiners, other_invisibles, with_inserted }
import ./sheet { Place, Problem }

test "an allergen has one spelling" {
  expect allergens_of("allergens Se\u{301}same, sésame") == ["SÉSAME", "SÉSAME"]
}

test "allergens that look the same are the same" (place: u8) {
  invisible = each(other_invisibles)
  expect allergens_of("allergens {with_inserted("se\u{301}same  oil, soy", invisible, place)}")
    == ["SÉSAME OIL", "SOY"]
  expect error_in("ingredient A\nallergens {with_inserted("none", invisible, place)}")
    == "a.tea:2: if there are no allergens, leave this line out"
  expect error_in("ingredient A\nallergens {with_inserted("0,5", invisible, place)}")
    == "a.tea:2: {Mistake.comma_in_number.message}"
}

test "an allergen keeps the joiners that its script is spelled with" {
  word = each("بادام\u{200c}زمینی", "ශ්\u{200d}රී")
  expect allergens_of("allergens {word}") == [word]
}

test "any kind of space may stand around an allergen" {
  expect allergens_of("allergens\u{a0}milk\u{a0},\u{3000}soy\tbean") == ["MILK", "SOY BEAN"]
}

test "a malformed list of allergens is refused" {
  expect error_in("ingredient A\nallergens {each("", "milk,", "milk, , soy")}")
    == "a.tea:2: an allergen's name is missing"
  expect error_in("ingredient A\nallergens None")
    == "a.tea:2: if there are no allergens, leave this line out"
}

test "a qualifier may come after an allergen's name" {
  expect allergens_of("allergens peanuts (may contain), yellow no. 5, gluten-free from oats")
    == ["PEANUTS (MAY CONTAIN)", "YELLOW NO. 5", "GLUTEN-FREE FROM OATS"]
}

test "an open bracket is refused, since the allergens after it would seem to be inside" {
  expect error_in("ingredient A\nallergens {each("nuts (almond", "a) nuts (almond", "a (b (c)")}")
    == "a.tea:2: {brackets_hint}"
}

test "round, square and curly brackets of any width close one another, and no others" {
  expect allergens_of("allergens {each("a (b]", "a （b)", "a [b）", "a ｢b」")}, c (d)").size == 2
  expect error_in("ingredient A\nallergens {each("a (b】", "a 【b)", "a 〔b】")}, c")
    == "a.tea:2: {brackets_hint}"
}

test "a bracket that another kind has closed still can't have a comma before its own partner" {
  expect allergens_of("allergens a (b], c]") == ["A (B]", "C]"]
  expect error_in("ingredient A\nallergens a (b], c)") == "a.tea:2: {brackets_hint}"
}

test "of several mistakes in a list, a comma in a number comes first, and one in a pair last" {
  (list, mistake) = each(
    ("none, a (b, 0,5", Mistake.comma_in_number),
    ("none, a (b", Mistake.says_none),
    ("no a, b (c", Mistake.qualifier),
    ("no (a", Mistake.open_bracket),
    ("a (b, , no c)", Mistake.open_bracket),
    ("a [b) c, d], no e", Mistake.qualifier),
    ("a [b) c, d],", Mistake.no_name),
  )
  expect error_in("ingredient A\nallergens {list}") == "a.tea:2: {mistake.message}"
}

test "a comma that has a digit on just one side is between two allergens" {
  expect allergens_of("allergens E220,E221, 222 ,223") == ["E220", "E221", "222", "223"]
}

type Food = milk | soy | almond | wheat

// Unicode's pairs of opening and closing punctuation, apart from its quotation marks.
const bracket_pairs = """
  () [] \{} \u{f3a}\u{f3b} \u{f3c}\u{f3d}
  \u{169b}\u{169c} \u{2045}\u{2046} \u{207d}\u{207e} \u{208d}\u{208e} \u{2308}\u{2309}
  \u{230a}\u{230b} \u{2329}\u{232a} \u{2768}\u{2769} \u{276a}\u{276b} \u{276c}\u{276d}
  \u{276e}\u{276f} \u{2770}\u{2771} \u{2772}\u{2773} \u{2774}\u{2775} \u{27c5}\u{27c6}
  \u{27e6}\u{27e7} \u{27e8}\u{27e9} \u{27ea}\u{27eb} \u{27ec}\u{27ed} \u{27ee}\u{27ef}
  \u{2983}\u{2984} \u{2985}\u{2986} \u{2987}\u{2988} \u{2989}\u{298a} \u{298b}\u{298c}
  \u{298d}\u{2990} \u{298f}\u{298e} \u{2991}\u{2992} \u{2993}\u{2994} \u{2995}\u{2996}
  \u{2997}\u{2998} \u{29d8}\u{29d9} \u{29da}\u{29db} \u{29fc}\u{29fd} \u{2e22}\u{2e23}
  \u{2e24}\u{2e25} \u{2e26}\u{2e27} \u{2e28}\u{2e29} \u{2e55}\u{2e56} \u{2e57}\u{2e58}
  \u{2e59}\u{2e5a} \u{2e5b}\u{2e5c} \u{3008}\u{3009} \u{300a}\u{300b} \u{300c}\u{300d}
  \u{300e}\u{300f} \u{3010}\u{3011} \u{3014}\u{3015} \u{3016}\u{3017} \u{3018}\u{3019}
  \u{301a}\u{301b} \u{fd3f}\u{fd3e} \u{fe17}\u{fe18} \u{fe35}\u{fe36} \u{fe37}\u{fe38}
  \u{fe39}\u{fe3a} \u{fe3b}\u{fe3c} \u{fe3d}\u{fe3e} \u{fe3f}\u{fe40} \u{fe41}\u{fe42}
  \u{fe43}\u{fe44} \u{fe47}\u{fe48} \u{fe59}\u{fe5a} \u{fe5b}\u{fe5c} \u{fe5d}\u{fe5e}
  \u{ff08}\u{ff09} \u{ff3b}\u{ff3d} \u{ff5b}\u{ff5d} \u{ff5f}\u{ff60} \u{ff62}\u{ff63}
  """

// Each number is wrapped round to those that there are.
data Brackets { pair: u8 }
data Digit { script: u8, value: u8 }

fn Brackets.around(self, inside: Str) -> Text {
  pairs = unicode.words(bracket_pairs)
  pair = pairs[Int(@pair) % pairs.size].char_list()
  "{pair[0]}{inside}{pair[1]}"
}

// ASCII, Arabic, Persian, Devanagari, Thai, full-width and bold.
const zeros: List<u32> = [0x30, 0x660, 0x6f0, 0x966, 0xe50, 0xff10, 0x1d7ce]

fn Digit.written(self) -> Char {
  Char.of(zeros[Int(@script) % zeros.size] + @value % 10) else panic("every script has ten digits")
}

// One allergen, as a blender might word it.
type Wording =
  | plain(Food)
  | amount(Food, whole: Digit, fraction: Digit, has_comma: Bool)
  | detailed(Food, Brackets, details: List<Wording>, has_commas: Bool)

fn Wording.written(self) -> Text {
  match self {
    :plain(food) => "{food.name}"
    :amount(food, whole, fraction, has_comma) =>
      "{food.name} {whole.written()}{if has_comma { "," } else { "." }}{fraction.written()}"
    :detailed(food, brackets, details, has_commas) => {
      inside = details.map(detail => detail.written()).join(if has_commas { ", " } else { " and " })
      "{food.name} {brackets.around(inside)}"
    }
  }
}

test "each allergen is kept whole, or else it has a comma inside and its line is refused" (
  first: Wording,
  others: List<Wording>,
  is_spaced: Bool,
) {
  meant = ([first] + others).map(wording => wording.written())
  line = "allergens {meant.join(if is_spaced { ", " } else { "," })}"
  if meant.any(allergen => allergen.has(',')) {
    expect sheet.parse("a.tea", "ingredient A\n{line}") fails Problem {
      place: Place { line: 2, .. },
      ..,
    }
  } else {
    expect allergens_of(line) == meant.map(allergen => unicode.nfc(allergen.upper_ascii()))
  }
}

test "every pair of brackets has to close before a comma, whatever else it holds" {
  pair = each(unicode.words(bracket_pairs)).char_list()
  (open, close) = (pair[0], pair[1])
  stray = if unicode.nfkc("{close}") == ")" { "]" } else { ")" }
  inside = each("almond", "a{stray} almond")
  expect allergens_of("allergens nuts {open}{inside}{close}, milk").size == 2
  expect error_in("ingredient A\nallergens nuts {open}{inside}, {inside}{close}")
    == "a.tea:2: {brackets_hint}"
  expect error_in("ingredient A\nallergens milk, nuts {open}almond") == "a.tea:2: {brackets_hint}"
}

test "the list of brackets has all of Unicode's, and no other sign is one" {
  quotation_marks = "\u{201a}\u{201e}\u{2e42}\u{301d}\u{301e}\u{301f}"
  for code in u32(0x21)..0x20000 {
    sign = Char.of(code) else continue
    if sign == ',' or not unicode.is_punctuation_or_symbol(sign) { continue }
    is_listed = bracket_pairs.contains("{sign}")
    expect (unicode.category(sign) is :open_punctuation | :close_punctuation)
      == (is_listed or quotation_marks.contains("{sign}"))
    if not is_listed {
      expect allergens_of("allergens nuts {sign}almond, milk").size == 2
    }
  }
}

// The words that would seem to cover the rest of a list, and some that only start like them.
table Word | text: Str    | is_qualifier: Bool {
  may      | "may"        | true
  no       | "no"         | true
  trace    | "trace"      | true
  traces   | "traces"     | true
  free     | "free"       | false
  from     | "from"       | false
  fromage  | "fromage"    | false
  freefrom | "freefrom"   | false
  mayo     | "mayo"       | false
  noix     | "noix"       | false
  tracer   | "tracer"     | false
  danish   | "nød"        | false
  accented | "no\u{301}"  | false
  marked   | "may\u{331}" | false
  soy      | "soy"        | false
}

test "an allergen is refused just if it begins with a qualifier, however that's typed" (
  second: Word?,
  in_capitals: Bool,
  place: u8,
  invisible: u8,
  is_first: Bool,
) {
  set_time_limit(120s)
  first = each(Word.all)
  gap = each(" ", "\u{a0}\t", ": ", "-", ".", "2")
  plain = first.text + if second is some(word) { "{gap}{word.text}" } else { "" }
  invisibles = [""] + joiners + other_invisibles
  typed = with_inserted(
    if in_capitals { unicode.upper(plain) } else { plain },
    invisibles[Int(invisible) % invisibles.size],
    place,
  )
  line = if is_first { "allergens {typed}, milk" } else { "allergens milk, {typed}" }
  if first.is_qualifier or (first is :free and second is some(:from)) {
    expect sheet.parse("a.tea", "ingredient A\n{line}") fails Problem {
      place: Place { line: 2, .. },
      ..,
    }
  } else {
    expect allergens_of(line).size == 2
  }
}

// Units and words as they're typed, and as they have to be printed to mean the same.
table Term         | typed: Str                     | printed: Str {
  amount           | "12"                           | "12"
  milli            | "mg/kg"                        | "MG/KG"
  micro            | "\u{b5}g"                      | "\u{b5}G"
  greek_micro      | "\u{3bc}mol/\u{3bc}l"          | "\u{b5}MOL/\u{b5}L"
  shouted_micro    | "(5\u{3bc}G)"                  | "(5\u{b5}G)"
  ends_of_alphabet | "\u{b5}a\u{b5}z\u{b5}A\u{b5}Z" | "\u{b5}A\u{b5}Z\u{b5}A\u{b5}Z"
  doubled_mu       | "\u{3bc}\u{3bc}g"              | "\u{39c}\u{b5}G"
  lone_mu          | "\u{b5}"                       | "\u{39c}"
  mu_and_signs     | "\u{b5}@\u{b5}`\u{b5}5"        | "\u{39c}@\u{39c}`\u{39c}5"
  capital_mu       | "\u{39c}g"                     | "\u{39c}G"
  greek            | "αμύγδαλο"                     | "ΑΜΎΓΔΑΛΟ"
  accented         | "\u{3bc}é"                     | "\u{39c}É"
  accented_apart   | "\u{3bc}e\u{301}"              | "\u{39c}É"
  sharp_s          | "\u{3bc}ß"                     | "\u{39c}SS"
}

test "capitals change no unit, and every other letter gets one" (others: List<Term>, place: u8) {
  terms = [each(Term.all)] + others
  invisible = each([""] + joiners + other_invisibles)
  typed = with_inserted(terms.map(term => term.typed).join(" "), invisible, place)
  printed = allergens_of("allergens {typed}").join(", ")
  expect unicode.nfc(printed.replace(joiners[0], "").replace(joiners[1], ""))
    == terms.map(term => term.printed).join(" ")
}
