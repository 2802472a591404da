import ./book { Book }
import ./sheet

// Links one sheet, and returns its book and the position of the blend named Top.
pub fn book_with_top(text: Str) -> (Book, Size) {
  linked = book.link(sheet.parse("a.tea", text))
  top = linked.find("Top") else panic("the sheet has no Top")
  (linked, top)
}

const pantry = """
  ingredient Tea
  ingredient apple
    loss 80%
  ingredient Nut
    allergens tree nuts
  ingredient Rum
    loss 100%
    allergens sulphites
  """

// The same for a blend Top that has these lines, and may use the pantry.
pub fn book_with_pantry(lines: Str) -> (Book, Size) {
  book_with_top("blend Top\n{lines}\n{pantry}")
}

// Returns the sheet's error as it's printed, or none if it has none.
pub fn error_in(contents: [u8]) -> Text? {
  _ = sheet.parse("a.tea", contents) catch problem { return "{problem}" }
  none
}

// Returns the allergens of an ingredient that has these lines.
pub fn allergens_of(lines: Str) -> List<Text> {
  definitions = sheet.parse("a.tea", "ingredient A\n{lines}")
  :ingredient(ingredient) = definitions[0].body else panic("the sheet starts with an ingredient")
  ingredient.allergens
}

// Characters that can't be seen. The marks that change the direction of text are left out, since a
// sheet may not have them at all.
pub const joiners: List<Text> = ["\u{200c}", "\u{200d}"]

pub const other_invisibles: List<Text> = [
  "\u{ad}",
  "\u{34f}",
  "\u{180e}",
  "\u{200b}",
  "\u{2060}",
  "\u{2063}",
  "\u{3164}",
  "\u{fe0f}",
  "\u{feff}",
  "\u{e0041}",
]

// Puts `extra` in at one of the places between the characters of `text`, or at either end.
pub fn with_inserted(text: Str, extra: Str, place: u8) -> Text {
  var pieces: List<Text> = text.char_list().map(character => "{character}")
  pieces.insert(Int(place) % (pieces.size + 1), extra)
  pieces.join("")
}
