import ./book { Book }
import ./sheet

// Links one sheet, and returns its book and the position of the blend named Top.
pub fn book_with_top(text: Str) -> (Book, Size) {
  linked = book.link(sheet.parse("a.tea", text))
  top = linked.find("Top") else panic("the sheet has no Top")
  (linked, top)
}
