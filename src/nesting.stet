// What's in a blend, at any depth. Nothing here looks at a weight, so no amount is too small.
import ./book { Book }

// Returns a flag for each item of the book, which is set for `root` and for all that's in it.
pub fn used_items(book: Book, root: Size) -> List<Bool> {
  require root < book.items.size

  var is_used = List.filled(book.items.size, false)
  is_used[root] = true
  for at, item in reverse book.items {
    if not is_used[at] { continue }
    for part in item.parts() { is_used[part.item] = true }
  }

  is_used
}

// Returns the allergens of all the ingredients in `root`, sorted, and each just once.
pub fn allergens(book: Book, root: Size) -> List<Text> {
  require root < book.items.size

  is_used = used_items(book, root)
  var found = Set<Text>()
  for at, item in book.items {
    if is_used[at] and item.contents is :ingredient(ingredient) {
      found.extend(ingredient.allergens)
    }
  }

  found.keys().sorted()
}
