// What's in a blend, at any depth. Nothing here looks at a weight, so no amount is too small.
import ./allergen_text
import ./book { Book }
import ./numbers { hundred_percent }

// Whether `inner` is `outer` itself, or is in one of its parts, at any depth.
pub spec fn is_in(book: Book, inner: Int, outer: Int) -> Bool {
  decreases outer

  if not 0 <= outer < book.items.size { return false }
  inner == outer or any part in book.items[outer].parts() { is_in(book, inner, part.item) }
}

// Whether any ingredient in `root` has this allergen.
pub spec fn has_allergen(book: Book, root: Int, allergen: Text) -> Bool {
  any at, item in book.items {
    is_in(book, at, root) and item.contents is :ingredient(raw) and raw.allergens.has(allergen)
  }
}

// Whether a sorted list has the allergens of `root` and no others, with just the first of any
// twins.
pub spec fn are_allergens_of(book: Book, root: Int, listed: [Text]) -> Bool {
  (every allergen in listed { has_allergen(book, root, allergen) })
    and (every allergen: Text {
      if has_allergen(book, root, allergen) { allergen_text.covers(listed, allergen) }
    })
    and allergen_text.is_sorted_without_twins(listed)
}

// Whether every ingredient in an item has a loss of 100%.
pub spec fn dries_away(book: Book, item: Int) -> Bool {
  decreases item

  if not 0 <= item < book.items.size { return true }
  if book.items[item].contents is :ingredient(raw) { return raw.loss == hundred_percent }
  every part in book.items[item].parts() { dries_away(book, part.item) }
}

// Returns a flag for each item of the book, which is set if nothing is left of it after drying.
pub fn drying_away(book: Book) -> List<Bool> {
  claim result.size == book.items.size
  claim every at in 0..result.size { result[at] == dries_away(book, at) }

  var is_gone = List<Bool>()
  for item in book.items {
    is_gone.push(match item.contents {
      :ingredient(raw) => raw.loss == hundred_percent
      :blend(parts) => parts.all(part => is_gone[part.item])
    })
  }

  is_gone
}

// Returns a flag for each item of the book, which is set for `root` and for all that's in it.
pub fn used_items(book: Book, root: Size) -> List<Bool> {
  require root < book.items.size
  claim result.size == book.items.size and has_parts_marked(book, result, 0)
  claim every at in 0..result.size { result[at] == is_in(book, at, root) }

  var is_used = List.filled(book.items.size, false)
  is_used[root] = true
  for at, item in reverse book.items {
    invariant every n in 0..is_used.size {
      if is_used[n] { is_in(book, n, root) }
    }

    // A blend's users all come after it, so its own mark is final by the time it's reached.
    invariant has_parts_marked(book, is_used, at)

    if not is_used[at] { continue }
    spec before = is_used
    for done, part in item.parts() {
      invariant every n in 0..is_used.size {
        if before[n] { is_used[n] }
      }

      invariant every n in at..is_used.size { is_used[n] == before[n] }
      invariant every k in 0..done { is_used[item.parts()[k].item] }

      proof part_is_in(book, at, done, root)
      is_used[part.item] = true
    }
  }

  prove every n in 0..is_used.size {
    if is_in(book, n, root) { is_used[n] }
  } by {
    marks_reach(book, is_used, n, root)
  }

  is_used
}

// Returns the allergens of all the ingredients in `root`, sorted, and each just once, even if it
// has twins that differ only in their joiners.
pub fn allergens(book: Book, root: Size) -> List<Text> {
  require root < book.items.size
  claim are_allergens_of(book, root, result)

  is_used = used_items(book, root)
  var found = Set<Text>()
  for at, item in book.items {
    invariant every allergen: Text {
      found.has(allergen) == any n in 0..at {
        is_used[n] and book.items[n].contents is :ingredient(raw) and raw.allergens.has(allergen)
      }
    }

    if is_used[at] and item.contents is :ingredient(ingredient) {
      found.extend(ingredient.allergens)
    }
  }

  allergen_text.first_of_twins(found.keys().sorted())
}

// Whether each marked item, from `start` on, has all its parts marked.
pub spec fn has_parts_marked(book: Book, is_used: [Bool], start: Int) -> Bool {
  is_used.size == book.items.size and every at, item in book.items {
    if at >= start and is_used[at] {
      every part in item.parts() { is_used[part.item] }
    }
  }
}

pub proof fn part_is_in(book: Book, blend: Int, line: Int, root: Int) {
  require 0 <= blend < book.items.size, 0 <= line < book.items[blend].parts().size
  require is_in(book, blend, root)
  claim is_in(book, book.items[blend].parts()[line].item, root)
  decreases root

  if blend != root
      and book.items[root].parts().first_where(part => is_in(book, blend, part.item))
        is some(part) {
    part_is_in(book, blend, line, part.item)
  }
}

proof fn marks_reach(book: Book, is_used: [Bool], inner: Int, outer: Int) {
  require has_parts_marked(book, is_used, 0), is_in(book, inner, outer)
  require 0 <= inner < is_used.size, 0 <= outer < is_used.size, is_used[outer]
  claim is_used[inner]
  decreases outer

  if inner != outer
      and book.items[outer].parts().first_where(part => is_in(book, inner, part.item))
        is some(part) {
    marks_reach(book, is_used, inner, part.item)
  }
}
