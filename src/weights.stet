// Expands a blend into the weights of its raw ingredients, and dries them.
//
// Nothing is rounded. The weights are those of an imaginary batch that's large enough to split into
// whole numbers all the way down, so they only have meaning in proportion to each other.
import big { Nat }
import ./book { Book, Part }
import ./nesting
import ./numbers { hundred_percent }

// Returns the dried weight of each item of the book in a batch of `root`. It's 0 for a blend, and
// for an ingredient that isn't used.
pub fn dried_weights(book: Book, root: Size) -> List<Nat> {
  require root < book.items.size

  // Drying comes after all the mixing, so that no loss can be applied twice.
  var weights = raw_weights(book, root, batch_size(book, root))
  for at, item in book.items {
    if item.contents is :ingredient(ingredient) {
      weights[at] = weights[at].mul(Nat.from_u64(u64(hundred_percent - ingredient.loss)))
    }
  }

  weights
}

// No way down passes through a blend twice, so the product of the blends' totals always splits.
fn batch_size(book: Book, root: Size) -> Nat {
  require root < book.items.size

  is_used = nesting.used_items(book, root)
  var size = Nat.from_u64(1)
  for at, item in book.items {
    if is_used[at] and item.contents is :blend(parts) { size = size.mul(total_amount(parts)) }
  }

  size
}

// Each blend is split just once, after all the blends that use it, however many ways lead to it.
fn raw_weights(book: Book, root: Size, batch: Nat) -> List<Nat> {
  require root < book.items.size

  var weights = List.filled(book.items.size, Nat.zero())
  weights[root] = batch
  for at, item in reverse book.items {
    if item.contents is :blend(parts) { split(edit weights, at, parts) }
  }

  weights
}

// Moves a blend's weight to its parts, in proportion to their amounts.
fn split(edit weights: List<Nat>, blend: Size, parts: [Part]) {
  division = weights[blend].div_rem(total_amount(parts)) else panic("a blend has some weight")
  weights[blend] = Nat.zero()
  for part in parts {
    weights[part.item] = weights[part.item].add(division.quotient.mul(part.amount))
  }
}

fn total_amount(parts: [Part]) -> Nat {
  var total = Nat.zero()
  for part in parts { total = total.add(part.amount) }
  total
}

pub fn add_up(weights: [Nat]) -> Nat {
  var total = Nat.zero()
  for weight in weights { total = total.add(weight) }
  total
}
