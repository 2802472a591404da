// Expands a blend into the weights of its raw ingredients, and dries them.
//
// Nothing is rounded. The weights are those of an imaginary batch that's large enough to split into
// whole numbers all the way down, so they only have meaning in proportion to each other.
part proofs/weights

import big { Nat }
import ./book { Book, Part }
import ./nesting { is_in }
import ./numbers { hundred_percent }

// What an item weighs in the finished batch of `root`: all that went in, less its loss.
pub spec fn dried_weight(book: Book, root: Int, item: Int) -> Int {
  :ingredient(raw) = book.items.get(item)?.contents else return 0
  undried_weight(book, root, item) * (hundred_percent - raw.loss)
}

// How much of an item goes into the batch. Only the blends after it in the book can call for it.
pub spec fn undried_weight(book: Book, root: Int, item: Int) -> Int {
  demand(book, root, item, item + 1)
}

// The sum of what each blend from `start` on calls for of an item. The root is the whole batch.
pub spec fn demand(book: Book, root: Int, item: Int, start: Int) -> Int {
  decreases book.items.size - start

  if not 0 <= start < book.items.size {
    return if item == root { batch_for(book, root, book.items.size) } else { 0 }
  }

  blend_weight = demand(book, root, start, start + 1)
  called_for(book.items[start].parts(), blend_weight, item) + demand(book, root, item, start + 1)
}

// How much of an item it takes to make `weight` of a blend that has these parts.
pub spec fn called_for(parts: [Part], weight: Int, item: Int) -> Int {
  if total_of(parts) <= 0 { 0 } else { weight / total_of(parts) * amount_of(parts, item) }
}

pub spec fn total_of(parts: [Part]) -> Int { parts.sum(part => part.amount.value()) }

pub spec fn amount_of(parts: [Part], item: Int) -> Int {
  parts.sum(part => if part.item == item { part.amount.value() } else { 0 })
}

// The product of the totals of the blends in `root` that come before `end`.
pub spec fn batch_for(book: Book, root: Int, end: Int) -> Int {
  claim result > 0

  if not 0 < end <= book.items.size { return 1 }
  total = total_of(book.items[end - 1].parts())
  batch_for(book, root, end - 1) * if is_in(book, end - 1, root) and total > 0 { total } else { 1 }
}

// Returns the dried weight of each item of the book in a batch of `root`. It's 0 for a blend, and
// for an ingredient that isn't used.
pub fn dried_weights(book: Book, root: Size) -> List<Nat> {
  require root < book.items.size
  claim result.size == book.items.size
  claim every at, weight in result { weight.value() == dried_weight(book, root, at) }
  claim every at in 0..result.size { is_in(book, at, root) or dried_weight(book, root, at) == 0 }

  // Drying comes after all the mixing, so that no loss can be applied twice.
  var weights = raw_weights(book, root)
  for at, item in book.items {
    if item.contents is :ingredient(ingredient) {
      weights[at] = weights[at].mul(Nat.from_u64(u64(hundred_percent - ingredient.loss)))
    }
  }

  weights
}

// No way down passes through a blend twice, so the product of the blends' totals always splits.
fn batch_size(book: Book, root: Size) -> Nat {
  require root < book.items.size
  claim result.value() == batch_for(book, root, book.items.size)

  is_used = nesting.used_items(book, root)
  var size = Nat.from_u64(1)
  for at, item in book.items {
    invariant size.value() == batch_for(book, root, at)

    if is_used[at] and item.contents is :blend(parts) { size = size.mul(total_amount(parts)) }
  }

  size
}

// Each blend is split just once, after all the blends that use it, however many ways lead to it.
fn raw_weights(book: Book, root: Size) -> List<Nat> {
  require root < book.items.size
  claim result.size == book.items.size
  claim every at, item in book.items {
    result[at].value()
      == if item.contents is :blend(_) { 0 } else { undried_weight(book, root, at) }
  }

  // Nothing is lost, to rounding or otherwise, and nothing is counted twice.
  claim result.sum(weight => weight.value()) == batch_for(book, root, book.items.size)

  // What isn't in the blend has no weight.
  claim every at, weight in result {
    if not is_in(book, at, root) { weight.value() == 0 }
  }

  var weights = List.filled(book.items.size, Nat.zero())
  weights[root] = batch_size(book, root)
  for at, item in reverse book.items {
    invariant is_split_from(book, root, weights, at)
    invariant weights.sum(weight => weight.value()) == batch_for(book, root, book.items.size)

    spec before = weights
    if item.contents is :blend(parts) {
      split(edit weights, at, parts)
      proof after_blend(book, root, before, weights, at)
    }
  }

  weights
}

// Moves a blend's weight to its parts, in proportion to their amounts.
fn split(edit weights: List<Nat>, blend: Size, parts: [Part]) {
  require blend < weights.size, every part in parts { part.item < blend }
  spec whole = (old weights)[blend].value()
  claim weights.size == old weights.size and weights[blend].value() == 0
  claim every at, weight in weights {
    at == blend or weight.value() == (old weights)[at].value() + called_for(parts, whole, at)
  }

  claim total_of(parts) > 0
    and weights.sum(weight => weight.value())
      == (old weights).sum(weight => weight.value()) - whole % total_of(parts)

  division = weights[blend].div_rem(total_amount(parts)) else panic("a blend has some weight")
  weights[blend] = Nat.zero()
  spec start = weights
  for done, part in parts {
    invariant weights.size == start.size and weights[blend].value() == 0
    invariant every at in 0..weights.size {
      weights[at].value()
        == start[at].value() + division.quotient.value() * amount_of(parts[..done], at)
    }

    invariant weights.sum(weight => weight.value())
      == start.sum(weight => weight.value()) + division.quotient.value() * total_of(parts[..done])

    weights[part.item] = weights[part.item].add(division.quotient.mul(part.amount))
  }
}

fn total_amount(parts: [Part]) -> Nat {
  claim result.value() == total_of(parts)

  var total = Nat.zero()
  for part in parts { total = total.add(part.amount) }
  total
}

pub fn add_up(weights: [Nat]) -> Nat {
  claim result.value() == weights.sum(weight => weight.value())

  var total = Nat.zero()
  for weight in weights { total = total.add(weight) }
  total
}
