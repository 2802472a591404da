// Expands a blend into what has to be weighed out for it, and dries that. "Plain" and "dried" say
// how a line was weighed, and a finished weight is what's left of both kinds after drying.
//
// Nothing is rounded. The weights start from a base: an imaginary weight of the blend that's large
// enough to split into whole numbers all the way down. So they only have meaning in proportion to
// each other.
part proofs/weights

import big { Nat }
import ./book { Book, Part }
import ./jars
import ./nesting { is_in }
import ./numbers { hundred_percent }

// The weight of each item of the book that's taken before drying, and the weight that's taken
// after.
pub data Weights { plain: List<Nat>, dried: List<Nat> }

// What an item weighs in the finished blend: its plain weight less its loss, and all its dried one.
pub spec fn finished_weight(book: Book, root: Int, item: Int) -> Int {
  if not is_ingredient(book, item) { return 0 }
  plain = jars.opened_weight(book, root, item, false)
  once_dry(book, item, plain, jars.opened_weight(book, root, item, true))
}

// What all that's weighed out for the base of `root` comes to after drying.
pub spec fn finished_base(book: Book, root: Int) -> Int {
  range_list(0, book.items.size).sum(item => {
    once_dry(book, item, weighed_out(book, root, item, false), weighed_out(book, root, item, true))
  })
}

// A plain weight loses its ingredient's loss, and a dried one loses nothing. The result is counted
// 100,000,000 times over, so that it's whole.
pub spec fn once_dry(book: Book, item: Int, plain: Int, dried: Int) -> Int {
  :ingredient(raw) = book.items.get(item)?.contents else return dried * hundred_percent
  plain * (hundred_percent - (raw.loss else 0)) + dried * hundred_percent
}

pub spec fn is_ingredient(book: Book, item: Int) -> Bool {
  book.items.get(item)?.contents is some(:ingredient(_))
}

// How much of an item is weighed out for the base of `root`. A blend on a plain line isn't, since
// its own lines are. Only the blends after an item in the book can call for it.
pub spec fn weighed_out(book: Book, root: Int, item: Int, is_dried: Bool) -> Int {
  if is_dried or is_ingredient(book, item) {
    demand(book, root, item, is_dried, item + 1)
  } else {
    0
  }
}

// The sum of what each blend from `start` on calls for of an item, on its dried lines or on its
// plain ones. The root is the whole base, and only plain lines are followed.
pub spec fn demand(book: Book, root: Int, item: Int, is_dried: Bool, start: Int) -> Int {
  claim result >= 0
  decreases book.items.size - start

  if not 0 <= start < book.items.size {
    return if item == root and not is_dried { base_for(book, root, book.items.size) } else { 0 }
  }

  blend_weight = demand(book, root, start, false, start + 1)
  called_for(book.items[start].parts(), blend_weight, item, is_dried)
    + demand(book, root, item, is_dried, start + 1)
}

// How much of an item it takes to make `weight` of a blend that has these parts.
pub spec fn called_for(parts: [Part], weight: Int, item: Int, is_dried: Bool) -> Int {
  claim weight < 0 or result >= 0

  if total_of(parts) <= 0 { return 0 }
  weight / total_of(parts) * amount_of(parts, item, is_dried)
}

pub spec fn total_of(parts: [Part]) -> Int { parts.sum(part => part.amount.value()) }

pub spec fn amount_of(parts: [Part], item: Int, is_dried: Bool) -> Int {
  claim result >= 0

  parts.sum(part => {
    if part.item == item and part.is_dried == is_dried { part.amount.value() } else { 0 }
  })
}

// The product of the totals of the blends in `root` that come before `end`.
pub spec fn base_for(book: Book, root: Int, end: Int) -> Int {
  claim result > 0

  if not 0 < end <= book.items.size { return 1 }
  total = total_of(book.items[end - 1].parts())
  base_for(book, root, end - 1) * if is_in(book, end - 1, root) and total > 0 { total } else { 1 }
}

pub spec fn Weights.of(self, item: Int, is_dried: Bool) -> Int {
  (if is_dried { @dried.get(item) } else { @plain.get(item) })?.value() else 0
}

pub spec fn Weights.fits(self, book: Book) -> Bool {
  @plain.size == book.items.size and @dried.size == book.items.size
}

pub spec fn Weights.total(self) -> Int {
  @plain.sum(weight => weight.value()) + @dried.sum(weight => weight.value())
}

// Returns the finished weight of each item of the book in `root`. It's 0 for a blend,
// and for an ingredient that isn't used.
pub fn finished_weights(book: Book, root: Size) -> List<Nat> {
  require root < book.items.size
  claim result.size == book.items.size
  claim every at, weight in result { weight.value() == finished_weight(book, root, at) }
  claim every at, weight in result { is_in(book, at, root) or weight.value() == 0 }

  // Opening the jars loses no finished weight and adds none, to rounding or otherwise.
  spec scale = jars.scale_for(book, root)
  claim scale > 0 and result.sum(weight => weight.value()) == scale * finished_base(book, root)

  // Drying comes after all the mixing, so that no loss can be applied twice.
  finished = after_drying(book, jars.raw_weights(book, root))
  proof jars.unused_weigh_nothing(book, root)
  proof jars.label_dries_exactly(book, root)
  proof jars.weighed_out_dries_exactly(book, root)
  finished
}

// Returns what each item weighs once it's dry, 100,000,000 times over.
pub fn after_drying(book: Book, take weights: Weights) -> List<Nat> {
  spec given = old weights
  proved require weights.fits(book)
  proved require every at in 0..book.items.size {
    is_ingredient(book, at) or weights.of(at, false) == 0
  }

  claim result.size == book.items.size
  claim every at, weight in result {
    weight.value() == once_dry(book, at, given.of(at, false), given.of(at, true))
  }

  var finished = take weights.plain
  for at, item in book.items {
    if item.contents is :ingredient(ingredient) {
      finished[at] = finished[at].mul(Nat.from_u64(u64(ingredient.share_left())))
    }

    if not weights.dried[at].is_zero() {
      finished[at] = finished[at].add(weights.dried[at].mul(Nat.from_u64(hundred_percent)))
    }
  }

  finished
}

// No way down passes through a blend twice, so the product of the blends' totals always splits.
pub fn base_weight(book: Book, root: Size) -> Nat {
  require root < book.items.size
  claim result.value() == base_for(book, root, book.items.size)

  is_used = nesting.used_items(book, root)
  var size = Nat.from_u64(1)
  for at, item in book.items {
    invariant size.value() == base_for(book, root, at)

    if is_used[at] and item.contents is :blend(parts) { size = size.mul(total_amount(parts)) }
  }

  size
}

// Returns what to weigh out for the base of `root`. Each blend is split just once, after all the
// blends that use it, however many ways lead to it.
pub fn weigh_out(book: Book, root: Size) -> Weights {
  require root < book.items.size
  spec count = book.items.size
  claim result.fits(book)
  claim every at in 0..count {
    result.of(at, false) == weighed_out(book, root, at, false)
      and result.of(at, true) == weighed_out(book, root, at, true)
  }

  // Nothing is lost, to rounding or otherwise, and nothing is counted twice.
  claim result.total() == base_for(book, root, count)

  var weights = only(book, root, base_weight(book, root))
  for at, item in reverse book.items {
    invariant is_split_from(book, root, weights, false, at)
    invariant is_split_from(book, root, weights, true, at)

    spec before = weights
    if item.contents is :blend(parts) {
      split(edit weights, at, parts)
      proof after_blend(book, root, before, weights, false, at)
      proof after_blend(book, root, before, weights, true, at)
      proof blend_splits(book, root, at)
    }
  }

  weights
}

// Returns a plain weight of one item, and nothing else.
pub fn only(book: Book, item: Size, take weight: Nat) -> Weights {
  claim result.fits(book) and result.total() == (old weight).value()
  claim every at in 0..book.items.size {
    result.of(at, true) == 0
      and result.of(at, false) == if at == item { (old weight).value() } else { 0 }
  }

  var plain = List.filled(book.items.size, Nat.zero())
  plain[item] = weight
  Weights { plain, dried: List.filled(book.items.size, Nat.zero()) }
}

// Moves a blend's plain weight to its parts, in proportion to their amounts.
pub fn split(edit weights: Weights, blend: Size, parts: [Part]) {
  require blend < weights.plain.size, weights.dried.size == weights.plain.size
  require every part in parts { part.item < blend }
  spec whole = (old weights).of(blend, false)
  claim weights.plain.size == old weights.plain.size and weights.dried.size == weights.plain.size
  claim weights.of(blend, false) == 0
  claim every at in 0..weights.plain.size {
    at == blend
      or weights.of(at, false) == (old weights).of(at, false) + called_for(parts, whole, at, false)
  }

  claim every at in 0..weights.plain.size {
    weights.of(at, true) == (old weights).of(at, true) + called_for(parts, whole, at, true)
  }

  claim total_of(parts) > 0 and weights.total() == (old weights).total() - whole % total_of(parts)

  division = weights.plain[blend].div_rem(total_amount(parts)) else panic("a blend has some weight")
  weights.plain[blend] = Nat.zero()
  add_parts(edit weights.plain, parts, division.quotient, is_dried: false)
  add_parts(edit weights.dried, parts, division.quotient, is_dried: true)
  proof not_a_part(parts, blend, false)
  proof sides_add_up(parts)
}

// Adds a multiple of the dried parts, or of the plain ones, to their items' weights.
fn add_parts(edit weights: List<Nat>, parts: [Part], times: Nat, is_dried: Bool) {
  claim weights.size == old weights.size
  claim every at, weight in weights {
    weight.value() == (old weights)[at].value() + times.value() * amount_of(parts, at, is_dried)
  }

  claim weights.sum(weight => weight.value())
    == (old weights).sum(weight => weight.value()) + times.value() * side_total(parts, is_dried)

  spec start = weights
  for done, part in parts {
    invariant every at in 0..weights.size {
      weights[at].value()
        == start[at].value() + times.value() * amount_of(parts[..done], at, is_dried)
    }

    if part.is_dried == is_dried {
      weights[part.item] = weights[part.item].add(times.mul(part.amount))
    }
  }
}

pub fn total_amount(parts: [Part]) -> Nat {
  claim result.value() == total_of(parts)

  var total = Nat.zero()
  for part in parts { total = total.add(part.amount) }
  total
}

pub fn add_up(weights: [Nat]) -> Nat {
  claim result.value() == weights.sum(weight => weight.value())

  var total = Nat.zero()
  for weight in weights { total = total.add(weight) }
  total
}
