// Expands a blend into what has to be weighed out for it, and dries that.
//
// Nothing is rounded. The weights are those of an imaginary batch that's large enough to split into
// whole numbers all the way down, so they only have meaning in proportion to each other.
import big { Nat }
import ./book { Book, Part }
import ./jars
import ./nesting { is_in }
import ./numbers { hundred_percent }

// The weight of each item of the book that's taken before drying, and the weight that's taken
// after.
pub data Weights { plain: List<Nat>, dried: List<Nat> }

// What an item weighs in the finished blend: its plain weight less its loss, and all its dried one.
pub spec fn dried_weight(book: Book, root: Int, item: Int) -> Int {
  :ingredient(raw) = book.items.get(item)?.contents else return 0
  jars.opened_weight(book, root, item, false) * (hundred_percent - raw.loss)
    + jars.opened_weight(book, root, item, true) * hundred_percent
}

// How much of an item is weighed out for a batch of `root`. A blend on a plain line isn't, since
// its own lines are. Only the blends after an item in the book can call for it.
pub spec fn weighed_out(book: Book, root: Int, item: Int, is_dried: Bool) -> Int {
  if is_dried or book.items.get(item)?.contents is some(:ingredient(_)) {
    demand(book, root, item, is_dried, item + 1)
  } else {
    0
  }
}

// The sum of what each blend from `start` on calls for of an item, on its dried lines or on its
// plain ones. The root is the whole batch, and only plain lines are followed.
pub spec fn demand(book: Book, root: Int, item: Int, is_dried: Bool, start: Int) -> Int {
  decreases book.items.size - start

  if not 0 <= start < book.items.size {
    return if item == root and not is_dried { batch_for(book, root, book.items.size) } else { 0 }
  }

  blend_weight = demand(book, root, start, false, start + 1)
  called_for(book.items[start].parts(), blend_weight, item, is_dried)
    + demand(book, root, item, is_dried, start + 1)
}

// How much of an item it takes to make `weight` of a blend that has these parts.
pub spec fn called_for(parts: [Part], weight: Int, item: Int, is_dried: Bool) -> Int {
  if total_of(parts) <= 0 { return 0 }
  weight / total_of(parts) * amount_of(parts, item, is_dried)
}

pub spec fn total_of(parts: [Part]) -> Int { parts.sum(part => part.amount.value()) }

pub spec fn amount_of(parts: [Part], item: Int, is_dried: Bool) -> Int {
  parts.sum(part => {
    if part.item == item and part.is_dried == is_dried { part.amount.value() } else { 0 }
  })
}

// The product of the totals of the blends in `root` that come before `end`.
pub spec fn batch_for(book: Book, root: Int, end: Int) -> Int {
  claim result > 0

  if not 0 < end <= book.items.size { return 1 }
  total = total_of(book.items[end - 1].parts())
  batch_for(book, root, end - 1) * if is_in(book, end - 1, root) and total > 0 { total } else { 1 }
}

pub spec fn Weights.total(self) -> Int {
  @plain.sum(weight => weight.value()) + @dried.sum(weight => weight.value())
}

// Returns the dried weight of each item of the book in a batch of `root`. It's 0 for a blend, and
// for an ingredient that isn't used.
pub fn dried_weights(book: Book, root: Size) -> List<Nat> {
  require root < book.items.size
  claim result.size == book.items.size
  claim every at, weight in result { weight.value() == dried_weight(book, root, at) }
  claim every at in 0..result.size { is_in(book, at, root) or dried_weight(book, root, at) == 0 }

  // Drying comes after all the mixing, so that no loss can be applied twice.
  after_drying(book, jars.raw_weights(book, root))
}

// Returns what each item weighs once it's dry, 100,000,000 times over. No blend may have a plain
// weight.
pub fn after_drying(book: Book, take weights: Weights) -> List<Nat> {
  var finished = take weights.plain
  for at, item in book.items {
    if item.contents is :ingredient(ingredient) {
      finished[at] = finished[at].mul(Nat.from_u64(u64(hundred_percent - ingredient.loss)))
    }

    if not weights.dried[at].is_zero() {
      finished[at] = finished[at].add(weights.dried[at].mul(Nat.from_u64(hundred_percent)))
    }
  }

  finished
}

// No way down passes through a blend twice, so the product of the blends' totals always splits.
pub fn batch_size(book: Book, root: Size) -> Nat {
  require root < book.items.size
  claim result.value() == batch_for(book, root, book.items.size)

  is_used = nesting.used_items(book, root)
  var size = Nat.from_u64(1)
  for at, item in book.items {
    invariant size.value() == batch_for(book, root, at)

    if is_used[at] and item.contents is :blend(parts) { size = size.mul(total_amount(parts)) }
  }

  size
}

// Returns what to weigh out for a batch of `root`. Each blend is split just once, after all the
// blends that use it, however many ways lead to it.
pub fn weigh_out(book: Book, root: Size) -> Weights {
  require root < book.items.size
  spec count = book.items.size
  claim result.plain.size == count and result.dried.size == count
  claim every at in 0..count {
    result.plain[at].value() == weighed_out(book, root, at, false)
      and result.dried[at].value() == weighed_out(book, root, at, true)
  }

  // Nothing is lost, to rounding or otherwise, and nothing is counted twice.
  claim result.total() == batch_for(book, root, count)

  var weights = only(book, root, batch_size(book, root))
  for at, item in reverse book.items {
    if item.contents is :blend(parts) { split(edit weights, at, parts) }
  }

  weights
}

// Returns a plain weight of one item, and nothing else.
pub fn only(book: Book, item: Size, take weight: Nat) -> Weights {
  var plain = List.filled(book.items.size, Nat.zero())
  plain[item] = weight
  Weights { plain, dried: List.filled(book.items.size, Nat.zero()) }
}

// Moves a blend's plain weight to its parts, in proportion to their amounts.
pub fn split(edit weights: Weights, blend: Size, parts: [Part]) {
  require blend < weights.plain.size, weights.dried.size == weights.plain.size
  require every part in parts { part.item < blend }
  spec whole = (old weights).plain[blend].value()
  claim weights.plain.size == old weights.plain.size and weights.dried.size == weights.plain.size
  claim weights.plain[blend].value() == 0
  claim every at, weight in weights.plain {
    at == blend
      or weight.value() == (old weights).plain[at].value() + called_for(parts, whole, at, false)
  }

  claim every at, weight in weights.dried {
    weight.value() == (old weights).dried[at].value() + called_for(parts, whole, at, true)
  }

  claim total_of(parts) > 0 and weights.total() == (old weights).total() - whole % total_of(parts)

  division = weights.plain[blend].div_rem(total_amount(parts)) else panic("a blend has some weight")
  weights.plain[blend] = Nat.zero()
  add_parts(edit weights.plain, parts, division.quotient, is_dried: false)
  add_parts(edit weights.dried, parts, division.quotient, is_dried: true)
}

// Adds a multiple of the dried parts, or of the plain ones, to their items' weights.
fn add_parts(edit weights: List<Nat>, parts: [Part], times: Nat, is_dried: Bool) {
  for part in parts {
    if part.is_dried == is_dried {
      weights[part.item] = weights[part.item].add(times.mul(part.amount))
    }
  }
}

pub fn total_amount(parts: [Part]) -> Nat {
  claim result.value() == total_of(parts)

  var total = Nat.zero()
  for part in parts { total = total.add(part.amount) }
  total
}

pub fn add_up(weights: [Nat]) -> Nat {
  claim result.value() == weights.sum(weight => weight.value())

  var total = Nat.zero()
  for weight in weights { total = total.add(weight) }
  total
}
