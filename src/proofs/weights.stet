// Lemmas for the claims in weights.stet.
part of weights

import ../divisors { divides }

// What holds of the dried weights, or of the plain ones, once the blends from `start` on have been
// split.
spec fn is_split_from(book: Book, root: Int, weights: Weights, is_dried: Bool, start: Int) -> Bool {
  (every n in 0..start {
    weights.of(n, is_dried) == demand(book, root, n, is_dried, start)
  })
    and every n in start..book.items.size {
      weights.of(n, is_dried) == weighed_out(book, root, n, is_dried)
    }
}

proof fn after_blend(
  book: Book,
  root: Int,
  before: Weights,
  after: Weights,
  is_dried: Bool,
  at: Int,
) {
  require 0 <= at < book.items.size, book.items[at].contents is :blend(_)

  spec parts = book.items[at].parts()
  spec whole = demand(book, root, at, false, at + 1)

  require is_split_from(book, root, before, is_dried, at + 1), after.of(at, false) == 0
  require every n in 0..book.items.size {
    (n == at and not is_dried)
      or after.of(n, is_dried) == before.of(n, is_dried) + called_for(parts, whole, n, is_dried)
  }

  claim is_split_from(book, root, after, is_dried, at)
}

pub spec fn has_part(parts: [Part], item: Int, is_dried: Bool) -> Bool {
  any part in parts { part.item == item and part.is_dried == is_dried }
}

// Whether an item is `root` itself, or some line in `root` names it, weighed this way.
pub spec fn is_called_for(book: Book, root: Int, item: Int, is_dried: Bool) -> Bool {
  (item == root and not is_dried) or any outer in 0..book.items.size {
    is_in(book, outer, root) and has_part(book.items[outer].parts(), item, is_dried)
  }
}

pub proof fn called_for_is_in(book: Book, root: Int, item: Int, is_dried: Bool) {
  require 0 <= root < book.items.size
  claim if is_called_for(book, root, item, is_dried) { is_in(book, item, root) }

  prove every outer in 0..book.items.size {
    every line, part in book.items[outer].parts() {
      if is_in(book, outer, root) { is_in(book, part.item, root) }
    }
  } by {
    nesting.part_is_in(book, outer, line, root)
  }
}

pub proof fn no_demand(book: Book, root: Int, item: Int, is_dried: Bool, start: Int) {
  require 0 <= root < book.items.size, 0 <= start <= book.items.size
  require not is_called_for(book, root, item, is_dried)
  claim demand(book, root, item, is_dried, start) == 0
  decreases book.items.size - start

  if start < book.items.size {
    no_demand(book, root, item, is_dried, start + 1)
    if not is_in(book, start, root) {
      called_for_is_in(book, root, start, false)
      no_demand(book, root, start, false, start + 1)
    }
  }
}

// Splitting a blend uses up only its own factor of the base, so the others can still be split.
proof fn demand_splits(book: Book, root: Int, item: Int, is_dried: Bool, start: Int) {
  require 0 <= root < book.items.size, 0 <= start <= book.items.size
  claim divides(base_for(book, root, start), demand(book, root, item, is_dried, start))
  decreases book.items.size - start

  if start < book.items.size {
    demand_splits(book, root, item, is_dried, start + 1)
    demand_splits(book, root, start, false, start + 1)
    parts = book.items[start].parts()
    rest = base_for(book, root, start)
    had = demand(book, root, item, is_dried, start + 1)
    whole = demand(book, root, start, false, start + 1)
    if not is_in(book, start, root) {
      called_for_is_in(book, root, start, false)
      no_demand(book, root, start, false, start + 1)
    } else if total_of(parts) > 0 {
      stays_divisible(parts, rest, had, whole, item, is_dried)
    }
  }
}

pub proof fn stays_divisible(
  parts: [Part],
  rest: Int,
  had: Int,
  whole: Int,
  item: Int,
  is_dried: Bool,
) {
  spec total = total_of(parts)

  require rest > 0, total > 0, divides(rest * total, had), divides(rest * total, whole)

  claim divides(rest, had + called_for(parts, whole, item, is_dried))

  divisors.of_quotient(rest, total, whole)
}

pub proof fn blend_splits(book: Book, root: Int, at: Int) {
  require 0 <= root < book.items.size, 0 <= at < book.items.size, not is_ingredient(book, at)

  spec total = total_of(book.items[at].parts())
  claim divides(total, demand(book, root, at, false, at + 1))

  if is_in(book, at, root) {
    demand_splits(book, root, at, false, at + 1)
  } else {
    called_for_is_in(book, root, at, false)
    no_demand(book, root, at, false, at + 1)
  }
}

pub proof fn total_is_positive(parts: [Part]) {
  require parts.size > 0
  claim total_of(parts) > 0
}

pub proof fn not_a_part(parts: [Part], item: Int, is_dried: Bool) {
  require not has_part(parts, item, is_dried)
  claim amount_of(parts, item, is_dried) == 0
}

// The total of the dried parts, or of the plain ones.
spec fn side_total(parts: [Part], is_dried: Bool) -> Int {
  parts.sum(part => if part.is_dried == is_dried { part.amount.value() } else { 0 })
}

proof fn sides_add_up(parts: [Part]) {
  claim side_total(parts, false) + side_total(parts, true) == total_of(parts)
}
