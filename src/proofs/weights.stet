// Lemmas for the claims in weights.stet.
part of weights

// What holds once the blends from `start` on have been split.
spec fn is_split_from(book: Book, root: Int, weights: [Nat], start: Int) -> Bool {
  weights.size == book.items.size
    and 0 <= start <= weights.size
    and every n in 0..start { weights[n].value() == demand(book, root, n, start) }
    and every n in 0..start { divides(batch_for(book, root, start), weights[n].value()) }
    and every n in start..weights.size {
      weights[n].value()
        == if book.items[n].contents is :blend(_) { 0 } else { undried_weight(book, root, n) }
    }
    and every n in 0..weights.size {
      if not is_in(book, n, root) { weights[n].value() == 0 }
    }
}

proof fn after_blend(book: Book, root: Int, before: [Nat], after: [Nat], at: Int) {
  require 0 <= at < book.items.size, book.items[at].contents is :blend(_)
  require is_split_from(book, root, before, at + 1)
  require after.size == before.size, after[at].value() == 0
  require every n, weight in after {
    n == at
      or weight.value()
        == before[n].value() + called_for(book.items[at].parts(), before[at].value(), n)
  }

  claim is_split_from(book, root, after, at)
  claim total_of(book.items[at].parts()) > 0
    and before[at].value() % total_of(book.items[at].parts()) == 0

  parts = book.items[at].parts()
  whole = before[at].value()
  rest = batch_for(book, root, at)
  total_is_positive(parts)
  prove every n in at..after.size { called_for(parts, whole, n) == 0 } by { not_a_part(parts, n) }
  prove every n in 0..at { after[n].value() == demand(book, root, n, at) }
  if is_in(book, at, root) {
    prove batch_for(book, root, at + 1) == rest * total_of(parts)
    splits_evenly(rest, total_of(parts), whole)

    // Splitting uses up only this blend's factor of the batch, so the others can still be split.
    prove every n in 0..at { divides(rest, after[n].value()) } by {
      stays_divisible(rest, total_of(parts), before[n].value(), whole, amount_of(parts, n))
    }

    prove every k in 0..parts.size { is_in(book, parts[k].item, root) } by {
      nesting.part_is_in(book, at, k, root)
    }

    prove every n in 0..at {
      if not is_in(book, n, root) { called_for(parts, whole, n) == 0 }
    }
  }
}

proof fn total_is_positive(parts: [Part]) {
  require parts.size > 0
  claim total_of(parts) > 0
}

proof fn not_a_part(parts: [Part], item: Int) {
  require every part in parts { part.item != item }
  claim amount_of(parts, item) == 0
}

spec fn divides(factor: Int, number: Int) -> Bool { factor > 0 and number % factor == 0 }

proof fn splits_evenly(rest: Int, total: Int, weight: Int) {
  require rest > 0, total > 0, weight >= 0, divides(rest * total, weight)
  claim weight % total == 0 and weight / total == weight / (rest * total) * rest
}

proof fn stays_divisible(rest: Int, total: Int, had: Int, weight: Int, amount: Int) {
  require rest > 0, total > 0, had >= 0, weight >= 0, amount >= 0
  require divides(rest * total, had), divides(rest * total, weight)
  claim divides(rest, had + weight / total * amount)

  splits_evenly(rest, total, weight)
  prove had + weight / total * amount
    == (had / (rest * total) * total + weight / (rest * total) * amount) * rest
}
