// Lemmas for the claims in jars.stet: opening a jar rounds nothing, and keeps its dried weight.
part of jars

// What the blends from `start` on call for of an item, with the jars opened or left shut.
spec fn mixed(
  book: Book,
  root: Int,
  scale: Int,
  opens: Bool,
  item: Int,
  is_dried: Bool,
  start: Int,
) -> Int {
  claim scale < 0 or result >= 0

  scale * demand(book, root, item, is_dried, start)
    + if opens { from_jars(book, root, scale, item, is_dried, start) } else { 0 }
}

// How much of a blend is split.
spec fn whole_of(book: Book, root: Int, scale: Int, opens: Bool, blend: Int) -> Int {
  dried = mixed(book, root, scale, opens, blend, true, blend + 1)
  mixed(book, root, scale, opens, blend, false, blend + 1)
    + if opens { before_drying(book, root, blend, dried) } else { 0 }
}

// It's the same to split a blend once as to split what's in jars apart from the rest.
proof fn mixed_step(
  book: Book,
  root: Int,
  scale: Int,
  opens: Bool,
  item: Int,
  is_dried: Bool,
  at: Int,
) {
  require 0 <= root < book.items.size, 0 <= at < book.items.size, scale >= 0

  spec parts = book.items[at].parts()
  spec whole = whole_of(book, root, scale, opens, at)
  claim mixed(book, root, scale, opens, item, is_dried, at)
    == mixed(book, root, scale, opens, item, is_dried, at + 1)
      + called_for(parts, whole, item, is_dried)

  outside = demand(book, root, at, false, at + 1)
  inside = whole - scale * outside

  if not is_ingredient(book, at) {
    weights.blend_splits(book, root, at)
    calls_add(parts, outside, scale, inside, item, is_dried)
  }
}

proof fn calls_add(parts: [Part], whole: Int, times: Int, extra: Int, item: Int, is_dried: Bool) {
  require divides(total_of(parts), whole), times >= 0, extra >= 0
  claim called_for(parts, times * whole + extra, item, is_dried)
    == times * called_for(parts, whole, item, is_dried) + called_for(parts, extra, item, is_dried)

  divisors.quotients_add(total_of(parts), whole, times, extra)
}

// What holds of the dried weights, or of the plain ones, once the blends from `start` on have been
// opened and split.
spec fn is_opened_from(
  book: Book,
  root: Int,
  scale: Int,
  raw: Weights,
  is_dried: Bool,
  start: Int,
) -> Bool {
  (every n in 0..start {
    raw.of(n, is_dried) == mixed(book, root, scale, true, n, is_dried, start)
  })
    and every n in start..book.items.size {
      raw.of(n, is_dried)
        == if is_ingredient(book, n) {
          mixed(book, root, scale, true, n, is_dried, n + 1)
        } else {
          0
        }
    }
}

proof fn after_blend(
  book: Book,
  root: Int,
  scale: Int,
  before: Weights,
  after: Weights,
  is_dried: Bool,
  at: Int,
) {
  require 0 <= root < book.items.size, 0 <= at < book.items.size, scale >= 0

  spec parts = book.items[at].parts()
  spec whole = whole_of(book, root, scale, true, at)

  require not is_ingredient(book, at), is_opened_from(book, root, scale, before, is_dried, at + 1)
  require after.of(at, is_dried) == if is_dried { called_for(parts, whole, at, true) } else { 0 }
  require every n in 0..book.items.size {
    n == at
      or after.of(n, is_dried) == before.of(n, is_dried) + called_for(parts, whole, n, is_dried)
  }

  claim is_opened_from(book, root, scale, after, is_dried, at)

  prove every n in 0..at {
    after.of(n, is_dried) == mixed(book, root, scale, true, n, is_dried, at)
  } by {
    mixed_step(book, root, scale, true, n, is_dried, at)
  }
}

proof fn after_ingredient(
  book: Book,
  root: Int,
  scale: Int,
  raw: Weights,
  is_dried: Bool,
  at: Int,
) {
  require 0 <= root < book.items.size, 0 <= at < book.items.size, scale >= 0
  require is_ingredient(book, at), is_opened_from(book, root, scale, raw, is_dried, at + 1)
  claim is_opened_from(book, root, scale, raw, is_dried, at)
}

proof fn not_mixed(
  book: Book,
  root: Int,
  scale: Int,
  opens: Bool,
  item: Int,
  is_dried: Bool,
  start: Int,
) {
  require 0 <= root < book.items.size, 0 <= start <= book.items.size, scale >= 0
  require not weights.is_called_for(book, root, item, is_dried)
  claim mixed(book, root, scale, opens, item, is_dried, start) == 0
  decreases book.items.size - start

  if start < book.items.size {
    not_mixed(book, root, scale, opens, item, is_dried, start + 1)
    if not is_in(book, start, root) {
      weights.called_for_is_in(book, root, start, false)
      not_mixed(book, root, scale, opens, start, false, start + 1)
      not_mixed(book, root, scale, opens, start, true, start + 1)
    }
  }
}

proof fn unused(book: Book, root: Int, scale: Int, opens: Bool, at: Int) {
  require 0 <= root < book.items.size, 0 <= at < book.items.size, scale >= 0
  require not is_in(book, at, root)
  claim mixed(book, root, scale, opens, at, false, at + 1) == 0
  claim mixed(book, root, scale, opens, at, true, at + 1) == 0
  claim whole_of(book, root, scale, opens, at) == 0

  weights.called_for_is_in(book, root, at, false)
  not_mixed(book, root, scale, opens, at, false, at + 1)
  not_mixed(book, root, scale, opens, at, true, at + 1)
}

pub proof fn unused_weigh_nothing(book: Book, root: Int) {
  require 0 <= root < book.items.size, scale_for(book, root) >= 0
  claim every at in 0..book.items.size {
    if not is_in(book, at, root) { weights.finished_weight(book, root, at) == 0 }
  } by {
    unused(book, root, scale_for(book, root), true, at)
  }
}

spec fn is_a_jar(book: Book, root: Int, item: Int) -> Bool {
  not is_ingredient(book, item) and weights.is_called_for(book, root, item, true)
}

// Whether an item has a yield just if it's a jar, and that yield is the true one.
spec fn suits(book: Book, root: Int, item: Int, planned: Yield?) -> Bool {
  jar = planned else return not is_a_jar(book, root, item)
  sample = sample_for(book, root)
  is_a_jar(book, root, item)
    and jar.before.value() * left_of(book, item, sample) == jar.after.value() * sample
}

// The product of what the jars before `end` dry to.
spec fn product_of(yields: [Yield?], end: Int) -> Int {
  claim result > 0

  if not 0 < end <= yields.size { return 1 }
  product_of(yields, end - 1) * if yields[end - 1] is some(jar) { jar.after.value() } else { 1 }
}

spec fn is_plan(book: Book, root: Int, plan: Plan) -> Bool {
  plan.yields.size == book.items.size
    and plan.scale.value() == product_of(plan.yields, book.items.size)
    and every at in 0..book.items.size { suits(book, root, at, plan.yields[at]) }
}

proof fn no_jars(yields: [Yield?], end: Int) {
  require every planned in yields { planned is none }
  claim product_of(yields, end) == 1
}

proof fn same_product(before: [Yield?], after: [Yield?], end: Int) {
  require 0 <= end <= before.size, after.size == before.size
  require every n in 0..end { identical(before[n], after[n]) }
  claim product_of(before, end) == product_of(after, end)
}

// The factor that every weight still has, once the blends from `start` on have been split.
spec fn factor_at(book: Book, root: Int, plan: Plan, start: Int) -> Int {
  claim result > 0

  base_for(book, root, start) * product_of(plan.yields, start)
}

// Opening a jar uses up only its own factor, and gives a weight that dries to just what it held.
proof fn jar_opens(book: Book, root: Int, at: Int, jar: Yield, rest: Int, dried: Int) {
  spec sample = sample_for(book, root)
  spec fresh = before_drying(book, root, at, dried)

  require jar.before.value() * left_of(book, at, sample) == jar.after.value() * sample
  require rest > 0, divides(rest * jar.after.value(), dried)

  claim fresh == dried / jar.after.value() * jar.before.value() and divides(rest, fresh)
  claim fresh * left_of(book, at, sample) == dried * sample

  left = left_of(book, at, sample)
  times = dried / jar.after.value()
  divisors.of_quotient(rest, jar.after.value(), dried)
  prove dried * sample == times * jar.before.value() * left
  divisors.of_multiple(left, times * jar.before.value())
}

// Whether a blend is opened and split with no rounding.
spec fn is_exact(book: Book, root: Int, scale: Int, opens: Bool, at: Int) -> Bool {
  sample = sample_for(book, root)
  dried = mixed(book, root, scale, opens, at, true, at + 1)
  divides(total_of(book.items.get(at)?.parts() else []), whole_of(book, root, scale, opens, at))
    and if opens {
      before_drying(book, root, at, dried) * left_of(book, at, sample) == dried * sample
    }
}

proof fn used_blend_opens(book: Book, root: Int, plan: Plan, at: Int) {
  require 0 <= root < book.items.size, 0 <= at < book.items.size, is_plan(book, root, plan)
  require not is_ingredient(book, at), is_in(book, at, root)

  spec scale = plan.scale.value()
  spec total = total_of(book.items[at].parts())
  spec plain = mixed(book, root, scale, true, at, false, at + 1)
  spec dried = mixed(book, root, scale, true, at, true, at + 1)
  spec factor = factor_at(book, root, plan, at + 1)
  spec rest = factor_at(book, root, plan, at) * total

  require divides(factor, plain), divides(factor, dried)

  claim total > 0 and divides(rest, whole_of(book, root, scale, true, at))
  claim factor == rest * if plan.yields[at] is some(jar) { jar.after.value() } else { 1 }
  claim is_exact(book, root, scale, true, at) and opens_by(book, root, at, plan.yields[at], dried)

  weights.total_is_positive(book.items[at].parts())
  prove base_for(book, root, at + 1) == base_for(book, root, at) * total
  if plan.yields[at] is some(jar) {
    prove product_of(plan.yields, at + 1) == product_of(plan.yields, at) * jar.after.value()
    jar_opens(book, root, at, jar, rest, dried)
    divisors.of_sum(rest, plain, before_drying(book, root, at, dried), 1)
  } else {
    not_mixed(book, root, scale, true, at, true, at + 1)
  }
}

// Whether a yield turns a blend's dried weight into what it weighed before drying.
spec fn opens_by(book: Book, root: Int, at: Int, planned: Yield?, dried: Int) -> Bool {
  jar = planned else return dried == 0
  before_drying(book, root, at, dried) == dried / jar.after.value() * jar.before.value()
}

proof fn mixed_splits(book: Book, root: Int, plan: Plan, item: Int, is_dried: Bool, start: Int) {
  require 0 <= root < book.items.size, 0 <= start <= book.items.size, is_plan(book, root, plan)

  spec scale = plan.scale.value()
  claim divides(
    factor_at(book, root, plan, start),
    mixed(book, root, scale, true, item, is_dried, start),
  )

  decreases book.items.size - start

  if start < book.items.size {
    parts = book.items[start].parts()
    rest = factor_at(book, root, plan, start)
    had = mixed(book, root, scale, true, item, is_dried, start + 1)
    whole = whole_of(book, root, scale, true, start)
    mixed_splits(book, root, plan, item, is_dried, start + 1)
    mixed_step(book, root, scale, true, item, is_dried, start)
    prove suits(book, root, start, plan.yields[start])
    if not is_in(book, start, root) {
      unused(book, root, scale, true, start)
      weights.called_for_is_in(book, root, start, true)
    } else if not is_ingredient(book, start) {
      mixed_splits(book, root, plan, start, false, start + 1)
      mixed_splits(book, root, plan, start, true, start + 1)
      used_blend_opens(book, root, plan, start)
      if plan.yields[start] is some(jar) {
        divisors.of_quotient(rest * total_of(parts), jar.after.value(), had)
      }

      weights.stays_divisible(parts, rest, had, whole, item, is_dried)
    }
  }
}

proof fn blend_opens(book: Book, root: Int, plan: Plan, at: Int) {
  require 0 <= root < book.items.size, 0 <= at < book.items.size, is_plan(book, root, plan)
  require not is_ingredient(book, at)

  spec scale = plan.scale.value()
  claim is_exact(book, root, scale, true, at)
  claim opens_by(book, root, at, plan.yields[at], mixed(book, root, scale, true, at, true, at + 1))

  if is_in(book, at, root) {
    mixed_splits(book, root, plan, at, false, at + 1)
    mixed_splits(book, root, plan, at, true, at + 1)
    used_blend_opens(book, root, plan, at)
  } else {
    unused(book, root, scale, true, at)
  }
}

// The product of the totals of the blends in `root` from `start` on.
spec fn totals_from(book: Book, root: Int, start: Int) -> Int {
  claim result > 0
  claim if 0 <= start <= book.items.size {
    result * base_for(book, root, start) == base_for(book, root, book.items.size)
  }

  decreases book.items.size - start

  if not 0 <= start < book.items.size { return 1 }
  total = total_of(book.items[start].parts())
  totals_from(book, root, start + 1)
    * if is_in(book, start, root) and total > 0 { total } else { 1 }
}

// Drying a sample of a blend uses up only its own factor, and those of the blends before it.
proof fn left_splits(book: Book, root: Int, item: Int, end: Int) {
  require 0 <= item < end <= book.items.size, is_in(book, item, root)

  spec sample = sample_for(book, root)
  claim divides(totals_from(book, root, end), left_of(book, item, sample))

  decreases (end, 0, 0)

  rest = totals_from(book, root, end)
  total = total_of(book.items[end - 1].parts())
  if item < end - 1 {
    left_splits(book, root, item, end - 1)
  } else if book.items[item].contents is :ingredient(raw) {
    divisors.of_sum(
      rest,
      0,
      base_for(book, root, book.items.size),
      hundred_percent - (raw.loss else 0),
    )
  } else {
    count = book.items[item].parts().size
    weights.total_is_positive(book.items[item].parts())
    lines_split(book, root, item, count)
    divisors.of_quotient(rest, total, left_of_lines(book, item, sample, count))
  }
}

proof fn lines_split(book: Book, root: Int, blend: Int, count: Int) {
  require 0 <= blend < book.items.size, is_in(book, blend, root)
  require 0 <= count <= book.items[blend].parts().size

  spec sample = sample_for(book, root)
  spec rest = totals_from(book, root, blend)
  claim divides(rest, left_of_lines(book, blend, sample, count))

  decreases (blend, 1, count)

  if count > 0 {
    part = book.items[blend].parts()[count - 1]
    lines_split(book, root, blend, count - 1)
    if not part.is_dried {
      nesting.part_is_in(book, blend, count - 1, root)
      left_splits(book, root, part.item, blend)
    }
  }
}

// The division in `left_of` leaves no remainder.
pub proof fn left_is_exact(book: Book, root: Int, blend: Int) {
  require 0 <= blend < book.items.size, is_in(book, blend, root), not is_ingredient(book, blend)

  spec (sample, parts) = (sample_for(book, root), book.items[blend].parts())
  claim left_of(book, blend, sample) * total_of(parts)
    == left_of_lines(book, blend, sample, parts.size)

  weights.total_is_positive(parts)
  lines_split(book, root, blend, parts.size)
  divisors.of_quotient(
    totals_from(book, root, blend + 1),
    total_of(parts),
    left_of_lines(book, blend, sample, parts.size),
  )
}

// What a plain and a dried weight of an item come to after drying, a sample's weight times over.
spec fn worth(book: Book, root: Int, item: Int, plain: Int, dried: Int) -> Int {
  plain * left_of(book, item, sample_for(book, root)) + dried * sample_for(book, root)
}

// The worth of what some parts have of the items before `end`.
spec fn parts_worth(book: Book, root: Int, parts: [Part], end: Int) -> Int {
  if end <= 0 { return 0 }
  (plain, dried) =
    (weights.amount_of(parts, end - 1, false), weights.amount_of(parts, end - 1, true))
  parts_worth(book, root, parts, end - 1) + worth(book, root, end - 1, plain, dried)
}

proof fn one_more_part(book: Book, root: Int, parts: [Part], count: Int, end: Int) {
  require 0 < count <= parts.size, end >= 0

  spec (part, sample) = (parts[count - 1], sample_for(book, root))
  spec left = if part.is_dried { sample } else { left_of(book, part.item, sample) }
  claim parts_worth(book, root, parts[..count], end)
    == parts_worth(book, root, parts[..count - 1], end)
      + if part.item < end { part.amount.value() * left } else { 0 }

  decreases end

  if end > 0 {
    one_more_part(book, root, parts, count, end - 1)
    added = if part.item == end - 1 { part.amount.value() } else { 0 }
    prove weights.amount_of(parts[..count], end - 1, part.is_dried)
      == weights.amount_of(parts[..count - 1], end - 1, part.is_dried) + added
    prove weights.amount_of(parts[..count], end - 1, not part.is_dried)
      == weights.amount_of(parts[..count - 1], end - 1, not part.is_dried)
  }
}

proof fn no_parts(book: Book, root: Int, parts: [Part], end: Int) {
  require parts.size == 0
  claim parts_worth(book, root, parts, end) == 0
}

// Adding up a blend by its items comes to the same as adding it up by its lines.
proof fn items_are_lines(book: Book, root: Int, blend: Int, count: Int) {
  require 0 <= blend < book.items.size, 0 <= count <= book.items[blend].parts().size

  spec parts = book.items[blend].parts()
  claim parts_worth(book, root, parts[..count], blend)
    == left_of_lines(book, blend, sample_for(book, root), count)

  decreases count

  if count > 0 {
    items_are_lines(book, root, blend, count - 1)
    one_more_part(book, root, parts, count, blend)
  } else {
    no_parts(book, root, parts[..count], blend)
  }
}

// The worth of the items before `end`, once the blends from `start` on have been split.
spec fn mix_worth(book: Book, root: Int, scale: Int, opens: Bool, start: Int, end: Int) -> Int {
  decreases end

  if end <= 0 { return 0 }
  plain = mixed(book, root, scale, opens, end - 1, false, start)
  dried = mixed(book, root, scale, opens, end - 1, true, start)
  mix_worth(book, root, scale, opens, start, end - 1) + worth(book, root, end - 1, plain, dried)
}

proof fn worth_moves(
  book: Book,
  root: Int,
  scale: Int,
  opens: Bool,
  at: Int,
  times: Int,
  end: Int,
) {
  require 0 <= root < book.items.size, 0 <= at < book.items.size, scale >= 0, end >= 0

  spec parts = book.items[at].parts()

  require times
    == if total_of(parts) > 0 {
      whole_of(book, root, scale, opens, at) / total_of(parts)
    } else {
      0
    }

  claim mix_worth(book, root, scale, opens, at, end)
    == mix_worth(book, root, scale, opens, at + 1, end)
      + times * parts_worth(book, root, parts, end)

  decreases end

  if end > 0 {
    item = end - 1
    worth_moves(book, root, scale, opens, at, times, item)
    mixed_step(book, root, scale, opens, item, false, at)
    mixed_step(book, root, scale, opens, item, true, at)
  }
}

// What's left of an item after drying, once every blend has been split.
spec fn kept_of(book: Book, root: Int, scale: Int, opens: Bool, item: Int) -> Int {
  if opens and not is_ingredient(book, item) { return 0 }
  plain = mixed(book, root, scale, opens, item, false, item + 1)
  weights.once_dry(book, item, plain, mixed(book, root, scale, opens, item, true, item + 1))
}

// An item's worth stays with it, or passes to its parts.
proof fn worth_is_kept(book: Book, root: Int, scale: Int, opens: Bool, at: Int) {
  require 0 <= root < book.items.size, 0 <= at < book.items.size, scale >= 0
  require is_ingredient(book, at) or is_exact(book, root, scale, opens, at)
  claim mix_worth(book, root, scale, opens, at + 1, at + 1)
    == mix_worth(book, root, scale, opens, at, at)
      + base_for(book, root, book.items.size) * kept_of(book, root, scale, opens, at)

  parts = book.items[at].parts()
  whole = whole_of(book, root, scale, opens, at)
  plain = mixed(book, root, scale, opens, at, false, at + 1)
  dried = mixed(book, root, scale, opens, at, true, at + 1)
  kept = base_for(book, root, book.items.size) * kept_of(book, root, scale, opens, at)
  if is_ingredient(book, at) {
    worth_moves(book, root, scale, opens, at, 0, at)
    prove worth(book, root, at, plain, dried) == kept
  } else {
    times = whole / total_of(parts)
    worth_moves(book, root, scale, opens, at, times, at)
    if is_in(book, at, root) {
      items_are_lines(book, root, at, parts.size)
      left_is_exact(book, root, at)
    } else {
      unused(book, root, scale, opens, at)
    }

    // The parts gain just the worth that the blend gives up.
    prove times * parts_worth(book, root, parts, at)
      == whole * left_of(book, at, sample_for(book, root))
  }
}

proof fn all_is_kept(book: Book, root: Int, scale: Int, opens: Bool, end: Int) {
  require 0 <= root < book.items.size, 0 <= end <= book.items.size, scale >= 0
  require every at in 0..end {
    is_ingredient(book, at) or is_exact(book, root, scale, opens, at)
  }

  claim mix_worth(book, root, scale, opens, end, end)
    == base_for(book, root, book.items.size)
      * range_list(0, end).sum(item => kept_of(book, root, scale, opens, item))
  decreases end

  if end > 0 {
    all_is_kept(book, root, scale, opens, end - 1)
    worth_is_kept(book, root, scale, opens, end - 1)
  }
}

proof fn first_worth(book: Book, root: Int, scale: Int, opens: Bool, end: Int) {
  require root >= 0, end >= 0

  spec all = scale * base_for(book, root, book.items.size)
  claim mix_worth(book, root, scale, opens, book.items.size, end)
    == if root < end { all * left_of(book, root, sample_for(book, root)) } else { 0 }

  decreases end

  if end > 0 { first_worth(book, root, scale, opens, end - 1) }
}

proof fn dries_exactly(book: Book, root: Int, scale: Int, opens: Bool) {
  spec count = book.items.size

  require 0 <= root < count, scale >= 0
  require every at in 0..count {
    is_ingredient(book, at) or is_exact(book, root, scale, opens, at)
  }

  claim range_list(0, count).sum(item => kept_of(book, root, scale, opens, item))
    == scale * left_of(book, root, sample_for(book, root))

  all_is_kept(book, root, scale, opens, count)
  first_worth(book, root, scale, opens, count)
}

// The ingredients' finished weights add up to what's left of the blend's own lines. So each loss
// comes off once, and a dried line keeps all its weight at any depth, since `left_of` counts it in
// full.
pub proof fn label_dries_exactly(book: Book, root: Int) {
  spec (count, scale) = (book.items.size, scale_for(book, root))

  require 0 <= root < count, scale > 0

  claim range_list(0, count).sum(item => weights.finished_weight(book, root, item))
    == scale * left_of(book, root, sample_for(book, root))

  prove every at in 0..count {
    if not is_ingredient(book, at) { is_exact(book, root, scale, true, at) }
  } by {
    blend_opens(book, root, plan_for(book, root), at)
  }

  dries_exactly(book, root, scale, true)
  prove every at in 0..count {
    weights.finished_weight(book, root, at) == kept_of(book, root, scale, true, at)
  }
}

// The same goes for what's weighed out.
pub proof fn weighed_out_dries_exactly(book: Book, root: Int) {
  require 0 <= root < book.items.size
  claim weights.finished_base(book, root) == left_of(book, root, sample_for(book, root))

  prove every at in 0..book.items.size {
    if not is_ingredient(book, at) { is_exact(book, root, 1, false, at) }
  } by {
    weights.blend_splits(book, root, at)
  }

  dries_exactly(book, root, 1, false)
}
