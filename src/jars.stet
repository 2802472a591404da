// Works out what's in the jars. A jar is a blend that a dried line names. It's opened by finding
// the weight of that blend which would dry to the line's weight, and splitting that like any other.
part proofs/jars

import big { Nat }
import ./book { Book, Part }
import ./divisors { divides }
import ./nesting { is_in }
import ./numbers { hundred_percent }
import ./weights { Weights, base_for, called_for, demand, is_ingredient, total_of, weighed_out }

// How much of an item there is, plain or dried, in all that's weighed out and all that's in the
// jars.
pub spec fn opened_weight(book: Book, root: Int, item: Int, is_dried: Bool) -> Int {
  scale = scale_for(book, root)
  scale * weighed_out(book, root, item, is_dried)
    + from_jars(book, root, scale, item, is_dried, item + 1)
}

// The sum of what each blend from `start` on calls for of an item, because that blend is a jar or
// is in one. The outermost jars are those that are weighed out.
pub spec fn from_jars(
  book: Book,
  root: Int,
  scale: Int,
  item: Int,
  is_dried: Bool,
  start: Int,
) -> Int {
  claim scale < 0 or result >= 0
  decreases book.items.size - start

  if not 0 <= start < book.items.size { return 0 }

  dried = scale * weighed_out(book, root, start, true)
    + from_jars(book, root, scale, start, true, start + 1)
  blend_weight =
    from_jars(book, root, scale, start, false, start + 1) + before_drying(book, root, start, dried)
  called_for(book.items[start].parts(), blend_weight, item, is_dried)
    + from_jars(book, root, scale, item, is_dried, start + 1)
}

// How much of an item, as its lines are written, dries to `weight`.
pub spec fn before_drying(book: Book, root: Int, item: Int, weight: Int) -> Int {
  claim weight < 0 or result >= 0

  sample = sample_for(book, root)
  left = left_of(book, item, sample)
  if left <= 0 { 0 } else { weight * sample / left }
}

// A weight that any item in `root` dries from with no rounding.
pub spec fn sample_for(book: Book, root: Int) -> Int {
  base_for(book, root, book.items.size) * hundred_percent
}

// What's left of `sample` of an item after drying. A dried line loses nothing.
pub spec fn left_of(book: Book, item: Int, sample: Int) -> Int {
  claim sample < 0 or result >= 0
  decreases (item, 1, 0)

  if not 0 <= item < book.items.size { return 0 }
  if book.items[item].contents is :ingredient(raw) {
    return sample / hundred_percent * (hundred_percent - (raw.loss else 0))
  }

  parts = book.items[item].parts()
  if total_of(parts) <= 0 { return 0 }
  left_of_lines(book, item, sample, parts.size) / total_of(parts)
}

// What's left of a blend's first `count` lines, if each calls for its amount of samples.
pub spec fn left_of_lines(book: Book, blend: Int, sample: Int, count: Int) -> Int {
  claim sample < 0 or result >= 0
  decreases (blend, 0, count)

  if not (0 <= blend < book.items.size and 0 < count <= book.items[blend].parts().size) { return 0 }
  part = book.items[blend].parts()[count - 1]
  left = if part.is_dried { sample } else { left_of(book, part.item, sample) }
  left_of_lines(book, blend, sample, count - 1) + part.amount.value() * left
}

// The code chooses what to multiply the base by, which changes no proportion.
pub spec fn scale_for(book: Book, root: Int) -> Int {
  if 0 <= root < book.items.size and plan_for(book, root) returns _ {
    plan_for(book, root).scale.value()
  } else {
    0
  }
}

// `before` of a blend dries to `after`.
data Yield { before: Nat, after: Nat } where not after.is_zero()

data Plan {
  yields: List<Yield?>,  // for each item that's a jar
  scale: Nat,            // multiplies the base, so that every jar opens into whole numbers
}

// Returns the weights of the raw ingredients in `root`, with every jar opened. Each blend is split
// just once, after all the blends that use it, however many ways lead to it.
pub fn raw_weights(book: Book, root: Size) -> Weights {
  require root < book.items.size

  spec count = book.items.size
  claim result.fits(book) and scale_for(book, root) > 0
  claim every at in 0..count {
    result.of(at, false)
        == (if is_ingredient(book, at) { opened_weight(book, root, at, false) } else { 0 })
      and result.of(at, true)
        == if is_ingredient(book, at) { opened_weight(book, root, at, true) } else { 0 }
  }

  plan = plan_for(book, root)
  spec scale = plan.scale.value()
  var raw = weights.only(book, root, weights.base_weight(book, root).mul(plan.scale))
  for at, item in reverse book.items {
    invariant is_opened_from(book, root, scale, raw, false, at)
    invariant is_opened_from(book, root, scale, raw, true, at)

    spec before = raw
    if item.contents is :blend(parts) {
      proof blend_opens(book, root, plan, at)
      if plan.yields[at] is some(jar) { open(edit raw, at, jar) }
      prove raw.of(at, false) == whole_of(book, root, scale, true, at) and raw.of(at, true) == 0
      weights.split(edit raw, at, parts)
      proof after_blend(book, root, scale, before, raw, false, at)
      proof after_blend(book, root, scale, before, raw, true, at)
    } else {
      proof after_ingredient(book, root, scale, raw, false, at)
      proof after_ingredient(book, root, scale, raw, true, at)
    }
  }

  raw
}

// Swaps a blend's dried weight for the plain weight that would dry to it.
fn open(edit raw: Weights, blend: Size, jar: Yield) {
  spec had = old raw
  claim raw.plain.size == had.plain.size and raw.dried.size == had.dried.size
  claim raw.of(blend, true) == 0
    and raw.of(blend, false)
      == had.of(blend, false) + had.of(blend, true) / jar.after.value() * jar.before.value()
  claim every at in 0..raw.plain.size {
    at == blend or (raw.of(at, false) == had.of(at, false) and raw.of(at, true) == had.of(at, true))
  }

  division = raw.dried[blend].div_rem(jar.after) else panic("something is left of a jar")
  raw.plain[blend] = raw.plain[blend].add(division.quotient.mul(jar.before))
  raw.dried[blend] = Nat.zero()
}

fn plan_for(book: Book, root: Size) -> Plan {
  require root < book.items.size
  claim is_plan(book, root, result)

  is_used = nesting.used_items(book, root)
  is_jar = find_jars(book, root, is_used)
  var plan = Plan { yields: List<Yield?>.filled(book.items.size, none), scale: Nat.from_u64(1) }
  proof no_jars(plan.yields, book.items.size)
  if not is_jar.has(true) { return plan }

  base = weights.base_weight(book, root)
  sample = base.mul(Nat.from_u64(hundred_percent))
  left = dry_samples(book, is_used, base, sample)
  for at in 0..book.items.size {
    invariant every n in 0..at { suits(book, root, n, plan.yields[n]) }
    invariant every n in at..book.items.size { plan.yields[n] is none }
    invariant plan.scale.value() == product_of(plan.yields, at)

    spec before = plan.yields
    if is_jar[at] {
      jar = in_lowest_terms(sample, left[at])
      plan.scale = plan.scale.mul(jar.after)
      plan.yields[at] = jar
      proof weights.called_for_is_in(book, root, at, true)
      proof same_product(before, plan.yields, at)
    }
  }

  plan
}

// A dried ingredient needs no opening, so it isn't a jar.
fn find_jars(book: Book, _root: Size, is_used: [Bool]) -> List<Bool> {
  proved require is_used.size == book.items.size
  proved require every at in 0..is_used.size { is_used[at] == is_in(book, at, _root) }
  claim result.size == book.items.size
  claim every at in 0..result.size { result[at] == is_a_jar(book, _root, at) }

  var is_jar = List.filled(book.items.size, false)
  for at, item in book.items {
    invariant every n in 0..is_jar.size {
      is_jar[n]
        == (not is_ingredient(book, n) and any outer in 0..at {
          is_used[outer] and weights.has_part(book.items[outer].parts(), n, true)
        })
    }

    if not is_used[at] { continue }
    spec before = is_jar
    for done, part in item.parts() {
      invariant every n in 0..is_jar.size {
        is_jar[n]
          == (before[n]
            or (not is_ingredient(book, n) and weights.has_part(item.parts()[..done], n, true)))
      }

      if part.is_dried and book.items[part.item].contents is :blend(_) { is_jar[part.item] = true }
    }
  }

  is_jar
}

// Returns what's left of a sample of each item that's used. A sample is 100,000,000 times the base.
fn dry_samples(book: Book, is_used: [Bool], base: Nat, sample: Nat) -> List<Nat> {
  proved require nesting.has_parts_marked(book, is_used, 0)
  proved require sample.value() == base.value() * hundred_percent
  claim result.size == book.items.size
  claim every at, weight in result {
    if is_used[at] { weight.value() == left_of(book, at, sample.value()) }
  }

  var left = List.filled(book.items.size, Nat.zero())
  for at, item in book.items {
    invariant every n in 0..at {
      if is_used[n] { left[n].value() == left_of(book, n, sample.value()) }
    }

    if not is_used[at] { continue }
    left[at] = match item.contents {
      :ingredient(raw) => base.mul(Nat.from_u64(u64(raw.share_left())))
      :blend(_) => dry_blend(book, at, left, sample)
    }
  }

  left
}

fn dry_blend(book: Book, blend: Size, left: [Nat], sample: Nat) -> Nat {
  proved require blend < book.items.size,
    left.size == book.items.size,
    not is_ingredient(book, blend)
  proved require every part in book.items[blend].parts() {
    left[part.item].value() == left_of(book, part.item, sample.value())
  }

  claim result.value() == left_of(book, blend, sample.value())

  parts = book.items[blend].parts()
  var sum = Nat.zero()
  for done, part in parts {
    invariant sum.value() == left_of_lines(book, blend, sample.value(), done)

    sum = sum.add(part.amount.mul(if part.is_dried { sample } else { left[part.item] }))
  }

  division = sum.div_rem(weights.total_amount(parts)) else panic("a blend has some weight")
  division.quotient
}

// Every jar's yield is a factor of every weight, so it pays to keep each as small as it can be.
fn in_lowest_terms(before: Nat, after: Nat) -> Yield {
  claim result.before.value() * after.value() == result.after.value() * before.value()

  common = before.gcd(after)
  Yield { before: without_factor(before, common), after: without_factor(after, common) }
}

// The library doesn't prove its greatest common divisor, so this checks that it divides.
fn without_factor(number: Nat, factor: Nat) -> Nat {
  claim result.value() * factor.value() == number.value()

  division = number.div_rem(factor) else panic("a sample has some weight")
  if not division.remainder.is_zero() { panic("a common divisor divides both numbers") }
  division.quotient
}
