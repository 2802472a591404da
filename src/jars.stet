// Works out what's in the jars. A jar is a blend that a dried line names. It's opened by finding
// the weight of that blend which would dry to the line's weight, and splitting that like any other.
import big { Nat }
import ./book { Book, Part }
import ./nesting
import ./numbers { hundred_percent }
import ./weights { Weights, batch_for, called_for, total_of, weighed_out }

// How much of an item there is, plain or dried, in all that's weighed out and all that's in the
// jars.
pub spec fn opened_weight(book: Book, root: Int, item: Int, is_dried: Bool) -> Int {
  batches = batches_for(book, root)
  batches * weighed_out(book, root, item, is_dried)
    + from_jars(book, root, batches, item, is_dried, item + 1)
}

// The sum of what each blend from `start` on calls for of an item, because that blend is a jar or
// is in one. The outermost jars are those that are weighed out.
pub spec fn from_jars(
  book: Book,
  root: Int,
  batches: Int,
  item: Int,
  is_dried: Bool,
  start: Int,
) -> Int {
  decreases book.items.size - start

  if not 0 <= start < book.items.size { return 0 }

  dried = batches * weighed_out(book, root, start, true)
    + from_jars(book, root, batches, start, true, start + 1)
  blend_weight = from_jars(book, root, batches, start, false, start + 1)
    + before_drying(book, root, start, dried)
  called_for(book.items[start].parts(), blend_weight, item, is_dried)
    + from_jars(book, root, batches, item, is_dried, start + 1)
}

// How much of an item, as its lines are written, dries to `weight`.
pub spec fn before_drying(book: Book, root: Int, item: Int, weight: Int) -> Int {
  sample = sample_for(book, root)
  left = left_of(book, item, sample)
  if left <= 0 { 0 } else { weight * sample / left }
}

// A weight that any item in `root` dries from with no rounding.
pub spec fn sample_for(book: Book, root: Int) -> Int {
  batch_for(book, root, book.items.size) * hundred_percent
}

// What's left of `sample` of an item after drying. A dried line loses nothing.
pub spec fn left_of(book: Book, item: Int, sample: Int) -> Int {
  decreases item

  if not 0 <= item < book.items.size { return 0 }
  if book.items[item].contents is :ingredient(raw) {
    return sample / hundred_percent * (hundred_percent - raw.loss)
  }

  parts = book.items[item].parts()
  if total_of(parts) <= 0 { return 0 }
  parts.sum(part => {
    part.amount.value() * if part.is_dried { sample } else { left_of(book, part.item, sample) }
  }) / total_of(parts)
}

// The code chooses how many batches to work with, which changes no proportion.
pub spec fn batches_for(book: Book, root: Int) -> Int {
  if 0 <= root < book.items.size and plan_for(book, root) returns _ {
    plan_for(book, root).batches.value()
  } else {
    0
  }
}

// `before` of a blend dries to `after`.
data Yield { before: Nat, after: Nat }

data Plan {
  yields: List<Yield?>,  // for each item that's a jar
  batches: Nat,          // enough for every jar to open into whole numbers
}

// Returns the weights of the raw ingredients in `root`, with every jar opened. Each blend is split
// just once, after all the blends that use it, however many ways lead to it.
pub fn raw_weights(book: Book, root: Size) -> Weights {
  require root < book.items.size

  plan = plan_for(book, root)
  var raw = weights.only(book, root, weights.batch_size(book, root).mul(plan.batches))
  for at, item in reverse book.items {
    if plan.yields[at] is some(jar) { open(edit raw, at, jar) }
    if item.contents is :blend(parts) { weights.split(edit raw, at, parts) }
  }

  raw
}

// Swaps a blend's dried weight for the plain weight that would dry to it.
fn open(edit raw: Weights, blend: Size, jar: Yield) {
  division = raw.dried[blend].div_rem(jar.after) else panic("something is left of a jar")
  raw.plain[blend] = raw.plain[blend].add(division.quotient.mul(jar.before))
  raw.dried[blend] = Nat.zero()
}

fn plan_for(book: Book, root: Size) -> Plan {
  require root < book.items.size

  is_used = nesting.used_items(book, root)
  is_jar = find_jars(book, is_used)
  var plan = Plan { yields: List<Yield?>.filled(book.items.size, none), batches: Nat.from_u64(1) }
  if not is_jar.has(true) { return plan }

  batch = weights.batch_size(book, root)
  sample = batch.mul(Nat.from_u64(hundred_percent))
  for at, left in dry_samples(book, is_used, batch, sample) {
    if is_jar[at] {
      jar = in_lowest_terms(sample, left)
      plan.batches = plan.batches.mul(jar.after)
      plan.yields[at] = jar
    }
  }

  plan
}

// A dried ingredient needs no opening, so it isn't a jar.
fn find_jars(book: Book, is_used: [Bool]) -> List<Bool> {
  var is_jar = List.filled(book.items.size, false)
  for at, item in book.items {
    if not is_used[at] { continue }
    for part in item.parts() {
      if part.is_dried and book.items[part.item].contents is :blend(_) { is_jar[part.item] = true }
    }
  }

  is_jar
}

// Returns what's left of a sample of each item that's used. A sample is 100,000,000 batches.
fn dry_samples(book: Book, is_used: [Bool], batch: Nat, sample: Nat) -> List<Nat> {
  var left = List.filled(book.items.size, Nat.zero())
  for at, item in book.items {
    if not is_used[at] { continue }
    left[at] = match item.contents {
      :ingredient(raw) => batch.mul(Nat.from_u64(u64(hundred_percent - raw.loss)))
      :blend(parts) => dry_blend(parts, left, sample)
    }
  }

  left
}

fn dry_blend(parts: [Part], left: [Nat], sample: Nat) -> Nat {
  var sum = Nat.zero()
  for part in parts {
    sum = sum.add(part.amount.mul(if part.is_dried { sample } else { left[part.item] }))
  }

  division = sum.div_rem(weights.total_amount(parts)) else panic("a blend has some weight")
  division.quotient
}

// Every jar's yield is a factor of every weight, so it pays to keep each as small as it can be.
fn in_lowest_terms(before: Nat, after: Nat) -> Yield {
  common = before.gcd(after)
  Yield { before: without_factor(before, common), after: without_factor(after, common) }
}

// The library doesn't prove its greatest common divisor, so this checks that it divides.
fn without_factor(number: Nat, factor: Nat) -> Nat {
  division = number.div_rem(factor) else panic("a sample has some weight")
  if not division.remainder.is_zero() { panic("a common divisor divides both numbers") }
  division.quotient
}
