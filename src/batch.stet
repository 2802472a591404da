// Decides what a batch sheet says: what to weigh out, in what order and how much of each.
import big { Nat }
import ./book { Book, nothing_left }
import ./naming { key_of }
import ./nesting
import ./numbers { Target, hundred_percent }
import ./spelling
import ./weights { Weights, finished_base, once_dry, weighed_out }

// `item` is a position in the book. The weight is in hundredths of a gram.
pub data Row { item: Size, name: Text, is_dried: Bool, hundredths: Nat }

pub data Batch { title: Text, target: Target, rows: List<Row>, allergens: List<Text> }

const nanograms_in_a_hundredth = 10_000_000

// Something to weigh out, with its exact weight in proportion to the others.
data Need { item: Size, is_dried: Bool, weight: Nat }

// A row's exact weight in nanograms, times `finished_base` so that it's whole.
spec fn exact_weight(book: Book, root: Int, nanograms: Int, item: Int, is_dried: Bool) -> Int {
  weighed_out(book, root, item, is_dried) * nanograms * hundred_percent
}

// The exact weights dry to just the batch that was asked for. Nothing calls this, but keep it: it's
// the proof behind rule 6 in NOTES.md, since `make` claims that its rows round these weights up.
pub proof fn dries_to_target(book: Book, root: Int, nanograms: Int) {
  spec items = range_list(0, book.items.size)
  claim items.sum(
    item => once_dry(
      book,
      item,
      exact_weight(book, root, nanograms, item, false),
      exact_weight(book, root, nanograms, item, true),
    )
  ) == nanograms * hundred_percent * finished_base(book, root)

  sum_scaled(
    items,
    nanograms * hundred_percent,
    item => once_dry(
      book,
      item,
      weighed_out(book, root, item, false),
      weighed_out(book, root, item, true),
    ),
    item => once_dry(
      book,
      item,
      exact_weight(book, root, nanograms, item, false),
      exact_weight(book, root, nanograms, item, true),
    ),
  )
}

// Whether `hundredths` is the least that's no lighter than `weight / divisor` nanograms.
spec fn is_rounded_up(hundredths: Int, weight: Int, divisor: Int) -> Bool {
  (hundredths - 1) * (divisor * 10_000_000) < weight <= hundredths * (divisor * 10_000_000)
}

// Whether the first of two equal weights comes first: by name, and then plain before dried.
spec fn wins_tie(name: Str, is_dried: Bool, next_name: Str, next_is_dried: Bool) -> Bool {
  key_of(name) < key_of(next_name)
    or (key_of(name) == key_of(next_name) and (next_is_dried or not is_dried))
}

pub fn make(book: Book, root: Size, target: Target) -> Batch {
  require root < book.items.size
  claim fails == (finished_base(book, root) == 0)
  claim if fails problem { problem.place == book.items[root].place }
  claim if succeeds {
    result.title == book.items[root].name and result.target == target
  }

  // The allergens are those of the blend's ingredients, even inside a jar, sorted and once each.
  claim if succeeds { nesting.are_allergens_of(book, root, result.allergens) }

  // There's one row for each plain weight and one for each dried weight, however small, and no
  // other.
  claim if succeeds {
    every item in 0..book.items.size {
      every is_dried: Bool {
        result.rows.count(row => row.item == item and row.is_dried == is_dried)
          == if weighed_out(book, root, item, is_dried) > 0 { 1 } else { 0 }
      }
    }
  }

  // Each has its own name, and its own exact weight rounded up.
  claim if succeeds {
    every row in result.rows {
      row.item < book.items.size
        and row.name == book.items[row.item].name
        and is_rounded_up(
          row.hundredths.value(),
          exact_weight(book, root, target.nanograms.value(), row.item, row.is_dried),
          finished_base(book, root),
        )
    }
  }

  // The heaviest comes first.
  claim if succeeds {
    every at in 1..result.rows.size {
      (row, next) = (result.rows[at - 1], result.rows[at])
      weight = weighed_out(book, root, row.item, row.is_dried)
      next_weight = weighed_out(book, root, next.item, next.is_dried)
      weight > next_weight
        or (weight == next_weight and wins_tie(row.name, row.is_dried, next.name, next.is_dried))
    }
  }

  blend = book.items[root]
  weighed = weights.weigh_out(book, root)
  needs = in_order(book, needs_in(weighed))
  finished = weights.add_up(weights.after_drying(book, weighed))
  prove finished.value() == finished_base(book, root)
  prove every need in needs {
    need.item < book.items.size
      and need.weight.value() == weighed_out(book, root, need.item, need.is_dried)
  }

  if finished.is_zero() { fail nothing_left(blend, blend.place) }

  rows = to_rows(book, needs, finished, target.nanograms)
  Batch { title: blend.name, target, rows, allergens: nesting.allergens(book, root) }
}

fn to_rows(book: Book, needs: [Need], finished: Nat, target_nanograms: Nat) -> List<Row> {
  claim result.size == needs.size
  claim every item: Int {
    every is_dried: Bool {
      result.count(row => row.item == item and row.is_dried == is_dried)
        == count_of(needs, item, is_dried)
    }
  }

  claim every at, row in result {
    row.item == needs[at].item
      and row.is_dried == needs[at].is_dried
      and row.item < book.items.size
      and row.name == book.items[row.item].name
      and is_rounded_up(
        row.hundredths.value(),
        needs[at].weight.value() * target_nanograms.value() * hundred_percent,
        finished.value(),
      )
  }

  var rows = List<Row>()
  for need in needs {
    name = book.items[need.item].name
    hundredths = to_hundredths(need.weight, finished, target_nanograms)
    rows.push(Row { item: need.item, name, is_dried: need.is_dried, hundredths })
  }

  rows
}

spec fn count_of(needs: [Need], item: Int, is_dried: Bool) -> Int {
  needs.count(need => need.item == item and need.is_dried == is_dried)
}

fn needs_in(weighed: Weights) -> List<Need> {
  claim every need in result {
    need.item < weighed.plain.size and need.weight.value() == weighed.of(need.item, need.is_dried)
  }

  claim every item in 0..weighed.plain.size {
    every is_dried: Bool {
      count_of(result, item, is_dried) == if weighed.of(item, is_dried) > 0 { 1 } else { 0 }
    }
  }

  var needs = List<Need>()
  for item, plain in weighed.plain {
    invariant every n: Int {
      every is_dried: Bool {
        count_of(needs, n, is_dried)
          == if 0 <= n < item and weighed.of(n, is_dried) > 0 { 1 } else { 0 }
      }
    }

    dried = weighed.dried[item]
    if not plain.is_zero() { needs.push(Need { item, is_dried: false, weight: plain }) }
    if not dried.is_zero() { needs.push(Need { item, is_dried: true, weight: dried }) }
  }

  needs
}

// The heaviest comes first. Equal weights go by name, and then plain before dried.
fn in_order(book: Book, take needs: List<Need>) -> List<Need> {
  proved require every need in needs { need.item < book.items.size }
  claim is_permutation(result, old needs)
  claim every at in 1..result.size { result[at - 1].weight.value() >= result[at].weight.value() }
  claim every at in 1..result.size {
    (need, next) = (result[at - 1], result[at])
    if need.weight.value() == next.weight.value() {
      wins_tie(book.items[need.item].name, need.is_dried, book.items[next.item].name, next.is_dried)
    }
  }

  var sorted = needs
  sorted.sort_by(need => (spelling.key(book.items[need.item].name), need.is_dried))
  sorted.sort_with((a, b) => a.weight.compare(b.weight) > 0)
  sorted
}

// Scales a weight by as much as takes `finished` to the target, and rounds it up. Like any weight
// after drying, `finished` is counted 100,000,000 times over.
fn to_hundredths(weight: Nat, finished: Nat, target_nanograms: Nat) -> Nat {
  claim is_rounded_up(
    result.value(),
    weight.value() * target_nanograms.value() * hundred_percent,
    finished.value(),
  )

  scaled = weight.mul(target_nanograms).mul(Nat.from_u64(hundred_percent))
  division = scaled.div_rem(finished.mul(Nat.from_u64(nanograms_in_a_hundredth)))
    else panic("something is left after drying")
  division.quotient.add(Nat.from_u64(if division.remainder.is_zero() { 0 } else { 1 }))
}
