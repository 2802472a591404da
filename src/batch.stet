// Decides what a batch sheet says: what to weigh out, in what order and how much of each.
import big { Nat }
import ./book { Book, nothing_left }
import ./nesting
import ./numbers { Target, hundred_percent }
import ./spelling
import ./weights { Weights, weighed_out }

// `item` is a position in the book. The weight is in hundredths of a gram.
pub data Row { item: Size, name: Text, is_dried: Bool, hundredths: Nat }

pub data Batch { title: Text, target: Target, rows: List<Row>, allergens: List<Text> }

const nanograms_in_a_hundredth = 10_000_000

// Something to weigh out, with its exact weight in proportion to the others.
data Need { item: Size, is_dried: Bool, weight: Nat }

pub fn make(book: Book, root: Size, target: Target) -> Batch {
  require root < book.items.size

  blend = book.items[root]
  weighed = weights.weigh_out(book, root)
  needs = in_order(book, needs_in(weighed))
  finished = weights.add_up(weights.after_drying(book, weighed))
  if finished.is_zero() { fail nothing_left(blend, blend.place) }

  rows = needs.map(need => Row {
    item: need.item,
    name: book.items[need.item].name,
    is_dried: need.is_dried,
    hundredths: to_hundredths(need.weight, finished, target.nanograms),
  })

  Batch { title: blend.name, target, rows, allergens: nesting.allergens(book, root) }
}

fn needs_in(weighed: Weights) -> List<Need> {
  var needs = List<Need>()
  for item, plain in weighed.plain {
    dried = weighed.dried[item]
    if not plain.is_zero() { needs.push(Need { item, is_dried: false, weight: plain }) }
    if not dried.is_zero() { needs.push(Need { item, is_dried: true, weight: dried }) }
  }

  needs
}

// The heaviest comes first. Equal weights go by name, and then plain before dried.
fn in_order(book: Book, take needs: List<Need>) -> List<Need> {
  var sorted = needs
  sorted.sort_by(need => (spelling.key(book.items[need.item].name), need.is_dried))
  sorted.sort_with((a, b) => a.weight.compare(b.weight) > 0)
  sorted
}

// Scales a weight by as much as takes `finished` to the target, and rounds it up. Like any weight
// after drying, `finished` is counted 100,000,000 times over.
fn to_hundredths(weight: Nat, finished: Nat, target_nanograms: Nat) -> Nat {
  scaled = weight.mul(target_nanograms).mul(Nat.from_u64(hundred_percent))
  division = scaled.div_rem(finished.mul(Nat.from_u64(nanograms_in_a_hundredth)))
    else panic("something is left after drying")
  division.quotient.add(Nat.from_u64(if division.remainder.is_zero() { 0 } else { 1 }))
}
