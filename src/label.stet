// Decides what a label says: which ingredients it lists, in what order and with what percentages.
part proofs/label

import big { Nat }
import ./book { Book, Item, has_no_name_twice, nothing_left }
import ./naming { is_same_name, key_of }
import ./nesting
import ./numbers { Percent, hundred_percent }
import ./sheet { Problem }
import ./spelling
import ./weights { finished_weight }

// A share of the finished blend, in tenths of a percent.
pub type Tenths = Int where 0 <= it <= 1000

// A row has all the ingredients that go by one name. `item` is the position in the book of the one
// whose spelling it shows.
pub data Entry { item: Size, name: Text, share: Tenths }

pub data Label {
  title: Text,
  entries: List<Entry>,
  cutoff: Percent,
  is_shortened: Bool,  // whether the cutoff left something off
  allergens: List<Text>,
}

// What a label calls an item: its label name if it has one, and otherwise its own.
spec fn name_for(book: Book, item: Int) -> Str {
  found = book.items.get(item) else return ""
  if found.contents is :ingredient(raw) and raw.label is some(name) { name } else { found.name }
}

// The finished weight of all that goes by a name on the label.
spec fn weight_named(book: Book, root: Int, name: Str) -> Int {
  range_list(0, book.items.size).sum(item => {
    if is_same_name(name_for(book, item), name) { finished_weight(book, root, item) } else { 0 }
  })
}

spec fn finished_total(book: Book, root: Int) -> Int {
  range_list(0, book.items.size).sum(item => finished_weight(book, root, item))
}

spec fn reaches_cutoff(weight: Int, total: Int, cutoff: Int) -> Bool {
  weight > 0 and weight * hundred_percent >= total * cutoff
}

spec fn is_nearest_tenth(share: Int, weight: Int, total: Int) -> Bool {
  (2 * share - 1) * total <= 2000 * weight < (2 * share + 1) * total
}

pub fn make(book: Book, root: Size, cutoff: Percent) -> Label {
  require root < book.items.size
  spec whole = finished_total(book, root)
  claim fails == (whole == 0)
  claim if fails problem { problem.place == book.items[root].place }
  claim if succeeds {
    result.title == name_for(book, root) and result.cutoff == cutoff
  }

  // The label owns up to the cutoff just if that left off something with a finished weight.
  claim if succeeds {
    result.is_shortened == any item in 0..book.items.size {
      finished_weight(book, root, item) > 0
        and not reaches_cutoff(weight_named(book, root, name_for(book, item)), whole, cutoff)
    }
  }

  // The allergens are those of the blend's ingredients, whatever their weights and the cutoff.
  // They're sorted, and none is there twice.
  claim if succeeds { nesting.are_allergens_of(book, root, result.allergens) }

  // A name is listed once if all that goes by it reaches the cutoff, and otherwise not at all.
  claim if succeeds {
    every item in 0..book.items.size {
      name = name_for(book, item)
      result.entries.count(entry => is_same_name(entry.name, name))
        == if reaches_cutoff(weight_named(book, root, name), whole, cutoff) { 1 } else { 0 }
    }
  }

  // Each row has an ingredient's label name, and that name's share of the finished weight.
  claim if succeeds {
    every entry in result.entries {
      entry.item < book.items.size
        and entry.name == name_for(book, entry.item)
        and is_nearest_tenth(entry.share, weight_named(book, root, entry.name), whole)
    }
  }

  // The heaviest comes first.
  claim if succeeds {
    every at in 1..result.entries.size {
      weight_named(book, root, result.entries[at - 1].name)
        >= weight_named(book, root, result.entries[at].name)
    }
  }

  // Equal weights go by name.
  claim if succeeds {
    every at in 1..result.entries.size {
      if weight_named(book, root, result.entries[at - 1].name)
          == weight_named(book, root, result.entries[at].name) {
        key_of(result.entries[at - 1].name) <= key_of(result.entries[at].name)
      }
    }
  }

  // The label never names something that isn't in the blend.
  claim if succeeds {
    every entry in result.entries { nesting.is_in(book, entry.item, root) }
  }

  blend = book.items[root]
  finished = weights.finished_weights(book, root)
  total = weights.add_up(finished)
  prove total.value() == whole
  if total.is_zero() { fail nothing_left(blend, blend.place) }

  spec unmerged = finished
  merged = merge_by_name(book, finished)
  proof names_are_held(book, root, unmerged, merged)
  listed = listed_items(book, merged, total, cutoff)
  entries = to_entries(book, listed, merged, total)
  prove every item in 0..book.items.size {
    name = name_for(book, item)
    entries.count(entry => is_same_name(entry.name, name))
      == if reaches_cutoff(weight_named(book, root, name), whole, cutoff) { 1 } else { 0 }
  } by {
    is_listed_once(book, root, unmerged, merged, entries, whole, cutoff, name_for(book, item))
  }

  is_shortened = listed.size < merged.count(weight => not weight.is_zero())
  prove is_shortened == any weight in merged {
    weight.value() > 0 and not reaches_cutoff(weight.value(), whole, cutoff)
  }

  proof is_cut_short(book, root, merged, whole, cutoff)
  Label {
    title: label_name(blend),
    entries,
    cutoff,
    is_shortened,
    allergens: nesting.allergens(book, root),
  }
}

fn label_name(item: Item) -> Str {
  :ingredient(raw) = item.contents else return item.name
  raw.label else item.name
}

// Of the items that have some weight and go by the same name, the first on the sheets gets the
// weight of them all, and the others get none.
fn merge_by_name(book: Book, take finished: List<Nat>) -> List<Nat> {
  require finished.size == book.items.size
  spec given = old finished
  claim is_merged(book, given, result, given.size)

  // No two items have the same name of their own, so it takes a label name to make a pair.
  if not book.items.any(item => item.contents is :ingredient(raw) and raw.label is not none) {
    proof already_merged(book, given, given.size)
    return finished
  }

  var merged = finished, holders = Map<Text, Size>()
  for at, item in book.items {
    invariant is_merged(book, given, merged, at)
    invariant are_holders(book, holders, merged, at)

    if merged[at].is_zero() {
      proof passes_over(book, given, merged, at)
      continue
    }

    key = spelling.key(label_name(item))
    prove key == key_for(book, at)
    if holders.get(key) is some(holder) {
      spec before = merged
      (first, later) = if book.items[holder].number < item.number {
        (holder, at)
      } else {
        (at, holder)
      }

      merged[first] = merged[first].add(merged[later])
      merged[later] = Nat.zero()
      proof joins(book, given, before, merged, holder, at, first)
      holders[key] = first
    } else {
      proof passes_over(book, given, merged, at)
      holders[key] = at
    }
  }

  merged
}

fn to_entries(book: Book, listed: [Size], finished: [Nat], total: Nat) -> List<Entry> {
  claim result.size == listed.size
  claim every item: Int {
    result.count(entry => entry.item == item) == listed.count(at => at == item)
  }

  claim every n, entry in result {
    entry.item == listed[n]
      and entry.item < book.items.size
      and entry.item < finished.size
      and entry.name == name_for(book, entry.item)
      and is_nearest_tenth(entry.share, finished[entry.item].value(), total.value())
  }

  var entries = List<Entry>()
  for done, at in listed {
    invariant entries.size == done

    name = label_name(book.items[at])
    entries.push(Entry { item: at, name, share: share(finished[at], total) })
  }

  entries
}

// Returns the positions of the items to list, heaviest first. Equal weights go by name.
fn listed_items(book: Book, finished: [Nat], total: Nat, cutoff: Percent) -> List<Size> {
  require finished.size == book.items.size
  claim every at in result {
    at < finished.size and reaches_cutoff(finished[at].value(), total.value(), cutoff)
  }

  claim every item, weight in finished {
    result.count(at => at == item)
      == if reaches_cutoff(weight.value(), total.value(), cutoff) { 1 } else { 0 }
  }

  claim every at in 1..result.size {
    finished[result[at - 1]].value() >= finished[result[at]].value()
  }

  claim result.size
    == finished.count(weight => reaches_cutoff(weight.value(), total.value(), cutoff))
  claim every at in 1..result.size {
    if finished[result[at - 1]].value() == finished[result[at]].value() {
      key_of(name_for(book, result[at - 1])) <= key_of(name_for(book, result[at]))
    }
  }

  var listed = List<Size>()
  for at, weight in finished {
    invariant every n in listed {
      n < at and reaches_cutoff(finished[n].value(), total.value(), cutoff)
    }

    if is_listed(weight, total, cutoff) { listed.push(at) }
  }

  listed.sort_by(at => spelling.key(label_name(book.items[at])))
  listed.sort_with((a, b) => finished[a].compare(finished[b]) > 0)
  listed
}

// The exact share is compared with the cutoff, and not the rounded one.
fn is_listed(weight: Nat, total: Nat, cutoff: Percent) -> Bool {
  claim result == reaches_cutoff(weight.value(), total.value(), cutoff)

  scaled = weight.mul(Nat.from_u64(hundred_percent))
  not weight.is_zero() and scaled.compare(total.mul(Nat.from_u64(u64(cutoff)))) >= 0
}

// Rounds to the nearest tenth of a percent, and a half up.
fn share(weight: Nat, total: Nat) -> Tenths {
  claim is_nearest_tenth(result, weight.value(), total.value())

  division = weight.mul(Nat.from_u64(2000)).add(total).div_rem(total.add(total))
    else panic("the total isn't 0")
  Int(division.quotient.to_u64() else panic("no weight is more than the total"))
}
