// Lemmas for the claims in label.stet.
part of label

spec fn key_for(book: Book, item: Int) -> [u8] { key_of(name_for(book, item)) }

// The sum of the first `end` weights whose items go by the name with this key.
spec fn sum_named(book: Book, all: [Nat], key: [u8], end: Int) -> Int {
  claim result >= 0

  if not 0 < end <= all.size { return 0 }
  sum_named(book, all, key, end - 1)
    + if key_for(book, end - 1) == key { all[end - 1].value() } else { 0 }
}

// Whether the first `end` weights have been merged, and the rest left alone.
spec fn is_merged(book: Book, finished: [Nat], merged: [Nat], end: Int) -> Bool {
  finished.size == book.items.size
    and merged.size == finished.size
    and 0 <= end <= finished.size
    and (every n in end..finished.size { merged[n].value() == finished[n].value() })
    and (every holder in 0..end {
      if merged[holder].value() > 0 {
        finished[holder].value() > 0
          and merged[holder].value() == sum_named(book, finished, key_for(book, holder), end)
      }
    })
    and (every n in 0..end {
      if finished[n].value() > 0 {
        any holder in 0..end {
          merged[holder].value() > 0 and key_for(book, holder) == key_for(book, n)
        }
      }
    })
    and every a in 0..end {
      every b in 0..end {
        if merged[a].value() > 0 and merged[b].value() > 0 {
          a == b or key_for(book, a) != key_for(book, b)
        }
      }
    }
}

// Whether `holders` has just those of the first `end` items that have some weight, by their keys.
spec fn are_holders(book: Book, holders: Map<Text, Size>, merged: [Nat], end: Int) -> Bool {
  end <= merged.size
    and (every key, holder in holders {
      holder < end and merged[holder].value() > 0 and key == key_for(book, holder)
    })
    and every n in 0..end {
      if merged[n].value() > 0 {
        any key, holder in holders { key == key_for(book, n) and holder == n }
      }
    }
}

proof fn nothing_named(book: Book, all: [Nat], key: [u8], end: Int) {
  require 0 <= end <= all.size
  claim (sum_named(book, all, key, end) == 0)
    == every n in 0..end { key_for(book, n) != key or all[n].value() == 0 }
  decreases end

  if end > 0 { nothing_named(book, all, key, end - 1) }
}

// An item that has no weight, or is the first to go by its name, changes nothing.
proof fn passes_over(book: Book, finished: [Nat], merged: [Nat], at: Int) {
  require is_merged(book, finished, merged, at), at < finished.size
  require merged[at].value() == 0 or every n in 0..at {
    merged[n].value() == 0 or key_for(book, n) != key_for(book, at)
  }

  claim is_merged(book, finished, merged, at + 1)

  nothing_named(book, finished, key_for(book, at), at)
}

// An item's weight is added to that of an earlier one with its name, and `first` gets the sum.
proof fn joins(
  book: Book,
  finished: [Nat],
  before: [Nat],
  after: [Nat],
  holder: Int,
  at: Int,
  first: Int,
) {
  require is_merged(book, finished, before, at), 0 <= holder < at < finished.size
  require before[holder].value() > 0, before[at].value() > 0, first == holder or first == at
  require key_for(book, holder) == key_for(book, at), after.size == before.size
  require after[first].value() == before[holder].value() + before[at].value()
  require every n in 0..after.size {
    n == first or after[n].value() == if n == holder or n == at { 0 } else { before[n].value() }
  }

  claim is_merged(book, finished, after, at + 1)
}

proof fn already_merged(book: Book, finished: [Nat], end: Int) {
  require finished.size == book.items.size, 0 <= end <= finished.size
  require every n in 0..finished.size { name_for(book, n) == book.items[n].name }
  claim is_merged(book, finished, finished, end)
  decreases end

  if end > 0 {
    already_merged(book, finished, end - 1)
    prove has_no_name_twice(book.items)
    passes_over(book, finished, finished, end - 1)
  }
}

proof fn adds_up_by_name(book: Book, root: Int, finished: [Nat], name: Str, end: Int) {
  require 0 <= end <= finished.size
  require every at, weight in finished { weight.value() == finished_weight(book, root, at) }
  claim sum_named(book, finished, key_of(name), end) == range_list(0, end).sum(item => {
    if is_same_name(name_for(book, item), name) { finished_weight(book, root, item) } else { 0 }
  })

  decreases end

  if end > 0 { adds_up_by_name(book, root, finished, name, end - 1) }
}

// Whether each name's weight is with just one of the items that go by it.
spec fn holds_names(book: Book, root: Int, merged: [Nat]) -> Bool {
  merged.size == book.items.size
    and (every holder, weight in merged {
      if weight.value() > 0 {
        finished_weight(book, root, holder) > 0
          and weight.value() == weight_named(book, root, name_for(book, holder))
      }
    })
    and every item in 0..merged.size {
      if finished_weight(book, root, item) > 0 {
        any weight in merged {
          weight.value() > 0 and weight.value() == weight_named(book, root, name_for(book, item))
        }
      }
    }
}

proof fn names_are_held(book: Book, root: Int, finished: [Nat], merged: [Nat]) {
  require is_merged(book, finished, merged, finished.size)
  require every at, weight in finished { weight.value() == finished_weight(book, root, at) }
  claim holds_names(book, root, merged)

  prove every item in 0..finished.size {
    sum_named(book, finished, key_for(book, item), finished.size)
      == weight_named(book, root, name_for(book, item))
  } by {
    adds_up_by_name(book, root, finished, name_for(book, item), finished.size)
  }
}

proof fn is_listed_once(
  book: Book,
  root: Int,
  finished: [Nat],
  merged: [Nat],
  entries: [Entry],
  total: Int,
  cutoff: Int,
  name: Str,
) {
  require is_merged(book, finished, merged, finished.size)
  require every at, weight in finished { weight.value() == finished_weight(book, root, at) }
  require every entry in entries {
    entry.item < merged.size
      and merged[entry.item].value() > 0
      and entry.name == name_for(book, entry.item)
  }

  require every item, weight in merged {
    entries.count(entry => entry.item == item)
      == if reaches_cutoff(weight.value(), total, cutoff) { 1 } else { 0 }
  }

  claim entries.count(entry => is_same_name(entry.name, name))
    == if reaches_cutoff(weight_named(book, root, name), total, cutoff) { 1 } else { 0 }

  adds_up_by_name(book, root, finished, name, finished.size)
  if any holder in 0..merged.size {
    merged[holder].value() > 0 and key_for(book, holder) == key_of(name)
  } {
    prove every holder in 0..merged.size {
      if merged[holder].value() > 0 and key_for(book, holder) == key_of(name) {
        entries.count(entry => is_same_name(entry.name, name))
          == entries.count(entry => entry.item == holder)
      }
    } by {
      if merged[holder].value() > 0 and key_for(book, holder) == key_of(name) {
        count_same(entries, entry => is_same_name(entry.name, name), entry => entry.item == holder)
      }
    }
  } else {
    nothing_named(book, finished, key_of(name), finished.size)
  }
}

// The cutoff leaves off a weight just if it leaves off the name of something that has one.
proof fn is_cut_short(book: Book, root: Int, merged: [Nat], total: Int, cutoff: Int) {
  require holds_names(book, root, merged)
  claim (any weight in merged {
    weight.value() > 0 and not reaches_cutoff(weight.value(), total, cutoff)
  })
    == any item in 0..book.items.size {
      finished_weight(book, root, item) > 0
        and not reaches_cutoff(weight_named(book, root, name_for(book, item)), total, cutoff)
    }
}
