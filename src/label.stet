// Decides what a label says: which ingredients it lists, in what order and with what percentages.
import big { Nat }
import unicode
import ./book { Book }
import ./nesting
import ./numbers { Percent, hundred_percent }
import ./sheet { Problem }
import ./weights

// A share of the finished blend, in tenths of a percent.
pub type Tenths = Int where 0 <= it <= 1000

pub data Entry { name: Text, share: Tenths }

pub data Label {
  title: Text,
  entries: List<Entry>,
  cutoff: Percent,
  is_shortened: Bool,  // whether the cutoff left something off
  allergens: List<Text>,
}

pub fn make(book: Book, root: Size, cutoff: Percent) -> Label {
  require root < book.items.size

  blend = book.items[root]
  dried = weights.dried_weights(book, root)
  total = weights.add_up(dried)
  if total.is_zero() {
    fail Problem { place: blend.place, message: "nothing is left of \"{blend.name}\" after drying" }
  }

  listed = listed_items(book, dried, total, cutoff)
  Label {
    title: blend.name,
    entries: listed.map(at => Entry { name: book.items[at].name, share: share(dried[at], total) }),
    cutoff,
    is_shortened: listed.size < dried.count(weight => not weight.is_zero()),
    allergens: nesting.allergens(book, root),
  }
}

// Returns the positions of the items to list, heaviest first. Equal weights go by name.
fn listed_items(book: Book, dried: [Nat], total: Nat, cutoff: Percent) -> List<Size> {
  var listed = List<Size>()
  for at, weight in dried {
    if is_listed(weight, total, cutoff) { listed.push(at) }
  }

  listed.sort_by(at => unicode.name_key(book.items[at].name))
  listed.sort_with((a, b) => dried[a].compare(dried[b]) > 0)
  listed
}

// The exact share is compared with the cutoff, and not the rounded one.
fn is_listed(weight: Nat, total: Nat, cutoff: Percent) -> Bool {
  scaled = weight.mul(Nat.from_u64(hundred_percent))
  not weight.is_zero() and scaled.compare(total.mul(Nat.from_u64(u64(cutoff)))) >= 0
}

// Rounds to the nearest tenth of a percent, and a half up.
fn share(weight: Nat, total: Nat) -> Tenths {
  division = weight.mul(Nat.from_u64(2000)).add(total).div_rem(total.add(total))
    else panic("the total isn't 0")
  Int(division.quotient.to_u64() else panic("no weight is more than the total"))
}
