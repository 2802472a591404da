// Links the definitions from all the sheets into one book, with no unknown names and no circles.
part proofs/book

import big { Nat }
import graph
import ./naming { is_same_name, key_of, portions_of }
import ./nesting
import ./sheet { Definition, Ingredient, Place, Portion, Problem }
import ./spelling

// One line of a blend. `item` is a position in the book. An amount only has meaning in proportion
// to the blend's other amounts.
pub data Part { item: Size, amount: Nat, is_dried: Bool } where not amount.is_zero()

pub type Parts = List<Part> where it.size > 0
pub type Contents = ingredient(Ingredient) | blend(Parts)

// `number` counts the definitions before this one on the sheets.
pub data Item { name: Text, place: Place, number: Int, contents: Contents }

// An ingredient has no parts.
pub fn Item.parts(self) -> [Part] {
  claim if @contents is :blend(parts) { result == parts } else { result.is_empty() }

  if @contents is :blend(parts) { parts } else { [] }
}

// A blend comes after everything that's in it, so a book can't hold a circular recipe.
pub type Book { pub readonly items: List<Item> }
  where every at, item in items {
    every part in item.parts() { part.item < at }
  }
  claim has_no_name_twice(@items)

pub spec fn has_no_name_twice(items: [Item]) -> Bool {
  opaque

  every a in 0..items.size {
    every b in 0..items.size { a == b or not is_same_name(items[a].name, items[b].name) }
  }
}

pub fn Book.find(self, name: Str) -> Size? {
  claim if result is some(at) {
    at < @items.size and key_of(@items[at].name) == key_of(name)
  } else {
    every item in @items { key_of(item.name) != key_of(name) }
  }

  key = spelling.key(name)
  @items.find_where(item => spelling.key(item.name) == key)
}

// Whether an item says just what a definition does, with each line linked to the item that it
// names.
pub spec fn is_made_from(item: Item, definition: Definition, items: [Item]) -> Bool {
  portions = portions_of(definition)
  item.name == definition.name and item.place == definition.place and match item.contents {
    :ingredient(raw) => definition.body is :ingredient(written) and raw == written
    :blend(parts) => parts.size == portions.size and every line, part in parts {
      part.amount.value() == portions[line].weight.value()
        and part.is_dried == portions[line].is_dried
        and part.item < items.size
        and is_same_name(items[part.item].name, portions[line].name)
    }
  }
}

// Whether there's one item for each definition and no other, and no two items share a name.
pub spec fn is_linked_from(items: [Item], definitions: [Definition]) -> Bool {
  items.size == definitions.size
    and (every definition in definitions {
      any item in items { is_made_from(item, definition, items) }
    })
    and (every item in items {
      any definition in definitions { is_made_from(item, definition, items) }
    })
    and has_no_name_twice(items)
}

pub fn link(definitions: [Definition]) -> Book {
  claim succeeds
    == (naming.has_no_fault(definitions)
      and not naming.has_line_dried_to_nothing(definitions, definitions.size))
  claim if succeeds { is_linked_from(result.items, definitions) }

  // A dried line of which nothing is left is reported only if there's no other fault.
  claim if fails problem {
    naming.is_at_fault(definitions, problem.place)
      or (naming.has_no_fault(definitions)
        and naming.is_first_dried_to_nothing(definitions, problem.place))
  }

  numbers = number_names(definitions)
  uses = definitions.map(definition => look_up_portions(definition, numbers))
  prove is_looked_up(uses, definitions)
  order = graph.Graph.of_lists(uses).reverse_toposort() catch cycle {
    fail circular_recipe(definitions, uses, cycle.nodes)
  }

  var positions = List<Size>.filled(definitions.size, 0)
  for position, number in order {
    invariant positions.size == definitions.size
    invariant every number_done in order[..position] {
      positions[number_done] < position and order[positions[number_done]] == number_done
    }

    positions[number] = position
  }

  prove every n in 0..definitions.size { positions[n] < order.size and order[positions[n]] == n }
  items = order.map(number => to_item(definitions[number], number, uses[number], positions))
  proof all_linked(definitions, uses, order, positions, items)
  book = Book { items }
  proof no_fault(book, definitions)
  refuse_lines_dried_to_nothing(book, definitions, positions)
  book
}

// Goes by the order of the sheets, and not of the book, so that the first such line is reported.
fn refuse_lines_dried_to_nothing(book: Book, definitions: [Definition], positions: [Size]) {
  proved require is_linked_from(book.items, definitions), are_at(book.items, definitions, positions)
  claim succeeds == not naming.has_line_dried_to_nothing(definitions, definitions.size)
  claim if fails problem { naming.is_first_dried_to_nothing(definitions, problem.place) }

  is_gone = nesting.drying_away(book)
  for number, definition in definitions {
    invariant not naming.has_line_dried_to_nothing(definitions, number)

    :blend(portions) = definition.body else continue
    for line, part in book.items[positions[number]].parts() {
      invariant every earlier in 0..line {
        not naming.is_dried_to_nothing(definitions, portions[earlier])
      }

      proof dries_alike(book, definitions, part.item, portions[line].name, definitions.size)
      if part.is_dried and is_gone[part.item] {
        fail nothing_left(book.items[part.item], portions[line].place)
      }
    }
  }
}

pub fn nothing_left(item: Item, place: Place) -> Problem {
  Problem { place, message: "nothing is left of \"{item.name}\" after drying" }
}

// Maps each name's key to the number of its definition.
fn number_names(definitions: [Definition]) -> Map<Text, Int> {
  claim if succeeds {
    naming.has_distinct_names(definitions) and is_index_of(result, definitions)
  }

  var numbers = Map<Text, Int>()
  for number, definition in definitions {
    invariant naming.has_distinct_names(definitions[..number])
      and is_index_of(numbers, definitions[..number])

    key = spelling.key(definition.name)
    if numbers.get(key) is some(first) {
      message = "\"{definition.name}\" is already defined at {definitions[first].place}"
      fail Problem { place: definition.place, message }
    }

    numbers[key] = number
  }

  numbers
}

// Returns the number of the definition that each of a blend's lines names.
fn look_up_portions(definition: Definition, numbers: Map<Text, Int>) -> List<Int> {
  spec lines = portions_of(definition)
  claim if succeeds {
    result.size == lines.size and every line, number in result {
      any key, found in numbers { found == number and key == key_of(lines[line].name) }
    }
  }

  claim if fails problem {
    (problem.place == definition.place and definition.body is :blend(_) and lines.is_empty())
      or any portion in lines {
        portion.place == problem.place and every key, _ in numbers { key != key_of(portion.name) }
      }
  }

  :blend(portions) = definition.body else return []
  if portions.is_empty() {
    fail Problem { place: definition.place, message: "\"{definition.name}\" has nothing in it" }
  }

  portions.map(portion => {
    numbers.get(spelling.key(portion.name))
      else fail Problem { place: portion.place, message: "unknown name \"{portion.name}\"" }
  })
}

// Points to the line that closes the circle, and names each blend on the way round.
fn circular_recipe(definitions: [Definition], uses: [List<Int>], circle: List<u32>) -> Problem {
  // The library doesn't prove that its circle is real, so each step of it is checked.
  require every step in 1..circle.size { uses[circle[step - 1]].has(circle[step]) }
  proved require is_looked_up(uses, definitions)
  claim naming.is_at_fault(definitions, result.place)

  (first, last) = (circle[0], circle[circle.size - 1])
  :blend(portions) = definitions[last].body else panic("only a blend uses anything")
  closing = uses[last].find(first) else panic("a circle's last blend uses its first")
  names = circle.map(number => definitions[number].name).join(" -> ")
  message = "circular recipe: {names} -> {definitions[first].name}"
  proof closes_circle(definitions, uses, circle, closing)
  Problem { place: portions[closing].place, message }
}

fn to_item(definition: Definition, number: Int, uses: [Int], positions: [Size]) -> Item {
  claim is_renumbered(result, definition, uses, positions)

  contents: Contents = match definition.body {
    :ingredient(ingredient) => :ingredient(ingredient)
    :blend(portions) => :blend(to_parts(portions, uses.map(used => positions[used])))
  }

  Item { name: definition.name, place: definition.place, number, contents }
}

fn to_parts(portions: [Portion], items: [Size]) -> List<Part> {
  List.filled_by(portions.size, at => {
    Part { item: items[at], amount: portions[at].weight, is_dried: portions[at].is_dried }
  })
}
