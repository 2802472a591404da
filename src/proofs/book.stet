// Lemmas for the claims in book.stet.
part of book

// Whether each definition's key leads to its number, and no other key leads anywhere.
spec fn is_index_of(numbers: Map<Text, Int>, definitions: [Definition]) -> Bool {
  (every key, number in numbers {
    0 <= number < definitions.size and key == key_of(definitions[number].name)
  })
    and every number, definition in definitions {
      any key, found in numbers { key == key_of(definition.name) and found == number }
    }
}

// Whether `uses` has the number of the definition that each line of each blend names.
spec fn is_looked_up(uses: [List<Int>], definitions: [Definition]) -> Bool {
  uses.size == definitions.size and every n, definition in definitions {
    uses[n].size == portions_of(definition).size and every line, number in uses[n] {
      0 <= number < definitions.size
        and is_same_name(definitions[number].name, portions_of(definition)[line].name)
    }
  }
}

spec fn is_renumbered(item: Item, definition: Definition, uses: [Int], positions: [Size]) -> Bool {
  portions = portions_of(definition)
  item.name == definition.name and item.place == definition.place and match item.contents {
    :ingredient(raw) => definition.body is :ingredient(written) and raw == written
    :blend(parts) => parts.size == portions.size and every line, part in parts {
      part.amount.value() == portions[line].weight.value()
        and part.is_dried == portions[line].is_dried
        and uses.get(line) is some(number)
        and positions.get(number) == part.item
    }
  }
}

// Whether `positions` says where each definition's item is.
spec fn are_at(items: [Item], definitions: [Definition], positions: [Size]) -> Bool {
  positions.size == definitions.size and every number, at in positions {
    at < items.size and is_made_from(items[at], definitions[number], items)
  }
}

proof fn all_linked(
  definitions: [Definition],
  uses: [List<Int>],
  order: [u32],
  positions: [Size],
  items: [Item],
) {
  spec count = definitions.size

  require order.size == count, positions.size == count, items.size == count
  require naming.has_distinct_names(definitions), is_looked_up(uses, definitions)
  require every n in 0..count { positions[n] < count and order[positions[n]] == n }
  require every at, number in order {
    number < count and is_renumbered(items[at], definitions[number], uses[number], positions)
  }

  claim is_linked_from(items, definitions) and are_at(items, definitions, positions)

  prove every at, number in order { is_made_from(items[at], definitions[number], items) }

  // The order has every number and is no longer than that, so it has none twice.
  pigeonhole_in_range(positions, position => position, 0, count)
}

proof fn closes_circle(
  definitions: [Definition],
  uses: [List<Int>],
  circle: List<u32>,
  closing: Int,
) {
  require is_looked_up(uses, definitions), 0 < circle.size <= Size.max_items()

  spec last = circle[circle.size - 1]

  require every step in 1..circle.size {
    circle[step - 1] < uses.size and uses[circle[step - 1]].has(circle[step])
  }

  require last < uses.size and uses[last].get(closing) == circle[0]

  claim naming.is_at_fault(definitions, portions_of(definitions[last])[closing].place)

  portion = portions_of(definitions[last])[closing]
  prove every step in 1..circle.size {
    circle[step] < definitions.size
      and naming.has_line_naming(definitions[circle[step - 1]], definitions[circle[step]])
  }

  prove naming.leads(definitions, circle, portion.name, last)
}

// Where the item with a name is.
pub spec fn position_of(book: Book, name: Str) -> Int {
  book.items.find_where(item => is_same_name(item.name, name)) else -1
}

pub proof fn has_its_item(book: Book, definitions: [Definition], number: Int) {
  require is_linked_from(book.items, definitions), 0 <= number < definitions.size

  spec at = position_of(book, definitions[number].name)
  claim 0 <= at < book.items.size and is_made_from(book.items[at], definitions[number], book.items)
}

proof fn line_is_a_part(book: Book, definitions: [Definition], number: Int, line: Int) {
  require is_linked_from(book.items, definitions), 0 <= number < definitions.size
  require 0 <= line < portions_of(definitions[number]).size

  spec outer = position_of(book, definitions[number].name)
  spec inner = position_of(book, portions_of(definitions[number])[line].name)
  claim 0 <= inner < outer < book.items.size
    and line < book.items[outer].parts().size
    and book.items[outer].parts()[line].item == inner

  has_its_item(book, definitions, number)
  prove line < book.items[outer].parts().size
  part = book.items[outer].parts()[line]
  prove part.item < outer
    and is_same_name(book.items[part.item].name, portions_of(definitions[number])[line].name)
}

// Every way down the sheets is a way down the book, where each step leads to an earlier item.
pub proof fn way_is_in_book(book: Book, definitions: [Definition], way: [u32], step: Int) {
  require is_linked_from(book.items, definitions), naming.is_way_down(definitions, way)
  require 0 <= step < way.size

  spec outer = position_of(book, definitions[way[0]].name)
  spec inner = position_of(book, definitions[way[step]].name)
  claim 0 <= inner <= outer and nesting.is_in(book, inner, outer)

  decreases step

  has_its_item(book, definitions, way[step])
  if step > 0 {
    way_is_in_book(book, definitions, way, step - 1)
    blend = definitions[way[step - 1]]
    prove naming.has_line_naming(blend, definitions[way[step]])
    if portions_of(blend)
          .find_where(portion => is_same_name(portion.name, definitions[way[step]].name))
        is some(line) {
      line_is_a_part(book, definitions, way[step - 1], line)
      prove inner == position_of(book, portions_of(blend)[line].name)
      nesting.part_is_in(book, position_of(book, blend.name), line, outer)
    }
  }
}

proof fn line_is_sound(book: Book, definitions: [Definition], number: Int, line: Int) {
  require is_linked_from(book.items, definitions), 0 <= number < definitions.size
  require 0 <= line < portions_of(definitions[number]).size

  spec portion = portions_of(definitions[number])[line]
  claim not naming.is_bad_portion(definitions, number, portion)

  line_is_a_part(book, definitions, number, line)
  prove every way: List<u32> { not naming.leads(definitions, way, portion.name, number) } by {
    if naming.leads(definitions, way, portion.name, number) {
      way_is_in_book(book, definitions, way, way.size - 1)
    }
  }
}

proof fn no_fault(book: Book, definitions: [Definition]) {
  require is_linked_from(book.items, definitions), naming.has_distinct_names(definitions)
  claim naming.has_no_fault(definitions)

  prove every number, definition in definitions {
    every line, portion in portions_of(definition) {
      not naming.is_bad_portion(definitions, number, portion)
    }
  } by {
    line_is_sound(book, definitions, number, line)
  }
}

// An item dries away in the book just if its name does on the sheets.
proof fn dries_alike(book: Book, definitions: [Definition], at: Int, name: Str, steps: Int) {
  require is_linked_from(book.items, definitions), 0 <= at < book.items.size, at < steps
  require is_same_name(book.items[at].name, name)
  claim naming.dries_away(definitions, name, steps) == nesting.dries_away(book, at)
  decreases at

  item = book.items[at]
  prove any definition in definitions { is_made_from(item, definition, book.items) }
  prove every number, definition in definitions {
    if is_same_name(definition.name, name) { is_made_from(item, definition, book.items) }
  } by {
    has_its_item(book, definitions, number)
    prove position_of(book, definition.name) == at
  }

  if definitions.first_where(definition => is_made_from(item, definition, book.items))
      is some(definition) {
    prove every line, portion in portions_of(definition) {
      line < item.parts().size
        and naming.dries_away(definitions, portion.name, steps - 1)
          == nesting.dries_away(book, item.parts()[line].item)
    } by {
      dries_alike(book, definitions, item.parts()[line].item, portion.name, steps - 1)
    }
  }
}
