// Lemmas for the claims in book.stet.
part of book

// Whether each definition's key leads to its number, and no other key leads anywhere.
spec fn is_index_of(numbers: Map<Text, Int>, definitions: [Definition]) -> Bool {
  (every key, number in numbers {
    0 <= number < definitions.size and key == key_of(definitions[number].name)
  })
    and every number, definition in definitions {
      any key, found in numbers { key == key_of(definition.name) and found == number }
    }
}

// Whether `uses` has the number of the definition that each line of each blend names.
spec fn is_looked_up(uses: [List<Int>], definitions: [Definition]) -> Bool {
  uses.size == definitions.size and every n, definition in definitions {
    uses[n].size == portions_of(definition).size and every line, number in uses[n] {
      0 <= number < definitions.size
        and is_same_name(definitions[number].name, portions_of(definition)[line].name)
    }
  }
}

spec fn is_renumbered(item: Item, definition: Definition, uses: [Int], positions: [Size]) -> Bool {
  portions = portions_of(definition)
  item.name == definition.name and item.place == definition.place and match item.contents {
    :ingredient(raw) => definition.body is :ingredient(written) and raw == written
    :blend(parts) => parts.size == portions.size and every line, part in parts {
      part.amount.value() == portions[line].weight.value()
        and uses.get(line) is some(number)
        and positions.get(number) == part.item
    }
  }
}

proof fn all_linked(
  definitions: [Definition],
  uses: [List<Int>],
  order: [u32],
  positions: [Size],
  items: [Item],
) {
  spec count = definitions.size

  require order.size == count, positions.size == count, items.size == count
  require naming.has_distinct_names(definitions), is_looked_up(uses, definitions)
  require every n in 0..count { positions[n] < count and order[positions[n]] == n }
  require every at, number in order {
    number < count and is_renumbered(items[at], definitions[number], uses[number], positions)
  }

  claim is_linked_from(items, definitions)

  prove every n in 0..count { items[positions[n]].name == definitions[n].name }
  prove every at, number in order { is_made_from(items[at], definitions[number], items) }
  prove every n in 0..count { is_made_from(items[positions[n]], definitions[n], items) }

  // The order has every number and is no longer than that, so it has none twice.
  pigeonhole_in_range(positions, position => position, 0, count)
  prove every at, number in order { positions[number] == at }
}
