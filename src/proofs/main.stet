// Lemmas for the claims in main.stet.
part of main

proof fn allergens_are_found(linked: book.Book, definitions: [Definition], blend: Str, root: Int) {
  require book.is_linked_from(linked.items, definitions), 0 <= root < linked.items.size
  require naming.key_of(linked.items[root].name) == naming.key_of(blend)
  claim every way: List<u32> {
    every allergen in naming.allergens_reached(definitions, blend, way) {
      nesting.has_allergen(linked, root, allergen)
    }
  }

  prove every way: List<u32> {
    are_found(linked, root, naming.allergens_reached(definitions, blend, way))
  } by {
    way_is_found(linked, definitions, blend, root, way)
  }
}

spec fn are_found(linked: book.Book, root: Int, allergens: [Text]) -> Bool {
  every allergen in allergens { nesting.has_allergen(linked, root, allergen) }
}

proof fn way_is_found(
  linked: book.Book,
  definitions: [Definition],
  blend: Str,
  root: Int,
  way: [u32],
) {
  require book.is_linked_from(linked.items, definitions), 0 <= root < linked.items.size
  require naming.key_of(linked.items[root].name) == naming.key_of(blend)
  claim are_found(linked, root, naming.allergens_reached(definitions, blend, way))

  if not naming.allergens_reached(definitions, blend, way).is_empty() {
    last = way[way.size - 1]
    book.has_its_item(linked, definitions, last)
    book.way_is_in_book(linked, definitions, way, way.size - 1)
    prove book.position_of(linked, definitions[way[0]].name) == root
    prove linked.items[book.position_of(linked, definitions[last].name)].contents
        is :ingredient(raw)
      and raw.allergens == naming.allergens_reached(definitions, blend, way)
  }
}
