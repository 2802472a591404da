// Lemmas for the claims in main.stet.
part of main

proof fn allergens_are_found(linked: book.Book, definitions: [Definition], blend: Str, root: Int) {
  require book.is_linked_from(linked.items, definitions), 0 <= root < linked.items.size
  require naming.key_of(linked.items[root].name) == naming.key_of(blend)
  claim every way: List<u32> {
    every allergen in naming.allergens_reached(definitions, blend, way) {
      nesting.has_allergen(linked, root, allergen)
    }
  } by {
    last = way[way.size - 1]
    book.has_its_item(linked, definitions, last)
    book.way_is_in_book(linked, definitions, way, way.size - 1)
    prove book.position_of(linked, definitions[way[0]].name) == root

    // The ingredient at the end of the way is the one that `has_allergen` asks for.
    at = book.position_of(linked, definitions[last].name)
    prove nesting.is_in(linked, at, root)
      and linked.items[at].contents is :ingredient(raw)
      and raw.allergens.has(allergen)
  }
}
