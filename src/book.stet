// Links the definitions from all the sheets into one book, with no unknown names and no circles.
import big { Nat }
import graph
import unicode
import ./sheet { Definition, Ingredient, Place, Portion, Problem }

// One line of a blend. `item` is a position in the book. An amount only has meaning in proportion
// to the blend's other amounts.
pub data Part { item: Size, amount: Nat } where not amount.is_zero()

pub type Parts = List<Part> where it.size > 0
pub type Contents = ingredient(Ingredient) | blend(Parts)
pub data Item { name: Text, place: Place, contents: Contents }

// An ingredient has no parts.
pub fn Item.parts(self) -> [Part] {
  claim if @contents is :blend(parts) { result == parts } else { result.is_empty() }

  if @contents is :blend(parts) { parts } else { [] }
}

// A blend comes after everything that's in it, so a book can't hold a circular recipe.
pub type Book { pub readonly items: List<Item> }
  where every at, item in items {
    every part in item.parts() { part.item < at }
  }

pub fn Book.find(self, name: Str) -> Size? {
  key = unicode.name_key(unicode.words(name).join(" "))
  @items.find_where(item => unicode.name_key(item.name) == key)
}

pub fn link(definitions: [Definition]) -> Book {
  numbers = number_names(definitions)
  uses = definitions.map(definition => look_up_portions(definition, numbers))
  order = graph.Graph.of_lists(uses).reverse_toposort() catch cycle {
    fail circular_recipe(definitions, uses, cycle.nodes)
  }

  var positions = List<Size>.filled(definitions.size, 0)
  for position, number in order { positions[number] = position }

  Book { items: order.map(number => to_item(definitions[number], uses[number], positions)) }
}

// Maps each name's key to the number of its definition.
fn number_names(definitions: [Definition]) -> Map<Text, Int> {
  var numbers = Map<Text, Int>()
  for number, definition in definitions {
    key = unicode.name_key(definition.name)
    if numbers.get(key) is some(first) {
      message = "\"{definition.name}\" is already defined at {definitions[first].place}"
      fail Problem { place: definition.place, message }
    }

    numbers[key] = number
  }

  numbers
}

// Returns the number of the definition that each of a blend's lines names.
fn look_up_portions(definition: Definition, numbers: Map<Text, Int>) -> List<Int> {
  :blend(portions) = definition.body else return []
  if portions.is_empty() {
    fail Problem { place: definition.place, message: "\"{definition.name}\" has nothing in it" }
  }

  portions.map(portion => {
    numbers.get(unicode.name_key(portion.name))
      else fail Problem { place: portion.place, message: "unknown name \"{portion.name}\"" }
  })
}

// Points to the line that closes the circle, and names each blend on the way round.
fn circular_recipe(definitions: [Definition], uses: [List<Int>], circle: [u32]) -> Problem {
  (first, last) = (circle[0], circle[circle.size - 1])
  :blend(portions) = definitions[last].body else panic("only a blend uses anything")
  closing = uses[last].find(first) else panic("a circle's last blend uses its first")
  names = circle.map(number => definitions[number].name).join(" -> ")
  message = "circular recipe: {names} -> {definitions[first].name}"
  Problem { place: portions[closing].place, message }
}

fn to_item(definition: Definition, uses: [Int], positions: [Size]) -> Item {
  contents: Contents = match definition.body {
    :ingredient(ingredient) => :ingredient(ingredient)
    :blend(portions) => :blend(to_parts(portions, uses.map(number => positions[number])))
  }

  Item { name: definition.name, place: definition.place, contents }
}

fn to_parts(portions: [Portion], items: [Size]) -> List<Part> {
  List.filled_by(portions.size, at => Part { item: items[at], amount: portions[at].weight })
}
