// What the names on the sheets refer to, for the claims in book.stet and main.stet. None of this
// runs, and none of it may call the linker that it judges.
import ./numbers { hundred_percent }
import ./sheet { Definition, Place, Portion }
import ./spelling

// Two names are the same if their keys are.
pub spec fn key_of(name: Str) -> [u8] {
  if name.size <= Size.max_items() and spelling.key(name) returns _ {
    spelling.key(name)
  } else {
    []
  }
}

pub spec fn is_same_name(a: Str, b: Str) -> Bool { key_of(a) == key_of(b) }

// An ingredient has no portions.
pub spec fn portions_of(definition: Definition) -> [Portion] {
  if definition.body is :blend(portions) { portions } else { [] }
}

pub spec fn has_distinct_names(definitions: [Definition]) -> Bool {
  every later in 0..definitions.size {
    every earlier in 0..later {
      not is_same_name(definitions[earlier].name, definitions[later].name)
    }
  }
}

pub spec fn is_defined(definitions: [Definition], name: Str) -> Bool {
  any definition in definitions { is_same_name(definition.name, name) }
}

pub spec fn has_line_naming(outer: Definition, inner: Definition) -> Bool {
  any portion in portions_of(outer) { is_same_name(portion.name, inner.name) }
}

// A way down lists the numbers of some definitions, each of which has a line that names the next.
pub spec fn is_way_down(definitions: [Definition], way: [u32]) -> Bool {
  way.size > 0
    and (every number in way { number < definitions.size })
    and every step in 1..way.size {
      has_line_naming(definitions[way[step - 1]], definitions[way[step]])
    }
}

// Whether a way leads from what's called `outer` down to the definition with the number `inner`.
pub spec fn leads(definitions: [Definition], way: [u32], outer: Str, inner: Int) -> Bool {
  is_way_down(definitions, way)
    and is_same_name(definitions[way[0]].name, outer)
    and way[way.size - 1] == inner
}

// A heading is at fault if its name is taken, or if its blend is empty.
pub spec fn has_bad_heading(definitions: [Definition], number: Int) -> Bool {
  definition = definitions.get(number) else return false
  (any earlier in 0..number { is_same_name(definitions[earlier].name, definition.name) })
    or (definition.body is :blend(portions) and portions.is_empty())
}

// A line is at fault if its name is unknown, or leads back to the blend that the line is in.
pub spec fn is_bad_portion(definitions: [Definition], blend: Int, portion: Portion) -> Bool {
  not is_defined(definitions, portion.name)
    or any way: List<u32> { leads(definitions, way, portion.name, blend) }
}

pub spec fn is_at_fault(definitions: [Definition], place: Place) -> Bool {
  any number, definition in definitions {
    (definition.place == place and has_bad_heading(definitions, number))
      or any portion in portions_of(definition) {
        portion.place == place and is_bad_portion(definitions, number, portion)
      }
  }
}

pub spec fn has_no_fault(definitions: [Definition]) -> Bool {
  every number, definition in definitions {
    not has_bad_heading(definitions, number) and every portion in portions_of(definition) {
      not is_bad_portion(definitions, number, portion)
    }
  }
}

// Whether every ingredient that a name leads to, in fewer than `steps` steps, has a loss of 100%.
pub spec fn dries_away(definitions: [Definition], name: Str, steps: Int) -> Bool {
  decreases steps

  steps <= 0 or every definition in definitions {
    if is_same_name(definition.name, name) {
      match definition.body {
        :ingredient(raw) => raw.loss == hundred_percent
        :blend(portions) => every portion in portions {
          dries_away(definitions, portion.name, steps - 1)
        }
      }
    }
  }
}

// Whether a line is dried, and nothing is left of what it names. With no circles, no way down has
// as many steps as there are definitions.
pub spec fn is_dried_to_nothing(definitions: [Definition], portion: Portion) -> Bool {
  portion.is_dried and dries_away(definitions, portion.name, definitions.size)
}

// Whether any of the first `end` definitions has such a line.
pub spec fn has_line_dried_to_nothing(definitions: [Definition], end: Int) -> Bool {
  any number, definition in definitions {
    number < end
      and any portion in portions_of(definition) { is_dried_to_nothing(definitions, portion) }
  }
}

pub spec fn is_first_dried_to_nothing(definitions: [Definition], place: Place) -> Bool {
  any number, definition in definitions {
    not has_line_dried_to_nothing(definitions, number)
      and any line, portion in portions_of(definition) {
        portion.place == place
          and is_dried_to_nothing(definitions, portion)
          and every earlier in 0..line {
            not is_dried_to_nothing(definitions, portions_of(definition)[earlier])
          }
      }
  }
}

// The allergens of the ingredient that a way leads to, if it starts at the blend that was asked
// for.
pub spec fn allergens_reached(definitions: [Definition], blend: Str, way: [u32]) -> [Text] {
  if is_way_down(definitions, way)
      and is_same_name(definitions[way[0]].name, blend)
      and definitions[way[way.size - 1]].body is :ingredient(raw) {
    raw.allergens
  } else {
    []
  }
}
