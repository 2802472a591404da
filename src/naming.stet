// What the names on the sheets refer to, for the claims in book.stet and main.stet. None of this
// runs, and none of it may call the linker that it judges.
import unicode
import ./sheet { Definition, Place, Portion }

// Two names are the same if their keys are.
pub spec fn key_of(name: Str) -> [u8] {
  if name.size <= Size.max_items() and unicode.name_key(name) returns _ {
    unicode.name_key(name)
  } else {
    []
  }
}

pub spec fn is_same_name(a: Str, b: Str) -> Bool { key_of(a) == key_of(b) }

// An ingredient has no portions.
pub spec fn portions_of(definition: Definition) -> [Portion] {
  if definition.body is :blend(portions) { portions } else { [] }
}

pub spec fn has_distinct_names(definitions: [Definition]) -> Bool {
  every later in 0..definitions.size {
    every earlier in 0..later {
      not is_same_name(definitions[earlier].name, definitions[later].name)
    }
  }
}
