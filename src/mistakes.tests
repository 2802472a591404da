// Puts one mistake into a job's sheets, and says which errors would be right for it.
import ./model { Job, sheet_names }

table Malformed | line: Str             | message: Str {
  keyword       | "alergens milk"       | "expected `ingredient`, `label`, `loss`, `allergens`, `blend` or a line like `20 g Ginger`"
  no_name       | "blend"               | "the name is missing"
  no_label_name | "label"               | "the name is missing"
  unit          | "5 oz almond"         | "expected a number with at most 6 decimals, then mg, g or kg, then a name"
  zero          | "0.0 kg almond"       | "a weight has to be more than 0"
  loss          | "loss 100.1%"         | "expected a loss from 0% to 100%, with at most 6 decimals, such as 4.5%"
  comma         | "allergens milk,,soy" | "an allergen's name is missing"
  control       | "# \u{1b}"            | "this line has a control character (U+001B)"
}

table Commenting | signs: Str {
  tight          | "#"
  spaced         | "# "
  doubled        | "  ##\t"
  twice          | "# # "
  pasted         | "#\u{a0}\u{200b}"
}

// Each number is wrapped round to the lines or the blends that the job has.
pub type Mistake =
  | malformed(Malformed, line: u8)
  | unknown_name(blend: u8, line: u8)
  | loss_in_blend(blend: u8, line: u8)
  | label_in_blend(blend: u8, line: u8)
  | commented_heading(heading: u8, Commenting)
  | empty_blend(before_blend: u8)
  | defined_again(blend: u8, sheet: u8)
  | circle(blend: u8, line: u8, outer: u8)

// `at` counts from 0.
data Spot { sheet: Int, at: Int }

fn Spot.error(self, message: Str) -> Text { "{sheet_names[@sheet]}:{@at + 1}: {message}\n" }

// Several circles may pass through one wrong line, and the error may be about any of them.
pub data Spoiled { sheets: List<List<Text>>, right_errors: List<Text> }

pub fn spoil(job: Job, mistake: Mistake) -> Spoiled {
  var sheets = job.sheets()
  count = job.recipes.size
  right_errors: List<Text> = match mistake {
    :malformed(kind, line) => {
      spots = all_spots(sheets)
      spot = spots[Int(line) * 7 % spots.size]
      sheets[spot.sheet].insert(spot.at, kind.line)
      [spot.error(kind.message)]
    }
    :unknown_name(blend, line) => {
      spot = add_to_blend(edit sheets, Int(blend) % count, line, "1 g Apple")
      [spot.error("unknown name \"Apple\"")]
    }
    :loss_in_blend(blend, line) => {
      spot = add_to_blend(edit sheets, Int(blend) % count, line, "loss 5%")
      [spot.error("`loss` belongs under an `ingredient` line")]
    }
    :label_in_blend(blend, line) => {
      spot = add_to_blend(edit sheets, Int(blend) % count, line, "label Tea")
      [spot.error("`label` belongs under an `ingredient` line")]
    }
    :commented_heading(heading, how) => [comment_out(edit sheets, heading, how)]
    :empty_blend(before_blend) => {
      spot = heading(sheets, Int(before_blend) % count)
      sheets[spot.sheet].insert(spot.at, "blend Nothing")
      [spot.error("\"Nothing\" has nothing in it")]
    }
    :defined_again(blend, sheet) => [define_again(edit sheets, Int(blend) % count, sheet)]
    :circle(blend, line, outer) => {
      inner = Int(blend) % count
      outers = List
        .filled_by(count, n => count - 1 - n)
        .filter(n => not ways(sheets, n, inner, []).is_empty())
      _ = add_to_blend(edit sheets, inner, line, "1 g MIX  {outers[Int(outer) % outers.size]}")
      circle_errors(sheets, count)
    }
  }

  Spoiled { sheets, right_errors }
}

// Every spot where a line could be put.
fn all_spots(sheets: [List<Text>]) -> List<Spot> {
  var spots = List<Spot>()
  for sheet, lines in sheets {
    for at in 0..=lines.size { spots.push(Spot { sheet, at }) }
  }

  spots
}

fn heading(sheets: [List<Text>], blend: Int) -> Spot {
  for sheet, lines in sheets {
    if lines.find("blend mix {blend}") is some(at) { return Spot { sheet, at } }
  }

  panic("every blend is on a sheet")
}

// A blend's lines end at a blank one.
fn lines_of(sheets: [List<Text>], blend: Int) -> List<Text> {
  spot = heading(sheets, blend)
  rest = sheets[spot.sheet][spot.at + 1..]
  rest[..rest.find("") else panic("a blank line follows each blend")]
}

fn add_to_blend(edit sheets: List<List<Text>>, blend: Int, line: u8, text: Str) -> Spot {
  start = heading(sheets, blend)
  spot = Spot { ..start, at: start.at + 1 + Int(line) % (lines_of(sheets, blend).size + 1) }
  sheets[spot.sheet].insert(spot.at, text)
  spot
}

// Comments out a heading that has some lines under it. The first of those is at fault.
fn comment_out(edit sheets: List<List<Text>>, choice: u8, how: Commenting) -> Text {
  var candidates = List<(Spot, Spot)>()
  for sheet, lines in sheets {
    for at, line in lines {
      gap = lines[at + 1..].find_where(next => not next.is_empty() and not next.starts_with("#"))
        else continue
      if is_heading(line) and not is_heading(lines[at + 1 + gap]) {
        candidates.push((Spot { sheet, at }, Spot { sheet, at: at + 1 + gap }))
      }
    }
  }

  (comment, stray) = candidates[Int(choice) % candidates.size]
  sheets[comment.sheet][comment.at].insert(0, how.signs)
  stray.error(
    "this line belongs to nothing, since the comment at line {comment.at + 1} "
      + "reads as a commented-out heading"
  )
}

fn is_heading(line: Str) -> Bool {
  line.starts_with("ingredient ") or line.starts_with("blend ")
}

// Adds an ingredient with a blend's name at the end of a sheet. The later of the two is at fault.
fn define_again(edit sheets: List<List<Text>>, blend: Int, sheet: u8) -> Text {
  original = heading(sheets, blend)
  number = Int(sheet) % sheets.size
  added = Spot { sheet: number, at: sheets[number].size }
  sheets[number].push("ingredient Mix {blend}")
  (first, second, name) = if added.sheet < original.sheet {
    (added, original, "mix")
  } else {
    (original, added, "Mix")
  }

  second.error("\"{name} {blend}\" is already defined at {sheet_names[first.sheet]}:{first.at + 1}")
}

// Returns the first line of `outer` that names `inner`.
fn line_naming(sheets: [List<Text>], outer: Int, inner: Int) -> Spot? {
  start = heading(sheets, outer)
  line = try lines_of(sheets, outer).find_where(line => line.ends_with("MIX  {inner}"))
  Spot { ..start, at: start.at + 1 + line }
}

// Returns each way down from one blend to another that passes through no blend twice.
fn ways(sheets: [List<Text>], from: Int, to: Int, passed: [Int]) -> List<List<Int>> {
  way = passed + [from]
  if from == to { return [way] }

  var found = List<List<Int>>()
  for next in 0..model.max_recipes {
    if not way.has(next) and line_naming(sheets, from, next) is not none {
      found.append(ways(sheets, next, to, way))
    }
  }

  found
}

// A circle is reported at the line that leads from its last blend back to its first.
fn circle_errors(sheets: [List<Text>], count: Int) -> List<Text> {
  var errors = List<Text>()
  for first in 0..count {
    for last in 0..count {
      closing = line_naming(sheets, last, first) else continue
      for way in ways(sheets, first, last, []) {
        names = (way + [first]).map(blend => "mix {blend}").join(" -> ")
        errors.push(closing.error("circular recipe: {names}"))
      }
    }
  }

  errors
}
