// Lemmas for the claims in sheet.stet.
part of sheet

// How a line that isn't a heading changes the definition above it.
spec fn is_extended_by(before: Definition, after: Definition, line: Line) -> Bool {
  after.name == before.name and after.place == before.place and match line {
    :blank => after.body == before.body
    :heading(_) => false
    :label(name) => before.body is :ingredient(had)
      and after.body is :ingredient(has)
      and had.label is none
      and has.label == name
      and has.loss == had.loss
      and has.allergens == had.allergens
    :loss(loss) => before.body is :ingredient(had)
      and after.body is :ingredient(has)
      and has.label == had.label
      and had.loss == 0
      and has.loss == loss
      and has.allergens == had.allergens
    :allergens(allergens) => before.body is :ingredient(had)
      and after.body is :ingredient(has)
      and has.label == had.label
      and has.loss == had.loss
      and has.allergens == had.allergens + allergens
    :portion(portion) =>
      before.body is :blend(had) and after.body is :blend(has) and has == had + [portion]
  }
}

proof fn extends(
  before: Definition,
  after: Definition,
  file: Str,
  lines: [[u8]],
  at: Int,
  place: Place,
  line: Line,
) {
  require 0 <= at < lines.size, place.file == file, place.line == at + 1
  require is_meaning_of(line, place, lines[at]), is_extended_by(before, after, line)
  require is_written_on(before, file, lines, at)
  claim is_written_on(after, file, lines, at + 1)

  start = before.place.line
  prove 1 <= start <= at
  prove range_list(start, at + 1) == range_list(start, at) + [at]
  prove syntax.portion_lines(lines, start, at + 1)
    == syntax.portion_lines(lines, start, at) + if line is :portion(_) { [at] } else { [] }
}

proof fn after_line(
  before: [Definition],
  after: [Definition],
  file: Str,
  lines: [[u8]],
  at: Int,
  place: Place,
  line: Line,
) {
  require 0 <= at < lines.size, place.file == file, place.line == at + 1
  require is_meaning_of(line, place, lines[at]), is_read_up_to(before, file, lines, at)
  require if line is :heading(definition) {
    after == before + [definition]
  } else if before.is_empty() {
    after.is_empty()
  } else {
    after.size == before.size
      and (every n in 0..before.size - 1 { after[n] == before[n] })
      and is_extended_by(before[before.size - 1], after[before.size - 1], line)
  }

  claim is_read_up_to(after, file, lines, at + 1)

  prove syntax.headings(lines, at + 1)
    == syntax.headings(lines, at) + if line is :heading(_) { [at] } else { [] }

  if line is not :heading(_) and not before.is_empty() {
    extends(before[before.size - 1], after[before.size - 1], file, lines, at, place, line)
    prove after.map(definition => definition.place.line - 1)
      == before.map(definition => definition.place.line - 1)
  }
}
