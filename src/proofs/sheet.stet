// Lemmas for the claims in sheet.stet.
part of sheet

// How a line that isn't a heading changes the definition above it.
spec fn is_extended_by(before: Definition, after: Definition, line: Line) -> Bool {
  after.name == before.name and after.place == before.place and match line {
    :blank | :commented_heading => after.body == before.body
    :heading(_) => false
    :label(name) => before.body is :ingredient(had)
      and after.body is :ingredient(has)
      and had.label is none
      and has.label == name
      and has.loss == had.loss
      and has.allergens == had.allergens
    :loss(loss) => before.body is :ingredient(had)
      and after.body is :ingredient(has)
      and has.label == had.label
      and had.loss is none
      and has.loss == loss
      and has.allergens == had.allergens
    :allergens(allergens) => before.body is :ingredient(had)
      and after.body is :ingredient(has)
      and has.label == had.label
      and has.loss == had.loss
      and has.allergens == had.allergens + allergens
    :portion(portion) =>
      before.body is :blend(had) and after.body is :blend(has) and has == had + [portion]
  }
}

proof fn extends(
  before: Definition,
  after: Definition,
  file: Str,
  lines: [[u8]],
  at: Int,
  place: Place,
  line: Line,
) {
  require 0 <= at < lines.size, place.file == file, place.line == at + 1
  require is_meaning_of(line, place, lines[at]), is_extended_by(before, after, line)
  require is_written_on(before, file, lines, at)
  claim is_written_on(after, file, lines, at + 1)

  start = before.place.line
  prove 1 <= start <= at
  prove range_list(start, at + 1) == range_list(start, at) + [at]
  prove syntax.portion_lines(lines, start, at + 1)
    == syntax.portion_lines(lines, start, at) + if line is :portion(_) { [at] } else { [] }
}

proof fn after_line(
  before: [Definition],
  after: [Definition],
  file: Str,
  lines: [[u8]],
  at: Int,
  place: Place,
  line: Line,
) {
  require 0 <= at < lines.size, place.file == file, place.line == at + 1
  require is_meaning_of(line, place, lines[at]), is_read_up_to(before, file, lines, at)
  require if line is :heading(definition) {
    after == before + [definition]
  } else if before.is_empty() {
    after.is_empty()
  } else {
    after.size == before.size
      and (every n in 0..before.size - 1 { after[n] == before[n] })
      and is_extended_by(before[before.size - 1], after[before.size - 1], line)
  }

  claim is_read_up_to(after, file, lines, at + 1)

  prove syntax.headings(lines, at + 1)
    == syntax.headings(lines, at) + if line is :heading(_) { [at] } else { [] }

  if line is not :heading(_) and not before.is_empty() {
    extends(before[before.size - 1], after[before.size - 1], file, lines, at, place, line)
    prove after.map(definition => definition.place.line - 1)
      == before.map(definition => definition.place.line - 1)
  }
}

spec fn ends_with_latest(definitions: [Definition]) -> Bool {
  every n in 0..definitions.size - 1 {
    definitions[n].place.line < definitions[definitions.size - 1].place.line
  }
}

proof fn stays_commented_out(lines: [[u8]], comment: Int, end: Int) {
  require 0 <= comment < end <= lines.size, syntax.is_commented_heading(lines[comment])
  require syntax.heading_above(lines, comment) == syntax.heading_above(lines, end)
  claim syntax.is_commented_out(lines, end)
  decreases end

  if comment < end - 1 { stays_commented_out(lines, comment, end - 1) }
}

// A line changes only the last definition, and only if no commented-out heading has ended that.
proof fn still_stops(before: [Definition], after: [Definition], file: Str, lines: [[u8]], at: Int) {
  require 0 <= at < lines.size, is_read_up_to(before, file, lines, at), ends_with_latest(before)
  require syntax.heading_above(lines, at) == before.last().map(last => last.place.line - 1)
  require every n, definition in after {
    (n < before.size and definition == before[n])
      or definition.place.line == at + 1
      or (syntax.heading_above(lines, at) == definition.place.line - 1
        and kind_of(lines[at]) is not :blank
        and not syntax.is_commented_out(lines, at))
  }

  require stops_at_comments(before, file, lines, at)
  claim stops_at_comments(after, file, lines, at + 1)

  prove every comment in 0..at {
    if syntax.is_commented_heading(lines[comment])
        and syntax.heading_above(lines, comment) == syntax.heading_above(lines, at) {
      syntax.is_commented_out(lines, at)
    }
  } by {
    stays_commented_out(lines, comment, at)
  }
}
