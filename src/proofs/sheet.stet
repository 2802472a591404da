// Lemmas for the claims in sheet.stet.
part of sheet

// Whether a reader holds just what the lines before `end` say, and none of those is a mistake.
spec fn Reader.has_read(self, file: Str, lines: [[u8]], end: Int) -> Bool {
  syntax.has_no_mistake_before(lines, end)
    and is_read_up_to(@definitions, file, lines, end)
    and (@commented_heading is not none) == syntax.is_under(lines, end, :commented_heading)
}

// The last definition tells a reader what the next line is under, and what that already has.
proof fn knows_heading(reader: Reader, file: Str, lines: [[u8]], at: Int) {
  require reader.has_read(file, lines, at)
  claim reader.commented_heading is not none or match reader.definitions.last()?.body {
    none => syntax.heading_above(lines, at) is none
    some(:blend(_)) => syntax.is_under(lines, at, :blend)
    some(:ingredient(raw)) => syntax.is_under(lines, at, :ingredient)
      and (raw.label is not none) == syntax.follows(lines, at, :label)
      and (raw.loss is not none) == syntax.follows(lines, at, :loss)
  }

  last_definition_is_above(lines, at)
  if reader.definitions.last() is some(last) {
    prove is_written_on(last, file, lines, at)
    gives_what_is_there(lines, last.place.line, at)
  }
}

proof fn last_definition_is_above(lines: [[u8]], at: Int) {
  require 0 <= at <= lines.size
  claim syntax.is_under(lines, at, :commented_heading)
    or syntax.heading_above(lines, at) == syntax.definition_lines(lines, at).last()
  decreases at

  if at > 0 { last_definition_is_above(lines, at - 1) }
}

// Some lines give a label name, or a loss, just if one of them is of that kind.
proof fn gives_what_is_there(lines: [[u8]], start: Int, end: Int) {
  require 0 <= start <= end <= lines.size, syntax.has_no_mistake_before(lines, end)
  claim lines[start..end].flat_map(line => syntax.label_names_on(line)).is_empty()
    == every n in start..end { kind_of(lines[n]) is not :label }
  claim lines[start..end].flat_map(line => syntax.losses_on(line)).is_empty()
    == every n in start..end { kind_of(lines[n]) is not :loss }
  decreases end

  if start < end { gives_what_is_there(lines, start, end - 1) }
}

// How a line that starts no definition changes the definition above it.
spec fn is_extended_by(before: Definition, after: Definition, line: Line) -> Bool {
  after.name == before.name and after.place == before.place and match line {
    :blank | :commented_heading => after.body == before.body
    :heading(_) => false
    :label(name) => before.body is :ingredient(had)
      and after.body is :ingredient(has)
      and had.label is none
      and has.label == name
      and has.loss == had.loss
      and has.allergens == had.allergens
    :loss(loss) => before.body is :ingredient(had)
      and after.body is :ingredient(has)
      and has.label == had.label
      and had.loss is none
      and has.loss == loss
      and has.allergens == had.allergens
    :allergens(allergens) => before.body is :ingredient(had)
      and after.body is :ingredient(has)
      and has.label == had.label
      and has.loss == had.loss
      and has.allergens == had.allergens + allergens
    :portion(portion) =>
      before.body is :blend(had) and after.body is :blend(has) and has == had + [portion]
  }
}

proof fn extends(
  before: Definition,
  after: Definition,
  file: Str,
  lines: [[u8]],
  at: Int,
  place: Place,
  line: Line,
) {
  require 0 <= at < lines.size, place.file == file, place.line == at + 1
  require is_meaning_of(line, place, lines[at]), is_extended_by(before, after, line)
  require is_written_on(before, file, lines, at)
  claim is_written_on(after, file, lines, at + 1)

  start = before.place.line
  prove 1 <= start <= at
  prove range_list(start, at + 1) == range_list(start, at) + [at]
  prove syntax.portion_lines(lines, start, at + 1)
    == syntax.portion_lines(lines, start, at) + if line is :portion(_) { [at] } else { [] }
}

proof fn after_line(
  before: [Definition],
  after: [Definition],
  file: Str,
  lines: [[u8]],
  at: Int,
  place: Place,
  line: Line,
) {
  require 0 <= at < lines.size, place.file == file, place.line == at + 1
  require is_meaning_of(line, place, lines[at]), is_read_up_to(before, file, lines, at)
  require if line is :heading(definition) {
    after == before + [definition]
  } else if before.is_empty() {
    after.is_empty()
  } else {
    after.size == before.size
      and (every n in 0..before.size - 1 { after[n] == before[n] })
      and is_extended_by(before[before.size - 1], after[before.size - 1], line)
  }

  claim is_read_up_to(after, file, lines, at + 1)

  prove syntax.definition_lines(lines, at + 1)
    == syntax.definition_lines(lines, at) + if line is :heading(_) { [at] } else { [] }

  if line is not :heading(_) and not before.is_empty() {
    extends(before[before.size - 1], after[before.size - 1], file, lines, at, place, line)
    prove after.map(definition => definition.place.line - 1)
      == before.map(definition => definition.place.line - 1)
  }
}

// Whether `starts[n]` is the heading above a line, and the next definition doesn't start before it.
spec fn is_in_definition(lines: [[u8]], at: Int, starts: [Int], n: Int) -> Bool {
  0 <= n < starts.size
    and syntax.heading_above(lines, at) == starts[n]
    and (n + 1 == starts.size or at < starts[n + 1])
}

proof fn finds_definition(lines: [[u8]], at: Int, end: Int) {
  require 0 <= at < end <= lines.size, not syntax.starts_definition(lines[at])
  require syntax.is_under(lines, at, :ingredient) or syntax.is_under(lines, at, :blend)

  spec n = syntax.definition_lines(lines, at).size - 1
  claim is_in_definition(lines, at, syntax.definition_lines(lines, end), n)

  decreases end

  last_definition_is_above(lines, at)
  if at < end - 1 { finds_definition(lines, at, end - 1) }
}

proof fn has_allergens_of(lines: [[u8]], start: Int, at: Int, end: Int) {
  require 0 <= start <= at < end <= lines.size
  claim every allergen in syntax.allergens_on(lines[at]) {
    any kept in lines[start..end].flat_map(line => syntax.allergens_on(line)) { kept == allergen }
  }

  decreases end

  if at < end - 1 { has_allergens_of(lines, start, at, end - 1) }
}

proof fn allergens_are_kept(definitions: [Definition], file: Str, lines: [[u8]]) {
  require is_read_up_to(definitions, file, lines, lines.size)
  require syntax.has_no_mistake_before(lines, lines.size)
  claim every at in 0..lines.size { keeps_allergens(definitions, lines, at) } by {
    if kind_of(lines[at]) is :allergens {
      n = syntax.definition_lines(lines, at).size - 1
      finds_definition(lines, at, lines.size)
      end = end_of(definitions, n, lines.size)
      has_allergens_of(lines, definitions[n].place.line, at, end)
    }
  }
}

// Until the next definition, only blank lines and comments follow a commented-out heading.
proof fn adds_nothing(definition: Definition, file: Str, lines: [[u8]], comment: Int, end: Int) {
  require 1 <= definition.place.line <= comment < end <= lines.size
  require syntax.has_no_mistake_before(lines, lines.size),
    kind_of(lines[comment]) is :commented_heading
  require every n in comment..end { not syntax.starts_definition(lines[n]) }
  claim syntax.is_under(lines, end, :commented_heading)
  claim if is_written_on(definition, file, lines, end) {
    is_written_on(definition, file, lines, comment)
  }

  decreases end

  if comment < end - 1 { adds_nothing(definition, file, lines, comment, end - 1) }
  if is_written_on(definition, file, lines, end) { drops_comment(definition, file, lines, end - 1) }
}

proof fn drops_comment(definition: Definition, file: Str, lines: [[u8]], at: Int) {
  require 1 <= definition.place.line <= at < lines.size,
    kind_of(lines[at]) is :blank | :commented_heading
  require is_written_on(definition, file, lines, at + 1)
  claim is_written_on(definition, file, lines, at)

  start = definition.place.line
  prove range_list(start, at + 1) == range_list(start, at) + [at]
  prove syntax.portion_lines(lines, start, at + 1) == syntax.portion_lines(lines, start, at)
}

// Definitions start in order, and none starts between one and the next.
proof fn are_in_order(lines: [[u8]], end: Int) {
  require 0 <= end <= lines.size

  spec starts = syntax.definition_lines(lines, end)
  claim every n, start in starts {
    0 <= start < end and every earlier in 0..n { starts[earlier] < start }
  }

  claim every n, start in starts {
    every at in 0..end {
      if start < at and (n + 1 == starts.size or at < starts[n + 1]) {
        not syntax.starts_definition(lines[at])
      }
    }
  }

  decreases end

  if end > 0 { are_in_order(lines, end - 1) }
}

proof fn comments_end_definitions(definitions: [Definition], file: Str, lines: [[u8]]) {
  require is_read_up_to(definitions, file, lines, lines.size)
  require syntax.has_no_mistake_before(lines, lines.size)
  claim every at in 0..lines.size { stops_at_comment(definitions, file, lines, at) } by {
    are_in_order(lines, lines.size)
    if kind_of(lines[at]) is :commented_heading
        and (syntax.is_under(lines, at, :ingredient) or syntax.is_under(lines, at, :blend)) {
      n = syntax.definition_lines(lines, at).size - 1
      finds_definition(lines, at, lines.size)
      adds_nothing(definitions[n], file, lines, at, end_of(definitions, n, lines.size))
    }
  }
}
