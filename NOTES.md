# Notes

## Open questions
- **Are `「 」`, `『 』` and `❮ ❯` brackets or quotation marks?** They're used for quoting, but Unicode
  pairs them as brackets. They count as brackets, so a comma inside them gets an error, and doesn't
  tear an allergen apart.
- **Should a qualifier be refused behind a sign,** as in `*may contain peanuts, sesame` or
  `"no gluten, soy"`? It isn't, since the allergen doesn't begin with the word. It can still seem to
  cover the allergens after it.

## Rules that must always hold
1. Every allergen in my blend is declared once, whole and with its amount unchanged, however deep its
   ingredient is nested and however little of it there is, and no other allergen is. That goes for the
   label and the batch sheet, even from inside a dried mix. Nothing visible in an allergen is lost,
   added or moved.
2. The order and the percentages come from dried weights, and each ingredient's loss is taken off
   exactly once. A dried line keeps all its weight, however deep it's nested.
3. An ingredient that comes in by several branches is on the label once, with all of its weight,
   whichever way it was weighed. No weight is lost or counted twice on the way down. On a label,
   ingredients that go by the same name are one, and are added up before the order and the cutoff.
4. The label runs from heaviest to lightest, and leaves off just what's below my cutoff or dries
   away completely.
5. A circular recipe, an unknown name or a malformed line gets me an error with the file and the
   line, and never a label or a batch sheet.
6. Before rounding, a batch sheet's weights dry to exactly the batch that I asked for, in the label's
   proportions.
7. A label calls an ingredient by its label name if it has one, and by no other.
8. A batch sheet is the same with or without my `label` lines.
9. A line under a commented-out heading never changes another ingredient or blend.

## Other rules
- Every sheet that's given has to be free of mistakes, even in blends that the label doesn't use.
- Only one mistake is reported: the first malformed line, or else the first name that's defined again,
  or else the first unknown name or empty blend, or else a circle, or else the first dried line of
  which nothing is left. "First" goes by the order of the sheets on the command line.
- A dried line is a mistake if every ingredient in what it names, at any depth, has a loss of 100%.
- `dried` and `label` are written in lower case, like the other keywords, and count only at the start
  of a line.
- A name may be defined only once across all the sheets, so a sheet can't be given twice. A label name
  defines nothing, so it may be the same as any other name, even a blend's.
- Names match whatever their spacing, the way an accent was typed, or any characters that can't be
  seen, such as a zero-width space or a soft hyphen. Accents count. The label spells a name as its
  `label` line does, or else its definition. A name with nothing to see is missing.
- A definition ends at the next heading, even a commented-out one, or at the end of its sheet.
- A comment's first word comes after any mix of `#` signs, spaces and characters that can't be seen,
  and ends at a space. So `# # blend Old` is a commented-out heading, and `# blend: old` isn't.
- A line under a commented-out heading gets an error with the number of the nearest such comment,
  unless the line is malformed too, and then it gets the error for that.
- A `#` after the start of a line is ordinary text, so that it can never cut off an allergen.
- A control character other than a tab is a mistake, even in a comment, and so is a mark that changes
  the direction of text. Lines end with LF or CR LF.
- A weight of 0, an empty blend, a second `loss` for one ingredient and `allergens none` are mistakes.
- Every comma on an `allergens` line ends an allergen. One inside brackets or between two decimal
  digits of any script is a mistake, and so is a bracket that's left open.
- The brackets are Unicode's pairs of opening and closing punctuation, including `「 」`. `<`, `>` and
  quotation marks such as `„ “` aren't brackets. Round, square and curly ones may close one another,
  any other needs its own partner, and width doesn't matter.
- An allergen's first words are compared with `may`, `no`, `trace`, `traces` and `free from` as names
  are. A word ends at anything but a letter or its accent, so `Traces: soy` and `free-from soy` are
  mistakes and `noix` isn't.
- A circle is reported at the line that closes it, with every blend on the way round.
- Allergens are the blender's own words. They're printed in capitals, once each, sorted by character
  code. Characters that can't be seen are dropped, apart from the two zero-width joiners that some
  scripts are spelled with. A label without any allergens says "none declared".
- Of the blend's allergens that differ only in those joiners, just the one that sorts first is printed.
  One that has no such twin in the blend keeps its joiners.
- A small mu (U+00B5 or U+03BC) in an allergen is printed as U+00B5 if the next thing that can be seen
  is a letter from a to z, in either case and with no accent. Elsewhere it gets its capital.
- Equal weights are listed by the name that's shown, in order of character code, ignoring case.
- A listed ingredient that rounds to 0.0% is shown as <0.1%.
- An ingredient with a loss of 100% is never listed, but its allergens are declared. If nothing at all
  is left after drying, that's an error at the blend's first line.
- The label mentions the cutoff only if it left something off. That may be every ingredient.
- A raw ingredient can be named in place of a blend, and is then 100% of its label. The title is its
  label name.
- A batch sheet has a row for each raw ingredient that plain lines lead to, and one for each name on
  a dried line on the way. It leaves nothing off, but a malformed cutoff is still an error.
- A batch sheet's rows go by exact weight, then by name, then plain before dried.
- A batch's weight may have any spacing around its number and its unit.
