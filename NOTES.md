# Notes

## Rules that must always hold
1. Every allergen in my blend is declared once, whole and with its amount unchanged, however deep its
   ingredient is nested and however little of it there is, and no other allergen is. That goes for the
   label and the batch sheet, even from inside a jar. Nothing visible in an allergen is lost,
   added or moved.
2. The order and the percentages come from finished weights, and each ingredient's loss is taken off
   exactly once. A dried line keeps all its weight, however deep it's nested.
3. An ingredient that comes in by several branches is on the label once, with all of its weight,
   whichever way it was weighed. No weight is lost or counted twice on the way down. On a label,
   ingredients that go by the same name are one, and are added up before the order and the cutoff.
4. The label runs from heaviest to lightest, and leaves off just what's below my cutoff or dries
   away completely.
5. A circular recipe, an unknown name or a malformed line gets me an error with the file and the
   line, and never a label or a batch sheet.
6. Before rounding, a batch sheet's weights dry to exactly the batch that I asked for, in the label's
   proportions.
7. A label calls an ingredient by its label name if it has one, and by no other.
8. A batch sheet is the same with or without my `label` lines.
9. A line under a commented-out heading never changes another ingredient or blend.

## Other rules
**Lines and names**
- Keywords are written in lower case, and count only at the start of a line. A `#` anywhere else is
  ordinary text too, so that it can never cut off an allergen.
- Lines end with LF or CR LF. Any other control character but a tab is a mistake, even in a comment,
  and so is a mark that changes the direction of text.
- A definition ends with its sheet, or at the next heading, real or commented out. A comment's first
  word comes after any mix of `#` signs, spaces and characters that can't be seen, and ends at a space,
  so `# # blend Old` is a commented-out heading and `# blend: old` isn't. The error for a line under
  one gives the number of the nearest, unless the line is malformed too, and gets the error for that.
- A name may be defined only once across all the sheets, so a sheet can't be given twice. A label name
  defines nothing, so it may be the same as any other name, even a blend's.
- Names match whatever their spacing, the way an accent was typed, or any characters that can't be
  seen, such as a zero-width space or a soft hyphen. Accents count. The label spells a name as its
  `label` line does, or else its definition. A name with nothing to see is missing.

**Allergens**
- Allergens are the blender's own words, and are sorted by character code. Characters that can't be
  seen are dropped, apart from the two zero-width joiners that some scripts are spelled with. A blend
  without any allergens gets "none declared".
- An allergen has to close its brackets before a comma or the end of its line. The brackets are
  Unicode's pairs of opening and closing punctuation, of any width, including `「 」`, `『 』` and `❮ ❯`,
  but not `< >` or quotation marks such as `„ “`. Round, square and curly ones may close one another,
  and any other needs its own partner. No comma may stand between a bracket and its own partner, even
  in `[a) almond, b) pecan]`.
- An allergen's first words are compared with `may`, `no`, `trace`, `traces` and `free from` as names
  are. A word ends at anything but a letter or its accent, so `Traces: soy` and `free-from soy` are
  mistakes and `noix` isn't.
- A small mu (U+00B5 or U+03BC) in an allergen is printed as U+00B5 if the next thing that can be seen
  is a letter from a to z, in either case and with no accent. Elsewhere it gets its capital.

**Labels and batch sheets**
- Rows go by their exact weights, on a batch sheet too. Equal weights go by the name that's shown, in
  order of character code, ignoring case.
- A listed ingredient that rounds to 0.0% is shown as <0.1%.
- An ingredient with a loss of 100% is never on a label, but its allergens are declared. If nothing at
  all is left after drying, that's an error at the blend's first line.
- A cutoff may leave off every ingredient.
- A raw ingredient that's named in place of a blend is 100% of its label.
- A batch's weight may have any spacing around its number and its unit.

**Mistakes**
- Every sheet that's given has to be free of mistakes, even in blends that the label doesn't use.
- A weight of 0, a second `loss` for one ingredient and `allergens none` are mistakes.
- Only one mistake is reported: the first malformed line, or else the first name that's defined again,
  or else the first unknown name or empty blend, or else a circle, or else the first dried line of
  which nothing is left. "First" goes by the order of the sheets on the command line.
- A circle is reported at the line that closes it, with every blend on the way round.
- A malformed cutoff is an error even with `--batch`.
