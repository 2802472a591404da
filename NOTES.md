# Notes

## Open questions
- **Is a blend weighed before or after drying when it goes into another?** The spec only says that
  each loss is applied once. Here every amount on a sheet is a weight before drying, so
  `600 g House chai` means 600 g of the undried mix, and everything dries once, at the end. A blender
  who dries the chai first and then weighs out 600 g would get different percentages, and maybe
  another order. 100 g of a mix that loses 80%, with 60 g of tea, is labeled 25% mix and 75% tea. If
  it was weighed dry, it's really 62.5% mix.
- **Should every ingredient have to say what its allergens are?** Here one without an `allergens` line
  has none. So if that line is forgotten, or lost because the sheet was cut short, the label lacks
  the allergen and nothing warns of it. Requiring the line, with `allergens none` where it applies,
  would catch most such cases, but most sheets would have to be edited.
- **Should `1.000 g` be refused?** Here a point always starts the decimals, so it's one gram, though
  some blenders would mean a thousand. Refusing it would also refuse `1.250 kg`.
- **Should names that only look alike be one name?** Here `Lady's mantle` with a straight apostrophe
  and with a curly one are two names, as are names with a Latin and a Cyrillic "a". If both are
  defined, there's no error, and a blend gets only the allergens of the one that it names.
- **Will one label ever mix many thousands of blends?** Here weights are exact, so memory grows with
  the square of their number (README.md has figures). Rounding them would cure that, but could
  misjudge a tie or an ingredient that's right at the cutoff.

## Rules that must always hold
1. Every allergen in my blend is declared, however deep its ingredient is nested and however little
   of it there is, and no other allergen is.
2. The order and the percentages come from dried weights, and each ingredient's loss is taken off
   exactly once.
3. An ingredient that comes in by several branches is listed once, with all of its weight. No weight
   is lost or counted twice on the way down.
4. The label runs from heaviest to lightest, and leaves off just what's below my cutoff or dries
   away completely.
5. A circular recipe, an unknown name or a malformed line gets me an error with the file and the
   line, and never a label.

## Other rules
- Every sheet that's given has to be free of mistakes, even in blends that the label doesn't use.
- Only one mistake is reported: the first malformed line, or else the first name that's defined again,
  or else the first unknown name or empty blend, or else a circle.
- A name may be defined only once across all the sheets, so a sheet can't be given twice.
- Names match whatever their spacing, the way an accent was typed, or any characters that can't be
  seen, such as a zero-width space or a soft hyphen. Accents count. The label spells a name as its
  definition does. A name with nothing to see is missing.
- A definition ends at the next one, or at the end of its sheet.
- A `#` after the start of a line is ordinary text, so that it can never cut off an allergen.
- A control character other than a tab is a mistake, even in a comment, and so is a mark that changes
  the direction of text. Lines end with LF or CR LF.
- A weight of 0, an empty blend, a second `loss` for one ingredient and `allergens none` are mistakes.
- Every comma on an `allergens` line ends an allergen. One inside brackets or between two digits is a
  mistake, and so is a bracket that's left open.
- A circle is reported at the line that closes it, with every blend on the way round.
- Allergens are the blender's own words. They're printed in capitals, once each, sorted by character
  code. Characters that can't be seen are dropped, apart from the two zero-width joiners that some
  scripts are spelled with. A label without any allergens says "none declared".
- Equal weights are listed by name, in order of character code, ignoring case.
- A listed ingredient that rounds to 0.0% is shown as <0.1%.
- An ingredient with a loss of 100% is never listed, but its allergens are declared. If nothing at all
  is left after drying, that's an error at the blend's first line.
- The label mentions the cutoff only if it left something off. That may be every ingredient.
- A raw ingredient can be named in place of a blend, and is then 100% of its label.
