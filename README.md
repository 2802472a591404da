# tealabel

Reads tea blend sheets, expands one blend down to its raw ingredients, and prints its label: the
ingredients from heaviest to lightest after drying, and every allergen, however small the amount.
It can also print a batch sheet, which says what to weigh out for an order.

Build it with `stet release -o out/tealabel`. Then name a blend, and all the sheets that it needs:

    $ out/tealabel "Holiday tea" examples/*.tea --cutoff 2%
    Holiday tea

    Ingredients, by dried weight:
      Black tea      72.3%
      Cinnamon       11.1%
      Apple pieces    6.8%
      Almond flakes   5.3%
      Ginger          4.1%
    Ingredients below 2% are not listed.

    Allergens: MILK, SOY, TREE NUTS

The milk and soy come from a caramel flavouring that's two blends down and below the cutoff.

## Sheets
A sheet is UTF-8 text, with ingredients and blends in any order.

    # A comment takes a whole line.
    ingredient Black tea

    ingredient Almond flakes
      loss 2%
      allergens tree nuts, sesame

    blend Almond base
      1.5 kg Black tea
      200 g Almond flakes

    blend Breakfast
      300 g Almond base
      700 g Black tea

- `loss` is the share of an ingredient's weight that disappears in drying, from 0% to 100%. Without
  it, nothing is lost. `allergens` takes names with commas between them, and may be repeated.
  A name can't have a comma inside it, so write `tree nuts (almond and pecan)`.
- A blend's line has a number, a unit (`mg`, `g` or `kg`) and the name of an ingredient or a blend
  from any sheet. An inner blend is scaled to the weight that's asked for, by the sum of its lines as
  they're written.
- **A plain line is weighed before drying,** even if it names a blend.
- **A line like `dried 300 g Fruit mix` is weighed after drying,** and loses nothing more. A blend's
  300 g is divided by its exact dried weights. `300 g dried fig` is a plain line that names "dried fig".
  A dried line is a mistake if every ingredient in what it names has a loss of 100%.
- A number has at most 6 decimals. Indentation, blank lines and the case of a name don't matter.

## Label names
If the stockroom's name isn't the one that a customer knows, give the ingredient a `label` line,
anywhere among its `loss` and `allergens` lines:

    ingredient Assam TGFOP lot 2291
      label Black tea
      loss 3%

- A label then calls it Black tea, at any depth, and in the title if it's named in place of a blend.
  Without a `label` line, an ingredient goes by its own name.
- **Ingredients that go by the same name are one row.** Two lots of black tea each take their own
  loss, and are added up before the order and the cutoff.
- Batch sheets, blend lines, the command line and errors keep to the sheet's names.
- A `label` line is a mistake if it has no name, is an ingredient's second, or isn't under one.

## Batch sheets
`--batch 5kg` prints, in place of the label, what to weigh out to have that much after drying:

    Orchard tea

    To make 5 kg after drying, weigh out:
      Black tea  3054.99 g
      Fruit mix  1527.50 g dried
      Cinnamon    509.17 g

    Allergens: SULPHITES

Plain lines are expanded down to raw ingredients. A dried line comes from the jar, so it isn't. Rows
are merged across branches, but an ingredient's plain and dried weights stay two rows. Each is then
rounded up to 0.01 g, and nothing is left off, whatever the cutoff. The errors are the label's.

## Labels and errors
A percentage is a share of the whole dried blend, including what's left off. It's rounded to the
nearest 0.1%, with a half going up, so the list may not add up to 100%. The order and the cutoff go
by the exact weights. An ingredient that's exactly at the cutoff is listed, and the default is 0%.

A mistake is reported as `blends.tea:7: unknown name "Gnger"`, and no label is printed. The exit code
is 1 for a mistake on a sheet or an unknown blend, 2 for a wrong option or a sheet that can't be
read, and 3 if the label couldn't be written.

## Limits
- **A plain weight is always before drying.** If a mix is weighed from the jar and its line doesn't
  say `dried`, its loss comes off again, and nothing warns of it.
- **An `allergens` line is optional.** If it's forgotten, or lost because the sheet was cut short, the
  label lacks that allergen, and nothing warns of it.
- **A point always starts the decimals,** so `1.000 g` is one gram, and not a thousand.
- **Names that only look alike are different,** such as `Lady's mantle` with a straight apostrophe and
  with a curly one. If both are defined, a blend gets only the allergens of the one that it names.
- **Weights are exact,** so they grow with the number of blends in one label, and with the digits in
  their amounts. Nested blends that are weighed both ways cost the most. A batch sheet doesn't open
  the jars, so it took 0.03 s at most for any of the 200s here:

  | Blends in one label | Time | Memory |
  |-|-|-|
  | 2,000 side by side, plain or dried | 0.1 s | 30 MB |
  | 20,000 side by side, plain | 4 s | 2.1 GB |
  | 20,000 nested, all dried | 9 s | 2 GB |
  | 200 nested both ways, in whole grams | 0.03 s | 10 MB |
  | The same, with 6 decimals in every amount | 0.4 s | 45 MB |
  | 200 that each name all the later ones both ways (40,000 lines), in whole grams | 0.5 s | 25 MB |
  | The same, with 6 decimals in every amount | 2 s | 70 MB |
  | 1,000 nested both ways, in whole grams | 4 s | 600 MB |

## What's proved
These hold for any sheets, from the bytes that are read to the text that's printed:
- Every allergen, label name, loss and weight gets from its line to its own ingredient or blend, with
  nothing dropped or added. Numbers and units are read exactly, and each line of a blend is linked to
  the definition that it names, as plain or as dried.
- When an allergen is tidied, nothing visible in it is lost, added or moved, and its words are neither
  joined nor split. It's then put into capitals, and printed as it is.
- The allergens on a label or a batch sheet are exactly those of the ingredients in the blend, at any
  depth and inside any dried mix, whatever their weights and the cutoff. The text ends with all of
  them, sorted and once each.
- An ingredient's weight is the sum of what every branch calls for. A plain weight has its loss taken
  off once, and a dried line keeps all its weight, however deep it's nested. Expanding a blend loses
  no weight, even to rounding, and adds none.
- Before rounding, a batch sheet's weights dry to exactly the batch that was asked for. The label's
  weights are in proportion to those same weights, with each dried mix divided among its ingredients.
- A batch sheet has one row for each plain weight and each dried one, however small, and no other.
  Each is rounded up to the next 0.01 g. The heaviest comes first, and ties go by name, then plain
  before dried. The text has the title, the weight as typed, those rows, the allergens and nothing
  else.
- A label calls an ingredient by its label name if it has one, and otherwise by its own, in its rows
  and its title. A batch sheet's rows and title have the sheet's names.
- A name's weight on a label is that of all the ingredients that go by it. A name that has some dried
  weight and reaches the cutoff is listed once, and nothing else is listed. The heaviest comes first,
  equal weights go by name, and each percentage is the nearest tenth.
- Without `--batch`, what's printed is the label of the blend and the cutoff that were asked for, from
  all the sheets that were given. It has the title, a row for each listed name in order with its
  percentage, a note if the cutoff left something off, the allergens, and nothing else.
- A malformed or misplaced line, a name that's defined twice, an empty blend or an unknown name is
  refused, with exit code 1 and no label. The error has the file and the number of a line that's at
  fault, and for a malformed or misplaced line, that's the first on its sheet.
- If the sheets have none of those mistakes and no circle, the first dried line of which nothing is
  left is refused in the same way.
- All other sheets without a circle are accepted. A blend that they define then gets its label or its
  batch sheet, unless it dries away completely.
- An unknown blend or a sheet that can't be read never ends with exit code 0. A batch that's malformed
  or 0 never gets a batch sheet or a label.

What a line means, and what counts as a mistake, is written out for the proofs in src/syntax.stet,
src/naming.stet and the spec functions of src/numbers.stet.

**Checked on every run.** A library puts the blends in order, and its answer is checked both ways:
that no circular recipe gets as far as being expanded, and that a circle which it reports is real.
Given those checks, it's proved that a circle is refused, at one of its own lines. A library also
finds the factor that shortens a dried mix's fraction, and it's checked that this leaves no remainder.

**Where the proofs stop.** They don't rule out a crash or running out of memory. They rely on Stet's
libraries to read files, write the output, split the command line into options and a line into
words, and for what Unicode says: what a space, a control character or an invisible one is, how an
allergen is put into capitals, and when two spellings are the same name.

**Only tested:**
- Those jobs of the libraries.
- Making the key that names are compared by, and spotting a comma inside an allergen. That's in
  src/spelling.stet, and the proofs take it as it is.
- The wording of each error, the names that it gives for a circle, which of the other mistakes is
  reported if there are several, and the exact errors for a bad command line or an unreadable sheet.
- That a whole batch sheet is the same with or without the `label` lines.
- Which spelling a row gets, if its ingredients spell their shared name differently.
- How the columns line up, and how the cutoff's number is written in the note.

The tests compare labels and batch sheets with a slow model, on drawn recipes that are spread over
three sheets, with plain and dried lines, mixed units, decimals, any losses, label names that clash,
and cutoffs right at an ingredient's share. They put mistakes and circles into those recipes and expect
the exact error. They check that mixing a batch sheet's exact weights gives the label's proportions.
They also run the built program on 20,000 levels of nesting, on 100,000 ingredients with and without
label names, and on 200 levels that are weighed both ways, which get a second.
