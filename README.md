# tealabel

tealabel prints the ingredient label for a packet of blended tea. A blender writes recipes in text
files, which are called sheets, and one blend may include others. The program follows a blend down to
its raw ingredients, and lists them from heaviest to lightest by their finished weights, which are
what's left after drying. It declares every allergen, however small the amount. It can also print a
batch sheet, which says what to weigh out for an order.

## Printing a label
Build the program with `stet release -o out/tealabel`. Then name a blend, and all the sheets that it
needs. `--cutoff` leaves off the ingredients that are below some share of the blend.

    $ out/tealabel "Holiday tea" examples/*.tea --cutoff 2%
    Holiday tea

    Ingredients, by dried weight:
      Black tea      72.3%
      Cinnamon       11.1%
      Apple pieces    6.8%
      Almond flakes   5.3%
      Ginger          4.1%
    Ingredients below 2% are not listed.

    Allergens: MILK, SOY, TREE NUTS

The milk and soy come from a caramel flavouring that's two blends down and below the cutoff.

## Sheets
A sheet is UTF-8 text, with ingredients and blends in any order.

    # A comment takes a whole line.
    ingredient Black tea

    ingredient Almond flakes
      loss 2%
      allergens tree nuts, sesame

    blend Almond base
      1.5 kg Black tea
      200 g Almond flakes

    blend Breakfast
      300 g Almond base
      700 g Black tea

- `loss` is the share of an ingredient's weight that disappears in drying, from 0% to 100%. Without
  it, nothing is lost. `allergens` takes names with commas between them, and may be repeated.
  A name can't have a comma inside it, so write `tree nuts (almond and pecan)`. A comma inside
  brackets or between digits is a mistake, in any script.
- **An allergen can't begin with `may`, `no`, `trace`, `traces` or `free from`,** since such a qualifier
  would seem to cover the allergens that are sorted after it. Write `peanuts (may contain)`.
- A blend's line has a number, a unit (`mg`, `g` or `kg`) and the name of an ingredient or a blend
  from any sheet. An inner blend is scaled to the weight that's asked for, by the sum of its lines as
  they're written.
- **A plain line, like `200 g Almond flakes`, is weighed before drying,** even if it names a blend.
- **A line like `dried 300 g Fruit mix` is weighed after drying,** and loses nothing more. It's a mistake
  if every ingredient in what it names, at any depth, has a loss of 100%. `300 g dried fig` is a plain
  line that names "dried fig".
- **A blend that a dried line names is called a jar,** since it was mixed, dried and stored beforehand.
  On a label, its weight is divided among its ingredients by their exact finished weights.
- **A comment whose first word is `ingredient` or `blend` ends the definition above it,** as the heading
  would. Only comments and blank lines may follow until the next heading, so comment out the whole of
  a definition. `# blend these well` counts too, but `# Blend these well` doesn't.
- A number has at most 6 decimals. Indentation, blank lines and the case of a name don't matter.

## Label names
If the stockroom's name isn't the one that a customer knows, give the ingredient a `label` line,
anywhere among its `loss` and `allergens` lines:

    ingredient Assam TGFOP lot 2291
      label Black tea
      loss 3%

- A label then calls it Black tea, at any depth, and in the title if it's named in place of a blend.
  Without a `label` line, an ingredient goes by its own name.
- **Ingredients that go by the same name are one row.** Two lots of black tea each take their own
  loss, and are added up before the order and the cutoff. The row is spelled as the first of them on
  the sheets that has some finished weight in the blend.
- Batch sheets, blend lines, the command line and errors keep to the sheet's names.
- A `label` line is a mistake if it has no name, is an ingredient's second, or isn't under one.

## Batch sheets
`--batch 5kg` prints, in place of the label, what to weigh out to have that much after drying:

    $ out/tealabel "Orchard tea" examples/*.tea --batch 5kg
    Orchard tea

    To make 5 kg after drying, weigh out:
      Black tea  3054.99 g
      Fruit mix  1527.50 g dried
      Cinnamon    509.17 g

    Allergens: SULPHITES

Plain lines are expanded down to raw ingredients. A jar, such as this fruit mix, is weighed out as it
is. Rows are merged across branches, but an ingredient that's weighed both before and after drying has
two. Each row is then rounded up to 0.01 g, and nothing is left off, whatever the cutoff. The errors are
the same as for a label.

## Labels and errors
A percentage is a share of the whole finished blend, including what's left off. It's rounded to the
nearest 0.1%, with a half going up, so the list may not add up to 100%. The order and the cutoff go
by the exact weights. An ingredient that's exactly at the cutoff is listed, and the default is 0%.

Allergens are printed in capitals, but a micro sign stays small, so `12 µg/g` becomes `12 µG/G`.

A mistake is reported as `blends.tea:7: unknown name "Gnger"`, and no label is printed. The exit code
is 1 for a mistake on a sheet or an unknown blend, 2 for a wrong option or a sheet that can't be
read, and 3 if the label couldn't be written.

## Limits
- **A plain weight is always before drying.** If a mix is weighed once it's dry and its line doesn't
  say `dried`, its loss comes off again, and nothing warns of it.
- **An `allergens` line is optional.** If it's forgotten, the label lacks that allergen, and nothing
  warns of it.
- **A sheet that's cut short can lose an allergen or a whole ingredient,** and nothing warns of it.
- **Only a plain comma ends an allergen, and it does so even inside quotation marks.** `牛奶，大豆` is one
  allergen, and `nuts "almond, pecan"` is two, which are sorted apart.
- **Other wordings and languages for "may contain" aren't caught.** `might contain peanuts` and
  `sans gluten` are sorted like any allergen, and can seem to cover those that follow.
- **A qualifier behind a sign isn't caught either,** as in `*may contain peanuts` or
  `(may contain) peanuts`, since the allergen doesn't begin with the word.
- **A point always starts the decimals,** so `1.000 g` is one gram, and not a thousand.
- **Names that only look alike are different,** such as `Lady's mantle` with a straight apostrophe and
  with a curly one. If both are defined, a blend gets only the allergens of the one that it names.
  Label names that only look alike are two rows, and each meets the cutoff by itself.
- **Turkish İ and ı don't match i and I,** so `İncir` and `incir` are different names.
- **Weights are exact,** so they grow with the number of blends in one recipe, and with the digits in
  their amounts. Nested blends that are weighed both ways cost the most. These times are for labels,
  unless a row says otherwise. For each of the four rows with 200 blends, a batch sheet took 0.03 s at
  most, since it doesn't have to work out the weights inside the jars.

  | Blends in the recipe | Time | Memory |
  |-|-|-|
  | 2,000 side by side, plain or dried | 0.1 s | 30 MB |
  | 20,000 side by side, plain | 4 s | 2.1 GB |
  | A batch sheet of 20,000 side by side, plain | 4 s | 2 GB |
  | A batch sheet of 20,000 side by side, dried | 5 s | 5.9 GB |
  | 20,000 nested, all dried | 9 s | 2 GB |
  | 200 nested both ways, in whole grams | 0.03 s | 10 MB |
  | The same, with 6 decimals in every amount | 0.4 s | 45 MB |
  | 200 that each name all the later ones both ways (40,000 lines), in whole grams | 0.5 s | 25 MB |
  | The same, with 6 decimals in every amount | 2 s | 70 MB |
  | 1,000 nested both ways, in whole grams | 4 s | 600 MB |

## What's proved
`stet prove --thorough` proves that these rules hold for any sheets, from the bytes that are read to
the text that's printed, apart from the jobs under "What's only tested".

**Reading the sheets**
- Every allergen, label name, loss and weight gets from its line to its own ingredient or blend, with
  nothing dropped or added. Numbers and units are read exactly, and each line of a blend is linked to
  the definition that it names, as plain or as dried.
- A line under a commented-out heading is refused, and never changes the definition above.
- Nothing visible in an allergen is lost, added or moved, and its words are neither joined nor split.
  It's printed in capitals, except that a small mu may be printed as µ.

**Allergens and weights**
- The allergens on a label or a batch sheet are exactly those that the sheets give for the blend's
  ingredients, at any depth and inside any jar, whatever their weights and the cutoff. They're
  printed last, sorted and once each. Of any that differ only in zero-width joiners, just the one that
  sorts first is printed.
- An ingredient's weight is the sum of what every branch calls for. A plain weight has its loss taken
  off once, and a dried line keeps all its weight, however deep it's nested. Expanding a blend loses
  no weight, even to rounding, and adds none.

**Labels**
- A label calls an ingredient by its label name if it has one, and otherwise by its own, in its rows
  and its title.
- Ingredients that go by the same name are added up. A name that has some finished weight and reaches
  the cutoff is listed once, and nothing else is listed. The heaviest comes first, equal weights go
  by name, and each percentage is the nearest tenth.
- A label that's printed is for the blend and the cutoff that were asked for, from all the sheets that
  were given. It has the title, those rows, a note if the cutoff left something off, the allergens,
  and nothing else.

**Batch sheets**
- Before rounding, a batch sheet's weights dry to exactly the batch that was asked for, in the label's
  proportions.
- There's one row for each thing to weigh out, however little, with plain and dried weights apart.
  Each is rounded up to 0.01 g. The heaviest comes first, and ties go by name, then plain before dried.
- A batch sheet has the title, the batch's weight as typed, those rows, the allergens and nothing
  else. Its rows and its title have the sheet's names, and not the label names.

**Mistakes**
- A malformed or misplaced line, a name that's defined twice, an empty blend or an unknown name is
  refused, with exit code 1 and no label. The error has the file and the number of a line that's at
  fault. A malformed or misplaced line that's reported is the first such line on its sheet.
- If the sheets have none of those mistakes and no circle, the first dried line of which nothing is
  left is refused in the same way.
- All other sheets without a circle pass the checks, and a label or a batch sheet can be made for any
  blend that they define, unless it dries away completely.
- An unknown blend or a sheet that can't be read never ends with exit code 0. A `--batch` weight that's
  malformed or 0 never gets a batch sheet or a label.

What a line means, and what counts as a mistake, is written out for the proofs in src/syntax.stet,
src/naming.stet and the spec functions of src/numbers.stet.

**Checked on every run.** A library looks for circular recipes. The program checks that it missed none,
and that any which it reports is real. Given those checks, it's proved that a circle is refused, at one
of its own lines. Another library helps to reduce fractions, and that's checked to be exact. If a check
failed, the program would crash and print no label.

The proofs don't rule out a crash or running out of memory.

## What's only tested
`stet test --thorough --scripts` runs the tests. They try these rules, which aren't proved:
- The right names count as the same, and the right one of two names comes first in a tie. Every rule
  above that matches, merges or sorts names relies on this.
- The command never refuses good sheets, or blames the wrong line, by passing the wrong sheets or the
  wrong blend from one step to the next. It's proved to pass the right ones whenever it prints a label
  or a batch sheet.
- A whole batch sheet is the same with or without the `label` lines.
- A row gets the right spelling, if its ingredients spell their shared name differently.
- Allergens that differ only in joiners are always seen to be the same. It's proved that those which
  differ in anything visible aren't.
- A small mu stays small just where it's a micro sign.
- A comma inside an allergen, a bracket that's left open and a first word such as `may` are spotted.
- Each error has the right wording, including the names in a circle, and so do those for a bad command
  line or an unreadable sheet. If there are several mistakes, the right one is reported, which is proved
  only in the cases above.
- The columns line up, and the note has the cutoff's number written correctly.
- Stet's libraries do their jobs. They read files, write the output, split the command line into options
  and a line into words, make capitals, and tell what's a space, a control character or an invisible one.

The tests compare labels and batch sheets with a slow, simple model, on random recipes that are spread
over three sheets. Those have plain and dried lines, mixed units, decimals, any losses, label names that
clash, and cutoffs right at an ingredient's share. The tests put mistakes and circles into those recipes
and expect the exact error. They check that mixing a batch sheet's exact weights gives the label's
proportions. They also run the built program on 20,000 levels of nesting, on 100,000 ingredients with
and without label names, on 200,000 allergens, and on 200 levels that are weighed both ways, which must
take under a second.

## Finding your way in the code
NOTES.md has the rules that must always hold, and the finer ones that aren't given here. The code is in
src/, where main.stet takes a run through these steps:
1. sheet.stet reads each sheet into definitions. It leaves weights and percentages to numbers.stet,
   names to spelling.stet and an allergen's text to allergen_text.stet.
2. book.stet links the definitions from all the sheets, and refuses unknown names and circles.
3. nesting.stet finds a blend's allergens. weights.stet works out its weights, and jars.stet works out
   those inside its jars.
4. label.stet or batch.stet decides what to print, and layout.stet turns that into text.

A function's claims stand at its top, and the longer proofs are in src/proofs/. A module's tests are in
the .tests file beside it. src/runs/ has examples of the whole command, and src/main.tests compares it
with the model in src/model.tests. test/run.sh tries the largest inputs.
