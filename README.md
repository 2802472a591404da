# tealabel

Reads tea blend sheets, expands one blend down to its raw ingredients, and prints its label: the
ingredients from heaviest to lightest after drying, and every allergen, however small the amount.

Build it with `stet release -o out/tealabel`. Then name a blend, and all the sheets that it needs:

    $ out/tealabel "Holiday tea" examples/*.tea --cutoff 2%
    Holiday tea

    Ingredients, by dried weight:
      Black tea      72.3%
      Cinnamon       11.1%
      Apple pieces    6.8%
      Almond flakes   5.3%
      Ginger          4.1%
    Ingredients below 2% are not listed.

    Allergens: MILK, SOY, TREE NUTS

The milk and soy come from a caramel flavouring that's two blends down and below the cutoff.

## Sheets
A sheet is UTF-8 text, with ingredients and blends in any order.

    # A comment takes a whole line.
    ingredient Black tea

    ingredient Almond flakes
      loss 2%
      allergens tree nuts, sesame

    blend Almond base
      1.5 kg Black tea
      200 g Almond flakes

    blend Breakfast
      300 g Almond base
      700 g Black tea

- `loss` is the share of an ingredient's weight that disappears in drying, from 0% to 100%. Without
  it, nothing is lost. `allergens` takes names with commas between them, and may be repeated.
  A name can't have a comma inside it, so write `tree nuts (almond and pecan)`.
- A blend's line has a number, a unit (`mg`, `g` or `kg`) and the name of an ingredient or a blend
  from any sheet. An inner blend is scaled to the weight that's asked for, by the sum of its lines as
  they're written.
- **A plain line is weighed before drying,** even if it names a blend.
- **A line like `dried 300 g Fruit mix` is weighed after drying,** and loses nothing more. A blend's
  300 g is divided by its exact dried weights. `300 g dried fig` is a plain line that names "dried fig".
  A dried line is a mistake if every ingredient in what it names has a loss of 100%.
- A number has at most 6 decimals. Indentation, blank lines and the case of a name don't matter.

## Batch sheets
`--batch 5kg` prints, in place of the label, what to weigh out to have that much after drying:

    Orchard tea

    To make 5 kg after drying, weigh out:
      Black tea  3054.99 g
      Fruit mix  1527.50 g dried
      Cinnamon    509.17 g

    Allergens: SULPHITES

Plain lines are expanded down to raw ingredients. A dried line comes from the jar, so it isn't. Rows
are merged across branches, but an ingredient's plain and dried weights stay two rows. Each is then
rounded up to 0.01 g, and nothing is left off, whatever the cutoff. The errors are the label's.

## Labels and errors
A percentage is a share of the whole dried blend, including what's left off. It's rounded to the
nearest 0.1%, with a half going up, so the list may not add up to 100%. The order and the cutoff go
by the exact weights. An ingredient that's exactly at the cutoff is listed, and the default is 0%.

A mistake is reported as `blends.tea:7: unknown name "Gnger"`, and no label is printed. The exit code
is 1 for a mistake on a sheet or an unknown blend, 2 for a wrong option or a sheet that can't be
read, and 3 if the label couldn't be written.

## What's proved
These hold for any sheets, from the bytes that are read to the text that's printed:
- Every allergen, loss and weight gets from its line to its own ingredient or blend, with nothing
  dropped or added. Numbers and units are read exactly, and each line of a blend is linked to the
  definition that it names.
- A label's allergens are exactly those of the ingredients in the blend, at any depth, whatever their
  weights and the cutoff. The text ends with all of them, sorted and once each.
- An ingredient's weight is the sum of what every branch calls for, with its loss taken off once.
  Expanding a blend loses no weight, even to rounding, and adds none.
- An ingredient that has some dried weight and reaches the cutoff is listed once, and nothing else is
  listed. The heaviest comes first, equal weights go by name, and each percentage is the nearest tenth.
- What's printed is the label of the blend and the cutoff that were asked for, from all the sheets
  that were given. It has the title, a row for each listed ingredient in order with its percentage, a
  note if the cutoff left something off, the allergens, and nothing else.
- A malformed or misplaced line, a name that's defined twice, an empty blend or an unknown name is
  refused, with exit code 1 and no label. The error has the file and the number of a line that's at
  fault, and for a malformed or misplaced line, that's the first on its sheet.
- Sheets with none of those mistakes and no circle are accepted. A blend that they define then gets
  its label, unless it dries away completely.
- An unknown blend or a sheet that can't be read never ends with exit code 0.

What a line means, and what counts as a mistake, is written out for the proofs in src/syntax.stet,
src/naming.stet and the spec functions of src/numbers.stet.

**Checked on every run.** A library puts the blends in order, and its answer is checked both ways:
that no circular recipe gets as far as being expanded, and that a circle which it reports is real.
Given those checks, it's proved that a circle is refused, at one of its own lines.

**Where the proofs stop.** They don't rule out a crash or running out of memory. They rely on Stet's
libraries to read files, write the output and split the command line into options, and for what
Unicode says: what a space or a control character is, how an allergen is put into capitals, and when
two spellings are the same name.

**Only tested:**
- Those jobs of the libraries.
- Tidying spaces and invisible characters out of a name or an allergen, and spotting a comma inside
  an allergen. That's src/spelling.stet, which the proofs take as it is.
- The wording of each error, the names that it gives for a circle, which mistake is reported if there
  are several, and the exact errors for a bad command line or an unreadable sheet.
- How the columns line up, and how the cutoff's number is written in the note.

The tests compare the whole command with a slow model, on drawn recipes that are spread over three
sheets, with mixed units, decimals, any losses, and cutoffs right at an ingredient's share. They put
mistakes and circles into those recipes and expect the exact error. They also run the built program
on 20,000 levels of nesting and on 100,000 ingredients.

Exact weights grow with the number of blends in one label. One that mixed 2,000 blends took 0.1 s and
25 MB, and one that mixed 20,000 took 6 s and 2.3 GB.
