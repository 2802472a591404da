# Reviews

## 2027-01-06, at fe5e9a9: no bug found

**What was tried,** all on the built program:
- 4,000 drawn recipes on two sheets, against a separate model in exact fractions. They had plain and
  dried lines, ties, cutoffs, losses up to 100% and label names that clash with each other and with
  blends. All 3,091 labels and batch sheets matched byte for byte, and the other 909 recipes were
  rightly refused because nothing was left after drying.
- Odd text in names and allergens: accents, invisible and control characters, other scripts,
  keywords, `#`, commas and brackets. Two ingredients that swap names by their `label` lines.
- A sheet given twice, cut short, in UTF-16, through a link or through a pipe. The label piped back
  in, bad options, and a closed or full output.
- Most of the large shapes in README.md, which took about the times that it gives. 100,000 lots with
  one label name, 200,000 allergens and 100,000 unused blends each took about 0.2 s or less.

**For the owner to decide.** Each of these keeps to the rules as they're written, but gives a wrong
label with exit code 0 and no warning.
1. **Commenting out just a heading gives its lines to the definition above.** With `label` lines, that
   can now rename an ingredient. A blend of only `Tea` gets `Almond  100.0%` and `TREE NUTS` from:

       ingredient Tea
       #ingredient Almond lot 7
         label Almond
         allergens tree nuts

   Likewise, the lines under `#blend Old` join the blend above it. Should a comment that starts like a
   heading end the definition above, so that those lines are mistakes?
2. **Label names that only look alike are two rows, and can both fall below the cutoff.** Take two lots
   of 1.5% each, with `label Lady's mantle` and `label Lady’s mantle`. At `--cutoff 2%`, this 3% of the
   tea isn't listed. You settled that look-alikes stay different, but that was before `label` lines.
   A slip in a blend's line usually gets "unknown name", and one in a label name never does.
3. **Case does matter for the Turkish İ and ı,** though README.md says that it doesn't. `label İncir`
   and `label incir` are split as in 2. On a blend's line, `incir` for `İncir` is an unknown name.

**Limits that you've settled.** These are still as README.md says. A sheet that's cut short can lose an
allergen: `allergens milk, pea`, cut from `peanuts`, prints `MILK, PEA`. `1.000 g` is one gram.

## 2027-01-06, at 0eb03d1: two small bugs, both in how an allergen is printed

Both exit with 0 and give no warning. No wrong weight, order or percentage was found, and no
`allergens` line on a sheet was dropped.

**Bugs,** worst first:
1. **Micrograms in an allergen are printed so that they read as milligrams.** Ask for `Apricot` from:

       ingredient Apricot
         allergens sulphites (12 µg/g)

   It prints `Allergens: SULPHITES (12 ΜG/G)`, with a Greek capital mu (U+039C). That looks just like
   the `SULPHITES (12 MG/G)` that `12 mg/g` gives, so the packet declares 1,000 times the amount. It
   should still read as micrograms, as in `12 µG/G`, or the line should be refused. NOTES.md does ask
   for capitals, but allergens may have amounts, and no owner would want one changed. It's the same for
   U+00B5 and U+03BC, and on a batch sheet.
2. **A comma inside some kinds of bracket still tears an allergen apart.** Ask for `Praline` from:

       ingredient Praline
         allergens tree nuts ［almond, pecan］, milk, soy

   It prints `Allergens: MILK, PECAN］, SOY, TREE NUTS ［ALMOND`. It should be an error at line 2 with no
   label, as it is for `[ ]` and the full-width `（ ）`, since NOTES.md makes a comma inside brackets a
   mistake. The same goes for `【 】`, `〔 〕` and `｛ ｝`. A `【` that's left open is accepted too, and so is
   a comma between full-width or Arabic digits: `sulphites ０,５ mg` prints `SULPHITES ０, ５ MG`.

**For the owner to decide.** Each of these keeps to the rules as they're written.
1. **Sorting can put one ingredient's allergen behind another's "may contain".** Blend a cocoa that has
   `allergens may contain peanuts, sesame` with a caramel that has `allergens milk`. The label says
   `Allergens: MAY CONTAIN PEANUTS, MILK, SESAME`, so milk, which is certainly there, reads as a
   maybe. Likewise `no gluten, soy` and `peanuts` give `NO GLUTEN, PEANUTS, SOY`. Should such wording
   be refused, or have its own line? This is the likeliest case here to reach a customer.
2. **A comma inside quotes or `< >` splits an allergen,** as in bug 2. `tree nuts "almond, pecan", milk`
   has its two halves sorted apart. Should those count as brackets?
3. **An allergen can be printed twice.** `milk` with and without a pasted zero-width joiner gives
   `MILK, MILK`. A Chinese or Arabic comma doesn't end an allergen, so `牛奶，大豆` and `牛奶` give
   `牛奶, 牛奶，大豆`. Nothing is lost.
4. **A sheet that's cut short can lose a whole ingredient,** where README.md warns only of an `allergens`
   line. If a last blend of `900 g Tea` and `100 g Almond` loses its last line, the label is
   `Tea  100.0%` with `none declared`.

**What was tried,** all on the built program, and where the last review didn't look:
- 20,000 drawn recipes on four sheets, with LF or CR LF and byte-order marks, against a separate model.
  10,008 were rightly refused, with the right file, line and message: duplicates, unknown names, empty
  blends, circles and dried lines of which nothing is left, often several at once. The other 9,992 had
  the right rows and allergens, 7,467 of them with amounts of up to 2^640 and at the edges of machine words.
- Allergens as suppliers word them, with units, qualifiers, and other scripts' brackets, commas and
  digits. Label names with ß, ligatures, Greek, Vietnamese and Korean. Columns with wide characters.
- Repeated, empty and oddly joined options, blends named like options, and odd bytes in file names.
- A named pipe, a pipe that stalls for 65 s, a loop of links, and a closed input or error output.
- A sheet that's replaced while it's read. By renaming, all 1,500 labels were right. When it was
  overwritten in place about every millisecond, 3 of 1,500 mixed the old and the new, as
  `stet doc io.read` warns.
- Large shapes with a different loss for each of 2,000 ingredients. 2,000 jars side by side took under
  0.7 s. 200 blends nested both ways, with 100 ingredients each, took 0.4 s, or 1.3 s with 6 decimals.
  500 of them, with 10 ingredients each and 6 decimals, took 10 s and 750 MB. 30,000 sheets, a 9 MB name
  and amounts of 200,000 digits each took under 0.5 s.
