# Reviews

## 2027-01-06, at fe5e9a9: no bug found

**What was tried,** all on the built program:
- 4,000 drawn recipes on two sheets, against a separate model in exact fractions. They had plain and
  dried lines, ties, cutoffs, losses up to 100% and label names that clash with each other and with
  blends. All 3,091 labels and batch sheets matched byte for byte, and the other 909 recipes were
  rightly refused because nothing was left after drying.
- Odd text in names and allergens: accents, invisible and control characters, other scripts,
  keywords, `#`, commas and brackets. Two ingredients that swap names by their `label` lines.
- A sheet given twice, cut short, in UTF-16, through a link or through a pipe. The label piped back
  in, bad options, and a closed or full output.
- Most of the large shapes in README.md, which took about the times that it gives. 100,000 lots with
  one label name, 200,000 allergens and 100,000 unused blends each took about 0.2 s or less.

**For the owner to decide.** Each of these keeps to the rules as they're written, but gives a wrong
label with exit code 0 and no warning.
1. **Commenting out just a heading gives its lines to the definition above.** With `label` lines, that
   can now rename an ingredient. A blend of only `Tea` gets `Almond  100.0%` and `TREE NUTS` from:

       ingredient Tea
       #ingredient Almond lot 7
         label Almond
         allergens tree nuts

   Likewise, the lines under `#blend Old` join the blend above it. Should a comment that starts like a
   heading end the definition above, so that those lines are mistakes?
2. **Label names that only look alike are two rows, and can both fall below the cutoff.** Take two lots
   of 1.5% each, with `label Lady's mantle` and `label Lady’s mantle`. At `--cutoff 2%`, this 3% of the
   tea isn't listed. You settled that look-alikes stay different, but that was before `label` lines.
   A slip in a blend's line usually gets "unknown name", and one in a label name never does.
3. **Case does matter for the Turkish İ and ı,** though README.md says that it doesn't. `label İncir`
   and `label incir` are split as in 2. On a blend's line, `incir` for `İncir` is an unknown name.

**Limits that you've settled.** These are still as README.md says. A sheet that's cut short can lose an
allergen: `allergens milk, pea`, cut from `peanuts`, prints `MILK, PEA`. `1.000 g` is one gram.
