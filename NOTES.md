# Notes

## Open questions
- **Is a blend weighed before or after drying when it goes into another?** The spec only says that
  each loss is applied once. Here every amount on a sheet is a weight before drying, so
  `600 g House chai` means 600 g of the undried mix, and everything dries once, at the end. A blender
  who dries the chai first and then weighs out 600 g would get somewhat different percentages.

## Rules that must always hold
1. Every allergen in my blend is declared, however deep its ingredient is nested and however little
   of it there is, and no other allergen is.
2. The order and the percentages come from dried weights, and each ingredient's loss is taken off
   exactly once.
3. An ingredient that comes in by several branches is listed once, with all of its weight. No weight
   is lost or counted twice on the way down.
4. The label runs from heaviest to lightest, and leaves off just what's below my cutoff or dries
   away completely.
5. A circular recipe, an unknown name or a malformed line gets me an error with the file and the
   line, and never a label.
