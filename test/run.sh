#!/bin/sh
# Runs the built program, $PROGRAM, on recipes that are far larger than real ones.
set -eu

# 20,000 levels, with a trace of sesame at the bottom.
awk 'BEGIN {
  print "ingredient Tea"
  for (i = 0; i < 20000; i++) printf "blend L%d\n100 g Tea\n900 g L%d\n", i, i + 1
}' > deep.tea
printf 'ingredient L20000\nallergens sesame\n' > bottom.tea
"$PROGRAM" L0 deep.tea bottom.tea --cutoff 1% > out
diff - out <<'END'
L0

Ingredients, by dried weight:
  Tea  100.0%
Ingredients below 1% are not listed.

Allergens: SESAME
END

# The same levels, closed into a circle.
printf 'blend L20000\n1 g L0\n' > circle.tea
code=0
"$PROGRAM" L0 deep.tea circle.tea > out 2> err || code=$?
test "$code" = 1
test ! -s out
awk 'BEGIN {
  printf "circle.tea:2: circular recipe: "
  for (i = 0; i <= 20000; i++) printf "L%d -> ", i
  print "L0"
}' | cmp - err

# 100,000 ingredients, written from lightest to heaviest.
awk 'BEGIN {
  print "blend Wide"
  for (i = 1; i <= 100000; i++) printf "%d g I%d\n", i, i
  for (i = 1; i <= 100000; i++) printf "ingredient I%d\n", i
}' > wide.tea
"$PROGRAM" Wide wide.tea > out
awk 'BEGIN { for (i = 100000; i >= 1; i--) print "I" i }' > expected
awk '/^  / { print $1 }' out | cmp - expected

# A label that can't be written is an error.
if [ -w /dev/full ]; then
  code=0
  "$PROGRAM" I1 wide.tea > /dev/full 2> err || code=$?
  test "$code" = 3
fi
