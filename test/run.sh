#!/bin/sh
# Runs the built program, $PROGRAM, on recipes that are far larger than real ones.
set -eu

# 20,000 levels, with a trace of sesame at the bottom.
awk 'BEGIN {
  print "ingredient Tea"
  for (i = 0; i < 20000; i++) printf "blend L%d\n100 g Tea\n900 g L%d\n", i, i + 1
}' > deep.tea
printf 'ingredient L20000\nallergens sesame\n' > bottom.tea
"$PROGRAM" L0 deep.tea bottom.tea --cutoff 1% > out
diff - out <<'END'
L0

Ingredients, by dried weight:
  Tea  100.0%
Ingredients below 1% are not listed.

Allergens: SESAME
END

# The same levels, closed into a circle.
printf 'blend L20000\n1 g L0\n' > circle.tea
code=0
"$PROGRAM" L0 deep.tea circle.tea > out 2> err || code=$?
test "$code" = 1
test ! -s out
awk 'BEGIN {
  printf "circle.tea:2: circular recipe: "
  for (i = 0; i <= 20000; i++) printf "L%d -> ", i
  print "L0"
}' | cmp - err

# 100,000 ingredients, written from lightest to heaviest.
awk 'BEGIN {
  print "blend Wide"
  for (i = 1; i <= 100000; i++) printf "%d g I%d\n", i, i
  for (i = 1; i <= 100000; i++) printf "ingredient I%d\n", i
}' > wide.tea
"$PROGRAM" Wide wide.tea > out
awk 'BEGIN { for (i = 100000; i >= 1; i--) print "I" i }' > expected
awk '/^  / { print $1 }' out | cmp - expected

# The same, each weighed after drying, as a batch sheet.
sed 's/^[0-9]/dried &/' wide.tea > dried.tea
"$PROGRAM" Wide dried.tea --batch 5kg > out
awk '/ g dried$/ { print $1 }' out | cmp - expected

# The same, with each label name shared by a light ingredient and a heavy one. Every pair weighs the
# same, so the label goes by name. The batch sheet doesn't change.
awk '{ print } /^ingredient/ {
  i = substr($2, 2) + 0
  printf "label N%05d\n", i <= 50000 ? i : 100001 - i
}' dried.tea > named.tea
"$PROGRAM" Wide named.tea --batch 5kg | cmp - out
"$PROGRAM" Wide named.tea > out
awk 'BEGIN { for (i = 1; i <= 50000; i++) printf "N%05d\n", i }' > expected
awk '/^  / { print $1 }' out | cmp - expected

# 200 levels, each weighed both ways, get a second of CPU time. awk works out the label from the
# bottom up, in floats.
awk 'BEGIN {
  print "ingredient Tea\nloss 3%\ningredient Apple\nloss 85%\ningredient L200\nallergens sesame"
  for (i = 199; i >= 0; i--) {
    plain = 9000.5 + 7 * i; dried = 301 + i; total = 3 + 11 + plain + dried
    printf "blend L%d\n3 g Tea\n11 g Apple\n", i
    printf "%.1f g L%d\ndried %d g L%d\n", plain, i + 1, dried, i + 1
    if (i == 199) last = 1
    scale = (plain + dried / (last + tea + apple)) / total
    last *= scale
    tea = tea * scale + 3 * 0.97 / total
    apple = apple * scale + 11 * 0.15 / total
  }
  percent = 100 / (last + tea + apple)
  printf "L200 %.1f%%\nTea %.1f%%\nApple %.1f%%\n", last * percent, tea * percent,
    apple * percent > "expected"
}' > both.tea
(ulimit -t 1; "$PROGRAM" L0 both.tea > out)
awk '/^  / { print $1, $2 }' out | diff - expected
grep -qx 'Allergens: SESAME' out
(ulimit -t 1; "$PROGRAM" L0 both.tea --batch 5kg > out)
test "$(grep -c ' g dried$' out)" = 200
test "$(grep -c ' g$' out)" = 3
grep -qx 'Allergens: SESAME' out

# 100,000 allergens in micrograms, each with a twin, and one inside 100,000 pairs of brackets.
awk 'BEGIN {
  print "ingredient Many"
  for (i = 0; i < 100000; i++) printf "allergens e%05d 【5 μg】\342\200\215, e%05d 【5 µg】\n", i, i
  printf "allergens nuts "
  for (i = 0; i < 100000; i++) printf "〔["
  for (i = 0; i < 100000; i++) printf "]〕"
  print ", soy"
}' > many.tea
"$PROGRAM" Many many.tea > out
awk 'BEGIN {
  printf "Allergens: "
  for (i = 0; i < 100000; i++) printf "E%05d 【5 µG】, ", i
  printf "NUTS "
  for (i = 0; i < 100000; i++) printf "〔["
  for (i = 0; i < 100000; i++) printf "]〕"
  print ", SOY"
}' > expected
tail -n 1 out | cmp - expected
"$PROGRAM" Many many.tea --batch 5kg | tail -n 1 | cmp - expected

# A label that can't be written is an error.
if [ -w /dev/full ]; then
  code=0
  "$PROGRAM" I1 wide.tea > /dev/full 2> err || code=$?
  test "$code" = 3
fi
