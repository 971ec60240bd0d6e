#!/bin/sh
# Runs the built program, $PROGRAM, on files far larger than any kitchen's.
set -eu

expect_line() {
  grep -qx -- " *$1" out || { echo "expected the line '$1', but got: $(head out)"; exit 1; }
}

# Each recipe calls for the next one twice, so the plate reaches the butter by 2^20000 paths.
awk 'BEGIN {
  print "ingredient butter\nallergens: milk\nrecipe r0\nyield: 2 g\n2 g butter"
  for (n = 1; n <= 20000; n++) print "recipe r" n "\nyield: 2 g\n1 g r" n - 1 "\n1 g r" n - 1
  print "dish plain\nguests: 300\n1 g r20000"
  print "dish oily\nguests: 7\n1 g r20000\nreplace: butter -> oil\ningredient oil\nallergens: none"
}' > deep
"$PROGRAM" deep > out
expect_line '300 g  butter'
expect_line '7 g  oil'
expect_line 'Step 40002: r20000 \[oil for butter\]'

# Nothing cancels here, so the exact amounts grow to thousands of digits.
awk 'BEGIN {
  print "ingredient salt\nrecipe r0\nyield: 1 g\n1 g salt"
  for (n = 1; n <= 1000; n++) print "recipe r" n "\nyield: 1000 g\n999 g r" n - 1 "\n1 g salt"
  print "dish d\nguests: 100\n1 g r1000"
}' > uneven
"$PROGRAM" uneven > out
expect_line '100 g  salt'

# 2,000 dishes share 100 sauces, and each replaces the butter with one of 10 oils.
awk 'BEGIN {
  print "ingredient butter\nrecipe base\nyield: 1 l\n100 g butter"
  for (n = 0; n < 10; n++) print "ingredient oil" n
  for (n = 0; n < 100; n++) {
    print "recipe sauce" n "\nyield: 1 l\n1 l base"
    for (k = 0; k < 50; k++) print "1 g spice" n "-" k
    for (k = 0; k < 50; k++) print "ingredient spice" n "-" k "\nallergens: a" k
  }
  for (n = 0; n < 2000; n++)
    print "dish d" n "\nguests: 50\n100 ml sauce" int(n / 20) "\nreplace: butter -> oil" n % 10
}' > wide
"$PROGRAM" wide > out
expect_line '100 kg  oil9'
expect_line 'Step 1010: sauce99 \[oil9 for butter\]'

# Every level is raised, the butter comes in packs, and both dishes have spare plates.
awk '{ print }
  /^recipe/ { print "minimum: 10 g\nmultiple: 7 g" }
  /^dish/ { print "spare: 2.5%" }
  /^ingredient/ { print "pack: 250 g" }' deep > raised
"$PROGRAM" raised > out
expect_line '500 g  butter (2 packs, 192 g left over)'
expect_line '250 g  oil (1 pack, 236 g left over)'
expect_line 'Left over: 6 g'

# The thousands of digits add up to exactly two packs.
awk '{ print } /^ingredient/ { print "pack: 50 g" }' uneven > packed
"$PROGRAM" packed > out
expect_line '100 g  salt (2 packs)'

# A little is on hand at every level, and none of it is for the dish without butter.
awk '{ print } /^recipe/ { print "on hand: 10 mg" }' deep > stocked
"$PROGRAM" stocked > out
expect_line '99.99 g  butter'
expect_line '7 g  oil'

# The top 300 levels cover the plain dish, so all its steps below them make nothing.
awk '{ print } /^recipe/ { print "on hand: 1 g" }' deep > covered
"$PROGRAM" covered > out
expect_line '7 g  oil'
[ "$(grep -c 'Use on hand: 1 g' out)" = 300 ]
[ "$(grep -c 'Make: nothing' out)" = 19702 ]

# Each of the 1,001 levels takes its 10 mg off an amount with thousands of digits.
awk '{ print } /^recipe/ { print "on hand: 10 mg" }' uneven > topped_up
"$PROGRAM" topped_up > out
expect_line '89.99 g  salt'

# One more dish gives the same oil by volume, and shares all 20,001 steps with the oily one.
{
  cat deep
  printf 'density: 0.8 g/ml\ndish twin\nguests: 3\n1 g r20000\nreplace: 4 g butter -> 5 ml oil\n'
} > twins
"$PROGRAM" twins > out
expect_line '10 g  oil'
[ "$(grep -c 'For: oily; twin' out)" = 20001 ]

# The only doubt is inside 100,000 brackets.
awk 'BEGIN {
  printf "dish d\nguests: 1\n1 g praline\ningredient praline\nallergens: "
  for (n = 0; n < 100000; n++) printf "nuts (almond, "
  printf "tbd"
  for (n = 0; n < 100000; n++) printf ")"
}' > nested
"$PROGRAM" nested --only cards > out
[ "$(grep -c ' in praline' out)" = 2 ]
tail -n 2 out | tr -s ' ' | grep -q 'UNKNOWN may be in praline'
