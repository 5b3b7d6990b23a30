#!/bin/sh
# Gives the built program, $PROGRAM, layouts that are awkward to search. Each should take a second
# or two, so the time limit is only reached by a search that grows much faster than its input.
set -eu
. "$(dirname "$0")/helpers.sh"

# Prints a twig close to some copies of a leaf. It takes their number, and then their mark.
leaves() {
  awk -v count="$1" -v mark="$2" 'BEGIN {
    print "sheet 64"
    for (i = 1; i <= count; i++) print "triangle", i ":0,0", i ":4,0", i ":0,4", mark
    print "triangle 0:5,0 0:8,0 0:5,4"
  }'
}

# The small pile comes first, since a line for each pair of the large one would fill the memory.
leaves 4000 '' | expect_exit 1 "$PROGRAM"
expect_totals '4,001 triangles in 4,001 islands: 4,000 faults'
if [ "$(grep -c '^copy:' out)" != 3999 ] || [ "$(grep -c '^close:' out)" != 1 ]; then
  fail "expected 3,999 copy lines and one close line"
fi

leaves 100000 '' | expect_exit 1 "$PROGRAM"
expect_totals '100,001 triangles in 100,001 islands: 100,000 faults'
leaves 100000 stacked | expect_exit 1 "$PROGRAM"
expect_totals '100,001 triangles in 100,001 islands: 1 fault'

# A thousand islands that only nearly coincide, beside one other.
awk 'BEGIN {
  print "sheet 8192"
  for (i = 1; i <= 1000; i++) print "triangle", i ":0,0", i ":8000,0", i ":0," (8000 - i)
  print "triangle 0:8040,0 0:8040,8040 0:0,8040"
}' | expect_exit 1 "$PROGRAM"
expect_totals '1,001 triangles in 1,001 islands: 499,500 faults'

# Two edges that cross the whole range of positions before they meet, at a billion pixels to a unit.
expect_exit 1 "$PROGRAM" --resolution 1000000000 <<'END'
sheet 1
triangle 1:-1000000000,-1000000000 2:1000000000,-1000000000 3:1000000000,1000000000
triangle 4:-1000000000,-999999999 5:1000000000,1000000000 6:-1000000000,1000000000
END
expect_totals '2 triangles in 2 islands: 3 faults'
