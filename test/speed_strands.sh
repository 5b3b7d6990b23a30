#!/bin/sh
# Gives the built program, $PROGRAM, thin strands that lie side by side, as hair is laid out. Each
# layout should take under a second, and a search that tries every pair would take about a minute.
set -eu
. "$(dirname "$0")/helpers.sh"
time_limit=15

# Separate triangles, whose lengths differ.
for upright in 1 0; do
  layout=strands-upright-$upright.uv
  awk -v upright=$upright 'BEGIN {
    print "sheet 1000000"
    for (i = 0; i < 50000; i++) {
      at = 10 * i
      tip = 900000 + i * 7919 % 50000
      if (upright) print "triangle", i ":" at ",0", i ":" (at + 5) ",0", i ":" at "," tip
      else print "triangle", i ":0," at, i ":" tip "," at, i ":0," (at + 5)
    }
  }' > "$layout"
  expect_report 0 '50,000 triangles in 50,000 islands: 0 faults' "$layout" --halvings 2
done

# One strip of equal quads, whose faces are out of order.
for upright in 1 0; do
  layout=strip-upright-$upright.obj
  awk -v upright=$upright -v count=100000 'BEGIN {
    for (i = 0; i <= count; i++) {
      at = 0.05 + i / count / 2
      print "v 0 0 0\nv 0 0 0"
      printf upright ? "vt %.7f .05\nvt %.7f .95\n" : "vt .95 %.7f\nvt .05 %.7f\n", at, at
    }
    for (i = 0; i < count; i++) {
      a = 2 * (i * 7919 % count) + 1
      print "f", a "/" a, (a + 2) "/" (a + 2), (a + 3) "/" (a + 3), (a + 1) "/" (a + 1)
    }
  }' > "$layout"
  expect_report 0 '200,000 triangles in 1 island: 0 faults' "$layout" --obj
done
