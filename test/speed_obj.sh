#!/bin/sh
# Gives the built program, $PROGRAM, large OBJ files. Each should take a second or two at most, so
# the time limit is only reached by work that grows much faster than it should.
set -eu
. "$(dirname "$0")/helpers.sh"

# Half a million quads in 2,000 objects on twenty sheets, with one overlap planted at the end.
awk 'function corner(i, j) { at = base + i * 17 + j; return at "/" at }
BEGIN {
  for (island = 0; island < 2000; island++) {
    sheet = int(island / 100)
    left = sheet % 10 + island % 10 / 10
    bottom = int(sheet / 10) + int(island / 10) % 10 / 10
    base = 1 + island * 289
    print "o part." (island + 1)
    for (i = 0; i <= 16; i++) for (j = 0; j <= 16; j++) {
      printf "v %d %d 0\nvt %.12f %.12f\n", i, j, left + i / 183, bottom + j / 183
    }
    for (i = 0; i < 16; i++) for (j = 0; j < 16; j++) {
      print "f", corner(i, j), corner(i + 1, j), corner(i + 1, j + 1), corner(i, j + 1)
    }
  }
  print "o chip\nvt .001 .001\nvt .002 .001\nvt .001 .002\nf 1/-3 1/-2 1/-1"
}' | expect_report 1 'overlap: islands 1 and 2001, lines 580 (part.1) and 1670005 (chip): the triangles have area in common
1,024,001 triangles in 2,001 islands: 1 fault' --obj --round

# Prints a face of the given shape and number of corners, and then a copy that starts elsewhere.
face_and_copy() {
  awk -v shape="$1" -v count="$2" 'function polar(radius, turns) {
    u = 0.5 + radius * cos(turns * 6.283185307)
    v = 0.5 + radius * sin(turns * 6.283185307)
  }
  BEGIN {
    half = count / 2
    for (i = 0; i < count; i++) {
      along = (i < half ? i : count - 1 - i) / half
      if (shape == "disc") polar(0.4, i / count)
      if (shape == "star") polar(i % 2 ? 0.4 : 0.01, i / count)
      if (shape == "spiral") polar(0.05 + 0.4 * along + (i < half ? 0.02 : 0), 10 * along)
      if (shape == "strip") { u = along; v = i < half ? 0.1 : 0.2 }
      if (shape == "comb") { u = along; v = i < half ? 0.1 : 0.2 + i % 2 * 0.7 }
      printf "v 0 0 0\nv 0 0 0\nvt %.7f %.7f\n", u, v
    }
    printf "o cap\nf"
    for (i = 0; i < count; i++) printf " %d/%d", i + 1, i + 1
    printf "\nf"
    for (i = 0; i < count; i++) printf " %d/%d", count + i + 1, (i + 333) % count + 1
    print ""
  }'
}

for shape in disc star spiral strip comb; do
  face_and_copy "$shape" 1000 | expect_report 0 'stacked: islands 1 and 2, lines 3002 (cap) and 3003 (cap): excused, and checked as one island
1,996 triangles in 2 islands: 0 faults' --obj --stacked cap
done

face_and_copy spiral 10000 | expect_report 0 'stacked: islands 1 and 2, lines 30002 (cap) and 30003 (cap): excused, and checked as one island
19,996 triangles in 2 islands: 0 faults' --obj --stacked cap

# The last of a stack of 100,000 leaves is chosen. A twig overlaps them, and 100,000 chips are collapsed.
awk 'BEGIN {
  print "vt .1 .1\nvt .2 .1\nvt .1 .2\nvt .3 .3\nv 0 0 0\no twig\nf 1/1 1/2 1/4"
  for (i = 1; i <= 100000; i++) print "v 0 0 0\no leaf." i "\nf -1/1 -1/2 -1/3\no chip\nf 1/1 1/1 1/1"
}' | expect_report 1 'overlap: islands 1 and 2, lines 7 (twig) and 10 (leaf.1): the triangles have area in common
stacked: islands 2 and 200000, lines 10 (leaf.1) and 500005 (leaf.100000): excused, and checked as one island
200,001 triangles in 200,001 islands: 1 fault (100,000 left out)' --obj --stacked 'leaf*' --only leaf.100000
