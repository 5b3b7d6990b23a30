#!/bin/sh
# Checks a film-sized layout with the built program, $PROGRAM: a million triangles in 2,000 islands
# on twenty 8K sheets, with one overlap and one close pair planted at the end.
set -eu
. "$(dirname "$0")/helpers.sh"

awk 'function corner(i, j) { return (base + i * 17 + j) ":" (left + i * 45) "," (bottom + j * 45) }
BEGIN {
  print "sheet 8192"
  for (island = 0; island < 2000; island++) {
    sheet = int(island / 100)
    left = sheet % 10 * 8192 + island % 10 * 800
    bottom = int(sheet / 10) * 8192 + int(island / 10) % 10 * 800
    base = 10 + island * 289
    for (i = 0; i < 16; i++) for (j = 0; j < 16; j++) {
      print "triangle", corner(i, j), corner(i + 1, j), corner(i, j + 1)
      print "triangle", corner(i + 1, j), corner(i + 1, j + 1), corner(i, j + 1)
    }
  }
  print "triangle 1:1,1 2:2,1 3:1,2"
  print "triangle 4:798,0 5:799,0 6:798,1"
}' > large.uv

# The last triangle is 1 unit from island 2, but a pixel's border parts them down to 256x256.
expect_report 1 'overlap: islands 1 and 2001, lines 2 and 1024002: the triangles have area in common
close: islands 2 and 2002, lines 514 and 1024003: first share a pixel at 128x128 (pixel 12,0 of sheet 0,0)
1,024,002 triangles in 2,002 islands: 2 faults' large.uv --halvings 6
