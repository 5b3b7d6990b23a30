# Notes

## Open questions about the spec
None.

## Rules that must always hold
1. Triangles that share only an edge or a corner never count as overlapping.
2. No overlap, however small, and no close pair is lost: each is reported for the islands themselves
   or for the first islands of their piles, or both islands are in one pile.
3. Islands that lie on each other are never excused or called clean unless both are marked as stacked
   and they coincide exactly.
4. Even the thinnest triangle claims every pixel that it covers with positive area, and it claims
   no other.
5. A close pair is reported at the first resolution at which it shares a pixel.
6. Two triangles are in one island exactly when a chain of shared edges joins them.
7. A file that can't be read in full is never called clean.
8. A pile of N islands gets exactly N − 1 `copy` and `stacked` lines in all, one for each island after
   its first.

## Other rules
- The input is the text format that README.md gives. It has no `end` line, and its last line needs no
  line ending.
- A file with a sheet and no `triangle` line is refused, and so is an empty file. A collapsed triangle
  counts as a triangle.
- A pair is close if it shares a pixel within `--halvings` of the full resolution.
- Islands coincide exactly if they have the same triangles at the same positions. The same outline cut
  into different triangles doesn't coincide.
- A mirrored copy coincides, and is still reported as flipped, marked or not.
- Islands with area that coincide exactly form a pile, whether or not they're marked.
- The marked islands of a pile are its stack. Each after the stack's first is excused, and its `stacked`
  line names the stack's first, which needn't be the pile's.
- Every island of a pile, other than its first and those that are excused, is one fault. Its `copy` line
  names the pile's first island and then itself.
- `copy` and `stacked` lines give the line of each island's first triangle with area.
- `copy` lines come after the straddles and before the overlaps, in the order of the later island.
- A pile goes by its first island: only that one appears in overlap and close lines, even for an overlap
  with itself. Collapsed triangles, flips, folds and straddles are reported for every island.
- A mark on an island that coincides with no other marked one does nothing, and isn't a fault.
- A collapsed triangle still joins islands, but it claims no pixel, overlaps nothing, straddles
  nothing, and is left out when islands are compared.
- An island may touch its sheet's border. Islands on different sheets never share a pixel.
- An edge may have more than two triangles. All of them are joined, and it's one fold at most.
- Each pair of islands gets one overlap or close line at most. The triangles and the pixel that it
  names are one example, and needn't be the first.
- An island is never close to itself.
- Lines end with LF or CR LF. A comment that has text after a CR is refused, since that text may be
  more lines.
- Unmarked copies take about as long to check as marked ones.
- Fans and diagonal strips needn't be faster than the limit that README.md gives.
