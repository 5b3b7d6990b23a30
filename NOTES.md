# Notes

## Open questions about the spec
None.

## Rules that must always hold
1. Triangles that share only an edge or a corner never count as overlapping.
2. No overlap, however small, and no close pair is lost: each is reported for the islands themselves
   or for the first islands of their piles, or both islands are in one pile. With `--only`, this holds
   wherever either island is chosen.
3. Islands that lie on each other are never excused or called clean unless both are marked as stacked
   and they coincide exactly. With `--only`, this holds wherever either island is chosen.
4. Even the thinnest triangle claims every pixel that it covers with positive area, and it claims
   no other.
5. A close pair is reported at the first resolution at which it shares a pixel.
6. Two triangles are in one island exactly when a chain of shared edges joins them.
7. A file that can't be read in full is never called clean.
8. In the full report, a pile of N islands gets exactly N − 1 `copy` and `stacked` lines in all, one for
   each island after its first.
9. Cutting a face whose outline never touches or crosses itself neither invents a fault nor hides one,
   except that a cut is an edge that other faces can share, which may add a fold or join two islands.
10. No face is ever skipped, and no position is moved without `--round`.
11. A layout's triangles stay in the order of their lines. Several may share a line.
12. Every finding that's printed with `--only` is a line of the full report, in the same order, and the
    faults that are printed and left out add up to its total.
13. `--only NAME` chooses every island that has a face in an object or group of that name.
14. A file with a zero byte, or a U or V that isn't wholly a number, never gets a report.

## Other rules
- The input is OBJ, or the text format that README.md gives. Neither has an `end` line, and the last
  line needs no line ending.
- A file with a sheet and no `triangle` line is refused, and so is an empty file. A collapsed triangle
  counts as a triangle.
- A pair is close if it shares a pixel within `--halvings` of the full resolution.
- Islands coincide exactly if they have the same triangles at the same positions. The same outline cut
  into different triangles doesn't coincide.
- A mirrored copy coincides, and is still reported as flipped, marked or not.
- Islands with area that coincide exactly form a pile, whether or not they're marked.
- The marked islands of a pile are its stack. Each after the stack's first is excused, and its `stacked`
  line names the stack's first, which needn't be the pile's.
- Every island of a pile, other than its first and those that are excused, is one fault. Its `copy` line
  names the pile's first island and then itself.
- `copy` and `stacked` lines give the line of each island's first triangle with area.
- `copy` lines come after the straddles and before the overlaps, in the order of the later island.
- A pile goes by its first island: only that one appears in overlap and close lines, even for an overlap
  with itself. Collapsed triangles, flips, folds and straddles are reported for every island.
- A mark on an island that coincides with no other marked one does nothing, and isn't a fault.
- A collapsed triangle still joins islands, but it claims no pixel, overlaps nothing, straddles
  nothing, and is left out when islands are compared.
- An island may touch its sheet's border. Islands on different sheets never share a pixel.
- An edge may have more than two triangles. All of them are joined, and it's one fold at most.
- Each pair of islands gets one overlap or close line at most. The triangles and the pixel that it
  names are one example, and needn't be the first.
- An island is never close to itself.
- Lines end with LF or CR LF. A comment that has text after a CR is refused, since that text may be
  more lines. In OBJ, that goes for any line.
- Unmarked copies take about as long to check as marked ones.
- Fans and diagonal strips needn't be faster than the limit that README.md gives.

### OBJ input
- What's ignored isn't read, so it needn't be a number: whatever follows `v`, the third word after `vt`,
  and a corner's NORMAL. But `vt` with one word or four is refused, and so is an empty NORMAL.
- A bad position is refused even if no face uses it.
- The range applies after rounding, so `--round` accepts 100.00000004. It isn't suggested for a position
  that would still be out of range.
- An outline touches itself if two of its corners have the same position, even two that are neighbors.
- Faces that never touch or cross themselves are cut by their positions alone. A copy that was exported
  as triangles only coincides with such a face if it happens to have the same cuts.
- Folds are in the order of their two lines, wherever the faces were cut.
- `--stacked` and `--only` compare bytes, so letter case counts. A `*` that isn't last is an ordinary
  character.
- An object or a group that has no face can't be matched. A file with no face is refused for that first.
- In the report, a name's control characters, direction marks and bytes that aren't UTF-8 are shown as
  U+FFFD, so that a file can't drive the terminal.
- Half a million quads take at most about twice as long as their million triangles do in the other
  format, and a face of 1,000 corners takes under a second.

### Choosing islands with `--only`
- A collapsed face chooses its island, as any other face does.
- A finding concerns a chosen island if it names the island that stands for it in its pile or stack. So a
  fault that's printed may name no chosen island.
- An `overlap` or `close` line is kept if either of its islands is in a pile with a chosen one, or is chosen.
- A `copy` line is kept if either of its islands is in a stack with a chosen one, or is chosen. So choosing
  one unmarked copy keeps its own line, and not those of the pile's other copies.
- Any other line, including `stacked`, is only kept if it names a chosen island.
- If several NAMEs match no face, just the first is given, and those of `--stacked` come before `--only`'s.
