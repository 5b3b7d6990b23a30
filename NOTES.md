# Notes

## Rules that must always hold
1. Triangles that share only an edge or a corner never count as overlapping.
2. Even the thinnest triangle claims every pixel that it covers with positive area, and it claims
   no other.
3. Two triangles are in one island exactly when a chain of shared edges joins them.
4. No overlap, however small, and no close pair is lost: each is reported for the islands themselves
   or for the first islands of their piles, or both islands are in one pile. A close pair is reported at
   the first resolution at which it shares a pixel.
5. Islands that lie on each other are never excused or called clean unless both are marked as stacked
   and they coincide exactly.
6. In the full report, a pile of N islands gets exactly N − 1 `copy` and `stacked` lines in all, one for
   each island after its first.
7. `--only NAME` chooses every island that has a face in an object or group of that name, and rules 4 and
   5 hold wherever either island is chosen. Every finding that's printed is a line of the full report, in
   the same order, and the faults that are printed and left out add up to its total.
8. A file that can't be read in full is never called clean. One with a zero byte, or with a U or V that
   isn't wholly a number, never gets a report.
9. No face is ever skipped, and no position is moved without `--round`. A layout's triangles stay in the
   order of their lines, and several may share a line.
10. Cutting a face whose outline never touches or crosses itself neither invents a fault nor hides one,
    except that a cut is an edge that other faces can share, which may add a fold or join two islands.

## Other rules
### Findings
- A collapsed triangle counts as a triangle, joins islands and can be chosen by `--only`. But it claims no
  pixel, overlaps nothing, straddles nothing, and is left out when islands are compared.
- An edge may have more than two triangles. All of them are joined, and it's one fold at most.
- Folds are in the order of their two lines, wherever the faces were cut.
- An island may touch its sheet's border. Islands on different sheets never share a pixel.
- Each pair of islands gets one `overlap` or `close` line at most, and an island is never close to itself.
  The triangles and the pixel that a line names are one example, and needn't be the first.

### Piles
- Islands coincide only if they have each triangle as many times. A mirrored copy coincides, but the same
  outline cut into different triangles doesn't. So a copy of an OBJ face that was exported as triangles only
  coincides with it if it happens to have the same cuts.
- Collapsed triangles, flips, folds and straddles are reported for every island of a pile, marked or not.
- A mark on an island that coincides with no other marked one does nothing, and isn't a fault.
- A `copy` line names the pile's first island and then the copy. A `stacked` line begins with the first
  marked island of the pile, which needn't be the pile's first. Both give the line of each island's first
  triangle with area.
- `copy` lines come after the straddles and before the overlaps, in the order of the later island.

### Reading a file
- Lines end with LF or CR LF, and in either format the last needs no ending. A comment that has text after
  a CR is refused, since that text may be more lines. In OBJ, that goes for any line.
- What OBJ ignores isn't read, so it needn't be a number: whatever follows `v`, the third word after `vt`,
  and a corner's NORMAL. But `vt` with one word or four is refused, and so is an empty NORMAL.
- A bad position is refused even if no face uses it.
- The range applies after rounding, so `--round` accepts 100.00000004. It isn't suggested for a position
  that would still be out of range.
- An outline touches itself even if the two corners that have the same position are neighbors.
- Half a million quads take at most about twice as long as their million triangles do in the native
  format, and a face of 1,000 corners takes under a second.

### Names, `--stacked` and `--only`
- A NAME is compared by its bytes, so letter case counts. A `*` that isn't last is an ordinary character.
- An object or a group that has no face can't be matched. A file with no face is refused for that first.
- If several NAMEs match no face, just the first is given, and those of `--stacked` come before `--only`'s.
- In the report, a name's control characters, direction marks and bytes that aren't UTF-8 are shown as
  U+FFFD, so that a file can't drive the terminal.
- Choosing an unmarked copy keeps its own `copy` line, and not those of the pile's other copies. A `stacked`
  line is only kept if it names a chosen island.
