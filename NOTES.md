# Notes

## Open questions about the spec
- **What is the input?** The spec names no format, so the program reads a small text format of its
  own. Each corner names a vertex of the model as well as a position. Without that, two islands
  that are stacked couldn't be told from one island.
- **How close is a "close pair"?** At one pixel to a sheet, every pair on that sheet shares a pixel.
  So a pair is close if it shares one within `--halvings` of the full resolution, 4 by default.
- **What does "coincide exactly" mean?** Here, that both islands have the same triangles at the same
  positions. The same outline cut into different triangles is not excused.
- **What is a stack excused from?** Only from overlapping and crowding itself. A mirrored copy in a
  stack is still reported as flipped.
- **Should a file that was cut short be noticed?** The format has no end mark or count, so a file is
  checked as it stands if its last line still reads as one, even with no triangles. A required `end`
  line would catch an exporter that died, but every existing file would need it.
- **Should a large pile get a line for each pair?** It does, so 20,000 copies that nobody marked as
  stacked would make 200 million lines and need about 15 GB. The alternative is one line for the pile.
- **How large can a fan or a diagonal strip of slivers be?** The spec gives no sizes. Tens of thousands
  of triangles in one take seconds, but a million would take half an hour or more. Doing better needs
  a search that can part triangles along slanted lines.

## Rules that must always hold
1. Triangles that share only an edge or a corner never count as overlapping.
2. No overlap is missed, however small it is.
3. Islands that lie on each other are excused only if both are marked as stacked and they coincide
   exactly.
4. Even the thinnest triangle claims every pixel that it covers with positive area, and it claims
   no other.
5. Every close pair is reported at the first resolution at which it shares a pixel.
6. Two triangles are in one island exactly when a chain of shared edges joins them.
7. A file that can't be read in full is never called clean.

## Other rules
- A stack goes by its first island: an overlap or a close pair is reported for that one, and not
  again for each copy. Flips, folds and straddles are reported for every copy.
- A mark on an island that coincides with no other marked one does nothing, and isn't a fault.
- A collapsed triangle still joins islands, but it claims no pixel, overlaps nothing, straddles
  nothing, and is left out when a stack is compared.
- An island may touch its sheet's border. Islands on different sheets never share a pixel.
- An edge may have more than two triangles. All of them are joined, and it's one fold at most.
- Each pair of islands gets one overlap or close line at most. The triangles and the pixel that it
  names are one example, and needn't be the first.
- An island is never close to itself.
- Lines end with LF or CR LF. A comment that has text after a CR is refused, since that text may be
  more lines.
- A file with a sheet and no triangles is clean. An empty file is refused.
