# Reviews

## 2027-01-08, a second review, at 71a576c
This looked where the first review, below, didn't. One narrow bug was found, and no crash. The code hasn't
changed since that review, so its bug is still open.

### Bug: a position that isn't a number can be read as 1, and pass
Exporters that were built with Microsoft's C library from before 2015 write NaN and infinity as `1.#QNAN0`,
`-1.#IND00` and `1.#INF00`.

    printf 'v 0 0 0\nv 1 0 0\nv 0 1 0\nvt 0.1 0.1\nvt 0.9 0.1\nvt 0.1 1.#QNAN0\nf 1/1 2/2 3/3\n' | tmp/main --obj

- **The right answer** is to refuse line 6 with exit code 2, as it does for `nan`, `-nan(ind)` and `inf`.
  README.md says that positions are decimals and are read exactly, and this corner has no position to paint
  at. One could read the word as `1.` and then a comment, but no owner would want this model called clean.
- **The program** gave `1 triangle in 1 island: 0 faults` and exit code 0. So does `1.#INF00`. With
  `-1.#IND00`, it reports a flip and a straddle to sheet 0,-1, at a position that the model doesn't have.

It only arises if V alone is bad. A line with such a U is refused.

### For the owner to decide
These follow the rules as they're written, but could hurt a user. They're in addition to the first review's.
1. **A damaged OBJ file can pass.** A crash or a broken download can leave a run of zero bytes, and that's
   accepted if it begins in a name or in text that's ignored. In examples/chest.obj, overwrite everything
   from the end of `o hinge` to the end of its face with zeros. `--stacked 'handle*'` then gives `0 faults`
   and exit code 0, and the hinge is lost. Unlike a file that's cut short, this could be detected.
2. **`--round` can fail a layout that's snapped to pixels.** Most pixel borders at 4096 aren't whole
   ten-millionths, so such a file is refused, and the advice to use `--round` moves islands across them. Two
   rectangles that meet at U = 0.00390625, the border of pixel 16, are then close at 4096x4096. The same
   layout in the native format has 0 faults.
3. **Diagonal strips cost much more side by side than README.md suggests.** It gives about 5 seconds for a
   strip of 30,000 triangles. One at 45 degrees took 10 seconds here, but two of them took 226, with
   `--resolution 4096`. Their quads were 100 units wide and 5,000,000 high, on a sheet of 10,000,000, and
   the strips began 2,000,000 apart. 10,000 separate strands at 45 degrees took 14 seconds.
4. **`--only` pays for the faults that it leaves out.** With 8,000 of someone else's islands that nearly
   coincide, checking one triangle on another sheet took 20 seconds and 2.4 GB, to print one line. The memory
   grows with the square of their number.

### What was tried, and held
- 14,000 sheared squares, each tiled with concave faces of up to 109 corners that share their sides, with a
  marked copy written in another order. Each was one island with one stacked copy, and had no fault.
- 27,000 pairs of nearly parallel triangles at extreme positions, sheet sides and resolutions, each turned
  three ways. The answers agreed, and exact clipping confirmed every shared pixel that was named.
- 150,000 damaged copies of the two examples. None crashed, and no refusal came with a report.
- Input that comes a byte at a time or stalls for 70 seconds, non-blocking and named pipes, closed streams,
  signals, and a line of 300 MB.
- A file that's emptied while it's read, which is refused, and one that's replaced, which is read as it was.
- Misspelled, empty and repeated options, two files, and odd file names.
- Up to a million triangles as shuffled, polar, graded, spiral, mirrored and random meshes, as piles of large
  islands, and as 20,000 hair cards. Each took under 5 seconds.
- OBJ with normals, 17-digit positions, a name for every face, and 40,000 `--stacked` options. Stars and
  spirals of 10,000 corners.

## 2027-01-08, at 4eca48a
One bug was found, and it's about speed. No wrong answer or crash was found.

### Bug: upright strands that lie side by side take minutes
Hair and grass are laid out like this. These are 50,000 thin upright triangles in a row, whose lengths
differ by up to about 5%. No two of their bounding boxes overlap or touch.

    awk -v n=50000 -v vary=1 'BEGIN { print "sheet 1000000"; for (i = 0; i < n; i++) {
      u = 10 * i; top = 900000 + vary * (i * 7919 % 50000)
      printf "triangle %d:%d,0 %d:%d,0 %d:%d,%d\n", 3*i, u, 3*i+1, u+5, 3*i+2, u, top } }' > strands.uv
    tmp/main --halvings 2 strands.uv

- **The right answer** is `0 faults` in about a second. README.md gives under 2 seconds for a million
  triangles, and names just three shapes that take time with the square of their size. This is none of them.
  With `vary=0`, which makes the lengths equal, it takes 0.4 seconds.
- **The program** gave `0 faults` after 159 seconds. 25,000 took 40 seconds, and 12,500 took 6.5. So it
  only hurts when many thousands of strands lie in one row.

One island shows it too, with the default options. This is an upright strip of 100,000 quads, whose faces
are written out of order. It took 51 seconds. With `step=1`, the same faces in order took 0.6.

    awk -v n=100000 -v step=7919 'BEGIN {
      for (i = 0; i <= n; i++) printf "v 0 0 0\nv 0 0 0\nvt %.7f .05\nvt %.7f .95\n", .05+i/n/2, .05+i/n/2
      for (i = 0; i < n; i++) { a = 2 * (i * step % n) + 1
        printf "f %d/%d %d/%d %d/%d %d/%d\n", a, a, a+2, a+2, a+3, a+3, a+1, a+1 } }' > belt.obj
    tmp/main belt.obj

### For the owner to decide
These follow the rules as they're written, but could hurt a user. The first three can pass a faulty model.
1. **`--only` can pass an object that has a fault.** With `o lid`, a good face, `g hinge` and a flipped face
   in another island, `--only lid` gives `0 faults (1 left out)` and exit code 0. In OBJ that group is part
   of the object, but here its name replaces the object's. Likewise, `g body arm` puts faces in two groups,
   but `--only arm` leaves them out, with no refusal if some other face is under a plain `g arm`.
2. **A `#` ends a name.** `o leaf#2` is named `leaf`. So `--stacked leaf` excuses it as a copy of `o leaf`,
   with exit code 0, and `--only 'leaf#2'` would match no face. README.md doesn't say so.
3. **A file that's cut short can pass.** The first 19 lines of examples/chest.obj give `0 faults` and exit
   code 0, where the whole file has two faults. This was settled in an earlier ticket.
4. **`--only` can fail an artist with a line that names none of their objects.** If `leaf2` is stacked on
   `leaf`, and `twig` overlaps both, `--only leaf2` prints the overlap of `leaf` and `twig`. The fault is
   real, and keeping it seems right. It's the open question in NOTES.md.
5. **Some sound models can't pass.** A square face that's bridged to a square hole gets 7 faults. A mirrored
   copy is flipped even if it's marked. Islands of different materials overlap. All are documented.
6. **Some reports are too long to use.** 4,000 islands that nearly coincide give 7,998,000 lines, as README.md
   warns. So do halvings down to one pixel: 4,900 well-spaced squares give 12,002,550 with `--halvings 12`.
7. **Nested rings are slow**, and README.md doesn't name them. 2,000 rings of 64 quads took 24 seconds, and
   500 rings of 256 quads took 2.

### What was tried, and held
- 4,000 random OBJ files against a separate model that clips with exact fractions: every kind of finding,
  shared pixels, names, UDIM numbers, the count of faults and exit codes, with `--stacked` and `--only`.
- 4,000 random simple outlines, each with a rotated and a reversed copy. All stacked, with no invented fault.
- 3,000 layouts of slivers at the limits of position, sheet side and resolution, for crashes and hangs.
- Huge exponents, ties and the ends of the range with `--round`, bad indexes, and options at their limits.
- Names with spaces, dashes, other scripts and bytes that aren't UTF-8. A byte-order mark, UTF-16, CR and
  CR LF endings, and continued lines.
- A file twice over, a quad written twice, a link, a folder, a full disk, and the report piped back in.
- A million triangles in a grid, 250,000 islands, and a face of 10,000 corners.
