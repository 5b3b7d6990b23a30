# uvcheck

Checks how a model's triangles are laid out on its textures. It rebuilds the islands from their
shared edges, and reports flipped patches, folds, unmarked copies, overlaps, islands that straddle
sheets, and the first resolution at which each close pair of islands shares a pixel. All of its
arithmetic is exact.

## Running it

    stet build -o tmp/uvcheck
    tmp/uvcheck examples/crate.uv

That prints:

    flipped: island 3, line 13: a patch of 1 triangle runs clockwise
    fold: island 3, lines 12 and 13: both lie on the same side of their shared edge
    straddle: island 4, line 16: the island spans sheets 0,0 to 1,0
    overlap: island 3, lines 12 and 13: the triangles have area in common
    close: islands 1 and 2, lines 4 and 8: first share a pixel at 128x128 (pixel 32,0 of sheet 0,0)
    stacked: islands 5 and 6, lines 19 and 20: excused, and checked as one island
    9 triangles in 6 islands: 5 faults

With no file, or with `-`, it reads standard input. The exit code is 0 for a clean layout, 1 if there
are faults, 2 for bad input or options, and 3 if the report couldn't be written. If the report's
reader stops early, as `| head` does, it ends quietly with 141.

| Option | Meaning | Default |
|-|-|-|
| `--resolution PIXELS` | The pixels along a sheet's side, at full resolution | One for each unit |
| `--halvings N` | How many times to halve that. Halving rounds down, and stops at one pixel | 4 |

## The file

    sheet 1024
    triangle 1:0,0 2:64,0 3:0,64
    triangle 2:64,0 4:64,64 3:0,64 stacked  # a comment

- `sheet SIDE` comes first, and gives the side of a sheet in the units of the positions. For
  positions finer than a pixel, use a large side and pass `--resolution`.
- Each corner is `VERTEX:U,V`, where VERTEX is the number of the model's vertex. U runs right and V
  runs up, from -1000000000 to 1000000000. Sheet 0,0 begins at the origin, and the others tile the
  plane.
- Triangles share an edge if they agree on the vertex and the position at both of its ends.
- `stacked` on any triangle marks its whole island as deliberately stacked.
- A file with no `triangle` line is refused.
- There is no `end` line, and the last line needs no line ending. So a file that was cut short is
  checked as it stands, if what's left still reads as a layout.

## The report
Islands are numbered in the order that they begin. Each finding gives the file's line for a triangle
where it can be seen.

| Finding | Meaning |
|-|-|
| collapsed | A triangle has no area. |
| flipped | A connected patch of triangles runs clockwise. |
| fold | Two triangles lie on the same side of an edge that they share. |
| straddle | An island has area on more than one sheet. |
| copy | An island has exactly the same triangles as an earlier one, and isn't excused. |
| overlap | Two islands have area in common, or two triangles of one island do. |
| close | Two islands that don't overlap both cover part of one pixel. |
| stacked | Two marked islands have exactly the same triangles. This isn't a fault. |

Islands with area that have exactly the same triangles form a pile, whether or not they're marked. Each
island after the pile's first gets one line: `stacked` if it and an earlier one are both marked, and
otherwise `copy`. Only a pile's first island appears in `overlap` and `close` lines.

## What's proved, and what's tested
These are proved of the findings, for every layout, sheet side and resolution. The main claims are
on `check`, in src/check.stet.
- **Islands.** Two triangles are in one island exactly when a chain of shared edges joins them.
- **Stacks.** An island with area is excused exactly when it and an earlier one are both marked, and
  have the same triangles with area, each as many times.
- **Piles.** Every other island that coincides with an earlier one is reported as a copy of its pile's
  first. Each island after the first gets exactly one `copy` or `stacked` finding, which pairs it with
  an earlier island of its pile. Every pile's first island is searched, as is an island with no copies.
- **Overlaps.** Among the islands that are searched, if any point is inside two triangles, an overlap
  is reported for their islands. The two triangles that it names never have a straight line between
  them, even one that both touch, so sharing only an edge or a corner doesn't count.
- **Pixels.** A triangle claims a pixel if any point is inside both, however thin the triangle is. It
  never does if a straight line has one on each side, even if both touch it.
- **Close pairs.** Two searched islands that don't overlap are reported exactly when both claim some
  pixel at one of the resolutions. They're reported once, at the first such resolution, with a pixel
  that both of the named triangles claim. The resolutions are the full one and its halvings.
- **Nothing is lost in a pile.** If two islands overlap or claim one pixel at those resolutions, then
  they're in one pile, or the first islands of their piles are reported. If a copy overlaps itself,
  that's reported for its pile's first.
- **Straddles.** An island is reported exactly when no one sheet holds all its triangles with area.
- **A clean layout.** If there's no fault, every triangle has area and runs counterclockwise. No point
  is inside two triangles, and no two islands cover part of one pixel at those resolutions, unless
  they're two marked islands that coincide. This covers the excused copies too.

It's also proved that a layout is only checked if reading it succeeded, no line was refused and it has
a triangle, and that each `triangle` line which is accepted adds one triangle and loses none. Once the
options have been accepted, the check is given the resolutions that they ask for. Exit code 0 is then
only given if the check found no fault, and 1 only if it found some.

The proofs are about runs that finish, so they don't rule out a crash or a slow search. They take the
claims of Stet's own libraries as given.

These are only tested:
- Handing each line to the reader, and reading its numbers and its mark.
- Finding folds, which collapsed triangles and flipped patches are named, and a straddle's span.
- That a pair of islands gets only one overlap line, the order of the islands and of the findings,
  the totals, and printing the report.
- That the search stays quick however many pixels a layout spans.

The findings are compared with a slow model that tries every pair of triangles, and draws each one
pixel by pixel. It's given small crowded layouts, layouts of over 400 triangles across the whole range
of positions and resolutions, and slivers that run side by side for up to 1,500 pixels. Layouts of up
to a billion pixels across are built so that their findings are known. The whole command is run on
generated files, and every number that it prints is compared with the findings. Failed reads and writes
are simulated, and scripts give the built program a million triangles, piles of 100,000 copies, and
1,000 islands that nearly coincide.

## Speed
A million triangles on twenty 8K sheets take under 2 seconds and 360 MB. The number of pixels makes
little difference. Two shapes of input take time with the square of their size:
- Long slanted triangles whose upright bounding boxes all overlap, as in a fan around one vertex or a
  diagonal strip. A fan of 60,000, or a strip of 30,000, takes about 5 seconds.
- Islands that only nearly coincide, since they form no pile, and each pair gets an `overlap` line.
  4,000 of them make 8 million lines, in about 5 seconds and 620 MB.

A pile of 100,000 exact copies of a triangle takes about a tenth of a second, marked or not.
