# uvcheck

Checks how a model's triangles are laid out on its textures. It rebuilds the islands from their
shared edges, and reports flipped patches, folds, unmarked copies, overlaps, islands that straddle
sheets, and the first resolution at which each close pair of islands shares a pixel. All of its
arithmetic is exact. It reads OBJ files as modelling tools export them, or a format of its own.

## Running it

    stet build -o tmp/uvcheck
    tmp/uvcheck examples/crate.uv

That prints:

    flipped: island 3, line 13: a patch of 1 triangle runs clockwise
    fold: island 3, lines 12 and 13: both lie on the same side of their shared edge
    straddle: island 4, line 16: the island spans sheets 0,0 to 1,0
    overlap: island 3, lines 12 and 13: the triangles have area in common
    close: islands 1 and 2, lines 4 and 8: first share a pixel at 128x128 (pixel 32,0 of sheet 0,0)
    stacked: islands 5 and 6, lines 19 and 20: excused, and checked as one island
    9 triangles in 6 islands: 5 faults

With no file, or with `-`, it reads standard input. The exit code is 0 for a clean layout, 1 if there
are faults, 2 for bad input or options, and 3 if the report couldn't be written. If the report's
reader stops early, as `| head` does, it ends quietly with 141.

In either format, a line with a zero byte is refused, even if that's in a name or a comment. A crash can
leave zeros where triangles used to be.

| Option | Meaning | Default |
|-|-|-|
| `--resolution PIXELS` | The pixels along a sheet's side, at full resolution | One for each unit, or 4096 for OBJ |
| `--halvings N` | How many times to halve that. Halving rounds down, and stops at one pixel | 4 |
| `--obj` | Read OBJ, even if the file's name doesn't end in `.obj` | |
| `--round` | For OBJ only: take each position's nearest ten-millionth, the greater on a tie | |
| `--stacked NAME` | For OBJ only: mark the faces of that object or group as stacked. It may be repeated | |
| `--only NAME` | For OBJ only: report on just the islands with a face in that object or group. It may be repeated | Every island |

## OBJ files
A file is read as OBJ if its name ends in `.obj`, in any letter case, or if `--obj` is given.
examples/chest.obj has eight `v` lines, and then four objects like this one:

    vt 1.1 0.1
    vt 1.4 0.1
    vt 1.4 0.4
    vt 1.1 0.4
    o lid
    f 1/1 2/2 3/3 4/4

`tmp/uvcheck examples/chest.obj --stacked 'handle*'` prints:

    close: islands 1 and 2, lines 15 (lid) and 20 (hinge): first share a pixel at 256x256 (pixel 102,25 of sheet 1002)
    stacked: islands 3 and 4, lines 26 (handle.left) and 28 (handle.right): excused, and checked as one island
    7 triangles in 4 islands: 1 fault

- `v` adds a vertex, whose numbers are ignored. `vt U V` adds a position, and a third number is ignored.
- Positions are decimals from -100 to 100, such as `1`, `.5` or `-2.5e-05`, and a sheet is 1 wide.
  They're read exactly. One that isn't a whole number of ten-millionths is refused, unless you pass
  `--round`. Every rule then applies to the rounded positions.
- `f` has three or more corners, each `VERTEX/POSITION` or `VERTEX/POSITION/NORMAL`. The vertex and the
  position count from 1, or back from -1 for the latest, and must already exist. NORMAL is ignored.
- Faces share an edge if they agree on the vertex and the position at both of its ends, whichever `vt`
  lines gave the positions.
- A face of N corners becomes N - 2 triangles, and the report counts those. If its outline on the texture
  never touches or crosses itself, they cover it exactly, even if it's concave. Copies of such a face
  are cut alike, from whichever corner and in whichever direction they're written.
- `o` or `g` names the faces that follow in the report, until the next of either. With no words, they have
  no name. Names never split an island.
- A face's object is the whole name on the latest `o` line. No `g` line ends it, but an `o` line with no
  words does. Its groups are each word of the latest `g` line, unless an `o` line has come since.
- `--stacked NAME` marks every face whose name, object or group is NAME, and so its whole island. So
  `lid`, `body`, `arm` and `'body arm'` all match a face under `o lid` and `g body arm`. A final `*` matches
  any ending. A face with no name, object or group never matches, and a NAME that matches no face is refused.
- A `#` begins a comment only if it begins a word. So `o leaf #2` is `leaf` and a comment, but `o leaf#2` is
  named `leaf#2`, and a position such as `0.9#note` or `1.#QNAN0` is refused.
- `vn`, `s`, `l`, `p`, `mtllib`, `usemtl` and comments are ignored. Anything else is refused, including
  a corner with no position, and so is a file with no face.

There are three limits to know about:
- **Materials are ignored, so they all share the same sheets.** If each material has a texture of its
  own, islands of different materials are still reported as overlapping or close. Export and check each
  material separately.
- **A face that touches or crosses itself is cut as a fan from its first corner.** That includes one
  with two corners at the same position, such as a face that's bridged to a hole. The fan may not match
  the face, so it can show faults that your modelling tool doesn't, and its copies may not coincide.
  Cut such a face up before you export it.
- **A cut across a face is an edge that other faces can share.** If another face has an edge or a cut
  with the same vertex and position at both ends, the two are one island, and the cut can be a fold. So a
  quad that's written twice has five folds and not four, and two marked copies that share just those two
  corners aren't excused. It only arises if the other face lies on this one, or is collapsed.

### Reporting on just your objects
`tmp/uvcheck examples/chest.obj --stacked 'handle*' --only 'handle*'` passes, though the lid and the hinge
are still too close:

    stacked: islands 3 and 4, lines 26 (handle.left) and 28 (handle.right): excused, and checked as one island
    7 triangles in 4 islands: 0 faults (1 left out)

- `--only NAME` matches faces just as `--stacked` does, and a NAME that matches no face is refused. An
  island is chosen if any of its faces matches, so a finding may show another face's name.
- The whole file is still read and checked, and islands keep their numbers. The report keeps the findings
  that concern a chosen island, including those between it and an island that isn't chosen.
- If a chosen island is in a pile, the `overlap` and `close` lines of the pile's first island are kept,
  since they're its faults too. If it's excused, so are the `copy` lines of the island that it's stacked on.
- The last line counts every triangle and island, but only the faults that are printed, and then any that
  were left out. A `stacked` line is never counted. The exit code is 1 if a fault is printed, and 0 if not.

## The native format

    sheet 1024
    triangle 1:0,0 2:64,0 3:0,64
    triangle 2:64,0 4:64,64 3:0,64 stacked  # a comment

- `sheet SIDE` comes first, and gives the side of a sheet in the units of the positions. For
  positions finer than a pixel, use a large side and pass `--resolution`.
- Each corner is `VERTEX:U,V`, where VERTEX is the number of the model's vertex. U runs right and V
  runs up, from -1000000000 to 1000000000. Sheet 0,0 begins at the origin, and the others tile the
  plane.
- Triangles share an edge if they agree on the vertex and the position at both of its ends.
- `stacked` on any triangle marks its whole island as deliberately stacked.
- Any `#` begins a comment, even with no space before it.
- A file with no `triangle` line is refused.
- There is no `end` line, and the last line needs no line ending. So a file that was cut short is
  checked as it stands, if what's left still reads as a layout.

## The report
Islands are numbered in the order that they begin. Each finding gives the file's line for a triangle
where it can be seen.

For OBJ, that's its face's line, so a finding may give one line twice, and the face's name follows if it
has one. Sheet U,V is given as its UDIM number, 1001 + U + 10 × V, if U is 0 to 9 and V isn't negative.

| Finding | Meaning |
|-|-|
| collapsed | A triangle has no area. |
| flipped | A connected patch of triangles runs clockwise. |
| fold | Two triangles lie on the same side of an edge that they share. |
| straddle | An island has area on more than one sheet. |
| copy | An island has exactly the same triangles as an earlier one, and isn't excused. |
| overlap | Two islands have area in common, or two triangles of one island do. |
| close | Two islands that don't overlap both cover part of one pixel. |
| stacked | Two marked islands have exactly the same triangles. This isn't a fault. |

Islands with area that have exactly the same triangles form a pile, whether or not they're marked. Each
island after the pile's first gets one line: `stacked` if it and an earlier one are both marked, and
otherwise `copy`. Only a pile's first island appears in `overlap` and `close` lines.

## What's proved, and what's tested
### The check
These are proved of the full check, before `--only` leaves anything out, for every layout, sheet side and
resolution. The main claims are on `check`, in src/check.stet.
- **Islands.** Two triangles are in one island exactly when a chain of shared edges joins them.
- **Stacks.** An island with area is excused exactly when it and an earlier one are both marked, and
  they coincide: leaving out collapsed triangles, they have the same triangles, each as many times.
- **Piles.** Each island after a pile's first gets exactly one finding, which pairs it with an earlier
  island of that pile. It's `stacked` if the island is excused, and otherwise `copy`.
- **Overlaps.** If any point is inside two triangles, an overlap is reported for their islands. The two
  triangles that it names really overlap: sharing only an edge or a corner never counts.
- **Pixels.** A triangle claims every pixel that it covers any part of, however thin it is. It never claims
  one that it only touches or misses.
- **Close pairs.** Two islands that don't overlap are reported exactly when both claim some pixel, at the
  full resolution or one of the halvings. They're reported once, at the first such resolution, with a pixel
  that both of the named triangles claim.
- **Nothing is lost in a pile.** In overlaps and close pairs, a pile's first island stands for the rest.
  What a later island overlaps or is close to, outside its pile, is reported for the first. So is an
  overlap with itself.
- **Straddles.** An island is reported exactly when no one sheet holds all its triangles with area.
- **A clean layout.** If there's no fault, every triangle has area and runs counterclockwise. No point
  is inside two triangles, and no two islands cover part of one pixel at those resolutions, unless
  they're two marked islands that coincide. This covers the excused copies too.

### The command
- **Bad input isn't checked.** A layout is only checked if reading it succeeded, no line was refused and it
  has a triangle. A line with a zero byte is always refused.
- **No triangle is skipped.** Each `triangle` line that's accepted adds one triangle, and none is lost.
- **Resolutions.** The check is given the resolutions that the options ask for.
- **Exit codes.** After a check, 0 is only given if it found no fault, and 1 only if it found some. With
  `--only`, that goes for the faults that are kept.

That a layout's triangles are in the order of their lines is checked on every run.

### OBJ files
The claims are in src/obj.stet and src/outlines.stet.
- **No face is skipped.** An `f` line of N corners that's accepted adds N - 2 triangles, and none is lost.
  Each triangle's corners are among those that the line names.
- **No position is moved.** A `vt` line is only accepted if the two words after `vt` are wholly decimals.
  Without `--round`, it adds exactly the position that's written. Stet's own library finds the digits and
  the exponent in the text.
- **Cuts.** If an outline is found not to touch or cross itself, its triangles cover its inside once, and
  nothing else. That rests on all of them having area and running one way, which is checked on every call.
  Any other outline is cut as a fan from its first corner.

### `--only`
The claims are in src/selection.stet and on `main`.
- **Just what concerns you.** The findings that are kept are those of the full check that name a chosen
  island, in the same order. `overlap`, `close` and `copy` findings are also kept for the island that stands
  for a chosen one in its pile or stack. Every other fault is counted as left out.
- **A pile hides nothing of yours.** Even if a chosen island is in a pile, a finding is kept when it
  overlaps itself, or overlaps or is close to an island outside that pile. If it coincides with another
  island, and they aren't both marked, a `copy` finding is kept.

A pass with `--only` is proved less fully than a clean layout is. That your islands then have no collapsed
or flipped triangle is only tested.

### What's only tested
The proofs are about runs that finish, so they don't rule out a crash or a slow search. They take the
claims of Stet's own libraries as given. These are only tested:
- Choosing the format, handing each line to the reader, and reading its numbers and its mark.
- For OBJ: finding whether an outline touches or crosses itself, that cutting one which doesn't always
  succeeds, that copies are cut alike, and handing each face's corners to the cutter in order.
- For OBJ: that a sheet is 1 wide, counting vertices, rounding, names, which faces `--stacked` and `--only`
  match, and which other lines are refused.
- Finding folds, that each collapsed triangle and flipped patch gets its own finding, and a straddle's span.
- That a pair of islands gets only one overlap line, the order of the islands and of the findings,
  the totals, and printing the report, with each triangle's line.
- That the search stays quick however many pixels a layout spans.

The findings are compared with a slow model that tries every pair of triangles, and draws each one
pixel by pixel. It's given small crowded layouts, layouts of over 400 triangles across the whole range
of positions and resolutions, and slivers that run side by side for up to 1,500 pixels. Layouts of up
to a billion pixels across are built so that their findings are known. The whole command is run on
generated files, and every number that it prints is compared with the findings. Failed reads and writes
are simulated, and scripts give the built program a million triangles, piles of 100,000 copies, and
1,000 islands that nearly coincide. Another gives it 50,000 strands side by side, and the search's steps
are counted on strands of generated lengths and orders.

Cuts are judged by a slow model too, on every outline of up to five corners on a 3 by 3 grid, and on
winding outlines across the whole range of positions. A script gives the built program half a million
quads, and faces of 1,000 and 10,000 corners.

What `--only` keeps is compared with the slow model, and what it prints with the full report, on generated
layouts. Which faces a NAME matches is compared with a model too, on generated runs of `o`, `g` and `f`
lines. A script chooses the last island of a stack of 100,000.

## Speed
A million triangles on twenty 8K sheets take under 2 seconds and 360 MB, and half a million quads in OBJ
take about a quarter longer. The number of pixels makes little difference. Three shapes of input take
time with the square of their size:
- Long slanted triangles whose upright bounding boxes all overlap, as in a fan around one vertex or a
  diagonal strip. A fan of 60,000, or a strip of 30,000, takes about 5 seconds.
- Islands that only nearly coincide, since they form no pile, and each pair gets an `overlap` line.
  4,000 of them make 8 million lines, in about 5 seconds and 620 MB.
- An OBJ face with very many corners. One of 1,000 takes about 0.02 seconds, one of 10,000 about a
  second, and one of 50,000 about 20 seconds.

Thin strands that lie side by side are quick if they're upright or on their sides, whatever their lengths
and order. 50,000 of them, or a strip of 100,000 quads, take under half a second.

A pile of 100,000 exact copies of a triangle takes about a tenth of a second, marked or not.
