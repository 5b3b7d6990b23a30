# uvcheck

Before a model is painted, an artist flattens its triangles onto square textures. uvcheck reads that
layout from an exported OBJ file, and finds the places where paint would land on the wrong part of the
model, or bleed into it once the texture is scaled down. All of its arithmetic is exact.

This page and the report use three words:
- An **island** is a set of triangles that are joined by their shared edges, such as the lid of a chest.
- A **sheet** is one square texture. Sheets tile the plane, and an island should stay on one of them.
- A **pile** is a set of islands that coincide, which means that they have exactly the same triangles.
  Artists make piles on purpose so that parts share their paint, and mark those islands as **stacked**.

## Checking an OBJ file
From the top of this project, build the program and check the example. Its two handles are meant to share
their paint, so `--stacked` marks them.

    stet build -o tmp/uvcheck
    tmp/uvcheck examples/chest.obj --stacked 'handle*'

The second command prints:

    close: islands 1 and 2, lines 15 (lid) and 20 (hinge): first share a pixel at 256x256 (pixel 102,25 of sheet 1002)
    stacked: islands 3 and 4, lines 26 (handle.left) and 28 (handle.right): excused, and checked as one island
    7 triangles in 4 islands: 1 fault

The one fault is that the lid and the hinge share a pixel once their texture is scaled down to 256 by 256.

A file is read as OBJ if its name ends in `.obj`, in any letter case, and otherwise in
[the native format](#the-native-format). With no file, or with `-`, the program reads standard input.

| Option | Meaning | Default |
|-|-|-|
| `--resolution PIXELS` | The pixels along a sheet's side, at full resolution | 4096 for OBJ, or else one for each unit |
| `--halvings N` | How many times to halve that. Halving rounds down, and stops at one pixel | 4 |
| `--obj` | Read OBJ, even if the file's name doesn't end in `.obj` | |
| `--round` | For OBJ only: take each position's nearest ten-millionth, the greater on a tie | |
| `--stacked NAME` | For OBJ only: mark the faces of that object or group as stacked. It may be repeated | |
| `--only NAME` | For OBJ only: report on just the islands with a face in that object or group. It may be repeated | Every island |

The exit code is 0 for a clean layout, 1 if there are faults, 2 for bad input or options, and 3 if the
report couldn't be written. If the report's reader stops early, as `| head` does, the program ends
quietly with 141.

## Reading the report
| Finding | Meaning |
|-|-|
| collapsed | A triangle has no area. |
| flipped | A connected patch of triangles runs clockwise. |
| fold | Two triangles lie on the same side of an edge that they share. |
| straddle | An island has area on more than one sheet. |
| copy | An island coincides with an earlier one, and isn't excused. |
| overlap | Two islands have area in common, or two triangles of one island do. |
| close | Two islands that don't overlap both cover part of one pixel, at the full resolution or a halving. |
| stacked | Two marked islands coincide, so the later one is excused. This isn't a fault. |

Islands are numbered in the order that they begin. Each finding gives the file's line for a triangle where
it can be seen. For OBJ, that's its face's line, so a finding may give one line twice, and the face's name
follows if it has one. An OBJ file's sheet U,V is given as its UDIM number, 1001 + U + 10 × V, if U is 0 to 9
and V isn't negative.

Islands with area that coincide form a pile, whether or not they're marked. Each island after the pile's
first gets one line, which is `stacked` if it and an earlier one are both marked, and otherwise `copy`. Only
a pile's first island appears in `overlap` and `close` lines, even for an overlap with itself.

## Choosing parts by name
`--stacked NAME` marks each island that has a face whose name, object or group is NAME. `--only NAME`
chooses islands in the same way.
- A face's name comes from the latest `o` or `g` line. If that has no words, the face has no name. Names
  never split an island.
- Its object is the whole name on the latest `o` line. No `g` line ends it, but an `o` line with no words does.
- Its groups are each word of the latest `g` line, unless an `o` line has come since.

So `lid`, `body`, `arm` and `'body arm'` all match a face under `o lid` and `g body arm`. A final `*` matches
any ending. A face with no name, object or group never matches, and a NAME that matches no face is refused.

Use `--only` to hear about just your own parts.
`tmp/uvcheck examples/chest.obj --stacked 'handle*' --only 'handle*'` passes, though the lid and the hinge
are still too close:

    stacked: islands 3 and 4, lines 26 (handle.left) and 28 (handle.right): excused, and checked as one island
    7 triangles in 4 islands: 0 faults (1 left out)

- The whole file is still read and checked, and islands keep their numbers. The report keeps the findings
  that name a chosen island, including those between it and an island that isn't chosen. Any one face
  chooses its island, so a finding may show another face's name.
- If a chosen island is in a pile, the `overlap` and `close` lines of the pile's first island are kept too,
  since they're its faults as well. If it's excused, so are the `copy` lines of the island that it's stacked
  on. So a fault that's printed may name no chosen island.
- The last line counts every triangle and island, but only the faults that are printed, and then any that
  were left out. A `stacked` line is never counted. The exit code is 1 if a fault is printed, and 0 if not.

## What a file may contain
In either format, a file with no triangle is refused. So is a line with a zero byte, even in a name or a
comment, because a crash can leave zeros where triangles used to be.

### OBJ
- `v` adds a vertex, whose numbers are ignored. `vt U V` adds a position, and a third number is ignored.
- Positions are decimals from -100 to 100, such as `1`, `.5` or `-2.5e-05`, and a sheet is 1 wide.
  They're read exactly. One that isn't a whole number of ten-millionths is refused, unless you pass
  `--round`. Every rule then applies to the rounded positions.
- `f` has three or more corners, each `VERTEX/POSITION` or `VERTEX/POSITION/NORMAL`. The vertex and the
  position count from 1, or back from -1 for the latest, and must already exist. NORMAL is ignored.
- Faces share an edge if they agree on the vertex and the position at both of its ends, whichever `vt`
  lines gave the positions.
- A face of N corners becomes N - 2 triangles, and the report counts those. If its outline on the texture
  never touches or crosses itself, they cover it exactly, even if it's concave. Such a face is cut by its
  positions alone, so its copies are cut alike, from whichever corner and in whichever direction they're written.
- A `#` begins a comment only if it begins a word. So `o leaf #2` is `leaf` and a comment, but `o leaf#2` is
  named `leaf#2`, and a position such as `0.9#note` or `1.#QNAN0` is refused.
- `o` and `g` name the faces that follow. `vn`, `s`, `l`, `p`, `mtllib`, `usemtl` and comments are ignored.
  Anything else is refused, including a corner with no position.

### The native format
The program also has a plain format of its own. `tmp/uvcheck examples/crate.uv` checks a layout that's
written in it, and has five faults of different kinds.

    sheet 1024
    triangle 1:0,0 2:64,0 3:0,64
    triangle 2:64,0 4:64,64 3:0,64 stacked  # a comment

- `sheet SIDE` comes first, and gives the side of a sheet in the units of the positions. For
  positions finer than a pixel, use a large side and pass `--resolution`.
- Each corner is `VERTEX:U,V`, where VERTEX is the number of the model's vertex. U runs right and V
  runs up, from -1000000000 to 1000000000. Sheet 0,0 begins at the origin.
- Triangles share an edge if they agree on the vertex and the position at both of its ends.
- `stacked` on any triangle marks its whole island.
- Any `#` begins a comment, even with no space before it.

## Limits
### Answers that may surprise you
- **Materials are ignored, so they all share the same sheets.** If each material has a texture of its
  own, islands of different materials are still reported as overlapping or close. Export and check each
  material separately.
- **`--round` can move an island that's snapped to pixels across a pixel's border.** Two rectangles that
  meet at U = 0.00390625 are then close at 4096.
- **A face that touches or crosses itself is cut as a fan from its first corner.** That includes one
  with two corners at the same position, such as a face that's bridged to a hole. The fan may not match
  the face, so it can show faults that your modelling tool doesn't, and its copies may not coincide.
  Cut such a face up before you export it.
- **A cut across a face is an edge that other faces can share.** If another face has an edge or a cut
  with the same vertex and position at both ends, the two are one island, and the cut can be a fold. So a
  quad that's written twice has five folds and not four, and two marked copies that share just those two
  corners aren't excused. It only arises if the other face lies on this one, or is collapsed.
- **A file that was cut short can pass.** Neither format has an `end` line, so a file is checked as it
  stands, if what's left still reads as a layout.

### Time and memory
A million triangles on twenty 8K sheets take under 2 seconds and 360 MB, and half a million quads in OBJ
take about a quarter longer. The number of pixels makes little difference. A pile of 100,000 triangles takes
about a tenth of a second, marked or not. Thin strands that lie side by side are quick if they're upright or
on their sides, whatever their lengths and order: 50,000 of them, or a strip of 100,000 quads, take under
half a second.

These inputs are slow, since their time grows with the square of their size:
- **Long slanted triangles are slow if their upright bounding boxes all overlap.** A fan of 60,000 around
  one vertex takes about 5 seconds. Diagonal strips cost far more side by side: one of 30,000 triangles
  took 6 seconds, and two took 98.
- **Nested rings are slow too.** 2,000 rings of 64 quads took 8 seconds.
- **Islands that only nearly coincide form no pile,** so each pair gets an `overlap` line. 4,000 of them make
  8 million lines, in about 5 seconds and 620 MB.
- **`--only` pays for the faults that it leaves out.** With 8,000 near copies elsewhere, it took 17 seconds
  and 2.5 GB.
- **An OBJ face with very many corners is slow to cut.** One of 1,000 takes about 0.02 seconds, one of 10,000
  about a second, and one of 50,000 about 20 seconds.

## What's proved
`stet prove` proves these for every layout, sheet side and resolution. The proofs are about runs that
finish, so they don't rule out a crash or a slow search, and they take Stet's own libraries as given.

These hold of the full check, before `--only` leaves anything out (src/check.stet):
- **A clean layout is safe to paint.** Every triangle has area and runs counterclockwise. No point is inside
  two triangles, and no two islands cover part of one pixel at the resolutions checked, unless they're
  marked islands that coincide.
- Two triangles are in one island exactly when a chain of shared edges joins them.
- An island straddles exactly when no one sheet holds all its triangles with area.
- Each island after a pile's first gets exactly one finding, which pairs it with an earlier island of that
  pile. It's `stacked` exactly when it and an earlier one are both marked, and otherwise `copy`.
- If any point is inside two triangles, their islands get an overlap. The triangles that it names really
  overlap, so sharing only an edge or a corner never counts.
- A triangle claims every pixel that it covers any part of, however thin it is, and no other. Two islands
  that don't overlap are close exactly when both claim some pixel. They're reported once, at the first such
  resolution, with a pixel that both of the named triangles claim.
- In those last two, a pile's first island stands for the rest. What a later island overlaps or is close
  to outside its pile is reported for the first, and so is an overlap with itself.

These hold of `--only` (src/selection.stet):
- It keeps just the findings that are described above, in the same order, and counts every other fault as
  left out.
- A finding is kept if a chosen island overlaps itself, if it overlaps or is close to an island outside its
  pile, or if it coincides with another and they aren't both marked.

These hold of the command and its readers (src/main.stet, src/native.stet, src/obj.stet and src/outlines.stet):
- A layout is only checked if reading it succeeded, no line was refused and it has a triangle. A line with a
  zero byte is always refused.
- The check is given the resolutions that the options ask for. After it, the exit code is only 0 if no fault
  is kept, and only 1 if some fault is.
- No triangle is lost. Each `triangle` line that's accepted adds one. An `f` line of N corners adds N - 2,
  whose corners are among those that the line names.
- A `vt` line is only accepted if its U and V are wholly decimals. Without `--round`, it adds exactly the
  position that's written.
- If a face's outline is found not to touch or cross itself, its triangles cover its inside once, and nothing
  else. Any other outline is cut as a fan from its first corner.

Two rules are checked on every call instead. One is that such triangles all have area and run one way, which
the proof of the cut rests on. The other is that a layout's triangles are in the order of their lines.

## What's only tested
- Reading is otherwise only tested. That covers choosing the format, handing each line to the reader, its
  numbers and marks, the width of an OBJ sheet, counting vertices, rounding, names, which faces a NAME
  matches, and which other lines are refused.
- So is the rest of cutting a face: that its corners reach the cutter in order, that a touch or a crossing is
  found, that cutting succeeds where there's none, and that copies are cut alike.
- So are finding folds, giving each collapsed triangle and flipped patch its own finding, a straddle's span,
  and giving a pair of islands only one overlap line.
- So are the order of the islands and of the findings, the totals, the printed report and the speed.
- After a pass with `--only`, it's only tested that your islands have no collapsed or flipped triangle.

`stet test --scripts` runs the tests. They compare the findings, the cuts, the matching of names and what
`--only` keeps with slow models, on generated input. The tests in src/command/ run the whole command, with
damaged files and failed reads and writes too. The scripts in test/ give the built program a million
triangles, and layouts that are awkward to search.

`slow/compare_work.sh` checks that no kind of layout in it takes over 2% more instructions than at an earlier
commit. It needs Valgrind and about a minute, so run it yourself after you change a search.
