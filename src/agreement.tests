// Compares everything that the program finds with the slow model, on generated layouts.
import random
import ./check { Findings }
import ./crowding
import ./generators
import ./layout { Face, Layout }
import ./model { Island }
import ./regions
import ./selection

fn expect_folds(found: Findings, faces: [Face]) {
  expect found.folds.size == model.folded_edge_count(faces)
  for (first, second) in found.folds {
    (a, b) = (faces[first.face], faces[second.face])
    ends = model.common_corners(a, b)
    expect ends.any(p => ends.any(q => model.is_folded(a, b, p, q)))
  }
}

fn expect_straddles(found: Findings, side: Int, islands: [Island]) {
  straddlers = islands.filter(island => island.pixels(side, 1).size > 1)
  expect found.straddles.map(straddle => straddle.first.island)
    == straddlers.map(island => island.number)
  for at, island in straddlers {
    (sheets, span) = (island.pixels(side, 1), found.straddles[at].sheets)
    (columns, rows) = (sheets.map(sheet => sheet.0), sheets.map(sheet => sheet.1))
    expect columns.min() == span.left and columns.max() == span.right - 1
    expect rows.min() == span.bottom and rows.max() == span.top - 1
  }
}

// Each face that a finding names has to be in the island that it names.
fn expect_true_places(found: Findings, groups: [List<Face>]) {
  var places = found.collapsed + found.flipped.map(patch => patch.first)
  for straddle in found.straddles { places.push(straddle.first) }
  for pair in found.close { places.extend([pair.first, pair.second]) }
  for (a, b) in found.folds + found.copies + found.overlaps + found.stacked {
    places.extend([a, b])
  }

  for place in places {
    expect groups[place.island - 1].any(face => face.line == place.face)
  }
}

fn expect_piles(found: Findings, islands: [Island]) {
  var stacked = List<(Int, Int)>(), copies = List<(Int, Int)>()
  for island in islands {
    if islands.first_where(other => island.is_stacked_on(other)) is some(earlier) {
      stacked.push((earlier.faces[0].line, island.faces[0].line))
    } else if islands.first_where(other => island.is_piled_on(other)) is some(first) {
      copies.push((first.faces[0].line, island.faces[0].line))
    }
  }

  expect found.stacked.map(((a, b)) => (a.face, b.face)) == stacked
  expect found.copies.map(((a, b)) => (a.face, b.face)) == copies
}

fn expect_overlaps(found: Findings, faces: [Face], islands: [Island]) {
  var expected = List<(Int, Int)>()
  for at, a in islands {
    for b in islands[at..] {
      if a.overlaps(b) { expected.push((a.number, b.number)) }
    }
  }

  expect found.overlaps.map(((a, b)) => (a.island, b.island)) == expected
  for (a, b) in found.overlaps { expect model.faces_overlap(faces[a.face], faces[b.face]) }
}

fn expect_close_pairs(found: Findings, input: Layout, islands: [Island], full: Int, halvings: Int) {
  var expected = List<(Int, Int, Int)>()
  for halving in 0..=halvings {
    resolution = max(full >> halving, 1)
    pixels = islands.map(island => island.pixels(input.sheet_side, resolution))
    for i, a in islands {
      for j, b in islands {
        is_new = not expected.any(((first, second, _)) => (first, second) == (a.number, b.number))
        if i < j and is_new and pixels[i].has_any(pixels[j]) and not a.overlaps(b) {
          expected.push((a.number, b.number, resolution))
        }
      }
    }
  }

  expect found.close.map(pair => (pair.first.island, pair.second.island, Int(pair.resolution)))
    == expected
  for pair in found.close {
    pixel = regions.pixel(pair.column, pair.row, input.sheet_side, pair.resolution)
    for place in [pair.first, pair.second] {
      expect regions.share_area(model.region(input.faces[place.face]), pixel)
    }
  }
}

fn expect_same_as_model(input: Layout, full: Int, halvings: Int) -> Findings {
  found = check.check(input, crowding.resolutions(full, halvings))
  (faces, groups) = (input.faces, model.connected(input.faces))
  expect found.island_count == groups.size
  expect found.collapsed.map(place => place.face)
    == faces.filter(face => model.area_of(face) == 0).map(face => face.line)
  expect found.flipped.map(patch => (patch.first.face, Int(patch.triangle_count)))
    == model.connected(faces.filter(face => model.area_of(face) < 0))
      .map(patch => (patch[0].line, Int(patch.size)))
  expect_folds(found, faces)
  expect_true_places(found, groups)

  islands = model.islands_with_area(groups)
  expect_straddles(found, input.sheet_side, islands)
  expect_piles(found, islands)

  firsts = islands.filter(island => not islands.any(other => island.is_piled_on(other)))
  expect_overlaps(found, faces, firsts)
  expect_close_pairs(found, input, firsts, full, halvings)
  found
}

// On a small layout, this checks the model's own drawing against a test of every pixel.
fn expect_every_pixel_is_drawn(input: Layout, full: Int, halvings: Int) {
  side = input.sheet_side
  for halving in 0..=halvings {
    resolution = max(full >> halving, 1)
    limit = generators.reach * resolution / side + 1
    for face in input.faces.filter(face => model.area_of(face) != 0) {
      var covered = List<(Int, Int)>()
      for column in -limit..limit {
        for row in -limit..limit {
          if regions.share_area(model.region(face), regions.pixel(column, row, side, resolution)) {
            covered.push((column, row))
          }
        }
      }

      expect model.drawn(face, side, resolution).sorted() == covered
    }
  }
}

fn expect_narrowed(found: Findings, kept: Findings, chosen: [Int], islands: [Island]) {
  stacked = model.under_chosen(chosen, islands, (top, earlier) => top.is_stacked_on(earlier))
  piled = model.under_chosen(chosen, islands, (top, earlier) => top.is_piled_on(earlier))
  expect (kept.triangle_count, kept.island_count) == (found.triangle_count, found.island_count)
  expect kept.collapsed == found.collapsed.filter(place => chosen.has(place.island))
  expect kept.flipped == found.flipped.filter(patch => chosen.has(patch.first.island))
  expect kept.folds == found.folds.filter(((a, _)) => chosen.has(a.island))
  expect kept.straddles == found.straddles.filter(straddle => chosen.has(straddle.first.island))
  expect kept.copies
    == found.copies.filter(((a, b)) => stacked.has(a.island) or stacked.has(b.island))
  expect kept.overlaps
    == found.overlaps.filter(((a, b)) => piled.has(a.island) or piled.has(b.island))
  expect kept.close
    == found.close.filter(pair => piled.has(pair.first.island) or piled.has(pair.second.island))
  expect kept.stacked
    == found.stacked.filter(((a, b)) => chosen.has(a.island) or chosen.has(b.island))
}

// The harm: a chosen island passes, though paint that's meant for it would land on another.
fn expect_nothing_hidden(kept: Findings, chosen: [Int], islands: [Island]) {
  if not kept.copies.is_empty() or not kept.overlaps.is_empty() { return }
  for mine in islands.filter(island => chosen.has(island.number)) {
    for other in islands {
      expect not mine.overlaps(other) or mine.is_stacked_on(other) or other.is_stacked_on(mine)
    }
  }
}

// Counts each kind of finding, so that a test can tell that its layouts had them.
fn tally(edit counts: [Int; 8], found: Findings) {
  sizes = [
    found.collapsed.size,
    found.flipped.size,
    found.folds.size,
    found.straddles.size,
    found.copies.size,
    found.overlaps.size,
    found.close.size,
    found.stacked.size,
  ]
  for kind, size in sizes { counts[kind] += size }
}

test "crowded layouts agree with the model, and have every kind of finding" {
  set_time_limit(120s)
  var rng = random.new(1), counts = [0; 8]
  for _ in 0..600 {
    input = Layout { sheet_side: 6 + rng.below(7), faces: generators.scattered_faces(edit rng) }
    (full, halvings) = (1 + rng.below(12), rng.below(5))
    expect_every_pixel_is_drawn(input, full, halvings)
    tally(edit counts, expect_same_as_model(input, full, halvings))
  }

  expect counts.all(count => count >= 50)
}

// Each is a sheet's side, and its full resolution.
const scales = [
  (1, 2),
  (100, 37),
  (8192, 8192),
  (1_000_000_000, 1000),
  (999_999_937, 65_537),
  (600_000_001, 1_000_000_000),
]

test "hundreds of triangles agree with the model, at any position and resolution" {
  set_time_limit(120s)
  var rng = random.new(2), counts = [0; 8]
  for (sheet_side, full) in scales {
    for halvings in [2, 8] {
      faces = generators.clustered_faces(max(3 * sheet_side / full, 1), edit rng)
      expect faces.size >= 400
      tally(edit counts, expect_same_as_model(Layout { sheet_side, faces }, full, halvings))
    }
  }

  expect counts.all(count => count >= 20)
}

test "piles that crowd each other agree with the model, with any mix of marks" {
  var rng = random.new(4), counts = [0; 8]
  for _ in 0..100 {
    faces = generators.piled_faces(edit rng)
    tally(edit counts, expect_same_as_model(Layout { sheet_side: 32, faces }, 16, 2))
  }

  expect counts[4..].all(count => count >= 50)  // copies, overlaps, close pairs and stacks
}

test "long slivers agree with the model, side by side through large blocks of pixels" {
  set_time_limit(120s)
  (sheet_side, full) = each((4096, 4096), (1_000_000_000, 3001), (999_999_937, 100_000_000))
  var rng = random.new(u64(full)), close_count = 0, apart_count = 0
  for _ in 0..30 {
    input = Layout { sheet_side, faces: generators.sliver_faces(sheet_side / full, edit rng) }
    found = expect_same_as_model(input, full, rng.below(4))
    close_count += found.close.size
    if found.close.is_empty() and found.overlaps.is_empty() { apart_count += 1 }
  }

  expect close_count >= 20 and apart_count >= 3
}

test "choosing islands keeps what the model says concerns them, and hides no overlap" {
  set_time_limit(120s)
  var rng = random.new(5), counts = [0; 8]
  for _ in 0..2000 {
    var faces = generators.scattered_faces(edit rng)
    for edit face in faces { face.is_chosen = rng.below(5) == 0 }
    groups = model.connected(faces)
    chosen = List
      .filled_by(groups.size, at => at + 1)
      .filter(number => groups[number - 1].any(face => face.is_chosen))

    found = check.check(Layout { sheet_side: 12, faces }, [12, 6])
    kept = selection.narrow(found, faces)
    islands = model.islands_with_area(groups)
    expect_narrowed(found, kept, chosen, islands)
    expect_nothing_hidden(kept, chosen, islands)
    tally(edit counts, kept)
  }

  expect counts.all(count => count >= 50)
}
