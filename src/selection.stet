// Narrows the findings to those that concern the islands which `--only` chose.
import ./check { Findings }
import ./crowding
import ./grid { Grid }
import ./layout { Face }
import ./overlaps
import ./piles
import ./shapes { Place, Shape }

part proofs/selection

pub spec fn is_chosen(island: Int, faces: [Face], places: [Place]) -> Bool {
  opaque

  any at, face in faces {
    face.is_chosen and at < places.size and places[at].island == island
  }
}

// The island is chosen, or is the first of a chosen island's stack.
pub spec fn stands_in_stack(island: Int, faces: [Face], found: Findings) -> Bool {
  opaque

  is_chosen(island, faces, found.places) or any at, shape in found.all_shapes {
    is_chosen(shape.island(), faces, found.places)
      and found.all_shapes[piles.first_in_stack(found.all_shapes, at)].island() == island
  }
}

// It's one of those, or is the first of a chosen island's pile.
pub spec fn stands_in_pile(island: Int, faces: [Face], found: Findings) -> Bool {
  opaque

  stands_in_stack(island, faces, found) or any at, shape in found.all_shapes {
    is_chosen(shape.island(), faces, found.places)
      and found.all_shapes[piles.first_in_pile(found.all_shapes, at)].island() == island
  }
}

// The `stacked` and `copy` findings are just those that the shapes call for, which may be none.
pub spec fn has_right_pile_lines(found: Findings) -> Bool {
  found.all_shapes.all_distinct(shape => shape.island())
    and found.stacked == piles.stacked(found.all_shapes, found.all_shapes.size)
    and found.copies == piles.copies(found.all_shapes, found.all_shapes.size)
}

pub spec fn is_either_chosen(a: Int, b: Int, faces: [Face], places: [Place]) -> Bool {
  is_chosen(a, faces, places) or is_chosen(b, faces, places)
}

// Wherever a chosen island overlaps another or itself, that's reported for the first islands of
// their piles, unless they're two islands of one pile.
pub spec fn loses_no_chosen_overlap(kept: Findings, faces: [Face]) -> Bool {
  every i, first in kept.all_shapes {
    every j, second in kept.all_shapes {
      if is_either_chosen(first.island(), second.island(), faces, kept.places)
          and check.have_overlap(first, second) {
        (i != j and piles.coincide(first, second))
          or overlaps.is_listed(kept.overlaps, piles.first_islands(kept.all_shapes, i, j))
      }
    }
  }
}

// Wherever a chosen island shares a pixel with one of another pile, their piles' first islands are
// reported as overlapping, or as close at that resolution or a finer one.
pub spec fn loses_no_chosen_close_pair(kept: Findings, faces: [Face], pixels: Grid) -> Bool {
  every i, first in kept.all_shapes {
    every j, second in kept.all_shapes {
      if is_either_chosen(first.island(), second.island(), faces, kept.places)
          and check.share_a_pixel(first, second, pixels)
          and not piles.coincide(first, second) {
        kept.reports_by(piles.first_islands(kept.all_shapes, i, j), pixels)
      }
    }
  }
}

// A chosen island only coincides with another if both are marked.
pub spec fn chosen_piles_are_stacks(found: Findings, faces: [Face]) -> Bool {
  every i, first in found.all_shapes {
    every j, second in found.all_shapes {
      if i != j
          and is_chosen(first.island(), faces, found.places)
          and piles.coincide(first, second) {
        piles.may_stack(first, second)
      }
    }
  }
}

pub fn narrow(take found: Findings, faces: [Face]) -> Findings {
  spec full = old found
  spec places = full.places

  proved require has_right_pile_lines(found), found.loses_no_overlap()

  claim (result.triangle_count, result.island_count) == (full.triangle_count, full.island_count)
  claim result.places == places, result.all_shapes == full.all_shapes

  // Just the findings that concern a chosen island are kept, in the same order.
  claim result.collapsed == full.collapsed.filter(place => is_chosen(place.island, faces, places))
  claim result.flipped == full.flipped.filter(patch => is_chosen(patch.first.island, faces, places))
  claim result.folds
    == full.folds.filter(((a, b)) => is_either_chosen(a.island, b.island, faces, places))
  claim result.straddles
    == full.straddles.filter(straddle => is_chosen(straddle.first.island, faces, places))
  claim result.copies == full.copies.filter(
    ((a, b)) => stands_in_stack(a.island, faces, full) or stands_in_stack(b.island, faces, full)
  )
  claim result.overlaps == full.overlaps.filter(
    ((a, b)) => stands_in_pile(a.island, faces, full) or stands_in_pile(b.island, faces, full)
  )
  claim result.close == full.close.filter(
    pair => stands_in_pile(pair.first.island, faces, full)
      or stands_in_pile(pair.second.island, faces, full)
  )
  claim result.stacked
    == full.stacked.filter(((a, b)) => is_either_chosen(a.island, b.island, faces, places))

  // The harm: a chosen island's fault goes unreported because it's in a pile.
  claim loses_no_chosen_overlap(result, faces)
  claim every pixels: Grid {
    if full.loses_no_close_pair(pixels) { loses_no_chosen_close_pair(result, faces, pixels) }
  }

  claim if result.copies.is_empty() { chosen_piles_are_stacks(full, faces) }

  chosen = chosen_islands(faces, found.places)

  // A stack's first island stands for it in `copy` lines, and a pile's first stands for it in
  // overlaps and close pairs. So those lines concern a chosen island without naming it.
  for_stacks = with_firsts(chosen, found.stacked)
  for_piles = with_firsts(for_stacks, found.copies)
  proof firsts_stand_in(full, faces, chosen, for_stacks, for_piles)

  found.collapsed.retain(place => chosen.has(place.island))
  found.flipped.retain(patch => chosen.has(patch.first.island))
  found.folds.retain(pair => names_any(pair, chosen))
  found.straddles.retain(straddle => chosen.has(straddle.first.island))
  found.copies.retain(pair => names_any(pair, for_stacks))
  found.overlaps.retain(pair => names_any(pair, for_piles))
  found.close.retain(pair => names_any((pair.first, pair.second), for_piles))
  found.stacked.retain(pair => names_any(pair, chosen))
  proof no_overlap_is_lost(full, found, faces)
  prove every pixels: Grid {
    if full.loses_no_close_pair(pixels) { loses_no_chosen_close_pair(found, faces, pixels) }
  } by {
    no_close_pair_is_lost(full, found, faces, pixels)
  }

  proof if found.copies.is_empty() { no_copy_is_hidden(full, faces) }
  found
}

fn chosen_islands(faces: [Face], places: [Place]) -> Set<Int> {
  claim every island: Int { result.has(island) == is_chosen(island, faces, places) }

  var chosen = Set<Int>()
  for at, face in faces {
    if face.is_chosen { chosen.add(places[at].island) }
  }

  chosen
}

// The islands, and the first island of each line that has one of them as its later one.
fn with_firsts(islands: Set<Int>, lines: [(Place, Place)]) -> Set<Int> {
  claim adds_firsts(result, islands, lines)

  var more = islands
  for (first, later) in lines {
    if islands.has(later.island) { more.add(first.island) }
  }

  more
}

fn names_any(pair: (Place, Place), islands: Set<Int>) -> Bool {
  islands.has(pair.0.island) or islands.has(pair.1.island)
}
