// Narrows the findings to those that concern the islands which `--only` chose.
import ./check { Findings }
import ./layout { Face }
import ./shapes { Place }

// The totals of triangles and islands stay as they are.
pub fn narrow(take found: Findings, faces: [Face]) -> Findings {
  chosen = chosen_islands(faces, found.places)

  // A stack's first island stands for it in `copy` lines, and a pile's first stands for it in
  // overlaps and close pairs. So those lines concern a chosen island without naming it.
  for_stacks = with_firsts(chosen, found.stacked)
  for_piles = with_firsts(for_stacks, found.copies)

  found.collapsed.retain(place => chosen.has(place.island))
  found.flipped.retain(patch => chosen.has(patch.first.island))
  found.folds.retain(pair => names_any(pair, chosen))
  found.straddles.retain(straddle => chosen.has(straddle.first.island))
  found.copies.retain(pair => names_any(pair, for_stacks))
  found.overlaps.retain(pair => names_any(pair, for_piles))
  found.close.retain(pair => names_any((pair.first, pair.second), for_piles))
  found.stacked.retain(pair => names_any(pair, chosen))
  found
}

fn chosen_islands(faces: [Face], places: [Place]) -> Set<Int> {
  var chosen = Set<Int>()
  for at, face in faces {
    if face.is_chosen { chosen.add(places[at].island) }
  }

  chosen
}

// The islands, and the first island of each line that has one of them as its later one.
fn with_firsts(islands: Set<Int>, lines: [(Place, Place)]) -> Set<Int> {
  var more = islands
  for (first, later) in lines {
    if islands.has(later.island) { more.add(first.island) }
  }

  more
}

fn names_any(pair: (Place, Place), islands: Set<Int>) -> Bool {
  islands.has(pair.0.island) or islands.has(pair.1.island)
}
