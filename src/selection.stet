// Narrows the findings to those that concern the islands which `--only` chose.
import ./check { Findings }
import ./layout { Face }
import ./shapes { Place }

// The totals of triangles and islands stay as they are.
pub fn narrow(take found: Findings, faces: [Face]) -> Findings {
  chosen = chosen_islands(faces, found.places)
  found.collapsed.retain(place => chosen.has(place.island))
  found.flipped.retain(patch => chosen.has(patch.first.island))
  found.folds.retain(pair => names_any(pair, chosen))
  found.straddles.retain(straddle => chosen.has(straddle.first.island))
  found.copies.retain(pair => names_any(pair, chosen))
  found.overlaps.retain(pair => names_any(pair, chosen))
  found.close.retain(pair => names_any((pair.first, pair.second), chosen))
  found.stacked.retain(pair => names_any(pair, chosen))
  found
}

fn chosen_islands(faces: [Face], places: [Place]) -> Set<Int> {
  var chosen = Set<Int>()
  for at, face in faces {
    if face.is_chosen { chosen.add(places[at].island) }
  }

  chosen
}

fn names_any(pair: (Place, Place), islands: Set<Int>) -> Bool {
  islands.has(pair.0.island) or islands.has(pair.1.island)
}
