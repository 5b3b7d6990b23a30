// Why the `stacked` and `copy` findings lead to the islands that stand for the chosen ones.
part of selection

spec fn adds_firsts(more: Set<Int>, islands: Set<Int>, lines: [(Place, Place)]) -> Bool {
  every island: Int {
    more.has(island)
      == (islands.has(island)
        or any line in lines { line.0.island == island and islands.has(line.1.island) })
  }
}

// The finding that pairs two shapes.
spec fn line_of(all_shapes: [Shape], first: Int, later: Int) -> (Place, Place) {
  require 0 <= first < all_shapes.size, 0 <= later < all_shapes.size

  (all_shapes[first].pieces[0].place, all_shapes[later].pieces[0].place)
}

proof fn stacked_lines_name_firsts(all_shapes: [Shape], end: Int) {
  require end <= all_shapes.size
  claim every at in 0..end {
    if piles.first_in_stack(all_shapes, at) != at {
      piles.stacked(all_shapes, end)
        .has(line_of(all_shapes, piles.first_in_stack(all_shapes, at), at))
    }
  }

  claim every line in piles.stacked(all_shapes, end) {
    any at in 0..end {
      line == line_of(all_shapes, piles.first_in_stack(all_shapes, at), at)
    }
  }

  if end > 0 { stacked_lines_name_firsts(all_shapes, end - 1) }
}

proof fn copy_lines_name_firsts(all_shapes: [Shape], end: Int) {
  require end <= all_shapes.size
  claim every at in 0..end {
    if piles.first_in_stack(all_shapes, at) == at and piles.first_in_pile(all_shapes, at) != at {
      piles.copies(all_shapes, end)
        .has(line_of(all_shapes, piles.first_in_pile(all_shapes, at), at))
    }
  }

  claim every line in piles.copies(all_shapes, end) {
    any at in 0..end {
      line == line_of(all_shapes, piles.first_in_pile(all_shapes, at), at)
    }
  }

  if end > 0 { copy_lines_name_firsts(all_shapes, end - 1) }
}

// A stack's first island isn't excused, and is in the same pile as the rest of the stack.
proof fn stacks_are_in_their_piles(all_shapes: [Shape]) {
  claim every at in 0..all_shapes.size {
    stack_first = piles.first_in_stack(all_shapes, at)
    piles.first_in_stack(all_shapes, stack_first) == stack_first
      and piles.first_in_pile(all_shapes, stack_first) == piles.first_in_pile(all_shapes, at)
  } by {
    piles.firsts_decide(all_shapes, piles.first_in_stack(all_shapes, at), at)
  }
}

proof fn firsts_stand_in(
  found: Findings,
  faces: [Face],
  chosen: Set<Int>,
  for_stacks: Set<Int>,
  for_piles: Set<Int>,
) {
  require has_right_pile_lines(found)
  require every island: Int { chosen.has(island) == is_chosen(island, faces, found.places) }
  require adds_firsts(for_stacks, chosen, found.stacked),
    adds_firsts(for_piles, for_stacks, found.copies)
  claim every island: Int {
    for_stacks.has(island) == stands_in_stack(island, faces, found)
  }

  claim every island: Int {
    for_piles.has(island) == stands_in_pile(island, faces, found)
  }

  stacked_lines_name_firsts(found.all_shapes, found.all_shapes.size)
  prove every island: Int {
    for_stacks.has(island) == stands_in_stack(island, faces, found)
  }

  copy_lines_name_firsts(found.all_shapes, found.all_shapes.size)
  stacks_are_in_their_piles(found.all_shapes)
}

spec fn keeps_pairs(full: Findings, kept: Findings, faces: [Face]) -> Bool {
  kept.places == full.places
    and kept.all_shapes == full.all_shapes
    and (every pair in full.overlaps {
      if stands_in_pile(pair.0.island, faces, full) or stands_in_pile(pair.1.island, faces, full) {
        kept.overlaps.has(pair)
      }
    })
    and every pair in full.close {
      if stands_in_pile(pair.first.island, faces, full)
          or stands_in_pile(pair.second.island, faces, full) {
        kept.close.has(pair)
      }
    }
}

proof fn no_overlap_is_lost(full: Findings, kept: Findings, faces: [Face]) {
  require keeps_pairs(full, kept, faces), full.loses_no_overlap()
  claim loses_no_chosen_overlap(kept, faces)
}

proof fn no_close_pair_is_lost(full: Findings, kept: Findings, faces: [Face], pixels: Grid) {
  require keeps_pairs(full, kept, faces), full.loses_no_close_pair(pixels)
  claim loses_no_chosen_close_pair(kept, faces, pixels)
}

proof fn no_copy_is_hidden(found: Findings, faces: [Face]) {
  spec all_shapes = found.all_shapes

  require has_right_pile_lines(found)
  require every line in found.copies {
    not stands_in_stack(line.0.island, faces, found)
      and not stands_in_stack(line.1.island, faces, found)
  }

  claim chosen_piles_are_stacks(found, faces)

  copy_lines_name_firsts(all_shapes, all_shapes.size)
  stacks_are_in_their_piles(all_shapes)
  prove every i, first in all_shapes {
    every j, second in all_shapes {
      if i != j
          and is_chosen(first.island(), faces, found.places)
          and piles.coincide(first, second) {
        piles.may_stack(first, second)
      }
    }
  } by {
    piles.firsts_decide(all_shapes, i, j)
    spec stack_first = piles.first_in_stack(all_shapes, i)
    prove stands_in_stack(all_shapes[stack_first].island(), faces, found)

    // Or its `copy` line would have been kept.
    prove stack_first == piles.first_in_pile(all_shapes, i)

    // And so would the line of the other stack's first.
    prove stack_first == piles.first_in_stack(all_shapes, j)
  }
}
