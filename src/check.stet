// Runs every check on a layout, and gathers what they find.
import ./layout { Layout }
import ./mesh { Mesh }

pub data Findings { triangle_count: Size, island_count: Size }

pub fn check(input: Layout) -> Findings {
  islands = Mesh(input.faces).islands()
  Findings { triangle_count: input.faces.size, island_count: islands.size }
}
