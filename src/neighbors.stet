// Finds the pairs of islands that are near enough to be worth trying. overlaps.stet and
// crowding.stet both search by it, the one in positions and the other in pixels.
import ./geometry { Rect, Triangle }
import ./rect_tree { RectTree }
import ./shapes { Shape }

// `trees` has a tree for each shape, with a rectangle for each of its triangles. `islands` has the
// bounds of each of those trees.
pub type Forest { pub readonly trees: List<RectTree>, islands: RectTree }
  claim @islands.rects.size == @trees.size
  claim every at, tree in @trees { @islands.rects[at] == tree.bounds() }

pub spec fn is_tree_of(tree: RectTree, shape: Shape, rect_of: fn(Triangle) -> Rect) -> Bool {
  tree.rects.size == shape.pieces.size
    and every at, piece in shape.pieces { tree.rects[at] == rect_of(piece.triangle) }
}

pub spec fn Forest.is_of(self, all_shapes: [Shape], rect_of: fn(Triangle) -> Rect) -> Bool {
  @trees.size == all_shapes.size
    and every at, shape in all_shapes { is_tree_of(@trees[at], shape, rect_of) }
}

pub spec fn Forest.has_sizes_of(self, all_shapes: [Shape]) -> Bool {
  @trees.size == all_shapes.size
    and every at, shape in all_shapes { @trees[at].rects.size == shape.pieces.size }
}

// The bounds of the two shapes' trees overlap.
pub spec fn Forest.are_neighbors(self, a: Int, b: Int) -> Bool {
  0 <= a < @trees.size and 0 <= b < @trees.size and @trees[b].bounds().overlaps(@trees[a].bounds())
}

// Each triangle's rectangle starts as its bounds.
pub fn Forest.new(all_shapes: [Shape]) -> Forest {
  require all_shapes.size > 0
  claim result.is_of(all_shapes, triangle => triangle.bounds())

  trees = all_shapes.map(shape => RectTree(shape.pieces.map(piece => piece.triangle.bounds())))
  islands = RectTree(trees.map(tree => tree.bounds()))
  Forest { trees, islands }
}

// Gives each triangle a new rectangle, which is much quicker than making new trees.
pub fn Forest.refit(edit self, all_shapes: [Shape], rect_of: fn(Triangle) -> Rect) {
  proved require @has_sizes_of(all_shapes)
  claim @is_of(all_shapes, rect_of)

  for at, shape in all_shapes {
    @trees[at].refit(shape.pieces.map(piece => rect_of(piece.triangle)))
  }

  @islands.refit(@trees.map(tree => tree.bounds()))
}

// Yields each pair of neighbors, with the lower index first. A shape is its own neighbor too.
pub fn Forest.neighbors(self) -> NeighborWalk {
  claim result.forest.trees == @trees
  claim every low in 0..@trees.size {
    every high in low..@trees.size {
      if @are_neighbors(low, high) { result.is_ahead(low, high) }
    }
  }

  // This order keeps the part of the tree that's being searched in the cache.
  NeighborWalk { forest: self, order: @islands.indexes() }
}

// The first `begun` shapes in `order` have had their turn. `low` is the latest of those, and the
// first `tried` of the shapes that are `near` it have been dealt with. Those with a lower index
// aren't listed, since each pair is offered in its lower shape's turn.
pub type NeighborWalk {
  pub readonly forest: read Forest,
  order: List<Int>,
  begun: Size = 0,
  low: Int = 0,
  near: List<Int> = [],
  tried: Size = 0,
}
  claim 0 <= @low < @forest.trees.size
  claim every at in @order { 0 <= at < @forest.trees.size }
  claim every at in @near { @low <= at < @forest.trees.size }

// The walk has yet to come to this pair of shapes.
pub spec fn NeighborWalk.is_ahead(self, low: Int, high: Int) -> Bool {
  0 <= low <= high < @forest.trees.size
    and ((low == @low and any at in @tried..@near.size { @near[at] == high })
      or (@forest.are_neighbors(low, high) and any at in @begun..@order.size { @order[at] == low }))
}

pub fn NeighborWalk.next(edit self) -> (Int, Int)? {
  claim @forest.trees == old @forest.trees
  claim if result is some((low, high)) { 0 <= low <= high < @forest.trees.size }
  claim every low: Int {
    every high: Int {
      if (old self).is_ahead(low, high) {
        result == (low, high) or (result is not none and @is_ahead(low, high))
      }
    }
  }

  loop {
    invariant every low: Int {
      every high: Int {
        if (old self).is_ahead(low, high) { @is_ahead(low, high) }
      }
    }

    if @near.get(@tried) is some(high) {
      @tried += 1
      return (@low, high)
    }

    @low = try @order.get(@begun)
    @begun += 1
    @near = @forest.islands.overlapping(@forest.trees[@low].bounds(), lowest: @low)
    @tried = 0
  }
}
