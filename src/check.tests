import ./samples { lower, upper }

fn findings_for(triangles: [Str]) -> Findings { check(samples.with_triangles(triangles), []) }

// The triangles of a sample begin on line 2.
fn Place.line(self) -> Int { @face + 2 }

fn lines(pairs: [(Place, Place)]) -> List<(Int, Int)> {
  pairs.map(((first, second)) => (first.line(), second.line()))
}

expect findings_for([lower, upper]).fault_count() == 0

test "a triangle with no area is collapsed, and neither flipped nor folded" {
  found = findings_for([lower, each("2:8,0 4:4,4 3:0,8", "2:8,0 2:8,0 3:0,8")])
  expect found.collapsed == [Place { island: 1, face: 1 }]
  expect found.fault_count() == 1
}

test "the thinnest triangle isn't collapsed" {
  sliver = "1:-1000000000,-1000000000 2:1000000000,999999999 3:999999999,999999998"
  expect findings_for([sliver]).collapsed.is_empty()
}

test "a mirrored island is one flipped patch, with no fold" {
  found = findings_for(["1:0,0 3:0,8 2:8,0", "2:8,0 3:0,8 4:8,8"])
  expect found.flipped == [FlippedPatch { first: Place { island: 1, face: 0 }, triangle_count: 2 }]
  expect found.folds.is_empty()
}

test "flipped patches that meet only at a corner are separate" {
  found = findings_for(["2:8,0 3:0,8 4:8,8", lower, "1:0,0 2:8,0 5:4,-4"])
  expect found.flipped.map(patch => patch.first.line()) == [2, 4]
}

test "a triangle that's bent back over its neighbor is a fold, whichever way it runs" {
  found = findings_for([lower, each("2:8,0 4:1,1 3:0,8", "2:8,0 3:0,8 4:1,1")])
  expect lines(found.folds) == [(2, 3)]
}

test "of three triangles on one edge, the two on the same side are the fold" {
  expect lines(findings_for([lower, upper, "2:8,0 5:9,9 3:0,8"]).folds) == [(3, 4)]
}

test "islands that only touch don't overlap" {
  expect findings_for([lower, "5:8,0 6:8,8 7:0,8"]).overlaps.is_empty()
}

test "each pair of islands that overlap is reported once" {
  found = findings_for([lower, upper, "5:1,1 6:30,1 7:1,30", "8:20,2 9:22,2 10:20,4"])
  expect found.overlaps.map(((first, second)) => (first.island, second.island)) == [(1, 2), (2, 3)]
}

test "an island that winds past a full turn overlaps itself, with no fold" {
  found =
    findings_for(["0:20,20 1:30,20 2:15,29", "0:20,20 2:15,29 3:15,11", "0:20,20 3:15,11 4:30,22"])
  expect lines(found.overlaps) == [(2, 4)]
  expect found.folds.is_empty() and found.flipped.is_empty()
}

test "triangles that come from one line can overlap each other" {
  var input = samples.with_triangles([lower, "2:8,0 4:1,1 3:0,8"])
  input.faces[1].line = input.faces[0].line
  expect check(input, []).overlaps.size == 1
}

test "a collapsed triangle overlaps nothing" {
  expect findings_for([lower, "5:1,1 6:2,2 7:3,3"]).overlaps.is_empty()
}

const marked_square: List<Str> = ["1:0,0 2:8,0 3:0,8 stacked", upper]

test "marked islands that coincide are excused, in whatever order they're written" {
  found = findings_for(marked_square + ["7:0,8 6:8,0 8:8,8", "6:8,0 7:0,8 5:0,0 stacked"])
  expect lines(found.stacked) == [(2, 4)]
  expect found.fault_count() == 0
}

test "islands that coincide aren't excused unless both are marked" {
  square: List<Str> = ["5:0,0 6:8,0 7:0,8", "6:8,0 8:8,8 7:0,8"]
  found = findings_for(each(marked_square + square, square + marked_square))
  expect found.stacked.is_empty() and lines(found.copies) == [(2, 4)] and found.fault_count() == 1
}

test "marked islands that don't coincide exactly are an overlap" {
  other: List<Str> = each(
    ["5:0,0 6:8,0 7:0,8 stacked", "6:8,0 8:8,9 7:0,8"],  // one corner is off
    ["5:0,0 6:8,0 7:0,8 stacked"],                       // only a part
    ["5:0,0 6:8,0 8:8,8 stacked", "5:0,0 8:8,8 7:0,8"],  // the other diagonal
  )
  found = findings_for(marked_square + other)
  expect found.stacked.is_empty() and found.copies.is_empty() and found.overlaps.size == 1
}

test "a mirrored copy is excused from overlapping, but is still flipped" {
  found = findings_for(["{lower} stacked", "4:0,0 5:0,8 6:8,0 stacked"])
  expect found.stacked.size == 1 and found.flipped.size == 1 and found.fault_count() == 1
}

test "an unmarked copy in the middle of a stack is one fault" {
  found = findings_for(["{lower} stacked", "4:0,0 5:8,0 6:0,8", "7:0,0 8:8,0 9:0,8 stacked"])
  expect lines(found.stacked) == [(2, 4)] and lines(found.copies) == [(2, 3)]
  expect found.fault_count() == 1
}

test "a collapsed triangle is left out when a copy is compared and named" {
  found = findings_for([lower, "4:0,0 5:8,0 7:4,0", "4:0,0 5:8,0 6:0,8"])
  expect lines(found.copies) == [(2, 4)] and found.collapsed == [Place { island: 2, face: 1 }]
}

test "an island that has a triangle twice isn't a copy of one that has it once" {
  found = findings_for([lower, "4:0,0 5:8,0 6:0,8", "4:0,0 5:8,0 6:0,8"])
  expect found.copies.is_empty()
  expect found.overlaps.map(((first, second)) => (first.island, second.island)) == [(1, 2), (2, 2)]
}

test "a mark doesn't excuse an island from overlapping itself" {
  expect findings_for(["{lower} stacked", "{lower} stacked"]).overlaps.size == 1
}

test "an island may fill any one sheet right up to its border" {
  triangle = each("1:0,0 2:64,0 3:0,64", "1:-64,-64 2:0,-64 3:0,0", "1:128,64 2:192,64 3:192,128")
  expect findings_for([triangle]).straddles.is_empty()
}

test "an island straddles if it crosses a border by one unit" {
  triangle =
    each("1:0,0 2:65,0 3:0,8", "1:0,0 2:8,0 3:0,65", "1:-1,0 2:8,0 3:0,8", "1:0,-1 2:8,0 3:0,8")
  expect findings_for([triangle]).straddles.size == 1
}

test "an island straddles even if each of its triangles is on one sheet" {
  found = findings_for(["1:56,0 2:64,0 3:64,8", "2:64,0 4:72,0 3:64,8"])
  expect found.straddles.map(straddle => (straddle.sheets.left, straddle.sheets.right)) == [(0, 2)]
}
