import ./check
import ./samples { lower }

expect resolutions(4096, 4) == [4096, 2048, 1024, 512, 256]
expect resolutions(4096, 0) == [4096]
expect resolutions(100, 99) == [100, 50, 25, 12, 6, 3, 1]

// The first resolution of each close pair, on sheets of 64 units.
fn first_shared(triangles: [Str], full: Length = 64, halvings: Size = 6) -> List<Length> {
  found = check.check(samples.with_triangles(triangles), resolutions(full, halvings))
  found.close.map(pair => pair.resolution)
}

expect first_shared([]).is_empty()

test "a pair is reported once, at the first resolution at which it shares a pixel" {
  expect first_shared([lower, "4:8,0 5:8,8 6:0,8"]) == [64]
  expect first_shared([lower, "4:8,1 5:8,8 6:1,8"]) == [32]
  expect first_shared([lower, "4:8,0 5:16,0 6:8,8"]) == [4]
}

test "a pair that stays apart through the last halving isn't close" {
  expect first_shared([lower, "4:8,0 5:16,0 6:8,8"], halvings: 3).is_empty()
}

test "islands on different sheets never share a pixel, even if they touch" {
  expect first_shared([lower, "4:0,0 5:0,8 6:-8,0"]).is_empty()
}

test "a pixel can be shared at an odd resolution and not at the next" {
  beside_middle: List<Str> = ["1:30,0 2:32,0 3:30,2", "4:32,0 5:34,0 6:32,2"]
  expect first_shared(beside_middle, full: 10, halvings: 2) == [5]
  expect first_shared(beside_middle, full: 2, halvings: 0).is_empty()
}

test "a pair that overlaps, or is an excused stack, isn't close as well" {
  expect first_shared(["{lower} stacked", each("4:1,1 5:9,1 6:1,9", "4:0,0 5:8,0 6:0,8 stacked")])
    .is_empty()
}

test "a collapsed triangle claims no pixel" {
  expect first_shared([lower, "4:1,1 5:2,2 6:3,3"]).is_empty()
}

test "a stray corner a billion pixels away doesn't slow the search" {
  strays: List<Str> = ["1:0,0 2:1000000000,0 3:0,8", "4:0,16 5:0,24 6:-1000000000,999999999"]
  expect first_shared(strays).is_empty()
}

test "stray corners that draw two islands out side by side don't slow the search" {
  stray = "1:0,0 2:8,0 3:1000000000,900000000"
  expect first_shared([stray, "4:0,100 5:1000000000,900000000 6:0,108"]) == [64]
  expect first_shared([stray, "4:0,500 5:1000000000,900000500 6:0,508"]).is_empty()
  expect first_shared(["1:0,0 2:8,-8 3:1000000000,0", "4:0,0 5:1000000000,0 6:8,8"]).is_empty()
}

fn first_shared_among(count: Int, triangle: fn(Int) -> Text) -> List<Length> {
  triangles = List.filled_by(count, triangle)
  first_shared(triangles.map(text => text[..]))
}

test "stray corners that draw 65 islands out side by side don't slow the search" {
  expect first_shared_among(65, at => {
    "1:0,{at * 500} 2:1000000000,{900_000_000 + at * 500} 3:0,{at * 500 + 8}"
  }).is_empty()
}

test "edges that stay within a pixel of each other for a billion pixels don't slow the search" {
  below = "1:0,0 2:1000000000,0 3:1000000000,1000000000"
  expect first_shared([below, "4:0,1 5:999999999,1000000000 6:0,1000000000"]) == [32]
}

test "30 islands whose stray corners all went to one place don't slow the search" {
  expect first_shared_among(30, at => "1:0,{at * 100} 2:1000000000,900000000 3:0,{at * 100 + 8}")
    == [64; 435]
}
