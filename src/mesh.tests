import ./samples { lower, upper }

fn islands_of(triangles: [Str]) -> List<List<Int>> {
  Mesh(samples.with_triangles(triangles).faces).islands()
}

expect islands_of([]).is_empty()

test "a shared edge joins two triangles, whichever way each runs along it" {
  expect islands_of([lower, each(upper, "2:8,0 3:0,8 4:8,8")]) == [[0, 1]]
}

test "a shared corner doesn't join two triangles, even if it's written twice" {
  expect islands_of([lower, "2:8,0 4:16,0 5:16,8"]) == [[0], [1]]
  expect islands_of(["1:0,0 1:0,0 2:8,0", "1:0,0 1:0,0 3:0,8"]) == [[0], [1]]
}

test "a seam has the same vertices at other positions, and parts two islands" {
  expect islands_of([lower, "2:9,0 4:9,8 3:0,8"]) == [[0], [1]]
}

test "other vertices at the same positions make another island" {
  expect islands_of([lower, "5:0,0 6:8,0 7:0,8"]) == [[0], [1]]
}

test "a later triangle joins two earlier ones" {
  expect islands_of([lower, "7:20,20 8:28,20 9:20,28", "2:8,0 5:16,0 4:8,8", upper])
    == [[0, 2, 3], [1]]
}

test "a patch joins across a branching edge whose first face is left out" {
  faces = samples.with_triangles([lower, upper, "2:8,0 5:9,9 3:0,8"]).faces
  expect Mesh(faces).patches([false, true, true]) == [[1, 2]]
}
