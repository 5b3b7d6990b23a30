#!/bin/sh
# Builds the project as it is now and at an earlier commit, and gives both the same layouts. Each
# has to get the same report, for at most 2% more instructions. Valgrind counts those, so a busy
# computer doesn't change the result.
#
# A change that helps one kind of layout can cost another, so each busy loop has a layout that spends
# much of its time there.
#
# Usage: slow/compare_work.sh [COMMIT]
set -eu
project=$(cd "$(dirname "$0")/.." && pwd)
. "$project/test/helpers.sh"

baseline=${1:-87034c7}  # By default, the commit whose speed the program is held to.
time_limit=0            # This means none.

folder=$(mktemp -d)
trap 'rm -rf "$folder"' EXIT
cd "$folder"
mkdir baseline
git -C "$project" archive "$baseline" | tar -x -C baseline
(cd baseline && stet build -o "$folder/before" >&2)
(cd "$project" && stet build -o "$folder/now" >&2)

# instructions CODE COMMAND...
# Runs a command as expect_exit does, and prints how many instructions it took.
instructions() {
  expected_code=$1
  shift
  expect_exit "$expected_code" valgrind --tool=cachegrind --cache-sim=no --cachegrind-out-file=counts "$@"
  sed -n 's/^summary: //p' counts
}

# compare TITLE CODE ARGUMENT...
# Gives both builds the layout on standard input. If it has slowed, its title goes in the file slower.
compare() {
  title=$1
  exit_code=$2
  shift 2
  cat > layout
  before=$(instructions "$exit_code" ./before layout "$@")
  mv out expected
  now=$(instructions "$exit_code" ./now layout "$@")
  cmp -s expected out || fail "$title: the report has changed"
  printf '%-28s %5d million before, %5d million now\n' "$title" $((before / 1000000)) $((now / 1000000))
  [ $((100 * now)) -le $((102 * before)) ] || echo "$title" >> slower
}

# Prints a layout on a sheet of ten million. It takes the awk statements that draw it.
draw() {
  awk 'function at(island, u, v) { return sprintf("%d:%.0f,%.0f", island, u, v) }
  function polar(island, radius, turns) {
    angle = turns % 1 * 2 * atan2(0, -1)
    return at(island, 5e6 + radius * cos(angle), 5e6 + radius * sin(angle))
  }
  function triangle(a, b, c) { print "triangle", a, b, c }
  function quad(a, b, c, d) { triangle(a, b, c); triangle(a, c, d) }
  BEGIN { print "sheet 10000000"; '"$1"' }'
}

# Long walks of two trees, which offer few pairs of triangles.
draw 'for (n = 0; n < 200; n++) for (k = 0; k < 64; k++) {
  inner = 500000 + 20000 * n
  outer = inner + 5000
  quad(polar(n, inner, k / 64), polar(n, outer, k / 64), polar(n, outer, (k + 1) / 64), polar(n, inner, (k + 1) / 64))
}' | compare 'nested rings' 0

# Long walks of one tree, which offer many.
draw 'for (k = 0; k < 8000; k++) {
  triangle(polar(0, 0, 0), polar(0, 4e6, k / 8000), polar(0, 4e6, (k + 1) / 8000))
}' | compare 'a fan' 0 --resolution 4096

draw 'for (u = 0; u < 300000; u += 100) {
  quad(at(0, u, 0), at(0, u + 100, 0), at(0, u + 100 + 5e6, 5e6), at(0, u + 5e6, 5e6))
}' | compare 'a diagonal strip' 0 --resolution 4096

# A short walk for every pair of islands, which offers one pair of triangles or none.
draw 'for (n = 0; n < 1000; n++) {
  triangle(at(n, 1000 * n, 0), at(n, 1000 * n + 500, 0), at(n, 1000 * n + 5e6, 5e6))
}' | compare 'slanted strands' 0

draw 'for (n = 0; n < 1000; n++) {
  a = 1000 * n
  quad(at(n, a, a), at(n, 5e6, a), at(n, a + 100, a + 100), at(n, a, 5e6))
}' | compare 'nested corners' 0

# Every island is every other's neighbor, and their pairs are settled before the last resolution.
draw 'for (n = 0; n < 500; n++) triangle(at(n, 0, 0), at(n, 8000, 0), at(n, 0, 8000 - n))' > near_copies
compare 'near copies' 1 < near_copies
compare 'near copies, down to a pixel' 1 --halvings 30 < near_copies

# Each island has a few neighbors at most.
draw 'for (n = 0; n < 20000; n++) {
  triangle(at(n, 100 * n, 0), at(n, 100 * n + 50, 0), at(n, 100 * n, 9e6 + n * 7919 % 500000))
}' | compare 'upright strands' 0

draw 'for (n = 0; n < 40000; n++) {
  u = n % 200 * 50000
  v = int(n / 200) * 50000
  triangle(at(n, u, v), at(n, u + 30000, v), at(n, u, v + 30000))
}' | compare 'small islands' 1 --resolution 4096

# Most of the work comes before the searches, in reading, cutting, joining and piling.
draw 'for (n = 0; n < 200; n++) for (i = 0; i < 16; i++) for (j = 0; j < 16; j++) {
  u = n % 20 * 500000 + i * 25000
  v = int(n / 20) * 500000 + j * 25000
  quad(at(n, u, v), at(n, u + 25000, v), at(n, u + 25000, v + 25000), at(n, u, v + 25000))
}' | compare 'an ordinary mesh' 0 --resolution 4096

draw 'for (n = 0; n < 50000; n++) triangle(at(n, 0, 0), at(n, 4, 0), at(n, 0, 4))' | compare 'a pile' 1

awk 'BEGIN {
  print "vt .1 .1\nvt .2 .1\nvt .2 .2\nvt .1 .2"
  for (n = 0; n < 20000; n++) print "v 0 0 0\no leaf." n "\nf -1/1 -1/2 -1/3 -1/4"
}' | compare 'named quads in OBJ' 0 --obj --stacked 'leaf*' --only leaf.7

[ ! -e slower ] || fail "these take over 2% more instructions than at $baseline:
$(cat slower)"
