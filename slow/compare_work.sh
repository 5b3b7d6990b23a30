#!/bin/sh
# Builds the project as it is now and at an earlier commit, and gives both the same layouts. Each
# has to get the same report, for at most 2% more instructions. Valgrind counts those, so a busy
# computer doesn't change the result.
#
# Usage: slow/compare_work.sh [COMMIT]
set -eu
project=$(cd "$(dirname "$0")/.." && pwd)
. "$project/test/helpers.sh"

baseline=${1:-87034c7}  # By default, the commit whose speed the program is held to.
time_limit=0            # This means none.

folder=$(mktemp -d)
trap 'rm -rf "$folder"' EXIT
cd "$folder"
mkdir baseline
git -C "$project" archive "$baseline" | tar -x -C baseline
(cd baseline && stet build -o "$folder/before" >&2)
(cd "$project" && stet build -o "$folder/now" >&2)

# instructions CODE COMMAND...
# Runs a command as expect_exit does, and prints how many instructions it took.
instructions() {
  expected_code=$1
  shift
  expect_exit "$expected_code" valgrind --tool=cachegrind --cache-sim=no --cachegrind-out-file=counts "$@"
  sed -n 's/^summary: //p' counts
}

# compare TITLE CODE ARGUMENT...
# Gives both builds the layout on standard input. If it has slowed, its title goes in the file slower.
compare() {
  title=$1
  exit_code=$2
  shift 2
  cat > layout
  before=$(instructions "$exit_code" ./before layout "$@")
  mv out expected
  now=$(instructions "$exit_code" ./now layout "$@")
  cmp -s expected out || fail "$title: the report has changed"
  printf '%-28s %5d million before, %5d million now\n' "$title" $((before / 1000000)) $((now / 1000000))
  [ $((100 * now)) -le $((102 * before)) ] || echo "$title" >> slower
}

# Prints a layout on a sheet of ten million. It takes the awk statements that draw it.
draw() {
  awk 'function at(island, u, v) { return sprintf("%d:%.0f,%.0f", island, u, v) }
  function polar(island, radius, turns) {
    angle = turns % 1 * 2 * atan2(0, -1)
    return at(island, 5e6 + radius * cos(angle), 5e6 + radius * sin(angle))
  }
  function triangle(a, b, c) { print "triangle", a, b, c }
  function quad(a, b, c, d) { triangle(a, b, c); triangle(a, c, d) }
  BEGIN { print "sheet 10000000"; '"$1"' }'
}

draw 'for (n = 0; n < 200; n++) for (k = 0; k < 64; k++) {
  inner = 500000 + 20000 * n
  outer = inner + 5000
  quad(polar(n, inner, k / 64), polar(n, outer, k / 64), polar(n, outer, (k + 1) / 64), polar(n, inner, (k + 1) / 64))
}' | compare 'nested rings' 0

draw 'for (k = 0; k < 8000; k++) {
  triangle(polar(0, 0, 0), polar(0, 4e6, k / 8000), polar(0, 4e6, (k + 1) / 8000))
}' | compare 'a fan' 0 --resolution 4096

draw 'for (u = 0; u < 300000; u += 100) {
  quad(at(0, u, 0), at(0, u + 100, 0), at(0, u + 100 + 5e6, 5e6), at(0, u + 5e6, 5e6))
}' | compare 'a diagonal strip' 0 --resolution 4096

[ ! -e slower ] || fail "these take over 2% more instructions than at $baseline:
$(cat slower)"
