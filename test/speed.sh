#!/bin/sh
# Gives the built program, $PROGRAM, layouts that are awkward to search. Each should take a second
# or two, so the time limit is only reached by a search that grows much faster than its input.
set -eu

# Checks the layout on standard input, with any options, and compares the report's last line.
expect_summary() {
  expected_code=$1
  summary=$2
  shift 2
  code=0
  timeout 60 "$PROGRAM" "$@" > out || code=$?
  if [ "$code" != "$expected_code" ] || [ "$(tail -n 1 out)" != "$summary" ]; then
    echo "expected exit code $expected_code and '$summary', but got $code and: $(tail -n 1 out)"
    exit 1
  fi
}

# A thousand copies that nobody marked as stacked, beside one other island.
awk 'BEGIN {
  print "sheet 8192"
  for (i = 1; i <= 1000; i++) print "triangle", i ":0,0", i ":8000,0", i ":0,8000"
  print "triangle 0:8040,0 0:8040,8040 0:0,8040"
}' | expect_summary 1 '1,001 triangles in 1,001 islands: 499,500 faults'

# Two edges that cross the whole range of positions before they meet, at a billion pixels to a unit.
expect_summary 1 '2 triangles in 2 islands: 3 faults' --resolution 1000000000 <<'END'
sheet 1
triangle 1:-1000000000,-1000000000 2:1000000000,-1000000000 3:1000000000,1000000000
triangle 4:-1000000000,-999999999 5:1000000000,1000000000 6:-1000000000,1000000000
END
