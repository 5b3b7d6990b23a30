#!/bin/sh
# Gives the built program, $PROGRAM, layouts that are awkward to search. Each should take a second
# or two, so the time limit is only reached by a search that grows much faster than its input.
set -eu

# Checks the layout on standard input, and compares the last line of the report.
expect_summary() {
  code=0
  timeout 60 "$PROGRAM" > out || code=$?
  [ "$code" = "$1" ] || { echo "$2: expected exit code $1, but got $code"; exit 1; }
  [ "$(tail -n 1 out)" = "$2" ] || { echo "expected '$2', but got: $(tail -n 1 out)"; exit 1; }
}

# A thousand copies that nobody marked as stacked, beside one other island.
awk 'BEGIN {
  print "sheet 8192"
  for (i = 1; i <= 1000; i++) print "triangle", i ":0,0", i ":8000,0", i ":0,8000"
  print "triangle 0:8040,0 0:8040,8040 0:0,8040"
}' | expect_summary 1 '1,001 triangles in 1,001 islands: 499,500 faults'
