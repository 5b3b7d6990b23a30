#!/bin/sh
# Tests the output and exit codes of the built program, $PROGRAM. It runs in an empty folder.
set -eu
. "$(dirname "$0")/helpers.sh"

printf 'sheet 64\ntriangle 1:0,0 2:8,0 3:0,8\n' > clean.uv
expect_exit 0 "$PROGRAM" clean.uv
expect_text out '1 triangle'

expect_exit 2 "$PROGRAM" missing
expect_text err 'no such file or folder'

# A folder can be opened, so this fails only when it's read.
expect_exit 2 "$PROGRAM" < .
expect_text err "it's a folder"

if [ -w /dev/full ]; then
  expect_exit 3 sh -c '"$PROGRAM" clean.uv > /dev/full'
  expect_text err 'the report is incomplete'
fi

# This report is far larger than a pipe holds.
awk 'BEGIN { print "sheet 8"; for (i = 0; i < 100000; i++) print "triangle 1:0,0 1:0,0 1:0,0" }' > flat.uv
{ "$PROGRAM" flat.uv || echo $? > code; } | head -n 1 > out
expect_text code 141

expect_exit 0 "$PROGRAM" --help
expect_text out usage
