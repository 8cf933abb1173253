#!/bin/sh
# Runs the built program, $PROGRAM, on a real terminal, which cuts a long line short.
set -eu

if ! script -qec true /dev/null < /dev/null > /dev/null 2>&1; then
  echo "it needs util-linux's script, and a terminal for it to open" > "$SKIP_FILE"
  exit 0
fi

on_terminal() { timeout 60 script -qec "\"\$PROGRAM\" $1 > out" /dev/null > /dev/null; }

expect_text() {
  grep -qF -- "$1" out || { echo "expected '$1' in:"; cat out; exit 1; }
}

# The FILE may be the terminal too. Ctrl-D ends it, and then the input.
for file in '' /dev/stdin; do
  { echo 1 4 1; seq -s ', ' 5000 5999; echo 7 3 6; printf '\004\004'; } | on_terminal "$file"
  expect_text 'that line is too long for a terminal'
  expect_text 'i drew your 6 numbers'
  expect_text 'i left out 1 line'
done
