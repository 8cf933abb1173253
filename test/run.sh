#!/bin/sh
# Tries the built program, $PROGRAM. It runs in an empty folder.
set -eu

expect_text() {
  tr '\n' ' ' < out | tr -s ' ' | grep -qF -- "$1" || { echo "expected '$1' in:"; cat out; exit 1; }
}

printf '0 9 8 7 6 5 4 3 2 1 0 9\nfewer\nhouse 10\n' | "$PROGRAM" > out
expect_text 'then he was home, with 2 changes'
expect_text 'then he was home, with 1 change.'
expect_text 'he is looking at you'

"$PROGRAM" --help > out
expect_text usage
