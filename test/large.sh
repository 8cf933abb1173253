#!/bin/sh
# Runs the built program, $PROGRAM, on a very long line and on a trip with very many buses.
set -eu

expect_text() {
  tr '\n' ' ' < out | tr -s ' ' | grep -qF -- "$1" || { echo "expected '$1' in:"; tail out; exit 1; }
}

# A million numbers: one jump, one long slide and one jump back.
{ echo 0; seq 999997 -1 0; echo 999997; echo fewer; } | "$PROGRAM" > out
expect_text 'i drew your 1,000,000 numbers'
expect_text 'with 6 changes'
expect_text 'with 5 changes'

# A million numbers under a title, and then a million more that are refused at their last line.
{ echo Savings 2026; seq 1000000; echo; seq 1000000; echo 7,5; echo 'house at 9'; } | "$PROGRAM" > out
expect_text 'i think 2026 is part of your title'
expect_text 'i drew your 1,000,000 numbers. the house is at 1,'
expect_text 'line 1000001 has two numbers'
expect_text 'i drew your 1,000,000 numbers. i moved the house to 9.'

# Two steps up and one down, so that each bus only takes him down by one.
{ seq 0 4999 | awk '{ print $1; print $1 + 2 }'; echo 5000; echo 'house 1'; echo tickets; } | "$PROGRAM" > out
expect_text 'never went down from 1,'
expect_text '4999. then he took'

# A million numbers in lists, with lines that can't be read among them.
{ seq -s ', ' 500000; yes '2..5' | head -n 1200; seq -s ' ' 500001 1000000; } | "$PROGRAM" > out
expect_text 'i drew your 1,000,000 numbers. the house is at 1, where you began. the pigeon is at 1,000,000.'
expect_text 'i left out 1,200 lines'

# Nine thousand years of months, newest first. The only slide is in the year 5000.
awk 'BEGIN {
  for (year = 9999; year >= 1000; year--) for (month = 12; month >= 1; month--)
    printf "%d-%02d %d\n", year, month, (year == 1000 || (year == 5000 && month == 3)) ? 0 : 7
}' | "$PROGRAM" > out
expect_text 'i drew your 108,000 numbers. the house is at 0,'
expect_text '7 down to 0: got on at 5000-02, off at 5000-03'

# A million numbers with no spaces, and a short line of them below.
{ yes 120,135 | head -n 499999 | tr '\n' ,; echo; echo 210,125; } | "$PROGRAM" > out
expect_text 'i drew your 1,000,000 numbers. the house is at 120, where you began. the pigeon is at 125.'

# A million dates that can't be read, of which only the last is different.
{ seq 999999 | sed 's|^|14/03/2026 |'; echo 'Mon 7h 30'; echo 'Jan 7,5'; echo '14/02/2026 1'; } | "$PROGRAM" > out
expect_text 'i drew your 1,000,000 numbers'
expect_text "i left out 2 lines that i couldn't read. i couldn't use your dates"

# A statement of a million rows, newest first, with each of a table's commands.
awk 'BEGIN {
  print "Date,Description,Paid out,Balance"
  for (row = 1000000; row > 0; row--)
    printf "01/%02d/%d,\"TESCO, LEEDS\",0.10,%d\n", int(row / 100) % 12 + 1, 2000 + int(row / 1200), row
  print "Total,,,\ncolumn paid out\nadd up from 5\nmonth first"
}' | "$PROGRAM" > out
expect_text 'i drew your 1,000,000 numbers. the house is at 1, where you began. the pigeon is at 1,000,000.'
expect_text 'the house is at 5.1, where you began. the pigeon is at 100,005.'
expect_text 'added up from 5. say "column" and a name for another: Balance. i left out 1 line'

# A table of 200,000 columns, and as many broken rows.
{ seq -s ,h 0 200000 | sed 's/^/Date/'; seq -s , 200000 | sed 's/^/2026-01,/; p'; yes x | head -n 200000; } | "$PROGRAM" > out
expect_text 'h199999, h200000. i left out 200,000 lines'

# One more number after a million with dates, and then one that's out of order.
{ seq 1000000 | awk '{ printf "%d-01 %d\n", 2000 + $1 / 1000, $1 }'; echo 'also 3001-01: 7'; echo 'also 1999-01: 8'; } | "$PROGRAM" > out
expect_text 'i drew your 1,000,001 numbers. the house is at 1, where you began. the pigeon is at 7.'
expect_text 'i drew your 1,000,002 numbers. the house is at 1, where you began. the pigeon is at 8.'
test "$(grep -c "i couldn't use your dates" out)" = 1

# A million rows with a blank one after each, and a number added to them and to their totals.
awk 'BEGIN {
  print "Date\tFee"
  for (row = 0; row < 1000000; row++) printf "%d-01\t1\n\t\n", 2000 + row / 1000
  print "also 3001-01: 7\nadd up\nalso 3002-01: 2,000,000"
}' | "$PROGRAM" > out
expect_text 'i drew your 1,000,001 numbers. the house is at 1, where you began. the pigeon is at 1,000,007.'
expect_text 'i drew your 1,000,002 numbers. the house is at 1, where you began. the pigeon is at 2,000,000.'
test "$(grep -c 'i left out' out)" = 0

# A table below 200,000 slips, and as many amounts that can't be read whole.
{ yes 'fewr, please' | head -n 200000; printf 'Date,Fee\n2026-01,1\n2026-02,2\n'; } | "$PROGRAM" | tail > out
expect_text 'this is the "Fee" column.'
{ seq 100000 | sed 's/.*/Jan A$1,200\nFeb -R$ &/'; echo 1 2; } | "$PROGRAM" | tail > out
expect_text 'i left out 200,000 lines'
