# Notes

## Open questions
- **When does a name end in a time?** We say when its last word is a time of day, up to `23:59`, alone
  or after a date's `T`. It may have seconds, and an offset such as `+01:00`. So `Mon-09:30,250` is
  skipped, like `Jan-09:30,250`, which may be 30,250. But `week 3:12,300` is 300.
- **May the paper be black with 16 colors?** We say yes. The Linux console's lightest background is
  gray, and a green line or a yellow sun isn't easy to see on that.
- **Does a line that's too long for a terminal stop a table from starting?** We treat it like any
  skipped line: it does if it has a digit, even in place of the first row. With no digit it doesn't,
  and by rule 17 it isn't counted under that table, though it is in any other paste.
- **Should `,,` above the headings stop a table?** It isn't skipped with a remark, so it still does.
- **What if my headings could be a row of the slip above them?** `Date;Balance, March 2026` is a row
  under `fewr, please`, so that slip is taken for headings, not skipped, and rule 17 doesn't help.

## Rules that must always hold
1. My numbers are drawn where they really are. No scribble or doodle moves or hides one, and none
   is left out without my being told.
2. Every ride is a real stretch of my own line, running forward.
3. He starts at my last number, changes buses only at exactly matching heights, and ends at the
   house.
4. If there's any way home, he finds one. He only waits, facing me, when there's none.
5. When I ask for fewer changes I get fewer, unless no route has fewer.
6. A bus is never shifted up or down. He can only get on where the old line was at his height.
7. He may get on or off between two numbers, anywhere along the straight line that joins them.
8. The usual route has the fewest changes that short rides allow. `fewer` lets the rides grow just
   enough to save a change.
9. A paste or a command that's refused changes nothing that I had before.
10. If my numbers have different dates, they're drawn in date order, or else I'm told.
11. Every row of my table is drawn or counted. What's drawn is exactly its number in the named column,
    or the total so far, on its own date.
12. Switching columns and back loses nothing.
13. After `also`, the numbers that I had are all still there, unchanged, with just one more.
14. An `also` that's refused changes nothing.
15. Apart from README.md's limits, each number is drawn with its sign and all its digits, or else I'm
    told that it was left out.
16. Nothing is ever printed in the color of its background.
17. A table is drawn the same with or without skipped lines of only words above it.

## Other rules
- A usual ride touches at most one step for every six of my numbers, rounded down, or three steps if
  that's more. So with 24 numbers it can touch four.
- Between the same two heights he takes the longest ride that's allowed and doesn't pass his stop.
- If he can't get all the way home, he doesn't set out. The caption names the nearest house that he
  could reach.
- Moving the house goes back to the usual buses. The scale grows to hold the house.
- A new paste replaces the old numbers, unless it's refused. A command or the end of the input also
  ends a paste, and the command is obeyed either way. A FILE is one paste, whatever empty lines it
  has.
- Once a paste is a table with tabs, a line of only tabs, or tabs and spaces, is ignored and isn't
  counted. It ends any other paste, even one that so far has only headings.
- A line may end with LF, CR LF or CR.
- From a terminal, a line of 4,095 bytes or more is skipped and counted, with a remark at once, even in
  a table. It never ends a paste. That goes for a FILE that's the terminal too, such as `/dev/stdin`.
- A paste that's refused for two numbers on a line names the first such line. Lines count from 1 at
  the start of the paste, with skipped lines and a FILE's empty ones. No refusal changes the exit
  code.
- Numbers are kept exactly, with up to 15 digits before the point and 20 after. A longer one is
  refused, never rounded.
- A line that can't be read is skipped whole, with a remark at once and a count under each picture.
  A heading isn't counted. If a line could be the headings that start a table, its remark waits for
  the next line. Skipped lines don't change the exit code, but a bad option or an unreadable FILE
  gives 2.
- A line of three numbers makes a list, even `2019;7,5` or `1 200,50`. So does `7,5` when no other
  line gives a number.
- `Jan 1 200` is 200, and `Mar 14` is 14.
- What's before a colon or one tab is a name, if one number follows. So `7, 8, 9 avg: 8` is 8.
- Rule 10 doesn't cover the dates that README.md's limits call only names, such as `Mar 14`.
- Two slips such as `hous 4` are a paste, and replace the drawing.
- A name with a number in it needs a colon or a tab after it, unless it's a date. So `2024 5` is two
  numbers, and `2024: 5` is one. But below a row of three or more numbers with tabs between them, a
  line of only numbers is a list. A list that's named by another list is skipped.
- An amount that can't be read whole is skipped, as in `Jan;7,5`, `₹1,20,000`, `$1,200,$900`,
  `1.200.000,50` or `-$ 500`. A dash by itself isn't a minus sign, so `- 5` and `Mon - 5` give 5.
- A line is skipped if just a comma joins its name's last digits to its number's first, and those
  digits, with any points between them, come right after anything but a letter, a space, a separator,
  `-`, `/`, `_` or `#`, unless they end a time. A space that doesn't break isn't a space here. The remark
  quotes the whole word, such as `A$1,200`, unless the line has another fault.
- A line is skipped if its name's last word starts with `-`, `−` or `–`, and then a letter or any
  currency's sign, unless a colon or a tab ends the name. The remark quotes that word, unless the line
  has another fault. `Mar`, `-R$` and `200` in three cells are skipped, as with `7h` below.
- A line is skipped if its name has a month and ends in the name's only number, and just a comma
  joins that to digits with no point, as in `Jan 7,5`, `Mar,5,60` or `Jan 7,5€`. A year from 1900 to
  2099 is the exception, so `Jan 2026,50` is 50. `Mar 13, 7`, `Mar 13,7.5` and `Mar 13,-7` are read.
- A line is skipped if its name has a word that's a number with only letters after it, in any
  alphabet, such as `7h` or `$2.5k`, unless a colon or a tab ends the name. The endings st, nd, rd,
  th, am and pm are fine in either case, and so are `Q1` and `2026Q1`. A tab only ends the name if
  just two cells are filled, so `Mon`, `7h` and `30` in three cells are skipped.
- A date with only an empty cell after it, such as `Feb 2026;`, `Feb 14;` or `"Feb 2026"`, is skipped,
  even if it was meant as a title. A bare `Feb 2026` is left out and counted, with no other remark,
  if another line's date is in that year or next to it. As the first line with a number, it goes by
  the rule for titles.
- A tight list is a line of only groups that could be one number's thousands, none starting with 0.
  It may have brackets or a last comma, but no name or quotes. With six or more groups it's a list
  wherever it stands, and so is a shorter one below it in the same paste, such as `210,125` or
  `1,200`. With three to five it's also a list if it's the whole paste, title aside. Otherwise it's
  one number. `1,000,000,000,000,000` is too long.
- A list of one line may have a title, as in `Naps 2026` over `7 5` or `120,135,150`.
- A title may be in quotes, or have empty cells after it, as in `Savings 2026,`.
- A title's year is owned up to once, just before the first picture. It isn't counted as left out,
  and nor is a heading right below it.
- In the rule for titles, a date is a day or a month with its year. `March` is only a name, so
  `March 2026` can be a title.
- If every name is a day, or every name is a month, the numbers are sorted and spaced by date.
  Otherwise they're evenly spaced, as pasted. Outside a table, `1/2/2026` is only a name, since it
  could be two dates.
- If two or more numbers are drawn as pasted, and some drawn number's name is a date or has three
  runs of digits joined by `/`, `-` or `.`, each picture's captions end with "i couldn't use your
  dates, so i drew the numbers in the order they came.", after any count of lines left out. It isn't
  said if they all have the same date. A time of day, the joining marks and leading zeros make no
  difference to that, but a month isn't the same as its first day.
- A date may be in quotes or brackets, or have a currency symbol after it.
- Numbers that share a date keep their order, or are reversed if the paste's first date is later than
  its last. If they all have the same date, they're evenly spaced, as pasted.
- "Today" is the last number, not the clock, and "last March" is counted back from it. A step is
  called after the number that it leads to.
- No time passes along the bus stop's platform. The future has the past's time scale, unless that's
  too narrow to see, and then it's stretched and labeled "close up". A future that takes no time at
  all is drawn beside the house.
- The buses are magenta, blue, orange and purple in turn. A character that two rides pass through has
  one of their colors, and a bracket or a bus that has no room is left out.
- With only 16 colors, the paper is black, and the buses are magenta, blue, red and cyan. Each stretch
  glows on a background of its bus's color, and nothing is bold.
- Wax stays next to the line, and inside the characters that the line passes through.
- A trip of more than seven buses has captions for the first five and the last.
- The picture is as wide as the terminal, from 60 to 120 columns, or 80 in a pipe. Very long numbers
  on the axis can make it wider.

### One more number
- `also` is a command if it's the line's first word, in any case, with a space, a tab or nothing
  after it. So `also: 5` is a named number, and so is `also 5` in a FILE.
- What follows is read like one pasted line, and has to be exactly one number. A bare `May 2026` isn't
  one if a drawn number's date is in that year or next to it. With nothing drawn, that's said instead.
  `120,135,150` is one number, as it is among other lines of a paste.
- The number goes on the end, even with an earlier date, and the old ones stay in their drawn order.
  It redraws with the house at the first number, the usual buses and the same count of lines left out.
  Added numbers last until the next paste or sample is drawn.
- The numbers are spaced by date if a paste of them all would be, in the same order. Otherwise they're
  evenly spaced, with the usual caption on unused dates, as after `also 5300` on dated numbers.
- On a table, the number is drawn after its own column's rows, and in no other column. `add up`
  includes it. One that's added to a running total is drawn as it was said, after that column's totals
  from any start, and not when the column isn't added up. Its date is read as outside a table.

### Tables
- A paste is a table if its first line has two or more headings, none a number or a date, and its
  second has as many cells, one of them a real date. An empty cell isn't a heading, and its column
  can't be drawn. A FILE's empty lines don't count as lines here, nor as rows. `,,` is a row.
- Skipped lines with no digit at the start of a paste or a FILE don't count as lines here either, even
  ones that looked like headings but had no row below them. They keep their remarks, and aren't counted.
- Cells are parted by tabs if the first line has any, even in quotes, else semicolons, else commas.
  Spaces around a cell, inside its quotes or outside, and extra empty cells ending a row are ignored.
- A cell in double quotes may hold the separator, and `""` for a quote. It can't go on to the next
  line. A quote that doesn't start its cell is only a character, and a cell with more after its
  closing quote is kept as written.
- The second line's first date marks the date column. A date is a day or a month as in any paste, or
  like `14/03/2026` or `03/14/2026`, joined by `/`, `-` or `.`. But a date in digits can't have a
  space or a comma, since `1200,10` or `2026-01 1` is likelier to hold an amount. `2026.03.14` isn't
  a date.
- A time is ignored. After a space it starts like `9:30`, `9am` or `9 PM`, and after `T` with a digit.
  Only words and offsets such as `+01:00` may follow, so `2026-03-14 09:30 1` isn't a date.
- The whole column is read day first or month first, whichever makes more real dates in rows with
  the right count of cells, and day first in a tie. A tie is owned up to under each picture, until I
  choose, if some real date is written with its year last and no month's name.
- Each number is named like `2026-03-14` or `2026-03`, and then ordered and spaced as in any paste.
- A cell gives a number if it's just one, or one in parentheses, which is below zero. `$ 500`, `(-50)`
  and a number that's too long give none.
- A row that's left out gets no remark but the count, unless it's too long for a terminal.
- A column with a heading can be drawn if that leaves two or more numbers. The first such with
  "balance" in its heading is drawn, or else the first. With none, the paste is refused.
- `column` draws the first column with that heading, in any case, not added up. `add up` draws the
  running total in drawn order, afresh from the cells, and its start isn't drawn. `day first` and
  `month first` keep the column and any adding up, and last until the next paste is drawn. Each puts
  the house at the first number, with the usual buses.
- Typed or pasted, `column 2: 5` is the command. In a FILE it's a named number.
- Those commands are refused if the drawing isn't from a table, if they'd leave fewer than two
  numbers, or if the start or any total on the way is too long.
- A table's captions come before any count of lines left out. They name the column, any start that
  it's added up from, and the other columns that can be drawn.
- A table's own line isn't taken for a command. So while one is being pasted, `Column Cafe,...` is a
  row unless all that follows `Column` is a heading, and so is `House`, a tab and `500` in a table
  with tabs. `Column 1,Column 2` is headings if a row follows, so its answer waits for the next line.
- While a table is being pasted, a line that starts with `also` is a row if any cell after its first
  is empty or has more than numbers, as in `Also Cafe,2026-01,5`. So `also 2026-04: 5,300` is the
  command. `Also known as,Date,Fee` waits for a row too, as any headings do that give `also` no number.
