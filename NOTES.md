# Notes

## Rules that must always hold
1. My numbers are drawn where they really are. No scribble or doodle moves or hides one, and none
   is left out without my being told.
2. Every ride is a real stretch of my own line, running forward. A bus is never shifted up or down.
3. He starts at my last number, only gets on where the old line was at exactly his height, and ends
   at the house.
4. He may get on or off between two numbers, anywhere along the straight line that joins them.
5. If there's any way home, he finds one. He only waits, facing me, when there's none.
6. The usual route has the fewest changes that short rides allow.
7. When I ask for fewer changes I get fewer, unless no route has fewer. The rides grow just enough
   to save a change.
8. A paste or a command that's refused, including `also`, changes nothing that I had before.
9. If my numbers have different dates, they're drawn in date order, or else I'm told. That doesn't
   cover the dates that README.md's limits call only names.
10. Every row of my table is drawn or counted. What's drawn is exactly its number in the named column,
    or the total so far, on its own date.
11. Switching columns and back loses nothing.
12. A table is drawn the same with or without skipped lines of only words above it.
13. After `also`, the numbers that I had are all still there, unchanged, with just one more.
14. Nothing is ever printed in the color of its background.
15. Apart from README.md's limits, each number is drawn with its sign and all its digits, or else I'm
    told that it was left out.

## Other rules

### Pastes
- A line may end with LF, CR LF or CR.
- A command that ends a paste is obeyed, whether the paste is drawn or refused.
- A line of only tabs, or tabs and spaces, ends a paste, even one that so far has only headings. But a
  table with tabs that has a row ignores it, and doesn't count it.
- A paste is refused if two or more of its lines give numbers, some line gives exactly two, and none
  gives more. The refusal names the first such line. Lines count from 1 at the start of the paste,
  with skipped lines and a FILE's empty ones.
- Once there's a drawing, a paste of only one number is refused, since it's probably a slip such as
  `hous 4`. Two such slips are a paste.
- A skipped line gets its remark at once, unless it could be the headings that start a table. Then
  the remark waits for the next line. A heading, which is a line with no digit above the first number,
  isn't counted as left out.
- A line that's too long for a terminal gets its remark at once and is counted, even in a table. It
  never ends a paste. That goes for a FILE that's the terminal too, such as `/dev/stdin`.
- No refusal or skipped line changes the exit code, but a bad option or an unreadable FILE gives 2.

### Lists
- A tight list is a line of only groups that could be one number's thousands, none starting with 0.
  It may have brackets or a last comma, but no name or quotes. With six or more groups it's a list
  wherever it stands, and so is a shorter one below it in the same paste, such as `210,125` or
  `1,200`. With three to five it's also a list if it's the whole paste, title aside. Otherwise it's
  one number. `1,000,000,000,000,000` is too long.
- Below a row of three or more numbers with tabs between them, a line of only numbers is a list, even
  if it has just one tab.
- A list that's named by another list is skipped.

### Names and amounts
- A name with a number in it needs a colon or a tab after it, unless it's a date. So `2024 5` is two
  numbers, and `2024: 5` is one.
- So does a name with a word that's a number with only letters after it, in any alphabet, such as `7h`
  or `$2.5k`. The endings st, nd, rd, th, am and pm are fine in either case, and so are `Q1` and
  `2026Q1`.
- So does a name whose last word starts with `-`, `−` or `–`, and then a letter or any currency's
  sign, such as `-R$`. The remark quotes that word, unless the line has another fault.
- A tab only ends a name if just two cells are filled. So `Mon`, `7h` and `30` in three cells are
  skipped, and so are `Mar`, `-R$` and `200`.
- An amount that can't be read whole is skipped, as in `Jan;7,5`, `₹1,20,000`, `$1,200,$900`,
  `1.200.000,50` or `-$ 500`.
- A line is skipped if just a comma joins its name's last digits to its number's first, and those
  digits, with any points between them, come right after anything but a letter, a space, a separator,
  `-`, `/`, `_` or `#`, unless they end a time. So `Jan A$1,200`, `Jan:1,200`, `₩1,200` and
  `Mar –1,200` are skipped. A space that doesn't break isn't a space here. The remark quotes the whole
  word, such as `A$1,200`, unless the line has another fault.
- A name ends in a time when its last word is a time of day, up to `23:59`, alone or after a date's
  `T`. It may have seconds, and an offset such as `+01:00`. So `Mon-09:30,250` is skipped, like
  `Jan-09:30,250`, which may be 30,250.
- A line is skipped if its name has a month and ends in the name's only number, and just a comma
  joins that to digits with no point, as in `Jan 7,5`, `Mar,5,60` or `Jan 7,5€`. A year from 1900 to
  2099 is the exception. `Mar 13, 7`, `Mar 13,7.5` and `Mar 13,-7` are read.

### Titles
- The first line with a number is a title if it's like `Savings 2026`: a name that isn't a date, a
  space, and four bare digits from 1900 to 2099, with no colon or tab after the name. It may be in
  quotes, or have empty cells after it. `March` is only a name, so `March 2026` can be a title.
- Two or more numbers have to follow a title, either with no names or all named by dates. They may be
  on one line, as `7 5` or `120,135,150` is.
- A title's year is owned up to once, just before the first picture. It isn't counted as left out,
  and nor is a heading right below it.

### Dates
- A date is a day or a month with its year. It may be in quotes or brackets, or have a currency symbol
  after it.
- A date with only an empty cell after it, such as `Feb 2026;`, `Feb 14;` or `"Feb 2026"`, is skipped,
  even if it was meant as a title. A bare `Feb 2026` is left out and counted, with no other remark,
  if another line's date is in that year or next to it. As the first line with a number, it goes by
  the rules for titles.
- Numbers that share a date keep their order, or are reversed if the paste's first date is later than
  its last. If they all have the same date, they're evenly spaced, as pasted.
- If two or more numbers are drawn as pasted, and some drawn number's name is a date or has three
  runs of digits joined by `/`, `-` or `.`, each picture's captions end with "i couldn't use your
  dates, so i drew the numbers in the order they came.", after any count of lines left out. It isn't
  said if they all have the same date. A time of day, the joining marks and leading zeros make no
  difference to that, but a month isn't the same as its first day.

### Tables
- A paste is a table if its first line has two or more headings, none a number or a date, and its
  second has as many cells, one of them a real date. An empty cell isn't a heading, and its column
  can't be drawn. A FILE's empty lines don't count as lines here, nor as rows. `,,` is a row.
- Skipped lines with no digit at the start of a paste don't count as lines here either, even ones that
  looked like headings but had no row below them, or were too long for a terminal. They keep their
  remarks, and aren't counted under the table. A line that's too long and has a digit stops a table
  from starting, even in place of its first row.
- Cells are parted by tabs if the first line has any, even in quotes, else semicolons, else commas.
  Spaces around a cell, inside its quotes or outside, and extra empty cells ending a row are ignored.
- A cell in double quotes may hold the separator, and `""` for a quote. A quote that doesn't start its
  cell is only a character, and a cell with more after its closing quote is kept as written.
- A cell gives a number if it's just one that isn't too long, alone or in parentheses.
- In a cell, a date in digits can't have a space or a comma, since `1200,10` or `2026-01 1` is
  likelier to hold an amount.
- The time after a cell's date starts like `9:30`, `9am` or `9 PM` after a space, and with a digit
  after `T`. Only words and offsets such as `+01:00` may follow, so `2026-03-14 09:30 1` isn't a date.
- Only rows with the right count of cells decide between day first and month first. A tie is owned up
  to under each picture, until I choose, if some real date is written with its year last and no
  month's name.
- Each number is named like `2026-03-14` or `2026-03`, and then ordered and spaced as in any paste.
- A row that's left out gets no remark but the count, unless it's too long for a terminal.
- A column with a heading can be drawn if it has two or more numbers with dates. A table with no such
  column is refused.
- `add up` draws the running total in drawn order, afresh from the cells, and its start isn't drawn.
  `day first` and `month first` keep the column and any adding up. These and `column` each put the
  house at the first number, with the usual buses.
- Those commands are refused if the drawing isn't from a table, if they'd leave fewer than two
  numbers, or if the start or any total on the way is too long.
- A table's captions come before any count of lines left out, and name any start that the column is
  added up from.
- A table's own line isn't taken for a command. So while one is being pasted, `Column Cafe,...` is a
  row unless all that follows `Column` is a heading, and so is `House`, a tab and `500` in a table
  with tabs. A line that starts with `also` is a row if any cell after its first is empty or has more
  than numbers, as in `Also Cafe,2026-01,5`. So `also 2026-04: 5,300` is the command.
- Headings that read as `column` with no such column, or as `also` with no number, start a table if a
  row follows. So the answer to `Column 1,Column 2` or `Also known as,Date,Fee` waits for the next line.

### One more number
- `also` is a command if it's the line's first word, in any case, with a space, a tab or nothing
  after it. So `also: 5` is a named number.
- What follows is read like one line among others in a paste, and has to be exactly one number. With
  nothing drawn, that's said instead.
- The old numbers stay in their drawn order. It redraws with the house at the first number, the usual
  buses and the same count of lines left out.
- The numbers are spaced by date just if a paste of them all would be, in the same order.
- One that's added to a running total is drawn as it was said, after that column's totals from any
  start.

### The route
- A usual ride touches at most one step for every six of my numbers, rounded down, or three steps if
  that's more. So with 24 numbers it can touch four.
- Between the same two heights he takes the longest ride that's allowed and doesn't pass his stop.
- If he can't get all the way home, he doesn't set out. The caption names the nearest house that he
  could reach.
- Moving the house goes back to the usual buses. The scale grows to hold the house.

### The picture
- The picture is as wide as the terminal, from 60 to 120 columns, or 80 in a pipe. Very long numbers
  on the axis can make it wider.
- "Today" is the last number, not the clock, and "last March" is counted back from it. A step is
  called after the number that it leads to.
- No time passes along the bus stop's platform. The future has the past's time scale, unless that's
  too narrow to see, and then it's stretched and labeled "close up". A future that takes no time at
  all is drawn beside the house.
- The buses are magenta, blue, orange and purple in turn. A character that two rides pass through has
  one of their colors, and a bracket or a bus that has no room is left out.
- With only 16 colors, the paper is black, and the buses are magenta, blue, red and cyan. Each stretch
  glows on a background of its bus's color, and nothing is bold.
- Wax stays next to the line, and inside the characters that the line passes through.
- A trip of more than seven buses has captions for the first five and the last.
