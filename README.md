# The Pigeon's Way Home

Paste in some numbers, and a child draws them in crayon. There's a house at the first one and a
pigeon at the last. He will not fly. He goes home by bus, and each bus is a stretch of your own
line, which he gets on where it was at exactly his height. The trip is drawn past today in pale
crayon, and each stretch glows where it came from. If no buses go home, he waits and looks at you.

```
                        \   |  /
                          .-~~-.  _.         BUS     _
                       - ( o  O )             |     (o>
                          '._u./ --           | <\__/ )
                        /    |   \            |  \_))/
 5,200                             ⣲⡟      ⣀⡿======LL====⡇  _____
                                  ⢼⠋⣿   ⢠⣠⠟⠈      :      ⢸ |1 [][\
                                 ⢰⠛/⣿ ⢠⣀⠟⠛  /     :      ⠘⡄'o---o'
                     ⢠          ⢀⡿/ ⢻⣄⣿⠋/  /      :       ⡇
                     ⢽⢧         ⢿/  /⣷⠁/  /       :       ⢸    _____
                     ⣷⠈⣿⣴     ⢀⢷⣟  /  // / //     :       ⠈⢆⣀⡄|2 [][\
                    ⢀⠯/⠙⠻⣆    ⣼/     /  /         :        ⠈ ⢸'o---o'
                    ⣼/  /⣷    ⡧  /  /  /  /       :           ⢇       _____
                    ⡷  / ⠈⡿⣗ ⣸⠉ // /  // / //     :            ⠣⠒⢣   |3 [][\
             ~~ ⣠  ⢾⠁    / ⢿ ⣽ // /  /  /  /      :              ⠈⢆ ⡀'o---o'~~
          /\_n  ⣿⡆ ⣽ /  /  /⣿⠏/  /  /  /  / /     :               ⠈⢦⢳    /\_n
        /_____\ ⣯⣯ ⣯/           // /  ////  /     :                  ⢇ /_____\
        |+  _ |⢲⠋⠹⣦⠏  /  /  /     /  /  /  /      :                  ⠘⡄|+  _ |
 1,100  |__|_||⠟ /⣿  ///// ////  /     /  //      :                   ⠱|__|_||
 ,vWWwW*.vWwv,ww*,*,W,WW.,*"Www.,*wW"w".",,*w,w,"...vv.v.",wWwW*v..,v.w,v,,v"v"
                ╰4╯   ╰─2──╯3       1╯                   1╯╰──2───╯3╰4╯
               2024-01                          today    after (close up)

 i drew your 36 numbers. the house is at 1,200, where you began. the pigeon is
 at 5,200. he will not fly. i asked.
 1. he took last March again. he was the only one on it.
    5,200 down to 3,800: got on at 2026-02, off at 2026-03
 ...
```

## Run it

    stet build
    tmp/main                                  # then paste numbers, or say "sample"
    echo 1 4 1 7 3 6 | tmp/main
    echo fewer | tmp/main samples/savings.txt --color --width 100

It needs a font with braille. It's in color on a terminal, and in a pipe with `--color`. A terminal
with only 16 colors gets black paper.

Paste a list such as `7, 6.5, 8`, or one number on each line after its name, such as
`2026-03 $1,200`, `14 March 2026, 7.5` or `week 3: 82`. An empty line ends the paste. Decimals take
a point, and a comma before three digits marks thousands. With dates, the captions know the months.

`120,135,150` is a list if it's the whole paste. With six or more such groups, none starting with 0,
a line is always a list, and then so is a shorter one below it, such as `210,125`.

If every number has a day, or every one has a month, they're drawn in date order. One bad date, or
dates like `14/03/2026` outside a table, leave them in the order they came, and a caption under each
picture says so.

So that it draws your numbers and no others:
- Two numbers on a line may really be one, as in `7,5` or `2019,50`. So a paste is refused if two or
  more of its lines give numbers, some line gives exactly two, and none gives more. Write `7.5` or
  `2019: 50`. A paste of one line, or with a line of three or more numbers, is still a list, so
  `7,5` alone is drawn as 7 and 5. `1,200` is one number.
- The first line with a number is a title if it's like `Savings 2026`: a name that isn't a date, a
  space, and four bare digits from 1900 to 2099, with no colon or tab after the name. Two or more
  numbers have to follow, either with no names or all named by dates. The year isn't drawn, and
  you're told. A title over other named lines, such as `Jan 900`, is still read as a number.
- `Jan 7,5` may be seven and a half, so it's skipped, and you're told. Write `Jan 7.5` or `Jan 7: 5`.
  A year from 1900 to 2099 is taken as a year, so `Jan 2026,50` is 50.
- `Mon 7h 30` and `5k 7k 6` are skipped too. To use `5k` as a name, write `5k: 6`. Names such as
  `1st`, `9am` and `Q1` need no colon.
- `Jan A$1,200`, `Jan:1,200`, `₩1,200` and `Mar –1,200` are skipped, and so is a debt such as
  `Mar -R$ 200`. Write `Jan: 1,200` or `Mar R$ -200`.
- A date with no number, such as `Feb 2026` among other months, is left out, and you're told.
- Once there's a drawing, a paste of only one number is refused, since it's probably a slip such as
  `hous 4`.

After a refusal, your old numbers, house and route are as they were.

A terminal's longest line is 4,094 bytes. A longer one may have lost its end, so it's skipped, and
you're told. Pipes and files have no such limit.

It has these limits, where it may not draw what you meant, and won't say so:
- A line of three numbers makes a list, even `2019;7,5` or `1 200,50`. So does `7,5` when no other
  line gives a number.
- `Jan 1 200` is 200, and `Mar 14` is 14.
- What's before a colon or one tab is a name, if one number follows. So `7, 8, 9 avg: 8` is 8.
- `Mar 14`, `03/2026`, `14-Mar-26` and `14th March 2026` are only names. So a statement of only those
  is drawn as pasted, maybe backward.
- `120,95,150,165,180,195` couldn't be one number's thousands, so `210,125` below it is one number.
- `7h30` and `1e3` are names, so `7h30 8h15 6` gives 6.
- `14 Feb 1200,50` gives 50, `Jan,1,200.50` gives 200.5, and `Jan ₨1,20,000.50` gives 0.5.
- Digits right after a letter, `-`, `/`, `_` or `#` belong to the name. So `Rs1,200` is 200, just as
  `Q1,200` is, and so is `R$-1,200`. So do a time's, which makes `week 3:12,300` 300.
- A minus sign in a name is only noticed at the start of its last word, right before a letter or a
  currency's sign. So `CHF- 200`, `-US $ 200`, `Mar – 200` and, with a long dash, `—R$ 200` are all
  200. The other way around, `-rent 500` is skipped, and needs a colon.
- Any word that isn't read as a number may be a name. So `A$900 500` and `–9 500` are just 500.
- Numbers that only label your rows may be drawn. `1,500` under `Day,Calories` is 1,500, the years
  down the side of a grid are numbers, and so are `Week 1` on its own line and a slip like `add 5300`.
- `1.200` is 1.2, even in a German statement.
- `1,200.50,1,300.75` is four numbers, and `120,135,150` over `165,180,195` is two.
- Outside a table, a row such as `House 1200` is the command, and cuts the paste in two.
- A FILE has to be in UTF-8. In Windows-1252, `-£ 200` is 200, and a column with `£` is passed over.

| Say | To |
|-|-|
| `also 5300`, `also 2026-04: 5,300` | put one more number on the end, until the next paste is drawn |
| `house 2500`, `house at 2500`, `put the house at 2500` | move the house. `house` alone puts it back |
| `fewer` | ask for fewer changes |
| `usual` | go back to his usual buses |
| `tickets` | list every bus of a long trip |
| `column Paid out` | draw the table's first column with that heading, in any case, not added up |
| `add up`, `add up from 1200` | draw that column's running total |
| `day first`, `month first` | reread the table's dates, until the next paste is drawn |
| `sample`, `sample sleep`, `sample tall` | try some other numbers |
| `help`, `quit` | |

`also` always adds at the end. If your numbers have dates, give it one of the same kind, no earlier
than their last. Otherwise they're all evenly spaced, and a caption says that the dates weren't used.
It has the limits of a pasted line, so `also 120,135,150` adds 120 million, `also Apr 5 300` adds 300,
and `also 5`, a tab and `6` adds 6. `also May 2026` adds 2,026, unless you have dates near that year.

A million numbers take under a second if the trip is short, or two with dates. Each bus adds a pass
over the numbers, so 100,000 numbers that need 50,000 buses take ten seconds or so for each
search. A table of a million rows and five columns takes two seconds and about 450 MB, or
600 MB with `also`.

## Tables

Paste a table, such as your bank's export, or name its file:

    Date,Description,Paid out,Paid in,Balance
    28/03/2026,"TESCO, LEEDS",42.10,,"1,157.90"
    25/03/2026,SALARY,,900.00,"1,200.00"

Its cells may be parted by tabs, semicolons or commas. It draws the first column with "balance" in
its heading and two or more numbers, or else the first that has two. A caption names that column and
the others that you can ask for. `(50)` is -50. A row with the wrong count of cells, an unclosed
quote, no real date or no number in that column is left out, and counted under the picture.

Dates may also be like `14/03/2026` or `03/14/2026`, joined by `/`, `-` or `.`, and a time after one
is ignored. They're all read day first or month first, whichever makes more real dates. In a tie the
day comes first, and a caption says so.

Lines of only words above the headings, such as a title or a mistyped command, are skipped with a
remark, and aren't counted.

In a table with tabs, a blank row of only tabs and spaces is ignored, once there's a row above it.

A number that you add with `also` stays with the column that's drawn, and `add up` includes it. After
`add up`, it's taken as a total, and is only drawn with that column's totals.

It has these limits:
- A table needs its headings on top and a date right below. Otherwise it's read like any other paste,
  which can mix its columns into one line. So a line with a digit above the headings stops it, as
  `Savings 2026` does. So do `,,` above them, a blank row right below them, dates like `03/01/26`, and a
  note in the first row that's past the last heading. Any later row with such a note is left out.
- Words with a comma are taken for the headings if the real ones could be their row, as with
  `fewr, please` above `Date;Balance, March 2026`.
- The first row's first cell that reads as a date marks the date column, even an invoice number like
  `2026-001`, an account like `4821-7` or a description like `March 2026`.
- Rows that share a date keep their order, or are all reversed if the first row's date is later than the
  last's. So one day's rows, newest first, are drawn backward, and joining two statements or adding an
  old row at the bottom can leave the pigeon at the wrong balance.
- Two tables with only a row of tabs between them are one, under the first one's headings.
- An unquoted `1,200` is two cells. If its row ends in an empty cell, it's drawn as 1.
- A quoted cell can't have a line break. Its next line is drawn if it looks like a row, and an empty
  one ends a pasted table.
- `7:30`, `72 kg`, `7,5` and `(-50)` aren't numbers in cells, and `2026.03.14` isn't a date.
- Typed or pasted, `column 2: 5` is the command, and not a named number.
- After `also`, `14/03/2026` is only a name. Write `2026-03-14`.
- Pasted headings that read as `also` and one number, such as `Also known as,Date,Week 1`, are taken
  for the command. A FILE's never are.

## What's proved

The proofs cover what happens to a number, a date or a command once it has been read. That your text
is read as you meant it is only tested, and the limits above have cases where it isn't.

The route, for any numbers and any house:
- Every ride in a planned trip is a stretch of the line, running forward. The first starts at the
  last number, each starts exactly where the one before ended, and the last ends at the house.
- He's only left waiting if there's no such route. The trip then holds the nearest height that he can
  reach. Planning always ends, and never crashes.
- The usual route has only short rides, and no route of short rides has fewer.
- `fewer` finds a route with fewer buses, unless no route has fewer. Its longest ride is as short as
  that of any route that saves a bus.

Your numbers, for any paste that isn't a table:
- A line should be read whole or not at all, and part of that is proved. Unless the line is skipped,
  each word that's a number is taken, except in a name that a colon or tab ends, or as a day or a
  year beside a month's name. A list is never thrown away as the name of another list. Cutting the
  line into a name and words is only tested, so it isn't proved that a number keeps its sign and all
  its digits. Nor is it proved that a good line isn't skipped.
- Either a line's numbers all join the paste, or the reply is the remark that it was skipped. If
  the line could be a table's headings, the remark is kept for a later line or the paste's end. A
  skipped line with a digit in it is always counted. Printing that count, and that only such a line's
  remark waits, are only tested.
- A bare date, such as `Feb 2026`, is left out and counted if another line's date is in that year or
  next to it, unless it's the paste's first number. All the rest stay, in order. The next two rules
  are about the numbers that remain.
- Ending a paste that has numbers does one of two things. It replies with a refusal, and leaves the
  numbers, the house and the route as they were. Or it replies with the picture of just those
  numbers, with the house at the first. It may leave out the first number as a title, with a
  remark, and may split a lone `120,135,150`.
- A paste of three or more numbers is never refused unless a line has exactly two. The rest of the
  rule for refusing, and what counts as a title, are only tested.
- Sorting by date never loses, repeats or changes a number. Each keeps its own name, its date is the
  one read from that name, and the dates are in order. With no dates, the order is as pasted.
- If two names are read as different dates, the numbers are in date order, or else the last note for
  each picture says that the dates weren't used. It's only tested that this is also said for names
  like `14/03/2026` or for one date among other names, and isn't said when all have the same date.

Your table:
- Each line after its first row becomes one more row, with no remark, unless it's blank, a command or
  too long for a terminal. Telling that a paste is a table, keeping its first row, choosing its date
  column and reading a row's cells are only tested.
- A line of only tabs and spaces, with at least one tab, changes nothing in a table with tabs, once
  it has a row. Any other blank line ends the table.
- Every row is drawn or counted. Each row with a date and a number in the column gives just that
  number, named by that date, and they're sorted like any others. After them come just the numbers that
  you added to that column. Added up, each is exactly the start plus the numbers so far, and any totals
  that you added come last. Writing the date as a name, and choosing day or month first, are only tested.
- The paste is refused only if no column with a heading has two such numbers, and then the numbers,
  the house and the route are as they were. That a balance is preferred is only tested.
- `column`, `add up`, `day first` and `month first` redraw with the house at the first number. They're
  refused just if there's no table or no such column, if it can't be drawn, or if a total is too long,
  and then nothing changes. Finding a column by its heading, and that the column, start and order
  are the ones that you asked for, are only tested.
- No command but `sample` changes the table, or forgets a number that you added to it. Asking for a
  column gives the same numbers, whichever column or total came between.

For both:
- Once there's a drawing, its numbers are never wiped, or replaced by a single number. Obeying a
  command other than `sample`, `also` or those four leaves them alone, and only moves the house to
  where you asked.
- After `also`, your numbers and their names are all still there, in the same order, with just the new
  one on the end. The reply is their picture, with the house at the first, the usual buses and the
  same count of lines left out. If that leaves different dates out of order, you're told, as above.
- `also` is refused just if nothing is drawn, or its words weren't read as one number, or that number
  was taken for a bare date. Then its reply says so, and nothing changes. For `also`, spotting a bare
  date and keeping the spacing by date are only tested.
- Skipping a line that's too long for a terminal replies with its remark, adds no number and leaves the
  drawing alone. It's one more line left out of the paste, or one more row with no numbers. Telling that
  a line is too long is only tested.

The drawing:
- The scale holds every number, puts each within half a dot of its true height, and never puts a
  bigger one below a smaller.
- Each ride is laid out at the heights of its own stretch, both in the past and in the future.
- When all is drawn, every number, and every turn of the future, has a dot at the place that the
  layout gives it. That this place matches its time and the labels on the axis is only tested.
- The doodles never hide, recolor or add to the line.
- Each ink is given a different color number from its background's. That they're printed as different
  colors is only tested.

The rules for commands say what obeying one does. It's only tested that a command is told apart from
a pasted line, ends the paste before it and is obeyed, and that you get the reply to a command or an
empty line. That `usual` and `fewer` ask for the right route is also only tested.

The proofs don't cover the words of a remark or a caption, turning the dots into characters, or
printing. Only planning is proved never to crash. The rest has checks at run time, such as that a dot
is on the paper, which would stop the program.

## What's only tested

These tests use generated inputs, and work out the answer without the code that they check.
- **The picture** is read back off the page, for numbers spaced evenly, by day and by month. Every
  number and every ride is drawn in its true place with no gaps, and no dot strays from the true
  line, in the past or in the future. Each glow, pale copy and bracket is on its own ride. The axis
  labels, the houses and the bus stop are at their heights, and a close up says that it is one.
- **The tickets** are read back too. Each has its ride's heights, places and color, and calls the
  stretch by its months, its names or its shape.
- **Pastes** of up to 30 lines mix lists of up to 40 numbers, names, dates, titles and lines that
  can't be read. Every number is drawn or owned up to. The limits above list a few names that may
  really be numbers, and these tests leave them out.
- **Sheets** of dates and numbers, with some cells empty, give the same numbers in eleven formats.
  Amounts in seven countries' styles are drawn whole, or else you're told. NOTES.md lists some that
  are still drawn in pieces, such as `Jan 2026,50` and `1 200,50`.
- **Amounts** after any mark, and debts in any currency, keep their sign and all their digits, or else
  you're told, whether they're pasted or added. These tests leave out the limits above.
- **Statements** with nine styles of name are drawn in date order, or else you're told, and you're
  not told needlessly. A number with a unit, such as `7h`, gets its line skipped wherever it is in a
  name with no colon or tab.
- **Conversations** mix pastes and commands, including `also` before any kind of line, and each picture
  is of the latest numbers, house and route.
- **Tables** of up to 13 rows, with three separators and some broken rows, are compared with a plain
  model after each command, including `also`: their dates, numbers, pictures and captions. Any cells
  are read back as they were quoted, and any date in eight styles. Each is drawn the same below any
  lines of only words.
- **Colors** are read back from the printed codes, for every ink. None is its background's. With 16
  colors, each stands out in xterm's and the Linux console's usual shades, and each bus's is its own.

Examples alone cover the other remarks (including the one that names the nearest house), the ways to
word a command, files and options. The scripts in test/ run the built program on a million numbers,
and on tables of a million rows or 200,000 columns. One pastes a long line into a real terminal.
