# The Pigeon's Way Home

Paste in some numbers, such as your savings or your hours of sleep, and a child draws them in crayon
in your terminal. There's a house at the first one and a pigeon at the last. He will not fly. He goes
home by bus, and each bus is a stretch of your own line, which he gets on where it was at exactly his
height. The trip is drawn past today in pale crayon, and each stretch glows where it came from. If no
buses go home, he waits and looks at you.

## Run it

Build the program, and have it draw three years of somebody's savings. Your font needs to have braille.

    stet build
    tmp/main samples/savings.txt

In a terminal that's 80 columns wide it prints this in color, and waits for a command such as `fewer`
or `quit`.

```
                        \   |  /
                          .-~~-.  _.         BUS     _
                       - ( o  O )             |     (o>
                          '._u./ --           | <\__/ )
                        /    |   \            |  \_))/
 5,200                             ⣲⡟      ⣀⡿======LL====⡇  _____
                                  ⢼⠋⣿   ⢠⣠⠟⠈      :      ⢸ |1 [][\
                                 ⢰⠛/⣿ ⢠⣀⠟⠛  /     :      ⠘⡄'o---o'
                     ⢠          ⢀⡿/ ⢻⣄⣿⠋/  /      :       ⡇
                     ⢽⢧         ⢿/  /⣷⠁/  /       :       ⢸    _____
                     ⣷⠈⣿⣴     ⢀⢷⣟  /  // / //     :       ⠈⢆⣀⡄|2 [][\
                    ⢀⠯/⠙⠻⣆    ⣼/     /  /         :        ⠈ ⢸'o---o'
                    ⣼/  /⣷    ⡧  /  /  /  /       :           ⢇       _____
                    ⡷  / ⠈⡿⣗ ⣸⠉ // /  // / //     :            ⠣⠒⢣   |3 [][\
             ~~ ⣠  ⢾⠁    / ⢿ ⣽ // /  /  /  /      :              ⠈⢆ ⡀'o---o'~~
          /\_n  ⣿⡆ ⣽ /  /  /⣿⠏/  /  /  /  / /     :               ⠈⢦⢳    /\_n
        /_____\ ⣯⣯ ⣯/           // /  ////  /     :                  ⢇ /_____\
        |+  _ |⢲⠋⠹⣦⠏  /  /  /     /  /  /  /      :                  ⠘⡄|+  _ |
 1,100  |__|_||⠟ /⣿  ///// ////  /     /  //      :                   ⠱|__|_||
 ,vWWwW*.vWwv,ww*,*,W,WW.,*"Www.,*wW"w".",,*w,w,"...vv.v.",wWwW*v..,v.w,v,,v"v"
                ╰4╯   ╰─2──╯3       1╯                   1╯╰──2───╯3╰4╯
               2024-01                          today    after (close up)

 i drew your 36 numbers. the house is at 1,200, where you began. the pigeon is
 at 5,200. he will not fly. i asked.
 1. he took last March again. he was the only one on it.
    5,200 down to 3,800: got on at 2026-02, off at 2026-03
 2. then he took November 2024 to April 2025 again. he paid with a crumb.
    3,800 down to 2,350: got on before 2024-11, off at 2025-04
 3. then he took May 2025 again. it was not as bad the second time.
    2,350 down to 2,000: got on at 2025-04, off at 2025-05
 4. then he took March to May 2024 again. he stood up the whole way. he can't
    really sit.
    2,000 down to 1,200: got on before 2024-03, off before 2024-05
 then he was home, with 3 changes. the light was still on. i drew the house
 twice so he can get in.
```

The command line is `tmp/main [FILE] [--width COLUMNS] [--color]`. FILE is a text file of numbers to
draw first. All of it is one paste, even if it has empty lines, and none of its lines is a command.
`--width` sets the picture's width, and `--color` keeps the colors in a pipe.

To draw your own numbers, run `tmp/main`, and paste or pipe them in. A paste is a list such as
`7, 6.5, 8`, or has one number on each line after its name, such as `2026-03 $1,200`,
`14 March 2026, 7.5` or `week 3: 82`. An empty line, a command or the end of the input ends the paste,
and it replaces the old drawing. Decimals take a point, and a comma before three digits marks thousands.

If every number has a day, or every one has a month, they're sorted and spaced by date, and the
captions know the months. Otherwise they're evenly spaced, in the order that they came.

The program tries not to guess. It skips a line that it might misread, such as `Jan 7,5` or
`Mon 7h 30`, and counts it under each picture. It refuses a column with a line such as `2019,50`, and
leaves out the year of a title such as `Savings 2026`. It tells you each time, and you can then write the
line like `Jan: 7.5` or `2019: 50`. NOTES.md has the exact rules.

## Commands

| Say | What it does |
|-|-|
| `house 2500`, `house at 2500`, `put the house at 2500` | It moves the house. `house` alone puts it back. |
| `fewer` | It asks for fewer changes. |
| `usual` | It goes back to his usual buses. |
| `tickets` | It lists every bus of a long trip. |
| `also 5300`, `also 2026-04: 5,300` | It puts one more number on the end, until the next paste or sample is drawn. |
| `sample`, `sample sleep`, `sample tall` | It draws some other numbers for you to try. |
| `help` | It lists the commands. |
| `quit` | It ends the program. |

`also` always adds at the end. If your numbers have dates, give it one of the same kind, no earlier
than their last. Otherwise they're all evenly spaced, and a caption says that the dates weren't used.

## Tables

You can paste a table, such as your bank's export, or give it as the FILE.

    Date,Description,Paid out,Paid in,Balance
    28/03/2026,"TESCO, LEEDS",42.10,,"1,157.90"
    25/03/2026,SALARY,,900.00,"1,200.00"

Its cells may be parted by tabs, semicolons or commas. The program draws the first column with
"balance" in its heading and two or more numbers, or else the first that has two. A caption names that
column and the others that you can ask for. `(50)` is -50. A row with the wrong count of cells, an
unclosed quote, no real date or no number in that column is left out, and counted under the picture.

A table's dates may also be like `14/03/2026` or `03/14/2026`, joined by `/`, `-` or `.`, and a time
after a date is ignored. They're all read day first or month first, whichever makes more real dates.
In a tie the day comes first.

| Say | What it does |
|-|-|
| `column Paid out` | It draws the first column with that heading, in any case, not added up. |
| `add up`, `add up from 1200` | It draws that column's running total. |
| `day first`, `month first` | It rereads the dates, until the next paste is drawn. |

A number that you add with `also` stays with the column that's drawn, and `add up` includes it. After
`add up`, it's taken as a total, and is only drawn with that column's totals.

## Limits

These are the limits on size and speed.
- A number is kept exactly, with up to 15 digits before the point and 20 after. A longer one is
  refused, and never rounded.
- A terminal's longest line is 4,094 bytes. A longer one may have lost its end, so it's skipped, and
  you're told. Pipes and files have no such limit.
- A million numbers take under a second if the trip is short, or two with dates. Each bus adds a pass
  over the numbers, so 100,000 numbers that need 50,000 buses take ten seconds or so for each search,
  and a million numbers that need thousands of buses can take minutes.
- A table of a million rows and five columns takes two seconds and about 450 MB, or 600 MB with `also`.

In the rest of these cases, the program may not draw what you meant, and may not say so.

### In a paste
- A line of three numbers makes a list, even `2019;7,5` or `1 200,50`. So does `7,5` when no other
  line gives a number.
- `Jan 1 200` is 200, `Mar 14` is 14, and `Jan 2026,50` is 50.
- What's before a colon or one tab is a name, if one number follows. So `7, 8, 9 avg: 8` is 8.
- `Mar 14`, `03/2026`, `14-Mar-26` and `14th March 2026` are only names. So a statement of only those
  is drawn as pasted, maybe backward.
- Outside a table, `14/03/2026` is only a name too, though a caption says that it wasn't used as a
  date. Write `2026-03-14`.
- `120,95,150,165,180,195` couldn't be one number's thousands, so `210,125` below it is one number.
- `7h30` and `1e3` are names, so `7h30 8h15 6` gives 6.
- `14 Feb 1200,50` gives 50, `Jan,1,200.50` gives 200.5, and `Jan ₨1,20,000.50` gives 0.5.
- Digits right after a letter, `-`, `/`, `_` or `#` belong to the name. So `Rs1,200` is 200, just as
  `Q1,200` is, and so is `R$-1,200`. So do a time's, which makes `week 3:12,300` 300.
- A minus sign in a name is only noticed at the start of its last word, right before a letter or a
  currency's sign. So `CHF- 200`, `-US $ 200`, `Mar – 200`, `Mon - 200`, `- 200` and, with a long dash,
  `—R$ 200` are all 200. The other way around, `-rent 500` is skipped, and needs a colon.
- Any word that isn't read as a number may be a name. So `A$900 500` and `–9 500` are just 500.
- Numbers that only label your rows may be drawn. `1,500` under `Day,Calories` is 1,500, the years
  down the side of a grid are numbers, and so are `Week 1` on its own line and a slip like `add 5300`.
  So is a title's year above named lines such as `Jan 900`.
- `1.200` is 1.2, even in a German statement.
- `1,200.50,1,300.75` is four numbers, and `120,135,150` over `165,180,195` is two.
- Outside a table, a row such as `House 1200` is the command, and cuts the paste in two. Typed or
  pasted, `column 2: 5` is the command too, and not a named number.
- A FILE has to be in UTF-8. In Windows-1252, `-£ 200` is 200, and a column with `£` is passed over.

### In `also`
- It has the limits of a pasted line, even after a table. So `also 120,135,150` adds 120 million,
  `also Apr 5 300` adds 300, and `also 5`, a tab and `6` adds 6.
- `also May 2026` adds 2,026, unless a drawn number's date is in that year or next to it.

### In a table
- A table needs its headings on top and a date right below. Otherwise it's read like any other paste,
  which can mix its columns into one line. So a line with a digit above the headings stops it, as
  `Savings 2026` does. So do `,,` above them, a blank row right below them, dates like `03/01/26`, and a
  note in the first row that's past the last heading. Any later row with such a note is left out.
- Words with a comma are taken for the headings if the real ones could be their row, as with
  `fewr, please` above `Date;Balance, March 2026`.
- The first row's first cell that reads as a date marks the date column, even an invoice number like
  `2026-001`, an account like `4821-7` or a description like `March 2026`.
- Rows that share a date keep their order, or are all reversed if the first row's date is later than the
  last's. So one day's rows, newest first, are drawn backward, and joining two statements or adding an
  old row at the bottom can leave the pigeon at the wrong balance.
- Two tables with only a row of tabs between them are one, under the first one's headings.
- An unquoted `1,200` is two cells. If its row ends in an empty cell, it's drawn as 1.
- A quoted cell can't have a line break. Its next line is drawn if it looks like a row, and an empty
  one ends a pasted table.
- `7:30`, `72 kg`, `7,5`, `$ 500` and `(-50)` aren't numbers in cells, and `2026.03.14` isn't a date.
- Pasted headings that read as `also` and one number, such as `Also known as,Date,Week 1`, are taken
  for the command. A FILE's never are.

## What's proved

The proofs cover what happens to a number, a date or a command once it has been read. That your text
is read as you meant it is only tested, and the limits above have cases where it isn't.

### The route
- Every ride in a planned trip is a stretch of the line, running forward. The first starts at the
  last number, each starts exactly where the one before ended, and the last ends at the house.
- He's only left waiting if there's no such route. The trip then holds the nearest height that he can
  reach. Planning always ends, and never crashes.
- The usual route has only short rides, and no route of short rides has fewer.
- `fewer` finds a route with fewer buses, unless no route has fewer. Its longest ride is as short as
  that of any route that saves a bus.

### A paste that isn't a table
- Unless a line is skipped, each word that's a number is taken, except in a name that a colon or tab
  ends, or as a day or a year beside a month's name. A list is never thrown away as another's name.
- Either all of a line's numbers join the paste, or you get the remark that it was skipped, which may
  wait for a later line or the paste's end. A skipped line with a digit in it is always counted.
- A bare date, such as `Feb 2026`, is left out and counted if another line's date is in that year or
  next to it, unless it's the paste's first number. All the rest stay, in order.
- Ending the paste either refuses those numbers and leaves the drawing alone, or draws just them, with
  the house at the first. It may leave out the first as a title, with a remark, and may split a lone
  `120,135,150`. Three or more numbers are only refused if a line has exactly two.
- Sorting by date never loses, repeats or changes a number, and each keeps its own name and date. If
  two names are read as different dates, the numbers are in date order, or else each picture has the
  note that the dates weren't used. With no dates, the order is as pasted.

### A table
- Each line after its first row becomes one more row, with no remark, unless it's blank, a command or
  too long for a terminal. A table with tabs ignores a blank line with a tab, and any other ends it.
- Every row is drawn or counted. Each row with a date and a number in the column gives just that
  number, on that date, and after them come just the numbers that you added to that column. Added up,
  each is exactly the start plus the numbers so far, and any totals that you added come last.
- The paste is refused only if no column with a heading has two such numbers. A table's command is
  refused just if there's no table or no such column, if it can't be drawn, or if a total is too long.
  A refusal leaves the drawing alone, and otherwise the house goes to the first number.
- No command but `sample` changes the table, or forgets a number that you added to it. Asking for a
  column gives the same numbers, whichever column or total came between.

### The conversation
- Once there's a drawing, its numbers are never wiped, or replaced by a single number. Obeying any
  command but `sample`, `also` or a table's leaves them alone, and only moves the house where you asked.
- `also` draws your numbers and their names as they were, with just the new one on the end. It's
  refused just if nothing is drawn, or its words weren't read as one number, or that number was taken
  for a bare date. Then its reply says so, and nothing changes.
- Skipping a line that's too long for a terminal replies with its remark, counts it, adds no number
  and leaves the drawing alone.

### The picture
- The scale holds every number, puts each within half a dot of its true height, and never puts a
  bigger one below a smaller.
- Each ride is laid out at the heights of its own stretch, both in the past and in the future.
- Every number, and every turn of the future, has a dot at the place that the layout gives it. The
  doodles never hide, recolor or add to the line.
- Each ink is given a different color number from its background's.

Only planning is proved never to crash. The rest has checks at run time, such as that a dot is on the
paper, which would stop the program.

## What's only tested

All the rest is only tested, including these jobs that the proofs lean on.
- **Reading a line** covers cutting it into a name and words, so it isn't proved that a number keeps
  its sign and all its digits, or that a good line isn't skipped. It also covers reading a date, telling
  a title, the rest of the rule for refusing a paste, and telling that a line is too long.
- **Reading a table** covers telling that a paste is one, keeping its first row, reading its cells, and
  choosing its date column, the order of its dates and the column to draw.
- **Hearing a command** covers telling it from a pasted line, ending the paste before it, doing what
  its words asked for and giving you the reply. For `also`, it covers spotting a bare date and keeping
  the spacing by date.
- **Printing** covers the words of each remark and caption, the count of lines left out, the colors as
  they're shown, and that a dot's place matches its time and the labels on the axis.

Generated tests try pastes, spreadsheets, amounts, dates, tables and whole conversations, and work out
each answer without the code that they check. They leave out the cases in the limits above. Others
read the picture, the tickets and the colors back off the page, and compare them with the numbers.
Examples alone cover the other remarks, the ways to word a command, files and options. The scripts in
test/ run the built program on a million numbers, on huge tables and in a real terminal.

`stet prove --thorough` checks the proofs, and `stet test --thorough --scripts` runs the tests. A
module's own tests are beside it in src/, those of one topic such as titles or amounts are in
src/topics/, and their generators, models and other helpers are in src/test_helpers/.
