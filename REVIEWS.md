# Reviews

The first review's bugs 1 and 2, and all three of the second's, have been fixed. README.md's limits
have what still draws a wrong number with no remark.

## 2027-01-06, at ea9071b

I read the code and ran the built program on:
- About 50 conversations written by hand: `also` on lists, tables and totals, blank rows, rows that
  resemble commands, repeated tables, other currencies, a file cut short and the program's own output.
- 12,000 random conversations with odd Unicode, extreme numbers and dates, and four widths. None crashed.
- 1,500 random lists. `also` drew the same page as a paste of all the numbers, and the pigeon waited
  just when a separate check found no route.
- A table of a million rows with `also`, `add up` and `fewer`, which took 3 s in all.

I found nothing wrong with the routes. The bugs are all in reading. Below, `⏎` ends a line and `⇥` is a tab.

### Bugs, worst first

**1. A number loses its thousands, and I'm not told.**

| Input | Meant | Drawn |
|-|-|-|
| `Jan A$1,200⏎Feb A$1,350⏎Mar A$2,100` | 1,200 rising to 2,100 | house at 200, pigeon at 100 |
| `Jan:1,200⏎Feb:1,350⏎Mar:2,100` | the same | the same |
| `₩1,200⏎₩1,350⏎₩2,100` | the same | the same |
| `5000 5400 5200⏎also ~5,300`, or `also US$5,300`, or `also April:5,300` | 5,300 | pigeon at 300 |
| `2026-01: 5,000⏎2026-02: 5,400⏎2026-03: 5,200⏎also 2026-04:5,300` | 5,300 | pigeon at 300 |
| `Jan 500⏎Feb 700⏎Mar –1,200`, with an en dash | -1,200 | pigeon at 200 |

Each should be read whole, or else skipped or refused with a remark, as `also April:5300` is.
README.md says that "a comma before three digits marks thousands", and NOTES.md that "an amount that
can't be read whole is skipped". The fifth is the ticket's own example with one space missing. It gets
the caption about unused dates, but nothing about the number. The others get no remark at all.

**2. A debt is drawn as savings, and I'm not told.** `Jan R$ 500⏎Feb R$ 700⏎Mar -R$ 200` puts the
pigeon at 200, above zero. So does `500 700⏎also -CHF 200`. It should be -200, or else be skipped or
refused as `-$ 200` is, by rule 1 of NOTES.md. The minus here isn't "a dash by itself".

**3. An invoice number is taken for the date.**

    Invoice,Date,Amount
    2026-001,2026-03-02,500
    2026-002,2026-03-09,700
    2026-003,2026-03-20,400

These should be drawn on 2, 9 and 20 March. Rule 11 puts each number "on its own date", and `2026-001`
isn't a way to write a month. They're drawn as the months from `2026-01`, with no remark. With twenty
such invoices of 100 each, the last eight are counted as unreadable, and `add up` ends at 1,200, not 2,000.

**4. A good row is left out if the last column has no heading.**
`Date⇥Weight⇥⏎2026-01-01⇥70⇥⏎2026-01-02⇥75⇥party⏎2026-01-03⇥71⇥` is a sheet with a note in its margin.
Every line has three cells, so all three weights should be drawn, as they are when the note's column is
in the middle. It draws 70 and 71, and counts a line that it "couldn't read".

If the note is in the first row, the paste isn't taken for a table, though that row "has as many cells".
`Date,Out,In,⏎2026-01-01,40,,rent⏎2026-01-02,,900,⏎2026-01-03,25,,` should draw Out, as 40 and 25. It
skips two lines with remarks, and draws 900 and 25, which are from different columns.

### For the owner to decide

These follow README.md or NOTES.md, but could hurt a user. I ran each one.

1. **A statement that isn't recognized as a table has its columns mixed.** With a blank row under the
   headings, `Date⇥Out⇥In⏎⇥⇥⏎2026-01-01⇥40⇥⏎2026-01-02⇥⇥900⏎2026-01-03⇥25⇥` draws 40, 900 and 25 as one
   line. The only remark is that the headings were skipped. Dates like `03/01/26` mix them too.
2. **Two tables with a blank row between them are now one.** In
   `Date⇥Fee⏎2026-01⇥5⏎2026-02⇥6⏎⇥⏎Date⇥Weight⏎2026-01⇥70⏎2026-02⇥71`, the weights are drawn as
   "Fee". One line is counted as left out.
3. **A statement can be drawn backward with no remark.** That happens to one day's rows, newest first,
   since times are ignored. It also happens when each row starts with an account number like `4821-7`,
   which is read as July 4821, so the real dates are never used.
4. **`1.200` in a German statement is 1.2.** `Datum;Saldo⏎01.03.2026;950⏎14.03.2026;1.200⏎20.03.2026;980`
   gets no remark.
5. **A row called House cuts a budget in two.** In `Food⇥300⏎Bills⇥150⏎House⇥1200⏎Car⇥200⏎Fun⇥50`, it
   moves the house, and the last picture has only Car and Fun.
6. **A number added after `add up` isn't added up.** After fees of 5 and 6, `add up` and
   `also 2026-03: 7` draw 5, 11, 7. `add up from 100` then draws 105, 111, 7, still captioned "added up
   from 100". `column Fee` doesn't show the 7, or mention it.
7. **`also` takes some things that aren't one number.** After `1 2 3`, `also 120,135,150` adds 120
   million, `also May 2026` adds 2,026, `also Apr 5 300` adds 300, and `also 5⇥6` adds only 6. A paste of
   `120,135,150⏎165,180,195` is likewise two huge numbers.
8. **A refused `also` can go unanswered.** `also lots, really` says nothing until the next line. If
   `2026-01,5⏎2026-02,6` follows, it's never refused, and that's drawn as the "really" column.
9. **The second of two columns with one heading can't be asked for,** though the caption offers it.
   `Date,Balance,Balance,Fee⏎2026-01,EUR,5,1⏎2026-02,EUR,6,2` draws the second Balance. After
   `column Fee`, `column Balance` is refused, so there's no way back to it, or to numbers added to it.
   That's against the spirit of rule 12.

## 2027-01-06, second review, at ae4dedf

The code hasn't changed since the review above, so its findings stand. I read the code, and ran the
built program on what that review didn't try:
- A terminal in place of a pipe (a Linux pseudo-terminal), with long pastes, six kinds of `TERM` and
  `NO_COLOR`.
- Files with a byte order mark, in UTF-16 and in Windows-1252, an empty file, a folder and `/dev/stdin`.
- About 60 conversations: a slip before a paste, statements joined or out of order, cells with line
  breaks or stray commas, and headings that resemble numbers or commands.
- Noisy rising numbers, from ten thousand to a million of them, which need many buses.

Nothing crashed.

### Bugs, worst first

**1. A long list pasted into a terminal loses its end, and I'm not told.** Start the program in a
terminal, paste the one line that `seq -s ', ' 5000 5999` prints, and then an empty line.

It should draw 1,000 numbers with the pigeon at 5,999, as it does from a pipe, or else say that the line
was too long. Rule 1 of NOTES.md says that no number "is left out without my being told", and README.md
gives no limit on a line.

It says "i drew your 683 numbers" and "the pigeon is at 568", with no remark. 568 isn't one of my
numbers, but the front of 5682. Only the line's first 4,095 bytes are drawn. A year of daily floats, as
Python prints a list, gives 216 of its 365 numbers. A paste with one number on each line is fine.

**2. On a terminal with 16 colors, parts of my line are printed in the color of their background.** In a
terminal with no `COLORTERM`, run `TERM=screen tmp/main` and say `sample`. `TERM=xterm` and `TERM=linux`
do the same. I read the color codes that it printed, and didn't look at a screen.

| What | Codes | Printed as |
|-|-|-|
| Bus 1's stretch of my line, its bracket and its caption | `1;95;105` | bright magenta on bright magenta |
| The same for bus 3 | `1;91;101` | bright red on bright red |
| The sun | `93;103` | bright yellow on bright yellow |

All should be visible. SPEC.md has "each source glowing in the original" and my numbers "always plotted
truthfully". Instead, any trip with a bus leaves a blank patch in my line, and "he took last March again"
can't be read. With 256 colors, nothing matches its background.

**3. A mistyped command spoils the next paste, even after it's been answered.** With a drawing up, type
`fewr`. It answers "so i skipped that line". Then paste
`Date,Out,In⏎2026-01-01,40,⏎2026-01-02,,900⏎2026-01-03,25,`.

That paste has its headings on top and a date right below, so it should draw Out, as 40 and 25, as it
does without the slip. Instead it says that it skipped the headings, and replaces my drawing with 40, 900
and 25, which mixes Out with In. After `fewr`, README.md's own example of a table has every line skipped.

A slip with a number is worse, since it gets no remark at all. After
`5000 5400 5200⏎⏎add 5300⏎70⏎71⏎72`, the new drawing has four numbers, with the house at 5,300. That
one reads like a named number, though, so it's for the owner to decide.

### More inputs for the bugs of the first review

- Its bug 1: a FILE of `Jan £1,200⏎Feb £1,350⏎Mar £2,100`, saved in Windows-1252, has the house at 200
  and the pigeon at 100. `Jan R$1.200,50⏎Feb R$1.300,75` draws 50 and 75. Neither gets a remark.
- Its bug 3: in `Description,Date,Amount⏎March 2026,2026-04-01,40⏎Tesco,2026-04-02,900⏎April 2026,2026-05-01,25`,
  the description is taken for the date, and the Tesco row is counted as unreadable.

### For the owner to decide

These follow README.md or NOTES.md, but could hurt a user. I ran each one.

1. **An amount with an unquoted comma can be cut in two with no remark,** if its row ends in an empty
   cell. `Date,Out,In⏎2026-01-01,40,⏎2026-01-02,1,200,⏎2026-01-03,25,` draws 40, 1 and 25, and `add up`
   ends at 66, not 1,265. That row has four cells, but "extra empty cells ending a row are ignored".
2. **Joining statements can leave the pigeon at the wrong balance, with no remark.** February, newest
   first, is `Date,Balance⏎2026-02-28,40⏎2026-02-28,50⏎2026-02-01,70`, and he's rightly at 40. With
   January's `2026-01-31,80⏎2026-01-01,100` above those rows, he's at 50. In a sheet that's oldest first,
   adding an even older row at the bottom likewise turns every day's rows around.
3. **Numbers that only label the rows are drawn as mine.** `Day,Calories⏎1,500⏎2,750⏎3,620` draws 1,500
   rising to 3,620. `Year⇥In⇥Out⏎2024⇥500⇥300⏎2025⇥600⇥350⏎2026⇥700⇥400` draws nine numbers, with the
   house at 2,024. Each only says that it skipped the headings. `Week 1⏎7 8 6⏎Week 2⏎7 9 6` draws eight
   numbers, with the house at 1 and no remark.
4. **A list of thousands with no spaces is drawn in pieces.** `1,200.50,1,300.75` is four numbers, from 1
   to 300.75, with no remark.
5. **A million numbers can take six minutes,** with no sign of progress. README.md warns that each bus
   adds a pass, but its slowest example is ten seconds. Number `i` was `i` plus random noise from -30 to
   30, except that the first was 50 and the last 999,950. He took 23,772 buses. 300,000 such numbers
   took 15 s.
6. **A line break in a quoted cell can do more than lose its row.** Pasted, an empty line in a note, as in
   `2026-01-03,"rent⏎⏎flat B",900`, ends the table, and the rows below replace it. In a FILE, a note's
   second line is drawn if it looks like a row, as in `2026-01-02,50,"refund of⏎2025-12-01,900,rent"`
   under `Date,Amount,Note`.
7. **A FILE that isn't UTF-8 gets no hint of what's wrong.** In UTF-16, every line is skipped with a
   garbled remark. In Windows-1252, `Date,Ref,Balance⏎2026-01,1,£900⏎2026-02,2,£950` draws Ref, and never
   mentions Balance.
