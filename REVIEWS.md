# Reviews

## 2027-01-06, at ea9071b

I read the code and ran the built program on:
- About 50 conversations written by hand: `also` on lists, tables and totals, blank rows, rows that
  resemble commands, repeated tables, other currencies, a file cut short and the program's own output.
- 12,000 random conversations with odd Unicode, extreme numbers and dates, and four widths. None crashed.
- 1,500 random lists. `also` drew the same page as a paste of all the numbers, and the pigeon waited
  just when a separate check found no route.
- A table of a million rows with `also`, `add up` and `fewer`, which took 3 s in all.

I found nothing wrong with the routes. The bugs are all in reading. Below, `⏎` ends a line and `⇥` is a tab.

### Bugs, worst first

**1. A number loses its thousands, and I'm not told.**

| Input | Meant | Drawn |
|-|-|-|
| `Jan A$1,200⏎Feb A$1,350⏎Mar A$2,100` | 1,200 rising to 2,100 | house at 200, pigeon at 100 |
| `Jan:1,200⏎Feb:1,350⏎Mar:2,100` | the same | the same |
| `₩1,200⏎₩1,350⏎₩2,100` | the same | the same |
| `5000 5400 5200⏎also ~5,300`, or `also US$5,300`, or `also April:5,300` | 5,300 | pigeon at 300 |
| `2026-01: 5,000⏎2026-02: 5,400⏎2026-03: 5,200⏎also 2026-04:5,300` | 5,300 | pigeon at 300 |
| `Jan 500⏎Feb 700⏎Mar –1,200`, with an en dash | -1,200 | pigeon at 200 |

Each should be read whole, or else skipped or refused with a remark, as `also April:5300` is.
README.md says that "a comma before three digits marks thousands", and NOTES.md that "an amount that
can't be read whole is skipped". The fifth is the ticket's own example with one space missing. It gets
the caption about unused dates, but nothing about the number. The others get no remark at all.

**2. A debt is drawn as savings, and I'm not told.** `Jan R$ 500⏎Feb R$ 700⏎Mar -R$ 200` puts the
pigeon at 200, above zero. So does `500 700⏎also -CHF 200`. It should be -200, or else be skipped or
refused as `-$ 200` is, by rule 1 of NOTES.md. The minus here isn't "a dash by itself".

**3. An invoice number is taken for the date.**

    Invoice,Date,Amount
    2026-001,2026-03-02,500
    2026-002,2026-03-09,700
    2026-003,2026-03-20,400

These should be drawn on 2, 9 and 20 March. Rule 11 puts each number "on its own date", and `2026-001`
isn't a way to write a month. They're drawn as the months from `2026-01`, with no remark. With twenty
such invoices of 100 each, the last eight are counted as unreadable, and `add up` ends at 1,200, not 2,000.

**4. A good row is left out if the last column has no heading.**
`Date⇥Weight⇥⏎2026-01-01⇥70⇥⏎2026-01-02⇥75⇥party⏎2026-01-03⇥71⇥` is a sheet with a note in its margin.
Every line has three cells, so all three weights should be drawn, as they are when the note's column is
in the middle. It draws 70 and 71, and counts a line that it "couldn't read".

If the note is in the first row, the paste isn't taken for a table, though that row "has as many cells".
`Date,Out,In,⏎2026-01-01,40,,rent⏎2026-01-02,,900,⏎2026-01-03,25,,` should draw Out, as 40 and 25. It
skips two lines with remarks, and draws 900 and 25, which are from different columns.

### For the owner to decide

These follow README.md or NOTES.md, but could hurt a user. I ran each one.

1. **A statement that isn't recognized as a table has its columns mixed.** With a blank row under the
   headings, `Date⇥Out⇥In⏎⇥⇥⏎2026-01-01⇥40⇥⏎2026-01-02⇥⇥900⏎2026-01-03⇥25⇥` draws 40, 900 and 25 as one
   line. The only remark is that the headings were skipped. Dates like `03/01/26` mix them too.
2. **Two tables with a blank row between them are now one.** In
   `Date⇥Fee⏎2026-01⇥5⏎2026-02⇥6⏎⇥⏎Date⇥Weight⏎2026-01⇥70⏎2026-02⇥71`, the weights are drawn as
   "Fee". One line is counted as left out.
3. **A statement can be drawn backward with no remark.** That happens to one day's rows, newest first,
   since times are ignored. It also happens when each row starts with an account number like `4821-7`,
   which is read as July 4821, so the real dates are never used.
4. **`1.200` in a German statement is 1.2.** `Datum;Saldo⏎01.03.2026;950⏎14.03.2026;1.200⏎20.03.2026;980`
   gets no remark.
5. **A row called House cuts a budget in two.** In `Food⇥300⏎Bills⇥150⏎House⇥1200⏎Car⇥200⏎Fun⇥50`, it
   moves the house, and the last picture has only Car and Fun.
6. **A number added after `add up` isn't added up.** After fees of 5 and 6, `add up` and
   `also 2026-03: 7` draw 5, 11, 7. `add up from 100` then draws 105, 111, 7, still captioned "added up
   from 100". `column Fee` doesn't show the 7, or mention it.
7. **`also` takes some things that aren't one number.** After `1 2 3`, `also 120,135,150` adds 120
   million, `also May 2026` adds 2,026, `also Apr 5 300` adds 300, and `also 5⇥6` adds only 6. A paste of
   `120,135,150⏎165,180,195` is likewise two huge numbers.
8. **A refused `also` can go unanswered.** `also lots, really` says nothing until the next line. If
   `2026-01,5⏎2026-02,6` follows, it's never refused, and that's drawn as the "really" column.
9. **The second of two columns with one heading can't be asked for,** though the caption offers it.
   `Date,Balance,Balance,Fee⏎2026-01,EUR,5,1⏎2026-02,EUR,6,2` draws the second Balance. After
   `column Fee`, `column Balance` is refused, so there's no way back to it, or to numbers added to it.
   That's against the spirit of rule 12.
