// What's drawn from a table, and the commands that change it.
import server/scenarios { write_file }
import ../height
import ../main { with_tool }
import ../picture
import ../route { Trip }
import ../session { Session }
import ../test_helpers/expected_words { another, cant_draw, dates_unused, not_numbers }
import ../test_helpers/printed_text { plain_text, unwrapped }
import ../test_helpers/program_runner { all_words, exact_output, expected_table_words, words_after }
import ../test_helpers/session_driver { first_reply, reply, under_way }
import ../test_helpers/shared_inputs { Request, bank_export, staircase }
import ../test_helpers/statement_model { Ask, Bank, Payment, Wish }

test "a table's balance is drawn, and its bad rows are only counted" with scenarios {
  with_tool(() => {
    months = """
      Month, Balance note, In, Closing balance
      Jan 2026, ok, 5, 900
      Feb 2026, ok, 6, 1,200
      Mar 2026, "oops, 7, 400
      Apr 2026, ok, 8, "1,300"
      May 2026, 9, 700
      Jun 2026, ok, 4, 600
      2026-13, ok, 3, 50
      Jul 2026, , 2, 1100
      """
    expect words_after("", months) == expected_table_words(
      "2026-01 900\n2026-04 1300\n2026-06 600\n2026-07 1100",
      "this is the \"Closing balance\" column. {another} In. i left out 4 lines that i couldn't read.",
    )
  })
}

test "a table with no column of numbers is refused" with scenarios {
  with_tool(() => {
    hours = "Date;Hours\n2026-01-01;7,5\n2026-01-02;6,5\n2026-01-03;8\n\n"
    before = each("{staircase}house 1\n", "Date,Fee\n2026-01,1\n2026-02,2\nhouse 1\n")
    expect words_after(before, "{hours}usual")
      == "i can't find a column of numbers in that, so i didn't draw it. {words_after(before, "usual")}"
  })
}

test "i'm told when a table's days and months are mixed" with scenarios {
  with_tool(() => {
    expect all_words("Date,Fee\n2026-03-01,1\nn/a\n2026-02,2")
      .ends_with("\"Fee\" column. i left out 1 line that i couldn't read. {dates_unused}")
  })
}

test "a cell's time may be impossible, but a name's has to be real" with scenarios {
  with_tool(() => {
    hours = "When;Hours\n14 March 2026 9 PM;8\n2026-03-12T23:10:00+01:00;5\n13/03/2026 9am;9\n"
      + "2026-03-15 25:61;4\n\n"
    expect words_after("", hours) == expected_table_words(
      "2026-03-12 5\n2026-03-13 9\n2026-03-14 8\n2026-03-15 4",
      "this is the \"Hours\" column.",
    )

    lines = "2026-03-14T09:30,250\nMon-09:30,250\n25:61,300\n9:30:15,100\n-$: 5\n-R$: 6\n"
    text = words_after(hours, lines)
    expect text.starts_with(not_numbers(["Mon-09:30,250", "25:61,300", "-$"]))
    expect text.contains("3 numbers. the house is at 250, where you began. the pigeon is at 6.")
    expect text.ends_with("i left out 3 lines that i couldn't read. {dates_unused}")
  })
}

test "a heading can't send codes to my terminal" with scenarios {
  with_tool(() => {
    expect not exact_output("Date,\u{1b}[2J,\u{1b}[1m\n2026-01,1,1\n2026-02,2,2").has(0x1b)
  })
}

const no_table = "that only works on a table. paste one with its headings."

test "a table's commands need a table" with scenarios {
  with_tool(() => {
    fees = "Date,Fee\n2026-01,1\n2026-02,2\n\n"
    before = each("", staircase, "{fees}Mon,Tue,Wed\n7,9,5,8\n", "{fees}sample\n")
    expect words_after(
      before,
      each("column Fee", "add up", "add up from 5", "day first", "month first"),
    ) == no_table
  })
}

test "a line that only starts like the column command is pasted" with scenarios {
  with_tool(() => {
    expect all_words("column\ncolumns 5\ncolumn: 7").contains("i drew your 2 numbers")
  })
}

test "i can draw another column of my statement, and go back" with scenarios {
  with_tool(() => {
    write_file("bank.csv", bank_export[..].join("\r\n"))
    balance = expected_table_words(
      "2026-02-02 350\n2026-02-25 1250\n2026-03-01 550\n2026-03-01 300\n2026-03-25 1200\n2026-03-28 1157.9",
      "this is the \"Balance\" column. {another} Paid out, Paid in. i left out 1 line that i couldn't read.",
    )
    expect all_words("", "bank.csv") == balance

    captions = "this is the \"Paid out\" column. {another} Paid in, Balance. i left out 3 lines that i couldn't read."
    expect words_after("", "column paid OUT", "bank.csv") == expected_table_words(
      "2026-02-02 700\n2026-03-01 700\n2026-03-01 250\n2026-03-28 42.1",
      captions,
    )

    moved = "column paid OUT\nhouse 250\n"
    expect all_words(moved, "bank.csv").count(captions) == 2
    expect words_after(moved, "column Description\ncolumn Fees\ncolumn Balance", "bank.csv")
      == "{cant_draw} {cant_draw} {balance}"
  })
}

test "a column is asked for by all of its heading" with scenarios {
  with_tool(() => {
    sleep = "Start\tEnd\tTime to sleep\tHours\tIn bed\n"
      + "2026-03-05T23:10:00Z\t2026-03-06\t12\t7.25\t7:30\n"
      + "2026-03-04 11:40PM\t2026-03-05\t30\t\t6:45\n"
      + "2026-03-03 22:15\t2026-03-04\t8\t8\t8:10\n"
      + "2026-03-01 23:00\t2026-03-02\t15\t6.5\t7:00\n"
    minutes = expected_table_words(
      "2026-03-01 15\n2026-03-03 8\n2026-03-04 30\n2026-03-05 12",
      "this is the \"Time to sleep\" column. {another} Hours.",
    )
    hours = expected_table_words(
      "2026-03-01 6.5\n2026-03-03 8\n2026-03-05 7.25",
      "this is the \"Hours\" column. {another} Time to sleep. i left out 1 line that i couldn't read.",
    )
    expect words_after(
      "",
      "{sleep}column hours\ncolumn In bed\ncolumn Time\n COLUMN  Time to sleep ",
    ) == "{minutes} {hours} {cant_draw} {cant_draw} {minutes}"
  })
}

test "only the first column with a heading can be asked for, in any alphabet's case"
    with scenarios {
  with_tool(() => {
    twins = "Date,a,DÉBIT,débit,b,b\n2026-01,1,2,3,,5\n2026-02,1,2,3,,5\n"
    expect words_after(twins, "column débit").contains("the house is at 2,")
    expect words_after(twins, "column b") == cant_draw
  })
}

test "a column is added up in drawn order, afresh each time" with scenarios {
  with_tool(() => {
    card = """
      Type,Posting Date,Description,Amount
      DEBIT,03/28/2026,SHOP,($42.10),
      CREDIT,03/25/2026,PAY,$900.00,
      DEBIT,03/02/2026,RENT,(700),
      CREDIT,03/02/2026,GIFT,50,,
      CREDIT,02/25/2026,PAY,0.2,
      """
    amounts = expected_table_words(
      "2026-02-25 0.2\n2026-03-02 50\n2026-03-02 -700\n2026-03-25 900\n2026-03-28 -42.1",
      "this is the \"Amount\" column.",
    )
    from_1200 = expected_table_words(
      "2026-02-25 1200.2\n2026-03-02 1250.2\n2026-03-02 550.2\n2026-03-25 1450.2\n2026-03-28 1408.1",
      "this is the \"Amount\" column, added up from 1,200.",
    )
    from_0 = expected_table_words(
      "2026-02-25 0.2\n2026-03-02 50.2\n2026-03-02 -649.8\n2026-03-25 250.2\n2026-03-28 208.1",
      "this is the \"Amount\" column, added up from 0.",
    )
    expect words_after("", "{card}\nadd up from 1,200\nadd up\ncolumn amount")
      == "{amounts} {from_1200} {from_0} {amounts}"
  })
}

test "a total that's too long is refused, even if it's only on the way" with scenarios {
  with_tool(() => {
    before = "Date,Fee\n2026-01,5\n2026-02,-9\nadd up from -$2\nhouse 0\n"
    start = each("999,999,999,999,995", "-999999999999996", "1000000000000000")
    expect words_after(before, "add up from {start}\nusual")
      == "{cant_draw} {words_after(before, "usual")}"
    expect words_after(before, "add up from 999,999,999,999,994.9")
      .contains("the house is at 999,999,999,999,999.9,")
    expect words_after(before, "add up from here").starts_with(`"here" isn't a number`)
  })
}

const day_was_first = `i put the day first. say "month first" if that's wrong.`

test "i'm told that the day was put first, until i choose" with scenarios {
  with_tool(() => {
    saved = "Date;Saved\n01.03.2026;-40\n01.02.2026;100\n02.01.2026;30\n\n"
    expect words_after("", saved) == expected_table_words(
      "2026-01-02 30\n2026-02-01 100\n2026-03-01 -40",
      "this is the \"Saved\" column. {day_was_first}",
    )

    added = "this is the \"Saved\" column, added up from 0."
    by_day = "2026-01-02 30\n2026-02-01 130\n2026-03-01 90"
    by_month = expected_table_words("2026-01-02 100\n2026-01-03 60\n2026-02-01 90", added)
    expect words_after(saved, "add up\nmonth first\nhouse 100")
      == "{expected_table_words(by_day, "{added} {day_was_first}")} {by_month} {by_month}"
    expect words_after("{saved}add up\nmonth first\n", "day first")
      == expected_table_words(by_day, added)

    // My choice lasts until the next paste is drawn.
    chosen = "{saved}month first\n"
    expect words_after("{chosen}5\n\n", "column saved") == words_after(saved, "month first")
    expect words_after(chosen, saved) == words_after("", saved)
  })
}

test "what's refused keeps my table, my house and my dates" with scenarios {
  with_tool(() => {
    housed = "Date,Amount,Fee\n13/01/2026,5,1\n14/01/2026,-3,2\n02/02/2026,4,1\nhouse 0\n"
    refused = "month first\nadd up from 999,999,999,999,999\n"
      + "Date;Hours\n2026-01-01;7,5\n2026-01-02;6,5\n2026-01-03;8\n\n"
    expect words_after(housed, refused)
      == "{cant_draw} {cant_draw} i can't find a column of numbers in that, so i didn't draw it."
    expect words_after(housed + refused, "usual") == words_after(housed, "house 0")
    expect words_after(housed + refused, "column Fee") == expected_table_words(
      "2026-01-13 1\n2026-01-14 2\n2026-02-02 1",
      "this is the \"Fee\" column. {another} Amount.",
    )
  })
}

type Asks = List<(Ask, Request)> where it.size <= 5

// The page is the one for just these dates and numbers, and it ends with the table's captions.
fn Session.expect_view(self, text: Str, statement: Bank, wish: Wish) {
  rows = statement.drawn(wish) else panic("it can be drawn")
  drawing = @drawing else panic("there's a drawing")
  expect drawing.series.line == rows.map(row => row.1)
  expect drawing.series.names == rows.map(row => some(row.0))

  // Only an added number can be out of order, and no paste would be drawn like that.
  if not rows.map(row => row.0).is_sorted() {
    expect drawing.series.calendar is :undated
    expect drawing.trip == Trip.plan(drawing.series.line, rows[0].1)
    bare = plain_text(picture.page(drawing.series, drawing.trip, [], 80))
    expect text.starts_with(bare)
    expect unwrapped(text[bare.size..]) == "{statement.captions(wish)} {dates_unused}"
    return
  }

  plain = first_reply(rows.map(((date, number)) => "{date} {height.show(number)}"))
  expect text.starts_with(plain)
  expect unwrapped(text[plain.size..]) == statement.captions(wish)
}

fn expect_statement(statement: Bank, asks: [(Ask, Request)]) {
  var talk = under_way()
  first_page = reply(edit talk, statement.lines())
  var wish = statement.first_wish() else {
    expect first_page.starts_with(" i can't find a column") and talk == under_way()
    return
  }

  talk.expect_view(first_page, statement, wish)
  for (ask, request) in asks {
    // The house and the route may have changed since, but the captions stay.
    again = unwrapped(plain_text(talk.hear(request.words())))
    is_in_order = statement.drawn(wish)?.map(row => row.0).is_sorted() else panic("it's drawn")
    captions = statement.captions(wish) + if is_in_order { "" } else { " {dates_unused}" }
    expect again.ends_with(captions) == again.contains("i drew your")

    (before, (words, wanted)) = (copy talk, wish.after(ask))
    text = plain_text(talk.hear(words))
    if statement.drawn(wanted) is none {
      expect text.starts_with(" i can't draw that") and talk == before
    } else {
      wish = wanted
      talk.expect_view(text, statement, wish)
    }
  }
}

test "each row of my table is drawn on its own date or counted, whatever i ask for" (
  statement: Bank,
  asks: Asks,
) {
  expect_statement(statement, asks)
}

// Generated statements seldom have all of their columns drawable in both orders.
test "each row is drawn or counted after any three commands, when the dates tie" {
  more: List<Payment> = [
    Payment { halves: (:thirteen, :one), amounts: [4, 5, 6], flaw: :sound },
    Payment { halves: (:one, :thirteen), amounts: [7, -8, none], flaw: :sound },
    Payment { halves: (:two, :one), amounts: [-9, 0, none], flaw: :sound },
  ]
  kinds: List<Ask> = [
    :column(0),
    :column(1),
    :column(2),
    :add_up(3),
    :reread(true),
    :reread(false),
    :also(:one, 2),
    :also(:two, -5),
  ]
  asks = List.filled_by(3, _ => (each(kinds), Request.house_at(1)))
  expect_statement(Bank { export: :commas, first: (:one, [1, 2, 3]), more }, asks)
}
