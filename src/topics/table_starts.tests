// Where a table starts and ends, and which lines are its own.
import sim
import server/scenarios { write_file }
import ../main { with_tool }
import ../picture { Row }
import ../session { Session }
import ../test_helpers/expected_words {
  another, cant_draw, not_numbers, one_left_out, one_number_only, wont_guess,
}
import ../test_helpers/printed_text { plain_text }
import ../test_helpers/program_runner { all_words, exact_output, expected_table_words, words_after }
import ../test_helpers/session_driver { first_reply, reply, under_way }
import ../test_helpers/shared_inputs { Letters, bank_export, two_fees }
import ../test_helpers/statement_model { Bank }

test "headings with no table below them are still remarked on, first" with scenarios {
  with_tool(() => {
    remark = `"Wed" isn't a number, so i skipped that line. you can say "help".`
    below = each("", "\n1 2 3", "help", "7,9,5,8", "n/a\n2026-01,1,2")
    expect words_after("", "Mon,Tue,Wed\n{below}") == "{remark} {words_after("", below)}".trim()
  })
}

test "a date and the front of its number aren't a table's date" with scenarios {
  with_tool(() => {
    rest = each("", "-14 09:30")
    expect all_words("month,amount\n2026-01{rest} 1,200\n2026-02{rest} 1,350")
      .contains("the house is at 1,200,")
  })
}

test "a slip doesn't spoil my next table" with scenarios {
  with_tool(() => {
    paid = "Date,Out,In\n2026-01-01,40,\n2026-01-02,,900\n2026-01-03,25,\n"
    page = expected_table_words(
      "2026-01-01 40\n2026-01-03 25",
      "this is the \"Out\" column. {one_left_out}",
    )
    expect words_after("1 4 1 7 3 6\n\n", "fewr\n{paid}") == "{not_numbers(["fewr"])} {page}"

    bank = "{bank_export[..3].join("\n")}\n01/03/2026,RENT,700.00,,300.00\ncolumn Paid out\n"
    expect words_after("", "tikets\nfewr, please\n{bank}")
      == "{not_numbers(["tikets", "please"])} {words_after("", bank)}"
  })
}

test "words at the top of a file don't spoil its table" with scenarios {
  with_tool(() => {
    sleep =
      "Date\tSleep\tNaps\n2026-01-01\t7\t1\n2026-01-02\t5\t0\n2026-01-03\t\t2\n2026-01-04\t8\t1\n"
    write_file("plain", sleep)
    write_file("titled", "My sleep\n\n{sleep}")
    expect all_words("column naps", "titled")
      == "{not_numbers(["sleep"])} {all_words("column naps", "plain")}"
  })
}

test "a line with a digit above the headings stops a table, and so do empty cells" with scenarios {
  with_tool(() => {
    above = each("Savings 2026", "2..5", "Q1, please", "Q1, please\nfewr", "fewr\nhous 4", ",,")
    expect not all_words("{above}\n{two_fees}").contains("this is the")
  })
}

type Slip = List<Letters> where 1 <= it.size <= 6
type Slips = List<Slip> where 1 <= it.size <= 4

// No command starts with x. With a comma, a semicolon or a tab, it looks like headings.
fn slip_line(slip: Slip) -> Text {
  words = slip.map(letters => letters.map(letter => "{Char(letter)}").join(""))
  "x" + words.join(sim.one_of([" ", ", ", ",", ";", "\t", ": ", ",\""]))
}

// Like `reply`, for the lines of a FILE with an empty one after each.
fn Session.reply_to_file(edit self, lines: [Text]) -> Text {
  var rows = List<Row>()
  for line in lines {
    rows += @add_to_paste(line)
    rows += @add_to_paste("")
  }

  plain_text(rows + @end_paste())
}

test "a table is drawn the same with or without lines of only words above it" (
  statement: Bank,
  slips: Slips,
  is_file: Bool,
) {
  above = slips.map(slip => slip_line(slip))
  lines = above + statement.lines()
  var talk = under_way(), plain = under_way()
  text = if is_file { talk.reply_to_file(lines) } else { reply(edit talk, lines) }
  remarks = above.map(line => first_reply([line])).join("\n")
  expect text == "{remarks}\n{reply(edit plain, statement.lines())}"
  expect talk == plain
}

test "a file's empty lines aren't rows" with scenarios {
  with_tool(() => {
    write_file("fees", "\u{feff}\nDate,Fee\n \n2026-01,1\n\n2026-02,2\n\n")
    expect all_words("", "fees")
      == expected_table_words("2026-01 1\n2026-02 2", "this is the \"Fee\" column.")
  })
}

test "a blank row doesn't end a table with tabs, and isn't counted" with scenarios {
  with_tool(() => {
    above = "Date\tSleep\tNaps\n2026-01-01\t7\t1\n2026-01-02\t5\t0\n"
    below = "2026-01-03\t8\t2\n2026-01-04\t6\t1\n"
    page = expected_table_words(
      "2026-01-01 7\n2026-01-02 5\n2026-01-03 8\n2026-01-04 6",
      "this is the \"Sleep\" column. {another} Naps.",
    )
    expect words_after("", "{above}\t\t\n \t\n{below}\n1 3 2\n\t\n5 4 6\n")
      == "{page} {words_after("", "1 3 2\n\n5 4 6")}"
    expect exact_output("{above} \n{below}") == exact_output("{above}\n{below}")
  })
}

test "blank rows make no difference to a table with tabs" (statement: Bank) {
  lines = Bank { ..statement, export: :tabs }.lines()
  var gappy = copy lines
  for _ in 0..3 {
    gappy.insert(2 + Sim.below(gappy.size - 1), sim.one_of(["\t", " \t\t\t \t"]))
  }

  var talk = under_way(), plain = under_way()
  expect reply(edit talk, gappy) == reply(edit plain, lines) and talk == plain
}

test "a line of tabs still ends any other paste" with scenarios {
  with_tool(() => {
    above = each("Date,Fee\n2026-01,1", "Date;Fee\n2026-01;1", "Date\tFee", "Mon\t1\nTue\t2")
    below = "2026-02\t2\n2026-03\t3"
    expect exact_output("{above}\n{each("\t", " \t\t")}\n{below}")
      == exact_output("{above}\n\n{below}")
  })
}

test "a row that reads like a command is drawn or counted" with scenarios {
  with_tool(() => {
    shops = "Shop,Date,Fee\nColumn Cafe,2026-01,1\nColumn Cafe,soon,3\nColumn Cafe,2026-02,2\n"
    tabs =
      "Shop\tDate\tFee\nCafe\t2026-01\t1\n{each("House\t\t500", "Quit\t\t")}\nCafe\t2026-02\t2\n"
    expect words_after("", each(shops, tabs)) == expected_table_words(
      "2026-01 1\n2026-02 2",
      "this is the \"Fee\" column. i left out 1 line that i couldn't read.",
    )
  })
}

test "a row that starts with also is drawn or counted" with scenarios {
  with_tool(() => {
    bad_row = each("Also Cafe,soon,3", "Also Cafe,,3", "also 14,Mar 2026,n/a")
    shops = "Shop,Date,Fee\nAlso Cafe,2026-01,1\n{bad_row}\nALSO ,2026-02,2\nAlso 14,Mar 2026,3\n"
    expect words_after("", shops.replace(",", each(",", ";", "\t"))) == expected_table_words(
      "2026-01 1\n2026-02 2\n2026-03 3",
      "this is the \"Fee\" column. i left out 1 line that i couldn't read.",
    )
  })
}

test "a command with a comma still ends a table" with scenarios {
  with_tool(() => {
    fees = "Date,Fee,\"Tax, GBP\"\n2026-01,1,3\n2026-02,2,4\n"
    (order, caption) = each(("column Tax, GBP", "\"Tax, GBP\" column"), ("house 1,200", "legs"))
    expect words_after(fees, order).contains(caption)
    expect words_after(fees, order) == words_after("{fees}\n", order)
  })
}

test "also still ends a table, though it has the table's separator" with scenarios {
  with_tool(() => {
    fees = "Date,Fee\n2026-01,1\n2026-02,2\n".replace(",", each(",", ";", "\t"))
    words = each("5,300", "2026-04: $5,300.50", "March 12, 2026: 5", "2026-04;5", "Apr\t5", "7,5")
    expect words_after(fees, "also {words}") == words_after("{fees}\n", "also {words}")
    expect words_after(fees, "also {words}")
      .contains(if words == "7,5" { "only add" } else { "your 3" })
  })
}

test "headings that read like a command need a row below them" with scenarios {
  with_tool(() => {
    fees = "Column 1,Column 2\n2026-01,1\n2026-02,2\n\n"
    page = expected_table_words("2026-01 1\n2026-02 2", "this is the \"Column 2\" column.")
    expect words_after("", fees + fees) == "{page} {page}"

    below = each("", "usual", "1 2 3", "7\n7,5", fees)
    expect words_after(fees, "column Tax, GBP\n{below}")
      == "{cant_draw} {words_after(fees, below)}".trim()
  })
}

test "headings that start with also need a row below them" with scenarios {
  with_tool(() => {
    fees = "Also known as,Date,Fee\nBob,2026-01,1\nBob,2026-02,2\n\n"
    page = expected_table_words("2026-01 1\n2026-02 2", "this is the \"Fee\" column.")
    expect words_after("", fees + fees) == "{page} {page}"

    below = each("", "usual", "also 5", "1 2 3")
    expect words_after(fees, "also lots, please\n{below}")
      == "{one_number_only} {words_after(fees, below)}".trim()
  })
}

test "each line that isn't headings after all is answered, in order" with scenarios {
  with_tool(() => {
    shops =
      "Column 1,Column 2,Column 3\nColumn Cafe,2026-01,4\nAlso Cafe,2026-02,7\nShop,2026-03,2\n\n"
    expect words_after("", shops)
      == expected_table_words("2026-01 4\n2026-02 7\n2026-03 2", "this is the \"Column 3\" column.")
    expect exact_output("{shops}column Tax, GBP\nalso lots, please\nMon,Tue\n7\n7,5\ntickets\n")
      == exact_output(shops)
        + " {cant_draw}\n {one_number_only}\n {not_numbers(["Tue"])}\n"
        + wont_guess(3)
        + " he hasn't got any tickets.\n"
  })
}
