// Adding one more number with "also", to a plain paste and to a table.
import server/scenarios { write_file }
import ../main { with_tool }
import ../test_helpers/expected_words { another, cant_draw, dates_unused, one_number_only }
import ../test_helpers/program_runner { all_words, expected_table_words, words_after }

test "one more number is drawn as if i had pasted them all" with scenarios {
  with_tool(() => {
    expect words_after("1 4 1 7 3 6\n\n", "also 2") == words_after("", "1 4 1 7 3 6 2")

    months = "2026-01: 1,200\n2026-02: 1,900\n2026-03: 2,600\n2026-04: 3,400\n"
    (may, june) = ("2026-05: $800\n", "2026-06: 2,000\n")
    expect words_after("", "{months}also {may}also {june}")
      == words_after("", "{months}\n{months}{may}\n{months}{may}{june}")
  })
}

test "also is said in any case, and puts the house back" with scenarios {
  with_tool(() => {
    days = "2026-03-09: 80\n2026-03-05: 83\n2026-03-04: 78\n2026-03-01: 79\n"
    (next, last) = ("12 March 2026, 82.5\n", "2026-03-20 81\n")
    expect words_after("{days}\nhouse 81\n", "ALSO {next} Also\t{last}")
      == words_after("", "{next}{days}\n{last}{next}{days}")
  })
}

test "also keeps the count of lines left out, until the next paste" with scenarios {
  with_tool(() => {
    weeks = "week 1: 6\nweek 2: 9\nweek 3: 7h\nweek 4: 5\n"
    text = words_after("{weeks}\n", "also week 5: 8")
    expect text.ends_with("i left out 1 line that i couldn't read.")
    expect all_words("{weeks}week 5: 8").ends_with(text)
    expect words_after("{weeks}\nalso week 5: 8\n3 1 2\n\n", "also -1")
      == words_after("", "3 1 2 -1")
  })
}

test "also needs a drawing, and then exactly one number" with scenarios {
  with_tool(() => {
    nothing = "i haven't drawn anything yet. paste some numbers first."
    expect words_after("", "also 5\nalso lots") == "{nothing} {nothing}"

    housed = "1 4 1 7 3 6\n\nhouse 2\n"
    words = each("", " lots", " 7,5", " Mon 7h 30", " 1000000000000000", " 120,135,150,165,180,195")
    expect words_after(housed, "also{words}\ntickets")
      == "{one_number_only} {words_after(housed, "tickets")}"
  })
}

test "a month with no number isn't added as its year" with scenarios {
  with_tool(() => {
    months = "2026-01 900\n2026-02 400\n\n"
    expect words_after(months, "also Mar {each(2025..=2027)}") == one_number_only
    expect words_after(months, "also Mar 2028").contains("the pigeon is at 2,028.")
  })
}

test "an added number goes on the end whatever its date, and then i'm told" with scenarios {
  with_tool(() => {
    number = each("5", "2026-02 5", "2025-12 5", "2026-04-01 5")
    text = words_after("2026-03 9\n2026-01 1\n\n", "also {number}")
    expect text.contains("3 numbers. the house is at 1, where you began. the pigeon is at 5.")
    expect text.ends_with(dates_unused)
  })
}

test "in a file, or with no space after it, also is only a name" with scenarios {
  with_tool(() => {
    write_file("naps.txt", "first 3\nalso 1\nlast 4\n")
    expect words_after("", "also extra: 2", "naps.txt")
      == words_after("", "first 3\nalso: 1\nlast 4\nextra: 2")
    expect all_words("also: 1\nalsop 2\nalso,3").contains("i drew your 3 numbers")
  })
}

const accounts = "Date,In,Out\n2026-02,20,4\nsoon,1,1\n2026-01,10,3\n\n"

fn accounts_page(lines: Str, column: Str, adding: Str = "") -> Text {
  other = if column == "In" { "Out" } else { "In" }
  expected_table_words(
    lines,
    "this is the \"{column}\" column{adding}. {another} {other}. i left out 1 line that i couldn't read.",
  )
}

test "a number that's added to a table stays with its own column" with scenarios {
  with_tool(() => {
    paid_in = accounts_page("2026-01 10\n2026-02 20\n2026-03 5", "In")
    paid_out = accounts_page("2026-01 3\n2026-02 4", "Out")
    totals = accounts_page("2026-01 10\n2026-02 30\n2026-03 35", "In", ", added up from 0")
    expect words_after(accounts, "also 2026-03: 5\ncolumn out\ncolumn in\nmonth first\nadd up")
      == "{paid_in} {paid_out} {paid_in} {paid_in} {totals}"
    expect words_after("{accounts}also 5\n", accounts) == words_after("", accounts)
  })
}

test "a number that's added to a running total is a total" with scenarios {
  with_tool(() => {
    from_0 = accounts_page("2026-01 10\n2026-02 30\n2026-03 5", "In", ", added up from 0")
    from_1 = accounts_page("2026-01 11\n2026-02 31\n2026-03 5", "In", ", added up from 1")
    expect words_after("{accounts}add up\n", "also 2026-03: 5\nadd up from 1\ncolumn in\nadd up")
      == "{from_0} {from_1} {words_after("", accounts)} {from_0}"
  })
}

test "a column's totals include what was added to it, and then an added total" with scenarios {
  with_tool(() => {
    totals = "2026-01 10\n2026-02 30\n2026-03 35\n2026-04 10"
    expect words_after(
      "{accounts.trim()}\nalso 2026-03: 5\ncolumn out\ncolumn in\nadd up\n",
      "also 2026-04: 10",
    ) == accounts_page(totals, "In", ", added up from 0")
  })
}

test "an added number can make a total too long, and then it's kept" with scenarios {
  with_tool(() => {
    before = "{accounts}also 999,999,999,999,970\n"
    expect words_after(before, "add up\ncolumn in") == "{cant_draw} {words_after(before, "usual")}"
  })
}
