// Lines that a terminal may have cut short.
import server/scenarios { becomes_true, start_command, write_file }
import ../main { with_tool }
import ../test_helpers/expected_words { not_numbers, one_left_out }
import ../test_helpers/program_runner { all_words, words_after, words_on_terminal }
import ../test_helpers/shared_inputs { two_fees }

const too_long = "that line is too long for a terminal, so i skipped it. put it in a file."

fn long_list() -> Text { List.filled_by(1000, at => "{5000 + at}").join(", ") }

test "a list that a terminal has cut short isn't drawn" with scenarios {
  with_tool(() => {
    cut = long_list()[..4095]
    expect words_on_terminal("1 4 1\n{cut}\n7 3 6\n\n")
      == "{too_long} {words_after("", "1 4 1 7 3 6")} {one_left_out}"

    drawn = "1 4 1 7 3 6\n\n"
    expect words_on_terminal("{drawn}{cut}\n\ntickets\n")
      == "{words_after("", drawn)} {too_long} {words_after(drawn, "tickets")}"
  })
}

test "a terminal's line of 4,094 bytes is drawn, and any line in a pipe or a file" with scenarios {
  with_tool(() => {
    expect words_on_terminal("{long_list()[..4094]}\n")
      .contains("683 numbers. the house is at 5,000, where you began. the pigeon is at 56.")

    write_file("long", long_list())
    process = if each(true, false) {
      start_command("long", has_terminal: true)
    } else {
      start_command("", piped_input: long_list().bytes, has_terminal: true)
    }

    expect becomes_true(1s, () => process.stdout().contains("i drew your 1,000 numbers"))
    expect all_words(long_list()).contains("the pigeon is at 5,999.")
  })
}

// Whatever it starts like, it's left out as any line that can't be read is.
test "no part of a line that a terminal may have cut is drawn or obeyed" with scenarios {
  with_tool(() => {
    (above, below) = each(
      ("", "7 3 6"),
      ("1 4 1\n", "7\nhouse 4"),
      ("1\n", "7,5"),
      ("Naps 2026\n", "7 3 6"),
      ("1 4 1 7 3 6\n\n", "tickets"),
      ("1 4 1 7 3 6\n\ncolumn a, b\n", "1 2"),
      ("Date,Fee\n", "2026-01,1\n2026-02,2"),
      ("Date,Fee\n2026-01,1\n", "2026-02,2\nadd up"),
    )
    front = each("5 6", "\u{feff}5 6", "{"é".repeat(2040)} 5", "2026-03,5", "also 5", "house 5")
    cut = front + " ".repeat(4095 - front.size)
    text = words_on_terminal("{above}{cut}\n{below}\n")
    expect text.count(too_long) == 1
    expect text.replace("{too_long} ", "")
      == words_after("", "{above}2..5\n{below}\n").replace("{not_numbers(["2..5"])} ", "")
  })
}

test "i'm told at once of a line that's too long, even in a table" with scenarios {
  with_tool(() => {
    process = start_command("", has_terminal: true)
    process.type_text(each("", "1 4 1\n", "Date,Fee\n", "Date,Fee\n2026-01,1\n"))
    process.type_text("{each(long_list(), "quit".pad_end(4095), "a,b".pad_end(4095))}\n")
    expect becomes_true(1s, () => process.stdout().contains(too_long))
    expect process.wait_for_exit(1s) is none
  })
}

test "words that are too long for a terminal don't spoil my next table" with scenarios {
  with_tool(() => {
    above = each("", "fewr\n", "fewr, please\n", "column 1, b\n") + "{"blah ".repeat(819)}\n"
    expect words_on_terminal(above + two_fees).ends_with("{too_long} {words_after("", two_fees)}")
    expect words_on_terminal("{above}1 2 3\n").ends_with(one_left_out)
  })
}
