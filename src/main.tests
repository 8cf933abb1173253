// These tests run the real main on a simulated machine.
import extra/tui
import server/scenarios { CommandResult, becomes_true, run_command, start_command, write_file }
import ./test_helpers/expected_words { not_numbers, one_left_out }
import ./test_helpers/program_runner { all_words, exact_output, words_after, words_on_terminal }
import ./test_helpers/shared_inputs { staircase, two_fees }

pub fn with_tool(scene: fn()) {
  files: List<(Str, [u8])> = [
    ("naps.csv", "day,hours\r\nMon,1\r\n\r\nTue,5\r\nWed,1\r\nThu,4"),
    ("years.csv", "year,count\n\n2019,50\n2020,25\n2021,18\n"),
    ("empty", ""),
  ]
  scenarios.run(main, autostart: false, files: files, scene)
}

test "a paste ends at an empty line, a command or the end of the input" with scenarios {
  with_tool(() => {
    expect all_words(each("1 5 1\n4", "1\n5\n1\n4\n\n", "1 5 1 4\nhelp"))
        .count("i drew your 4 numbers")
      == 1
    expect all_words("1 2\n\n3 4 5").contains("i drew your 3 numbers")
    expect not all_words("").contains("i drew")
    expect not all_words("quit\n1 2\n").contains("i drew")
  })
}

test "a sheet that was saved for an old Mac isn't one number" with scenarios {
  with_tool(() => {
    expect all_words("Mon,1\rTue,5\rWed,3").contains("i drew your 3 numbers")
  })
}

test "lines may end in LF, CR LF or CR, in a paste or in a file" with scenarios {
  with_tool(() => {
    text = each("day,hours\nMon,1\n\nTue,5\nn/a\nWed,3", "1\n\n\n2\n7,5\n", "1 4 1 3\nquit\n5 6\n")
    other = text.replace("\n", each("\r\n", "\r"))
    expect exact_output(other) == exact_output(text)

    write_file("ours", text)
    write_file("theirs", other)
    expect exact_output("", "theirs") == exact_output("", "ours")
  })
}

test "the house can be moved and put back" with scenarios {
  with_tool(() => {
    expect all_words("1 5 3 4\nMove the house to 3.5").contains("4 down to 3.5:")
    expect all_words("1 5 3 4\nhouse 3.5\nhouse").count("the house is at 1,") == 2
    expect all_words("1 5 3 4\nhouse up").contains(`"up" isn't a number`)
  })
}

test "there are other ways to ask for the house" with scenarios {
  with_tool(() => {
    expect exact_output("1 4 1 7 3 6\n\nhouse at 4\nput the house at 3\n")
      == exact_output("1 4 1 7 3 6\n\nhouse 4\nhouse 3\n")

    (words, before) = (each("house at", "Put the house at"), each("", "1 4 1 7 3 6\n"))
    place = each("4", "-$1,200.5", "up")
    expect exact_output("{before}{words} {place}") == exact_output("{before}house {place}")
  })
}

test "a slip doesn't wipe my drawing" with scenarios {
  with_tool(() => {
    before = exact_output("1 4 1 7 3 6\n\n")
    with_tickets = exact_output("1 4 1 7 3 6\n\ntickets\n")
    remark = " that's only one number, so i kept the old picture. you can say \"help\".\n"
    expect exact_output("1 4 1 7 3 6\n\nhous 4\ntickets\n")
      == before + remark + with_tickets[before.size..]
  })
}

test "he takes fewer buses until he can't, and can go back" with scenarios {
  with_tool(() => {
    text = all_words("{staircase}fewer\nfewer changes\nfewer\nusual")
    expect text.count("with 2 changes") == 2 and text.count("with 1 change.") == 1
    expect text.contains("with no changes") and text.contains("it's only one bus")
    expect all_words("1 4 1 7 3 6\nfewer").contains("can't do it with fewer than 1 change.")
    expect all_words("1 2\nfewer").contains("no buses home at all")
    expect all_words("1 1\nfewer").contains("he isn't taking any buses")
  })
}

test "tickets lists every bus" with scenarios {
  with_tool(() => {
    expect all_words("0 1 0 2 1 3 2 4 3 5 4 6 5 7 6 8 7 9 8 9\ntickets").count("4 down to 3:") == 1
    expect all_words("1 2\ntickets").contains("hasn't got any tickets")
  })
}

test "the samples show a trip, fewer changes and a wait" with scenarios {
  with_tool(() => {
    savings = all_words("sample\nfewer")
    expect savings.contains("he took last March again. he was the only one on it.")
    expect savings.contains("with 3 changes") and savings.contains("with 2 changes")
    expect all_words("sample sleep").contains("then he was home")
    expect all_words("sample tall").contains("he is looking at you")
    expect not all_words("sample\nsample sleep\nsample tall").contains("skipped")
  })
}

test "a command needs a drawing" with scenarios {
  with_tool(() => {
    expect all_words(each("fewer", "house 3", "usual", "tickets"))
      .contains("haven't drawn anything")
  })
}

test "a line that's left out is owned up to, under every picture" with scenarios {
  with_tool(() => {
    text = all_words("1\n2..5\nn/a\n1 2 x 3\n3\nhouse 2")
    expect text.contains(`"2..5" isn't a number`) and text.contains("mixed up")
    expect text.count("i left out 3 lines") == 2
    expect all_words(['1', '\n', 0xff, '\n', '2']).contains("i left out 1 line ")
  })
}

test "a file is one paste, and commands can follow it" with scenarios {
  with_tool(() => {
    text = all_words("house 2", "naps.csv")
    expect text.count("i drew your 4 numbers") == 2 and not text.contains("left out")
    expect all_words("", "empty").contains("paste some numbers")
    expect run_command("x")
      == CommandResult { exit_code: 2, stderr: "pigeon: \"x\": no such file or folder\n" }
    expect run_command("--width 5").exit_code == 2
  })
}

test "there's color on request, and none in a pipe" with scenarios {
  with_tool(() => {
    expect not all_words(staircase).has(0x1b)
    expect all_words(staircase, "--color").has(0x1b)
  })
}

// The grass runs the whole way across, but for a column at each side.
fn picture_width(output: Str) -> Int {
  rows = output.lines()
  ruler = rows.find_where(row => row.contains("╯")) else panic("the rides have brackets")
  rows[ruler - 1].size + 1
}

test "the picture is 80 wide in a pipe, or as wide as it's asked to be" with scenarios {
  with_tool(() => {
    expect picture_width(exact_output(staircase)) == 80
    width = each(60, 61, 150, 1000)
    expect picture_width(exact_output(staircase, "--width {width}")) == width
  })
}

test "a terminal's picture is in color and as wide as it is, from 60 to 120" with scenarios {
  with_tool(() => {
    (columns, width) = each((40, 60), (100, 100), (300, 120))
    process = start_command("", has_terminal: true)
    process.resize(columns, 50)
    process.type_text("{staircase}quit\n")
    expect process.wait_for_exit(1s) == 0 and process.stdout().has(0x1b)
    expect picture_width(without_colors(process.stdout())) == width
  })
}

fn without_colors(output: Str) -> Text {
  output.split(0x1b)
    .map(part => part.cut('m').1 else "")
    .join("")
    .lines()
    .map(row => row.trim_end())
    .join("\n")
}

test "the program answers each line as it comes" with scenarios {
  with_tool(() => {
    process = start_command("")
    process.type_text("{staircase}\n")
    expect becomes_true(1s, () => process.stdout().contains("then he was home"))
    process.type_text("quit\n")
    expect process.wait_for_exit(1s) == 0
  })
}

test "help lists a table's commands, and fits the narrowest picture" with scenarios {
  with_tool(() => {
    text = exact_output("help", "--width 60")
    expect text.contains(each("column ", "add up from", "day first", "month first"))
    expect text.lines().all(line => line.size <= 60)
  })
}

test "help lists also" with scenarios {
  with_tool(() => { expect all_words("help").contains("also 2026-04: 50") })
}

const too_long = "that line is too long for a terminal, so i skipped it. put it in a file."

fn long_list() -> Text { List.filled_by(1000, at => "{5000 + at}").join(", ") }

test "a list that a terminal has cut short isn't drawn" with scenarios {
  with_tool(() => {
    cut = long_list()[..4095]
    expect words_on_terminal("1 4 1\n{cut}\n7 3 6\n\n")
      == "{too_long} {words_after("", "1 4 1 7 3 6")} {one_left_out}"

    drawn = "1 4 1 7 3 6\n\n"
    expect words_on_terminal("{drawn}{cut}\n\ntickets\n")
      == "{words_after("", drawn)} {too_long} {words_after(drawn, "tickets")}"
  })
}

test "a terminal's line of 4,094 bytes is drawn, and any line in a pipe or a file" with scenarios {
  with_tool(() => {
    expect words_on_terminal("{long_list()[..4094]}\n")
      .contains("683 numbers. the house is at 5,000, where you began. the pigeon is at 56.")

    write_file("long", long_list())
    process = if each(true, false) {
      start_command("long", has_terminal: true)
    } else {
      start_command("", piped_input: long_list().bytes, has_terminal: true)
    }

    expect becomes_true(1s, () => process.stdout().contains("i drew your 1,000 numbers"))
    expect all_words(long_list()).contains("the pigeon is at 5,999.")
  })
}

// Whatever it starts like, it's left out as any line that can't be read is.
test "no part of a line that a terminal may have cut is drawn or obeyed" with scenarios {
  with_tool(() => {
    (above, below) = each(
      ("", "7 3 6"),
      ("1 4 1\n", "7\nhouse 4"),
      ("1\n", "7,5"),
      ("Naps 2026\n", "7 3 6"),
      ("1 4 1 7 3 6\n\n", "tickets"),
      ("1 4 1 7 3 6\n\ncolumn a, b\n", "1 2"),
      ("Date,Fee\n", "2026-01,1\n2026-02,2"),
      ("Date,Fee\n2026-01,1\n", "2026-02,2\nadd up"),
    )
    front = each("5 6", "\u{feff}5 6", "{"é".repeat(2040)} 5", "2026-03,5", "also 5", "house 5")
    cut = front + " ".repeat(4095 - front.size)
    text = words_on_terminal("{above}{cut}\n{below}\n")
    expect text.count(too_long) == 1
    expect text.replace("{too_long} ", "")
      == words_after("", "{above}2..5\n{below}\n").replace("{not_numbers(["2..5"])} ", "")
  })
}

test "i'm told at once of a line that's too long, even in a table" with scenarios {
  with_tool(() => {
    process = start_command("", has_terminal: true)
    process.type_text(each("", "1 4 1\n", "Date,Fee\n", "Date,Fee\n2026-01,1\n"))
    process.type_text("{each(long_list(), "quit".pad_end(4095), "a,b".pad_end(4095))}\n")
    expect becomes_true(1s, () => process.stdout().contains(too_long))
    expect process.wait_for_exit(1s) is none
  })
}

test "with 16 colors, nothing in the sample is the color of its background" with scenarios {
  term = each("screen", "xterm", "linux")
  scenarios.run(main, autostart: false, settings: ["TERM={term}"], () => {
    process = start_command("", has_terminal: true)
    process.type_text("sample\nquit\n")
    expect process.wait_for_exit(1s) == 0

    var style = tui.Style {}
    output = process.stdout()
    expect output.contains("he took last March again")
    for run in output.split_text("\u{1b}[") {
      (codes, text) = run.cut('m')
      style = style.after_codes(codes)
      expect style.color != style.background or (text else "").is_blank()
    }
  })
}

test "words that are too long for a terminal don't spoil my next table" with scenarios {
  with_tool(() => {
    above = each("", "fewr\n", "fewr, please\n", "column 1, b\n") + "{"blah ".repeat(819)}\n"
    expect words_on_terminal(above + two_fees).ends_with("{too_long} {words_after("", two_fees)}")
    expect words_on_terminal("{above}1 2 3\n").ends_with(one_left_out)
  })
}

test "usual undoes fewer on the sample, and nothing is heard after quit" with scenarios {
  with_tool(() => {
    about = "this is somebody's savings. last March the boiler broke."
    expect words_after("help\n", "fewer")
      == "i haven't drawn anything yet. paste some numbers first."

    before = "help\nfewer\nsample\n"
    expect words_after(before, "fewer changes please")
      .contains("2. then he took November 2024 to May 2025 again. he paid with a crumb.")
    expect "{about} {words_after("{before}fewer changes please\n", "usual\nquit\n1 2 3\n")}"
      == "{words_after("", "sample")} bye. the pigeon says nothing."
  })
}

test "i'm told why a trip of no buses or one can't have fewer" with scenarios {
  with_tool(() => {
    (stuck, one_bus) = ("1 5 3 4\n", "1 5 3 4\nfewer\ntickets\nmove the house to 3\n")
    expect words_after(stuck, "fewer\ntickets", "--width 60")
      == "there are no buses home at all. he is still looking at you. he hasn't got any tickets."
    expect all_words(one_bus, "--width 60").contains("4 down to 3: got on before number 2, off at")
    expect words_after(one_bus, "fewer", "--width 60")
      == "it's only one bus. he doesn't change at all."
    expect words_after("{one_bus}fewer\n", "house 4", "--width 60")
      .ends_with("he is home already. he just likes the bus stop.")
  })
}

test "a trip of nine buses has six captions and nine tickets" with scenarios {
  with_tool(() => {
    zigzag = "0 1 0 2 1 3 2 4 3 5 4 6 5 7 6 8 7 9 8 9\n"
    page = all_words(zigzag)
    expect page.count("he took") == 6
    expect page.contains(`then 3 more buses. my hand hurts. say "tickets" to see them all. 9. then`)

    text = words_after(zigzag, "tickets\nfewer")
    expect text.count("he took") == 9
    expect text.ends_with("i tried all the ways. he can't do it with fewer than 8 changes.")
  })
}

test "a missing file ends the program before it hears anything" with scenarios {
  with_tool(() => {
    expect run_command("missing.txt", input: "1 2 3\n")
      == CommandResult { exit_code: 2, stderr: "pigeon: \"missing.txt\": no such file or folder\n" }
  })
}
