// Runs the real main on a simulated machine. The tests here are of its input, files, options and
// terminal. Those of what it says about my numbers are in topics/, and use `with_tool` too.
import extra/tui
import server/scenarios { CommandResult, becomes_true, run_command, start_command, write_file }
import ./test_helpers/program_runner { all_words, exact_output }
import ./test_helpers/shared_inputs { staircase }

pub fn with_tool(scene: fn()) {
  files: List<(Str, [u8])> = [
    ("naps.csv", "day,hours\r\nMon,1\r\n\r\nTue,5\r\nWed,1\r\nThu,4"),
    ("years.csv", "year,count\n\n2019,50\n2020,25\n2021,18\n"),
    ("empty", ""),
  ]
  scenarios.run(main, autostart: false, files: files, scene)
}

test "a paste ends at an empty line, a command or the end of the input" with scenarios {
  with_tool(() => {
    expect all_words(each("1 5 1\n4", "1\n5\n1\n4\n\n", "1 5 1 4\nhelp"))
        .count("i drew your 4 numbers")
      == 1
    expect all_words("1 2\n\n3 4 5").contains("i drew your 3 numbers")
    expect not all_words("").contains("i drew")
    expect not all_words("quit\n1 2\n").contains("i drew")
  })
}

test "the program answers each line as it comes" with scenarios {
  with_tool(() => {
    process = start_command("")
    process.type_text("{staircase}\n")
    expect becomes_true(1s, () => process.stdout().contains("then he was home"))
    process.type_text("quit\n")
    expect process.wait_for_exit(1s) == 0
  })
}

test "a line that's left out is owned up to, under every picture" with scenarios {
  with_tool(() => {
    text = all_words("1\n2..5\nn/a\n1 2 x 3\n3\nhouse 2")
    expect text.contains(`"2..5" isn't a number`) and text.contains("mixed up")
    expect text.count("i left out 3 lines") == 2
    expect all_words(['1', '\n', 0xff, '\n', '2']).contains("i left out 1 line ")
  })
}

test "a sheet that was saved for an old Mac isn't one number" with scenarios {
  with_tool(() => {
    expect all_words("Mon,1\rTue,5\rWed,3").contains("i drew your 3 numbers")
  })
}

test "lines may end in LF, CR LF or CR, in a paste or in a file" with scenarios {
  with_tool(() => {
    text = each("day,hours\nMon,1\n\nTue,5\nn/a\nWed,3", "1\n\n\n2\n7,5\n", "1 4 1 3\nquit\n5 6\n")
    other = text.replace("\n", each("\r\n", "\r"))
    expect exact_output(other) == exact_output(text)

    write_file("ours", text)
    write_file("theirs", other)
    expect exact_output("", "theirs") == exact_output("", "ours")
  })
}

test "a file is one paste, and commands can follow it" with scenarios {
  with_tool(() => {
    text = all_words("house 2", "naps.csv")
    expect text.count("i drew your 4 numbers") == 2 and not text.contains("left out")
    expect all_words("", "empty").contains("paste some numbers")
    expect run_command("x")
      == CommandResult { exit_code: 2, stderr: "pigeon: \"x\": no such file or folder\n" }
    expect run_command("--width 5").exit_code == 2
  })
}

test "a missing file ends the program before it hears anything" with scenarios {
  with_tool(() => {
    expect run_command("missing.txt", input: "1 2 3\n")
      == CommandResult { exit_code: 2, stderr: "pigeon: \"missing.txt\": no such file or folder\n" }
  })
}

test "there's color on request, and none in a pipe" with scenarios {
  with_tool(() => {
    expect not all_words(staircase).has(0x1b)
    expect all_words(staircase, "--color").has(0x1b)
  })
}

// The grass runs the whole way across, but for a column at each side.
fn picture_width(output: Str) -> Int {
  rows = output.lines()
  ruler = rows.find_where(row => row.contains("╯")) else panic("the rides have brackets")
  rows[ruler - 1].size + 1
}

test "the picture is 80 wide in a pipe, or as wide as it's asked to be" with scenarios {
  with_tool(() => {
    expect picture_width(exact_output(staircase)) == 80
    width = each(60, 61, 150, 1000)
    expect picture_width(exact_output(staircase, "--width {width}")) == width
  })
}

fn without_colors(output: Str) -> Text {
  output.split(0x1b)
    .map(part => part.cut('m').1 else "")
    .join("")
    .lines()
    .map(row => row.trim_end())
    .join("\n")
}

test "a terminal's picture is in color and as wide as it is, from 60 to 120" with scenarios {
  with_tool(() => {
    (columns, width) = each((40, 60), (100, 100), (300, 120))
    process = start_command("", has_terminal: true)
    process.resize(columns, 50)
    process.type_text("{staircase}quit\n")
    expect process.wait_for_exit(1s) == 0 and process.stdout().has(0x1b)
    expect picture_width(without_colors(process.stdout())) == width
  })
}

test "with 16 colors, nothing in the sample is the color of its background" with scenarios {
  term = each("screen", "xterm", "linux")
  scenarios.run(main, autostart: false, settings: ["TERM={term}"], () => {
    process = start_command("", has_terminal: true)
    process.type_text("sample\nquit\n")
    expect process.wait_for_exit(1s) == 0

    var style = tui.Style {}
    output = process.stdout()
    expect output.contains("he took last March again")
    for run in output.split_text("\u{1b}[") {
      (codes, text) = run.cut('m')
      style = style.after_codes(codes)
      expect style.color != style.background or (text else "").is_blank()
    }
  })
}
