// Titles such as "Savings 2026", whose year isn't one of my numbers.
import sim
import server/scenarios { write_file }
import ../main { with_tool }
import ../session { Session }
import ../test_helpers/expected_words { greeting, wont_guess }
import ../test_helpers/program_runner { all_words, exact_output }
import ../test_helpers/session_driver { reply }
import ../test_helpers/shared_inputs { Digit }

test "a title's year isn't drawn" with scenarios {
  with_tool(() => {
    months = "2026-01 900\n2026-02 1200\n2026-03 400\n2026-04 1100\n"
    remark = " i think 2026 is part of your title, so i didn't draw it.\n"
    without_title = exact_output("{months}house 400")
    expect exact_output("Savings 2026\n{months}house 400")
      == greeting + remark + without_title[greeting.size..]

    text = all_words("Savings 2026\n{months}")
    expect text.contains("i drew your 4 numbers. the house is at 900, where you began.")
    expect text.contains("last February to March") and text.contains("with no changes")
  })
}

test "a title's year isn't drawn from a sheet that was saved with commas" with scenarios {
  with_tool(() => {
    text = all_words("Savings 2026,\n2026-01,900\n2026-02,400")
    expect text.contains("i think 2026 is part of your title")
    expect text.contains("i drew your 2 numbers. the house is at 900,")
  })
}

type Year = Int where 1900 <= it <= 2099
type NamesBelowTitle = unnamed | days | months | days_and_months

// The dates repeat and are out of order.
fn NamesBelowTitle.write(self, numbers: [Digit]) -> List<Text> {
  numbers.map(n => match self {
    :unnamed => "{n}"
    :days => "{n} March 2026: {n}"
    :months => "2026-0{n} {n}"
    :days_and_months => if n > 4 { "2026-0{n} {n}" } else { "2026-01-0{n} {n}" }
  })
}

type Numbers = List<Digit> where 2 <= it.size <= 5

// The page is the same as with no title, but for one remark above the picture.
fn expect_title(above: [Text], title: Str, year: Year, below: [Text]) {
  var titled = Session(80), untitled = Session(80)
  for line in above + ["{title}"] + below { _ = titled.hear(line) }
  for line in above + below { _ = untitled.hear(line) }
  expect reply(edit titled, [])
    == " i think {year} is part of your title, so i didn't draw it.\n{reply(edit untitled, [])}"
  expect titled == untitled
}

test "a title is set aside when a sheet saves it in a cell" (
  year: Year,
  names: NamesBelowTitle,
  numbers: Numbers,
) {
  cell = each("Savings {year}", "\"Savings {year}\"")
  empty_cells = each("", ",", ",,", ";", ",\"\"", ";\"\"")
  expect_title([], cell + empty_cells, year, names.write(numbers))
}

test "a file may have a title over a grid, with lines that end in CR" with scenarios {
  with_tool(() => {
    write_file("grid.txt", "Naps 2026\r1\t4\t1\t7\r\r3\t6\r")
    expect exact_output("", "grid.txt")
      == " i think 2026 is part of your title, so i didn't draw it.\n"
        + exact_output("1 4 1 7 3 6").trim_prefix(greeting)
  })
}

test "a list of one line may have a title" {
  expect_title([], "Naps 1900", 1900, [each("7 5", "7,5", "7 5 8", "naps: 7 5", "120,135,150")])
}

// Lines that give no number.
table Clutter | line: Str {
  heading     | "month,amount"
  smudge      | "2..5"
  commas      | ",,"
}

type Clutters = List<Clutter> where it.size <= 2

fn clutter_lines(clutters: [Clutter]) -> List<Text> { clutters.map(clutter => "{clutter.line}") }

test "a title changes nothing that's drawn" (
  year: Year,
  names: NamesBelowTitle,
  numbers: Numbers,
  above: Clutters,
  between: Clutters,
  after: Clutters,
) {
  title = sim.one_of(["Savings {year}", " my naps,  {year} ", "March {year}"])
  below = clutter_lines(between) + names.write(numbers) + clutter_lines(after)
  expect_title(clutter_lines(above), title, year, below)
}

test "a title's line is counted in a refusal, which has no remark on it" with scenarios {
  with_tool(() => {
    expect exact_output("Naps 2026\n8\n7,5") == greeting + wont_guess(3)
  })
}

test "a first number that only looks like a year is drawn" with scenarios {
  with_tool(() => {
    expect all_words("Jan 2000\nFeb 1900\nMar 2080\nApr 2050\n")
      .contains("i drew your 4 numbers. the house is at 2,000, where you began.")
    expect all_words("Savings 2026\n5").contains("i drew your 2 numbers. the house is at 2,026,")
  })
}

// The first line's number is drawn, and the heading after it may have been a number too.
fn expect_no_title(first: Str, below: [Text]) {
  var talk = Session(80)
  text = reply(edit talk, ["{first}", "n/a"] + below)
  expect not text.contains("title") and text.contains("i left out 1 line")
  expect text.contains("i drew your {1 + below.size} numbers")
}

test "a line that isn't written like a title is a number" {
  first = each(
    "2026",
    ", 2026",
    "Savings 1899",
    "Savings 2100",
    "Savings 02026",
    "Savings 2,026",
    "Savings $2026",
    "Savings +2026",
    "Savings 2026.0",
    "Savings 2026%",
    "Savings,2026",
    "Savings: 2026",
    "Savings :  2026",
    "Savings\t2026",
    "Savings \t 2026",
    "Savings\t\t 2026",
    "2025-12 2026",
    "2025-12-31 2026",
    "Dec 2025 2026",
    "31 December 2025 2026",
  )
  expect_no_title(first, each(NamesBelowTitle.all).write([3, 5]))
}

test "a title needs two numbers after it, with no names or else all with dates" {
  below = each("5", "2026-01 5", "Jan 9\nFeb 5", "2026-01 9\n5", "9\nFeb 5", "2026-01 9\n2026-13 5")
  expect_no_title("Savings 2026", below.lines().map(line => "{line}"))
}

test "a list that ends in a year isn't a title" {
  var talk = Session(80)
  expect reply(edit talk, ["1 2 2026", "3", "5"]).contains("i drew your 5 numbers")
}
