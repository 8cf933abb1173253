// Lines with several numbers: lists, grids, tight lists, and pairs that may really be one number.
import server/scenarios
import ../height
import ../main { with_tool }
import ../session { Session }
import ../test_helpers/expected_words { greeting, wont_guess }
import ../test_helpers/program_runner { all_words, exact_output }
import ../test_helpers/session_driver { drawn_from, reply, under_way }
import ../test_helpers/shared_inputs { Digit, staircase }

test "one line, or a line of three numbers, is still a list" with scenarios {
  with_tool(() => {
    expect all_words("1 4 1\n7 3\n6\n").contains("i drew your 6 numbers. the house is at 1,")
    expect all_words(each("7,5", "naps\n7 5\nn/a")).contains("your 2 numbers. the house is at 7,")
    expect all_words("1,200\n1,350").contains("your 2 numbers. the house is at 1,200,")
  })
}

test "three numbers on a line are a list, and so are two if no other line has any" {
  expect drawn_from("2019;7,5\n1 200,50") == "2,019 7 5 1 200 50"
  expect drawn_from("Jan 6,5\n7,5") == "7 5"
}

test "two numbers on a line aren't guessed at" with scenarios {
  with_tool(() => {
    expect exact_output("2026-01-01\t7,5\n2026-01-02\t6,5\n2026-01-03\t8\n")
      == greeting + wont_guess(1)
    expect exact_output("", "years.csv")
      == " \"count\" isn't a number, so i skipped that line. you can say \"help\".\n"
        + wont_guess(3)
        + greeting

    before = exact_output("{staircase}fewer")
    with_tickets = exact_output("{staircase}fewer\ntickets")
    expect exact_output("{staircase}fewer\n900\n1 200\n1 350\ntickets\n")
      == before + wont_guess(2) + with_tickets[before.size..]
  })
}

test "the line with two numbers is counted from the start of its own paste" with scenarios {
  with_tool(() => {
    earlier = each("", "\n\n", "1 2 3\n\n", "1 2\n3\n\n", "naps\n\n", "sample\n", "5\nhelp\n")
    expect exact_output("{earlier}hours\n7\nn/a\n,\n6,5\n8,5").ends_with(wont_guess(5))
    expect exact_output("{earlier}{"1\n".repeat(1200)}2 3").ends_with(wont_guess(1201))
  })
}

// The ways that people write one number on a line.
type Style =
  | bare
  | named
  | dated
  | thousands_comma
  | thousands_space
  | decimal_comma
  | dated_decimal_comma
  | year_and_comma
  | year_and_space

// Returns the line, and the number that its writer meant.
fn Style.write(self, n: Digit) -> (Text, Text) {
  match self {
    :bare => ("{n}", "{n}")
    :named => ("Monday {n}", "{n}")
    :dated => ("2026-01-01 {n}", "{n}")
    :thousands_comma => ("{n},200", "{n}200")
    :thousands_space => ("{n} 200", "{n}200")
    :decimal_comma => ("{n},5", "{n}.5")
    :dated_decimal_comma => ("2026-01-01\t{n},5", "{n}.5")
    :year_and_comma => ("2019,{n}", "{n}")
    :year_and_space => ("2019 {n}", "{n}")
  }
}

type Column = List<(Style, Digit)> where 2 <= it.size <= 6

test "a column is drawn as it was meant, or else i'm told and nothing changes" (
  column: Column,
  has_drawn: Bool,
) {
  var talk = if has_drawn { under_way() } else { Session(80) }
  before = copy talk
  written = column.map(((style, n)) => style.write(n))
  if reply(edit talk, written.map(pair => pair.0)).contains("i didn't draw these") {
    expect talk == before
  } else {
    expect talk.drawing?.series.line == written.map(pair => height.parse(pair.1))
  }
}

test "a tab in a list doesn't lose the numbers before it" with scenarios {
  with_tool(() => {
    expect all_words("1\t4\t1\t7\n3\t6").contains("i drew your 6 numbers")
    expect all_words("1 2 3\t4 5 6").contains("so i skipped")
  })
}

type GridWidth = Int where 3 <= it <= 6

test "a list that's wrapped into a grid is drawn whole" (
  first: [Digit; 3],
  more: List<Digit>,
  width: GridWidth,
) {
  numbers = first[..] + more
  var talk = Session(80)
  _ = reply(edit talk, numbers.chunks(width).map(row => row.map(n => "{n}").join("\t")))
  expect talk.drawing?.series.line == numbers.map(n => height.whole(i32(n)))
}

test "commas mark thousands, unless that leaves only one number" with scenarios {
  with_tool(() => {
    expect all_words("120,135,150").contains("your 3 numbers. the house is at 120,")
    expect all_words(each("[120,135,150]", "120,135,150,"))
      .contains("your 3 numbers. the house is at 120,")
    expect all_words("120,135,150\n99").contains("your 2 numbers. the house is at 120,135,150,")
    expect all_words(each("1,200", "1,000,000")).contains("your 1 number.")
  })
}

test "a long list with no spaces isn't skipped as one number" with scenarios {
  with_tool(() => {
    expect exact_output("120,135,150,165,180,195") == exact_output("120 135 150 165 180 195")
    expect exact_output("120,135,150,165,180,195,\n210,125\n")
      == exact_output("120 135 150 165 180 195 210 125")
    expect all_words("1,000,000,000,000,000").contains("has more digits than my crayon")
  })
}

type Hundreds = Int where 100 <= it <= 999

test "brackets or a last comma never change what a list comes to" (
  first: [Hundreds; 3],
  more: List<Hundreds>,
) {
  numbers = (first[..] + more).map(n => "{n}")
  list = numbers.join(each(",", ", "))
  var plain = Session(80), dressed = Session(80)
  expect reply(edit dressed, [each("[{list}]", "{list},", " [ {list} ],")])
    == reply(edit plain, [list])
}

test "a long tight list only makes lists of the tight lines below it, in its own paste" {
  long = each("95,135,150,165,180,195", "[95,135,150,165,180,195,")
  six = "95 135 150 165 180 195"
  expect drawn_from("210,125\n{long}\n7\n1,200\n210,125]") == "210,125 {six} 7 1 200 210 125"
  expect drawn_from("{long}\n1,000\n$1,200\nMon 1,200\n\"1,200\"")
    == "{six} 1,000 1,200 1,200 1,200"
  expect drawn_from("{long}\n\n210,125\n7") == "210,125 7"
}

test "a list that could never be one number leaves the thousands below it alone" {
  expect drawn_from("1,2,3,4,5,6\n1,200") == "1 2 3 4 5 6 1,200"
}

test "six groups are still too long with a zero in front, a name or quotes" {
  six = "120,135,150,165,180,195"
  line = each("1,000,000,000,000,000", "120,135,150,165,180,095", "naps: {six}", "\"{six}\"")
  expect drawn_from("{line}\n210,125\n7") == "210,125 7"
}
