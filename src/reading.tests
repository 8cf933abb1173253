import ./height { whole }

fn plain(numbers: [i32]) -> List<Reading> { numbers.map(n => Reading { height: whole(n) }) }

fn called(name: Str, n: i32) -> List<Reading> { [Reading { height: whole(n), name }] }

test "a list can be written in many ways" {
  line = each("7 8 -6", "7,8,-6", " 7, 8, -6,", "[7, 8, -6]", "7;8;-6", "7\t8\t-6", "naps: 7 8 -6")
  expect read_line(line) == plain([7, 8, -6])
}

test "a comma before three digits marks thousands" {
  expect read_line("$1,200, $1,350 900") == plain([1200, 1350, 900])
  expect read_line("1200,1350") == plain([1200, 1350])
}

test "a number can have a name" {
  line = each("2026-03 1200", "2026-03,1200", `"2026-03","1,200"`, "2026-03: $1,200")
  expect read_line(line) == called("2026-03", 1200)
  expect read_line("2024\t5") == called("2024", 5)
  expect read_line("week 3: 5") == called("week 3", 5)
  expect read_line("Mar 2026,1200") == called("Mar 2026", 1200)
  expect read_line("March 3, 2026 7") == called("March 3 2026", 7)
  expect read_line(each(`"Mar",2026,1200`, "Mar;2026;1200", "Mar 2026,$1200"))
    == called("Mar 2026", 1200)
}

test "a number is never swallowed by a name" {
  expect read_line(
    each(
      "1 2 x 4",
      "week 3 5",
      "2026-03-01,5,6",
      "March 5 6 7",
      "May 7.5 8",
      "1 2 3\t4 5 6",
      "1, 2: 3, 4",
    )
  ) fails :unclear_name
}

// Each of these may also be a number that's lost. README.md's limits list them.
test "a name may be a month and a day, a word with digits, or whatever is before a colon or one tab" {
  expect read_line("Jan 1 200") == called("Jan 1", 200)
  expect read_line("Mar 14") == called("Mar", 14)
  expect read_line("7, 8, 9 avg: 8") == called("7, 8, 9 avg", 8)
  expect read_line("7h30 6") == called("7h30", 6)
  expect read_line("4\t5") == called("4", 5)
}

test "a comma after a month's only number may be a decimal comma" {
  expect read_line(
    each("Jan 7,5", "Mar,5,60", "Jan 5,5", `"Jan 7,5"`, "Jan 7,5%", "Jan 1899,50", "Jan 2100,50")
  ) fails :unclear_name
}

test "a comma isn't a decimal one after a year, before a point, or beside a mark" {
  year = each(1900, 2026, 2099)
  expect read_line("Jan {year},50") == called("Jan {year}", 50)
  expect read_line("13 Mar 1850,7") == called("13 Mar 1850", 7)
  expect read_line("13 Mar,7") == called("13 Mar", 7)
  expect read_line("Jan 1,200") == called("Jan", 1200)
  expect read_line("Mar 13,7.5") == [Reading { height: whole(15) / 2, name: "Mar 13" }]
  expect read_line("Mar 13,-7") == called("Mar 13", -7)
  expect read_line(
    each("Mar 13 7", "Mar 13, 7", "Mar 13 ,7", "Mar 13,,7", "Mar 13,$7", `"Mar 13",7`)
  ) == called("Mar 13", 7)
}

test "a number with a unit is only a name before a colon or a tab" {
  word = each("7h", "$2.5k", "-5KG", "3months", "7ч")
  expect read_line(
    each("{word} 6", "Mon {word},6", "Mon\t{word}\t6", "Mon\t{word} 6\t")
  ) fails :unclear_name
  expect read_line(word + each(": 6", "\t6", "\t6\t", "\t\t6")) == called(word, 6)
}

test "a place in order, a time of day or a quarter is a name" {
  name = each("1st", "2ND", "3rd", "Mar 4Th", "9AM", "9.30pm", "Q1", "2026Q1")
  expect read_line("{name} 6") == called(name, 6)
}

test "a word that may be one amount is quoted whole" {
  word = each("A$1,200", "Rs.1,200", "R$1.200,50", "~1,200.50", "Q1:12,300", "CHF\u{a0}1,200")
  line = each("{word}", "Jan {word}", "Mon,{word},", "\"Jan\",\"{word}\"", "Jan\t{word}\t")
  expect read_line(line) fails :bad_word(quoted, :not_a_number) and quoted == word
}

test "an amount's front is a name if more than a comma comes between the digits" {
  expect read_line("A$1" + each(", 200", " ,200", ",,200", ",$200", ";200", ": 200"))
    == called("A$1", 200)
}

test "digits after a letter, a space, a separator or a name's own marks are the name's" {
  name =
    each("Rs1", "день2", "v1.2", "Jan-26", "14/03/26", "day_4", "#6", "14.03.2026", "Mo 1.3.26")
  expect read_line(each("", "[", "|", ",") + "{name},200") == called(name, 200)
}

test "the digits of a time are the name's" {
  clock = each("9:30", "00:00", "23:59:59", "09:30:15.250", "09:30+01:00", "09:30:15+0100")
  name = each("{clock}", "Mon {clock}", "2026-03-14T{clock}", "{clock} -05:00")
  expect read_line("{name},200") == called(name, 200)
}

test "a colon alone doesn't make a time" {
  name = each(
    "2026-04:12",
    "24:12",
    "9:60",
    "9:3",
    "9:300",
    "009:30",
    "9:30:60",
    "T1:12",
    "9:12.5",
    "9:30:15.2:5",
  )
  expect read_line("{name},200") fails :bad_word(_, :not_a_number)
}

test "a word that may start a debt is only a name before a colon or a tab" {
  word = each("-R$", "−CHF", "–€", "-₩", "-руб", "-rent")
  line = each("{word} 6", "Mar {word},6", "Mar\t{word}\t6")
  expect read_line(line) fails :bad_word(quoted, :not_a_number) and quoted == word
  expect read_line(word + each(": 6", "\t6", "\t6\t", "\t\t6")) == called(word, 6)
  expect read_line("{word}:,6") == called("{word}:", 6)
}

test "a dash that can't start a debt is part of the name" {
  name = each("Mon -", "Mon –", "- rent", "-rent paid", "Mon --", "Mon ->", "check-in")
  expect read_line("{name} 5") == called(name, 5)
}

test "a line's other faults are remarked on before a split amount or a lost sign" {
  expect read_line(each("A$1,200,300", "7h A$1,200", "5 -R$ 200")) fails :unclear_name
  expect read_line("Jan: A$1,200") fails :bad_word("A$1", :not_a_number)
}

test "a date whose number is missing isn't drawn as its year" {
  expect read_line("Mar 2026,") fails :unclear_name
  expect read_line(each("2024\t", "Mar 2026\t", "2024: ")) fails :bad_word(_, :not_a_number)
}

test "the word that isn't a number is named" {
  expect read_line("7 8 9x") fails :bad_word("9x", :not_a_number)
  expect read_line("7:30") fails :bad_word("7:30", :not_a_number)
  expect read_line("12345678901234567 1") fails :bad_word("12345678901234567", :too_long)
}

test "a name can't send commands to the terminal" {
  expect read_line("a\u{1b}c 1") == called("a\u{fffd}c", 1)
}

test "a list reads back whole and in order" (heights: List<Height>) {
  expect read_line(heights.map(h => height.show(h)).join(", ")).map(r => r.height) == heights
}

test "no line makes the reader panic" (line: Text) {
  _ = read_line(line) catch _ { [] }
}
