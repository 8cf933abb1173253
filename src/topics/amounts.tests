// An amount is drawn with its sign and all of its digits, or else I'm told that it was left out.
import sim
import unicode
import server/scenarios
import ../height { Height }
import ../main { with_tool }
import ../session { Session }
import ../test_helpers/expected_words { not_numbers, one_number_only }
import ../test_helpers/printed_text { unwrapped }
import ../test_helpers/program_runner { all_words, exact_output, words_after }
import ../test_helpers/session_driver { reply }
import ../test_helpers/shared_inputs { Digit, Letters }
import ../test_helpers/spreadsheet_generator { Cents, Custom, Saving }

test "a piece of a number isn't drawn" with scenarios {
  with_tool(() => {
    text = all_words(
      each(
        "Jan;7,5\nFeb;6,5",
        "₹1,20,000\n₹1,35,500",
        "$1,200,$1,350,$900",
        "1\u{202f}200,50\n1\u{202f}350,25",
      )
    )
    expect text.contains("so i skipped") and not text.contains("i drew")
  })
}

// Either just these numbers are drawn, or I'm told what wasn't, and nothing else is.
fn expect_drawn_or_told(lines: [Text], meant: [Height]) {
  var talk = Session(80)
  text = unwrapped(reply(edit talk, lines))
  drawn = talk.drawing.map(drawing => copy drawing.series.line[..]) else []
  expect drawn.all(number => meant.has(number))
  expect drawn == meant or text.contains("so i skipped") or text.contains("i didn't draw these")
}

test "an amount in a cell of its own is never drawn in pieces" (
  amounts: [Cents; 2],
  custom: Custom,
  saving: Saving,
) {
  // Where nothing says that a cell has ended, "Jan 2026,50" and "Jan,1,200.50" begin with a date.
  may_be_dated = amounts[..].any(cents => match custom {
    :ungrouped => saving is :commas | :spaces | :accounts and 1900 <= cents / 100 <= 2099
    :english => saving is :commas and 1000 <= cents / 100 <= 99_999
    else => false
  })

  name = sim.one_of(if may_be_dated { ["2026-01", "Monday"] } else { ["Jan", "2026-01", "Monday"] })

  // Each is there twice, since "7,5" is a list if it's the only line that can be read.
  column = amounts[..] + amounts[..]
  cells = column.map(cents => custom.write(cents))
  meant: List<Height> = column.map(cents => height.whole(cents) / 100)
  expect_drawn_or_told(
    cells.map(cell => "{saving.before}{name}{saving.between}{cell}{saving.after}"),
    meant,
  )
  expect_drawn_or_told(cells, meant)
}

test "an amount in a list with no spaces is never drawn in pieces" (amounts: [Cents; 3]) {
  line = amounts[..].map(cents => "${Custom.english.write(cents)}").join(",")
  expect_drawn_or_told([line], amounts[..].map(cents => height.whole(cents) / 100))
}

const mixed_up = "that line has words and numbers mixed up, so i skipped it."

test "half of a number isn't drawn after a month" with scenarios {
  with_tool(() => {
    text = all_words("Jan 7,5\nFeb 1200,50\nMar,5,60\nApr 8\nMay 6.5\n")
    expect text.count(mixed_up) == 3 and text.contains("i drew your 2 numbers. the house is at 8,")
    expect text.ends_with("i left out 3 lines that i couldn't read.")
    expect all_words("Mar 2026,40\nFeb 2026,25\nJan 2026,30\n")
      == all_words("Jan 2026: 30\nFeb 2026: 25\nMar 2026: 40\n")
  })
}

test "an amount with a decimal comma is never drawn in pieces after its month" {
  name = each("Jan ", "march,", "rent for Sept., ", "Jan $ ")
  cents: i32 = each(5, 750, 3199, 12_050, 120_050, 189_999, 210_000)
  line = name + Custom.ungrouped.write(cents) + each("", "€", "%", " ;")
  expect_drawn_or_told([line, "7"], [height.whole(cents) / 100, height.whole(7)])
}

test "a number doesn't lose its thousands to its name" with scenarios {
  with_tool(() => {
    lines =
      "Jan 900\nFeb A$1,350\nMar:2,100\nApr –1,200\nMay R$1.200,50\n₩1,200\nJun $1,400\nJul 700"
    remarks = not_numbers(["A$1,350", "Mar:2,100", "–1,200", "R$1.200,50", "₩1,200"])
    page = words_after("", "Jan 900\nJun 1400\nJul 700")
    expect words_after("", lines) == "{remarks} {page} i left out 5 lines that i couldn't read."
  })
}

const four_months = "2026-01: 5,000\n2026-02: 5,400\n2026-03: 4,900\n2026-04: 5,200\n\nhouse 5100\n"

fn expect_not_added(words: Str) {
  expect words_after(four_months, "also {words}\ntickets")
    == "{one_number_only} {words_after(four_months, "tickets")}"
}

test "a number that i add doesn't lose its thousands to its name" with scenarios {
  with_tool(() => expect_not_added(each("2026-05:5,300", "2026-05:12,300", "~5,300", "US$5,300")))
}

test "a name may still end in digits or a time, before a comma" with scenarios {
  with_tool(() => {
    lines = "Q1,200\nweek2,350\nJan-26,500\n14/03/26,100\n14.03.2026,450\n#6,150\n"
      + "2026-03-14 09:30,250\n2026-04,300\n"
    expect exact_output(lines) == exact_output(lines.replace(",", ": "))
    expect all_words(lines).contains("i drew your 8 numbers. the house is at 200,")
  })
}

// Pasted or added, the line gives just this number, or else I'm told that it gave none.
fn expect_whole_or_left_out(line: Str, meant: Height) {
  others = [height.whole(7), height.whole(8)]
  var pasted = Session(80), added = Session(80)
  page = unwrapped(reply(edit pasted, ["7", "8", "{line}"]))
  if page.contains("so i skipped") {
    expect pasted.drawing?.series.line == others[..] and page.contains("i left out 1 line ")
  } else if page.starts_with("line 3 has two numbers") {
    // Only a decimal comma, as in "week 3: 1000,25", gets the whole paste refused.
    expect line.cut_last(',').1?.size == 2 and not pasted.has_drawn()
  } else {
    expect pasted.drawing?.series.line == others[..] + [meant]
  }

  is_refused = reply(edit added, ["7", "8", "also {line}"]).contains("i can only add one number")
  expect added.drawing?.series.line
    == if is_refused { copy others[..] } else { others[..] + [meant] }
}

type Thousands = i32 where 1000 <= it <= 2_000_000

test "an amount keeps all its digits after any mark, or else i'm told" (
  units: Thousands,
  custom: Custom,
  has_cents: Bool,
  odd_mark: Char,
) {
  // README.md's limits say that digits right after one of these may be a name's, as in "Q1,200".
  is_in_names = unicode.is_letter(odd_mark) or "0123456789.-/_#,".contains("{odd_mark}")
  usual_mark = sim.one_of(["$", "₩", "₽", "₿", "\u{fffd}", ":", "~", "≈", "=", "*", "(", "\u{a0}"])
  mark = if is_in_names or Sim.below(2) == 0 { "{usual_mark}" } else { "{odd_mark}" }
  name = sim.one_of(["Monday", "Monday ", "Monday,", "Monday;", "2026-04 ", "week 3: ", "Mon US"])
  style = if has_cents { custom } else { Custom.english }
  cents = units * 100 + if has_cents { 25 } else { 0 }
  amount = style.write(cents).trim_suffix(".00")
  meant = height.whole(if mark == "−" { -cents } else { cents }) / 100
  expect_whole_or_left_out("{name}{mark}{amount}", meant)
}

test "an amount after a minus sign or a dollar sign is whole, or else i'm told" {
  expect_whole_or_left_out("Monday −1,000", height.whole(-1000))
  expect_whole_or_left_out("week 3: $1000,25", height.whole(100_025) / 100)
}

test "an amount that's hard against its name's colon is whole, or else i'm told" {
  name = each("Jan", "Q1", "week2", "2026", "2026-04", "2026-04-09", "9.4.26", "day 45")
  units: i32 = each(1200, 12_300, 75_000, 123_456, 1_234_567)
  expect_whole_or_left_out("{name}:{Int(units).with_commas()}", height.whole(units))
}

test "my minutes aren't drawn as my sleep" with scenarios {
  with_tool(() => {
    text = all_words("1 4 1 7 3 6\n\nMon 7h 30\nTue 6h 45\n5k 7k 6\ntickets\n")
    expect text.count(mixed_up) == 3 and text.count("i drew your") == 1
    expect all_words("Mon 7h 30\nTue 8\nWed 6").ends_with("i left out 1 line that i couldn't read.")
    expect all_words("Mar 13 7\nMar 14, 5\nMar 15,9.5\n9AM 4\n1st 8\n5k: 6\n2026Q1 5\n")
      == all_words("Mar 13: 7\nMar 14: 5\nMar 15: 9.5\n9AM: 4\n1st: 8\n5k: 6\n2026Q1: 5\n")
  })
}

test "a number with a unit is never lost in a name" (
  amount: Height,
  letters: Letters,
  last: Digit,
) {
  ending = letters.map(letter => "{Char(letter)}").join("")
  unit = sim.one_of([ending, ending.upper_ascii()])
  word = sim.one_of(["", "$"]) + height.show(amount).replace(",", "") + unit
  name = sim.one_of(["{word}", "Mon {word}", "{word} run", "Mar 14 {word}", "{word} {word}"])
  line = name + sim.one_of([" ", ", ", ";", " | "]) + "{last}"

  var talk = Session(80)
  text = reply(edit talk, [line, "0"])
  is_unit = ending is not "st" | "nd" | "rd" | "th" | "am" | "pm"
  expect text.starts_with(" that line has words and numbers mixed up") == is_unit
  expect talk.drawing?.left_out == if is_unit { 1 } else { 0 }
}

test "a debt isn't drawn as savings" with scenarios {
  with_tool(() => {
    text = all_words("Jan -£ 500\nFeb £ 300\nMar £ 200")
    expect text.contains(`"-£" isn't a number`) and text.contains("i left out 1 line ")
  })
}

test "a number below zero is never drawn above it" {
  name = each("", "Monday ", "Mar 2026 ", "week 3: ", "2026-01\t", "Monday,")
  (minus, symbol, gap) = (each("-", "−"), each("$", "£", "€"), each("", " ", "\t"))
  sign = each(minus + symbol, symbol + minus, "−")
  expect_drawn_or_told(["{name}{sign}{gap}5", "7"], [height.whole(-5), height.whole(7)])
}

test "a debt in any currency isn't drawn as savings" with scenarios {
  with_tool(() => {
    lines = "Jan R$ 500\nFeb R$ 700\nMar -R$ 200\nApr –€ 50\n−CHF 1,200\n-rent: 300\nMon - 600"
    remarks = not_numbers(["-R$", "–€", "−CHF"])
    page = words_after("", "Jan R$: 500\nFeb R$: 700\n-rent: 300\nMon -: 600")
    expect words_after("", lines) == "{remarks} {page} i left out 3 lines that i couldn't read."
    expect_not_added("-CHF 200")
  })
}

// All that Unicode has. Its ranges are pairs of a first and a last code.
fn currency_signs() -> List<Text> {
  ranges = unicode.category_ranges("Sc") else panic("that's a category")
  codes = ranges.chunks(2)
    .list()
    .flat_map(pair => List.filled_by(pair[1] - pair[0] + 1, at => pair[0] + at))
  codes.map(code => "{Char.of(u32(code)) else panic("that's a character")}")
}

test "a debt keeps its sign in any currency, or else i'm told" (cents: Cents, letters: Letters) {
  (code, sign) = (letters.map(letter => "{Char(letter)}").join(""), sim.one_of(currency_signs()))
  currency =
    sim.one_of([sign, code, code.upper_ascii(), code + sign, sign + code, "zł", "руб.", "円"])
  name = sim.one_of(["", "Monday ", "Mar 2026 ", "week 3: ", "2026-01\t", "Monday,", "Monday;"])

  // A tab ends a name, unless there's another cell before it.
  gap = if name.has('\t') { "\t" } else { sim.one_of([" ", "  ", ", ", ";", " | "]) }
  amount = Custom.english.write(cents)
  for minus in ["-", "−", "–"] {
    expect_whole_or_left_out("{name}{minus}{currency}{gap}{amount}", -height.whole(cents) / 100)
    expect_whole_or_left_out("{name}{minus}{currency}{amount}", -height.whole(cents) / 100)
  }
}
