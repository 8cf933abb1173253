// Dates outside a table: the order that they give, and dates with no number beside them.
import server/scenarios
import ../height
import ../main { with_tool }
import ../session { Session }
import ../test_helpers/expected_words { dates_unused }
import ../test_helpers/program_runner { all_words, exact_output }
import ../test_helpers/session_driver { reply }
import ../test_helpers/spreadsheet_generator { Spreadsheet }

test "a statement that starts with its newest month isn't drawn backward" with scenarios {
  with_tool(() => {
    text = all_words(each("2026-03 $ 400\n2026-02 $ 900", "\"2026-03\"\t400\n\"2026-02\"\t900"))
    expect text.contains("the house is at 900, where you began. the pigeon is at 400.")
  })
}

test "i'm told when my statement may be backward" with scenarios {
  with_tool(() => {
    text = exact_output("14/03/2026 4\n14/02/2026 7\nn/a\n14/01/2026 5\nhouse 6\n")
    expect text.contains("i drew your 3 numbers. the house is at 4,")
    expect text.count(" i left out 1 line that i couldn't read.\n {dates_unused}\n\n") == 2

    one_bad_date = "2026-03-01 4\n2026-02-30 7\n2026-01-01 5\n"
    expect all_words(one_bad_date).ends_with(dates_unused)
    expect all_words("{one_bad_date}\n2026-03-01 4\n2026-03-01 7\n")
      .ends_with("he is looking at you.")
  })
}

// Two names can only be seen to have the same date if they're of one kind.
type DateKind = day | month | day_first | impossible | no_date

// In each pattern, # stands for the month's number.
table DateStyle | kind: DateKind | pattern: Str {
  digits        | :day           | "2026-0#-01"
  slashes       | :day           | "2026/#/1"
  with_time     | :day           | "2026-0#-01 09:30"
  month         | :month         | "2026-0#"
  british       | :day_first     | "01/0#/2026"
  german        | :day_first     | "Mo. 1.#.2026"
  impossible    | :impossible    | "2026-0#-32"
  word          | :no_date       | "v1.#"
  unnamed       | :no_date       | ""
}

type Month = i32 where 1 <= it <= 3
type Statement = List<(Month, Bool)> where 1 <= it.size <= 5

// Each line's number is its month's, so date order is rising order.
fn expect_in_order_or_told(rows: [(Month, DateStyle)]) {
  var talk = Session(80)
  text = reply(edit talk, rows.map(((n, style)) => "{style.pattern.replace("#", "{n}")} {n}"))
  pasted = rows.map(row => height.whole(row.0))
  can_sort = rows.all(row => row.1 is :digits | :slashes) or rows.all(row => row.1 is :month)
  expect talk.drawing?.series.line == if can_sort { pasted.sorted() } else { pasted }

  has_date = rows.any(row => row.1.kind is not :no_date)
  has_one_date = rows.all(row => row.0 == rows[0].0 and row.1.kind == rows[0].1.kind)
  expect text.trim().ends_with(dates_unused) == (has_date and not has_one_date and not can_sort)
}

test "different dates are drawn in order, or else i'm told" (
  statement: Statement,
  usual: DateStyle,
  odd: DateStyle,
) {
  expect_in_order_or_told(
    statement.map(((month, is_odd)) => (month, if is_odd { odd } else { usual }))
  )
}

test "any two styles of date are drawn in order, or else i'm told" {
  expect_in_order_or_told([(2, each(DateStyle.all)), (each(1, 2), each(DateStyle.all))])
}

// The first two are pasted, and the others are added.
test "dates that i add are drawn in order, or else i'm told" {
  styles: List<DateStyle> = [:digits, :month, :british, :unnamed]
  (usual, last) = (each(styles), each(styles))
  rows: List<(Month, DateStyle)> = [
    (2, usual),
    (each(1, 2), usual),
    (each(1, 2, 3), usual),
    (each(2, 3), last),
  ]
  lines = rows.map(((n, style)) => "{style.pattern.replace("#", "{n}")} {n}")

  var talk = Session(80)
  _ = reply(edit talk, lines[..2] + ["also {lines[2]}"])
  text = reply(edit talk, ["also {lines[3]}"])
  series = talk.drawing?.series else panic("there's a drawing")
  expect series.line[2..] == rows[2..].map(row => height.whole(row.0))

  is_in_order = usual == last and usual is :digits | :month and series.line.is_sorted()
  has_one_date = usual == last and rows.all(row => row.0 == 2)
  has_date = usual is not :unnamed or last is not :unnamed
  expect (series.calendar is not :undated) == (is_in_order and not has_one_date)
  expect text.trim().ends_with(dates_unused) == (has_date and not has_one_date and not is_in_order)
}

test "a month with no number isn't drawn as its year" with scenarios {
  with_tool(() => {
    text = all_words(
      each(
        "\"Jan 2026\",\"900\"\n\"Feb 2026\",\"\"\n\"Mar 2026\",\"400\"",
        "Jan 2026;900\nFeb 2026;\nMar 2026;400",
        "Jan 2026 900\nFeb 2026\nMar 2026 400",
      )
    )
    expect text.contains("i drew your 2 numbers") and text.contains("i left out 1 line ")
  })
}

test "a bare date is only left out in another date's year, or next to it" with scenarios {
  with_tool(() => {
    year = each(2023..=2029)
    text = all_words("2026-01 900\n2026-02 400\nMar {year}\n")
    if year is 2025..=2027 {
      expect text.contains("i drew your 2 numbers") and text.contains("i left out 1 line ")
    } else {
      expect text.contains("i drew your 3 numbers") and not text.contains("left out")
      expect text.ends_with(dates_unused)
    }
  })
}

test "a named number that makes no date is kept among dates" with scenarios {
  with_tool(() => {
    line = each("guess 700", "guess 2026", "Mar 700", "Mar -2026", "Mar 2026.5", "2026: 3")
    expect all_words("2026-01 900\n{line}\n2026-02 400").contains("i drew your 3 numbers")
  })
}

fn expect_sheet(sheet: Spreadsheet) {
  var talk = Session(80)
  text = reply(edit talk, sheet.lines())

  // "Sep 14,5" may be one number, so it's skipped.
  is_unclear = sheet.saving is :commas and sheet.dating is :no_year
  clear = sheet.heights().filter(number => number < 0 or not is_unclear)
  if clear.is_empty() {
    expect not talk.has_drawn() and text.count("so i skipped") == sheet.cells().size
    return
  }

  drawing = talk.drawing else panic("there's a drawing")
  expect drawing.series.line == clear
  expect (drawing.series.calendar is :undated) == (sheet.dating is :no_year)

  // I'm told of each other row, though the first may pass for a title.
  expect drawing.left_out + text.count("part of your title") == sheet.cells().size - clear.size
}

test "a sheet's numbers are drawn and no others, however it was saved" (sheet: Spreadsheet) {
  // Nothing can tell "Mar 14" with no number from 14 in March.
  if sheet.saving is :spaces | :accounts and sheet.dating is :no_year { return }
  expect_sheet(sheet)
}

test "a sheet may have no row that's clear" {
  expect_sheet(Spreadsheet {
    saving: :commas,
    dating: :no_year,
    above: [],
    middle: [5, 7],
    below: [],
  })
}
