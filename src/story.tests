import ./test_helpers/small_series { series_of }

fn told(text: Str) -> Text {
  series = series_of(text)
  tell(series, Trip.plan(series.line, series.line[0]))
    .map(caption => match caption {
      :said(words) => words
      :bus(number, words, ticket) => "{number}. {words} ({ticket})"
    })
    .join("\n")
}

test "a ride is told by its month, with a ticket" {
  expect told("2026-02 9\n2026-03 2\n2026-09 9\n2027-01 12\n2027-02 20")
    .contains("he is looking at you")
  expect told("2026-02 9\n2026-03 2\n2026-04 12\n2027-01 1\n2027-02 2") == """
    i drew your 5 numbers. the house is at 9, where you began. the pigeon is at 2. he will not fly.
    1. he took last April again. he sat at the front and did the steering. (2 up to 9: got on at 2026-03, off before 2026-04)
    then he was home, with no changes. the light was still on. i drew the house twice so he can get in.
    """
}

fn month_span(from: Str, to: Str) -> Text {
  dates = [from, to, "2026-12"].map(text => YearMonth.parse(text) else panic("that's a month"))
  months(dates[0], dates[1], dates[2])
}

test "months are counted back from the last number" {
  expect month_span("2026-12", "2026-12") == "this December"
  expect month_span("2025-12", "2025-12") == "last December"
  expect month_span("2025-11", "2025-11") == "November 2025"
  expect month_span("2026-03", "2026-05") == "last March to May"
  expect month_span("2024-03", "2024-05") == "March to May 2024"
  expect month_span("2025-11", "2026-01") == "November 2025 to last January"
}

test "other rides are told by their days, their names or their shape" {
  expect told("2026-03-01 1\n2026-03-02 5\n2026-03-03 1\n2026-04-01 5")
    .contains("the start of last March")
  expect told("2026-03-01 1\n2026-03-30 5\n2026-04-02 1\n2026-05-01 4")
    .contains("a bit of last March to April")
  expect told("Mon 1\nTue 5\nWed 3\nThu 1\nFri 5").contains("he took Wed to Thu again")
  expect told("1 5 1 5").contains("the slide in the middle")
  expect told("1 6 1 2 3 4 5").contains("the hump near the start")
}

test "when he's stuck, it says where the buses stop" {
  expect told("1 5 3 4").contains("never went down from 3, so no bus does")
  expect told("1 5 3 4").contains(`"house 3"`)
  expect not told("3 2 1").contains(`"house`)
}

test "he may be home already" { expect told(each("4", "4 9 4")).contains("home already") }

test "a long trip is cut short, and says by how much" {
  text = told("0 1 0 2 1 3 2 4 3 5 4 6 5 7 6 8 7 9 8 9")
  expect text.contains("\n5. ") and text.contains("\nthen 3 more buses.") and text.contains("\n9. ")
  expect not text.contains("\n6. ") and text.contains("with 8 changes")
}
