import ./test_helpers/diary_generator { Diary }
import ./test_helpers/small_series { series_of }

// Lists each number after its time.
fn timeline(text: Str) -> Text {
  series = series_of(text)
  List
    .filled_by(series.line.size, at => "{series.time(at)}:{height.show(series.line[at])}")
    .join(" ")
}

test "numbers without dates are evenly spaced, as they were pasted" {
  expect timeline("5 3\n9") == "0:5 1:3 2:9"
  expect timeline("Wed 5\nMon 3") == "0:5 1:3"
}

test "dates give the spacing" {
  expect timeline("2025-11 5\nDec 2025 3\n2026-03 9") == "0:5 1:3 4:9"
  expect timeline("2026-02-27 5\n1 March 2026 3\nMarch 4, 2026: 9\n2026/3/5 1") == "0:5 2:3 5:9 6:1"
  expect timeline("0001-01-01 5\n9999-12-31 3") == "0:5 3652058:3"
}

test "dates give the order" {
  expect timeline("2026-03 9\n2026-01 5\n2026-04 1") == "0:5 2:9 3:1"
  expect timeline("2026-01-02 3\n2026-01-02 2\n2026-01-01 1") == "0:1 1:2 1:3"
}

test "dates are only names unless every number has a clear one" {
  other = each("2026-02-30 3", "3", "2026-01 3", "1/2/2026 3", "2026-03-09 3")
  expect timeline("2026-03-09 5\n{other}") == "0:5 1:3"
}

test "a number with no name is counted" {
  series = series_of("Mon 5\n3")
  expect series.name(0) == "Mon" and series.name(1) == "number 2"
}

test "each name and date stays with its own number, however the lines are ordered" (diary: Diary) {
  (series, entries) = (diary.series(), diary.entries())
  expect series.line == entries.map(entry => entry.height)
  expect series.names == entries.map(entry => entry.name)
  for at, entry in entries { expect series.time(at) == entry.time }

  dates = entries.filter_map(entry => entry.date)
  expect series.calendar == match diary.naming {
    :days => Calendar.daily(dates)
    :months => :monthly(dates)
    :unnamed | :words | :some_words => :undated
  }
}

test "numbers that share a date keep their order, unless the paste ends earlier than it began" {
  expect timeline("2026-02 1\n2026-01 2\n2026-01 3\n2026-02 4") == "0:2 0:3 1:1 1:4"
  expect timeline("2026-02 1\n2026-03 2\n2026-03 3\n2026-01 4") == "0:4 1:1 2:3 2:2"
}

test "three runs of digits are a date that i'm told of, but two aren't" {
  name = each("14/03/2026", "3-14-26", "14.03.2026", "1/2-3", "Sat(14/03/2026)", "1.2.3.4")
  expect series_of("{name}: 4\n5").has_unused_dates
  other = each("14/03", "1..2.3", "1/2 3/4", "1-a-3-4", "9:30:15", "Mar 14")
  expect not series_of("{other}: 4\n5").has_unused_dates
}

test "one date is no news, however it's written" {
  expect not series_of("2026-03-01 4\n1 March 2026 7\n2026.3.1 5").has_unused_dates
  expect not series_of("2026-03 4\nMarch 2026 7").has_unused_dates
  expect not series_of("14/03/2026 4").has_unused_dates
  expect series_of("1/3/26 to 5/3/26: 4\n1/3/26 to 2/3/26: 7").has_unused_dates
}

test "more numbers are spaced by date, if that leaves them on the end" {
  (before, more, wanted) = each(
    ("2026-03 9\n2026-01 5", "2026-03 1", [0, 2, 2]),
    ("2026-01 9\n2026-01 5", "2026-04 1", [0, 0, 3]),
    ("2026-04 9\n2026-04 5", "2026-01 1", [0, 1, 2]),
    ("2026-01 5\n2026-09 5", "2026-04 5", [0, 1, 2]),
    ("2026-01 5\n2026-09 5", "9999-12 5", [0, 8, 95_687]),
  )
  (had, added) = (series_of(before), reading.read_line(more))
  series = had.followed_by(added)
  expect series.line == had.line + [added[0].height]
  expect [series.time(0), series.time(1), series.time(2)] == wanted
}
