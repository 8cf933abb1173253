import ./height { show }

fn table_in(text: Str) -> Table? {
  lines = text.lines()
  var found = try Table.start(lines[0], lines[1])
  for line in lines[2..] { found.add(line) }
  found
}

fn table_of(text: Str) -> Table { table_in(text) else panic("that's a table") }

// The column that's drawn first, as it was pasted.
fn first_readings(text: Str) -> Text? {
  found = table_of(text)
  readings = found.readings(try found.first_column(), found.likelier_order())
  readings.map(each => "{each.name else "?"} {show(each.height)}").join(", ")
}

test "a table has two headings, and then as many cells with a date among them" {
  expect table_in(each("a,b\n2026-03,", "a,b,,\nx,14/03/2026,,", ";a;b\n1;Mar 2026;x")) is not none
}

test "a paste with no headings, or no date below them, isn't a table" {
  first = each("a", "a,", ",a", "a,\"b", "a,5", "a,(5)", "a,1234567890123456", "03/14/2026,a")
  expect table_in("{first}\n2026-03,5") is none

  second = each("2026-03", "2026-03,5,6", "Mon,5", "31/02/2026,5", "2026-03,\"5", "2026-03;5")
  expect table_in("a,b\n{second}") is none
  expect table_in("March 14, 2026 6.5\nMarch 15, 2026 7") is none
}

test "the second line's first date marks the date column" {
  expect first_readings("a,b,c,d\nx,2026-01,2025-01,1\n2024-01,2026-02,2025-02,2")
    == "2026-01 1, 2026-02 2"
}

test "the dates are read in the order that makes more of them real" {
  expect first_readings("a,b\n01/02/2026,1\n01/13/2026,2\n01/14/2026,\n13/01/2026,3")
    == "2026-01-02 1, 2026-01-13 2"
  expect first_readings("a,b\n01/02/2026,1\n01/13/2026,2\n13/01/2026,3")
    == "2026-02-01 1, 2026-01-13 3"
}

test "only real dates with their year last can tie" {
  expect table_of("a,b\n2026-03-14,1\n{each("01/02/2026,2", "13/01/2026,2\n01/13/2026,")}")
    .has_tie()
  expect not table_of("a,b\n2026-01-02,1\n{each("", "31/31/2026,2", "13/01/2026,2")}").has_tie()
}

test "a row that can't be read is kept, but gives no number" {
  row = each("2026-02,5", "2026-02,5,x,y", "2026-02,5,\"x", "2026-13,5,x", "2026-02,,5", ",,")
  text = "a,b,c\n2026-01,1,\n{row}\n2026-03,(3),x,,"
  expect first_readings(text) == "2026-01 1, 2026-03 -3" and table_of(text).rows.size == 3
}

test "a balance is drawn first, if it can be" {
  rows = "2026-01,1,2,3,4,5\n2026-02,1,2,,4,5"
  expect table_of("a,,b,balance,My BALANCES,balance\n{rows}").first_column() == 4
  expect table_of("a,,b,balance,c,d\n{rows}").first_column() == 2
  expect table_of("a,,b,balance,c,d\n{rows}").drawable(:day_first) == [2, 4, 5]
  expect table_of("a,b\n2026-01,1\n2026-13,2").first_column() is none
}
