import sim

fn named(cell: Str, order: Order) -> Text? { in_cell(cell).read(order).map(when => when.name()) }

test "a date is read in any style, with any time after it" (date: Date) {
  (year, month, day) = (date.year.zero_pad(4), date.month.zero_pad(2), date.day.zero_pad(2))
  (word, joint) = (time.month_names[date.month - 1], sim.one_of(["/", "-", "."]))
  clock = sim.one_of([
    "", "T23:10:00Z", "T2310", " 11:40PM", " 09:30:15 +01:00", ", 9:30 AM", " 9 pm",
    " 9:30 PM GMT+1", " 09:30 -0500",
  ])
  name = "{year}-{month}-{day}"
  expect named("{day}{joint}{month}{joint}{year}{clock}", :day_first) == name
  expect named("{date.month}{joint}{date.day}{joint}{year}{clock}", :month_first) == name

  order = sim.one_of(Order.all)
  for cell in [name, "{year}/{month}/{day}", "{date.day} {word} {year}", "{word} {day}, {year}"] {
    expect named(cell + clock, order) == name
  }

  for cell in ["{year}-{month}", "{word[..3].upper_ascii()} {year}"] {
    expect named(cell, order) == "{year}-{month}"
  }

  // The names are what the numbers are sorted by.
  expect read_day(name) == date and read_month("{year}-{month}") == date.with_day(1)
}

test "a date may only be real in one order" {
  expect named("14/03/2026", :month_first) is none and named("03/14/2026", :day_first) is none
  expect is_date(each("14/03/2026", "03/14/2026", "29.2.2024"))
}

test "a cell that isn't just a real date has none" {
  expect not is_date(
    each("", "2026-13", "29/02/2026", "31/31/2026", "14/03/26", "2026.03.14", "9:30")
  )
  expect not is_date(
    each("Mar 14", "Jan 2026 900", "14/03/2026 4", "2026-03-14 Tea", "2026-03-14T")
  )
  expect not is_date(each("1200,10", "-1200,5", "2026 7", "2026 -7", "2026 $ 7", "2026-01 1"))
}

test "an amount after a time isn't ignored with it" {
  (clock, amount) = (each("T09:30", " 09:30", " 9:30:", " 9 am"), each("1", "$1", "-12", "120.5"))
  expect not is_date("2026-03-14{clock} {amount}")
}
