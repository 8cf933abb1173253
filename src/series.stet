// Puts the user's numbers in order, and works out when each one happened.
import time { Date }
import ./dates { date_in, read_day, read_month, year_of }
import ./height { Height }
import ./reading { Reading }
import ./route { Line }

pub type Calendar =
  | undated
  | daily(List<Date>)
  | monthly(List<Date>)  // Each is the first of its month.

// The lists have one item for each number, oldest first.
pub type Series {
  pub readonly line: Line,
  pub readonly names: List<Text?>,
  pub readonly calendar: Calendar,
  pub readonly has_unused_dates: Bool,  // They're as pasted, though the dates may disagree.
}
  claim @names.size == @line.size

  // Each date is the one that its own number's name gives, and time never runs backward.
  claim fits(@calendar, @names)

  // Different dates are put in order, or else they're marked as unused.
  claim if @calendar is :undated and not @has_unused_dates {
    every a in @names {
      every b in @names { not are_different_dates(a, b) }
    }
  }

  claim if @has_unused_dates { @calendar is :undated and @names.size >= 2 }

spec fn are_different_dates(a: Text?, b: Text?) -> Bool {
  date_in(a) is some(first) and date_in(b) is some(second) and first != second
}

spec fn fits(calendar: Calendar, names: [Text?]) -> Bool {
  match calendar {
    :undated => true
    :daily(dates) => is_timeline(dates, names.size)
      and every at, name in names { name is some(text) and read_day(text) == dates[at] }
    :monthly(dates) => is_timeline(dates, names.size)
      and every at, name in names { name is some(text) and read_month(text) == dates[at] }
  }
}

spec fn is_timeline(dates: [Date], size: Int) -> Bool {
  dates.size == size and every at in 1..size { dates[at - 1] <= dates[at] }
}

spec fn are_dated(readings: [Reading], read_date: fn(Str) -> Date?) -> Bool {
  (every each in readings { each.name is some(name) and read_date(name) is not none })
    and any each in readings {
      each.name is some(name)
        and readings[0].name is some(first)
        and read_date(name) != read_date(first)
    }
}

// Each number with its name, in the order that they're drawn.
pub spec fn Series.readings(self) -> [Reading] {
  range_list(0, @line.size).map(at => Reading { height: @line[at], name: @names[at] })
}

// If every name is a date, the dates decide the order. Otherwise it stays as it was pasted.
pub fn Series.of(readings: [Reading]) -> Series {
  require readings.size >= 1
  claim result.line.size == readings.size

  // No number is lost, repeated or changed, and each keeps its own name.
  claim is_permutation(result.readings(), readings)
  claim if result.calendar is :undated { result.readings() == readings }

  // Dates are never ignored, if every number has one and they aren't all the same.
  claim if are_dated(readings, name => read_day(name))
      or are_dated(readings, name => read_month(name)) {
    result.calendar is not :undated
  }

  days = dated(readings, name => read_day(name))
  months = dated(readings, name => read_month(name))
  if days is some(sorted) {
    return build(sorted.map(pair => pair.1), :daily(sorted.map(pair => pair.0)))
  }

  if months is some(sorted) {
    return build(sorted.map(pair => pair.1), :monthly(sorted.map(pair => pair.0)))
  }

  build(readings, :undated)
}

// Puts more numbers on the end. The dates are only used if that leaves them in order.
pub fn Series.followed_by(take self, more: [Reading]) -> Series {
  claim result.extends(self, more)

  if more.is_empty() { return self }

  readings =
    List.filled_by(@line.size, at => Reading { height: @line[at], name: @names[at] }) + more
  sorted = Series.of(readings)
  as_said = build(readings, :undated)
  if sorted.line == as_said.line and sorted.names == as_said.names { sorted } else { as_said }
}

// It has all of the old numbers and their names, unchanged, and then just the new ones.
pub spec fn Series.extends(self, before: Series, more: [Reading]) -> Bool {
  @line == before.line + more.map(each => each.height)
    and @names == before.names + more.map(each => each.name)
    and (if more.is_empty() { self == before })
}

// Puts the total so far in each number's place. Returns none if a total is too long.
pub fn Series.added_up(take self, start: Height) -> Series? {
  claim if result is some(totals) { totals.adds_up(self, start) }
  claim (result is none) == has_long_total(@line, start)

  var totals = List<Height>(), total = start
  for number in @line {
    total = try Height.of(total + number)
    totals.push(total)
  }

  Series { ..self, line: totals }
}

// It has the same dates, and each number is the total of the parts so far.
pub spec fn Series.adds_up(self, parts: Series, start: Height) -> Bool {
  @names == parts.names
    and @calendar == parts.calendar
    and @has_unused_dates == parts.has_unused_dates
    and every at, total in @line { total == start + parts.line[..at + 1].sum() }
}

// Some total has more than 15 digits before its point and 20 after.
pub spec fn has_long_total(line: [Height], start: Height) -> Bool {
  limit: i128 = 1_000_000_000_000_000 * 100_000_000_000_000_000_000
  any at in 0..line.size { not (-limit < start + line[..at + 1].sum() < limit) }
}

// How long after the first number this one came, in days, in months or else in steps.
pub fn Series.time(self, at: Size) -> Int {
  match @calendar {
    :undated => at
    :daily(dates) => time.days_between(dates[0], dates[at])
    :monthly(dates) => dates[0].months_until(dates[at])
  }
}

pub fn Series.name(self, at: Size) -> Text { @names[at] else "number {at + 1}" }

pub fn is_dated(each: Reading) -> Bool { each.name is some(name) and year_of(name) is not none }

// The year of each reading that has a date.
pub fn years(readings: [Reading]) -> List<Int> {
  readings.filter_map(each => year_of(try each.name))
}

// Pasted among these numbers, it would be left out as a bare date.
pub fn Series.is_only_a_date(self, each: Reading) -> Bool {
  claim if result { spelled_year(each) is not none }

  is_bare_date(each, Set.of(@names.filter_map(name => year_of(try name))))
}

// "March 2026" reads as 2,026 in March. Among dates of about that year, it's a date with no number.
pub fn is_bare_date(each: Reading, dated_years: Set<Int>) -> Bool {
  claim result
    == (spelled_year(each) is some(year)
      and any near in year - 1..=year + 1 { dated_years.has(near) })

  name = each.name else return false
  if is_dated(each) { return false }
  year = year_of(written_out(name, each.height)) else return false
  each.height == height.whole(i32(year))
    and [year - 1, year, year + 1].any(near => dated_years.has(near))
}

// The reading's name isn't a date, but it makes one with the number as its year.
pub spec fn spelled_year(each: Reading) -> Int? {
  if each.name is some(name)
      and year_of(name) is none
      and year_of(written_out(name, each.height)) is some(year)
      and each.height == height.whole(i32(year)) {
    year
  } else {
    none
  }
}

// Its name and number together make a date, and some reading's date is in that year or next to it.
pub spec fn is_bare_among(each: Reading, readings: [Reading]) -> Bool {
  spelled_year(each) is some(year) and any other in readings {
    other.name is some(name) and year_of(name) is some(near) and year - 1 <= near <= year + 1
  }
}

fn written_out(name: Str, number: Height) -> Text {
  "{name} {height.show(number).replace(",", "")}"
}

fn build(readings: [Reading], take calendar: Calendar) -> Series {
  proved require fits(calendar, readings.map(r => r.name))
  claim result.readings() == readings and result.calendar == calendar

  names = readings.map(r => r.name)
  has_unused_dates = calendar is :undated and dates_differ(names)
  Series { line: readings.map(r => r.height), names, calendar, has_unused_dates }
}

// Some name has a date, and another has a different one or none.
fn dates_differ(names: [Text?]) -> Bool {
  first = dates.stamp(names[0])
  names.any(name => name != names[0] and dates.stamp(name) != first)
}

// Sorts the readings by date. Returns none if one has no date, or if they all have the same one.
fn dated(readings: [Reading], read_date: fn(Str) -> Date?) -> List<(Date, Reading)>? {
  claim if are_dated(readings, read_date) { result is not none }
  claim if result is some(sorted) {
    is_permutation(sorted.map(pair => pair.1), readings)
      and is_timeline(sorted.map(pair => pair.0), readings.size)
      and every pair in sorted { pair.1.name is some(name) and read_date(name) == pair.0 }
  }

  var pairs = List<(Date, Reading)>()
  for at, each in readings {
    invariant pairs.map(pair => pair.1) == readings[..at]
    invariant every pair in pairs { pair.1.name is some(name) and read_date(name) == pair.0 }

    pairs.push((try read_date(try each.name), each))
  }

  spec as_pasted = pairs
  if pairs.all(pair => pair.0 == pairs[0].0) { return none }

  // In a statement that starts with its newest day, each day's numbers are backward too.
  if pairs[0].0 > pairs[pairs.size - 1].0 { pairs.reverse() }
  pairs.sort_by(pair => pair.0)
  prove is_permutation(pairs, as_pasted)
  proof permutation_map(pairs, as_pasted, pair => pair.1)
  pairs
}
