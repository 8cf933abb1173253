// A paste with headings, such as a bank's statement, and the numbers in each of its columns.
import unicode
import ./cells { Separator }
import ./dates { Dates, Order }
import ./height { Height }
import ./reading { Reading }

// A line below the headings. If its cells can't be told apart, it has no date and no numbers.
type Entry { dates: Dates = Dates {}, numbers: List<Height?> = [] }

pub type Table {
  pub readonly separator: Separator,
  pub readonly headings: List<Text>,  // A column that has none has an empty one.
  date_column: Size,
  pub readonly rows: List<Entry>,
}

// Returns none unless the line could be a table's first.
pub fn headings_in(line: Str) -> List<Text>? {
  var headings = try cells.split(line, cells.separator_of(line))
  while headings.last() == "" { _ = headings.pop() }
  if headings.count(heading => not heading.is_empty()) < 2 { return none }
  if headings.any(heading => cells.is_number(heading) or dates.is_date(heading)) { return none }
  headings
}

// Returns none unless these are a table's first two lines.
pub fn Table.start(first: Str, second: Str) -> Table? {
  (headings, separator) = (try headings_in(first), cells.separator_of(first))
  row = try cells_of(second, separator, headings.size)
  date_column = try row.find_where(cell => dates.is_date(cell))
  var started = Table { separator, headings, date_column, rows: [] }
  started.add(second)
  started
}

pub fn Table.add(edit self, line: Str) {
  claim @follows(old self, line)

  @rows.push(@read(line))
}

// The line has become one more row, and nothing else has changed.
pub spec fn Table.follows(self, before: Table, line: Str) -> Bool {
  @rows == before.rows + [before.read(line)] and self == Table { ..before, rows: @rows }
}

// Adds a row that can only be counted.
pub fn Table.add_unread(edit self) {
  claim @gains_unread_row(old self)

  @rows.push(Entry {})
}

pub spec fn Table.gains_unread_row(self, before: Table) -> Bool {
  @rows == before.rows + [Entry {}] and self == Table { ..before, rows: @rows }
}

fn Table.read(self, line: Str) -> Entry {
  row = cells_of(line, @separator, @headings.size) else return Entry {}
  Entry { dates: dates.in_cell(row[@date_column]), numbers: row.map(cell => cells.number(cell)) }
}

// Returns none unless the line has this many cells, apart from extra empty ones at its end.
fn cells_of(line: Str, separator: Separator, count: Size) -> List<Text>? {
  var row = try cells.split(line, separator)
  while row.size > count and row.last() == "" { _ = row.pop() }
  if row.size == count { row } else { none }
}

// The order that makes more real dates.
pub fn Table.likelier_order(self) -> Order {
  if @real_dates(:month_first) > @real_dates(:day_first) { :month_first } else { :day_first }
}

// Some dates are like 01/02/2026, and neither order makes more of them real.
pub fn Table.has_tie(self) -> Bool {
  @real_dates(:day_first) > 0 and @real_dates(:day_first) == @real_dates(:month_first)
}

// It only counts the dates that the order could make a difference to.
fn Table.real_dates(self, order: Order) -> Size {
  @rows.count(row => row.dates.needs_order and row.dates.read(order) is not none)
}

// The column's numbers as they were pasted, each named by its row's date.
pub fn Table.readings(self, column: Size, order: Order) -> List<Reading> {
  // Each row that has a date and a number in that column gives just that number, with that date.
  spec giving = @rows.filter(row => row.gives(column, order))
  claim result.size == @count(column, order)
  claim result.size == giving.size and every at, row in giving {
    row.numbers[column] == result[at].height
      and row.dates.read(order) is some(when)
      and result[at].name == when.name()
  }

  @rows.filter_map(row => row.reading(column, order))
}

spec fn Entry.gives(self, column: Int, order: Order) -> Bool {
  0 <= column < @numbers.size and @numbers[column] is not none and @dates.read(order) is not none
}

pub spec fn Table.count(self, column: Int, order: Order) -> Int {
  @rows.count(row => row.gives(column, order))
}

pub spec fn Table.can_draw(self, column: Int, order: Order) -> Bool {
  0 <= column < @headings.size and not @headings[column].is_empty() and @count(column, order) >= 2
}

fn Entry.reading(self, column: Size, order: Order) -> Reading? {
  Reading { height: try @number(column), name: (try @dates.read(order)).name() }
}

fn Entry.number(self, column: Size) -> Height? {
  if column < @numbers.size { @numbers[column] } else { none }
}

// The columns that can be drawn, from left to right.
pub fn Table.drawable(self, order: Order) -> List<Size> {
  claim every column: Size { result.has(column) == @can_draw(column, order) }

  counts = @number_counts(order)
  List
    .filled_by(counts.size, column => Size(column))
    .filter(column => counts[column] >= 2 and not @headings[column].is_empty())
}

// How many numbers each column would give. It goes row by row, so that a broken row costs as little
// in a wide table as in a narrow one.
fn Table.number_counts(self, order: Order) -> List<Int> {
  claim result.size == @headings.size
  claim every column, count in result { count == @count(column, order) }

  var counts = List.filled(@headings.size, 0)
  for row in @rows {
    if row.dates.read(order) is none { continue }
    spec before = counts
    for column, number in row.numbers {
      invariant every other, count in counts {
        count == before[other] + if other < column and row.gives(other, order) { 1 } else { 0 }
      }

      if number is not none { counts[column] += 1 }
    }
  }

  counts
}

// The column to draw until another is asked for.
pub fn Table.first_column(self) -> Size? {
  claim if result is some(column) {
    @can_draw(column, @likelier_order())
  } else {
    every column: Size { not @can_draw(column, @likelier_order()) }
  }

  columns = @drawable(@likelier_order())
  balance = columns.first_where(column => unicode.name_key(@headings[column]).contains("balance"))
  balance else columns.first()
}

// The first column with this heading, in any case.
pub fn Table.find(self, heading: Str) -> Size? {
  key = unicode.name_key(heading)
  @headings.find_where(each => unicode.name_key(each) == key)
}
