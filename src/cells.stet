// Cuts a line of a table into cells, and reads the number or the date in one.
import time { Date }
import unicode
import ./height { Height }
import ./reading
import ./series

pub type Separator = u8 where it == '\t' or it == ';' or it == ','

// How to read a date such as 01/02/2026.
pub type Order = day_first | month_first

pub type When =
  | day(Date)
  | month(Date)  // It's the first of its month.

// What a cell's date is in each order, if it's a real one.
pub data Dates {
  day_first: When? = none,
  month_first: When? = none,
  needs_order: Bool = false,  // It's written like 01/02/2026.
}

pub fn separator_of(first_line: Str) -> Separator {
  if first_line.has('\t') { '\t' } else if first_line.has(';') { ';' } else { ',' }
}

// Returns none if a quote isn't closed.
pub fn split(line: Str, separator: Separator) -> List<Text>? {
  var cells = List<Text>(), rest = line
  loop {
    (cell, after) = try cut_cell(rest, separator)
    cells.push(cell)
    rest = after else return cells
  }
}

// Returns the first cell, and what follows its separator if it has one.
fn cut_cell(line: Str, separator: Separator) -> (Text, Str?)? {
  (front, after) = line.cut(separator)
  if not unicode.trim(front).starts_with("\"") { return ("{unicode.trim(front)}", after) }

  quoted = line.cut('"').1 else panic("the cell starts with a quote")
  end = try closing_quote(quoted)
  (extra, rest) = quoted[end + 1..].cut(separator)
  if not unicode.trim(extra).is_empty() { return ("\"{quoted[..end]}\"{extra}", rest) }
  (unicode.trim(quoted[..end]).replace("\"\"", "\""), rest)
}

// Finds the first quote that isn't one of a pair.
fn closing_quote(text: Str) -> Size? {
  var at = 0
  loop {
    at += try text.bytes[at..].find('"')
    if text.get(at + 1) != '"' { return at }
    at += 2
  }
}

// Accounts put a debt in parentheses. With a minus sign too, it could mean either.
pub fn number(cell: Str) -> Height? {
  debt = in_parentheses(cell) else return height.parse(cell) catch _ { return none }
  size = height.parse(debt) catch _ { return none }
  if size < 0 { none } else { -size }
}

// A number that's too long still counts, so that it isn't taken for a heading.
pub fn is_number(cell: Str) -> Bool { reading.is_number(in_parentheses(cell) else cell) }

const number_gaps = ascii_set(" ,:\"")

// Each cell after the first has numbers and nothing else, as in "March 12, 2026: 5,300".
pub fn ends_in_numbers(line: Str, separator: Separator) -> Bool {
  line.split(separator).list()[1..].all(cell => {
    words = cell.split_in(number_gaps).filter(word => not word.is_empty())
    not words.is_empty() and words.all(word => reading.is_number(word))
  })
}

fn in_parentheses(cell: Str) -> Str? {
  unicode.trim(try (try cell.strip_prefix("(")).strip_suffix(")"))
}

pub fn dates(cell: Str) -> Dates {
  text = without_time(cell)
  if year_last(text) is some((first, second, year)) {
    return Dates {
      day_first: Date.of(year, second, first).map(date => When.day(date)),
      month_first: Date.of(year, first, second).map(date => When.day(date)),
      needs_order: true,
    }
  }

  when = plain_date(text)
  Dates { day_first: when, month_first: when }
}

pub fn Dates.read(self, order: Order) -> When? {
  match order {
    :day_first => @day_first
    :month_first => @month_first
  }
}

pub fn is_date(cell: Str) -> Bool {
  found = dates(cell)
  found.day_first is not none or found.month_first is not none
}

pub fn When.name(self) -> Text {
  match self {
    :day(date) => "{date}"
    :month(date) => "{date.year_month()}"
  }
}

const joints = ascii_set("/-.")

// Returns the three numbers of 14/03/2026.
fn year_last(text: Str) -> (Int, Int, Int)? {
  [first, second, year] = text.split_in(joints).list() else return none
  if first.size > 2 or second.size > 2 or year.size != 4 { return none }
  (try first.parse_digits(10), try second.parse_digits(10), try year.parse_digits(10))
}

// Reads a date that could name a number in any paste.
fn plain_date(text: Str) -> When? {
  // "1200,10" is likelier to be an amount, and "2026-01 1" to be the start of "2026-01 1,200".
  if (text.has(',') or text.has(' ')) and not text.bytes.any(b => b.is_letter()) { return none }
  if series.read_day(text) is some(date) { return :day(date) }
  :month(try series.read_month(text))
}

const digits = ascii_set("0123456789")

fn without_time(cell: Str) -> Str {
  for at in 1..cell.size {
    if not starts_time(cell.bytes[at..]) { continue }

    // An amount isn't part of the time, or "2026-03-14 09:30 1,200" would be a date and then 200.
    if not cell[at..].words().list()[1..].all(word => may_end_time(word)) { return cell }
    return cell[..at].trim_end_chars(before_time)
  }

  cell
}

const before_time = ascii_set(" ,")

// It starts like "T09", " 9:30", " 9am" or " 9 PM".
fn starts_time(text: [u8]) -> Bool {
  if text[0] is not 'T' | ' ' { return false }

  hour_end = text.skip(1, digits)
  if text[0] == 'T' or hour_end == 1 { return hour_end > 1 }

  rest = text[hour_end..]
  hour_end <= 3
    and ((rest.starts_with(":") and rest.skip(1, digits) == 3)
      or ["am", "pm"].any(half => rest.trim_start().first_items(2).equals_no_case_ascii(half)))
}

// It's a word such as "PM" or "GMT+1", or an offset such as "+01:00" or "-0500".
fn may_end_time(word: Str) -> Bool {
  offset = word.strip_prefix("+") else word.strip_prefix("-") else return word[0].is_letter()
  offset.replace(":", "").size == 4 and height.is_digits(offset.replace(":", ""))
}
