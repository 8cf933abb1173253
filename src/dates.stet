// Reads dates and times: those that name a number in any paste, and those in a table's cells.
import time { Date }
import ./height

pub type When =
  | day(Date)
  | month(Date)  // It's the first of its month.

pub fn When.name(self) -> Text {
  match self {
    :day(date) => "{date}"
    :month(date) => "{date.year_month()}"
  }
}

// ---- A date that names a number ----

pub fn When.read(name: Str) -> When? {
  if read_day(name) is some(day) { :day(day) } else { :month(try read_month(name)) }
}

pub fn year_of(name: Str) -> Int? { (read_day(name) else read_month(name))?.year }

pub spec fn date_in(name: Text?) -> Date? { read_day(try name) else read_month(try name) }

// Reads 2026-03-14, 2026/3/14, 14 March 2026 or March 14 2026.
pub fn read_day(name: Str) -> Date? {
  match date_parts(name) {
    [year, month, day] if year.size == 4 and height.is_digits(year) => date(year, month, day)
    [month, day, year] if month_number(month) is not none => date(year, month, day)
    [day, month, year] if month_number(month) is not none => date(year, month, day)
    else => none
  }
}

// Reads 2026-03 or March 2026.
pub fn read_month(name: Str) -> Date? {
  [first, second] = date_parts(name) else return none
  if month_number(first) is none { date(first, second, "1") } else { date(second, first, "1") }
}

const date_separators = ascii_set(" ,-/\"[]")

// A name may end with its number's currency symbol, as in "2026-03 $ 400".
fn date_parts(name: Str) -> List<Str> {
  name.split_in(date_separators)
    .filter(part => not part.is_empty() and not height.is_currency(part))
}

fn date(year: Str, month: Str, day: Str) -> Date? {
  if year.size != 4 { return none }
  Date.of(try year.to_int(), try (month_number(month) else month.to_int()), try day.to_int())
}

// Returns 3 for "March" or "mar".
pub fn month_number(word: Str) -> Int? {
  start = word.trim_suffix(".").lower_ascii()
  if start.size < 3 { return none }
  1 + try time.month_names.find_where(month => month.lower_ascii().starts_with(start))
}

// Reads four bare digits from 1900 to 2099.
pub fn likely_year(digits: Str) -> Int? {
  year = try digits.parse_digits(10)
  if digits.size == 4 and 1900 <= year <= 2099 { year } else { none }
}

// ---- A date that may be unreadable, but can still differ from another ----

// The date that's written in a name, to tell whether two names have the same one.
pub type Stamp =
  | no_date
  | known(When)
  | unread(List<Text>)  // Its runs of digits, with no zeros in front.

pub fn stamp(name: Text?) -> Stamp {
  claim if date_in(name) is some(given) {
    result == :known(:day(given)) or result == :known(:month(given))
  }

  text = name else return :no_date
  if When.read(text) is some(when) { return :known(when) }

  runs = joined_digits(text)
  if runs.is_empty() { return :no_date }
  if read_day(runs.join("-")) is some(day) { return :known(:day(day)) }
  :unread(runs.map(run => "{run.trim_start_chars("0")}"))
}

const joints = ascii_set("/-.")

// The runs of digits that are joined in threes or more, as in "Sat 14/03/2026 09:30".
fn joined_digits(name: Str) -> List<Text> {
  if name.bytes.count(b => joints.has(b)) < 2 { return [] }

  name.bytes.split_where(b => not b.is_digit() and not joints.has(b)).flat_map(piece => {
    runs = piece.split_where(b => joints.has(b)).map(run => run.utf8_lossy())
    runs
      .split_where(run => run.is_empty())
      .filter(chain => chain.size >= 3)
      .flat_map(chain => copy chain)
  })
}

// ---- A date in a table's cell ----

// How to read a date such as 01/02/2026.
pub type Order = day_first | month_first

// What a cell's date is in each order, if it's a real one.
pub data Dates {
  day_first: When? = none,
  month_first: When? = none,
  needs_order: Bool = false,  // It's written like 01/02/2026.
}

pub fn in_cell(cell: Str) -> Dates {
  text = without_time(cell)
  if year_last(text) is some((first, second, year)) {
    return Dates {
      day_first: Date.of(year, second, first).map(date => When.day(date)),
      month_first: Date.of(year, first, second).map(date => When.day(date)),
      needs_order: true,
    }
  }

  when = plain_date(text)
  Dates { day_first: when, month_first: when }
}

pub fn Dates.read(self, order: Order) -> When? {
  match order {
    :day_first => @day_first
    :month_first => @month_first
  }
}

pub fn is_date(cell: Str) -> Bool {
  found = in_cell(cell)
  found.day_first is not none or found.month_first is not none
}

// Returns the three numbers of 14/03/2026.
fn year_last(text: Str) -> (Int, Int, Int)? {
  [first, second, year] = text.split_in(joints).list() else return none
  if first.size > 2 or second.size > 2 or year.size != 4 { return none }
  (try first.parse_digits(10), try second.parse_digits(10), try year.parse_digits(10))
}

// Reads a date that could name a number in any paste.
fn plain_date(text: Str) -> When? {
  // "1200,10" is likelier to be an amount, and "2026-01 1" to be the start of "2026-01 1,200".
  if (text.has(',') or text.has(' ')) and not text.bytes.any(b => b.is_letter()) { return none }
  When.read(text)
}

// ---- Times ----
//
// A time is never drawn. It has two readers, since a mistake costs something different in each.
// - In a cell, it's whatever follows the date, and the amount is in another cell. Doubting it would
//   lose a good row, so `without_time` drops anything that starts like one, even "25:61" or "9 PM".
// - In a name, it excuses the digits before a comma, as in "09:30,250". If they're really the front
//   of an amount, as in "2026-04:12,300", the wrong number is drawn. So `ends_in_time` only accepts
//   a real time of day, in digits.

const digit_set = ascii_set("0123456789")

fn without_time(cell: Str) -> Str {
  for at in 1..cell.size {
    if not starts_time(cell.bytes[at..]) { continue }

    // An amount isn't part of the time, or "2026-03-14 09:30 1,200" would be a date and then 200.
    if not cell[at..].words().list()[1..].all(word => may_end_time(word)) { return cell }
    return cell[..at].trim_end_chars(before_time)
  }

  cell
}

const before_time = ascii_set(" ,")

// It starts like "T09", " 9:30", " 9am" or " 9 PM".
fn starts_time(text: [u8]) -> Bool {
  if text[0] is not 'T' | ' ' { return false }

  hour_end = text.skip(1, digit_set)
  if text[0] == 'T' or hour_end == 1 { return hour_end > 1 }

  rest = text[hour_end..]
  hour_end <= 3
    and ((rest.starts_with(":") and rest.skip(1, digit_set) == 3)
      or ["am", "pm"].any(half => rest.trim_start().first_items(2).equals_no_case_ascii(half)))
}

// It's a word such as "PM" or "GMT+1", or an offset such as "+01:00" or "-0500".
fn may_end_time(word: Str) -> Bool {
  offset = word.strip_prefix("+") else word.strip_prefix("-") else return word[0].is_letter()
  offset.replace(":", "").size == 4 and height.is_digits(offset.replace(":", ""))
}

const offset_signs = ascii_set("+-")

// The time is all of the word, or follows a date's T. It may have an offset, such as "+01:00".
pub fn ends_in_time(word: Str) -> Bool {
  (date, after) = word.cut_last('T')
  clock = if height.is_digits(date.last_bytes(1)) { after else word } else { word }
  (local, some(offset)) = clock.cut_in(offset_signs) else return is_time(clock)
  (local.is_empty() or is_time(local))
    and (is_time(offset) or (offset.size == 4 and height.is_digits(offset)))
}

// It's like "9:30", "09:30:15" or "09:30:15.250".
fn is_time(text: Str) -> Bool {
  (hours, some(rest)) = text.cut(':') else return false
  (minutes, more) = rest.cut(':')
  (seconds, fraction) = (more else "00").cut('.')
  hours.size <= 2
    and hours.parse_digits(10) is some(0..=23)
    and is_sixtieths(minutes)
    and is_sixtieths(seconds)
    and height.is_digits(fraction else "0")
}

fn is_sixtieths(digits: Str) -> Bool {
  digits.size == 2 and digits.parse_digits(10) is some(0..=59)
}
