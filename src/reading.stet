// Reads the numbers on one pasted line.
import printf
import unicode
import ./dates
import ./height { Height }

// One of the user's numbers, and what they called it, such as "2026-03" or "Tuesday".
pub data Reading { height: Height, name: Text? = none }

pub type Unreadable =
  | bad_word(word: Text, height.Misfit)
  | unclear_name  // Part of the name is a number, which might have been meant for the chart.

// A line is either a list of numbers, or a name and then one number.
pub fn read_line(line: Str) -> List<Reading> {
  // A line is never read in part. After any colon or tab that ends a name, each word that's a
  // number is taken, unless it's the day or the year of a date.
  spec all = split_words(cut_name(line).1)
  claim if succeeds {
    are_taken(all, result)
      or (all.size >= 2
        and has_no_amount(all[..all.size - 1])
        and are_taken(all[all.size - 1..], result))
  }

  // A list has no names to show, so what's thrown away in front of one is never a list itself.
  claim if succeeds and result.size >= 2 and cut_name(line).0 is some(front) { not is_list(front) }

  (name, rest) = cut_name(line)
  words = split_words(rest)
  last = words.last() else return if name is none { [] } else { fail bad_word(line) }
  if name is not none and words.size == 1 { return [named(name else "", last)] }
  if name is some(front) and is_list(front) { fail Unreadable.unclear_name }
  if name is not none or words.size == 1 or words.all(word => is_number(word)) {
    return words.map(word => Reading { height: number(word) })
  }

  name_words = words[..words.size - 1]
  reading = named(name_words.join(" "), last)
  if doubt_about_name(line, name_words, last) is some(doubt) { fail doubt }
  [reading]
}

spec fn are_taken(words: [Str], readings: [Reading]) -> Bool {
  readings.size == words.size and every at, word in words { is_read_as(word, readings[at].height) }
}

spec fn is_read_as(word: Str, value: Height) -> Bool {
  opaque
  height.parse(word) returns parsed and parsed == value
}

spec fn has_no_amount(words: [Str]) -> Bool {
  words.count(word => is_number(word)) <= 2 and every word in words {
    if is_number(word) {
      names_a_month(words) and height.is_digits(word) and (word.size <= 2 or word.size == 4)
    }
  }
}

// A colon ends a name, and so does the tab between a spreadsheet's two columns.
fn cut_name(line: Str) -> (Str?, Str) {
  if line.cut_text(": ") is (name, some(rest)) { return (name, rest) }
  if line.trim_start().cut('\t') is (name, some(rest)) and not rest.has('\t') {
    return (name, rest)
  }

  (none, line)
}

fn named(name: Str, word: Str) -> Reading {
  if detached_minus(name) is some(sign) { fail bad_word(sign) }
  Reading { height: number(word), name: printf.replace_control_chars(name.trim()) }
}

fn number(word: Str) -> Height {
  claim if succeeds { is_read_as(word, result) }

  height.parse(word) catch misfit { fail bad_word(word, misfit) }
}

fn bad_word(word: Str, misfit: height.Misfit = :not_a_number) -> Unreadable {
  :bad_word(printf.replace_control_chars(word), misfit)
}

// ---- Words ----

const separators = ascii_set(" \t;|\"[]")

// A comma separates words, unless it marks the thousands of a number.
fn split_words(text: Str) -> List<Str> {
  var words = List<Str>()
  for part in text.split_in(separators) {
    word = part.trim_chars(",")
    if is_number(word) or would_tear_money(word) {
      words.push(word)
    } else {
      words.append(word.split(',').list())
    }
  }

  words.filter(word => not word.is_empty())
}

// Splitting "₹1,20,000" or "$1,200,$900" would make a list of the pieces. Two pieces, as in "€7,5",
// are left to the rule for two numbers on a line.
fn would_tear_money(word: Str) -> Bool {
  if word.count(",") < 2 or not height.has_currency(word) { return false }

  pieces = word.split(',').list()
  any at in 1..pieces.size {
    pieces[at - 1..at + 1].all(piece => is_number(piece))
      and height.has_currency(pieces[at - 1])
      and not height.has_currency(pieces[at])
  }
}

// A number that's too long still counts, so that it isn't taken for a name.
pub fn is_number(word: Str) -> Bool {
  _ = height.parse(word) catch misfit { return misfit is :too_long }
  true
}

// It's two or more numbers, and nothing else.
fn is_list(text: Str) -> Bool {
  words = split_words(text)
  words.size >= 2 and words.all(word => is_number(word))
}

pub fn has_digits(line: [u8]) -> Bool { line.any(b => b.is_digit()) }

fn filled_cells(line: Str) -> List<Str> { line.split('\t').filter(cell => not cell.is_blank()) }

// ---- Names that may hide a number ----

// When a line doesn't mark where its name ends, all but its last word are taken for the name.
// That's a guess, and each check here is a way that it could lose a number, or a part of one, with
// no remark. The line is skipped instead. If several apply, the first is the one that's remarked
// on.
fn doubt_about_name(line: Str, name_words: [Str], last: Str) -> Unreadable? {
  claim if result is none { has_no_amount(name_words) }

  if may_hold_number(line, name_words, last) { return :unclear_name }

  // The name may end in the front of the line's number: its first digits, or its sign.
  name_end = name_words[name_words.size - 1]
  if may_start_amount(name_end) and comma_joins(line, name_end, last) {
    return bad_word("{name_end},{last}")
  }

  if may_start_debt(name_end) and not name_end.ends_with(":") and not tabs_end_name(line) {
    return bad_word(name_end)
  }

  none
}

// Some word of the name may be a number of its own, as in "week 3 5", "Mon 7h 30" or "Jan 7,5", or
// the last word may really be the end of a date.
fn may_hold_number(line: Str, name_words: [Str], last: Str) -> Bool {
  not is_clearly_a_name(name_words)
    or (name_words.any(word => has_unit(word)) and not tabs_end_name(line))
    or (names_a_month(name_words)
      and (is_unclear_date(line) or may_be_decimal_comma(line, name_words, last)))
}

// The only numbers that can be in a name with no colon are a date's day and year.
fn is_clearly_a_name(words: [Str]) -> Bool {
  claim if result { has_no_amount(words) }

  if words.any(word => is_grouped_number(word)) { return false }

  numbers = words.filter(word => is_number(word))
  is_day = numbers.map(word => word.size <= 2 and height.is_digits(word))
  is_year = numbers.map(word => word.size == 4 and height.is_digits(word))
  numbers.is_empty()
    or (names_a_month(words)
      and (is_day == [true] or is_year == [true] or (is_day == [true, false] and is_year[1])))
}

fn names_a_month(words: [Str]) -> Bool { words.any(word => dates.month_number(word) is not none) }

// Some countries mark thousands with a point, an apostrophe or a space that doesn't break.
const other_thousands_marks: [Str; 6] = [".", "'", "’", "\u{a0}", "\u{2009}", "\u{202f}"]

fn is_grouped_number(word: Str) -> Bool {
  word.size > 4
    and other_thousands_marks.any(
      mark => word.contains(mark) and not is_number(word) and is_number(word.replace(mark, ","))
    )
}

// With one of these, a number says which or when, and not how much.
const name_endings: [Str; 6] = ["st", "nd", "rd", "th", "am", "pm"]

// It's a number with only letters after it, such as "7h" or "$2.5k".
fn has_unit(word: Str) -> Bool {
  if not word.bytes.any(b => b.is_digit()) { return false }

  var amount = word, rest = word
  while rest.next_back() is some(char) and unicode.is_letter(char) { amount = rest }
  0 < amount.size < word.size
    and is_number(amount)
    and not name_endings.has(word[amount.size..].lower_ascii())
}

// Apart from empty cells, the line is a name, a tab and one word.
fn tabs_end_name(line: Str) -> Bool {
  filled_cells(line) is [_, cell] and split_words(cell).size == 1
}

const cell_borders = ascii_set("\t;|\"")

// Says whether the line's cells show that it isn't a date and then a number.
fn is_unclear_date(line: Str) -> Bool {
  if line.trim().ends_with(",") { return true }  // As in "March 2026,".
  if line.find_in(cell_borders) is none { return false }

  cells = line.split_in(cell_borders).list()
  last =
    cells.find_last_where(cell => not split_words(cell).is_empty()) else panic("the line has words")
  words = split_words(cells[last])

  // As in "March 2026;".
  has_no_number = last < cells.size - 1 and is_clearly_a_name(words)

  // As in "March;7,5". After a quote and a comma, it's the commas that part the cells.
  has_two =
    words.size > 1 and words.all(word => is_number(word)) and not cells[last].starts_with(",")
  has_no_number or has_two
}

// "Jan 7,5" may be seven and a half, but "Jan 2026,50" is a date and then a number.
fn may_be_decimal_comma(line: Str, name_words: [Str], last: Str) -> Bool {
  units = name_words[name_words.size - 1]
  comma_joins(line, units, last)
    and not last.has('.')
    and dates.likely_year(units) is none
    and name_words.filter(word => is_number(word)) == [units]
}

// Just a comma comes between the name's last word and the number's first digit.
fn comma_joins(line: Str, name_end: Str, last: Str) -> Bool {
  (front, some(_)) = line.cut_last_text(last) else panic("that's the line's last word")
  last[0].is_digit() and front.strip_suffix(",") is some(name) and name.ends_with(name_end)
}

const digits_and_points = ascii_set("0123456789.")

// Its last digits may be an amount's first, as in "A$1" or "Jan:1". Those of "Q1", "Jan-26", "#6"
// and "09:30" belong to the name.
fn may_start_amount(word: Str) -> Bool {
  if not word[word.size - 1].is_digit() { return false }

  digits = word[word.trim_end_chars(digits_and_points).size..].trim_start_chars(".")
  var front = word[..word.size - digits.size]
  mark = front.next_back() else return false
  mark is not '-' | '/' | '_' | '#' and not unicode.is_letter(mark) and not dates.ends_in_time(word)
}

// ---- Minus signs that may be lost in a name ----
//
// There are two checks, because one kind of word is never a name, and the other often is.
// - "-$" is only the front of a number, so `named` refuses it whatever ends the name.
// - "-R$" can't be told from "-rent", so `doubt_about_name` accepts it before a colon or a tab.

// Returns the name's last word if it's a sign with no digits, as in "-$ 500". A plain dash may be a
// bullet, or only end a name.
fn detached_minus(name: Str) -> Str? {
  if name.is_empty() or name[name.size - 1].is_digit() { return none }
  word = try split_words(name).last()
  if word != "-" and height.is_minus_sign(word) { word } else { none }
}

// It's a minus sign and then what may be a currency, as in "-R$" or "−CHF".
fn may_start_debt(word: Str) -> Bool {
  var rest = word
  if rest.next_char() is not some('-' | '−' | '–') { return false }

  next = rest.next_char() else return false
  unicode.is_letter(next) or unicode.category(next) is :currency_symbol
}

// ---- Grids, tight lists and titles, which depend on the rest of the paste ----

// A grid's rows are three or more numbers with tabs between them.
pub fn starts_a_grid(line: Str) -> Bool { filled_cells(line).size >= 3 and is_list(line) }

// A grid's last row may have only two numbers, and then its one tab doesn't end a name.
pub fn read_grid_row(line: Str) -> List<Reading> {
  if is_list(line) { read_line(line.replace("\t", " ")) } else { read_line(line) }
}

const list_edges = ascii_set(" ,[]")

// "120,135,150" could be one big number or three small ones. Returns the small ones, if there are
// enough of them.
pub fn read_as_tight_list(line: Str, fewest: Size = 3) -> List<Reading>? {
  if not line.has(',') { return none }

  groups = line.trim().trim_chars(list_edges).split(',').list()
  if groups.size < fewest
      or groups.any(group => not height.is_digits(group) or group.starts_with("0")) {
    return none
  }

  if groups[0].size > 3 or groups[1..].any(group => group.size != 3) { return none }
  read_line(groups.join(" ")) catch _ { return none }
}

// Returns the numbers of a tight list that would be too long as one, with six groups or more.
pub fn read_as_long_list(line: Str) -> List<Reading>? { read_as_tight_list(line, 6) }

const empty_cells = ascii_set(",;\"")

// Returns 2026 for a line that's written like "Savings 2026", even in a spreadsheet's cell. Whether
// it's really a title depends on its name and on the lines after it.
pub fn title_year(line: Str) -> Int? {
  (name, some(digits)) = line.trim().trim_chars(empty_cells).cut_last(' ') else return none
  if cut_name(line).0 is not none or name.trim_chars(" ").ends_with("\t") { return none }
  dates.likely_year(digits)
}
