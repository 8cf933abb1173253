// Cuts a line of a table into cells, and reads the number in one.
import unicode
import ./height { Height }
import ./reading

pub type Separator = u8 where it == '\t' or it == ';' or it == ','

pub fn separator_of(first_line: Str) -> Separator {
  if first_line.has('\t') { '\t' } else if first_line.has(';') { ';' } else { ',' }
}

// Returns none if a quote isn't closed.
pub fn split(line: Str, separator: Separator) -> List<Text>? {
  var cells = List<Text>(), rest = line
  loop {
    (cell, after) = try cut_cell(rest, separator)
    cells.push(cell)
    rest = after else return cells
  }
}

// Returns the first cell, and what follows its separator if it has one.
fn cut_cell(line: Str, separator: Separator) -> (Text, Str?)? {
  (front, after) = line.cut(separator)
  if not unicode.trim(front).starts_with("\"") { return ("{unicode.trim(front)}", after) }

  quoted = line.cut('"').1 else panic("the cell starts with a quote")
  end = try closing_quote(quoted)
  (extra, rest) = quoted[end + 1..].cut(separator)
  if not unicode.trim(extra).is_empty() { return ("\"{quoted[..end]}\"{extra}", rest) }
  (unicode.trim(quoted[..end]).replace("\"\"", "\""), rest)
}

// Finds the first quote that isn't one of a pair.
fn closing_quote(text: Str) -> Size? {
  var at = 0
  loop {
    at += try text.bytes[at..].find('"')
    if text.get(at + 1) != '"' { return at }
    at += 2
  }
}

// Accounts put a debt in parentheses. With a minus sign too, it could mean either.
pub fn number(cell: Str) -> Height? {
  debt = in_parentheses(cell) else return height.parse(cell) catch _ { return none }
  size = height.parse(debt) catch _ { return none }
  if size < 0 { none } else { -size }
}

// A number that's too long still counts, so that it isn't taken for a heading.
pub fn is_number(cell: Str) -> Bool { reading.is_number(in_parentheses(cell) else cell) }

const number_gaps = ascii_set(" ,:\"")

// Each cell after the first has numbers and nothing else, as in "March 12, 2026: 5,300".
pub fn ends_in_numbers(line: Str, separator: Separator) -> Bool {
  line.split(separator).list()[1..].all(cell => {
    words = cell.split_in(number_gaps).filter(word => not word.is_empty())
    not words.is_empty() and words.all(word => reading.is_number(word))
  })
}

fn in_parentheses(cell: Str) -> Str? {
  unicode.trim(try (try cell.strip_prefix("(")).strip_suffix(")"))
}
