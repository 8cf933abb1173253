// The paste that's coming in. It's read as plain numbers until it turns out to be a table.
import unicode
import ./cells
import ./command { Command }
import ./plain_paste { PlainPaste }
import ./reading { has_digits }
import ./remarks { Refusal }
import ./tables { Table }

pub type Paste = plain(PlainPaste, Lookout) | table(Table)

// Watches for the start of a table. The first two lines decide, after any that are only words.
type Lookout {
  is_open: Bool = true,  // No line so far would stop a table from starting below it.
  headings: Headings? = none,
}

// The latest line, which starts a table if the next is a row. What there is to say about it waits
// until then, and so do any remarks on a FILE's blank lines below it.
type Headings { line: Text, waiting: List<Text> }

pub fn Paste.new() -> Paste { :plain(PlainPaste(), Lookout {}) }

// Starts at a line that's either a table's headings, or else a command that gets this refusal.
pub fn Paste.headed_by(line: Str, refusal: Refusal) -> Paste {
  :plain(PlainPaste(), Lookout { headings: Headings { line, waiting: [refusal.words()] } })
}

// Returns the remarks that are now due.
pub fn Paste.add(edit self, line: Str) -> List<Text> {
  claim @follows(old self, line, result)

  if @table_started_by(line) is some(table) {
    self = :table(table)
    return []
  }

  match edit self {
    :table(table) => {
      if not is_blank(line) { table.add(line) }
      []
    }
    :plain(numbers, lookout) => {
      remark = numbers.add(line).map(problem => remarks.skipped(problem))
      lookout.pass(line, remark)
    }
  }
}

// The line is a table's next row, with no remark. Or else it's read as numbers, and if it's
// skipped, its remark is due or waiting, after any that were waiting before.
pub spec fn Paste.follows(self, before: Paste, line: Str, due: [Text]) -> Bool {
  match self {
    :table(table) => due.is_empty() and match before {
      :table(had) => if unicode.trim(line).is_empty() {
        table == had
      } else {
        table.follows(had, line)
      }
      :plain(_, earlier) =>
        earlier.headings is some(first) and Table.start(first.line, line) == table
    }
    :plain(has, _) => before is :plain(had, _)
      and has.follows(had, line)
      and (if had.read(line) returns _ { due + @waiting() == before.waiting() })
      and (if had.read(line) fails problem {
        due + @waiting() == before.waiting() + [remarks.skipped(problem)]
      })
  }
}

// Adds a line that can only be counted, and returns the remarks that were waiting above it.
pub fn Paste.add_unread(edit self, line: [u8]) -> List<Text> {
  claim @gains_unread_line(old self) and result == (old self).waiting()

  match edit self {
    :table(table) => {
      table.add_unread()
      []
    }
    :plain(numbers, lookout) => {
      numbers.add_unread()
      if has_digits(line) { lookout.is_open = false }
      lookout.give_up_headings()
    }
  }
}

pub spec fn Paste.gains_unread_line(self, before: Paste) -> Bool {
  match before {
    :table(had) => self is :table(has) and has.gains_unread_row(had)
    :plain(had, _) => self is :plain(has, _) and has.gains_unread_line(had)
  }
}

// The remarks that are due if no table starts.
pub fn Paste.waiting(self) -> List<Text> {
  if self is :plain(_, lookout) and lookout.headings is some(first) { first.waiting } else { [] }
}

pub fn is_blank(line: Str) -> Bool { unicode.trim(line).is_empty() }

// A spreadsheet copies an empty row as just its tabs.
pub fn Paste.has_blank_row(self, blank: Str) -> Bool {
  self is :table(table) and table.separator == '\t' and blank.has('\t')
}

// A table's row may read like a command, as "Column Cafe,14/03/2026,5" does.
pub fn Paste.takes_as_row(self, line: Str, order: Command) -> Bool {
  :table(table) = self else return @table_started_by(line) is not none
  line.has(table.separator) and match order {
    :change(:column(heading)) => table.find(heading) is none
    :also(_) => not cells.ends_in_numbers(line, table.separator)  // A row has a date there.
    else => table.separator != ','  // The comma in "house 1,200" only marks thousands.
  }
}

fn Paste.table_started_by(self, row: Str) -> Table? {
  :plain(_, lookout) = self else return none
  first = try lookout.headings
  if is_blank(row) { none } else { Table.start(first.line, row) }
}

// Moves past a line that didn't start a table, and returns the remarks that are now due. A line has
// a remark of its own just if it was skipped.
fn Lookout.pass(edit self, line: Str, take remark: Text?) -> List<Text> {
  var due = List<Text>()
  if not is_blank(line) {
    due = @give_up_headings()
    if @is_open and tables.headings_in(line) is not none {
      @headings = Headings { line, waiting: [] }
    }

    @is_open = @is_open and remark is not none and not has_digits(line)
  }

  words = remark else return due
  if edit @headings is some(first) { first.waiting.push(words) } else { due.push(words) }
  due
}

fn Lookout.give_up_headings(edit self) -> List<Text> {
  first = @headings.take() else return []
  first.waiting
}
