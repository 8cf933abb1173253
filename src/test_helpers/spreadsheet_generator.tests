// Makes up a spreadsheet of dates and numbers, and the ways that it may be saved or copied.
import time { Date }
import ../height { Height, whole }

type Amount = i32 where -99 <= it <= 99

// A row's cell may be empty.
type Cells = List<Amount?> where it.size <= 6

pub table Saving | before: Str | between: Str | after: Str {
  commas         | ""          | ","          | ""
  quoted         | "\""        | "\",\""      | "\""
  semicolons     | ""          | ";"          | ""
  tabs           | ""          | "\t"         | ""
  empty_notes    | ""          | "\t"         | "\t"
  markdown       | "| "        | " | "        | " |"
  spaces         | ""          | " "          | ""
  quoted_tabs    | "\""        | "\"\t"       | ""
  json           | "  \""      | "\": "       | ","
  bracketed      | "["         | "]: "        | ""
  accounts       | ""          | " $ "        | ""
}

pub type Dating = month_digits | month_name | day_digits | day_first | month_first | no_year

// There are always two numbers in the middle, so that it's worth drawing.
pub data Spreadsheet {
  saving: Saving,
  dating: Dating,
  above: Cells,
  middle: [Amount; 2],
  below: Cells,
}

pub fn Spreadsheet.cells(self) -> List<Amount?> {
  @above + [some(@middle[0]), some(@middle[1])] + @below
}

pub fn Spreadsheet.heights(self) -> List<Height> {
  @cells().filter_map(cell => cell.map(amount => whole(amount)))
}

pub fn Spreadsheet.lines(self) -> List<Text> {
  cells = @cells()
  List.filled_by(cells.size, row => {
    cell = cells[row].map(amount => "{amount}") else ""
    "{@saving.before}{@dating.write(row)}{@saving.between}{cell}{@saving.after}"
  })
}

// The rows are a month apart, and run over a new year.
fn Dating.write(self, row: Int) -> Text {
  date = Date.of(2025, 9, 14)?.plus_months(row) else panic("that's a date")
  month = time.month_names[date.month - 1]
  match self {
    :month_digits => "{date.year}-{date.month.zero_pad(2)}"
    :month_name => "{month[..3]} {date.year}"
    :day_digits => "{date}"
    :day_first => "{date.day} {month} {date.year}"
    :month_first => "{month} {date.day}, {date.year}"
    :no_year => "{month[..3]} {date.day}"
  }
}

// How a big amount is written, in different places.
pub table Custom | thousands: Str | point: Str {
  english        | ","            | "."
  german         | "."            | ","
  french         | "\u{202f}"     | ","
  swedish        | "\u{a0}"       | ","
  swiss          | "'"            | ","
  ungrouped      | ""             | ","
  indian         | ","            | "."
}

pub type Cents = i32 where 0 <= it

pub fn Custom.write(self, cents: Cents) -> Text {
  var units = "{cents / 100}", groups = List<Text>(), size = 3
  while units.size > size {
    groups.insert(0, units.last_bytes(size))
    units.truncate(units.size - size)
    if self is :indian { size = 2 }
  }

  symbol = if self is :indian { "₹" } else { "" }
  "{symbol}{([units] + groups).join(@thousands)}{@point}{(cents % 100).zero_pad(2)}"
}
