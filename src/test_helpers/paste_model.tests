// The lines that people paste, each with the numbers that its writer meant, and a plain model of
// what a paste of them should come to.
import ../height { Height, show, whole }
import ../reading { Reading }

type Amount = i32 where -99 <= it <= 99
type Amounts = List<Amount> where 2 <= it.size <= 40
type Group = i32 where 100 <= it <= 999
type Groups = List<Group> where 2 <= it.size <= 9
type Day = Int where 1 <= it <= 9

pub type Unit = ones | quarters | dollars | percent
pub type Label = unlabeled | word | colon | tab | day | quoted_day | month
pub type Joint = spaces | commas | tight_commas | semicolons | tabs | brackets | after_label

// Lines that can't be read.
pub table Smudge | line: Str {
  heading        | "month,amount"
  no_answer      | "n/a"
  typo           | "2..5"
  clock          | "Monday 7:30"
  too_long       | "12345678901234567"
  no_number      | "Mar 2026,"
  empty_cell     | "2024\t"
  unclear        | "week 3 5"
}

pub type Jotting =
  | number(Label, Day, Amount, Unit)
  | list(Joint, Amounts, Unit)
  | tight_list(Groups)  // "120,135,150"
  | title
  | smudge(Smudge)
  | spoiled_list(Amounts, at: Size)  // It has a word among its numbers.
  | punctuation

pub type Jottings = List<Jotting> where it.size <= 30

fn Unit.height(self, amount: Amount) -> Height {
  match self {
    :ones | :percent => whole(amount)
    :quarters => whole(amount) / 4
    :dollars => whole(amount * 125)
  }
}

fn Unit.write(self, amount: Amount) -> Text {
  number = show(@height(amount))
  match self {
    :ones | :quarters => number
    :dollars => "${number}"
    :percent => "{number}%"
  }
}

// Returns what's written before the number, and the name that it gives.
fn Label.write(self, day: Day) -> (Text, Text?) {
  match self {
    :unlabeled => ("", none)
    :word => ("big nap ", "big nap")
    :colon => ("week {day}: ", "week {day}")
    :tab => ("201{day}\t", "201{day}")
    :day => ("March {day}, 2026 ", "March {day} 2026")
    :quoted_day => ("\"2026-01-0{day}\",\"", "2026-01-0{day}")
    :month => ("2026-0{day} ", "2026-0{day}")
  }
}

fn Joint.write(self, words: [Text]) -> Text {
  match self {
    :spaces => words.join(" ")
    :commas => "{words.join(", ")},"

    // A comma can't both mark thousands and part two numbers.
    :tight_commas => words.map(word => word.replace(",", "")).join(",")
    :semicolons => words.join(";")

    // One tab alone would make a name of the first number.
    :tabs => "{words.join("\t")}\t"
    :brackets => "[{words.join(", ")}]"
    :after_label => "naps: {words.join(" ")}"
  }
}

pub fn Jotting.text(self) -> Text {
  match self {
    :number(label, day, amount, unit) => label.write(day).0 + unit.write(amount)
    :list(joint, amounts, unit) => joint.write(amounts.map(amount => unit.write(amount)))
    :tight_list(groups) => groups.map(group => "{group}").join(",")
    :title => "Savings 2026"
    :smudge(smudge) => smudge.line
    :spoiled_list(amounts, at) => {
      var words = amounts.map(amount => "{amount}")
      words.insert(at % (words.size + 1), "oops")
      words.join(" ")
    }
    :punctuation => ", ,"
  }
}

pub fn Jotting.is_skipped(self) -> Bool { self is :smudge(_) | :spoiled_list(_, _) }

fn Jotting.is_heading(self) -> Bool { self is :smudge(:heading | :no_answer) }

// As a first line, it has two headings with a comma between them.
fn Jotting.has_two_headings(self) -> Bool {
  cells = @text().split(',').map(cell => cell.trim())
  not @text().has('\t')
    and not @text().has(';')
    and cells.size == 2
    and cells.all(cell => not cell.is_empty() and not reading.is_number(cell))
    and self is not :number(:quoted_day, _, _, _)
}

// The line could be a table's headings, since only words are above it.
pub fn may_be_headings(lines: [Jotting], at: Size) -> Bool {
  lines[at].has_two_headings() and lines[..at].all(line => line.is_heading())
}

// Only "Mar 2026," has a date in a cell of its own, and no line has a number beside one.
pub fn find_table(lines: [Jotting]) -> Size? {
  for at in 1..lines.size {
    if lines[at] is :smudge(:no_number) and may_be_headings(lines, at - 1) { return at - 1 }
  }

  none
}

fn Jotting.is_dated(self) -> Bool { self is :number(:day | :quoted_day | :month, _, _, _) }

// A tight list with fewer groups than `fewest` is one big number.
pub fn Jotting.readings(self, fewest: Size) -> List<Reading> {
  match self {
    :number(label, day, amount, unit) => [
      Reading { height: unit.height(amount), name: label.write(day).1 },
    ]
    :list(_, amounts, unit) => amounts.map(amount => Reading { height: unit.height(amount) })
    :tight_list(groups) if groups.size >= fewest =>
      groups.map(group => Reading { height: whole(group) })
    :tight_list(groups) => {
      var height: i128 = 0
      for group in groups { height = 1000 * height + whole(group) }
      [Reading { height }]
    }
    :title => [Reading { height: whole(2026), name: "Savings" }]
    :smudge(_) | :spoiled_list(_, _) | :punctuation => []
  }
}

fn Jotting.has_numbers(self) -> Bool { not @readings(2).is_empty() }

fn readings_by_line(lines: [Jotting]) -> List<List<Reading>> {
  is_alone = lines.count(line => line.has_numbers()) == 1
  grid =
    lines.find_where(line => line is :list(:tabs, amounts, _) and amounts.size >= 3) else lines.size
  long = lines.find_where(line => line is :tight_list(groups) and groups.size >= 6) else lines.size
  List.filled_by(lines.size, at => {
    // Below a grid, a number and a tab are only the start of a short row.
    if at > grid and lines[at] is :number(:tab, day, amount, unit) {
      [Reading { height: whole(i32(2010 + day)) }, Reading { height: unit.height(amount) }]
    } else {
      lines[at].readings(if at > long { 2 } else if is_alone { 3 } else { 6 })
    }
  })
}

pub data Meaning {
  readings: List<Reading>,
  has_title: Bool,
  left_out: Size,
  doubtful_line: Size?,  // The line that it should be refused for, counted from 1.
}

pub fn Meaning.of(pasted: [Jotting]) -> Meaning {
  var lines = copy pasted
  title = find_title(pasted)
  if title is some(at) { lines[at] = :punctuation }

  sizes = readings_by_line(lines).map(readings => readings.size)
  is_column = sizes.count(size => size > 0) >= 2 and sizes.max() == 2
  first = lines.find_where(line => line.has_numbers()) else lines.size
  Meaning {
    readings: readings_by_line(lines).flat_map(readings => readings),
    has_title: title is not none,
    left_out: lines.count(line => line.is_skipped())
      - lines[..first].count(line => line.is_heading()),
    doubtful_line: if is_column { sizes.find(2).map(at => at + 1) } else { none },
  }
}

fn find_title(lines: [Jotting]) -> Size? {
  at = try lines.find_where(line => line.has_numbers())
  below = lines[at + 1..].filter(line => line.has_numbers())
  numbers = readings_by_line(below).flat_map(readings => readings)
  are_alike = numbers.all(each => each.name is none) or below.all(line => line.is_dated())
  if lines[at] is :title and numbers.size >= 2 and are_alike { at } else { none }
}
