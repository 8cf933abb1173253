import ./crayon

// Returns what's printed for these lines, and for the empty one that ends them.
fn Session.reply(edit self, lines: [Text]) -> Text {
  var rows = List<Row>()
  for line in lines { rows += @hear(line) }
  rows += @hear("")
  rows.map(row => crayon.print_row(row, :plain)).join("\n")
}

// A session whose house and route aren't the ones that it began with.
fn under_way() -> Session {
  var talk = Session(80)
  _ = talk.reply(["0 9 8 7 6 5 4 3 2 1 0 9", "house 1", "fewer"])
  talk
}

type Digit = Int where 1 <= it <= 9

// The ways that people write one number on a line.
type Style =
  | bare
  | named
  | dated
  | thousands_comma
  | thousands_space
  | decimal_comma
  | dated_decimal_comma
  | year_and_comma
  | year_and_space

type Column = List<(Style, Digit)> where 2 <= it.size <= 6

// Returns the line, and the number that its writer meant.
fn Style.write(self, n: Digit) -> (Text, Text) {
  match self {
    :bare => ("{n}", "{n}")
    :named => ("Monday {n}", "{n}")
    :dated => ("2026-01-01 {n}", "{n}")
    :thousands_comma => ("{n},200", "{n}200")
    :thousands_space => ("{n} 200", "{n}200")
    :decimal_comma => ("{n},5", "{n}.5")
    :dated_decimal_comma => ("2026-01-01\t{n},5", "{n}.5")
    :year_and_comma => ("2019,{n}", "{n}")
    :year_and_space => ("2019 {n}", "{n}")
  }
}

test "a column is drawn as it was meant, or else i'm told and nothing changes" (
  column: Column,
  has_drawn: Bool,
) {
  var talk = if has_drawn { under_way() } else { Session(80) }
  before = copy talk
  written = column.map(((style, n)) => style.write(n))
  if talk.reply(written.map(pair => pair.0)).contains("i didn't draw these") {
    expect talk == before
  } else {
    expect talk.drawing?.series.line == written.map(pair => height.parse(pair.1))
  }
}
