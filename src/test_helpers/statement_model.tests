// A bank's statement, the ways that it may be exported, and a plain model of what's drawn from it.
import ../height { Height, whole }

type Amount = i32 where -9 <= it <= 9

// Either half of a date is one of few numbers, so that shared dates and ties are common.
pub table Half | number: Int {
  one          | 1
  two          | 2
  twelve       | 12
  thirteen     | 13
}

// The first three can be read.
pub type Flaw = sound | padded | timed | short | long | unclosed

pub data Payment { halves: (Half, Half), amounts: [Amount?; 3], flaw: Flaw }

type Payments = List<Payment> where it.size <= 12

pub table Export | separator: Str | joint: Str {
  commas         | ","            | "/"
  semicolons     | ";"            | "."
  tabs           | "\t"           | "-"
}

// The first payment has to show that it's a table.
pub data Bank { export: Export, first: (Half, [Amount?; 3]), more: Payments }

pub const headings: [Str; 3] = ["Paid out", "My balance", "Fee"]

pub fn Bank.payments(self) -> List<Payment> {
  [Payment { halves: (@first.0, :two), amounts: @first.1, flaw: :sound }] + @more
}

pub fn Bank.lines(self) -> List<Text> {
  ["Shop|Date|Paid out|My balance|Fee".replace("|", @export.separator)]
    + @payments().map(payment => payment.write(@export))
}

fn Payment.write(self, export: Export) -> Text {
  date = "{@halves.0.number}{export.joint}{@halves.1.number.zero_pad(2)}{export.joint}2026"
  var cells: List<Text> = [`Column Cafe`, date]
  for amount in @amounts {
    cells.push(amount.map(n => if n < 0 { "({-n})" } else { "\"${n}.00\"" }) else "")
  }

  match @flaw {
    :sound => cells[0] = "\"A{export.separator} \"\"B\"\"\""
    :padded => cells = cells.map(cell => " {cell} ") + ["", ""]
    :timed => cells[1] += " 23:59"
    :short => _ = cells.pop()
    :long => cells.push("7")
    :unclosed => cells[4] = "\"7"
  }

  cells.join(export.separator)
}

fn Payment.date(self, is_day_first: Bool) -> Text? {
  (day, month) = if is_day_first { @halves } else { (@halves.1, @halves.0) }
  if @flaw is :short | :long | :unclosed or month is :thirteen { return none }
  "2026-{month.number.zero_pad(2)}-{day.number.zero_pad(2)}"
}

fn Bank.real_dates(self, is_day_first: Bool) -> Int {
  @payments().count(payment => payment.date(is_day_first) is not none)
}

pub data Added { column: Size, is_total: Bool, date: Text, amount: Amount }

// What I've asked for so far.
pub data Wish {
  column: Size,
  start: Amount? = none,
  is_day_first: Bool? = none,
  added: List<Added> = [],
}

// Each date with its number or its total, in drawn order. It's none if fewer than two are rows.
pub fn Bank.drawn(self, wish: Wish) -> List<(Text, Height)>? {
  is_day_first = wish.is_day_first else (@real_dates(true) >= @real_dates(false))
  var rows =
    @payments().filter_map(each => (try each.date(is_day_first), try each.amounts[wish.column]))
  if rows.size < 2 { return none }
  if rows[0].0 > rows[rows.size - 1].0 { rows.reverse() }
  rows.sort_by(row => row.0[..])

  var totals = List<(Text, Height)>()
  for each in wish.added {
    if each.column != wish.column { continue }
    if not each.is_total { rows.push((each.date, each.amount)) }
    if each.is_total and wish.start is not none { totals.push((each.date, whole(each.amount))) }
  }

  front = List.filled_by(rows.size, at => {
    total = wish.start.map(start => start + rows[..at + 1].sum(row => i32(row.1)))
    (rows[at].0, whole(i32(total else rows[at].1)))
  })

  front + totals
}

pub fn Bank.first_wish(self) -> Wish? {
  [1, 0, 2].map(column => Wish { column }).first_where(wish => @drawn(wish) is not none)
}

// The captions at the end of the page, as one line.
pub fn Bank.captions(self, wish: Wish) -> Text {
  var text = "this is the \"{headings[wish.column]}\" column"
  text += wish.start.map(start => ", added up from {start}.") else "."
  others = [0, 1, 2].filter(
    column => column != wish.column and @drawn(Wish { ..wish, column }) is not none
  )
  if not others.is_empty() {
    text += " say \"column\" and a name for another: {others.map(at => headings[at]).join(", ")}."
  }

  if wish.is_day_first is none and @real_dates(true) == @real_dates(false) {
    text += ` i put the day first. say "month first" if that's wrong.`
  }

  lost = @payments().size - (@drawn(Wish { ..wish, added: [] })?.size else 0)
  if lost > 0 {
    text += " i left out {lost.with_noun("line", "lines")} that i couldn't read."
  }

  text
}

type Column = Size where it <= 2

pub type Ask = column(Column) | add_up(Amount) | reread(is_day_first: Bool) | also(Half, Amount)

// Returns what I say, and what I then wish for.
pub fn Wish.after(self, ask: Ask) -> (Text, Wish) {
  match ask {
    :column(column) =>
      ("column {headings[column].upper_ascii()}", Wish { ..self, column, start: none })
    :add_up(start) => ("add up from {start}", Wish { ..self, start })
    :reread(is_day_first) =>
      (if is_day_first { "day first" } else { "month first" }, Wish { ..self, is_day_first })
    :also(day, amount) => {
      date = "2026-12-{day.number.zero_pad(2)}"
      more = Added { column: @column, is_total: @start is not none, date, amount }
      ("also {date}: {amount}", Wish { ..self, added: @added + [more] })
    }
  }
}
