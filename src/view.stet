// The part of a table that's drawn, and the captions that say which it is.
import printf
import ./dates { Order }
import ./height { Height }
import ./reading { Reading }
import ./series { Series }
import ./story { Caption }
import ./tables { Table }

// A number that isn't in the table, but was put on the end of a column or of its totals.
pub data Extra { column: Size, is_total: Bool, number: Reading }

pub data View {
  table: Frozen<Table>,
  column: Size,
  start: Height? = none,  // What the column is added up from, if it is.
  chosen: Order? = none,
  extras: List<Extra> = [],  // Those of every column, in the order that they were added.
}

pub type Change =
  | column(heading: Text)
  | add_up(start: Height?)  // It's none if it was too long.
  | reread(Order)

// Returns none if the table has no column that can be drawn.
pub fn View.of(take table: Table) -> View? {
  column = try table.first_column()
  View { table: Frozen.of(table), column }
}

// Returns none if the change names a column that isn't there, or a start that's too long.
pub fn View.changed(self, change: Change) -> View? {
  match change {
    :column(heading) => View { ..self, column: try @table.find(heading), start: none }
    :add_up(start) => View { ..self, start: try start }
    :reread(order) => View { ..self, chosen: order }
  }
}

pub fn View.with_extra(self, number: Reading) -> View {
  claim result.gains(self, number)

  extra = Extra { column: @column, is_total: @start is not none, number }
  View { ..self, extras: @extras + [extra] }
}

// The number joins the drawn column's numbers, or else its totals, and no other column gains it.
pub spec fn View.gains(self, before: View, number: Reading) -> Bool {
  self == View { ..before, extras: @extras }
    and @extras.first_items(before.extras.size) == before.extras
    and every column: Size {
      every is_total: Bool {
        extras_in(@extras, column, is_total)
          == extras_in(before.extras, column, is_total)
            + if column == @column and is_total == (@start is not none) { [number] } else { [] }
      }
    }
}

fn View.added(self, is_total: Bool) -> List<Reading> {
  claim result == extras_in(@extras, @column, is_total)

  @extras
    .filter(extra => extra.column == @column and extra.is_total == is_total)
    .map(extra => extra.number)
}

// How many of the drawn numbers aren't rows.
pub fn View.extra_count(self) -> Int {
  claim result == @extras_shown()

  @added(is_total: false).size + if @start is none { 0 } else { @added(is_total: true).size }
}

pub spec fn View.extras_shown(self) -> Int {
  extras_in(@extras, @column, is_total: false).size
    + if @start is none { 0 } else { extras_in(@extras, @column, is_total: true).size }
}

fn View.order(self) -> Order { @chosen else @table.likelier_order() }

// Returns none if it can't be drawn.
pub fn View.series(self) -> Series? {
  claim if result is some(drawn) {
    @shows(drawn) and 2 <= drawn.line.size - @extras_shown() <= @table.rows.size
  }

  claim (result is not none) == @can_be_drawn()

  if not @table.drawable(@order()).has(@column) { return none }

  numbers = @numbers()
  start = @start else return numbers
  (try numbers.added_up(start)).followed_by(@added(is_total: true))
}

// It's the column's numbers, put in order like any others, and then those that were added to it.
// Or else it's their totals, and then the totals that were added.
pub spec fn View.shows(self, drawn: Series) -> Bool {
  if @table.count(@column, @order()) < 2 { return false }

  rows = Series.of(@table.readings(@column, @order()))
  more = extras_in(@extras, @column, is_total: false)
  is_permutation(rows.readings(), @table.readings(@column, @order()))
    and rows.line.size == @table.count(@column, @order())
    and if @start is some(start) {
      is_added_up(drawn, rows, more, start, extras_in(@extras, @column, is_total: true))
    } else {
      drawn.extends(rows, more)
    }
}

spec fn extras_in(extras: [Extra], column: Size, is_total: Bool) -> [Reading] {
  extras
    .filter(extra => extra.column == column and extra.is_total == is_total)
    .map(extra => extra.number)
}

spec fn is_added_up(
  drawn: Series,
  rows: Series,
  more: [Reading],
  start: Height,
  totals: [Reading],
) -> Bool {
  parts = rows.line + more.map(each => each.height)
  drawn.names == rows.names + more.map(each => each.name) + totals.map(each => each.name)
    and drawn.line.size == parts.size + totals.size
    and (every at in 0..parts.size { drawn.line[at] == start + parts[..at + 1].sum() })
    and drawn.line[parts.size..] == totals.map(each => each.height)
    and (if more.is_empty() and totals.is_empty() { drawn.adds_up(rows, start) })
}

// With one more extra, the view draws all that it did before, and then that number.
pub proof fn extra_comes_last(
  had: View,
  before: Series,
  number: Reading,
  has: View,
  after: Series,
) {
  require had.shows(before), has.gains(had, number), has.shows(after)
  claim after.extends(before, [number]) and has.extras_shown() == had.extras_shown() + 1

  prove has.order() == had.order()

  more = extras_in(had.extras, had.column, is_total: false)
  if had.start is not none {
    prove extras_in(has.extras, has.column, is_total: false) == more
  } else {
    prove extras_in(has.extras, has.column, is_total: false) == more + [number]
  }
}

pub spec fn View.can_be_drawn(self) -> Bool {
  @table.can_draw(@column, @order())
    and not (@start is some(start) and series.has_long_total(@numbers().line, start))
}

fn View.numbers(self) -> Series {
  Series.of(@table.readings(@column, @order())).followed_by(@added(is_total: false))
}

// Asking for a column draws the same numbers, whichever columns or totals came between.
pub proof fn going_back_loses_nothing(first: View, detour: Change, heading: Text) {
  require detour is not :reread(_)
  claim if first.changed(detour) is some(other) {
    other.changed(:column(heading)) == first.changed(:column(heading))
  }
}

pub fn View.captions(self) -> List<Caption> {
  adding = @start.map(start => ", added up from {height.show(start)}") else ""
  var words = "this is the \"{@heading(@column)}\" column{adding}."
  others = @table.drawable(@order()).filter(column => column != @column)
  if not others.is_empty() {
    names = others.map(column => @heading(column)).join(", ")
    words.add(" say \"column\" and a name for another: {names}.")
  }

  if @chosen is not none or not @table.has_tie() { return [:said(words)] }
  [:said(words), :said("i put the day first. say \"month first\" if that's wrong.")]
}

fn View.heading(self, column: Size) -> Text {
  printf.replace_control_chars(@table.headings[column])
}
