// The part of a table that's drawn, and the captions that say which it is.
import printf
import ./cells { Order }
import ./height { Height }
import ./reading { Reading }
import ./series { Series }
import ./story { Caption }
import ./tables { Table }

// A number that isn't in the table, but was put on the end of a column or of its totals.
pub data Extra { column: Size, is_total: Bool, number: Reading }

pub data View {
  table: Frozen<Table>,
  column: Size,
  start: Height? = none,  // What the column is added up from, if it is.
  chosen: Order? = none,
  extras: List<Extra> = [],  // Those of every column, in the order that they were added.
}

pub type Change =
  | column(heading: Text)
  | add_up(start: Height?)  // It's none if it was too long.
  | reread(Order)

// Returns none if the table has no column that can be drawn.
pub fn View.of(take table: Table) -> View? {
  column = try table.first_column()
  View { table: Frozen.of(table), column }
}

// Returns none if the change names a column that isn't there, or a start that's too long.
pub fn View.changed(self, change: Change) -> View? {
  match change {
    :column(heading) => View { ..self, column: try @table.find(heading), start: none }
    :add_up(start) => View { ..self, start: try start }
    :reread(order) => View { ..self, chosen: order }
  }
}

pub fn View.with_extra(self, number: Reading) -> View {
  extra = Extra { column: @column, is_total: @start is not none, number }
  View { ..self, extras: @extras + [extra] }
}

fn View.added(self, is_total: Bool) -> List<Reading> {
  @extras
    .filter(extra => extra.column == @column and extra.is_total == is_total)
    .map(extra => extra.number)
}

// How many of the drawn numbers aren't rows.
pub fn View.extra_count(self) -> Int {
  @added(is_total: false).size + if @start is none { 0 } else { @added(is_total: true).size }
}

fn View.order(self) -> Order { @chosen else @table.likelier_order() }

// Returns none if it can't be drawn.
pub fn View.series(self) -> Series? {
  claim if result is some(drawn) { @shows(drawn) and 2 <= drawn.line.size <= @table.rows.size }
  claim (result is not none) == @can_be_drawn()

  if not @table.drawable(@order()).has(@column) { return none }

  numbers = @numbers()
  start = @start else return numbers
  (try numbers.added_up(start)).followed_by(@added(is_total: true))
}

// It's the column's numbers, put in order like any others, or else their totals.
pub spec fn View.shows(self, drawn: Series) -> Bool {
  numbers = @sorted()
  is_permutation(numbers.readings(), @table.readings(@column, @order()))
    and numbers.line.size == @table.count(@column, @order())
    and if @start is some(start) { drawn.adds_up(numbers, start) } else { drawn == numbers }
}

pub spec fn View.can_be_drawn(self) -> Bool {
  @table.can_draw(@column, @order())
    and not (@start is some(start) and series.has_long_total(@sorted().line, start))
}

fn View.sorted(self) -> Series { Series.of(@table.readings(@column, @order())) }

fn View.numbers(self) -> Series { @sorted().followed_by(@added(is_total: false)) }

// Asking for a column draws the same numbers, whichever columns or totals came between.
pub proof fn going_back_loses_nothing(first: View, detour: Change, heading: Text) {
  require detour is not :reread(_)
  claim if first.changed(detour) is some(other) {
    other.changed(:column(heading)) == first.changed(:column(heading))
  }
}

pub fn View.captions(self) -> List<Caption> {
  adding = @start.map(start => ", added up from {height.show(start)}") else ""
  var words = "this is the \"{@heading(@column)}\" column{adding}."
  others = @table.drawable(@order()).filter(column => column != @column)
  if not others.is_empty() {
    names = others.map(column => @heading(column)).join(", ")
    words.add(" say \"column\" and a name for another: {names}.")
  }

  if @chosen is not none or not @table.has_tie() { return [:said(words)] }
  [:said(words), :said("i put the day first. say \"month first\" if that's wrong.")]
}

fn View.heading(self, column: Size) -> Text {
  printf.replace_control_chars(@table.headings[column])
}
