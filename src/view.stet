// The part of a table that's drawn, and the captions that say which it is.
import printf
import ./cells { Order }
import ./height { Height }
import ./series { Series }
import ./story { Caption }
import ./tables { Table }

pub data View {
  table: Frozen<Table>,
  column: Size,
  start: Height? = none,  // What the column is added up from, if it is.
  chosen: Order? = none,
}

pub type Change =
  | column(heading: Text)
  | add_up(start: Height?)  // It's none if it was too long.
  | reread(Order)

// Returns none if the table has no column that can be drawn.
pub fn View.of(take table: Table) -> View? {
  column = try table.first_column()
  View { table: Frozen.of(table), column }
}

// Returns none if the change names a column that isn't there, or a start that's too long.
pub fn View.changed(self, change: Change) -> View? {
  match change {
    :column(heading) => View { ..self, column: try @table.find(heading), start: none }
    :add_up(start) => View { ..self, start: try start }
    :reread(order) => View { ..self, chosen: order }
  }
}

fn View.order(self) -> Order { @chosen else @table.likelier_order() }

// Returns none if it can't be drawn.
pub fn View.series(self) -> Series? {
  order = @order()
  if not @table.drawable(order).has(@column) { return none }

  numbers = Series.of(@table.readings(@column, order))
  start = @start else return numbers
  numbers.added_up(start)
}

pub fn View.captions(self) -> List<Caption> {
  adding = @start.map(start => ", added up from {height.show(start)}") else ""
  var words = "this is the \"{@heading(@column)}\" column{adding}."
  others = @table.drawable(@order()).filter(column => column != @column)
  if not others.is_empty() {
    names = others.map(column => @heading(column)).join(", ")
    words.add(" say \"column\" and a name for another: {names}.")
  }

  if @chosen is not none or not @table.has_tie() { return [:said(words)] }
  [:said(words), :said("i put the day first. say \"month first\" if that's wrong.")]
}

fn View.heading(self, column: Size) -> Text {
  printf.replace_control_chars(@table.headings[column])
}
