// The conversation. It hears one line at a time, and returns the rows to print.
import unicode
import ./cells
import ./command { Command }
import ./drawing { Drawing }
import ./picture { Row }
import ./plain_paste { PlainPaste }
import ./reading
import ./remarks { Refusal }
import ./samples { Sample }
import ./story
import ./tables { Table }
import ./view { Change, View }

// What kind of paste is coming in. Its first two lines decide, after any that are only words.
type Form =
  | unknown
  | headings(Text, is_command: Bool)  // Its latest line could be a table's first.
  | table(Table)
  | numbers

pub type Session {
  width: Size,
  form: Form = :unknown,
  paste: PlainPaste = PlainPaste(),
  held: List<Row> = [],  // What to say about a line, if it turns out not to be headings.
  drawing: Drawing? = none,
  pub readonly is_over: Bool = false,
}
  // Whatever is said, the drawn numbers are never wiped, and only give way to two or more.
  claim every method {
    if old @drawing is some(before) {
      @drawing is some(after)
        and (after.series.line == before.series.line or after.series.line.size >= 2)
    }
  }

pub fn Session.new(width: Size) -> Session { Session { width } }

pub fn Session.has_drawn(self) -> Bool { @drawing is not none }

pub fn Session.greeting(self) -> List<Row> { @say(remarks.greeting) }

pub fn Session.hear(edit self, line: Str) -> List<Row> {
  // Unless a command's answer is owed, the reply is only about this line and the paste.
  claim if is_for_paste(line) and old @form is not :headings(_, true) {
    is_pasted(line, old self, self, result)
  }

  // A table with tabs ignores a blank row. Any other blank line ends the paste.
  claim if unicode.trim(line).is_empty() {
    if old @form is :table(table) and table.separator == '\t' and line.has('\t') {
      self == old self and result.is_empty()
    } else {
      @form is :unknown
    }
  }

  // With no row below it, "column a, b" was a command after all.
  if @form is :headings(first, true) and Table.start(first, line) is none {
    answer = @end_paste()
    return answer + @act_on(line)
  }

  @act_on(line)
}

// A line that's neither empty nor a command goes into the paste.
spec fn is_for_paste(line: Str) -> Bool {
  not unicode.trim(line).is_empty() and command.parse(line) is none
}

fn Session.act_on(edit self, line: Str) -> List<Row> {
  claim if is_for_paste(line) { is_pasted(line, old self, self, result) }

  if unicode.trim(line).is_empty() {
    return if @form.has_blank_row(line) { [] } else { @end_paste() }
  }

  order = command.parse(line) else return @add_to_paste(line)
  if @form.takes_as_row(line, order) { return @add_to_paste(line) }

  drawn = @end_paste()
  if not @may_be_headings(line, order) { return drawn + @obey(order) }

  // There's no such column or number, so this only refuses.
  @held = @obey(order)
  @form = :headings(line, is_command: true)
  drawn
}

// A spreadsheet copies an empty row as just its tabs.
fn Form.has_blank_row(self, blank: Str) -> Bool {
  self is :table(table) and table.separator == '\t' and blank.has('\t')
}

// A table's row may read like a command, as "Column Cafe,14/03/2026,5" does.
fn Form.takes_as_row(self, line: Str, order: Command) -> Bool {
  match self {
    :unknown | :numbers => false
    :headings(first, _) => Table.start(first, line) is not none
    :table(table) => line.has(table.separator) and match order {
      :change(:column(heading)) => table.find(heading) is none
      :also(_) => not cells.ends_in_numbers(line, table.separator)  // A row has a date there.
      else => table.separator != ','  // The comma in "house 1,200" only marks thousands.
    }
  }
}

// So may its headings, as "Column 1,Column 2" does.
fn Session.may_be_headings(self, line: Str, order: Command) -> Bool {
  is_refused = match order {
    :change(:column(heading)) => @drawing?.view?.table.find(heading) is none
    :also(number) => number is none
    else => false
  }

  is_refused and tables.headings_in(line) is not none
}

// The line is a table's next row, or else it's read as numbers. Only a remark on what may be
// headings is held back.
spec fn is_pasted(line: Str, before: Session, after: Session, reply: [Row]) -> Bool {
  if after.form is :table(table) {
    after.drawing == before.drawing and reply.is_empty() and match before.form {
      :table(had) => if unicode.trim(line).is_empty() {
        table == had
      } else {
        table.follows(had, line)
      }
      :headings(first, _) => Table.start(first, line) == table
      :unknown | :numbers => false
    }
  } else {
    before.form is not :table(_)
      and is_heard(line, before, after, reply)
      and (after.form is :headings(_, _) or after.held.is_empty())
  }
}

// Either all of the line's numbers join the paste, or else I'm told that it was skipped.
spec fn is_heard(line: Str, before: Session, after: Session, reply: [Row]) -> Bool {
  after.drawing == before.drawing
    and after.paste.follows(before.paste, line)
    and (if before.paste.read(line) returns _ { reply + after.held == before.held })
    and (if before.paste.read(line) fails problem {
      reply + after.held == before.held + before.say(remarks.skipped(problem))
    })
}

// Says so if the line can't be read, unless it's a table's.
pub fn Session.add_to_paste(edit self, line: Str) -> List<Row> {
  claim is_pasted(line, old self, self, result)

  is_blank = unicode.trim(line).is_empty()
  if not is_blank { @follow_form(line) }
  if @form is :table(_) { return [] }

  owed = if is_blank { [] } else { replace(edit @held, []) }
  @add_numbers(line)
  if @form is :headings(_, _) { owed } else { owed + replace(edit @held, []) }
}

// Works out whether the paste is a table, and adds the line to it if so.
fn Session.follow_form(edit self, line: Str) {
  match edit @form {
    :unknown => @form = Form.starting_with(line)
    :headings(first, _) => if Table.start(first, line) is some(table) {
      @form = :table(table)
      @paste = PlainPaste()
      @held = []
    } else {
      @form = if is_only_words(first) { Form.starting_with(line) } else { :numbers }
    }
    :table(table) => table.add(line)
    :numbers => {}
  }
}

fn Form.starting_with(line: Str) -> Form {
  if tables.headings_in(line) is not none { return :headings(line, is_command: false) }
  if is_only_words(line) { :unknown } else { :numbers }
}

// No line so far would stop a table from starting below it.
fn Form.is_open(self) -> Bool {
  self is :unknown
    or (self is :headings(first, is_command) and (is_command or is_only_words(first)))
}

// It has no digit, and it's skipped.
fn is_only_words(line: Str) -> Bool {
  if reading.has_digits(line) { return false }
  _ = reading.read_line(line) catch _ { return true }
  false
}

fn Session.add_numbers(edit self, line: Str) {
  claim is_heard(line, old self, self, [])

  if @paste.add(line) is some(problem) { @held += @say(remarks.skipped(problem)) }
}

// A terminal may have cut the line short, so none of it is used.
pub fn Session.skip_long_line(edit self, line: [u8]) -> List<Row> {
  // I'm told at once, nothing is drawn or obeyed, and it's counted.
  claim result == old @held + @say(remarks.too_long)
  claim @drawing == old @drawing and @is_over == old @is_over
  claim if old @form is :table(had) {
    @form is :table(has) and has.gains_unread_row(had)
  } else {
    @paste.gains_unread_line(old @paste)
  }

  if edit @form is :table(table) {
    table.add_unread()
  } else {
    @form = if @form.is_open() and not reading.has_digits(line) { :unknown } else { :numbers }
    @paste.add_unread()
  }

  held = replace(edit @held, [])
  held + @say(remarks.too_long)
}

// Draws the numbers that have been pasted, if there are any, or says why it won't.
pub fn Session.end_paste(edit self) -> List<Row> {
  claim @form is :unknown
  claim if old @form is :table(table) {
    is_table_ended(table, old self, self, result)
  } else {
    @paste == PlainPaste()
      and @held.is_empty()
      and result.first_items((old @held).size) == old @held
      and are_numbers_ended(old self, self, result[(old @held).size..])
  }

  if replace(edit @form, :unknown) is :table(table) { return @end_table(table) }

  held = replace(edit @held, [])
  held + @end_numbers()
}

// It's only refused if no column can be drawn, and then nothing changes.
spec fn is_table_ended(table: Table, before: Session, after: Session, reply: [Row]) -> Bool {
  if table.first_column() is some(column) {
    after.has_shown(View { table: Frozen.of(table), column }, reply)
  } else {
    after.drawing == before.drawing and reply == before.refuse(:no_column)
  }
}

// The reply is the picture of just that, with the house at its first number.
spec fn Session.has_shown(self, wanted: View, reply: [Row]) -> Bool {
  @drawing is some(drawn) and drawn.shows(wanted) and reply == drawn.page(@width)
}

fn Session.end_table(edit self, take table: Table) -> List<Row> {
  claim is_table_ended(table, old self, self, result)

  first = View.of(table) else return @refuse(:no_column)
  @show(Drawing.of_view(first) else panic("its first column can be drawn"))
}

fn Session.end_numbers(edit self) -> List<Row> {
  claim @paste == PlainPaste() and are_numbers_ended(old self, self, result)

  var paste = replace(edit @paste, PlainPaste()).without_bare_dates()
  if paste.readings.is_empty() { return [] }

  title = paste.drop_title()
  paste.split_tight_list()
  if paste.refusal(@has_drawn()) is some(refusal) { return @refuse(refusal) }

  page = @show(Drawing.of_readings(paste.readings, paste.left_out))
  year = title else return page
  @say(remarks.title(year)) + page
}

// Either I'm told why nothing has changed, or all is drawn, or all but a title that I'm told of.
// Three or more numbers are only refused if some line has exactly two.
spec fn are_numbers_ended(before: Session, after: Session, reply: [Row]) -> Bool {
  pasted = before.paste.without_bare_dates()
  if pasted.readings.is_empty() { return after.drawing == before.drawing and reply.is_empty() }

  ((pasted.counts.has(2) or pasted.readings.size <= 2)
      and after.drawing == before.drawing
      and (reply == after.refuse(:lone_number)
        or any number: Size { reply == after.refuse(:two_on_a_line(number)) }))
    or (after.drawing is some(drawn)
      and drawn.is_of(pasted.numbers_from(0), pasted.left_out)
      and reply == drawn.page(after.width))
    or (after.drawing is some(drawn)
      and reading.title_year(pasted.first_lines[0]) is some(year)
      and drawn.is_of(pasted.numbers_from(1), pasted.left_out - pasted.subheadings)
      and reply == after.say(remarks.title(year)) + drawn.page(after.width))
}

fn Session.obey(edit self, order: Command) -> List<Row> {
  // Only a sample, "also" or a table's command changes my numbers. Otherwise the house only moves
  // to where I ask for it.
  claim if order is not :sample(_) | :also(_) | :change(_) and old @drawing is some(before) {
    @drawing is some(after)
      and after.series == before.series
      and after.left_out == before.left_out
      and after.view == before.view
      and after.trip.house
        == if order is :move_house(place) {
          place else before.series.line[0]
        } else {
          before.trip.house
        }
  }

  // No other command loses a cell of my table, so I can always go back to a column.
  claim if order is not :sample(_) and old @drawing?.view is some(before) {
    @drawing?.view is some(after) and after.table == before.table
  }

  // Nor does one lose a number that I added to it.
  claim if order is not :sample(_) and old @drawing?.view is some(before) {
    @drawing?.view is some(after) and after.extras.first_items(before.extras.size) == before.extras
  }

  // "also" adds just one number, or else I'm told why not, and nothing changes.
  claim if order is :also(number) {
    if old @drawing is some(before) {
      if number is some(added) and not before.series.is_only_a_date(added) {
        @drawing is some(after) and after.has_added(before, added) and result == after.page(@width)
      } else {
        self == old self and result == @refuse(:not_one_number)
      }
    } else {
      self == old self and result == @refuse(:nothing_drawn)
    }
  }

  match order {
    :help => picture.verbatim(command.help, @width)
    :sample(sample) => @draw_sample(sample)
    :change(change) => @change_view(change)
    :quit => {
      @is_over = true
      @say(remarks.goodbye)
    }
    :move_house(place) => @redraw((edit drawn) => drawn.move_house(place))
    :also(number) => @redraw((edit drawn) => drawn.add(number))
    :usual => @redraw((edit drawn) => drawn.move_house(drawn.trip.house))
    :fewer => @ask_for_fewer()
    :tickets => @list_tickets()
  }
}

fn Session.change_view(edit self, change: Change) -> List<Row> {
  // What I ask for is drawn if it can be. Otherwise I'm told, and nothing changes.
  claim if old @drawing?.view is some(shown) {
    if shown.changed(change) is some(wanted) and wanted.can_be_drawn() {
      @has_shown(wanted, result)
    } else {
      self == old self and result == @refuse(:cant_draw)
    }
  } else {
    self == old self and result == @refuse(:no_table)
  }

  shown = @drawing?.view else return @refuse(:no_table)
  wanted = shown.changed(change) else return @refuse(:cant_draw)
  drawn = Drawing.of_view(wanted) else return @refuse(:cant_draw)
  @show(drawn)
}

fn Session.draw_sample(edit self, sample: Sample) -> List<Row> {
  var rows = @say(sample.about)
  for line in sample.file.utf8_lossy().lines() { rows += @add_to_paste(line) }
  rows + @end_paste()
}

fn Session.ask_for_fewer(edit self) -> List<Row> {
  edit drawn = @drawing else return @refuse(:nothing_drawn)
  if drawn.take_fewer_buses() { drawn.page(@width) } else { @say(story.why_not_fewer(drawn.trip)) }
}

fn Session.list_tickets(self) -> List<Row> {
  drawn = @drawing else return @refuse(:nothing_drawn)
  if drawn.trip.way is :buses(rides) and not rides.is_empty() {
    return picture.captions(story.tickets(drawn.series, rides), @width)
  }

  @say(remarks.no_tickets)
}

// Replaces the drawing, and returns its page.
fn Session.show(edit self, take drawn: Drawing) -> List<Row> {
  rows = drawn.page(@width)
  @drawing = drawn
  rows
}

// Changes the drawing, and returns its page, or else the reason that it can't be changed.
fn Session.redraw(edit self, change: fn(edit Drawing) fails Refusal) -> List<Row> {
  edit drawn = @drawing else return @refuse(:nothing_drawn)
  change(edit drawn) catch refusal { return @refuse(refusal) }
  drawn.page(@width)
}

fn Session.refuse(self, refusal: Refusal) -> List<Row> { @say(refusal.words()) }

fn Session.say(self, words: Str) -> List<Row> { picture.captions([:said(words)], @width) }
