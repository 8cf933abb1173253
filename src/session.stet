// The conversation. It hears one line at a time, and returns the rows to print.
import unicode
import ./command { Command }
import ./drawing { Drawing }
import ./paste { Paste }
import ./picture { Row }
import ./plain_paste { PlainPaste }
import ./reading
import ./remarks { Refusal }
import ./samples { Sample }
import ./story
import ./tables { Table }
import ./view { Change, View }

pub type Session {
  width: Size,
  paste: Paste = Paste(),
  pub readonly drawing: Drawing? = none,
  pub readonly is_over: Bool = false,
}
  // Whatever is said, the drawn numbers are never wiped, and only give way to two or more.
  claim every method {
    if old @drawing is some(before) {
      @drawing is some(after)
        and (after.series.line == before.series.line or after.series.line.size >= 2)
    }
  }

pub fn Session.new(width: Size) -> Session { Session { width } }

pub fn Session.has_drawn(self) -> Bool { @drawing is not none }

pub fn Session.greeting(self) -> List<Row> { @say(remarks.greeting) }

pub fn Session.hear(edit self, line: Str) -> List<Row> {
  // A line that's neither empty nor a command goes into the paste.
  claim if not unicode.trim(line).is_empty() and command.parse(line) is none {
    is_pasted(line, old self, self, result)
  }

  // A table with tabs ignores a blank row. Any other blank line ends the paste.
  claim if unicode.trim(line).is_empty() {
    if old @paste is :table(table) and table.separator == '\t' and line.has('\t') {
      self == old self and result.is_empty()
    } else {
      @paste == Paste()
    }
  }

  if paste.is_blank(line) {
    return if @paste.has_blank_row(line) { [] } else { @end_paste() }
  }

  order = command.parse(line) else return @add_to_paste(line)
  if @paste.takes_as_row(line, order) { return @add_to_paste(line) }

  // A table's headings may read like a command too, as "Column 1,Column 2" does. If the command
  // could only be refused, the next line decides which it was.
  ended = @end_paste()
  if @refusal_of_words(order) is some(refusal) and tables.headings_in(line) is not none {
    @paste = Paste.headed_by(line, refusal)
    return ended
  }

  ended + @obey(order)
}

// Says so if the line can't be read, unless it's a table's.
pub fn Session.add_to_paste(edit self, line: Str) -> List<Row> {
  claim is_pasted(line, old self, self, result)

  due = @paste.add(line)
  @say_each(due)
}

// The paste has taken the line, and the reply is just the remarks that this made due.
spec fn is_pasted(line: Str, before: Session, after: Session, reply: [Row]) -> Bool {
  after.drawing == before.drawing and any due: List<Text> {
    after.paste.follows(before.paste, line, due) and reply == after.say_each(due)
  }
}

// A terminal may have cut the line short, so none of it is used.
pub fn Session.skip_long_line(edit self, line: [u8]) -> List<Row> {
  // I'm told at once, nothing is drawn or obeyed, and it's counted.
  claim result == @say_each((old @paste).waiting()) + @say(remarks.too_long)
  claim @drawing == old @drawing and @is_over == old @is_over
  claim @paste.gains_unread_line(old @paste)

  due = @paste.add_unread(line)
  @say_each(due) + @say(remarks.too_long)
}

// Draws the numbers that have been pasted, if there are any, or says why it won't.
pub fn Session.end_paste(edit self) -> List<Row> {
  spec owed = (old self).say_each((old @paste).waiting())
  claim @paste == Paste()
  claim match old @paste {
    :table(table) => is_table_ended(table, old self, self, result)
    :plain(numbers, _) => result.first_items(owed.size) == owed
      and are_numbers_ended(numbers, old self, self, result[owed.size..])
  }

  due = @say_each(@paste.waiting())
  match take replace(edit @paste, Paste()) {
    :table(table) => @end_table(table)
    :plain(numbers, _) => due + @end_numbers(numbers)
  }
}

// It's only refused if no column can be drawn, and then nothing changes.
spec fn is_table_ended(table: Table, before: Session, after: Session, reply: [Row]) -> Bool {
  if table.first_column() is some(column) {
    after.has_shown(View { table: Frozen.of(table), column }, reply)
  } else {
    after.drawing == before.drawing and reply == before.refuse(:no_column)
  }
}

// The reply is the picture of just that, with the house at its first number.
spec fn Session.has_shown(self, wanted: View, reply: [Row]) -> Bool {
  @drawing is some(drawn) and drawn.shows(wanted) and reply == drawn.page(@width)
}

fn Session.end_table(edit self, take table: Table) -> List<Row> {
  claim is_table_ended(table, old self, self, result)

  first = View.of(table) else return @refuse(:no_column)
  @show(Drawing.of_view(first) else panic("its first column can be drawn"))
}

fn Session.end_numbers(edit self, take numbers: PlainPaste) -> List<Row> {
  claim are_numbers_ended(numbers, old self, self, result)

  var kept = numbers.without_bare_dates()
  if kept.readings.is_empty() { return [] }

  title = kept.drop_title()
  kept.split_tight_list()
  if kept.refusal(@has_drawn()) is some(refusal) { return @refuse(refusal) }

  page = @show(Drawing.of_readings(kept.readings, kept.left_out))
  year = title else return page
  @say(remarks.title(year)) + page
}

// Either I'm told why nothing has changed, or all is drawn, or all but a title that I'm told of.
// Three or more numbers are only refused if some line has exactly two.
spec fn are_numbers_ended(
  numbers: PlainPaste,
  before: Session,
  after: Session,
  reply: [Row],
) -> Bool {
  kept = numbers.without_bare_dates()
  if kept.readings.is_empty() { return after.drawing == before.drawing and reply.is_empty() }

  ((kept.counts.has(2) or kept.readings.size <= 2)
      and after.drawing == before.drawing
      and (reply == after.refuse(:lone_number)
        or any number: Size { reply == after.refuse(:two_on_a_line(number)) }))
    or (after.drawing is some(drawn)
      and drawn.is_of(kept.numbers_from(0), kept.left_out)
      and reply == drawn.page(after.width))
    or (after.drawing is some(drawn)
      and reading.title_year(kept.first_lines[0]) is some(year)
      and drawn.is_of(kept.numbers_from(1), kept.left_out - kept.subheadings)
      and reply == after.say(remarks.title(year)) + drawn.page(after.width))
}

fn Session.obey(edit self, order: Command) -> List<Row> {
  // Only a sample, "also" or a table's command changes my numbers. Otherwise the house only moves
  // to where I ask for it.
  claim if order is not :sample(_) | :also(_) | :change(_) and old @drawing is some(before) {
    @drawing is some(after)
      and after.series == before.series
      and after.left_out == before.left_out
      and after.view == before.view
      and after.trip.house
        == if order is :move_house(place) {
          place else before.series.line[0]
        } else {
          before.trip.house
        }
  }

  // No other command loses a cell of my table, so I can always go back to a column.
  claim if order is not :sample(_) and old @drawing?.view is some(before) {
    @drawing?.view is some(after) and after.table == before.table
  }

  // Nor does one lose a number that I added to it.
  claim if order is not :sample(_) and old @drawing?.view is some(before) {
    @drawing?.view is some(after) and after.extras.first_items(before.extras.size) == before.extras
  }

  // "also" adds just one number, or else I'm told why not, and nothing changes.
  claim if order is :also(number) {
    if old @drawing is some(before) {
      if number is some(added) and not before.series.is_only_a_date(added) {
        @drawing is some(after) and after.has_added(before, added) and result == after.page(@width)
      } else {
        self == old self and result == @refuse(:not_one_number)
      }
    } else {
      self == old self and result == @refuse(:nothing_drawn)
    }
  }

  // A refusal that had to wait is the one that the command would have got.
  claim if (old self).refusal_of_words(order) is some(refusal) {
    self == old self and result == @refuse(refusal)
  }

  match order {
    :help => picture.verbatim(command.help, @width)
    :sample(sample) => @draw_sample(sample)
    :change(change) => @change_view(change)
    :quit => {
      @is_over = true
      @say(remarks.goodbye)
    }
    :move_house(place) => @redraw((edit drawn) => drawn.move_house(place))
    :also(number) => @redraw((edit drawn) => drawn.add(number))
    :usual => @redraw((edit drawn) => drawn.move_house(drawn.trip.house))
    :fewer => @ask_for_fewer()
    :tickets => @list_tickets()
  }
}

// Returns the refusal for "column" with no such heading, or for "also" with no number.
fn Session.refusal_of_words(self, order: Command) -> Refusal? {
  match order {
    :change(:column(heading)) => {
      shown = @drawing?.view else return :no_table
      if shown.table.find(heading) is none { :cant_draw } else { none }
    }
    :also(none) => if @has_drawn() { :not_one_number } else { :nothing_drawn }
    else => none
  }
}

fn Session.change_view(edit self, change: Change) -> List<Row> {
  // What I ask for is drawn if it can be. Otherwise I'm told, and nothing changes.
  claim if old @drawing?.view is some(shown) {
    if shown.changed(change) is some(wanted) and wanted.can_be_drawn() {
      @has_shown(wanted, result)
    } else {
      self == old self and result == @refuse(:cant_draw)
    }
  } else {
    self == old self and result == @refuse(:no_table)
  }

  shown = @drawing?.view else return @refuse(:no_table)
  wanted = shown.changed(change) else return @refuse(:cant_draw)
  drawn = Drawing.of_view(wanted) else return @refuse(:cant_draw)
  @show(drawn)
}

fn Session.draw_sample(edit self, sample: Sample) -> List<Row> {
  var rows = @say(sample.about)
  for line in sample.file.utf8_lossy().lines() { rows += @add_to_paste(line) }
  rows + @end_paste()
}

fn Session.ask_for_fewer(edit self) -> List<Row> {
  edit drawn = @drawing else return @refuse(:nothing_drawn)
  if drawn.take_fewer_buses() { drawn.page(@width) } else { @say(story.why_not_fewer(drawn.trip)) }
}

fn Session.list_tickets(self) -> List<Row> {
  drawn = @drawing else return @refuse(:nothing_drawn)
  if drawn.trip.way is :buses(rides) and not rides.is_empty() {
    return picture.captions(story.tickets(drawn.series, rides), @width)
  }

  @say(remarks.no_tickets)
}

// Replaces the drawing, and returns its page.
fn Session.show(edit self, take drawn: Drawing) -> List<Row> {
  proved require drawn.series.line.size >= 2 or @drawing is none

  rows = drawn.page(@width)
  @drawing = drawn
  rows
}

// Changes the drawing, and returns its page, or else the reason that it can't be changed.
fn Session.redraw(edit self, change: fn(edit Drawing) fails Refusal) -> List<Row> {
  edit drawn = @drawing else return @refuse(:nothing_drawn)
  change(edit drawn) catch refusal { return @refuse(refusal) }
  drawn.page(@width)
}

fn Session.refuse(self, refusal: Refusal) -> List<Row> { @say(refusal.words()) }

fn Session.say_each(self, due: [Text]) -> List<Row> {
  claim if due.is_empty() { result.is_empty() }

  if due.is_empty() { return [] }  // It nearly always is, and a paste may have a million lines.
  due.flat_map(words => @say(words))
}

fn Session.say(self, words: Str) -> List<Row> { picture.captions([:said(words)], @width) }
