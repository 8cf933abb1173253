// The conversation. It hears one line at a time, and returns the rows to print.
import unicode
import ./command { Command }
import ./height { Height }
import ./picture { Row }
import ./reading { Reading, Unreadable }
import ./route { Trip }
import ./samples { Sample }
import ./series { Series }
import ./story { Caption }

// The lines that have come since the last picture.
type Paste {
  readings: List<Reading> = [],
  first_line: Text = "",  // The one that gave the first reading.
  left_out: Size = 0,
}

type Drawing { series: Series, trip: Trip, left_out: Size }
  // The buses run on the same numbers that are drawn.
  claim @trip.line == @series.line

pub type Session {
  width: Size,
  paste: Paste = Paste {},
  drawing: Drawing? = none,
  pub readonly is_over: Bool = false,
}

pub fn Session.new(width: Size) -> Session { Session { width } }

pub fn Session.has_drawn(self) -> Bool { @drawing is not none }

pub fn Session.greeting(self) -> List<Row> {
  @say(
    "paste some numbers and then an empty line, and i will draw them.\nor say \"sample\", or \"help\"."
  )
}

pub fn Session.hear(edit self, line: Str) -> List<Row> {
  if unicode.trim(line).is_empty() { return @end_paste() }
  order = command.parse(line) else return @add_to_paste(line)
  drawn = @end_paste()
  drawn + @obey(order)
}

// Says so at once if the line can't be read.
pub fn Session.add_to_paste(edit self, line: Str) -> List<Row> {
  readings = reading.read_line(line) catch problem {
    // A heading or a misspelled command isn't a lost number.
    if not @paste.readings.is_empty() or line.bytes.any(b => b.is_digit()) { @paste.left_out += 1 }
    return @say(complaint(problem))
  }

  if @paste.readings.is_empty() { @paste.first_line = line }
  @paste.readings.append(readings)
  []
}

// Draws the numbers that have been pasted, if there are any, in place of the old ones.
pub fn Session.end_paste(edit self) -> List<Row> {
  paste = replace(edit @paste, Paste {})
  if paste.readings.is_empty() { return [] }

  // One number isn't much of a chart, so its commas were probably meant to separate several.
  several = if paste.readings.size == 1 {
    reading.read_as_tight_list(paste.first_line)
  } else {
    none
  }

  numbers = Series.of(several else paste.readings)
  trip = Trip.plan(numbers.line, numbers.line[0])
  drawing = Drawing { series: numbers, trip, left_out: paste.left_out }
  rows = drawing.page(@width)
  @drawing = drawing
  rows
}

fn Session.obey(edit self, order: Command) -> List<Row> {
  width = @width
  match order {
    :help => picture.verbatim(command.help, width)
    :sample(sample) => @draw_sample(sample)
    :quit => {
      @is_over = true
      @say("bye. the pigeon says nothing.")
    }
    :move_house(place) => @with_drawing((edit drawing) => drawing.move_house(place, width))
    :usual => @with_drawing((edit drawing) => drawing.move_house(drawing.trip.house, width))
    :fewer => @with_drawing((edit drawing) => drawing.ask_for_fewer(width))
    :tickets => @with_drawing((edit drawing) => drawing.tickets(width))
  }
}

fn Session.draw_sample(edit self, sample: Sample) -> List<Row> {
  var rows = @say(sample.about)
  for line in sample.file.utf8_lossy().lines() { rows += @add_to_paste(line) }
  rows + @end_paste()
}

fn Session.with_drawing(edit self, act: fn(edit Drawing) -> List<Row>) -> List<Row> {
  if edit @drawing is some(drawing) { return act(edit drawing) }
  @say("i haven't drawn anything yet. paste some numbers first.")
}

fn Session.say(self, words: Str) -> List<Row> { said(words, @width) }

fn said(words: Str, width: Size) -> List<Row> { picture.captions([:said(words)], width) }

fn Drawing.page(self, width: Size) -> List<Row> {
  var notes = List<Caption>()
  if @left_out > 0 {
    notes.push(:said("i left out {@left_out.with_noun("line", "lines")} that i couldn't read."))
  }

  picture.page(@series, @trip, notes, width)
}

fn Drawing.move_house(edit self, place: Height?, width: Size) -> List<Row> {
  @trip = Trip.plan(@series.line, place else @series.line[0])
  @page(width)
}

fn Drawing.ask_for_fewer(edit self, width: Size) -> List<Row> {
  if @trip.take_fewer_buses() { return @page(width) }
  said(story.why_not_fewer(@trip), width)
}

fn Drawing.tickets(self, width: Size) -> List<Row> {
  if @trip.way is :buses(rides) and not rides.is_empty() {
    return picture.captions(story.tickets(@series, rides), width)
  }

  said("he hasn't got any tickets.", width)
}

fn complaint(problem: Unreadable) -> Text {
  match problem {
    :bad_word(word, misfit) => "\"{unicode.truncate(word, 40)}\" {misfit.complaint}, so i skipped that line. you can say \"help\"."
    :unclear_name =>
      "that line has words and numbers mixed up, so i skipped it. write it like \"week 3: 7.5\"."
  }
}
