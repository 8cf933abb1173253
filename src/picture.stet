// Puts the whole page together: the drawing, and the captions below it.
import random
import unicode
import unicode/wrapping
import ./canvas { Canvas }
import ./chart
import ./crayon { Ink, Stroke }
import ./doodles
import ./layout { Layout }
import ./route { Trip }
import ./series { Series }
import ./story { Caption }

pub type Row = List<Stroke>

pub fn page(series: Series, trip: Trip, notes: [Caption], width: Size) -> List<Row> {
  plan = Layout.of(series, trip, width)
  paper = paint(plan, series, trip)

  blank = padded([], plan.columns)
  var rows = List.filled_by(paper.rows, row => paper.strokes(row))
  rows += [time_axis(plan, series), blank]
  rows += captions(story.tell(series, trip) + notes, plan.columns)
  rows + [blank]
}

fn paint(plan: Layout, series: Series, trip: Trip) -> Canvas {
  // When all is drawn, each of my numbers has its dot, and so does each turn of the future.
  claim every at, number in series.line {
    result.has_dot(plan.past.x(F64(series.time(at))), plan.y(number))
  }

  claim every leg in plan.legs { chart.shows(result, plan, plan.future, leg.replay) }

  var paper = Canvas(plan.columns, layout.ruler_row + 1)
  var hand = random.new(u64(series.line.size))  // The same numbers always make the same picture.
  chart.draw(edit paper, plan, series, edit hand)
  doodles.draw(edit paper, plan, trip, edit hand)
  paper
}

pub fn captions(all: [Caption], width: Size) -> List<Row> {
  all.flat_map(caption => match caption {
    :said(words) => paragraph(" ", words, :crayon(:pencil), width)
    :bus(number, words, ticket) => {
      bullet = " {number}. "
      paragraph(bullet, words, :glowing(crayon.bus_color(number)), width)
        + paragraph(" ".repeat(bullet.size), ticket, :crayon(:faint), width)
    }
  })
}

// For lines that are already laid out.
pub fn verbatim(lines: [Str], width: Size) -> List<Row> {
  lines.map(line => padded([Stroke { text: " {line}", ink: :crayon(:pencil) }], width))
}

fn time_axis(plan: Layout, series: Series) -> Row {
  start = unicode.truncate(series.names[0] else "the start", plan.past.columns)
  gap = " ".repeat(plan.past.columns - unicode.display_width(start))
  later = if plan.legs.is_empty() {
    ""
  } else if plan.is_close_up {
    "after (close up)"
  } else {
    "after"
  }

  text = "{" ".repeat(plan.past.left)}{start}{gap}{"   today".pad_end(layout.stop_columns)}{later}"
  padded([Stroke { text, ink: :crayon(:pencil) }], plan.columns)
}

// Wraps the words, with the bullet before the first row and the others indented to match.
fn paragraph(bullet: Str, words: Str, ink: Ink, width: Size) -> List<Row> {
  var rows = List<Row>()
  for text in wrapping.at_spaces(
    words,
    F64(width - bullet.size - 1),
    word => F64(unicode.display_width(word)),
  ) {
    lead = if rows.is_empty() { "{bullet}" } else { " ".repeat(bullet.size) }
    rows.push(padded([Stroke { text: lead, ink: :crayon(:pencil) }, Stroke { text, ink }], width))
  }

  rows
}

// Carries the paper on to the right edge.
fn padded(take row: Row, width: Size) -> Row {
  used = row.sum(stroke => unicode.display_width(stroke.text))
  row + [Stroke { text: " ".repeat(max(width - used, 0)), ink: :crayon(:pencil) }]
}
