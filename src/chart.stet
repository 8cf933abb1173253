// Draws the true part of the picture: the line, its axis, and each ride in the past and the future.
import random { Rng }
import ./canvas { Canvas, dots_down }
import ./crayon { Ink }
import ./height
import ./layout { Layout, Panel, Spot, ruler_row }
import ./series { Series }

pub fn draw(edit paper: Canvas, plan: Layout, series: Series, edit hand: Rng) {
  claim shows(paper, plan, plan.past, layout.past_spots(series))
  claim every leg in plan.legs { shows(paper, plan, plan.future, leg.replay) }

  draw_axis(edit paper, plan)
  scribble(edit paper, plan, plan.past, layout.past_spots(series), :crayon(:green), edit hand)
  for at, leg in plan.legs {
    invariant shows(paper, plan, plan.past, layout.past_spots(series))
    invariant every done in plan.legs[..at] { shows(paper, plan, plan.future, done.replay) }

    color = crayon.bus_color(at + 1)
    scribble(edit paper, plan, plan.past, leg.source, :glowing(color), edit hand)
    scribble(edit paper, plan, plan.future, leg.replay, :pale(color), edit hand)
    draw_bracket(edit paper, plan.past, leg.source, at + 1, :glowing(color))
    draw_bracket(edit paper, plan.future, leg.replay, at + 1, :pale(color))
  }
}

// Each spot has a dot, at its own time and height.
pub spec fn shows(paper: Canvas, plan: Layout, panel: Panel, spots: [Spot]) -> Bool {
  every spot in spots { paper.has_dot(panel.x(spot.time), plan.y(spot.height)) }
}

// Marks a ride's columns with its number, so that it can be matched up without color.
fn draw_bracket(edit paper: Canvas, panel: Panel, spots: [Spot], number: Size, ink: Ink) {
  claim paper.keeps_dots_of(old paper)

  var left = panel.column(spots[0].time), right = panel.column(spots[spots.size - 1].time)

  // Rides that meet share a column, which the first of them keeps.
  while left <= right and not paper.is_clear(left, ruler_row, 1, 1) { left += 1 }
  while left <= right and not paper.is_clear(right, ruler_row, 1, 1) { right -= 1 }

  label = "{number}"
  spare = right - left + 1 - label.size
  if spare < 0 { return }
  bracket = match spare {
    0 => label
    1 => "{label}╯"
    else => "╰{"─".repeat((spare - 2) / 2)}{label}{"─".repeat((spare - 1) / 2)}╯"
  }

  paper.stamp(left, ruler_row, [bracket], ink)
}

fn draw_axis(edit paper: Canvas, plan: Layout) {
  right = plan.past.left - layout.house_columns - 1
  for label in plan.labels {
    text = height.show(label)
    row = plan.row(label)
    if paper.is_clear(0, row, right, 1) {
      paper.stamp(right - text.size, row, [text], :crayon(:pencil))
    }
  }
}

// Joins the spots with straight strokes. Every step is drawn, even if many share a column, so a
// spike is never lost.
fn scribble(
  edit paper: Canvas,
  plan: Layout,
  panel: Panel,
  spots: [Spot],
  ink: Ink,
  edit hand: Rng,
) {
  claim shows(paper, plan, panel, spots) and paper.keeps_dots_of(old paper)

  var x0 = panel.x(spots[0].time), y0 = plan.y(spots[0].height)
  for at, spot in spots {
    invariant shows(paper, plan, panel, spots[..at]) and paper.keeps_dots_of(old paper)

    spec earlier = paper
    (x1, y1) = (panel.x(spot.time), plan.y(spot.height))
    length = max(max((x1 - x0).abs(), (y1 - y0).abs()), 1)
    for part in 1..length + 1 {
      invariant paper.keeps_dots_of(earlier)
      invariant if part > length { paper.has_dot(x1, y1) }

      (x, y) = (along(x0, x1, part, length), along(y0, y1, part, length))
      paper.dot(x, y, ink)
      if ink is not :pale(_) { smear(edit paper, x, y, ink, edit hand) }
    }

    (x0, y0) = (x1, y1)
  }
}

// The nearest whole number to the point that's `part` out of `length` of the way.
fn along(from: Int, to: Int, part: Int, length: Int) -> Int {
  claim if part == length and length > 0 and to >= 0 { result == to }

  (2 * (from * (length - part) + to * part) + length) / (2 * length)
}

// Leaves crumbs of wax next to a dot, but never in another character, where they would tell a lie.
fn smear(edit paper: Canvas, x: Size, y: Size, ink: Ink, edit hand: Rng) {
  claim paper.keeps_dots_of(old paper)

  if hand.chance(0.45) { paper.dot(x ^ 1, y, ink) }
  for crumb in [y - 1, y + 1] {
    if crumb / dots_down == y / dots_down and hand.chance(0.5) { paper.dot(x, crumb, ink) }
  }
}
