// Everything in the picture that isn't the line. The canvas keeps all of it off the line.
import random { Rng }
import ./canvas { Canvas }
import ./crayon { Crayon }
import ./layout { Layout, Leg, grass_row }
import ./route { Trip }

const sun: [Str; 5] = [
  ` \   |  /    `,
  `   .-~~-.  _.`,
  `- ( o  O )   `,
  `   '._u./ -- `,
  ` /    |   \  `,
]

// A pigeon's beak and feet are in another crayon.
data Pose { body: [Str; 5], beak_and_feet: [Str; 5] }

const looking_for_the_bus = Pose {
  body: [`     _`, `    (o`, `<\__/ )`, ` \_))/`, ""],
  beak_and_feet: ["", `      >`, "", "", `   LL`],
}

const looking_at_you = Pose {
  body: [`    _`, `  (o o)`, `  /   \`, ` (\___/)`, ""],
  beak_and_feet: ["", `    v`, "", "", `   ^ ^`],
}

pub fn draw(edit paper: Canvas, plan: Layout, trip: Trip, edit hand: Rng) {
  claim paper.has_same_line(old paper)

  draw_stop(edit paper, plan, trip)
  draw_houses(edit paper, plan, trip)
  paper.stamp(
    plan.past.left + hand.below(max(plan.past.columns - sun[0].size, 1)),
    0,
    sun,
    :crayon(:yellow),
  )
  for at, leg in plan.legs { draw_bus(edit paper, plan, leg, at + 1) }
  if trip.line.size > 1 { color_in_hill(edit paper, plan, edit hand) }
  draw_grass(edit paper, edit hand)
}

// The stop is a platform at the height of the last number. No time passes along it.
fn draw_stop(edit paper: Canvas, plan: Layout, trip: Trip) {
  claim paper.has_same_line(old paper)

  (left, floor) = (plan.past.end(), plan.row(trip.start()))
  pose = if trip.way is :stuck(_) { looking_at_you } else { looking_for_the_bus }
  paper.stamp(left + 3, floor - 4, pose.body, :crayon(:pigeon))
  paper.stamp(left + 3, floor - 4, pose.beak_and_feet, :crayon(:red))
  paper.stamp(left, floor - 4, ["BUS"], :crayon(:red))
  paper.stamp(left + 1, floor - 3, ["|", "|", "|"], :crayon(:pencil))
  paper.stamp(left, floor, ["=".repeat(layout.stop_columns)], :crayon(:brown))
  for row in floor + 1..grass_row { paper.stamp(left + 5, row, [":"], :crayon(:faint)) }
}

fn draw_houses(edit paper: Canvas, plan: Layout, trip: Trip) {
  claim paper.has_same_line(old paper)

  (left, floor) = (plan.past.left - layout.house_columns + 1, plan.row(trip.house))
  draw_house(edit paper, left, floor, :red, :brown)
  if trip.house != trip.line[0] {
    for row in floor + 1..grass_row { paper.stamp(left + 2, row, ["| |"], :crayon(:brown)) }
    paper.stamp(left + 2, grass_row, ["L L"], :crayon(:brown))
  }

  if not plan.legs.is_empty() {
    draw_house(edit paper, plan.future.end(), floor, :pink, :pink)
  }
}

fn draw_house(edit paper: Canvas, left: Size, floor: Size, roof: Crayon, walls: Crayon) {
  claim paper.has_same_line(old paper)

  paper.stamp(left, floor - 4, [`     ~~`], :crayon(:faint))
  paper.stamp(left, floor - 3, [`  /\_n`, `/_____\`], :crayon(roof))
  paper.stamp(left, floor - 1, [`|+  _ |`, `|__|_||`], :crayon(walls))
}

// Parks a bus as near as it can to the middle of its ride, or leaves it out if there's no room.
fn draw_bus(edit paper: Canvas, plan: Layout, leg: Leg, number: Size) {
  claim paper.has_same_line(old paper)

  side = "|{number} [][\\"
  (roof, wheels) = (" {"_".repeat(side.size - 2)}", "'o{"-".repeat(side.size - 4)}o'")
  (start, end) = (leg.replay[0], leg.replay[leg.replay.size - 1])
  best_left = plan.future.column((start.time + end.time) / 2.0) - side.size / 2
  best_top = (plan.row(start.height) + plan.row(end.height)) / 2 - 2

  var spaces = List<(Int, Int)>()
  for top in best_top - 4..=best_top {
    for left in max(best_left - 7, plan.future.left)..=best_left + 7 {
      if paper.is_clear(left, top, side.size, 3) { spaces.push((left, top)) }
    }
  }

  nearest =
    spaces.min_by(((left, top)) => (left - best_left).abs() + 2 * (best_top - top)) else return
  paper.stamp(nearest.0, nearest.1, [roof, side, wheels], :pale(crayon.bus_color(number)))
}

// Slanting strokes from the grass up to the line, with the gaps that a crayon leaves.
fn color_in_hill(edit paper: Canvas, plan: Layout, edit hand: Rng) {
  claim paper.has_same_line(old paper)

  for column in plan.past.left..plan.past.end() {
    var row = grass_row - 1
    while paper.is_clear(column, row, 1, 1) and row >= layout.sky_rows {
      if hand.chance(if (column + row) % 3 == 0 { 0.9 } else { 0.12 }) {
        paper.doodle(column, row, '/', :crayon(:grass))
      }

      row -= 1
    }
  }
}

fn draw_grass(edit paper: Canvas, edit hand: Rng) {
  claim paper.has_same_line(old paper)

  blades = `wwvv,,.W"`.char_list()
  for column in 1..paper.columns - 1 {
    if hand.chance(0.05) {
      paper.doodle(column, grass_row, '*', :crayon(:red))
    } else {
      paper.doodle(column, grass_row, blades[hand.below(blades.size)], :crayon(:grass))
    }
  }
}
