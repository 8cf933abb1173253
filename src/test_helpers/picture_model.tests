// Works out where the line and the rides belong on a page, with floats and none of the program's
// scales. The rides themselves come from the trip, whose route is proved.
import ../crayon { BusColor }
import ../height { Height }
import ../route { Ride, Trip }
import ./page_reader { Point, Page, Span }

// Rounding the ends of a stroke can move it 0.71 of a dot, and rounding along it 0.5.
pub const rounding = 1.21

// Some places, joined by straight strokes.
pub data Path { corners: List<Point> }

// There's a source and a replay for each ride.
pub data Truth { line: Path, sources: List<Path>, replays: List<Path> }

data Turn { time: F64, height: Height }

pub fn Truth.of(times: [Int], trip: Trip, paper: Page) -> Truth {
  numbers = List.filled_by(times.size, at => Turn { time: F64(times[at]), height: trip.line[at] })
  sources = rides_of(trip).map(ride => stretch(numbers, ride))

  var replays = List<List<Turn>>(), future_time = 0.0
  for source in sources {
    replays.push(source.map(turn => Turn {
      ..turn,
      time: future_time + turn.time - source[0].time,
    }))

    future_time += source[source.size - 1].time - source[0].time
  }

  past = Frame { span: paper.past, duration: numbers[numbers.size - 1].time }
  Truth {
    line: past.path(numbers, trip),
    sources: sources.map(source => past.path(source, trip)),
    replays: replays.map(replay => {
      span = paper.future else panic("a trip with buses has a future")
      Frame { span, duration: future_time }.path(replay, trip)
    }),
  }
}

pub fn rides_of(trip: Trip) -> List<Ride> {
  if trip.way is :buses(rides) { rides } else { [] }
}

const bus_colors: [BusColor; 4] = [:magenta, :blue, :orange, :purple]

pub fn color_of_bus(number: Int) -> BusColor { bus_colors[(number - 1) % 4] }

fn stretch(numbers: [Turn], ride: Ride) -> List<Turn> {
  var turns: List<Turn> = [crossing(numbers[ride.first], numbers[ride.first + 1], ride.from)]
  turns.extend(numbers[ride.first + 1..ride.last + 1])
  turns + [crossing(numbers[ride.last], numbers[ride.last + 1], ride.to)]
}

fn crossing(before: Turn, after: Turn, height: Height) -> Turn {
  (gone, left) = (F64(height - before.height), F64(after.height - height))
  Turn { time: (before.time * left + after.time * gone) / (gone + left), height }
}

// The chart is 56 dots tall, below 20 dots of sky.
pub fn level(trip: Trip, height: Height) -> F64 {
  heights = trip.line + [trip.house]
  (low, high) = (heights.min() else trip.house, heights.max() else trip.house)
  20.0 + if low == high { 27.0 } else { 55.0 * F64(high - height) / F64(high - low) }
}

data Frame { span: Span, duration: F64 }

fn Frame.path(self, turns: [Turn], trip: Trip) -> Path {
  corners = turns.map(turn => {
    across = if @duration < 1e-9 { 1.0 } else { turn.time / @duration }
    x = F64(2 * @span.left) + F64(2 * @span.width() - 1) * across
    Point { x, y: level(trip, turn.height) }
  })

  Path { corners }
}

pub fn Path.width(self) -> F64 { @corners[@corners.size - 1].x - @corners[0].x }

pub fn Path.is_within(self, reach: F64, place: Point) -> Bool {
  any at in 1..@corners.size {
    distance_to_step(place, @corners[at - 1], @corners[at]) < reach
  }
}

fn distance_to_step(place: Point, from: Point, to: Point) -> F64 {
  (dx, dy) = (to.x - from.x, to.y - from.y)
  if dx == 0.0 and dy == 0.0 { return distance(place, from) }
  share = ((place.x - from.x) * dx + (place.y - from.y) * dy) / (dx * dx + dy * dy)
  distance(place, between(from, to, share.clamp(0.0, 1.0)))
}

pub fn distance(a: Point, b: Point) -> F64 { ((a.x - b.x).powi(2) + (a.y - b.y).powi(2)).sqrt() }

fn between(from: Point, to: Point, share: F64) -> Point {
  Point { x: from.x + share * (to.x - from.x), y: from.y + share * (to.y - from.y) }
}

// Some places all along the path, between its corners.
pub fn Path.samples(self) -> List<Point> {
  var places = List<Point>()
  for at in 1..@corners.size {
    for share in [0.2, 0.5, 0.8] { places.push(between(@corners[at - 1], @corners[at], share)) }
  }

  places
}
