// Where everything goes on the paper. From left to right there are the axis labels, the house, the
// past, the bus stop, the future and the house again.
import ./canvas { dots_across, dots_down }
import ./height { Height }
import ./route { Ride, Trip }
import ./scale { Scale }
import ./series { Series }

pub const sky_rows = 5  // Room for the house or the pigeon to stand on the highest number.
pub const grass_row = sky_rows + scale.bottom_dot / dots_down + 1
pub const ruler_row = grass_row + 1
pub const house_columns = 8
pub const stop_columns = 12
const fewest_line_columns = 24
const columns_for_a_ride = 9  // A future that's narrower than this is stretched, to be seen.

// A place on the line. Its time is counted as `Series.time` does, but may be part of a step.
pub data Spot { time: F64, height: Height }

// Some columns, and how much time they show.
pub data Panel { left: Size, columns: Size, duration: F64 }

// One ride, where it was in the past, and where it's copied to in the future.
pub data Leg { source: List<Spot>, replay: List<Spot> }

pub data Layout {
  scale: Scale,
  labels: List<Height>,  // The heights to write on the axis, most important first.
  past: Panel,
  future: Panel,
  legs: List<Leg>,
  is_close_up: Bool,  // The future has more columns than its time deserves.
  columns: Size,
}

// A bus is never shifted up or down. Both copies of a ride have the heights of its own stretch.
spec fn is_copy(leg: Leg, line: [Height], ride: Ride) -> Bool {
  ride.first <= ride.last < line.size
    and leg.source.map(spot => spot.height)
      == [ride.from] + line[ride.first + 1..ride.last + 1] + [ride.to]
    and leg.replay.map(spot => spot.height) == leg.source.map(spot => spot.height)
}

spec fn are_copies(legs: [Leg], line: [Height], rides: [Ride]) -> Bool {
  legs.size == rides.size and every at, ride in rides { is_copy(legs[at], line, ride) }
}

// The picture is wider than `width` only if the labels leave too little room for the line.
pub fn Layout.of(series: Series, trip: Trip, width: Size) -> Layout {
  claim result.scale == Scale.around(series.line, trip.house)
  claim if trip.way is :buses(rides) {
    are_copies(result.legs, series.line, rides)
  } else {
    result.legs.is_empty()
  }

  fit = Scale.around(series.line, trip.house)
  labels: List<Height> = [fit.high, fit.low, trip.house, trip.start()]
  margin = (labels.map(label => height.show(label).size).max() else 0) + 2

  legs = if trip.way is :buses(rides) { stitch(series, rides) } else { [] }
  fixed =
    margin + house_columns + stop_columns + (if legs.is_empty() { 0 } else { house_columns }) + 1
  room = max(width - fixed, fewest_line_columns)

  past_time = F64(series.time(series.line.size - 1))
  future_time = legs.last()?.replay.last()?.time else 0.0
  fair_columns = if legs.is_empty() {
    0
  } else {
    share_of(room, future_time / (past_time + future_time))
  }

  future_columns = max(fair_columns, min(legs.size * columns_for_a_ride, room / 3))
  past = Panel { left: margin + house_columns, columns: room - future_columns, duration: past_time }
  future = Panel { left: past.end() + stop_columns, columns: future_columns, duration: future_time }
  is_close_up = future_columns > fair_columns
  Layout { scale: fit, labels, past, future, legs, is_close_up, columns: fixed + room }
}

pub fn Layout.y(self, height: Height) -> Size { sky_rows * dots_down + @scale.dot(height) }

pub fn Layout.row(self, height: Height) -> Size { @y(height) / dots_down }

pub fn Panel.end(self) -> Size { @left + @columns }

// The first moment is at the panel's first dot, and the last moment at its last.
pub fn Panel.x(self, time: F64) -> Size {
  last_dot = @columns * dots_across - 1
  share = if @duration > 0.0 { time / @duration } else { 1.0 }
  @left * dots_across + share_of(last_dot, share)
}

pub fn Panel.column(self, time: F64) -> Size { @x(time) / dots_across }

pub fn past_spots(series: Series) -> List<Spot> {
  List.filled_by(series.line.size, at => number_spot(series, at))
}

fn number_spot(series: Series, at: Size) -> Spot {
  Spot { time: F64(series.time(at)), height: series.line[at] }
}

// Lays the rides end to end. Only their times change, never their heights.
fn stitch(series: Series, rides: [Ride]) -> List<Leg> {
  proved require every ride in rides { ride.first <= ride.last }
  claim are_copies(result, series.line, rides)

  var legs = List<Leg>(), now = 0.0
  for ride in rides {
    var source: List<Spot> = [spot_on_step(series, ride.first, ride.from)]
    for at in ride.first + 1..ride.last + 1 {
      invariant at <= series.line.size
        and source.map(spot => spot.height) == [ride.from] + series.line[ride.first + 1..at]

      source.push(number_spot(series, at))
    }

    source.push(spot_on_step(series, ride.last, ride.to))

    replay = source.map(spot => Spot { ..spot, time: now + (spot.time - source[0].time) })
    now = replay[replay.size - 1].time
    legs.push(Leg { source, replay })
  }

  legs
}

// Finds the moment at which a step passes through a height.
fn spot_on_step(series: Series, step: Size, height: Height) -> Spot {
  (start, end) = (number_spot(series, step), number_spot(series, step + 1))
  if height == start.height { return start }
  share = F64(height - start.height) / F64(end.height - start.height)
  Spot { time: start.time + share * (end.time - start.time), height }
}

fn share_of(whole: Size, share: F64) -> Size {
  (share * F64(whole)).round().to_int(0, whole) else panic("a share is from 0 to 1")
}
