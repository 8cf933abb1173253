// Where everything goes on the paper. From left to right there are the axis labels, the house, the
// past, the bus stop, the future and the house again.
import ./canvas { dots_across, dots_down }
import ./height { Height }
import ./route { Ride, Trip }
import ./scale { Scale }
import ./series { Series }

pub const sky_rows = 5  // Room for the house or the pigeon to stand on the highest number.
pub const grass_row = sky_rows + scale.bottom_dot / dots_down + 1
pub const ruler_row = grass_row + 1
pub const house_columns = 8
pub const stop_columns = 12
const fewest_line_columns = 24

// A place on the line. Its time is counted as `Series.time` does, but may be part of a step.
pub data Spot { time: F64, height: Height }

// Some columns, and how much time they show.
pub data Panel { left: Size, columns: Size, duration: F64 }

pub data Layout {
  scale: Scale,
  labels: List<Height>,  // The heights to write on the axis, most important first.
  past: Panel,
  columns: Size,
}

// The picture is wider than `width` only if the labels leave too little room for the line.
pub fn Layout.of(series: Series, trip: Trip, width: Size) -> Layout {
  fit = Scale.around(series.line, trip.house)
  labels: List<Height> = [fit.high, fit.low, trip.house, trip.start()]
  margin = (labels.map(label => height.show(label).size).max() else 0) + 2
  fixed = margin + house_columns + stop_columns + 1
  room = max(width - fixed, fewest_line_columns)
  duration = F64(series.time(series.line.size - 1))
  past = Panel { left: margin + house_columns, columns: room, duration }
  Layout { scale: fit, labels, past, columns: fixed + room }
}

pub fn Layout.y(self, height: Height) -> Size { sky_rows * dots_down + @scale.dot(height) }

pub fn Layout.row(self, height: Height) -> Size { @y(height) / dots_down }

pub fn Panel.end(self) -> Size { @left + @columns }

// The first moment is at the panel's first dot, and the last moment at its last.
pub fn Panel.x(self, time: F64) -> Size {
  last_dot = @columns * dots_across - 1
  share = if @duration > 0.0 { time / @duration } else { 1.0 }
  @left * dots_across + (share * F64(last_dot)).round().to_int_clamped(0, last_dot)
}

pub fn past_spots(series: Series) -> List<Spot> {
  List.filled_by(series.line.size, at => number_spot(series, at))
}

fn number_spot(series: Series, at: Size) -> Spot {
  Spot { time: F64(series.time(at)), height: series.line[at] }
}
