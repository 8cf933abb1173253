// Turns heights into rows of dots, counted from the top of the chart.
import ./height { Height }

pub const bottom_dot = 55

pub type Dot = Int where 0 <= it <= bottom_dot

pub data Scale { low: Height, high: Height } where low <= high

// The scale that just fits the numbers and the house.
pub fn Scale.around(line: [Height], house: Height) -> Scale {
  claim result.has(house) and every number in line { result.has(number) }
  claim (result.low == house or line.has(result.low))
    and (result.high == house or line.has(result.high))

  Scale { low: min(line.min() else house, house), high: max(line.max() else house, house) }
}

pub fn Scale.has(self, height: Height) -> Bool { @low <= height <= @high }

pub fn Scale.dot(self, height: Height) -> Dot {
  require @has(height)

  // The dot is within half a dot of the exact place.
  claim -(@high - @low)
    <= 2 * (result * (@high - @low) - (@high - height) * bottom_dot)
    <= @high - @low

  span = @high - @low
  if span == 0 { return bottom_dot / 2 }
  Int((2 * bottom_dot * (@high - height) + span) / (2 * span))
}

// A bigger number is never drawn below a smaller one.
pub proof fn bigger_is_never_lower(scale: Scale, smaller: Height, bigger: Height) {
  require scale.low <= smaller <= bigger <= scale.high
  claim scale.dot(bigger) <= scale.dot(smaller)
}
