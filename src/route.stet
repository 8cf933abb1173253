// The buses, and the search for a way home.
//
// The line joins each of the user's numbers to the next. Step i is the part from number i to
// number i + 1, and a bus can stop anywhere along a step.
import ./height { Height }

pub type Line = List<Height> where it.size >= 1

// The most steps that one ride may touch.
type Limit = Size where it >= 1

// He gets on where step `first` is at the height `from`, and off where step `last` is at `to`.
pub data Ride { first: Size, last: Size, from: Height, to: Height }

pub type Way =
  | buses(List<Ride>)
  | stuck(nearest: Height)  // No bus gets nearer to the house than this.

pub type Trip { pub readonly line: Line, pub readonly house: Height, pub readonly way: Way }

type Heading = up | down

// He likes short rides: a sixth of the line at most, or three steps if that's more.
pub fn Trip.plan(line: Line, house: Height) -> Trip {
  Trip { line, house, way: find(line, house, max(line.size / 6, 3)) }
}

// Lets the rides grow just enough to save a bus. Returns false if no route has fewer.
pub fn Trip.take_fewer_buses(edit self) -> Bool {
  :buses(rides) = @way else return false
  var best = find_fewer(@line, @house, @line.size, rides.size) else return false
  var too_short = 0, enough = @line.size
  while enough - too_short > 1 {
    limit = (too_short + enough) / 2
    if find_fewer(@line, @house, limit, rides.size) is some(fewer) {
      (best, enough) = (fewer, limit)
    } else {
      too_short = limit
    }
  }

  @way = :buses(best)
  true
}

fn find_fewer(line: Line, house: Height, limit: Limit, than: Size) -> List<Ride>? {
  if find(line, house, limit) is :buses(rides) and rides.size < than { rides } else { none }
}

// Finds the route with the fewest buses, among those whose rides are within the limit.
//
// It's always best to get as near to the house as one bus can, since a bus that leaves from further
// away has to come past that height, and he can get on it there.
fn find(line: Line, house: Height, limit: Limit) -> Way {
  var here = line[line.size - 1], rides = List<Ride>()
  heading: Heading = if house < here { :down } else { :up }
  while here != house {
    ride = furthest_ride(line, heading, here, house, limit) else return :stuck(here)
    rides.push(scenic_ride(line, heading, ride, limit))
    here = ride.to
  }

  :buses(rides)
}

// Turns the chart so that home is always downward.
fn Heading.level(self, height: Height) -> Height {
  if self is :down { height } else { -height }
}

// Finds a ride from here that ends as near to the house as any can.
fn furthest_ride(line: Line, heading: Heading, here: Height, house: Height, limit: Limit) -> Ride? {
  var best: Ride? = none, reach = here
  var behind: Size? = none  // The latest number that's no nearer to the house than he is.
  for at, number in line {
    if heading.level(number) >= heading.level(here) {
      behind = at
    } else if behind is some(first) and at - first <= limit {
      if heading.level(number) <= heading.level(house) {
        return Ride { first, last: at - 1, from: here, to: house }
      }

      if heading.level(number) < heading.level(reach) {
        reach = number
        best = Ride { first, last: at - 1, from: here, to: reach }
      }
    }
  }

  best
}

// Finds the longest ride between the same two heights that doesn't go past his stop on the way, and
// the latest if there's a tie. The quickest would be a dull straight line, often only a dot long.
fn scenic_ride(line: Line, heading: Heading, quick: Ride, limit: Limit) -> Ride {
  var best = quick
  var earliest: Size = 0  // A ride that began before this step would have reached his stop already.
  for last in 0..line.size - 1 {
    if heading.level(line[last + 1]) > heading.level(quick.to) { continue }
    if heading.level(line[last]) > heading.level(quick.to) {
      for first in max(earliest, last + 1 - limit)..last + 1 {
        if not can_board(line[first], line[first + 1], quick.from) { continue }
        if last - first >= best.last - best.first { best = Ride { ..quick, first, last } }
        break
      }
    }

    earliest = last + 1
  }

  best
}

// The very end of a step doesn't count, since that's the start of the next one.
fn can_board(start: Height, end: Height, height: Height) -> Bool {
  start <= height < end or end < height <= start
}
