// The buses, and the search for a way home.
//
// The line joins each of the user's numbers to the next. Step i is the part from number i to
// number i + 1, and a bus can stop anywhere along a step.
import ./height { Height }

part proofs/route

pub type Line = List<Height> where it.size >= 1

// The most steps that one ride may touch.
type Limit = Size where it >= 1

// He gets on where step `first` is at the height `from`, and off where step `last` is at `to`.
pub data Ride { first: Size, last: Size, from: Height, to: Height }

pub type Way =
  | buses(List<Ride>)
  | stuck(nearest: Height)  // No bus gets nearer to the house than this.

pub type Trip { pub readonly line: Line, pub readonly house: Height, pub readonly way: Way }
  // Whatever trip is drawn or told, its buses are a real route.
  claim if @way is :buses(rides) { is_route(@line, @house, rides) }

  // He takes no bus if he's home already.
  claim if @way is :buses(rides) and @line[@line.size - 1] == @house { rides.is_empty() }

  // He only waits if there's no route at all.
  claim if @way is :stuck(_) {
    every rides: List<Ride> { not is_route(@line, @house, rides) }
  }

  // The house that's suggested instead can be reached, and none that's nearer to mine can.
  claim if @way is :stuck(nearest) { is_nearest(@line, @house, nearest) }

type Heading = up | down

spec fn is_between(a: Height, b: Height, c: Height) -> Bool { a <= b <= c or c <= b <= a }

// A ride is a stretch of the line that runs forward, even if it's only a part of one step.
pub spec fn is_ride(line: [Height], ride: Ride) -> Bool {
  ride.first <= ride.last < line.size - 1
    and is_between(line[ride.first], ride.from, line[ride.first + 1])
    and is_between(line[ride.last], ride.to, line[ride.last + 1])
    and (ride.first < ride.last or is_between(line[ride.first], ride.from, ride.to))
}

// Where he stands after this many buses. He starts at the last number.
pub spec fn height_after(line: Line, rides: [Ride], count: Int) -> Height {
  if 1 <= count <= rides.size { rides[count - 1].to } else { line[line.size - 1] }
}

// Each ride is real and leaves from exactly where he stands, and he ends up at the house.
pub spec fn is_route(line: Line, house: Height, rides: [Ride]) -> Bool {
  height_after(line, rides, rides.size) == house and every at, ride in rides {
    is_ride(line, ride) and ride.from == height_after(line, rides, at)
  }
}

spec fn is_nearest(line: Line, house: Height, nearest: Height) -> Bool {
  (any rides: List<Ride> { is_route(line, nearest, rides) }) and every other: Height {
    if (other - house).abs() < (nearest - house).abs() {
      every rides: List<Ride> { not is_route(line, other, rides) }
    }
  }
}

spec fn are_within(limit: Int, rides: [Ride]) -> Bool {
  every ride in rides { ride.last - ride.first < limit }
}

// He likes short rides: at most one step for every six numbers, or three steps if that's more.
pub fn Trip.plan(line: Line, house: Height) -> Trip {
  claim result.line == line and result.house == house

  // His rides are short, and no route of short rides has fewer.
  spec short = max(line.size / 6, 3)
  claim if result.way is :buses(rides) {
    are_within(short, rides) and every other: List<Ride> {
      if is_route(line, house, other) and are_within(short, other) { other.size >= rides.size }
    }
  }

  claim terminates
  claim never panics

  Trip { line, house, way: find(line, house, max(line.size / 6, 3)) }
}

pub fn Trip.start(self) -> Height { @line[@line.size - 1] }

// Lets the rides grow just enough to save a bus. Returns false if no route has fewer.
pub fn Trip.take_fewer_buses(edit self) -> Bool {
  claim @line == old @line and @house == old @house
  claim if result {
    old @way is :buses(before) and @way is :buses(after) and after.size < before.size
  }

  // No route that saves a bus can do it with a shorter longest ride.
  claim if result and old @way is :buses(before) and @way is :buses(after) {
    every other: List<Ride> {
      every limit: Size {
        if is_route(@line, @house, other)
            and other.size < before.size
            and are_within(limit, other) {
          are_within(limit, after)
        }
      }
    }
  }

  claim if not result { @way == old @way }
  claim if not result and @way is :buses(kept) {
    every other: List<Ride> {
      if is_route(@line, @house, other) { other.size >= kept.size }
    }
  }

  claim terminates
  claim never panics

  :buses(rides) = @way else return false
  var best = find_fewer(@line, @house, @line.size, rides.size) else return false
  var too_short = 0, enough = @line.size
  while enough - too_short > 1 {
    invariant are_within(enough, best)
    invariant every other: List<Ride> {
      if is_route(@line, @house, other) and are_within(too_short, other) {
        other.size >= rides.size
      }
    }

    limit = (too_short + enough) / 2
    if find_fewer(@line, @house, limit, rides.size) is some(fewer) {
      (best, enough) = (fewer, limit)
    } else {
      too_short = limit
    }
  }

  @way = :buses(best)
  true
}

fn find_fewer(line: Line, house: Height, limit: Limit, than: Size) -> List<Ride>? {
  if find(line, house, limit) is :buses(rides) and rides.size < than { rides } else { none }
}

// Finds the route with the fewest buses, among those whose rides are within the limit.
//
// It's always best to get as near to the house as one bus can, since a bus that leaves from further
// away has to come past that height, and he can get on it there.
fn find(line: Line, house: Height, limit: Limit) -> Way {
  claim if result is :buses(found) { is_route(line, house, found) and are_within(limit, found) }
  claim if result is :buses(found) {
    every other: List<Ride> {
      if is_route(line, house, other) and are_within(limit, other) { other.size >= found.size }
    }
  }

  claim if result is :stuck(_) {
    every other: List<Ride> { not is_route(line, house, other) }
  }

  claim if result is :stuck(nearest) { is_nearest(line, house, nearest) }
  claim terminates

  var here = line[line.size - 1], rides = List<Ride>()
  heading: Heading = if house < here { :down } else { :up }
  while here != house {
    invariant here == height_after(line, rides, rides.size) and are_within(limit, rides)

    // Each ride so far went as far as a ride can, which is why no route has fewer.
    invariant is_greedy(line, heading, house, limit, rides)
    decreases heading.level(here) - heading.level(house)

    ride = furthest_ride(line, heading, here, house, limit) else {
      // No ride gets past here, so no route reaches the house, or anywhere nearer to it.
      proof floor_is_nearest(line, heading, house, limit, here, rides)
      return :stuck(here)
    }

    rides.push(scenic_ride(line, heading, ride, limit))
    here = ride.to
  }

  prove every other: List<Ride> {
    if is_route(line, house, other) and are_within(limit, other) { other.size >= rides.size }
  } by {
    greedy_is_fewest(line, heading, house, limit, rides, other)
  }

  :buses(rides)
}

// Turns the chart so that home is always downward.
fn Heading.level(self, height: Height) -> Height {
  if self is :down { height } else { -height }
}

// Finds a ride from here that ends as near to the house as any can.
fn furthest_ride(line: Line, heading: Heading, here: Height, house: Height, limit: Limit) -> Ride? {
  proved require heading.level(house) < heading.level(here)
  claim if result is some(ride) {
    is_ride(line, ride)
      and ride.from == here
      and ride.last - ride.first < limit
      and heading.level(house) <= heading.level(ride.to) < heading.level(here)
      and (ride.to == house or is_floor(line, heading, limit, here, ride.to, line.size))
  }

  claim if result is none { is_floor(line, heading, limit, here, here, line.size) }

  var best: Ride? = none, reach = here
  var behind: Size? = none  // The latest number that's no nearer to the house than he is.
  for at, number in line {
    invariant if behind is some(first) {
      first < at
        and heading.level(line[first]) >= heading.level(here)
        and every i in first + 1..at { heading.level(line[i]) < heading.level(here) }
    } else {
      every i in 0..at { heading.level(line[i]) < heading.level(here) }
    }

    invariant if best is some(ride) {
      is_ride(line, ride)
        and ride.from == here
        and ride.to == reach
        and ride.last - ride.first < limit
        and reach != here
    } else {
      reach == here
    }

    invariant heading.level(house) < heading.level(reach) <= heading.level(here)
    invariant is_floor(line, heading, limit, here, reach, at)

    if heading.level(number) >= heading.level(here) {
      behind = at
    } else if behind is some(first) and at - first <= limit {
      if heading.level(number) <= heading.level(house) {
        return Ride { first, last: at - 1, from: here, to: house }
      }

      if heading.level(number) < heading.level(reach) {
        reach = number
        best = Ride { first, last: at - 1, from: here, to: reach }
      }
    }
  }

  best
}

// Finds the longest ride between the same two heights that doesn't go past his stop on the way, and
// the latest if there's a tie. The quickest would be a dull straight line, often only a dot long.
fn scenic_ride(line: Line, heading: Heading, quick: Ride, limit: Limit) -> Ride {
  proved require is_ride(line, quick) and quick.last - quick.first < limit
  proved require heading.level(quick.to) < heading.level(quick.from)
  claim is_ride(line, result) and result.last - result.first < limit
  claim result.from == quick.from and result.to == quick.to

  var best = quick
  var earliest: Size = 0  // A ride that began before this step would have reached his stop already.
  for last in 0..line.size - 1 {
    if heading.level(line[last + 1]) > heading.level(quick.to) { continue }
    if heading.level(line[last]) > heading.level(quick.to) {
      for first in max(earliest, last + 1 - limit)..last + 1 {
        if not can_board(line[first], line[first + 1], quick.from) { continue }
        if last - first >= best.last - best.first { best = Ride { ..quick, first, last } }
        break
      }
    }

    earliest = last + 1
  }

  best
}

// The very end of a step doesn't count, since that's the start of the next one.
fn can_board(start: Height, end: Height, height: Height) -> Bool {
  start <= height < end or end < height <= start
}
