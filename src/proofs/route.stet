// Why the search misses no route, and why none has fewer buses.
part of route

// Among the first `count` numbers, the line never gets from `here` to beyond `floor` within the
// limit.
spec fn is_floor(
  line: [Height],
  heading: Heading,
  limit: Int,
  here: Height,
  floor: Height,
  count: Int,
) -> Bool {
  every end in 0..min(count, line.size) {
    every start in 0..end {
      if end - start <= limit and heading.level(line[start]) >= heading.level(here) {
        heading.level(line[end]) >= heading.level(floor)
      }
    }
  }
}

// Each ride leaves from short of the house, and goes as far toward it as a ride can.
spec fn is_greedy(line: Line, heading: Heading, house: Height, limit: Int, rides: [Ride]) -> Bool {
  every ride in rides {
    heading.level(house) < heading.level(ride.from)
      and heading.level(ride.to) < heading.level(ride.from)
      and (ride.to == house or is_floor(line, heading, limit, ride.from, ride.to, line.size))
  }
}

// What holds of the numbers holds of the line between them too.
proof fn ride_stays_above(
  line: Line,
  heading: Heading,
  limit: Int,
  here: Height,
  floor: Height,
  ride: Ride,
) {
  require is_floor(line, heading, limit, here, floor, line.size)
  require heading.level(floor) <= heading.level(here) <= heading.level(ride.from)
  require is_ride(line, ride) and ride.last - ride.first < limit
  claim heading.level(ride.to) >= heading.level(floor)
}

// Where the line never goes past a height, no number of buses does.
proof fn route_stays_above(
  line: Line,
  heading: Heading,
  house: Height,
  here: Height,
  other: [Ride],
  count: Int,
) {
  require is_floor(line, heading, line.size, here, here, line.size)
  require heading.level(here) <= heading.level(line[line.size - 1])
  require is_route(line, house, other) and 0 <= count <= other.size
  claim heading.level(height_after(line, other, count)) >= heading.level(here)
  decreases count

  if count > 0 {
    route_stays_above(line, heading, house, here, other, count - 1)
  }
}

proof fn no_route_passes(
  line: Line,
  heading: Heading,
  house: Height,
  limit: Limit,
  here: Height,
  other: [Ride],
) {
  require is_floor(line, heading, limit, here, here, line.size)
  require heading.level(house) < heading.level(here) <= heading.level(line[line.size - 1])
  claim not is_route(line, house, other)

  if is_route(line, house, other) {
    route_stays_above(line, heading, house, here, other, other.size)
  }
}

// Every height that's nearer to the house is past the floor too.
proof fn floor_is_nearest(
  line: Line,
  heading: Heading,
  house: Height,
  limit: Limit,
  here: Height,
  rides: List<Ride>,
) {
  require is_floor(line, heading, limit, here, here, line.size) and is_route(line, here, rides)
  require heading.level(house) < heading.level(here) <= heading.level(line[line.size - 1])
  claim is_nearest(line, house, here)

  prove every other: Height {
    every route: List<Ride> {
      if heading.level(other) < heading.level(here) { not is_route(line, other, route) }
    }
  } by {
    if heading.level(other) < heading.level(here) {
      no_route_passes(line, heading, other, limit, here, route)
    }
  }
}

// After any number of buses, no other route is ahead of the greedy one.
proof fn greedy_stays_ahead(
  line: Line,
  heading: Heading,
  house: Height,
  limit: Int,
  rides: [Ride],
  other: [Ride],
  count: Int,
) {
  require is_route(line, house, rides) and is_greedy(line, heading, house, limit, rides)
  require is_route(line, house, other) and are_within(limit, other)
  require 0 <= count < rides.size and count <= other.size
  claim heading.level(height_after(line, other, count)) >= heading.level(rides[count].from)
  decreases count

  if count > 0 {
    greedy_stays_ahead(line, heading, house, limit, rides, other, count - 1)
    ride_stays_above(
      line,
      heading,
      limit,
      rides[count - 1].from,
      rides[count - 1].to,
      other[count - 1],
    )
  }
}

proof fn greedy_is_fewest(
  line: Line,
  heading: Heading,
  house: Height,
  limit: Int,
  rides: [Ride],
  other: [Ride],
) {
  require is_route(line, house, rides) and is_greedy(line, heading, house, limit, rides)
  require is_route(line, house, other) and are_within(limit, other)
  claim other.size >= rides.size

  if other.size < rides.size {
    greedy_stays_ahead(line, heading, house, limit, rides, other, other.size)
  }
}
