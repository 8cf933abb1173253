import ./height { whole }
import ./test_helpers/small_series { Small, Smalls }

type ShortLimit = Int where 1 <= it <= 14

fn line_of(numbers: [i32]) -> Line { numbers.map(n => whole(n)) }

fn ride(first: Size, last: Size, from: i32, to: i32) -> Ride {
  Ride { first, last, from: whole(from), to: whole(to) }
}

test "one bus goes all the way" {
  expect find(line_of([1, 5, 3, 1, 5]), whole(1), 9) == :buses([ride(1, 2, 5, 1)])
}

test "he gets on and off between two numbers" {
  expect find(line_of([0, 10, -5, 3]), whole(0), 1) == :buses([ride(1, 1, 3, 0)])
}

test "he changes to an earlier bus, since none runs backward" {
  expect find(line_of([1, 4, 1, 7, 3, 6]), whole(1), 1)
    == :buses([ride(3, 3, 6, 3), ride(1, 1, 3, 1)])
}

test "he takes the long way round, as far as the limit allows" {
  line = line_of([1, 6, 8, 7, 1, 5])
  expect find(line, whole(1), 4) == :buses([ride(0, 3, 5, 1)])
  expect find(line, whole(1), 3) == :buses([ride(3, 3, 5, 1)])
}

test "he never rides past his stop, or over the same ground twice" (
  numbers: Smalls,
  house: Small,
  limit: ShortLimit,
) {
  line = line_of(numbers)
  :buses(rides) = find(line, whole(house), limit) else return
  for at, bus in rides {
    for passed in line[bus.first + 1..bus.last + 1] {
      expect (passed - bus.to).sign() == (bus.from - bus.to).sign()
    }

    for other in rides[..at] { expect other.last <= bus.first or bus.last <= other.first }
  }
}

test "he's stuck where the line never went his way" {
  expect find(line_of([1, 2, 3]), whole(1), 9) == :stuck(whole(3))
  expect find(line_of([1, 5, 3, 4]), whole(1), 9) == :stuck(whole(3))
  expect find(line_of([3, 1, 2]), whole(3), 9) == :stuck(whole(2))
  expect find(line_of([3]), whole(4), 9) == :stuck(whole(3))
}

test "he needs no bus if he's home" {
  expect find(line_of([2]), whole(2), 1) == :buses([])
  expect find(line_of([2, 9, 2]), whole(2), 1) == :buses([])
}

// The model. It walks the line one unit at a time, and lists each height with the step it's on.
fn walk(numbers: [Small]) -> List<(Int, Int)> {
  var spots = List<(Int, Int)>()
  for step in 0..numbers.size - 1 {
    rise = Int(numbers[step + 1] - numbers[step])
    for part in 0..=rise.abs() { spots.push((step, numbers[step] + part * rise.sign())) }
  }

  spots
}

// Tries every ride from every height, and returns how many buses it takes to get to each.
fn buses_needed(numbers: Smalls, limit: Int) -> Map<Int, Int> {
  spots = walk(numbers)
  var needed = Map.of_pairs([(Int(numbers[numbers.size - 1]), 0)])
  for round in 0..9 {
    for at, (first, from) in spots {
      if needed.get(from) != round { continue }
      for (last, to) in spots[at..] {
        if last - first < limit and not needed.has(to) { needed[to] = round + 1 }
      }
    }
  }

  needed
}

test "he does as well as trying every ride" (numbers: Smalls, house: Small, limit: ShortLimit) {
  needed = buses_needed(numbers, limit)
  match find(line_of(numbers), whole(house), limit) {
    :buses(rides) => expect needed.get(house) == rides.size
    :stuck(nearest) => {
      expect not needed.has(house)
      closest = needed.keys().min_by(n => (n - house).abs()) else panic("he's somewhere")
      expect nearest == whole(i32(closest))
    }
  }
}

fn Trip.bus_count(self) -> Int? {
  if @way is :buses(rides) { rides.size } else { none }
}

test "a usual ride touches one step for every six numbers, or three" {
  (size, steps) = each((12, 3), (23, 3), (24, 4), (29, 4), (30, 5))
  slide = List.filled_by(size - 2, at => i32(size - 3 - at))
  trip = Trip.plan(line_of([0] + slide + [slide[0]]), whole(0))
  :buses(rides) = trip.way else panic("the slide goes all the way home")
  expect rides.map(bus => bus.last - bus.first + 1).max() == steps
}

test "each time he's asked, he saves as little as he can" {
  var trip = Trip.plan(line_of([0, 9, 8, 7, 6, 5, 4, 3, 2, 1, 0, 9]), whole(0))
  expect trip.bus_count() == 3
  expect trip.take_fewer_buses() and trip.bus_count() == 2
  expect trip.take_fewer_buses() and trip.bus_count() == 1
  expect not trip.take_fewer_buses() and trip.bus_count() == 1
}

test "asking again and again ends at the fewest buses of all" (numbers: Smalls, house: Small) {
  var trip = Trip.plan(line_of(numbers), whole(house))
  while trip.take_fewer_buses() {}
  expect trip.bus_count() == buses_needed(numbers, numbers.size).get(house)
}
