// These read the finished page back, as a user would, and compare it with the numbers.
import ./height { whole }
import ./helpers { Small, Smalls, pasted }

type Number = i32 where -1000 <= it <= 1000
type Numbers = List<Number> where 2 <= it.size <= 120
type Width = Int where 40 <= it <= 200

// The text of a page, and where its parts are meant to be.
data Sheet { grid: List<List<Char>>, plan: Layout }

fn sheet(text: Str, house: i32, width: Width) -> Sheet {
  series = pasted(text)
  trip = Trip.plan(series.line, whole(house))
  grid = page(series, trip, [], width).map(row => row.flat_map(stroke => stroke.text.char_list()))
  Sheet { grid, plan: Layout.of(series, trip, width) }
}

fn listed(numbers: [i32]) -> Text { numbers.map(n => "{n}").join(" ") }

// Decodes braille from the Unicode chart, whose dots are numbered 1237 down the left and 4568 down
// the right.
fn Sheet.has_dot(self, x: Int, y: Int) -> Bool {
  code = Int(@grid[y / 4][x / 2]) - 0x2800
  dot_number = [[1, 2, 3, 7], [4, 5, 6, 8]][x % 2][y % 4]
  0 <= code < 256 and ((code >> (dot_number - 1)) & 1) == 1
}

fn Sheet.text(self, row: Int) -> Text { @grid[row].map(char => "{char}").join("") }

// Where each number belongs, in dots, worked out with floats and none of the program's scales.
fn true_places(numbers: Numbers, house: Number, past: layout.Panel) -> List<(F64, F64)> {
  all = numbers + [house]
  (low, high) = (F64(all.min() else 0), F64(all.max() else 0))
  List.filled_by(
    numbers.size,
    at => (
      F64(2 * past.left) + F64(2 * past.columns - 1) * F64(at) / F64(numbers.size - 1),
      20.0 + if low == high { 27.0 } else { 55.0 * (high - F64(numbers[at])) / (high - low) },
    ),
  )
}

// The one or two whole numbers that are nearest.
fn nearest(place: F64) -> List<Int> {
  [place - 1e-6, place + 1e-6].map(side => side.round().to_int() else panic("it's on the page"))
}

fn Sheet.has_dot_near(self, x: F64, y: F64) -> Bool {
  nearest(x).any(across => nearest(y).any(down => @has_dot(across, down)))
}

test "every number has a dot in its true place" (numbers: Numbers, house: Number, width: Width) {
  drawn = sheet(listed(numbers), house, width)
  for (x, y) in true_places(numbers, house, drawn.plan.past) { expect drawn.has_dot_near(x, y) }
}

fn distance_to_step(x: F64, y: F64, from: (F64, F64), to: (F64, F64)) -> F64 {
  (dx, dy) = (to.0 - from.0, to.1 - from.1)
  share = (((x - from.0) * dx + (y - from.1) * dy) / (dx * dx + dy * dy)).clamp(0.0, 1.0)
  ((x - from.0 - share * dx).powi(2) + (y - from.1 - share * dy).powi(2)).sqrt()
}

// Rounding the ends of a stroke can move it 0.71 of a dot, rounding along it 0.5, and wax one more.
test "no dot strays from the true line" (numbers: Numbers, house: Number, width: Width) {
  drawn = sheet(listed(numbers), house, width)
  places = true_places(numbers, house, drawn.plan.past)
  for x in 0..2 * drawn.plan.past.end() {
    for y in 0..4 * layout.ruler_row {
      if not drawn.has_dot(x, y) { continue }
      expect any at in 1..places.size {
        distance_to_step(F64(x), F64(y), places[at - 1], places[at]) < 2.21
      }
    }
  }
}

test "one spike among thousands of numbers shows" {
  drawn = sheet("{"0 ".repeat(2000)}9{" 0".repeat(2000)}", 0, 80)
  (x, y) = (2 * drawn.plan.past.left + drawn.plan.past.columns, 20)
  expect drawn.has_dot(x - 1, y) or drawn.has_dot(x, y)
}

test "a gap between dates is as wide as it was long" {
  drawn = sheet("2026-01 0\n2026-02 9\n2026-11 0", 0, 80)
  past = drawn.plan.past
  expect drawn.has_dot_near(F64(2 * past.left) + F64(2 * past.columns - 1) / 10.0, 20.0)
}

test "the axis has the top, the bottom, the house and the pigeon" {
  drawn = sheet("0 5500 2000", 4000, 80)
  for (row, label) in [(5, " 5,500 "), (8, " 4,000 "), (13, " 2,000 "), (18, "     0 ")] {
    expect drawn.text(row).starts_with(label)
  }
}

test "the paper is as wide as it was asked to be" (numbers: Numbers, house: Number) {
  for row in sheet(listed(numbers), house, 80).grid { expect row.size == 80 }
}

test "the longest numbers and a lone one can be drawn" {
  huge = "999999999999999.99999999999999999999"
  expect sheet(each("5", "5 5", "{huge} -{huge} 0", "-{huge} {huge} -{huge} 1"), 5, 40).grid.size
    > 20
}

test "the future is the past's own spots, end to end, from the pigeon to the house" (
  numbers: Smalls,
  house: Small,
) {
  drawn = sheet(listed(numbers), house, 80)
  var here = layout.Spot { time: 0.0, height: whole(numbers[numbers.size - 1]) }
  for leg in drawn.plan.legs {
    expect leg.replay[0] == here
    expect leg.replay.map(spot => spot.height) == leg.source.map(spot => spot.height)
    for at, spot in leg.source {
      expect (height_at(numbers, spot.time) - F64(spot.height) / F64(whole(1))).abs() < 1e-9
      expect at == 0 or leg.source[at - 1].time < spot.time
      replayed = leg.replay[at]
      expect (replayed.time - here.time - (spot.time - leg.source[0].time)).abs() < 1e-9
      expect drawn.has_dot(drawn.plan.future.x(replayed.time), drawn.plan.y(spot.height))
    }

    here = leg.replay[leg.replay.size - 1]
  }

  expect drawn.plan.legs.is_empty() or here.height == whole(house)
}

fn height_at(numbers: [Small], time: F64) -> F64 {
  step = time.floor().to_int_clamped(0, numbers.size - 2)
  F64(numbers[step]) + (time - F64(step)) * F64(numbers[step + 1] - numbers[step])
}

// Lists the columns in which the line has this ink.
fn inked_columns(rows: [Row], ink: Ink) -> List<Int> {
  var columns = Set<Int>()
  for row in rows[..layout.grass_row] {
    for column, char_ink in row.flat_map(
      stroke => stroke.text.char_list().map(char => (char, stroke.ink))
    ) {
      if char_ink.1 == ink and Int(char_ink.0) > 0x2800 { columns.add(column) }
    }
  }

  columns.keys().sorted()
}

test "a source glows in its bus's color, and its copy is pale" {
  series = pasted("0 1 2 3 4 9 6 3 0 9")
  rows = page(series, Trip.plan(series.line, whole(0)), [], 80)

  // The past has 72 dots from column 11, so the ride runs from its dot 39 to its dot 63.
  expect inked_columns(rows, :glowing(:magenta)) == List.filled_by(13, at => 30 + at)
  expect inked_columns(rows, :pale(:magenta)) == List.filled_by(12, at => 59 + at)
  expect crayon.print_row(rows[layout.ruler_row], :plain).words().list()
    == ["╰─────1─────╯", "╰────1─────╯"]
}

test "a ride that takes no time can be drawn" {
  expect sheet("2026-01-01 0\n2026-01-02 5\n2026-01-02 0\n2026-01-02 4", 0, 80).plan.legs.size == 1
}

test "the pigeon and the house stand at their heights, in one piece" (
  numbers: Smalls,
  house: Small,
) {
  drawn = sheet(listed(numbers), house, 80)
  (stop, home) = (drawn.plan.row(whole(numbers[numbers.size - 1])), drawn.plan.row(whole(house)))
  expect drawn.text(home).count("|__|_||") == if drawn.plan.legs.is_empty() { 1 } else { 2 }

  is_stuck = drawn.plan.legs.is_empty() and numbers[numbers.size - 1] != house
  expect drawn.text(stop).contains(if is_stuck { "======^=^===" } else { "======LL====" })
  expect drawn.text(stop - 3).contains(if is_stuck { "(ovo)" } else { "(o>" })
}

test "the sun is always out, and a ride has its bus" {
  drawn = sheet("0 1 2 3 4 9 6 3 0 9", 0, each(60, 80, 200))
  expect drawn.text(2).contains("( o  O )")
  expect any row in 0..layout.grass_row { drawn.text(row).contains("|1 [][") }
}

test "a lone number has no hill" { expect not sheet("5", 5, 80).text(5).has('/') }
