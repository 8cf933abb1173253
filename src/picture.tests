// These read the finished page back, as a user would, and compare it with the numbers.
import ./height { Height, whole }
import ./test_helpers/diary_generator { Diary }
import ./test_helpers/page_reader { Patch, Point, Page, Span }
import ./test_helpers/picture_model { Path, Truth, rounding }
import ./test_helpers/small_series { Small, Smalls, series_of }

type Number = i32 where -1000 <= it <= 1000
type Numbers = List<Number> where 2 <= it.size <= 120
type Width = Int where 40 <= it <= 200

fn drawing(text: Str, house: i32, width: Width) -> Page {
  series = series_of(text)
  Page.read(page(series, Trip.plan(series.line, whole(house)), [], width))
}

fn plan_of(numbers: [i32], house: i32) -> Layout {
  series = series_of(listed(numbers))
  Layout.of(series, Trip.plan(series.line, whole(house)), 80)
}

fn listed(numbers: [i32]) -> Text { numbers.map(n => "{n}").join(" ") }

// A page, and what it should show.
data Trial { drawn: Page, meant: Truth, trip: Trip }

fn trial(numbers: [i32], house: i32, width: Width) -> Trial {
  drawn = drawing(listed(numbers), house, width)
  trip = Trip.plan(numbers.map(n => whole(n)), whole(house))
  Trial { drawn, meant: Truth.of(List.filled_by(numbers.size, at => at), trip, drawn), trip }
}

fn diary_trial(diary: Diary, width: Width) -> Trial {
  trip = diary.trip()
  drawn = Page.read(page(diary.series(), trip, [], width))
  Trial { drawn, meant: Truth.of(diary.entries().map(entry => entry.time), trip, drawn), trip }
}

// Each corner has a dot in its true place, and the strokes between them have no gaps.
fn Trial.expect_drawn(self, path: Path) {
  for corner in path.corners { expect @drawn.has_dot_near(corner) }

  dots = @drawn.patches().flat_map(patch => patch.dots)
  for place in path.samples() {
    expect dots.any(dot => picture_model.distance(dot, place) < rounding + 0.5)
  }
}

// Wax can be one dot further from the line than rounding puts it, but it never has a character to
// itself, and the future has none.
fn Trial.expect_no_strays(self) {
  for patch in @drawn.patches() {
    if @drawn.past.has(patch.column) {
      expect patch.dots.any(dot => @meant.line.is_within(rounding, dot))
      for dot in patch.dots { expect @meant.line.is_within(rounding + 1.0, dot) }
    } else {
      expect @drawn.future is some(future) and future.has(patch.column)
      for dot in patch.dots {
        expect @meant.replays.any(path => path.is_within(rounding, dot))
      }
    }
  }
}

test "every number has a dot in its true place" (numbers: Numbers, house: Number, width: Width) {
  tried = trial(numbers, house, width)
  tried.expect_drawn(tried.meant.line)
}

test "no dot strays from the true line" (numbers: Numbers, house: Number, width: Width) {
  trial(numbers, house, width).expect_no_strays()
}

test "the future is each ride's true shape, end to end, and nothing else" (
  numbers: Smalls,
  house: Small,
  width: Width,
) {
  // A climb and a slide at the start give him buses to every house.
  tried = trial([-4, 4, 2, 3, 0, 1, -2, -1, -4] + numbers, house, width)
  for replay in tried.meant.replays { tried.expect_drawn(replay) }
  tried.expect_no_strays()
}

test "the past and the future are both true to the dates" (diary: Diary, width: Width) {
  tried = diary_trial(diary, width)
  for path in [tried.meant.line] + tried.meant.replays { tried.expect_drawn(path) }
  tried.expect_no_strays()
}

test "the future has the past's time scale, unless it says that it's a close up" (
  diary: Diary,
  width: Width,
) {
  tried = diary_trial(diary, width)
  (past, labels) = (tried.drawn.past, tried.drawn.text(page_reader.time_row))
  first_name = diary.entries()[0].name else "the start"
  expect labels.find_bytes(first_name[..4]) == past.left
  expect past.width() < first_name.size or labels.contains(first_name)

  future = tried.drawn.future else {
    expect not labels.contains("after")
    return
  }

  // The sources are on the past's scale, so they say how much time the future holds.
  ridden = tried.meant.sources.sum(source => source.width()) / tried.meant.line.width()
  fair_columns = F64(past.width() + future.width()) * ridden / (1.0 + ridden)
  extra = F64(future.width()) - fair_columns
  expect if labels.contains("after (close up)") { extra > 0.499 } else { extra.abs() < 0.501 }
}

// The one or two rows that a height may be in, as it's rounded to a dot.
fn Trial.rows_of(self, height: Height) -> List<Int> {
  page_reader.nearest(picture_model.level(@trip, height)).map(y => y / 4)
}

test "each label, house and bus stop is at its true height" (diary: Diary, width: Width) {
  tried = diary_trial(diary, width)
  for row in 0..page_reader.grass_row {
    text = tried.drawn.text(row)
    label = text[..tried.drawn.past.left - 7].trim()
    if label != "" { expect tried.rows_of(height.parse(label)).has(row) }
    if text.contains("|__|_||") {
      expect label != "" and tried.rows_of(tried.trip.house).has(row)
    }

    if text.contains("======") {
      expect label != "" and tried.rows_of(tried.trip.start()).has(row)
    }
  }
}

test "one spike among thousands of numbers shows" {
  drawn = drawing("{"0 ".repeat(2000)}9{" 0".repeat(2000)}", 0, 80)
  (x, y) = (2 * drawn.past.left + drawn.past.width(), 20)
  expect drawn.has_dot(x - 1, y) or drawn.has_dot(x, y)
}

test "a gap between dates is as wide as it was long" {
  drawn = drawing("2026-01 0\n2026-02 9\n2026-11 0", 0, 80)
  x = F64(2 * drawn.past.left) + F64(2 * drawn.past.width() - 1) / 10.0
  expect drawn.has_dot_near(Point { x, y: 20.0 })
}

test "the axis has the top, the bottom, the house and the pigeon" {
  drawn = drawing("0 5500 2000", 4000, 80)
  for (row, label) in [(5, " 5,500 "), (8, " 4,000 "), (13, " 2,000 "), (18, "     0 ")] {
    expect drawn.text(row).starts_with(label)
  }
}

test "the paper is as wide as it was asked to be" (numbers: Numbers, house: Number) {
  for row in drawing(listed(numbers), house, 80).grid { expect row.size == 80 }
}

test "the longest numbers and a lone one can be drawn" {
  huge = "999999999999999.99999999999999999999"
  expect drawing(each("5", "5 5", "{huge} -{huge} 0", "-{huge} {huge} -{huge} 1"), 5, 40).grid.size
    > 20
}

test "the future is the past's own spots, end to end, from the pigeon to the house" (
  numbers: Smalls,
  house: Small,
) {
  (drawn, plan) = (drawing(listed(numbers), house, 80), plan_of(numbers, house))
  var here = layout.Spot { time: 0.0, height: whole(numbers[numbers.size - 1]) }
  for leg in plan.legs {
    expect leg.replay[0] == here
    expect leg.replay.map(spot => spot.height) == leg.source.map(spot => spot.height)
    for at, spot in leg.source {
      expect (height_at(numbers, spot.time) - F64(spot.height) / F64(whole(1))).abs() < 1e-9
      expect at == 0 or leg.source[at - 1].time < spot.time
      replayed = leg.replay[at]
      expect (replayed.time - here.time - (spot.time - leg.source[0].time)).abs() < 1e-9
      expect drawn.has_dot(plan.future.x(replayed.time), plan.y(spot.height))
    }

    here = leg.replay[leg.replay.size - 1]
  }

  expect plan.legs.is_empty() or here.height == whole(house)
}

fn height_at(numbers: [Small], time: F64) -> F64 {
  step = time.floor().to_int_clamped(0, numbers.size - 2)
  F64(numbers[step]) + (time - F64(step)) * F64(numbers[step + 1] - numbers[step])
}

// Lists the columns in which the line has this ink.
fn inked_columns(rows: [Row], ink: Ink) -> List<Int> {
  var columns = Set<Int>()
  for row in rows[..layout.grass_row] {
    for column, char_ink in row.flat_map(
      stroke => stroke.text.char_list().map(char => (char, stroke.ink))
    ) {
      if char_ink.1 == ink and Int(char_ink.0) > 0x2800 { columns.add(column) }
    }
  }

  columns.keys().sorted()
}

test "a source glows in its bus's color, and its copy is pale" {
  series = series_of("0 1 2 3 4 9 6 3 0 9")
  rows = page(series, Trip.plan(series.line, whole(0)), [], 80)

  // The past has 72 dots from column 11, so the ride runs from its dot 39 to its dot 63.
  expect inked_columns(rows, :glowing(:magenta)) == List.filled_by(13, at => 30 + at)
  expect inked_columns(rows, :pale(:magenta)) == List.filled_by(12, at => 59 + at)
  expect crayon.print_row(rows[layout.ruler_row], :plain).words().list()
    == ["╰─────1─────╯", "╰────1─────╯"]
}

// One ride in the past or in the future, and the ink that it should have there.
data Trace { number: Int, path: Path, ink: Ink }

fn Trial.traces(self) -> List<Trace> {
  var traces = List<Trace>()
  for at, source in @meant.sources {
    color = picture_model.color_of_bus(at + 1)
    traces.push(Trace { number: at + 1, path: source, ink: :glowing(color) })
    traces.push(Trace { number: at + 1, path: @meant.replays[at], ink: :pale(color) })
  }

  traces
}

fn Trace.has_inked(self, patch: Patch) -> Bool {
  patch.ink == @ink and patch.dots.any(dot => @path.is_within(rounding, dot))
}

// A character has one ink, so where two rides pass through it, it may have either's.
fn Trial.expect_true_inks(self) {
  (traces, patches) = (@traces(), @drawn.patches())
  for patch in patches {
    is_plain_past = patch.ink == :crayon(:green) and @drawn.past.has(patch.column)
    expect is_plain_past or traces.any(trace => trace.has_inked(patch))
  }

  colored = patches.filter(patch => patch.ink is not :crayon(_)).flat_map(patch => patch.dots)
  for trace in traces {
    for place in trace.path.corners + trace.path.samples() {
      expect colored.any(dot => picture_model.distance(dot, place) < rounding + 0.5)
    }
  }
}

// Every column that it may touch, whichever way a tie is rounded.
fn Trace.columns(self) -> Span {
  (first, last) = (@path.corners[0], @path.corners[@path.corners.size - 1])
  Span { left: page_reader.nearest(first.x)[0] / 2, end: page_reader.nearest(last.x)[1] / 2 + 1 }
}

// Without color, the numbered brackets are all that ties a ride to its source.
fn Trial.expect_true_brackets(self) {
  (traces, ruler) = (@traces(), @drawn.grid[page_reader.ruler_row])
  for column, cell in ruler {
    expect cell.char == ' ' or traces.any(trace => {
      trace.ink == cell.ink
        and trace.columns().has(column)
        and "╰─╯{trace.number}".char_list().has(cell.char)
    })
  }

  // A ride may lose a column at each end to its neighbors, and one to a tie.
  for trace in traces {
    (span, label) = (trace.columns(), "{trace.number}")
    own = ruler[span.left..span.end].filter(cell => cell.ink == trace.ink)
    expect own.size >= span.width() - 4 or span.width() < label.size + 4
    expect page_reader.characters_of(own).contains(label) or span.width() < label.size + 4
  }
}

test "each glow is on its own source, and its copy is pale in the same color" (
  diary: Diary,
  width: Width,
) {
  diary_trial(diary, width).expect_true_inks()
}

test "each bracket is below its own ride, in the past and in the future" (
  diary: Diary,
  width: Width,
) {
  diary_trial(diary, width).expect_true_brackets()
}

test "each bus is parked in the future, in its own color" (diary: Diary, width: Width) {
  tried = diary_trial(diary, width)
  for number in 1..=tried.meant.replays.size {
    for (column, cell) in tried.drawn.find("|{number} [][") {
      expect column >= tried.drawn.past.end + 12
        and cell.ink == :pale(picture_model.color_of_bus(number))
    }
  }
}

test "a trip of 39 buses is drawn as truly as a short one" {
  numbers = List.filled_by(81, at => i32(at / 2 + 2 * (at % 2)))
  tried = trial(numbers, 1, each(60, 120, 200))
  expect tried.meant.replays.size == 39
  for path in [tried.meant.line] + tried.meant.replays { tried.expect_drawn(path) }
  tried.expect_no_strays()
  tried.expect_true_inks()
  tried.expect_true_brackets()
}

test "a ride that takes no time can be drawn" {
  drawn = drawing("2026-01-01 0\n2026-01-02 5\n2026-01-02 0\n2026-01-02 4", 0, 80)
  expect any row in 0..drawn.grid.size { drawn.text(row).contains("with no changes") }
  expect drawn.future is not none
}

test "the pigeon and the house stand at their heights, in one piece" (
  numbers: Smalls,
  house: Small,
) {
  (drawn, plan) = (drawing(listed(numbers), house, 80), plan_of(numbers, house))
  (stop, home) = (plan.row(whole(numbers[numbers.size - 1])), plan.row(whole(house)))
  expect drawn.text(home).count("|__|_||") == if plan.legs.is_empty() { 1 } else { 2 }

  is_stuck = plan.legs.is_empty() and numbers[numbers.size - 1] != house
  expect drawn.text(stop).contains(if is_stuck { "======^=^===" } else { "======LL====" })
  expect drawn.text(stop - 3).contains(if is_stuck { "(ovo)" } else { "(o>" })
}

test "the sun is always out, and a ride has its bus" {
  drawn = drawing("0 1 2 3 4 9 6 3 0 9", 0, each(60, 80, 200))
  expect drawn.text(2).contains("( o  O )")
  expect any row in 0..layout.grass_row { drawn.text(row).contains("|1 [][") }
}

test "a lone number has no hill" { expect not drawing("5", 5, 80).text(5).has('/') }
