// The numbers that are drawn, the pigeon's trip over them, and what's owned up to below them.
import ./height { Height }
import ./picture { Row }
import ./reading { Reading }
import ./remarks { Refusal }
import ./route { Trip }
import ./series { Series }
import ./story { Caption }
import ./view { View }

pub type Drawing {
  pub readonly series: Series,
  pub readonly trip: Trip,
  pub readonly left_out: Size,
  pub readonly view: View?,  // It's none unless the numbers are from a table.
}
  // The buses run on the same numbers that are drawn.
  claim @trip.line == @series.line

  claim if @view is some(shown) { accounts_for(shown, @series, @left_out) }

// Every row of my table is drawn or counted, and what's drawn is the column that's named, with any
// numbers that I added to it.
spec fn accounts_for(shown: View, numbers: Series, left_out: Int) -> Bool {
  shown.shows(numbers)
    and numbers.line.size + left_out == shown.table.rows.size + shown.extras_shown()
}

// New numbers always start with the house at the first of them, and the usual buses.
fn Drawing.new(take numbers: Series, left_out: Size, take shown: View?) -> Drawing {
  proved require if shown is some(part) { accounts_for(part, numbers, left_out) }

  trip = Trip.plan(numbers.line, numbers.line[0])
  Drawing { series: numbers, trip, left_out, view: shown }
}

pub fn Drawing.of_readings(readings: [Reading], left_out: Size) -> Drawing {
  require readings.size >= 1
  claim result.series.line.size == readings.size and result.is_of(readings, left_out)

  Drawing(Series.of(readings), left_out, none)
}

// It has just these numbers, each with its name, and the house is where they began.
pub spec fn Drawing.is_of(self, readings: [Reading], left_out: Int) -> Bool {
  is_permutation(@series.readings(), readings)
    and (if @series.calendar is :undated { @series.readings() == readings })
    and @trip.house == @series.line[0]
    and @left_out == left_out
    and @view is none
}

// Returns none if it can't be drawn.
pub fn Drawing.of_view(take wanted: View) -> Drawing? {
  claim (result is not none) == wanted.can_be_drawn()
  claim if result is some(drawn) { drawn.shows(wanted) }

  numbers = try wanted.series()
  left_out = wanted.table.rows.size + wanted.extra_count() - numbers.line.size
  Drawing(numbers, left_out, wanted)
}

// It's of just that, with the house at its first number.
pub spec fn Drawing.shows(self, wanted: View) -> Bool {
  @view == wanted and @series == wanted.series() and @trip.house == @series.line[0]
}

pub fn Drawing.add(edit self, number: Reading?) {
  claim if number is some(added) and not (old @series).is_only_a_date(added) {
    succeeds and @has_added(old self, added)
  } else {
    self == old self and fails Refusal.not_one_number
  }

  added = number else fail Refusal.not_one_number
  if @series.is_only_a_date(added) { fail Refusal.not_one_number }

  shown = @view.map(had => had.with_extra(added))
  numbers = if @view is some(had) and shown is some(has) {
    drawn = has.series() else panic("a number on the end changes no total")
    proof view.extra_comes_last(had, @series, added, has, drawn)
    drawn
  } else {
    @series.followed_by([added])
  }

  self = Drawing(numbers, @left_out, shown)
}

// All of my numbers are still there, with one more on the end, and he's on the usual way to the
// first.
pub spec fn Drawing.has_added(self, before: Drawing, added: Reading) -> Bool {
  @series.line == before.series.line + [added.height]
    and @series.names == before.series.names + [added.name]
    and @trip == Trip.plan(@series.line, before.series.line[0])
    and @left_out == before.left_out
    and if before.view is some(had) {
      @view is some(has) and has.gains(had, added)
    } else {
      @view is none
    }
}

// With no place, the house goes back to the first number.
pub fn Drawing.move_house(edit self, place: Height?) {
  @trip = Trip.plan(@series.line, place else @series.line[0])
}

// Returns false if no route has fewer.
pub fn Drawing.take_fewer_buses(edit self) -> Bool { @trip.take_fewer_buses() }

pub fn Drawing.page(self, width: Size) -> List<Row> {
  picture.page(@series, @trip, @notes(), width)
}

// What has to be owned up to under each picture.
fn Drawing.notes(self) -> List<Caption> {
  claim if @series.has_unused_dates { result.last() == Caption.said(remarks.unused_dates) }

  var notes = @view?.captions() else []
  if @left_out > 0 { notes.push(:said(remarks.left_out(@left_out))) }
  if @series.has_unused_dates { notes.push(:said(remarks.unused_dates)) }
  notes
}
