// Makes up somebody's numbers, and writes them out as that person might paste them.
import random { Rng }
import time { Date }
import ../height { Height, whole }
import ../route { Trip }
import ../series { Series }
import ./small_series { series_of }

type Teeth = Int where 1 <= it <= 14
type Asks = Int where 0 <= it <= 2

pub type Naming = unnamed | words | some_words | days | months
pub type Order = oldest_first | newest_first | shuffled

// A generated list seldom needs more than one bus, so the numbers come from the seed instead.
pub data Diary { teeth: Teeth, naming: Naming, order: Order, asks_for_fewer: Asks, seed: u64 }

// Its time is in days, months or steps since the first entry.
pub data Entry { time: Int, height: Height, name: Text?, date: Date? }

pub fn Diary.is_dated(self) -> Bool { @naming is :days | :months }

// The entries in their true order. The unit may turn the line upside down.
pub fn Diary.entries(self) -> List<Entry> {
  var rng = random.new(@seed), entries = List<Entry>(), now = 0
  unit = pick(edit rng, [whole(1), whole(-1), whole(1) / 4, whole(-350)])
  for at, level in sawtooth(@teeth, edit rng) {
    date = @date(now)
    entries.push(Entry {
      time: now,
      height: i128(level) * unit,
      name: @name(at, date, edit rng),
      date,
    })

    // A date is only shared where the paste can say which number came first.
    shortest = if at == 0 or @order is :shuffled { 1 } else { 0 }
    now += if @is_dated() { pick(edit rng, [shortest, 1, 1, 1, 2, 3, 11]) } else { 1 }
  }

  entries
}

// Each tooth is higher than the last and slides back to it, so it takes many buses to get down.
// Some slides have flat steps or bumps, and some are too long for a usual ride.
fn sawtooth(teeth: Teeth, edit rng: Rng) -> List<Int> {
  var levels: List<Int> = [rng.below(9) - 4]
  var top = levels[0] + 1
  for _ in 0..teeth {
    bottom = top - rng.below(4)
    top += 1 + rng.below(5)
    var level = top
    levels.push(level)
    while level > bottom {
      level += pick(edit rng, [-4, -3, -2, -1, -1, -1, 0, 1])
      levels.push(level)
    }
  }

  levels
}

fn pick<T: Copy>(edit rng: Rng, items: [T]) -> T { items[rng.below(items.size)] }

// The days run over a new year and a leap day.
fn Diary.date(self, elapsed: Int) -> Date? {
  match @naming {
    :days => Date.of(2023, 12, 24)?.plus_days(elapsed)
    :months => Date.of(2023, 11, 1)?.plus_months(elapsed)
    :unnamed | :words | :some_words => none
  }
}

fn Diary.name(self, at: Int, date: Date?, edit rng: Rng) -> Text? {
  if date is some(d) {
    month = time.month_names[d.month - 1]
    ways: List<Text> = if @naming is :days {
      [
        "{d}",
        "{d.year}/{d.month}/{d.day}",
        "{d.day} {month} {d.year}",
        "{month[..3]} {d.day} {d.year}",
      ]
    } else {
      ["{d.year}-{d.month.zero_pad(2)}", "{month} {d.year}"]
    }

    return pick(edit rng, ways)
  }

  if @naming is :words or (@naming is :some_words and rng.chance(0.5)) { "nap{at}" } else { none }
}

// Only dates can put the lines back in order, so other numbers are always written oldest first.
pub fn Diary.lines(self) -> List<Text> {
  var rng = random.new(@seed)
  var lines = @entries().map(entry => {
    number = height.show(entry.height)
    if entry.name is some(name) {
      "{name}{pick(edit rng, [" ", ": ", "\t"])}{number}"
    } else {
      number
    }
  })

  if @is_dated() and @order is :newest_first { lines.reverse() }
  if @is_dated() and @order is :shuffled { rng.shuffle(edit lines) }
  lines
}

pub fn Diary.series(self) -> Series { series_of(@lines().join("\n")) }

// The house is at the first number or anywhere near the line. If he can't get there, it usually
// moves to the nearest place that he can.
pub fn Diary.trip(self) -> Trip {
  var rng = random.new(@seed +% 1)
  line = @entries().map(entry => entry.height)
  house = if rng.chance(0.4) { line[0] } else { pick(edit rng, line) + whole(1) / 10 }

  var trip = Trip.plan(line, house)
  if trip.way is :stuck(nearest) and rng.chance(0.8) { trip = Trip.plan(line, nearest) }
  for _ in 0..@asks_for_fewer { _ = trip.take_fewer_buses() }
  trip
}
