// The captions, in the voice of the child who drew the picture.
import time { Date, YearMonth }
import ./height { Height, show }
import ./route { Ride, Trip }
import ./series { Series }

pub type Caption =
  | said(Text)
  | bus(number: Size, words: Text, ticket: Text)  // The ticket has the exact heights and places.

// With more buses than this, the captions would push the picture off the screen.
const most_buses_told = 7

const excuses: [Str; 5] = [
  "he will not fly.",
  "he will not fly. i asked.",
  "he can fly but he won't.",
  "he will not fly. he has a bus pass.",
  "he will not fly. his wings are for best.",
]

const remarks: [Str; 17] = [
  "he saw you out of the window. you were busy.",
  "he sat at the front and did the steering.",
  "there was a chip under the seat.",
  "the driver remembered you.",
  "it still smelled of coats.",
  "he knew what was going to happen but he didn't tell.",
  "he was too small to press the bell so he shouted.",
  "it was raining the same rain.",
  "he was the only one on it.",
  "he paid with a crumb.",
  "it was not as bad the second time.",
  "he stood up the whole way. he can't really sit.",
  "somebody had left a glove.",
  "he breathed on the window and drew a worm.",
  "a seagull flew past. he looked the other way.",
  "he fell asleep but only one eye.",
  "he said thank you to the driver.",
]

const homecomings: [Str; 4] = [
  "everything was where he left it.",
  "the light was still on.",
  "he had toast.",
  "nobody knew he had been gone.",
]

pub fn tell(series: Series, trip: Trip) -> List<Caption> {
  var captions: List<Caption> = [:said(opening(trip))]
  match trip.way {
    :stuck(nearest) => captions.append(waiting(trip, nearest))
    :buses(rides) => captions.append(riding(series, rides))
  }

  captions
}

// A caption for every bus, however many there are.
pub fn tickets(series: Series, rides: [Ride]) -> List<Caption> {
  List.filled_by(rides.size, at => bus_caption(series, rides, at))
}

pub fn why_not_fewer(trip: Trip) -> Text {
  :buses(rides) = trip.way else return "there are no buses home at all. he is still looking at you."
  match rides.size {
    0 => "he isn't taking any buses. you can't have less than that."
    1 => "it's only one bus. he doesn't change at all."
    else => "i tried all the ways. he can't do it with fewer than {changes(rides)}."
  }
}

fn changes(rides: [Ride]) -> Text {
  if rides.size == 1 { "no changes" } else { (rides.size - 1).with_noun("change", "changes") }
}

fn opening(trip: Trip) -> Text {
  house = if trip.house == trip.line[0] {
    "the house is at {show(trip.house)}, where you began."
  } else {
    "i moved the house to {show(trip.house)}. it has legs now."
  }

  "i drew your {trip.line.size.with_noun("number", "numbers")}. {house}"
    + " the pigeon is at {show(trip.start())}. {excuses[trip.line.size % excuses.size]}"
}

fn waiting(trip: Trip, nearest: Height) -> List<Caption> {
  var captions: List<Caption> = [
    :said(
      "your numbers never went {direction(nearest, trip.house)} from {show(nearest)}, so no bus does."
    ),
    :said("he is waiting at the stop. he is looking at you."),
  ]
  if nearest != trip.start() {
    captions.push(:said("if you say \"house {show(nearest)}\" he could live there instead."))
  }

  captions
}

fn riding(series: Series, rides: [Ride]) -> List<Caption> {
  if rides.is_empty() {
    return [:said("he is home already. he just likes the bus stop.")]
  }

  var captions = tickets(series, rides)
  if rides.size > most_buses_told {
    skipped = rides.size - (most_buses_told - 1)
    captions.remove_range(most_buses_told - 2, rides.size - 1)
    captions.insert(
      most_buses_told - 2,
      :said("then {skipped} more buses. my hand hurts. say \"tickets\" to see them all."),
    )
  }

  homecoming = homecomings[rides[0].last % homecomings.size]
  captions + [
    :said(
      "then he was home, with {changes(rides)}. {homecoming} i drew the house twice so he can get in."
    ),
  ]
}

fn bus_caption(series: Series, rides: [Ride], at: Size) -> Caption {
  ride = rides[at]
  lead = if at == 0 { "he" } else { "then he" }
  remark = remarks[(rides[0].last + at) % remarks.size]
  heights = "{show(ride.from)} {direction(ride.from, ride.to)} to {show(ride.to)}"
  places = "got on {place(series, ride.first, ride.from)}, off {place(series, ride.last, ride.to)}"
  :bus(at + 1, "{lead} took {stretch(series, ride)} again. {remark}", "{heights}: {places}")
}

fn direction(from: Height, to: Height) -> Str {
  if to < from { "down" } else { "up" }
}

// Says where on a step he got on or off.
fn place(series: Series, step: Size, height: Height) -> Text {
  if series.line[step] == height { return "at {series.name(step)}" }
  if series.line[step + 1] == height { return "at {series.name(step + 1)}" }
  "before {series.name(step + 1)}"
}

// A step is called after the number that it leads to, as March's savings are counted at its end.
fn stretch(series: Series, ride: Ride) -> Text {
  (first, last) = (ride.first + 1, ride.last + 1)
  match series.calendar {
    :monthly(dates) => months_of(dates, first, last)
    :daily(dates) => "{part_of_month(dates[first], dates[last])} of {months_of(dates, first, last)}"
    :undated => match (series.names[first], series.names[last]) {
      (some(from), some(to)) => if first == last { from } else { "{from} to {to}" }
      else => "the {shape(series, ride)} {whereabouts(series, ride)}"
    }
  }
}

fn part_of_month(from: Date, to: Date) -> Str {
  if from.year_month() != to.year_month() or to.day - from.day > 10 { return "a bit" }
  match (from.day + to.day) / 2 {
    1..=10 => "the start"
    11..=20 => "the middle"
    else => "the end"
  }
}

fn months_of(dates: [Date], first: Size, last: Size) -> Text {
  months(dates[first].year_month(), dates[last].year_month(), dates[dates.size - 1].year_month())
}

fn months(from: YearMonth, to: YearMonth, today: YearMonth) -> Text {
  if from == to { return month(from, today) }
  if from.year != to.year { return "{month(from, today)} to {month(to, today)}" }
  if from.months_until(today) <= 12 { return "{month(from, today)} to {month_name(to)}" }
  "{month_name(from)} to {month_name(to)} {to.year}"
}

fn month(date: YearMonth, today: YearMonth) -> Text {
  match date.months_until(today) {
    0 => "this {month_name(date)}"
    1..=12 => "last {month_name(date)}"
    else => "{month_name(date)} {date.year}"
  }
}

fn month_name(date: YearMonth) -> Str { time.month_names[date.month - 1] }

fn shape(series: Series, ride: Ride) -> Str {
  var slopes = List<i128>()
  for step in ride.first..=ride.last {
    slopes.push((series.line[step + 1] - series.line[step]).sign())
  }

  slopes.retain(slope => slope != 0)
  slopes.dedup()
  match slopes {
    [slope] => if slope > 0 { "climb" } else { "slide" }
    [slope, _] => if slope > 0 { "hump" } else { "dip" }
    else => "wiggly bit"
  }
}

fn whereabouts(series: Series, ride: Ride) -> Str {
  match 3 * (ride.first + ride.last + 1) / (2 * (series.line.size - 1)) {
    0 => "near the start"
    1 => "in the middle"
    else => "near the end"
  }
}
