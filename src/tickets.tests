// These read the printed captions back, and compare each with the ride that it tells of.
import time { Date }
import ./crayon
import ./height { Height, show }
import ./picture { Row }
import ./route { Ride }
import ./story
import ./test_helpers/diary_generator { Diary, Entry }
import ./test_helpers/page_reader
import ./test_helpers/picture_model { rides_of }

type Width = Int where 60 <= it <= 120

// "2. then he took STRETCH again. A remark. FROM down to TO: got on ON, off OFF"
data Ticket { number: Int, stretch: Text, from: Height, way: Text, to: Height, on: Text, off: Text }

fn one_line(rows: [Row]) -> Text {
  rows.flat_map(row => crayon.print_row(row, :plain).words().map(word => "{word}")).join(" ")
}

// A ticket's first row has its number, and the rest of its rows are indented further.
fn read_tickets(rows: [Row]) -> List<Ticket> {
  var tickets = List<Ticket>()
  for at, row in rows {
    number = crayon.print_row(row, :plain).cut('.').0.trim_prefix(" ").to_int() else continue
    if not one_line([row]).contains("he took") { continue }
    expect row.any(stroke => stroke.ink == :glowing(picture_model.color_of_bus(number)))

    rest = rows[at + 1..]
    size =
      rest.find_where(next => not crayon.print_row(next, :plain).starts_with("  ")) else rest.size
    tickets.push(read_ticket(number, one_line(rows[at..at + 1 + size])))
  }

  tickets
}

fn read_ticket(number: Int, text: Str) -> Ticket {
  (words, places) = around(text, ": got on ")
  (on, off) = around(places, ", off ")
  [from, way, "to", to] = words.words().list().last_items(4) else panic("it has two heights")
  stretch = around(around(words, "he took ").1, " again.").0
  Ticket { number, stretch, from: height.parse(from), way, to: height.parse(to), on, off }
}

fn around(text: Str, middle: Str) -> (Str, Str) {
  (before, some(after)) = text.cut_text(middle) else panic("a ticket has all of its parts")
  (before, after)
}

// Says whether I'd find this height on this step, if I looked where the ticket says.
fn is_true_place(place: Str, entries: [Entry], step: Int, height: Height) -> Bool {
  name = [step, step + 1].map(at => entries[at].name else "number {at + 1}")
  (start, end) = (entries[step].height, entries[step + 1].height)
  (place == "at {name[0]}" and height == start)
    or (place == "at {name[1]}" and height == end)
    or (place == "before {name[1]}" and min(start, end) < height < max(start, end))
}

fn expect_true_ticket(ticket: Ticket, entries: [Entry], rides: [Ride]) {
  ride = rides[ticket.number - 1]
  expect ticket.from == ride.from and ticket.to == ride.to
  expect ticket.way == if ride.to > ride.from { "up" } else { "down" }
  expect is_true_place(ticket.on, entries, ride.first, ride.from)
  expect is_true_place(ticket.off, entries, ride.last, ride.to)
}

fn printed_tickets(diary: Diary, width: Width) -> List<Ticket> {
  read_tickets(picture.captions(story.tickets(diary.series(), rides_of(diary.trip())), width))
}

test "each ticket has its own ride's heights and places" (diary: Diary, width: Width) {
  (entries, trip, tickets) = (diary.entries(), diary.trip(), printed_tickets(diary, width))
  expect tickets.size == rides_of(trip).size

  // The tickets alone take him from my last number to the house.
  var here = entries[entries.size - 1].height
  for at, ticket in tickets {
    expect ticket.number == at + 1 and ticket.from == here
    expect_true_ticket(ticket, entries, rides_of(trip))
    here = ticket.to
  }

  expect here == trip.house or trip.way is :stuck(_)
}

test "the captions below a picture tell of the same trip" (diary: Diary, width: Width) {
  (entries, trip) = (diary.entries(), diary.trip())
  rows = picture.page(diary.series(), trip, [], width)[page_reader.time_row + 1..]
  (text, tickets, count) = (one_line(rows), read_tickets(rows), rides_of(trip).size)

  house = if trip.house == entries[0].height { "the house is at" } else { "i moved the house to" }
  expect text.starts_with("i drew your {entries.size} numbers. {house} {show(trip.house)}")
  expect text.contains("the pigeon is at {show(entries[entries.size - 1].height)}. ")
  expect text.contains("he is looking at you") == (trip.way is :stuck(_))
  expect text.contains("then he was home") == (count > 0)
  expect count < 2 or text.contains("home, with {count - 1} change")

  told: List<Int> = if count > 7 {
    [1, 2, 3, 4, 5, count]
  } else {
    List.filled_by(count, at => at + 1)
  }

  expect tickets.map(ticket => ticket.number) == told
  expect text.contains("then {count - 6} more buses") == (count > 7)
  for ticket in tickets { expect_true_ticket(ticket, entries, rides_of(trip)) }
}

// Reads "this May", "last May" or "May 2024". A bare month has the year that it's given.
fn read_month(words: Str, today: Date, year: Int?) -> (Int, Int) {
  match words.words().list() {
    ["this", name] => {
      expect month_called(name) == today.month
      (today.year, today.month)
    }
    ["last", name] => {
      month = month_called(name)
      (if month < today.month { today.year } else { today.year - 1 }, month)
    }
    [name, digits] => (digits.to_int() else panic("it's a year"), month_called(name))
    else => (year else panic("one of the months has a year"), month_called(words))
  }
}

fn month_called(name: Str) -> Int {
  1 + (time.month_names.find_where(month => month == name) else panic("it's a month"))
}

fn expect_months(words: Str, from: Date, to: Date, today: Date) {
  (first, second) = words.cut_text(" to ")
  last = second else first
  year = read_month(if first.has(' ') { first } else { last }, today, none).0
  expect read_month(first, today, year) == (from.year, from.month)
  expect read_month(last, today, year) == (to.year, to.month)
}

fn expect_days(words: Str, from: Date, to: Date, today: Date) {
  (part, months) = around(words, " of ")
  expect_months(months, from, to, today)
  if part == "a bit" { return }

  // The middle of the ride is in that third of the month.
  third = ["the start", "the middle", "the end"].find(part) else panic("it's a part of a month")
  expect not months.contains(" to ") and third == min(((from.day + to.day) / 2 - 1) / 10, 2)
}

fn expect_shape(words: Str, entries: [Entry], ride: Ride) {
  var turns = ""
  for at in ride.first..=ride.last {
    (start, end) = (entries[at].height, entries[at + 1].height)
    if start < end and not turns.ends_with("/") { turns.add("/") }
    if start > end and not turns.ends_with(`\`) { turns.add(`\`) }
  }

  shapes = Map.of_pairs([("/", "climb"), (`\`, "slide"), (`/\`, "hump"), (`\/`, "dip")])
  middle = F64(ride.first + ride.last + 1) / 2.0 / F64(entries.size - 1)
  third = (3.0 * middle + 1e-9).floor().to_int_clamped(0, 2)
  whereabouts = ["near the start", "in the middle", "near the end"][third]
  expect words == "the {shapes.get(turns) else "wiggly bit"} {whereabouts}"
}

test "each ride is called after the numbers that its steps lead to" (diary: Diary) {
  (entries, rides) = (diary.entries(), rides_of(diary.trip()))
  for ticket in printed_tickets(diary, 80) {
    (ride, words) = (rides[ticket.number - 1], ticket.stretch)
    (first, last) = (entries[ride.first + 1], entries[ride.last + 1])
    if (first.date, last.date, entries[entries.size - 1].date)
        is (some(from), some(to), some(today)) {
      if diary.naming is :days {
        expect_days(words, from, to, today)
      } else {
        expect_months(words, from, to, today)
      }
    } else if (first.name, last.name) is (some(from), some(to)) {
      expect words == if from == to { from } else { "{from} to {to}" }
    } else {
      expect_shape(words, entries, ride)
    }
  }
}
