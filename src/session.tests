// Compares whole pastes and conversations with a plain model. The tests of each kind of line or
// command are in topics/.
import sim
import ./height
import ./route { Trip }
import ./series { Series }
import ./story { Caption }
import ./test_helpers/diary_generator { Diary }
import ./test_helpers/expected_words { dates_unused }
import ./test_helpers/paste_model { Jotting, Jottings, Meaning }
import ./test_helpers/printed_text { plain_text, unwrapped }
import ./test_helpers/session_driver { reply, under_way }
import ./test_helpers/shared_inputs { Request }

fn Session.expect_drawing(self, series: Series, trip: Trip, left_out: Size) {
  drawn = @drawing else panic("there's a drawing")
  expect drawn.series == series and drawn.trip == trip
  expect drawn.left_out == left_out and drawn.view is none
}

fn page_text(series: Series, trip: Trip, left_out: Size) -> Text {
  note =
    "i left out {left_out} {if left_out == 1 { "line" } else { "lines" }} that i couldn't read."
  var notes: List<Caption> = if left_out == 0 { [] } else { [:said(note)] }

  // Of the jottings' names, just the dates have 2026 in them, and each is only written one way.
  // A diary's dates begin in 2023.
  has_date = series.names.any(
    name => name is some(text) and (text.contains("2026") or text.contains("2023"))
  )
  if series.calendar is :undated
      and has_date
      and series.names.any(name => name != series.names[0]) {
    notes.push(:said(dates_unused))
  }

  plain_text(picture.page(series, trip, notes, 80))
}

// Each line that's skipped is remarked on at once, or one line later if it could be a table's
// first. Then all of the other lines' numbers are drawn, or else I'm told why none are.
fn Session.expect_paste(edit self, lines: [Jotting]) {
  (before, meant) = (copy self, Meaning.of(lines))
  if paste_model.find_table(lines) is some(start) {
    answer = reply(edit self, lines.map(line => line.text()))
    expect answer.lines()[..start].all(remark => remark.contains("so i skipped"))
    expect answer.lines()[start].starts_with(" i can't find a column of numbers")
    expect self == before
    return
  }

  var owed = 0
  for at, line in lines {
    remark = unwrapped(plain_text(@hear(line.text())))
    own = if line.is_skipped() { 1 } else { 0 }
    waiting = if paste_model.may_be_headings(lines, at) { own } else { 0 }
    due = replace(edit owed, waiting) + own - waiting
    expect remark.count("so i skipped") == due and (due > 0 or remark == "")
  }

  var text = reply(edit self, [])
  if owed > 0 {
    expect text == ` "amount" isn't a number, so i skipped that line. you can say "help".`
    text = ""
  }

  if meant.readings.is_empty() {
    expect text == "" and self == before
  } else if meant.doubtful_line is some(number) {
    expect text.starts_with(" line {number} has two numbers") and self == before
  } else if meant.readings.size == 1 and before.has_drawn() {
    expect text.starts_with(" that's only one number") and self == before
  } else {
    series = Series.of(meant.readings)
    trip = Trip.plan(series.line, series.line[0])
    @expect_drawing(series, trip, meant.left_out)

    title = if meant.has_title {
      " i think 2026 is part of your title, so i didn't draw it.\n"
    } else {
      ""
    }

    expect text == title + page_text(series, trip, meant.left_out)
  }
}

test "none of my numbers is left out without my being told" (
  lines: Jottings,
  has_title: Bool,
  has_drawn: Bool,
) {
  var talk = if has_drawn { under_way() } else { Session(80) }
  talk.expect_paste(if has_title { [:title] + lines } else { lines })
}

// Generated pastes seldom have just the few lines that titles and tight lists depend on.
test "no number is lost from any paste of four lines or fewer, of a few kinds" {
  kinds: List<Jotting> = [
    :title,
    :smudge(:heading),
    :smudge(:typo),
    :smudge(:no_number),
    :number(:unlabeled, 1, 5, :ones),
    :number(:month, 2, 7, :dollars),
    :list(:commas, [3, 4], :ones),
    :tight_list([120, 135, 150]),
    :tight_list([120, 135, 150, 165, 180, 195]),
  ]
  var talk = Session(80)
  talk.expect_paste(List.filled_by(each(1..=4), _ => each(kinds)))
}

type Turn = paste(Jottings) | diary(Diary, has_typo: Bool) | request(Request) | also(Jotting)
type Conversation = List<Turn> where it.size <= 8

// A request never changes my numbers, and each picture still owns up to what was left out.
fn Session.expect_request(edit self, request: Request) {
  before = copy @drawing
  Drawing { series, trip, left_out, view: _ } = before else panic("there's a drawing")
  var wanted = copy trip
  var is_redrawn = true
  match request {
    :house_at(place) => wanted = Trip.plan(series.line, height.whole(place))
    :house_back => wanted = Trip.plan(series.line, series.line[0])
    :usual => wanted = Trip.plan(series.line, trip.house)
    :fewer => is_redrawn = wanted.take_fewer_buses()
    :tickets => is_redrawn = false
  }

  text = plain_text(@hear(request.words()))
  @expect_drawing(series, wanted, left_out)
  expect if is_redrawn {
    text == page_text(series, wanted, left_out)
  } else {
    not text.contains("i drew")
  }

  if request is :tickets and wanted.way is :buses(rides) and not rides.is_empty() {
    expect text == plain_text(picture.captions(story.tickets(series, rides), 80))
  }
}

// If the line is one number, it goes on the end. Otherwise I'm told, and nothing changes.
fn Session.expect_also(edit self, line: Jotting) {
  before = copy self
  had = before.drawing else panic("there's a drawing")
  text = reply(edit self, ["also {line.text()}"])
  [added] = line.readings(6) else {
    expect text == ` i can only add one number, like "also 2026-04: 50".` and self == before
    return
  }

  drawn = @drawing else panic("there's a drawing")
  expect drawn.series.line == had.series.line + [added.height]
  expect drawn.series.names == had.series.names + [added.name]
  expect drawn.trip == Trip.plan(drawn.series.line, had.series.line[0])
  expect drawn.left_out == had.left_out
  expect text.starts_with(plain_text(picture.page(drawn.series, drawn.trip, [], 80)))
  expect text.contains("i left out") == (had.left_out > 0)
}

test "each picture in a conversation is of my latest numbers, house and route" (
  turns: Conversation,
) {
  var talk = under_way()
  for turn in turns {
    match turn {
      :paste(lines) => talk.expect_paste(lines)
      :diary(diary, has_typo) => {
        _ = reply(edit talk, if has_typo { diary.lines() + ["2..5"] } else { diary.lines() })
        expect talk.drawing?.series == diary.series()
        expect talk.drawing?.left_out == if has_typo { 1 } else { 0 }
      }
      :request(request) => talk.expect_request(request)
      :also(line) => talk.expect_also(line)
    }
  }
}

test "any three requests keep my numbers, and the count of lines left out" {
  requests: List<Request> = [:house_at(1), :house_back, :usual, :fewer, :tickets]
  var talk = Session(80)
  _ = reply(edit talk, ["0 9 8 7 6 5 4 3 2 1 0 9", "2..5"])
  for _ in 0..3 { talk.expect_request(each(requests)) }
}

test "a command ends a paste just as an empty line does" (lines: Jottings, has_drawn: Bool) {
  var hurried = if has_drawn { under_way() } else { Session(80) }
  for line in lines { _ = hurried.hear(line.text()) }
  var patient = copy hurried
  words = sim.one_of([
    "house 2", "fewer", "usual", "tickets", "sample tall", "help", "quit", "also 5", "also",
  ])
  ended = patient.hear("")
  expect hurried.hear(words) == ended + patient.hear(words)
  expect hurried == patient
}
