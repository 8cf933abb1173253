// Talks to a Session directly, for tests that look at its drawing or try many inputs.
import ../height
import ../picture { Row }
import ../session { Session }
import ./printed_text { plain_text }

// Returns what's printed for these lines, and for the empty one that ends them.
pub fn reply(edit talk: Session, lines: [Text]) -> Text {
  var rows = List<Row>()
  for line in lines { rows += talk.hear(line) }
  rows += talk.hear("")
  plain_text(rows)
}

// The same, from a session that has heard nothing else.
pub fn first_reply(lines: [Text]) -> Text {
  var talk = Session(80)
  reply(edit talk, lines)
}

// A session whose house and route aren't the ones that it began with.
pub fn under_way() -> Session {
  var talk = Session(80)
  _ = reply(edit talk, ["0 9 8 7 6 5 4 3 2 1 0 9", "house 1", "fewer"])
  talk
}

// The numbers that are drawn for these lines, after any that came before them.
pub fn drawn_from(text: Str) -> Text {
  var talk = Session(80)
  _ = reply(edit talk, text.lines().map(line => "{line}"))
  drawing = talk.drawing else return ""
  drawing.series.line.map(number => height.show(number)).join(" ")
}
