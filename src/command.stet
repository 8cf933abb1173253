// The things that the user can say, apart from numbers.
import ./cells
import ./height { Height }
import ./reading { Reading }
import ./samples { Sample }
import ./view { Change }

pub type Command =
  | move_house(Height?)  // With no height, it goes back to the first number.
  | also(Reading?)       // It's none unless exactly one number follows.
  | fewer
  | usual
  | tickets
  | change(Change)
  | sample(Sample)
  | help
  | quit

pub const help: [Str; 14] = [
  "numbers     paste a list, or lines like \"2026-03 1200\".",
  "            an empty line means you've finished.",
  "            or paste a table, with its headings on top.",
  "column Out  draw the table's column with that heading.",
  "add up      draw its running total. or add up from 1200.",
  "day first   how to read its 01/02/2026. or month first.",
  "also 50     add one more number. or also 2026-04: 50.",
  "house 50    move the house. just \"house\" puts it back.",
  "fewer       ask for fewer changes. the rides get longer.",
  "usual       go back to his usual buses.",
  "tickets     see every bus he took.",
  "sample      use mine. or sample sleep, or sample tall.",
  "help        this.",
  "quit        go in for tea.",
]

// These are skipped, so that "move the house to 5" and "fewer changes please" work.
const small_words: [Str; 6] = ["move", "the", "to", "changes", "buses", "please"]

pub fn parse(line: Str) -> Command? {
  lowered = line.lower_ascii()

  // A name keeps its case and its small words.
  if lowered.words().first() == "also" {
    return :also(one_number(line.trim_start()["also".size..]))
  }

  // A heading keeps its small words, as in "column Time to sleep".
  if lowered.trim().strip_prefix("column") is some(rest) and rest.trim().size < rest.size {
    return :change(:column(rest.trim()))
  }

  match lowered.words().filter(word => not small_words.has(word)) {
    ["house"] => :move_house(none)
    ["house", place] | ["house", "at", place] | ["put", "house", "at", place] =>
      :move_house(height.parse(place) catch _ { return none })
    ["add", "up"] => :change(:add_up(some(0)))
    ["add", "up", "from", start] if reading.is_number(start) =>
      :change(:add_up(cells.number(start)))
    ["day", "first"] => :change(:reread(:day_first))
    ["month", "first"] => :change(:reread(:month_first))
    ["fewer"] => :fewer
    ["usual"] => :usual
    ["tickets"] => :tickets
    ["sample"] => :sample(:savings)
    ["sample", name] => :sample(try Sample.from_name(name))
    ["help"] | ["?"] => :help
    ["quit"] | ["q"] | ["exit"] | ["bye"] => :quit
    else => none
  }
}

fn one_number(words: Str) -> Reading? {
  [only] = (reading.read_line(words) catch _ { return none }) else return none
  only
}
