// The wording of what's said about a paste or a command. The captions on a trip are in story.stet.
import unicode
import ./reading { Unreadable }

// Why a paste or a command changed nothing.
pub type Refusal =
  | two_on_a_line(line_number: Size)
  | lone_number
  | no_column
  | no_table
  | cant_draw
  | nothing_drawn
  | not_one_number

pub fn Refusal.words(self) -> Text {
  match self {
    :two_on_a_line(line_number) =>
      "line {line_number} has two numbers and i won't guess, so i didn't draw these.\n"
        + "put one on each line, like \"7.5\" or \"2019: 50\"."
    :lone_number => "that's only one number, so i kept the old picture. you can say \"help\"."
    :no_column => "i can't find a column of numbers in that, so i didn't draw it."
    :no_table => "that only works on a table. paste one with its headings."
    :cant_draw => "i can't draw that, so i kept the old picture."
    :nothing_drawn => "i haven't drawn anything yet. paste some numbers first."
    :not_one_number => `i can only add one number, like "also 2026-04: 50".`
  }
}

pub const greeting = """
  paste some numbers and then an empty line, and i will draw them.
  or say "sample", or "help".
  """

pub const goodbye = "bye. the pigeon says nothing."
pub const no_tickets = "he hasn't got any tickets."
pub const too_long = "that line is too long for a terminal, so i skipped it. put it in a file."
pub const unused_dates = "i couldn't use your dates, so i drew the numbers in the order they came."

pub fn skipped(problem: Unreadable) -> Text {
  match problem {
    :bad_word(word, misfit) => "\"{unicode.truncate(word, 40)}\" {misfit.complaint}, so i skipped that line. you can say \"help\"."
    :unclear_name =>
      "that line has words and numbers mixed up, so i skipped it. write it like \"week 3: 7.5\"."
  }
}

pub fn title(year: Int) -> Text { "i think {year} is part of your title, so i didn't draw it." }

pub fn left_out(lines: Size) -> Text {
  "i left out {lines.with_noun("line", "lines")} that i couldn't read."
}
