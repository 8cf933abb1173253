// What several files of tests expect to be said. It's written out again here, and not taken from
// remarks.stet, so that a slip there can't pass.

pub const greeting = """
   paste some numbers and then an empty line, and i will draw them.
   or say "sample", or "help".

  """

pub const another = `say "column" and a name for another:`
pub const cant_draw = "i can't draw that, so i kept the old picture."
pub const dates_unused = "i couldn't use your dates, so i drew the numbers in the order they came."
pub const one_left_out = "i left out 1 line that i couldn't read."
pub const one_number_only = `i can only add one number, like "also 2026-04: 50".`

pub fn not_numbers(words: [Str]) -> Text {
  words
    .map(word => "\"{word}\" isn't a number, so i skipped that line. you can say \"help\".")
    .join(" ")
}

pub fn wont_guess(line: Int) -> Text {
  " line {line} has two numbers and i won't guess, so i didn't draw these.\n"
    + " put one on each line, like \"7.5\" or \"2019: 50\".\n"
}
