// Runs the whole program, inside main.tests' `with_tool`, and returns what it printed.
import server/scenarios { run_command, start_command }
import ./expected_words { greeting }
import ./printed_text { unwrapped }

// All that's printed, byte for byte.
pub fn exact_output(input: [u8], arguments: Str = "") -> Text {
  result = run_command(arguments, input: input)
  expect result.exit_code == 0 and result.stderr == ""
  result.stdout
}

// All that's printed, as one line.
pub fn all_words(input: [u8], arguments: Str = "") -> Text {
  unwrapped(exact_output(input, arguments))
}

// Just what `input` adds to all that's printed for `before`, as one line.
pub fn words_after(before: Str, input: Str, arguments: Str = "") -> Text {
  (earlier, all) = (all_words(before, arguments), all_words("{before}{input}", arguments))
  expect all.starts_with(earlier)
  all[earlier.size..].trim()
}

// What follows the greeting, as one line, when the input is typed or pasted into a terminal.
pub fn words_on_terminal(input: Str) -> Text {
  process = start_command("", has_piped_output: true, has_terminal: true)
  process.type_text(input)
  process.close_input()
  expect process.wait_for_exit(1s) == 0
  unwrapped(process.stdout().trim_prefix(greeting))
}

// What a table should print, as one line: the page for these plain lines, and then these captions.
pub fn expected_table_words(lines: Str, captions: Str) -> Text {
  "{all_words(lines)[unwrapped(greeting).size + 1..]} {captions}"
}
