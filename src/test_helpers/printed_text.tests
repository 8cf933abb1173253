// Turns what's printed into text that's easy to compare.
import ../crayon
import ../picture { Row }

pub fn plain_text(rows: [Row]) -> Text { rows.map(row => crayon.print_row(row, :plain)).join("\n") }

// Puts all of the words on one line, so that it doesn't matter where captions wrap.
pub fn unwrapped(text: Str) -> Text { text.words().list().join(" ") }
