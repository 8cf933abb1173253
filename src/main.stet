// pigeon [FILE]
//
// Passes each line of input to a session, and prints what comes back.
import cli
import colors { ColorSupport }
import io
import terminal
import ./crayon
import ./picture { Row }
import ./session { Session }

type Width = Int where 60 <= it <= 1000

// Draws your numbers in crayon, and sends a pigeon back by bus to where they began.
data Options {
  file: cli.File?,  // draw the numbers in this file first
  width: Width?,    // how many columns the picture takes
  color: Bool,      // use color even if the output isn't a terminal
}

Options is cli.Cli { file as "FILE", width as "--width COLUMNS" }

fn main() -> u8 {
  options = cli.read<Options>("pigeon") catch e { return cli.report(e) }
  converse(options) catch e { return io.report(2, "pigeon: {e}") }
  0
}

fn converse(options: Options) {
  palette: ColorSupport = if options.color { :ansi256 } else { terminal.palette(:output) }
  var talk = Session(options.width else fitting_width())
  is_typed = Terminal.is_terminal(:input)
  if options.file is some(file) {
    var source = io.reader(file.path())
    is_terminal = is_typed and io.stat(file.path())?.kind == :char_device  // As /dev/stdin is.
    while next_input(edit source, is_terminal) is some(next) {
      match next {
        :lines(lines) => for line in lines { print(talk.add_to_paste(line), palette) }
        :too_long(bytes) => print(talk.skip_long_line(bytes), palette)
      }
    }

    print(talk.end_paste(), palette)
  }

  if not talk.has_drawn() { print(talk.greeting(), palette) }

  var input = io.stdin()
  while not talk.is_over and next_input(edit input, is_typed) is some(next) {
    match next {
      :lines(lines) => for line in lines {
        if not talk.is_over { print(talk.hear(line), palette) }
      }
      :too_long(bytes) => print(talk.skip_long_line(bytes), palette)
    }
  }

  print(talk.end_paste(), palette)
}

// A terminal drops whatever comes after this many bytes of a line, and doesn't say so.
const terminal_line_bytes = 4095

type Input = lines(List<Text>) | too_long(List<u8>)

fn next_input(edit source: io.Reader, is_terminal: Bool) -> Input? {
  start = source.position()
  bytes = try source.read_line()

  // The terminal also counted any CR or byte order mark that the reader has dropped, but not the
  // LF.
  size = max(bytes.size, source.position() - start - 1)
  if is_terminal and size >= terminal_line_bytes {
    :too_long(bytes)
  } else {
    :lines(lines_in(bytes))
  }
}

// The reader only ends a line at LF, but some spreadsheets end theirs with just CR.
fn lines_in(bytes: [u8]) -> List<Text> {
  text = bytes.utf8_lossy()
  text.trim_suffix("\r").split('\r').map(line => "{line}")
}

// On a very wide terminal, the hills would be flat and the captions hard to read.
fn fitting_width() -> Width {
  if Terminal.size(:output) is :ok(columns, _) and columns > 0 {
    columns.clamp(60, 120)
  } else {
    80
  }
}

fn print(rows: [Row], palette: ColorSupport) {
  for row in rows { Console.print(crayon.print_row(row, palette)) }
}
