import colors { ColorSupport }

const pencil: Ink = :crayon(:pencil)

fn Canvas.row(self, row: Size, palette: ColorSupport = :plain) -> Text {
  crayon.print_row(@strokes(row), palette)
}

test "dots add up to braille" {
  var canvas = Canvas(3, 1)
  for (x, y) in [(0, 3), (1, 2), (2, 1), (3, 0)] { canvas.dot(x, y, pencil) }
  expect canvas.row(0) == "⡠⠊"
}

test "the line wins over a doodle, whichever came first" {
  var canvas = Canvas(5, 1)
  canvas.dot(0, 0, pencil)
  canvas.stamp(0, 0, ["abc d"], pencil)
  canvas.dot(4, 0, pencil)
  expect canvas.row(0) == "⠁b⠁ d"
  expect canvas.is_clear(3, 0, 1, 1)
  expect not canvas.is_clear(each(-1, 2, 3, 5), 0, 2, 1)
}

test "ink shows as color on paper" {
  var canvas = Canvas(2, 1)
  canvas.stamp(0, 0, ["a"], :glowing(:blue))
  canvas.stamp(1, 0, ["b"], :pale(:blue))
  expect canvas.row(0, :ansi256)
    == "\u{1b}[0;1;38;5;26;48;5;195ma\u{1b}[0;38;5;75;48;5;230mb\u{1b}[0m"
}
