// Reads a finished page back, as a user would. Nothing here comes from the program's layout: the
// past and the future are found between the houses and the bus stop.
import ../crayon { Ink, Stroke }

pub const grass_row = 19
pub const ruler_row = 20
pub const time_row = 21

pub data Cell { char: Char, ink: Ink }

// The columns from `left` up to, but not including, `end`.
pub data Span { left: Int, end: Int }

pub data Page { grid: List<List<Cell>>, past: Span, future: Span? }

// A place on the paper, counted in dots from its top left corner.
pub data Point { x: F64, y: F64 }

pub fn Page.read(rows: [List<Stroke>]) -> Page {
  grid = rows.map(row => cells_of(row))
  houses = find_in(grid, "|__|_||").map(found => found.0)
  [(stop, _)] = find_in(grid, "======") else panic("there's one bus stop")
  future = houses.get(1).map(end => Span { left: stop + 12, end })
  Page { grid, past: Span { left: houses[0] + 7, end: stop }, future }
}

fn cells_of(row: [Stroke]) -> List<Cell> {
  row.flat_map(stroke => stroke.text.char_list().map(char => Cell { char, ink: stroke.ink }))
}

// Lists the column and the first cell of each copy of a doodle.
fn find_in(grid: [List<Cell>], doodle: Str) -> List<(Int, Cell)> {
  chars = doodle.char_list()
  var found = List<(Int, Cell)>()
  for row in grid[..grass_row] {
    for column in 0..=row.size - chars.size {
      if every at, char in chars { row[column + at].char == char } {
        found.push((column, row[column]))
      }
    }
  }

  found
}

pub fn Page.find(self, doodle: Str) -> List<(Int, Cell)> { find_in(@grid, doodle) }

pub fn characters_of(cells: [Cell]) -> Text { cells.map(cell => "{cell.char}").join("") }

pub fn Page.text(self, row: Int) -> Text { characters_of(@grid[row]) }

// Decodes braille from the Unicode chart, whose dots are numbered 1237 down the left and 4568 down
// the right.
pub fn Page.has_dot(self, x: Int, y: Int) -> Bool {
  code = Int(@grid[y / 4][x / 2].char) - 0x2800
  dot_number = [[1, 2, 3, 7], [4, 5, 6, 8]][x % 2][y % 4]
  0 <= code < 256 and ((code >> (dot_number - 1)) & 1) == 1
}

pub fn Page.has_dot_near(self, place: Point) -> Bool {
  nearest(place.x).any(x => nearest(place.y).any(y => @has_dot(x, y)))
}

// The one or two whole numbers that are nearest.
pub fn nearest(place: F64) -> List<Int> {
  [place - 1e-6, place + 1e-6].map(side => side.round().to_int() else panic("it's on the page"))
}

// A character that has some of the line in it.
pub data Patch { column: Int, ink: Ink, dots: List<Point> }

pub fn Page.patches(self) -> List<Patch> {
  var patches = List<Patch>()
  for row, cells in @grid {
    for column, cell in cells {
      if not (0x2800 <= Int(cell.char) <= 0x28ff) { continue }
      var dots = List<Point>()
      for x in 2 * column..2 * column + 2 {
        for y in 4 * row..4 * row + 4 {
          if @has_dot(x, y) { dots.push(Point { x: F64(x), y: F64(y) }) }
        }
      }

      patches.push(Patch { column, ink: cell.ink, dots })
    }
  }

  patches
}

pub fn Span.has(self, column: Int) -> Bool { @left <= column < @end }

pub fn Span.width(self) -> Int { @end - @left }
