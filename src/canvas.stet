// The paper. The line goes on it in braille dots, and doodles and words in whole characters.
import ./crayon { Ink, Stroke }

pub const dots_across = 2
pub const dots_down = 4

// The bit of a braille character for each of its dots, by row and then column.
const dot_bits: [[u8; 2]; 4] = [[0x01, 0x08], [0x02, 0x10], [0x04, 0x20], [0x40, 0x80]]

type Mark = blank | doodle(Char) | dots(u8)
type Cell { mark: Mark = :blank, ink: Ink = :crayon(:pencil) }

pub type Canvas { pub readonly columns: Size, pub readonly rows: Size, cells: List<Cell> }

pub fn Canvas.new(columns: Size, rows: Size) -> Canvas {
  Canvas { columns, rows, cells: List.filled(columns * rows, Cell {}) }
}

pub spec fn Canvas.has_dot(self, x: Int, y: Int) -> Bool {
  0 <= x < @columns * dots_across
    and 0 <= y
    and @cells.get(y / dots_down * @columns + x / dots_across) is some(cell)
    and cell.mark is :dots(bits)
    and (bits & dot_bits[y % dots_down][x % dots_across]) != 0
}

pub spec fn Canvas.keeps_dots_of(self, before: Canvas) -> Bool {
  every x: Size {
    every y: Size {
      if before.has_dot(x, y) { @has_dot(x, y) }
    }
  }
}

// The line is in the same characters of both, with the same dots and inks.
pub spec fn Canvas.has_same_line(self, other: Canvas) -> Bool {
  @columns == other.columns and @cells.size == other.cells.size and every at, cell in other.cells {
    if cell.mark is :dots(_) or @cells[at].mark is :dots(_) { @cells[at] == cell }
  }
}

// Adds a dot of the line, which goes over any doodle. The whole character takes its ink.
pub fn Canvas.dot(edit self, x: Size, y: Size, ink: Ink) {
  claim @has_dot(x, y) and @keeps_dots_of(old self)

  at = @index(x / dots_across, y / dots_down)
  before: u8 = if @cells[at].mark is :dots(bits) { bits } else { 0 }
  @cells[at] = Cell { mark: :dots(before | dot_bits[y % dots_down][x % dots_across]), ink }
}

// Draws one character, unless something is there already.
pub fn Canvas.doodle(edit self, column: Size, row: Size, char: Char, ink: Ink) {
  // No doodle ever hides, recolors or adds to the line.
  claim @has_same_line(old self)

  at = @index(column, row)
  if @cells[at].mark is :blank { @cells[at] = Cell { mark: :doodle(char), ink } }
}

// Doodles some lines of text, from their top left corner. Spaces are left clear.
pub fn Canvas.stamp(edit self, column: Size, row: Size, lines: [Str], ink: Ink) {
  claim @has_same_line(old self)

  for down, line in lines {
    for across, char in line.char_list() {
      if char != ' ' { @doodle(column + across, row + down, char, ink) }
    }
  }
}

// Says whether this rectangle is on the paper, and has nothing in it.
pub fn Canvas.is_clear(self, column: Int, row: Int, width: Size, height: Size) -> Bool {
  if column < 0 or row < 0 or column + width > @columns or row + height > @rows { return false }
  for down in row..row + height {
    for across in column..column + width {
      if @cells[@index(across, down)].mark is not :blank { return false }
    }
  }

  true
}

pub fn Canvas.strokes(self, row: Size) -> List<Stroke> {
  var strokes = List<Stroke>()
  for column in 0..@columns {
    cell = @cells[@index(column, row)]
    if strokes.last()?.ink != cell.ink { strokes.push(Stroke { text: "", ink: cell.ink }) }
    strokes[strokes.size - 1].text.push_char(cell.mark.char())
  }

  strokes
}

fn Canvas.index(self, column: Size, row: Size) -> Size {
  require column < @columns and row < @rows

  row * @columns + column
}

fn Mark.char(self) -> Char {
  match self {
    :blank => ' '
    :doodle(char) => char
    :dots(bits) => Char.of(0x2800 + u32(bits)) else panic("braille has all 256 patterns")
  }
}
