// A paste that isn't a table: the numbers on its lines, and which of them are meant to be drawn.
import ./reading { Reading, Unreadable, has_digits }
import ./remarks { Refusal }
import ./series { is_bare_among, is_dated }

pub type PlainPaste {
  pub readonly readings: List<Reading> = [],

  // How many readings each line gave, even an empty or a skipped one.
  pub readonly counts: List<Size> = [],

  // The first two lines that gave any, since one may be a title.
  pub readonly first_lines: List<Text> = [],

  pub readonly left_out: Size = 0,

  // How many of those are only headings, if the first reading is a title.
  pub readonly subheadings: Size = 0,

  has_grid: Bool = false,
  has_long_list: Bool = false,  // Below "120,135,150,165,180,195", even "210,125" is a list.
}

pub fn PlainPaste.new() -> PlainPaste { PlainPaste {} }

// Returns what's wrong with the line, if it's skipped.
pub fn PlainPaste.add(edit self, line: Str) -> Unreadable? {
  claim @follows(old self, line)
  claim if (old self).read(line) returns _ { result is none }
  claim if (old self).read(line) fails problem { result == problem }

  readings = @read(line) catch problem {
    @counts.push(0)

    // A heading or a misspelled command isn't a lost number.
    if not @readings.is_empty() or has_digits(line) { @left_out += 1 }
    if @readings.size == 1 and not has_digits(line) { @subheadings += 1 }
    return problem
  }

  if not readings.is_empty() and @first_lines.size < 2 { @first_lines.push(line) }
  if readings.size >= 3 and reading.starts_a_grid(line) { @has_grid = true }
  if reading.read_as_long_list(line) is not none { @has_long_list = true }
  @counts.push(readings.size)
  @readings.append(readings)
  none
}

// Either all of the line's numbers have joined the paste, or none has. If a skipped line has a
// digit, it's counted, and not as a heading that a title could excuse.
pub spec fn PlainPaste.follows(self, had: PlainPaste, line: Str) -> Bool {
  (if had.read(line) returns readings {
    @readings == had.readings + readings
      and @counts == had.counts + [readings.size]
      and @left_out == had.left_out
      and @subheadings == had.subheadings
  })
    and (if had.read(line) fails _ {
      @readings == had.readings
        and @counts == had.counts + [0]
        and (if line.bytes.any(b => '0' <= b <= '9') {
          @left_out == had.left_out + 1 and @subheadings == had.subheadings
        })
        and @left_out - @subheadings >= had.left_out - had.subheadings
    })
}

// Adds a line that can only be counted.
pub fn PlainPaste.add_unread(edit self) {
  claim @gains_unread_line(old self)

  @counts.push(0)
  @left_out += 1
}

pub spec fn PlainPaste.gains_unread_line(self, had: PlainPaste) -> Bool {
  @readings == had.readings and @left_out == had.left_out + 1 and @subheadings == had.subheadings
}

// Reads the line in the light of those above it.
pub fn PlainPaste.read(self, line: Str) -> List<Reading> {
  tight = if @has_long_list {
    reading.read_as_tight_list(line, 2)
  } else {
    reading.read_as_long_list(line)
  }

  if tight is some(list) { return list }
  if @has_grid { reading.read_grid_row(line) } else { reading.read_line(line) }
}

// Leaves out the lines that turn out to be only a date. The first reading stays, since it may be a
// title.
pub fn PlainPaste.without_bare_dates(take self) -> PlainPaste {
  // It leaves out just the bare dates, and counts them. All the rest stay, in their order.
  claim result.readings == kept_of(@readings, @readings.size)
  claim result.readings.size + result.left_out == @readings.size + @left_out

  // So it never takes a number that makes no date with its name, such as "guess 700".
  claim result.readings.filter(each => is_surely_mine(each))
    == @readings.filter(each => is_surely_mine(each))

  // Nothing is added, and with nothing left out, nothing changes.
  claim every each in result.readings { @readings.has(each) }
  claim if result.left_out == @left_out { result == self }
  claim result.counts == @counts and result.subheadings == @subheadings

  dated = series.years(@readings)
  if dated.is_empty() or dated.size == @readings.size { return self }

  years = Set.of(dated)
  var kept = List<Reading>()
  for at, next in @readings {
    invariant kept == kept_of(@readings, at)
    invariant kept.filter(each => is_surely_mine(each))
      == @readings[..at].filter(each => is_surely_mine(each))
    invariant min(at, 1) <= kept.size <= at and every each in kept { @readings.has(each) }
    invariant if kept.size == at { kept == @readings[..at] }

    prove series.is_bare_date(next, years) == is_bare_among(next, @readings)
    if at == 0 or not series.is_bare_date(next, years) { kept.push(next) }
  }

  left_out = @left_out + @readings.size - kept.size
  PlainPaste { ..self, readings: kept, left_out }
}

spec fn is_surely_mine(each: Reading) -> Bool { series.spelled_year(each) is none }

// The readings before `end`, but for any bare date after the first.
spec fn kept_of(readings: [Reading], end: Int) -> [Reading] {
  if not (1 <= end <= readings.size) { return [] }
  readings[..1] + readings[1..end].filter(each => not is_bare_among(each, readings))
}

// If the first reading is a title, leaves the paste as if that line were empty, and returns its
// year.
pub fn PlainPaste.drop_title(edit self) -> Int? {
  require @readings.size >= 1
  claim @readings == if result is none { old @readings } else { (old @readings)[1..] }
  claim if result is none {
    self == old self
  } else {
    result == reading.title_year((old @first_lines)[0])
      and @numbers_from(0) == (old self).numbers_from(1)
      and @left_out == old @left_out - old @subheadings
      and (if @counts.has(2) { (old @counts).has(2) })
  }

  year = try reading.title_year(@first_lines[0])
  if @readings[0].name is none or is_dated(@readings[0]) { return none }

  rest = @readings[1..]
  are_several =
    rest.size >= 2 or (rest.size == 1 and reading.read_as_tight_list(@first_lines[1]) is not none)
  are_alike = rest.all(each => each.name is none) or rest.all(each => is_dated(each))
  if not (are_several and are_alike) { return none }

  @readings.remove(0)
  @first_lines.remove(0)
  @counts[@counts.find(1) else panic("the title gave one reading")] = 0
  @left_out -= @subheadings
  year
}

// One number isn't much of a chart, so its commas were probably meant to separate several.
pub fn PlainPaste.split_tight_list(edit self) {
  claim @readings == (old self).numbers_from(0) and @left_out == old @left_out
  claim if old @readings.size != 1 { self == old self }

  if @readings.size == 1 and reading.read_as_tight_list(@first_lines[0]) is some(several) {
    @counts = @counts.map(count => if count == 0 { 0 } else { several.size })
    @readings = several
  }
}

// The readings from `start` on. If there's only one, its line may be a tight list of several.
pub spec fn PlainPaste.numbers_from(self, start: Size) -> [Reading] {
  if @readings.size == start + 1
      and @first_lines.get(start) is some(line)
      and reading.read_as_tight_list(line) is some(several) {
    several
  } else {
    @readings[min(start, @readings.size)..]
  }
}

// Says why these numbers shouldn't be drawn, if they shouldn't.
pub fn PlainPaste.refusal(self, has_drawing: Bool) -> Refusal? {
  // Only a doubtful line or a lone number gets a paste refused.
  claim if result is not none { @counts.has(2) or (@readings.size == 1 and has_drawing) }

  if @doubtful_line() is some(at) { return :two_on_a_line(at + 1) }
  if @readings.size == 1 and has_drawing { :lone_number } else { none }
}

// In a column, two numbers on a line may really be one, as in "7,5" or "2019,50". Finds the first
// such line, unless the paste is plainly a list, with only one line or with a longer one.
fn PlainPaste.doubtful_line(self) -> Size? {
  is_list = @counts.count(count => count > 0) == 1 or @counts.any(count => count > 2)
  if is_list { none } else { @counts.find(2) }
}
