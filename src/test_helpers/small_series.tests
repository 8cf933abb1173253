// A few small numbers to generate, and the series that some lines make.
import ../reading
import ../series { Series }

// There are few heights, so that ties and flat steps are common.
pub type Small = i32 where -4 <= it <= 4
pub type Smalls = List<Small> where 1 <= it.size <= 14

pub fn series_of(text: Str) -> Series {
  Series.of(text.lines().flat_map(line => reading.read_line(line)))
}
