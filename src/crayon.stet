// The crayons, and how they show on a terminal.
import colors { ColorSupport }
import extra/tui

// The numbers are from the terminal's 256 colors.
pub table Crayon | color: u8 {
  pencil         | 238
  faint          | 246
  green          | 28
  grass          | 113
  brown          | 130
  red            | 160
  pink           | 217
  yellow         | 214
  pigeon         | 60
}

// Each bus has one of these. It's strong where the stretch came from, and pale in the future.
pub table BusColor | strong: u8 | pale: u8 | glow: u8 {
  magenta          | 162        | 211      | 225
  blue             | 26         | 75       | 195
  orange           | 166        | 215      | 223
  purple           | 92         | 141      | 189
}

pub type Ink = crayon(Crayon) | glowing(BusColor) | pale(BusColor)

// The picture has its own paper, so that pale looks pale on a dark terminal too.
const paper: u8 = 230

pub fn bus_color(number: Size) -> BusColor {
  BusColor.all[(number - 1).floor_mod(BusColor.all.size)]
}

pub type Stroke { pub text: Text, pub ink: Ink }

// Returns one line of the page, for printing.
pub fn print_row(strokes: [Stroke], palette: ColorSupport) -> Text {
  if palette is :plain {
    return strokes.map(stroke => stroke.text).join("").trim_end()
  }

  tui.format_runs(
    strokes.map(stroke => tui.Run { text: stroke.text, style: style(stroke.ink) }),
    palette,
  )
}

fn style(ink: Ink) -> tui.Style {
  (color, background) = match ink {
    :crayon(crayon) => (crayon.color, paper)
    :glowing(bus) => (bus.strong, bus.glow)
    :pale(bus) => (bus.pale, paper)
  }

  tui.Style { color: :numbered(color), background: :numbered(background), bold: ink is :glowing(_) }
}
