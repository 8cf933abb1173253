// The crayons, and how they show on a terminal.
import colors { ColorSupport }
import extra/tui

type BasicColor = u8 where it < 16

// The numbers are from the terminal's 256 colors. The basic ones are for a terminal with only 16.
pub table Crayon | color: u8 | basic: BasicColor {
  pencil         | 238       | 15
  faint          | 246       | 7
  green          | 28        | 10
  grass          | 113       | 2
  brown          | 130       | 3
  red            | 160       | 9
  pink           | 217       | 13
  yellow         | 214       | 11
  pigeon         | 60        | 12
}

// Each bus has one of these. It's strong where the stretch came from, and pale in the future.
pub table BusColor | strong: u8 | pale: u8 | glow: u8 | basic: BasicBus {
  magenta          | 162        | 211      | 225      | BasicBus { strong: 15, pale: 13, glow: 5 }
  blue             | 26         | 75       | 195      | BasicBus { strong: 7, pale: 12, glow: 4 }
  orange           | 166        | 215      | 223      | BasicBus { strong: 11, pale: 9, glow: 1 }
  purple           | 92         | 141      | 189      | BasicBus { strong: 0, pale: 14, glow: 6 }
}

data BasicBus { strong: BasicColor, pale: BasicColor, glow: BasicColor }

pub type Ink = crayon(Crayon) | glowing(BusColor) | pale(BusColor)

// The picture has its own paper, so that pale looks pale on a dark terminal too.
const paper: u8 = 230

// Of 16 colors, green, yellow and cyan are hard to see on white, so there the paper is black.
const basic_paper: BasicColor = 0

pub fn bus_color(number: Size) -> BusColor {
  BusColor.all[(number - 1).floor_mod(BusColor.all.size)]
}

pub type Stroke { pub text: Text, pub ink: Ink }

// Returns one line of the page, for printing.
pub fn print_row(strokes: [Stroke], palette: ColorSupport) -> Text {
  if palette is :plain {
    return strokes.map(stroke => stroke.text).join("").trim_end()
  }

  tui.format_runs(
    strokes.map(stroke => tui.Run { text: stroke.text, style: style(stroke.ink, palette) }),
    palette,
  )
}

fn style(ink: Ink, palette: ColorSupport) -> tui.Style {
  // Nothing is the color of its background.
  claim result.color != result.background

  if palette is :ansi16 { return basic_style(ink) }

  (color, background) = match ink {
    :crayon(crayon) => (crayon.color, paper)
    :glowing(bus) => (bus.strong, bus.glow)
    :pale(bus) => (bus.pale, paper)
  }

  tui.Style { color: :numbered(color), background: :numbered(background), bold: ink is :glowing(_) }
}

// Nothing is bold, since many such terminals show that as another color.
fn basic_style(ink: Ink) -> tui.Style {
  (color, background) = match ink {
    :crayon(crayon) => (crayon.basic, basic_paper)
    :glowing(bus) => (bus.basic.strong, bus.basic.glow)
    :pale(bus) => (bus.basic.pale, basic_paper)
  }

  tui.Style { color: :numbered(color), background: :numbered(background) }
}
