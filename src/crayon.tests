// These tests read back the codes that are printed, as a terminal would.

fn all_inks() -> List<Ink> {
  Crayon.all.map(crayon => Ink.crayon(crayon))
    + BusColor.all.map(bus => Ink.glowing(bus))
    + BusColor.all.map(bus => Ink.pale(bus))
}

fn printed(ink: Ink, palette: ColorSupport) -> Text {
  print_row([Stroke { text: "x", ink }], palette)
}

fn seen(ink: Ink, palette: ColorSupport) -> tui.Style {
  tui.Style {}.after_codes(printed(ink, palette).trim_prefix("\u{1b}[").cut('m').0)
}

test "no ink is printed in the color of its background" {
  shown = seen(each(all_inks()), each(:ansi16, :ansi256, :true_color))
  expect shown.color != shown.background
}

type Screen = xterm | linux_console

const xterm_colors: [u32; 16] = [
  0x000000, 0xcd0000, 0x00cd00, 0xcdcd00, 0x0000ee, 0xcd00cd, 0x00cdcd, 0xe5e5e5,
  0x7f7f7f, 0xff0000, 0x00ff00, 0xffff00, 0x5c5cff, 0xff00ff, 0x00ffff, 0xffffff,
]

const console_colors: [u32; 16] = [
  0x000000, 0xaa0000, 0x00aa00, 0xaa5500, 0x0000aa, 0xaa00aa, 0x00aaaa, 0xaaaaaa,
  0x555555, 0xff5555, 0x55ff55, 0xffff55, 0x5555ff, 0xff55ff, 0x55ffff, 0xffffff,
]

fn number_of(color: tui.Color) -> Int {
  if color is :numbered(number) { return number }

  named: [tui.Color; 8] = [:black, :red, :green, :yellow, :blue, :magenta, :cyan, :white]
  named.find(color) else panic("it's one of the 16")
}

// The ink's color and its background. Bold text is bright, and the console has no bright
// background.
fn Screen.show(self, ink: Ink) -> (u32, u32) {
  shown = seen(ink, :ansi16)
  color = number_of(shown.color) | (if shown.bold { 8 } else { 0 })
  background = number_of(shown.background)
  match self {
    :xterm => (xterm_colors[color], xterm_colors[background])
    :linux_console => (console_colors[color], console_colors[background % 8])
  }
}

fn luminance(rgb: u32) -> F64 {
  light = rgb.be_bytes().map(channel => colors.srgb_to_linear(F64(channel) / 255.0))
  0.2126 * light[1] + 0.7152 * light[2] + 0.0722 * light[3]
}

// WCAG asks for a contrast of 3 in a drawing, and 4.5 in text.
test "with 16 colors, every ink is easy to see" {
  ink = each(all_inks())
  (color, background) = each(Screen.all).show(ink)
  (a, b) = (luminance(color) + 0.05, luminance(background) + 0.05)
  is_for_words = ink is :crayon(:pencil | :faint) | :glowing(_)
  expect max(a / b, b / a) >= if is_for_words { 4.5 } else { 3.0 }
}

test "with 16 colors, my line, each stretch and each pale copy have colors of their own" {
  screen = each(Screen.all)
  inks = all_inks().filter(ink => ink is :crayon(:green) | :glowing(_) | :pale(_))
  expect Set.of(inks.map(ink => screen.show(ink).0)).size == 9
}

test "with more colors the paper is cream, and with none a stretch is only bold" {
  expect seen(:glowing(:magenta), each(:ansi256, :true_color))
    == tui.Style { color: :numbered(162), background: :numbered(225), bold: true }
  expect seen(:crayon(:yellow), each(:ansi256, :true_color))
    == tui.Style { color: :numbered(214), background: :numbered(230) }
  expect seen(:glowing(:magenta), :no_color) == tui.Style { bold: true }
}
