// What xterm shows of a frame, and how well that can be read.
import colors
import extra/tui { Color, Frame }
import ./garden { Cell }
import ./reading { corner_of, frame_of }
import ./sheet { Sheet }

// Sends a sheet to a terminal that has the sheet's palette, and returns that terminal's screen.
pub fn show(page: Sheet) -> Frame {
  var display = tui.Display.new(tui.Modes { palette: page.palette })
  var screen = tui.Pane.new(80, 24, 0)
  _ = screen.push(display.draw(frame_of(page)))
  screen.frame(0)
}

// xterm's usual 16 colors.
table rgb_of(color: Color) -> u32? {
  :black        => 0x000000
  :red          => 0xcd0000
  :green        => 0x00cd00
  :yellow       => 0xcdcd00
  :blue         => 0x0000ee
  :magenta      => 0xcd00cd
  :cyan         => 0x00cdcd
  :white        => 0xe5e5e5
  :numbered(8)  => 0x7f7f7f
  :numbered(9)  => 0xff0000
  :numbered(10) => 0x00ff00
  :numbered(11) => 0xffff00
  :numbered(12) => 0x5c5cff
  :numbered(13) => 0xff00ff
  :numbered(14) => 0x00ffff
  :numbered(15) => 0xffffff
  else          => none
}

fn luminance(color: Color) -> F64 {
  rgb = rgb_of(color) else panic("{color} isn't one of the 16")
  [(16, 0.2126), (8, 0.7152), (0, 0.0722)].sum(((shift, weight)) => {
    weight * colors.srgb_to_linear(F64((rgb >> shift) & 0xff) / 255.0)
  })
}

// As WCAG measures it.
fn contrast(one: Color, other: Color) -> F64 {
  ratio = (luminance(one) + 0.05) / (luminance(other) + 0.05)
  max(ratio, 1.0 / ratio)
}

test "contrasts are WCAG's" {
  expect contrast(:black, :numbered(15)).to_fixed(2) == "21.00"
  expect contrast(:numbered(15), :numbered(9)).to_fixed(2) == "4.00"
}

// The characters on a 16-color screen whose contrast is under 3 to 1. The pictures' pixels, the
// pots' rims and the hedge's leaves are exempt.
pub fn hard_to_read(screen: Frame) -> Text {
  screen.runs()
    .flat_map(row => row.filter(run => contrast(run.style.color, run.style.background) < 3.0))
    .flat_map(run => run.text.char_list())
    .filter(char => char is not ' ' | '█' | '▀' | '▄' | '▝' | '▘' | '♣' | '♠')
    .map(char => "{char}")
    .join("")
}

// How one character looks. A space shows nothing of its own color.
pub data Look { char: Char, color: Color?, background: Color }

// Returns each row's characters, short of any spaces at its end.
pub fn looks(screen: Frame) -> List<List<Look>> {
  screen.runs().map(row => row.flat_map(run => run.text.chars.map(char => Look {
    char,
    color: if char == ' ' { none } else { run.style.color },
    background: run.style.background,
  })))
}

// The eight characters of a cell of the lawn.
pub fn looks_in(rows: [List<Look>], cell: Cell) -> List<Look> {
  (x, y) = corner_of(cell)
  rows[y][x..x + 4] + rows[y + 1][x..x + 4]
}
