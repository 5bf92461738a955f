import colors { ColorSupport }
import extra/tui { Run }
import ./player { Player, line_with }

// The terminal's code for the nearest color that it has.
fn nearest(color: Color, palette: ColorSupport) -> Text {
  tui.format_runs([Run { text: "x", style: Style { color } }], palette)
}

// The characters that a terminal with this palette would draw in their background's color.
fn Sheet.invisible(self, palette: ColorSupport) -> Text {
  @marks
    .filter(mark => mark.char != ' ')
    .filter(mark => nearest(mark.color, palette) == nearest(mark.background, palette))
    .map(mark => "{mark.char}")
    .join("")
}

test "the selected visit can be read in 16 colors" {
  var player = Player.in_bloom()
  expect line_with(player.press("atv"), "▸").starts_with("▸ 22 1 evening")
  expect player.app.draw().invisible(:ansi16) == ""
}
