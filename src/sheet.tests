import colors { ColorSupport }
import random
import extra/tui { Key }
import ./art
import ./birds { Bird }
import ./commissions { Number }
import ./garden { Cell, Garden }
import ./player { Player, perch_for_jade }
import ./reading { line_with }
import ./xterm

// The characters that are drawn in their background's color. A picture's pixels and the hedge's
// leaves may blend in.
fn invisible(screen: Frame) -> Text {
  screen.runs()
    .flat_map(row => row.filter(run => run.style.color == run.style.background))
    .flat_map(run => run.text.char_list())
    .filter(char => char is not ' ' | '█' | '▀' | '▄' | '♣' | '♠')
    .map(char => "{char}")
    .join("")
}

fn expect_readable(player: Player) {
  for palette in [ColorSupport.ansi16, :ansi256, :true_color] {
    screen = player.seen_in(palette)
    expect invisible(screen) == ""
    if palette is :ansi16 { expect xterm.hard_to_read(screen) == "" }
  }
}

test "the selected visit can be read in 16 colors" {
  var player = Player.in_bloom()
  expect line_with(player.press("atv"), "▸").starts_with("▸ 22 1 evening")
  expect_readable(player)
}

test "the birds can be seen all through a flight, even over a pot" {
  var player = Player.new()
  _ = player.press("{each("", perch_for_jade)}\r")
  while player.app.is_animating() {
    expect xterm.hard_to_read(player.seen_in(:ansi16)) == ""
    player.app.tick()
  }
}

test "a ribbon has its bird's color, and can be seen under the cursor or away from it" {
  var player = Player.new()
  bird = each(Bird.all)
  _ = player.press("{"\t".repeat(each(1..=3))}{"r".repeat(Int(bird) + 1)}{each("", "a", "\r")}")
  ribbons = player.app.draw().marks.filter(mark => mark.char == '∞')
  expect ribbons.map(mark => mark.color) == [art.plumage(bird)]
  expect_readable(player)
}

test "a starting cell's mark can be seen, even under the cursor" {
  var player = Player.new()
  start = Garden.new().cell_of(each(garden.fixtures()))
  player.press_unseen(:char('n'))
  player.carry(start, Cell { column: 0, row: 0 })
  if each(false, true) { player.carry(start, start) }  // This only moves the cursor.
  screen = player.press("")
  expect screen.contains("┄┬┄") or screen.contains("└┴┘")
  expect_readable(player)
}

test "in any game, all that's written can be seen, however few colors the terminal has" (
  seed: Int,
) {
  var rng = random.new(seed)
  var player = Player.in_drawn_season(seed, edit rng)
  player.maybe_tie_ribbons(edit rng)
  player.rearrange(edit rng)

  // These go through the garden, the flight, the sowing, the blooms and the pages.
  keys: List<Key> = [:tab, :char('a'), :enter, :enter, :char('b'), :down, :enter, :char('t')]
  for key in keys + [:down, :char('v'), :char('w'), :char('?'), :char('q')] {
    player.press_unseen(key, if key is :tab | :down { rng.below(15) } else { 1 })
    if player.app.is_animating() {
      for _ in 0..rng.below(30) { player.app.tick() }
    }

    expect_readable(player)
  }
}

test "in any commission, all that's written can be seen too" (seed: Int, number: Number) {
  var player = Player.new(seed, number)

  // These go through a refusal, a flight that misses and the question about an answer.
  keys: List<Key> = [
    :char('n'),
    :char('a'),
    :char(' '),
    :enter,
    :enter,
    :char('s'),
    :escape,
    :escape,
  ]
  for key in keys {
    player.press_unseen(key)
    expect_readable(player)
  }

  // These go through the earnings, the sowing and its question, a tree and the log.
  player.solve_next()
  for key in [
    Key.tab,
    :enter,
    :enter,
    :enter,
    :enter,
    :enter,
    :char('a'),
    :enter,
    :char('y'),
    :char('a'),
    :char('t'),
    :down,
    :up,
    :char('v'),
  ] {
    player.press_unseen(key)
    expect_readable(player)
  }

  expect player.press("").contains("№{number}")
}
