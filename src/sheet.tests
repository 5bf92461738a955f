import colors { ColorSupport }
import random
import extra/tui { Key }
import ./art
import ./birds { Bird }
import ./commissions { Number }
import ./garden { Cell, Garden }
import ./player { Player, perch_for_jade }
import ./reading { frame_of, line_with }
import ./xterm

// The characters that are drawn in their background's color. A picture's pixels and the hedge's
// leaves may blend in.
fn invisible(screen: Frame) -> Text {
  screen.runs()
    .flat_map(row => row.filter(run => run.style.color == run.style.background))
    .flat_map(run => run.text.char_list())
    .filter(char => char is not ' ' | '█' | '▀' | '▄' | '♣' | '♠')
    .map(char => "{char}")
    .join("")
}

fn expect_readable(player: Player) {
  for palette in [ColorSupport.ansi16, :ansi256, :true_color] {
    screen = player.seen_in(palette)
    expect invisible(screen) == ""
    if palette is :ansi16 { expect xterm.hard_to_read(screen) == "" }
  }
}

// Checks that the screen is the one that has this text, and that all of it can be read.
fn expect_readable_at(player: Player, text: Str) {
  expect frame_of(player.app.draw()).text().contains(text)
  expect_readable(player)
}

// Presses a key, and checks the screen that it leads to.
fn reach(edit player: Player, key: Key, text: Str, times: Int = 1) {
  player.press_unseen(key, times)
  expect_readable_at(player, text)
}

test "the selected visit can be read in 16 colors" {
  var player = Player.in_bloom()
  expect line_with(player.press("atv"), "▸").starts_with("▸ 22 1 evening")
  expect_readable(player)
}

test "the birds can be seen all through a flight, even over a pot" {
  var player = Player.new()
  _ = player.press("{each("", perch_for_jade)}\r")
  while player.app.is_animating() {
    expect xterm.hard_to_read(player.seen_in(:ansi16)) == ""
    player.app.tick()
  }
}

test "a ribbon has its bird's color, and can be seen under the cursor or away from it" {
  var player = Player.new()
  bird = each(Bird.all)
  _ = player.press("{"\t".repeat(each(1..=3))}{"r".repeat(Int(bird) + 1)}{each("", "a", "\r")}")
  ribbons = player.app.draw().marks.filter(mark => mark.char == '∞')
  expect ribbons.map(mark => mark.color) == [art.plumage(bird)]
  expect_readable(player)
}

test "a starting cell's mark can be seen, even under the cursor" {
  var player = Player.new()
  start = Garden.new().cell_of(each(garden.fixtures()))
  player.press_unseen(:char('n'))
  player.carry(start, Cell { column: 0, row: 0 })
  if each(false, true) { player.carry(start, start) }  // This only moves the cursor.
  screen = player.press("")
  expect screen.contains("┄┬┄") or screen.contains("└┴┘")
  expect_readable(player)
}

test "in any game, all that's written can be seen, however few colors the terminal has" (
  seed: Int,
) {
  var rng = random.new(seed)
  var player = Player.in_drawn_season(seed, edit rng)
  player.maybe_tie_ribbons(edit rng)
  player.rearrange(edit rng)

  reach(edit player, :tab, "Bred by Hummingbirds", times: rng.below(15))
  reach(edit player, :char('a'), "Pot A")

  player.press_unseen(:enter)
  for _ in 0..rng.below(30) { player.app.tick() }
  expect_readable_at(player, "The birds are out")

  reach(edit player, :enter, "Choose which seeds to sow")
  reach(edit player, :char('b'), "B ↳")
  reach(edit player, :down, "Choose which seeds to sow", times: rng.below(15))
  reach(edit player, :enter, "bloom")  // "In bloom", or now and then "Your wish has bloomed"
  reach(edit player, :char('t'), "Family tree")
  reach(edit player, :down, "Family tree", times: rng.below(15))
  reach(edit player, :char('v'), "Recorded visits")
  reach(edit player, :char('w'), "Album")
  reach(edit player, :char('?'), "How it works")
  reach(edit player, :char('q'), "Quit?")
}

test "in any commission, all that's written can be seen too" (seed: Int, number: Number) {
  var player = Player.new(seed, number)
  reach(edit player, :char('n'), "Commission {number}")
  reach(edit player, :char('a'), "Pot A")
  reach(edit player, :char(' '), "Pots can't be lifted")
  reach(edit player, :enter, "call off the flight")
  reach(edit player, :enter, "Not met")
  reach(edit player, :char('s'), "Show an answer?")
  reach(edit player, :escape, "s answer")
  reach(edit player, :escape, "n neighbor")

  player.solve_next()
  reach(edit player, :tab, "✓")
  reach(edit player, :enter, "call off the flight")
  reach(edit player, :enter, "You earned")
  reach(edit player, :enter, "n neighbor")
  reach(edit player, :enter, "The birds are out")
  reach(edit player, :enter, "This pod is commission {number}'s")
  reach(edit player, :char('a'), "seed of №{number}")

  // The first few commissions may earn just the one seed, and then nothing is asked.
  reach(
    edit player,
    :enter,
    if player.app.game.unsown_earnings() > 0 { "Throw away" } else { "bloom" },
  )
  reach(edit player, :char('y'), "bloom")
  reach(edit player, :char('a'), "bloom")
  reach(edit player, :char('t'), "commission {number}'s")
  reach(edit player, :down, "grows next door")
  reach(edit player, :up, "brought the parents")
  reach(edit player, :char('v'), "Recorded visits")
  expect player.press("").contains("№{number}")
}
