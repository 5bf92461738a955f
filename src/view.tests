import random
import extra/tui { Key }
import ./player { Player }

test "a window that's too small says so, and a larger one has the garden in the middle" {
  var player = Player.new()
  player.session.resize((79, 24))
  expect player.press("").contains("needs a window of 80 columns by 24 rows")

  player.session.resize((100, 30))
  expect player.press("").lines()[3].starts_with("           Bred by Hummingbirds")
}

test "a window of any size can be drawn" (columns: u8, rows: u8) {
  var player = Player.new()
  player.session.resize((Int(columns), Int(rows)))
  expect player.press("") succeeds
}

test "Enter doesn't throw the day's seeds away while the window is too small to show them" {
  var player = Player.new()
  sowing = player.press("e b \r\r")
  player.session.resize((79, 24))
  expect player.press("\r\r").contains("needs a window")

  player.session.resize((80, 24))
  expect player.press("") == sowing
}

type Step = key(Key) | wait

test "in any game, nothing happens while the window is too small to show it" (
  seed: Int,
  enters: u8,
  is_narrow: Bool,
  steps: List<Step>,
) {
  var player = Player.new(seed), rng = random.new(seed)
  for _ in 0..rng.below(3) { player.play_season(edit rng) }
  player.press_unseen(:enter, enters % 5)
  (screen, before) = (player.press(""), copy player.app.game)

  player.session.resize(if is_narrow { (rng.below(80), 24) } else { (80, rng.below(24)) })
  _ = player.press("")  // A real terminal is redrawn as soon as it's resized.
  for step in steps {
    match step {
      :key(key) => player.session.send_event(:key(key, :plain))
      :wait => player.session.advance(1s)
    }

    _ = player.press("")
  }

  player.session.resize((80, 24))
  expect player.press("") == screen and not player.app.has_quit
  expect player.app.game.layout == before.layout and player.app.game.records == before.records
}
