import ./garden { Cell, Perch, Thing }
import ./player { Player }

// Lets the time pass a tick at a time, and returns the screen.
fn watch(edit player: Player, ticks: Int) -> Text {
  for _ in 0..ticks {
    player.session.advance(tick_length)
    _ = player.press("")
  }

  player.press("")
}

test "the birds pick up pollen and set seeds as they go, and then it's time to sow" {
  var player = Player.new()
  start = player.press("\r")
  expect start.contains("Today's seeds: 0") and start.contains("Jade has no pollen")

  later = watch(edit player, 40)
  expect later.contains("Jade has pollen from") and later.contains("1  E ✿  × F ✿   Jade")
  expect watch(edit player, 300).contains("Choose which seeds to sow")
}

test "skipping the flight gives the same seeds as watching it" {
  var watcher = Player.new(), skipper = Player.new()
  _ = watcher.press("\r")
  expect watch(edit watcher, 340) == skipper.press("\r\r")
  expect watcher.app.game.records.seeds == skipper.app.game.records.seeds
}

test "in any garden, the birds are seen to make every stop" (
  moves: List<(Thing, Cell)>,
  ribbon_changes: List<Perch>,
) {
  var game = Game.new(1), flying = Flying.new(), seen = List<Round>()
  for (thing, cell) in moves { game.move(thing, cell) }
  for perch in ribbon_changes { game.change_ribbon(perch) }
  day = game.day()
  loop {
    seen = flying.so_far(day)
    if flying.advance(day) { break }
  }

  expect seen == day
}
