import ./player { Player, down, escape, left, right, up }

fn cell_after(keys: Str, thing: Thing) -> (Int, Int) {
  var player = Player.new()
  _ = player.press(keys)
  cell = player.app.game.layout.cell_of(thing)
  (cell.column, cell.row)
}

test "a pot is lifted, carried and put down" {
  expect cell_after("c {down}{right} ", :pot(2)) == (4, 4)
  expect cell_after("c {down}{right}\r", :pot(2)) == (4, 4)
}

test "the hedge stops what's carried" {
  expect cell_after("a {up}{up}{up}{left}{left} ", :pot(0)) == (0, 0)
}

test "putting a pot down on another swaps them, and passing over one doesn't" {
  expect cell_after("a l ", :pot(0)) == (11, 7) and cell_after("a l ", :pot(11)) == (1, 1)
  expect cell_after("a l{up} ", :pot(11)) == (11, 7)
}

test "Esc puts it back" {
  expect cell_after("a {down}{escape}{down} ", :pot(0)) == (1, 1)
}

test "Tab goes around the perches and feeders" {
  expect cell_after("\t\t\t\t\t {down} ", :feeder(1)) == (6, 3)
  expect cell_after("\t\t\t\t\t\t {down} ", :perch(0)) == (2, 3)
}

test "what's carried is drawn at the cursor" {
  var player = Player.new()
  expect player.press("a {up}").lines()[3].contains("▝A▘↕")
}
