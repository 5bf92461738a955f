import ./player { Player, down, line_with, up }

// Blue E stands in for B in Ember's patch, so the first pod is three seeds of C × E.
fn at_sowing() -> Player {
  var player = Player.new()
  _ = player.press("e b \r\r")
  player
}

test "a pod shows its parents, its bird and its odds" {
  var player = at_sowing()
  screen = player.press("")
  expect line_with(screen, "▸").starts_with("▸ 3 C ✿ short scarlet × E ✿ short blue Ember")
  expect line_with(screen, "100%") == "short · · · · 100% · · · ·"
}

test "a letter sows in that pot, and the same letter undoes it" {
  var player = at_sowing()
  expect player.press("l").contains("L ↳  seed of C × E")
  screen = player.press("l")
  expect screen.contains("L══✿ long white") and line_with(screen, "▸").starts_with("▸ 3")
}

test "an empty pod sows nothing" {
  var player = at_sowing()
  expect player.press("abcd").contains("That pod is empty")
  expect player.app.game.sown_in(3) is none
}

test "the seeds bloom in the next season" {
  var player = at_sowing()
  expect player.press("l\r").contains("Season 2")
  expect player.app.game.bloom(11).name() == "short lilac"
}

test "it takes a second Enter to sow nothing" {
  var player = at_sowing()
  expect player.press("\r").contains("Nothing is sown")
  expect player.press("{down}\r").contains("Season 1")
  expect player.press("\r").contains("Season 2")
}

test "the cuttings are at the end of the list, and the selection stops at both ends" {
  var player = at_sowing()
  expect player.press("{down.repeat(40)}a").contains("A ↳  wild long white")
  expect player.press("{up.repeat(40)}a").contains("A ↳  seed of C × E")
}
