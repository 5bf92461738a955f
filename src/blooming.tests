import ./player { Player, down, left, line_with }

test "each seedling names its bird, and only the first of a kind is new" {
  var player = Player.in_bloom()
  screen = player.press("")
  expect line_with(screen, "lilac") == "lilac lilac scarlet scarlet blue blue"
  expect line_with(screen, "by Ember") == "by Ember by Ember kept kept kept kept"
  expect screen.count("new!") == 1 and screen.contains("▝A▘ new!") and screen.count("wild") == 1
}

test "the arrows and letters point at pots, and Enter goes back to the garden" {
  var player = Player.in_bloom()
  expect player.press("a{left}").contains("Pot A has 2 of the 6")
  expect player.press("c{down}{down}").contains("Pot I has 2 of the 6")
  expect player.press("\ra").contains("Pot A  short lilac")
}
