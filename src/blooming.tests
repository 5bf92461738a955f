import random
import ./player { Player, down, left }
import ./reading { columns_of, line_with, words_of }

test "each seedling names its bird, and only the first of a kind is new" {
  var player = Player.in_bloom()
  screen = player.press("")
  expect line_with(screen, "lilac") == "lilac lilac scarlet scarlet blue blue"
  expect line_with(screen, "by Ember") == "by Ember by Ember kept kept kept kept"
  expect screen.count("new!") == 1 and screen.contains("▝A▘ new!") and screen.count("wild") == 1
}

test "the arrows and letters point at pots, and Enter goes back to the garden" {
  var player = Player.in_bloom()
  expect player.press("a{left}").contains("Pot A has 2 of the 6")
  expect player.press("c{down}{down}").contains("Pot I has 2 of the 6")
  expect player.press("\ra").contains("Pot A  short lilac")
}

test "in any game, each tile has its own plant's kind and bird" (seed: Int) {
  var rng = random.new(seed)
  var player = Player.in_drawn_season(seed, edit rng)
  pots_before = player.app.game.pots
  player.play_until_bloom(edit rng)

  lines = player.press("").lines()
  records = player.app.game.records
  for pot, plant in player.app.game.pots {
    origin = match records.plants[plant].seed {
      _ if plant == pots_before[pot] => "kept"
      some(id) => "by {records.seeds[id].bird.title}"
      none => "wild"
    }

    (column, row) = (1 + pot % 6 * 13, 8 + pot / 6 * 11)
    caption = lines[row..row + 3].map(line => columns_of(line, column, column + 13)).join(" ")
    expect words_of(caption) == "{records.plants[plant].genome.kind().name()} {origin}"
  }
}
