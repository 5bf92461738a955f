import random
import ./plain_birds { Scene }
import ./player { Player, columns_of, down, line_with, right, up, words_of }

fn sidebar_after(keys: Str) -> List<Text> {
  var player = Player.new()
  player.press(keys).lines()[1..19].map(line => {
    line.char_list().filter_map(char => "{char}")[min(left, line.char_count())..].join("").trim()
  })
}

test "a pot shows its flower, its genes and the birds that it suits" {
  lines = sidebar_after("i")
  expect lines[0] == "Pot I  long white" and lines[1] == "Suits Jade Needle"
  expect lines[3].ends_with("red  ○ ○") and lines[5].ends_with("tube ● ●")
}

test "a perch shows each bird's sums" {
  lines = sidebar_after("\t")
  expect lines[1] == "7 intruders to chase"
  expect lines[4..7] == ["Ember       36 ≥ 14", "Jade        36 ≥ 21", "Needle      12 < 28"]
}

test "a perch that just breaks even is shown to pay" {
  expect sidebar_after("\t\t\t\t {right.repeat(3)} a\t3")[4] == "Ember       12 ≥ 12"
}

test "bare ground shows the wish" { expect sidebar_after(up)[1] == "long violet" }

test "the pointed pot's pods are listed first" {
  lines = sidebar_after("i")
  expect lines[9] == "Today's seeds: 24" and lines[10] == "5  I══✿ × J══✿  Needle"
}

// Leaves out the flowers' glyphs.
fn without_glyphs(line: Str) -> Text { words_of(line.replace("═", "").replace("✿", "")) }

test "the sidebar's pods begin the sowing's list, in the same order" {
  keys = "e b \trr"
  expect sidebar_after(keys)[10..].map(without_glyphs) == [
    "2 B × H Ember",
    "2 B × F Ember",
    "2 C × E Jade",
    "1 A × E Jade",
    "1 A × G Ember",
    "1 A × E Ember",
    "1 B × F Jade",
    "and 7 more pods",
  ]

  var player = Player.new()
  sowing = player.press("{keys}\r\r")
  expect sowing.contains("↓ 5 more")
  expect sowing.lines()[3..10].map(line => without_glyphs(columns_of(line, 1, 53))) == [
    "2 B short scarlet × H short blue Ember",
    "2 B short scarlet × F short blue Ember",
    "2 C short scarlet × E short blue Jade",
    "1 A short scarlet × E short blue Jade",
    "1 A short scarlet × G short blue Ember",
    "1 A short scarlet × E short blue Ember",
    "1 B short scarlet × F short blue Jade",
  ]
}

test "of pods that have all three genes, those with more strong copies come first" {
  var player = Player.new(1, 4)
  lines = player.press("n\t").lines()[11..19]
  expect lines.map(line => without_glyphs(columns_of(line, left, 80))) == [
    "2 B × F Needle",
    "2 C × E Jade",
    "2 B × J Needle",
    "1 F × J Needle",
    "2 G × I Jade",
    "2 A × C Jade",
    "1 J × K Jade",
    "and 8 more pods",
  ]
}

test "in any game, the birds set the seeds that the sidebar forecast" (seed: Int) {
  var player = Player.new(seed), rng = random.new(seed)
  for _ in 0..rng.below(5) { player.play_season(edit rng) }
  player.maybe_tie_ribbons(edit rng)
  player.rearrange(edit rng)
  lines = player.press("").lines()[10..19].map(line => words_of(columns_of(line, left, 80)))
  seeds_before = player.app.game.records.seeds.size
  player.press_unseen(:enter)

  flown = player.app.game
  seeds = flown.records.seeds[seeds_before..]
  var counts = Map<Text, Int>()
  for set in seeds {
    var parents = List<Text>()
    for pot, plant in flown.pots {
      if plant == set.mother or plant == set.father {
        parents.push("{pot_letter(pot)}{art.glyph(flown.records.kind_of(plant))}")
      }
    }

    counts.increment(words_of("{parents.join(" × ")} {set.bird.title}"))
  }

  expect lines[0] == "Today's seeds: {seeds.size}"
  var listed = lines[1..].filter(line => not line.is_empty())
  if counts.size > 8 { expect listed.pop() == "and {counts.size - 7} more pods" }
  expect Set.of(listed).size == if counts.size > 8 { 7 } else { counts.size }
  pods = counts.map((pod, count) => "{count} {pod}")
  for line in listed { expect pods.has(line) }
}

test "in any game, a pot names the bird that bred its plant" (seed: Int, pot: Pot) {
  var player = Player.new(seed), rng = random.new(seed)
  for _ in 0..3 { player.play_season(edit rng) }
  shown = columns_of(player.press("{pot_letter(pot)}").lines()[8], left + 13, 80)
  records = player.app.game.records
  id = records.plants[player.app.game.pots[pot]].seed
  expect shown.trim()
    == if id is some(sown) { "by {records.seeds[sown].bird.title}" } else { "wild" }
}

test "in any game, a perch's sums are the plain rules' for first pick, and say so" (
  seed: Int,
  perch: Perch,
  hour: Hour,
) {
  var player = Player.new(seed), rng = random.new(seed)
  for _ in 0..3 { player.play_season(edit rng) }
  scene = Scene { layout: player.app.game.layout, blooms: player.app.game.blooms(), hour }

  // The sums are for a bird that has first pick, so ribbons don't change them.
  player.maybe_tie_ribbons(edit rng)
  lines = player.press("a{"\t".repeat(perch + 1)}{Int(hour) + 1}").lines()
  for index, bird in Bird.all {
    offer = scene.offers(bird, [])[perch]
    sign = if offer.nectar < offer.cost { "<" } else { "≥" }
    expect words_of(columns_of(lines[5 + index], left, 80))
      == "{bird.title} {offer.nectar} {sign} {offer.cost}"
  }

  expect lines[8].ends_with("if each had first pick")
}

test "a perch doesn't promise Jade the nectar that Ember guards from the next one" {
  var player = Player.new()
  screen = player.press("\t\t b{down} ")
  expect line_with(screen, "○○○ circuit F").ends_with("Ember guards what's near perch 2")
  expect screen.contains("Jade        36 ≥ 27") and screen.contains("if each had first pick")
}
