import random
import ./plain_birds { Scene }
import ./player { Player, down, right, screen_after, up }
import ./reading { columns_of, line_of, sidebar_of, words_of }

test "a pot shows its flower, its genes and the birds that it suits" {
  lines = sidebar_of(screen_after("i"))
  expect lines[0] == "Pot I  long white" and lines[1] == "Suits Jade Needle"
  expect lines[3].ends_with("red  ○ ○") and lines[5].ends_with("tube ● ●")
}

test "a perch shows each bird's sums" {
  lines = sidebar_of(screen_after("\t"))
  expect lines[1] == "7 intruders to chase"
  expect lines[4..7] == ["Ember       36 ≥ 14", "Jade        36 ≥ 21", "Needle      12 < 28"]
}

test "a perch that just breaks even is shown to pay" {
  expect sidebar_of(screen_after("\t\t\t\t {right.repeat(3)} a\t3"))[4] == "Ember       12 ≥ 12"
}

test "bare ground shows the wish" { expect sidebar_of(screen_after(up))[1] == "long violet" }

test "the pointed pot's pods are listed first" {
  lines = sidebar_of(screen_after("i"))
  expect lines[9] == "Today's seeds: 24" and lines[10] == "5  I══✿ × J══✿  Needle"
}

// Leaves out the flowers' glyphs.
fn without_glyphs(line: Str) -> Text { words_of(line.replace("═", "").replace("✿", "")) }

test "the sidebar's pods begin the sowing's list, in the same order" {
  keys = "e b \trr"
  expect sidebar_of(screen_after(keys))[10..].map(without_glyphs) == [
    "2 B × H Ember",
    "2 B × F Ember",
    "2 C × E Jade",
    "1 A × E Jade",
    "1 A × G Ember",
    "1 A × E Ember",
    "1 B × F Jade",
    "and 7 more pods",
  ]

  var player = Player.new()
  sowing = player.press("{keys}\r\r")
  expect sowing.contains("↓ 5 more")
  expect sowing.lines()[3..10].map(line => without_glyphs(columns_of(line, 1, 53))) == [
    "2 B short scarlet × H short blue Ember",
    "2 B short scarlet × F short blue Ember",
    "2 C short scarlet × E short blue Jade",
    "1 A short scarlet × E short blue Jade",
    "1 A short scarlet × G short blue Ember",
    "1 A short scarlet × E short blue Ember",
    "1 B short scarlet × F short blue Jade",
  ]
}

test "of pods that have all three genes, those with more strong copies come first" {
  var player = Player.new(1, 4)
  expect sidebar_of(player.press("n\t"))[10..].map(without_glyphs) == [
    "2 B × F Needle",
    "2 C × E Jade",
    "2 B × J Needle",
    "1 F × J Needle",
    "2 G × I Jade",
    "2 A × C Jade",
    "1 J × K Jade",
    "and 8 more pods",
  ]
}

test "in any game, the birds set the seeds that the sidebar forecast" (seed: Int) {
  var rng = random.new(seed)
  var player = Player.in_drawn_season(seed, edit rng)
  player.maybe_tie_ribbons(edit rng)
  player.rearrange(edit rng)
  lines = sidebar_of(player.press(""))[9..].map(line => words_of(line))
  seeds_before = player.app.game.records.seeds.size
  player.press_unseen(:enter)

  flown = player.app.game
  seeds = flown.records.seeds[seeds_before..]
  var counts = Map<Text, Int>()
  for set in seeds {
    var parents = List<Text>()
    for pot, plant in flown.pots {
      if plant == set.mother or plant == set.father {
        parents.push("{pot_letter(pot)}{art.glyph(flown.records.kind_of(plant))}")
      }
    }

    counts.increment(words_of("{parents.join(" × ")} {set.bird.title}"))
  }

  expect lines[0] == "Today's seeds: {seeds.size}"
  var listed = lines[1..].filter(line => not line.is_empty())
  if counts.size > 8 { expect listed.pop() == "and {counts.size - 7} more pods" }
  expect Set.of(listed).size == if counts.size > 8 { 7 } else { counts.size }
  pods = counts.map((pod, count) => "{count} {pod}")
  for line in listed { expect pods.has(line) }
}

test "in any game, a pot names the bird that bred its plant" (seed: Int, pot: Pot) {
  var player = Player.new(seed), rng = random.new(seed)
  for _ in 0..3 { player.play_season(edit rng) }
  shown = columns_of(sidebar_of(player.press("{pot_letter(pot)}"))[7], 13, 24)
  records = player.app.game.records
  id = records.plants[player.app.game.pots[pot]].seed
  expect shown.trim()
    == if id is some(sown) { "by {records.seeds[sown].bird.title}" } else { "wild" }
}

test "in any game, a perch's sums are the plain rules' for first pick, and say so" (
  seed: Int,
  perch: Perch,
  hour: Hour,
) {
  var player = Player.new(seed), rng = random.new(seed)
  for _ in 0..3 { player.play_season(edit rng) }
  scene = Scene { layout: player.app.game.layout, blooms: player.app.game.blooms(), hour }

  // The sums are for a bird that has first pick, so ribbons don't change them.
  player.maybe_tie_ribbons(edit rng)
  lines = sidebar_of(player.press("a{"\t".repeat(perch + 1)}{Int(hour) + 1}"))
  for index, bird in Bird.all {
    offer = scene.offers(bird, [])[perch]
    sign = if offer.nectar < offer.cost { "<" } else { "≥" }
    expect words_of(lines[4 + index]) == "{bird.title} {offer.nectar} {sign} {offer.cost}"
  }

  expect lines[7] == "if each had first pick"
}

test "a perch doesn't promise Jade the nectar that Ember guards from the next one" {
  screen = screen_after("\t\t b{down} ")
  expect line_of(screen, :jade).starts_with("Jade ○○○ circuit F")
  expect line_of(screen, :jade).ends_with("Ember guards what's near perch 2")
  expect screen.contains("Jade        36 ≥ 27") and screen.contains("if each had first pick")
}
