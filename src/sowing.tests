import random
import ./commissions { Commission }
import ./player { Player, down, escape, first_answer, shift_tab, up }
import ./reading { columns_of, flower, footer_of, line_with, words_of }
import ./records { PlantId, Records }

// Blue E stands in for B in Ember's patch, so the first pod is three seeds of C × E.
fn at_sowing() -> Player {
  var player = Player.new()
  _ = player.press("e b \r\r")
  player
}

test "a pod shows its parents, its bird and its odds" {
  var player = at_sowing()
  screen = player.press("")
  expect line_with(screen, "▸").starts_with("▸ 3 C ✿ short scarlet × E ✿ short blue Ember")
  expect line_with(screen, "100%") == "short · · · · 100% · · · ·"
}

test "a letter sows in that pot, and the same letter undoes it" {
  var player = at_sowing()
  expect player.press("l").contains("L ↳  seed of C × E")
  screen = player.press("l")
  expect screen.contains("L══✿ long white") and line_with(screen, "▸").starts_with("▸ 3")
}

test "an empty pod sows nothing" {
  var player = at_sowing()
  expect player.press("abcd").contains("That pod is empty")
  expect player.app.game.sown_in(3) is none
}

test "the seeds bloom in the next season" {
  var player = at_sowing()
  expect player.press("l\r").contains("Season 2")
  expect player.app.game.bloom(11).name() == "short lilac"
}

test "it takes a second Enter to sow nothing" {
  var player = at_sowing()
  expect player.press("\r").contains("Nothing is sown")
  expect player.press("{down}\r").contains("Season 1")
  expect player.press("\r").contains("Season 2")
}

test "the cuttings are at the end of the list, and the selection stops at both ends" {
  var player = at_sowing()
  expect player.press("{down.repeat(40)}a").contains("A ↳  wild long white")
  expect player.press("{up.repeat(40)}a").contains("A ↳  seed of C × E")
}

test "an earned pod is listed first, with its commission and its odds, and is sown like another" {
  var player = Player.with_first_earnings()
  var screen = player.press("\r\r")
  expect line_with(screen, "▸").starts_with("▸ 2 №1 H short blue × K long white Jade")
  expect screen.lines()[list_top].starts_with("▸")
    and screen.contains("This pod is commission 1's.")
  expect line_with(screen, "100%") == "medium · · · 100% · · · · ·"

  screen = player.press("abc")
  expect screen.contains("That pod is empty") and screen.contains("B ↳  seed of №1 H × K")
  expect line_with(player.press("b"), "▸").starts_with("▸ 1 №1")
  _ = player.press("b\r")
  expect player.app.game.blooms()[..3].map(kind => kind.name())
    == ["medium sky", "medium sky", "short scarlet"]
}

test "an earned pod stays apart from the same cross at home, and is gone next season" {
  var player = Player.with_first_earnings()
  rows = player.press("{first_answer}\r\r").lines().map(line => words_of(columns_of(line, 1, 53)))
  expect rows.filter(row => row.contains("H ") and row.contains("× K") and row.ends_with("Jade"))
    == ["2 №1 H short blue × K long white Jade", "2 H ✿ short blue × K══✿ long white Jade"]

  next = player.press("\ry\r\r\r")
  expect next.contains("Choose which seeds")
    and next.contains("Season 2")
    and not next.contains("№")
}

test "holding Enter doesn't throw away what a commission earned, and y does" {
  var player = Player.new()
  pots = player.app.game.pots
  screen = player.press("n{first_answer}{"\r".repeat(30)}")
  expect screen.contains("Choose which seeds") and screen.contains("Season 1")
  expect line_with(screen, "▸").starts_with("▸ 2 №1 H")
  expect footer_of(screen).starts_with("Throw away 2 seeds that you earned?")
  expect not screen.contains("Nothing is sown")

  expect player.press(each("y", "Y")).contains("Season 2") and player.app.game.pots == pots
}

test "the question counts the earned seeds that are unsown, and isn't asked once none is" {
  var player = Player.with_first_earnings()
  sown = player.press("\r\r{down}c")
  expect sown.contains("C ↳  seed of") and not sown.contains("seed of №1")
  expect footer_of(player.press("\r")).starts_with("Throw away 2 seeds ")
  expect player.press("a") == sown

  expect footer_of(player.press("{up}a\r")).starts_with("Throw away 1 seed ")
  expect player.press("{escape}b\r").contains("Season 2")
  expect player.app.game.blooms()[..2].map(kind => kind.name()) == ["medium sky", "medium sky"]
}

test "any key but y only takes the question about earned seeds away" {
  var player = Player.with_first_earnings()
  before = player.press("\r\r")
  expect player.press("\r") != before

  // The last is Ctrl-A.
  expect player.press(each("\r", escape, down, " ", "n", "q", "?", "v", "w", shift_tab, "\x01"))
    == before
  expect player.press("y") == before
}

// The words that the list should have had for what a plant grew from, going by the records.
fn label_of(plant: PlantId, records: Records, pots_before: [PlantId]) -> Text {
  id = records.plants[plant].seed else return "{flower(records, plant)} a cutting from the wild"
  seed = records.seeds[id]
  var parents = List<Text>()
  for pot, parent in pots_before {
    if parent == seed.mother or parent == seed.father {
      parents.push("{pot_letter(pot)} {flower(records, parent)}")
    }
  }

  "{parents.join(" × ")} {seed.bird.title}"
}

// The words of the list's selected row, without its count. A long flower touches its pot's letter.
fn selected_label(screen: Str) -> Text {
  line = screen.lines().first_where(line => line.starts_with("▸")) else panic("nothing is selected")
  words_of(columns_of(line, 4, pots_left).replace("══", " ══"))
}

test "in any game, each pot grows what was selected when its letter was pressed" (seed: Int) {
  var rng = random.new(seed)
  var player = Player.in_drawn_season(seed, edit rng)
  player.rearrange(edit rng)
  player.press_unseen(:enter, 2)
  before = copy player.app.game

  var chosen = Map<Int, Text>()
  for _ in 0..16 {
    player.press_unseen(if rng.below(3) == 0 { :up } else { :down }, rng.below(4))
    pot = rng.below(pot_count)
    screen = player.press("{pot_letter(pot)}")
    if chosen.get(pot) == selected_label(screen) {
      _ = chosen.swap_remove(pot)
    } else if not screen.contains("That pod is empty") {
      chosen[pot] = selected_label(screen)
    }
  }

  player.press_unseen(:enter, if chosen.is_empty() { 2 } else { 1 })
  after = player.app.game
  expect after.season == before.season + 1
  for pot, plant in after.pots {
    match chosen.get(pot) {
      some(label) => {
        expect plant >= before.records.plants.size
        expect label_of(plant, after.records, before.pots) == label
      }
      none => expect plant == before.pots[pot]
    }
  }
}

fn genes_between(first: Kind, second: Kind) -> Int {
  Int(first.red > 0 or second.red > 0)
    + Int(first.blue > 0 or second.blue > 0)
    + Int(first.tube > 0 or second.tube > 0)
}

fn expect_odds(screen: Str, odds: Map<Kind, Int>) {
  lines = screen.lines()
  for kind in genes.all_kinds() {
    column = 8 + (kind.blue * 3 + kind.red) * 8
    expect columns_of(lines[17], column, column + 7).trim() == kind.color().name
    expect columns_of(lines[18 + kind.tube], column, column + 7).trim() == match odds.get(kind) {
      some(ways) =>
        "{if kind == genes.wish { "★ " } else { "" }}{(F64(ways) / 64.0 * 100.0).round()}%"
      none => if kind == genes.wish { "☆" } else { "·" }
    }
  }
}

test "in any game, pods with more of the genes come first, and each shows its odds" (seed: Int) {
  var rng = random.new(seed), gene_counts = List<Int>()
  var player = Player.in_drawn_season(seed, edit rng)
  player.rearrange(edit rng)
  player.press_unseen(:enter, 2)
  blooms = player.app.game.blooms()
  for packet in player.app.game.packets() {
    if packet is :pod(Pod { first, second, .. }) {
      gene_counts.push(genes_between(blooms[first], blooms[second]))
      expect_odds(player.press(""), genes.odds(blooms[first], blooms[second]))
    }

    player.press_unseen(:down)
  }

  expect gene_counts.reversed().is_sorted()
}

test "in any game, an earned pod shows its parents and odds, and its seed comes up with them" (
  seed: Int,
  first: u8,
) {
  var player = Player.new(seed, Int(first) + 1)
  var rng = random.new(seed)
  var pods = List<(Commission, Pod)>()
  for _ in 0..rng.below(3) { player.play_season(edit rng) }
  for number in Int(first) + 1..Int(first) + 4 {
    player.meet_next()
    commission = Commission.new(number)
    for pod in commission.request { pods.push((commission, pod)) }
  }

  player.press_unseen(:enter, 2)
  for pot, (commission, pod) in pods {
    (one, other) = (commission.blooms[pod.first], commission.blooms[pod.second])
    screen = player.press("{pot_letter(pot)}")
    parents = "{pot_letter(pod.first)} {one.name()} × {pot_letter(pod.second)} {other.name()}"
    expect selected_label(screen) == "№{commission.number} {parents} {pod.bird.title}"
    expect_odds(screen, genes.odds(one, other))
    player.press_unseen(:down)
  }

  player.finish_sowing()
  records = player.app.game.records
  for pot, (commission, pod) in pods {
    origin = records.origin_of(player.app.game.pots[pot]) else panic("it grew from a seed")
    parents = [records.plants[origin.mother], records.plants[origin.father]]
    expect origin.bird == pod.bird and parents.all(plant => plant.commission == commission.number)
    expect Set.of(parents.map(plant => plant.genome.kind()))
      == Set.of([commission.blooms[pod.first], commission.blooms[pod.second]])
  }
}

test "in any game, Enter asks about just the earned seeds that are unsown" (seed: Int, first: u8) {
  var player = Player.new(seed, Int(first) + 1), rng = random.new(seed), earned = 0
  for _ in 0..1 + rng.below(2) {
    player.solve_next()
    words = line_with(player.press("\r\r"), "You earned").words().list()
    earned += words[2].to_int() else panic("that's the count")
    player.press_unseen(:enter)
  }

  // A few pots are sown, sown over and taken back, from the earned pods and the first from home.
  player.press_unseen(:enter, 2)
  for _ in 0..8 {
    player.press_unseen(if rng.below(3) == 0 { :up } else { :down }, rng.below(4))
    screen = player.press("{pot_letter(rng.below(4))}")
    unsown = earned - screen.count("seed of №")
    if unsown == 0 { continue }

    question = footer_of(player.press("\r"))
    expect question.starts_with("Throw away {unsown.with_noun("seed", "seeds")} that you earned?")
    expect footer_of(player.press("\r")) == footer_of(screen) and player.app.game.season == 1
  }
}
