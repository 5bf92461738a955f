import random { Rng }
import ./birds { Bird }
import ./player { Player, down, escape, left, right, up }
import ./reading { columns_of, flower, line_with, words_of }
import ./records { Visit }
import ./garden

test "a seedling's tree names its parents, its bird and the two visits" {
  var player = Player.in_bloom()
  screen = player.press("at")
  expect line_with(screen, "#13 ").starts_with("Family tree of plant #13")
  expect line_with(screen, "▸").starts_with("▸ ✿ short lilac #13 bred by Ember")
  expect line_with(screen, "mother").starts_with("├─ mother ✿ short blue #5 wild")
  expect line_with(screen, "father").starts_with("└─ father ✿ short scarlet #3 wild")
  expect screen.contains("Ember brought the parents of #13 together in season 1.")
  expect line_with(screen, "took") == "Visit 21, evening: took pollen from #3 ✿ short scarlet"
  expect line_with(screen, "it to") == "Visit 22, evening: brought it to #5 ✿ short blue"
  expect player.press(down).contains("Plant #5 came from the wild")
  expect player.press(escape).contains("In bloom")
}

test "a tree opens from the garden too, but only on a pot" {
  var player = Player.in_bloom()
  expect player.press("\rbt").contains("Family tree of plant #14")
  expect not player.press("{escape}\tt").contains("Family tree")
}

test "the tree of a seed from next door has its bird, its visits and the commission's parents" {
  var player = Player.with_first_earnings()
  expect player.press("\r\rab\r").contains("In bloom")
  for (pot, hour, pickup) in [("a", "noon", 14), ("b", "morning", 5)] {
    screen = player.press("{pot}t")
    expect line_with(screen, "▸").contains("medium sky") and screen.contains("bred by Jade")
    expect line_with(screen, "mother").starts_with("├─ mother ══✿ long white #23 commission 1's")
    expect line_with(screen, "father").starts_with("└─ father ✿ short blue #20 commission 1's")
    expect line_with(screen, "took") == "Visit {pickup}, {hour}: took pollen from #20 ✿ short blue"
    expect line_with(screen, "it to")
      == "Visit {pickup + 1}, {hour}: brought it to #23 ══✿ long white"
    expect player.press(down).contains("#23 grows next door, in the garden of commission 1.")
    _ = player.press(escape)
  }
}

// Each plant after the first two is the child of the two before it.
fn dynasty(size: Int) -> Records {
  var records = Records.new()
  _ = records.add_wild(:scarlet)
  _ = records.add_wild(:blue)
  for child in 2..size {
    for plant in [child - 2, child - 1] {
      records.add_visit(Visit { season: child, hour: :noon, bird: Bird.jade, plant }, 0)
    }

    _ = records.grow(records.seeds.size - 1)
  }

  records
}

test "a tall tree shows four generations, and can be climbed to its wild ancestors and back" {
  records = dynasty(40)
  var tree = Tree.new(39)
  expect tree.twigs(records).size == 15
  expect tree.twigs(records).count(twig => twig.has_hidden_parents) == 8

  for _ in 0..50 {
    tree.press(records, :down)
    tree.press(records, :right)
  }

  expect tree.root == 1 and tree.twigs(records).size == 1
  for _ in 0..50 { tree.press(records, :left) }
  expect tree.root == 39
}

// What follows reads the records' own lists, and not the functions that draw a tree.

// A line of a tree. `depth` counts the generations from the root.
data Relative { plant: PlantId, role: Text, depth: Size }

fn relatives(records: Records, first: Relative) -> List<Relative> {
  var found: List<Relative> = [first]
  if first.depth < 3 and records.plants[first.plant].seed is some(id) {
    seed = records.seeds[id]
    for (plant, role) in [(seed.mother, "├─ mother"), (seed.father, "└─ father")] {
      found.append(relatives(records, Relative { plant, role, depth: first.depth + 1 }))
    }
  }

  found
}

fn expect_line(line: Str, records: Records, relative: Relative) {
  origin = match records.plants[relative.plant].seed {
    some(id) if relative.depth == 3 => "bred by {records.seeds[id].bird.title} →"
    some(id) => "bred by {records.seeds[id].bird.title}"
    none if records.plants[relative.plant].commission is some(number) => "commission {number}'s"
    none => "wild"
  }

  named = "{relative.role} {flower(records, relative.plant)} #{relative.plant + 1} {origin}"
  shown = columns_of(line, [2, 3, 7, 11][relative.depth], 66)
  expect shown.starts_with(relative.role) and words_of(shown) == named.trim()
}

fn story_of(records: Records, plant: PlantId) -> List<Text> {
  if records.plants[plant].commission is some(number) {
    return ["Plant #{plant + 1} grows next door, in the garden of commission {number}.", "", ""]
  }

  id = records.plants[plant].seed
    else return ["Plant #{plant + 1} came from the wild, so no bird had a part in it.", "", ""]

  seed = records.seeds[id]
  (pickup, delivery) = (records.visits[seed.pickup], records.visits[seed.delivery])
  father = "#{seed.father + 1} {flower(records, seed.father)}"
  mother = "#{seed.mother + 1} {flower(records, seed.mother)}"
  [
    "{pickup.bird.title} brought the parents of #{plant + 1} together in season {pickup.season}.",
    "Visit {seed.pickup + 1}, {pickup.hour.name}: took pollen from {father}",
    "Visit {seed.delivery + 1}, {delivery.hour.name}: brought it to {mother}",
  ]
}

// Opens a pot's tree, climbs about in it at random, and checks each screen. Returns the stories
// that were shown.
fn climb_tree(edit player: Player, pot: garden.Pot, edit rng: Rng) -> List<Text> {
  records = copy player.app.game.records
  var roots: List<PlantId> = [player.app.game.pots[pot]], selected = 0, stories = List<Text>()
  var keys = "{garden.pot_letter(pot)}t"
  for _ in 0..10 {
    screen = player.press(keys)
    lines = screen.lines()
    root = roots[roots.size - 1]
    family = relatives(records, Relative { plant: root, role: "", depth: 0 })
    expect lines[0].starts_with(" Family tree of plant #{root + 1} ")
    for index, line in lines[2..19] {
      expect line.starts_with("▸") == (index == selected)
      match family.get(index) {
        some(relative) => expect_line(line, records, relative)
        none => expect columns_of(line, 0, 66).is_blank()
      }
    }

    story = lines[19..22].map(words_of)
    expect story == story_of(records, family[selected].plant)
    stories.append(story)

    if records.plants[family[selected].plant].seed is some(id) {
      expect line_with(player.press("v"), "▸").starts_with("▸ {records.seeds[id].delivery + 1} ")
      _ = player.press(escape)
    }

    match rng.below(4) {
      0 if selected > 0 => {
        keys = right
        roots.push(family[selected].plant)
        selected = 0
      }
      1 if roots.size > 1 => {
        keys = left
        _ = roots.pop()
        selected = 0
      }
      else => {
        next = rng.below(family.size)
        keys = if next < selected {
          up.repeat(selected - next)
        } else {
          down.repeat(next - selected)
        }

        selected = next
      }
    }
  }

  _ = player.press(escape)
  stories
}

test "in any game, a tree's parents, birds, seasons and visits are the records'" (seed: Int) {
  var player = Player.new(seed), rng = random.new(seed)
  for _ in 0..6 { player.play_season(edit rng) }
  pot = rng.below(garden.pot_count)
  _ = climb_tree(edit player, pot, edit rng)
}

test "in any game with commissions, the trees are the records' too" (seed: Int) {
  var player = Player.new(seed), rng = random.new(seed)
  for _ in 0..4 {
    for _ in 0..rng.below(4) { player.meet_next() }
    player.play_season(edit rng)
  }

  pot = rng.below(garden.pot_count)
  _ = climb_tree(edit player, pot, edit rng)
}

test "the trees of a long game agree with the records for every bird, hour and season" {
  var player = Player.new(), rng = random.new(1), stories = List<Text>()
  for _ in 0..8 {
    player.play_season(edit rng)
    for pot in [0, 5, 10] { stories.append(climb_tree(edit player, pot, edit rng)) }
  }

  told = stories.join(" ")
  for season in 1..=8 { expect told.contains("in season {season}.") }
  for word in ["Ember", "Jade", "Needle", "morning", "noon", "evening", "the wild"] {
    expect told.contains(word)
  }
}

test "a tree still has room for the numbers of a very long game" {
  var player = Player.new(), rng = random.new(1)
  while player.app.game.records.plants.size < 1100 { player.play_season(edit rng) }
  for pot in [0, 5, 10] { _ = climb_tree(edit player, pot, edit rng) }
}
