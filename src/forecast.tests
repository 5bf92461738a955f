import random
import ./game { Game }
import ./plain_birds { Outing, Scene, draw_scene }
import ./player { Player, down, left, perch_for_jade, right, screen_after, up }
import ./reading { bird_lines, columns_of, frame_of, line_of, words_of }
import ./records { PlantId }

test "a defender's line has its stops, and the sums that keep it there" {
  expect line_of(screen_after(""), :ember)
    == "Ember ■■■ defends ╩→A→B→C→D perch 1 pays: nectar 36 ≥ chasing 14"
}

test "a wanderer's line has its circuit, and the patch that came nearest to paying" {
  expect line_of(screen_after(""), :jade)
    == "Jade ○○○ circuit F→E→H perch 2 won't pay: nectar 24 < chasing 27"
  expect bird_lines(screen_after(""))[1].starts_with(" Jade   ○○○ circuit")
}

test "the forecast follows what's being carried, and the hour" {
  carry_feeder_away = "\t\t\t\t {right}{right}{right}"
  expect line_of(screen_after(carry_feeder_away), :ember).contains("nectar 24 ≥ chasing 12")
  expect line_of(screen_after("{carry_feeder_away}3"), :ember).contains("nectar 12 ≥ chasing 12")
}

// From a pot, this moves perch 2 seven cells left, beside perch 1.
const perch_2_beside_1: Text = "a\t\t {left.repeat(7)} "

test "a bird whose ribbon's perch has been stripped by another's patch is told whose" {
  keys = "{perch_for_jade}{perch_2_beside_1}"
  for hour in ["1", "2"] {
    expect line_of(screen_after(keys + hour), :ember).contains("perch 2 pays")
    expect line_of(screen_after(keys + hour), :jade).ends_with(" Ember guards what's near perch 1")
    expect line_of(screen_after(keys + hour), :needle)
      .ends_with(" nothing to drink near a free perch")
  }

  expect line_of(screen_after(keys + "3"), :jade).ends_with(" perch 1 pays: nectar 22 ≥ chasing 21")
  expect line_of(screen_after(keys + "3"), :needle).ends_with(" Jade guards what's near perch 2")
  expect screen_after(keys).contains("Today's seeds: 22")
}

test "a bird with no ribbon is told who guards a free perch's nectar, at home or next door" {
  place = each("", "n")
  expect line_of(screen_after(place), :needle).ends_with(" nothing to drink near a free perch")
  screen = screen_after("{place}{perch_2_beside_1}{each("1", "2", "3")}")
  expect line_of(screen, each(Bird.jade, :needle)).ends_with(" Ember guards what's near perch 2")
}

test "two birds that guard what's near a perch are both named" {
  keys = "\t\t {left}{left} \t {right.repeat(3)}{up.repeat(4)} "
  expect line_of(screen_after(keys + each("1", "2")), :needle)
    .ends_with(" Ember and Jade guard what's near perch 3")
  expect line_of(screen_after(keys + "3"), :needle)
    .ends_with(" perch 3 won't pay: nectar 8 < chasing 16")
  expect screen_after(keys).contains("Today's seeds: 26")
}

test "routes are drawn on the lawn" {
  var player = Player.new()
  expect player.press("").chars.any(char => char is '⠁'..='⣿')
}

// Why no perch that's open to a bird has anything left for it.
fn plain_reason(scene: Scene, bird: Bird, ahead: [Outing]) -> Text {
  for offer in scene.offers(bird, ahead) {
    drinks = scene.drinks_near(bird, offer.perch)
    match ahead.filter(outing => outing.guarded.any(thing => drinks.has(thing))) {
      [only] => return "{only.bird.title} guards what's near perch {offer.perch + 1}"
      [_, _] => return "Ember and Jade guard what's near perch {offer.perch + 1}"
      else => {}
    }
  }

  place = if scene.layout.ribbons.has(bird) { "its ribbon's perch" } else { "a free perch" }
  "nothing to drink near {place}"
}

// A bird's line, as the plain rules have it.
fn plain_line(scene: Scene, bird: Bird) -> Text {
  turn = Int(bird)
  marks = Hour.all.map(hour => if Scene { ..scene, hour }.outings()[turn].perch is none {
    "○"
  } else {
    "■"
  })

  outings = scene.outings()
  stops = outings[turn].stops.map(thing => if thing is :pot(pot) {
    "{garden.pot_letter(pot)}"
  } else {
    "╩"
  })

  route = match stops.size {
    0 => "finds nothing"
    1..=8 => stops.join("→")
    else => stops[..8].join("→") + "…"
  }

  start = "{bird.title} {marks.join("")}"
  offers = scene.offers(bird, outings[..turn]).filter(offer => offer.nectar > 0)
  best = plain_birds.best_of(offers)
    else return "{start} circuit {route} {plain_reason(scene, bird, outings[..turn])}"
  perch = "perch {best.perch + 1}"
  if outings[turn].perch is none {
    "{start} circuit {route} {perch} won't pay: nectar {best.nectar} < chasing {best.cost}"
  } else {
    "{start} defends {route} {perch} pays: nectar {best.nectar} ≥ chasing {best.cost}"
  }
}

// A screen that has only the birds' lines.
fn forecast_of(scene: Scene) -> Text {
  var page = Sheet.new()
  day = rounds.plan_day(scene.layout, scene.blooms)
  paint_birds(edit page, scene.layout, scene.blooms, day, scene.hour)
  frame_of(page).text()
}

test "in any garden, a bird is said to have nothing to drink only if there's none at all" {
  var rng = random.new(1), reasons = Set<Text>()
  for _ in 0..2000 {
    var scene = draw_scene(edit rng)
    for _ in 0..rng.below(4) { scene.layout.change_ribbon(rng.below(3)) }
    screen = forecast_of(scene)
    for turn, bird in Bird.all {
      line = line_of(screen, bird)
      if line.contains("nothing to drink") {
        open = scene.offers(bird, scene.outings()[..turn])
        expect open.all(offer => scene.drinks_near(bird, offer.perch).is_empty())
      }

      expect line == plain_line(scene, bird)
      if not line.contains("nectar") {
        reasons.add(plain_reason(scene, bird, scene.outings()[..turn]))
      }
    }
  }

  // Ember, Jade and both have guarded each perch, and there's been nothing with a ribbon or
  // without.
  expect reasons.size == 11
}

fn letter_of(game: Game, plant: PlantId) -> Text {
  "{garden.pot_letter(game.pots.find(plant) else panic("plant {plant} isn't in a pot"))}"
}

// Reads each hour's forecast, lets the birds fly, and compares it with the recorded visits.
fn expect_flight_as_forecast(edit player: Player) {
  screens = ["1", "2", "3"].map(key => player.press(key))
  if not screens[0].contains("Enter fly") { _ = player.press(" ") }
  _ = player.press("\r")

  game = player.app.game
  for hour in Hour.all {
    for bird in Bird.all {
      line = bird_lines(screens[Int(hour)])[Int(bird)]
      expect words_of(line)
        == plain_line(Scene { layout: game.layout, blooms: game.blooms(), hour }, bird)

      promised =
        columns_of(line, 20, 36).chars.filter(char => char is 'A'..='L').map(char => "{char}")
      visited = game.records.visits
        .filter(visit => visit.season == game.season and visit.hour == hour and visit.bird == bird)
        .map(visit => letter_of(game, visit.plant))
      expect promised
        == if line.contains("…") { visited.first_items(promised.size) } else { visited[..] }
    }
  }
}

test "in any game, the birds make the visits that the screen forecast" (
  seed: Int,
  is_carrying: Bool,
) {
  var rng = random.new(seed)
  var player = Player.in_drawn_season(seed, edit rng)
  player.maybe_tie_ribbons(edit rng)
  player.rearrange(edit rng)
  if is_carrying {
    _ = player.press("a {garden.pot_letter(rng.below(pot_count))}{right}")
  }

  expect_flight_as_forecast(edit player)
}

test "a crowded patch shows its first eight stops" {
  var player = Player.new()
  screen = player.press("e a{down} f b{down} g d{right} h a{up} ")
  expect line_of(screen, :ember).contains("…")
  expect_flight_as_forecast(edit player)
}
