import random
import ./garden { Thing }
import ./genes { Wild }
import ./plain_birds { Offer, Outing, Scene, draw_scene }

const scarlet = Wild.scarlet.kind
const white = Wild.white.kind

// Pots A and B stand alone by perch 1 in the top left corner. The other pots and the feeders are
// far off, as are the other perches.
fn corner_garden() -> Garden {
  var layout = Garden.new()
  for pot in 2..pot_count { layout.move(:pot(pot), Cell { column: pot + 1, row: 7 }) }
  layout.move(:feeder(0), Cell { column: 0, row: 7 })
  layout.move(:feeder(1), Cell { column: 1, row: 7 })
  layout.move(:perch(1), Cell { column: 7, row: 0 })
  layout.move(:perch(2), Cell { column: 12, row: 0 })
  layout
}

fn things(flight: Flight) -> List<Thing> { flight.stops.map(stop => stop.thing) }

test "Ember gives up his patch in the evening, and flies a circuit" {
  day = plan_day(corner_garden(), [scarlet; pot_count])
  expect day.map(round => round.flight_of(:ember).patch is not none) == [true, true, false]
  expect things(day[0].flight_of(:ember)) == [:pot(0), :pot(1)]
  expect things(day[2].flight_of(:ember)) == [:pot(0), :pot(1), :pot(2)]
}

test "a circuit goes from the bird's roost to the nearest neglected blooms" {
  round = plan(corner_garden(), [Kind { ..scarlet, tube: 1 }; pot_count], :morning)
  expect things(round.flight_of(:jade)) == [:pot(11), :pot(10), :pot(9)]
  expect things(round.flight_of(:needle)) == [:pot(5), :pot(4), :pot(3)]
}

test "the nearest stop is measured in a straight line, and not in steps" {
  // Both pots are one step from the perch, but A's step is a diagonal one.
  var layout = corner_garden()
  layout.move(:pot(1), Cell { column: 3, row: 2 })
  round = plan(layout, [scarlet; pot_count], :morning)
  expect things(round.flight_of(:ember)) == [:pot(1), :pot(0)]
}

test "of stops that are equally near, the earlier letter comes first, and a feeder last" {
  var layout = corner_garden()
  layout.move(:feeder(0), Cell { column: 1, row: 3 })
  round = plan(layout, [scarlet; pot_count], :morning)
  expect things(round.flight_of(:ember)) == [:pot(0), :pot(1), :feeder(0)]
}

test "Ember hoards long flowers that he can't drink from, until a richer patch lures him off" {
  var layout = corner_garden()
  layout.move(:feeder(0), Cell { column: 2, row: 1 })
  hoarded = plan(layout, [white; pot_count], :morning).flight_of(:ember)
  expect hoarded.patch?.sources.size == 3 and things(hoarded) == [:feeder(0)]

  layout.move(:feeder(1), Cell { column: 7, row: 1 })
  lured = plan(layout, [white; pot_count], :morning)
  expect lured.flight_of(:ember).patch?.perch == 1
  expect things(lured.flight_of(:jade)) == [:feeder(0), :pot(0), :pot(1)]
}

test "pollen is carried past a feeder and into the next round" {
  var layout = corner_garden()
  layout.move(:feeder(0), Cell { column: 2, row: 1 })
  by_ember = crosses(plan_day(layout, [scarlet; pot_count])).filter(cross => cross.bird == :ember)
  expect by_ember.map(cross => (cross.father, cross.mother))
    == [(0, 1), (1, 0), (0, 1), (1, 0), (0, 1)]
}

test "a flower that's visited twice running sets no seed with itself" {
  var layout = corner_garden()
  layout.move(:feeder(0), Cell { column: 2, row: 1 })
  layout.move(:pot(1), Cell { column: 2, row: 7 })
  expect not crosses(plan_day(layout, [scarlet; pot_count])).any(cross => cross.bird == :ember)
}

// This works from the garden itself, and not from the patch that the bird was offered.
test "in any garden, a defended patch is all that's free near its perch, and it pays" (
  moves: List<(Thing, Cell)>,
  ribbon_changes: List<Perch>,
  blooms: [Kind; pot_count],
  hour: Hour,
) {
  var layout = Garden.new(), guarded = Set<Thing>(), drunk = Set<Thing>(), perches = Set<Int>()
  for (thing, cell) in moves { layout.move(thing, cell) }
  for perch in ribbon_changes { layout.change_ribbon(perch) }
  round = plan(layout, blooms, hour)
  expect round.flights.size == 3
  for bird in Bird.all {
    flight = round.flight_of(bird)
    for stop in flight.stops { expect drunk.add(stop.thing) }
    offer = round.best_offer(layout, blooms, bird)
    patch = flight.patch else {
      if offer is some(refused) { expect refused.surplus(bird, hour) < 0 }
      continue
    }

    expect offer == patch
    expect perches.add(patch.perch)

    perch = layout.cell_of(:perch(patch.perch))
    var nectar = 0, steps = 2, size = 0
    for thing in garden.all_things() {
      cell = layout.cell_of(thing)
      away = max((cell.column - perch.column).abs(), (cell.row - perch.row).abs())
      if thing is :perch(_) or away > 2 or not guarded.add(thing) { continue }
      steps += away
      size += 1
      if not things(flight).has(thing) { continue }
      nectar += if thing is :pot(pot) {
        [6, 5, 3][Int(hour)] + blooms[pot].tube
      } else {
        [12, 10, 8][Int(hour)]
      }
    }

    expect size == patch.sources.size and nectar == patch.nectar(bird, hour)
    expect nectar >= steps * [2, 3, 4][Int(bird)]
  }
}

test "a bird defends whichever perch is beside the flowers" {
  perch: garden.Perch = each(0..3)
  var layout = corner_garden()
  layout.move(:perch(perch), layout.cell_of(:perch(0)))
  expect plan(layout, [scarlet; pot_count], :morning).flight_of(:ember).patch?.perch == perch
}

fn things_in(patch: Patch) -> List<Thing> { patch.sources.map(source => source.thing) }

fn outing_of(flight: Flight) -> Outing {
  guarded = flight.patch.map(things_in) else []
  Outing { bird: flight.bird, perch: flight.patch?.perch, guarded, stops: things(flight) }
}

fn expect_plain_round(scene: Scene) {
  round = plan_day(scene.layout, scene.blooms)[Int(scene.hour)]
  outings = scene.outings()
  expect round.flights.map(outing_of).sorted_by(outing => Int(outing.bird)) == outings

  for turn, bird in Bird.all {
    offers = scene.offers(bird, outings[..turn]).filter(offer => offer.nectar > 0)
    shown = round.best_offer(scene.layout, scene.blooms, bird).map(patch => Offer {
      perch: patch.perch,
      things: things_in(patch),
      nectar: patch.nectar(bird, scene.hour),
      cost: patch.cost(bird),
    })

    expect shown == plain_birds.best_of(offers)
  }
}

test "in any garden, the birds and their best offers are those of the plain rules" (seed: Int) {
  var rng = random.new(seed)
  expect_plain_round(draw_scene(edit rng))
}

test "the plain rules are followed with each bird on each perch, and with 0 to 3 defenders" {
  var rng = random.new(1), held = Set<(Bird, Int)>(), defender_counts = Set<Int>()
  for _ in 0..3000 {
    scene = draw_scene(edit rng)
    expect_plain_round(scene)
    defenders = scene.outings().filter_map(outing => (outing.bird, Int(try outing.perch)))
    held.extend(defenders)
    defender_counts.add(defenders.size)
  }

  expect held.size == 9 and defender_counts.size == 4
}

test "the plain rules are followed with the ribbons tied in each of the 34 ways" {
  var rng = random.new(1), ways = Set<[Bird?; 3]>(), held = Set<(Bird, Int, Bool)>()
  for _ in 0..3000 {
    var scene = draw_scene(edit rng)
    for _ in 0..rng.below(12) { scene.layout.change_ribbon(rng.below(3)) }
    expect_plain_round(scene)
    ways.add(scene.layout.ribbons)
    for outing in scene.outings() {
      perch = scene.layout.ribbons.find(outing.bird) else continue
      held.add((outing.bird, perch, outing.perch is not none))
    }
  }

  // Each bird has both defended and given up its ribbon's perch, whichever that was.
  expect ways.size == 34 and held.size == 18
}

test "a bird gives up its ribbon's perch when that stops paying, and takes no other" {
  var layout = corner_garden()
  layout.move(:feeder(1), Cell { column: 7, row: 1 })
  expect plan(layout, [scarlet; pot_count], :evening).flight_of(:ember).patch?.perch == 1

  layout.change_ribbon(0)
  day = plan_day(layout, [scarlet; pot_count])
  expect day.map(round => round.flight_of(:ember).patch?.perch) == [0, 0, none]
  expect things(day[2].flight_of(:ember)) == [:pot(0), :pot(1), :feeder(1)]
}

test "a ribbon keeps the others off a perch that its own bird can't use" {
  var layout = corner_garden()
  for _ in 0..3 { layout.change_ribbon(0) }
  expect plan(layout, [scarlet; pot_count], :morning).flights.all(flight => flight.patch is none)
}

test "an earlier bird's patch still takes the flowers near a ribbon's perch" {
  var layout = corner_garden()
  layout.move(:perch(1), Cell { column: 2, row: 0 })
  for _ in 0..2 { layout.change_ribbon(0) }
  round = plan(layout, [scarlet; pot_count], :morning)
  expect round.flight_of(:ember).patch?.perch == 1 and round.flight_of(:jade).patch is none
}
