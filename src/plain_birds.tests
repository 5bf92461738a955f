// A slow, plain version of the birds' rules, for tests to compare with the real one.
//
// It's written from README.md and NOTES.md, with its own numbers and sums. Don't have it call
// patches, rounds, pods, `roost_of` or the functions of birds, or a slip there would change both
// versions.
import random { Rng }
import ./birds { Bird, Hour }
import ./garden { Cell, Garden, Perch, Thing }
import ./genes { Kind }

pub data Scene { layout: Garden, blooms: [Kind; 12], hour: Hour }

// What one bird does in a round. A bird with no perch guards nothing.
pub data Outing { bird: Bird, perch: Perch?, guarded: List<Thing>, stops: List<Thing> }

// What a bird would guard from a perch, and what that would bring it and cost it.
pub data Offer { perch: Perch, things: List<Thing>, nectar: Int, cost: Int }

// Scatters everything over some of the garden's columns. The fewer those are, the more the patches
// overlap.
pub fn draw_scene(edit rng: Rng) -> Scene {
  columns = 3 + rng.below(garden.width - 2)
  first = rng.below(garden.width - columns + 1)
  var cells = garden.all_cells().filter(cell => first <= cell.column < first + columns)
  rng.shuffle(edit cells)

  var layout = Garden.new(), blooms = [genes.Wild.scarlet.kind; 12]
  for index, thing in garden.all_things() { layout.move(thing, cells[index]) }
  for edit kind in blooms { kind.tube = rng.below(3) }
  Scene { layout, blooms, hour: Hour.all[rng.below(3)] }
}

// In the order that settles a tie.
fn pots_and_feeders() -> List<Thing> {
  List.filled_by(12, pot => Thing.pot(pot)) + [Thing.feeder(0), Thing.feeder(1)]
}

fn gap_of(bird: Bird) -> Cell {
  match bird {
    :ember => Cell { column: 0, row: 0 }
    :jade => Cell { column: 12, row: 0 }
    :needle => Cell { column: 6, row: 7 }
  }
}

// This is 0 for a flower that doesn't fit the bird's bill.
fn Scene.nectar(self, bird: Bird, thing: Thing) -> Int {
  :pot(pot) = thing else return [12, 10, 8][Int(@hour)]
  tube = @blooms[pot].tube
  if (bird, tube) is (:ember, 2) | (:needle, 0) { 0 } else { [6, 5, 3][Int(@hour)] + tube }
}

// The columns and the rows between a cell and a thing.
fn Scene.apart(self, from: Cell, thing: Thing) -> (Int, Int) {
  to = @layout.cell_of(thing)
  ((from.column - to.column).abs(), (from.row - to.row).abs())
}

// Lists what each perch that a bird may take has for it, once the birds ahead of it have chosen.
pub fn Scene.offers(self, bird: Bird, ahead: [Outing]) -> List<Offer> {
  var offers = List<Offer>()
  own = @layout.ribbons.find_where(ribbon => ribbon == bird)
  for perch in 0..3 {
    if own is some(tied) and perch != tied { continue }
    if @layout.ribbons[perch] is some(owner) and owner != bird { continue }
    if ahead.any(outing => outing.perch == perch) { continue }

    var things = List<Thing>(), steps = 2
    for thing in pots_and_feeders() {
      (columns, rows) = @apart(@layout.cell_of(:perch(perch)), thing)
      if columns > 2 or rows > 2 or ahead.any(outing => outing.guarded.has(thing)) { continue }
      things.push(thing)
      steps += max(columns, rows)
    }

    nectar = things.sum(thing => @nectar(bird, thing))
    offers.push(Offer { perch, things, nectar, cost: steps * [2, 3, 4][Int(bird)] })
  }

  offers
}

// Lists what a bird could drink near a perch, guarded or not.
pub fn Scene.drinks_near(self, bird: Bird, perch: Perch) -> List<Thing> {
  pots_and_feeders().filter(thing => {
    (columns, rows) = @apart(@layout.cell_of(:perch(perch)), thing)
    columns <= 2 and rows <= 2 and @nectar(bird, thing) > 0
  })
}

// The lower perch wins a tie.
pub fn best_of(offers: [Offer]) -> Offer? {
  offers.sorted_by(offer => (offer.cost - offer.nectar, offer.perch)).first()
}

fn Scene.route(self, bird: Bird, start: Cell, things: [Thing]) -> List<Thing> {
  var stops = List<Thing>(), here = start
  loop {
    left = things.filter(thing => @nectar(bird, thing) > 0 and not stops.has(thing))
    nearest_first = left.sorted_by(thing => {
      (columns, rows) = @apart(here, thing)
      columns * columns + rows * rows
    })

    next = nearest_first.first() else return stops
    stops.push(next)
    here = @layout.cell_of(next)
  }
}

// Returns each bird's outing, in pecking order.
pub fn Scene.outings(self) -> List<Outing> {
  var outings = List<Outing>()
  for bird in [Bird.ember, :jade, :needle] {
    if best_of(@offers(bird, outings)) is some(offer) and offer.nectar >= offer.cost {
      stops = @route(bird, @layout.cell_of(:perch(offer.perch)), offer.things)
      outings.push(Outing { bird, perch: offer.perch, guarded: offer.things, stops })
    } else {
      outings.push(Outing { bird, perch: none, guarded: [], stops: [] })
    }
  }

  var taken = outings.flat_map(outing => outing.guarded)
  for edit outing in outings {
    if outing.perch is not none { continue }
    neglected = pots_and_feeders().filter(thing => not taken.has(thing))
    outing.stops = @route(outing.bird, gap_of(outing.bird), neglected)
    outing.stops.truncate(3)
    taken.extend(outing.stops)
  }

  outings
}

// Lists each of the day's seeds, as its lower pot, its higher pot and its bird.
pub fn seeds_of(layout: Garden, blooms: [Kind; 12]) -> List<(Int, Int, Bird)> {
  outings =
    [Hour.morning, :noon, :evening].flat_map(hour => Scene { layout, blooms, hour }.outings())
  var seeds = List<(Int, Int, Bird)>()
  for bird in [Bird.ember, :jade, :needle] {
    pots = outings
      .filter(outing => outing.bird == bird)
      .flat_map(outing => outing.stops)
      .filter_map(thing => if thing is :pot(pot) { Int(pot) } else { none })
    for at in 1..pots.size {
      (from, to) = (pots[at - 1], pots[at])
      if from != to { seeds.push((min(from, to), max(from, to), bird)) }
    }
  }

  seeds
}
