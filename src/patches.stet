// Whether a patch is worth defending.
//
// A patch is whatever stands near a perch. Its owner has to chase off the other two birds, a step
// each, and a stranger from every pot and feeder, as many steps as that is from the perch. So a
// tight, rich patch pays, and a sprawling one doesn't.
import ./birds { Bird, Hour }
import ./garden { Cell, Garden, Perch, Source }

// How many steps from its perch a patch extends.
pub const reach = 2
const rival_count = 2

pub data Patch { perch: Perch, center: Cell, sources: List<Source> }

pub fn patch_at(layout: Garden, perch: Perch, unguarded: [Source]) -> Patch {
  center = layout.cell_of(:perch(perch))
  Patch {
    perch,
    center,
    sources: unguarded.filter(source => center.steps_to(source.cell) <= reach),
  }
}

pub fn Patch.nectar(self, bird: Bird, hour: Hour) -> Int {
  @sources.sum(source => if bird.can_drink(source.food) { source.food.nectar(hour) } else { 0 })
}

pub fn Patch.intruders(self) -> Int { rival_count + @sources.size }

pub fn Patch.cost(self, bird: Bird) -> Int {
  bird.effort * (rival_count + @sources.sum(source => @center.steps_to(source.cell)))
}

pub fn Patch.surplus(self, bird: Bird, hour: Hour) -> Int { @nectar(bird, hour) - @cost(bird) }

// What a bird would have left if it defended these sources from a perch at `center`. This does its
// own sums, so that it checks those above.
pub spec fn gain(center: Cell, sources: [Source], bird: Bird, hour: Hour) -> Int {
  drunk = sources.sum(source => {
    if bird.can_drink(source.food) { source.food.nectar(hour) } else { 0 }
  })

  steps = 2 + sources.sum(source => center.steps_to(source.cell))
  drunk - bird.effort * steps
}

// The rule that claims hold the birds to.
pub spec fn repays(patch: Patch, bird: Bird, hour: Hour) -> Bool {
  gain(patch.center, patch.sources, bird, hour) >= 0
}

// Returns the patch on offer that leaves the bird best off, even at a loss. The first wins a tie.
pub fn best_patch(bird: Bird, hour: Hour, offered: [Patch]) -> Patch? {
  offered.min_by(patch => -patch.surplus(bird, hour))
}

// Returns the patch that the bird defends in this round, or none if it would rather fly a circuit.
pub fn choose(bird: Bird, hour: Hour, offered: [Patch]) -> Patch? {
  claim if result is some(patch) { offered.has(patch) and repays(patch, bird, hour) }
  claim if result is some(patch) {
    every other in offered {
      gain(other.center, other.sources, bird, hour) <= gain(patch.center, patch.sources, bird, hour)
    }
  }

  claim if result is none {
    every patch in offered { not repays(patch, bird, hour) }
  }

  // No bird goes hungry to guard flowers that it can't drink from.
  claim if result is some(patch) {
    any source in patch.sources { bird.can_drink(source.food) }
  }

  best = try best_patch(bird, hour, offered)
  if best.surplus(bird, hour) >= 0 { best } else { none }
}
