// Where each bird goes in a day. There's no chance in it, so the screen can show it beforehand.
import ./birds { Bird, Hour }
import ./garden { Cell, Garden, Perch, Pot, Source, feeder_count, perch_count, pot_count }
import ./genes { Kind }
import ./patches { Patch, gain, repays }

// The most stops that a bird with no patch makes in one round.
pub const circuit_length = 3

// One bird's part in a round. If it has no patch, its stops are a circuit.
pub data Flight { bird: Bird, patch: Patch?, stops: List<Source> }

pub data Round { hour: Hour, flights: List<Flight> }

// A delivery of pollen from one pot to another, which sets a seed.
pub data Cross { mother: Pot, father: Pot, bird: Bird }

pub fn sources(layout: Garden, blooms: [Kind; pot_count]) -> List<Source> {
  // It has each pot and each feeder once, where that stands and with what it holds.
  claim result.size == pot_count + feeder_count
  claim every index, source in result {
    source.cell == layout.cell_of(source.thing) and match source.thing {
      :pot(pot) => index == pot and source.food == :bloom(blooms[pot].length())
      :feeder(feeder) => index == pot_count + feeder and source.food == :syrup
      :perch(_) => false
    }
  }

  var found = List<Source>()
  for pot, kind in blooms {
    found.push(Source {
      thing: :pot(pot),
      cell: layout.cell_of(:pot(pot)),
      food: :bloom(kind.length()),
    })
  }

  for feeder in 0..feeder_count {
    found.push(Source {
      thing: :feeder(feeder),
      cell: layout.cell_of(:feeder(feeder)),
      food: :syrup,
    })
  }

  found
}

// Hops from each stop to the nearest that the bird can drink from and hasn't been to.
fn tour(bird: Bird, start: Cell, within_reach: [Source], max_stops: Size) -> List<Source> {
  claim every stop in result { within_reach.has(stop) and bird.can_drink(stop.food) }

  var left = within_reach.filter(source => bird.can_drink(source.food))
  var stops = List<Source>(), here = start
  while stops.size < max_stops {
    nearest = left.find_min_by(source => here.squared_distance(source.cell)) else break
    here = left[nearest].cell
    stops.push(left.remove(nearest))
  }

  stops
}

// What stands within two steps of a cell, and isn't in the patch of a bird that's ahead.
spec fn unguarded_near(center: Cell, all: [Source], ahead: [Flight]) -> [Source] {
  all
    .filter(source => not any flight in ahead {
      flight.patch is some(patch) and patch.sources.has(source)
    })
    .filter(source => center.steps_to(source.cell) <= 2)
}

// No bird that's ahead has taken the perch. It has this bird's ribbon, or else neither the perch
// nor the bird has one.
spec fn is_free(perch: Perch, bird: Bird, layout: Garden, ahead: [Flight]) -> Bool {
  (not any flight in ahead { flight.patch is some(patch) and patch.perch == perch })
    and match layout.ribbons[perch] {
      some(owner) => owner == bird
      none => every other in 0..perch_count { layout.ribbons[other] != bird }
    }
}

// The patch is around a free perch, and is exactly what stands unguarded there.
spec fn is_real(patch: Patch, bird: Bird, layout: Garden, all: [Source], ahead: [Flight]) -> Bool {
  is_free(patch.perch, bird, layout, ahead)
    and patch.center == layout.cell_of(:perch(patch.perch))
    and patch.sources == unguarded_near(patch.center, all, ahead)
}

// The patches that a bird could still take, given the ribbons and those ahead of it in the pecking
// order.
fn patches_left(bird: Bird, layout: Garden, all: [Source], ahead: [Flight]) -> List<Patch> {
  claim every patch in result { is_real(patch, bird, layout, all, ahead) }
  claim every perch in 0..perch_count {
    if is_free(perch, bird, layout, ahead) {
      any patch in result { patch.perch == perch }
    }
  }

  unguarded = all.filter(source => not ahead.any(flight => flight.guards(source)))
  var offered = List<Patch>()
  for perch in 0..perch_count {
    invariant every patch in offered { is_real(patch, bird, layout, all, ahead) }

    if layout.allows(bird, perch) and not ahead.any(flight => flight.patch?.perch == perch) {
      offered.push(patches.patch_at(layout, perch, unguarded))
    }
  }

  offered
}

pub fn Flight.guards(self, source: Source) -> Bool {
  @patch is some(patch) and patch.sources.has(source)
}

spec fn stop_only_at(all: [Source], flights: [Flight]) -> Bool {
  every flight in flights {
    every stop in flight.stops { all.has(stop) }
  }
}

// This doesn't call `guards`, so that a slip there can't change the rule as well.
spec fn keep_out_of_each_others_patches(flights: [Flight]) -> Bool {
  every i, flight in flights {
    every j, other in flights {
      if i != j and other.patch is some(patch) {
        every stop in flight.stops { not patch.sources.has(stop) }
      }
    }
  }
}

// No bird takes a perch that has another's ribbon, and one with a ribbon takes no other perch.
spec fn respect_ribbons(flights: [Flight], layout: Garden) -> Bool {
  every flight in flights {
    every perch in 0..perch_count {
      if flight.patch is some(patch) and layout.ribbons[perch] is some(owner) {
        (patch.perch == perch) == (flight.bird == owner)
      }
    }
  }
}

// The flights of the defenders that come before this bird in the pecking order.
spec fn ahead_of(bird: Bird, flights: [Flight]) -> [Flight] {
  flights.filter(flight => Int(flight.bird) < Int(bird) and flight.patch is not none)
}

// A bird takes a real patch that pays, and no free perch would leave it more. It takes none only if
// no free perch would pay.
spec fn is_best_choice(
  choice: Patch?,
  bird: Bird,
  hour: Hour,
  layout: Garden,
  all: [Source],
  ahead: [Flight],
) -> Bool {
  opaque
  if choice is some(patch)
      and not (is_real(patch, bird, layout, all, ahead) and repays(patch, bird, hour)) {
    return false
  }

  every perch: Perch {
    center = layout.cell_of(:perch(perch))
    there = gain(center, unguarded_near(center, all, ahead), bird, hour)
    if is_free(perch, bird, layout, ahead) {
      match choice {
        some(patch) => there <= gain(patch.center, patch.sources, bird, hour)
        none => there < 0
      }
    }
  }
}

spec fn all_choose_best(flights: [Flight], hour: Hour, layout: Garden, all: [Source]) -> Bool {
  every flight in flights {
    is_best_choice(flight.patch, flight.bird, hour, layout, all, ahead_of(flight.bird, flights))
  }
}

fn pick_patch(bird: Bird, hour: Hour, layout: Garden, all: [Source], ahead: [Flight]) -> Patch? {
  claim is_best_choice(result, bird, hour, layout, all, ahead)
  claim if result is some(patch) {
    every source in patch.sources { all.has(source) }
  }

  patches.choose(bird, hour, patches_left(bird, layout, all, ahead))
}

// A bird with a ribbon defends that perch just when what's left there pays.
pub proof fn ribbon_is_followed(
  layout: Garden,
  blooms: [Kind; pot_count],
  hour: Hour,
  perch: Perch,
) {
  spec flights = plan(layout, blooms, hour).flights
  spec center = layout.cell_of(:perch(perch))
  claim every flight in flights {
    left = unguarded_near(center, sources(layout, blooms), ahead_of(flight.bird, flights))
    if layout.ribbons[perch] == flight.bird {
      (flight.patch?.perch == perch) == (gain(center, left, flight.bird, hour) >= 0)
    }
  }

  // No earlier bird can have taken the perch.
  prove every flight in flights {
    if layout.ribbons[perch] == flight.bird {
      is_free(perch, flight.bird, layout, ahead_of(flight.bird, flights))
    }
  }
}

// Plans one round. The birds pick patches in pecking order, and then those that have none slip
// along circuits of whatever is neither guarded nor already drunk.
pub fn plan(layout: Garden, blooms: [Kind; pot_count], hour: Hour) -> Round {
  claim result.hour == hour
  claim every flight in result.flights {
    if flight.patch is some(patch) { repays(patch, flight.bird, hour) }
  }

  // Every bird flies once, and its choice is judged by what really stands in the garden.
  claim every bird: Bird { result.flights.count(flight => flight.bird == bird) == 1 }
  claim all_choose_best(result.flights, hour, layout, sources(layout, blooms))
  claim respect_ribbons(result.flights, layout)

  // Each stop is a real pot or feeder, so the claims below are about the flower that's there.
  claim stop_only_at(sources(layout, blooms), result.flights)
  claim keep_out_of_each_others_patches(result.flights)
  claim every flight in result.flights {
    every stop in flight.stops { flight.bird.can_drink(stop.food) }
  }

  all = sources(layout, blooms)
  var flights = List<Flight>(), wanderers = List<Bird>()
  for turn, bird in Bird.all {
    invariant every flight in flights { Int(flight.bird) < turn and flight.patch is not none }
    invariant every other in wanderers { Int(other) < turn }
    invariant every other: Bird {
      flights.count(flight => flight.bird == other) + wanderers.count_of(other)
        == if Int(other) < turn { 1 } else { 0 }
    }

    invariant keep_out_of_each_others_patches(flights)
    invariant all_choose_best(flights, hour, layout, all)

    invariant every flight in flights {
      every stop in flight.stops { flight.guards(stop) }
    }

    prove ahead_of(bird, flights) == flights
    if pick_patch(bird, hour, layout, all, flights) is some(patch) {
      stops = tour(bird, patch.center, patch.sources, patch.sources.size)
      flights.push(Flight { bird, patch, stops })
    } else {
      wanderers.push(bird)
    }
  }

  for turn, bird in wanderers {
    invariant every other: Bird {
      flights.count(flight => flight.bird == other) + wanderers[turn..].count_of(other) == 1
    }

    // A circuit guards nothing, so adding one leaves every bird's choice as good as it was.
    invariant all_choose_best(flights, hour, layout, all)
    invariant every other in wanderers {
      is_best_choice(none, other, hour, layout, all, ahead_of(other, flights))
    }

    neglected = all.filter(source => {
      not flights.any(flight => flight.guards(source) or flight.stops.has(source))
    })

    flights.push(Flight {
      bird,
      patch: none,
      stops: tour(bird, garden.roost_of(bird), neglected, circuit_length),
    })
  }

  Round { hour, flights }
}

pub fn plan_day(layout: Garden, blooms: [Kind; pot_count]) -> List<Round> {
  claim result.size == 3
  claim every hour: Hour { result[Int(hour)] == plan(layout, blooms, hour) }

  Hour.all.map(hour => plan(layout, blooms, hour))
}

pub fn Round.flight_of(self, bird: Bird) -> Flight {
  @flights.first_where(flight => flight.bird == bird) else panic("every bird flies in every round")
}

fn Round.flights_before(self, bird: Bird) -> List<Flight> {
  @flights.filter(flight => Int(flight.bird) < Int(bird))
}

// Returns the best patch that was left when it was this bird's turn, whether or not it took it.
// A patch that has nothing for it to drink doesn't count.
pub fn Round.best_offer(self, layout: Garden, blooms: [Kind; pot_count], bird: Bird) -> Patch? {
  offered = patches_left(bird, layout, sources(layout, blooms), @flights_before(bird))
  patches.best_patch(bird, @hour, offered.filter(patch => patch.nectar(bird, @hour) > 0))
}

// A perch near which there's something that a bird could drink, and the earlier birds who guard any
// of that, in pecking order.
pub data PerchGuards { perch: Perch, guards: List<Bird> }

// Looks at the perches that were open to a bird, lowest first, for anything that it could drink,
// guarded or not.
pub fn Round.first_perch_with_nectar(
  self,
  layout: Garden,
  blooms: [Kind; pot_count],
  bird: Bird,
) -> PerchGuards? {
  claim if result is none {
    every perch in 0..perch_count {
      if is_free(perch, bird, layout, ahead_of(bird, @flights)) {
        every source in sources(layout, blooms) {
          layout.cell_of(:perch(perch)).steps_to(source.cell) > 2 or not bird.can_drink(source.food)
        }
      }
    }
  }

  (all, ahead) = (sources(layout, blooms), @flights_before(bird))
  drinks = all.filter(source => bird.can_drink(source.food))
  for open in patches_left(bird, layout, all, ahead) {
    near = patches.patch_at(layout, open.perch, drinks).sources
    if near.is_empty() { continue }

    guards = ahead.filter(flight => near.any(source => flight.guards(source)))
    return PerchGuards { perch: open.perch, guards: guards.map(flight => flight.bird) }
  }

  none
}

// Foretells the day's seeds. A bird carries the pollen of the last flower that it visited, even
// past a feeder or into the next round, and no plant sets seed with its own pollen.
pub fn crosses(day: [Round]) -> List<Cross> {
  var found = List<Cross>(), pollen = Map<Bird, Pot>()
  for round in day {
    for flight in round.flights {
      for stop in flight.stops {
        :pot(mother) = stop.thing else continue
        if pollen.get(flight.bird) is some(father) and father != mother {
          found.push(Cross { mother, father, bird: flight.bird })
        }

        pollen[flight.bird] = mother
      }
    }
  }

  found
}
