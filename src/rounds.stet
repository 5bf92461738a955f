// Where each bird goes in a day. There's no chance in it, so the screen can show it beforehand.
import ./birds { Bird, Hour, Source }
import ./garden { Cell, Garden, Pot, feeder_count, perch_count, pot_count }
import ./genes { Kind }
import ./patches { Patch, repays }

// The most stops that a bird with no patch makes in one round.
pub const circuit_length = 3

// One bird's part in a round. If it has no patch, its stops are a circuit.
pub data Flight { bird: Bird, patch: Patch?, stops: List<Source> }

pub data Round { hour: Hour, flights: List<Flight> }

// A delivery of pollen from one pot to another, which sets a seed.
pub data Cross { mother: Pot, father: Pot, bird: Bird }

pub fn sources(layout: Garden, blooms: [Kind; pot_count]) -> List<Source> {
  var found = List<Source>()
  for pot, kind in blooms {
    found.push(Source {
      thing: :pot(pot),
      cell: layout.cell_of(:pot(pot)),
      food: :bloom(kind.length()),
    })
  }

  for feeder in 0..feeder_count {
    found.push(Source {
      thing: :feeder(feeder),
      cell: layout.cell_of(:feeder(feeder)),
      food: :syrup,
    })
  }

  found
}

// Hops from each stop to the nearest that the bird can drink from and hasn't been to.
fn tour(bird: Bird, start: Cell, within_reach: [Source], max_stops: Size) -> List<Source> {
  claim every stop in result { within_reach.has(stop) and bird.can_drink(stop.food) }

  var left = within_reach.filter(source => bird.can_drink(source.food))
  var stops = List<Source>(), here = start
  while stops.size < max_stops {
    nearest = left.find_min_by(source => here.squared_distance(source.cell)) else break
    here = left[nearest].cell
    stops.push(left.remove(nearest))
  }

  stops
}

// The patches that a bird could still take, after those ahead of it in the pecking order.
fn patches_left(layout: Garden, all: [Source], ahead: [Flight]) -> List<Patch> {
  claim every patch in result {
    every source in patch.sources {
      every flight in ahead { not flight.guards(source) }
    }
  }

  unguarded = all.filter(source => not ahead.any(flight => flight.guards(source)))
  var offered = List<Patch>()
  for perch in 0..perch_count {
    if not ahead.any(flight => flight.patch?.perch == perch) {
      offered.push(patches.patch_at(layout, perch, unguarded))
    }
  }

  offered
}

pub fn Flight.guards(self, source: Source) -> Bool {
  @patch is some(patch) and patch.sources.has(source)
}

// This doesn't call `guards`, so that a slip there can't change the rule as well.
spec fn keep_out_of_each_others_patches(flights: [Flight]) -> Bool {
  every i, flight in flights {
    every j, other in flights {
      if i != j and other.patch is some(patch) {
        every stop in flight.stops { not patch.sources.has(stop) }
      }
    }
  }
}

// Plans one round. The birds pick patches in pecking order, and then those that have none slip
// along circuits of whatever is neither guarded nor already drunk.
pub fn plan(layout: Garden, blooms: [Kind; pot_count], hour: Hour) -> Round {
  claim result.hour == hour
  claim every flight in result.flights {
    if flight.patch is some(patch) { repays(patch, flight.bird, hour) }
  }

  claim keep_out_of_each_others_patches(result.flights)
  claim every flight in result.flights {
    every stop in flight.stops { flight.bird.can_drink(stop.food) }
  }

  all = sources(layout, blooms)
  var flights = List<Flight>(), wanderers = List<Bird>()
  for bird in Bird.all {
    invariant every flight in flights {
      every stop in flight.stops { flight.guards(stop) }
    }

    if patches.choose(bird, hour, patches_left(layout, all, flights)) is some(patch) {
      stops = tour(bird, patch.center, patch.sources, patch.sources.size)
      flights.push(Flight { bird, patch, stops })
    } else {
      wanderers.push(bird)
    }
  }

  for bird in wanderers {
    neglected = all.filter(source => {
      not flights.any(flight => flight.guards(source) or flight.stops.has(source))
    })

    flights.push(Flight {
      bird,
      patch: none,
      stops: tour(bird, bird.roost, neglected, circuit_length),
    })
  }

  Round { hour, flights }
}

pub fn plan_day(layout: Garden, blooms: [Kind; pot_count]) -> List<Round> {
  Hour.all.map(hour => plan(layout, blooms, hour))
}

pub fn Round.flight_of(self, bird: Bird) -> Flight {
  @flights.first_where(flight => flight.bird == bird) else panic("every bird flies in every round")
}

// Returns the best patch that was left when it was this bird's turn, whether or not it took it.
// A patch that has nothing for it to drink doesn't count.
pub fn Round.best_offer(self, layout: Garden, blooms: [Kind; pot_count], bird: Bird) -> Patch? {
  ahead = @flights.filter(flight => Int(flight.bird) < Int(bird))
  offered = patches_left(layout, sources(layout, blooms), ahead)
  patches.best_patch(bird, @hour, offered.filter(patch => patch.nectar(bird, @hour) > 0))
}

// Foretells the day's seeds. A bird carries the pollen of the last flower that it visited, even
// past a feeder or into the next round, and no plant sets seed with its own pollen.
pub fn crosses(day: [Round]) -> List<Cross> {
  var found = List<Cross>(), pollen = Map<Bird, Pot>()
  for round in day {
    for flight in round.flights {
      for stop in flight.stops {
        :pot(mother) = stop.thing else continue
        if pollen.get(flight.bird) is some(father) and father != mother {
          found.push(Cross { mother, father, bird: flight.bird })
        }

        pollen[flight.bird] = mother
      }
    }
  }

  found
}
