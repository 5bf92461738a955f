// Writes a day's visits into the records, at home or next door. That's what sets the day's seeds.
import random { Rng }
import ./garden { pot_count }
import ./genes
import ./records { PlantId, Records, Seed, SeedId, Visit, is_only_added_to }
import ./rounds { Round }

// Each seed from `first` on has both of its parents in these pots.
pub spec fn have_parents_in(seeds: [Seed], first: SeedId, pots: [PlantId; pot_count]) -> Bool {
  every id in first..seeds.size { pots.has(seeds[id].mother) and pots.has(seeds[id].father) }
}

spec fn is_one_garden(pots: [PlantId; pot_count], records: Records) -> Bool {
  (every plant in pots { plant < records.plants.size }) and every plant in pots {
    records.plants[plant].commission == records.plants[pots[0]].commission
  }
}

// This season's visits and seeds in one garden only involve the plants that are in the pots.
spec fn stays_in_pots(
  records: Records,
  season: Int,
  first_seed: SeedId,
  pots: [PlantId; pot_count],
) -> Bool {
  have_parents_in(records.seeds, first_seed, pots) and every visit in records.visits {
    is_here = records.plants[visit.plant].commission == records.plants[pots[0]].commission
    if visit.season == season and is_here { pots.has(visit.plant) }
  }
}

// The day has this bird stop at this plant's pot in this hour.
pub spec fn is_planned(visit: Visit, day: [Round], pots: [PlantId; pot_count]) -> Bool {
  any round in day {
    round.hour == visit.hour and any flight in round.flights {
      flight.bird == visit.bird
        and any stop in flight.stops { stop.thing is :pot(pot) and pots[pot] == visit.plant }
    }
  }
}

// `pots` has the plant in each pot of the garden that the birds fly in.
pub fn record_day(
  edit records: Records,
  day: [Round],
  season: Int,
  pots: [PlantId; pot_count],
  edit rng: Rng,
) {
  proved require is_one_garden(pots, records)
    and stays_in_pots(records, season, records.seeds.size, pots)
  claim records.plants == (old records).plants and is_only_added_to(old records, records)
  claim have_parents_in(records.seeds, (old records).seeds.size, pots)
  claim every id in (old records).visits.size..records.visits.size {
    records.visits[id].season == season and is_planned(records.visits[id], day, pots)
  }

  for round in day {
    for flight in round.flights {
      for stop in flight.stops {
        invariant stays_in_pots(records, season, (old records).seeds.size, pots)

        :pot(pot) = stop.thing else continue
        visit = Visit { season, hour: round.hour, bird: flight.bird, plant: pots[pot] }
        records.add_visit(visit, genes.toss(edit rng))
      }
    }
  }
}
