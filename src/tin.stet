// The tin that holds a season's seeds, pod by pod, until they're sown.
import ./birds { Bird }
import ./commissions { Commission, Number }
import ./garden { Pot, pot_count }
import ./genes { Wild }
import ./pods { Pod, pod_of }
import ./recording { have_parents_in }
import ./records { PlantId, Records, Seed, SeedId }
import ./rounds { Cross }

// A pod from next door. `parents` are the plants in its two pots there.
pub data Earned { commission: Number, pod: Pod, parents: (PlantId, PlantId) }

// What the gardener can sow from. Wild cuttings never run out, so no gene can be lost for good.
pub type Packet = pod(Pod) | earned(Earned) | cutting(Wild)

pub type Tin = Map<Packet, List<SeedId>>

// The seed's parents are the plants in the pod's two pots, and its bird is the pod's.
pub spec fn belongs_in(seed: Seed, packet: Packet, pots: [PlantId; pot_count]) -> Bool {
  match packet {
    :pod(pod) => is_cross_of(seed, pots[pod.first], pots[pod.second], pod.bird)
    :earned(earned) => is_cross_of(seed, earned.parents.0, earned.parents.1, earned.pod.bird)
    :cutting(_) => false
  }
}

spec fn is_cross_of(seed: Seed, one: PlantId, other: PlantId, bird: Bird) -> Bool {
  seed.bird == bird
    and ((seed.mother == one and seed.father == other)
      or (seed.mother == other and seed.father == one))
}

// The seed is one of this pod's, and hasn't grown yet.
pub spec fn can_grow(
  id: SeedId,
  packet: Packet,
  records: Records,
  pots: [PlantId; pot_count],
) -> Bool {
  id < records.seeds.size
    and belongs_in(records.seeds[id], packet, pots)
    and every plant in records.plants { plant.seed != id }
}

pub spec fn all_can_grow(tin: Tin, records: Records, pots: [PlantId; pot_count]) -> Bool {
  every packet, ids in tin {
    every id in ids { can_grow(id, packet, records, pots) }
  }
}

pub spec fn copies_in(tin: Tin, id: SeedId) -> Int { tin.values().sum(ids => ids.count_of(id)) }

// Sorts the seeds from `first` on into their pods.
pub fn gather(edit tin: Tin, seeds: [Seed], first: SeedId, pots: [PlantId; pot_count]) {
  require first <= seeds.size
  proved require have_parents_in(seeds, first, pots)
  claim every packet, ids in tin {
    every id in ids {
      ((old tin).get(packet) is some(had) and had.has(id))
        or (first <= id < seeds.size and belongs_in(seeds[id], packet, pots))
    }
  }

  claim every id: SeedId {
    copies_in(tin, id) == copies_in(old tin, id) + Int(first <= id < seeds.size)
  }

  for id in first..seeds.size {
    invariant every other: SeedId {
      copies_in(tin, other) == copies_in(old tin, other) + Int(first <= other < id)
    }

    seed = seeds[id]
    cross = Cross {
      mother: pot_of(seed.mother, pots),
      father: pot_of(seed.father, pots),
      bird: seed.bird,
    }

    tin.get_or_insert(:pod(pod_of(cross)), []).push(id)
  }
}

fn pot_of(plant: PlantId, pots: [PlantId; pot_count]) -> Pot {
  proved require pots.has(plant)

  pots.find(plant) else panic("the birds only visit plants that are in pots")
}

// Puts the pods that were asked for in the tin, and leaves the rest of the harvest.
pub fn bring_home(
  edit tin: Tin,
  take harvest: Tin,
  commission: Commission,
  pots: [PlantId; pot_count],
  records: ProofOnly<Records>,
) -> List<Earned> {
  proved require all_can_grow(tin, records, pots) and all_can_grow(harvest, records, pots)
  claim all_can_grow(tin, records, pots)
  claim every packet, _ in tin { packet is :earned(_) or (old tin).has(packet) }
  claim every id: SeedId {
    copies_in(old tin, id)
      <= copies_in(tin, id)
      <= copies_in(old tin, id) + copies_in(old harvest, id)
  }

  var all = List<Earned>()
  for pod in commission.request {
    invariant all_can_grow(tin, records, pots) and all_can_grow(harvest, records, pots)
    invariant every id: SeedId {
      copies_in(tin, id) + copies_in(harvest, id)
        == copies_in(old tin, id) + copies_in(old harvest, id)
    }

    earned = Earned {
      commission: commission.number,
      pod,
      parents: (pots[pod.first], pots[pod.second]),
    }

    ids = harvest.swap_remove(:pod(pod)) else panic("the birds set the seeds that were forecast")
    tin.get_or_insert(:earned(earned), []).append(ids)
    all.push(earned)
  }

  all
}
