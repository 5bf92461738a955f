// The gardener's notebook: every plant, every visit to a flower, and every seed. Nothing is ever
// taken out of it, so an id is a position in one of its lists.
//
// Only this module can make a seed, and it only does so as it records a visit.
import ./birds { Bird, Hour }
import ./commissions { Number }
import ./genes { Genome, Kind, Tosses, Wild, is_child_of }

pub type PlantId = Size
pub type VisitId = Size
pub type SeedId = Size

// A wild plant has no seed. Nor has a neighbor's, which has its commission's number.
pub data Plant { genome: Genome, seed: SeedId?, commission: Number? = none }

pub data Visit { season: Int, hour: Hour, bird: Bird, plant: PlantId }

// The bird picked up the father's pollen on one visit, and delivered it to the mother on another.
pub data Seed {
  genome: Genome,
  mother: PlantId,
  father: PlantId,
  bird: Bird,
  pickup: VisitId,
  delivery: VisitId,
}

spec fn has_its_parents_genes(seed: Seed, plants: [Plant]) -> Bool {
  seed.mother < plants.size
    and seed.father < plants.size
    and seed.mother != seed.father
    and is_child_of(seed.genome, plants[seed.mother].genome, plants[seed.father].genome)
}

// The seed's bird flew from the father to the mother in one season, with no flower in between.
spec fn was_carried(seed: Seed, visits: [Visit]) -> Bool {
  seed.pickup < seed.delivery < visits.size
    and visits[seed.pickup].plant == seed.father
    and visits[seed.delivery].plant == seed.mother
    and visits[seed.pickup].bird == seed.bird
    and visits[seed.delivery].bird == seed.bird
    and visits[seed.pickup].season == visits[seed.delivery].season
    and every between in seed.pickup + 1..seed.delivery { visits[between].bird != seed.bird }
}

pub type Records {
  pub readonly plants: List<Plant> = [],
  pub readonly visits: List<Visit> = [],
  pub readonly seeds: List<Seed> = [],
}
  claim every visit in @visits { visit.plant < @plants.size }
  claim every seed in @seeds { has_its_parents_genes(seed, @plants) }
  claim every seed in @seeds { was_carried(seed, @visits) }
  // No pollen travels from one garden to another.
  claim every seed in @seeds {
    @plants[seed.mother].commission == @plants[seed.father].commission
  }
  // A seedling has its seed's genes, and is younger than both of its parents.
  claim every id, plant in @plants {
    if plant.seed is some(seed) {
      seed < @seeds.size
        and plant.genome == @seeds[seed].genome
        and @seeds[seed].mother < id
        and @seeds[seed].father < id
    }
  }
  // No seed grows twice.
  claim every a, first in @plants {
    every b, second in @plants {
      if a != b and first.seed is not none { first.seed != second.seed }
    }
  }
  // The past is never rewritten.
  claim every method { is_only_added_to(old self, self) }

pub spec fn is_only_added_to(before: Records, after: Records) -> Bool {
  is_kept(before.plants, after.plants)
    and is_kept(before.visits, after.visits)
    and is_kept(before.seeds, after.seeds)
}

spec fn is_kept<T: Exact + Equal>(before: [T], after: [T]) -> Bool {
  before.size <= after.size and every i, entry in before { after[i] == entry }
}

pub fn Records.new() -> Records { Records {} }

pub fn Records.add_wild(edit self, wild: Wild) -> PlantId {
  @plants.push(Plant { genome: wild.kind.genome(), seed: none })
  @plants.size - 1
}

pub fn Records.add_next_door(edit self, commission: Number, kind: Kind) -> PlantId {
  @plants.push(Plant { genome: kind.genome(), seed: none, commission })
  @plants.size - 1
}

// Records a visit. If the bird's last flower of the season was another plant in the same garden,
// that sets a seed, whose genes the tosses decide.
pub fn Records.add_visit(edit self, visit: Visit, tosses: Tosses) {
  require visit.plant < @plants.size
  claim @visits == old @visits + [visit]

  last = @visits.find_last_where(earlier => earlier.bird == visit.bird)
  @visits.push(visit)
  pickup = last else return
  father = @visits[pickup].plant
  if @visits[pickup].season != visit.season or father == visit.plant { return }
  if @plants[father].commission != @plants[visit.plant].commission { return }

  @seeds.push(Seed {
    genome: genes.cross(@plants[visit.plant].genome, @plants[father].genome, tosses),
    mother: visit.plant,
    father,
    bird: visit.bird,
    pickup,
    delivery: @visits.size - 1,
  })
}

pub fn Records.grow(edit self, seed: SeedId) -> PlantId {
  // The first is tested as it runs, and lets the index below go unguarded. Callers prove the
  // others.
  require seed < @seeds.size
  proved require seed < @seeds.size
  proved require every plant in @plants { plant.seed != seed }

  @plants.push(Plant { genome: @seeds[seed].genome, seed })
  @plants.size - 1
}

pub fn Records.kind_of(self, plant: PlantId) -> Kind { @plants[plant].genome.kind() }

// Returns the seed that a plant grew from, or none if it's wild or a neighbor's.
pub fn Records.origin_of(self, plant: PlantId) -> Seed? {
  @plants[plant].seed.map(seed => @seeds[seed])
}

// Returns the earliest plant of this kind at home, or none if there has never been one.
pub fn Records.first_of(self, kind: Kind) -> PlantId? {
  @plants.find_where(plant => plant.commission is none and plant.genome.kind() == kind)
}
