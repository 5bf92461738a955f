// The turn of the seasons. In each, the gardener arranges the garden, the birds fly for a day, and
// the gardener sows some of the seeds. Those all bloom together as the next season begins.
import random { Rng }
import ./birds { Bird }
import ./garden { Cell, Garden, Pot, Thing, pot_count }
import ./genes { Kind, Wild }
import ./records { PlantId, Records, SeedId, Visit }
import ./rounds { Cross, Round }

// What the gardener can sow from. A pod has the seeds of one bird's crosses between two pots, in
// either direction, and the lower pot comes first. Wild cuttings never run out, so no gene can be
// lost for good.
pub type Packet = pod(Pot, Pot, Bird) | cutting(Wild)

// Sorts the more promising packets first: those whose parents have more of the three genes between
// them, and then more strong copies.
pub fn Packet.rank(self, blooms: [Kind; pot_count]) -> (Int, Int) {
  (a, b) = match self {
    :pod(first, second, _) => (blooms[first], blooms[second])
    :cutting(wild) => (wild.kind, wild.kind)
  }

  missing = [a.red + b.red, a.blue + b.blue, a.tube + b.tube].count(copies => copies == 0)
  (missing, -a.strength() - b.strength())
}

// `seed` is none for a cutting.
type Sowing { packet: Packet, seed: SeedId? }

pub type Game {
  pub readonly season: Int = 1,
  pub readonly layout: Garden,
  pub readonly records: Records,
  pub readonly pots: [PlantId; pot_count],
  pub readonly has_flown: Bool = false,
  // The season in which the wish first bloomed.
  pub readonly wish_season: Int? = none,
  // This season's seeds that haven't been sown.
  tin: Map<Packet, List<SeedId>> = Map(),
  sown: [Sowing?; pot_count] = [none; pot_count],
  rng: Rng,
}

pub fn Game.new(seed: Int) -> Game {
  var records = Records.new(), pots: [PlantId; pot_count] = [0; pot_count]
  for pot in 0..pot_count { pots[pot] = records.add_wild(Wild.all[pot * 3 / pot_count]) }
  Game { layout: Garden.new(), records, pots, rng: random.new(seed) }
}

pub fn Game.bloom(self, pot: Pot) -> Kind { @records.kind_of(@pots[pot]) }

pub fn Game.blooms(self) -> [Kind; pot_count] {
  var kinds = [@bloom(0); pot_count]
  for pot in 1..pot_count { kinds[pot] = @bloom(pot) }
  kinds
}

pub fn Game.day(self) -> List<Round> { rounds.plan_day(@layout, @blooms()) }

pub fn Game.move(edit self, thing: Thing, to: Cell) {
  require not @has_flown

  @layout.move(thing, to)
}

pub fn pod_of(cross: Cross) -> Packet {
  :pod(min(cross.mother, cross.father), max(cross.mother, cross.father), cross.bird)
}

// Lets the birds fly, and gathers the seeds.
pub fn Game.fly(edit self) {
  require not @has_flown

  first_seed = @records.seeds.size
  for round in @day() {
    for flight in round.flights {
      for stop in flight.stops {
        :pot(pot) = stop.thing else continue
        visit = Visit { season: @season, hour: round.hour, bird: flight.bird, plant: @pots[pot] }
        @records.add_visit(visit, genes.toss(edit @rng))
      }
    }
  }

  for id in first_seed..@records.seeds.size {
    seed = @records.seeds[id]
    cross = Cross { mother: @pot_of(seed.mother), father: @pot_of(seed.father), bird: seed.bird }
    @tin.get_or_insert(pod_of(cross), []).push(id)
  }

  @has_flown = true
}

fn Game.pot_of(self, plant: PlantId) -> Pot {
  @pots.find(plant) else panic("the birds only visit plants that are in pots")
}

// Counts the ways, out of `genes.toss_count`, in which a packet gives each kind of flower.
pub fn Game.odds(self, packet: Packet) -> Map<Kind, Int> {
  match packet {
    :pod(first, second, _) => genes.odds(@bloom(first), @bloom(second))
    :cutting(wild) => Map.of_pairs([(wild.kind, genes.toss_count)])
  }
}

// Lists the pods, with the most promising first, and then the cuttings.
pub fn Game.packets(self) -> List<Packet> {
  pods = @tin.keys().sorted_by(packet => packet.rank(@blooms()))
  pods + Wild.all.map(wild => Packet.cutting(wild))
}

// Returns none for a cutting, as they're never used up.
pub fn Game.seeds_left(self, packet: Packet) -> Size? { @tin.get(packet)?.size }

pub fn Game.sown_in(self, pot: Pot) -> Packet? { @sown[pot]?.packet }

pub fn Game.has_sown(self) -> Bool { @sown.any(sowing => sowing is not none) }

// Puts what was sown in a pot back in the tin, so that the pot keeps its plant.
pub fn Game.unsow(edit self, pot: Pot) {
  if @sown[pot].take() is some(sowing) and sowing.seed is some(seed) {
    @tin.get_or_insert(sowing.packet, []).push(seed)
  }
}

// Returns false, and changes nothing, if the packet is empty.
pub fn Game.sow(edit self, pot: Pot, packet: Packet) -> Bool {
  require @has_flown

  var seed: SeedId? = none
  if packet is :pod(_, _, _) {
    edit seeds = @tin.get(packet) else return false
    seed = seeds.pop() else return false
  }

  @unsow(pot)
  @sown[pot] = Sowing { packet, seed }
  true
}

// What was sown takes the place of each pot's plant, and the other seeds are thrown away.
pub fn Game.next_season(edit self) {
  require @has_flown

  for pot in 0..pot_count {
    sowing = @sown[pot].take() else continue
    @pots[pot] = match sowing.packet {
      :cutting(wild) => @records.add_wild(wild)
      // allow(slow-guard): this scans the plants for an earlier sowing, at most 12 times a season.
      :pod(_, _, _) => @records.grow(sowing.seed else panic("sowing from a pod takes a seed"))
    }
  }

  @tin.clear()
  @has_flown = false
  @season += 1
  if @wish_season is none and @blooms().has(genes.wish) { @wish_season = @season }
}
