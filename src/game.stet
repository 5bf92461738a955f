// The turn of the seasons. In each, the gardener arranges the garden, the birds fly for a day, and
// the gardener sows some of the seeds. Those all bloom together as the next season begins.
// While arranging, the gardener may also earn seeds by meeting commissions next door.
import random { Rng }
import ./attempts { Attempt }
import ./birds { Hour }
import ./commissions { Number }
import ./garden { Cell, Garden, Perch, Pot, Thing, pot_count }
import ./genes { Kind, Wild }
import ./pods { Pod }
import ./recording { is_planned, record_day }
import ./records { PlantId, Records, SeedId, is_only_added_to }
import ./rounds { Round }
import ./tin {
  Earned, Packet, Tin, all_can_grow, belongs_in, bring_home, can_grow, copies_in, gather,
}

// What has been sown in a pot, and comes up next season. `seed` is none for a cutting.
type Planting { packet: Packet, seed: SeedId? }

spec fn is_sound(planting: Planting, records: Records, pots: [PlantId; pot_count]) -> Bool {
  match planting.seed {
    some(id) => can_grow(id, planting.packet, records, pots)
    none => planting.packet is :cutting(_)
  }
}

spec fn copies_held(tin: Tin, sown: [Planting?], id: SeedId) -> Int {
  copies_in(tin, id) + sown.count(planting => planting?.seed == id)
}

pub type Game {
  pub readonly season: Int = 1,
  pub readonly layout: Garden,
  pub readonly records: Records,
  pub readonly pots: [PlantId; pot_count],
  pub readonly has_flown: Bool = false,
  // The season in which the wish first bloomed.
  pub readonly wish_season: Int? = none,
  // This is none once the last has been met.
  pub readonly next_commission: Number?,
  pub readonly has_seen_answer: Bool = false,
  // This season's seeds that haven't been sown.
  tin: Tin = Map(),
  sown: [Planting?; pot_count] = [none; pot_count],
  // This is only for home. Each commission gets its own from the game's number, `seed`.
  rng: Rng,
  seed: Int,
}
  claim every plant in @pots {
    plant < @records.plants.size and @records.plants[plant].commission is none
  }
  // No plant is in two pots.
  claim every a in 0..pot_count {
    every b in 0..pot_count {
      if a != b { @pots[a] != @pots[b] }
    }
  }
  // No visit is dated in the future, so the birds start each day at home with no pollen.
  claim every visit in @records.visits {
    is_next_door = @records.plants[visit.plant].commission is not none
    visit.season < @season or ((@has_flown or is_next_door) and visit.season == @season)
  }
  // Only commissions that were met are on record, so they start with none next door either.
  claim every plant in @records.plants {
    if plant.commission is some(met) and @next_commission is some(next) { met < next }
  }
  // Each seed that the gardener holds, in the tin or in a pot, is what its pod says and can grow.
  claim all_can_grow(@tin, @records, @pots)
  claim every pot in 0..pot_count {
    if @sown[pot] is some(planting) { is_sound(planting, @records, @pots) }
  }
  // No seed is in two places.
  claim every id: SeedId { copies_held(@tin, @sown, id) <= 1 }
  // No seed keeps until the next season.
  claim every method {
    if @season != old @season { @tin.is_empty() and not @has_sown() }
  }
  // Until the birds fly at home, the only seeds are those from next door, and none is sown.
  claim if not @has_flown {
    (every packet, _ in @tin { packet is :earned(_) })
      and every planting in @sown { planting is none }
  }
  // An answer that was seen isn't forgotten until its commission is met.
  claim every method {
    if old @has_seen_answer and @next_commission == old @next_commission { @has_seen_answer }
  }
  // The game never swaps its records for others.
  claim every method { is_only_added_to((old self).records, @records) }

pub fn Game.new(seed: Int, first_commission: Number = 1) -> Game {
  // The wish doesn't exist yet.
  claim every plant in result.records.plants { plant.genome.kind() != genes.wish }
  claim garden.has_no_ribbons(result.layout)

  var records = Records.new(), pots: [PlantId; pot_count] = [0; pot_count]
  for pot in 0..pot_count { pots[pot] = records.add_wild(garden.first_plant(pot)) }
  Game {
    layout: Garden.new(),
    records,
    pots,
    next_commission: first_commission,
    rng: random.new(seed),
    seed,
  }
}

pub fn Game.bloom(self, pot: Pot) -> Kind { @records.kind_of(@pots[pot]) }

pub fn Game.blooms(self) -> [Kind; pot_count] {
  claim every pot in 0..pot_count { result[pot] == @records.plants[@pots[pot]].genome.kind() }

  var kinds = [@bloom(0); pot_count]
  for pot in 1..pot_count { kinds[pot] = @bloom(pot) }
  kinds
}

pub fn Game.day(self) -> List<Round> {
  // The birds' rules are applied to the garden as the gardener left it.
  claim result.size == 3
  claim every hour: Hour { result[Int(hour)] == rounds.plan(@layout, @blooms(), hour) }

  rounds.plan_day(@layout, @blooms())
}

pub fn Game.move(edit self, thing: Thing, to: Cell) {
  require not @has_flown
  proved require not @has_flown

  claim garden.is_moved(old @layout, @layout, thing, to)
  claim @pots == old @pots

  @layout.move(thing, to)
}

pub fn Game.change_ribbon(edit self, perch: Perch) {
  require not @has_flown
  proved require not @has_flown

  claim garden.is_same_but_for_ribbon(old @layout, @layout, perch)
  claim @pots == old @pots

  @layout.change_ribbon(perch)
}

// Lets the birds fly, and gathers the seeds.
pub fn Game.fly(edit self) {
  require not @has_flown
  proved require not @has_flown

  claim @layout == old @layout and @pots == old @pots

  // No visit is made up, so the birds' rules hold for the records too.
  claim every id in (old self).records.visits.size..@records.visits.size {
    is_planned(@records.visits[id], (old self).day(), @pots)
  }

  // The gardener gets each of the day's seeds and no other, and keeps those that were earned.
  claim every id: SeedId {
    copies_in(@tin, id) - copies_in(old @tin, id)
      == Int((old self).records.seeds.size <= id < @records.seeds.size)
  }

  first_seed = @records.seeds.size
  record_day(edit @records, @day(), @season, @pots, edit @rng)
  gather(edit @tin, @records.seeds, first_seed, @pots)
  @has_flown = true
}

// How a flight next door ends. A commission that's met after its answer was shown earns nothing.
pub type Outcome = missing(List<Pod>) | earned(List<Earned>) | met_with_answer

// All is as it was, even the luck, but for the seeds and records that commissions have added.
pub spec fn is_home_untouched(before: Game, after: Game) -> Bool {
  before.season == after.season
    and before.layout == after.layout
    and before.pots == after.pots
    and before.has_flown == after.has_flown
    and before.wish_season == after.wish_season
    and before.sown == after.sown
    and identical(before.rng, after.rng)
    and (every id: SeedId { copies_in(before.tin, id) <= copies_in(after.tin, id) })
    and is_only_added_to(before.records, after.records)
    and every id in before.records.plants.size..after.records.plants.size {
      after.records.plants[id].commission is not none
    }
}

// Gives up what the next commission would earn.
pub fn Game.see_answer(edit self) {
  claim is_home_untouched(old self, self) and @has_seen_answer

  @has_seen_answer = true
}

// Lets the birds fly in the neighbor's garden.
pub fn Game.fly_next_door(edit self, attempt: Attempt) -> Outcome {
  require not @has_flown and @next_commission == attempt.commission.number
  proved require not @has_flown and @next_commission == attempt.commission.number

  // A try that misses a pod leaves no trace, and any other meets the commission for good.
  claim (result is :missing(_)) == not attempt.missing().is_empty()
  claim if result is :missing(_) {
    identical(self, old self)
  } else {
    @next_commission == Number.of(attempt.commission.number + 1) and not @has_seen_answer
  }

  claim is_home_untouched(old self, self)
  claim if old @has_seen_answer {
    identical(@records, old @records) and identical(@tin, old @tin)
  }

  // The neighbor's plants are recorded in the order of their pots, and no visit is made up.
  spec first_plant = (old @records).plants.size
  claim if result is :earned(_) {
    @records.plants.size == first_plant + pot_count and every pot in 0..pot_count {
      @records.plants[first_plant + pot].genome.kind() == attempt.commission.blooms[pot]
    }
  }

  claim every id in (old self).records.visits.size..@records.visits.size {
    any pots: [PlantId; pot_count] {
      (every pot in 0..pot_count { pots[pot] == first_plant + pot })
        and is_planned(@records.visits[id], attempt.day(), pots)
    }
  }

  missing = attempt.missing()
  if not missing.is_empty() { return :missing(missing) }

  commission = attempt.commission
  @next_commission = Number.of(commission.number + 1)
  if replace(edit @has_seen_answer, false) { return :met_with_answer }

  var pots: [PlantId; pot_count] = [0; pot_count]
  for pot, kind in commission.blooms { pots[pot] = @records.add_next_door(commission.number, kind) }

  first_seed = @records.seeds.size
  prove every id: SeedId {
    if id >= first_seed { copies_in(@tin, id) == 0 }
  }

  var rng = random.stream(@seed, commission.number), harvest: Tin = Map()
  record_day(edit @records, attempt.day(), @season, pots, edit rng)
  gather(edit harvest, @records.seeds, first_seed, pots)
  :earned(bring_home(edit @tin, harvest, commission, pots, proof_only(@records)))
}

// Counts the ways, out of `genes.toss_count`, in which a packet gives each kind of flower.
pub fn Game.odds(self, packet: Packet) -> Map<Kind, Int> {
  match packet {
    :pod(pod) => genes.odds(@bloom(pod.first), @bloom(pod.second))
    :earned(earned) =>
      genes.odds(@records.kind_of(earned.parents.0), @records.kind_of(earned.parents.1))
    :cutting(wild) => Map.of_pairs([(wild.kind, genes.toss_count)])
  }
}

// Lists the pods in the order earned, then those from home with the most promising first, and then
// the cuttings.
pub fn Game.packets(self) -> List<Packet> {
  (held, blooms) = (@tin.keys(), @blooms())
  from_home = held.filter_map(packet => if packet is :pod(pod) { pod } else { none })
  held.filter(packet => packet is :earned(_))
    + from_home.sorted_by(pod => pod.rank(blooms)).map(pod => Packet.pod(pod))
    + Wild.all.map(wild => Packet.cutting(wild))
}

// Returns none for a cutting, as they're never used up.
pub fn Game.seeds_left(self, packet: Packet) -> Size? { @tin.get(packet)?.size }

// Counts the seeds from next door that haven't been sown.
pub fn Game.unsown_earnings(self) -> Int {
  claim every earned: Earned { (@seeds_left(:earned(earned)) else 0) <= result }

  @tin.entry_list().sum(pod => if pod.key is :earned(_) { pod.value.size } else { 0 })
}

pub fn Game.sown_in(self, pot: Pot) -> Packet? { @sown[pot]?.packet }

pub fn Game.has_sown(self) -> Bool { @sown.any(planting => planting is not none) }

// Puts what was sown in a pot back in the tin, so that the pot keeps its plant.
pub fn Game.unsow(edit self, pot: Pot) {
  claim every other: Pot {
    @sown_in(other) == if other == pot { none } else { (old self).sown_in(other) }
  }

  claim every id: SeedId {
    copies_held(@tin, @sown, id) == copies_held(old @tin, old @sown, id)
  }

  claim @layout == old @layout and @pots == old @pots and identical(@records, old @records)

  if @sown[pot].take() is some(planting) and planting.seed is some(seed) {
    @tin.get_or_insert(planting.packet, []).push(seed)
  }
}

// Returns false, and changes nothing, if the packet is empty.
pub fn Game.sow(edit self, pot: Pot, packet: Packet) -> Bool {
  require @has_flown
  proved require @has_flown

  claim result == (packet is :cutting(_) or ((old self).seeds_left(packet) else 0) > 0)
  claim every other: Pot {
    @sown_in(other) == if result and other == pot { packet } else { (old self).sown_in(other) }
  }

  claim every id: SeedId {
    copies_held(@tin, @sown, id) == copies_held(old @tin, old @sown, id)
  }

  claim @layout == old @layout and @pots == old @pots and identical(@records, old @records)

  var seed: SeedId? = none
  if packet is not :cutting(_) {
    edit seeds = @tin.get(packet) else return false
    seed = seeds.pop() else return false
  }

  @unsow(pot)
  @sown[pot] = Planting { packet, seed }
  true
}

proof fn sown_once(game: Game) {
  claim every a in 0..pot_count {
    every b in 0..pot_count {
      if a != b and game.sown[a]?.seed is some(id) { game.sown[b]?.seed != id }
    }
  }
}

// The plant is what the gardener was shown for this pot while sowing: the plant that was there, a
// new wild one, or a new seedling of the pod's two parents and its bird.
spec fn has_come_up(before: Game, pot: Pot, plant: PlantId, records: Records) -> Bool {
  packet = before.sown_in(pot) else return plant == before.pots[pot]
  before.records.plants.size <= plant < records.plants.size and match records.plants[plant].seed {
    some(id) => id < records.seeds.size and belongs_in(records.seeds[id], packet, before.pots)
    none => packet is :cutting(wild) and records.plants[plant].genome.kind() == wild.kind
  }
}

// What was sown takes the place of each pot's plant, and the other seeds are thrown away.
pub fn Game.next_season(edit self) {
  require @has_flown
  proved require @has_flown

  claim never panics except [season_after]
  claim every pot in 0..pot_count { has_come_up(old self, pot, @pots[pot], @records) }
  claim @layout == old @layout
  claim not @has_flown and @season == old @season + 1

  proof sown_once(self)
  for pot in 0..pot_count {
    invariant @records.seeds == (old self).records.seeds
    invariant @records.plants.size >= (old self).records.plants.size
    invariant every done in 0..pot {
      @sown[done] is none and has_come_up(old self, done, @pots[done], @records)
    }

    invariant every later in pot..pot_count {
      @sown[later] == (old self).sown[later] and @pots[later] == (old self).pots[later]
    }

    invariant every later in pot..pot_count {
      if @sown[later] is some(waiting) { is_sound(waiting, @records, (old self).pots) }
    }

    planting = @sown[pot].take() else continue
    @pots[pot] = match planting.packet {
      :cutting(wild) => @records.add_wild(wild)
      :pod(_) | :earned(_) =>
        @records.grow(planting.seed else panic("sowing from a pod takes a seed"))
    }
  }

  @tin.clear()
  @has_flown = false
  @season = season_after(@season)
  if @wish_season is none and @blooms().has(genes.wish) { @wish_season = @season }
}

// This stands apart so that `next_season` can claim that nothing else in it panics. Nobody plays
// enough seasons to overflow an Int.
fn season_after(season: Int) -> Int { season + 1 }
