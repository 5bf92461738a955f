// The state of a game, and what's always true of it.
//
// In each season the gardener arranges the garden and the birds fly for a day, which is all in this
// file. The parts have the rest: earning seeds next door while arranging, sowing after the flight,
// and the turn of the season.
//
// Several methods state one condition twice. `proved require` makes every caller prove it, but
// never runs. `require` does run, so a call that's out of turn also fails in a test, before any
// proving.
part game/trips, game/planting, game/seasons

import random { Rng }
import ./attempts { Attempt }
import ./birds { Hour }
import ./commissions { Number }
import ./garden { Cell, Garden, Perch, Pot, Thing, pot_count }
import ./genes { Kind, Wild }
import ./pods { Pod }
import ./recording { is_planned, record_day }
import ./records { PlantId, Records, SeedId, is_only_added_to }
import ./rounds { Round }
import ./tin {
  Earned, Packet, Tin, all_can_grow, belongs_in, bring_home, can_grow, copies_in, gather,
}

pub type Game {
  pub readonly season: Int = 1,
  pub readonly layout: Garden,
  pub readonly records: Records,
  pub readonly pots: [PlantId; pot_count],
  pub readonly has_flown: Bool = false,
  // The season in which the wish first bloomed.
  pub readonly wish_season: Int? = none,
  // This is none once the last has been met.
  pub readonly next_commission: Number?,
  pub readonly has_seen_answer: Bool = false,
  // This season's seeds that haven't been sown.
  tin: Tin = Map(),
  sown: [Planting?; pot_count] = [none; pot_count],
  // This is only for home. Each commission gets its own from the game's number, `seed`.
  rng: Rng,
  seed: Int,
}
  claim every plant in @pots {
    plant < @records.plants.size and @records.plants[plant].commission is none
  }
  // No plant is in two pots.
  claim every a in 0..pot_count {
    every b in 0..pot_count {
      if a != b { @pots[a] != @pots[b] }
    }
  }
  // No visit is dated in the future, so the birds start each day at home with no pollen.
  claim every visit in @records.visits {
    is_next_door = @records.plants[visit.plant].commission is not none
    visit.season < @season or ((@has_flown or is_next_door) and visit.season == @season)
  }
  // Only commissions that were met are on record, so they start with none next door either.
  claim every plant in @records.plants {
    if plant.commission is some(met) and @next_commission is some(next) { met < next }
  }
  // Each seed that the gardener holds, in the tin or in a pot, is what its pod says and can grow.
  claim all_can_grow(@tin, @records, @pots)
  claim every pot in 0..pot_count {
    if @sown[pot] is some(planting) { is_sound(planting, @records, @pots) }
  }
  // No seed is in two places.
  claim every id: SeedId { copies_held(@tin, @sown, id) <= 1 }
  // No seed keeps until the next season.
  claim every method {
    if @season != old @season { @tin.is_empty() and not @has_sown() }
  }
  // Until the birds fly at home, the only seeds are those from next door, and none is sown.
  claim if not @has_flown {
    (every packet, _ in @tin { packet is :earned(_) })
      and every planting in @sown { planting is none }
  }
  // An answer that was seen isn't forgotten until its commission is met.
  claim every method {
    if old @has_seen_answer and @next_commission == old @next_commission { @has_seen_answer }
  }
  // The game never swaps its records for others.
  claim every method { is_only_added_to((old self).records, @records) }

pub fn Game.new(seed: Int, first_commission: Number = 1) -> Game {
  // The wish doesn't exist yet.
  claim every plant in result.records.plants { plant.genome.kind() != genes.wish }
  claim garden.has_no_ribbons(result.layout)

  var records = Records.new(), pots: [PlantId; pot_count] = [0; pot_count]
  for pot in 0..pot_count { pots[pot] = records.add_wild(garden.first_plant(pot)) }
  Game {
    layout: Garden.new(),
    records,
    pots,
    next_commission: first_commission,
    rng: random.new(seed),
    seed,
  }
}

pub fn Game.bloom(self, pot: Pot) -> Kind { @records.kind_of(@pots[pot]) }

pub fn Game.blooms(self) -> [Kind; pot_count] {
  claim every pot in 0..pot_count { result[pot] == @records.plants[@pots[pot]].genome.kind() }

  var kinds = [@bloom(0); pot_count]
  for pot in 1..pot_count { kinds[pot] = @bloom(pot) }
  kinds
}

pub fn Game.day(self) -> List<Round> {
  // The birds' rules are applied to the garden as the gardener left it.
  claim result.size == 3
  claim every hour: Hour { result[Int(hour)] == rounds.plan(@layout, @blooms(), hour) }

  rounds.plan_day(@layout, @blooms())
}

pub fn Game.move(edit self, thing: Thing, to: Cell) {
  require not @has_flown
  proved require not @has_flown

  claim garden.is_moved(old @layout, @layout, thing, to)
  claim @pots == old @pots

  @layout.move(thing, to)
}

pub fn Game.change_ribbon(edit self, perch: Perch) {
  require not @has_flown
  proved require not @has_flown

  claim garden.is_same_but_for_ribbon(old @layout, @layout, perch)
  claim @pots == old @pots

  @layout.change_ribbon(perch)
}

// Lets the birds fly, and gathers the seeds.
pub fn Game.fly(edit self) {
  require not @has_flown
  proved require not @has_flown

  claim @layout == old @layout and @pots == old @pots

  // No visit is made up, so the birds' rules hold for the records too.
  claim every id in (old self).records.visits.size..@records.visits.size {
    is_planned(@records.visits[id], (old self).day(), @pots)
  }

  // The gardener gets each of the day's seeds and no other, and keeps those that were earned.
  claim every id: SeedId {
    copies_in(@tin, id) - copies_in(old @tin, id)
      == Int((old self).records.seeds.size <= id < @records.seeds.size)
  }

  first_seed = @records.seeds.size
  record_day(edit @records, @day(), @season, @pots, edit @rng)
  gather(edit @tin, @records.seeds, first_seed, @pots)
  @has_flown = true
}
