// The flight next door, which meets a commission and brings its seeds home.
part of game

// How a flight next door ends. A commission that's met after its answer was shown earns nothing.
pub type Outcome = missing(List<Pod>) | earned(List<Earned>) | met_with_answer

// All is as it was, even the luck, but for the seeds and records that commissions have added.
pub spec fn is_home_untouched(before: Game, after: Game) -> Bool {
  before.season == after.season
    and before.layout == after.layout
    and before.pots == after.pots
    and before.has_flown == after.has_flown
    and before.wish_season == after.wish_season
    and before.sown == after.sown
    and identical(before.rng, after.rng)
    and (every id: SeedId { copies_in(before.tin, id) <= copies_in(after.tin, id) })
    and is_only_added_to(before.records, after.records)
    and every id in before.records.plants.size..after.records.plants.size {
      after.records.plants[id].commission is not none
    }
}

// Gives up what the next commission would earn.
pub fn Game.see_answer(edit self) {
  claim is_home_untouched(old self, self) and @has_seen_answer

  @has_seen_answer = true
}

// Lets the birds fly in the neighbor's garden.
pub fn Game.fly_next_door(edit self, attempt: Attempt) -> Outcome {
  require not @has_flown and @next_commission == attempt.commission.number
  proved require not @has_flown and @next_commission == attempt.commission.number

  // A try that misses a pod leaves no trace, and any other meets the commission for good.
  claim (result is :missing(_)) == not attempt.missing().is_empty()
  claim if result is :missing(_) {
    identical(self, old self)
  } else {
    @next_commission == Number.of(attempt.commission.number + 1) and not @has_seen_answer
  }

  claim is_home_untouched(old self, self)
  claim if old @has_seen_answer {
    identical(@records, old @records) and identical(@tin, old @tin)
  }

  // The neighbor's plants are recorded in the order of their pots, and no visit is made up.
  spec first_plant = (old @records).plants.size
  claim if result is :earned(_) {
    @records.plants.size == first_plant + pot_count and every pot in 0..pot_count {
      @records.plants[first_plant + pot].genome.kind() == attempt.commission.blooms[pot]
    }
  }

  claim every id in (old self).records.visits.size..@records.visits.size {
    any pots: [PlantId; pot_count] {
      (every pot in 0..pot_count { pots[pot] == first_plant + pot })
        and is_planned(@records.visits[id], attempt.day(), pots)
    }
  }

  missing = attempt.missing()
  if not missing.is_empty() { return :missing(missing) }

  commission = attempt.commission
  @next_commission = Number.of(commission.number + 1)
  if replace(edit @has_seen_answer, false) { return :met_with_answer }

  var pots: [PlantId; pot_count] = [0; pot_count]
  for pot, kind in commission.blooms { pots[pot] = @records.add_next_door(commission.number, kind) }

  first_seed = @records.seeds.size
  prove every id: SeedId {
    if id >= first_seed { copies_in(@tin, id) == 0 }
  }

  var rng = random.stream(@seed, commission.number), harvest: Tin = Map()
  record_day(edit @records, attempt.day(), @season, pots, edit rng)
  gather(edit harvest, @records.seeds, first_seed, pots)
  :earned(bring_home(edit @tin, harvest, commission, pots, proof_only(@records)))
}
