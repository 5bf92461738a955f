// The turn of the season, when what was sown comes up.
part of game

// No seed is sown in two pots. Game's claims say so with a count, and this says it for each pair of
// pots, which is how `next_season` shows that growing one pot's seed leaves the others ungrown.
proof fn sown_once(game: Game) {
  claim every a in 0..pot_count {
    every b in 0..pot_count {
      if a != b and game.sown[a]?.seed is some(id) { game.sown[b]?.seed != id }
    }
  }
}

// The plant is what the gardener was shown for this pot while sowing: the plant that was there, a
// new wild one, or a new seedling of the pod's two parents and its bird.
spec fn has_come_up(before: Game, pot: Pot, plant: PlantId, records: Records) -> Bool {
  packet = before.sown_in(pot) else return plant == before.pots[pot]
  before.records.plants.size <= plant < records.plants.size and match records.plants[plant].seed {
    some(id) => id < records.seeds.size and belongs_in(records.seeds[id], packet, before.pots)
    none => packet is :cutting(wild) and records.plants[plant].genome.kind() == wild.kind
  }
}

// What was sown takes the place of each pot's plant, and the other seeds are thrown away.
pub fn Game.next_season(edit self) {
  require @has_flown
  proved require @has_flown

  claim never panics except [season_after]
  claim every pot in 0..pot_count { has_come_up(old self, pot, @pots[pot], @records) }
  claim @layout == old @layout
  claim not @has_flown and @season == old @season + 1

  proof sown_once(self)
  for pot in 0..pot_count {
    invariant @records.seeds == (old self).records.seeds
    invariant @records.plants.size >= (old self).records.plants.size
    invariant every done in 0..pot {
      @sown[done] is none and has_come_up(old self, done, @pots[done], @records)
    }

    invariant every later in pot..pot_count {
      @sown[later] == (old self).sown[later] and @pots[later] == (old self).pots[later]
    }

    invariant every later in pot..pot_count {
      if @sown[later] is some(waiting) { is_sound(waiting, @records, (old self).pots) }
    }

    planting = @sown[pot].take() else continue
    @pots[pot] = match planting.packet {
      :cutting(wild) => @records.add_wild(wild)
      :pod(_) | :earned(_) =>
        @records.grow(planting.seed else panic("sowing from a pod takes a seed"))
    }
  }

  @tin.clear()
  @has_flown = false
  @season = season_after(@season)
  if @wish_season is none and @blooms().has(genes.wish) { @wish_season = @season }
}

// This stands apart so that `next_season` can claim that nothing else in it panics. Nobody plays
// enough seasons to overflow an Int.
fn season_after(season: Int) -> Int { season + 1 }
