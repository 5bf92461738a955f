// What there is to sow, and what the gardener has sown in each pot.
part of game

// What has been sown in a pot, and comes up next season. `seed` is none for a cutting.
type Planting { packet: Packet, seed: SeedId? }

// It's a cutting, or a seed of its packet's that can still grow.
spec fn is_sound(planting: Planting, records: Records, pots: [PlantId; pot_count]) -> Bool {
  match planting.seed {
    some(id) => can_grow(id, planting.packet, records, pots)
    none => planting.packet is :cutting(_)
  }
}

// Counts the places that hold a seed, in the tin and in the pots.
spec fn copies_held(tin: Tin, sown: [Planting?], id: SeedId) -> Int {
  copies_in(tin, id) + sown.count(planting => planting?.seed == id)
}

// Counts the ways, out of `genes.toss_count`, in which a packet gives each kind of flower.
pub fn Game.odds(self, packet: Packet) -> Map<Kind, Int> {
  match packet {
    :pod(pod) => genes.odds(@bloom(pod.first), @bloom(pod.second))
    :earned(earned) =>
      genes.odds(@records.kind_of(earned.parents.0), @records.kind_of(earned.parents.1))
    :cutting(wild) => Map.of_pairs([(wild.kind, genes.toss_count)])
  }
}

// Lists the pods in the order earned, then those from home with the most promising first, and then
// the cuttings.
pub fn Game.packets(self) -> List<Packet> {
  (held, blooms) = (@tin.keys(), @blooms())
  from_home = held.filter_map(packet => if packet is :pod(pod) { pod } else { none })
  held.filter(packet => packet is :earned(_))
    + from_home.sorted_by(pod => pod.rank(blooms)).map(pod => Packet.pod(pod))
    + Wild.all.map(wild => Packet.cutting(wild))
}

// Returns none for a cutting, as they're never used up.
pub fn Game.seeds_left(self, packet: Packet) -> Size? { @tin.get(packet)?.size }

// Counts the seeds from next door that haven't been sown.
pub fn Game.unsown_earnings(self) -> Int {
  claim every earned: Earned { (@seeds_left(:earned(earned)) else 0) <= result }

  @tin.entry_list().sum(pod => if pod.key is :earned(_) { pod.value.size } else { 0 })
}

pub fn Game.sown_in(self, pot: Pot) -> Packet? { @sown[pot]?.packet }

pub fn Game.has_sown(self) -> Bool { @sown.any(planting => planting is not none) }

// Puts what was sown in a pot back in the tin, so that the pot keeps its plant.
pub fn Game.unsow(edit self, pot: Pot) {
  claim every other: Pot {
    @sown_in(other) == if other == pot { none } else { (old self).sown_in(other) }
  }

  claim every id: SeedId {
    copies_held(@tin, @sown, id) == copies_held(old @tin, old @sown, id)
  }

  claim @layout == old @layout and @pots == old @pots and identical(@records, old @records)

  if @sown[pot].take() is some(planting) and planting.seed is some(seed) {
    @tin.get_or_insert(planting.packet, []).push(seed)
  }
}

// Returns false, and changes nothing, if the packet is empty.
pub fn Game.sow(edit self, pot: Pot, packet: Packet) -> Bool {
  require @has_flown
  proved require @has_flown

  claim result == (packet is :cutting(_) or ((old self).seeds_left(packet) else 0) > 0)
  claim every other: Pot {
    @sown_in(other) == if result and other == pot { packet } else { (old self).sown_in(other) }
  }

  claim every id: SeedId {
    copies_held(@tin, @sown, id) == copies_held(old @tin, old @sown, id)
  }

  claim @layout == old @layout and @pots == old @pots and identical(@records, old @records)

  var seed: SeedId? = none
  if packet is not :cutting(_) {
    edit seeds = @tin.get(packet) else return false
    seed = seeds.pop() else return false
  }

  @unsow(pot)
  @sown[pot] = Planting { packet, seed }
  true
}
