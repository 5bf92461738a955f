import ./birds { Bird }
import ./commissions { Commission }
import ./plain_birds
import ./records { Visit }

// The blue flower in pot E takes B's place in Ember's patch, and he comes to it from scarlet C.
fn after_first_cross(seed: Int = 1) -> Game {
  var game = Game.new(seed)
  game.move(:pot(4), game.layout.cell_of(:pot(1)))
  game.fly()
  game
}

const scarlet_and_blue = Packet.pod(Pod { first: 2, second: 4, bird: :ember })

test "the garden starts with four of each wild plant, and none is the wish" {
  blooms = Game.new(1).blooms()
  for wild in Wild.all {
    expect wild.kind != genes.wish and blooms.count(kind => kind == wild.kind) == 4
  }
}

test "left alone, the birds only cross like with like" {
  var game = Game.new(1)
  game.fly()
  expect game.records.seeds.size > 20
  expect game.records.seeds.all(seed => seed.genome.kind() == game.records.kind_of(seed.mother))
}

test "a seed blooms next season, and takes the place of the pot's plant" {
  var game = after_first_cross()
  expect game.sow(11, scarlet_and_blue) and game.bloom(11).name() == "long white"
  game.next_season()
  expect game.season == 2 and game.bloom(11).name() == "short lilac"
  expect game.records.origin_of(game.pots[11])?.bird == Bird.ember
  expect game.bloom(10).name() == "long white" and game.seeds_left(scarlet_and_blue) is none
}

test "a pod runs out, and gets a seed back when a sowing is undone or replaced" {
  var game = after_first_cross()
  expect game.seeds_left(scarlet_and_blue) == 3
  for pot in 0..3 { expect game.sow(pot, scarlet_and_blue) }
  expect game.sow(3, :cutting(:white))
  expect not game.sow(3, scarlet_and_blue) and game.sown_in(3) == Packet.cutting(:white)

  game.unsow(0)
  expect game.sow(1, :cutting(:blue))
  expect game.seeds_left(scarlet_and_blue) == 2 and game.sown_in(0) is none
}

// Returns the genes of the seeds that three lilacs and a blue set in three seasons. Those take more
// than 100 coins, so two games won't agree by chance.
fn luck_of(seed: Int) -> List<genes.Genome> {
  var game = after_first_cross(seed)
  for pot in [0, 2, 3] { expect game.sow(pot, scarlet_and_blue) }
  for _ in 0..3 {
    game.next_season()
    game.fly()
  }

  game.records.seeds.map(set => set.genome)
}

test "two games have the same luck only if they have the same number" (first: Int, second: Int) {
  expect (luck_of(first) == luck_of(second)) == (first == second)
}

test "every bit of a game's number matters, and so does its sign" {
  var numbers = Set.of([Int.min_value(), Int.max_value()])
  for number in -50..=50 { numbers.add(number) }
  for bit in 0..63 { numbers.add(1 << bit) }
  expect Set.of(numbers.map(luck_of)).size == numbers.size
}

test "each seed gets its own coins, so one pod's seedlings come up by Mendel's odds" {
  var game = after_first_cross()
  for pot in [0, 2, 3] { expect game.sow(pot, scarlet_and_blue) }
  for _ in 0..400 {
    game.next_season()
    game.fly()
  }

  // Of 16 children of two lilacs, 4 are lilac, 1 is white, and so on.
  lilac = game.bloom(0)
  children = game.records.seeds
    .filter(set => [set.mother, set.father].all(parent => game.records.kind_of(parent) == lilac))
    .map(set => set.genome)
  expect children.size == 2400
  for red in 0..3 {
    for blue in 0..3 {
      expected = 150 * [1, 2, 1][red] * [1, 2, 1][blue]
      count = children.count(child => child.kind() == Kind { red, blue, tube: 0 })
      expect (count - expected).abs() < expected / 4
    }
  }

  // One in 16 is just like the one before it.
  twins = List.filled_by(children.size - 1, index => children[index] == children[index + 1])
  expect 115 < twins.count(is_twin => is_twin) < 185
}

fn planned_visits(game: Game) -> List<Visit> {
  game.day().flat_map(round => round.flights.flat_map(flight => flight.stops.filter_map(stop => {
    :pot(pot) = stop.thing else return none
    Visit { season: game.season, hour: round.hour, bird: flight.bird, plant: game.pots[pot] }
  })))
}

type Step = move(Thing, Cell) | change_ribbon(Perch) | sow(Pot, u8) | unsow(Pot) | meet | advance

test "whatever the gardener does, the seeds are the forecast's, and none is lost or doubled" (
  seed: Int,
  steps: List<Step>,
) {
  set_time_limit(120s)
  var game = Game.new(seed), gathered = 0
  for step in steps {
    match step {
      :move(thing, to) => if not game.has_flown { game.move(thing, to) }
      :change_ribbon(perch) => if not game.has_flown { game.change_ribbon(perch) }
      :sow(pot, choice) => if game.has_flown {
        packets = game.packets()
        _ = game.sow(pot, packets[choice % packets.size])
      }
      :unsow(pot) => game.unsow(pot)
      :meet => if not game.has_flown {
        attempt = answered(game)
        forecast = pods.pods_of_day(attempt.layout, attempt.commission.blooms)
        gathered += forecast.count(pod => attempt.commission.request.has(pod))
        _ = meet(edit game)
      }
      :advance if game.has_flown => {
        game.next_season()
        gathered = 0
      }
      :advance => {
        forecast = rounds.crosses(game.day())
        (before, visits_before) = (game.records.seeds.size, game.records.visits.size)
        game.fly()
        expect game.records.visits[visits_before..] == planned_visits(game)
        gathered += forecast.size
        expect game.records.seeds[before..].map(set => (set.mother, set.father, set.bird))
          == forecast.map(cross => (game.pots[cross.mother], game.pots[cross.father], cross.bird))
      }
    }

    held = game.tin.values().flat_map(ids => ids) + game.sown.filter_map(planting => planting?.seed)
    expect held.size == gathered and Set.of(held).size == gathered
  }
}

// What follows is a gardener who plays as a person might, by trying moves and reading the forecast.

// Prefers parents that are strong, and that have every gene between them.
fn promise(a: Kind, b: Kind) -> Int {
  [a.red + b.red, a.blue + b.blue, a.tube + b.tube].sum(doses => [0, 5, 8, 10, 11][doses])
}

fn worth(layout: Garden, blooms: [Kind; pot_count]) -> Int {
  promises = rounds.crosses(rounds.plan_day(layout, blooms))
    .map(cross => promise(blooms[cross.mother], blooms[cross.father]))
  promises.sorted().last_items(9).sum()
}

fn arrange(edit game: Game, edit rng: Rng, tries: Int) {
  things = garden.all_things()
  var best = worth(game.layout, game.blooms())
  for _ in 0..tries {
    thing = things[rng.below(things.size)]
    to = Cell { column: rng.below(garden.width), row: rng.below(garden.height) }
    var tried = copy game.layout
    tried.move(thing, to)
    if worth(tried, game.blooms()) >= best {
      best = worth(tried, game.blooms())
      game.move(thing, to)
    }
  }
}

fn sow_well(edit game: Game) {
  blooms = game.blooms()
  var pots = List.filled_by(pot_count, pot => pot).sorted_by(pot => -blooms[pot].strength())
  kept = pots.first_items(3).map(pot => blooms[pot])
  missing = Wild.all.filter(wild => not kept.any(kind => kind.has_gene_of(wild)))
  packets = game.packets().sorted_by(packet => {
    if packet is :pod(pod) { -promise(blooms[pod.first], blooms[pod.second]) } else { 0 }
  })

  for index, pot in pots[3..] {
    if missing.get(index) is some(wild) and game.sow(pot, :cutting(wild)) { continue }
    for packet in packets {
      if game.sow(pot, packet) { break }
    }
  }
}

fn play_season(edit game: Game, edit rng: Rng, tries: Int) {
  arrange(edit game, edit rng, tries)
  game.fly()
  sow_well(edit game)
  game.next_season()
}

// Returns the season in which the wish bloomed, or gives up at 40.
fn play_out(take game: Game, tries: Int) -> Int {
  var rng = random.new(7)
  while game.wish_season is none and game.season < 40 { play_season(edit game, edit rng, tries) }
  game.season
}

test "the wish takes several seasons, and comes sooner to a gardener who arranges the garden" {
  arranged = List.filled_by(12, seed => play_out(Game.new(seed), 100))
  left_alone = List.filled_by(12, seed => play_out(Game.new(seed), 0))
  expect arranged.all(seasons => 4 <= seasons <= 12)
  expect arranged.sum() + 12 <= left_alone.sum()
}

test "the wish can still be reached after two of its genes are lost" {
  var game = Game.new(1)
  game.fly()
  only = Packet.cutting(each(Wild.all))
  for pot in 0..pot_count { expect game.sow(pot, only) }
  game.next_season()
  expect play_out(game, 100) < 20
}

test "the wish is marked in the season when it first blooms, and stays marked" {
  var game = Game.new(3), rng = random.new(7)
  while not game.blooms().has(genes.wish) {
    expect game.wish_season is none
    play_season(edit game, edit rng, 100)
  }

  first = game.season
  play_season(edit game, edit rng, 100)
  expect game.wish_season == first
}

fn answered(game: Game) -> Attempt {
  var attempt = Attempt.new(Commission.new(game.next_commission else panic("none are left")))
  attempt.arrange_answer()
  attempt
}

fn meet(edit game: Game) -> List<Earned> {
  :earned(pods) = game.fly_next_door(answered(game)) else panic("it earned nothing")
  pods
}

test "a flight next door that misses a pod changes nothing" {
  var game = Game.new(1, 10)
  commission = Commission.new(10)
  expect game.fly_next_door(Attempt.new(commission)) == Outcome.missing(commission.request)
  expect game.next_commission == 10 and game.records == Game.new(1).records and game.tin.is_empty()
}

test "a commission whose answer was seen is met for nothing, and the next one earns again" {
  var game = Game.new(1)
  game.see_answer()
  expect game.fly_next_door(Attempt.new(Commission.new(1))) is :missing(_)
  expect game.fly_next_door(answered(game)) is :met_with_answer
  expect game.next_commission == 2 and game.records == Game.new(1).records and game.tin.is_empty()
  expect meet(edit game).size == 1
}

test "every commission earns the plain rules' seeds for the pods that it asks for, and no others" {
  var game = Game.new(1, each(1..=999))
  attempt = answered(game)
  commission = attempt.commission
  earned = meet(edit game)
  expect earned.map(one => one.pod) == commission.request
  expect game.tin.keys() == earned.map(one => Packet.earned(one))

  seeds = plain_birds.seeds_of(attempt.layout, commission.blooms)
  expect game.records.seeds.size == seeds.size
  for one in earned {
    Pod { first, second, bird } = one.pod
    expect game.seeds_left(:earned(one)) == seeds.count(set => set == (first, second, bird))
    expect game.odds(:earned(one))
      == genes.odds(commission.blooms[first], commission.blooms[second])
  }
}

test "earned pods are listed in the order earned, ahead of home's, and keep for one season" {
  var game = Game.new(1, 3)
  earned = meet(edit game) + meet(edit game) + meet(edit game)
  game.fly()
  expect earned.map(one => one.commission) == [3, 4, 4, 5, 5]
  expect game.packets()[..5] == earned.map(one => Packet.earned(one))
  expect game.packets()[5..] == {
    var plain = Game.new(1)
    plain.fly()
    plain.packets()
  }

  expect game.sow(0, :earned(earned[1]))
  game.next_season()
  expect game.packets().all(packet => packet is :cutting(_))
  seed = game.records.origin_of(game.pots[0]) else panic("it grew from a seed")
  expect Set.of([seed.mother, seed.father]) == Set.of([earned[1].parents.0, earned[1].parents.1])
}

test "meeting commissions changes none of the luck at home" (seed: Int, first: u8) {
  var games = [after_first_cross(seed), Game.new(seed, Int(first) + 1)]
  games[1].move(:pot(4), games[1].layout.cell_of(:pot(1)))
  _ = meet(edit games[1])
  games[1].fly()
  for _ in 0..3 {
    for edit game in games {
      for pot in [0, 2, 3] {
        _ = game.sow(pot, game.packets().filter(packet => packet is not :earned(_))[0])
      }

      game.next_season()
    }

    expect games[0].blooms() == games[1].blooms()
    _ = meet(edit games[1])
    for edit game in games { game.fly() }
  }
}

fn luck_next_door(seed: Int) -> List<genes.Genome> {
  var game = Game.new(seed, 10)
  for _ in 0..3 { _ = meet(edit game) }
  game.records.seeds.map(set => set.genome)
}

test "the game's number decides the genes of the seeds next door" {
  expect luck_next_door(1) == luck_next_door(1) and luck_next_door(1) != luck_next_door(2)
}
