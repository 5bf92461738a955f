import random
import ./game { Game }
import ./player { Player, down, left, right, screen_after, up }
import ./reading { message_of }

fn advice_after(keys: Str) -> Text { message_of(screen_after(keys)) }

test "the first garden needs stirring, and one swap does it" {
  expect advice_after("").starts_with("These seeds would be just like their parents.")
  expect advice_after("e b ").is_empty()
}

test "a pot that would get no seeds says why" {
  expect advice_after("l").starts_with("No bird comes to L.")
  expect advice_after("i b ") == "Ember can't drink from I, but chases off the birds that could."
  expect advice_after("b {right.repeat(4)} c {right.repeat(4)} d {down.repeat(4)} a")
    == "Ember visits A, but no other flower, so there's no cross."
}

test "a gene that's died out is pointed out" {
  expect advice_after("\r\r{down.repeat(30)}efgh\r\r")
    == "A gene has died out here. To get it back, sow a wild short blue."
}

// In season 2, I is the only long flower. Ember guards A and Jade guards I, each beside a feeder,
// and Needle finds nothing.
fn with_no_seeds(seed: Int = 1) -> Player {
  var player = Player.new(seed)
  _ = player.press("\r\r{down.repeat(30)}{up}{up}jkl\r\r")
  _ = player.press("b {right}{right} c {right}{right} d {right.repeat(4)}{down} i {left}{left} ")
  _ = player.press("\t\t\t\t\t i{left} ")
  player
}

test "a day with no seeds isn't said to have seeds like their parents" {
  var player = with_no_seeds()
  screen = player.press("")
  expect screen.contains("Today's seeds: 0")
  expect message_of(screen) == "No bird visits two flowers, so there will be no seeds."
}

// Judges a screen's advice by what the birds then did. `pot` is the one that was pointed at.
fn is_borne_out(screen: Str, flown: Game, pot: Pot?) -> Bool {
  advice = message_of(screen)
  records = flown.records
  visits = records.visits.filter(visit => visit.season == flown.season)
  seeds = records.seeds.filter(seed => records.visits[seed.delivery].season == flown.season)
  if pot is some(pointed) {
    (plant, letter) = (flown.pots[pointed], pot_letter(pointed))
    if not seeds.any(seed => seed.mother == plant or seed.father == plant) {
      visitors = visits.filter(visit => visit.plant == plant).map(visit => visit.bird)
      if visitors.is_empty() {
        return advice.starts_with("No bird comes to {letter}.")
          or advice.contains("can't drink from {letter},")
      }

      return visitors.any(bird => advice.starts_with("{bird.title} visits {letter}, but no other"))
    }
  }

  blooms = flown.blooms()
  lost = Wild.all.filter(wild => match wild {
    :scarlet => blooms.all(kind => kind.red == 0)
    :blue => blooms.all(kind => kind.blue == 0)
    :white => blooms.all(kind => kind.tube == 0)
  })

  if not lost.is_empty() {
    return lost.any(wild => advice.ends_with("a wild {wild.kind.name()}."))
  }

  if seeds.is_empty() { return advice.ends_with("there will be no seeds.") }
  advice.is_empty()
    or advice.starts_with("These seeds would be just like") and seeds.all(seed => {
      [seed.mother, seed.father].all(parent => records.kind_of(parent) == seed.genome.kind())
    })
}

test "in any game, the advice is borne out by the flight that follows" (seed: Int) {
  var rng = random.new(seed)

  // Chance alone hardly ever makes a garden with few seeds, so half of the games start from one.
  var player = if rng.below(2) == 0 {
    with_no_seeds(seed)
  } else {
    Player.in_drawn_season(seed, edit rng)
  }

  player.maybe_tie_ribbons(edit rng)
  for _ in 0..rng.below(3) { player.rearrange(edit rng) }
  on_a_perch = player.press("a\t")
  on_pots = List.filled_by(pot_count, pot => player.press("{pot_letter(pot)}"))
  player.press_unseen(:enter)
  expect is_borne_out(on_a_perch, player.app.game, none)
  for pot in 0..pot_count { expect is_borne_out(on_pots[pot], player.app.game, pot) }
}
