import codec
import random { Rng }
import sha256
import ./garden
import ./player { Player, down, escape, left, screen_after, shift_tab }
import ./pods { pods_of_day }
import ./reading { footer_of, line_with, sidebar_of }

test "quitting takes a y, and any other key only cancels it" {
  var player = Player.new()
  expect player.press("q").contains("The garden isn't saved")
  expect not player.press("\r").contains("Quit?") and not player.app.game.has_flown
  expect not player.app.has_quit
  _ = player.press("qy")
  expect player.session.has_quit()
}

test "the birds fly on behind the question about quitting, which outlasts Shift-Tab" {
  var player = Player.new()
  _ = player.press("\rq")
  while player.app.is_animating() { player.app.tick() }
  asked = player.press("")
  expect asked.contains("Choose which seeds to sow") and asked.contains("Quit?")
  expect player.press(shift_tab) == asked
  expect not player.press("a").contains("Quit?") and not player.app.game.has_sown()
}

test "a capital letter points at a pot, but is no command" {
  var player = Player.new()
  on_perch = player.press("\t")
  for capital in ["N", "Q", "R", "T", "V", "W"] { expect player.press(capital) == on_perch }
  expect player.press("E").contains("Pot E")
  next_door = player.press("n")
  expect player.press("S") == next_door
}

test "the cursor and the hour last from season to season, and a commission has its own" {
  var player = Player.new()
  home = player.press("3j\r\r\r\r{escape}")
  expect home.starts_with(" Bred by Hummingbirds") and home.contains("Season 2")
  expect home.contains("[evening]") and home.contains("Pot J")
  expect player.press("n").contains("[morning]")
}

test "help opens over any screen, and holds the birds still" {
  var player = Player.new()
  expect player.press("\r").contains("The birds are out") and player.app.is_animating()
  expect player.press("?").contains("How it works") and not player.app.is_animating()
  expect player.press(escape).contains("The birds are out")
}

// Enter and the pots' letters come up often, so that a run gets through several seasons.
const keys: List<Key> = [
  :enter,
  :enter,
  :enter,
  :enter,
  :escape,
  :tab,
  :up,
  :down,
  :left,
  :right,
  :home,
  :page_down,
]

const letters: List<Char> = "abcdefghijkl   123tvw?qnsyrré".char_list()

fn any_key(edit rng: Rng) -> Key {
  if rng.below(2) == 0 {
    keys[rng.below(keys.size)]
  } else {
    :char(letters[rng.below(letters.size)])
  }
}

test "no keys can break a screen" (seed: Int) {
  var app = App.new(seed), rng = random.new(seed)
  for _ in 0..300 {
    if rng.below(5) == 0 { app.tick() } else { app.press(any_key(edit rng)) }
    expect app.draw() succeeds
  }
}

test "no keys can break a screen in a game that earns seeds" (seed: Int, number: Number) {
  var player = Player.new(seed, number), rng = random.new(seed)
  player.solve_next()
  player.press_unseen(:enter)
  for _ in 0..100 {
    player.press_unseen(any_key(edit rng))
    expect player.app.draw() succeeds
  }
}

test "in every part of a game, the help lists just the keys that do something" {
  var player = Player.new(), rng = random.new(1), stages = Set<(Text, Bool)>()
  for _ in 0..200 {
    player.press_unseen(if rng.below(4) == 0 { :char('n') } else { keys[rng.below(keys.size)] })
    stages.add((player.app.stage.name, player.app.is_animating()))

    // This points at a pot, wherever one can be pointed at.
    var reader = copy player
    help = reader.press("a?")
    listed = footer_of(help).words().list()
    for (name, key) in [("t", "t"), ("v", "v"), ("w", "w"), ("q", "q"), ("Esc", escape)] {
      var trier = copy reader
      expect listed.has(name) == (trier.press(key) != help)
    }
  }

  // There are five stages, and next door the birds may be out or not.
  expect stages.size == 6
}

// People may share a game's number or a commission's, so those have to keep their meaning. The next
// three tests guard that. One fails if a rule about the birds changes, or the order in which luck
// is drawn. Unless you meant to change what a number gives, mend the code and leave the value here.
// If you did, get the other tests to pass first, then copy in the new value and say so in the
// commit.
//
// They also depend on the keys that `Player.play_season` draws, and the digests on how values
// print, so renaming a field changes one. If that's all that changed, print the value as it was.

test "a game's number and keys grow the flowers that they always have" {
  var player = Player.new(1), rng = random.new(1)
  for _ in 0..6 { player.play_season(edit rng) }
  expect player.app.game.blooms().map(kind => kind.name()).join(", ")
    == "medium sky, long pink, short blue, short blue, long white, long pink, medium pink, "
      + "short scarlet, long pink, short sky, medium sky, medium white"
}

test "without ribbons, games have the visits and the seeds that they always have" {
  var all = ""
  for seed in 1..=50 {
    var player = Player.new(seed), rng = random.new(seed)
    for _ in 0..6 { player.play_season(edit rng) }
    records = player.app.game.records
    all.add("{records.visits} {records.seeds.map(set => (set.delivery, set.genome.kind()))}\n")
  }

  expect codec.hex(sha256.sha256(all)[..8]) == "3881df3287f63965"
}

test "every commission has the garden, the request and the answer that it always has" {
  set_time_limit(120s)
  var all = ""
  for number in 1..=999 {
    commission = Commission.new(number)
    all.add("{commission.blooms} {commission.request}\n")
    for layout in [commission.start, commission.answer] {
      cells = garden.all_things().map(thing => layout.cell_of(thing))
      all.add("{cells} {pods_of_day(layout, commission.blooms)}\n")
    }
  }

  expect codec.hex(sha256.sha256(all)[..8]) == "78071bedf89fddf8"
}

test "the README's first season goes as it says, in any game" (seed: Int) {
  var player = Player.new(seed)
  expect sidebar_of(player.press("e b "))[10] == "3  C ✿  × E ✿   Ember"
  _ = player.press("\r")
  while player.app.is_animating() { player.app.tick() }
  expect player.press("a").contains("A ↳  seed of C × E")
  expect line_with(player.press("\rt"), "▸").starts_with("▸ ✿ short lilac #13 bred by Ember")
  expect player.press("{escape}\r").contains("Enter fly")
}

test "the README's ribbon and commission go as it says" {
  expect screen_after("i b ").contains("Ember can't drink from I")
  expect screen_after("i b \trr").contains("Perch 1  Jade's ribbon")
  expect screen_after("n\t\t {left}{left}{down}{down} \r\r").contains("You earned 2 seeds.")
}
