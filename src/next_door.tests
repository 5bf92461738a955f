import random
import ./commissions { Number }
import ./garden { Cell, Thing }
import ./plain_birds
import ./player { Player, down, escape, first_answer, left, perch_for_jade, right, shift_tab, up }
import ./reading { drawn_in, footer_of, line_of, line_with, message_of, sidebar_of, words_of }

fn request_on(screen: Str) -> Text { words_of(message_of(screen)) }
fn is_lifted(screen: Str) -> Bool { screen.contains("↕") and screen.contains("Esc put back") }

test "n opens commission 1, where a pot can't be lifted and one move ticks the pod" {
  var player = Player.new()
  expect footer_of(player.press("")).ends_with("t tree  n neighbor  ? help")
  screen = player.press("n")
  expect screen.starts_with(" Commission 1 ") and screen.contains("Today's seeds: 24")
  expect request_on(screen) == "☐ H × K by Jade 0 of 1 moves used"
  refused = player.press("h ")
  expect refused.contains("Pots can't be lifted") and not is_lifted(refused)

  expect request_on(player.press(first_answer)) == "✓ H × K by Jade 1 of 1 moves used"
  expect line_of(player.press("1"), :jade)
    == "Jade ■■○ defends H→K→J→╩ perch 2 pays: nectar 34 ≥ chasing 27"
  expect line_of(player.press("2"), :jade)
    == "Jade ■■○ defends H→K→J→╩ perch 2 pays: nectar 29 ≥ chasing 27"
  expect line_of(player.press("3"), :jade)
    == "Jade ■■○ circuit F→E→H perch 2 won't pay: nectar 21 < chasing 27"
}

test "a drop that's refused says why, and the thing stays lifted" {
  var player = Player.new()
  var screen = player.press("n{first_answer}\t\t\t {right}{each(" ", "\r")}")
  expect screen.contains("That would use 2 moves") and is_lifted(screen)
  screen = player.press(escape)
  expect request_on(screen) == "✓ H × K by Jade 1 of 1 moves used" and not is_lifted(screen)

  screen = player.press("\t\t {right}{right}{up}{up} ")
  expect request_on(screen) == "☐ H × K by Jade 0 of 1 moves used"
  screen = player.press(" h ")
  expect screen.contains("Pots can't be displaced") and is_lifted(screen)
  screen = player.press("\t\t\t ")
  expect screen.contains("That would use 2 moves") and is_lifted(screen)
}

test "the ticks follow what's carried, but not to where it can't be dropped" {
  var player = Player.new()
  carried = player.press("nh\t\t {left}{left}{down}{down}")
  expect request_on(carried) == "✓ H × K by Jade 1 of 1 moves used"
  over_a_pot = player.press("k")
  expect request_on(over_a_pot) == "☐ H × K by Jade 0 of 1 moves used"
  expect over_a_pot.contains("Pot K") and over_a_pot.contains("Today's seeds: 24")
}

test "Esc goes home, where all is as it was, and the commission starts afresh" {
  var player = Player.new()
  fresh = player.press("n")
  home = player.press("{escape}e b 3j")
  expect player.press("n") == fresh
  expect player.press("{first_answer}2{escape}") == home and player.press("n") == fresh
}

test "n does nothing while something is lifted, or once the birds have flown" {
  var player = Player.new()
  screen = player.press(each("a ", "\r", "\r\r", "\r\r\r\r", "?"))
  expect player.press("n") == screen
}

test "a notice stays until the next key that the commission itself takes" {
  var player = Player.new()
  noticed = player.press(each("na ", "n\r\r"))
  expect player.press(each("t", "?{escape}", "qn", "sn", shift_tab)) == noticed
  expect player.press("1") != noticed
}

test "a neighbor's pot isn't given the tree or the origin of the one at home" {
  var player = Player.in_bloom()
  expect player.press("\ra").contains("by Ember")
  screen = player.press("na")
  expect screen.contains("Pot A  short scarlet") and not screen.contains("by Ember")
  expect player.press("t") == screen
}

test "a flight that misses a pod says so and records nothing, and the next try can meet it" {
  var player = Player.new()
  arranged = player.press("n\t\t {left} ")
  expect line_of(arranged, :jade).starts_with("Jade ■")
  expect line_of(arranged, :jade).ends_with("perch 2 pays: nectar 18 ≥ chasing 18")
  expect player.press("\r").contains("The birds are out")
  expect sidebar_of(player.press("\r"))[1..4] == ["Not met. Missing:", "", "H × K by Jade"]
  expect player.press("v").contains("The birds haven't flown yet.")
  expect player.press("{escape}1") == arranged

  expect request_on(player.press(" {left}{down}{down} ")) == "✓ H × K by Jade 1 of 1 moves used"
  met = player.press("\r\r")
  expect met.contains("Commission 1 is met") and met.contains("You earned 2 seeds.")
  expect line_with(met, "×") == "2 seeds H ✿ short blue × K ══✿ long white by Jade"
}

test "the page for a met commission has a row for each pod, in the order asked" {
  var player = Player.new(1, 10)
  _ = player.press("na\t\t {left.repeat(3)} \t\t {left.repeat(4)}{up} \t {left.repeat(3)} ")
  met = player.press("\r\r")
  expect met.contains("You earned 3 seeds.")
  expect met.lines()[5..8].map(words_of) == [
    "1 seed H ══✿ long lilac × J ═✿ medium pink by Needle",
    "1 seed D ✿ short scarlet × I ══✿ long lilac by Jade",
    "1 seed C ✿ short blue × L ══✿ long scarlet by Jade",
  ]
}

test "on the page for a met commission, t opens the tree of the pot that's pointed at at home" {
  var player = Player.new()
  met = player.press("jn{first_answer}\r\r")
  expect met.contains("Commission 1 is met")
  expect player.press("t").starts_with(" Family tree of plant #10 ")
  expect player.press(escape) == met
}

test "after a commission is met, home is as it was, and n opens the next" {
  var player = Player.new()
  home = player.press("")
  expect player.press("n{first_answer}\r\r\r") == home and home.contains("Today's seeds: 24")
  expect player.press("n").starts_with(" Commission 2 ")
}

test "watching the flight next door ends as skipping it does" {
  var watcher = Player.new(), skipper = Player.new()
  keys = "n{each("", first_answer)}\r"
  expect watcher.press(keys).contains("H × K by Jade")
  while watcher.app.is_animating() { watcher.app.tick() }
  expect watcher.press("") == skipper.press("{keys}\r")
  expect watcher.app.game.records == skipper.app.game.records
}

test "Esc calls off a flight next door, and the commission can still be met" {
  var player = Player.new()
  arranged = player.press("n{first_answer}")
  expect request_on(arranged) == "✓ H × K by Jade 1 of 1 moves used"
  flight = player.press("\r")
  for _ in 0..each(0, 100) { player.app.tick() }
  expect player.press(escape) == arranged
  expect footer_of(flight).contains("Esc call off the flight")
  expect player.press("v").contains("The birds haven't flown yet.")

  met = player.press("{escape}\r{each("\r", " ")}")
  expect met.contains("Commission 1 is met") and met.contains("You earned 2 seeds.")
  expect line_with(player.press("v"), "▸").starts_with("▸ 27 ")

  at_home = player.press("{escape}\r\r")
  expect at_home.contains("The birds are out") and not at_home.contains("Esc")
  expect player.press(escape).contains("Choose which seeds to sow")
}

test "a flight that's called off reports nothing missing, even if the one before it did" {
  var player = Player.new()
  arranged = player.press("n")
  expect player.press("\r{escape}") == arranged
  expect player.press("\r\r").contains("Not met. Missing:")
  expect player.press("\r{escape}") == arranged
}

test "in any commission, Esc at any time in a flight leaves all as it was before" (
  seed: Int,
  number: Number,
) {
  var player = Player.new(seed, number), rng = random.new(seed)
  if rng.below(2) == 0 { player.solve_next() } else { player.press_unseen(:char('n')) }
  arranged = player.press(["", "2\t", "sy", "3a"][rng.below(4)])

  // On a pot, Space brings up a notice, which mustn't come back after the flight.
  if arranged.contains("Suits") { player.press_unseen(:char(' ')) }
  player.press_unseen(:enter)
  for _ in 0..rng.below(400) {
    var later = copy player.app
    later.tick()
    if later.is_animating() { player.app = later }
  }

  expect player.press(escape) == arranged
}

test "a trip that earns nothing leaves the same flowers to bloom" (seed: Int) {
  var players = [Player.new(seed), Player.new(seed)]
  _ = players[1].press("n\r\r{escape}")
  for edit player in players {
    var rng = random.new(seed)
    for _ in 0..3 { player.play_season(edit rng) }
  }

  expect players[0].app.game.records == players[1].app.game.records
  expect players[0].app.game.pots == players[1].app.game.pots
}

test "after the last commission, n says that none are left" {
  var player = Player.new(1, 999)
  player.solve_next()
  expect player.press("\r\r").contains("Commission 999 is met")
  home = player.press("\r")
  screen = player.press("n")
  expect screen.contains("No commissions are left.") and screen.starts_with(" Bred by Hummingbirds")
  expect player.press("1") == home
  expect player.press("n\r\r").contains("This pod is commission 999's.")
}

test "any plain key takes away the notice that no commissions are left" {
  var player = Player.new(1, 999)
  player.meet_next()
  home = player.press("\t")
  noticed = player.press("n")
  expect noticed != home and player.press(shift_tab) == noticed
  expect player.press(each("t", "?{escape}", "qn")) == home
}

test "s asks first, and any key but y leaves the commission as it was" {
  var player = Player.new()
  home = player.press("")
  expect player.press("s") == home
  before = player.press("n")
  expect footer_of(before).ends_with("s answer  Esc home  ? help")
  question = player.press("s")
  expect question.contains("Show an answer?") and request_on(question) == request_on(before)
  expect player.press(shift_tab) == question
  expect player.press(each("n", "s", "\r", escape)) == before
  expect player.press("{first_answer}\r\r").contains("You earned 2 seeds.")
}

test "a commission whose answer was shown earns and records nothing, even on a later trip" {
  var player = Player.new(1, 10)
  fresh = request_on(player.press("n"))
  expect fresh.count("☐") == 3 and fresh.ends_with(" 0 of 3 moves used")
  shown = player.press("{each("", "\t {down}")}sy")
  expect request_on(shown).count("✓") == 3 and shown.contains("3 of 3 moves used")
  expect shown.contains("Earns nothing") and not is_lifted(shown)

  expect request_on(player.press("{escape}n")) == fresh
  _ = player.press("{escape}{each("", "\r\r\r\r\r")}")
  records = copy player.app.game.records
  player.solve_next()
  expect player.press("").lines()[19..23] == shown.lines()[19..23]
  met = player.press("\r\r")
  expect met.contains("Commission 10 is met") and met.contains("it earns nothing")
  expect player.app.game.records == records and player.press("\rw").contains("3 of 27 kinds")

  next = player.press("{escape}n")
  expect next.starts_with(" Commission 11 ") and not next.contains("Earns nothing")
}

test "in any commission, the ticks and the flight agree with the plain rules" (
  seed: Int,
  number: Number,
) {
  var player = Player.new(seed, number), rng = random.new(seed)
  commission = Commission.new(number)
  var layout = copy commission.start
  _ = player.press("n")

  // Some of the answer's moves give some of the pods.
  for thing in garden.fixtures() {
    if rng.below(4) == 0 { continue }
    player.carry(layout.cell_of(thing), commission.answer.cell_of(thing))
    layout.move(thing, commission.answer.cell_of(thing))
  }

  seeds = plain_birds.seeds_of(layout, commission.blooms)
  request = request_on(player.press(""))
  landed = player.press("\r\r")
  notice = landed.lines()[1..9].join("\n")
  counts =
    commission.request.map(pod => seeds.count(set => set == (pod.first, pod.second, pod.bird)))
  for index, pod in commission.request {
    expect request.contains("{if counts[index] > 0 { "✓" } else { "☐" }} {pod.name()}")
    expect notice.contains(pod.name()) == (counts[index] == 0)
  }

  expect landed.contains("You earned {counts.sum()} seed") == not counts.has(0)
  expect player.app.game.records.visits.is_empty() == counts.has(0)
}

fn outlines_on(screen: Str) -> Int { screen.count("┄┬┄") + screen.count("└┴┘") }

test "there are no ribbons next door, a perch's empty cell is marked, and home keeps its ribbon" {
  var player = Player.new()
  home = player.press(perch_for_jade)
  fresh = player.press("n\t")
  expect not fresh.contains("∞") and not fresh.contains("ribbon") and outlines_on(fresh) == 0
  expect line_of(fresh, :ember).starts_with("Ember ■")
    and line_of(fresh, :ember).contains("perch 1 pays")
    and fresh.contains("Today's seeds: 24")
  expect player.press("r") == fresh

  moved = player.press(first_answer)
  expect drawn_in(moved, Cell { column: 10, row: 2 }) == ["┄┬┄", " ┆2"] and outlines_on(moved) == 1
  expect player.press(" {right}{right}{up}{up} a\t") == fresh

  expect player.press(escape) == home
  expect home.contains("Perch 1  Jade's ribbon") and home.contains("Today's seeds: 26")
}

test "a starting cell is marked while its thing is carried and in flight, but never at home" {
  var player = Player.new()
  expect outlines_on(player.press("\t {down} n\t\t ")) == 0
  expect outlines_on(player.press(down)) == 1

  // Over a pot, the garden is shown as it stands.
  expect outlines_on(player.press("k")) == 0
  flight = player.press("{up} \r")
  expect flight.contains("The birds are out") and outlines_on(flight) == 1
  expect outlines_on(player.press("\r{escape}")) == 0 and outlines_on(player.press("\r")) == 0
}

// A cell that a thing has left is often taken by another, as those are half of the targets.
test "in any commission, just the empty starting cells are marked, each with its thing's number" (
  seed: Int,
  number: Number,
) {
  var player = Player.new(1, number), rng = random.new(seed)
  var attempt = Attempt.new(Commission.new(number))
  (start, things, cells) = (attempt.commission.start, garden.fixtures(), garden.all_cells())
  _ = player.press("n")
  for _ in 0..8 {
    thing = things[rng.below(5)]
    to = if rng.below(2) == 0 {
      start.cell_of(things[rng.below(5)])
    } else {
      cells[rng.below(cells.size)]
    }

    player.carry(attempt.layout.cell_of(thing), to)
    if attempt.move(thing, to) is not none { player.press_unseen(:escape) }

    screen = player.press("")
    gone = things.filter(other => attempt.layout.thing_at(start.cell_of(other)) is none)
    expect outlines_on(screen) == gone.size
    for other in things {
      (itself, outline) = pictures_of(other)
      expect drawn_in(screen, attempt.layout.cell_of(other)) == itself
      if gone.has(other) { expect drawn_in(screen, start.cell_of(other)) == outline }
    }
  }
}

// How a perch or a feeder looks next door, and how its empty starting cell does.
fn pictures_of(thing: Thing) -> (List<Text>, List<Text>) {
  match thing {
    :perch(perch) => (["━┳━", " ┃{perch + 1}"], ["┄┬┄", " ┆{perch + 1}"])
    :feeder(feeder) => ([" ▆{feeder + 1}", "╘╩╛"], [" ░{feeder + 1}", "└┴┘"])
    :pot(_) => panic("pots don't move")
  }
}
