import ./birds { Bird }
import ./player { Player, down, escape, left, perch_for_jade, right, up }
import ./pods { Pod }
import ./reading { drawn_in, line_of, line_with, sidebar_of }

fn cell_after(keys: Str, thing: Thing) -> (Int, Int) {
  var player = Player.new()
  _ = player.press(keys)
  cell = player.app.game.layout.cell_of(thing)
  (cell.column, cell.row)
}

test "a pot is lifted, carried and put down" {
  expect cell_after("c {down}{right} ", :pot(2)) == (4, 4)
  expect cell_after("c {down}{right}\r", :pot(2)) == (4, 4)
}

test "the hedge stops what's carried" {
  expect cell_after("a {up}{up}{up}{left}{left} ", :pot(0)) == (0, 0)
}

test "putting a pot down on another swaps them, and passing over one doesn't" {
  expect cell_after("a l ", :pot(0)) == (11, 7) and cell_after("a l ", :pot(11)) == (1, 1)
  expect cell_after("a l{up} ", :pot(11)) == (11, 7)
}

test "Esc puts it back" {
  expect cell_after("a {down}{escape}{down} ", :pot(0)) == (1, 1)
}

test "Tab goes around the perches and feeders" {
  expect cell_after("\t\t\t\t\t {down} ", :feeder(1)) == (6, 3)
  expect cell_after("\t\t\t\t\t\t {down} ", :perch(0)) == (2, 3)
}

test "what's carried is drawn at the cursor" {
  var player = Player.new()
  expect player.press("a {up}").lines()[3].contains("▝A▘↕")
}

// A bird's line in the forecast for each hour. This leaves the morning's showing.
fn day_of(edit player: Player, bird: Bird) -> List<Text> {
  ["3", "2", "1"].map(key => line_of(player.press(key), bird)).reversed()
}

// What each of those lines says after the bird's stops.
fn sums_of(edit player: Player, bird: Bird) -> List<Text> {
  day_of(edit player, bird).map(line => line.words().list()[4..].join(" "))
}

fn paying(perch: Int, nectar: [Int], chasing: Int) -> List<Text> {
  nectar.map(amount => "perch {perch} pays: nectar {amount} ≥ chasing {chasing}")
}

fn seeds_on(screen: Str) -> Int? {
  sidebar_of(screen)[9].strip_prefix("Today's seeds: ")?.to_int()
}

test "r gives perch 1 to Ember, and then to Jade, who can drink from the long flower there" {
  var player = Player.new()
  expect player.press("i b ").contains("Ember can't drink from I")
  untied = player.press("\t")
  expect seeds_on(untied) == 21 and sidebar_of(untied)[0] == "Perch 1"
  expect sums_of(edit player, :ember).all(sums => sums.starts_with("perch 1 pays"))
  day = player.app.game.day()

  embers = player.press("r")
  expect sidebar_of(embers)[0] == "Perch 1  Ember's ribbon" and player.app.game.day() == day
  expect sidebar_of(embers)[9..] == sidebar_of(untied)[9..]

  jades = player.press("r")
  expect sidebar_of(jades)[0] == "Perch 1  Jade's ribbon" and seeds_on(jades) == 26
  expect sums_of(edit player, :jade) == paying(1, [38, 32, 22], 21)
  expect day_of(edit player, :jade).all(line => line.starts_with("Jade ■■■ defends ╩→A→D→C→I "))
  expect sums_of(edit player, :ember)[..2] == paying(2, [24, 20], 18)
  expect day_of(edit player, :ember)[2].starts_with("Ember ■■○ circuit")
  expect sidebar_of(player.press("i")).has("3  C ✿  × I══✿  Jade")
  expect sidebar_of(player.press("i")).has("2  A ✿  × I══✿  Jade")
}

test "a ribbon's cross is flown, sown and named in the tree, and the ribbon stays" {
  var player = Player.new()
  expect player.press("{perch_for_jade}\r").contains("∞┃1")
  records = player.app.game.records
  expect records.visits.size == 29 and player.app.game.pots[8] == 8
  expect records.visits.filter(visit => visit.plant == 8).map(visit => visit.bird)
    == [:jade, :jade, :jade]

  row = player.app.game.packets().find(:pod(Pod { first: 2, second: 8, bird: :jade }))
    else panic("there's no C × I by Jade")
  _ = player.press("\r{down.repeat(row)}l\r")
  expect player.app.game.bloom(11).name() == "medium pink"
  expect line_with(player.press("lt"), "▸").contains("bred by Jade")

  screen = player.press("{escape}\ra\t")
  expect screen.contains("Season 2") and seeds_on(screen) == 26
  expect sidebar_of(screen)[0] == "Perch 1  Jade's ribbon"
}

// Moves the middle feeder to just above perch 2, and points at that perch.
const feeder_by_perch_2: Text = "\t\t\t\t\t {right.repeat(4)}{up} {down}"

test "a bird keeps to its ribbon's perch, and leaves a richer one to the others" {
  var player = Player.new()
  expect seeds_on(player.press(feeder_by_perch_2)) == 28
  expect sums_of(edit player, :ember) == paying(1, [36, 30, 20], 14)

  expect seeds_on(player.press("r")) == 27
  expect sums_of(edit player, :ember) == paying(2, [36, 30, 20], 20)
  expect sums_of(edit player, :jade)[..2] == paying(1, [36, 30], 21)
  expect day_of(edit player, :jade)[2].starts_with("Jade ■■○ circuit K→L→J ")
}

test "r skips a ribbon that's on another perch" {
  var player = Player.new()
  screen = player.press("{feeder_by_perch_2}ri b \tr")
  expect sidebar_of(screen)[0] == "Perch 1  Jade's ribbon" and seeds_on(screen) == 30
  expect sums_of(edit player, :ember).all(sums => sums.starts_with("perch 2 pays"))
  expect sums_of(edit player, :jade).all(sums => sums.starts_with("perch 1 pays"))
}

test "a ribbon moves with its perch, whether that's carried or displaced" {
  var player = Player.new()
  _ = player.press("{feeder_by_perch_2}r")
  screen = player.press(each(" a\t", " a\t ", "a\t \t a\t\t"))
  expect sidebar_of(screen)[0] == "Perch 2  Ember's ribbon" and seeds_on(screen) == 28
  expect drawn_in(screen, Cell { column: 2, row: 2 })[1] == "∞┃2" and screen.count("∞") == 1
  expect sums_of(edit player, :ember) == paying(2, [36, 30, 20], 14)
}

test "the third r ties Needle's ribbon, and the fourth takes it off" {
  var player = Player.new()
  untied = player.press("i a j b k c l d \t")
  expect seeds_on(untied) == 20
  expect sums_of(edit player, :jade).all(sums => sums.starts_with("perch 1 pays"))

  screen = player.press("rrr")
  expect sidebar_of(screen)[0] == "Perch 1  Needle's ribbon" and seeds_on(screen) == 26
  expect sums_of(edit player, :needle) == paying(1, [44, 38, 28], 28)
  expect day_of(edit player, :jade).all(line => line.starts_with("Jade ○○○ circuit"))
  expect sidebar_of(player.press("i")).has("3  I══✿ × J══✿  Needle")
  expect player.press("\tr") == untied
}

test "r does nothing but on a perch, with nothing lifted, while arranging" {
  var player = Player.new()
  screen = player.press(
    each("a", "\t\t\t\t", up, "\t ", "a \t", "\t\r", "\t\r\r", "\t\r\r\r\r", "\t?", "\tn\t")
  )

  expect player.press("r") == screen and player.app.game.layout == Garden.new()
  expect not screen.contains("ties a bird's ribbon")
}

test "the sidebar explains r on a perch" {
  var player = Player.new()
  expect sidebar_of(player.press("\t"))[2] == "r ties a bird's ribbon"
  expect sidebar_of(player.press("r"))[2] == "r changes the ribbon"
}

test "the forecast says why a bird doesn't defend its ribbon's perch" {
  var player = Player.new()
  _ = player.press("\trrr")
  expect sums_of(edit player, :needle)[0] == "perch 1 won't pay: nectar 12 < chasing 28"
  _ = player.press("\t\tr")
  expect sums_of(edit player, :ember)[0] == "nothing to drink near its ribbon's perch"
}
