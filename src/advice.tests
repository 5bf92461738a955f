import ./player { Player, down, left, right, up }

fn advice_after(keys: Str) -> Text {
  var player = Player.new()
  player.press(keys).lines()[22].trim()
}

test "the first garden needs stirring, and one swap does it" {
  expect advice_after("").starts_with("These seeds would be just like their parents.")
  expect advice_after("e b ").is_empty()
}

test "a pot that would get no seeds says why" {
  expect advice_after("l").starts_with("No bird comes to L.")
  expect advice_after("i b ") == "Ember can't drink from I, but chases off the birds that could."
  expect advice_after("b {right.repeat(4)} c {right.repeat(4)} d {down.repeat(4)} a")
    == "Ember visits A, but no other flower, so there's no cross."
}

test "a gene that's died out is pointed out" {
  expect advice_after("\r\r{down.repeat(30)}efgh\r\r")
    == "A gene has died out here. To get it back, sow a wild short blue."
}

// In season 2, I is the only long flower. Ember guards A and Jade guards I, each beside a feeder,
// and Needle finds nothing.
fn with_no_seeds(seed: Int = 1) -> Player {
  var player = Player.new(seed)
  _ = player.press("\r\r{down.repeat(30)}{up}{up}jkl\r\r")
  _ = player.press("b {right}{right} c {right}{right} d {right.repeat(4)}{down} i {left}{left} ")
  _ = player.press("\t\t\t\t\t i{left} ")
  player
}

test "a day with no seeds isn't said to have seeds like their parents" {
  var player = with_no_seeds()
  screen = player.press("")
  expect screen.contains("Today's seeds: 0")
  expect screen.lines()[22].trim() == "No bird visits two flowers, so there will be no seeds."
}
