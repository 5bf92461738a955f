import ./player { Player, down, right }

fn advice_after(keys: Str) -> Text {
  var player = Player.new()
  player.press(keys).lines()[22].trim()
}

test "the first garden needs stirring, and one swap does it" {
  expect advice_after("").starts_with("These seeds would be just like their parents.")
  expect advice_after("e b ").is_empty()
}

test "a pot that would get no seeds says why" {
  expect advice_after("l").starts_with("No bird comes to L.")
  expect advice_after("i b ") == "Ember can't drink from I, but chases off the birds that could."
  expect advice_after("b {right.repeat(4)} c {right.repeat(4)} d {down.repeat(4)} a")
    == "Ember visits A, but no other flower, so there's no cross."
}

test "a gene that's died out is pointed out" {
  expect advice_after("\r\r{down.repeat(30)}efgh\r\r")
    == "A gene has died out here. To get it back, sow a wild short blue."
}
