import ./player { Player, right }

fn line_for(bird: Bird, keys: Str) -> Text {
  var player = Player.new()
  player.press(keys).lines()[top + Int(bird)].words().list().join(" ")
}

test "a defender's line has its stops, and the sums that keep it there" {
  expect line_for(:ember, "") == "Ember ■■■ defends ╩→A→B→C→D perch 1 pays: nectar 36 ≥ chasing 14"
}

test "a wanderer's line has its circuit, and the patch that came nearest to paying" {
  expect line_for(:jade, "") == "Jade ○○○ circuit F→E→H perch 2 won't pay: nectar 24 < chasing 27"
}

test "the forecast follows what's being carried, and the hour" {
  carry_feeder_away = "\t\t\t\t {right}{right}{right}"
  expect line_for(:ember, carry_feeder_away).contains("nectar 24 ≥ chasing 12")
  expect line_for(:ember, "{carry_feeder_away}3").contains("nectar 12 ≥ chasing 12")
}

test "routes are drawn on the lawn" {
  var player = Player.new()
  expect player.press("").chars.any(char => char is '⠁'..='⣿')
}
