import ./player { Player }

test "a window that's too small says so, and a larger one has the garden in the middle" {
  var player = Player.new()
  player.session.resize((79, 24))
  expect player.press("").contains("needs a window of 80 columns by 24 rows")

  player.session.resize((100, 30))
  expect player.press("").lines()[3].starts_with("           Bred by Hummingbirds")
}

test "a window of any size can be drawn" (columns: u8, rows: u8) {
  var player = Player.new()
  player.session.resize((Int(columns), Int(rows)))
  expect player.press("") succeeds
}

test "Enter doesn't throw the day's seeds away while the window is too small to show them" {
  var player = Player.new()
  sowing = player.press("e b \r\r")
  player.session.resize((79, 24))
  expect player.press("\r\r").contains("needs a window")

  player.session.resize((80, 24))
  expect player.press("") == sowing
}
