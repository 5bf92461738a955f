import ./player { Player, down, line_with, up }

test "the log is empty until the birds have flown" {
  var player = Player.new()
  expect player.press("v{up}{down}").contains("The birds haven't flown yet.")
}

test "the log opens at the latest visit, and scrolls back to the first" {
  var player = Player.in_bloom()
  expect line_with(player.press("v{down}"), "▸")
    == "▸ 27 1 evening Needle #10 ══✿ long white #9, from visit 26"
  expect line_with(player.press(up.repeat(30)), "▸") == "▸ 1 1 morning Ember #1 ✿ short scarlet"
}

test "a family tree leads to the visit that set the seed" {
  var player = Player.in_bloom()
  expect line_with(player.press("atv"), "▸")
    == "▸ 22 1 evening Ember #5 ✿ short blue #3, from visit 21"
}
