import ./player { Player, up }

fn sidebar_after(keys: Str) -> List<Text> {
  var player = Player.new()
  player.press(keys).lines()[1..19].map(line => {
    line.char_list().filter_map(char => "{char}")[min(left, line.char_count())..].join("").trim()
  })
}

test "a pot shows its flower, its genes and the birds that it suits" {
  lines = sidebar_after("i")
  expect lines[0] == "Pot I  long white" and lines[1] == "Suits Jade Needle"
  expect lines[3].ends_with("red  ○ ○") and lines[5].ends_with("tube ● ●")
}

test "a perch shows each bird's sums" {
  lines = sidebar_after("\t")
  expect lines[1] == "7 intruders to chase"
  expect lines[4..7] == ["Ember       36 ≥ 14", "Jade        36 ≥ 21", "Needle      12 < 28"]
}

test "bare ground shows the wish" { expect sidebar_after(up)[1] == "long violet" }

test "the pointed pot's pods are listed first" {
  lines = sidebar_after("i")
  expect lines[9] == "Today's seeds: 24" and lines[10] == "5  I══✿ × J══✿  Needle"
}
