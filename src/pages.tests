import ./garden { pot_count, pot_letter }
import ./genes { Wild }
import ./player { Player, down, escape, screen_after, up }
import ./reading { footer_of, line_with, words_of }

// Never moves anything, keeps the three strongest plants, and sows from the top of the list. It
// takes a cutting for any gene that those three lack, or it would soon lose one.
fn play_until_wish(seed: Int = 1) -> Player {
  var player = Player.new(seed)
  for _ in 0..30 {
    blooms = player.app.game.blooms()
    pots = List.filled_by(pot_count, at => at).sorted_by(at => -blooms[at].strength())
    _ = player.press("\r\r")
    for pot in pots[3..] {
      while player.press("{pot_letter(pot)}").contains("That pod is empty") {
        _ = player.press(down)
      }
    }

    _ = player.press(down.repeat(40))
    for index, wild in reverse Wild.all {
      if not pots[..3].any(kept => blooms[kept].has_gene_of(wild)) {
        _ = player.press("{pot_letter(pots[3 + index])}")
      }

      _ = player.press(up)
    }

    if player.press("\r").contains("Your wish has bloomed") { return player }
    expect not player.app.game.blooms().has(genes.wish)
    _ = player.press("\r")
  }

  panic("the wish never bloomed")
}

test "the wish is celebrated once, with its bird, and leads to its family tree" {
  var player = play_until_wish()
  screen = player.press("")
  expect screen.contains("first long violet has opened, in season {player.app.game.season}.")
  bird = line_with(screen, "carried the pollen").cut(' ').0

  root = line_with(player.press("t"), "▸")
  expect root.starts_with("▸ ══✿ long violet") and root.contains("bred by {bird}")
  expect player.press(escape).contains("Your wish has bloomed")
  expect player.press("\r").contains("has 6 of the 6")
  expect player.press("\r\r\r\r\r").contains("In bloom")
}

test "the wish's pollen is said to have gone from its father to its mother" {
  var unlike_parents = 0
  for number in 1..=4 {
    var player = play_until_wish(number)
    line = line_with(player.press(""), "carried the pollen")
    records = player.app.game.records
    first = records.plants.first_where(plant => plant.genome.kind() == genes.wish)
    seed = records.seeds[first?.seed else panic("the wish has bloomed")]
    (father, mother) = (records.kind_of(seed.father).name(), records.kind_of(seed.mother).name())
    expect line == "{seed.bird.title} carried the pollen from a {father} to a {mother}."
    if father != mother { unlike_parents += 1 }
  }

  expect unlike_parents > 0
}

test "the album counts every kind that has bloomed, even one that's gone" {
  var player = Player.new()
  expect player.press("w").contains("Album: 3 of 27 kinds")

  player = Player.in_bloom()
  expect player.press("\r\r\r{down.repeat(30)}ab\rw").contains("Album: 4 of 27 kinds")
  expect not player.app.game.blooms().any(kind => kind.color() is :lilac)
}

test "closing a page uncovers the one before it, and pages don't pile up" {
  var player = Player.new()
  expect player.press("twwvwv{escape}").contains("Album")
  expect player.press(escape).contains("Family tree")
  expect player.press(escape).contains("Today's seeds")
}

test "the album names each row above its flowers, however full it is" {
  var player = if each(false, true) { play_until_wish() } else { Player.new() }
  lines = player.press("w").lines()
  for (row, name) in [(1, "short"), (7, "medium"), (13, "long")] {
    expect lines[row].replace("─", "").trim() == name
  }

  // The wish is in the last column of the long row.
  expect lines[17].ends_with("☆") == (player.app.game.wish_season is none)
}

test "the album counts a neighbor's kind only once it has bloomed at home" {
  var player = Player.new()
  for _ in 0..5 { player.meet_next() }
  expect player.app.game.next_commission == 6 and player.press("w").contains("Album: 3 of 27 kinds")
  expect player.press("{escape}\r\ra\ry").contains("▝A▘ new!")
  expect player.press("w").contains("Album: 4 of 27 kinds")
}

test "the help has room to explain the keys for next door" {
  var player = Player.new()
  lines = player.press("?").lines()
  expect lines[1].starts_with(" Genes") and lines[20].starts_with(" Next door n opens")
  expect lines[21].ends_with("Esc goes") and lines[22].ends_with("that commission earns nothing.")
}

test "the help explains r, and what a bird does if its ribbon's perch won't pay" {
  var player = Player.new()
  lines = player.press("?").lines()
  expect lines[17].starts_with(" Ribbons   At home, r on a perch changes its ribbon")
  expect lines[18].ends_with("while it pays, or flies a circuit.")
}

fn keys_in_help(keys: Str) -> Text { words_of(footer_of(screen_after("{keys}?"))) }

test "the help lists t while arranging at home and in bloom" {
  expect keys_in_help(each("", "\t", "a ", "\r\r\r\r"))
    == "t a pot's tree v visits w album q quit Esc close"
}

test "the help leaves t out while sowing, in a flight and next door" {
  expect keys_in_help(each("\r\r", "\r", "n", "n\r")) == "v visits w album q quit Esc close"
}

test "a long violet seed that's set next door isn't the wish come true" {
  var player = Player.new()
  while not player.app.game.records.seeds.any(seed => seed.genome.kind() == genes.wish) {
    player.meet_next()
  }

  expect player.app.game.wish_season is none and player.press("w").contains("☆")
}
