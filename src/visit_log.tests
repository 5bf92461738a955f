import random
import ./player { Player, down, escape, up }
import ./reading { columns_of, flower, line_with, words_of }

test "the log is empty until the birds have flown" {
  var player = Player.new()
  expect player.press("v{up}{down}").contains("The birds haven't flown yet.")
}

test "the log opens at the latest visit, and scrolls back to the first" {
  var player = Player.in_bloom()
  expect line_with(player.press("v{down}"), "▸")
    == "▸ 27 1 evening Needle #10 ══✿ long white #9, from visit 26"
  expect line_with(player.press(up.repeat(30)), "▸") == "▸ 1 1 morning Ember #1 ✿ short scarlet"
}

test "a family tree leads to the visit that set the seed" {
  var player = Player.in_bloom()
  expect line_with(player.press("atv"), "▸")
    == "▸ 22 1 evening Ember #5 ✿ short blue #3, from visit 21"
}

test "a commission's visits are marked, and no bird brings its pollen home" {
  var player = Player.with_first_earnings()
  last = player.press("v")
  expect line_with(last, "▸").starts_with("▸ 27 1 evening")
    and last.lines()[1].ends_with("Commission")
  for screen in [last, player.press(up.repeat(30))] {
    expect screen.lines()[2..22].all(line => line.ends_with(" №1"))
  }

  home = player.press("{escape}\rv")
  expect line_with(home, "▸").starts_with("▸ 54 1 evening") and not home.contains("№")
  records = player.app.game.records
  expect records.seeds.all(seed => (seed.pickup < 27) == (seed.delivery < 27))
}

fn entry(records: Records, id: VisitId) -> Text {
  visit = records.visits[id]
  plant = "#{visit.plant + 1} {flower(records, visit.plant)}"
  start = "{id + 1} {visit.season} {visit.hour.name} {visit.bird.title} {plant}"
  match (
    records.seeds.first_where(seed => seed.delivery == id),
    records.plants[visit.plant].commission,
  ) {
    (none, none) => start
    (none, some(number)) => "{start} №{number}"
    (some(seed), none) => "{start} #{seed.father + 1}, from visit {seed.pickup + 1}"
    (some(seed), some(number)) => "{start} #{seed.father + 1}, visit {seed.pickup + 1} №{number}"
  }
}

test "in any game, paging through the log shows every recorded visit" (
  seed: Int,
  is_forward: Bool,
  has_commissions: Bool,
) {
  var player = Player.new(seed), rng = random.new(seed), seen = Set<Text>()
  for _ in 0..3 {
    if has_commissions { player.meet_next() }
    player.play_season(edit rng)
  }

  records = copy player.app.game.records
  player.press_unseen(:char('v'))
  player.press_unseen(if is_forward { :home } else { :end })
  for _ in 0..=records.visits.size.ceil_div(20) {
    for line in player.press("").lines()[2..22] {
      if not line.is_blank() { seen.add(words_of(columns_of(line, 1, 80))) }
    }

    player.press_unseen(if is_forward { :page_down } else { :page_up })
  }

  expect seen == Set.of(List.filled_by(records.visits.size, id => entry(records, id)))
}
