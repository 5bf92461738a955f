// Screens that are only for reading.
import ./art
import ./commissions { Number }
import ./game { Game }
import ./garden { pot_letter }
import ./genes
import ./patches
import ./rounds
import ./sheet { Sheet, faint, gold }
import ./tin { Earned }

const text_left = 2

pub fn welcome(game: Game, edit page: Sheet) {
  page.heading("Bred by Hummingbirds", game.season)
  art.paint_meeting(edit page, :jade)
  page.write(text_left, 16, "You hope for a ")
  page.add(genes.wish.name(), art.petal(genes.wish))
  page.add(" flower. It doesn't exist yet.")
  page.lines(text_left, 18, """
    You have short scarlets, short blues and long whites, and you may not touch
    their pollen. Only the hummingbirds can carry it. Move the pots, perches and
    feeders to change their rounds, and then choose which seeds to sow.
    """)
  page.keys([("Enter", "begin"), ("?", "how it works"), ("q", "quit")])
}

pub fn help(game: Game, has_trees: Bool, edit page: Sheet) {
  page.heading("How it works", game.season)
  sections = [
    (
      "Genes",
      """
        A seed gets one copy of red, blue and tube from each parent. A long
        violet needs all six to be strong (●), which takes a few seasons.
        """,
    ),
    (
      "Birds",
      """
        A bird carries pollen from one flower to its next, and sets a seed.
        Ember can't reach into long flowers, and Needle skips short ones.
        Jade likes them all. Ember picks a perch first, then Jade.
        """,
    ),
    (
      "Patches",
      """
        A bird defends all within {patches.reach} steps of a perch while the nectar
        repays the chasing. Each pot or feeder draws an intruder, and the
        farther from the perch, the more that costs. Nectar runs lower by
        the hour. ■■○ is a bird that gives up its patch in the evening.
        A tip: set two parents and a feeder right beside a perch.
        """,
    ),
    (
      "Circuits",
      """
        A bird with no patch slips in from its gap in the hedge, and makes
        {rounds.circuit_length} stops, each at the nearest bloom or feeder that's been neglected.
        """,
    ),
    (
      "Ribbons",
      """
        At home, r on a perch changes its ribbon (∞), and keeps it for that
        bird alone. The bird defends it while it pays, or flies a circuit.
        """,
    ),
    (
      "Next door",
      """
        n opens a neighbor's commission. Move a few perches and feeders to
        get the pods that it asks for, and fly to earn their seeds. Esc goes
        home. s shows an answer, but then that commission earns nothing.
        """,
    ),
  ]

  var row = 1
  for (title, text) in sections {
    page.write(1, row, title, gold)
    page.lines(11, row, text)
    row += text.lines().size + 1
  }

  var keys: List<(Str, Str)> = [("v", "visits"), ("w", "album"), ("q", "quit"), ("Esc", "close")]
  if has_trees { keys.insert(0, ("t", "a pot's tree")) }
  page.keys(keys)
}

// Shows the kinds of flower that have ever bloomed here, with a column for each color and a row
// for each length.
pub fn album(game: Game, edit page: Sheet) {
  kinds = genes.all_kinds()
  found = kinds.filter(kind => game.records.first_of(kind) is not none)
  page.heading("Album: {found.size} of {kinds.size} kinds", game.season)
  for length in genes.Length.all {
    row = 1 + Int(length) * 6
    page.write(1, row, "{length.name} ")
    page.add("─".repeat(sheet.columns - 3 - length.name.size), faint)
  }

  for kind in kinds {
    center = 6 + Int(kind.color()) * 17 / 2
    top = [1, 7, 14][kind.tube]
    page.centered(center, 21, kind.color().name, art.petal(kind))
    if found.has(kind) {
      art.paint_portrait(edit page, center - 5, top, kind)
    } else {
      page.write(
        center,
        top + 3,
        if kind == genes.wish { "☆" } else { "·" },
        if kind == genes.wish { gold } else { faint },
      )
    }
  }

  page.keys([("Esc", "close")])
}

pub fn wish_granted(game: Game, edit page: Sheet) {
  plant = game.records.first_of(genes.wish) else panic("this is shown once the wish has bloomed")
  seed = game.records.origin_of(plant) else panic("the wish doesn't grow wild")
  page.heading("Your wish has bloomed", game.season)
  art.paint_meeting(edit page, seed.bird)

  page.write(text_left, 16, "The world's first ")
  page.add(genes.wish.name(), art.petal(genes.wish))
  page.add(" has opened, in season {game.season}.")
  page.write(text_left, 18, seed.bird.title, art.plumage(seed.bird))
  page.add(" carried the pollen from a ")
  for (parent, after) in [(seed.father, " to a "), (seed.mother, ".")] {
    kind = game.records.kind_of(parent)
    page.add(kind.name(), art.petal(kind))
    page.add(after)
  }

  page.write(text_left, 19, verdict(game.season))
  page.write(
    text_left,
    21,
    "The garden goes on. There are 27 kinds of flower to find for the album.",
    faint,
  )
  page.keys([("t", "its family tree"), ("w", "album"), ("Enter", "go on")])
}

// In trials, careful arranging took about 6 seasons, and none at all about 9.
table verdict(season: Int) -> Str {
  0..=5 => "Hardly anyone does it so soon. You think like a hummingbird."
  6..=7 => "That was well arranged. With luck, it can be done by season 5."
  else  => "Your patience paid. With richer patches, it can be done by season 6."
}

// `earned` is empty if the commission's answer was shown.
pub fn commission_met(game: Game, number: Number, earned: [Earned], edit page: Sheet) {
  page.heading("Commission {number} is met", game.season)
  page.keys([("Enter", "go home")])
  if earned.is_empty() {
    page.write(text_left, 3, "You were shown its answer, so it earns nothing.")
    return
  }

  var total = 0
  for index, one in earned {
    seeds = game.seeds_left(:earned(one)) else panic("an earned pod is in the tin")
    total += seeds
    page.write(text_left, 5 + index, seeds.with_noun("seed", "seeds").pad_end(9))
    page.add("{pot_letter(one.pod.first)} ")
    art.add_flower(edit page, game.records.kind_of(one.parents.0))
    page.add(" × {pot_letter(one.pod.second)} ")
    art.add_flower(edit page, game.records.kind_of(one.parents.1))
    page.add(" by {one.pod.bird.title}", art.plumage(one.pod.bird))
  }

  page.write(text_left, 3, "You earned {total.with_noun("seed", "seeds")}.", gold)
  page.write(
    text_left,
    6 + earned.size,
    "Sow once the birds have flown at home. Seeds don't keep until next season.",
    faint,
  )
}
