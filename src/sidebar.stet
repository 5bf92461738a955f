// The column beside the garden: what the cursor is on, and the day's seeds.
import ./art
import ./birds { Bird, Hour }
import ./game { Game }
import ./garden { Garden, Perch, Pot, Thing, pot_count, pot_letter }
import ./genes { Kind }
import ./patches
import ./pods { Pod, pod_of }
import ./rounds { Cross }
import ./sheet { Sheet, faint, gold }

pub const left = 56
const seeds_top = 10
const seed_rows = 8

pub fn paint_thing(
  edit page: Sheet,
  layout: Garden,
  blooms: [Kind; pot_count],
  thing: Thing?,
  hour: Hour,
) {
  match thing {
    some(:pot(pot)) => paint_pot(edit page, pot, blooms[pot])
    some(:perch(perch)) => paint_perch(edit page, layout, blooms, perch, hour)
    some(:feeder(_)) => {
      page.write(left, 1, "Feeder", gold)
      page.write(
        left,
        3,
        "Nectar {Hour.all.map(each_hour => "{each_hour.from_feeder}").join(", ")}",
      )
      page.lines(
        left,
        5,
        "Beside a perch, it\nkeeps a bird there, or\nlures Ember away from\nanother one.",
        faint,
      )
    }
    none => paint_wish(edit page)
  }
}

// Covers what's said about the thing under the cursor.
pub fn paint_notice(edit page: Sheet, text: Str) {
  page.fill(left - 1, 1, sheet.columns, seeds_top - 2, sheet.bar)
  for row in 1..seeds_top - 1 { page.erase_row(row, from_column: left) }
  page.lines(left, 2, text, gold)
}

fn paint_wish(edit page: Sheet) {
  page.write(left, 1, "You hope for a")
  page.write(left, 2, genes.wish.name(), art.petal(genes.wish))
  art.paint_portrait(edit page, left, 3, genes.wish)
  art.paint_genes(edit page, left + 13, 5, genes.wish)
}

fn paint_pot(edit page: Sheet, pot: Pot, kind: Kind) {
  page.write(left, 1, "Pot {pot_letter(pot)}  ", gold)
  page.add(kind.name(), art.petal(kind))

  page.write(left, 2, "Suits", faint)
  for bird in Bird.all {
    if bird.can_drink(:bloom(kind.length())) { page.add(" {bird.title}", art.plumage(bird)) }
  }

  art.paint_portrait(edit page, left, 3, kind)
  art.paint_genes(edit page, left + 13, 4, kind)
}

// Adds where a plant at home came from.
pub fn paint_origin(edit page: Sheet, game: Game, pot: Pot) {
  if game.records.origin_of(game.pots[pot]) is some(seed) {
    page.write(left + 13, 8, "by ", faint)
    page.add(seed.bird.title, art.plumage(seed.bird))
  } else {
    page.write(left + 13, 8, "wild", faint)
  }
}

// Shows what the patch would be worth to each bird, if no other had taken any of it.
fn paint_perch(
  edit page: Sheet,
  layout: Garden,
  blooms: [Kind; pot_count],
  perch: Perch,
  hour: Hour,
) {
  patch = patches.patch_at(layout, perch, rounds.sources(layout, blooms))
  page.write(left, 1, "Perch {perch + 1}", gold)
  if layout.ribbons[perch] is some(bird) { page.add("  {bird.title}'s ribbon", art.plumage(bird)) }
  page.write(left, 2, "{patch.intruders()} intruders to chase")
  page.write(left, 4, "{hour.name.pad_end(8)}nectar chasing", faint)
  for index, bird in Bird.all {
    pays = patch.surplus(bird, hour) >= 0
    nectar = "{patch.nectar(bird, hour)}".pad_start(6)
    page.write(left, 5 + index, bird.title.pad_end(8), art.plumage(bird))
    page.add(
      "{nectar} {if pays { "≥" } else { "<" }} {patch.cost(bird)}",
      if pays { sheet.ink } else { faint },
    )
  }

  page.write(left, 8, "if each had first pick", faint)
}

// Adds the key that works on a perch at home.
pub fn paint_ribbon_key(edit page: Sheet, layout: Garden, perch: Perch) {
  page.write(left, 3, "r ", gold)
  page.add(
    if layout.ribbons[perch] is none { "ties a bird's ribbon" } else { "changes the ribbon" },
    faint,
  )
}

// Lists the pods that these crosses fill. Those of the pot under the cursor come first.
pub fn paint_seeds(
  edit page: Sheet,
  blooms: [Kind; pot_count],
  crosses: [Cross],
  pointed_at: Thing?,
) {
  var counts = Map<Pod, Int>()
  for cross in crosses { counts.increment(pod_of(cross)) }
  listed = counts
    .map((pod, seeds) => (pod, seeds))
    .sorted_by(((pod, _)) => (not is_from(pod, pointed_at), pod.rank(blooms)))

  page.write(left, seeds_top, "Today's seeds: {crosses.size}", gold)
  shown = if listed.size > seed_rows { seed_rows - 1 } else { listed.size }
  for index, (pod, seeds) in listed[..shown] {
    row = seeds_top + 1 + index
    if is_from(pod, pointed_at) { page.fill(left - 1, row, sheet.columns, 1, sheet.bar) }
    page.write(left, row, "{seeds}  {pot_letter(pod.first)}")
    page.add(art.glyph(blooms[pod.first]), art.petal(blooms[pod.first]))
    page.add(" × ", faint)
    page.add("{pot_letter(pod.second)}")
    page.add(art.glyph(blooms[pod.second]), art.petal(blooms[pod.second]))
    page.add("  {pod.bird.title}", art.plumage(pod.bird))
  }

  if shown < listed.size {
    page.write(left, seeds_top + seed_rows, "and {listed.size - shown} more pods", faint)
  }
}

fn is_from(pod: Pod, thing: Thing?) -> Bool {
  thing is some(:pot(pot)) and (pot == pod.first or pot == pod.second)
}
