// The screen that shows what the seeds have grown into.
import extra/tui { Key }
import ./art
import ./game { Game }
import ./garden { Pot, pot_count, pot_letter }
import ./records { PlantId }
import ./sheet { Sheet, faint, gold }
import ./genes

const per_row = 6
const tile_width = 13
const tile_rows = 10

pub type Blooming {
  pub readonly selected: Pot,
  // This and later plants have only just bloomed.
  first_new: PlantId,
}

// Starts on the pot that's nearest to the wish.
pub fn Blooming.new(game: Game, first_new: PlantId) -> Blooming {
  best = game.blooms().find_max_by(kind => kind.strength()) else panic("there are pots")
  Blooming { selected: best, first_new }
}

pub fn Blooming.press(edit self, key: Key) {
  next = match key {
    :left => Pot.of(@selected - 1)
    :right => Pot.of(@selected + 1)
    :up => Pot.of(@selected - per_row)
    :down => Pot.of(@selected + per_row)
    :char(letter) => garden.pot_named(letter)
    else => none
  }

  if next is some(pot) { @selected = pot }
}

pub fn Blooming.draw(self, game: Game, edit page: Sheet) {
  page.heading("In bloom", game.season)
  for pot in 0..pot_count { @paint_tile(edit page, game, pot) }

  kind = game.bloom(@selected)
  page.message("Pot {pot_letter(@selected)} has {kind.strength()} of the 6 strong copies that a ")
  page.add(genes.wish.name(), art.petal(genes.wish))
  page.add(" needs.")
  page.keys([
    ("←↑↓→ A-L", "point"),
    ("t", "family tree"),
    ("w", "album"),
    ("Enter", "to the garden"),
  ])
}

fn Blooming.paint_tile(self, edit page: Sheet, game: Game, pot: Pot) {
  left = 1 + pot % per_row * tile_width
  top = 1 + pot / per_row * (tile_rows + 1)
  plant = game.pots[pot]
  kind = game.bloom(pot)
  is_selected = pot == @selected

  if is_selected { page.fill(left, top, tile_width, tile_rows, sheet.bar) }
  art.paint_portrait(edit page, left + 1, top, kind)
  art.paint_pot(edit page, left + 5, top + 6, pot)
  if is_selected { page.write(left + 3, top + 6, "▸", gold) }
  if plant >= @first_new and game.records.first_of(kind) == plant {
    page.write(left + 9, top + 6, "new!", gold)
  }

  center = left + tile_width / 2
  page.centered(center, top + 7, kind.length().name, art.petal(kind))
  page.centered(center, top + 8, kind.color().name, art.petal(kind))
  if plant < @first_new {
    page.centered(center, top + 9, "kept", faint)
  } else if game.records.origin_of(plant) is some(seed) {
    page.centered(center, top + 9, "by {seed.bird.title}", art.plumage(seed.bird))
  } else {
    page.centered(center, top + 9, "wild", faint)
  }
}
