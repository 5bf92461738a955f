// A plant's family tree, which names the bird behind each cross.
import extra/tui { Key }
import ./art
import ./game { Game }
import ./records { PlantId, Records, VisitId }
import ./sheet { Sheet, faint, gold }

// As many generations as fit on the screen. The gardener can climb to earlier ones.
const generations_shown = 4

// One line of the tree. `branch` is the drawing that comes before the plant.
data Twig { plant: PlantId, branch: Text, has_hidden_parents: Bool }

pub type Tree {
  root: PlantId,
  // The roots that the gardener has climbed from, with the latest last.
  descendants: List<PlantId> = [],
  selected: Size = 0,
}

pub fn Tree.new(root: PlantId) -> Tree { Tree { root } }

fn Tree.twigs(self, records: Records) -> List<Twig> {
  var twigs = List<Twig>()
  add_twigs(edit twigs, records, @root, "", "", generations_shown)
  twigs
}

fn add_twigs(
  edit twigs: List<Twig>,
  records: Records,
  plant: PlantId,
  branch: Str,
  indent: Str,
  generations: Int,
) {
  origin = records.origin_of(plant)
  twigs.push(Twig { plant, branch, has_hidden_parents: origin is not none and generations == 1 })
  if origin is some(seed) and generations > 1 {
    add_twigs(
      edit twigs,
      records,
      seed.mother,
      "{indent} ├─ mother ",
      "{indent} │  ",
      generations - 1,
    )
    add_twigs(
      edit twigs,
      records,
      seed.father,
      "{indent} └─ father ",
      "{indent}    ",
      generations - 1,
    )
  }
}

pub fn Tree.selected_plant(self, records: Records) -> PlantId { @twigs(records)[@selected].plant }

pub fn Tree.press(edit self, records: Records, key: Key) {
  match key {
    :up => @selected = max(@selected - 1, 0)
    :down => @selected = min(@selected + 1, @twigs(records).size - 1)
    :right if @selected > 0 => {
      @descendants.push(@root)
      @root = @selected_plant(records)
      @selected = 0
    }
    :left => if @descendants.pop() is some(descendant) {
      @root = descendant
      @selected = 0
    }
    else => {}
  }
}

pub fn Tree.draw(self, game: Game, edit page: Sheet) {
  records = game.records
  page.heading("Family tree of plant #{@root + 1}", game.season)
  for index, twig in @twigs(records) {
    row = 2 + index
    if index == @selected { page.select_row(row, 66) }

    page.write(2, row, twig.branch, faint)
    art.add_flower(edit page, records.kind_of(twig.plant))
    page.add(" #{twig.plant + 1}", faint)
    if records.origin_of(twig.plant) is some(seed) {
      page.write(48, row, "bred by ", faint)
      page.add(seed.bird.title, art.plumage(seed.bird))
    } else if records.plants[twig.plant].commission is some(number) {
      page.write(48, row, "commission {number}'s", gold)
    } else {
      page.write(48, row, "wild", faint)
    }

    if twig.has_hidden_parents { page.write(63, row, "→", gold) }
  }

  plant = @selected_plant(records)
  art.paint_portrait(edit page, 68, 2, records.kind_of(plant))
  art.paint_genes(edit page, 69, 9, records.kind_of(plant))
  paint_story(edit page, records, plant)
  page.keys([
    ("↑↓", "choose"),
    ("→", "its ancestors"),
    ("←", "back down"),
    ("v", "find the visit"),
    ("Esc", "close"),
  ])
}

fn paint_story(edit page: Sheet, records: Records, plant: PlantId) {
  if records.plants[plant].commission is some(number) {
    page.write(1, 19, "Plant #{plant + 1} grows next door, in the garden of commission {number}.")
    return
  }

  seed = records.origin_of(plant) else {
    page.write(1, 19, "Plant #{plant + 1} came from the wild, so no bird had a part in it.")
    return
  }

  page.write(1, 19, seed.bird.title, art.plumage(seed.bird))
  page.add(
    " brought the parents of #{plant + 1} together in season {records.visits[seed.delivery].season}."
  )
  paint_visit(edit page, 20, records, seed.pickup, "took pollen from")
  paint_visit(edit page, 21, records, seed.delivery, "brought it to")
}

fn paint_visit(edit page: Sheet, row: Int, records: Records, id: VisitId, deed: Str) {
  visit = records.visits[id]
  page.write(3, row, "Visit {id + 1}, {visit.hour.name}: ", faint)
  page.add("{deed} #{visit.plant + 1} ")
  art.add_flower(edit page, records.kind_of(visit.plant))
}
