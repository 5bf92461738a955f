// Paints the garden from above. Each of its cells is four columns by two rows, which looks square.
import extra/tui { Color }
import ./art
import ./birds { Bird }
import ./garden { Cell, Garden, feeder_count, perch_count, pot_count }
import ./genes { Kind }
import ./patches
import ./rounds { Flight, Round }
import ./sheet { Sheet }

const cell_width = 4
const cell_height = 2

// The sheet's column and row of the first cell, just inside the hedge.
const left = 1
const top = 2
const columns = garden.width * cell_width
const rows = garden.height * cell_height

const grass = [Color.rgb(24, 40, 28), Color.rgb(27, 44, 31)]
const mown = Color.rgb(42, 60, 46)
const hedge = Color.rgb(30, 66, 38)
const leaf = Color.rgb(66, 122, 70)
const wood = Color.rgb(214, 184, 132)
const syrup = Color.rgb(255, 190, 70)
const cursor_glow = Color.rgb(84, 96, 74)

fn corner(cell: Cell) -> (Int, Int) {
  (left + cell.column * cell_width, top + cell.row * cell_height)
}

fn tint(edit page: Sheet, cell: Cell, color: Color) {
  (x, y) = corner(cell)
  page.fill(x, y, cell_width, cell_height, color)
}

pub fn paint_ground(edit page: Sheet) {
  page.fill(left - 1, top - 1, columns + 2, rows + 2, hedge)
  for x in left - 1..=left + columns {
    for y in top - 1..=top + rows {
      is_inside = left <= x < left + columns and top <= y < top + rows
      if not is_inside {
        page.write(x, y, ["♣", " ", "♠", "♣", " "][(x * 2 + y) % 5], leaf)
      }
    }
  }

  for cell in garden.all_cells() { tint(edit page, cell, grass[(cell.column + cell.row) % 2]) }
}

// This goes under the things, since a pot has a background of its own.
pub fn paint_cursor(edit page: Sheet, cell: Cell, is_carrying: Bool) {
  (x, y) = corner(cell)
  tint(edit page, cell, cursor_glow)
  page.write(x + 3, y + 1, if is_carrying { "↕" } else { "◂" }, sheet.gold)
  if not page.shows_tints() {
    page.write(x - 1, y, "▐")
    page.write(x + 3, y, "▌")
  }
}

pub fn paint_things(edit page: Sheet, layout: Garden, blooms: [Kind; pot_count]) {
  for thing in garden.all_things() {
    (x, y) = corner(layout.cell_of(thing))
    match thing {
      :pot(pot) => {
        page.write(x, y, art.glyph(blooms[pot]), art.petal(blooms[pot]))
        art.paint_pot(edit page, x, y + 1, pot)
      }
      :perch(perch) => {
        page.write(x, y, "━┳━", wood)
        page.write(x, y + 1, " ┃{perch + 1}", wood)
        if layout.ribbons[perch] is some(bird) { page.write(x, y + 1, "∞", art.plumage(bird)) }
      }
      :feeder(_) => {
        page.write(x, y, " ▆ ", syrup)
        page.write(x, y + 1, "╘╩╛", :rgb(236, 90, 76))
      }
    }
  }
}

// Outlines each perch and feeder in its cell in `start`, if that's now empty. The two feeders look
// alike, so this also numbers them.
pub fn paint_starting_cells(edit page: Sheet, layout: Garden, start: Garden) {
  for perch in 0..perch_count {
    paint_outline(edit page, layout, start.cell_of(:perch(perch)), "┄┬┄\n ┆{perch + 1}")
  }

  for feeder in 0..feeder_count {
    paint_outline(edit page, layout, start.cell_of(:feeder(feeder)), " ░{feeder + 1}\n└┴┘")
    (x, y) = corner(layout.cell_of(:feeder(feeder)))
    page.write(x + 2, y, "{feeder + 1}", syrup)
  }
}

fn paint_outline(edit page: Sheet, layout: Garden, cell: Cell, outline: Str) {
  (x, y) = corner(cell)
  if layout.thing_at(cell) is none { page.lines(x, y, outline, sheet.faint) }
}

// A place on the sheet, in braille dots. A character is two dots wide and four high.
pub data Point { x: Int, y: Int }

// Where a bird hovers to reach a cell.
pub fn point_at(cell: Cell) -> Point {
  (x, y) = corner(cell)
  Point { x: x * 2 + 3, y: y * 4 + 2 }
}

// The gap in the hedge beside a bird's roost.
pub fn gap_of(bird: Bird) -> Point {
  roost = garden.roost_of(bird)
  inside = point_at(roost)
  Point { ..inside, y: inside.y + if roost.row == 0 { -4 } else { 8 } }
}

// Where a flight begins and ends.
pub fn base_of(flight: Flight) -> Point {
  if flight.patch is some(patch) { point_at(patch.center) } else { gap_of(flight.bird) }
}

pub fn Point.toward(self, other: Point, part: Int, whole: Int) -> Point {
  Point { x: @x + (other.x - @x) * part / whole, y: @y + (other.y - @y) * part / whole }
}

pub fn Point.distance(self, other: Point) -> Int {
  ((@x - other.x).pow(2) + (@y - other.y).pow(2)).isqrt()
}

// Tints the cells that a patch around this perch would cover. Where tints don't show, each gets a
// mark in the corner that things leave free.
fn paint_reach(edit page: Sheet, perch: Cell, ground: Color, mark: Color) {
  for cell in garden.all_cells() {
    if perch.steps_to(cell) > patches.reach { continue }
    tint(edit page, cell, ground)
    (x, y) = corner(cell)
    if not page.shows_tints() { page.write(x + 3, y + 1, "+", mark) }
  }
}

// Paints where the birds go in a round, and the reach of a perch that's pointed at. Each layer
// covers those before it: a route's dots mustn't hide the marks of a patch, and a patch hides a
// mere reach.
pub fn paint_round(edit page: Sheet, round: Round, pointed_perch: Cell? = none) {
  for flight in round.flights { paint_route(edit page, flight) }
  if pointed_perch is some(perch) { paint_reach(edit page, perch, mown, sheet.faint) }
  paint_patches(edit page, round)
  paint_names(edit page)
}

// Draws a bird's way in dots.
fn paint_route(edit page: Sheet, flight: Flight) {
  var from = base_of(flight)
  for stop in flight.stops {
    to = point_at(stop.cell)
    length = from.distance(to)
    for along in 0..length by 2 {
      dot = from.toward(to, along, length)
      page.dot(dot.x, dot.y, art.plumage(flight.bird))
    }

    from = to
  }
}

// Where two patches overlap, the ground is the first bird's, as the flowers are.
fn paint_patches(edit page: Sheet, round: Round) {
  for _, flight in reverse round.flights {
    patch = flight.patch else continue
    turf = art.turf(flight.bird, page.palette)
    paint_reach(edit page, patch.center, turf, art.plumage(flight.bird))
  }
}

// Writes each bird's name in its gap in the hedge, over the start of any route from there.
fn paint_names(edit page: Sheet) {
  for bird in Bird.all {
    gap = gap_of(bird)
    column = min(gap.x / 2 - 2, left + columns - bird.title.size - 1)
    page.write(column, gap.y / 4, " {bird.title} ", art.plumage(bird))
  }
}
