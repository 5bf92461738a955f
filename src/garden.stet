// Where the pots, perches and feeders stand, and whose ribbon is on each perch.
import ./birds { Bird, Food }
import ./genes { Wild }

pub const width = 13
pub const height = 8
pub const pot_count = 12
pub const perch_count = 3
pub const feeder_count = 2

pub type Column = Int where 0 <= it < width
pub type Row = Int where 0 <= it < height
pub data Cell { column: Column, row: Row }

pub type Pot = Int where 0 <= it < pot_count
pub type Perch = Int where 0 <= it < perch_count
pub type Feeder = Int where 0 <= it < feeder_count
pub type Thing = pot(Pot) | perch(Perch) | feeder(Feeder)

// Something in the garden that holds nectar.
pub data Source { thing: Thing, cell: Cell, food: Food }

// Where a bird comes in through the hedge.
pub table roost_of(bird: Bird) -> Cell {
  :ember  => Cell { column: 0, row: 0 }
  :jade   => Cell { column: 12, row: 0 }
  :needle => Cell { column: 6, row: 7 }
}

const thing_count = pot_count + perch_count + feeder_count
type Slot = Int where 0 <= it < thing_count

// Counts the steps between two cells, where a step may be diagonal.
pub fn Cell.steps_to(self, other: Cell) -> Int {
  // Some number of steps reaches a whole square of cells, and no others.
  claim every steps: Int {
    (result <= steps)
      == (-steps <= @column - other.column <= steps and -steps <= @row - other.row <= steps)
  }

  max((@column - other.column).abs(), (@row - other.row).abs())
}

// The square of the distance in a straight line, for finding what's nearest.
pub fn Cell.squared_distance(self, other: Cell) -> Int {
  (@column - other.column).pow(2) + (@row - other.row).pow(2)
}

// Returns none beyond the hedge.
pub fn Cell.offset(self, columns: Int, rows: Int) -> Cell? {
  Cell { column: try Column.of(@column + columns), row: try Row.of(@row + rows) }
}

pub fn all_cells() -> List<Cell> {
  List.filled_by(width * height, index => Cell { column: index % width, row: index / width })
}

pub fn pot_letter(pot: Pot) -> Char { Char(u8(Int('A') + pot)) }

// Accepts either case.
pub fn pot_named(letter: Char) -> Pot? { Pot.of(Int(letter.lower_ascii()) - Int('a')) }

fn Thing.slot(self) -> Slot {
  match self {
    :pot(pot) => pot
    :perch(perch) => pot_count + perch
    :feeder(feeder) => pot_count + perch_count + feeder
  }
}

fn thing_in(slot: Slot) -> Thing {
  if slot < pot_count {
    :pot(slot)
  } else if slot < pot_count + perch_count {
    :perch(slot - pot_count)
  } else {
    :feeder(slot - pot_count - perch_count)
  }
}

pub fn all_things() -> List<Thing> { List.filled_by(thing_count, slot => thing_in(slot)) }

// The perches and the feeders.
pub fn fixtures() -> List<Thing> { all_things().filter(thing => thing is not :pot(_)) }

pub type Garden {
  cells: [Cell; thing_count],
  pub readonly ribbons: [Bird?; perch_count] = [none; perch_count],
}
  // Nothing stands on top of anything else.
  claim every a in 0..thing_count {
    every b in 0..thing_count {
      if a != b { @cells[a] != @cells[b] }
    }
  }
  // Each bird has one ribbon.
  claim every a in 0..perch_count {
    every b in 0..perch_count {
      if a != b and @ribbons[a] is some(bird) { @ribbons[b] != bird }
    }
  }

pub spec fn has_no_ribbons(layout: Garden) -> Bool {
  every perch in 0..perch_count { layout.ribbons[perch] is none }
}

fn at(column: Column, row: Row) -> Cell { Cell { column, row } }

// The garden as the gardener finds it. Like grows beside like, so little comes of leaving it alone.
pub fn Garden.new() -> Garden {
  Garden {
    cells: [
      // pots A to D
      at(1, 1),
      at(3, 1),
      at(3, 3),
      at(1, 3),
      // pots E to H
      at(8, 1),
      at(10, 0),
      at(12, 2),
      at(9, 3),
      // pots I to L
      at(4, 7),
      at(6, 5),
      at(9, 6),
      at(11, 7),
      // perches
      at(2, 2),
      at(10, 2),
      at(1, 6),
      // feeders
      at(2, 1),
      at(6, 2),
    ],
  }
}

// What grows in a pot of that garden.
pub fn first_plant(pot: Pot) -> Wild { Wild.all[pot * 3 / pot_count] }

pub fn Garden.cell_of(self, thing: Thing) -> Cell { @cells[thing.slot()] }

pub fn Garden.thing_at(self, cell: Cell) -> Thing? { thing_in(try @cells.find(cell)) }

spec fn away_from(layout: Garden, start: Garden) -> Int {
  [Thing.perch(0), :perch(1), :perch(2), :feeder(0), :feeder(1)].count(
    thing => layout.cell_of(thing) != start.cell_of(thing)
  )
}

// No pot has left its cell in `start`, and no more than `moves` other things have.
pub spec fn is_within_moves(layout: Garden, start: Garden, moves: Int) -> Bool {
  away_from(layout, start) <= moves
    and every pot in 0..pot_count { layout.cell_of(:pot(pot)) == start.cell_of(:pot(pot)) }
}

// Counts the perches and feeders that stand away from their cells in `start`.
pub fn Garden.moves_from(self, start: Garden) -> Int {
  claim result == away_from(self, start)

  fixtures().count(thing => @cell_of(thing) != start.cell_of(thing))
}

// The thing is in its new cell, whatever stood there has its old place, and the rest are as before.
// Each perch keeps its ribbon.
pub spec fn is_moved(before: Garden, after: Garden, thing: Thing, to: Cell) -> Bool {
  after.ribbons == before.ribbons and after.cell_of(thing) == to and every other: Thing {
    if other != thing {
      after.cell_of(other)
        == if before.cell_of(other) == to { before.cell_of(thing) } else { before.cell_of(other) }
    }
  }
}

// Puts a thing in a cell. Whatever stood there takes its old place.
pub fn Garden.move(edit self, thing: Thing, to: Cell) {
  claim is_moved(old self, self, thing, to)

  if @cells.find(to) is some(taken) {
    @cells.swap(thing.slot(), taken)
  } else {
    @cells[thing.slot()] = to
  }
}

pub fn Garden.has_ribbon_of(self, bird: Bird) -> Bool { @ribbons.has(bird) }

// Nothing has moved, and the other perches have the ribbons that they had.
pub spec fn is_same_but_for_ribbon(before: Garden, after: Garden, perch: Perch) -> Bool {
  after.cells == before.cells and every other in 0..perch_count {
    if other != perch { after.ribbons[other] == before.ribbons[other] }
  }
}

// Ties the next ribbon in pecking order that isn't on another perch, or none after the last.
pub fn Garden.change_ribbon(edit self, perch: Perch) {
  claim is_same_but_for_ribbon(old self, self, perch)

  first = if @ribbons[perch] is some(bird) { Int(bird) + 1 } else { 0 }
  @ribbons[perch] = Bird.all[first..].first_where(bird => not @has_ribbon_of(bird))
}

// A bird with a ribbon may only take that perch, and any other bird only one that has none.
pub fn Garden.allows(self, bird: Bird, perch: Perch) -> Bool {
  if @has_ribbon_of(bird) { @ribbons[perch] == bird } else { @ribbons[perch] is none }
}
