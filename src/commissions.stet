// The neighbors' puzzles. Each has a garden whose pots stay put, and asks for some pods.
//
// A commission is made backward: move a few perches and feeders at random, and ask for pods that
// this has brought about. So it always has an answer.
import random { Rng }
import ./garden { Cell, Garden, pot_count }
import ./genes { Kind, Wild }
import ./pods { Pod, pods_of_day }

pub const count = 999
pub type Number = Int where 1 <= it <= count

// How many pods a commission asks for, and also how many moves it allows.
pub table size_of(number: Number) -> Size {
  1..=3 => 1
  4..=9 => 2
  else  => 3
}

pub type Commission {
  pub readonly number: Number,
  pub readonly start: Garden,
  pub readonly blooms: [Kind; pot_count],
  pub readonly request: List<Pod>,
  pub readonly answer: Garden,
}
  // Every commission can be met within its moves, without moving a pot.
  where every pot in 0..pot_count { answer.cell_of(:pot(pot)) == start.cell_of(:pot(pot)) },
    answer.moves_from(start) <= size_of(number),
    request.all(pod => pods_of_day(answer, blooms).has(pod))
  claim garden.has_no_ribbons(@start) and garden.has_no_ribbons(@answer)

pub fn Commission.new(number: Number) -> Commission {
  claim result.number == number

  if number == 1 { return first() }

  var rng = random.new(number)
  loop {
    if draw(number, edit rng) is some(commission) { return commission }
  }
}

// The starting garden, where perch 2 can bring blue H and white K together.
fn first() -> Commission {
  var blooms = [Wild.white.kind; pot_count], answer = Garden.new()
  for pot in 0..pot_count { blooms[pot] = garden.first_plant(pot).kind }
  answer.move(:perch(1), Cell { column: 8, row: 4 })
  Commission {
    number: 1,
    start: Garden.new(),
    blooms,
    request: [Pod { first: 7, second: 10, bird: :jade }],
    answer,
  }
}

// Returns none if the luck of the draw makes no puzzle, or too easy a one.
fn draw(number: Number, edit rng: Rng) -> Commission? {
  size = size_of(number)
  kinds = genes.all_kinds().filter(kind => 2 <= kind.strength() <= 4)
  var blooms = [kinds[0]; pot_count]
  for edit bloom in blooms { bloom = kinds[rng.below(kinds.size)] }

  var start = Garden.new(), cells = garden.all_cells()
  rng.shuffle(edit cells)
  things = garden.all_things()
  for index, thing in things { start.move(thing, cells[index]) }

  var answer = copy start
  for index, thing in rng.sample(garden.fixtures(), size) {
    answer.move(thing, cells[things.size + index])
  }

  already = pods_of_day(start, blooms)
  brought_about = Set.of(pods_of_day(answer, blooms))
    .keys()
    .filter(pod => blooms[pod.first] != blooms[pod.second] and not already.has(pod))
  if brought_about.size < size { return none }

  commission = Commission {
    number,
    start,
    blooms,
    request: rng.sample(brought_about, size),
    answer,
  }

  if size > 1 and commission.is_met_at_one_drop() { none } else { commission }
}

// Lists the pods that are asked for, and that this layout wouldn't give.
pub fn Commission.missing(self, layout: Garden) -> List<Pod> {
  given = pods_of_day(layout, @blooms)
  @request.filter(pod => not given.has(pod))
}

// This tries swaps too. They count as two moves, but are found as easily as one.
fn Commission.is_met_at_one_drop(self) -> Bool {
  cells = garden.all_cells().filter(cell => @start.thing_at(cell) is not some(:pot(_)))
  garden.fixtures().any(thing => cells.any(cell => {
    var layout = copy @start
    layout.move(thing, cell)
    @missing(layout).is_empty()
  }))
}
