import ./birds { Food }

const short = Food.bloom(:short)
const long = Food.bloom(:long)

// Each source is a number of steps from the perch. Only its distance and its food matter here.
fn patch_of(perch: Perch, foods: [(garden.Column, Food)]) -> Patch {
  sources =
    foods.map(((column, food)) => Source { thing: :pot(0), cell: Cell { column, row: 0 }, food })
  Patch { perch, center: Cell { column: 0, row: 0 }, sources }
}

fn hours_held(bird: Bird, foods: [(garden.Column, Food)]) -> List<Hour> {
  Hour.all.filter(hour => choose(bird, hour, [patch_of(0, foods)]) is not none)
}

test "two flowers hold Ember until the nectar runs low, and a feeder holds him all day" {
  pair = patch_of(0, [(1, short), (1, short)])
  expect Hour.all.map(hour => pair.nectar(:ember, hour)) == [12, 10, 6]
  expect pair.intruders() == 4 and pair.cost(:ember) == 8
  expect hours_held(:ember, [(1, short), (1, short)]) == [:morning, :noon]
  expect hours_held(:ember, [(1, short), (1, short), (1, :syrup)]).size == 3
}

test "the same flowers cost more to defend when they're spread out" {
  expect hours_held(:jade, [(1, short), (1, long)]) == [:morning, :noon]
  expect hours_held(:jade, [(2, short), (2, long)]).is_empty()
}

test "a patch that just breaks even is held" {
  expect patch_of(0, [(1, long), (1, long)]).surplus(:needle, :morning) == 0
  expect hours_held(:needle, [(1, long), (1, long)]) == [:morning]
}

test "a flower that doesn't fit the bill costs a chase and gives nothing" {
  expect hours_held(:ember, [(1, long), (1, long), (1, long)]).is_empty()
  expect hours_held(:needle, [(1, short), (1, short), (1, short)]).is_empty()
  expect hours_held(:ember, [(1, :syrup), (2, long), (2, long)]).is_empty()
}

test "a bird takes the patch that leaves it the most, or the first of two equal ones" {
  poor = patch_of(0, [(1, short), (1, short)])
  rich = patch_of(1, [(1, :syrup), (1, short)])
  expect choose(:ember, :morning, [poor, rich])?.perch == 1
  expect choose(:ember, :morning, [rich, Patch { ..rich, perch: 2 }])?.perch == 1
  expect choose(:ember, :morning, []) is none
}

test "a patch extends two steps from its perch, diagonals included" {
  sources = [(4, 4), (5, 2), (0, 0)].map(((column, row)) => {
    Source { thing: :feeder(0), cell: Cell { column, row }, food: :syrup }
  })

  patch = patch_at(Garden.new(), 0, sources)
  expect patch.center == Cell { column: 2, row: 2 } and patch.sources == [sources[0], sources[2]]
}
