const scarlet = 0
const blue = 1
const white = 2

// Each visit is a season, a bird and one of the three wild plants.
fn after(visits: [(Int, Bird, PlantId)]) -> Records {
  var records = Records.new()
  for wild in Wild.all { _ = records.add_wild(wild) }
  for (season, bird, plant) in visits {
    records.add_visit(Visit { season, hour: :morning, bird, plant }, 0)
  }

  records
}

fn crosses(records: Records) -> List<(Bird, PlantId, PlantId)> {
  records.seeds.map(seed => (seed.bird, seed.father, seed.mother))
}

test "a bird's second flower gets the pollen of its first" {
  var records = after([(1, :jade, scarlet), (1, :jade, white)])
  expect crosses(records) == [(:jade, scarlet, white)]

  seedling = records.grow(0)
  expect records.kind_of(seedling).name() == "medium pink"
  expect records.origin_of(seedling)?.bird == Bird.jade and records.origin_of(white) is none
}

test "each bird carries its own pollen, and only from its last flower" {
  records = after([(1, :jade, white), (1, :ember, scarlet), (1, :jade, blue), (1, :jade, scarlet)])
  expect crosses(records) == [(:jade, white, blue), (:jade, blue, scarlet)]
  expect records.seeds.map(seed => (seed.pickup, seed.delivery)) == [(0, 2), (2, 3)]
}

test "pollen doesn't last until the next season, or set seed on its own plant" {
  expect after([(1, :jade, scarlet), (2, :jade, white)]).seeds.is_empty()
  expect after([(1, :jade, scarlet), (1, :jade, scarlet)]).seeds.is_empty()
}

test "pollen doesn't travel from one garden to another, even in the same season" {
  var records = after([])
  first = records.add_next_door(1, Wild.blue.kind)
  second = records.add_next_door(2, Wild.blue.kind)
  third = records.add_next_door(2, Wild.white.kind)
  for plant in [first, second, third, scarlet] {
    records.add_visit(Visit { season: 1, hour: :morning, bird: :jade, plant }, 0)
  }

  expect crosses(records) == [(:jade, second, third)]
}

test "a kind that only a neighbor has hasn't bloomed at home" {
  var records = after([])
  lilac = Kind { red: 1, blue: 1, tube: 0 }
  _ = records.add_next_door(2, lilac)
  expect records.first_of(lilac) is none
}
