test "a thing moves to an empty cell, and leaves its old one empty" {
  var garden = Garden.new()
  garden.move(:pot(0), at(6, 6))
  expect garden.thing_at(at(6, 6)) == Thing.pot(0) and garden.thing_at(at(1, 1)) is none
}

test "moving onto another thing swaps the two" {
  var garden = Garden.new()
  garden.move(:pot(0), garden.cell_of(:feeder(1)))
  expect garden.cell_of(:pot(0)) == at(6, 2) and garden.cell_of(:feeder(1)) == at(1, 1)
}

test "everything can still be found after any moves" (moves: List<(Thing, Cell)>) {
  var garden = Garden.new()
  for (thing, cell) in moves { garden.move(thing, cell) }
  expect Set.of(all_things()).size == 17
  for thing in all_things() { expect garden.thing_at(garden.cell_of(thing)) == thing }
}

expect at(0, 0).offset(-1, 0) is none and at(12, 7).offset(0, 1) is none
expect at(3, 3).offset(1, -1) == at(4, 2)
expect at(3, 3).steps_to(at(5, 4)) == 2
expect pot_letter(11) == 'L' and pot_named('l') == 11 and pot_named('C') == 2
expect pot_named('m') is none and pot_named('1') is none

// The ribbons that a perch has after each of four changes.
fn cycle_of(take garden: Garden, perch: Perch) -> List<Bird?> {
  var seen = List<Bird?>()
  for _ in 0..4 {
    garden.change_ribbon(perch)
    seen.push(garden.ribbons[perch])
  }

  seen
}

test "a perch's ribbon goes through the pecking order, and skips those on other perches" {
  var garden = Garden.new()
  expect cycle_of(garden, each(0..3)) == [:ember, :jade, :needle, none]
  for _ in 0..2 { garden.change_ribbon(2) }
  expect cycle_of(garden, 0) == [:ember, :needle, none, :ember]
  for _ in 0..2 { garden.change_ribbon(1) }
  expect cycle_of(garden, 0) == [:ember, none, :ember, none]
  expect cycle_of(garden, 2) == [none, :ember, :jade, none]
}
