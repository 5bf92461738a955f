import ./commissions { Number }

fn at(column: garden.Column, row: garden.Row) -> Cell { Cell { column, row } }

test "moving a thing again is free, and putting it back returns the move" {
  var attempt = Attempt.new(Commission.new(1))
  expect attempt.moves_used() == 0 and attempt.missing().size == 1
  expect attempt.move(:perch(1), at(9, 2)) is none and attempt.moves_used() == 1
  expect attempt.move(:perch(1), at(8, 4)) is none and attempt.moves_used() == 1
  expect attempt.missing().is_empty()
  expect attempt.move(:feeder(1), at(7, 2)) == Refusal.too_many_moves(2)

  expect attempt.move(:perch(1), at(10, 2)) is none and attempt.moves_used() == 0
  expect attempt.move(:feeder(1), at(7, 2)) is none
}

test "a pot is neither moved nor displaced, and a swap uses two moves" {
  var attempt = Attempt.new(Commission.new(1))
  expect attempt.move(:pot(7), at(8, 4)) == Refusal.pots_stay
  expect attempt.move(:perch(1), at(9, 3)) == Refusal.pots_stay
  expect attempt.move(:perch(1), at(1, 6)) == Refusal.too_many_moves(2)
  expect attempt.move(:feeder(0), at(6, 2)) == Refusal.too_many_moves(2)
  expect attempt.layout == Garden.new()

  attempt = Attempt.new(Commission.new(4))
  expect attempt.move(:perch(0), attempt.layout.cell_of(:feeder(0))) is none
  expect attempt.moves_used() == 2
}

test "every commission's answer can be arranged by hand" {
  var attempt = Attempt.new(Commission.new(each(1..=999)))
  for thing in garden.fixtures() {
    expect attempt.move(thing, attempt.commission.answer.cell_of(thing)) is none
  }

  expect attempt.layout == attempt.commission.answer and attempt.missing().is_empty()
}

// Where a thing is dropped. Starting cells come up often, so that there are swaps and returns.
type Target = cell(Cell) | start_of(Thing)

test "a drop is refused just when it would move a pot or use too many moves" (
  number: Number,
  drops: List<(Thing, Target)>,
) {
  var attempt = Attempt.new(Commission.new(number))
  start = attempt.commission.start
  allowed = if number <= 3 { 1 } else if number <= 9 { 2 } else { 3 }
  for (thing, target) in drops {
    to = match target {
      :cell(cell) => cell
      :start_of(other) => start.cell_of(other)
    }

    before = attempt.layout
    var after = copy before
    after.move(thing, to)
    away = garden.all_things().filter(other => after.cell_of(other) != start.cell_of(other))
    is_fair = away.size <= allowed and (away + [thing]).all(other => other is not :pot(_))
    expect (attempt.move(thing, to) is none) == is_fair
    expect attempt.layout == if is_fair { after } else { before }
    if is_fair { expect attempt.moves_used() == away.size }
  }
}
