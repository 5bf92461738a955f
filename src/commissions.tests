import ./garden { Thing }
import ./plain_birds
import ./game

test "number 1 is the starting garden, and asks for H × K by Jade" {
  commission = Commission.new(1)
  expect commission.start == Garden.new() and commission.blooms == game.Game.new(1).blooms()
  expect commission.request.map(pod => pod.name()) == ["H × K by Jade"]
}

// Counts the pods that are asked for and that the plain rules give.
fn Commission.ticks(self, layout: Garden) -> Int {
  seeds = plain_birds.seeds_of(layout, @blooms)
  @request.count(pod => seeds.has((pod.first, pod.second, pod.bird)))
}

test "every commission has its own garden, a fair request and an answer" {
  set_time_limit(120s)
  var layouts = Set<List<Cell>>()
  for number in 1..=999 {
    commission = Commission.new(number)
    (start, blooms, request) = (commission.start, commission.blooms, commission.request)
    expect commission.number == number
    layouts.add(garden.all_things().map(thing => start.cell_of(thing)))
    expect blooms.all(kind => 2 <= kind.red + kind.blue + kind.tube <= 4)

    size = if number <= 3 { 1 } else if number <= 9 { 2 } else { 3 }
    expect request.size == size and Set.of(request).size == size
    expect request.all(pod => blooms[pod.first] != blooms[pod.second])
    expect commission.ticks(start) == 0 and commission.ticks(commission.answer) == size

    moved =
      garden.all_things().filter(thing => commission.answer.cell_of(thing) != start.cell_of(thing))
    expect moved.size <= size and moved.all(thing => thing is not :pot(_))
  }

  expect layouts.size == 999
}

test "from number 4 on, no single move or swap meets the request" {
  set_time_limit(120s)
  commission = Commission.new(each(4..=999))
  for thing in [Thing.perch(0), :perch(1), :perch(2), :feeder(0), :feeder(1)] {
    for cell in garden.all_cells() {
      if commission.start.thing_at(cell) is some(:pot(_)) { continue }
      var layout = copy commission.start
      layout.move(thing, cell)
      expect commission.ticks(layout) < commission.request.size
    }
  }
}
