// The gardener's arrangement of a neighbor's garden, where only a few perches and feeders may move.
import ./birds { Hour }
import ./commissions { Commission, size_of }
import ./garden { Cell, Garden, Thing, is_moved, is_within_moves }
import ./pods { Pod, pods_of_day }
import ./rounds { Round }

// `too_many_moves` has the number that would be used.
pub type Refusal = pots_stay | too_many_moves(Int)

pub type Attempt { pub readonly commission: Commission, pub readonly layout: Garden }
  claim is_within_moves(@layout, @commission.start, size_of(@commission.number))
  claim garden.has_no_ribbons(@layout)

pub fn Attempt.new(take commission: Commission) -> Attempt {
  Attempt { layout: commission.start, commission }
}

pub fn Attempt.moves_used(self) -> Int { @layout.moves_from(@commission.start) }

pub fn Attempt.day(self) -> List<Round> {
  // The birds' rules are applied to the neighbor's garden as the gardener left it.
  claim result.size == 3
  claim every hour: Hour {
    result[Int(hour)] == rounds.plan(@layout, @commission.blooms, hour)
  }

  rounds.plan_day(@layout, @commission.blooms)
}

pub fn Attempt.missing(self) -> List<Pod> {
  claim result.is_empty()
    == every pod in @commission.request { pods_of_day(@layout, @commission.blooms).has(pod) }

  @commission.missing(@layout)
}

// Puts a thing in a cell as at home, or else changes nothing and returns the reason.
pub fn Attempt.move(edit self, thing: Thing, to: Cell) -> Refusal? {
  claim if result is none {
    is_moved(old @layout, @layout, thing, to)
  } else {
    @layout == old @layout
  }

  // A perch or a feeder is only refused if the garden would then break the rule above.
  claim every after: Garden {
    if thing is not :pot(_)
        and is_moved(old @layout, after, thing, to)
        and is_within_moves(after, @commission.start, size_of(@commission.number)) {
      result is none
    }
  }

  if thing is :pot(_) or @layout.thing_at(to) is some(:pot(_)) { return :pots_stay }

  var layout = copy @layout
  layout.move(thing, to)
  moves = layout.moves_from(@commission.start)
  if moves > size_of(@commission.number) { return :too_many_moves(moves) }

  @layout = layout
  none
}

pub fn Attempt.arrange_answer(edit self) {
  claim @missing().is_empty()

  @layout = @commission.answer
}
