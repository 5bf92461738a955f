// How a day's seeds are grouped. A pod is the same thing at home and next door.
import ./birds { Bird }
import ./garden { Garden, Pot, pot_count, pot_letter }
import ./genes { Kind }
import ./rounds { Cross }

// One bird's crosses between two pots, in either direction. The lower pot comes first.
pub data Pod { first: Pot, second: Pot, bird: Bird }

pub fn pod_of(cross: Cross) -> Pod {
  Pod {
    first: min(cross.mother, cross.father),
    second: max(cross.mother, cross.father),
    bird: cross.bird,
  }
}

// Lists the pod of each seed that a day in this garden would set.
pub fn pods_of_day(layout: Garden, blooms: [Kind; pot_count]) -> List<Pod> {
  rounds.crosses(rounds.plan_day(layout, blooms)).map(cross => pod_of(cross))
}

pub fn Pod.name(self) -> Text {
  "{pot_letter(@first)} × {pot_letter(@second)} by {@bird.title}"
}

// Sorts the more promising pods first: those whose parents have more of the three genes between
// them, and then more strong copies.
pub fn Pod.rank(self, blooms: [Kind; pot_count]) -> (Int, Int) {
  (a, b) = (blooms[@first], blooms[@second])
  missing = [a.red + b.red, a.blue + b.blue, a.tube + b.tube].count(copies => copies == 0)
  (missing, -a.strength() - b.strength())
}
