// The hummingbirds, and what each gets from a flower or a feeder as the day wears on.
import ./genes { Length }

// In pecking order. `effort` is the nectar that a bird burns on each step of a chase.
pub table Bird | title: Str | effort: Int {
  ember        | "Ember"    | 2
  jade         | "Jade"     | 3
  needle       | "Needle"   | 4
}

// A day has three rounds, and there's less to drink in each.
pub table Hour | from_bloom: Int | from_feeder: Int {
  morning      | 6               | 12
  noon         | 5               | 10
  evening      | 3               | 8
}

pub type Food = bloom(Length) | syrup

// Ember's bill is too short for a long tube, and Needle's is too long for a short one.
table fits(bird: Bird, food: Food) -> Bool {
  :ember  | :bloom(:long)  => false
  :needle | :bloom(:short) => false
  _       | _              => true
}

pub fn Bird.can_drink(self, food: Food) -> Bool { fits(self, food) }

// A longer tube holds more.
pub fn Food.nectar(self, hour: Hour) -> Int {
  claim 0 < result <= 12

  match self {
    :bloom(:short) => hour.from_bloom
    :bloom(:medium) => hour.from_bloom + 1
    :bloom(:long) => hour.from_bloom + 2
    :syrup => hour.from_feeder
  }
}
