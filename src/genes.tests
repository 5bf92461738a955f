const medium_lilac = Kind { red: 1, blue: 1, tube: 1 }

expect wish.name() == "long violet"
expect Wild.all.map(wild => wild.kind.name()) == ["short scarlet", "short blue", "long white"]

test "all 27 kinds have names of their own" {
  expect Set.of(all_kinds().map(kind => kind.name())).size == 27
}

test "two wild plants have only one kind of child" {
  children = odds(Wild.scarlet.kind, Wild.white.kind)
  expect children.keys().map(kind => kind.name()) == ["medium pink"]
}

test "one in four seeds of a short lilac and a long white is a medium lilac" {
  expect odds(Kind { ..medium_lilac, tube: 0 }, Wild.white.kind).get(medium_lilac) == 16
}

test "two medium lilacs can give any kind, and one seed in 64 is the wish" {
  children = odds(medium_lilac, medium_lilac)
  expect children.size == 27 and children.get(wish) == 1 and children.get(medium_lilac) == 8
}

// Out of 4, from a Punnett square.
fn punnett(mother: Dose, father: Dose, child: Dose) -> Int {
  match child {
    0 => (2 - mother) * (2 - father)
    1 => mother * (2 - father) + (2 - mother) * father
    else => mother * father
  }
}

test "the odds are Mendel's for every pair of parents" {
  for mother in all_kinds() {
    for father in all_kinds() {
      children = odds(mother, father)
      for child in all_kinds() {
        expect (children.get(child) else 0)
          == punnett(mother.red, father.red, child.red)
            * punnett(mother.blue, father.blue, child.blue)
            * punnett(mother.tube, father.tube, child.tube)
      }
    }
  }
}

test "every way that the coins can fall comes up about as often" {
  var rng = random.new(1), counts = Map<Int, Int>()
  for _ in 0..64_000 { counts.increment(toss(edit rng)) }
  expect counts.size == 64 and counts.all((_, count) => 850 < count < 1150)
}
