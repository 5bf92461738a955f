// What a flower inherits, and how that makes it look.
//
// There are three genes, and a plant has two copies of each. A copy is either strong or weak, and
// the strong ones add up, so a flower's looks tell the gardener exactly what it carries.
import random { Rng }

pub type Allele = weak | strong

// The number of strong copies of one gene.
pub type Dose = Int where 0 <= it <= 2

pub data Pair { from_mother: Allele, from_father: Allele }
pub data Genome { red: Pair, blue: Pair, tube: Pair }

pub type Color = white | pink | scarlet | sky | lilac | magenta | blue | indigo | violet
pub type Length = short | medium | long

// How a flower looks.
pub data Kind { red: Dose, blue: Dose, tube: Dose }

// The gardener's wish, a long violet flower.
pub const wish = Kind { red: 2, blue: 2, tube: 2 }

// The plants that grow wild. Each has one of the three things that the wish needs.
pub table Wild | kind: Kind {
  scarlet      | Kind { red: 2, blue: 0, tube: 0 }
  blue         | Kind { red: 0, blue: 2, tube: 0 }
  white        | Kind { red: 0, blue: 0, tube: 2 }
}

table color_of(red: Dose, blue: Dose) -> Color {
  0 | 0 => :white
  1 | 0 => :pink
  _ | 0 => :scarlet
  0 | 1 => :sky
  1 | 1 => :lilac
  _ | 1 => :magenta
  0 | _ => :blue
  1 | _ => :indigo
  _ | _ => :violet
}

table length_of(tube: Dose) -> Length {
  0    => :short
  1    => :medium
  else => :long
}

pub fn Kind.color(self) -> Color { color_of(@red, @blue) }
pub fn Kind.length(self) -> Length { length_of(@tube) }
pub fn Kind.name(self) -> Text { "{@length().name} {@color().name}" }

// Counts the strong copies of all three genes. The wish has all six.
pub fn Kind.strength(self) -> Int { @red + @blue + @tube }

// Whether it has a strong copy of the gene that this wild plant brings.
pub fn Kind.has_gene_of(self, wild: Wild) -> Bool {
  @red * wild.kind.red + @blue * wild.kind.blue + @tube * wild.kind.tube > 0
}

pub fn all_kinds() -> List<Kind> {
  var kinds = List<Kind>()
  for tube in 0..3 {
    for blue in 0..3 {
      for red in 0..3 { kinds.push(Kind { red, blue, tube }) }
    }
  }

  kinds
}

fn Pair.dose(self) -> Dose {
  match (@from_mother, @from_father) {
    (:weak, :weak) => 0
    (:strong, :strong) => 2
    else => 1
  }
}

fn pair_with(dose: Dose) -> Pair {
  Pair {
    from_mother: if dose >= 1 { :strong } else { :weak },
    from_father: if dose == 2 { :strong } else { :weak },
  }
}

pub fn Genome.kind(self) -> Kind {
  Kind { red: @red.dose(), blue: @blue.dose(), tube: @tube.dose() }
}

pub fn Kind.genome(self) -> Genome {
  claim result.kind() == self

  Genome { red: pair_with(@red), blue: pair_with(@blue), tube: pair_with(@tube) }
}

spec fn carries(pair: Pair, allele: Allele) -> Bool {
  allele == pair.from_mother or allele == pair.from_father
}

spec fn has_one_from_each(child: Pair, mother: Pair, father: Pair) -> Bool {
  carries(mother, child.from_mother) and carries(father, child.from_father)
}

// The child has exactly one copy of each gene from each parent.
pub spec fn is_child_of(child: Genome, mother: Genome, father: Genome) -> Bool {
  has_one_from_each(child.red, mother.red, father.red)
    and has_one_from_each(child.blue, mother.blue, father.blue)
    and has_one_from_each(child.tube, mother.tube, father.tube)
}

// A cross tosses six coins, one for each gene of each parent. Each bit is one of them.
pub const toss_count = 64
pub type Tosses = Int where 0 <= it < toss_count

pub fn toss(edit rng: Rng) -> Tosses { rng.below(toss_count) }

fn Pair.pass_on(self, coin: Int) -> Allele {
  if coin % 2 == 0 { @from_mother } else { @from_father }
}

fn cross_pair(mother: Pair, father: Pair, coins: Int) -> Pair {
  Pair { from_mother: mother.pass_on(coins), from_father: father.pass_on(coins / 2) }
}

pub fn cross(mother: Genome, father: Genome, tosses: Tosses) -> Genome {
  claim is_child_of(result, mother, father)

  // There's no lucky shortcut: the wish needs something of all three genes from both sides.
  claim if result.kind() == wish {
    every parent in [mother.kind(), father.kind()] {
      parent.red > 0 and parent.blue > 0 and parent.tube > 0
    }
  }

  Genome {
    red: cross_pair(mother.red, father.red, tosses),
    blue: cross_pair(mother.blue, father.blue, tosses / 4),
    tube: cross_pair(mother.tube, father.tube, tosses / 16),
  }
}

// Counts the ways, out of `toss_count`, in which these parents give each kind of flower.
pub fn odds(mother: Kind, father: Kind) -> Map<Kind, Int> {
  var ways = Map<Kind, Int>()
  for tosses in 0..toss_count {
    ways.increment(cross(mother.genome(), father.genome(), tosses).kind())
  }

  ways
}
