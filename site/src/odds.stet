// The odds of what some nests will hand down. These are worked out from the parents' ribbons alone,
// and are never given the seed, so they can't know how the shuffles will really fall.
import big { Integer }
import ./family { Family }
import ./food { Nest }
import ./pedigree { Pedigree }
import ./ribbon { Patch, Ribbon, all_ways, chromosome_count, chromosome_size, way_count }

// Chances, and the amounts that they add up to, are counted in parts of `whole`. Sixteen pups get
// thirty-two strands, so that's fine enough that halving for each strand never has to round.
pub const whole = 2.pow(32)
pub type Chance = Int where 0 <= it <= whole

// The chance that any pup gets the patch. A parent who has it on both strands always hands it down,
// and for one who has it on one, each pup is the toss of a coin.
pub fn of_patch(pedigree: Pedigree, nests: [Nest], patch: Patch) -> Chance {
  is_certain = nests.any(nest => {
    pedigree.mice[nest.pair.mother].ribbon.carries_twice(patch)
      or pedigree.mice[nest.pair.father].ribbon.carries_twice(patch)
  })

  if is_certain { return whole }
  tosses = nests.sum(nest => {
    from_mother = if pedigree.carries(nest.pair.mother, patch) { nest.pups } else { 0 }
    from_father = if pedigree.carries(nest.pair.father, patch) { nest.pups } else { 0 }
    from_mother + from_father
  })

  whole - (whole >> tosses)
}

// Stretches of one chromosome travel together, but each chromosome that a pup gets is shuffled by
// itself. `misses` says, for each of those, how many of its ways hand down nothing of the family.
pub data FamilyOdds { key family: Family, misses: List<Int> }

pub fn of_family(pedigree: Pedigree, nests: [Nest], family: Family) -> FamilyOdds {
  var misses = List<Int>()
  for nest in nests {
    for parent in [nest.pair.mother, nest.pair.father] {
      for chromosome in 0..chromosome_count {
        misses.grow_by(nest.pups, ways_to_miss(pedigree.mice[parent].ribbon, chromosome, family))
      }
    }
  }

  FamilyOdds { family, misses }
}

fn ways_to_miss(parent: Ribbon, chromosome: Int, family: Family) -> Int {
  positions = List.filled_by(chromosome_size, at => chromosome * chromosome_size + at)
  all_ways().count(way => positions.all(at => parent.hands_down(way, at) != family))
}

pub fn FamilyOdds.is_hopeless(self) -> Bool { @misses.all(count => count == way_count) }

// Sixteen pups can be shuffled in 12⁹⁶ ways, which is too many for an Int.
pub data Fraction { hits: Integer, ways: Integer }

// The chance that any pup gets any of the family's patches.
pub fn FamilyOdds.chance(self) -> Fraction {
  ways = Integer.from_int(way_count).pow(@misses.size)
  var all_miss = Integer.from_int(1)
  for count in @misses { all_miss = all_miss.mul_int(count) }
  Fraction { hits: ways.sub(all_miss), ways }
}
