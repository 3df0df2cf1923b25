// The odds of what some nests will hand down. These are worked out from the parents' ribbons alone,
// and are never given the seed, so they can't know how the shuffles will really fall.
import big { Integer }
import ./family { Family }
import ./food { Nest }
import ./pedigree { Mouse }
import ./ribbon { Patch, Ribbon, Way, all_ways, chromosome_count, chromosome_size, way_count }
import ./rulebook { has_family, has_patch, has_patch_twice }

// Chances, and the amounts that they add up to, are counted in parts of `whole`. Sixteen pups get
// thirty-two strands, so that's fine enough that halving for each strand never has to round.
pub const whole = 2.pow(32)
pub type Chance = Int where 0 <= it <= whole

// The chance that any pup gets the patch. A parent who has it on both strands always hands it down,
// and for one who has it on one, each pup is the toss of a coin.
pub fn of_patch(mice: [Mouse], nests: [Nest], patch: Patch) -> Chance {
  require nests.size <= 4
  require nests.all(nest => nest.pair.mother < mice.size and nest.pair.father < mice.size)
  claim never panics
  claim (result > 0) == any nest in nests {
    has_patch(mice[nest.pair.mother], patch) or has_patch(mice[nest.pair.father], patch)
  }

  claim (result == whole) == any nest in nests {
    has_patch_twice(mice[nest.pair.mother], patch) or has_patch_twice(mice[nest.pair.father], patch)
  }

  is_certain = nests.any(nest => {
    mice[nest.pair.mother].ribbon.carries_twice(patch)
      or mice[nest.pair.father].ribbon.carries_twice(patch)
  })

  if is_certain { return whole }
  tosses = nests.sum(nest => {
    from_mother = if mice[nest.pair.mother].ribbon.carries(patch) { nest.pups } else { 0 }
    from_father = if mice[nest.pair.father].ribbon.carries(patch) { nest.pups } else { 0 }
    from_mother + from_father
  })

  whole - (whole >> tosses)
}

// Stretches of one chromosome travel together, but each chromosome that a pup gets is shuffled by
// itself. `misses` says, for each of those, how many of its ways hand down nothing of the family.
pub data FamilyOdds { key family: Family, misses: List<Misses> }
pub type Misses = Int where 0 <= it <= way_count

pub fn of_family(mice: [Mouse], nests: [Nest], family: Family) -> FamilyOdds {
  require nests.all(nest => nest.pair.mother < mice.size and nest.pair.father < mice.size)
  claim result.family == family
  claim result.is_hopeless() == every nest in nests {
    not has_family(mice[nest.pair.mother], family)
      and not has_family(mice[nest.pair.father], family)
  }

  claim result.misses.has(0) == any nest in nests {
    always_gives(mice[nest.pair.mother].ribbon, family)
      or always_gives(mice[nest.pair.father].ribbon, family)
  }

  var misses = List<Misses>()
  for at, nest in nests {
    invariant misses.all(count => count == way_count) == every done in nests[..at] {
      not has_family(mice[done.pair.mother], family)
        and not has_family(mice[done.pair.father], family)
    }

    invariant misses.has(0) == any done in nests[..at] {
      always_gives(mice[done.pair.mother].ribbon, family)
        or always_gives(mice[done.pair.father].ribbon, family)
    }

    one_pup = misses_of(mice[nest.pair.mother], family) + misses_of(mice[nest.pair.father], family)
    misses += one_pup.flat_map(count => List.filled(nest.pups, count))
  }

  FamilyOdds { family, misses }
}

fn misses_of(parent: Mouse, family: Family) -> List<Misses> {
  claim result.all(count => count == way_count) == not has_family(parent, family)
  claim result.has(0) == always_gives(parent.ribbon, family)

  List.filled_by(chromosome_count, chromosome => ways_to_miss(parent.ribbon, chromosome, family))
}

fn ways_to_miss(parent: Ribbon, chromosome: Int, family: Family) -> Misses {
  require 0 <= chromosome < chromosome_count
  claim (result == 0) == every way: Way { gives(parent, chromosome, way, family) }
  claim (result == way_count) == every at in 6 * chromosome..6 * chromosome + 6 {
    parent.from_mother[at] != family and parent.from_father[at] != family
  }

  positions = List.filled_by(chromosome_size, at => chromosome * chromosome_size + at)
  all_ways().count(way => positions.all(at => parent.hands_down(way, at) != family))
}

spec fn gives(parent: Ribbon, chromosome: Int, way: Way, family: Family) -> Bool {
  any at in 6 * chromosome..6 * chromosome + 6 { parent.hands_down(way, at) == family }
}

// Some chromosome hands down a stretch of the family, whichever way it's shuffled.
pub spec fn always_gives(parent: Ribbon, family: Family) -> Bool {
  any chromosome in 0..3 {
    every way: Way { gives(parent, chromosome, way, family) }
  }
}

pub fn FamilyOdds.is_hopeless(self) -> Bool { @misses.all(count => count == way_count) }

// Sixteen pups can be shuffled in 12⁹⁶ ways, which is too many for an Int.
pub data Fraction { hits: Integer, ways: Integer }

// The chance that any pup gets any of the family's patches.
pub fn FamilyOdds.chance(self) -> Fraction {
  claim 0 <= result.hits.value() <= result.ways.value() and result.ways.value() > 0
  claim (result.hits.value() == 0) == @is_hopeless()
  claim (result.hits.value() == result.ways.value()) == @misses.has(0)

  var ways = Integer.from_int(1), all_miss = Integer.from_int(1)
  for count in @misses {
    invariant 0 <= all_miss.value() <= ways.value() and ways.value() > 0

    (ways, all_miss) = (ways.mul_int(way_count), all_miss.mul_int(count))
  }

  Fraction { hits: ways.sub(all_miss), ways }
}
