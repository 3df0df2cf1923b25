// The odds of what some nests will hand down. These are worked out from the parents' ribbons alone,
// and are never given the seed, so they can't know how the shuffles will really fall.
import ./food { Nest }
import ./pedigree { Pedigree }
import ./ribbon { Patch }

// Chances, and the amounts that they add up to, are counted in parts of `whole`. Sixteen pups get
// thirty-two strands, so that's fine enough that halving for each strand never has to round.
pub const whole = 2.pow(32)
pub type Chance = Int where 0 <= it <= whole

// The chance that any pup gets the patch. A parent who has it on both strands always hands it down,
// and for one who has it on one, each pup is the toss of a coin.
pub fn of_patch(pedigree: Pedigree, nests: [Nest], patch: Patch) -> Chance {
  is_certain = nests.any(nest => {
    pedigree.mice[nest.pair.mother].ribbon.carries_twice(patch)
      or pedigree.mice[nest.pair.father].ribbon.carries_twice(patch)
  })

  if is_certain { return whole }
  tosses = nests.sum(nest => {
    from_mother = if pedigree.carries(nest.pair.mother, patch) { nest.pups } else { 0 }
    from_father = if pedigree.carries(nest.pair.father, patch) { nest.pups } else { 0 }
    from_mother + from_father
  })

  whole - (whole >> tosses)
}
