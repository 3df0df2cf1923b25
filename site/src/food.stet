// The crumbs that fall from the giant's table, and what they do for a litter.
import json { Json }
import random
import ./pedigree { Kinship, Pair, full_kinship }

pub const largest_litter = 4
pub const cheese_cost = 2
pub const supper_cost = 2

pub table Harvest | crumbs: Int | label: Str {
  lean            | 5           | "lean"
  fair            | 8           | "fair"
  rich            | 11          | "rich"
}

// The first harvest is always fair. Births draw on the streams from 0 up, so these go down from 0.
pub fn harvest_in(seed: Int, generation: Int) -> Harvest {
  if generation == 1 { return :fair }
  var rng = random.stream(seed, -generation)
  [Harvest.lean, :fair, :fair, :rich][rng.below(4)]
}

pub type LitterSize = Int where 1 <= it <= largest_litter

// A match, and the food that's been set aside for it.
pub data Nest { pair: Pair, pups: LitterSize, has_cheese: Bool }
pub Nest is Json

// Each pup takes one crumb.
pub fn Nest.cost(self) -> Int {
  @pups + (if @has_cheese { cheese_cost } else { 0 })
}

// The chance in a hundred that a pup is born frail, given its parents' kinship.
pub fn frailty(kinship: Kinship, has_cheese: Bool) -> Int {
  claim 0 <= result <= 90

  percent = min(300 * kinship / full_kinship, 90)
  if has_cheese { percent / 2 } else { percent }
}

pub proof fn closer_kin_have_frailer_litters(far: Kinship, close: Kinship, has_cheese: Bool) {
  claim if far <= close { frailty(far, has_cheese) <= frailty(close, has_cheese) }
  claim frailty(close, true) <= frailty(close, false)

  // Unrelated mice run no risk, and up to a kinship of 30%, each further 1% raises it.
  claim frailty(0, has_cheese) == 0
  claim if far + full_kinship / 100 <= close <= full_kinship * 3 / 10 {
    frailty(far, has_cheese) < frailty(close, has_cheese)
  }
}

expect frailty(0, false) == 0
expect frailty(full_kinship / 16, false) == 18
expect frailty(full_kinship / 16, true) == 9
expect frailty(full_kinship / 2, false) == 90
