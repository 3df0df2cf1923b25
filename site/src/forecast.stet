// This spring's last chances, and what its nests should save of them.
import ./boot { Boot }
import ./family { Family }
import ./food { Nest }
import ./last_chance { Elder, has_every_elder }
import ./odds { Chance, FamilyOdds }
import ./ribbon { Patch }
import ./rulebook { is_all_that_is_left, is_on_last_chance }

part promises/forecast

pub data Prospect { patch: Patch, chance: Chance }

// The patches on their last chance, the mice who carry any, and the families that have no others.
pub data Forecast { prospects: List<Prospect>, elders: List<Elder>, families: List<FamilyOdds> }

pub fn of(boot: Boot) -> Forecast {
  claim every patch: Patch {
    (any prospect in result.prospects { prospect.patch == patch }) == is_on_last_chance(boot, patch)
  }

  claim result.prospects.all_distinct(prospect => prospect.patch)
  claim result.prospects.map(prospect => prospect.patch) == last_chance.patches_in(boot)
  claim has_every_elder(boot, last_chance.patches_in(boot), result.elders)
  claim every family: Family {
    (any chances in result.families { chances.family == family })
      == is_all_that_is_left(boot, last_chance.patches_in(boot), family)
  }

  claim every prospect in result.prospects {
    prospect.chance == odds.of_patch(boot.pedigree.mice, boot.nests, prospect.patch)
  }

  claim every chances in result.families {
    chances == odds.of_family(boot.pedigree.mice, boot.nests, chances.family)
  }

  patches = last_chance.patches_in(boot)
  prospects = patches.map(patch => {
    Prospect { patch, chance: odds.of_patch(boot.pedigree.mice, boot.nests, patch) }
  })

  families = Family.all
    .filter(family => boot.is_dying_out(patches, family))
    .map(family => odds.of_family(boot.pedigree.mice, boot.nests, family))

  Forecast { prospects, elders: last_chance.elders_with(boot, patches), families }
}

// How many patches the pups will save on average, in parts of `odds.whole`.
pub fn Forecast.total(self) -> Int { @prospects.sum(prospect => prospect.chance) }

pub fn Forecast.hopeless_count(self) -> Int { @prospects.count(prospect => prospect.chance == 0) }

// The families that have nothing left but last chances, none of which a pup can get.
pub fn Forecast.hopeless_families(self) -> List<Family> {
  @families.filter(chances => chances.is_hopeless()).map(chances => chances.family)
}

// None if the patch isn't on its last chance.
pub fn Forecast.chance_of(self, patch: Patch) -> Chance? {
  (try @prospects.first_where(prospect => prospect.patch == patch)).chance
}

// How much the total would rise if these were the nests instead. It's negative for a fall.
pub fn Forecast.rise_with(self, boot: Boot, nests: [Nest]) -> Int {
  @chances_with(boot, nests).sum() - @total()
}

fn Forecast.chances_with(self, boot: Boot, nests: [Nest]) -> List<Chance> {
  @prospects.map(prospect => odds.of_patch(boot.pedigree.mice, nests, prospect.patch))
}

// How a spring turned out: the pups got `saved` of its last chances, where `expected` was forecast.
pub data Outcome { last_chances: Int, saved: Int, expected: Int }

// None if there were no last chances. The pups are read from the record, so those who have since
// moved away still count.
pub fn outcome(spring: Boot, autumn: Boot) -> Outcome? {
  forecast = of(spring)
  if forecast.prospects.is_empty() { return none }
  pups = autumn.pedigree.mice[spring.pedigree.mice.size..]
  Outcome {
    last_chances: forecast.prospects.size,
    saved: forecast.prospects.count(
      prospect => pups.any(pup => pup.ribbon.carries(prospect.patch))
    ),
    expected: forecast.total(),
  }
}
