// What this spring's nests should save of the patches that are on their last chance.
import ./boot { Boot }
import ./family { Family }
import ./farewell { is_dying_out }
import ./food { Nest }
import ./last_chance
import ./odds { Chance, FamilyOdds }
import ./ribbon { Patch }

pub data Prospect { patch: Patch, chance: Chance }

// `families` has those with nothing left but last chances.
pub data Forecast { prospects: List<Prospect>, families: List<FamilyOdds> }

pub fn of(boot: Boot) -> Forecast {
  patches = last_chance.patches_in(boot)
  prospects = patches.map(patch => {
    Prospect { patch, chance: odds.of_patch(boot.pedigree, boot.nests, patch) }
  })

  families = Family.all
    .filter(family => is_dying_out(boot, patches, family))
    .map(family => odds.of_family(boot.pedigree, boot.nests, family))

  Forecast { prospects, families }
}

// How many patches the pups will save on average, in parts of `odds.whole`.
pub fn Forecast.total(self) -> Int { @prospects.sum(prospect => prospect.chance) }

pub fn Forecast.hopeless_count(self) -> Int { @prospects.count(prospect => prospect.chance == 0) }

// The families that have nothing left but last chances, none of which a pup can get.
pub fn Forecast.hopeless_families(self) -> List<Family> {
  @families.filter(chances => chances.is_hopeless()).map(chances => chances.family)
}

// None if the patch isn't on its last chance.
pub fn Forecast.chance_of(self, patch: Patch) -> Chance? {
  (try @prospects.first_where(prospect => prospect.patch == patch)).chance
}

// How much the total would rise if these were the nests instead. It's negative for a fall.
pub fn Forecast.rise_with(self, boot: Boot, nests: [Nest]) -> Int {
  @prospects.sum(prospect => odds.of_patch(boot.pedigree, nests, prospect.patch)) - @total()
}

// How a spring turned out: the pups got `saved` of its last chances, where `expected` was forecast.
pub data Outcome { last_chances: Int, saved: Int, expected: Int }

// None if there were no last chances. The pups are read from the record, so those who have since
// moved away still count.
pub fn outcome(spring: Boot, autumn: Boot) -> Outcome? {
  forecast = of(spring)
  if forecast.prospects.is_empty() { return none }
  pups = autumn.pedigree.mice[spring.pedigree.mice.size..]
  Outcome {
    last_chances: forecast.prospects.size,
    saved: forecast.prospects.count(
      prospect => pups.any(pup => pup.ribbon.carries(prospect.patch))
    ),
    expected: forecast.total(),
  }
}
