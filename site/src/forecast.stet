// What this spring's nests should save of the patches that are on their last chance.
import ./boot { Boot }
import ./food { Nest }
import ./last_chance
import ./odds { Chance }
import ./ribbon { Patch }

pub data Prospect { patch: Patch, chance: Chance }

pub data Forecast { prospects: List<Prospect> }

pub fn of(boot: Boot) -> Forecast {
  prospects = last_chance.patches_in(boot).map(patch => {
    Prospect { patch, chance: odds.of_patch(boot.pedigree, boot.nests, patch) }
  })

  Forecast { prospects }
}

// How many patches the pups will save on average, in parts of `odds.whole`.
pub fn Forecast.total(self) -> Int { @prospects.sum(prospect => prospect.chance) }

pub fn Forecast.hopeless_count(self) -> Int { @prospects.count(prospect => prospect.chance == 0) }

// None if the patch isn't on its last chance.
pub fn Forecast.chance_of(self, patch: Patch) -> Chance? {
  (try @prospects.first_where(prospect => prospect.patch == patch)).chance
}

// How much the total would rise if these were the nests instead. It's negative for a fall.
pub fn Forecast.rise_with(self, boot: Boot, nests: [Nest]) -> Int {
  @prospects.sum(prospect => odds.of_patch(boot.pedigree, nests, prospect.patch)) - @total()
}
