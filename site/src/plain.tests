// Slow, plain versions of the rules, which judge what the page shows. They read the ribbons for
// themselves, and are meant to repeat the game's code, so keep them separate from it.
import ./boot { Boot }
import ./food { Nest }
import ./pedigree { Id }
import ./ribbon { Patch, all_patches }

pub fn carriers(boot: Boot, patch: Patch) -> List<Id> {
  boot.residents.map(resident => resident.id).filter(id => {
    ribbon = boot.mouse(id).ribbon
    [ribbon.from_mother[patch.position], ribbon.from_father[patch.position]].has(patch.family)
  })
}

// How many patches the mouse has that no other mouse who's staying has.
pub fn gold_number(boot: Boot, id: Id) -> Int {
  all_patches().map(patch => carriers(boot, patch)).count(ids => {
    ids.has(id) and ids.all(other => other == id or boot.retiring().has(other))
  })
}

// The slow model, from the rules' own words. These floats are all exact, since they only halve.
pub fn plain_forecast(boot: Boot, nests: [Nest]) -> F64 {
  lasting = boot.residents.filter(resident => resident.last_generation > boot.generation)
  var total = 0.0
  for patch in all_patches() {
    if lasting.any(resident => carriers(boot, patch).has(resident.id)) { continue }
    var missed = 1.0
    for nest in nests {
      for id in [nest.pair.mother, nest.pair.father] {
        ribbon = boot.mouse(id).ribbon
        stretches = [ribbon.from_mother[patch.position], ribbon.from_father[patch.position]]
        for _ in 0..nest.pups {
          missed *= F64(stretches.count(family => family != patch.family)) / 2.0
        }
      }
    }

    total += 1.0 - missed
  }

  total
}

// An amount as it should read, or nothing if it shouldn't be shown.
pub fn plain_amount(amount: F64) -> List<Text> {
  if amount == 0.0 { return [] }
  [if amount < 0.05 { "under 0.1" } else { ((amount * 10.0 + 0.5).floor() / 10.0).to_fixed(1) }]
}
