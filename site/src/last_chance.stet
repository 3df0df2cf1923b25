// Finds the patches that are on their last chance in spring, and the mice who carry them. The page
// reads both from the forecast.
import ./boot { Boot }
import ./pedigree { Id }
import ./ribbon { Patch, all_patches }
import ./rulebook { goes_with, has_patch, is_on_last_chance, lives_among }

// A mouse in its last spring. It shares its `shared_patches` only with other mice who retire this
// autumn, so its gold number doesn't count them.
pub data Elder { key id: Id, gold_patches: List<Patch>, shared_patches: List<Patch> }

pub fn patches_in(boot: Boot) -> List<Patch> {
  claim every patch: Patch { result.has(patch) == is_on_last_chance(boot, patch) }
  claim result.all_distinct(patch => patch)

  all_patches().filter(patch => is_last_chance_for(boot, patch))
}

fn is_last_chance_for(boot: Boot, patch: Patch) -> Bool {
  claim result == is_on_last_chance(boot, patch)

  boot.season == :spring and boot.is_alive(patch) and not boot.residents.any(resident => {
    resident.last_generation > boot.generation and boot.pedigree.carries(resident.id, patch)
  })
}

// The mice who carry any of the patches.
pub fn elders_with(boot: Boot, patches: [Patch]) -> List<Elder> {
  claim has_every_elder(boot, patches, result)

  carriers = boot.residents.filter(resident => {
    patches.any(patch => boot.pedigree.carries(resident.id, patch))
  })

  elders = carriers.map(resident => elder_with(boot, patches, resident.id))
  prove every resident in carriers {
    any elder in elders { elder.id == resident.id }
  }

  elders
}

pub spec fn has_every_elder(boot: Boot, patches: [Patch], elders: [Elder]) -> Bool {
  are_right = every elder in elders {
    lives_among(boot.residents, elder.id) and has_its_part(boot, patches, elder)
  }

  are_right and every resident in boot.residents {
    (any elder in elders { elder.id == resident.id })
      == (any patch in patches { has_patch(boot.pedigree.mice[resident.id], patch) })
  }
}

fn elder_with(boot: Boot, patches: [Patch], id: Id) -> Elder {
  claim result.id == id and has_its_part(boot, patches, result)

  carried = patches.filter(patch => boot.pedigree.carries(id, patch))
  gold_patches = boot.gold_patches(id)
  Elder {
    id,
    gold_patches: carried.filter(patch => gold_patches.has(patch)),
    shared_patches: carried.filter(patch => not gold_patches.has(patch)),
  }
}

spec fn has_its_part(boot: Boot, patches: [Patch], elder: Elder) -> Bool {
  every patch: Patch {
    is_carried = patches.has(patch) and has_patch(boot.pedigree.mice[elder.id], patch)
    is_gold = goes_with(boot, [elder.id], patch)
    elder.gold_patches.has(patch) == (is_carried and is_gold)
      and elder.shared_patches.has(patch) == (is_carried and not is_gold)
  }
}

// The other mice in the boot who have the patch.
pub fn sharers(boot: Boot, id: Id, patch: Patch) -> List<Id> {
  boot.residents
    .filter(other => other.id != id and boot.pedigree.carries(other.id, patch))
    .map(other => other.id)
}
