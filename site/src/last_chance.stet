// What the player has to be told in spring, while there's still time for pups.
import ./boot { Boot }
import ./family { Family }
import ./farewell { is_all_that_is_left, is_dying_out }
import ./pedigree { Id }
import ./ribbon { Patch, all_patches }
import ./rulebook {
  goes_with, has_patch, is_in_boot, is_on_last_chance, lives_among, retirees, sees_off,
}

// A mouse in its last spring. It shares its `shared_patches` only with other mice who retire this
// autumn, so its gold number doesn't count them.
pub data Elder { key id: Id, gold_patches: List<Patch>, shared_patches: List<Patch> }

// The patches on their last chance, the mice who carry any, and the families that have no others.
pub data LastChances { patches: List<Patch>, elders: List<Elder>, dying_out: List<Family> }

pub fn of(boot: Boot) -> LastChances {
  claim every patch: Patch { result.patches.has(patch) == is_on_last_chance(boot, patch) }
  claim result.patches.all_distinct(patch => patch)
  claim every elder in result.elders { lives_among(boot.residents, elder.id) }
  claim every resident in boot.residents {
    (any elder in result.elders { elder.id == resident.id })
      == (any patch in result.patches { has_patch(boot.pedigree.mice[resident.id], patch) })
  }

  claim every elder in result.elders { has_its_part(boot, result.patches, elder) }
  claim every family: Family {
    result.dying_out.has(family) == is_all_that_is_left(boot, result.patches, family)
  }

  patches = patches_in(boot)
  carriers = boot.residents.filter(resident => {
    patches.any(patch => boot.pedigree.carries(resident.id, patch))
  })

  elders = carriers.map(resident => elder_with(boot, patches, resident.id))
  prove every resident in carriers {
    any elder in elders { elder.id == resident.id }
  }

  dying_out = Family.all.filter(family => is_dying_out(boot, patches, family))
  LastChances { patches, elders, dying_out }
}

pub fn patches_in(boot: Boot) -> List<Patch> {
  claim every patch: Patch { result.has(patch) == is_on_last_chance(boot, patch) }
  claim result.all_distinct(patch => patch)

  all_patches().filter(patch => is_last_chance_for(boot, patch))
}

fn is_last_chance_for(boot: Boot, patch: Patch) -> Bool {
  claim result == is_on_last_chance(boot, patch)

  boot.season == :spring and boot.is_alive(patch) and not boot.residents.any(resident => {
    resident.last_generation > boot.generation and boot.pedigree.carries(resident.id, patch)
  })
}

fn elder_with(boot: Boot, patches: [Patch], id: Id) -> Elder {
  claim result.id == id and has_its_part(boot, patches, result)

  carried = patches.filter(patch => boot.pedigree.carries(id, patch))
  gold_patches = boot.gold_patches(id)
  Elder {
    id,
    gold_patches: carried.filter(patch => gold_patches.has(patch)),
    shared_patches: carried.filter(patch => not gold_patches.has(patch)),
  }
}

spec fn has_its_part(boot: Boot, patches: [Patch], elder: Elder) -> Bool {
  every patch: Patch {
    is_carried = patches.has(patch) and has_patch(boot.pedigree.mice[elder.id], patch)
    is_gold = goes_with(boot, [elder.id], patch)
    elder.gold_patches.has(patch) == (is_carried and is_gold)
      and elder.shared_patches.has(patch) == (is_carried and not is_gold)
  }
}

// The other mice in the boot who have the patch.
pub fn sharers(boot: Boot, id: Id, patch: Patch) -> List<Id> {
  boot.residents
    .filter(other => other.id != id and boot.pedigree.carries(other.id, patch))
    .map(other => other.id)
}

// The harm, said without the rule: whatever is lost by skipping a spring, serving no supper and
// moving nobody was pointed out in that spring, on each mouse who had it.
pub fn nothing_slips_by(before: Boot) -> ProofOnly<Bool> {
  claim succeeds == (before.season == :spring)
  claim if succeeds { result }

  told = of(before)
  prove every patch in told.patches { points_out(told, before, patch) }
  var after = copy before
  after.play(:plan([]))
  after.play(:welcome_litters)
  spec autumn = after
  prove autumn.residents == before.residents
  prove every resident in before.residents {
    retirees(autumn).has(resident.id) == (resident.last_generation <= before.generation)
  }

  after.play(:end_generation(all_patches()))
  prove sees_off(autumn, retirees(autumn), after) and after.pedigree.mice == before.pedigree.mice
  prove every resident in before.residents {
    resident.last_generation <= before.generation or after.residents.has(resident)
  }

  prove every patch: Patch {
    if is_in_boot(before, patch) and not is_in_boot(after, patch) { told.patches.has(patch) }
  }

  proof_only(
    every patch: Patch {
      if is_in_boot(before, patch) and not is_in_boot(after, patch) {
        points_out(told, before, patch)
      }
    }
  )
}

spec fn points_out(told: LastChances, boot: Boot, patch: Patch) -> Bool {
  told.patches.has(patch) and every resident in boot.residents {
    if has_patch(boot.pedigree.mice[resident.id], patch) {
      any elder in told.elders {
        elder.id == resident.id
          and (elder.gold_patches.has(patch) or elder.shared_patches.has(patch))
      }
    }
  }
}
