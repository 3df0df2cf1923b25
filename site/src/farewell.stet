// What the player has to be told before some mice leave.
import ./boot { Boot, Move }
import ./family { Family }
import ./pedigree { Id }
import ./ribbon { Patch, patches_of }
import ./rulebook { goes_with, has_patch, is_in_boot, retirees, sees_off, stayers }

// Only this file can make or change a farewell, so the page can't leave anything out of one.
pub type Farewell {
  pub readonly leavers: List<Id>,
  pub readonly ends_generation: Bool,
  // The patches that would go, the leavers who carry any, and the families with nothing else left.
  pub readonly patches: List<Patch>,
  pub readonly carriers: List<Id>,
  pub readonly dying_out: List<Family>,
}

pub fn Farewell.moving_away(boot: Boot, leavers: [Id]) -> Farewell {
  claim result.leavers == leavers and not result.ends_generation and tells_all(boot, result)

  farewell_to(boot, leavers, false)
}

pub fn Farewell.retiring(boot: Boot) -> Farewell {
  claim result.leavers == retirees(boot) and result.ends_generation and tells_all(boot, result)

  farewell_to(boot, boot.packing(), true)
}

spec fn tells_all(boot: Boot, farewell: Farewell) -> Bool {
  has_every_patch = every patch: Patch {
    farewell.patches.has(patch) == goes_with(boot, farewell.leavers, patch)
  }

  has_every_carrier = farewell.carriers == farewell.leavers.filter(id => {
    id < boot.pedigree.mice.size
      and any patch in farewell.patches { has_patch(boot.pedigree.mice[id], patch) }
  })

  has_every_family = every family: Family {
    farewell.dying_out.has(family) == is_all_that_is_left(boot, farewell.patches, family)
  }

  farewell.patches.all_distinct(patch => patch)
    and has_every_patch
    and has_every_carrier
    and has_every_family
}

pub spec fn is_all_that_is_left(boot: Boot, going: [Patch], family: Family) -> Bool {
  (any patch in going { patch.family == family }) and every patch: Patch {
    if patch.family == family and is_in_boot(boot, patch) { going.has(patch) }
  }
}

fn farewell_to(boot: Boot, leavers: [Id], ends_generation: Bool) -> Farewell {
  claim result.leavers == leavers and result.ends_generation == ends_generation
  claim tells_all(boot, result)

  patches = boot.at_stake(leavers)
  carriers = leavers.filter(id => patches.any(patch => boot.pedigree.carries(id, patch)))
  dying_out = Family.all.filter(family => is_dying_out(boot, patches, family))
  Farewell { leavers, ends_generation, patches, carriers, dying_out }
}

pub fn is_dying_out(boot: Boot, going: [Patch], family: Family) -> Bool {
  claim result == is_all_that_is_left(boot, going, family)

  going.any(patch => patch.family == family)
    and patches_of(family).all(patch => going.has(patch) or not boot.is_alive(patch))
}

pub fn Farewell.move(self) -> Move {
  if @ends_generation { :end_generation(@patches) } else { :move_away(@leavers, @patches) }
}

// The harm, said without the rule: whatever is missing once a farewell's move has been made, the
// farewell told of it.
pub fn nothing_goes_untold(before: Boot, leavers: [Id], ends_generation: Bool) -> ProofOnly<Bool> {
  spec is_allowed = if ends_generation {
    stayers(before).size <= 16
  } else {
    leavers.all(id => stayers(before).has(id))
  }

  claim succeeds == (before.season == :autumn and is_allowed)
  claim if succeeds { result }

  farewell = if ends_generation {
    Farewell.retiring(before)
  } else {
    Farewell.moving_away(before, leavers)
  }

  var after = copy before
  after.play(farewell.move())
  prove sees_off(before, farewell.leavers, after) and after.pedigree.mice == before.pedigree.mice
  prove every resident in before.residents {
    farewell.leavers.has(resident.id) or after.residents.has(resident)
  }

  prove every patch: Patch {
    if is_in_boot(before, patch) and not is_in_boot(after, patch) { farewell.patches.has(patch) }
  }

  prove every patch in farewell.patches {
    every id in farewell.leavers {
      if id < before.pedigree.mice.size and has_patch(before.pedigree.mice[id], patch) {
        farewell.carriers.has(id)
      }
    }
  }

  proof_only(accounts_for(farewell, before, after))
}

spec fn accounts_for(farewell: Farewell, before: Boot, after: Boot) -> Bool {
  names_lost_patches = every patch: Patch {
    if is_in_boot(before, patch) and not is_in_boot(after, patch) {
      farewell.patches.has(patch) and every resident in before.residents {
        if has_patch(before.pedigree.mice[resident.id], patch) {
          farewell.carriers.has(resident.id)
        }
      }
    }
  }

  names_lost_families = every family: Family {
    if lives_on(before, family) and not lives_on(after, family) { farewell.dying_out.has(family) }
  }

  names_lost_patches and names_lost_families
}

spec fn lives_on(boot: Boot, family: Family) -> Bool {
  any patch: Patch { patch.family == family and is_in_boot(boot, patch) }
}
