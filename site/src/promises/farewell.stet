// What a warning promises the player.
//
// This file is here only to be proved, and the page calls none of it. A claim that restates a rule
// shares any mistake in that rule. So these functions check what the player was told in another
// way, mostly by making the move and looking at what happened. Each claims that its check passes.
part of farewell

import ../rulebook { is_in_boot, keeps_house, sees_off, stayers }

// Whatever is missing once a farewell's move has been made, the farewell told of it.
pub fn nothing_goes_untold(before: Boot, leavers: [Id], ends_generation: Bool) -> ProofOnly<Bool> {
  spec is_allowed = if ends_generation {
    stayers(before).size <= 16
  } else {
    leavers.all(id => stayers(before).has(id))
  }

  claim succeeds == (before.season == :autumn and is_allowed)
  claim if succeeds { result }

  farewell = if ends_generation {
    Farewell.retiring(before)
  } else {
    Farewell.moving_away(before, leavers)
  }

  var after = copy before
  after.play(farewell.move())
  prove sees_off(before, farewell.leavers, after) and after.pedigree.mice == before.pedigree.mice
  prove every resident in before.residents {
    farewell.leavers.has(resident.id) or after.residents.has(resident)
  }

  prove every patch: Patch {
    if is_in_boot(before, patch) and not is_in_boot(after, patch) { farewell.patches.has(patch) }
  }

  prove every patch in farewell.patches {
    every id in farewell.leavers {
      if id < before.pedigree.mice.size and has_patch(before.pedigree.mice[id], patch) {
        farewell.carriers.has(id)
      }
    }
  }

  proof_only(accounts_for(farewell, before, after))
}

spec fn accounts_for(farewell: Farewell, before: Boot, after: Boot) -> Bool {
  names_lost_patches = every patch: Patch {
    if is_in_boot(before, patch) and not is_in_boot(after, patch) {
      farewell.patches.has(patch) and every resident in before.residents {
        if has_patch(before.pedigree.mice[resident.id], patch) {
          farewell.carriers.has(resident.id)
        }
      }
    }
  }

  names_lost_families = every family: Family {
    if lives_on(before, family) and not lives_on(after, family) { farewell.dying_out.has(family) }
  }

  names_lost_patches and names_lost_families
}

spec fn lives_on(boot: Boot, family: Family) -> Bool {
  any patch: Patch { patch.family == family and is_in_boot(boot, patch) }
}

// Each supper that's offered can be served, and then just as many of the farewell's patches as it
// said would no longer go.
pub fn suppers_keep_their_word(
  before: Boot,
  leavers: [Id],
  ends_generation: Bool,
  offer: Retiree,
) -> ProofOnly<Bool> {
  require leavers.all(id => before.staying().has(id))
  claim succeeds
  claim if succeeds { result }

  farewell = if ends_generation {
    Farewell.retiring(before)
  } else {
    Farewell.moving_away(before, leavers)
  }

  if not (farewell.retirees.has(offer) and offer.can_have_supper) { return proof_only(true) }
  prove every resident in before.residents {
    resident.id != offer.id or is_retiring(before, resident)
  }

  prove not leavers.has(offer.id)
  var after = copy before
  after.play(:serve_supper(offer.id))
  spec still_leaving = if ends_generation { retirees(after) } else { leavers }
  proof supper_changes_one_mouse(before, offer.id, after)
  prove every id: Id {
    still_leaving.has(id) == (farewell.leavers.has(id) and id != offer.id)
  }

  proof supper_keeps_all_that_is_carried(before, offer.id, after, farewell, still_leaving)
  prove offer.patch_count == count_carried(before, offer.id, farewell.patches)
  proof_only(count_kept(after, still_leaving, farewell.patches) == offer.patch_count)
}

spec fn count_kept(boot: Boot, leavers: [Id], patches: [Patch]) -> Int {
  patches.count(patch => not goes_with(boot, leavers, patch))
}

// The mouse who was served is staying, and nothing has changed for any other.
spec fn now_stays(before: Boot, served: Id, after: Boot) -> Bool {
  after.pedigree.mice == before.pedigree.mice
    and (any resident in after.residents {
      resident.id == served and not is_retiring(after, resident)
    })
    and every resident in after.residents {
      resident.id == served
        or (before.residents.has(resident)
          and is_retiring(after, resident) == is_retiring(before, resident))
    }
}

proof fn supper_changes_one_mouse(before: Boot, served: Id, after: Boot) {
  require retirees(before).has(served) and keeps_house(before, :serve_supper(served), after)
  require after.pedigree.mice == before.pedigree.mice
  require after.season == before.season and after.generation == before.generation
  claim now_stays(before, served, after)
  claim every id: Id {
    retirees(after).has(id) == (retirees(before).has(id) and id != served)
  }

  prove every resident in after.residents {
    resident.id == served or before.residents.has(resident)
  }
}

proof fn supper_keeps_all_that_is_carried(
  before: Boot,
  served: Id,
  after: Boot,
  farewell: Farewell,
  still_leaving: [Id],
) {
  require now_stays(before, served, after)
  require every patch in farewell.patches { goes_with(before, farewell.leavers, patch) }
  require every id: Id {
    still_leaving.has(id) == (farewell.leavers.has(id) and id != served)
  }

  claim count_kept(after, still_leaving, farewell.patches)
    == count_carried(before, served, farewell.patches)

  prove served < before.pedigree.mice.size

  prove every patch in farewell.patches {
    has_patch(before.pedigree.mice[served], patch) or goes_with(after, still_leaving, patch)
  }
}
