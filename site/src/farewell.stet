// What the player has to be told before some mice leave.
import ./boot { Boot, Move, Resident }
import ./family { Family }
import ./pedigree { Id }
import ./ribbon { Patch }
import ./rulebook {
  goes_with, has_patch, is_all_that_is_left, is_fair, is_in_boot, is_retiring, keeps_house,
  retirees, sees_off, stayers,
}

// A retiring mouse who has some of a farewell's patches, all of which a supper would keep.
pub data Retiree { key id: Id, patch_count: Int, can_have_supper: Bool }

// Only this file can make or change a farewell, so the page can't leave anything out of one.
pub type Farewell {
  pub readonly leavers: List<Id>,
  pub readonly ends_generation: Bool,
  // The patches that would go, the leavers who carry any, and the families with nothing else left.
  pub readonly patches: List<Patch>,
  pub readonly carriers: List<Id>,
  pub readonly dying_out: List<Family>,
  // The retiring mice who have any of the patches, whether or not they're the leavers.
  pub readonly retirees: List<Retiree>,
}

pub fn Farewell.moving_away(boot: Boot, leavers: [Id]) -> Farewell {
  claim result.leavers == leavers and not result.ends_generation and tells_all(boot, result)

  farewell_to(boot, leavers, false)
}

pub fn Farewell.retiring(boot: Boot) -> Farewell {
  claim result.leavers == retirees(boot) and result.ends_generation and tells_all(boot, result)

  farewell_to(boot, boot.retiring(), true)
}

spec fn tells_all(boot: Boot, farewell: Farewell) -> Bool {
  has_every_patch = every patch: Patch {
    farewell.patches.has(patch) == goes_with(boot, farewell.leavers, patch)
  }

  has_every_carrier = farewell.carriers == farewell.leavers.filter(id => {
    id < boot.pedigree.mice.size
      and any patch in farewell.patches { has_patch(boot.pedigree.mice[id], patch) }
  })

  has_every_family = every family: Family {
    farewell.dying_out.has(family) == is_all_that_is_left(boot, farewell.patches, family)
  }

  farewell.patches.all_distinct(patch => patch)
    and has_every_patch
    and has_every_carrier
    and has_every_family
    and has_every_retiree(boot, farewell.patches, farewell.retirees)
}

spec fn has_every_retiree(boot: Boot, going: [Patch], named: [Retiree]) -> Bool {
  are_right = every retiree in named {
    retirees(boot).has(retiree.id) and retiree.patch_count > 0 and is_true_of(boot, going, retiree)
  }

  are_right and every resident in boot.residents {
    if is_retiring(boot, resident) and count_carried(boot, resident.id, going) > 0 {
      any retiree in named { retiree.id == resident.id }
    }
  }
}

spec fn is_true_of(boot: Boot, going: [Patch], retiree: Retiree) -> Bool {
  retiree.patch_count == count_carried(boot, retiree.id, going)
    and retiree.can_have_supper == is_fair(boot, :serve_supper(retiree.id))
}

spec fn count_carried(boot: Boot, id: Id, patches: [Patch]) -> Int {
  patches.count(patch => id < boot.pedigree.mice.size and has_patch(boot.pedigree.mice[id], patch))
}

fn farewell_to(boot: Boot, leavers: [Id], ends_generation: Bool) -> Farewell {
  claim result.leavers == leavers and result.ends_generation == ends_generation
  claim tells_all(boot, result)

  patches = boot.at_stake(leavers)
  carriers = leavers.filter(id => patches.any(patch => boot.pedigree.carries(id, patch)))
  dying_out = Family.all.filter(family => boot.is_dying_out(patches, family))
  Farewell {
    leavers,
    ends_generation,
    patches,
    carriers,
    dying_out,
    retirees: retirees_with(boot, patches),
  }
}

fn retirees_with(boot: Boot, going: [Patch]) -> List<Retiree> {
  claim has_every_retiree(boot, going, result)

  boot.residents
    .filter(resident => boot.is_retiring(resident))
    .map(resident => as_retiree(boot, going, resident))
    .filter(retiree => retiree.patch_count > 0)
}

fn as_retiree(boot: Boot, going: [Patch], resident: Resident) -> Retiree {
  claim result.id == resident.id
  claim if boot.residents.has(resident) { is_true_of(boot, going, result) }

  Retiree {
    id: resident.id,
    patch_count: going.count(patch => boot.pedigree.carries(resident.id, patch)),
    can_have_supper: boot.can_have_supper(resident),
  }
}

pub fn Farewell.move(self) -> Move {
  if @ends_generation { :end_generation(@patches) } else { :move_away(@leavers, @patches) }
}

// The harm, said without the rule: whatever is missing once a farewell's move has been made, the
// farewell told of it.
pub fn nothing_goes_untold(before: Boot, leavers: [Id], ends_generation: Bool) -> ProofOnly<Bool> {
  spec is_allowed = if ends_generation {
    stayers(before).size <= 16
  } else {
    leavers.all(id => stayers(before).has(id))
  }

  claim succeeds == (before.season == :autumn and is_allowed)
  claim if succeeds { result }

  farewell = if ends_generation {
    Farewell.retiring(before)
  } else {
    Farewell.moving_away(before, leavers)
  }

  var after = copy before
  after.play(farewell.move())
  prove sees_off(before, farewell.leavers, after) and after.pedigree.mice == before.pedigree.mice
  prove every resident in before.residents {
    farewell.leavers.has(resident.id) or after.residents.has(resident)
  }

  prove every patch: Patch {
    if is_in_boot(before, patch) and not is_in_boot(after, patch) { farewell.patches.has(patch) }
  }

  prove every patch in farewell.patches {
    every id in farewell.leavers {
      if id < before.pedigree.mice.size and has_patch(before.pedigree.mice[id], patch) {
        farewell.carriers.has(id)
      }
    }
  }

  proof_only(accounts_for(farewell, before, after))
}

spec fn accounts_for(farewell: Farewell, before: Boot, after: Boot) -> Bool {
  names_lost_patches = every patch: Patch {
    if is_in_boot(before, patch) and not is_in_boot(after, patch) {
      farewell.patches.has(patch) and every resident in before.residents {
        if has_patch(before.pedigree.mice[resident.id], patch) {
          farewell.carriers.has(resident.id)
        }
      }
    }
  }

  names_lost_families = every family: Family {
    if lives_on(before, family) and not lives_on(after, family) { farewell.dying_out.has(family) }
  }

  names_lost_patches and names_lost_families
}

spec fn lives_on(boot: Boot, family: Family) -> Bool {
  any patch: Patch { patch.family == family and is_in_boot(boot, patch) }
}

// A false hope would be a harm too. Each supper that's offered can be served, and then just as many
// of the farewell's patches as it said would no longer go.
pub fn suppers_keep_their_word(
  before: Boot,
  leavers: [Id],
  ends_generation: Bool,
  offer: Retiree,
) -> ProofOnly<Bool> {
  require leavers.all(id => before.staying().has(id))
  claim succeeds
  claim if succeeds { result }

  farewell = if ends_generation {
    Farewell.retiring(before)
  } else {
    Farewell.moving_away(before, leavers)
  }

  if not (farewell.retirees.has(offer) and offer.can_have_supper) { return proof_only(true) }
  prove every resident in before.residents {
    resident.id != offer.id or is_retiring(before, resident)
  }

  prove not leavers.has(offer.id)
  var after = copy before
  after.play(:serve_supper(offer.id))
  spec still_leaving = if ends_generation { retirees(after) } else { leavers }
  proof supper_changes_one_mouse(before, offer.id, after)
  prove every id: Id {
    still_leaving.has(id) == (farewell.leavers.has(id) and id != offer.id)
  }

  proof supper_keeps_all_that_is_carried(before, offer.id, after, farewell, still_leaving)
  prove offer.patch_count == count_carried(before, offer.id, farewell.patches)
  proof_only(count_kept(after, still_leaving, farewell.patches) == offer.patch_count)
}

spec fn count_kept(boot: Boot, leavers: [Id], patches: [Patch]) -> Int {
  patches.count(patch => not goes_with(boot, leavers, patch))
}

// The mouse who was served is staying, and nothing has changed for any other.
spec fn now_stays(before: Boot, served: Id, after: Boot) -> Bool {
  after.pedigree.mice == before.pedigree.mice
    and (any resident in after.residents {
      resident.id == served and not is_retiring(after, resident)
    })
    and every resident in after.residents {
      resident.id == served
        or (before.residents.has(resident)
          and is_retiring(after, resident) == is_retiring(before, resident))
    }
}

proof fn supper_changes_one_mouse(before: Boot, served: Id, after: Boot) {
  require retirees(before).has(served) and keeps_house(before, :serve_supper(served), after)
  require after.pedigree.mice == before.pedigree.mice
  require after.season == before.season and after.generation == before.generation
  claim now_stays(before, served, after)
  claim every id: Id {
    retirees(after).has(id) == (retirees(before).has(id) and id != served)
  }

  prove every resident in after.residents {
    resident.id == served or before.residents.has(resident)
  }
}

proof fn supper_keeps_all_that_is_carried(
  before: Boot,
  served: Id,
  after: Boot,
  farewell: Farewell,
  still_leaving: [Id],
) {
  require now_stays(before, served, after)
  require every patch in farewell.patches { goes_with(before, farewell.leavers, patch) }
  require every id: Id {
    still_leaving.has(id) == (farewell.leavers.has(id) and id != served)
  }

  claim count_kept(after, still_leaving, farewell.patches)
    == count_carried(before, served, farewell.patches)

  prove served < before.pedigree.mice.size

  prove every patch in farewell.patches {
    has_patch(before.pedigree.mice[served], patch) or goes_with(after, still_leaving, patch)
  }
}
