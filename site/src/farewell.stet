// What the player has to be told before some mice leave.
import ./boot { Boot, Move, Resident }
import ./family { Family }
import ./pedigree { Id }
import ./ribbon { Patch }
import ./rulebook { goes_with, has_patch, is_all_that_is_left, is_fair, is_retiring, retirees }

part promises/farewell

// A retiring mouse who has some of a farewell's patches, all of which a supper would keep.
pub data Retiree { key id: Id, patch_count: Int, can_have_supper: Bool }

// Only this file can make or change a farewell, so the page can't leave anything out of one.
pub type Farewell {
  pub readonly leavers: List<Id>,
  pub readonly ends_generation: Bool,
  // The patches that would go, the leavers who carry any, and the families with nothing else left.
  pub readonly patches: List<Patch>,
  pub readonly carriers: List<Id>,
  pub readonly dying_out: List<Family>,
  // The retiring mice who have any of the patches, whether or not they're the leavers.
  pub readonly retirees: List<Retiree>,
}

pub fn Farewell.moving_away(boot: Boot, leavers: [Id]) -> Farewell {
  claim result.leavers == leavers and not result.ends_generation and tells_all(boot, result)

  farewell_to(boot, leavers, false)
}

pub fn Farewell.retiring(boot: Boot) -> Farewell {
  claim result.leavers == retirees(boot) and result.ends_generation and tells_all(boot, result)

  farewell_to(boot, boot.retiring(), true)
}

fn farewell_to(boot: Boot, leavers: [Id], ends_generation: Bool) -> Farewell {
  claim result.leavers == leavers and result.ends_generation == ends_generation
  claim tells_all(boot, result)

  patches = boot.at_stake(leavers)
  carriers = leavers.filter(id => patches.any(patch => boot.pedigree.carries(id, patch)))
  dying_out = Family.all.filter(family => boot.is_dying_out(patches, family))
  Farewell {
    leavers,
    ends_generation,
    patches,
    carriers,
    dying_out,
    retirees: retirees_with(boot, patches),
  }
}

fn retirees_with(boot: Boot, going: [Patch]) -> List<Retiree> {
  claim has_every_retiree(boot, going, result)

  boot.residents
    .filter(resident => boot.is_retiring(resident))
    .map(resident => as_retiree(boot, going, resident))
    .filter(retiree => retiree.patch_count > 0)
}

fn as_retiree(boot: Boot, going: [Patch], resident: Resident) -> Retiree {
  claim result.id == resident.id
  claim if boot.residents.has(resident) { is_true_of(boot, going, result) }

  Retiree {
    id: resident.id,
    patch_count: going.count(patch => boot.pedigree.carries(resident.id, patch)),
    can_have_supper: boot.can_have_supper(resident),
  }
}

pub fn Farewell.move(self) -> Move {
  if @ends_generation { :end_generation(@patches) } else { :move_away(@leavers, @patches) }
}

// The rest is for the claims above, and says what a farewell has to tell.

spec fn tells_all(boot: Boot, farewell: Farewell) -> Bool {
  has_every_patch = every patch: Patch {
    farewell.patches.has(patch) == goes_with(boot, farewell.leavers, patch)
  }

  has_every_carrier = farewell.carriers == farewell.leavers.filter(id => {
    id < boot.pedigree.mice.size
      and any patch in farewell.patches { has_patch(boot.pedigree.mice[id], patch) }
  })

  has_every_family = every family: Family {
    farewell.dying_out.has(family) == is_all_that_is_left(boot, farewell.patches, family)
  }

  farewell.patches.all_distinct(patch => patch)
    and has_every_patch
    and has_every_carrier
    and has_every_family
    and has_every_retiree(boot, farewell.patches, farewell.retirees)
}

spec fn has_every_retiree(boot: Boot, going: [Patch], named: [Retiree]) -> Bool {
  are_right = every retiree in named {
    retirees(boot).has(retiree.id) and retiree.patch_count > 0 and is_true_of(boot, going, retiree)
  }

  are_right and every resident in boot.residents {
    if is_retiring(boot, resident) and count_carried(boot, resident.id, going) > 0 {
      any retiree in named { retiree.id == resident.id }
    }
  }
}

spec fn is_true_of(boot: Boot, going: [Patch], retiree: Retiree) -> Bool {
  retiree.patch_count == count_carried(boot, retiree.id, going)
    and retiree.can_have_supper == is_fair(boot, :serve_supper(retiree.id))
}

spec fn count_carried(boot: Boot, id: Id, patches: [Patch]) -> Int {
  patches.count(patch => id < boot.pedigree.mice.size and has_patch(boot.pedigree.mice[id], patch))
}
