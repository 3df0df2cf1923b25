// What the player has to be told in spring, while there's still time for pups.
import ./boot { Boot }
import ./pedigree { Id }
import ./ribbon { Patch, all_patches }
import ./rulebook { has_patch, is_in_boot }

// A mouse in its last spring. `own` has the patches that its gold number counts.
pub data Elder { key id: Id, own: List<Patch> }

pub data LastChances { elders: List<Elder> }

pub fn of(boot: Boot) -> LastChances {
  elders = boot.residents
    .filter(resident => resident.last_generation == boot.generation)
    .map(resident => Elder { id: resident.id, own: boot.at_stake([resident.id]) })
    .filter(elder => not elder.own.is_empty())
  LastChances { elders }
}

// The harm, said without the rule: whatever is lost by skipping a spring, serving no supper and
// moving nobody was pointed out in that spring, on each mouse who had it.
pub fn nothing_slips_by(before: Boot) -> ProofOnly<Bool> {
  claim succeeds == (before.season == :spring)
  claim if succeeds { result }

  told = of(before)
  var after = copy before
  after.play(:plan([]))
  after.play(:welcome_litters)
  after.play(:end_generation(all_patches()))
  proof_only(
    every patch: Patch {
      if is_in_boot(before, patch) and not is_in_boot(after, patch) {
        points_out(told, before, patch)
      }
    }
  )
}

spec fn points_out(told: LastChances, boot: Boot, patch: Patch) -> Bool {
  every resident in boot.residents {
    if has_patch(boot.pedigree.mice[resident.id], patch) {
      any elder in told.elders { elder.id == resident.id and elder.own.has(patch) }
    }
  }
}
