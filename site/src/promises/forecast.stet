// What "Their last spring" and the forecast promise the player.
//
// This file is here only to be proved, and the page calls none of it. A claim that restates a rule
// shares any mistake in that rule. So these functions check what the player was told in another
// way, mostly by making the move and looking at what happened. Each claims that its check passes.
part of forecast

import ../odds { Fraction, always_gives }
import ../pedigree { Mouse }
import ../ribbon { all_patches, comes_from, is_shuffled_from }
import ../rulebook {
  has_family, has_patch, has_patch_twice, is_fair, is_in_boot, parents_in, retirees, sees_off,
}

// Whatever is lost by skipping a spring, serving no supper and moving nobody was pointed out in
// that spring, on each mouse who had it.
pub fn nothing_slips_by(before: Boot) -> ProofOnly<Bool> {
  claim succeeds == (before.season == :spring)
  claim if succeeds { result }

  told = of(before)
  patches = last_chance.patches_in(before)
  prove has_every_elder(before, patches, told.elders)
  prove every patch in patches { points_out(told, before, patch) }
  var after = copy before
  after.play(:plan([]))
  after.play(:welcome_litters)
  spec autumn = after
  prove autumn.residents == before.residents
  prove every resident in before.residents {
    retirees(autumn).has(resident.id) == (resident.last_generation <= before.generation)
  }

  after.play(:end_generation(all_patches()))
  prove sees_off(autumn, retirees(autumn), after) and after.pedigree.mice == before.pedigree.mice
  prove every resident in before.residents {
    resident.last_generation <= before.generation or after.residents.has(resident)
  }

  prove every patch: Patch {
    if is_in_boot(before, patch) and not is_in_boot(after, patch) { patches.has(patch) }
  }

  proof_only(
    every patch: Patch {
      if is_in_boot(before, patch) and not is_in_boot(after, patch) {
        points_out(told, before, patch)
      }
    }
  )
}

spec fn points_out(told: Forecast, boot: Boot, patch: Patch) -> Bool {
  (any prospect in told.prospects { prospect.patch == patch })
    and every resident in boot.residents {
      if has_patch(boot.pedigree.mice[resident.id], patch) {
        any elder in told.elders {
          elder.id == resident.id
            and (elder.gold_patches.has(patch) or elder.shared_patches.has(patch))
        }
      }
    }
}

// No pup gets a patch that had no chance, and some pup gets one that was certain.
pub fn patch_odds_hold(spring: Boot, prospect: Prospect) -> ProofOnly<Bool> {
  require spring.season == :spring
  claim succeeds
  claim if succeeds { result }

  if not of(spring).prospects.has(prospect) { return proof_only(true) }
  prove prospect.chance == odds.of_patch(spring.pedigree.mice, spring.nests, prospect.patch)
  autumn = after_births(spring)
  spec pups = autumn.pedigree.mice[spring.pedigree.mice.size..]
  prove every nest in spring.nests {
    every pup in pups {
      if is_born_to(spring, nest, pup) { keeps_patch(spring, nest, pup, prospect.patch) }
    }
  }

  spec is_saved = any pup in pups { has_patch(pup, prospect.patch) }
  prove if is_saved { prospect.chance > 0 }
  prove if prospect.chance == odds.whole { is_saved }
  proof_only(if is_saved { prospect.chance > 0 } else { prospect.chance < odds.whole })
}

// The same goes for a family.
pub fn family_odds_hold(spring: Boot, chances: FamilyOdds) -> ProofOnly<Bool> {
  require spring.season == :spring
  claim succeeds
  claim if succeeds { result }

  if not of(spring).families.has(chances) { return proof_only(true) }
  prove chances == odds.of_family(spring.pedigree.mice, spring.nests, chances.family)
  Fraction { hits, ways } = chances.chance()
  autumn = after_births(spring)
  spec pups = autumn.pedigree.mice[spring.pedigree.mice.size..]
  prove every nest in spring.nests {
    every pup in pups {
      if is_born_to(spring, nest, pup) { keeps_family(spring, nest, pup, chances.family) }
    }
  }

  spec lives_on = any pup in pups { has_family(pup, chances.family) }
  prove if lives_on { not chances.is_hopeless() }
  prove every nest in spring.nests {
    lives_on
      or not (always_gives(spring.pedigree.mice[nest.pair.mother].ribbon, chances.family)
        or always_gives(spring.pedigree.mice[nest.pair.father].ribbon, chances.family))
  }

  prove if chances.misses.has(0) { lives_on }
  proof_only(if lives_on { hits.value() > 0 } else { hits.value() < ways.value() })
}

// Each pup was born to one of the nests, and each nest had a pup.
fn after_births(spring: Boot) -> Boot {
  require spring.season == :spring
  claim succeeds
  claim if succeeds {
    recorded = spring.pedigree.mice.size
    recorded <= result.pedigree.mice.size
      and (every pup in result.pedigree.mice[recorded..] {
        any nest in spring.nests { is_born_to(spring, nest, pup) }
      })
      and every nest in spring.nests {
        any pup in result.pedigree.mice[recorded..] { is_born_to(spring, nest, pup) }
      }
  }

  var autumn = copy spring
  autumn.play(:welcome_litters)
  spec pups = autumn.pedigree.mice[spring.pedigree.mice.size..]
  prove every nest in spring.nests { parents_in(spring.nests).has(some(nest.pair)) }
  prove every nest in spring.nests {
    any pup in pups { pup.parents == nest.pair }
  }

  prove every pup in pups {
    any nest in spring.nests { pup.parents == nest.pair }
  }

  autumn
}

spec fn is_born_to(spring: Boot, nest: Nest, pup: Mouse) -> Bool {
  (mother, father) =
    (spring.pedigree.mice[nest.pair.mother], spring.pedigree.mice[nest.pair.father])
  comes_from(pup.ribbon.from_mother, mother.ribbon)
    and comes_from(pup.ribbon.from_father, father.ribbon)
    and is_shuffled_from(pup.ribbon.from_mother, mother.ribbon)
    and is_shuffled_from(pup.ribbon.from_father, father.ribbon)
}

// A pup has the patch only if a parent has it, and lacks it only if neither has it twice.
spec fn keeps_patch(spring: Boot, nest: Nest, pup: Mouse, patch: Patch) -> Bool {
  (mother, father) =
    (spring.pedigree.mice[nest.pair.mother], spring.pedigree.mice[nest.pair.father])
  if has_patch(pup, patch) {
    has_patch(mother, patch) or has_patch(father, patch)
  } else {
    not has_patch_twice(mother, patch) and not has_patch_twice(father, patch)
  }
}

spec fn keeps_family(spring: Boot, nest: Nest, pup: Mouse, family: Family) -> Bool {
  (mother, father) =
    (spring.pedigree.mice[nest.pair.mother], spring.pedigree.mice[nest.pair.father])
  if has_family(pup, family) {
    has_family(mother, family) or has_family(father, family)
  } else {
    not always_gives(mother.ribbon, family) and not always_gives(father.ribbon, family)
  }
}

// Whatever change is made to the nests, the forecast rises by just what it said it would.
pub fn rises_as_promised(before: Boot, nests: List<Nest>) -> ProofOnly<Bool> {
  claim succeeds == is_fair(before, :plan(nests))
  claim if succeeds { result }

  var after = copy before
  after.play(:plan(nests))
  (was, now) = (of(before), of(after))
  prove now.prospects.size == was.prospects.size
  prove every at in 0..was.prospects.size {
    now.prospects[at].chance == odds.of_patch(before.pedigree.mice, nests, was.prospects[at].patch)
  }

  // The sums are worked out as code, since inside `proof_only` they'd have to be proved not to
  // overflow.
  is_as_promised = now.total() == was.total() + was.rise_with(before, nests)
  proof_only(is_as_promised)
}

// The seed holds all of a game's luck. Neither it nor the pantry makes any difference.
pub proof fn never_peeks(a: Boot, b: Boot) {
  require a.generation == b.generation and a.season == b.season
  require a.pedigree.mice == b.pedigree.mice and a.residents == b.residents and a.nests == b.nests
  claim of(a) == of(b)
}
