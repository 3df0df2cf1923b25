// The rules of the game, stated a second time for the claims to use. None of this is built.
//
// These read only fields, and spell out their numbers. Don't have them call the game's functions or
// use its constants, since one slip would then change both the code and the claim that judges it.
import ./boot { Boot, Move, Resident }
import ./family { Family }
import ./food { Nest }
import ./pedigree { Mouse, Pair }
import ./ribbon { Patch }

pub spec fn has_patch(mouse: Mouse, patch: Patch) -> Bool {
  mouse.ribbon.from_mother[patch.position] == patch.family
    or mouse.ribbon.from_father[patch.position] == patch.family
}

pub spec fn has_patch_twice(mouse: Mouse, patch: Patch) -> Bool {
  mouse.ribbon.from_mother[patch.position] == patch.family
    and mouse.ribbon.from_father[patch.position] == patch.family
}

pub spec fn has_family(mouse: Mouse, family: Family) -> Bool {
  any at in 0..18 {
    mouse.ribbon.from_mother[at] == family or mouse.ribbon.from_father[at] == family
  }
}

pub spec fn is_child_of(mice: [Mouse], id: Int, parent: Int) -> Bool {
  mice[id].parents is some(pair) and (parent == pair.mother or parent == pair.father)
}

pub spec fn share_a_parent(mice: [Mouse], a: Int, b: Int) -> Bool {
  mice[a].parents is some(pair)
    and (is_child_of(mice, b, pair.mother) or is_child_of(mice, b, pair.father))
}

// The pedigree claims that parents come before their pups, so no line is cut short here.
pub spec fn descends_from(mice: [Mouse], id: Int, elder: Int) -> Bool {
  claim if result { elder < id }
  decreases id

  if not (0 <= id < mice.size) { return false }
  pair = mice[id].parents else return false
  if pair.mother >= id or pair.father >= id { return false }
  is_child_of(mice, id, elder)
    or descends_from(mice, pair.mother, elder)
    or descends_from(mice, pair.father, elder)
}

const full_kinship = 2.pow(41)

// The textbook recurrence, in parts of `full_kinship`. Founders are unrelated.
pub spec fn kinship_of(mice: [Mouse], a: Int, b: Int) -> Int {
  decreases a + b

  (elder, younger) = (min(a, b), max(a, b))
  if elder < 0 or younger >= mice.size { return 0 }
  pair = mice[younger].parents else return if a == b { full_kinship / 2 } else { 0 }
  if pair.mother >= younger or pair.father >= younger { return 0 }
  if a == b {
    return (full_kinship + kinship_of(mice, pair.mother, pair.father)) / 2
  }

  (kinship_of(mice, pair.mother, elder) + kinship_of(mice, pair.father, elder)) / 2
}

// A doe and a buck who aren't siblings, and neither of whom descends from the other.
pub spec fn may_have_pups(mice: [Mouse], pair: Pair) -> Bool {
  pair.mother < mice.size
    and pair.father < mice.size
    and mice[pair.mother].sex == :doe
    and mice[pair.father].sex == :buck
    and not share_a_parent(mice, pair.mother, pair.father)
    and not descends_from(mice, pair.mother, pair.father)
    and not descends_from(mice, pair.father, pair.mother)
}

pub spec fn is_well_bred(mice: [Mouse]) -> Bool {
  every mouse in mice {
    if mouse.parents is some(pair) { may_have_pups(mice, pair) }
  }
}

// The parents of each pup that these nests were fed for.
pub spec fn parents_in(nests: [Nest]) -> [Pair?] {
  nests.flat_map(nest => range_list(0, nest.pups).map(_ => some(nest.pair)))
}

pub spec fn lives_among(residents: [Resident], id: Int) -> Bool {
  any resident in residents { resident.id == id }
}

pub spec fn may_be_matched(mice: [Mouse], residents: [Resident], pair: Pair) -> Bool {
  lives_among(residents, pair.mother)
    and lives_among(residents, pair.father)
    and may_have_pups(mice, pair)
}

pub spec fn is_single(nests: [Nest], id: Int) -> Bool {
  every nest in nests { nest.pair.mother != id and nest.pair.father != id }
}

pub spec fn has_no_mouse_twice(nests: [Nest]) -> Bool {
  every later in 0..nests.size {
    every earlier in 0..later {
      (a, b) = (nests[earlier].pair, nests[later].pair)
      a.mother != b.mother
        and a.father != b.father
        and a.mother != b.father
        and a.father != b.mother
    }
  }
}

pub spec fn may_be_suggested(boot: Boot, pair: Pair) -> Bool {
  may_be_matched(boot.pedigree.mice, boot.residents, pair)
    and is_single(boot.nests, pair.mother)
    and is_single(boot.nests, pair.father)
}

// The mouse is single, and could be matched with one of the nest's two.
pub spec fn may_take_place(boot: Boot, id: Size, nest: Nest) -> Bool {
  as_doe = Pair { mother: id, father: nest.pair.father }
  as_buck = Pair { mother: nest.pair.mother, father: id }
  is_single(boot.nests, id)
    and (may_be_matched(boot.pedigree.mice, boot.residents, as_doe)
      or may_be_matched(boot.pedigree.mice, boot.residents, as_buck))
}

// The two plans are the same, except that in one nest one mouse has taken another's place.
pub spec fn swaps_one_mouse(
  before: [Nest],
  after: [Nest],
  at: Int,
  comes: Size,
  goes: Size,
) -> Bool {
  after.size == before.size and 0 <= at < before.size and every position, was in before {
    now = after[position]
    now.pups == was.pups
      and now.has_cheese == was.has_cheese
      and if position != at {
        now.pair == was.pair
      } else if was.pair.mother == goes {
        now.pair.mother == comes and now.pair.father == was.pair.father
      } else {
        was.pair.father == goes and now.pair.father == comes and now.pair.mother == was.pair.mother
      }
  }
}

// A crumb for each pup, and two for cheese.
pub spec fn crumbs_for(nests: [Nest]) -> Int {
  nests.sum(nest => if nest.has_cheese { nest.pups + 2 } else { nest.pups })
}

pub spec fn is_retiring(boot: Boot, resident: Resident) -> Bool {
  boot.season == :autumn and boot.generation >= resident.last_generation
}

pub spec fn is_in_boot(boot: Boot, patch: Patch) -> Bool {
  any resident in boot.residents { has_patch(boot.pedigree.mice[resident.id], patch) }
}

// One of the leavers has the patch, and everyone else who has it is retiring.
pub spec fn goes_with(boot: Boot, leavers: [Size], patch: Patch) -> Bool {
  (any id in leavers {
    id < boot.pedigree.mice.size and has_patch(boot.pedigree.mice[id], patch)
  })
    and every resident in boot.residents {
      if has_patch(boot.pedigree.mice[resident.id], patch) {
        leavers.has(resident.id) or is_retiring(boot, resident)
      }
    }
}

// Some of the family's patches are going, and the boot has no others.
pub spec fn is_all_that_is_left(boot: Boot, going: [Patch], family: Family) -> Bool {
  (any patch in going { patch.family == family }) and every patch: Patch {
    if patch.family == family and is_in_boot(boot, patch) { going.has(patch) }
  }
}

// It's spring, and every mouse who has the patch retires this autumn.
pub spec fn is_on_last_chance(boot: Boot, patch: Patch) -> Bool {
  boot.season == :spring and is_in_boot(boot, patch) and every resident in boot.residents {
    if has_patch(boot.pedigree.mice[resident.id], patch) {
      boot.generation >= resident.last_generation
    }
  }
}

pub spec fn retirees(boot: Boot) -> [Size] {
  boot.residents.filter(resident => is_retiring(boot, resident)).map(resident => resident.id)
}

pub spec fn stayers(boot: Boot) -> [Size] {
  boot.residents.filter(resident => not is_retiring(boot, resident)).map(resident => resident.id)
}

pub spec fn is_fair_plan(boot: Boot, nests: [Nest]) -> Bool {
  nests.size <= 4
    and crumbs_for(nests) <= boot.pantry
    and has_no_mouse_twice(nests)
    and every nest in nests {
      may_be_matched(boot.pedigree.mice, boot.residents, nest.pair)
    }
}

pub spec fn names_all_that_goes(boot: Boot, leavers: [Size], warned: [Patch]) -> Bool {
  every patch: Patch {
    if goes_with(boot, leavers, patch) { warned.has(patch) }
  }
}

pub spec fn is_fair(boot: Boot, move: Move) -> Bool {
  match move {
    :plan(nests) => boot.season == :spring and is_fair_plan(boot, nests)
    :welcome_litters => boot.season == :spring
    :serve_supper(id) => boot.pantry >= 2 and any resident in boot.residents {
      resident.id == id and is_retiring(boot, resident) and not resident.has_had_supper
    }
    :move_away(ids, warned) => boot.season == :autumn
      and ids.all(id => stayers(boot).has(id))
      and names_all_that_goes(boot, ids, warned)
    :end_generation(warned) => boot.season == :autumn
      and stayers(boot).size <= 16
      and names_all_that_goes(boot, retirees(boot), warned)
  }
}

// The rest say what an accepted move does.

pub spec fn keeps_time(before: Boot, move: Move, after: Boot) -> Bool {
  is_last = before.generation == 20 or stayers(before).is_empty()
  match move {
    :welcome_litters => after.season == :autumn and after.generation == before.generation
    :end_generation(_) if is_last => after.season == :over and after.generation == before.generation
    :end_generation(_) => after.season == :spring and after.generation == before.generation + 1
    else => after.season == before.season and after.generation == before.generation
  }
}

pub spec fn keeps_accounts(before: Boot, move: Move, after: Boot) -> Bool {
  gain = after.pantry - before.pantry
  match move {
    :plan(nests) => gain == 0 and after.nests == nests
    :welcome_litters => gain == -crumbs_for(before.nests)
    :serve_supper(_) => gain == -2
    :end_generation(_) if after.season == :spring => gain is 5 | 8 | 11 and after.nests.is_empty()
    else => gain == 0
  }
}

// Nobody comes but this spring's pups, and nobody goes but those who are sent away or retire.
pub spec fn keeps_house(before: Boot, move: Move, after: Boot) -> Bool {
  match move {
    :plan(_) => after.residents == before.residents and after.departures == before.departures
    :welcome_litters => after.departures == before.departures and houses_pups(before, after)
    :serve_supper(id) => after.departures == before.departures and delays_one(before, id, after)
    :move_away(ids, _) => sees_off(before, ids, after)
    :end_generation(_) => sees_off(before, retirees(before), after)
  }
}

// A frail pup has one spring, and a hardy one three.
pub spec fn houses_pups(before: Boot, after: Boot) -> Bool {
  (housed, recorded) = (before.residents.size, before.pedigree.mice.size)
  after.residents.size - housed == after.pedigree.mice.size - recorded
    and before.residents.is_prefix_of(after.residents)
    and every at in housed..after.residents.size {
      resident = after.residents[at]
      pup = after.pedigree.mice[resident.id]
      resident.id == recorded + at - housed
        and pup.born == before.generation
        and resident.last_generation == pup.born + (if pup.is_frail { 1 } else { 3 })
        and not resident.has_had_supper
    }
}

spec fn delays_one(before: Boot, id: Size, after: Boot) -> Bool {
  after.residents.size == before.residents.size and every at, was in before.residents {
    now = after.residents[at]
    if was.id == id {
      now.id == id and now.last_generation == before.generation + 1 and now.has_had_supper
    } else {
      now == was
    }
  }
}

pub spec fn sees_off(before: Boot, leavers: [Size], after: Boot) -> Bool {
  going = before.residents.filter(resident => leavers.has(resident.id))
  after.residents == before.residents.filter(resident => not leavers.has(resident.id))
    and after.departures.size == before.departures.size + going.size
    and before.departures.is_prefix_of(after.departures)
    and every at, resident in going {
      left = after.departures[before.departures.size + at]
      left.id == resident.id
        and left.generation == before.generation
        and left.is_retired == is_retiring(before, resident)
    }
}
