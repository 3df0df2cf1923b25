// The boot and who lives in it. Each generation has a spring, when matches are made, and an autumn,
// when the pups have grown and there aren't enough beds.
import json { Json }
import random
import ./family { Family, Sex }
import ./food { Nest }
import ./pedigree { Id, Mouse, Pair, Pedigree }
import ./ribbon { Patch, all_patches, patches_of }
import ./rulebook {
  crumbs_for, goes_with, has_no_mouse_twice, houses_pups, is_all_that_is_left, is_fair,
  is_fair_plan, is_in_boot, is_retiring, is_well_bred, keeps_accounts, keeps_house, keeps_time,
  lives_among, may_be_matched, names_all_that_goes, parents_in, retirees, sees_off, stayers,
}

pub const bed_count = 16
pub const nest_count = 4
pub const generation_count = 20

// How many springs a mouse sees after the one that it was born in.
pub const hardy_springs = 3
pub const frail_springs = 1

pub type Season = spring | autumn | over

pub data Resident { key id: Id, last_generation: Int, has_had_supper: Bool = false }
pub data Departure { id: Id, generation: Int, is_retired: Bool }

// A move that sends mice away lists the patches that the player has been warned will go with them.
pub type Move =
  | plan(List<Nest>)
  | welcome_litters
  | serve_supper(Id)
  | move_away(ids: List<Id>, warned: List<Patch>)
  | end_generation(warned: List<Patch>)

pub Move is Json

pub type Refusal = wrong_season | not_allowed | too_few_beds | needs_warning

pub type Boot {
  pub readonly seed: Int,
  pub readonly generation: Int,
  pub readonly season: Season,
  pub readonly pedigree: Pedigree,
  pub readonly residents: List<Resident>,
  pub readonly departures: List<Departure> = [],
  pub readonly nests: List<Nest>,
  pub readonly pantry: Int,
}
  claim every resident in @residents { resident.id < @pedigree.mice.size }
  claim @residents.all_distinct(resident => resident.id)
  // Every mouse that was ever born is in the boot, or else is recorded as having left.
  claim every left in @departures { left.id < @pedigree.mice.size }
  claim every id in 0..@pedigree.mice.size {
    lives_among(@residents, id) != (any left in @departures { left.id == id })
  }
  claim every nest in @nests { may_be_matched(@pedigree.mice, @residents, nest.pair) }
  claim has_no_mouse_twice(@nests)
  // No pup that was ever born had parents who are siblings, or in one line.
  claim is_well_bred(@pedigree.mice)
  claim @season == :spring or @nests.is_empty()
  claim 1 <= @generation <= 20
  claim @nests.size <= 4
  // Only in autumn can a mouse be without a bed.
  claim @season == :autumn or @residents.size <= 16
  // No food is promised that isn't there.
  claim 0 <= crumbs_for(@nests) <= @pantry
  // Food comes only with a spring, and a rich harvest is the most that one brings.
  claim @pantry <= 11 * @generation

// The seed decides the harvests and how the ribbons are shuffled.
pub fn Boot.new(seed: Int) -> Boot {
  pedigree = Pedigree.of_founders()
  residents =
    List.filled_by(pedigree.mice.size, id => Resident { id, last_generation: hardy_springs })
  pantry = food.harvest_in(seed, 1).crumbs
  Boot { seed, generation: 1, season: :spring, pedigree, residents, nests: [], pantry }
}

pub fn Boot.mouse(self, id: Id) -> read Mouse { @pedigree.mice[id] }

pub fn Boot.resident(self, id: Id) -> Resident? {
  @residents.first_where(resident => resident.id == id)
}

pub fn Boot.is_home(self, id: Id) -> Bool { @residents.any(resident => resident.id == id) }

pub fn Boot.is_alive(self, patch: Patch) -> Bool {
  claim result == is_in_boot(self, patch)

  @residents.any(resident => @pedigree.carries(resident.id, patch))
}

pub fn Boot.spare_crumbs(self) -> Int {
  claim result == @pantry - crumbs_for(@nests)

  @pantry - @nests.sum(nest => nest.cost())
}

fn is_eligible(pedigree: Pedigree, residents: [Resident], pair: Pair) -> Bool {
  claim result == may_be_matched(pedigree.mice, residents, pair)

  residents.any(resident => resident.id == pair.mother)
    and residents.any(resident => resident.id == pair.father)
    and pedigree.mice[pair.mother].sex == :doe
    and pedigree.mice[pair.father].sex == :buck
    and not pedigree.are_too_close(pair.mother, pair.father)
}

pub fn Boot.is_eligible(self, pair: Pair) -> Bool { is_eligible(@pedigree, @residents, pair) }

pub fn Boot.is_matched(self, id: Id) -> Bool { @nests.any(nest => nest.pair.has(id)) }

pub fn Boot.partner_of(self, id: Id) -> Id? {
  pair = (try @nests.first_where(nest => nest.pair.has(id))).pair
  if pair.mother == id { pair.father } else { pair.mother }
}

pub fn Boot.frailty(self, pair: Pair, has_cheese: Bool) -> Int {
  food.frailty(@pedigree.kinship(pair.mother, pair.father), has_cheese)
}

// Whether these could be this spring's nests.
pub fn Boot.allows(self, nests: [Nest]) -> Bool {
  claim result == is_fair_plan(self, nests)

  nests.size <= nest_count
    and nests.sum(nest => nest.cost()) <= @pantry
    and nests.all(nest => @is_eligible(nest.pair))
    and nests.all(nest => nests.count(other => share_a_mouse(nest.pair, other.pair)) == 1)
}

fn share_a_mouse(a: Pair, b: Pair) -> Bool { a.mother == b.mother or a.father == b.father }

// In the autumn of its last generation, a mouse is retiring to the meadow.
pub fn Boot.is_retiring(self, resident: Resident) -> Bool {
  claim result == is_retiring(self, resident)

  @season == :autumn and resident.last_generation <= @generation
}

pub fn Boot.retiring(self) -> List<Id> {
  claim result == retirees(self)

  @residents.filter(resident => @is_retiring(resident)).map(resident => resident.id)
}

pub fn Boot.staying(self) -> List<Id> {
  claim result == stayers(self)
  claim result.all_distinct(id => id)

  @residents.filter(resident => not @is_retiring(resident)).map(resident => resident.id)
}

pub fn Boot.beds_short(self) -> Int { max(@staying().size - bed_count, 0) }

// The patches that these mice carry, and that no other mouse who's staying does.
pub fn Boot.at_stake(self, ids: [Id]) -> List<Patch> {
  require ids.all(id => id < @pedigree.mice.size)
  claim never panics
  claim every patch: Patch { result.has(patch) == goes_with(self, ids, patch) }
  claim result.all_distinct(patch => patch)

  all_patches().filter(patch => {
    ids.any(id => @pedigree.carries(id, patch)) and not @is_kept_without(ids, patch)
  })
}

fn Boot.is_kept_without(self, ids: [Id], patch: Patch) -> Bool {
  @residents.any(resident => {
    @pedigree.carries(resident.id, patch)
      and not @is_retiring(resident)
      and not ids.has(resident.id)
  })
}

// The patches that a mouse is the last carrier of, which its gold number counts.
pub fn Boot.gold_patches(self, id: Id) -> List<Patch> { @at_stake([id]) }

// Whether the family has nothing left but some of these patches.
pub fn Boot.is_dying_out(self, going: [Patch], family: Family) -> Bool {
  claim result == is_all_that_is_left(self, going, family)

  going.any(patch => patch.family == family)
    and patches_of(family).all(patch => going.has(patch) or not @is_alive(patch))
}

pub fn Boot.can_have_supper(self, resident: Resident) -> Bool {
  @is_retiring(resident) and not resident.has_had_supper and @pantry >= food.supper_cost
}

// This is the only way to change a boot.
pub fn Boot.play(edit self, move: Move) {
  claim succeeds == is_fair(old self, move)
  claim if fails { identical(self, old self) }
  claim if succeeds { keeps_time(old self, move, self) }
  claim if succeeds { keeps_accounts(old self, move, self) }
  claim if succeeds { keeps_house(old self, move, self) }
  claim if succeeds and move is :move_away(ids, _) {
    stayers(self).size == stayers(old self).count(id => not ids.has(id))
  }

  claim @seed == old @seed
  claim never panics except ["deep recursion"]
  claim terminates

  // Nothing is ever lost without a warning that names it.
  claim every patch: Patch {
    if is_in_boot(old self, patch) and not is_in_boot(self, patch) { warnings_in(move).has(patch) }
  }

  // What's lost never comes back.
  claim every patch: Patch {
    if is_in_boot(self, patch) { is_in_boot(old self, patch) }
  }

  // The record only grows, by the pups that the nests were fed for, each born to its nest's pair.
  claim if succeeds {
    born = if move is :welcome_litters { parents_in(old @nests) } else { [] }
    @pedigree.mice[..old @pedigree.mice.size] == old @pedigree.mice
      and @pedigree.mice[old @pedigree.mice.size..].map(pup => pup.parents) == born
  }

  is_spring_move = move is :plan(_) | :welcome_litters
  if @season != (if is_spring_move { :spring } else { :autumn }) { fail Refusal.wrong_season }
  match move {
    :plan(nests) => @plan(nests)
    :welcome_litters => @welcome_litters()
    :serve_supper(id) => @serve_supper(id)
    :move_away(ids, warned) => @move_away(ids, warned)
    :end_generation(warned) => @end_generation(warned)
  }
}

pub spec fn warnings_in(move: Move) -> [Patch] {
  match move {
    :move_away(_, warned) | :end_generation(warned) => warned
    else => []
  }
}

fn Boot.plan(edit self, nests: [Nest]) {
  require @season == :spring

  if not @allows(nests) { fail Refusal.not_allowed }
  @nests = nests
}

fn Boot.welcome_litters(edit self) {
  claim every patch: Patch { is_in_boot(self, patch) == is_in_boot(old self, patch) }
  claim @pedigree.mice.size >= old @pedigree.mice.size
    and @pedigree.mice[..old @pedigree.mice.size] == old @pedigree.mice
  claim @pedigree.mice[old @pedigree.mice.size..].map(pup => pup.parents) == parents_in(old @nests)
  claim houses_pups(old self, self)
  claim @season == :autumn and @pantry == old @pantry - crumbs_for(old @nests)
  claim @seed == old @seed and @generation == old @generation and @departures == old @departures

  var rng = random.stream(@seed, @generation)
  @pantry = @spare_crumbs()
  births = replace(edit @nests, []).flat_map(nest => List.filled(nest.pups, nest))
  prove births.map(birth => some(birth.pair)) == parents_in(old @nests)
  @season = :autumn

  // Pups are does and bucks by turns, so that luck alone can't leave the boot short of either.
  first = rng.below(2)
  for turn, nest in births {
    invariant every birth in births { may_be_matched(@pedigree.mice, @residents, birth.pair) }
    invariant houses_pups(old self, self)
    invariant @pedigree.mice.size == old @pedigree.mice.size + turn
    invariant @pedigree.mice[..old @pedigree.mice.size] == old @pedigree.mice
    invariant every at in 0..turn {
      @pedigree.mice[old @pedigree.mice.size + at].parents == births[at].pair
    }

    @welcome_pup(nest, if turn % 2 == first { :doe } else { :buck }, edit rng)
  }
}

fn Boot.welcome_pup(edit self, nest: Nest, sex: Sex, edit rng: random.Rng) {
  proved require @season == :autumn and may_be_matched(@pedigree.mice, @residents, nest.pair)
  claim identical(self, Boot { ..old self, pedigree: @pedigree, residents: @residents })
  claim houses_pups(old self, self)
  claim @pedigree.mice.size == old @pedigree.mice.size + 1
  claim @pedigree.mice[..old @pedigree.mice.size] == old @pedigree.mice
  claim @pedigree.mice[old @pedigree.mice.size].parents == nest.pair
  claim every pair: Pair {
    if old may_be_matched(@pedigree.mice, @residents, pair) {
      may_be_matched(@pedigree.mice, @residents, pair)
    }
  }

  claim every patch: Patch { is_in_boot(self, patch) == is_in_boot(old self, patch) }

  is_frail = rng.below(100) < @frailty(nest.pair, nest.has_cheese)
  id = @pedigree.add_pup(nest.pair, sex, @generation, is_frail, edit rng)
  springs = if is_frail { frail_springs } else { hardy_springs }
  @residents.push(Resident { id, last_generation: @generation + springs })
}

// A supper keeps a mouse who's retiring for one more generation.
fn Boot.serve_supper(edit self, id: Id) {
  at = @residents.find_where(resident => resident.id == id) else fail Refusal.not_allowed
  if not @can_have_supper(@residents[at]) { fail Refusal.not_allowed }
  @pantry -= food.supper_cost
  @residents[at] = Resident { id, last_generation: @generation + 1, has_had_supper: true }
}

fn Boot.move_away(edit self, ids: [Id], warned: [Patch]) {
  require @season == :autumn
  claim if succeeds {
    stayers(self).size == stayers(old self).count(id => not ids.has(id))
  }

  staying = @staying()
  if not ids.all(id => staying.has(id)) { fail Refusal.not_allowed }
  @say_goodbye(ids, warned)
  prove stayers(self).size == (old @residents).count(
    resident => not ids.has(resident.id) and not is_retiring(old self, resident)
  )
  prove stayers(old self).count(id => not ids.has(id)) == (old @residents).count(
    resident => not ids.has(resident.id) and not is_retiring(old self, resident)
  )
}

fn Boot.end_generation(edit self, warned: [Patch]) {
  require @season == :autumn
  claim if succeeds { keeps_time(old self, :end_generation(warned), self) }

  if @beds_short() > 0 { fail Refusal.too_few_beds }
  leaving = @retiring()
  prove every resident in @residents { leaving.has(resident.id) == is_retiring(self, resident) }

  // Those who are left are the ones whose beds were just counted.
  prove @residents.count(resident => not leaving.has(resident.id)) == stayers(self).size
  @say_goodbye(leaving, warned)
  if @generation == generation_count or @residents.is_empty() {
    @season = :over
  } else {
    @generation += 1
    @season = :spring
    @pantry += food.harvest_in(@seed, @generation).crumbs
  }
}

fn Boot.say_goodbye(edit self, ids: [Id], warned: [Patch]) {
  require @season == :autumn
  claim succeeds == names_all_that_goes(old self, ids, warned)
  claim if fails { identical(self, old self) }
  claim if succeeds {
    sees_off(old self, ids, self)
      and identical(self, Boot { ..old self, residents: @residents, departures: @departures })
  }

  if not @at_stake(ids).all(patch => warned.has(patch)) { fail Refusal.needs_warning }
  leaving = @residents.filter(resident => ids.has(resident.id))
  @departures += leaving.map(resident => {
    Departure { id: resident.id, generation: @generation, is_retired: @is_retiring(resident) }
  })

  @residents.retain(resident => not ids.has(resident.id))
}
