// The boot and who lives in it. Each generation has a spring, when matches are made, and an autumn,
// when the pups have grown and there aren't enough beds.
import random { Rng }
import ./family { Sex }
import ./food { Nest }
import ./pedigree { Id, Mouse, Pair, Pedigree }
import ./ribbon { Patch }

pub const nest_count = 4

// How many springs a mouse sees after the one that it was born in.
pub const hardy_springs = 3
pub const frail_springs = 1

pub type Season = spring | autumn

pub data Resident { key id: Id, last_generation: Int }

pub type Refusal = wrong_season | bad_plan

pub type Boot {
  pub readonly seed: Int,
  pub readonly generation: Int,
  pub readonly season: Season,
  pub readonly pedigree: Pedigree,
  pub readonly residents: List<Resident>,
  pub readonly nests: List<Nest>,
  pub readonly pantry: Int,
}
  claim every resident in @residents { resident.id < @pedigree.mice.size }
  claim every nest in @nests { is_eligible(@pedigree, @residents, nest.pair) }
  claim @season == :spring or @nests.is_empty()
  // No food is promised that isn't there.
  claim 0 <= @nests.sum(nest => nest.cost()) <= @pantry

// The seed decides the harvests and how the ribbons are shuffled.
pub fn Boot.new(seed: Int) -> Boot {
  pedigree = Pedigree.of_founders()
  residents =
    List.filled_by(pedigree.mice.size, id => Resident { id, last_generation: hardy_springs })
  pantry = food.harvest_in(seed, 1).crumbs
  Boot { seed, generation: 1, season: :spring, pedigree, residents, nests: [], pantry }
}

pub fn Boot.mouse(self, id: Id) -> read Mouse { @pedigree.mice[id] }

pub fn Boot.is_home(self, id: Id) -> Bool { @residents.any(resident => resident.id == id) }

pub fn Boot.is_alive(self, patch: Patch) -> Bool {
  @residents.any(resident => @pedigree.carries(resident.id, patch))
}

pub fn Boot.spare_crumbs(self) -> Int { @pantry - @nests.sum(nest => nest.cost()) }

fn is_eligible(pedigree: Pedigree, residents: [Resident], pair: Pair) -> Bool {
  residents.any(resident => resident.id == pair.mother)
    and residents.any(resident => resident.id == pair.father)
    and pedigree.mice[pair.mother].sex == :doe
    and pedigree.mice[pair.father].sex == :buck
    and not pedigree.are_too_close(pair.mother, pair.father)
}

pub fn Boot.is_eligible(self, pair: Pair) -> Bool { is_eligible(@pedigree, @residents, pair) }

pub fn Boot.is_matched(self, id: Id) -> Bool {
  @nests.any(nest => nest.pair.mother == id or nest.pair.father == id)
}

pub fn Boot.frailty(self, pair: Pair, has_cheese: Bool) -> Int {
  food.frailty(@pedigree.kinship(pair.mother, pair.father), has_cheese)
}

// Whether these could be this spring's nests.
pub fn Boot.allows(self, nests: [Nest]) -> Bool {
  nests.size <= nest_count
    and nests.sum(nest => nest.cost()) <= @pantry
    and nests.all(nest => @is_eligible(nest.pair))
    and nests.all(nest => nests.count(other => share_a_mouse(nest.pair, other.pair)) == 1)
}

fn share_a_mouse(a: Pair, b: Pair) -> Bool { a.mother == b.mother or a.father == b.father }

pub fn Boot.plan(edit self, nests: [Nest]) {
  if @season != :spring { fail Refusal.wrong_season }
  if not @allows(nests) { fail Refusal.bad_plan }
  @nests = nests
}

pub fn Boot.welcome_litters(edit self) {
  if @season != :spring { fail Refusal.wrong_season }
  var rng = random.stream(@seed, @generation)
  @pantry = @spare_crumbs()
  for nest in replace(edit @nests, []) {
    // A litter's pups are does and bucks by turns, so that luck alone can't leave the boot with
    // one.
    var sex: Sex = if rng.below(2) == 0 { :doe } else { :buck }
    for _ in 0..nest.pups {
      is_frail = rng.below(100) < @frailty(nest.pair, nest.has_cheese)
      id = @pedigree.add_pup(nest.pair, sex, @generation, is_frail, edit rng)
      springs = if is_frail { frail_springs } else { hardy_springs }
      @residents.push(Resident { id, last_generation: @generation + springs })
      sex = if sex == :doe { :buck } else { :doe }
    }
  }

  @season = :autumn
}
