// The matchmaker ranks the pairs that could be matched, and will plan a season if she's asked to.
import ./boot { Boot, nest_count }
import ./food { Nest }
import ./pedigree { Id, Kinship, Pair }
import ./rulebook { is_fair_plan, kinship_of, may_be_matched, may_be_suggested, stayers }

const usual_litter = 2

// A pair's gold number is its two mice's, added up.
pub data Match { key pair: Pair, kinship: Kinship, gold_number: Int }

// Every eligible pair of mice that are still single, least related first. Between pairs that are
// equally related, the one with more to lose comes first.
pub fn ranking(boot: Boot) -> List<Match> {
  // She never suggests siblings or direct ancestors.
  claim every found in result { may_be_suggested(boot, found.pair) }
  claim every pair: Pair {
    if may_be_suggested(boot, pair) { result.any(found => found.pair == pair) }
  }

  claim result.all_distinct(found => found.pair)
  claim never panics except ["deep recursion"]

  claim every found in result {
    found.kinship == kinship_of(boot.pedigree.mice, found.pair.mother, found.pair.father)
  }

  claim every at in 1..result.size { result[at - 1].kinship <= result[at].kinship }

  gold_numbers =
    Map.of(boot.residents, resident => (resident.id, boot.gold_patches(resident.id).size))
  open_pairs(boot)
    .map(pair => Match {
      pair,
      kinship: boot.pedigree.kinship(pair.mother, pair.father),
      gold_number: gold_numbers[pair.mother] + gold_numbers[pair.father],
    })
    .sorted_by(found => (found.kinship, -found.gold_number))
}

fn open_pairs(boot: Boot) -> List<Pair> {
  claim every pair: Pair { result.has(pair) == may_be_suggested(boot, pair) }
  claim result.all_distinct(pair => pair)

  ids = boot.residents.map(resident => resident.id)
  all_pairs(ids).filter(pair => is_open(boot, pair))
}

fn all_pairs(ids: [Id]) -> List<Pair> {
  claim every pair: Pair {
    if ids.has(pair.mother) and ids.has(pair.father) { result.has(pair) }
  }

  claim if ids.all_distinct(id => id) { result.all_distinct(pair => pair) }

  ids.flat_map(mother => ids.map(father => Pair { mother, father }))
}

fn is_open(boot: Boot, pair: Pair) -> Bool {
  claim result == may_be_suggested(boot, pair)

  boot.is_eligible(pair) and not boot.is_matched(pair.mother) and not boot.is_matched(pair.father)
}

// None if the two couldn't be a pair. Either may be the doe, and either may have a nest.
pub fn kinship_if_paired(boot: Boot, a: Id, b: Id) -> Kinship? {
  spec mice = boot.pedigree.mice
  claim (result is not none)
    == (may_be_matched(mice, boot.residents, Pair { mother: a, father: b })
      or may_be_matched(mice, boot.residents, Pair { mother: b, father: a }))
  claim if result is some(kinship) { kinship == kinship_of(mice, a, b) }
  claim never panics except ["deep recursion"]

  could_pair = boot.is_eligible(Pair { mother: a, father: b })
    or boot.is_eligible(Pair { mother: b, father: a })
  if could_pair { boot.pedigree.kinship(a, b) } else { none }
}

// This spring's nests with one more, or none if there's no nest or no crumb to spare for it.
pub fn nests_with(boot: Boot, pair: Pair) -> List<Nest>? {
  claim if result is some(nests) { is_fair_plan(boot, nests) }

  pups = try food.LitterSize.of(min(usual_litter, boot.spare_crumbs()))
  nests = boot.nests + [Nest { pair, pups, has_cheese: false }]
  if boot.allows(nests) { nests } else { none }
}

// Fills the empty nests from the top of the ranking.
pub fn suggested_nests(take boot: Boot) -> List<Nest> {
  require boot.season == :spring
  claim is_fair_plan(old boot, result)
  claim never panics except ["deep recursion"]

  for found in ranking(boot) {
    if nests_with(boot, found.pair) is some(nests) {
      boot.play(:plan(nests)) catch _ { panic("the boot refused nests that it allows") }
    }
  }

  boot.nests
}

// The mice that are staying, apart from those who are `going`, starting with the one who would take
// least away. Between equals, the one with least time left comes first.
pub fn easiest_to_spare(boot: Boot, going: [Id]) -> List<Id> {
  require going.all(id => id < boot.pedigree.mice.size)
  claim every id: Id {
    result.has(id) == (stayers(boot).has(id) and not going.has(id))
  }

  claim never panics

  choices =
    boot.residents.filter(resident => not boot.is_retiring(resident) and not going.has(resident.id))
  scores = choices.map(
    resident => (boot.at_stake(going + [resident.id]).size, resident.last_generation, resident.id)
  )

  ids = scores.sorted().map(((_, _, id)) => id)
  prove every resident in choices { ids.has(resident.id) }
  ids
}

// Just enough mice to give the rest a bed. She keeps a doe and a buck for each nest if she can.
pub fn suggested_leavers(boot: Boot) -> List<Id> {
  claim result.all(id => stayers(boot).has(id))
  claim result.size == max(stayers(boot).size - 16, 0)
  claim stayers(boot).count(id => not result.has(id)) == stayers(boot).size - result.size
  claim never panics

  var going = List<Id>()
  for turn in 0..boot.beds_short() {
    invariant going.size == turn and going.all(id => stayers(boot).has(id))
    invariant stayers(boot).count(id => not going.has(id)) == stayers(boot).size - turn

    choices = easiest_to_spare(boot, going)
    prove stayers(boot).any(id => not going.has(id))
    prove every id in choices { id < boot.pedigree.mice.size }
    plentiful = choices.first_where(id => {
      choices.count(other => boot.mouse(other).sex == boot.mouse(id).sex) > nest_count
    })

    leaver = plentiful else choices[0]
    proof one_fewer_stays(stayers(boot), going, leaver)
    going.push(leaver)
  }

  going
}

proof fn one_fewer_stays(ids: [Id], going: [Id], leaver: Id) {
  require ids.all_distinct(id => id) and ids.has(leaver) and not going.has(leaver)
  claim ids.count(id => not (going + [leaver]).has(id)) == ids.count(id => not going.has(id)) - 1
}

// The game as it ends if the matchmaker makes every choice. She never serves cheese or supper.
pub fn play_alone(seed: Int) -> Boot { play_to_the_end(Boot(seed)) }

// No game is a dead end. Whatever state it's in, her advice is accepted until it's over.
fn play_to_the_end(take boot: Boot) -> Boot {
  claim result.season == :over
  claim never panics except ["deep recursion"]
  claim terminates

  while boot.season != :over {
    decreases if boot.season == :over { 0 } else { 21 - boot.generation }

    play_generation(edit boot) catch _ { panic("the boot refused the matchmaker's advice") }
  }

  boot
}

pub fn play_generation(edit boot: Boot) {
  claim succeeds == (old boot.season != :over)
  claim never panics except ["deep recursion"]
  claim if succeeds {
    boot.season == :over or boot.generation == old boot.generation + 1
  }

  if boot.season == :spring {
    boot.play(:plan(suggested_nests(boot)))
    boot.play(:welcome_litters)
  }

  leavers = suggested_leavers(boot)
  boot.play(:move_away(leavers, boot.at_stake(leavers)))
  boot.play(:end_generation(boot.at_stake(boot.retiring())))
}
