// The places in this spring's nests that a single mouse could take.
import ./boot { Boot }
import ./food { Nest }
import ./forecast
import ./matchmaker
import ./pedigree { Id, Kinship, Pair }
import ./rulebook { is_fair, is_single, kinship_of, may_take_place, swaps_one_mouse }

// `nests` is the plan once the place has been taken, and `at` is the nest that has changed.
pub data Place { key at: Size, steps_out: Id, kinship: Kinship, nests: List<Nest> }

pub fn Place.nest(self) -> Nest { @nests[@at] }

// Least related first, and then in the order of the nests.
pub fn open_to(boot: Boot, id: Id) -> List<Place> {
  claim every at, nest in boot.nests {
    (any place in result { place.at == at }) == may_take_place(boot, id, nest)
  }

  claim result.all_distinct(place => place.at)
  claim every place in result {
    swaps_one_mouse(boot.nests, place.nests, place.at, id, place.steps_out)
  }

  claim every place in result { is_fair(boot, :plan(place.nests)) }
  claim every place in result {
    pair = place.nests[place.at].pair
    place.kinship == kinship_of(boot.pedigree.mice, pair.mother, pair.father)
  }

  claim every next in 1..result.size {
    (a, b) = (result[next - 1], result[next])
    a.kinship < b.kinship or (a.kinship == b.kinship and a.at < b.at)
  }

  claim never panics except ["deep recursion"]

  if not boot.is_home(id) or boot.is_matched(id) { return [] }
  List
    .filled_by(boot.nests.size, at => at)
    .filter_map(at => place_in(boot, at, id))
    .sorted_by(place => (place.kinship, place.at))
}

// None if the mouse is too close to the one who would stay.
fn place_in(boot: Boot, at: Size, id: Id) -> Place? {
  Pair { mother, father } = boot.nests[at].pair
  (pair, steps_out) = match boot.mouse(id).sex {
    :doe => (Pair { mother: id, father }, mother)
    :buck => (Pair { mother, father: id }, father)
  }

  if not boot.is_eligible(pair) { return none }
  var nests = boot.nests
  nests[at].pair = pair
  Place { at, steps_out, kinship: boot.pedigree.kinship(pair.mother, pair.father), nests }
}

// The harm, said without the rule: a place that's offered is never refused, costs no crumb, leaves
// nobody single but the mouse it names, and never moves the forecast by more or less than it said.
pub fn does_no_harm(before: Boot, id: Id, place: Place) -> ProofOnly<Bool> {
  claim succeeds
  claim if succeeds { result }

  if not open_to(before, id).has(place) { return proof_only(true) }
  var after = copy before
  after.play(:plan(place.nests))
  spec keeps_crumbs =
    after.pantry == before.pantry and after.spare_crumbs() == before.spare_crumbs()
  spec keeps_mice = every other: Id {
    is_single(after.nests, other)
      == (other == place.steps_out or (other != id and is_single(before.nests, other)))
  }

  keeps_promise = forecast.rises_as_promised(before, place.nests)
  proof_only(keeps_crumbs and keeps_mice and keeps_promise)
}

// The boot never disagrees with a single mouse's card. A mouse in a nest has a kinship to show just
// when a place beside it is offered, and it's the kinship that the place gives.
pub fn agrees_with_the_boot(boot: Boot, id: Id, at: Size) -> ProofOnly<Bool> {
  require at < boot.nests.size and not boot.is_matched(id)
  claim result

  pair = boot.nests[at].pair
  with_doe = matchmaker.kinship_if_paired(boot, id, pair.mother)
  with_buck = matchmaker.kinship_if_paired(boot, id, pair.father)
  proof_only(
    match open_to(boot, id).first_where(place => place.at == at) {
      some(place) if place.steps_out == pair.father =>
        with_doe == place.kinship and with_buck is none
      some(place) => with_buck == place.kinship and with_doe is none
      none => with_doe is none and with_buck is none
    }
  )
}
