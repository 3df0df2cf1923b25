// The places in this spring's nests that a single mouse could take.
import ./boot { Boot }
import ./food { Nest }
import ./pedigree { Id, Kinship, Pair }
import ./rulebook { is_fair, kinship_of, may_take_place, swaps_one_mouse }

part promises/places

// `nests` is the plan once the place has been taken, and `at` is the nest that has changed.
pub data Place { key at: Size, steps_out: Id, kinship: Kinship, nests: List<Nest> }

pub fn Place.nest(self) -> Nest { @nests[@at] }

// Least related first, and then in the order of the nests.
pub fn open_to(boot: Boot, id: Id) -> List<Place> {
  claim every at, nest in boot.nests {
    (any place in result { place.at == at }) == may_take_place(boot, id, nest)
  }

  claim result.all_distinct(place => place.at)
  claim every place in result {
    swaps_one_mouse(boot.nests, place.nests, place.at, id, place.steps_out)
  }

  claim every place in result { is_fair(boot, :plan(place.nests)) }
  claim every place in result {
    pair = place.nests[place.at].pair
    place.kinship == kinship_of(boot.pedigree.mice, pair.mother, pair.father)
  }

  claim every next in 1..result.size {
    (a, b) = (result[next - 1], result[next])
    a.kinship < b.kinship or (a.kinship == b.kinship and a.at < b.at)
  }

  claim never panics except ["deep recursion"]

  if not boot.is_home(id) or boot.is_matched(id) { return [] }
  List
    .filled_by(boot.nests.size, at => at)
    .filter_map(at => place_in(boot, at, id))
    .sorted_by(place => (place.kinship, place.at))
}

// None if the mouse is too close to the one who would stay.
fn place_in(boot: Boot, at: Size, id: Id) -> Place? {
  Pair { mother, father } = boot.nests[at].pair
  (pair, steps_out) = match boot.mouse(id).sex {
    :doe => (Pair { mother: id, father }, mother)
    :buck => (Pair { mother, father: id }, father)
  }

  if not boot.is_eligible(pair) { return none }
  var nests = boot.nests
  nests[at].pair = pair
  Place { at, steps_out, kinship: boot.pedigree.kinship(pair.mother, pair.father), nests }
}
