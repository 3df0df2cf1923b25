// What a place on offer promises the player.
//
// This file is here only to be proved, and the page calls none of it. A claim that restates a rule
// shares any mistake in that rule. So these functions check what the player was told in another
// way, mostly by making the move and looking at what happened. Each claims that its check passes.
part of places

import ../forecast
import ../matchmaker
import ../rulebook { is_single }

// A place that's offered is never refused, costs no crumb, leaves nobody single but the mouse it
// names, and never moves the forecast by more or less than it said.
pub fn does_no_harm(before: Boot, id: Id, place: Place) -> ProofOnly<Bool> {
  claim succeeds
  claim if succeeds { result }

  if not open_to(before, id).has(place) { return proof_only(true) }
  var after = copy before
  after.play(:plan(place.nests))
  spec keeps_crumbs =
    after.pantry == before.pantry and after.spare_crumbs() == before.spare_crumbs()
  spec keeps_mice = every other: Id {
    is_single(after.nests, other)
      == (other == place.steps_out or (other != id and is_single(before.nests, other)))
  }

  keeps_promise = forecast.rises_as_promised(before, place.nests)
  proof_only(keeps_crumbs and keeps_mice and keeps_promise)
}

// The boot never disagrees with a single mouse's card. A mouse in a nest has a kinship to show just
// when a place beside it is offered, and it's the kinship that the place gives.
pub fn agrees_with_the_boot(boot: Boot, id: Id, at: Size) -> ProofOnly<Bool> {
  require at < boot.nests.size and not boot.is_matched(id)
  claim result

  pair = boot.nests[at].pair
  with_doe = matchmaker.kinship_if_paired(boot, id, pair.mother)
  with_buck = matchmaker.kinship_if_paired(boot, id, pair.father)
  proof_only(
    match open_to(boot, id).first_where(place => place.at == at) {
      some(place) if place.steps_out == pair.father =>
        with_doe == place.kinship and with_buck is none
      some(place) => with_buck == place.kinship and with_doe is none
      none => with_doe is none and with_buck is none
    }
  )
}
