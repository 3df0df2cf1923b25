// The plans that a nest's buttons would make. Each is this spring's nests with one change, or none
// if that change isn't on offer. matchmaker.stet does the same for a match, and places.stet for a
// place.
import ./boot { Boot }
import ./food { LitterSize, Nest }

pub fn with_pups(boot: Boot, at: Size, count: Int) -> List<Nest>? {
  nest = try boot.nests.get(at)
  replacing(boot, at, Nest { ..nest, pups: try LitterSize.of(count) })
}

// Cheese isn't offered to a pair who run no risk, though a nest that has some can give it back.
pub fn with_cheese_toggled(boot: Boot, at: Size) -> List<Nest>? {
  nest = try boot.nests.get(at)
  if not nest.has_cheese and boot.frailty(nest.pair, false) == 0 { return none }
  replacing(boot, at, Nest { ..nest, has_cheese: not nest.has_cheese })
}

pub fn without(boot: Boot, nest: Nest) -> List<Nest> { boot.nests.filter(other => other != nest) }

// None if there isn't the food for the changed nest.
fn replacing(boot: Boot, at: Size, nest: Nest) -> List<Nest>? {
  var nests = boot.nests
  nests[at] = nest
  if boot.allows(nests) { nests } else { none }
}
