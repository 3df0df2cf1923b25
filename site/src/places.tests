import ./games { boot_after, careless_springs, her_moves, mouse_named }
import ./matchmaker

fn stepping_out(boot: Boot, name: Str) -> List<Text> {
  open_to(boot, mouse_named(boot, name)).map(place => boot.mouse(place.steps_out).name)
}

test "a single doe can take any doe's place, and a buck any buck's, with no nest or crumb to spare" {
  boot = boot_after(1, her_moves(1, :matched_spring(1)))
  expect boot.nests.size == 4 and boot.spare_crumbs() == 0
  expect stepping_out(boot, "Violet") == ["Poppy", "Primrose", "Fern", "Bluebell"]
  expect stepping_out(boot, "Burdock") == ["Rowan", "Yew", "Teasel", "Sloe"]
}

test "there's no place without a nest, in autumn, or for a mouse who has one or isn't there" {
  var boot = boot_after(1, her_moves(1, :matched_spring(1)))
  expect stepping_out(Boot(1), "Violet") == []
  expect stepping_out(boot, "Poppy") == [] and open_to(boot, 99) == []
  boot.play(:welcome_litters)
  expect stepping_out(boot, "Violet") == []
}

test "the least related pair comes first, wherever its nest is" {
  boot = boot_after(2, her_moves(2, :matched_spring(6)))
  wilf = mouse_named(boot, "Wilf")
  expect open_to(boot, wilf).map(place => boot.mouse(place.nest().pair.mother).name)
    == ["Sorrel", "Kit", "Lark", "Bea"]
  expect open_to(boot, wilf)[0].at == 1
}

// The long way round: part a pair, ask the matchmaker about the two, and set the food afresh.
fn plain_places(boot: Boot, id: Id) -> List<Place> {
  var found = List<Place>()
  for at, nest in boot.nests {
    if boot.nests.any(other => other.pair.has(id)) { break }
    var parted = copy boot
    parted.play(:plan(boot.nests.filter(other => other != nest)))
    for offer in matchmaker.ranking(parted) {
      for (stays, steps_out) in [
        (nest.pair.mother, nest.pair.father),
        (nest.pair.father, nest.pair.mother),
      ] {
        if not (offer.pair.has(id) and offer.pair.has(stays)) { continue }
        changed = Nest { pair: offer.pair, pups: nest.pups, has_cheese: nest.has_cheese }
        nests = boot.nests[..at] + [changed] + boot.nests[at + 1..]
        before = found.count(place => place.kinship <= offer.kinship)
        found.insert(before, Place { at, steps_out, kinship: offer.kinship, nests })
      }
    }
  }

  found
}

test "in a careless game, the places are those found by parting each pair and matching again" {
  set_time_limit(2m)
  var offered = 0, too_close = 0
  for boot in careless_springs(each(1, 2, 3)) {
    for id in boot.staying() {
      found = open_to(boot, id)
      expect found == plain_places(boot, id)
      offered += found.size
      if not boot.is_matched(id) { too_close += boot.nests.size - found.size }
    }
  }

  expect offered > 50 and too_close > 10
}
