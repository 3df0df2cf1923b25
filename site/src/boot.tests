import ./family { Family }
import ./food { LitterSize }

// A founder's id is its family's place in the table.
fn nest(mother: Family, father: Family, pups: LitterSize, has_cheese: Bool = false) -> Nest {
  Nest { pair: Pair { mother: Int(mother), father: Int(father) }, pups, has_cheese }
}

test "a litter has the pups that it was fed for, and its crumbs are spent" {
  var boot = Boot(1)
  boot.plan([nest(:poppy, :rowan, 3), nest(:fern, :yew, 1, has_cheese: true)])
  expect boot.spare_crumbs() == 2
  boot.welcome_litters()

  pups = boot.pedigree.mice[11..]
  expect pups.map(pup => pup.parents?.mother) == [0, 0, 0, 3]
  expect pups.map(pup => pup.parents?.father) == [1, 1, 1, 4]
  expect pups[0].sex != pups[1].sex and pups[1].sex != pups[2].sex
  expect pups[3].ribbon.from_mother.all(family => family == :fern)
  expect pups[3].ribbon.from_father.all(family => family == :yew)
  expect boot.residents.size == 15 and boot.pantry == 2
  expect boot.welcome_litters() fails Refusal.wrong_season
  expect boot.plan([]) fails Refusal.wrong_season
}

test "a plan needs a doe and a buck to each nest, and food for them all" {
  var boot = Boot(1)
  four = [
    nest(:poppy, :rowan, 1), nest(:fern, :yew, 1), nest(:violet, :sloe, 1),
    nest(:clover, :teasel, 1),
  ]
  expect boot.allows(four)
  expect not boot.allows(four + [nest(:primrose, :burdock, 1)])
  expect not boot.allows([nest(:poppy, :fern, 1)])
  expect not boot.allows([nest(:rowan, :poppy, 1)])
  expect not boot.allows([nest(:poppy, :rowan, 1), nest(:poppy, :yew, 1)])
  expect not boot.allows([nest(:poppy, :rowan, 1), nest(:fern, :rowan, 1)])
  expect not boot.allows([
    Nest { pair: Pair { mother: 0, father: 99 }, pups: 1, has_cheese: false },
  ])
  expect boot.allows([nest(:poppy, :rowan, 4), nest(:fern, :yew, 4)])
  expect boot.plan([
    nest(:poppy, :rowan, 4),
    nest(:fern, :yew, 3, has_cheese: true),
  ]) fails Refusal.bad_plan
}
