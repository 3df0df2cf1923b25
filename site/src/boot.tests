import ./games { burdock, clover, fern, nest_of, poppy, primrose, rowan, sloe, teasel, violet, yew }

test "a litter has the pups that it was fed for, and its crumbs are spent" {
  var boot = Boot(1)
  boot.play(:plan([nest_of(poppy, rowan, 3), nest_of(fern, yew, 1, has_cheese: true)]))
  expect boot.spare_crumbs() == 2
  boot.play(:welcome_litters)

  pups = boot.pedigree.mice[11..]
  expect pups.map(pup => pup.parents?.mother) == [poppy, poppy, poppy, fern]
  expect pups.map(pup => pup.parents?.father) == [rowan, rowan, rowan, yew]
  expect pups[0].sex != pups[1].sex and pups[1].sex != pups[2].sex
  expect pups[3].ribbon.from_mother.all(family => family == :fern)
  expect pups[3].ribbon.from_father.all(family => family == :yew)
  expect boot.residents.size == 15 and boot.pantry == 2
  expect boot.play(:welcome_litters) fails Refusal.wrong_season
  expect boot.play(:plan([])) fails Refusal.wrong_season
}

test "a plan needs a doe and a buck to each nest, and food for them all" {
  var boot = Boot(1)
  four = [
    nest_of(poppy, rowan, 1),
    nest_of(fern, yew, 1),
    nest_of(violet, sloe, 1),
    nest_of(clover, teasel, 1),
  ]
  expect boot.allows(four)
  expect not boot.allows(four + [nest_of(primrose, burdock, 1)])
  expect not boot.allows([nest_of(poppy, fern, 1)])
  expect not boot.allows([nest_of(rowan, poppy, 1)])
  expect not boot.allows([nest_of(poppy, rowan, 1), nest_of(poppy, yew, 1)])
  expect not boot.allows([nest_of(poppy, rowan, 1), nest_of(fern, rowan, 1)])
  expect not boot.allows([nest_of(poppy, 99, 1)])
  expect boot.allows([nest_of(poppy, rowan, 4), nest_of(fern, yew, 4)])
  expect boot.play(:plan([
    nest_of(poppy, rowan, 4),
    nest_of(fern, yew, 3, has_cheese: true),
  ])) fails Refusal.not_allowed
}

// Eleven founders, and then pups 11 to 14 of Poppy and Rowan and 15 to 18 of Fern and Yew.
fn after_two_big_litters() -> Boot {
  var boot = Boot(1)
  boot.play(:plan([nest_of(poppy, rowan, 4), nest_of(fern, yew, 4)]))
  boot.play(:welcome_litters)
  boot
}

fn pass_generation(edit boot: Boot) {
  boot.play(:welcome_litters)
  boot.play(:end_generation(all_patches()))
}

test "a generation can't end until everyone has a bed" {
  var boot = after_two_big_litters()
  expect boot.beds_short() == 3
  boot.play(:move_away([11, 12], []))
  expect boot.play(:end_generation([])) fails Refusal.too_few_beds
  expect boot.play(:move_away([12], [])) fails Refusal.not_allowed
  boot.play(:move_away([15], []))
  boot.play(:end_generation([]))
  expect boot.generation == 2 and boot.season == :spring and boot.residents.size == 16
  expect boot.pantry == food.harvest_in(1, 2).crumbs
}

test "a last carrier leaves only after a warning about all that it carries" {
  var boot = after_two_big_litters()
  hers = patches_of(:violet)
  expect boot.at_stake([violet]) == hers
  expect boot.play(:move_away([violet], [])) fails Refusal.needs_warning
  expect boot.play(:move_away([violet], hers[1..])) fails Refusal.needs_warning
  boot.play(:move_away([violet], hers))
  expect not hers.any(patch => boot.is_alive(patch))
}

test "mice that are the last carriers between them need a warning too" {
  boot = after_two_big_litters()
  expect boot.at_stake([poppy]).is_empty() and boot.at_stake([11, 12, 13, 14]).is_empty()
  expect boot.at_stake([poppy, 11, 12, 13, 14]) == patches_of(:poppy)
}

test "the founders retire after three springs, and a supper keeps one for a fourth" {
  var boot = Boot(1)
  for _ in 0..2 { pass_generation(edit boot) }
  boot.play(:welcome_litters)
  expect boot.retiring().size == 11
  expect boot.play(:end_generation([])) fails Refusal.needs_warning

  pantry = boot.pantry
  boot.play(:serve_supper(yew))
  expect boot.pantry == pantry - 2 and boot.staying() == [yew]
  expect boot.play(:serve_supper(yew)) fails Refusal.not_allowed
  boot.play(:end_generation(boot.at_stake(boot.retiring())))
  expect boot.staying() == [yew]

  boot.play(:welcome_litters)
  expect boot.play(:serve_supper(yew)) fails Refusal.not_allowed
  boot.play(:end_generation(patches_of(:yew)))
  expect boot.season == :over and boot.generation == 4 and boot.departures.size == 11
}

// An uncle and his niece have a litter of four, in the third spring.
fn close_litter(seed: Int, has_cheese: Bool) -> Boot {
  var boot = Boot(seed)
  boot.play(:plan([nest_of(poppy, rowan, 2)]))
  pass_generation(edit boot)
  (sister, uncle) = if boot.mouse(11).sex == :doe { (11, 12) } else { (12, 11) }
  boot.play(:plan([nest_of(sister, yew, 2)]))
  pass_generation(edit boot)
  niece = if boot.mouse(13).sex == :doe { 13 } else { 14 }
  boot.play(:plan([nest_of(niece, uncle, 4, has_cheese: has_cheese)]))
  boot.play(:welcome_litters)
  boot
}

test "37 in 100 of an uncle's pups are frail, or 18 with cheese, and they have one spring" {
  (has_cheese, percent) = each((false, 37), (true, 18))
  var frail = 0
  for seed in 0..500 {
    boot = close_litter(seed, has_cheese)
    for pup in boot.residents[15..] {
      expect pup.last_generation == if boot.mouse(pup.id).is_frail { 4 } else { 6 }
      if boot.mouse(pup.id).is_frail { frail += 1 }
    }
  }

  expect (frail - percent * 20).abs() < 60
}
