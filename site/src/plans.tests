import ./games { boot_after, fern, her_moves, nest_of, poppy, rowan, yew }

test "a litter can go from one pup to four, as far as the crumbs allow, and no other nest changes" {
  other = nest_of(poppy, rowan, 3, has_cheese: true)
  boot = boot_after(1, [:plan([other, nest_of(fern, yew, 2)])])
  for count in 1..=3 {
    expect with_pups(boot, 1, count) == [other, nest_of(fern, yew, count)]
  }

  expect with_pups(boot, 1, 0) is none and with_pups(boot, 1, 4) is none
  expect with_pups(boot, 0, 4) is not none and with_pups(boot, 0, 5) is none
  expect with_pups(boot, 2, 1) is none
  expect without(boot, other) == [nest_of(fern, yew, 2)]
}

test "cheese isn't offered to unrelated mice, but they can give it back" {
  boot = boot_after(1, [:plan([nest_of(poppy, rowan, 1, has_cheese: true), nest_of(fern, yew, 1)])])
  expect with_cheese_toggled(boot, 0) == [nest_of(poppy, rowan, 1), nest_of(fern, yew, 1)]
  expect with_cheese_toggled(boot, 1) is none and with_cheese_toggled(boot, 2) is none
}

// By this spring every nest's pair are kin, and the matchmaker's litters take every crumb.
test "kin are offered cheese once there are two crumbs to spare" {
  var boot = boot_after(2, her_moves(2, :matched_spring(13)))
  expect boot.spare_crumbs() == 0 and with_cheese_toggled(boot, 0) is none
  boot.play(:plan(without(boot, boot.nests[3])))
  expect with_cheese_toggled(boot, 0)?.map(nest => nest.has_cheese) == [true, false, false]
}
