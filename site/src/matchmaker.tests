import ./boot { bed_count }
import ./family { Family }
import ./games { boot_after, careless_moves, fern, nest_of, poppy, rowan, yew }
import ./ribbon { all_patches }

fn after_generations(seed: Int, count: Int) -> Boot {
  var boot = Boot(seed)
  for _ in 0..count { play_generation(edit boot) }
  boot
}

fn forebears(boot: Boot, id: Id) -> List<Id> {
  pair = boot.mouse(id).parents else return []
  [pair.mother, pair.father].flat_map(parent => forebears(boot, parent) + [parent])
}

test "at first any doe may have any buck, and a matched mouse drops out" {
  var boot = Boot(1)
  expect ranking(boot).size == 6 * 5
  boot.play(:plan(nests_with(boot, ranking(boot)[0].pair) else panic("no room")))
  expect ranking(boot).size == 5 * 4
}

test "she lists just the does and bucks who aren't siblings or in one line" (seed: u16) {
  boot = after_generations(seed, 5)
  ranked = ranking(boot).map(found => found.pair)
  for mother in boot.staying() {
    for father in boot.staying() {
      (doe, buck) = (boot.mouse(mother), boot.mouse(father))
      is_eligible = doe.sex == :doe
        and buck.sex == :buck
        and doe.parents?.mother != buck.parents?.mother
        and doe.parents?.father != buck.parents?.father
        and not forebears(boot, mother).has(father)
        and not forebears(boot, father).has(mother)
      expect ranked.count(pair => pair == Pair { mother, father })
        == if is_eligible { 1 } else { 0 }
    }
  }
}

test "between unrelated pairs, the founders who have no pups yet come first" {
  boot = after_generations(1, 1)
  best = ranking(boot)[0]
  for id in [best.pair.mother, best.pair.father] {
    expect id < 11
      and not boot.pedigree.mice.any(pup => pup.parents?.mother == id or pup.parents?.father == id)
  }
}

test "the last crumb makes a litter of one, and then there are no more matches" {
  var boot = Boot(1)
  boot.play(:plan([nest_of(poppy, rowan, 4, has_cheese: true), nest_of(fern, yew, 1)]))
  expect suggested_nests(boot).map(nest => nest.pups) == [4, 1, 1]
}

test "she frees just enough beds, and loses nothing while a mouse can be spared" {
  var boot = Boot(1)
  boot.play(:plan(suggested_nests(boot)))
  boot.play(:welcome_litters)
  leavers = suggested_leavers(boot)
  expect leavers.size == 3
  boot.play(:move_away(leavers, boot.at_stake(leavers)))
  expect boot.residents.size == bed_count
  expect all_patches().all(patch => boot.is_alive(patch))
}

test "alone, she sees out twenty generations and keeps about half of the quilt" {
  boot = play_alone(each(0..8))
  kept = all_patches().filter(patch => boot.is_alive(patch))
  expect boot.generation == 20 and 80 <= kept.size <= 120
  expect Family.all.all(family => kept.any(patch => patch.family == family))
}

test "she can finish a careless player's game from any move" (seed: u16, stop: u8) {
  moves = careless_moves(seed)
  end = play_to_the_end(boot_after(seed, moves[..stop % moves.size]))
  expect end.season == :over and (end.generation == 20 or end.residents.is_empty())
}

test "pups are frail about as often as the nests said they would be" {
  var promised = 0, frail = 0
  for seed in 0..20 {
    boot = play_alone(seed)
    promised += boot.pedigree.mice
      .filter_map(mouse => mouse.parents)
      .sum(pair => boot.frailty(pair, false))
    frail += boot.pedigree.mice.count(mouse => mouse.is_frail)
  }

  expect promised * 92 / 100 < frail * 100 < promised * 108 / 100
}
