import ./games { careless_moves }
import ./matchmaker

test "at first each founder is the last carrier of a whole row" {
  quilt = of(Boot(1))
  expect quilt.patches_kept() == 198 and quilt.families_kept() == 11
  expect quilt.squares.all(square => square.fate == :last(Int(square.patch.family)))
}

test "a patch slips while its carrier is retiring, and is then lost with that mouse" {
  var boot = Boot(1)
  boot.play(:welcome_litters)
  boot.play(:move_away([0], all_patches()))
  for _ in 0..2 {
    boot.play(:end_generation([]))
    boot.play(:welcome_litters)
  }

  (poppy, yew) = (Patch { family: :poppy, position: 3 }, Patch { family: :yew, position: 3 })
  expect of(boot).square(poppy).fate == :lost(Departure { id: 0, generation: 1, is_retired: false })
  expect of(boot).square(yew).fate == :slipping([4])
  expect of(boot).patches_kept() == 180 and of(boot).families_kept() == 10
  boot.play(:end_generation(all_patches()))
  expect of(boot).square(yew).fate == :lost(Departure { id: 4, generation: 3, is_retired: true })
}

test "looking back gives each quilt as it really was" {
  var boot = Boot(each(0..3)), quilts: List<Quilt> = [of(boot)]
  while boot.season != :over {
    matchmaker.play_generation(edit boot)
    quilts.push(of(boot))
  }

  expect List.filled_by(21, generation => after(boot, generation)) == quilts
}

test "every patch can be traced, from parent to child, from its own founder to each carrier" {
  boot = matchmaker.play_alone(each(0..3))
  for square in of(boot).squares {
    for carrier in square.carriers() {
      line = handed_down(boot.pedigree, square.patch, carrier)
      expect line[0] == Int(square.patch.family) and line.last() == carrier
      expect line.all(id => boot.pedigree.carries(id, square.patch))
      for at in 1..line.size { expect boot.pedigree.is_parent_of(line[at - 1], line[at]) }
    }
  }
}

test "no carrier of a lost patch left after the one who's named as its last" {
  boot = matchmaker.play_alone(each(0..3))
  for square in of(boot).squares {
    if square.fate is :lost(last) {
      later = boot.departures.filter(departure => departure.generation > last.generation)
      expect not later.any(departure => boot.pedigree.carries(departure.id, square.patch))
    }
  }
}

test "looking back is right in a careless game too, with its suppers and lost families" (
  seed: u16,
) {
  var boot = Boot(seed), quilts: List<Quilt> = [of(boot)]
  for move in careless_moves(seed) {
    boot.play(move)
    if move is :end_generation(_) { quilts.push(of(boot)) }
  }

  for generation, quilt in quilts { expect after(boot, generation) == quilt }
  alive = all_patches().filter(patch => boot.is_alive(patch))
  expect of(boot).patches_kept() == alive.size
  expect of(boot).families_kept() == Set.of(alive.map(patch => patch.family)).size
}
