import random

const striped = Ribbon {
  from_mother: List.filled(stretch_count, Family.poppy),
  from_father: List.filled(stretch_count, Family.sloe),
}

expect Patch { family: :fern, position: 0 }.label() == "Fern A1"
expect Patch { family: :yew, position: 11 }.label() == "Yew B6"
expect all_patches().size == 198

test "a chromosome crosses over at most once" (seed: u32) {
  var rng = random.new(seed)
  for chromosome in striped.shuffle(edit rng).chunks(chromosome_size) {
    var crossings = 0
    for at in 1..chromosome.size {
      if chromosome[at] != chromosome[at - 1] { crossings += 1 }
    }

    expect crossings <= 1
  }
}

test "each stretch is as likely to come from one strand as from the other" {
  var rng = random.new(1)
  strands = List.filled_by(4000, _ => striped.shuffle(edit rng))
  for at in 0..stretch_count {
    expect 1880 < strands.count(strand => strand[at] == :poppy) < 2120
  }

  // The two ends of a chromosome part company five times in six, and two chromosomes half the time.
  expect 3220 < strands.count(strand => strand[0] != strand[5]) < 3450
  expect 1880 < strands.count(strand => strand[5] != strand[6]) < 2120
}
