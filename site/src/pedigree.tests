import random
import ./games { fern, poppy, primrose, rowan, teasel, yew }

fn pup(edit pedigree: Pedigree, mother: Id, father: Id) -> Id {
  var rng = random.new(pedigree.mice.size)
  pedigree.add_pup(Pair { mother, father }, :doe, 1, false, edit rng)
}

test "kinship has its textbook values" {
  var pedigree = Pedigree.of_founders()
  sister = pup(edit pedigree, poppy, rowan)
  brother = pup(edit pedigree, poppy, rowan)
  half_sister = pup(edit pedigree, primrose, rowan)
  niece = pup(edit pedigree, sister, yew)
  cousin = pup(edit pedigree, fern, brother)
  inbred = pup(edit pedigree, niece, cousin)

  expect pedigree.kinship(poppy, rowan) == 0
  expect pedigree.kinship(poppy, poppy) == full_kinship / 2
  expect pedigree.kinship(poppy, sister) == full_kinship / 4
  expect pedigree.kinship(sister, brother) == full_kinship / 4
  expect pedigree.kinship(half_sister, brother) == full_kinship / 8
  expect pedigree.kinship(brother, niece) == full_kinship / 8
  expect pedigree.kinship(niece, cousin) == full_kinship / 16
  expect pedigree.kinship(inbred, inbred) == full_kinship / 32 * 17
}

test "siblings and ancestors are too close, and cousins and uncles aren't" {
  var pedigree = Pedigree.of_founders()
  sister = pup(edit pedigree, poppy, rowan)
  brother = pup(edit pedigree, poppy, rowan)
  half_sister = pup(edit pedigree, primrose, rowan)
  niece = pup(edit pedigree, sister, yew)
  cousin = pup(edit pedigree, fern, brother)
  great_niece = pup(edit pedigree, niece, teasel)

  for (a, b) in [(sister, brother), (half_sister, brother), (rowan, sister), (great_niece, rowan)] {
    expect pedigree.are_too_close(a, b) and pedigree.are_too_close(b, a)
  }

  for (a, b) in [(poppy, rowan), (niece, cousin), (niece, brother), (half_sister, yew)] {
    expect not pedigree.are_too_close(a, b) and not pedigree.are_too_close(b, a)
  }
}

// This works kinship out another way, from how much of each mouse's ancestry every other mouse
// supplies, and how much fresh chance each one adds. Floats are exact at this depth.
fn kinships_by_shares(mice: [Mouse]) -> List<List<F64>> {
  var shares = List<List<F64>>(), fresh = List<F64>()
  for id, mouse in mice {
    var row = List.filled(mice.size, 0.0), own = 0.5
    if mouse.parents is some(pair) {
      (mother, father) = (shares[pair.mother], shares[pair.father])
      row = List.filled_by(mice.size, at => (mother[at] + father[at]) / 2.0)
      own -= (overlap(mother, mother, fresh) + overlap(father, father, fresh)) / 4.0
    }

    row[id] = 1.0
    shares.push(row)
    fresh.push(own)
  }

  shares.map(a => shares.map(b => overlap(a, b, fresh)))
}

fn overlap(a: [F64], b: [F64], fresh: [F64]) -> F64 {
  var total = 0.0
  for at, weight in fresh { total += a[at] * b[at] * weight }
  total
}

test "kinship agrees exactly with another method, twenty generations deep" (seed: u32) {
  var rng = random.new(seed), pedigree = Pedigree.of_founders()
  for _ in 0..20 {
    newest = pedigree.mice.size - 1
    for mother in [newest, newest - 1] {
      _ = pup(edit pedigree, mother, mother - rng.between(1, 6))
    }
  }

  for a, row in kinships_by_shares(pedigree.mice) {
    for b, expected in row {
      expect F64(pedigree.kinship(a, b)) == expected * F64(full_kinship)
    }
  }
}
