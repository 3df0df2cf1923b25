import random
import ./family { Family }
import ./helpers { careless_springs }
import ./pedigree { Pair }
import ./ribbon { Strand, all_patches }

// The strands that the nests' pups get, by the game's own shuffle.
fn strands_born(pedigree: Pedigree, nests: [Nest], edit rng: random.Rng) -> List<Strand> {
  var strands = List<Strand>()
  for nest in nests {
    for _ in 0..nest.pups {
      strands.push(pedigree.mice[nest.pair.mother].ribbon.shuffle(edit rng))
      strands.push(pedigree.mice[nest.pair.father].ribbon.shuffle(edit rng))
    }
  }

  strands
}

const trials = 2000

// Within five standard deviations, and so exactly for no chance or a certainty. Something that's
// nearly certain may fail a few times more than that allows.
fn is_about_as_often(hits: Int, chance: F64) -> Bool {
  spread = (F64(trials) * chance * (1.0 - chance)).sqrt()
  (F64(hits) - F64(trials) * chance).abs() <= (if spread == 0.0 { 0.0 } else { 5.0 * spread + 3.0 })
}

test "pups get each patch as often as its chance says" {
  set_time_limit(2m)
  var rng = random.new(1)
  for boot in careless_springs(each(1, 2))[..12] {
    var hits = List.filled(198, 0)
    for _ in 0..trials {
      strands = strands_born(boot.pedigree, boot.nests, edit rng)
      for at, patch in all_patches() {
        if strands.any(strand => strand[patch.position] == patch.family) { hits[at] += 1 }
      }
    }

    for at, patch in all_patches() {
      chance = of_patch(boot.pedigree, boot.nests, patch)
      expect is_about_as_often(hits[at], F64(chance) / F64(whole))
    }
  }
}

test "the most pups that there can be still don't make a patch certain" {
  var pedigree = Pedigree.of_founders(), rng = random.new(1)
  for _ in 0..8 {
    _ = pedigree.add_pup(Pair { mother: 0, father: 1 }, :doe, 1, false, edit rng)
  }

  nests = [11, 13, 15, 17].map(mother => {
    Nest { pair: Pair { mother, father: mother + 1 }, pups: 4, has_cheese: false }
  })

  expect of_patch(pedigree, nests, Patch { family: :poppy, position: 3 }) == whole - 1
}
