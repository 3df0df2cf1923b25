import random
import ./games { careless_springs, nest_of, poppy, rowan }
import ./pedigree { Pair, Pedigree }
import ./ribbon { Strand, all_patches }
import ./wording

// The strands that the nests' pups get, by the game's own shuffle.
fn strands_born(pedigree: Pedigree, nests: [Nest], edit rng: random.Rng) -> List<Strand> {
  var strands = List<Strand>()
  for nest in nests {
    for _ in 0..nest.pups {
      strands.push(pedigree.mice[nest.pair.mother].ribbon.shuffle(edit rng))
      strands.push(pedigree.mice[nest.pair.father].ribbon.shuffle(edit rng))
    }
  }

  strands
}

const trials = 2000

// Within five standard deviations, and so exactly for no chance or a certainty. Something that's
// nearly certain may fail a few times more than that allows.
fn is_about_as_often(hits: Int, chance: F64) -> Bool {
  spread = (F64(trials) * chance * (1.0 - chance)).sqrt()
  (F64(hits) - F64(trials) * chance).abs() <= (if spread == 0.0 { 0.0 } else { 5.0 * spread + 3.0 })
}

test "pups get each patch, and something of each family, as often as its chance says" {
  set_time_limit(2m)
  var rng = random.new(1)
  for boot in careless_springs(each(1, 2))[..12] {
    var hits = List.filled(198, 0), family_hits = List.filled(11, 0)
    for _ in 0..trials {
      strands = strands_born(boot.pedigree, boot.nests, edit rng)
      for at, patch in all_patches() {
        if strands.any(strand => strand[patch.position] == patch.family) { hits[at] += 1 }
      }

      for at, family in Family.all {
        if strands.any(strand => strand.has(family)) { family_hits[at] += 1 }
      }
    }

    for at, patch in all_patches() {
      chance = of_patch(boot.pedigree.mice, boot.nests, patch)
      expect is_about_as_often(hits[at], F64(chance) / F64(whole))
    }

    for at, family in Family.all {
      odds = of_family(boot.pedigree.mice, boot.nests, family)
      Fraction { hits: part, ways } = odds.chance()
      chance = part.divide_to_float(ways) else panic("a chance is out of no ways at all")
      expect is_about_as_often(family_hits[at], chance)
      expect odds.is_hopeless() == part.is_zero()
    }
  }
}

test "the most pups that there can be still don't make a patch certain" {
  var pedigree = Pedigree.of_founders(), rng = random.new(1)
  for _ in 0..8 {
    _ = pedigree.add_pup(Pair { mother: poppy, father: rowan }, :doe, 1, false, edit rng)
  }

  nests = [11, 13, 15, 17].map(mother => nest_of(mother, mother + 1, 4))
  expect of_patch(pedigree.mice, nests, Patch { family: :poppy, position: 3 }) == whole - 1
  expect wording.percent(of_family(pedigree.mice, nests, :poppy).chance()) == "over 99%"
}

// The slow model: all 1,728 strands that a parent could give, spliced together by hand.
fn every_strand(parent: Ribbon) -> List<List<Family>> {
  var strands: List<List<Family>> = [[]]
  for start in [0, 6, 12] {
    (top, bottom) = (parent.from_mother[start..start + 6], parent.from_father[start..start + 6])
    var longer = List<List<Family>>()
    for strand in strands {
      for cut in 0..6 {
        longer.push(strand + top[..cut] + bottom[cut..])
        longer.push(strand + bottom[..cut] + top[cut..])
      }
    }

    strands = longer
  }

  strands
}

// `gifts` has every_strand for each strand that the pups will get.
fn counted_out(gifts: [List<List<Family>>], is_hit: fn([Family]) -> Bool) -> Fraction {
  var ways = Integer.from_int(1), misses = Integer.from_int(1)
  for strands in gifts {
    ways = ways.mul_int(strands.size)
    misses = misses.mul_int(strands.count(strand => not is_hit(strand)))
  }

  Fraction { hits: ways.sub(misses), ways }
}

test "each chance is just what counting every possible strand gives" {
  set_time_limit(2m)
  springs = careless_springs(each(1, 2, 3))
  boot = springs[springs.size * each(1, 2, 3) / 4]
  var gifts = List<List<List<Family>>>()
  for nest in boot.nests {
    gifts.grow_by(nest.pups, every_strand(boot.mouse(nest.pair.mother).ribbon))
    gifts.grow_by(nest.pups, every_strand(boot.mouse(nest.pair.father).ribbon))
  }

  for patch in all_patches() {
    counted = counted_out(gifts, strand => strand[patch.position] == patch.family)
    expect counted.hits.mul_int(whole)
      == counted.ways.mul_int(of_patch(boot.pedigree.mice, boot.nests, patch))
  }

  for family in Family.all {
    expect of_family(boot.pedigree.mice, boot.nests, family).chance()
      == counted_out(gifts, strand => strand.has(family))
  }
}

test "stretches on alternate strands can't all be missed, though no one of them is certain" {
  blank = Ribbon.solid(:sloe)
  var top = blank.from_mother, bottom = blank.from_father
  (top[0], bottom[2]) = (:fern, :fern)
  expect ways_to_miss(Ribbon { from_mother: top, from_father: bottom }, 0, :fern) == 2
  top[5] = :fern
  expect ways_to_miss(Ribbon { from_mother: top, from_father: bottom }, 0, :fern) == 0
  expect ways_to_miss(Ribbon { from_mother: top, from_father: bottom }, 1, :fern) == 12
}
