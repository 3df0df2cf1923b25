// A mouse's chromosomes, laid end to end as a ribbon of two strands, and how they're handed down.
import json { Json }
import random { Rng }
import ./family { Family }

pub const chromosome_count = 3
pub const chromosome_size = 6
pub const stretch_count = chromosome_count * chromosome_size

pub type Position = Int where 0 <= it < stretch_count

// One founder's stretch at one position. The quilt has a square for each.
pub data Patch { family: Family, position: Position }
pub Patch is Json

// A strand says which founder each of its stretches came from.
pub type Strand = List<Family> where it.size == stretch_count
pub data Ribbon { from_mother: Strand, from_father: Strand }

pub fn Ribbon.solid(family: Family) -> Ribbon {
  claim every patch: Patch { result.carries(patch) == (patch.family == family) }

  strand = List.filled(stretch_count, family)
  Ribbon { from_mother: strand, from_father: strand }
}

pub fn Ribbon.carries(self, patch: Patch) -> Bool {
  @from_mother[patch.position] == patch.family or @from_father[patch.position] == patch.family
}

pub fn Ribbon.carries_twice(self, patch: Patch) -> Bool {
  @from_mother[patch.position] == patch.family and @from_father[patch.position] == patch.family
}

// Whether every stretch of the strand is at the same position in the parent's ribbon.
pub spec fn comes_from(strand: Strand, parent: Ribbon) -> Bool {
  every at in 0..stretch_count {
    strand[at] == parent.from_mother[at] or strand[at] == parent.from_father[at]
  }
}

// A chromosome starts on either of the parent's strands, and crosses over to the other at one of
// its stretches. If that's the first, it all comes from one strand. Each way is as likely as any
// other.
pub type Crossing = Int where 0 <= it < chromosome_size
pub data Way { starts_on_father: Bool, crossing: Crossing }
pub const way_count = 2 * chromosome_size

pub fn all_ways() -> List<Way> {
  claim result.size == way_count and every way: Way { result.has(way) }

  List.filled_by(way_count, at => {
    Way { starts_on_father: at < chromosome_size, crossing: at % chromosome_size }
  })
}

// The stretch that a pup gets at a position, if its chromosome is shuffled in that way.
pub fn Ribbon.hands_down(self, way: Way, at: Position) -> Family {
  has_crossed = at % chromosome_size >= way.crossing
  if way.starts_on_father == has_crossed { @from_mother[at] } else { @from_father[at] }
}

// Whether each of the strand's chromosomes was shuffled in one of those ways.
pub spec fn is_shuffled_from(strand: Strand, parent: Ribbon) -> Bool {
  every chromosome in 0..3 {
    any way: Way {
      every at in 6 * chromosome..6 * chromosome + 6 { strand[at] == parent.hands_down(way, at) }
    }
  }
}

// Makes the strand that a parent gives to one pup.
pub fn Ribbon.shuffle(self, edit rng: Rng) -> Strand {
  claim comes_from(result, self)
  claim is_shuffled_from(result, self)

  starts = List.filled_by(chromosome_count, _ => rng.below(2) == 0)
  ways =
    starts.map(starts_on_father => Way { starts_on_father, crossing: rng.below(chromosome_size) })
  List.filled_by(stretch_count, at => @hands_down(ways[at / chromosome_size], at))
}

// Every patch of the quilt, family by family.
pub fn all_patches() -> List<Patch> {
  claim every patch: Patch { result.has(patch) }
  claim result.all_distinct(patch => patch)

  Family.all.flat_map(family => patches_of(family))
}

pub fn patches_of(family: Family) -> List<Patch> {
  claim every patch: Patch { result.has(patch) == (patch.family == family) }

  List.filled_by(stretch_count, position => Patch { family, position })
}

// A position's name is its chromosome's letter and a number, from A1 to C6.
pub fn position_label(position: Position) -> Text {
  "{["A", "B", "C"][position / chromosome_size]}{position % chromosome_size + 1}"
}

pub fn Patch.label(self) -> Text { "{@family.label} {position_label(@position)}" }
