// The record of every mouse that has lived in the boot, and of how they're related.
import json { Json }
import random { Rng }
import ./family { Family, Sex }
import ./names
import ./ribbon { Patch, Ribbon, comes_from, is_shuffled_from }
import ./rulebook {
  descends_from, has_patch, is_well_bred, kinship_of, may_have_pups, share_a_parent,
}

// A mouse's id is its index in the record, so parents always have smaller ids than their pups.
pub type Id = Size

pub data Pair { mother: Id, father: Id }
pub Pair is Json

pub fn Pair.has(self, id: Id) -> Bool { @mother == id or @father == id }

pub data Mouse { name: Text, sex: Sex, parents: Pair?, ribbon: Ribbon, born: Int, is_frail: Bool }

// Kinship is the chance that a stretch drawn from one mouse, and one drawn from the same position
// in another, are copies of the same strand of a founder. It's counted in parts of
// `full_kinship`, which is fine enough that twenty generations of halving never have to round.
pub const full_kinship = 2.pow(41)
pub type Kinship = Int where 0 <= it <= full_kinship

// Row n of `kinships` has mouse n's kinship with each older mouse, and then with itself.
pub type Pedigree { pub readonly mice: List<Mouse>, kinships: List<List<Kinship>> }
  claim every id, mouse in @mice {
    if mouse.parents is some(pair) { pair.mother < id and pair.father < id }
  }
  // Only the eleven founders have no parents, and each one's ribbon is all of its own color.
  claim @mice.size >= 11 and every id, mouse in @mice { (mouse.parents is none) == (id < 11) }
  claim every id in 0..11 {
    every patch: Patch { has_patch(@mice[id], patch) == (Int(patch.family) == id) }
  }
  // Every stretch of a pup's ribbon comes from the same position in a parent.
  claim every mouse in @mice {
    if mouse.parents is some(pair) {
      comes_from(mouse.ribbon.from_mother, @mice[pair.mother].ribbon)
        and comes_from(mouse.ribbon.from_father, @mice[pair.father].ribbon)
    }
  }
  // Each of its chromosomes was shuffled in one of the ways that the odds count.
  claim every mouse in @mice {
    if mouse.parents is some(pair) {
      is_shuffled_from(mouse.ribbon.from_mother, @mice[pair.mother].ribbon)
        and is_shuffled_from(mouse.ribbon.from_father, @mice[pair.father].ribbon)
    }
  }
  claim @kinships.size == @mice.size
  claim every id, row in @kinships { row.size == id + 1 }
  claim every id, mouse in @mice {
    every other in 0..=id {
      @kinships[id][other] == defined_kinship(@kinships, mouse, id, other)
    }
  }

// The textbook definition, for a mouse and another that's no younger. Founders are unrelated.
spec fn defined_kinship(kinships: [List<Kinship>], mouse: Mouse, id: Id, other: Id) -> Int {
  pair = mouse.parents else return if other == id { full_kinship / 2 } else { 0 }
  if other == id {
    return (full_kinship + look_up(kinships, pair.mother, pair.father)) / 2
  }

  (look_up(kinships, pair.mother, other) + look_up(kinships, pair.father, other)) / 2
}

fn look_up(kinships: [List<Kinship>], a: Id, b: Id) -> Kinship { kinships[max(a, b)][min(a, b)] }

pub fn Pedigree.of_founders() -> Pedigree {
  claim result.mice.size == Family.all.size

  mice = Family.all.map(family => Mouse {
    name: family.label,
    sex: family.sex,
    parents: none,
    ribbon: Ribbon.solid(family),
    born: 0,
    is_frail: false,
  })

  kinships = List.filled_by(mice.size, id => {
    List.filled_by(id + 1, other => Kinship(if other == id { full_kinship / 2 } else { 0 }))
  })

  Pedigree { mice, kinships }
}

pub fn Pedigree.add_pup(
  edit self,
  parents: Pair,
  sex: Sex,
  born: Int,
  is_frail: Bool,
  edit rng: Rng,
) -> Id {
  require parents.mother < @mice.size and parents.father < @mice.size
  claim result == old @mice.size and @mice.size == result + 1
  claim @mice[..result] == old @mice and @mice[result].parents == parents
  claim @mice[result].born == born and @mice[result].is_frail == is_frail
  claim if is_well_bred(old @mice) and may_have_pups(old @mice, parents) { is_well_bred(@mice) }
  claim every pair: Pair {
    if may_have_pups(old @mice, pair) { may_have_pups(@mice, pair) }
  }

  Pair { mother, father } = parents
  ribbon = Ribbon {
    from_mother: @mice[mother].ribbon.shuffle(edit rng),
    from_father: @mice[father].ribbon.shuffle(edit rng),
  }

  name = names.name_for(sex, @mice.count(mouse => mouse.sex == sex and mouse.parents is not none))
  var row = List.filled_by(@mice.size, other => {
    Kinship((@kinship(mother, other) + @kinship(father, other)) / 2)
  })

  row.push((full_kinship + @kinship(mother, father)) / 2)

  @kinships.push(row)
  @mice.push(Mouse { name, sex, parents, ribbon, born, is_frail })
  proof births_keep_lines(old @mice, @mice)
  @mice.size - 1
}

proof fn births_keep_lines(before: [Mouse], after: [Mouse]) {
  require before.size <= after.size and after[..before.size] == before
  claim every id in 0..before.size {
    every elder in 0..before.size {
      descends_from(after, id, elder) == descends_from(before, id, elder)
    }
  }
}

pub fn Pedigree.kinship(self, a: Id, b: Id) -> Kinship {
  claim result == kinship_of(@mice, a, b)

  found = look_up(@kinships, a, b)
  proof kinship_follows_the_textbook(self, a, b)
  found
}

// The table holds what the recurrence gives when it's worked out from the parents alone.
proof fn kinship_follows_the_textbook(pedigree: Pedigree, a: Id, b: Id) {
  require a < pedigree.mice.size and b < pedigree.mice.size
  claim look_up(pedigree.kinships, a, b) == kinship_of(pedigree.mice, a, b)
  decreases a + b

  if pedigree.mice[max(a, b)].parents is some(pair) {
    if a == b {
      kinship_follows_the_textbook(pedigree, pair.mother, pair.father)
    } else {
      kinship_follows_the_textbook(pedigree, pair.mother, min(a, b))
      kinship_follows_the_textbook(pedigree, pair.father, min(a, b))
    }
  }
}

pub fn Pedigree.carries(self, id: Id, patch: Patch) -> Bool {
  claim result == has_patch(@mice[id], patch)

  @mice[id].ribbon.carries(patch)
}

pub fn Pedigree.is_parent_of(self, parent: Id, child: Id) -> Bool {
  @mice[child].parents is some(pair) and (pair.mother == parent or pair.father == parent)
}

// Half siblings count too.
pub fn Pedigree.are_siblings(self, a: Id, b: Id) -> Bool {
  claim result == share_a_parent(@mice, a, b)

  @mice[a].parents is some(pair)
    and (@is_parent_of(pair.mother, b) or @is_parent_of(pair.father, b))
}

pub fn Pedigree.is_ancestor_of(self, ancestor: Id, id: Id) -> Bool {
  require id < @mice.size
  claim result == descends_from(@mice, id, ancestor)
  claim never panics except ["deep recursion"]
  claim terminates
  decreases id

  if id <= ancestor { return false }
  pair = @mice[id].parents else return false
  @is_parent_of(ancestor, id)
    or @is_ancestor_of(ancestor, pair.mother)
    or @is_ancestor_of(ancestor, pair.father)
}

pub fn Pedigree.are_too_close(self, a: Id, b: Id) -> Bool {
  @are_siblings(a, b) or @is_ancestor_of(a, b) or @is_ancestor_of(b, a)
}

// However long a line from child to parent is, its two ends are too close.
pub proof fn lines_are_too_close(pedigree: Pedigree, line: [Id]) {
  require line.size >= 2 and line.all(id => id < pedigree.mice.size)
  require every at in 1..line.size { pedigree.is_parent_of(line[at], line[at - 1]) }
  claim pedigree.is_ancestor_of(line[line.size - 1], line[0])
  claim pedigree.are_too_close(line[0], line[line.size - 1])
  claim pedigree.are_too_close(line[line.size - 1], line[0])

  if line.size > 2 { lines_are_too_close(pedigree, line[1..]) }
}

pub proof fn siblings_are_too_close(pedigree: Pedigree, a: Id, b: Id, parent: Id) {
  require a < pedigree.mice.size and b < pedigree.mice.size
  require pedigree.is_parent_of(parent, a) and pedigree.is_parent_of(parent, b)
  claim pedigree.are_too_close(a, b)
}
