// What has become of each founder's stretches.
import ./boot { Boot, Departure }
import ./family { Family }
import ./pedigree { Id, Mouse, Pedigree }
import ./ribbon { Patch, all_patches }
import ./rulebook { has_patch, is_in_boot, retirees, stayers }

// A patch is slipping away if the only mice who carry it are retiring. A lost patch remembers when
// its last carrier left.
pub type Fate = shared(List<Id>) | last(Id) | slipping(List<Id>) | lost(Departure)

pub data Square { key patch: Patch, fate: Fate }
pub data Quilt { squares: List<Square> }

pub fn of(boot: Boot) -> Quilt {
  claim every patch: Patch { result.squares.any(square => square.patch == patch) }
  claim result.squares.all_distinct(square => square.patch)
  claim every square in result.squares { square.survives() == is_in_boot(boot, square.patch) }
  claim every square in result.squares {
    is_its_fate(
      square.fate,
      square.patch,
      boot.pedigree.mice,
      stayers(boot),
      retirees(boot),
      boot.departures,
    )
  }

  prove every id: Id {
    boot.is_home(id) == (boot.staying().has(id) or boot.retiring().has(id))
  }

  sew(boot.pedigree, boot.staying(), boot.retiring(), boot.departures)
}

// A square names all the mice who keep its patch, or else all who are retiring with it, or else the
// last of its carriers to have left. It calls a mouse the last carrier just when no other keeps it.
spec fn is_its_fate(
  fate: Fate,
  patch: Patch,
  mice: [Mouse],
  staying: [Id],
  retiring: [Id],
  gone: [Departure],
) -> Bool {
  keepers = staying.filter(id => id < mice.size and has_patch(mice[id], patch))
  leavers = retiring.filter(id => id < mice.size and has_patch(mice[id], patch))
  match fate {
    :shared(ids) => ids == keepers and ids.size >= 2
    :last(id) => keepers == [id]
    :slipping(ids) => keepers.is_empty() and ids == leavers and ids.size >= 1
    :lost(left) => keepers.is_empty()
      and leavers.is_empty()
      and gone.last_where(other => other.id < mice.size and has_patch(mice[other.id], patch))
        == left
  }
}

// A founder has each of its own patches, so every square has a mouse to name.
pub proof fn every_patch_has_had_a_carrier(boot: Boot, patch: Patch) {
  claim is_in_boot(boot, patch)
    or any left in boot.departures { has_patch(boot.pedigree.mice[left.id], patch) }

  prove has_patch(boot.pedigree.mice[Int(patch.family)], patch)
}

// The quilt as it was at the end of a generation that's over. The founders are generation 0.
pub fn after(boot: Boot, generation: Int) -> Quilt {
  gone = boot.departures.filter(departure => departure.generation <= generation)
  born = boot.pedigree.mice.count(mouse => mouse.born <= generation)
  home = List.filled_by(born, id => Id(id)).filter(id => not gone.any(left => left.id == id))
  sew(boot.pedigree, home, [], gone)
}

fn sew(pedigree: Pedigree, staying: [Id], retiring: [Id], gone: [Departure]) -> Quilt {
  Quilt {
    squares: all_patches().map(patch => {
      Square { patch, fate: fate_of(patch, pedigree, staying, retiring, gone) }
    }),
  }
}

fn fate_of(
  patch: Patch,
  pedigree: Pedigree,
  staying: [Id],
  retiring: [Id],
  gone: [Departure],
) -> Fate {
  claim (result is :lost(_))
    == not (staying.any(id => pedigree.carries(id, patch))
      or retiring.any(id => pedigree.carries(id, patch)))
  claim is_its_fate(result, patch, pedigree.mice, staying, retiring, gone)

  keepers = staying.filter(id => pedigree.carries(id, patch))
  if keepers is [only] { return :last(only) }
  if not keepers.is_empty() { return :shared(keepers) }

  leavers = retiring.filter(id => pedigree.carries(id, patch))
  if not leavers.is_empty() { return :slipping(leavers) }

  last = gone.last_where(departure => pedigree.carries(departure.id, patch))
  :lost(last else panic("a patch's founder is neither at home nor gone"))
}

pub fn Square.survives(self) -> Bool { @fate is not :lost(_) }

// The mice who have the patch, or else the one who had it last.
pub fn Square.carriers(self) -> List<Id> {
  match @fate {
    :shared(ids) | :slipping(ids) => ids
    :last(id) => [id]
    :lost(departure) => [departure.id]
  }
}

pub fn Quilt.square(self, patch: Patch) -> Square {
  @squares.first_where(square => square.patch == patch) else panic("the quilt has every patch")
}

pub fn Quilt.patches_kept(self) -> Int { @squares.count(square => square.survives()) }

pub fn Quilt.patches_kept_of(self, family: Family) -> Int {
  @squares.count(square => square.patch.family == family and square.survives())
}

pub fn Quilt.families_kept(self) -> Int { Family.all.count(family => @patches_kept_of(family) > 0) }

// The carriers of the patch who left in this generation's autumn, from the oldest to the youngest.
pub fn left_with(boot: Boot, patch: Patch, generation: Int) -> List<Departure> {
  boot.departures
    .filter(left => left.generation == generation and boot.pedigree.carries(left.id, patch))
    .sorted_by(left => left.id)
}

// A line of parents and children by which the patch came from its founder to this carrier.
pub fn handed_down(pedigree: Pedigree, patch: Patch, carrier: Id) -> List<Id> {
  var line: List<Id> = [carrier], id = carrier
  while pedigree.mice[id].parents is some(pair) {
    is_mothers = pedigree.mice[id].ribbon.from_mother[patch.position] == patch.family
    id = if is_mothers { pair.mother } else { pair.father }
    line.push(id)
  }

  line.reversed()
}
