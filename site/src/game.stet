// The game that's being played, which is saved in the browser after every move.
import storage
import widgets/toasts
import ./boot { Move }
import ./pedigree { Id }
import ./playthrough { Playthrough }
import ./quilt
import ./ribbon { Patch }

const seed_count = 1_000_000_000

var first_seed = Random.below(seed_count)
live saved = storage.slot("boot", Playthrough(@first_seed), on.outside_change: forget_choices())

pub live boot = @saved.value.boot
pub live patchwork = quilt.of(@boot)
pub live can_undo = @saved.value.can_undo()

// Some mice who are about to leave, and the patches that would go with them.
pub data Farewell { leavers: List<Id>, patches: List<Patch>, ends_generation: Bool }

// The farewell that the player is being warned about.
pub var warning: Farewell? = none

fn forget_choices() { @warning = none }

// Returns false, with a word to the player, if the move is refused. The page only offers moves that
// are allowed, so that takes another tab getting in first.
pub fn play(move: Move) -> ignorable Bool {
  @saved.change(it => it.play(move)) catch _ {
    toasts.show("The boot has changed, so that can't be done now.", kind: :warning)
    return false
  }

  true
}

pub fn undo() { @saved.change(it => it.undo()) }

pub fn move_away(leavers: [Id]) { begin_farewell(leavers, false) }

pub fn end_generation() { begin_farewell(@boot.packing(), true) }

fn begin_farewell(leavers: [Id], ends_generation: Bool) {
  farewell = Farewell { leavers, patches: @boot.at_stake(leavers), ends_generation }
  if farewell.patches.is_empty() { finish_farewell(farewell) } else { @warning = farewell }
}

pub fn answer_warning(goes_ahead: Bool) {
  farewell = @warning.take() else return
  if goes_ahead { finish_farewell(farewell) }
}

fn finish_farewell(farewell: Farewell) {
  if not farewell.ends_generation {
    play(:move_away(farewell.leavers, farewell.patches))
  } else if play(:end_generation(farewell.patches)) {
    Window.focus("season")
  }
}
