// The game that's being played, which is saved in the browser after every move.
import storage
import widgets/toasts
import ./boot { Move }
import ./playthrough { Playthrough }
import ./quilt

const seed_count = 1_000_000_000

var first_seed = Random.below(seed_count)
live saved = storage.slot("boot", Playthrough(@first_seed))

pub live boot = @saved.value.boot
pub live patchwork = quilt.of(@boot)

// Returns false, with a word to the player, if the move is refused. The page only offers moves that
// are allowed, so that takes another tab getting in first.
pub fn play(move: Move) -> ignorable Bool {
  @saved.change(it => it.play(move)) catch _ {
    toasts.show("The boot has changed, so that can't be done now.", kind: :warning)
    return false
  }

  true
}
