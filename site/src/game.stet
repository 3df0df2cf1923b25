// The game that's being played, which is saved in the browser after every move.
import storage
import ./playthrough { Playthrough }
import ./quilt

const seed_count = 1_000_000_000

var first_seed = Random.below(seed_count)
live saved = storage.slot("boot", Playthrough(@first_seed))

pub live boot = @saved.value.boot
pub live patchwork = quilt.of(@boot)
