// The game that's being played, which is saved in the browser after every move.
import storage
import widgets/dialog
import widgets/toasts
import ./boot { Move }
import ./family { Family }
import ./farewell { Farewell }
import ./forecast as forecasts
import ./matchmaker
import ./pedigree { Id }
import ./playthrough { Playthrough }
import ./quilt as quilts

const seed_count = 1_000_000_000

var first_seed = Random.below(seed_count)
live saved = storage.slot("boot", Playthrough(@first_seed), on.outside_change: forget_choices())

pub live boot = @saved.value.boot
pub live quilt = quilts.of(@boot)
pub live ranking = matchmaker.ranking(@boot)
pub live forecast = forecasts.of(@boot)
pub live outcome = forecasts.outcome(try @saved.value.last_spring(), @boot)
pub live can_undo = @saved.value.can_undo()
pub live is_save_unreadable = @saved.is_unreadable

// The farewell that the player is being warned about.
pub var warning: Farewell? = none

var picked_id: Id? = none

// The mouse whose card is open, for as long as it lives in the boot.
pub live picked = @boot.resident(try @picked_id)

pub fn pick(id: Id) {
  @picked_id = id
  Window.focus("picked")
}

pub fn put_down() {
  id = @picked_id.take() else return
  Window.focus("mouse-{id}")
}

// The family whose color is picked out in every ribbon.
pub var spotlight: Family? = none

pub fn toggle_spotlight(family: Family) {
  @spotlight = if @spotlight == family { none } else { family }
}

fn forget_choices() { (@warning, @picked_id) = (none, none) }

fn turn_season(move: Move) {
  if play(move) {
    forget_choices()
    Window.focus("season")
  }
}

pub fn welcome_litters() { turn_season(:welcome_litters) }

// Asks the player about the game as it stands. If another tab plays on while the question is open,
// a yes was about some other game, and doesn't count.
pub fn confirm(title: Str, detail: Str, accept: Str, is_destructive: Bool = false) -> Bool {
  claim if result { dialog.confirm returned true }

  asked_about = @boot
  is_sure =
    await dialog.confirm(title, detail: detail, accept: accept, is_destructive: is_destructive)
  if is_sure and @boot != asked_about {
    say_too_late()
    return false
  }

  is_sure
}

fn say_too_late() {
  toasts.show("The boot has changed, so that can’t be done now.", kind: :warning)
}

// Returns false, with a word to the player, if the move is refused. The page only offers moves that
// are allowed, so that takes another tab getting in first.
pub fn play(move: Move) -> ignorable Bool {
  @saved.change(it => it.play(move)) catch _ {
    say_too_late()
    return false
  }

  true
}

// Without a seed, it's a boot that the player hasn't seen before.
pub action ask_to_start(seed: Int? = none) {
  skip if running

  if @saved.value.has_begun() {
    title = if seed is none { "Start a new boot?" } else { "Try this boot again?" }
    detail = "These mice and their quilt will be forgotten."
    if not await confirm(title, detail, "Start again", is_destructive: true) { return }
  }

  start(seed else Random.below(seed_count))
}

pub fn start(seed: Int) {
  @saved.set(Playthrough(seed))
  forget_choices()
  @spotlight = none
  Window.focus("season")
}

pub fn undo() { @saved.change(it => it.undo()) }

pub fn move_away(leavers: [Id]) { begin_farewell(Farewell.moving_away(@boot, leavers)) }

pub fn end_generation() { begin_farewell(Farewell.retiring(@boot)) }

fn begin_farewell(farewell: Farewell) {
  if farewell.patches.is_empty() { finish_farewell(farewell) } else { @warning = farewell }
}

pub fn decline_warning() { @warning = none }

pub fn accept_warning() {
  if take_warning() is some(farewell) { finish_farewell(farewell) }
}

// This is a function of its own so that app.stet's claims can name it.
fn take_warning() -> Farewell? { @warning.take() }

fn finish_farewell(farewell: Farewell) {
  if farewell.ends_generation {
    turn_season(farewell.move())
  } else if play(farewell.move()) {
    forget_choices()
  }
}
