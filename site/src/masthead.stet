// The top of the page: how far the game has come, and how each family is doing.
import icons { Icon }
import ./boot { generation_count }
import ./family { Family }
import ./game
import ./help { Help }
import ./ribbon { all_patches, stretch_count }

pub view Masthead() {
  var shows_help = false

  <header class="masthead">
    <h1>"Eleven Families in a Boot"</h1>
    <dl class="totals">
      <div>
        <dt>"Generation"</dt><dd><b>"{game.boot.generation}"</b>" of {generation_count}"</dd>
      </div>
      <div>
        <dt>"Families"</dt><dd><b>"{game.quilt.families_kept()}"</b>" of {Family.all.size}"</dd>
      </div>
      <div>
        <dt><a href="#quilt">"Patches"</a></dt>
        <dd><b>"{game.quilt.patches_kept()}"</b>" of {all_patches().size}"</dd>
      </div>
    </dl>
    <div class="tools">
      <button class="ghost" aria-label="How to play" on.click={@shows_help = true}>
        <Icon name={icons.book_open}/><span>"How to play"</span>
      </button>
      <button class="ghost" aria-label="New boot" on.click={game.ask_to_start()}>
        <Icon name={icons.rotate_ccw}/><span>"New boot"</span>
      </button>
    </div>
  </header>
  if @shows_help { <Help on.close={@shows_help = false}/> }
}

// Each family's tape has a notch for every stretch that's lost.
pub view FamilyTapes() {
  <div class="tapes" role="group" aria-label="Pick out one family's color">
    for family in Family.all {
      kept = game.quilt.patches_kept_of(family)
      <button
        class="plain tape"
        class.gone={kept == 0}
        aria-label="{family.label}: {kept} of {stretch_count} patches"
        aria-pressed={game.spotlight == family}
        on.click={game.toggle_spotlight(family)}
      >
        <span>{family.label}</span>
        <b>"{kept}"</b>
        <svg viewBox="0 0 {stretch_count} 1" preserveAspectRatio="none" aria-hidden="true">
          for square in game.quilt.squares if square.patch.family == family and square.survives() {
            <rect x={square.patch.position} width="1" height="1" fill={family.color}/>
          }
        </svg>
      </button>
    }
  </div>
}
