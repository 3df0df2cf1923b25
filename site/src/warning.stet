// The warning that comes before a last carrier leaves.
import widgets/dialog
import ./farewell { Farewell }
import ./figures { Face, PatchList, name_of }
import ./game
import ./wording

pub view Warning(farewell: Farewell) {
  live is_one = farewell.carriers.size == 1

  <dialog.AlertDialog class="farewell" aria-labelledby="warning" on.close={game.decline_warning()}>
    <div class="leavers">
      for id in farewell.carriers { <Face id={id}/> }
    </div>
    // The focus starts here, since on a button it would scroll a long warning past its names.
    <h2 id="warning" tabindex="-1" autofocus>
      "{wording.list(farewell.carriers.map(id => name_of(id)))} "
      if @is_one { "is the last carrier" } else { "are the last carriers" }
      " of {wording.patches(farewell.patches.size)}"
    </h2>
    <p>
      "No mouse who’s staying has what’s listed here. Once this generation ends, it’s gone from the quilt for good."
    </p>
    <PatchList patches={farewell.patches}>
      view note(family) {
        if farewell.dying_out.has(family) {
          <strong class="danger">" That’s all that is left of the family."</strong>
        }
      }
    </PatchList>
    <footer>
      <button on.click={game.decline_warning()}>"Not yet"</button>
      <button class="danger" on.click={game.accept_warning()}>"Say goodbye"</button>
    </footer>
  </dialog.AlertDialog>
}
