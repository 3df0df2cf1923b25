// The warning that comes before a last carrier leaves.
import widgets/dialog
import ./farewell { Farewell, Retiree }
import ./figures { Face, PatchList, name_of }
import ./food
import ./game
import ./wording

pub view Warning(farewell: Farewell) {
  live is_one = farewell.carriers.size == 1
  live offers = farewell.retirees.filter(retiree => retiree.can_have_supper)

  <dialog.AlertDialog class="farewell" aria-labelledby="warning" on.close={game.decline_warning()}>
    <div class="leavers">
      for id in farewell.carriers { <Face id={id}/> }
    </div>
    // The focus starts here, since on a button it would scroll a long warning past its names.
    <h2 id="warning" tabindex="-1" autofocus>
      "{wording.list(farewell.carriers.map(id => name_of(id)))} "
      if @is_one { "is the last carrier" } else { "are the last carriers" }
      " of {wording.patches(farewell.patches.size)}"
    </h2>
    <p>
      "No mouse who’s staying has what’s listed here. Once this generation ends, "
      if @offers.is_empty() {
        "it’s gone from the quilt for good."
      } else {
        "whatever a supper hasn’t kept is lost."
      }
    </p>
    <PatchList patches={farewell.patches}>
      view note(family) {
        if farewell.dying_out.has(family) {
          <strong class="danger">" That’s all that is left of the family."</strong>
        }
      }
    </PatchList>
    // The title has already named the mice who retire as a generation ends.
    if not farewell.ends_generation {
      for retiree in farewell.retirees {
        <p>
          "{name_of(retiree.id)} has "
          if farewell.patches.size == 1 { "it" } else { "{retiree.patch_count} of them" }
          " too, but is retiring."
        </p>
      }
    }
    if not @offers.is_empty() { <Suppers offers={@offers}/> }
    <footer>
      <button on.click={game.decline_warning()}>"Not yet"</button>
      <button class="danger" on.click={game.accept_warning()}>"Say goodbye"</button>
    </footer>
  </dialog.AlertDialog>
}

view Suppers(offers: [Retiree]) {
  <div class="suppers">
    for offer in offers {
      <p>
        "A supper for "
        <b>{name_of(offer.id)}</b>
        " would keep {wording.patches(offer.patch_count)}."
      </p>
    }
    <p class="terms">
      "A supper costs {food.supper_cost} crumbs, and you have {game.boot.pantry}. "
      "A mouse who’s served one needs a bed. Choose “Not yet” to go back and serve it."
    </p>
  </div>
}
