// The warning that comes before a last carrier leaves.
import widgets/dialog
import ./figures { Face, PatchList, name_of }
import ./game { Farewell }
import ./wording

pub view Warning(farewell: Farewell) {
  live carriers = farewell.leavers.filter(id => {
    farewell.patches.any(patch => game.boot.pedigree.carries(id, patch))
  })

  live is_one = @carriers.size == 1

  <dialog.AlertDialog
    class="farewell"
    aria-labelledby="warning"
    on.close={game.answer_warning(false)}
  >
    <div class="leavers">
      for id in @carriers { <Face id={id}/> }
    </div>
    <h2 id="warning">
      "{wording.list(@carriers.map(id => name_of(id)))} "
      if @is_one { "is the last carrier" } else { "are the last carriers" }
      " of {wording.patches(farewell.patches.size)}"
    </h2>
    <p>
      "No mouse who’s staying has what’s listed here. Once this generation ends, it’s gone from the quilt for good."
    </p>
    <PatchList patches={farewell.patches}>
      view note(family) {
        if farewell.patches.count(patch => patch.family == family)
            == game.patchwork.patches_kept_of(family) {
          <strong class="danger">" That’s all that is left of the family."</strong>
        }
      }
    </PatchList>
    <footer>
      <button autofocus on.click={game.answer_warning(false)}>"Not yet"</button>
      <button class="danger" on.click={game.answer_warning(true)}>"Say goodbye"</button>
    </footer>
  </dialog.AlertDialog>
}
