// "Their last spring", which points out the patches that will retire this autumn, and who has them.
import icons { Icon }
import ./figures { Face, name_of }
import ./game
import ./last_chance { Elder }
import ./prospects { FamilyChances, PatchChances }
import ./wording

pub view TheirLastSpring() {
  live count = game.forecast.prospects.size
  live families = game.forecast.families.map(odds => "{odds.family.label}")

  if @count > 0 {
    <section class="last-chances" aria-label="Last chances">
      <h3>"Their last spring"</h3>
      <p class="hint">
        if @count == 1 { "1 patch is on its" } else { "{@count} patches are on their" }
        " last chance, with no carrier staying past this autumn."
      </p>
      if not @families.is_empty() {
        <p>
          <strong class="danger">
            "That includes all that is left of the {wording.list(@families)} "
            if @families.size == 1 { "family." } else { "families." }
          </strong>
        </p>
        <FamilyChances/>
      }
      <div class="elders">
        for elder in game.forecast.elders { <ElderButton elder={elder}/> }
      </div>
      <PatchChances/>
    </section>
  }
}

view ElderButton(elder: Elder) {
  live id = elder.id

  <button class="small" aria-label={spoken(elder)} on.click={game.pick(@id)}>
    <Face id={@id}/>{name_of(@id)}
    if not elder.gold_patches.is_empty() { <span class="gold">"{elder.gold_patches.size}"</span> }
    if not elder.shared_patches.is_empty() {
      <span class="shared">"{elder.shared_patches.size} shared"</span>
    }
    if game.boot.is_matched(@id) { <Icon name={icons.heart} class="matched"/> }
  </button>
}

// All that the mouse's button shows, for a screen reader.
fn spoken(elder: Elder) -> Text {
  var parts: List<Text> = ["Last spring for {name_of(elder.id)}"]
  if not elder.gold_patches.is_empty() {
    parts.push("last carrier of {wording.patches(elder.gold_patches.size)}")
  }

  if not elder.shared_patches.is_empty() { parts.push("{elder.shared_patches.size} shared") }
  if game.boot.is_matched(elder.id) { parts.push("has a nest") }
  parts.join(", ")
}
