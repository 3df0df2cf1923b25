// The picture of the boot, with a button for each mouse.
import icons { Icon }
import ./boot { Resident }
import ./figures { Head, Strands, fur_of }
import ./game
import ./matchmaker
import ./pedigree { Id }
import ./scenery { Scenery }
import ./seating { Seat, picture_height, picture_width }
import ./wording

pub view Scene() {
  <section class="scene" aria-label="The boot">
    <Scenery/>
    if not game.boot.retiring().is_empty() {
      <Sign top={seating.retiring_top}>"Off to the meadow"</Sign>
    }
    if game.boot.beds_short() > 0 { <Sign top={seating.waiting_top}>"No bed yet"</Sign> }
    for seat in seating.seats(game.boot) key seat.resident.id { <SeatedMouse seat={seat}/> }
  </section>
}

view Sign(top: F64, children: view()) {
  <p class="sign" style.top="{100.0 * top / picture_height}%">children()</p>
}

view SeatedMouse(seat: Seat) {
  live id = seat.resident.id
  live mouse = game.boot.mouse(@id)
  live gold_patches = game.boot.gold_patches(@id)
  live is_picked = game.picked?.id == @id
  live suitor = suitor_except(@id)
  live offer = matchmaker.kinship_if_paired(game.boot, try @suitor, @id)

  <button
    class="plain mouse {seat.area.name}"
    class.unsuitable={@suitor is not none and @offer is none}
    id="mouse-{@id}"
    aria-label={@mouse.name}
    aria-pressed={@is_picked}
    data-tip={summary(seat.resident, @gold_patches.size)}
    on.click={if @is_picked { game.put_down() } else { game.pick(@id) }}
    style.left="{100.0 * seat.spot.x / picture_width}%"
    style.top="{100.0 * seat.spot.y / picture_height}%"
    style.width="{100.0 * seating.bed_width * seat.spot.scale / picture_width}%"
  >
    <Body seat={seat}/>
    <span class="blanket"><Strands ribbon={@mouse.ribbon} marked={@gold_patches}/></span>
    <span class="name">{@mouse.name}</span>
    if not @gold_patches.is_empty() { <span class="gold-badge">"{@gold_patches.size}"</span> }
    <span class="corner">
      if @offer is some(kinship) { <span class="offer">{wording.kinship(kinship)}</span> }
      if game.boot.is_matched(@id) { <Icon class="heart" name={icons.heart}/> }
    </span>
  </button>
}

// The picked mouse, if it's looking for a partner and isn't this one.
fn suitor_except(id: Id) -> Id? {
  picked = (try game.picked).id
  is_looking = game.boot.season == :spring and not game.boot.is_matched(picked)
  if is_looking and picked != id { picked } else { none }
}

fn summary(resident: Resident, gold_number: Int) -> Text {
  outlook = "A {wording.outlook(game.boot, resident)}."
  if gold_number == 0 {
    outlook
  } else {
    "{outlook} Last carrier of {wording.patches(gold_number)}."
  }
}

// A mouse wears spectacles in its last generation, and shoulders a bundle when it's retiring.
view Body(seat: Seat) {
  live id = seat.resident.id
  live is_pup = game.boot.mouse(@id).born == game.boot.generation

  <svg class="body" viewBox="0 0 114 70" aria-hidden="true">
    <g transform="translate(57 70) scale({if @is_pup { 0.82 } else { 1.0 }})">
      if seat.area == :retiring {
        <path class="stick" d="M -10 -4 L -44 -40"/>
        <circle class="bundle" cx="-43" cy="-27" r="11"/>
      }
      <path class="tail" d="M 18 -2 C 40 2 46 -10 40 -18 S 42 -30 47 -28"/>
      <path class="fur" fill={fur_of(@id)} d="M -23 0 C -23 -32 23 -32 23 0 Z"/>
      <g class="nodding" style.animation-delay="{@id * -1300}ms">
        <g transform="translate(0 -35)">
          <Head id={@id}/>
          if seat.resident.last_generation <= game.boot.generation {
            <path class="spectacles" d="M -2 1 a 6 6 0 1 0 0 0.1 h 4 a 6 6 0 1 0 0 -0.1"/>
          }
        </g>
      </g>
    </g>
  </svg>
}
