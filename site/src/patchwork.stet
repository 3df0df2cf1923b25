// The quilt's part of the page, with the story of whichever patch is chosen.
import extra/zoomable { Zoomable }
import ./cloth { Cloth }
import ./figures { Face, Swatch, name_of }
import ./game
import ./pedigree { Id }
import ./quilt { Square }
import ./ribbon { Patch }
import ./wording

pub view Patchwork() {
  var chosen: Patch? = none

  <div class="patchwork">
    <Zoomable label="Zoom in on the quilt" most={4.0} class="frame">
      <Cloth quilt={game.patchwork} chosen={@chosen} on.choose={@chosen = value}/>
    </Zoomable>
    <aside class="story" aria-live="polite">
      if @chosen is some(patch) { <Story square={game.patchwork.square(patch)}/> } else { <Key/> }
    </aside>
  </div>
}

view Key() {
  <h3>"Reading the quilt"</h3>
  <p>"Each row is one founder’s ribbon, and each patch is one stretch of it."</p>
  <dl class="key">
    <dt>"A number"</dt>
    <dd>"That many mice carry it."</dd>
    <dt>"A face and a name"</dt>
    <dd>"That mouse is its last carrier."</dd>
    if game.boot.season != :over {
      <dt>"Coming loose"</dt>
      <dd>"Only retiring mice have it."</dd>
    }
    <dt>"Bare linen"</dt>
    <dd>"It’s lost. The name is the last mouse who had it."</dd>
  </dl>
  <p class="hint">"Pick a patch to see how it was handed down."</p>
}

view Story(square: Square) {
  live carriers = square.carriers()
  live names = wording.list(@carriers.map(id => name_of(id)))

  <h3><Swatch family={square.patch.family}/>" {square.patch.label()}"</h3>
  <p class="fate">
    match square.fate {
      :shared(_) => "{@names} carry it."
      :last(_) => "{@names} is its last carrier."
      :slipping(_) => "It’s about to retire to the meadow with {@names}."
      :lost(
        departure
      ) => "It was lost in generation {departure.generation}, when {@names} {if departure.is_retired { "retired" } else { "moved away" }}."
    }
  </p>
  if @carriers.last() is some(youngest) { <Line patch={square.patch} carrier={youngest}/> }
}

view Line(patch: Patch, carrier: Id) {
  live line = quilt.handed_down(game.boot.pedigree, patch, carrier)

  if @line.size > 1 {
    <h4>"How it came to {name_of(carrier)}"</h4>
    <ol class="line" style.border-color={patch.family.color}>
      for id in @line {
        born = game.boot.mouse(id).born
        <li>
          <Face id={id}/>
          <b>{name_of(id)}</b>
          <small>
            if born == 0 { "founder" } else { "generation {born}" }
          </small>
        </li>
      }
    </ol>
  }
}
