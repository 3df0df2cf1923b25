// The card for the mouse that's been picked, which shows where its ribbon came from.
import icons { Icon }
import ./autumn { MoveButton, SupperButton }
import ./boot { Resident }
import ./figures { Face, PatchList, Strands, name_of, stretch_x }
import ./game
import ./pedigree { Id }
import ./ribbon { Strand, position_label, stretch_count }
import ./spring { Ranking }
import ./wording

pub view Card(resident: Resident) {
  live id = resident.id
  live mouse = game.boot.mouse(@id)
  live treasures = game.boot.at_stake([@id])

  <article class="mouse-card" aria-labelledby="picked">
    <header>
      <Face id={@id}/>
      <div class="words">
        <h3 id="picked" tabindex="-1">{@mouse.name}</h3>
        <small>
          if @mouse.parents is none { "Founder" } else { "Generation {@mouse.born}" }
          " · {wording.outlook(game.boot, resident)}"
        </small>
      </div>
      if game.boot.is_packing(resident) {
        <SupperButton resident={resident}/>
      } else if game.boot.season == :autumn {
        <MoveButton resident={resident}/>
      }
      <button class="icon ghost" aria-label="Close the card" on.click={game.put_down()}>
        <Icon name={icons.x}/>
      </button>
    </header>
    <div class="inheritance">
      if @mouse.parents is some(pair) {
        <Parent id={pair.mother} role="mother" gift={@mouse.ribbon.from_mother}/>
      }
      <span class="own">{@mouse.name}</span>
      <Strands ribbon={@mouse.ribbon} marked={@treasures}/>
      if @mouse.parents is some(pair) {
        <Parent id={pair.father} role="father" gift={@mouse.ribbon.from_father}/>
      }
      <span></span>
      <Ruler/>
    </div>
    <section aria-label="Last carrier of">
      if @treasures.is_empty() {
        <p class="hint">"Everything in this ribbon is also carried by another mouse."</p>
      } else {
        <h3>"Last carrier of {wording.patches(@treasures.size)}"</h3>
        <PatchList patches={@treasures}/>
      }
    </section>
    if game.boot.season == :spring { <Partners id={@id}/> }
  </article>
}

// A parent's ribbon, faded except where it matches the strand that was handed down.
view Parent(id: Id, role: Str, gift: Strand) {
  <span class="parent">{name_of(id)}<small>{role}</small></span>
  <div class="gift" data-role={role}>
    <Strands ribbon={game.boot.mouse(id).ribbon} gift={gift}/>
  </div>
}

view Ruler() {
  <svg class="ruler" viewBox="0 0 194 7" aria-hidden="true">
    for position in 0..stretch_count {
      <text x={stretch_x(position) + 5} y="5.5">{position_label(position)}</text>
    }
  </svg>
}

view Partners(id: Id) {
  <section aria-label="Partners">
    if game.boot.partner_of(id) is some(partner) {
      <p class="hint">"{name_of(id)} has a nest with {name_of(partner)} this spring."</p>
    } else {
      <h3>"Partners " <small>"least related first"</small></h3>
      <Ranking
        matches={game.ranking.filter(found => found.pair.has(id))}
        on.pair_up={game.put_down()}
      />
    }
  </section>
}
