// The card for the mouse that's been picked, which shows where its ribbon came from.
import icons { Icon }
import ./autumn { MoveButton, SupperButton }
import ./boot { Resident }
import ./figures { Face, PatchList, Strands, name_of, stretch_x }
import ./game
import ./last_chance
import ./pedigree { Id }
import ./ranking { Ranking }
import ./ribbon { Patch, Strand, position_label, stretch_count }
import ./take_a_place { TakeAPlace }
import ./wording

pub view Card(resident: Resident) {
  live id = resident.id
  live mouse = game.boot.mouse(@id)
  live gold_patches = game.boot.gold_patches(@id)
  live shared_patches: List<Patch> =
    game.forecast.elders.first_where(elder => elder.id == @id)?.shared_patches else []

  <article class="mouse-card" aria-labelledby="picked">
    <header>
      <Face id={@id}/>
      <div class="words">
        <h3 id="picked" tabindex="-1">{@mouse.name}</h3>
        <small>
          if @mouse.parents is none { "Founder" } else { "Generation {@mouse.born}" }
          " · {wording.outlook(game.boot, resident)}"
        </small>
      </div>
      if game.boot.is_retiring(resident) {
        <SupperButton resident={resident}/>
      } else if game.boot.season == :autumn {
        <MoveButton resident={resident}/>
      }
      <button class="icon ghost" aria-label="Close the card" on.click={game.put_down()}>
        <Icon name={icons.x}/>
      </button>
    </header>
    <div class="inheritance">
      if @mouse.parents is some(pair) {
        <Parent id={pair.mother} role="mother" gift={@mouse.ribbon.from_mother}/>
      }
      <span class="own">{@mouse.name}</span>
      <Strands ribbon={@mouse.ribbon} marked={@gold_patches}/>
      if @mouse.parents is some(pair) {
        <Parent id={pair.father} role="father" gift={@mouse.ribbon.from_father}/>
      }
      <span></span>
      <Ruler/>
    </div>
    if not @gold_patches.is_empty() {
      <section aria-label="Last carrier of">
        <h3>"Last carrier of {wording.patches(@gold_patches.size)}"</h3>
        <PatchList patches={@gold_patches}/>
      </section>
    }
    if not @shared_patches.is_empty() { <Shares id={@id} patches={@shared_patches}/> }
    if @gold_patches.is_empty() and @shared_patches.is_empty() {
      <p class="hint">"Everything in this ribbon is also carried by another mouse."</p>
    }
    if game.boot.season == :spring {
      <TakeAPlace id={@id} on.pair_up={game.put_down()}/>
      <Partners id={@id}/>
    }
  </article>
}

// A parent's ribbon, faded except where it matches the strand that was handed down.
view Parent(id: Id, role: Str, gift: Strand) {
  <span class="parent">{name_of(id)}<small>{role}</small></span>
  <div class="gift" data-role={role}>
    <Strands ribbon={game.boot.mouse(id).ribbon} gift={gift}/>
  </div>
}

view Ruler() {
  <svg class="ruler" viewBox="0 0 194 7" aria-hidden="true">
    for position in 0..stretch_count {
      <text x={stretch_x(position) + 5} y="5.5">{position_label(position)}</text>
    }
  </svg>
}

// The patches that a mouse shares only with others who are retiring, grouped by who those are.
view Shares(id: Id, patches: [Patch]) {
  live groups = patches.group_by(patch => last_chance.sharers(game.boot, id, patch))

  <section class="shares" aria-label="Shared with retiring mice">
    <h3>"Last chance for {patches.size.with_noun("shared patch", "shared patches")}"</h3>
    for others, group in @groups key others {
      <p class="hint">
        "Shared only with {wording.list(others.map(other => name_of(other)))}, who also "
        if others.size == 1 { "retires" } else { "retire" }
        " this autumn:"
      </p>
      <PatchList patches={group}/>
    }
  </section>
}

view Partners(id: Id) {
  <section aria-label="Partners">
    if game.boot.partner_of(id) is some(partner) {
      <p class="hint">"{name_of(id)} has a nest with {name_of(partner)} this spring."</p>
    } else {
      <h3>"Partners " <small>"least related first"</small></h3>
      <Ranking
        matches={game.ranking.filter(found => found.pair.has(id))}
        on.pair_up={game.put_down()}
      />
    }
  </section>
}
