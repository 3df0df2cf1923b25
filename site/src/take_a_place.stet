// "Take a place", which lists the nests that a single mouse could join, on its card.
import ./couple { Couple }
import ./figures { name_of }
import ./game
import ./pedigree { Id }
import ./places
import ./prospects { PlaceAmount }

pub view TakeAPlace(id: Id, on.pair_up) {
  live offered = places.open_to(game.boot, id)

  if not @offered.is_empty() {
    <section class="places" aria-label="Take a place">
      <h3>"Take a place " <small>"least related first"</small></h3>
      <ol class="rows">
        for place in @offered {
          <li>
            <Couple pair={place.nest().pair} has_cheese={place.nest().has_cheese}>
              <PlaceAmount nests={place.nests}/>
            </Couple>
            <button class="small" on.click={if game.play(:plan(place.nests)) { on.pair_up() }}>
              "Take {name_of(place.steps_out)}’s place"
            </button>
          </li>
        }
      </ol>
    </section>
  }
}
