// This spring's nests, with the buttons that share out the food.
import icons { Icon }
import ./boot { nest_count }
import ./couple { Couple, couple_name }
import ./food { Nest }
import ./game
import ./plans
import ./prospects { NestAmounts }

pub view Nests() {
  <section aria-label="Nests">
    <h3>"Nests " <small>"{game.boot.nests.size} of {nest_count}"</small></h3>
    if game.boot.nests.is_empty() {
      <p class="hint">
        "Make up to {nest_count} matches, from the list or by picking a mouse in the boot. "
        "A gold number counts the patches that no other mouse carries, so those mice need pups."
      </p>
    }
    <ul class="rows" tabindex="-1">
      for at, nest in game.boot.nests key nest.pair { <NestRow at={at} nest={nest}/> }
    </ul>
  </section>
}

view NestRow(at: Size, nest: Nest) {
  live couple = couple_name(nest.pair)
  live fewer = plans.with_pups(game.boot, at, nest.pups - 1)
  live more = plans.with_pups(game.boot, at, nest.pups + 1)
  live parted = plans.without(game.boot, nest)
  live toggled = plans.with_cheese_toggled(game.boot, at)

  <li class="nest">
    <Couple pair={nest.pair} has_cheese={nest.has_cheese}/>
    <div class="stepper" data-tip="Each pup takes one crumb.">
      <PlanButton nests={@fewer} aria-label="Fewer pups for {@couple}">
        <Icon name={icons.minus}/>
      </PlanButton>
      <output>{nest.pups.with_noun("pup", "pups")}</output>
      <PlanButton nests={@more} aria-label="More pups for {@couple}">
        <Icon name={icons.plus}/>
      </PlanButton>
    </div>
    <PlanButton
      nests={@toggled}
      aria-label="Cheese for {@couple}"
      aria-pressed={nest.has_cheese}
      data-tip="Cheese costs {food.cheese_cost} crumbs, and halves the chance of frail pups."
    >
      <Cheese/>
    </PlanButton>
    <PlanButton nests={@parted} aria-label="Part {@couple}">
      <Icon name={icons.x}/>
    </PlanButton>
    <NestAmounts without={@parted} with_another={@more}/>
  </li>
}

view PlanButton(nests: List<Nest>?, children: view(), ...button) {
  <button
    ...
    class="icon small ghost"
    disabled={nests is none}
    on.click={if nests is some(plan) { game.play(:plan(plan)) }}
  >
    children()
  </button>
}

view Cheese() {
  <svg class="cheese" viewBox="0 0 24 24" aria-hidden="true">
    <path d="M 2 12 L 15 4 Q 21 6 22 12 V 20 H 2 Z M 2 12 H 22"/>
    <circle cx="8" cy="16" r="1.6"/>
    <circle cx="16" cy="16.5" r="1.2"/>
  </svg>
}
