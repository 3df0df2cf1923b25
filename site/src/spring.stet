// Spring's panel, where matches are made and food is shared out.
import icons { Icon }
import ./family { Family }
import ./food
import ./game
import ./help { Welcome }
import ./matchmaker
import ./nests { Nests }
import ./panel { SeasonHeading }
import ./prospects { ForecastLine }
import ./ranking { Ranking }
import ./their_last_spring { TheirLastSpring }
import ./wording

pub view Spring(children: view()) {
  live pups = game.boot.nests.sum(nest => nest.pups)
  live can_match =
    game.ranking.any(found => matchmaker.nests_with(game.boot, found.pair) is not none)

  <SeasonHeading season="Spring"/>
  <div class="panel-body">children()</div>
  <footer class="panel-foot">
    <ForecastLine/>
    <button
      disabled={not @can_match}
      on.click={game.play(:plan(matchmaker.suggested_nests(game.boot)))}
    >
      <Icon name={icons.sparkles}/>"Match for me"
    </button>
    <button class={if @pups > 0 { "primary" } else { "ghost" }} on.click={welcome_litters()}>
      if @pups > 0 { "Welcome {@pups.with_noun("pup", "pups")}" } else { "Skip this spring" }
      <Icon name={icons.arrow_right}/>
    </button>
  </footer>
}

action welcome_litters() {
  skip if running

  hopeless = game.forecast.hopeless_families()
  if not hopeless.is_empty() {
    if not await confirm_no_chance(hopeless) { return }
  } else if game.boot.nests.is_empty() and not game.ranking.is_empty() {
    detail = "You haven’t made any matches, and everyone will still grow older."
    if not await game.confirm("A spring with no pups?", detail, "Skip it") { return }
  }

  game.welcome_litters()
}

fn confirm_no_chance(families: [Family]) -> Bool {
  names = wording.list(families.map(family => "{family.label}"))
  noun = if families.size == 1 { "family" } else { "families" }
  crumbs = game.boot.spare_crumbs().with_noun("crumb", "crumbs")
  await game.confirm(
    "Leave {families.size} {noun} with no chance?",
    "All that is left of the {names} {noun} retires this autumn, and no pup will get any of it. You’ll have {crumbs} left for suppers, which cost {food.supper_cost} each.",
    if game.boot.nests.is_empty() { "Skip it" } else { "Welcome the pups" },
  )
}

pub view Matchmaking() {
  if game.boot.generation == 1 and game.boot.nests.is_empty() { <Welcome/> }
  <Nests/>
  <TheirLastSpring/>
  <section aria-label="The matchmaker's list">
    <h3>"The matchmaker’s list " <small>"least related first"</small></h3>
    <Ranking matches={game.ranking}/>
  </section>
}
