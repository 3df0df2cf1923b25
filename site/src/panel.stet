// The frame of the panel beside the boot, which spring and autumn share.
import icons { Icon }
import ./boot { generation_count }
import ./food
import ./game

// The focus comes here when the season turns, since the button that had it has gone.
pub view SeasonHeading(season: Str) {
  <header class="panel-top">
    <h2 id="season" tabindex="-1">"{season} of generation {game.boot.generation}"</h2>
    <Pantry/>
  </header>
}

view Pantry() {
  live next = food.harvest_in(game.boot.seed, game.boot.generation + 1)

  <p class="pantry" data-tip="Crumbs that you don't use will keep.">
    <strong>
      <Icon name={icons.cookie}/>{game.boot.spare_crumbs().with_noun("crumb", "crumbs")}
    </strong>
    if game.boot.generation < generation_count {
      <small>"Next spring: {@next.label}, +{@next.crumbs}"</small>
    }
  </p>
}
