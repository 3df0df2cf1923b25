// The matchmaker's list of pairs. A mouse's card shows the part of it that has that mouse.
import icons { Icon }
import ./boot { nest_count }
import ./couple { Couple, couple_name }
import ./game
import ./matchmaker { Match }
import ./prospects { MatchAmount }

const short_list = 6

pub view Ranking(matches: [Match], on.pair_up) {
  var shows_all = false

  if game.boot.nests.size == nest_count {
    <p class="hint">"Every nest is taken. Part a pair to make another match."</p>
  } else if matches.is_empty() {
    <p class="hint">
      "There’s no one to suggest. A match needs a single doe and a single buck who aren’t siblings, and neither of whom descends from the other."
    </p>
  } else if game.boot.spare_crumbs() == 0 {
    <p class="hint">"There are no crumbs left. Make a litter smaller to feed another."</p>
  } else {
    <ol class="rows ranking" tabindex="-1">
      for found in matches[
        ..if @shows_all { matches.size } else { min(matches.size, short_list) }
      ] {
        <li>
          <Couple pair={found.pair}>
            <MatchAmount nests={matchmaker.nests_with(game.boot, found.pair)}/>
          </Couple>
          if found.gold_number > 0 {
            <span
              class="gold"
              data-tip="Each of these patches has one of the two as its last carrier."
            >
              "{found.gold_number}"
            </span>
          }
          <button
            class="small"
            aria-label="Match {couple_name(found.pair)}"
            on.click={
              if matchmaker.nests_with(game.boot, found.pair) is some(nests)
                  and game.play(:plan(nests)) {
                on.pair_up()
              }
            }
          >
            <Icon name={icons.heart}/>"Match"
          </button>
        </li>
      }
    </ol>
    if matches.size > short_list {
      <button class="link" on.click={@shows_all = not @shows_all}>
        if @shows_all { "Show fewer" } else { "Show all {matches.size} pairs" }
      </button>
    }
  }
}
