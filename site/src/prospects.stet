// The forecast, as spring's panel shows it.
import ./figures { PatchList, Swatch }
import ./food { Nest }
import ./game
import ./wording

// This goes with spring's buttons, which stay in view while the nests scroll by.
pub view ForecastLine() {
  live count = game.forecast.prospects.size
  live hopeless = game.forecast.hopeless_count()

  if @count > 0 {
    <p class="forecast" role="status">
      <span>
        "Forecast: "
        <b>{wording.amount(game.forecast.total())}</b>
        " of {@count.with_noun("last chance", "last chances")} saved"
      </span>
      <small class.danger={@hopeless > 0}>
        "{@hopeless} {if @hopeless == 1 { "has" } else { "have" }} no chance"
      </small>
    </p>
  }
}

pub view FamilyChances() {
  <div class="family-chances">
    <h4>"Chance of living on"</h4>
    <ul>
      for odds in game.forecast.families {
        <li>
          <Swatch family={odds.family}/>
          " {odds.family.label} "
          <b class.danger={odds.is_hopeless()}>{wording.percent(odds.chance())}</b>
        </li>
      }
    </ul>
  </div>
}

// Chances that read the same are one group, so that there's only one "over 99%".
pub view PatchChances() {
  live groups = game.forecast.prospects
    .sorted_by(prospect => prospect.chance)
    .group_by(prospect => wording.chance(prospect.chance))

  <details class="patch-chances">
    <summary>"Each patch’s chance"</summary>
    for chance, group in @groups key chance {
      <h4>"{chance} " <small>{wording.patches(group.size)}</small></h4>
      <PatchList
        patches={group.map(prospect => prospect.patch).sorted_by(patch => patch.position)}
      />
    }
  </details>
}

// What a nest adds, given the plan without it, and the plan with another pup if it can have one.
pub view NestAmounts(without: [Nest], with_another: List<Nest>?) {
  live adds = -game.forecast.rise_with(game.boot, without)
  live another_adds = rise_with(with_another)

  // Another pup can only add to patches that the nest already gives a chance.
  if @adds > 0 {
    <p class="amounts">
      <span>"Adds " <b>{wording.amount(@adds)}</b> " to the forecast"</span>
      if @another_adds > 0 {
        <span>"Another pup would add " <b>{wording.amount(@another_adds)}</b></span>
      }
    </p>
  }
}

// What a match would add, given the plan that its button would make.
pub view MatchAmount(nests: List<Nest>?) {
  live adds = rise_with(nests)

  if @adds > 0 {
    <p class="amounts">
      <span>"Would add " <b>{wording.amount(@adds)}</b> " to the forecast"</span>
    </p>
  }
}

// How far the forecast would move, given the plan that a place's button would make.
pub view PlaceAmount(nests: [Nest]) {
  live rise = game.forecast.rise_with(game.boot, nests)

  if @rise != 0 {
    <p class="amounts">
      <span class.danger={@rise < 0}>
        "The forecast would {if @rise > 0 { "rise" } else { "fall" }} by "
        <b>{wording.amount(@rise.abs())}</b>
      </span>
    </p>
  }
}

// A plan that can't be made adds nothing.
fn rise_with(nests: List<Nest>?) -> Int {
  if nests is some(plan) { game.forecast.rise_with(game.boot, plan) } else { 0 }
}
