// The forecast, as the panel shows it.
import ./game
import ./wording

// This goes with spring's buttons, which stay in view while the nests scroll by.
pub view ForecastLine() {
  live count = game.forecast.prospects.size
  live hopeless = game.forecast.hopeless_count()

  if @count > 0 {
    <p class="forecast" role="status">
      <span>
        "Forecast: "
        <b>{wording.amount(game.forecast.total())}</b>
        " of {@count.with_noun("last chance", "last chances")} saved"
      </span>
      <small class.danger={@hopeless > 0}>
        "{@hopeless} {if @hopeless == 1 { "has" } else { "have" }} no chance"
      </small>
    </p>
  }
}
