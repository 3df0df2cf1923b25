import test_tabs { BrowserTab, css }
import ./helpers { her_moves, open_game, sixth_spring, two_quiet_years }

with test_tabs

fn forecast_on(tab: BrowserTab) -> Text { tab.texts(css(".forecast > *")).join(", ") }

test "the forecast follows the nests, and cheese doesn't change it" {
  tab = sixth_spring()
  expect forecast_on(tab) == "Forecast: 0.0 of 27 last chances saved, 27 have no chance"
  tab.click("Match for me")
  expect forecast_on(tab) == "Forecast: 14.3 of 27 last chances saved, 8 have no chance"
  expect tab.texts(css(".pantry strong")) == ["3 crumbs"]
  tab.click("Cheese for Sorrel & Perkin")
  expect forecast_on(tab) == "Forecast: 14.3 of 27 last chances saved, 8 have no chance"
  expect tab.texts(css(".pantry strong")) == ["1 crumb"]
}

test "a spring with no last chances has no forecast" {
  tab = open_game(1, two_quiet_years[..each(0, 2)])
  tab.click("Match for me")
  expect tab.count(css(".nest")) == 4 and tab.count(css(".forecast")) == 0
}

test "the forecast is the same whatever the luck to come" {
  tab = open_game(each(1, 2, 3), two_quiet_years)
  tab.click("Match Poppy & Rowan")
  expect forecast_on(tab) == "Forecast: 36.0 of 198 last chances saved, 162 have no chance"
}

fn is_forecast_in_view(tab: BrowserTab, height: Int) -> Bool {
  box = tab.bounding_box(css(".forecast"))
  box.y >= 0.0 and box.y + box.height <= F64(height)
}

test "the forecast stays in view while nests change, on a phone or in a low window" {
  set_time_limit(2m)
  (width, height) = each((320, 568), (390, 800), (1280, 450), (1280, 800))
  tab = sixth_spring()
  tab.resize(width, height)
  for button in ["Match Nettle & Fitz", "More pups for Nettle & Fitz", "Match for me"] {
    tab.click(button)
    expect is_forecast_in_view(tab, height)
  }

  tab.click("Fewer pups for Sorrel & Perkin")
  expect is_forecast_in_view(tab, height)
  tab.click("Last spring for Bea")
  expect is_forecast_in_view(tab, height)
}
