import test_tabs { BrowserTab, css }
import ./boot { Move }
import ./food { Nest }
import ./games {
  boot_after, burdock, careless_moves, clover, fern, nest_of, poppy, primrose, quiet_year, rowan,
  teasel, two_quiet_years, violet, yew,
}
import ./helpers {
  family_chances_on, forecast_on, is_forecast_in_view, make_match, neglected_spring, open_game,
  pick_elder, sixth_spring,
}
import ./matchmaker
import ./plain { plain_amount, plain_forecast }
import ./ribbon { all_patches }

with test_tabs

test "the forecast follows the nests, and cheese doesn't change it" {
  tab = sixth_spring()
  expect forecast_on(tab) == "Forecast: 0.0 of 27 last chances saved, 27 have no chance"
  tab.click("Match for me")
  expect forecast_on(tab) == "Forecast: 14.3 of 27 last chances saved, 8 have no chance"
  expect tab.texts(css(".pantry strong")) == ["3 crumbs"]
  tab.click("Cheese for Sorrel & Perkin")
  expect forecast_on(tab) == "Forecast: 14.3 of 27 last chances saved, 8 have no chance"
  expect tab.texts(css(".pantry strong")) == ["1 crumb"]
}

test "a spring with no last chances has no forecast" {
  tab = open_game(1, each([], quiet_year))
  tab.click("Match for me")
  expect tab.count(css(".nest")) == 4 and tab.count(css(".forecast, .amounts, .patch-chances")) == 0
}

test "the forecast is the same whatever the luck to come" {
  tab = open_game(each(1, 2, 3), two_quiet_years)
  tab.click("Match Poppy & Rowan")
  expect forecast_on(tab) == "Forecast: 36.0 of 198 last chances saved, 162 have no chance"
}

test "the forecast stays in view while nests change, on a phone or in a low window" {
  set_time_limit(2m)
  (width, height) = each((320, 568), (390, 800), (1280, 450), (1280, 800))
  tab = sixth_spring()
  tab.resize(width, height)
  for button in ["Match Nettle & Fitz", "More pups for Nettle & Fitz", "Match for me"] {
    tab.click(button)
    expect is_forecast_in_view(tab, height)
  }

  tab.click("Fewer pups for Sorrel & Perkin")
  expect is_forecast_in_view(tab, height)
  pick_elder(tab, "Bea")
  expect is_forecast_in_view(tab, height)
}

// The amounts in the row of a nest or of a pair, which has to be there.
fn amounts_of(tab: BrowserTab, verb: Str, couple: Str) -> List<Text> {
  row = "li:has([aria-label='{verb} {couple}'])"
  expect tab.count(css(row)) == 1
  tab.texts(css("{row} .amounts span"))
}

fn nest_amounts(tab: BrowserTab, couple: Str) -> List<Text> { amounts_of(tab, "Part", couple) }

fn pair_amounts(tab: BrowserTab, couple: Str) -> List<Text> { amounts_of(tab, "Match", couple) }

test "a pair shows what it would add, on the list and on a card, unless that's nothing" {
  tab = sixth_spring()
  expect pair_amounts(tab, "Nettle & Fitz") == ["Would add 14.3 to the forecast"]
  expect pair_amounts(tab, "Tilly & Jem") == []
  pick_elder(tab, "Bea")
  expect pair_amounts(tab, "Bea & Monty") == ["Would add 12.0 to the forecast"]
}

test "of the matchmaker's four nests only one adds anything, with cheese or without" {
  tab = sixth_spring()
  tab.click("Match for me")
  if each(false, true) { tab.click("Cheese for Sorrel & Perkin") }
  expect nest_amounts(tab, "Nettle & Fitz")
    == ["Adds 14.3 to the forecast", "Another pup would add 2.4"]
  expect tab.count(css(".nest")) == 4 and tab.count(css(".amounts")) == 1
}

test "two nests that could save the same patches each add less" {
  tab = sixth_spring()
  make_match(tab, "Nettle & Fitz", 2)
  pick_elder(tab, "Bea")
  expect pair_amounts(tab, "Bea & Monty") == ["Would add 7.5 to the forecast"]
  tab.click("Match Bea & Monty")
  expect forecast_on(tab) == "Forecast: 21.8 of 27 last chances saved, 0 have no chance"
  expect nest_amounts(tab, "Nettle & Fitz")
    == ["Adds 9.8 to the forecast", "Another pup would add 1.6"]
  expect nest_amounts(tab, "Bea & Monty")
    == ["Adds 7.5 to the forecast", "Another pup would add 1.3"]

  for _ in 0..2 {
    tab.click("More pups for Nettle & Fitz")
    tab.click("More pups for Bea & Monty")
  }

  expect forecast_on(tab) == "Forecast: 25.8 of 27 last chances saved, 0 have no chance"
  expect tab.texts(css(".nest .amounts"))
    == ["Adds 10.8 to the forecast", "Adds 8.0 to the forecast"]
}

test "with one crumb left a match adds what one pup would, and with none no pup is offered" {
  tab = sixth_spring()
  make_match(tab, "Nettle & Fitz", 4)
  make_match(tab, "Tilly & Jem", 4)
  make_match(tab, "Sorrel & Perkin", 2)
  expect tab.texts(css(".pantry strong")) == ["1 crumb"]
  pick_elder(tab, "Bea")
  expect pair_amounts(tab, "Bea & Monty") == ["Would add 4.3 to the forecast"]
  tab.click("Match Bea & Monty")
  expect tab.texts(css(".nest output")).last() == "1 pup"
  expect nest_amounts(tab, "Bea & Monty") == ["Adds 4.3 to the forecast"]
}

test "a nest whose patches are certain offers nothing for another pup" {
  tab = open_game(1, two_quiet_years)
  tab.click("Match Poppy & Rowan")
  expect tab.is_enabled("More pups for Poppy & Rowan")
  expect nest_amounts(tab, "Poppy & Rowan") == ["Adds 36.0 to the forecast"]
}

fn groups_on(tab: BrowserTab) -> List<Text> { tab.texts(css(".patch-chances h4")) }

test "the last chances can be listed by chance, lowest first" {
  tab = sixth_spring()
  expect not tab.is_visible("0% 27 patches")
  tab.click("Each patch’s chance")
  expect tab.is_visible("0% 27 patches")
  tab.click("Match for me")
  expect groups_on(tab) == ["0% 8 patches", "75% 19 patches"]
  expect tab.texts(css(".patch-chances ul:first-of-type li"))
    == ["Primrose A1, B4, B5, B6, C1, C2, C3", "Yew B1"]
}

test "the patches that two nests could save are listed after the rest" {
  tab = sixth_spring()
  make_match(tab, "Nettle & Fitz", 2)
  make_match(tab, "Bea & Monty", 2)
  tab.click("Each patch’s chance")
  expect groups_on(tab) == ["75% 19 patches", "94% 8 patches"]
  expect tab.texts(css(".patch-chances ul:last-of-type li"))
    == ["Poppy C6", "Primrose A2, A3, A4, B3, C4, C5, C6"]
}

fn chance_in_story(tab: BrowserTab, patch: Str) -> List<Text> {
  tab.click(css("[data-patch='{patch}']"))
  expect tab.texts(css(".story h3")) == [patch]
  tab.texts(css(".story .chance b"))
}

test "a last-chance patch's story gives its chance, in that spring's quilt alone" {
  set_time_limit(2m)
  tab = sixth_spring()
  expect chance_in_story(tab, "Yew B1") == ["0%"]
  make_match(tab, "Nettle & Fitz", 4)
  make_match(tab, "Bea & Monty", 4)
  expect tab.texts(css(".story .chance"))
    == ["It’s on its last chance. The chance that a pup gets it this spring is 94%."]
  expect chance_in_story(tab, "Violet A1") == []
  expect chance_in_story(tab, "Primrose A2") == ["over 99%"]

  tab.type("Look back", "5")
  expect chance_in_story(tab, "Yew B1") == []
  tab.type("Look back", "6")
  expect chance_in_story(tab, "Yew B1") == ["94%"]
  tab.click("Welcome 8 pups")
  expect chance_in_story(tab, "Yew B1") == []
}

test "a family's chance allows for neighboring stretches traveling together" {
  tab = neglected_spring()
  make_match(tab, "Nettle & Wilf", 1)
  expect forecast_on(tab) == "Forecast: 36.0 of 106 last chances saved, 34 have no chance"
  tab.click("Each patch’s chance")
  expect groups_on(tab)[1].starts_with("50% ")
  expect tab.texts(css(".patch-chances li")).filter(line => line.starts_with("Bluebell"))
    == ["Bluebell A1, A2, B1"]
  expect tab.texts(css(".patch-chances ul:nth-of-type(2) li")).has("Bluebell A1, A2, B1")
  expect family_chances_on(tab) == [
    "Poppy 99%", "Rowan 93%", "Primrose 90%", "Fern 98%", "Yew 99%", "Teasel 97%", "Bluebell 79%",
    "Sloe over 99%",
  ]
}

test "two founders' families are certain to live on in their pups, and the other nine can't" {
  tab = open_game(1, two_quiet_years)
  tab.click("Match Poppy & Rowan")
  expect family_chances_on(tab)[..2] == ["Poppy 100%", "Rowan 100%"]
  expect tab.texts(css(".family-chances b"))[2..] == List.filled(9, "0%")
}

test "in every spring of a careless game, each amount is what a plain version works out" {
  set_time_limit(5m)
  moves = careless_moves(2)
  var shown = 0
  for at, move in moves {
    // With the last nest parted, there's room for another match.
    :plan(planned) = move else continue
    nests = planned[..max(planned.size - 1, 0)]
    so_far = moves[..at] + [Move.plan(nests)]
    boot = boot_after(2, so_far)
    now = plain_forecast(boot, nests)
    var expected = List<Text>()
    for nest in nests {
      others = nests.filter(other => other != nest)
      expected += plain_amount(now - plain_forecast(boot, others))
      if nest.pups < 4 and boot.spare_crumbs() > 0 {
        larger = Nest { ..nest, pups: nest.pups + 1 }
        expected += plain_amount(plain_forecast(boot, others + [larger]) - now)
      }
    }

    for found in matchmaker.ranking(boot) {
      if boot.spare_crumbs() == 0 { break }
      nest = Nest { pair: found.pair, pups: min(boot.spare_crumbs(), 2), has_cheese: false }
      expected += plain_amount(plain_forecast(boot, nests + [nest]) - now)
    }

    tab = open_game(2, so_far)
    if tab.count(css(".ranking + button")) > 0 { tab.click(css(".ranking + button")) }
    expect tab.texts(css(".amounts b")) == expected
    expect tab.texts(css(".forecast b")).filter(total => total != "0.0") == plain_amount(now)
    shown += expected.size
    tab.close()
  }

  expect shown > 100
}

// Litters of four, three and one grow old together, and then have all the pups that the nests can
// hold. So their founders' patches get sixteen, twelve and four tosses of a coin.
fn fullest_spring() -> List<Move> {
  var moves: List<Move> = [
    :plan([nest_of(poppy, rowan, 4), nest_of(primrose, yew, 3), nest_of(fern, teasel, 1)]),
    :welcome_litters,
    :move_away([violet, clover, burdock], all_patches()),
    :end_generation([]),
  ]

  moves += quiet_year + [:welcome_litters, :end_generation(all_patches())]
  nests = matchmaker.suggested_nests(boot_after(1, moves))
  moves + [Move.plan(nests.map(nest => Nest { ..nest, pups: 4 }))]
}

test "with sixteen pups, near certainties are one group, tiny amounts show, and it fits a phone" {
  set_time_limit(2m)
  tab = open_game(1, fullest_spring())
  tab.resize(320, 600)
  tab.click("Each patch’s chance")
  expect tab.is_visible("Welcome 16 pups") and not tab.overflows_horizontally(css("html"))
  expect groups_on(tab) == ["94% 36 patches", "over 99% 72 patches"]
  expect tab.texts(css(".family-chances b")) == List.filled(6, "over 99%")
  tab.click("Fewer pups for Wren & Otto")
  expect nest_amounts(tab, "Wren & Otto")
    == ["Adds 0.1 to the forecast", "Another pup would add under 0.1"]
}
