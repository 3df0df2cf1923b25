import test_tabs { BrowserTab, css, open_tab, role }
import ./games { Stop, boot_after, careless_moves, two_quiet_years }
import ./helpers {
  family_chances_on, forecast_on, is_forecast_in_view, matched_spring, open_card,
  open_careless_game, open_game, open_her_game, question_on, third_spring,
}
import ./plain { plain_amount, plain_forecast }

with test_tabs

// Each place's whole row.
fn places_on(tab: BrowserTab) -> List<Text> {
  List.filled_by(tab.count(css(".places li")), at => {
    tab.texts(css(".places li:nth-child({at + 1}) :is(strong, small, .amounts, button)")).join(", ")
  })
}

// Just the amount and the button of each place.
fn place_amounts(tab: BrowserTab) -> List<Text> { tab.texts(css(".places :is(.amounts, button)")) }

fn place_buttons(tab: BrowserTab) -> List<Text> { tab.texts(css(".places button")) }

fn places_of(names: [Str]) -> List<Text> { names.map(name => "Take {name}’s place") }

// Each nest's pair, its pups, and whether it has cheese.
fn nests_on(tab: BrowserTab) -> List<Text> {
  List.filled_by(tab.count(css(".nest")), at => {
    row = ".nest:nth-child({at + 1})"
    cheese = if tab.count(css("{row} [aria-pressed=true]")) > 0 { ", cheese" } else { "" }
    "{tab.texts(css("{row} :is(strong, output)")).join(", ")}{cheese}"
  })
}

fn crumbs_on(tab: BrowserTab) -> Text { tab.texts(css(".pantry strong")).join("") }

test "Violet takes Primrose's place in one press, with no nest or crumb to spare" {
  tab = matched_spring(1, 1)
  expect tab.count(css(".nest")) == 4 and tab.texts(css(".pantry strong")) == ["0 crumbs"]
  open_card(tab, "Violet")
  expect place_buttons(tab) == places_of(["Poppy", "Primrose", "Fern", "Bluebell"])
  expect tab.count(css(".amounts")) == 0
  tab.click("Take Primrose’s place")
  expect tab.count(css(".mouse-card, dialog")) == 0 and tab.is_focused(role(:button, "Violet"))

  if each(false, true) { tab.reload() }
  expect tab.texts(css(".nest strong"))
    == ["Poppy & Rowan", "Violet & Yew", "Fern & Teasel", "Bluebell & Sloe"]
  expect tab.texts(css(".nest output")) == List.filled(4, "2 pups")
  open_card(tab, "Primrose")
  expect place_buttons(tab) == places_of(["Poppy", "Violet", "Fern", "Bluebell"])
  open_card(tab, "Violet")
  expect tab.is_visible("Violet has a nest with Yew this spring.")
  expect tab.count(css(".places")) == 0
}

test "no card has a place to take before there's a nest, or in autumn" {
  set_time_limit(2m)
  tab = open_her_game(1, each(Stop.spring(1), :autumn(1)))
  for name in tab.texts(css(".mouse .name")) {
    open_card(tab, name)
    expect tab.texts(css("#picked")) == [name] and tab.count(css(".places")) == 0
  }
}

test "a mouse isn't offered a place beside a sibling or a parent, and then may have no list" {
  tab = third_spring()
  tab.click(css(".ranking + button"))
  tab.click("Match Poppy & Rowan")
  open_card(tab, "Bram")
  expect tab.count(css(".places")) == 0 and tab.count(css(".ranking")) == 1
  tab.press("escape")
  tab.click(css(".ranking + button"))
  for couple in ["Pip & Sloe", "Mabel & Teasel", "Fern & Yew"] { tab.click("Match {couple}") }
  open_card(tab, "Bram")
  expect tab.texts(css(".places strong")) == ["Fern & Bram", "Mabel & Bram"]
  expect place_buttons(tab) == places_of(["Yew", "Teasel"])
}

test "a nest keeps cheese that its new pair doesn't need, and it can still be taken back" {
  tab = third_spring()
  tab.click(css(".ranking + button"))
  for button in ["Match Mabel & Bram", "Cheese for Mabel & Bram"] { tab.click(button) }
  open_card(tab, "Sloe")
  tab.click("Take Bram’s place")
  expect tab.texts(css(".nest:has([aria-pressed=true]) :is(strong, small)"))
    == ["Mabel & Sloe", "Kinship 0% · 0% frail"]
  expect tab.texts(css(".pantry strong")) == ["13 crumbs"]
  tab.click("Cheese for Mabel & Sloe")
  expect tab.texts(css(".pantry strong")) == ["15 crumbs"]
}

test "a double click takes one place, and does nothing else" {
  tab = matched_spring(1, 1)
  open_card(tab, "Violet")
  tab.double_click(css(".places li:nth-child({each(1..=4)}) button"))
  expect tab.texts(css(".nest output")) == List.filled(4, "2 pups")
  expect tab.texts(css(".nest strong")).count(couple => couple.starts_with("Violet")) == 1
}

test "a place that another tab has changed isn't left on offer" {
  first = matched_spring(1, 1)
  open_card(first, "Violet")
  second = open_tab("/")
  open_card(second, "Clover")
  second.click("Take Primrose’s place")
  expect first.count(css(".places")) == 0
  open_card(first, "Violet")
  expect place_buttons(first) == places_of(["Poppy", "Clover", "Fern", "Bluebell"])
  first.click("Take Fern’s place")
  expect second.texts(css(".nest strong"))
    == ["Poppy & Rowan", "Clover & Yew", "Violet & Teasel", "Bluebell & Sloe"]
}

test "Wilf's places come least related first, and the forecast rises as his row said" {
  tab = matched_spring(2, 6)
  expect forecast_on(tab) == "Forecast: 2.3 of 7 last chances saved, 4 have no chance"
  var nests = nests_on(tab)
  open_card(tab, "Wilf")
  expect places_on(tab) == [
    "Sorrel & Wilf, Kinship 0% · 0% frail, The forecast would rise by 1.5, Take Linus’s place",
    "Kit & Wilf, Kinship 7.8% · 23% frail, The forecast would rise by 1.5, Take Monty’s place",
    "Lark & Wilf, Kinship 7.8% · 23% frail, The forecast would rise by 1.5, Take Jem’s place",
    "Bea & Wilf, Kinship 12.5% · 37% frail, The forecast would rise by 0.8, Take Hob’s place",
  ]

  tab.click("Take Linus’s place")
  nests[1] = "Sorrel & Wilf, 2 pups"
  expect nests_on(tab) == nests and crumbs_on(tab) == "9 crumbs"
  expect forecast_on(tab) == "Forecast: 3.8 of 7 last chances saved, 2 have no chance"
}

test "a place counts its nest's own pups and cheese, and keeps them" {
  tab = matched_spring(2, 6)
  tab.click("More pups for Lark & Jem")
  tab.click("Cheese for Lark & Jem")
  expect crumbs_on(tab) == "6 crumbs"
  var nests = nests_on(tab)
  open_card(tab, "Wilf")
  expect places_on(tab)[2]
    == "Lark & Wilf, Kinship 7.8% · 11% frail, The forecast would rise by 1.8, Take Jem’s place"
  tab.click("Take Jem’s place")
  nests[3] = "Lark & Wilf, 3 pups, cheese"
  expect nests_on(tab) == nests and crumbs_on(tab) == "6 crumbs"
  expect tab.texts(css(".forecast b")) == ["4.0"]
}

test "a fall is told in words and isn't asked about, and the place can be taken back" {
  tab = matched_spring(2, 5)
  (forecast, nests, saved) = (forecast_on(tab), nests_on(tab), tab.stored(:local, "boot"))
  expect forecast.starts_with("Forecast: 9.8 of 14 ")
  open_card(tab, "Cobb")
  expect place_amounts(tab) == [
    "The forecast would fall by 9.0", "Take Moss’s place",
    "The forecast would rise by 0.8", "Take Hob’s place",
    "The forecast would rise by 0.8", "Take Linus’s place",
    "The forecast would rise by 0.8", "Take Wilf’s place",
  ]

  tab.click("Take Moss’s place")
  expect tab.count(css("dialog, .mouse-card")) == 0
  expect forecast_on(tab) == "Forecast: 0.8 of 14 last chances saved, 13 have no chance"
  open_card(tab, "Moss")
  expect place_amounts(tab)[..2] == ["The forecast would rise by 9.0", "Take Cobb’s place"]
  tab.click("Take Cobb’s place")
  expect (forecast_on(tab), nests_on(tab), tab.stored(:local, "boot")) == (forecast, nests, saved)
}

test "with no crumbs, Barley takes a place in a litter of one, and every patch has a chance" {
  tab = matched_spring(3, 5)
  var nests = nests_on(tab)
  expect nests.size == 3 and crumbs_on(tab) == "0 crumbs"
  expect forecast_on(tab).starts_with("Forecast: 1.5 of 3 ")
  open_card(tab, "Barley")
  expect place_amounts(tab) == [
    "The forecast would rise by 0.8", "Take Jem’s place",
    "The forecast would rise by 0.5", "Take Wilf’s place",
    "The forecast would fall by 0.8", "Take Ned’s place",
  ]

  expect tab.texts(css(".places li small"))[2] == "Kinship 3.1% · 9% frail"
  tab.click("Take Wilf’s place")
  nests[2] = "Tilly & Barley, 1 pup"
  expect nests_on(tab) == nests and crumbs_on(tab) == "0 crumbs"
  expect forecast_on(tab) == "Forecast: 2.0 of 3 last chances saved, 0 have no chance"
}

test "a place that trades one family for another has no amount, and the pups are the new pair's" {
  tab = open_game(1, two_quiet_years)
  tab.click("Match Poppy & Rowan")
  open_card(tab, "Violet")
  expect places_on(tab) == ["Violet & Rowan, Kinship 0% · 0% frail, Take Poppy’s place"]
  expect tab.texts(css(".mouse-card h3"))[2..]
    == ["Take a place least related first", "Partners least related first"]
  expect tab.count(css(".ranking li")) == 4
  tab.click("Take Poppy’s place")
  expect forecast_on(tab) == "Forecast: 36.0 of 198 last chances saved, 162 have no chance"
  expect family_chances_on(tab).has("Violet 100%") and family_chances_on(tab).has("Poppy 0%")

  tab.click("Welcome 2 pups")
  expect question_on(tab)[0] == "Leave 9 families with no chance?"
  expect question_on(tab)[1].contains("Poppy") and not question_on(tab)[1].contains("Violet")
  tab.click("Welcome the pups")
  for id in [11, 12] {
    tab.click(css("#mouse-{id}"))
    expect tab.texts(css(".parent")) == ["Violet mother", "Rowan father"]
  }
}

test "a place that would lower the forecast by a 32nd is a fall of under 0.1, and back is a rise" {
  tab = open_careless_game(2, :matched_spring(6))
  open_card(tab, "Sorrel")
  expect places_on(tab).any(row => row.ends_with("would fall by under 0.1, Take Bea’s place"))
  tab.click("Take Bea’s place")
  open_card(tab, "Bea")
  expect places_on(tab).any(row => row.ends_with("would rise by under 0.1, Take Sorrel’s place"))
}

// Eight springs are enough for many rises and falls.
test "in a careless game, each place's amount is what a plain version works out" {
  set_time_limit(5m)
  moves = careless_moves(2, :spring(9))
  var rises = List<F64>()
  for at, move in moves {
    if move is not :welcome_litters { continue }
    boot = boot_after(2, moves[..at])
    tab = open_game(2, moves[..at])
    for id in boot.staying().filter(id => not boot.is_matched(id)) {
      var expected = List<Text>()
      for place in places.open_to(boot, id) {
        rise = plain_forecast(boot, place.nests) - plain_forecast(boot, boot.nests)
        verb = if rise < 0.0 { "fall" } else { "rise" }
        expected += plain_amount(rise.abs()).map(size => "The forecast would {verb} by {size}")
        expected.push("Take {boot.mouse(place.steps_out).name}’s place")
        rises.push(rise)
      }

      tab.click(css("#mouse-{id}"))
      expect place_amounts(tab) == expected
    }

    tab.close()
  }

  expect rises.has(0.0) and rises.count(rise => rise > 0.0) > 10
  expect rises.count(rise => rise < 0.0) > 10
}

test "a place's words aren't squeezed or covered by its button, on a phone or wider" {
  set_time_limit(2m)
  tab = matched_spring(2, 5)
  open_card(tab, "Cobb")
  for width in [320, 390, 490, 1000] {
    tab.resize(width, 700)
    expect not tab.overflows_horizontally(css("html"))
    expect not tab.overflows_horizontally(css(".panel-body"))
    for at in 1..=4 {
      words = tab.bounding_box(css(".places li:nth-child({at}) .words"))
      button = tab.bounding_box(css(".places li:nth-child({at}) button"))

      // The pair, its kinship and its amount take a line each.
      expect words.height < 60.0
      expect button.y >= words.y + words.height or button.x >= words.x + words.width
    }
  }

  tab.resize(320, 568)
  tab.click("Take Wilf’s place")
  expect nests_on(tab).has("Ivy & Cobb, 2 pups") and is_forecast_in_view(tab, 568)
}
