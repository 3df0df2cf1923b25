import test_tabs { BrowserTab, css, open_tab, role }
import ./games { Stop, quiet_year }
import ./helpers { matched_spring, open_card, open_game, open_her_game, third_spring }

with test_tabs

test "a spring with no matches is skipped only on purpose" {
  tab = open_game(1)
  tab.click("Skip this spring")
  tab.click("Cancel")
  expect tab.is_visible("Spring of generation 1")
  tab.click("Skip this spring")
  tab.click("Skip it")
  expect not tab.is_visible("Spring of generation 1")
}

test "the harvest that's forecast is the one that comes" {
  tab = open_game(1, quiet_year + [:welcome_litters])
  expect tab.texts(css(".pantry > *")) == ["16 crumbs", "Next spring: lean, +5"]
  tab.click("Next spring")
  expect tab.texts(css(".pantry strong")) == ["21 crumbs"]
}

fn place_buttons(tab: BrowserTab) -> List<Text> { tab.texts(css(".places button")) }

fn places_of(names: [Str]) -> List<Text> { names.map(name => "Take {name}’s place") }

test "Violet takes Primrose's place in one press, with no nest or crumb to spare" {
  tab = matched_spring(1, 1)
  expect tab.count(css(".nest")) == 4 and tab.texts(css(".pantry strong")) == ["0 crumbs"]
  open_card(tab, "Violet")
  expect place_buttons(tab) == places_of(["Poppy", "Primrose", "Fern", "Bluebell"])
  expect tab.count(css(".amounts")) == 0
  tab.click("Take Primrose’s place")
  expect tab.count(css(".mouse-card, dialog")) == 0 and tab.is_focused(role(:button, "Violet"))

  if each(false, true) { tab.reload() }
  expect tab.texts(css(".nest strong"))
    == ["Poppy & Rowan", "Violet & Yew", "Fern & Teasel", "Bluebell & Sloe"]
  expect tab.texts(css(".nest output")) == List.filled(4, "2 pups")
  open_card(tab, "Primrose")
  expect place_buttons(tab) == places_of(["Poppy", "Violet", "Fern", "Bluebell"])
  open_card(tab, "Violet")
  expect tab.is_visible("Violet has a nest with Yew this spring.")
  expect tab.count(css(".places")) == 0
}

test "no card has a place to take before there's a nest, or in autumn" {
  set_time_limit(2m)
  tab = open_her_game(1, each(Stop.spring(1), :autumn(1)))
  for name in tab.texts(css(".mouse .name")) {
    open_card(tab, name)
    expect tab.texts(css("#picked")) == [name] and tab.count(css(".places")) == 0
  }
}

test "a mouse isn't offered a place beside a sibling or a parent, and then may have no list" {
  tab = third_spring()
  tab.click(css(".ranking + button"))
  tab.click("Match Poppy & Rowan")
  open_card(tab, "Bram")
  expect tab.count(css(".places")) == 0 and tab.count(css(".ranking")) == 1
  tab.press("escape")
  tab.click(css(".ranking + button"))
  for couple in ["Pip & Sloe", "Mabel & Teasel", "Fern & Yew"] { tab.click("Match {couple}") }
  open_card(tab, "Bram")
  expect tab.texts(css(".places strong")) == ["Fern & Bram", "Mabel & Bram"]
  expect place_buttons(tab) == places_of(["Yew", "Teasel"])
}

test "a nest keeps cheese that its new pair doesn't need, and it can still be taken back" {
  tab = third_spring()
  tab.click(css(".ranking + button"))
  for button in ["Match Mabel & Bram", "Cheese for Mabel & Bram"] { tab.click(button) }
  open_card(tab, "Sloe")
  tab.click("Take Bram’s place")
  expect tab.texts(css(".nest:has([aria-pressed=true]) :is(strong, small)"))
    == ["Mabel & Sloe", "Kinship 0% · 0% frail"]
  expect tab.texts(css(".pantry strong")) == ["13 crumbs"]
  tab.click("Cheese for Mabel & Sloe")
  expect tab.texts(css(".pantry strong")) == ["15 crumbs"]
}

test "a double click takes one place, and does nothing else" {
  tab = matched_spring(1, 1)
  open_card(tab, "Violet")
  tab.double_click(css(".places li:nth-child({each(1..=4)}) button"))
  expect tab.texts(css(".nest output")) == List.filled(4, "2 pups")
  expect tab.texts(css(".nest strong")).count(couple => couple.starts_with("Violet")) == 1
}

test "a place that another tab has changed isn't left on offer" {
  first = matched_spring(1, 1)
  open_card(first, "Violet")
  second = open_tab("/")
  open_card(second, "Clover")
  second.click("Take Primrose’s place")
  expect first.count(css(".places")) == 0
  open_card(first, "Violet")
  expect place_buttons(first) == places_of(["Poppy", "Clover", "Fern", "Bluebell"])
  first.click("Take Fern’s place")
  expect second.texts(css(".nest strong"))
    == ["Poppy & Rowan", "Clover & Yew", "Violet & Teasel", "Bluebell & Sloe"]
}
