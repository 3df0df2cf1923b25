import test_tabs { css, open_tab }
import ./games { childless_autumn, quiet_year, two_quiet_years, yew }
import ./helpers { make_match, neglected_spring, open_game, question_on, sixth_spring }
import ./ribbon { all_patches }

with test_tabs

test "the harvest that's forecast is the one that comes" {
  tab = open_game(1, quiet_year + [:welcome_litters])
  expect tab.texts(css(".pantry > *")) == ["16 crumbs", "Next spring: lean, +5"]
  tab.click("Next spring")
  expect tab.texts(css(".pantry strong")) == ["21 crumbs"]
}

test "a spring with no matches is skipped only on purpose" {
  tab = open_game(1)
  tab.click("Skip this spring")
  tab.click("Cancel")
  expect tab.is_visible("Spring of generation 1")
  tab.click("Skip this spring")
  tab.click("Skip it")
  expect not tab.is_visible("Spring of generation 1")
}

test "welcoming the pups asks first if a family has no chance, and a no changes nothing" {
  tab = open_game(1, two_quiet_years)
  tab.click("Match Poppy & Rowan")
  saved = tab.stored(:local, "boot")
  tab.click("Welcome 2 pups")
  expect question_on(tab) == [
    "Leave 9 families with no chance?",
    "All that is left of the Primrose, Fern, Yew, Teasel, Bluebell, Sloe, Violet, Clover and Burdock families retires this autumn, and no pup will get any of it. You’ll have 19 crumbs left for suppers, which cost 2 each.",
  ]

  tab.click("Cancel")
  expect tab.is_visible("Spring of generation 3") and tab.stored(:local, "boot") == saved
  expect tab.texts(css(".nest strong")) == ["Poppy & Rowan"]
  tab.click("Welcome 2 pups")
  tab.click("Welcome the pups")
  expect tab.is_visible("Autumn of generation 3")
  expect tab.texts(css(".pantry strong")) == ["19 crumbs"]
}

test "skipping a spring asks once, about the families if any has no chance" {
  tab = open_game(1)
  for _ in 0..2 {
    tab.click("Skip this spring")
    expect question_on(tab)[0] == "A spring with no pups?"
    tab.click("Skip it")
    tab.click("Next spring")
  }

  tab.click("Skip this spring")
  expect question_on(tab) == [
    "Leave 11 families with no chance?",
    "All that is left of the Poppy, Rowan, Primrose, Fern, Yew, Teasel, Bluebell, Sloe, Violet, Clover and Burdock families retires this autumn, and no pup will get any of it. You’ll have 21 crumbs left for suppers, which cost 2 each.",
  ]

  tab.click("Skip it")
  expect tab.is_visible("Autumn of generation 3") and tab.count(css("dialog")) == 0
  tab.click("Next spring")
  expect tab.has_text(css("dialog h2"), "are the last carriers of 198 patches")
}

test "patches with no chance bring no question, and nor do families that have some" {
  tab = sixth_spring()
  tab.click("Skip this spring")
  expect question_on(tab)[0] == "A spring with no pups?"
  tab.click("Cancel")
  tab.click("Match for me")
  tab.click("Welcome 8 pups")
  expect tab.is_visible("Autumn of generation 6")

  neglected = neglected_spring()
  make_match(neglected, "Nettle & Wilf", 1)
  neglected.click("Welcome 1 pup")
  expect neglected.is_visible("Autumn of generation 6")
}

test "the question comes even when there's no match to make" {
  tab = open_game(1, childless_autumn + [:serve_supper(yew), :end_generation(all_patches())])
  expect tab.is_disabled("Match for me")
  tab.click("Skip this spring")
  expect question_on(tab)[0] == "Leave 1 family with no chance?"
  expect question_on(tab)[1].starts_with("All that is left of the Yew family retires")
}

test "a question about some families goes stale if another tab changes the nests" {
  first = open_game(1, two_quiet_years)
  first.click("Match Poppy & Rowan")
  first.click("Welcome 2 pups")
  open_tab("/").click("Part Poppy & Rowan")
  first.click("Welcome the pups")
  expect first.is_visible("Spring of generation 3") and first.count(css(".nest")) == 0
  expect first.is_visible("The boot has changed, so that can’t be done now.")
}

test "a question about skipping a spring can't skip a later one" {
  first = open_game(1)
  first.click("Skip this spring")
  second = open_tab("/")
  second.click("Match for me")
  second.click("Welcome 8 pups")
  second.click("Choose for me")
  second.click("Next spring")
  first.click("Skip it")
  expect first.is_visible("Spring of generation 2")
}
