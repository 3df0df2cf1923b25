import test_tabs { css }
import ./helpers { open_game }

with test_tabs

test "a match takes a nest and two crumbs, and parting the pair gives them back" {
  tab = open_game(1)
  tab.click("Show all 30 pairs")
  tab.click("Match Fern & Yew")
  expect tab.texts(css(".nest strong")) == ["Fern & Yew"]
  expect tab.texts(css(".pantry strong")) == ["6 crumbs"] and tab.count(css(".crumb")) == 6
  expect tab.count(css(".ranking li")) == 20 and not tab.has_text(css(".ranking"), "Fern")
  tab.click("Part Fern & Yew")
  expect tab.count(css(".nest")) == 0 and tab.texts(css(".pantry strong")) == ["8 crumbs"]
}

test "a litter can be from one pup to four, while the crumbs last" {
  tab = open_game(1)
  tab.click("Match Poppy & Rowan")
  tab.click("Fewer pups for Poppy & Rowan")
  expect tab.is_disabled("Fewer pups for Poppy & Rowan") and tab.is_visible("Welcome 1 pup")
  for _ in 0..3 { tab.click("More pups for Poppy & Rowan") }
  expect tab.is_disabled("More pups for Poppy & Rowan")
  tab.click("Match for me")
  expect tab.texts(css(".nest output")) == ["4 pups", "2 pups", "2 pups"]
  expect tab.is_disabled("More pups for Primrose & Yew") and tab.is_disabled("Match for me")
  expect tab.has_text(css(".panel"), "There are no crumbs left.")
}

test "a double click on Match makes one match" {
  tab = open_game(1)
  tab.double_click("Match Poppy & Rowan")
  expect tab.count(css(".nest")) == 1
}

test "a spring with no matches is skipped only on purpose" {
  tab = open_game(1)
  tab.click("Skip this spring")
  tab.click("Cancel")
  expect tab.is_visible("Spring of generation 1")
  tab.click("Skip this spring")
  tab.click("Skip it")
  expect not tab.is_visible("Spring of generation 1")
}

test "a half-made plan is still there after a reload" {
  tab = open_game(1)
  tab.click("Match Poppy & Rowan")
  tab.reload()
  expect tab.texts(css(".nest strong")) == ["Poppy & Rowan"]
}
