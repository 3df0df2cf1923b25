import test_tabs { css }
import ./helpers { open_game, third_spring }

with test_tabs

test "a match takes a nest and two crumbs, and parting the pair gives them back" {
  tab = open_game(1)
  tab.click("Show all 30 pairs")
  tab.click("Match Fern & Yew")
  expect tab.texts(css(".nest strong")) == ["Fern & Yew"]
  expect tab.texts(css(".pantry strong")) == ["6 crumbs"] and tab.count(css(".crumb")) == 6
  expect tab.count(css(".ranking li")) == 20 and not tab.has_text(css(".ranking"), "Fern")
  tab.click("Part Fern & Yew")
  expect tab.count(css(".nest")) == 0 and tab.texts(css(".pantry strong")) == ["8 crumbs"]
}

test "a litter can be from one pup to four, while the crumbs last" {
  tab = open_game(1)
  tab.click("Match Poppy & Rowan")
  tab.click("Fewer pups for Poppy & Rowan")
  expect tab.is_disabled("Fewer pups for Poppy & Rowan") and tab.is_visible("Welcome 1 pup")
  for _ in 0..3 { tab.click("More pups for Poppy & Rowan") }
  expect tab.is_disabled("More pups for Poppy & Rowan")
  tab.click("Match for me")
  expect tab.texts(css(".nest output")) == ["4 pups", "2 pups", "2 pups"]
  expect tab.is_disabled("More pups for Primrose & Yew") and tab.is_disabled("Match for me")
  expect tab.has_text(css(".panel"), "There are no crumbs left.")
}

test "cheese costs two crumbs and halves the risk, and isn't offered where there's none" {
  tab = third_spring()
  expect tab.texts(css(".pantry strong")) == ["17 crumbs"]
  tab.click(css(".ranking + button"))
  tab.click("Match Mabel & Bram")
  tab.click("Cheese for Mabel & Bram")
  expect tab.texts(css(".nest small")) == ["Kinship 12.5% · 18% frail"]
  expect tab.texts(css(".pantry strong")) == ["13 crumbs"]
  tab.click("Cheese for Mabel & Bram")
  expect tab.texts(css(".pantry strong")) == ["15 crumbs"]
  tab.click("Match Fern & Sloe")
  expect tab.is_disabled("Cheese for Fern & Sloe")
}

test "a nest's buttons change that nest, and no other" {
  tab = third_spring()
  tab.click(css(".ranking + button"))
  for couple in ["Fern & Sloe", "Mabel & Bram", "Violet & Teasel"] { tab.click("Match {couple}") }
  tab.click("Cheese for Mabel & Bram")
  tab.click("More pups for Mabel & Bram")
  tab.click("Fewer pups for Violet & Teasel")
  expect tab.texts(css(".nest output")) == ["2 pups", "3 pups", "1 pup"]
  expect tab.texts(css(".nest:has([aria-pressed=true]) strong")) == ["Mabel & Bram"]
  tab.click("Part Mabel & Bram")
  expect tab.texts(css(".nest strong")) == ["Fern & Sloe", "Violet & Teasel"]
}

test "a half-made plan is still there after a reload" {
  tab = open_game(1)
  tab.click("Match Poppy & Rowan")
  tab.reload()
  expect tab.texts(css(".nest strong")) == ["Poppy & Rowan"]
}
