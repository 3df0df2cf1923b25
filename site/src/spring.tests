import test_tabs { css }
import ./games { quiet_year }
import ./helpers { open_game }

with test_tabs

test "a spring with no matches is skipped only on purpose" {
  tab = open_game(1)
  tab.click("Skip this spring")
  tab.click("Cancel")
  expect tab.is_visible("Spring of generation 1")
  tab.click("Skip this spring")
  tab.click("Skip it")
  expect not tab.is_visible("Spring of generation 1")
}

test "the harvest that's forecast is the one that comes" {
  tab = open_game(1, quiet_year + [:welcome_litters])
  expect tab.texts(css(".pantry > *")) == ["16 crumbs", "Next spring: lean, +5"]
  tab.click("Next spring")
  expect tab.texts(css(".pantry strong")) == ["21 crumbs"]
}
