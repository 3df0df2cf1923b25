import test_tabs { css }
import ./games { boot_after, careless_moves }
import ./helpers { open_game, third_spring }
import ./plain { gold_number }

with test_tabs

test "the list shows six pairs or all of them, and gives way to a note once every nest is taken" {
  tab = open_game(1)
  tab.click("Show all 30 pairs")
  expect tab.count(css(".ranking li")) == 30
  expect tab.texts(css(".ranking + button")) == ["Show fewer"]
  tab.click("Show fewer")
  couples = tab.texts(css(".ranking strong"))
  expect couples.size == 6 and couples[0] == "Poppy & Rowan" and couples[5] == "Primrose & Rowan"
  tab.click("Match for me")
  expect tab.count(css(".ranking")) == 0
  expect tab.is_visible("Every nest is taken. Part a pair to make another match.")
}

test "a double click on Match makes one match" {
  tab = open_game(1)
  tab.double_click("Match Poppy & Rowan")
  expect tab.count(css(".nest")) == 1
}

test "an uncle and his niece come last in the list, and no closer pair is in it" {
  tab = third_spring()
  tab.click(css(".ranking + button"))
  couples = tab.texts(css(".ranking strong"))
  expect couples.filter(couple => couple.starts_with("Mabel"))
    == ["Teasel", "Sloe", "Burdock", "Bram"].map(buck => "Mabel & {buck}")
  expect couples.filter(couple => couple.starts_with("Poppy")).sorted()
    == ["Burdock", "Rowan", "Sloe", "Teasel", "Yew"].map(buck => "Poppy & {buck}")
  expect couples.last() == "Mabel & Bram"

  notes = tab.texts(css(".ranking small"))
  expect notes.last() == "Kinship 12.5% · 37% frail"
  expect notes[..notes.size - 1].all(note => note == "Kinship 0% · 0% frail")
}

// This spring has 41 pairs, of many kinships.
test "late in a game, the list shows the whole ranking in order, and starts with its top six" {
  set_time_limit(2m)
  moves = careless_moves(1, :spring(7))
  boot = boot_after(1, moves)
  couples = matchmaker.ranking(boot).map(found => {
    "{boot.mouse(found.pair.mother).name} & {boot.mouse(found.pair.father).name}"
  })

  tab = open_game(1, moves)
  expect tab.texts(css(".ranking strong")) == couples[..6]
  tab.click("Show all {couples.size} pairs")
  expect tab.texts(css(".ranking strong")) == couples
  last = couples[couples.size - 1]
  tab.click("Match {last}")
  expect tab.texts(css(".nest strong")) == [last]
}

// This spring has pairs with no gold number, and pairs with a number of 1.
test "a pair's gold number is the two mice's own, added up" {
  set_time_limit(2m)
  moves = careless_moves(1, :spring(7))
  boot = boot_after(1, moves)
  sums = matchmaker.ranking(boot).map(found => {
    gold_number(boot, found.pair.mother) + gold_number(boot, found.pair.father)
  })

  tab = open_game(1, moves)
  tab.click("Show all {sums.size} pairs")
  expect sums.has(0) and sums.has(1)
  expect tab.texts(css(".ranking .gold")) == sums.filter(sum => sum > 0).map(sum => "{sum}")
}
