import test_tabs { css }
import ./games { Stop, boot_after, careless_moves, fern }
import ./helpers { open_careless_game, open_game, question_on }
import ./plain { carriers }
import ./ribbon { patches_of }

with test_tabs

test "the totals and the tapes follow a family's loss" {
  tab = open_game(1, [:welcome_litters, :move_away([fern], patches_of(:fern)), :end_generation([])])
  expect tab.texts(css(".totals dd")) == ["2 of 20", "10 of 11", "180 of 198"]
  expect tab.texts(css(".tape.gone span")) == ["Fern"]
  expect tab.texts(css(".tape b"))[2..5] == ["18", "0", "18"]
  expect tab.count(css(".tape rect")) == 180
}

test "a family's tape picks out its color until it's pressed again" {
  tab = open_game(1)
  tab.click("Yew: 18 of 18 patches")
  expect tab.count(css(".scene .shaded")) == 10 * 36 and tab.count(css("#mouse-4 .shaded")) == 0
  tab.click("Yew: 18 of 18 patches")
  expect tab.count(css(".shaded")) == 0
}

test "a game that's under way is given up only on purpose" {
  tab = open_game(1, [:welcome_litters])
  tab.click("New boot")
  tab.click("Cancel")
  expect tab.is_visible("Autumn of generation 1")
  tab.click("New boot")
  tab.click("Start again")
  expect tab.is_visible("Spring of generation 1")
}

test "a new boot is asked about only once a move has been made" {
  tab = open_game(1)
  saved = tab.stored(:local, "boot")
  tab.click("New boot")
  expect question_on(tab) == [] and tab.stored(:local, "boot") != saved
  expect tab.is_visible("Spring of generation 1")
  tab.click("Match for me")
  tab.click("New boot")
  expect question_on(tab) == ["Start a new boot?", "These mice and their quilt will be forgotten."]
}

test "the rules open and close" {
  tab = open_game(1)
  tab.click("How to play")
  expect tab.has_text(css("dialog"), "a frail mouse has 1 spring where a hardy one has 3")
  tab.click("Back to the boot")
  expect tab.count(css("dialog")) == 0
}

// By this autumn a family has died out, and Rowan's has one patch left.
test "a family that's down to one patch still counts, and its tape shows which" {
  moves = careless_moves(1, :autumn(12))
  boot = boot_after(1, moves)
  kept = Family.all.map(
    family => patches_of(family).count(patch => not carriers(boot, patch).is_empty())
  )
  gone = kept.count(count => count == 0)
  tab = open_game(1, moves)
  expect tab.texts(css(".tape b")) == kept.map(count => "{count}")
  expect tab.texts(css(".totals dd")) == ["12 of 20", "{11 - gone} of 11", "{kept.sum()} of 198"]
  expect tab.count(css(".tape.gone")) == gone and tab.count(css(".pennant.faded")) == gone

  // Rowan's last patch is B2, which is the eighth.
  expect tab.attribute(css(`[aria-label="Rowan: 1 of 18 patches"] rect`), "x") == "7"
}

test "the rules say that crumbs keep, and that a retiring mouse keeps no patch safe" {
  tab = open_game(1)
  tab.press_in("How to play", "enter")
  expect tab.has_text(css("dialog"), "Crumbs that you don’t use will keep.")
  expect tab.has_text(css("dialog"), "only the mice who are staying keep a patch safe")
}

test "the rules tell of last chances, suppers in warnings, founders and the matchmaker's limit" {
  tab = open_game(1)
  tab.click("How to play")
  for words in [
    "on its last chance when every mouse who carries it retires this autumn",
    "shares only with other retiring mice",
    "told if a supper would keep any of those patches",
    "who left with it in the autumn when it was lost",
    "founders move away",
    "She picks who moves away one at a time",
  ] {
    expect tab.has_text(css("dialog"), words)
  }
}

test "the rules tell of taking a place" {
  tab = open_game(1)
  tab.click("How to play")
  for words in [
    "look for “Take a place” on its card",
    "The nest keeps its pups and its cheese",
    "how far the forecast would rise or fall",
  ] {
    expect tab.has_text(css("dialog"), words)
  }
}

// What has a tip and may not take the focus, with the words in "How to play" that say as much.
const tips_in_the_rules: List<(Text, Text)> = [
  (".pantry", "Crumbs that you don’t use will keep."),
  (".stepper", "Each pup takes a crumb"),
  (".nest [aria-pressed]", "Cheese costs 2 crumbs, and halves the risk."),
  (".ranking .gold", "it’s the last carrier of three patches"),
  ("li:has(> .strands) .gold, .retirees .gold", "only the mice who are staying keep a patch safe"),
  ("[aria-label^=Supper]", "a supper of 2 crumbs will keep one for another generation, once."),
  ("[aria-label=Undo]", "can be undone until the autumn ends"),
]

// Between them, these games show every kind of tip.
test "in any season, each tip is on something that takes the focus, or else is in the rules" {
  set_time_limit(2m)
  stop = each(Stop.spring(1), :matched_spring(1), :autumn(1), :autumn(5), :autumn(12), :end)
  tab = open_careless_game(1, stop)
  covered = tips_in_the_rules.map(((selector, _)) => selector).join(", ")
  expect tab.count(css("[data-tip]")) > 0
  expect tab.texts(css("[data-tip]:not(button:enabled, {covered})")) == []
  tab.click("How to play")
  for (_, words) in tips_in_the_rules { expect tab.has_text(css("dialog"), words) }
}
