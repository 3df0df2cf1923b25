import test_tabs { BrowserTab, css, role }
import ./helpers { boot_after, her_moves, open_game }

with test_tabs

fn families_drawn(tab: BrowserTab, ribbon: Str) -> List<Text> {
  List.filled_by(2 * stretch_count, at => {
    tab.attribute(css("{ribbon} rect:nth-child({at + 2} of rect)"), "data-family") else "nothing"
  })
}

test "a card draws a pup's own ribbon, between its mother's and its father's" {
  moves = her_moves(1, 6)
  boot = boot_after(1, moves)
  id = boot.residents[boot.residents.size - 1].id
  pair = boot.mouse(id).parents else panic("the youngest is a founder")
  tab = open_game(1, moves)
  tab.click(role(:button, boot.mouse(id).name))
  for (selector, shown) in [
    ("#mouse-{id} .ribbon", id),
    (".inheritance > .ribbon", id),
    ("[data-role=mother] .ribbon", pair.mother),
    ("[data-role=father] .ribbon", pair.father),
  ] {
    ribbon = boot.mouse(shown).ribbon
    expected = (ribbon.from_mother + ribbon.from_father).map(family => "{family.name}")
    expect families_drawn(tab, selector) == expected
  }

  // At each position, at least one of a parent's two stretches is the one that was handed down.
  expect 0 < tab.count(css("[data-role=mother] .faded")) <= 18
  expect 0 < tab.count(css("[data-role=father] .faded")) <= 18
}

test "Pip is offered every buck but her father and her brother" {
  tab = open_game(1, her_moves(1, 1)[..2] + [:move_away([13, 15, 17], []), :end_generation([])])
  tab.click(role(:button, "Pip"))
  expect tab.texts(css(".parent")) == ["Poppy mother", "Rowan father"]
  tab.click("Show all 7 pairs")
  offered = tab.texts(css(".ranking strong")).map(couple => couple.replace("Pip & ", ""))
  expect offered.sorted() == ["Alfie", "Burdock", "Otto", "Sloe", "Teasel", "Tuck", "Yew"]
  expect tab.texts(css(".mouse:has(.offer) .name")).sorted() == offered.sorted()
  tab.click("Match Pip & Burdock")
  expect tab.texts(css(".nest strong")) == ["Pip & Burdock"] and tab.count(css(".heart")) == 2
  tab.click(role(:button, "Pip"))
  expect tab.is_visible("Pip has a nest with Burdock this spring.")
}

test "Escape closes a card, and the focus goes back to its mouse" {
  tab = open_game(1)
  tab.click(role(:button, "Fern"))
  expect tab.is_visible("Last carrier of 18 patches")
  tab.press("escape")
  expect tab.count(css(".mouse-card")) == 0 and tab.is_focused(role(:button, "Fern"))
}

test "a card closes when its mouse moves away, and undo doesn't open it again" {
  tab = open_game(1, her_moves(1, 1)[..2])
  tab.click(role(:button, "Pip"))
  tab.click("Move away: Pip")
  tab.click("Undo")
  expect tab.count(css(".mouse-card")) == 0 and tab.count(css(".mouse")) == 19
}

test "last carriers are pointed out in their last spring, and not before" {
  tab = open_game(1, [:welcome_litters, :end_generation([])])
  expect tab.count(css(".elders button")) == 0
  tab.click("Skip this spring")
  tab.click("Skip it")
  tab.click("Next spring")
  expect tab.count(css(".elders button")) == 11
  tab.click("Last spring for Sloe")
  expect tab.is_visible("Founder · buck, 1 spring left")
}
