import test_tabs { BrowserTab, css, role }
import ./boot { Boot }
import ./family { Family }
import ./games { boot_after, careless_moves, her_moves, mouse_named }
import ./helpers { open_game, open_her_game }

with test_tabs

// One attribute of each stretch of a ribbon, along the top strand and then the bottom one.
fn drawn(tab: BrowserTab, ribbon: Str, attribute: Str) -> List<Text> {
  List.filled_by(2 * stretch_count, at => {
    tab.attribute(css("{ribbon} rect:nth-child({at + 2} of rect)"), attribute) else "nothing"
  })
}

fn stretches(boot: Boot, id: Id) -> List<Family> {
  boot.mouse(id).ribbon.from_mother + boot.mouse(id).ribbon.from_father
}

// By the seventh spring, the youngest mouse's parents have ribbons of many colors.
test "a card draws a pup's own ribbon, between its mother's and its father's" {
  set_time_limit(2m)
  moves = her_moves(1, :spring(7))
  boot = boot_after(1, moves)
  id = boot.residents[boot.residents.size - 1].id
  pup = boot.mouse(id)
  pair = pup.parents else panic("the youngest is a founder")
  tab = open_game(1, moves)
  tab.click(role(:button, pup.name))
  for (selector, shown) in [
    ("#mouse-{id} .ribbon", id),
    (".inheritance > .ribbon", id),
    ("[data-role=mother] .ribbon", pair.mother),
    ("[data-role=father] .ribbon", pair.father),
  ] {
    expect drawn(tab, selector, "fill") == stretches(boot, shown).map(family => "{family.color}")
  }

  for (selector, parent, gift) in [
    ("[data-role=mother]", pair.mother, pup.ribbon.from_mother),
    ("[data-role=father]", pair.father, pup.ribbon.from_father),
  ] {
    for at, classes in drawn(tab, selector, "class") {
      expect classes.contains("faded") == (stretches(boot, parent)[at] != gift[at % stretch_count])
    }
  }
}

// Ziggy is the last carrier of patches from five families.
test "a card lists and dots just the stretches that no other mouse has" {
  set_time_limit(2m)
  moves = her_moves(2, :spring(13))
  boot = boot_after(2, moves)
  ziggy = mouse_named(boot, "Ziggy")
  others = boot.staying().filter(id => id != ziggy).map(id => stretches(boot, id))
  tab = open_game(2, moves)
  tab.click(role(:button, "Ziggy"))
  expect tab.texts(css(".mouse-card .patch-list li"))
    == ["Rowan C4", "Primrose B1", "Fern A5, A6, B5", "Sloe A5, A6", "Clover A4"]

  for at, family in stretches(boot, ziggy) {
    is_only_his = others.all(other => other[at % 18] != family and other[at % 18 + 18] != family)
    dots = tab.count(css(".inheritance > .ribbon rect:nth-child({at + 2} of rect) + .mark"))
    expect (dots == 1) == is_only_his
  }
}

// By now even Ziggy's least related partner is kin to him.
test "the tags in the boot give the same kinships as the list of partners" {
  tab = open_her_game(2, :spring(13))
  tab.click(role(:button, "Ziggy"))
  expect tab.texts(css(".ranking strong"))[0] == "Vera & Ziggy"
  expect tab.texts(css(".ranking small"))[0] == "Kinship 9.3% · 27% frail"
  expect tab.texts(css("[aria-label=Vera] .offer")) == ["9.3%"]
}

test "Pip is offered every buck but her father and her brother" {
  tab = open_game(1, her_moves(1, :autumn(1)) + [:move_away([13, 15, 17], []), :end_generation([])])
  tab.click(role(:button, "Pip"))
  expect tab.texts(css(".parent")) == ["Poppy mother", "Rowan father"]
  tab.click("Show all 7 pairs")
  offered = tab.texts(css(".ranking strong")).map(couple => couple.replace("Pip & ", ""))
  expect offered.sorted() == ["Alfie", "Burdock", "Otto", "Sloe", "Teasel", "Tuck", "Yew"]
  expect tab.texts(css(".mouse:has(.offer) .name")).sorted() == offered.sorted()
  tab.click("Match Pip & Burdock")
  expect tab.texts(css(".nest strong")) == ["Pip & Burdock"] and tab.count(css(".heart")) == 2
  tab.click(role(:button, "Pip"))
  expect tab.is_visible("Pip has a nest with Burdock this spring.")
}

test "Escape closes a card, and the focus goes back to its mouse" {
  tab = open_game(1)
  tab.click(role(:button, "Fern"))
  expect tab.is_visible("Last carrier of 18 patches")
  tab.press("escape")
  expect tab.count(css(".mouse-card")) == 0 and tab.is_focused(role(:button, "Fern"))
}

test "a card closes when its mouse moves away, and undo doesn't open it again" {
  tab = open_her_game(1, :autumn(1))
  tab.click(role(:button, "Pip"))
  tab.click("Move away: Pip")
  tab.click("Undo")
  expect tab.count(css(".mouse-card")) == 0 and tab.count(css(".mouse")) == 19
}

// This autumn's litters have a frail pup.
test "a frail pup's card says so, and gives it one spring" {
  moves = careless_moves(1, :autumn(12))
  boot = boot_after(1, moves)
  id = boot.staying().last_where(id => boot.mouse(id).is_frail) else panic("nobody is frail")
  tab = open_game(1, moves)
  tab.click(css("#mouse-{id}"))
  expect tab.texts(css(".mouse-card header small"))
    == ["Generation 12 · frail {boot.mouse(id).sex.name}, 1 spring left"]
}
