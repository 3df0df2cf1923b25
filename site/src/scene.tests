import test_tabs { BrowserTab, css }
import ./boot { Boot }
import ./food { Nest }
import ./games { Stop, boot_after, careless_moves, quiet_year }
import ./helpers { matched_spring, open_card, open_game }
import ./pedigree { Id, Pair }

with test_tabs

fn in_spectacles(tab: BrowserTab) -> List<Text> { tab.texts(css(".mouse:has(.spectacles) .name")) }

fn skip_spring(tab: BrowserTab) {
  tab.click("Skip this spring")
  tab.click("Skip it")
}

test "a mouse wears spectacles in its last generation, which a supper puts off just once" {
  tab = open_game(1, quiet_year)
  skip_spring(tab)
  expect tab.is_visible("Autumn of generation 2") and in_spectacles(tab) == []
  tab.click("Next spring")
  expect in_spectacles(tab).size == 11 and tab.count(css(".sign")) == 0

  skip_spring(tab)
  expect tab.texts(css(".sign")) == ["Off to the meadow"]
  tab.click("Supper for Yew")
  expect in_spectacles(tab).size == 10 and not in_spectacles(tab).has("Yew")

  tab.click("Next spring")
  tab.click("Say goodbye")
  expect tab.is_visible("Spring of generation 4") and in_spectacles(tab) == ["Yew"]
  expect tab.count(css(".ranking")) == 0
  expect tab.texts(css(".panel .hint")).any(note => note.starts_with("There’s no one to suggest."))

  skip_spring(tab)
  expect tab.texts(css("[aria-label='Supper for Yew']")) == ["Had one"]
  expect tab.is_disabled("Supper for Yew") and tab.texts(css(".pantry strong")) == ["27 crumbs"]
}

// The mice who aren't dimmed, by name, each with any kinship and any heart that it shows.
fn lit_mice(tab: BrowserTab) -> List<Text> {
  tab.texts(css(".mouse:not(.unsuitable) .name")).sorted().map(name => {
    var words = [name] + tab.texts(css(".mouse[aria-label='{name}'] .offer"))
    if tab.is_visible(css(".mouse[aria-label='{name}'] .heart")) { words.push("♥") }
    words.join(" ")
  })
}

test "Wilf's card lights the does whose nests he could join, and the single ones" {
  tab = matched_spring(2, 6)
  open_card(tab, "Wilf")
  expect lit_mice(tab) == [
    "Bea 12.5% ♥", "Kit 7.8% ♥", "Lark 7.8% ♥", "Nutmeg 6.3%", "Sorrel 0% ♥", "Tilly 6.3%", "Wilf",
  ]
}

test "Tilly's card lights every buck but her brother, and a mouse with a nest dims nobody" {
  tab = matched_spring(2, 6)
  open_card(tab, "Tilly")
  expect lit_mice(tab)
    == ["Hob 0% ♥", "Linus 3.1% ♥", "Monty 0% ♥", "Sid 6.3%", "Tilly", "Toby 3.1%", "Wilf 6.3%"]

  expect tab.is_visible(css(".unsuitable[aria-label=Jem] .heart"))
  expect tab.count(css(".unsuitable .offer")) == 0

  open_card(tab, "Sorrel")
  expect tab.count(css(".unsuitable, .offer")) == 0 and tab.count(css(".mouse .heart")) == 8
}

// The long way round: the two could be paired if the boot would accept them as its only nest.
fn plain_lit_mice(boot: Boot, picked: Id) -> List<Text> {
  is_looking = boot.season == :spring and not boot.is_matched(picked)
  boot.residents
    .map(resident => resident.id)
    .sorted_by(id => boot.mouse(id).name)
    .filter_map(id => {
      name = boot.mouse(id).name
      heart = if boot.is_matched(id) { " ♥" } else { "" }
      pairs = [Pair { mother: id, father: picked }, Pair { mother: picked, father: id }]
      if id == picked or not is_looking {
        "{name}{heart}"
      } else if pairs.any(pair => boot.allows([Nest { pair, pups: 1, has_cheese: false }])) {
        "{name} {wording.kinship(boot.pedigree.kinship(id, picked))}{heart}"
      } else {
        none
      }
    })
}

test "in a careless game, each card lights just its own mouse and those it could be paired with" {
  set_time_limit(5m)
  generation = each(3, 7, 13)
  stop = each(Stop.spring(generation), :matched_spring(generation), :autumn(generation))
  moves = careless_moves(1, stop)
  boot = boot_after(1, moves)
  tab = open_game(1, moves)
  for resident in boot.residents {
    tab.click(css("#mouse-{resident.id}"))
    expect lit_mice(tab) == plain_lit_mice(boot, resident.id)

    // Whoever the card offers is lit.
    lit = tab.texts(css(".mouse:not(.unsuitable) .name"))
    for couple in tab.texts(css(".mouse-card .rows strong")) {
      expect couple.split_text(" & ").all(name => lit.has(name))
    }
  }
}

test "on a phone or wider, no kinship covers a heart" {
  set_time_limit(2m)
  tab = matched_spring(2, 6)
  open_card(tab, "Wilf")
  expect tab.count(css(".mouse:has(.offer):has(.heart)")) == 4
  for width in [305, 390, 768, 1280] {
    tab.resize(width, 800)
    labels = tab.bounding_boxes(css(".mouse :is(.offer, .gold-badge, .name)"))
    for heart in tab.bounding_boxes(css(".mouse .heart")) {
      expect not labels.any(label => label.overlaps(heart))
    }
  }
}
